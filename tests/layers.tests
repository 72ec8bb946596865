// Random sessions that check how many layers a thick slice has, and that neither they nor paging
// pass over a cell.

import triplane { Pane, Vec3, Viewer, Volume }
import vectors { vec3 }
import /src/ranges { Count, Degrees, Digits, Few, Pixel, Quarters, Tenths }
import ./scans { Scan, center_of, origin }
import ./sessions { Deed, played }

// Each cell has one of these planes through its inside. `heights` are theirs along `normal`, from
// the origin and in order.
fn expect_every_cell_is_cut(scan: Scan, normal: Vec3, heights: [F64]) {
  rises = [0, 1, 2].map(axis => scan.axes()[axis].dot(normal) * scan.gap(axis))
  half_depth = rises.sum(rise => rise.abs()) / 2.0 - 1e-10
  for i in 0..scan.size[0] {
    for j in 0..scan.size[1] {
      for k in 0..scan.size[2] {
        center = center_of([i, j, k]).dot(vec3(rises[0], rises[1], rises[2]))
        next = heights.get(heights.partition_point(height => height <= center - half_depth))
        expect next is some(height) and height < center + half_depth
      }
    }
  }
}

fn expect_no_hidden_cell(scan: Scan, start: Viewer, pane: Pane) {
  var viewer = start
  viewer.fit(pane)
  viewer.thicken(pane, 1e9)
  plane = viewer.plane(pane)
  layers = List.filled_by(2 * plane.side_layers + 1, layer => {
    (plane.world.at(0, 0, layer - plane.side_layers) - origin).dot(plane.normal)
  })

  expect_every_cell_is_cut(scan, plane.normal, layers)

  // It pages from either end to the other.
  for way in [1, -1] {
    var paged = copy viewer, heights = List<F64>()
    paged.page(pane, -way * 1_000_000)
    loop {
      before = paged
      heights.push((paged.plane(pane).world.first - origin).dot(plane.normal))
      paged.page(pane, way)
      if paged == before { break }
    }

    expect_every_cell_is_cut(scan, plane.normal, heights.sorted_by(height => height))
  }
}

test "paging from end to end cuts every cell, and so do a thick enough slice's layers" (
  scan: Scan,
  deeds: List<(Pane, Deed)>,
  turns: [Degrees; 2],
  pane: Pane,
) {
  // Even cells are the thinnest for their step.
  each_scan = each(scan, Scan { ..scan, spacing: [scan.spacing[0]; 3] })
  viewer = played(each_scan, deeds + [(:top, :tilt(turns[0])), (:side, :tilt(turns[1]))])
  expect_no_hidden_cell(each_scan, viewer, pane)
}

// There a cell is hardly deeper than a step, so a millionth of a cell could decide it.
test "a barely slanted plane cuts every cell, from next to a face and along a side" (
  scan: Scan,
  turn: Degrees,
  steps: Few,
  digits: Digits,
  pointer: Pixel,
) {
  even = Scan { ..scan, spacing: [scan.spacing[0]; 3] }

  // Paging at 45 degrees leaves the crosshair on a face, to within rounding.
  var viewer = played(even, [
    (:front, :drag(:line(true), 0, pointer)),
    (:top, :tilt(each(45, -45, 135, turn))),
  ])
  viewer.page(:front, steps)
  viewer.untilt()
  viewer.tilt(:front, each(1.0, -1.0) * (0.13).powi(digits))
  expect_no_hidden_cell(even, viewer, :side)
}

test "a thick slice's layers reach its faces, or across the whole volume if that's less" (
  scan: Scan,
  deeds: List<(Pane, Deed)>,
  pane: Pane,
  quarters: Quarters,
) {
  var viewer = played(scan, deeds)
  viewer.thicken(pane, each(F64(quarters) / 40.0, 1e9))
  plane = viewer.plane(pane)
  heights = scan.corners().map(corner => (corner - origin).dot(plane.normal))
  depth = (heights.max() else never) - (heights.min() else never)
  spare_steps = min(plane.thickness / 2.0, depth) / plane.step - F64(plane.side_layers)
  expect -2e-9 < spare_steps < 1.0 - 5e-10
}

test "rounding doesn't cost a layer in the depth of a large volume" (tenths: Tenths, less: Count) {
  (count, gap) = (400_000_000 - less, F64(tenths) / 10.0)
  var viewer = Viewer(Volume([count, count, 999_999_999], [gap; 3]), 320, 240)
  (slope, steps) = each((0.0, count), (1.0, 2 * count), (1e300, count))
  viewer.tilt(:top, slope.atan())
  viewer.thicken(:front, 1e30)
  expect viewer.plane(:front).side_layers == steps
}
