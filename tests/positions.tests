// Random sessions that check that a position in the world is in the selected cell.

import triplane { Pane, Viewer, Volume }
import vectors { vec2, vec3 }
import /src/ranges { Digits, ManyDigits }
import ./scans { Scan, center_of }
import ./sessions { checked_drag }

fn expect_corners_are_in_their_cells(scan: Scan, digits: Digits, is_huge: Bool) {
  scale = if is_huge { 250_000 } else { 1 }
  size = [scan.size[0] * scale, scan.size[1] * scale, scan.size[2] * scale]
  spacing = [scan.gap(0), scan.gap(1), scan.gap(2)]
  distance = (spacing.min() else never) * (10.0).powi(digits)
  volume = Volume(size, spacing, vec3(0.1, 1.0, -0.7) * distance, scan.axes())

  var viewer = Viewer(volume, 320, 240)
  for pointer in [vec2(-1e6, -1e6), vec2(1e6, -1e6), vec2(1e6, 1e6), vec2(-1e6, 1e6)] {
    for pane in Pane.all {
      // The crosshair goes to a corner, and then keeps its place in the cell as it's paged away.
      viewer.handle(pane, :press(viewer.crosshair_in(pane), :primary))
      viewer.handle(pane, :release(pointer, :primary))
      for each_pane in Pane.all {
        expect_world_is_in_cell(viewer, each_pane)
        viewer.page(each_pane, 1)
      }
    }
  }
}

fn expect_world_is_in_cell(viewer: Viewer, pane: Pane) {
  var restored = copy viewer
  expect restored.move_to(viewer.position()) succeeds
  expect restored.cell() == viewer.cell()

  // Keeping it there moves it by no more than a little rounding.
  (point, cells) = (viewer.crosshair_in(pane) - 0.5, viewer.plane(pane).cells)
  exact = viewer.volume.cells_to_world(cells.first + cells.right * point.x + cells.down * point.y)
  expect (viewer.position() - exact).length()
    < 1e-14 * exact.length() + 1e-11 * viewer.plane(pane).pixel_size

  // All of an untilted plane is in the selected cell's layer.
  plane = viewer.plane(pane)
  axis = plane.cells.ahead.dominant_axis()
  for (column, row) in [(0, 0), (319, 0), (160, 120), (7, 239)] {
    sample = viewer.volume.world_to_cells(plane.world.at(column, row))
    expect (sample.component(axis) - F64(viewer.cell()[axis])).abs() < 0.5
  }
}

test "positions in the world are in the selected cell, however far off the volume is" (
  scan: Scan,
  digits: Digits,
  is_huge: Bool,
) {
  expect_corners_are_in_their_cells(scan, digits, is_huge)
}

test "positions keep their digits in a long volume that reaches back toward zero" {
  scan = Scan { size: [1, 1, 40], spacing: [1, 1, 90], yaw: 0, dip: 44, is_mirrored: false }
  expect_corners_are_in_their_cells(scan, 9, true)
}

test "move_to(position()) keeps the selected cell in every volume that's accepted" (
  scan: Scan,
  digits: ManyDigits,
  is_largest: Bool,
) {
  spacing = [scan.gap(0), scan.gap(1), scan.gap(2)]
  finest = spacing.min() else never
  counts = [0, 1, 2].map(axis => {
    if is_largest {
      (999_999_999.0 * finest / spacing[axis]).to_int_clamped()
    } else {
      scan.size[axis]
    }
  })

  size = [counts[0], counts[1], counts[2]]
  far_origin = vec3(0.1, 1.0, -0.7) * finest * (10.0).powi(digits)
  volume = Volume(size, spacing, far_origin, scan.axes()) catch e {
    expect e == :bad_origin and digits > 13
    return
  }

  // The crosshair goes to the last cells' faces, where rounding is coarsest, and is paged away.
  var viewer = Viewer(volume, 320, 240)
  for pointer in [vec2(-1e6, -1e6), vec2(1e6, -1e6), vec2(1e6, 1e6), vec2(-1e6, 1e6)] {
    for pane in Pane.all {
      checked_drag(edit viewer, pane, viewer.crosshair_in(pane), pointer)
      for step in 0..30 {
        var restored = copy viewer
        expect restored.move_to(viewer.position()) succeeds
        expect restored.cell() == viewer.cell()

        // The worst rounding is too rare to draw, so there has to be room to spare.
        offset = volume.world_to_cells(viewer.position()) - center_of(viewer.cell())
        expect offset.max_abs_component() < 0.4999995
        viewer.page(Pane.all[step % 3], if step < 15 { 1 } else { -1 })
      }
    }
  }
}
