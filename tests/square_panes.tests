// Random sessions that check the pixels that lie on cells' faces, in a pane whose slice is square.

import triplane { Cell, Pane, Viewer, Volume }
import vectors { vec2 }
import /src/ranges { Count, Degrees, Few, Quarters }
import ./scans { Scan, extreme_volumes, origin }
import ./sessions { aimed, checked_drag, pick }

// `pane` is square, and spun by that many degrees in its own plane unless that's none. Its pixels
// are two cells wide, so their centers are on faces, and a pointer has to be right on a line to
// grab it.
fn square_on_faces(scan: Scan, pane: Pane, spin: Degrees?, quarters: Quarters) -> Viewer {
  side = scan.size[0]
  volume = Volume([2 * side; 3], [scan.gap(0); 3], origin, scan.axes())
  var viewer = Viewer(volume, side, side, reach: 1e-3)
  if spin is some(degrees) {
    others = Pane.all.filter(other => other != pane)
    viewer.tilt(others[0], F64(degrees).to_radians())
    viewer.tilt(others[1], (90.0).to_radians())
  }

  viewer.exaggerate(F64(quarters) / 4.0)
  viewer
}

// The cell that each pixel shows, by way of each lattice.
fn picture(viewer: Viewer, pane: Pane) -> List<(Cell?, Cell?)> {
  (volume, plane) = (viewer.volume, viewer.plane(pane))
  List.filled_by(plane.width * plane.height, pixel => {
    (column, row) = (pixel % plane.width, pixel / plane.width)
    (
      volume.cell_at(plane.cells.at(column, row)),
      volume.cell_at(volume.world_to_cells(plane.world.at(column, row))),
    )
  })
}

// The ways in which the crosshair can move within one pane's plane.
type Shift =
  | page(Bool, Few)
  | carry(Count, Count)
  | slide(Bool, Count, Count)
  | select(Count, Count)
  | turn(Degrees)

fn shift_within(edit viewer: Viewer, pane: Pane, shift: Shift) {
  match shift {
    :page(is_first, steps) => viewer.page(pick(viewer.guides(pane), is_first).pane, steps)
    :carry(x, y) =>
      checked_drag(edit viewer, pane, viewer.crosshair_in(pane), vec2(F64(x), F64(y)) / 3.0)
    :slide(is_first, x, y) => checked_drag(
      edit viewer,
      pane,
      aimed(viewer, pane, :line(is_first)),
      vec2(F64(x), F64(y)) / 3.0,
    )
    :select(i, j) => {
      axis = viewer.plane(pane).cells.ahead.dominant_axis()
      var cell = viewer.cell()
      cell[(axis + 1) % 3] = i % viewer.volume.size[0]
      cell[(axis + 2) % 3] = j % viewer.volume.size[0]
      viewer.select(cell)
    }
    :turn(degrees) => viewer.tilt(pane, F64(degrees).to_radians())
  }
}

test "a square pane's pixels keep their cells, however the crosshair moves within its plane" (
  scan: Scan,
  pane: Pane,
  spin: Degrees,
  quarters: Quarters,
  shifts: List<Shift>,
) {
  var viewer = square_on_faces(scan, pane, each(none, 0, 45, spin), each(4, quarters))
  before = picture(viewer, pane)
  for shift in shifts {
    shift_within(edit viewer, pane, shift)
    expect picture(viewer, pane) == before

    // Rounding in a position can take the crosshair off its plane, which only `cells` is safe from.
    var restored = copy viewer
    restored.move_to(viewer.position())
    expect picture(restored, pane).map(both => both.0) == before.map(both => both.0)
  }
}

test "a click or a drag to a pixel's center in a square pane selects the cell that's drawn there" (
  scan: Scan,
  pane: Pane,
  spin: Degrees,
  quarters: Quarters,
  pixels: List<(Count, Count)>,
) {
  var viewer = square_on_faces(scan, pane, each(none, 0, 45, spin), each(4, quarters))
  cells = viewer.plane(pane).cells
  is_one_drag = each(true, false)
  for (x, y) in pixels {
    (column, row) = (x % scan.size[0], y % scan.size[0])
    point = vec2(F64(column), F64(row)) + 0.5
    if is_one_drag and viewer.is_dragging() {
      viewer.handle(pane, :move(point))
    } else if viewer.action_at(pane, point) == :place {
      viewer.handle(pane, :press(point, :primary))
    } else {
      continue
    }

    expect viewer.cell() == (viewer.volume.cell_at(cells.at(column, row)) else continue)
    expect (viewer.crosshair_in(pane) - point).length() < 1e-6 * viewer.exaggeration()
  }
}

test "a square pane holds still in the most extreme volumes, and a click selects what's drawn" {
  var viewer = Viewer(extreme_volumes()[each(0..5)], 500, 500)
  viewer.tilt(:front, each(0.0, 0.5))
  viewer.tilt(:side, each(0.0, 90.0).to_radians())
  viewer.exaggerate(each(1.0, 1000.0))
  factor = each(1.0, 1e7)
  for pane in Pane.all.filter(pane => viewer.plane(pane).normal.max_abs_component() > 0.99) {
    viewer.center(pane)
    viewer.zoom(pane, vec2(250.0, 250.0), factor)
    before = viewer.plane(pane)
    for (column, row) in [(13, 27), (262, 237), (410, 389)] {
      point = vec2(F64(column), F64(row)) + 0.5
      is_placed = viewer.action_at(pane, point) == :place
      viewer.handle(pane, :press(point, :primary))
      expect viewer.plane(pane) == before
      if is_placed and viewer.volume.cell_at(before.cells.at(column, row)) is some(cell) {
        expect viewer.cell() == cell
      }
    }
  }
}
