// Random sessions, which check the rules in NOTES.md against only what a caller can see.

import vectors { vec2, vec3 }
import ./src/ranges { Count, Degrees, Digits, Few, Hundredths, ManyDigits, Quarters, Steps }
import ./tests/models { bearings, compass_point, point_showing, rounding_on_screen }
import ./tests/scans { Scan, center_of, extreme_volumes, height_above, origin }
import ./tests/sessions { Deed, act, aimed, checked_drag, pick, played, rounding_in, slanted }

fn shown_at(plane: Plane, point: Vec2) -> Vec3 {
  plane.world.first + plane.world.right * (point.x - 0.5) + plane.world.down * (point.y - 0.5)
}

// `lean` is the most that the cosine between two planes may be.
fn expect_linked(scan: Scan, viewer: Viewer, pane: Pane, lean: F64 = 1e-14) {
  plane = viewer.plane(pane)
  slack = rounding_in(viewer, pane)
  expect (shown_at(plane, viewer.crosshair_in(pane)) - viewer.position()).length() < slack

  expect_face_on(scan, viewer, pane)

  // Both lattices are the same samples, but a square slice's `cells` leave out any trace of a lean.
  var gap = scan.indexes(plane.world.at(70, 30, 2)) - plane.cells.at(70, 30, 2)
  axis = plane.cells.ahead.dominant_axis()
  along = scan.axes()[axis]
  if 1e-15 < along.cross(plane.normal).length() < 1e-12 {
    run = plane.world.at(70, 30) - viewer.position()
    rise = -(run - along * run.dot(along)).dot(plane.normal) / scan.gap(axis)
    gap = gap - plane.cells.ahead * rise
  }

  expect gap.length() < slack

  for guide in viewer.guides(pane) {
    other = viewer.plane(guide.pane)
    expect plane.normal.dot(other.normal).abs() < lean

    // What's drawn for another pane lies in that pane's slice.
    var on_plane: List<Vec2> = copy guide.tilt_handles
    var on_faces: List<Vec2> = copy guide.thickness_handles
    if guide.line is some(line) { on_plane.extend([line.from, line.to]) }
    for face in guide.faces { on_faces.extend([face.from, face.to]) }
    both_slacks = slack + rounding_in(viewer, guide.pane)
    for point in on_plane {
      expect height_above(other, shown_at(plane, point)) < both_slacks
    }

    for point in on_faces {
      expect height_above(other, shown_at(plane, point)).is_near(other.thickness / 2.0, both_slacks)
    }
  }
}

// The pixels lie in the true plane, they're square in the stretched volume, and the picture isn't
// mirrored. Stretching a pixel magnifies its rounding too.
fn expect_face_on(scan: Scan, viewer: Viewer, pane: Pane) {
  (plane, k) = (viewer.plane(pane), viewer.exaggeration())
  (right, down) = (plane.world.right / plane.pixel_size, plane.world.down / plane.pixel_size)
  expect (right.cross(down) * plane.stretch - plane.normal).length() < 1e-12 * k
  expect scan.stretched(viewer, right).length().is_near(1.0, 1e-12 * k)
  expect scan.stretched(viewer, down).length().is_near(1.0, 1e-12 * k)
  expect scan.stretched(viewer, right).dot(scan.stretched(viewer, down)).abs() < 1e-12 * k

  level = plane.normal.cross(scan.vertical())
  (cosine, sine) = (plane.normal.dot(scan.vertical()), level.length())
  expect plane.stretch.is_near((cosine * cosine + k * k * sine * sine).sqrt(), 1e-12 * k)

  // A level line has the scale and the angle that it would have without exaggeration.
  var plain = copy viewer
  plain.exaggerate(1.0)
  true_plane = plain.plane(pane).world
  on_screen = vec2(level.dot(true_plane.right), level.dot(true_plane.down)) / plane.pixel_size
  expect (right * on_screen.x + down * on_screen.y - level).length() < 1e-12
}

test "the panes stay linked through any session" (
  scan: Scan,
  deeds: List<(Pane, Deed)>,
  quarters: Quarters,
) {
  var viewer = played(scan, [(:top, :exaggerate(each(4, quarters)))])
  for (pane, deed) in deeds {
    act(edit viewer, pane, deed)
    expect scan.holds(viewer.position())
    expect (scan.indexes(viewer.position()) - center_of(viewer.cell())).max_abs_component() < 0.5
    for each_pane in Pane.all { expect_linked(scan, viewer, each_pane) }
  }
}

test "the panes stay linked far outside a slice that's square but for a trace" {
  scan = Scan { size: [1, 2, 1], spacing: [1, 1, 3], yaw: 0, dip: 0, is_mirrored: false }
  var viewer = played(scan, [(:front, :resize(1, 1)), (:front, :exaggerate(3410)), (:front, :fit)])
  viewer.tilt(:top, each(-9e-13, 2.3e-13))
  expect viewer.plane(:front).cells.right.y == 0.0
  expect_linked(scan, viewer, :front)
}

// `pane` is square, and spun by that many degrees in its own plane unless that's none. Its pixels
// are two cells wide, so their centers are on faces, and a pointer has to be right on a line to
// grab it.
fn square_on_faces(scan: Scan, pane: Pane, spin: Degrees?, quarters: Quarters) -> Viewer {
  side = scan.size[0]
  volume = Volume([2 * side; 3], [scan.gap(0); 3], origin, scan.axes())
  var viewer = Viewer(volume, side, side, reach: 1e-3)
  if spin is some(degrees) {
    others = Pane.all.filter(other => other != pane)
    viewer.tilt(others[0], F64(degrees).to_radians())
    viewer.tilt(others[1], (90.0).to_radians())
  }

  viewer.exaggerate(F64(quarters) / 4.0)
  viewer
}

// The cell that each pixel shows, by way of each lattice.
fn picture(viewer: Viewer, pane: Pane) -> List<(Cell?, Cell?)> {
  (volume, plane) = (viewer.volume, viewer.plane(pane))
  List.filled_by(plane.width * plane.height, pixel => {
    (column, row) = (pixel % plane.width, pixel / plane.width)
    (
      volume.cell_at(plane.cells.at(column, row)),
      volume.cell_at(volume.world_to_cells(plane.world.at(column, row))),
    )
  })
}

// The ways in which the crosshair can move within one pane's plane.
type Shift =
  | page(Bool, Few)
  | carry(Count, Count)
  | slide(Bool, Count, Count)
  | select(Count, Count)
  | turn(Degrees)

fn shift_within(edit viewer: Viewer, pane: Pane, shift: Shift) {
  match shift {
    :page(is_first, steps) => viewer.page(pick(viewer.guides(pane), is_first).pane, steps)
    :carry(x, y) =>
      checked_drag(edit viewer, pane, viewer.crosshair_in(pane), vec2(F64(x), F64(y)) / 3.0)
    :slide(is_first, x, y) => checked_drag(
      edit viewer,
      pane,
      aimed(viewer, pane, :line(is_first)),
      vec2(F64(x), F64(y)) / 3.0,
    )
    :select(i, j) => {
      axis = viewer.plane(pane).cells.ahead.dominant_axis()
      var cell = viewer.cell()
      cell[(axis + 1) % 3] = i % viewer.volume.size[0]
      cell[(axis + 2) % 3] = j % viewer.volume.size[0]
      viewer.select(cell)
    }
    :turn(degrees) => viewer.tilt(pane, F64(degrees).to_radians())
  }
}

test "a square pane's pixels keep their cells, however the crosshair moves within its plane" (
  scan: Scan,
  pane: Pane,
  spin: Degrees,
  quarters: Quarters,
  shifts: List<Shift>,
) {
  var viewer = square_on_faces(scan, pane, each(none, 0, 45, spin), each(4, quarters))
  before = picture(viewer, pane)
  for shift in shifts {
    shift_within(edit viewer, pane, shift)
    expect picture(viewer, pane) == before

    // Rounding in a position can take the crosshair off its plane, which only `cells` is safe from.
    var restored = copy viewer
    restored.move_to(viewer.position())
    expect picture(restored, pane).map(both => both.0) == before.map(both => both.0)
  }
}

test "a click or a drag to a pixel's center in a square pane selects the cell that's drawn there" (
  scan: Scan,
  pane: Pane,
  spin: Degrees,
  quarters: Quarters,
  pixels: List<(Count, Count)>,
) {
  var viewer = square_on_faces(scan, pane, each(none, 0, 45, spin), each(4, quarters))
  cells = viewer.plane(pane).cells
  is_one_drag = each(true, false)
  for (x, y) in pixels {
    (column, row) = (x % scan.size[0], y % scan.size[0])
    point = vec2(F64(column), F64(row)) + 0.5
    if is_one_drag and viewer.is_dragging() {
      viewer.handle(pane, :move(point))
    } else if viewer.action_at(pane, point) == :place {
      viewer.handle(pane, :press(point, :primary))
    } else {
      continue
    }

    expect viewer.cell() == (viewer.volume.cell_at(cells.at(column, row)) else continue)
    expect (viewer.crosshair_in(pane) - point).length() < 1e-6 * viewer.exaggeration()
  }
}

test "a thin turned volume is fitted at a great exaggeration" {
  scan = Scan { size: [1, 1, 2], spacing: [1, 1, 41], yaw: 2, dip: 32, is_mirrored: false }
  viewer = played(scan, [(:top, :exaggerate(3535)), (:top, :fit)])
  expect viewer.plane(:top) == scan.viewer().plane(:top)
}

test "a fitted pane shows the whole volume as large as it can, however it's tilted" (
  scan: Scan,
  deeds: List<(Pane, Deed)>,
  turns: [Degrees; 2],
  pane: Pane,
) {
  var viewer = played(scan, deeds + [(:top, :tilt(turns[0])), (:side, :tilt(turns[1]))])

  // The width decides the scale of a tall pane, and the height that of a wide one.
  (width, height) = each((20, 9000), (9000, 20), (320, 240))
  viewer.resize(pane, width, height)
  viewer.fit(pane)

  size = vec2(F64(width), F64(height))
  var before = size, after = size
  for corner in scan.corners() {
    point = point_showing(scan, viewer, pane, corner)
    (before, after) = (before.min(point), after.min(size - point))
  }

  // The margins are even, none is negative, and one pair is empty.
  expect (before - after).max_abs_component() < rounding_on_screen(viewer)
  expect min(before.x, before.y).is_near(0.0, rounding_on_screen(viewer))
}

test "the stretched volume holds still in every pane as one of them is paged" (
  scan: Scan,
  turns: [Degrees; 2],
  quarters: Quarters,
  pane: Pane,
  steps: Steps,
) {
  before = slanted(scan, turns, quarters)
  var viewer = copy before
  viewer.page(pane, steps)
  for each_pane in Pane.all {
    point = point_showing(scan, before, each_pane, viewer.position())
    expect (viewer.crosshair_in(each_pane) - point).length() < rounding_on_screen(viewer)
  }
}

test "setting the exaggeration changes only the pictures, and setting it back restores them" (
  scan: Scan,
  deeds: List<(Pane, Deed)>,
  quarters: Quarters,
  pane: Pane,
) {
  start = played(scan, deeds)
  var viewer = copy start
  viewer.exaggerate(F64(quarters) / 4.0)

  (before, after) = (start.plane(pane), viewer.plane(pane))
  expect Plane { ..after, world: before.world, cells: before.cells, stretch: before.stretch }
    == before
  expect after.world.ahead == before.world.ahead and after.cells.ahead == before.cells.ahead
  expect viewer.position() == start.position()

  // The pane has been carried up to k times as far through the stretched volume as in the world.
  slack = rounding_in(start, pane) * start.exaggeration()
  expect (viewer.crosshair_in(pane) - start.crosshair_in(pane)).length() * before.pixel_size < slack

  viewer.exaggerate(start.exaggeration())
  expect viewer.labels(pane) == start.labels(pane)
  restored = viewer.plane(pane).world
  expect restored.right == before.world.right and restored.down == before.world.down
  expect (restored.first - before.world.first).length() < slack
}

// Each edge's label, and the move in the world for a pixel straight toward that edge.
fn edges(viewer: Viewer, pane: Pane) -> [(Text, Vec3); 4] {
  (labels, world) = (viewer.labels(pane, compass), viewer.plane(pane).world)
  [
    (labels.left, -world.right),
    (labels.right, world.right),
    (labels.top, -world.down),
    (labels.bottom, world.down),
  ]
}

test "a label names only directions that its edge leads in, and keeps all that it can" (
  scan: Scan,
  turns: List<(Pane, Degrees)>,
  quarters: Quarters,
  pane: Pane,
) {
  plain = played(scan, turns.map(((about, turn)) => (about, Deed.tilt(turn))))
  var viewer = copy plain
  viewer.exaggerate(F64(quarters) / 4.0)
  for index, (label, move) in edges(viewer, pane) {
    truly = bearings(move).filter(((_, length)) => length >= 1e-12 * viewer.plane(pane).pixel_size)
    expect label.size > 0 and truly.count(((name, _)) => label.contains(name)) == label.size

    (plain_label, plain_move) = edges(plain, pane)[index]
    expect plain_label == compass_point(plain_move)
    kept = truly.map(((name, _)) => name).filter(name => plain_label.contains(name)).join("")
    expect label == if kept.is_empty() { compass_point(move) } else { kept }
  }
}

test "the panes stay linked through any session with snapping" (
  scan: Scan,
  deeds: List<(Pane, Deed, Hundredths)>,
) {
  var viewer = scan.viewer()
  for (pane, deed, hundredths) in deeds {
    viewer.set_snap_angle(F64(hundredths) / 100.0)
    act(edit viewer, pane, deed)
    expect viewer.snap_angle() == F64(hundredths) / 100.0 and scan.holds(viewer.position())

    // A slice may snap to an axis that's up to 1e-12 out of the plane that it's dragged in.
    for each_pane in Pane.all { expect_linked(scan, viewer, each_pane, 1.01e-12) }
  }
}

test "any event is refused whole, or leaves a usable view" (events: List<(Pane, Event, F64)>) {
  side = each(1, 500, 1_000_000_000)
  var viewer = Viewer(extreme_volumes()[each(0..5)], side, side)
  viewer.exaggerate(each(1.0, 1000.0))
  if each(false, true) {
    for pane in Pane.all { viewer.fit(pane) }
  }

  for (pane, event, amount) in events {
    before = viewer
    viewer.handle(pane, event) catch _ { expect viewer == before }
    if amount.is_finite() {
      viewer.tilt(pane, amount)
      viewer.thicken(pane, amount.abs())
    }

    plane = viewer.plane(pane)
    expect viewer.volume.has(viewer.cell())
    expect plane.world.first.is_finite()
      and plane.cells.first.is_finite()
      and plane.pixel_size > 0.0
    expect viewer.guides(pane).all(guide => guide.thickness_handles.all(point => point.is_finite()))
  }
}

test "the largest volume can be fitted, dragged across and paged at the greatest exaggeration" {
  var viewer = Viewer(extreme_volumes()[2], 500, 500)
  viewer.exaggerate(1000.0)
  viewer.fit(:front)
  expect viewer.plane(:front).pixel_size.is_near(2e39, 1e25)
  checked_drag(edit viewer, :front, viewer.crosshair_in(:front), vec2(1e9, -1e9))
  expect viewer.cell() == [999_999_999, 500_000_000, 999_999_999]
  expect (viewer.crosshair_in(:front) - vec2(250.25, 0.0)).length() < 1e-6
  viewer.page(:top, 1)
  viewer.move_to(viewer.position())
  expect viewer.cell() == [999_999_999, 500_000_000, 999_999_998]
}

test "a square pane holds still in the most extreme volumes, and a click selects what's drawn" {
  var viewer = Viewer(extreme_volumes()[each(0..5)], 500, 500)
  viewer.tilt(:front, each(0.0, 0.5))
  viewer.tilt(:side, each(0.0, 90.0).to_radians())
  viewer.exaggerate(each(1.0, 1000.0))
  factor = each(1.0, 1e7)
  for pane in Pane.all.filter(pane => viewer.plane(pane).normal.max_abs_component() > 0.99) {
    viewer.center(pane)
    viewer.zoom(pane, vec2(250.0, 250.0), factor)
    before = viewer.plane(pane)
    for (column, row) in [(13, 27), (262, 237), (410, 389)] {
      point = vec2(F64(column), F64(row)) + 0.5
      is_placed = viewer.action_at(pane, point) == :place
      viewer.handle(pane, :press(point, :primary))
      expect viewer.plane(pane) == before
      if is_placed and viewer.volume.cell_at(before.cells.at(column, row)) is some(cell) {
        expect viewer.cell() == cell
      }
    }
  }
}

test "a volume that has been zoomed far out of sight can be brought back" {
  var viewer = Viewer(Volume([1, 8, 1], [2.0, 0.1, 0.1]), 20, 20)
  start = viewer.plane(:side)
  viewer.zoom(:side, vec2(0.0, 0.0), 1e-9)
  viewer.zoom(:side, vec2(1e8, 0.0), 1e9)
  expect viewer.action_at(:side, viewer.crosshair_in(:side)) fails :bad_point
  viewer.fit(:side)
  expect viewer.plane(:side) == start
}

test "the panes start by sharing out the grid's axes by the best match overall" (scan: Scan) {
  viewer = scan.viewer()
  normals = [Pane.side, :front, :top].map(pane => viewer.plane(pane).normal)
  expect normals[0].x <= 0.0 and normals[1].y >= 0.0 and normals[2].z <= 0.0

  // No other way of giving each pane an axis comes nearer.
  nearness = -normals[0].x + normals[1].y - normals[2].z
  axes = scan.axes()
  for [i, j, k] in [[0, 1, 2], [0, 2, 1], [1, 0, 2], [1, 2, 0], [2, 0, 1], [2, 1, 0]] {
    expect axes[i].x.abs() + axes[j].y.abs() + axes[k].z.abs() <= nearness + 1e-12
  }
}

test "positions in the world are in the selected cell, however far off the volume is" (
  scan: Scan,
  digits: Digits,
  is_huge: Bool,
) {
  expect_corners_are_in_their_cells(scan, digits, is_huge)
}

test "positions keep their digits in a long volume that reaches back toward zero" {
  scan = Scan { size: [1, 1, 40], spacing: [1, 1, 90], yaw: 0, dip: 44, is_mirrored: false }
  expect_corners_are_in_their_cells(scan, 9, true)
}

fn expect_corners_are_in_their_cells(scan: Scan, digits: Digits, is_huge: Bool) {
  scale = if is_huge { 250_000 } else { 1 }
  size = [scan.size[0] * scale, scan.size[1] * scale, scan.size[2] * scale]
  spacing = [scan.gap(0), scan.gap(1), scan.gap(2)]
  distance = (spacing.min() else never) * (10.0).powi(digits)
  volume = Volume(size, spacing, vec3(0.1, 1.0, -0.7) * distance, scan.axes())

  var viewer = Viewer(volume, 320, 240)
  for pointer in [vec2(-1e6, -1e6), vec2(1e6, -1e6), vec2(1e6, 1e6), vec2(-1e6, 1e6)] {
    for pane in Pane.all {
      // The crosshair goes to a corner, and then keeps its place in the cell as it's paged away.
      viewer.handle(pane, :press(viewer.crosshair_in(pane), :primary))
      viewer.handle(pane, :release(pointer, :primary))
      for each_pane in Pane.all {
        expect_world_is_in_cell(viewer, each_pane)
        viewer.page(each_pane, 1)
      }
    }
  }
}

fn expect_world_is_in_cell(viewer: Viewer, pane: Pane) {
  var restored = copy viewer
  expect restored.move_to(viewer.position()) succeeds
  expect restored.cell() == viewer.cell()

  // Keeping it there moves it by no more than a little rounding.
  (point, cells) = (viewer.crosshair_in(pane) - 0.5, viewer.plane(pane).cells)
  exact = viewer.volume.cells_to_world(cells.first + cells.right * point.x + cells.down * point.y)
  expect (viewer.position() - exact).length()
    < 1e-14 * exact.length() + 1e-11 * viewer.plane(pane).pixel_size

  // All of an untilted plane is in the selected cell's layer.
  plane = viewer.plane(pane)
  axis = plane.cells.ahead.dominant_axis()
  for (column, row) in [(0, 0), (319, 0), (160, 120), (7, 239)] {
    sample = viewer.volume.world_to_cells(plane.world.at(column, row))
    expect (sample.component(axis) - F64(viewer.cell()[axis])).abs() < 0.5
  }
}

test "move_to(position()) keeps the selected cell in every volume that's accepted" (
  scan: Scan,
  digits: ManyDigits,
  is_largest: Bool,
) {
  spacing = [scan.gap(0), scan.gap(1), scan.gap(2)]
  finest = spacing.min() else never
  counts = [0, 1, 2].map(axis => {
    if is_largest {
      (999_999_999.0 * finest / spacing[axis]).to_int_clamped()
    } else {
      scan.size[axis]
    }
  })

  size = [counts[0], counts[1], counts[2]]
  far_origin = vec3(0.1, 1.0, -0.7) * finest * (10.0).powi(digits)
  volume = Volume(size, spacing, far_origin, scan.axes()) catch e {
    expect e == :bad_origin and digits > 13
    return
  }

  // The crosshair goes to the last cells' faces, where rounding is coarsest, and is paged away.
  var viewer = Viewer(volume, 320, 240)
  for pointer in [vec2(-1e6, -1e6), vec2(1e6, -1e6), vec2(1e6, 1e6), vec2(-1e6, 1e6)] {
    for pane in Pane.all {
      checked_drag(edit viewer, pane, viewer.crosshair_in(pane), pointer)
      for step in 0..30 {
        var restored = copy viewer
        expect restored.move_to(viewer.position()) succeeds
        expect restored.cell() == viewer.cell()

        // The worst rounding is too rare to draw, so there has to be room to spare.
        offset = volume.world_to_cells(viewer.position()) - center_of(viewer.cell())
        expect offset.max_abs_component() < 0.4999995
        viewer.page(Pane.all[step % 3], if step < 15 { 1 } else { -1 })
      }
    }
  }
}
