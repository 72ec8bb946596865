// Random sessions, which check that the three panes stay linked, against only what a caller can
// see. Those for each other topic are in tests/, and each module's worked examples are beside it in
// src/.

import vectors { vec2 }
import ./src/ranges { Hundredths, Quarters }
import ./tests/scans { Scan, center_of, extreme_volumes, height_above }
import ./tests/sessions { Deed, act, played, rounding_in }

test "the panes start by sharing out the grid's axes by the best match overall" (scan: Scan) {
  viewer = scan.viewer()
  normals = [Pane.side, :front, :top].map(pane => viewer.plane(pane).normal)
  expect normals[0].x <= 0.0 and normals[1].y >= 0.0 and normals[2].z <= 0.0

  // No other way of giving each pane an axis comes nearer.
  nearness = -normals[0].x + normals[1].y - normals[2].z
  axes = scan.axes()
  for [i, j, k] in [[0, 1, 2], [0, 2, 1], [1, 0, 2], [1, 2, 0], [2, 0, 1], [2, 1, 0]] {
    expect axes[i].x.abs() + axes[j].y.abs() + axes[k].z.abs() <= nearness + 1e-12
  }
}

fn shown_at(plane: Plane, point: Vec2) -> Vec3 {
  plane.world.first + plane.world.right * (point.x - 0.5) + plane.world.down * (point.y - 0.5)
}

// `lean` is the most that the cosine between two planes may be.
fn expect_linked(scan: Scan, viewer: Viewer, pane: Pane, lean: F64 = 1e-14) {
  plane = viewer.plane(pane)
  slack = rounding_in(viewer, pane)
  expect (shown_at(plane, viewer.crosshair_in(pane)) - viewer.position()).length() < slack

  expect_face_on(scan, viewer, pane)

  // Both lattices are the same samples, but a square slice's `cells` leave out any trace of a lean.
  var gap = scan.indexes(plane.world.at(70, 30, 2)) - plane.cells.at(70, 30, 2)
  axis = plane.cells.ahead.dominant_axis()
  along = scan.axes()[axis]
  if 1e-15 < along.cross(plane.normal).length() < 1e-12 {
    run = plane.world.at(70, 30) - viewer.position()
    rise = -(run - along * run.dot(along)).dot(plane.normal) / scan.gap(axis)
    gap = gap - plane.cells.ahead * rise
  }

  expect gap.length() < slack

  for guide in viewer.guides(pane) {
    other = viewer.plane(guide.pane)
    expect plane.normal.dot(other.normal).abs() < lean

    // What's drawn for another pane lies in that pane's slice.
    var on_plane: List<Vec2> = copy guide.tilt_handles
    var on_faces: List<Vec2> = copy guide.thickness_handles
    if guide.line is some(line) { on_plane.extend([line.from, line.to]) }
    for face in guide.faces { on_faces.extend([face.from, face.to]) }
    both_slacks = slack + rounding_in(viewer, guide.pane)
    for point in on_plane {
      expect height_above(other, shown_at(plane, point)) < both_slacks
    }

    for point in on_faces {
      expect height_above(other, shown_at(plane, point)).is_near(other.thickness / 2.0, both_slacks)
    }
  }
}

// The pixels lie in the true plane, they're square in the stretched volume, and the picture isn't
// mirrored. Stretching a pixel magnifies its rounding too.
fn expect_face_on(scan: Scan, viewer: Viewer, pane: Pane) {
  (plane, k) = (viewer.plane(pane), viewer.exaggeration())
  (right, down) = (plane.world.right / plane.pixel_size, plane.world.down / plane.pixel_size)
  expect (right.cross(down) * plane.stretch - plane.normal).length() < 1e-12 * k
  expect scan.stretched(viewer, right).length().is_near(1.0, 1e-12 * k)
  expect scan.stretched(viewer, down).length().is_near(1.0, 1e-12 * k)
  expect scan.stretched(viewer, right).dot(scan.stretched(viewer, down)).abs() < 1e-12 * k

  level = plane.normal.cross(scan.vertical())
  (cosine, sine) = (plane.normal.dot(scan.vertical()), level.length())
  expect plane.stretch.is_near((cosine * cosine + k * k * sine * sine).sqrt(), 1e-12 * k)

  // A level line has the scale and the angle that it would have without exaggeration.
  var plain = copy viewer
  plain.exaggerate(1.0)
  true_plane = plain.plane(pane).world
  on_screen = vec2(level.dot(true_plane.right), level.dot(true_plane.down)) / plane.pixel_size
  expect (right * on_screen.x + down * on_screen.y - level).length() < 1e-12
}

test "the panes stay linked through any session" (
  scan: Scan,
  deeds: List<(Pane, Deed)>,
  quarters: Quarters,
) {
  var viewer = played(scan, [(:top, :exaggerate(each(4, quarters)))])
  for (pane, deed) in deeds {
    act(edit viewer, pane, deed)
    expect scan.holds(viewer.position())
    expect (scan.indexes(viewer.position()) - center_of(viewer.cell())).max_abs_component() < 0.5
    for each_pane in Pane.all { expect_linked(scan, viewer, each_pane) }
  }
}

test "the panes stay linked through any session with snapping" (
  scan: Scan,
  deeds: List<(Pane, Deed, Hundredths)>,
) {
  var viewer = scan.viewer()
  for (pane, deed, hundredths) in deeds {
    viewer.set_snap_angle(F64(hundredths) / 100.0)
    act(edit viewer, pane, deed)
    expect viewer.snap_angle() == F64(hundredths) / 100.0 and scan.holds(viewer.position())

    // A slice may snap to an axis that's up to 1e-12 out of the plane that it's dragged in.
    for each_pane in Pane.all { expect_linked(scan, viewer, each_pane, 1.01e-12) }
  }
}

test "the panes stay linked far outside a slice that's square but for a trace" {
  scan = Scan { size: [1, 2, 1], spacing: [1, 1, 3], yaw: 0, dip: 0, is_mirrored: false }
  var viewer = played(scan, [(:front, :resize(1, 1)), (:front, :exaggerate(3410)), (:front, :fit)])
  viewer.tilt(:top, each(-9e-13, 2.3e-13))
  expect viewer.plane(:front).cells.right.y == 0.0
  expect_linked(scan, viewer, :front)
}

test "any event is refused whole, or leaves a usable view" (events: List<(Pane, Event, F64)>) {
  side = each(1, 500, 1_000_000_000)
  var viewer = Viewer(extreme_volumes()[each(0..5)], side, side)
  viewer.exaggerate(each(1.0, 1000.0))
  if each(false, true) {
    for pane in Pane.all { viewer.fit(pane) }
  }

  for (pane, event, amount) in events {
    before = viewer
    viewer.handle(pane, event) catch _ { expect viewer == before }
    if amount.is_finite() {
      viewer.tilt(pane, amount)
      viewer.thicken(pane, amount.abs())
    }

    plane = viewer.plane(pane)
    expect viewer.volume.has(viewer.cell())
    expect plane.world.first.is_finite()
      and plane.cells.first.is_finite()
      and plane.pixel_size > 0.0
    expect viewer.guides(pane).all(guide => guide.thickness_handles.all(point => point.is_finite()))
  }
}
