// Random sessions that check how long a step is, and where paging leaves the crosshair.

import triplane { Pane, Viewer }
import vectors { vec2 }
import /src/ranges { Degrees, Steps }
import ./models { paged_position }
import ./scans { Scan, center_of, extreme_volumes }
import ./sessions { Deed, checked_drag, played }

test "an untilted step is exactly one cell" (scan: Scan, deeds: List<(Pane, Deed)>, pane: Pane) {
  var viewer = played(scan, deeds)
  viewer.untilt()
  viewer.page(pane, -100)

  normal = viewer.plane(pane).normal
  axis = [0, 1, 2].first_where(axis => scan.axes()[axis].dot(normal).abs() > 1.0 - 1e-12)
    else panic("an untilted pane faces along the grid")

  for _ in 1..scan.size[axis] {
    (cell, position) = (viewer.cell(), viewer.position())
    viewer.page(pane, 1)
    expect (center_of(viewer.cell()) - center_of(cell)).length() == 1.0
    expect (viewer.position() - position - normal * scan.gap(axis)).length() < 1e-9
  }

  last = viewer.position()
  viewer.page(pane, 1)
  expect viewer.position() == last
}

test "a step is one cell at the far end of the largest volume" {
  var viewer = Viewer(extreme_volumes()[2], 500, 500)
  checked_drag(edit viewer, :top, viewer.crosshair_in(:top), vec2(1e9, -1e9))
  expect viewer.cell() == [999_999_999, 999_999_999, 500_000_000]
  viewer.page(:side, 1)
  expect viewer.cell() == [999_999_998, 999_999_999, 500_000_000]
  expect viewer.volume.cell_at(viewer.plane(:side).cells.at(499, 249))?.get(0) == 999_999_998
}

test "a step crosses one cell, or else reaches the neighbor that's furthest along the normal" (
  scan: Scan,
  deeds: List<(Pane, Deed)>,
  turns: [Degrees; 2],
  pane: Pane,
) {
  plane = played(scan, deeds + [(:top, :tilt(turns[0])), (:side, :tilt(turns[1]))]).plane(pane)
  shares = [0, 1, 2].map(axis => scan.axes()[axis].dot(plane.normal).abs())
  to_cross = [0, 1, 2].map(axis => scan.gap(axis) / shares[axis]).min() else never
  to_neighbor = [0, 1, 2].map(axis => scan.gap(axis) * shares[axis]).max() else never
  expect plane.step.is_near(min(to_cross, to_neighbor), 1e-12)
}

// Forgets the millionth that a step onto a face leaves for the next to make up, which no test can
// see.
fn as_shown(take viewer: Viewer) -> Viewer {
  viewer.move_to(viewer.position())
  viewer
}

test "a slanted step that meets no side skips no cells, and can be taken back" (
  scan: Scan,
  deeds: List<(Pane, Deed)>,
  pane: Pane,
) {
  var viewer = as_shown(played(scan, deeds))
  (cell, start, step) = (viewer.cell(), viewer.position(), viewer.plane(pane).world.ahead)
  if not scan.holds(start + step * 1.000001) { return }

  cells = viewer.plane(pane).cells.ahead
  viewer.page(pane, 1)
  crossed = (center_of(viewer.cell()) - center_of(cell)).max_abs_component()
  expect crossed == 1.0 or (crossed == 0.0 and cells.max_abs_component() < 1.0)
  expect (viewer.position() - start - step).length() < 1e-4
  viewer.page(pane, -1)
  expect (viewer.position() - start).length() < 1e-4
}

// Pages by `steps` and back, both at once and a notch at a time.
fn expect_paging(scan: Scan, start: Viewer, pane: Pane, steps: Int) {
  plane = start.plane(pane)
  expected = paged_position(scan, start.position(), plane, steps)

  var at_once = start, singly = start
  at_once.page(pane, steps)
  for _ in 0..steps.abs() { singly.handle(pane, :wheel(F64(steps.sign()))) }

  for viewer in [at_once, singly] {
    expect (viewer.position() - expected).length() < 1e-4
    var back = copy viewer
    back.page(
      pane,
      -((expected - start.position()).dot(plane.normal) / plane.step).round().to_int_clamped(),
    )
    expect (back.position() - start.position()).dot(plane.normal).abs() < 1e-4
  }
}

test "paging takes every step that fits, to the nearest point of the new slice" (
  scan: Scan,
  deeds: List<(Pane, Deed)>,
  turns: [Degrees; 2],
  pane: Pane,
  steps: Steps,
) {
  viewer = played(scan, deeds + [(:top, :tilt(turns[0])), (:side, :tilt(turns[1]))])
  expect_paging(scan, as_shown(viewer), pane, steps)
}

test "a barely slanted step makes up the millionth by which the last one kept off a face" {
  scan = Scan { size: [2, 4, 1], spacing: [5, 5, 1], yaw: 0, dip: 0, is_mirrored: false }
  var viewer = played(scan, [
    (:top, :drag(:crosshair, 0, 0)),
    (:top, :drag(:tilt_handle(true), 0, 4)),
    (:side, :wheel(5)),
    (:top, :drag(:tilt_handle(false), 3, 2)),
  ])
  expected = paged_position(scan, viewer.position(), viewer.plane(:side), 4)
  viewer.page(:side, 3)
  expect scan.indexes(viewer.position()).y.is_near(0.499999, 1e-9)
  viewer.page(:side, 1)
  expect (viewer.position() - expected).length() < 1e-6
}

test "paging follows the same rule when a step that's just short of a cell ends at a side" {
  scan = Scan { size: [3, 1, 1], spacing: [7, 1, 1], yaw: 0, dip: 0, is_mirrored: false }
  viewer = played(scan, [
    (:top, :exaggerate(2913)),
    (:front, :drag(:tilt_handle(false), 373, 0)),
    (:front, :drag(:crosshair, 322, 0)),
  ])
  expect_paging(scan, viewer, :top, 3)
}

test "paging follows the same rule when a dragged handle leaves the slightest tilt" {
  scan = Scan { size: [1, 1, 1], spacing: [19, 1, 1], yaw: 0, dip: 0, is_mirrored: false }
  viewer = played(scan, [
    (:front, :drag(:crosshair, 0, 0)),
    (:top, :resize(2, 2)),
    (:top, :drag(:line(false), 0, -86)),
  ])
  expect_paging(scan, viewer, :side, 1)
}

test "paging follows the same rule when the slightest tilt sends the last step to an edge" {
  scan = Scan { size: [1, 1, 1], spacing: [1, 1, 1], yaw: 0, dip: 0, is_mirrored: false }
  viewer = played(scan, [
    (:side, :resize(2, 2)),
    (:side, :exaggerate(12)),
    (:side, :fit),
    (:side, :drag(:anywhere(0, 0), 0, 1)),
    (:side, :drag(:line(true), 0, 0)),
    (:top, :tilt(1)),
    (:side, :exaggerate(752)),
    (:side, :fit),
    (:side, :untilt),
    (:side, :drag(:line(true), 0, 1)),
    (:top, :tilt(0)),
    (:side, :tilt(0)),
  ])
  expect_paging(scan, as_shown(viewer), :front, -1)
}

// Random slopes seldom bring the crosshair exactly to a cell's face, or a plane exactly to an edge.
test "paging follows the same rule where it ends on a face or an edge" {
  scan = Scan { size: [8, 9, 2], spacing: [10, 10, 10], yaw: 0, dip: 0, is_mirrored: false }
  var viewer = scan.viewer()
  viewer.tilt(:top, each(1.0, -1.0, 0.75, 0.5, -1.0 / 3.0).atan())
  for x in 0..8 {
    for y in 0..9 {
      viewer.select([x, y, 0])
      for steps in [-3, 3, -20, 20] { expect_paging(scan, viewer, :front, steps) }

      // From one end to the other.
      viewer.page(:front, 20)
      expect_paging(scan, viewer, :front, -20)
    }
  }
}
