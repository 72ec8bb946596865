// Random sessions that check fitting and exaggeration.

import triplane { Pane, Plane, Viewer, Volume }
import vectors { vec2 }
import /src/ranges { Degrees, Quarters, Steps }
import ./models { point_showing, rounding_on_screen }
import ./scans { Scan, extreme_volumes }
import ./sessions { Deed, checked_drag, played, rounding_in, slanted }

test "a fitted pane shows the whole volume as large as it can, however it's tilted" (
  scan: Scan,
  deeds: List<(Pane, Deed)>,
  turns: [Degrees; 2],
  pane: Pane,
) {
  var viewer = played(scan, deeds + [(:top, :tilt(turns[0])), (:side, :tilt(turns[1]))])

  // The width decides the scale of a tall pane, and the height that of a wide one.
  (width, height) = each((20, 9000), (9000, 20), (320, 240))
  viewer.resize(pane, width, height)
  viewer.fit(pane)

  size = vec2(F64(width), F64(height))
  var before = size, after = size
  for corner in scan.corners() {
    point = point_showing(scan, viewer, pane, corner)
    (before, after) = (before.min(point), after.min(size - point))
  }

  // The margins are even, none is negative, and one pair is empty.
  expect (before - after).max_abs_component() < rounding_on_screen(viewer)
  expect min(before.x, before.y).is_near(0.0, rounding_on_screen(viewer))
}

test "a thin turned volume is fitted at a great exaggeration" {
  scan = Scan { size: [1, 1, 2], spacing: [1, 1, 41], yaw: 2, dip: 32, is_mirrored: false }
  viewer = played(scan, [(:top, :exaggerate(3535)), (:top, :fit)])
  expect viewer.plane(:top) == scan.viewer().plane(:top)
}

test "the largest volume can be fitted, dragged across and paged at the greatest exaggeration" {
  var viewer = Viewer(extreme_volumes()[2], 500, 500)
  viewer.exaggerate(1000.0)
  viewer.fit(:front)
  expect viewer.plane(:front).pixel_size.is_near(2e39, 1e25)
  checked_drag(edit viewer, :front, viewer.crosshair_in(:front), vec2(1e9, -1e9))
  expect viewer.cell() == [999_999_999, 500_000_000, 999_999_999]
  expect (viewer.crosshair_in(:front) - vec2(250.25, 0.0)).length() < 1e-6
  viewer.page(:top, 1)
  viewer.move_to(viewer.position())
  expect viewer.cell() == [999_999_999, 500_000_000, 999_999_998]
}

test "a volume that has been zoomed far out of sight can be brought back" {
  var viewer = Viewer(Volume([1, 8, 1], [2.0, 0.1, 0.1]), 20, 20)
  start = viewer.plane(:side)
  viewer.zoom(:side, vec2(0.0, 0.0), 1e-9)
  viewer.zoom(:side, vec2(1e8, 0.0), 1e9)
  expect viewer.action_at(:side, viewer.crosshair_in(:side)) fails :bad_point
  viewer.fit(:side)
  expect viewer.plane(:side) == start
}

test "the stretched volume holds still in every pane as one of them is paged" (
  scan: Scan,
  turns: [Degrees; 2],
  quarters: Quarters,
  pane: Pane,
  steps: Steps,
) {
  before = slanted(scan, turns, quarters)
  var viewer = copy before
  viewer.page(pane, steps)
  for each_pane in Pane.all {
    point = point_showing(scan, before, each_pane, viewer.position())
    expect (viewer.crosshair_in(each_pane) - point).length() < rounding_on_screen(viewer)
  }
}

test "setting the exaggeration changes only the pictures, and setting it back restores them" (
  scan: Scan,
  deeds: List<(Pane, Deed)>,
  quarters: Quarters,
  pane: Pane,
) {
  start = played(scan, deeds)
  var viewer = copy start
  viewer.exaggerate(F64(quarters) / 4.0)

  (before, after) = (start.plane(pane), viewer.plane(pane))
  expect Plane { ..after, world: before.world, cells: before.cells, stretch: before.stretch }
    == before
  expect after.world.ahead == before.world.ahead and after.cells.ahead == before.cells.ahead
  expect viewer.position() == start.position()

  // The pane has been carried up to k times as far through the stretched volume as in the world.
  slack = rounding_in(start, pane) * start.exaggeration()
  expect (viewer.crosshair_in(pane) - start.crosshair_in(pane)).length() * before.pixel_size < slack

  viewer.exaggerate(start.exaggeration())
  expect viewer.labels(pane) == start.labels(pane)
  restored = viewer.plane(pane).world
  expect restored.right == before.world.right and restored.down == before.world.down
  expect (restored.first - before.world.first).length() < slack
}
