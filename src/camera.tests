import ./frame { Pane }
import ./nearness { is_close, is_near }
import ./samples { block }
import ./viewer { Viewer }

test "panning slides one picture, and centering or fitting brings it back" {
  var viewer = block()
  viewer.pan(:top, vec2(30.0, -500.0))
  expect is_near(viewer.crosshair_in(:top), vec2(231.0, -302.0), 1e-4)
  expect viewer.position() == block().position() and viewer.plane(:side) == block().plane(:side)
  viewer.center(:top)
  expect is_near(viewer.crosshair_in(:top), vec2(200.0, 200.0), 1e-4)
  viewer.fit(:top)
  expect viewer.plane(:top) == block().plane(:top)
}

test "panning stops 1e20 finest spacings from the volume" {
  // Each pan is 1e18 spacings.
  var viewer = Viewer(Volume([1_000_000_000, 1, 1], [0.5, 0.5, 0.5]), 1, 1)
  sign = each(-1.0, 1.0)
  for _ in 0..200 { viewer.pan(:top, vec2(1e9, 1e9) * sign) }
  expect (viewer.crosshair_in(:top) - vec2(1e11, 1e11) * sign).length() < 2.0
}

test "any pane can be centered on the crosshair" {
  var viewer = block()
  viewer.select([10, 20, 19])
  pane = each(Pane.all)
  viewer.center(pane)
  expect is_near(viewer.crosshair_in(pane), vec2(200.0, 200.0), 1e-4)
}

test "zooming holds the point under the pointer, even at its limits" {
  var viewer = block()
  (factor, pixel_size) = each((2.0, 0.125), (1e300, 0.5 / 400.0), (1e-300, (3.0).sqrt()))
  viewer.zoom(:side, vec2(30.5, 300.5), factor)
  plane = viewer.plane(:side)
  expect plane.pixel_size.is_near(pixel_size, 1e-12)
  expect is_close(plane.world.at(30, 300), block().plane(:side).world.at(30, 300))
}

test "zooming has the same limits in a long pane as in a tall one" {
  // The diagonal is 13.
  size = each([24, 6, 8], [6, 24, 8])
  var viewer = Viewer(Volume(size, [0.5, 0.5, 0.5]), 100, 100)
  (factor, across) = each((1e300, 0.5), (1e-300, 52.0))
  viewer.zoom(:top, vec2(0.0, 0.0), factor)
  expect (viewer.plane(:top).pixel_size * 100.0).is_near(across, 1e-9)
}

test "a resized pane keeps its center and its zoom" {
  var viewer = block()
  viewer.zoom(:top, vec2(200.0, 200.0), 2.0)
  viewer.resize(:top, 1000, 800)
  expect viewer.plane(:top).pixel_size == 0.0625
  expect is_near(viewer.crosshair_in(:top), vec2(504.0, 392.0), 1e-4)
}

test "pans, zooms and sizes that make no sense are refused" {
  var viewer = block()
  bad = each(F64.nan(), F64.infinity(), -2e9)
  expect viewer.pan(:top, vec2(0.0, bad)) fails :bad_point
  expect viewer.zoom(:top, vec2(bad, 0.0), 2.0) fails :bad_point
  expect viewer.zoom(:top, vec2(0.0, 0.0), each(bad, 0.0)) fails :bad_amount
  expect viewer.resize(:top, 10, each(0, 1_000_000_001)) fails :bad_pane_size
}
