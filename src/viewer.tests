import math { pi }
import vectors { vec3 }
import ./samples { block, is_at, is_close }

test "each pane starts with the whole volume in view, in square pixels" {
  viewer = block()
  expect viewer.cell() == [100, 50, 10] and viewer.position() == vec3(50.0, 50.0, 50.0)
  expect is_at(viewer.crosshair_in(:front), 201.0, 190.0)

  plane = viewer.plane(:front)
  expect plane.pixel_size == 0.25 and plane.normal == vec3(0.0, 1.0, 0.0)
  expect is_close(plane.world.at(0, 0), vec3(-0.125, 50.0, 97.375))
  expect viewer.volume.cell_at(plane.cells.at(0, 0)) == [0, 50, 19]
  expect viewer.volume.cell_at(plane.cells.at(399, 399, 1)) == [199, 51, 0]
  expect viewer.volume.cell_at(plane.cells.at(400, 399)) is none
}

test "a step is one cell in every pane" {
  var viewer = block()
  expect Pane.all.map(pane => viewer.plane(pane).step) == [5.0, 1.0, 0.5]
  viewer.page(:top, 1)
  expect viewer.cell() == [100, 50, 9]
  viewer.page(:front, 1)
  expect viewer.cell() == [100, 51, 9]
  viewer.page(:side, -1)
  expect viewer.cell() == [101, 51, 9]
  viewer.page(:top, 1000)
  expect viewer.cell() == [101, 51, 0]
}

test "paging one pane leaves the others' pictures where they were" {
  var viewer = block()
  viewer.page(:top, 3)
  pane = each(Pane.front, Pane.side)
  expect is_close(viewer.plane(pane).world.first, block().plane(pane).world.first)
}

test "panes follow the world's axes, however the cells are stored" {
  // The first index runs down, the second along -x, and the third along +y.
  axes = [vec3(0.0, 0.0, -1.0), vec3(-1.0, 0.0, 0.0), vec3(0.0, each(1.0, -1.0), 0.0)]
  var viewer = Viewer(Volume([9, 9, 9], [1.0, 2.0, 3.0], axes: axes), 100, 100)
  pane = each(Pane.all)
  (plane, usual) = (viewer.plane(pane), block().plane(pane))
  expect plane.normal == usual.normal
  expect is_close(plane.world.right / plane.pixel_size, usual.world.right / usual.pixel_size)
  viewer.page(:top, 1)
  expect viewer.cell() == [5, 4, 4]
}

test "a grid that's turned by 45 degrees still pages by one cell" {
  axes = [vec3(1.0, 1.0, 0.0), vec3(-1.0, 1.0, 0.0), vec3(0.0, 0.0, 1.0)]
  var viewer = Viewer(Volume([9, 9, 9], [1.0, 2.0, 3.0], axes: axes), 100, 100)
  for pane in Pane.all { viewer.page(pane, 1) }
  expect viewer.cell() == [3, 5, 3]
}

test "the crosshair can be put on a cell or a position, but not outside" {
  var viewer = block()
  viewer.select([199, 0, 3])
  expect viewer.position() == vec3(99.5, 0.0, 15.0)
  viewer.move_to(vec3(10.2, 20.7, 97.0))
  expect viewer.cell() == [20, 21, 19] and is_close(viewer.position(), vec3(10.2, 20.7, 97.0))

  expect viewer.select([each(-1, 200), 0, 0]) fails :outside_volume
  expect viewer.move_to(vec3(0.0, 0.0, each(98.0, F64.nan()))) fails :outside_volume
  expect viewer.cell() == [20, 21, 19]
}

expect Viewer(block().volume, 0, 10) fails :bad_pane_size

test "panning slides one picture, and centering or fitting brings it back" {
  var viewer = block()
  viewer.pan(:top, vec2(30.0, -500.0))
  expect is_at(viewer.crosshair_in(:top), 231.0, -302.0)
  expect viewer.position() == block().position() and viewer.plane(:side) == block().plane(:side)
  viewer.center(:top)
  expect is_at(viewer.crosshair_in(:top), 200.0, 200.0)
  viewer.fit(:top)
  expect viewer.plane(:top) == block().plane(:top)
}

test "zooming holds the point under the pointer, even at its limits" {
  var viewer = block()
  (factor, pixel_size) = each((2.0, 0.125), (1e300, 0.5 / 400.0), (1e-300, (3.0).sqrt()))
  viewer.zoom(:side, vec2(30.5, 300.5), factor)
  plane = viewer.plane(:side)
  expect plane.pixel_size.is_near(pixel_size, 1e-12)
  expect is_close(plane.world.at(30, 300), block().plane(:side).world.at(30, 300))
}

test "a resized pane keeps its center and its zoom" {
  var viewer = block()
  viewer.zoom(:top, vec2(200.0, 200.0), 2.0)
  viewer.resize(:top, 1000, 800)
  expect viewer.plane(:top).pixel_size == 0.0625
  expect is_at(viewer.crosshair_in(:top), 504.0, 392.0)
}

test "pans, zooms and sizes that make no sense are refused" {
  var viewer = block()
  bad = each(F64.nan(), F64.infinity(), -2e9)
  expect viewer.pan(:top, vec2(0.0, bad)) fails :bad_point
  expect viewer.zoom(:top, vec2(bad, 0.0), 2.0) fails :bad_point
  expect viewer.zoom(:top, vec2(0.0, 0.0), each(bad, 0.0)) fails :bad_amount
  expect viewer.resize(:top, 10, each(0, 1_000_000_001)) fails :bad_pane_size
}

test "a tilt turns the other planes about the crosshair, and leaves its own pane alone" {
  var viewer = block()
  viewer.tilt(:top, pi / 6.0)
  expect viewer.plane(:top) == block().plane(:top)
  expect is_close(viewer.plane(:front).normal, vec3(0.5, (0.75).sqrt(), 0.0))
  expect is_close(viewer.plane(:side).normal, vec3(-((3.0).sqrt()), 1.0, 0.0) / 2.0)
  expect is_close(viewer.plane(:front).world.down, vec3(0.0, 0.0, -0.25))
  expect is_at(viewer.crosshair_in(:front), 201.0, 190.0)

  tilted = viewer.plane(:front)
  viewer.tilt(:front, 1.0)
  expect viewer.plane(:front) == tilted
  viewer.untilt()
  for pane in Pane.all {
    expect is_close(viewer.plane(pane).world.at(9, 9, 9), block().plane(pane).world.at(9, 9, 9))
  }
}

test "a slanted step crosses one layer of the cells that it crosses fastest" {
  var viewer = block()

  // The normal is still nearest to z, but z's cells are ten times as long as x's.
  viewer.tilt(:front, pi / 6.0)
  expect viewer.plane(:top).step.is_near(1.0, 1e-12)
  viewer.page(:top, 6)
  expect viewer.cell() == [94, 50, 9]
  expect is_close(viewer.position(), vec3(47.0, 50.0, 50.0 - (27.0).sqrt()))
}

test "a plane that's tilted and tilted back pages as if it never had been" {
  var viewer = block()
  viewer.move_to(vec3(-0.25, 50.0, 50.0))
  start = viewer.position()
  for _ in 0..1000 { viewer.tilt(:front, 0.001) }
  viewer.tilt(:front, -1.0)
  steps = each(-9, 9)
  viewer.page(:top, steps)
  expect viewer.position() == start - vec3(0.0, 0.0, 5.0 * F64(steps))
}

test "the planes are still perpendicular after a hundred thousand tilts" {
  var viewer = block()
  for i in 0..100_000 { viewer.tilt(Pane.all[i % 3], F64(i)) }
  (a, b, c) = (viewer.plane(:top).normal, viewer.plane(:front).normal, viewer.plane(:side).normal)
  expect vec3(a.dot(b), b.dot(c), c.dot(a)).max_abs_component() < 1e-15
}

test "any finite angle is accepted, and no other" {
  var viewer = block()
  viewer.tilt(:top, 1e300)
  expect viewer.plane(:side).normal.length().is_near(1.0, 1e-15)
  expect viewer.tilt(:top, each(F64.nan(), F64.infinity())) fails :bad_amount
}

test "a thick slice has the layers that lie within it" {
  var viewer = block()
  (thickness, side_layers) = each((0.0, 0), (9.9, 0), (10.0, 1), (25.0, 2), (1e300, 34))
  viewer.thicken(:top, thickness)
  expect viewer.plane(:top).side_layers == side_layers
  expect viewer.plane(:side) == block().plane(:side)
  expect viewer.thicken(:top, each(-1.0, F64.nan())) fails :bad_amount
}

test "rounding doesn't cost a thick slice its outer layers" {
  var viewer = Viewer(Volume([9, 9, 9], [0.1, 0.1, 0.1]), 100, 100)
  viewer.thicken(:top, 0.6)
  expect viewer.plane(:top).side_layers == 3
}

test "panning stops 1e20 finest spacings from the volume" {
  // Each pan is 1e18 spacings.
  var viewer = Viewer(Volume([1_000_000_000, 1, 1], [0.5, 0.5, 0.5]), 1, 1)
  sign = each(-1.0, 1.0)
  for _ in 0..200 { viewer.pan(:top, vec2(1e9, 1e9) * sign) }
  expect (viewer.crosshair_in(:top) - vec2(1e11, 1e11) * sign).length() < 2.0
}

test "zooming has the same limits in a long pane as in a tall one" {
  // The diagonal is 13.
  size = each([24, 6, 8], [6, 24, 8])
  var viewer = Viewer(Volume(size, [0.5, 0.5, 0.5]), 100, 100)
  (factor, across) = each((1e300, 0.5), (1e-300, 52.0))
  viewer.zoom(:top, vec2(0.0, 0.0), factor)
  expect (viewer.plane(:top).pixel_size * 100.0).is_near(across, 1e-9)
}

test "any pane can be centered on the crosshair" {
  var viewer = block()
  viewer.select([10, 20, 19])
  pane = each(Pane.all)
  viewer.center(pane)
  expect is_at(viewer.crosshair_in(pane), 200.0, 200.0)
}

test "an untilted plane shows the selected cell's layer, even from next to a face" {
  var viewer = block()
  viewer.move_to(viewer.volume.cells_to_world(vec3(7.0, 7.0, 7.0) + each(-0.5, 0.4999999999)))
  (pane, axis) = each((Pane.top, 2), (Pane.front, 1), (Pane.side, 0))
  sample = viewer.plane(pane).cells.at(each(0, 399), each(0, 399))
  expect (sample.component(axis) - 7.0).abs().is_near(0.499999, 1e-12)
  expect viewer.cell() == [7, 7, 7] and viewer.volume.cell_at(sample)?.get(axis) == 7
}

test "a crosshair at the side of a fine scan in map coordinates can be put back where it is" {
  // A drill core with cells of 0.1 mm, in meters from the equator.
  volume = Volume([each(100..110); 3], [0.0001; 3], vec3(512_345.0, 6_712_345.0, -1500.0))
  var viewer = Viewer(volume, 400, 400)
  viewer.handle(:top, :press(vec2(100.0, 100.0), :primary))
  viewer.handle(:top, :release(vec2(100.0, each(-900.0, 900.0)), :primary))
  cell = viewer.cell()
  expect viewer.move_to(viewer.position()) succeeds
  expect viewer.cell() == cell
}
