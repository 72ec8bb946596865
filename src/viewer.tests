import math { pi }
import vectors { vec3 }
import ./nearness { is_close, is_near }
import ./samples { block, cube, reservoir, three_four_five, tilted }

test "each pane starts with the whole volume in view, in square pixels" {
  viewer = block()
  expect viewer.cell() == [100, 50, 10] and viewer.position() == vec3(50.0, 50.0, 50.0)
  expect is_near(viewer.crosshair_in(:front), vec2(201.0, 190.0), 1e-4)

  plane = viewer.plane(:front)
  expect plane.pixel_size == 0.25 and plane.normal == vec3(0.0, 1.0, 0.0)
  expect is_close(plane.world.at(0, 0), vec3(-0.125, 50.0, 97.375))
  expect viewer.volume.cell_at(plane.cells.at(0, 0)) == [0, 50, 19]
  expect viewer.volume.cell_at(plane.cells.at(399, 399, 1)) == [199, 51, 0]
  expect viewer.volume.cell_at(plane.cells.at(400, 399)) is none
}

test "panes follow the world's axes, however the cells are stored" {
  // The first index runs down, the second along -x, and the third along +y.
  axes = [vec3(0.0, 0.0, -1.0), vec3(-1.0, 0.0, 0.0), vec3(0.0, each(1.0, -1.0), 0.0)]
  var viewer = Viewer(Volume([9, 9, 9], [1.0, 2.0, 3.0], axes: axes), 100, 100)
  pane = each(Pane.all)
  (plane, usual) = (viewer.plane(pane), block().plane(pane))
  expect plane.normal == usual.normal
  expect is_close(plane.world.right / plane.pixel_size, usual.world.right / usual.pixel_size)
  viewer.page(:top, 1)
  expect viewer.cell() == [5, 4, 4]
}

test "the crosshair can be put on a cell or a position, but not outside" {
  var viewer = block()
  viewer.select([199, 0, 3])
  expect viewer.position() == vec3(99.5, 0.0, 15.0)
  viewer.move_to(vec3(10.2, 20.7, 97.0))
  expect viewer.cell() == [20, 21, 19] and is_close(viewer.position(), vec3(10.2, 20.7, 97.0))

  expect viewer.select([each(-1, 200), 0, 0]) fails :outside_volume
  expect viewer.move_to(vec3(0.0, 0.0, each(98.0, F64.nan()))) fails :outside_volume
  expect viewer.cell() == [20, 21, 19]
}

expect Viewer(block().volume, 0, 10) fails :bad_pane_size

test "panning slides one picture, and centering or fitting brings it back" {
  var viewer = block()
  viewer.pan(:top, vec2(30.0, -500.0))
  expect is_near(viewer.crosshair_in(:top), vec2(231.0, -302.0), 1e-4)
  expect viewer.position() == block().position() and viewer.plane(:side) == block().plane(:side)
  viewer.center(:top)
  expect is_near(viewer.crosshair_in(:top), vec2(200.0, 200.0), 1e-4)
  viewer.fit(:top)
  expect viewer.plane(:top) == block().plane(:top)
}

test "zooming holds the point under the pointer, even at its limits" {
  var viewer = block()
  (factor, pixel_size) = each((2.0, 0.125), (1e300, 0.5 / 400.0), (1e-300, (3.0).sqrt()))
  viewer.zoom(:side, vec2(30.5, 300.5), factor)
  plane = viewer.plane(:side)
  expect plane.pixel_size.is_near(pixel_size, 1e-12)
  expect is_close(plane.world.at(30, 300), block().plane(:side).world.at(30, 300))
}

test "a resized pane keeps its center and its zoom" {
  var viewer = block()
  viewer.zoom(:top, vec2(200.0, 200.0), 2.0)
  viewer.resize(:top, 1000, 800)
  expect viewer.plane(:top).pixel_size == 0.0625
  expect is_near(viewer.crosshair_in(:top), vec2(504.0, 392.0), 1e-4)
}

test "pans, zooms and sizes that make no sense are refused" {
  var viewer = block()
  bad = each(F64.nan(), F64.infinity(), -2e9)
  expect viewer.pan(:top, vec2(0.0, bad)) fails :bad_point
  expect viewer.zoom(:top, vec2(bad, 0.0), 2.0) fails :bad_point
  expect viewer.zoom(:top, vec2(0.0, 0.0), each(bad, 0.0)) fails :bad_amount
  expect viewer.resize(:top, 10, each(0, 1_000_000_001)) fails :bad_pane_size
}

test "a tilt turns the other planes about the crosshair, and leaves its own pane alone" {
  var viewer = block()
  viewer.tilt(:top, pi / 6.0)
  expect viewer.plane(:top) == block().plane(:top)
  expect is_close(viewer.plane(:front).normal, vec3(0.5, (0.75).sqrt(), 0.0))
  expect is_close(viewer.plane(:side).normal, vec3(-((3.0).sqrt()), 1.0, 0.0) / 2.0)
  expect is_close(viewer.plane(:front).world.down, vec3(0.0, 0.0, -0.25))
  expect is_near(viewer.crosshair_in(:front), vec2(201.0, 190.0), 1e-4)

  tilted = viewer.plane(:front)
  viewer.tilt(:front, 1.0)
  expect viewer.plane(:front) == tilted
  viewer.untilt()
  for pane in Pane.all {
    expect is_close(viewer.plane(pane).world.at(9, 9, 9), block().plane(pane).world.at(9, 9, 9))
  }
}

test "the planes are still perpendicular after a hundred thousand tilts" {
  var viewer = block()
  for i in 0..100_000 { viewer.tilt(Pane.all[i % 3], F64(i)) }
  (a, b, c) = (viewer.plane(:top).normal, viewer.plane(:front).normal, viewer.plane(:side).normal)
  expect vec3(a.dot(b), b.dot(c), c.dot(a)).max_abs_component() < 1e-15
}

test "any finite angle is accepted, and no other" {
  var viewer = block()
  viewer.tilt(:top, 1e300)
  expect viewer.plane(:side).normal.length().is_near(1.0, 1e-15)
  expect viewer.tilt(:top, each(F64.nan(), F64.infinity())) fails :bad_amount
}

test "a thick slice has the layers that lie within it" {
  var viewer = block()
  (thickness, side_layers) = each((0.0, 0), (9.9, 0), (10.0, 1), (25.0, 2), (1e300, 20))
  viewer.thicken(:top, thickness)
  expect viewer.plane(:top).thickness.is_near(min(thickness, 200.0 * (3.0).sqrt()), 1e-9)
  expect viewer.plane(:top).side_layers == side_layers
  expect viewer.plane(:side) == block().plane(:side)
  expect viewer.thicken(:top, each(-1.0, F64.nan())) fails :bad_amount
}

test "a thick slice has no more layers on a side than the volume is deep" {
  var viewer = reservoir(1.0)
  (thickness, side_layers) = each((3750.0, 40), (10.0, 5))
  viewer.thicken(:top, thickness)
  expect viewer.plane(:top).thickness == thickness and viewer.plane(:top).side_layers == side_layers

  var slanted = tilted(cube(), top: three_four_five)
  slanted.select([50, 50, 50])
  slanted.thicken(:front, 1000.0)
  expect slanted.plane(:front).side_layers == 175
}

test "rounding doesn't cost a thick slice its outer layers" {
  var viewer = Viewer(Volume([9, 9, 9], [0.1, 0.1, 0.1]), 100, 100)
  viewer.thicken(:top, 0.6)
  expect viewer.plane(:top).side_layers == 3
}

test "panning stops 1e20 finest spacings from the volume" {
  // Each pan is 1e18 spacings.
  var viewer = Viewer(Volume([1_000_000_000, 1, 1], [0.5, 0.5, 0.5]), 1, 1)
  sign = each(-1.0, 1.0)
  for _ in 0..200 { viewer.pan(:top, vec2(1e9, 1e9) * sign) }
  expect (viewer.crosshair_in(:top) - vec2(1e11, 1e11) * sign).length() < 2.0
}

test "zooming has the same limits in a long pane as in a tall one" {
  // The diagonal is 13.
  size = each([24, 6, 8], [6, 24, 8])
  var viewer = Viewer(Volume(size, [0.5, 0.5, 0.5]), 100, 100)
  (factor, across) = each((1e300, 0.5), (1e-300, 52.0))
  viewer.zoom(:top, vec2(0.0, 0.0), factor)
  expect (viewer.plane(:top).pixel_size * 100.0).is_near(across, 1e-9)
}

test "any pane can be centered on the crosshair" {
  var viewer = block()
  viewer.select([10, 20, 19])
  pane = each(Pane.all)
  viewer.center(pane)
  expect is_near(viewer.crosshair_in(pane), vec2(200.0, 200.0), 1e-4)
}

test "an untilted plane shows the selected cell's layer, even from next to a face" {
  var viewer = block()
  viewer.move_to(viewer.volume.cells_to_world(vec3(7.0, 7.0, 7.0) + each(-0.5, 0.4999999999)))
  (pane, axis) = each((Pane.top, 2), (Pane.front, 1), (Pane.side, 0))
  sample = viewer.plane(pane).cells.at(each(0, 399), each(0, 399))
  expect (sample.component(axis) - 7.0).abs().is_near(0.499999, 1e-12)
  expect viewer.cell() == [7, 7, 7] and viewer.volume.cell_at(sample)?.get(axis) == 7
}

test "a crosshair at the side of a fine scan in map coordinates can be put back where it is" {
  // A drill core with cells of 0.1 mm, in meters from the equator.
  volume = Volume([each(100..110); 3], [0.0001; 3], vec3(512_345.0, 6_712_345.0, -1500.0))
  var viewer = Viewer(volume, 400, 400)
  viewer.handle(:top, :press(vec2(100.0, 100.0), :primary))
  viewer.handle(:top, :release(vec2(100.0, each(-900.0, 900.0)), :primary))
  cell = viewer.cell()
  expect viewer.move_to(viewer.position()) succeeds
  expect viewer.cell() == cell
}

test "a crosshair at the far corner of the largest turned volume can be put back where it is" {
  i = vec3(0.23118052787180288, -0.21513099039358663, -0.33181512206853103)
  j = vec3(0.13452476421363768, 0.15588611524711105, -0.007342728516387537)
  origin = vec3(696918119.8536763, -796910621.141554, -580171524.6269497)
  volume = Volume([999_999_657; 3], [2.5213246614398073; 3], origin, [i, j, i.cross(j)])

  var viewer = Viewer(volume, 400, 400)
  cell = [999_999_656, 999_999_656, 999_999_654]
  corner = vec3(each(-1.0, 1.0), each(-1.0, 1.0), each(-1.0, 1.0)) * 0.499999
  viewer.crosshair = Crosshair.on(cell).shifted(volume, corner)
  expect viewer.move_to(viewer.position()) succeeds
  expect viewer.cell() == cell
}

test "the largest volume's lattices show the crosshair to a millionth of a cell, at full zoom" {
  volume = Volume([1_000_000_000; 3], [0.3; 3])
  var viewer = Viewer(volume, 400, 400)
  viewer.exaggerate(each(1.0, 1000.0))
  cell = each([0, 0, 0], [123_456_789, 7, 987_654_321])
  viewer.select(cell)
  pane = each(Pane.all)
  viewer.center(pane)
  viewer.zoom(pane, viewer.crosshair_in(pane), 1e300)

  (plane, pixels) = (viewer.plane(pane), viewer.crosshair_in(pane) - 0.5)
  shown = [plane.cells, plane.world].map(
    lattice => lattice.first + lattice.right * pixels.x + lattice.down * pixels.y
  )
  center = vec3(F64(cell[0]), F64(cell[1]), F64(cell[2]))
  expect (shown[0] - center).length() < 1e-6
  expect (volume.world_to_cells(shown[1]) - center).length() < 1e-6
}

test "in a much turned grid, the top pane may give way, and its axis is the one that's stretched" {
  axes = [vec3(-8.0, 12.0, -9.0), vec3(-12.0, 1.0, 12.0), vec3(9.0, 12.0, 8.0)]
  var viewer = Viewer(Volume([10, 10, 10], [1.0, 1.0, 1.0], axes: axes), 400, 400)
  viewer.exaggerate(10.0)
  expect is_near(viewer.plane(:top).normal, axes[0] / 17.0, 1e-15)
  expect Pane.all.map(pane => viewer.plane(pane).stretch) == [1.0, 10.0, 10.0]
  expect viewer.cell() == [5, 5, 5]
  viewer.page(:top, 1)
  expect viewer.cell() == [6, 5, 5]
}
