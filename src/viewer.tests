import math { pi }
import vectors { vec3 }
import ./nearness { is_close, is_near }
import ./samples { block }

// A new viewer.

test "each pane starts with the whole volume in view, in square pixels" {
  viewer = block()
  expect viewer.cell() == [100, 50, 10] and viewer.position() == vec3(50.0, 50.0, 50.0)
  expect is_near(viewer.crosshair_in(:front), vec2(201.0, 190.0), 1e-4)

  plane = viewer.plane(:front)
  expect plane.pixel_size == 0.25 and plane.normal == vec3(0.0, 1.0, 0.0)
  expect is_close(plane.world.at(0, 0), vec3(-0.125, 50.0, 97.375))
  expect viewer.volume.cell_at(plane.cells.at(0, 0)) == [0, 50, 19]
  expect viewer.volume.cell_at(plane.cells.at(399, 399, 1)) == [199, 51, 0]
  expect viewer.volume.cell_at(plane.cells.at(400, 399)) is none
}

test "panes follow the world's axes, however the cells are stored" {
  // The first index runs down, the second along -x, and the third along +y.
  axes = [vec3(0.0, 0.0, -1.0), vec3(-1.0, 0.0, 0.0), vec3(0.0, each(1.0, -1.0), 0.0)]
  var viewer = Viewer(Volume([9, 9, 9], [1.0, 2.0, 3.0], axes: axes), 100, 100)
  pane = each(Pane.all)
  (plane, usual) = (viewer.plane(pane), block().plane(pane))
  expect plane.normal == usual.normal
  expect is_close(plane.world.right / plane.pixel_size, usual.world.right / usual.pixel_size)
  viewer.page(:top, 1)
  expect viewer.cell() == [5, 4, 4]
}

test "in a much turned grid, the top pane may give way, and its axis is the one that's stretched" {
  axes = [vec3(-8.0, 12.0, -9.0), vec3(-12.0, 1.0, 12.0), vec3(9.0, 12.0, 8.0)]
  var viewer = Viewer(Volume([10, 10, 10], [1.0, 1.0, 1.0], axes: axes), 400, 400)
  viewer.exaggerate(10.0)
  expect is_near(viewer.plane(:top).normal, axes[0] / 17.0, 1e-15)
  expect Pane.all.map(pane => viewer.plane(pane).stretch) == [1.0, 10.0, 10.0]
  expect viewer.cell() == [5, 5, 5]
  viewer.page(:top, 1)
  expect viewer.cell() == [6, 5, 5]
}

expect Viewer(block().volume, 0, 10) fails :bad_pane_size

// Placing the crosshair.

test "the crosshair can be put on a cell or a position, but not outside" {
  var viewer = block()
  viewer.select([199, 0, 3])
  expect viewer.position() == vec3(99.5, 0.0, 15.0)
  viewer.move_to(vec3(10.2, 20.7, 97.0))
  expect viewer.cell() == [20, 21, 19] and is_close(viewer.position(), vec3(10.2, 20.7, 97.0))

  expect viewer.select([each(-1, 200), 0, 0]) fails :outside_volume
  expect viewer.move_to(vec3(0.0, 0.0, each(98.0, F64.nan()))) fails :outside_volume
  expect viewer.cell() == [20, 21, 19]
}

test "a crosshair at the side of a fine scan in map coordinates can be put back where it is" {
  // A drill core with cells of 0.1 mm, in meters from the equator.
  volume = Volume([each(100..110); 3], [0.0001; 3], vec3(512_345.0, 6_712_345.0, -1500.0))
  var viewer = Viewer(volume, 400, 400)
  viewer.handle(:top, :press(vec2(100.0, 100.0), :primary))
  viewer.handle(:top, :release(vec2(100.0, each(-900.0, 900.0)), :primary))
  cell = viewer.cell()
  expect viewer.move_to(viewer.position()) succeeds
  expect viewer.cell() == cell
}

test "a crosshair at the far corner of the largest turned volume can be put back where it is" {
  i = vec3(0.23118052787180288, -0.21513099039358663, -0.33181512206853103)
  j = vec3(0.13452476421363768, 0.15588611524711105, -0.007342728516387537)
  origin = vec3(696918119.8536763, -796910621.141554, -580171524.6269497)
  volume = Volume([999_999_657; 3], [2.5213246614398073; 3], origin, [i, j, i.cross(j)])

  var viewer = Viewer(volume, 400, 400)
  cell = [999_999_656, 999_999_656, 999_999_654]
  corner = vec3(each(-1.0, 1.0), each(-1.0, 1.0), each(-1.0, 1.0)) * 0.499999
  viewer.crosshair = Crosshair.on(cell).shifted(volume, corner)
  expect viewer.move_to(viewer.position()) succeeds
  expect viewer.cell() == cell
}

// Tilting by a call.

test "a tilt turns the other planes about the crosshair, and leaves its own pane alone" {
  var viewer = block()
  viewer.tilt(:top, pi / 6.0)
  expect viewer.plane(:top) == block().plane(:top)
  expect is_close(viewer.plane(:front).normal, vec3(0.5, (0.75).sqrt(), 0.0))
  expect is_close(viewer.plane(:side).normal, vec3(-((3.0).sqrt()), 1.0, 0.0) / 2.0)
  expect is_close(viewer.plane(:front).world.down, vec3(0.0, 0.0, -0.25))
  expect is_near(viewer.crosshair_in(:front), vec2(201.0, 190.0), 1e-4)

  tilted = viewer.plane(:front)
  viewer.tilt(:front, 1.0)
  expect viewer.plane(:front) == tilted
  viewer.untilt()
  for pane in Pane.all {
    expect is_close(viewer.plane(pane).world.at(9, 9, 9), block().plane(pane).world.at(9, 9, 9))
  }
}

test "the planes are still perpendicular after a hundred thousand tilts" {
  var viewer = block()
  for i in 0..100_000 { viewer.tilt(Pane.all[i % 3], F64(i)) }
  (a, b, c) = (viewer.plane(:top).normal, viewer.plane(:front).normal, viewer.plane(:side).normal)
  expect vec3(a.dot(b), b.dot(c), c.dot(a)).max_abs_component() < 1e-15
}

test "any finite angle is accepted, and no other" {
  var viewer = block()
  viewer.tilt(:top, 1e300)
  expect viewer.plane(:side).normal.length().is_near(1.0, 1e-15)
  expect viewer.tilt(:top, each(F64.nan(), F64.infinity())) fails :bad_amount
}
