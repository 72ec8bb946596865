import math { pi }
import vectors { vec3 }
import ./nearness { is_close, is_near }
import ./samples { block, cube, reservoir, three_four_five, tilted }

test "each pane starts with the whole volume in view, in square pixels" {
  viewer = block()
  expect viewer.cell() == [100, 50, 10] and viewer.position() == vec3(50.0, 50.0, 50.0)
  expect is_near(viewer.crosshair_in(:front), vec2(201.0, 190.0), 1e-4)

  plane = viewer.plane(:front)
  expect plane.pixel_size == 0.25 and plane.normal == vec3(0.0, 1.0, 0.0)
  expect is_close(plane.world.at(0, 0), vec3(-0.125, 50.0, 97.375))
  expect viewer.volume.cell_at(plane.cells.at(0, 0)) == [0, 50, 19]
  expect viewer.volume.cell_at(plane.cells.at(399, 399, 1)) == [199, 51, 0]
  expect viewer.volume.cell_at(plane.cells.at(400, 399)) is none
}

test "a step is one cell in every pane" {
  var viewer = block()
  expect Pane.all.map(pane => viewer.plane(pane).step) == [5.0, 1.0, 0.5]
  viewer.page(:top, 1)
  expect viewer.cell() == [100, 50, 9]
  viewer.page(:front, 1)
  expect viewer.cell() == [100, 51, 9]
  viewer.page(:side, -1)
  expect viewer.cell() == [101, 51, 9]
  viewer.page(:top, 1000)
  expect viewer.cell() == [101, 51, 0]
}

test "paging one pane leaves the others' pictures where they were" {
  var viewer = block()
  viewer.page(:top, 3)
  pane = each(Pane.front, Pane.side)
  expect is_close(viewer.plane(pane).world.first, block().plane(pane).world.first)
}

test "panes follow the world's axes, however the cells are stored" {
  // The first index runs down, the second along -x, and the third along +y.
  axes = [vec3(0.0, 0.0, -1.0), vec3(-1.0, 0.0, 0.0), vec3(0.0, each(1.0, -1.0), 0.0)]
  var viewer = Viewer(Volume([9, 9, 9], [1.0, 2.0, 3.0], axes: axes), 100, 100)
  pane = each(Pane.all)
  (plane, usual) = (viewer.plane(pane), block().plane(pane))
  expect plane.normal == usual.normal
  expect is_close(plane.world.right / plane.pixel_size, usual.world.right / usual.pixel_size)
  viewer.page(:top, 1)
  expect viewer.cell() == [5, 4, 4]
}

test "a grid that's turned by 45 degrees still pages by one cell" {
  axes = [vec3(1.0, 1.0, 0.0), vec3(-1.0, 1.0, 0.0), vec3(0.0, 0.0, 1.0)]
  var viewer = Viewer(Volume([9, 9, 9], [1.0, 2.0, 3.0], axes: axes), 100, 100)
  for pane in Pane.all { viewer.page(pane, 1) }
  expect viewer.cell() == [3, 5, 3]
}

test "the crosshair can be put on a cell or a position, but not outside" {
  var viewer = block()
  viewer.select([199, 0, 3])
  expect viewer.position() == vec3(99.5, 0.0, 15.0)
  viewer.move_to(vec3(10.2, 20.7, 97.0))
  expect viewer.cell() == [20, 21, 19] and is_close(viewer.position(), vec3(10.2, 20.7, 97.0))

  expect viewer.select([each(-1, 200), 0, 0]) fails :outside_volume
  expect viewer.move_to(vec3(0.0, 0.0, each(98.0, F64.nan()))) fails :outside_volume
  expect viewer.cell() == [20, 21, 19]
}

expect Viewer(block().volume, 0, 10) fails :bad_pane_size

test "panning slides one picture, and centering or fitting brings it back" {
  var viewer = block()
  viewer.pan(:top, vec2(30.0, -500.0))
  expect is_near(viewer.crosshair_in(:top), vec2(231.0, -302.0), 1e-4)
  expect viewer.position() == block().position() and viewer.plane(:side) == block().plane(:side)
  viewer.center(:top)
  expect is_near(viewer.crosshair_in(:top), vec2(200.0, 200.0), 1e-4)
  viewer.fit(:top)
  expect viewer.plane(:top) == block().plane(:top)
}

test "zooming holds the point under the pointer, even at its limits" {
  var viewer = block()
  (factor, pixel_size) = each((2.0, 0.125), (1e300, 0.5 / 400.0), (1e-300, (3.0).sqrt()))
  viewer.zoom(:side, vec2(30.5, 300.5), factor)
  plane = viewer.plane(:side)
  expect plane.pixel_size.is_near(pixel_size, 1e-12)
  expect is_close(plane.world.at(30, 300), block().plane(:side).world.at(30, 300))
}

test "a resized pane keeps its center and its zoom" {
  var viewer = block()
  viewer.zoom(:top, vec2(200.0, 200.0), 2.0)
  viewer.resize(:top, 1000, 800)
  expect viewer.plane(:top).pixel_size == 0.0625
  expect is_near(viewer.crosshair_in(:top), vec2(504.0, 392.0), 1e-4)
}

test "pans, zooms and sizes that make no sense are refused" {
  var viewer = block()
  bad = each(F64.nan(), F64.infinity(), -2e9)
  expect viewer.pan(:top, vec2(0.0, bad)) fails :bad_point
  expect viewer.zoom(:top, vec2(bad, 0.0), 2.0) fails :bad_point
  expect viewer.zoom(:top, vec2(0.0, 0.0), each(bad, 0.0)) fails :bad_amount
  expect viewer.resize(:top, 10, each(0, 1_000_000_001)) fails :bad_pane_size
}

test "a tilt turns the other planes about the crosshair, and leaves its own pane alone" {
  var viewer = block()
  viewer.tilt(:top, pi / 6.0)
  expect viewer.plane(:top) == block().plane(:top)
  expect is_close(viewer.plane(:front).normal, vec3(0.5, (0.75).sqrt(), 0.0))
  expect is_close(viewer.plane(:side).normal, vec3(-((3.0).sqrt()), 1.0, 0.0) / 2.0)
  expect is_close(viewer.plane(:front).world.down, vec3(0.0, 0.0, -0.25))
  expect is_near(viewer.crosshair_in(:front), vec2(201.0, 190.0), 1e-4)

  tilted = viewer.plane(:front)
  viewer.tilt(:front, 1.0)
  expect viewer.plane(:front) == tilted
  viewer.untilt()
  for pane in Pane.all {
    expect is_close(viewer.plane(pane).world.at(9, 9, 9), block().plane(pane).world.at(9, 9, 9))
  }
}

test "a slanted step goes no further than one cell on the axis whose cells it crosses fastest" {
  var viewer = block()

  // The normal is still nearest to z, but z's cells are ten times as long as x's.
  viewer.tilt(:front, pi / 6.0)
  expect viewer.plane(:top).step.is_near(1.0, 1e-12)
  viewer.page(:top, 6)
  expect viewer.cell() == [94, 50, 9]
  expect is_close(viewer.position(), vec3(47.0, 50.0, 50.0 - (27.0).sqrt()))
}

// The cells [i, j, 50] that a layer of the cube's upright front slice shows.
fn Viewer.middle_cells(self, layer: Int = 0) -> List<Cell> {
  (cells, row) = (@plane(:front).cells, @crosshair_in(:front).y.to_int_clamped())
  List
    .filled_by(400, column => cells.at(column, row, layer))
    .filter_map(at => @volume.cell_at(at))
    .filter(cell => cell[2] == 50)
}

test "paging through a slanted cube shows every cell, and so does a thick slice" {
  var viewer = cube(), seen = Set<Cell>()
  (degrees, step) = each((45.0, 0.7071), (-45.0, 0.7071), (44.0, 0.7193), (40.0, 0.7660))
  viewer.tilt(:top, degrees.to_radians())
  viewer.fit(:front)
  if each(true, false) {
    viewer.page(:front, -1000)
    for _ in 0..1000 {
      seen.extend(viewer.middle_cells())
      viewer.page(:front, 1)
    }
  } else {
    viewer.thicken(:front, 1000.0)
    layers = viewer.plane(:front).side_layers
    for layer in -layers..=layers { seen.extend(viewer.middle_cells(layer)) }
  }

  expect seen.size == 10_000
  expect viewer.plane(:front).step.is_near(step, 0.00005)
}

test "a plane that's tilted and tilted back pages as if it never had been" {
  var viewer = block()
  viewer.move_to(vec3(-0.25, 50.0, 50.0))
  start = viewer.position()
  for _ in 0..1000 { viewer.tilt(:front, 0.001) }
  viewer.tilt(:front, -1.0)
  steps = each(-9, 9)
  viewer.page(:top, steps)
  expect viewer.position() == start - vec3(0.0, 0.0, 5.0 * F64(steps))
}

test "the planes are still perpendicular after a hundred thousand tilts" {
  var viewer = block()
  for i in 0..100_000 { viewer.tilt(Pane.all[i % 3], F64(i)) }
  (a, b, c) = (viewer.plane(:top).normal, viewer.plane(:front).normal, viewer.plane(:side).normal)
  expect vec3(a.dot(b), b.dot(c), c.dot(a)).max_abs_component() < 1e-15
}

test "any finite angle is accepted, and no other" {
  var viewer = block()
  viewer.tilt(:top, 1e300)
  expect viewer.plane(:side).normal.length().is_near(1.0, 1e-15)
  expect viewer.tilt(:top, each(F64.nan(), F64.infinity())) fails :bad_amount
}

test "a thick slice has the layers that lie within it" {
  var viewer = block()
  (thickness, side_layers) = each((0.0, 0), (9.9, 0), (10.0, 1), (25.0, 2), (1e300, 20))
  viewer.thicken(:top, thickness)
  expect viewer.plane(:top).thickness.is_near(min(thickness, 200.0 * (3.0).sqrt()), 1e-9)
  expect viewer.plane(:top).side_layers == side_layers
  expect viewer.plane(:side) == block().plane(:side)
  expect viewer.thicken(:top, each(-1.0, F64.nan())) fails :bad_amount
}

test "a thick slice has no more layers on a side than the volume is deep" {
  var viewer = reservoir(1.0)
  (thickness, side_layers) = each((3750.0, 40), (10.0, 5))
  viewer.thicken(:top, thickness)
  expect viewer.plane(:top).thickness == thickness and viewer.plane(:top).side_layers == side_layers

  var slanted = tilted(cube(), top: three_four_five)
  slanted.select([50, 50, 50])
  slanted.thicken(:front, 1000.0)
  expect slanted.plane(:front).side_layers == 175
}

test "rounding doesn't cost a thick slice its outer layers" {
  var viewer = Viewer(Volume([9, 9, 9], [0.1, 0.1, 0.1]), 100, 100)
  viewer.thicken(:top, 0.6)
  expect viewer.plane(:top).side_layers == 3
}

test "panning stops 1e20 finest spacings from the volume" {
  // Each pan is 1e18 spacings.
  var viewer = Viewer(Volume([1_000_000_000, 1, 1], [0.5, 0.5, 0.5]), 1, 1)
  sign = each(-1.0, 1.0)
  for _ in 0..200 { viewer.pan(:top, vec2(1e9, 1e9) * sign) }
  expect (viewer.crosshair_in(:top) - vec2(1e11, 1e11) * sign).length() < 2.0
}

test "zooming has the same limits in a long pane as in a tall one" {
  // The diagonal is 13.
  size = each([24, 6, 8], [6, 24, 8])
  var viewer = Viewer(Volume(size, [0.5, 0.5, 0.5]), 100, 100)
  (factor, across) = each((1e300, 0.5), (1e-300, 52.0))
  viewer.zoom(:top, vec2(0.0, 0.0), factor)
  expect (viewer.plane(:top).pixel_size * 100.0).is_near(across, 1e-9)
}

test "any pane can be centered on the crosshair" {
  var viewer = block()
  viewer.select([10, 20, 19])
  pane = each(Pane.all)
  viewer.center(pane)
  expect is_near(viewer.crosshair_in(pane), vec2(200.0, 200.0), 1e-4)
}

test "an untilted plane shows the selected cell's layer, even from next to a face" {
  var viewer = block()
  viewer.move_to(viewer.volume.cells_to_world(vec3(7.0, 7.0, 7.0) + each(-0.5, 0.4999999999)))
  (pane, axis) = each((Pane.top, 2), (Pane.front, 1), (Pane.side, 0))
  sample = viewer.plane(pane).cells.at(each(0, 399), each(0, 399))
  expect (sample.component(axis) - 7.0).abs().is_near(0.499999, 1e-12)
  expect viewer.cell() == [7, 7, 7] and viewer.volume.cell_at(sample)?.get(axis) == 7
}

test "a crosshair at the side of a fine scan in map coordinates can be put back where it is" {
  // A drill core with cells of 0.1 mm, in meters from the equator.
  volume = Volume([each(100..110); 3], [0.0001; 3], vec3(512_345.0, 6_712_345.0, -1500.0))
  var viewer = Viewer(volume, 400, 400)
  viewer.handle(:top, :press(vec2(100.0, 100.0), :primary))
  viewer.handle(:top, :release(vec2(100.0, each(-900.0, 900.0)), :primary))
  cell = viewer.cell()
  expect viewer.move_to(viewer.position()) succeeds
  expect viewer.cell() == cell
}

fn survey() -> Viewer { Viewer(Volume([600, 400, 100], [25.0, 25.0, 4.0]), 400, 400) }

// Pages, and returns how many steps the plane moved.
fn Viewer.steps_paged(edit self, pane: Pane, steps: Int) -> F64 {
  (start, plane) = (@position(), @plane(pane))
  @page(pane, steps)
  (@position() - start).dot(plane.normal) / plane.step
}

test "a slanted step is no longer than the way to the neighboring cell that's furthest ahead" {
  // The front pane's normal is (0.6, 0.8, 0).
  var slanted = tilted(cube(), top: three_four_five)
  slanted.select([0, 0, 0])
  expect slanted.plane(:front).step.is_near(0.8, 1e-12)

  var viewer = survey()
  (degrees, step) = each((10.0, 4.0617), (5.0, 3.9848))
  viewer.tilt(:front, degrees.to_radians())
  expect viewer.plane(:top).step.is_near(step, 0.00005)
}

test "slanted paging slides the crosshair along a side, and comes back to the same plane" {
  var viewer = tilted(cube(), top: three_four_five)
  viewer.select([90, 20, 50])
  if each(true, false) {
    viewer.page(:front, 20)
  } else {
    for _ in 0..20 { viewer.handle(:front, :wheel(1.0)) }
  }

  expect is_near(viewer.position(), vec3(99.5, 32.875, 50.0), 0.001)
    and viewer.cell() == [99, 33, 50]
  viewer.page(:front, -20)
  expect is_near(viewer.position(), vec3(89.9, 20.075, 50.0), 0.001)
}

test "slanted paging stops at the last whole step that leaves the plane in the volume" {
  var viewer = tilted(cube(), top: three_four_five)
  viewer.select([90, 20, 50])
  expect viewer.steps_paged(:front, each(1000, Int.max_value())).is_near(86.0, 1e-5)
  expect is_near(viewer.position(), vec3(99.5, 98.875, 50.0), 0.001)
  last = viewer
  viewer.page(:front, 1)
  expect viewer == last
}

test "slanted paging leaves a corner either way" {
  var viewer = tilted(cube(), top: three_four_five)
  viewer.select([99, 0, 50])
  (steps, x, y) = each((1, 99.48, 0.64), (2, 99.5, 1.625), (-1, 98.333, -0.5))
  viewer.page(:front, steps)
  expect is_near(viewer.position(), vec3(x, y, 50.0), 0.001)
}

test "a survey can be paged from end to end along dipping beds" {
  var viewer = survey()
  viewer.tilt(:front, (10.0).to_radians())
  expect viewer.steps_paged(:top, 10000).is_near(370.0, 1e-5) and viewer.cell() == [0, 200, 0]
  expect viewer.steps_paged(:top, each(-10000, Int.min_value())).is_near(-738.0, 1e-5)
  expect viewer.cell() == [599, 200, 99]
}

test "the crosshair slides to the point that's nearest in the world, and not in cells" {
  var viewer = survey()
  viewer.tilt(:front, (10.0).to_radians())
  viewer.tilt(:side, (20.0).to_radians())
  viewer.page(:top, 100)
  expect is_near(viewer.position(), vec3(7221.264, 4415.764, -2.0), 0.001)
    and viewer.cell() == [289, 177, 0]
}

test "a slanted plane may end where it just touches the volume, at both ends" {
  var viewer = Viewer(Volume([100, 100, 100], [1.0, 1.0, 1.0]), 400, 400)
  viewer.tilt(:top, pi / 4.0)
  viewer.select([50, 51, 50])
  expect viewer.steps_paged(:front, 1000).is_near(98.0, 1e-5)
    and is_near(viewer.position(), vec3(99.5, 99.5, 50.0), 0.001)
  expect viewer.steps_paged(:front, -1000).is_near(-200.0, 1e-5)
}

test "the last step is a whole one, even if a millionth of a cell is many steps" {
  var viewer = Viewer(Volume([1, 10, 1], [1.00001e8, 1.0, 1.0]), 400, 400)
  viewer.tilt(:top, 0.7)
  taken = viewer.steps_paged(:front, each(Int.min_value(), Int.max_value()))
  expect taken.abs() > 2e7 and taken.is_near(taken.round(), 1e-6)
}

test "one turn of the wheel crosses the largest volume at the slant that has the most steps" {
  var viewer = Viewer(Volume([1_000_000_000; 3], [1.0, 1.0, 1.0]), 400, 400)
  viewer.tilt(:top, pi / 4.0)
  viewer.tilt(:side, (0.5).sqrt().atan())
  viewer.handle(:front, :wheel(-1e300))
  var paged = copy viewer
  expect paged.steps_paged(:front, Int.max_value()).is_near(3e9, 1e6)
  viewer.handle(:front, :wheel(1e300))
  expect viewer == paged
}

test "a slight tilt doesn't stop the wheel when the crosshair is against a side" {
  var viewer = block()
  viewer.move_to(vec3(-0.25, 50.0, 50.0))
  viewer.tilt(:front, (0.1).to_radians())
  steps = each(-9, 9)
  viewer.handle(:top, :wheel(F64(steps)))
  expect viewer.cell() == [0, 50, 10 - steps]
}

test "single steps cross a cell's face, however little each moves toward it" {
  // Each step moves half a millionth of a cell along x, and the crosshair starts at a face.
  var viewer = Viewer(Volume([2, 20_000, 1], [10_000.0, 1.0, 1.0]), 400, 400)
  viewer.move_to(vec3(4999.99, 0.0, 0.0))
  viewer.tilt(:top, (0.005).atan())
  for _ in 0..10_000 { viewer.page(:front, 1) }
  expect is_near(viewer.position(), vec3(5049.99, 10_000.0, 0.0), 0.001)
    and viewer.cell() == [1, 10_000, 0]
}

test "single steps don't jam at the face of a very long cell" {
  var viewer = Viewer(Volume([2, 10, 1], [1e7, 1.0, 1.0]), 400, 400)
  viewer.move_to(vec3(5e6 - 20.0, 9.0, 0.0))
  viewer.tilt(:top, pi / 4.0)
  for _ in 0..100 { viewer.page(:front, 1) }
  expect is_near(viewer.position(), vec3(5e6 + 179.5, 9.5, 0.0), 0.001)
}

test "a crosshair at the far corner of the largest turned volume can be put back where it is" {
  i = vec3(0.23118052787180288, -0.21513099039358663, -0.33181512206853103)
  j = vec3(0.13452476421363768, 0.15588611524711105, -0.007342728516387537)
  origin = vec3(696918119.8536763, -796910621.141554, -580171524.6269497)
  volume = Volume([999_999_657; 3], [2.5213246614398073; 3], origin, [i, j, i.cross(j)])

  var viewer = Viewer(volume, 400, 400)
  cell = [999_999_656, 999_999_656, 999_999_654]
  corner = vec3(each(-1.0, 1.0), each(-1.0, 1.0), each(-1.0, 1.0)) * 0.499999
  viewer.crosshair = Crosshair.on(cell).shifted(volume, corner)
  expect viewer.move_to(viewer.position()) succeeds
  expect viewer.cell() == cell
}

test "the largest volume's lattices show the crosshair to a millionth of a cell, at full zoom" {
  volume = Volume([1_000_000_000; 3], [0.3; 3])
  var viewer = Viewer(volume, 400, 400)
  viewer.exaggerate(each(1.0, 1000.0))
  cell = each([0, 0, 0], [123_456_789, 7, 987_654_321])
  viewer.select(cell)
  pane = each(Pane.all)
  viewer.center(pane)
  viewer.zoom(pane, viewer.crosshair_in(pane), 1e300)

  (plane, pixels) = (viewer.plane(pane), viewer.crosshair_in(pane) - 0.5)
  shown = [plane.cells, plane.world].map(
    lattice => lattice.first + lattice.right * pixels.x + lattice.down * pixels.y
  )
  center = vec3(F64(cell[0]), F64(cell[1]), F64(cell[2]))
  expect (shown[0] - center).length() < 1e-6
  expect (volume.world_to_cells(shown[1]) - center).length() < 1e-6
}

test "in a much turned grid, the top pane may give way, and its axis is the one that's stretched" {
  axes = [vec3(-8.0, 12.0, -9.0), vec3(-12.0, 1.0, 12.0), vec3(9.0, 12.0, 8.0)]
  var viewer = Viewer(Volume([10, 10, 10], [1.0, 1.0, 1.0], axes: axes), 400, 400)
  viewer.exaggerate(10.0)
  expect is_near(viewer.plane(:top).normal, axes[0] / 17.0, 1e-15)
  expect Pane.all.map(pane => viewer.plane(pane).stretch) == [1.0, 10.0, 10.0]
  expect viewer.cell() == [5, 5, 5]
  viewer.page(:top, 1)
  expect viewer.cell() == [6, 5, 5]
}
