import math { pi }
import ./frame { Pane }
import ./nearness { is_close, is_near }
import ./ranges { FewDigits, ManySteps }
import ./samples { block, cube, small_grid, three_four_five, tilted }
import ./stops { Stop, way_out }
import ./viewer { Viewer }

fn survey() -> Viewer { Viewer(Volume([600, 400, 100], [25.0, 25.0, 4.0]), 400, 400) }

// Pages, and returns how many steps the plane moved.
fn steps_paged(edit viewer: Viewer, pane: Pane, steps: Int) -> F64 {
  (start, plane) = (viewer.position(), viewer.plane(pane))
  viewer.page(pane, steps)
  (viewer.position() - start).dot(plane.normal) / plane.step
}

// Straight steps.

test "a step is one cell in every pane" {
  var viewer = block()
  expect Pane.all.map(pane => viewer.plane(pane).step) == [5.0, 1.0, 0.5]
  viewer.page(:top, 1)
  expect viewer.cell() == [100, 50, 9]
  viewer.page(:front, 1)
  expect viewer.cell() == [100, 51, 9]
  viewer.page(:side, -1)
  expect viewer.cell() == [101, 51, 9]
  viewer.page(:top, 1000)
  expect viewer.cell() == [101, 51, 0]
}

test "a grid that's turned by 45 degrees still pages by one cell" {
  axes = [vec3(1.0, 1.0, 0.0), vec3(-1.0, 1.0, 0.0), vec3(0.0, 0.0, 1.0)]
  var viewer = Viewer(Volume([9, 9, 9], [1.0, 2.0, 3.0], axes: axes), 100, 100)
  for pane in Pane.all { viewer.page(pane, 1) }
  expect viewer.cell() == [3, 5, 3]
}

test "paging one pane leaves the others' pictures where they were" {
  var viewer = block()
  viewer.page(:top, 3)
  pane = each(Pane.front, Pane.side)
  expect is_close(viewer.plane(pane).world.first, block().plane(pane).world.first)
}

test "a plane that's tilted and tilted back pages as if it never had been" {
  var viewer = block()
  viewer.move_to(vec3(-0.25, 50.0, 50.0))
  start = viewer.position()
  for _ in 0..1000 { viewer.tilt(:front, 0.001) }
  viewer.tilt(:front, -1.0)
  steps = each(-9, 9)
  viewer.page(:top, steps)
  expect viewer.position() == start - vec3(0.0, 0.0, 5.0 * F64(steps))
}

test "a straight step moves one cell, and keeps the place inside it" {
  start = Crosshair.on([4, 4, 4]).shifted(small_grid(), vec3(0.1, 0.2, each(-0.5, 0.3, 0.49999999)))
  stride = Stride.toward(vec3(0.0, 0.0, -0.37))
  expect start.stepped(small_grid(), stride, 1).cell() == [4, 4, 3]
  expect start.stepped(small_grid(), stride, 3).stepped(small_grid(), stride, -3) == start
  expect start.stepped(small_grid(), stride, Int.max_value()).cell() == [4, 4, 0]
  expect start.stepped(small_grid(), stride, Int.min_value()).cell() == [4, 4, 9]
}

// How long a slanted step is.

test "a slanted step goes no further than one cell on the axis whose cells it crosses fastest" {
  var viewer = block()

  // The normal is still nearest to z, but z's cells are ten times as long as x's.
  viewer.tilt(:front, pi / 6.0)
  expect viewer.plane(:top).step.is_near(1.0, 1e-12)
  viewer.page(:top, 6)
  expect viewer.cell() == [94, 50, 9]
  expect is_close(viewer.position(), vec3(47.0, 50.0, 50.0 - (27.0).sqrt()))
}

test "a slanted step is no longer than the way to the neighboring cell that's furthest ahead" {
  // The front pane's normal is (0.6, 0.8, 0).
  var slanted = tilted(cube(), top: three_four_five)
  slanted.select([0, 0, 0])
  expect slanted.plane(:front).step.is_near(0.8, 1e-12)

  var viewer = survey()
  (degrees, step) = each((10.0, 4.0617), (5.0, 3.9848))
  viewer.tilt(:front, degrees.to_radians())
  expect viewer.plane(:top).step.is_near(step, 0.00005)
}

// The cells [i, j, 50] that a layer of the cube's upright front slice shows.
fn middle_cells(viewer: Viewer, layer: Int = 0) -> List<Cell> {
  (cells, row) = (viewer.plane(:front).cells, viewer.crosshair_in(:front).y.to_int_clamped())
  List
    .filled_by(400, column => cells.at(column, row, layer))
    .filter_map(at => viewer.volume.cell_at(at))
    .filter(cell => cell[2] == 50)
}

test "paging through a slanted cube shows every cell, and so does a thick slice" {
  var viewer = cube(), seen = Set<Cell>()
  (degrees, step) = each((45.0, 0.7071), (-45.0, 0.7071), (44.0, 0.7193), (40.0, 0.7660))
  viewer.tilt(:top, degrees.to_radians())
  viewer.fit(:front)
  if each(true, false) {
    viewer.page(:front, -1000)
    for _ in 0..1000 {
      seen.extend(middle_cells(viewer))
      viewer.page(:front, 1)
    }
  } else {
    viewer.thicken(:front, 1000.0)
    layers = viewer.plane(:front).side_layers
    for layer in -layers..=layers { seen.extend(middle_cells(viewer, layer)) }
  }

  expect seen.size == 10_000
  expect viewer.plane(:front).step.is_near(step, 0.00005)
}

// Sliding along the volume's sides.

test "slanted paging slides the crosshair along a side, and comes back to the same plane" {
  var viewer = tilted(cube(), top: three_four_five)
  viewer.select([90, 20, 50])
  if each(true, false) {
    viewer.page(:front, 20)
  } else {
    for _ in 0..20 { viewer.handle(:front, :wheel(1.0)) }
  }

  expect is_near(viewer.position(), vec3(99.5, 32.875, 50.0), 0.001)
    and viewer.cell() == [99, 33, 50]
  viewer.page(:front, -20)
  expect is_near(viewer.position(), vec3(89.9, 20.075, 50.0), 0.001)
}

test "slanted paging leaves a corner either way" {
  var viewer = tilted(cube(), top: three_four_five)
  viewer.select([99, 0, 50])
  (steps, x, y) = each((1, 99.48, 0.64), (2, 99.5, 1.625), (-1, 98.333, -0.5))
  viewer.page(:front, steps)
  expect is_near(viewer.position(), vec3(x, y, 50.0), 0.001)
}

test "the crosshair slides to the point that's nearest in the world, and not in cells" {
  var viewer = survey()
  viewer.tilt(:front, (10.0).to_radians())
  viewer.tilt(:side, (20.0).to_radians())
  viewer.page(:top, 100)
  expect is_near(viewer.position(), vec3(7221.264, 4415.764, -2.0), 0.001)
    and viewer.cell() == [289, 177, 0]
}

test "a slight tilt doesn't stop the wheel when the crosshair is against a side" {
  var viewer = block()
  viewer.move_to(vec3(-0.25, 50.0, 50.0))
  viewer.tilt(:front, (0.1).to_radians())
  steps = each(-9, 9)
  viewer.handle(:top, :wheel(F64(steps)))
  expect viewer.cell() == [0, 50, 10 - steps]
}

// Where paging stops.

test "slanted steps stop at the last whole one that fits" {
  stride = Stride.toward(vec3(3.0, -1.2, 0.0))
  start = Crosshair.on([2, 1, 5])
  expect is_near(start.stepped(small_grid(), stride, 1).position(), vec3(3.0, 0.6, 5.0), 1e-5)
  expect is_near(start.stepped(small_grid(), stride, 3).position(), vec3(5.0, -0.2, 5.0), 1e-5)
  expect is_near(start.stepped(small_grid(), stride, -2).position(), vec3(0.0, 1.8, 5.0), 1e-5)

  // Each step adds 1.16 to x - 0.4 * y, which starts at 1.6 and has room from -4.3 to 9.7.
  expect is_near(start.stepped(small_grid(), stride, 99).position(), vec3(8.36, -0.5, 5.0), 1e-5)
  expect is_near(start.stepped(small_grid(), stride, -99).position(), vec3(-0.5, 9.25, 5.0), 1e-5)
}

test "slanted paging stops at the last whole step that leaves the plane in the volume" {
  var viewer = tilted(cube(), top: three_four_five)
  viewer.select([90, 20, 50])
  expect steps_paged(edit viewer, :front, each(1000, Int.max_value())).is_near(86.0, 1e-5)
  expect is_near(viewer.position(), vec3(99.5, 98.875, 50.0), 0.001)
  last = viewer
  viewer.page(:front, 1)
  expect viewer == last
}

test "a survey can be paged from end to end along dipping beds" {
  var viewer = survey()
  viewer.tilt(:front, (10.0).to_radians())
  expect steps_paged(edit viewer, :top, 10000).is_near(370.0, 1e-5) and viewer.cell() == [0, 200, 0]
  expect steps_paged(edit viewer, :top, each(-10000, Int.min_value())).is_near(-738.0, 1e-5)
  expect viewer.cell() == [599, 200, 99]
}

test "a slanted plane may end where it just touches the volume, at both ends" {
  var viewer = Viewer(Volume([100, 100, 100], [1.0, 1.0, 1.0]), 400, 400)
  viewer.tilt(:top, pi / 4.0)
  viewer.select([50, 51, 50])
  expect steps_paged(edit viewer, :front, 1000).is_near(98.0, 1e-5)
    and is_near(viewer.position(), vec3(99.5, 99.5, 50.0), 0.001)
  expect steps_paged(edit viewer, :front, -1000).is_near(-200.0, 1e-5)
}

test "the last step is a whole one, even if a millionth of a cell is many steps" {
  var viewer = Viewer(Volume([1, 10, 1], [1.00001e8, 1.0, 1.0]), 400, 400)
  viewer.tilt(:top, 0.7)
  taken = steps_paged(edit viewer, :front, each(Int.min_value(), Int.max_value()))
  expect taken.abs() > 2e7 and taken.is_near(taken.round(), 1e-6)
}

test "one turn of the wheel crosses the largest volume at the slant that has the most steps" {
  var viewer = Viewer(Volume([1_000_000_000; 3], [1.0, 1.0, 1.0]), 400, 400)
  viewer.tilt(:top, pi / 4.0)
  viewer.tilt(:side, (0.5).sqrt().atan())
  viewer.handle(:front, :wheel(-1e300))
  var paged = copy viewer
  expect steps_paged(edit paged, :front, Int.max_value()).is_near(3e9, 1e6)
  viewer.handle(:front, :wheel(1e300))
  expect viewer == paged
}

// Single steps add up.

test "single steps cross a cell's face, however little each moves toward it" {
  // Each step moves half a millionth of a cell along x, and the crosshair starts at a face.
  var viewer = Viewer(Volume([2, 20_000, 1], [10_000.0, 1.0, 1.0]), 400, 400)
  viewer.move_to(vec3(4999.99, 0.0, 0.0))
  viewer.tilt(:top, (0.005).atan())
  for _ in 0..10_000 { viewer.page(:front, 1) }
  expect is_near(viewer.position(), vec3(5049.99, 10_000.0, 0.0), 0.001)
    and viewer.cell() == [1, 10_000, 0]
}

test "single steps don't jam at the face of a very long cell" {
  var viewer = Viewer(Volume([2, 10, 1], [1e7, 1.0, 1.0]), 400, 400)
  viewer.move_to(vec3(5e6 - 20.0, 9.0, 0.0))
  viewer.tilt(:top, pi / 4.0)
  for _ in 0..100 { viewer.page(:front, 1) }
  expect is_near(viewer.position(), vec3(5e6 + 179.5, 9.5, 0.0), 0.001)
}

test "single steps end where as many at once do, however uneven the cells or slight the slope" (
  lengths: [FewDigits; 3],
  slopes: [(FewDigits, Bool); 3],
  place: [Stop; 3],
  steps: ManySteps,
) {
  spacing = vector_by(axis => (10.0).powi(lengths[axis]))
  volume = Volume([100, 100, 100], [spacing.x, spacing.y, spacing.z])
  normal =
    vector_by(axis => (if slopes[axis].1 { 1.0 } else { -1.0 }) * (0.13).powi(slopes[axis].0))
  stride = Stride.toward(volume.grid_to_cells(normal))

  // It starts at a cell's center, or next to its faces.
  start = Crosshair.on([50, 1, 98]).shifted(volume, way_out(place) * 0.4999999)
  var singly = start
  for _ in 0..steps.abs() { singly = singly.stepped(volume, stride, steps.sign()) }

  // On a face, rounding may put them a millionth of a cell to either side. And a slice that all but
  // lies along a side crosses it at a place which moves far for a last digit of the plane's height.
  gap = singly.position() - start.stepped(volume, stride, steps).position()
  cell_heights = normal.times(spacing)
  rounding = 1e-14 * F64(steps.abs()) * cell_heights.dot(stride.shift())
  for axis in 0..3 {
    expect gap.component(axis).abs() < 2.1e-6 + rounding / cell_heights.component(axis).abs()
  }
}
