fn cube() -> Volume { Volume([10, 10, 10], [1.0, 1.0, 1.0]) }

fn Crosshair.is_near(self, x: F64, y: F64, z: F64) -> Bool {
  (@position() - vec3(x, y, z)).max_abs_component() < 1e-5
}

test "a straight step moves one cell, and keeps the place inside it" {
  start = Crosshair.on([4, 4, 4]).shifted(cube(), vec3(0.1, 0.2, each(-0.5, 0.3, 0.49999999)))
  stride = Stride.toward(vec3(0.0, 0.0, -0.37))
  expect start.stepped(cube(), stride, 1).cell() == [4, 4, 3]
  expect start.stepped(cube(), stride, 3).stepped(cube(), stride, -3) == start
  expect start.stepped(cube(), stride, Int.max_value()).cell() == [4, 4, 0]
  expect start.stepped(cube(), stride, Int.min_value()).cell() == [4, 4, 9]
}

test "slanted steps stop at the last whole one that fits" {
  stride = Stride.toward(vec3(3.0, -1.2, 0.0))
  start = Crosshair.on([2, 1, 5])
  expect start.stepped(cube(), stride, 1).is_near(3.0, 0.6, 5.0)
  expect start.stepped(cube(), stride, 99).is_near(5.0, -0.2, 5.0)
  expect start.stepped(cube(), stride, -99).is_near(0.0, 1.8, 5.0)
}

test "a slide stops on its line" {
  start = Crosshair.on([2, 1, 5])
  expect start.slid(cube(), vec3(2.0, -1.0, 0.0), 0.25).is_near(2.5, 0.75, 5.0)
  expect start.slid(cube(), vec3(2.0, -1.0, 0.0), 99.0).is_near(5.0, -0.5, 5.0)
}

test "a drag out of the volume follows the edge of a slanted slice" {
  (right, down) = (vec3(0.6, 0.0, 0.8), vec3(0.0, 1.0, 0.0))
  start = Crosshair.on([2, 2, 7])
  expect start.dragged(cube(), right, down, vec2(1.0, 1.0)).is_near(2.6, 3.0, 7.8)
  expect start.dragged(cube(), right, down, vec2(50.0, 3.0)).is_near(3.875, 5.0, 9.5)
  expect start.dragged(cube(), right, down, vec2(-50.0, -50.0)).is_near(-0.5, -0.5, 11.0 / 3.0)
}

test "a drag can end on an edge that cuts a corner off" {
  // This plane meets the cube in a hexagon.
  (right, down) = (vec3(1.0, -1.0, 0.0) / (2.0).sqrt(), vec3(1.0, 1.0, -2.0) / (6.0).sqrt())
  end = Crosshair.on([4, 4, 4]).dragged(cube(), right, down, vec2(0.0, 99.0))
  expect end.is_near(6.25, 6.25, -0.5)
}
