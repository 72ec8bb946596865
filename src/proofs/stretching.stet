// Why a lens's moves stay in their plane, and its numbers in range.

part of exaggeration

// No move is longer than it's drawn, and no axis of the picture vanishes or grows past the stretch.
proof fn shrinking_is_bounded(gain: F64, uphill: Vec2) {
  require 0.0 <= gain <= 1e6, uphill.x.abs() <= 1.01, uphill.y.abs() <= 1.01

  spec level = uphill.perpendicular()
  spec stretch = (1.0 + gain * uphill.length_squared()).sqrt()
  spec growth = gain / (stretch + 1.0)
  spec in_x = (vec2(1.0, 0.0) + level * (level.x * growth)) / stretch
  spec in_y = (vec2(0.0, 1.0) + level * (level.y * growth)) / stretch
  spec extra = uphill * (gain / stretch)
  claim 1.0 <= stretch <= 1500.0
  claim in_x.dot(in_x) <= 1.001
  claim in_y.dot(in_y) <= 1.001
  claim extra.x.abs() <= 1005.0
  claim extra.y.abs() <= 1005.0
  claim in_x.x + extra.x * uphill.x >= 0.99
  claim in_y.y + extra.y * uphill.y >= 0.99
}

proof fn lift_is_in_plane(basis: Basis, v: Vec2) {
  require basis.is_orthonormal(), v.dot(v) <= 1.001
  claim is_short(basis.lift(v))
  claim basis.lift(v).dot(basis.ahead).abs() <= 2.5e-12
  claim basis.lift(v).dot(basis.right).is_near(v.x, 1e-11)
  claim basis.lift(v).dot(basis.down).is_near(v.y, 1e-11)

  prove is_short(basis.right) and is_short(basis.down) and is_short(basis.ahead)
  prove v.x.abs() <= 1.01 and v.y.abs() <= 1.01
  prove basis.lift(v).dot(basis.lift(v)).is_near(v.dot(v), 1e-11)
}

// An axis of the picture has at least a unit's part along the pane's own.
proof fn axis_is_bounded(move: Vec3, own: Vec3, vertical: Axis, extra: F64, part: F64) {
  require is_short(move), is_short(own), extra.abs() <= 1005.0, part.abs() <= 2.0
  require move.dot(own).is_near(part, 1e-11), part + extra * x_y_z[vertical].dot(own) >= 0.99
  claim is_picture_axis(move + x_y_z[vertical] * extra)

  prove (move + x_y_z[vertical] * extra).dot(own) >= 0.98 by { cases vertical }
}

// The rest is for anchoring.stet. It shows that in a square slice, lifting undoes projecting.
// `lens_is_undone` and `stretch_is_undone` spell out `Exaggeration.lens`, and have to change with
// it.

// The move within the slice that's drawn just as a unit along an axis of the grid is.
internal spec fn Lens.lifted_unit(self, axis: Axis) -> Vec3 {
  @lift(vec2(@to_x.component(axis), @to_y.component(axis)))
}

// Whether that move is the unit itself.
internal spec fn Lens.undoes(self, axis: Axis) -> Bool {
  are_near(@lifted_unit(axis), x_y_z[axis], 3e-10)
}

// That's so of both axes that lie in a square slice.
internal proof fn lens_is_undone(stretching: Exaggeration, basis: Basis, square: Axis, axis: Axis) {
  require basis.is_orthonormal(), basis.square_axis() == square, axis != square
  claim stretching.lens(basis).undoes(axis)

  spec own = vec2(basis.right.component(axis), basis.down.component(axis))
  spec uphill = basis.project(x_y_z[stretching.vertical])
  spec rise = if axis == stretching.vertical { 1.0 } else { 0.0 }
  prove is_short(basis.right) and is_short(basis.down) and is_short(basis.ahead)
  held_axis_is_in_plane(basis, axis)
  dip_is_none_or_full(basis, square, stretching.vertical)
  own_part_rises(basis, own, uphill, axis, stretching.vertical)
  if stretching.factor != 1.0 {
    stretch_is_undone(stretching.gain(), uphill, own, rise)
    spec level = uphill.perpendicular()
    spec stretch = stretching.stretch(uphill.length_squared())
    spec growth = stretching.gain() / (stretch + 1.0)
    spec in_x = (vec2(1.0, 0.0) + level * (level.x * growth)) / stretch
    spec in_y = (vec2(0.0, 1.0) + level * (level.y * growth)) / stretch
    spec extra = uphill * (stretching.gain() / stretch)
    shrinking_is_bounded(stretching.gain(), uphill)
    lifts_add_up(basis, in_x, in_y, extra, stretching.vertical, axis)
  }
}

proof fn own_part_rises(basis: Basis, own: Vec2, uphill: Vec2, axis: Axis, vertical: Axis) {
  require is_short(basis.right),
    is_short(basis.down),
    is_in_square(own, 1.01),
    is_in_square(uphill, 1.01)
  require is_in_square(
    uphill - vec2(basis.right.component(vertical), basis.down.component(vertical)),
    1e-15,
  )
  require are_near(basis.lift(own), x_y_z[axis], 7e-11)
  claim (uphill.dot(own) - (if axis == vertical { 1.0 } else { 0.0 })).abs() <= 7.1e-11

  prove (uphill.dot(own) - basis.lift(own).component(vertical)).abs() <= 1e-14 by { cases vertical }
}

proof fn dip_is_none_or_full(basis: Basis, square: Axis, vertical: Axis) {
  require basis.is_orthonormal(), basis.square_axis() == square

  spec uphill = basis.project(x_y_z[vertical])
  claim is_in_square(
    uphill - vec2(basis.right.component(vertical), basis.down.component(vertical)),
    1e-15,
  )
  claim is_in_square(uphill, 1.01)
  claim uphill.length_squared() >= 0.99 or is_in_square(uphill, 1e-11)

  prove is_short(basis.right) and is_short(basis.down) and is_short(basis.ahead)
  prove is_in_square(
    uphill - vec2(basis.right.component(vertical), basis.down.component(vertical)),
    1e-15,
  ) by {
    cases vertical
  }

  if vertical == square {
    prove basis.ahead.component(square).abs() >= 0.99 by { cases square }
    prove is_in_square(uphill, 1e-11) by { cases square }
  } else {
    held_axis_is_in_plane(basis, vertical)
    prove uphill.length_squared() >= 0.99 by { cases vertical }
  }
}

proof fn stretch_is_undone(gain: F64, uphill: Vec2, own: Vec2, rise: F64) {
  require 0.0 <= gain <= 1e6, is_in_square(uphill, 1.01), is_in_square(own, 1.01)
  require 0.0 <= rise <= 1.0, (uphill.dot(own) - rise).abs() <= 7.1e-11
  require uphill.length_squared() >= 0.99 or is_in_square(uphill, 1e-11)

  spec level = uphill.perpendicular()
  spec stretch = (1.0 + gain * uphill.length_squared()).sqrt()
  spec growth = gain / (stretch + 1.0)
  spec in_x = (vec2(1.0, 0.0) + level * (level.x * growth)) / stretch
  spec in_y = (vec2(0.0, 1.0) + level * (level.y * growth)) / stretch
  spec extra = uphill * (gain / stretch)
  spec seen = vec2(own.dot(in_x), own.dot(in_y)) + extra * rise
  claim is_in_square(in_x * seen.x + in_y * seen.y - own, 1e-10) by {
    cases uphill.length_squared() >= 0.99
  }
}

proof fn lifts_add_up(
  basis: Basis,
  in_x: Vec2,
  in_y: Vec2,
  extra: Vec2,
  vertical: Axis,
  axis: Axis,
) {
  spec own = vec2(basis.right.component(axis), basis.down.component(axis))
  spec seen =
    vec2(own.dot(in_x), own.dot(in_y)) + extra * (if axis == vertical { 1.0 } else { 0.0 })
  spec (right, down, up) = (basis.lift(in_x), basis.lift(in_y), x_y_z[vertical])
  spec drawn = vec2((right + up * extra.x).component(axis), (down + up * extra.y).component(axis))

  require is_short(basis.right),
    is_short(basis.down),
    in_x.dot(in_x) <= 1.001,
    in_y.dot(in_y) <= 1.001
  require is_in_square(extra, 1005.0), are_near(basis.lift(own), x_y_z[axis], 7e-11)
  require is_in_square(in_x * seen.x + in_y * seen.y - own, 1e-10)

  claim are_near(right * drawn.x + down * drawn.y, x_y_z[axis], 3e-10)

  prove is_in_square(in_x, 1.01) and is_in_square(in_y, 1.01)
  prove is_in_square(seen, 1010.0)
  prove is_in_square(drawn - seen, 1e-12) by { cases axis }
  lifts_compose(basis, in_x, in_y, seen, drawn)
  spec undone = in_x * seen.x + in_y * seen.y
  prove is_in_square(own, 1.01)
  lifts_are_near(basis.right, basis.down, undone, own, 1e-10)
  gaps_add_up(basis.lift(undone), basis.lift(own), x_y_z[axis], 2.04e-10, 7e-11)
  gaps_add_up(right * drawn.x + down * drawn.y, basis.lift(undone), x_y_z[axis], 2e-11, 2.75e-10)
}

proof fn lifts_compose(basis: Basis, in_x: Vec2, in_y: Vec2, seen: Vec2, drawn: Vec2) {
  spec (right, down) = (basis.lift(in_x), basis.lift(in_y))

  require is_short(basis.right),
    is_short(basis.down),
    is_in_square(in_x, 1.01),
    is_in_square(in_y, 1.01)
  require is_in_square(seen, 1010.0), is_in_square(drawn - seen, 1e-12)

  claim are_near(right * drawn.x + down * drawn.y, basis.lift(in_x * seen.x + in_y * seen.y), 2e-11)

  prove are_near(right * seen.x + down * seen.y, basis.lift(in_x * seen.x + in_y * seen.y), 1e-11)
  prove is_in_cube(right, 2.1) and is_in_cube(down, 2.1)
  prove are_near(right * drawn.x + down * drawn.y, right * seen.x + down * seen.y, 9e-12)
}
