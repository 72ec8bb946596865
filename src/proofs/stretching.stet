// Why a lens's moves stay in their plane, and its numbers in range.

part of exaggeration

// No move is longer than it's drawn, and no axis of the picture vanishes or grows past the stretch.
proof fn shrinking_is_bounded(gain: F64, uphill: Vec2) {
  require 0.0 <= gain <= 1e6, uphill.x.abs() <= 1.01, uphill.y.abs() <= 1.01

  spec level = uphill.perpendicular()
  spec stretch = (1.0 + gain * uphill.length_squared()).sqrt()
  spec growth = gain / (stretch + 1.0)
  spec in_x = (vec2(1.0, 0.0) + level * (level.x * growth)) / stretch
  spec in_y = (vec2(0.0, 1.0) + level * (level.y * growth)) / stretch
  spec extra = uphill * (gain / stretch)
  claim 1.0 <= stretch <= 1500.0
  claim in_x.dot(in_x) <= 1.001
  claim in_y.dot(in_y) <= 1.001
  claim extra.x.abs() <= 1005.0
  claim extra.y.abs() <= 1005.0
  claim in_x.x + extra.x * uphill.x >= 0.99
  claim in_y.y + extra.y * uphill.y >= 0.99
}

proof fn lift_is_in_plane(basis: Basis, v: Vec2) {
  require basis.is_square(), v.dot(v) <= 1.001
  claim is_short(basis.lift(v))
  claim basis.lift(v).dot(basis.ahead).abs() <= 2.5e-12
  claim basis.lift(v).dot(basis.right).is_near(v.x, 1e-11)
  claim basis.lift(v).dot(basis.down).is_near(v.y, 1e-11)

  prove is_short(basis.right) and is_short(basis.down) and is_short(basis.ahead)
  prove v.x.abs() <= 1.01 and v.y.abs() <= 1.01
  prove basis.lift(v).dot(basis.lift(v)).is_near(v.dot(v), 1e-11)
}

// An axis of the picture has at least a unit's part along the pane's own.
proof fn axis_is_bounded(move: Vec3, own: Vec3, vertical: Axis, extra: F64, part: F64) {
  require is_short(move), is_short(own), extra.abs() <= 1005.0, part.abs() <= 2.0
  require move.dot(own).is_near(part, 1e-11), part + extra * x_y_z[vertical].dot(own) >= 0.99
  claim is_picture_axis(move + x_y_z[vertical] * extra)

  prove (move + x_y_z[vertical] * extra).dot(own) >= 0.98 by { cases vertical }
}
