// How a pane's picture lies over the volume when that's drawn stretched vertically. Directions here
// are in grid space.

part proofs/stretching

import vectors { vec2 }
import ./frame { Basis, held_axis_is_in_plane }
import ./space {
  Axis, Vec2, Vec3, are_near, gaps_add_up, is_in_cube, is_in_square, is_short, lifts_are_near,
  vector_by, x_y_z,
}
import ./volume { Volume }

internal type Factor = F64 where 1.0 <= it <= 1000.0

// The volume is drawn `factor` times as long along the grid's `vertical` axis.
internal data Exaggeration { vertical: Axis, factor: Factor }

// Converts between the true volume and one pane's picture of it, in which level lines have their
// true lengths.
internal data Lens {
  // How many times longer the slice is drawn down its dip.
  stretch: F64,

  // The true moves within the slice that go one unit right and one unit down in the picture.
  right: Vec3,
  down: Vec3,

  // How far right and down a position is drawn, for each unit along each axis. They look square on
  // to the stretched slice, and not to the true one, so the stretched volume holds still in paging.
  to_x: Vec3,
  to_y: Vec3,
}

internal spec fn Lens.is_sound(self) -> Bool {
  1.0 <= @stretch <= 1500.0
    and is_short(@right)
    and is_short(@down)
    and is_picture_axis(@to_x)
    and is_picture_axis(@to_y)
}

internal spec fn is_picture_axis(v: Vec3) -> Bool {
  is_in_cube(v, 1010.0) and v.x.abs() + v.y.abs() + v.z.abs() >= 0.55
}

// Where any position or move is seen in the picture.
internal fn Lens.project(self, v: Vec3) -> Vec2 { vec2(v.dot(@to_x), v.dot(@to_y)) }

// The true move within the slice that's drawn as this one.
internal fn Lens.lift(self, v: Vec2) -> Vec3 { @right * v.x + @down * v.y }

// How far along a plane's normal it goes to move one unit right, and one unit down, in the picture.
// As a direction there, that's square to the line where the plane cuts the picture.
internal fn Lens.slope(self, normal: Vec3) -> Vec2 {
  claim if @is_sound() and is_in_cube(normal, 20.0) { is_in_square(result, 61.0) }

  vec2(normal.dot(@right), normal.dot(@down))
}

internal fn Exaggeration.lens(self, basis: Basis) -> Lens {
  proved require basis.is_orthonormal()
  claim result.is_sound()
  claim result.right.dot(basis.ahead).abs() <= 2.5e-12
  claim result.down.dot(basis.ahead).abs() <= 2.5e-12

  Basis { right, down, .. } = basis
  prove is_short(right) and is_short(down) and is_short(basis.ahead)
  if @factor == 1.0 {
    return Lens { stretch: 1.0, right, down, to_x: right, to_y: down }
  }

  // `uphill` and `level` are as long as the sine of the dip.
  up = x_y_z[@vertical]
  uphill = basis.project(up)
  level = uphill.perpendicular()
  stretch = @stretch(uphill.length_squared())

  // Shrinking the whole picture by `stretch`, and growing it back along `level`, undoes the stretch
  // without dividing by a sine that may be zero.
  growth = @gain() / (stretch + 1.0)
  in_x = (vec2(1.0, 0.0) + level * (level.x * growth)) / stretch
  in_y = (vec2(0.0, 1.0) + level * (level.y * growth)) / stretch
  (true_right, true_down) = (basis.lift(in_x), basis.lift(in_y))
  proof shrinking_is_bounded(@gain(), uphill)
  proof lift_is_in_plane(basis, in_x)
  proof lift_is_in_plane(basis, in_y)

  // A position and the picture's axis are both stretched, so their vertical parts' product counts
  // `gain` more times. Those two moves rise by `uphill / stretch`.
  extra = uphill * (@gain() / stretch)
  proof axis_is_bounded(true_right, right, @vertical, extra.x, in_x.x)
  proof axis_is_bounded(true_down, down, @vertical, extra.y, in_y.y)
  Lens {
    stretch,
    right: true_right,
    down: true_down,
    to_x: true_right + up * extra.x,
    to_y: true_down + up * extra.y,
  }
}

// How far it truly is from one to the other of two lines that are a unit apart in the picture,
// where planes with this normal cut it. That normal has to lie in the pane's plane.
internal fn Exaggeration.line_spacing(self, basis: Basis, normal: Vec3) -> F64 {
  proved require basis.is_orthonormal(), is_short(normal)
  claim 6e-4 <= result <= 2100.0

  if @factor == 1.0 { return 1.0 }
  prove is_short(basis.right) and is_short(basis.down) and is_short(basis.ahead)

  // The strip between them grows in area as the slice does, and in length as the lines do.
  rise = basis.ahead.cross(normal).component(@vertical)
  @stretch(rise * rise) / @stretch(basis.project(x_y_z[@vertical]).length_squared())
}

// The length of the stretched volume's diagonal, measured as `Volume.diagonal` is.
internal fn Exaggeration.diagonal(self, volume: Volume) -> F64 {
  claim 1e-31 <= result <= 2e42
  claim volume.finest_spacing() <= result <= 2e12 * volume.finest_spacing()

  sides = volume.extent() / volume.finest_spacing()
  prove 0.9 <= sides.x <= 1.1e9 and 0.9 <= sides.y <= 1.1e9 and 0.9 <= sides.z <= 1.1e9
  stretched = sides.times(vector_by(axis => if axis == @vertical { @factor } else { 1.0 }))
  prove 1.5 <= stretched.length() <= 1.95e12
  stretched.length() * volume.finest_spacing()
}

// How many times longer a line is drawn, given the square of the sine of its slope.
fn Exaggeration.stretch(self, sine_squared: F64) -> F64 { (1.0 + @gain() * sine_squared).sqrt() }

// What stretching adds to the square of a vertical unit's length.
fn Exaggeration.gain(self) -> F64 { @factor * @factor - 1.0 }
