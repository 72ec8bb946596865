// Which way each of the three panes faces. Directions here are in grid space.

part proofs/turning

import vectors { vec2, vec3 }
import ./checked_math { is_turn }
import ./space {
  Axis, Vec2, Vec3, angle_is_kept, are_near, are_perpendicular, gaps_add_up, is_nearly_unit,
  is_short, is_triad, is_unit, points_along, squared_to, squared_to_both, unit, without_traces,
  x_y_z,
}

// Untilted, `top` looks down the world's z, `front` looks toward +y, and `side` looks toward -x.
pub type Pane = top | front | side

internal table Pane.others(self) -> [Pane; 2] {
  :top   => [:front, :side]
  :front => [:top, :side]
  :side  => [:top, :front]
}

// A pane's directions. `ahead` points into the screen, and is the normal of the pane's plane.
internal data Basis { right: Vec3, down: Vec3, ahead: Vec3 }

internal fn Basis.project(self, v: Vec3) -> Vec2 { vec2(v.dot(@right), v.dot(@down)) }

internal fn Basis.lift(self, v: Vec2) -> Vec3 { @right * v.x + @down * v.y }

internal type Frame { top: Basis, front: Basis, side: Basis }
  // The planes stay perpendicular, and no picture is ever stretched or sheared.
  claim are_perpendicular(@top.ahead, @front.ahead)
  claim are_perpendicular(@top.ahead, @side.ahead)
  claim are_perpendicular(@front.ahead, @side.ahead)
  claim @top.is_orthonormal() and @front.is_orthonormal() and @side.is_orthonormal()

// Whether its directions are unit vectors at right angles, as they are in every pane.
internal spec fn Basis.is_orthonormal(self) -> Bool {
  is_unit(@right)
    and is_unit(@down)
    and is_unit(@ahead)
    and are_perpendicular(@right, @ahead)
    and are_perpendicular(@down, @ahead)
    and are_perpendicular(@down, @right)
}

// Whether a pane looks straight along one of the grid's axes, toward its rising or falling indexes.
internal spec fn Basis.faces(self, axis: Axis, is_rising: Bool) -> Bool {
  points_along(@ahead, axis, is_rising)
}

internal spec fn Basis.is_untilted(self) -> Bool {
  @faces(0, true)
    or @faces(1, true)
    or @faces(2, true)
    or @faces(0, false)
    or @faces(1, false)
    or @faces(2, false)
}

internal spec fn Frame.is_untilted(self) -> Bool {
  @top.is_untilted() and @front.is_untilted() and @side.is_untilted()
}

internal fn Frame.basis(self, pane: Pane) -> Basis {
  claim result.is_orthonormal()

  match pane {
    :top => @top
    :front => @front
    :side => @side
  }
}

// Turns the other two panes about this one's normal, clockwise on its screen. `turn` is the angle's
// cosine and sine. They're squared to this pane afresh each time, so rounding never builds up.
internal fn Frame.tilted(self, pane: Pane, turn: Vec2) -> Frame {
  proved require is_turn(turn)
  claim identical(result.basis(pane), @basis(pane))

  match pane {
    :top => {
      (front, side) = turned_about(@top, @front, @side, turn)
      Frame { top: @top, front, side }
    }
    :front => {
      (top, side) = turned_about(@front, @top, @side, turn)
      Frame { top, front: @front, side }
    }
    :side => {
      (top, front) = turned_about(@side, @top, @front, turn)
      Frame { top, front, side: @side }
    }
  }
}

fn turned_about(fixed: Basis, first: Basis, second: Basis, turn: Vec2) -> (Basis, Basis) {
  proved require fixed.is_orthonormal(),
    first.is_orthonormal(),
    second.is_orthonormal(),
    is_turn(turn)
  proved require are_perpendicular(first.ahead, fixed.ahead),
    are_perpendicular(second.ahead, fixed.ahead)
  proved require are_perpendicular(second.ahead, first.ahead)
  claim result.0.is_orthonormal() and result.1.is_orthonormal()
  claim are_perpendicular(result.0.ahead, fixed.ahead)
    and are_perpendicular(result.1.ahead, fixed.ahead)
  claim are_perpendicular(result.1.ahead, result.0.ahead)

  (rough_first, rough_second) = (fixed.turned_basis(first, turn), fixed.turned_basis(second, turn))
  proof turning_keeps_angles(fixed, second.ahead, first.ahead, turn)
  proof turning_keeps_angles(fixed, first.ahead, first.ahead, turn)
  prove rough_first.ahead.dot(fixed.ahead).abs() <= 1e-8
  prove rough_second.ahead.dot(fixed.ahead).abs() <= 1e-8
  prove rough_second.ahead.dot(rough_first.ahead).abs() <= 1e-8
  first_ahead = squared_to(rough_first.ahead, fixed.ahead)
  proof angle_is_kept(first_ahead, rough_first.ahead, 1e-7, rough_second.ahead)
  second_ahead = squared_to_both(rough_second.ahead, fixed.ahead, first_ahead)
  (rough_first.facing(first_ahead), rough_second.facing(second_ahead))
}

fn Basis.turned_basis(self, other: Basis, turn: Vec2) -> Basis {
  proved require @is_orthonormal(), other.is_orthonormal(), is_turn(turn)
  claim result.is_nearly_orthonormal()

  proof turning_keeps_orthonormal(self, other.right, other.ahead, turn)
  proof turning_keeps_orthonormal(self, other.down, other.ahead, turn)
  proof turning_keeps_orthonormal(self, other.down, other.right, turn)
  Basis {
    right: @turned(other.right, turn),
    down: @turned(other.down, turn),
    ahead: @turned(other.ahead, turn),
  }
}

fn Basis.turned(self, v: Vec3, turn: Vec2) -> Vec3 {
  @lift(@project(v).rotate(turn)) + @ahead * v.dot(@ahead)
}

spec fn Basis.is_nearly_orthonormal(self) -> Bool {
  is_nearly_unit(@right)
    and is_nearly_unit(@down)
    and is_nearly_unit(@ahead)
    and @right.dot(@ahead).abs() <= 1e-8
    and @down.dot(@ahead).abs() <= 1e-8
    and @down.dot(@right).abs() <= 1e-8
}

// Squares a basis to a normal that's nearly its own.
fn Basis.facing(self, ahead: Vec3) -> Basis {
  proved require @is_nearly_orthonormal(), is_unit(ahead), are_near(ahead, @ahead, 2e-4)
  claim identical(result.ahead, ahead) and result.is_orthonormal()

  proof angle_is_kept(ahead, @ahead, 2e-4, @right)
  proof angle_is_kept(ahead, @ahead, 2e-4, @down)
  right = squared_to(@right, ahead)
  proof angle_is_kept(right, @right, 0.0025, @down)
  Basis { right, down: squared_to_both(@down, ahead, right), ahead }
}

// Turns the other two panes about this one's normal, until `other` looks exactly along an axis of
// the grid. That axis has to lie in this pane's plane.
internal fn Frame.squared(self, pane: Pane, other: Pane, axis: Axis, sign: F64) -> Frame {
  proved require other != pane, @basis(pane).holds(axis)
  claim identical(result.basis(pane), @basis(pane))
  claim result.basis(other).faces(axis, not (sign < 0.0))

  [first, second] = pane.others()
  third = if other == first { second } else { first }
  proof normals_are_perpendicular(self, other, pane)
  proof normals_are_perpendicular(self, third, pane)
  proof normals_are_perpendicular(self, third, other)
  proof held_axis_is_perpendicular(@basis(pane), axis, sign)
  var bases = [@top, @front, @side]
  (bases[Int(other)], bases[Int(third)]) =
    squared_about(@basis(pane), @basis(other), @basis(third), signed(axis, sign))
  proof perpendicular_is_mutual(bases[0].ahead, bases[1].ahead)
  proof perpendicular_is_mutual(bases[0].ahead, bases[2].ahead)
  proof perpendicular_is_mutual(bases[1].ahead, bases[2].ahead)
  Frame { top: bases[0], front: bases[1], side: bases[2] }
}

// Whether an axis of the grid lies in a pane's plane, but for a trace of rounding.
internal fn Basis.holds(self, axis: Axis) -> Bool { without_traces(@ahead).component(axis) == 0.0 }

// The axis of the grid that a pane looks along, if there's one. Its slice is then called square.
internal fn Basis.square_axis(self) -> Axis? {
  if @holds(1) and @holds(2) { return 0 }
  if @holds(0) and @holds(2) { return 1 }
  if @holds(0) and @holds(1) { 2 } else { none }
}

fn squared_about(fixed: Basis, first: Basis, second: Basis, ahead: Vec3) -> (Basis, Basis) {
  proved require fixed.is_orthonormal(), first.is_orthonormal(), second.is_orthonormal()
  proved require are_perpendicular(first.ahead, fixed.ahead),
    are_perpendicular(second.ahead, fixed.ahead)
  proved require are_perpendicular(second.ahead, first.ahead)
  proved require is_axis(ahead), are_perpendicular(ahead, fixed.ahead)
  claim result.0.is_orthonormal() and result.1.is_orthonormal() and result.0.ahead == ahead
  claim are_perpendicular(result.0.ahead, fixed.ahead)
    and are_perpendicular(result.1.ahead, fixed.ahead)
  claim are_perpendicular(result.1.ahead, result.0.ahead)

  // A pane's normal mustn't flip, and a mirrored grid has them the other way round.
  is_reversed = fixed.ahead.cross(first.ahead).dot(second.ahead) < 0.0
  across = fixed.perpendicular_to(ahead, is_reversed)

  // Rounding mustn't stir the pictures of a line that stays snapped.
  if first.ahead == ahead and second.ahead == across { return (first, second) }

  proof perpendicular_is_mutual(fixed.ahead, first.ahead)
  (
    first.swung(fixed.ahead, second.ahead, across, ahead),
    second.swung(fixed.ahead, first.ahead, ahead, across),
  )
}

// The direction in a pane's plane that's perpendicular to an axis there. If that's another of the
// grid's axes, it's exactly that one.
fn Basis.perpendicular_to(self, along: Vec3, is_reversed: Bool) -> Vec3 {
  proved require @is_orthonormal(), is_axis(along), are_perpendicular(along, @ahead)
  claim is_unit(result) and are_perpendicular(result, @ahead) and are_perpendicular(result, along)

  prove is_short(@ahead)
  across = if is_reversed { along.cross(@ahead) } else { @ahead.cross(along) }
  axis = across.dominant_axis()
  proof axis_is_unit(along)
  proof perpendicular_is_mutual(along, @ahead)
  proof cross_is_perpendicular(along, @ahead)
  proof cross_is_perpendicular(@ahead, along)
  proof dominant_axis_is_perpendicular(across, along, across.component(axis))
  if @holds(axis) { signed(axis, across.component(axis)) } else { unit(across) }
}

// Swings a pane about `pivot` to face `ahead`, which takes the direction `from` in its plane to
// `to`.
fn Basis.swung(self, pivot: Vec3, from: Vec3, to: Vec3, ahead: Vec3) -> Basis {
  proved require @is_orthonormal(), is_triad(from, pivot, @ahead), is_triad(to, pivot, ahead)
  claim result.is_orthonormal() and identical(result.ahead, ahead)

  before = Basis { right: from, down: pivot, ahead: @ahead }
  after = Basis { right: to, down: pivot, ahead }
  (right, down) = (after.lift(before.project(@right)), after.lift(before.project(@down)))
  proof swinging_keeps_angles(before, after, @right, @right)
  proof swinging_keeps_angles(before, after, @down, @down)
  proof swinging_keeps_angles(before, after, @down, @right)
  prove is_nearly_unit(right) and is_nearly_unit(down)
  prove down.dot(right).abs() <= 1e-8
  Basis { right, down, ahead }.facing(ahead)
}

// Returns the frame that's square to a grid with these axes, and as near to the world's as can be.
internal fn Frame.untilted(axes: [Vec3; 3]) -> Frame {
  claim result.is_untilted()

  [for_x, for_y, for_z] = nearest_grid_axes(axes)
  x = signed(for_x, axes[for_x].x)
  y = signed(for_y, axes[for_y].y)
  z = signed(for_z, axes[for_z].z)

  // Different axes of the grid are exactly square, whatever their signs.
  prove x.dot(x) == 1.0 and y.dot(y) == 1.0 and z.dot(z) == 1.0
  prove x.dot(y) == 0.0 and y.dot(z) == 0.0 and x.dot(z) == 0.0

  Frame {
    top: Basis { right: x, down: -y, ahead: -z },
    front: Basis { right: x, down: -z, ahead: y },
    side: Basis { right: y, down: -z, ahead: -x },
  }
}

spec fn is_axis(v: Vec3) -> Bool {
  (v.x.abs() == 1.0 and v.y == 0.0 and v.z == 0.0)
    or (v.x == 0.0 and v.y.abs() == 1.0 and v.z == 0.0)
    or (v.x == 0.0 and v.y == 0.0 and v.z.abs() == 1.0)
}

fn signed(axis: Axis, sign: F64) -> Vec3 {
  if sign < 0.0 { -x_y_z[axis] } else { x_y_z[axis] }
}

// Pairs each world axis with a grid axis. They're chosen together, since in a grid that's turned by
// 45 degrees two world axes could each pick the same one.
fn nearest_grid_axes(axes: [Vec3; 3]) -> [Axis; 3] {
  claim result[0] != result[1] and result[1] != result[2] and result[0] != result[2]

  orders: [[Axis; 3]; 6] = [[0, 1, 2], [0, 2, 1], [1, 0, 2], [1, 2, 0], [2, 0, 1], [2, 1, 0]]
  orders.max_by(order => axes[order[0]].x.abs() + axes[order[1]].y.abs() + axes[order[2]].z.abs())
    else never
}
