// Snaps a line whose tilt handle is being dragged to where its slice is square to the grid.

part of viewer

type SnapAngle = F64 where 0.0 <= it <= 0.5

// How near a dragged line has to come to square in order to snap there, in radians on screen.
pub fn Viewer.snap_angle(self) -> F64 {
  claim never panics

  @snap
}

// Sets that angle, from 0, which never snaps, to 0.5. It moves nothing and ends no drag, and counts
// from the pointer's next move.
pub fn Viewer.set_snap_angle(edit self, radians: F64) fails BadInput {
  claim never panics
  claim fails == not (0.0 <= radians <= 0.5)
  claim if succeeds { @snap_angle() == radians } else { identical(self, old self) }
  claim identical(self, Viewer { ..old self, snap: @snap })

  @snap = SnapAngle.of(radians) else fail :bad_amount
}

// If a move from `start` has snapped a line, whether snapping is on and its slice exactly square.
// A move that's ignored, or that pauses the drag, has to leave the planes as they were.
spec fn Viewer.has_snapped_rightly(self, start: Viewer) -> Bool {
  drag = @drag else return false
  if drag.is_paused or identical(self, start) { return identical(@frame, start.frame) }

  :tilt(other, some(_)) = drag.gesture else return true
  @snap > 0.0 and @frame.basis(other).is_untilted()
}

// Turns the line of `other` as far as the pointer has turned on screen, from where it would be
// without snapping. `held` is the turn that a snap has been holding back, and the new frame comes
// with the one that's held back now. They're none while the line is free.
fn Viewer.turned_line(
  self,
  pane: Pane,
  other: Pane,
  held: Vec2?,
  on_screen: F64,
) -> (Frame, Vec2?) {
  proved require other != pane, on_screen.abs() < 3.15
  proved require if held is some(turn) { is_turn(turn) }
  claim identical(result.0.basis(pane), @frame.basis(pane))
  claim if result.1 is some(turn) {
    is_turn(turn) and @snap > 0.0 and result.0.basis(other).is_untilted()
  }

  var wanted = on_screen
  if held is some(turn) { wanted += @screen_turn(pane, other, turn) }

  if @snap_after(pane, other, wanted) is some(snap) {
    frame = @frame.squared(pane, other, snap.axis, snap.sign)
    return (frame, @with_frame(frame).true_turn(pane, other, snap.miss))
  }

  // A line that's back where it was doesn't even add rounding.
  if wanted == 0.0 { return (@frame, none) }
  (@frame.tilted(pane, @true_turn(pane, other, wanted)), none)
}

// A slice's normal would lie along `axis`, the way that `sign` says, if its line weren't `miss`
// radians too far clockwise on screen.
data Snap { axis: Axis, sign: F64, miss: F64 }

// Where the line of `other` snaps, once it has turned by this angle on a pane's screen. Two places
// are a right angle apart there at any exaggeration, so only the nearer can be within 0.5 radians.
fn Viewer.snap_after(self, pane: Pane, other: Pane, on_screen: F64) -> Snap? {
  proved require on_screen.is_finite()
  claim if result is some(snap) {
    @snap > 0.0 and snap.miss.abs() <= @snap and @frame.basis(pane).holds(snap.axis)
  }

  if @snap == 0.0 { return none }

  lens = @lens(pane)
  prove is_short(@frame.basis(other).ahead)
  across = lens.slope(@frame.basis(other).ahead).rotate(turn_by(on_screen))
  prove is_in_square(across, 130.0)
  for axis in 0..3 {
    // The slice turns about this pane's normal, so it can't face an axis that leans toward that.
    if not @frame.basis(pane).holds(axis) { continue }

    square = lens.slope(x_y_z[axis])
    prove is_in_square(square, 61.0)
    sign = if square.dot(across) < 0.0 { -1.0 } else { 1.0 }
    miss = angle_between(square * sign, across)
    if miss.abs() <= @snap { return Snap { axis, sign, miss } }
  }

  none
}

// How far a tilt turns the line of `other` on a pane's screen. It's the inverse of `true_turn`.
fn Viewer.screen_turn(self, pane: Pane, other: Pane, turn: Vec2) -> F64 {
  proved require is_turn(turn)
  claim result.abs() < 3.15

  (lens, basis, normal) = (@lens(pane), @frame.basis(pane), @frame.basis(other).ahead)
  prove is_short(basis.right) and is_short(basis.down) and is_short(normal)
  turned = basis.lift(basis.project(normal).rotate(turn))
  prove is_in_cube(turned, 20.0)
  angle_between(lens.slope(normal), lens.slope(turned))
}
