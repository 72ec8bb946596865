// Snaps a line whose tilt handle is being dragged to where its slice is square to the grid.

part of viewer

type SnapAngle = F64 where 0.0 <= it <= 0.5

// How near a dragged line has to come to square in order to snap there, in radians on screen.
pub fn Viewer.snap_angle(self) -> F64 {
  claim never panics

  @snap
}

// Sets that angle, from 0, which never snaps, to 0.5. It moves nothing and ends no drag, and counts
// from the pointer's next move.
pub fn Viewer.set_snap_angle(edit self, radians: F64) fails BadInput {
  claim never panics
  claim fails == not (0.0 <= radians <= 0.5)
  claim if succeeds { @snap_angle() == radians } else { identical(self, old self) }
  claim identical(self, Viewer { ..old self, snap: @snap })

  @snap = SnapAngle.of(radians) else fail :bad_amount
}

// If a move from `start` has snapped a line, whether snapping is on and its slice exactly square.
// A move that's ignored, or that pauses the drag, has to leave the planes as they were.
spec fn Viewer.has_snapped_rightly(self, start: Viewer) -> Bool {
  drag = @drag else return false
  if drag.is_paused() or identical(self, start) { return identical(@frame, start.frame) }

  :tilt(tilt) = drag.gesture else return true
  tilt.held is none or (@snap > 0.0 and @frame.basis(tilt.other).is_untilted())
}

// A slice's normal would lie along `axis`, the way that `sign` says, if its line weren't `miss`
// radians too far clockwise on screen.
data Snap { axis: Axis, sign: F64, miss: F64 }

// Where the line snaps, once it has turned by this angle on screen. Two places are a right angle
// apart there at any exaggeration, so only the nearer can be within 0.5 radians.
fn GuideLine.snap_after(self, on_screen: F64, snap_angle: SnapAngle) -> Snap? {
  proved require on_screen.is_finite()
  claim if result is some(snap) {
    snap_angle > 0.0 and snap.miss.abs() <= snap_angle and @basis().holds(snap.axis)
  }

  if snap_angle == 0.0 { return none }

  lens = @lens()
  prove is_short(@normal())
  across = lens.slope(@normal()).rotate(turn_by(on_screen))
  prove is_in_square(across, 130.0)
  for axis in 0..3 {
    // The slice turns about the pane's normal, so it can't face an axis that leans toward that.
    if not @basis().holds(axis) { continue }

    square = lens.slope(x_y_z[axis])
    prove is_in_square(square, 61.0)
    sign = if square.dot(across) < 0.0 { -1.0 } else { 1.0 }
    miss = angle_between(square * sign, across)
    if miss.abs() <= snap_angle { return Snap { axis, sign, miss } }
  }

  none
}
