// Snaps a line whose tilt handle is being dragged to where its slice is square to the grid.

part of viewer

type SnapAngle = F64 where 0.0 <= it <= 0.5

// How near a dragged line has to come to square in order to snap there, in radians on screen.
pub fn Viewer.snap_angle(self) -> F64 {
  claim never panics

  @snap
}

// Sets that angle, from 0, which never snaps, to 0.5. It moves nothing and ends no drag, and counts
// from the pointer's next move.
pub fn Viewer.set_snap_angle(edit self, radians: F64) fails BadInput {
  claim never panics
  claim fails == not (0.0 <= radians <= 0.5)
  claim if succeeds { @snap_angle() == radians } else { identical(self, old self) }
  claim identical(self, Viewer { ..old self, snap: @snap })

  @snap = SnapAngle.of(radians) else fail :bad_amount
}
