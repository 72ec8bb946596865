// The volumes and viewers that several modules' tests start from.

import ./frame { Pane }
import ./guides { Guide }
import ./viewer { Viewer }
import ./volume { Volume }

// A cube of side 100 with uneven cells, in panes of 400 pixels, so a pixel is a quarter of a unit.
// The crosshair starts on cell [100, 50, 10], which is at (50, 50, 50).
pub fn block() -> Viewer { Viewer(Volume([200, 100, 20], [0.5, 1.0, 5.0]), 400, 400) }

// A volume for tests of a crosshair by itself.
pub fn small_grid() -> Volume { Volume([10, 10, 10], [1.0, 1.0, 1.0]) }

// It's 10 km wide and 40 m thick, and its crosshair starts at (5000, 3750, 20).
pub fn reservoir(exaggeration: F64 = 100.0) -> Viewer {
  var viewer = Viewer(Volume([200, 150, 40], [50.0, 50.0, 1.0]), 800, 400)
  viewer.exaggerate(exaggeration)
  viewer
}

// Its cells are even, and its crosshair starts at (50, 50, 50).
pub fn cube() -> Viewer { Viewer(Volume([100, 100, 100], [1.0, 1.0, 1.0]), 400, 400) }

// A cube whose lines snap within 2 degrees.
pub fn snapping_cube() -> Viewer {
  var viewer = cube()
  viewer.set_snap_angle((2.0).to_radians())
  viewer
}

// Tilts the guides in the top, front and side panes, in that order, by these angles in degrees.
pub fn tilted(
  take viewer: Viewer,
  top: F64? = none,
  front: F64? = none,
  side: F64? = none,
) -> Viewer {
  for index, angle in [top, front, side] {
    if angle is some(degrees) { viewer.tilt(Pane.all[index], degrees.to_radians()) }
  }

  viewer
}

// The angle in degrees whose sine is 0.6 and whose cosine is 0.8.
pub const three_four_five = (0.75).atan().to_degrees()

// A cube at an exaggeration of 3, whose top plane dips at a slant to its pane's sides.
pub fn dipping_cube() -> Viewer {
  var viewer = cube()
  viewer.exaggerate(3.0)
  tilted(viewer, top: three_four_five, front: (4.0 / 3.0).atan().to_degrees())
}

// How many degrees a guide's line is clockwise from level on screen, from -90 to 90.
pub fn slope_of(guide: Guide) -> F64 {
  along = guide.tilt_handles[1] - guide.tilt_handles[0]
  (along.y / along.x).atan().to_degrees()
}
