// The viewers that several modules' tests start from.

import ./guides { Guide }
import ./viewer { Viewer }
import ./volume { Volume }

// A cube of side 100 with uneven cells, in panes of 400 pixels, so a pixel is a quarter of a unit.
// The crosshair starts on cell [100, 50, 10], which is at (50, 50, 50).
pub fn block() -> Viewer { Viewer(Volume([200, 100, 20], [0.5, 1.0, 5.0]), 400, 400) }

// It's 10 km wide and 40 m thick, and its crosshair starts at (5000, 3750, 20).
pub fn reservoir(exaggeration: F64 = 100.0) -> Viewer {
  var viewer = Viewer(Volume([200, 150, 40], [50.0, 50.0, 1.0]), 800, 400)
  viewer.exaggerate(exaggeration)
  viewer
}

// Its cells are even, and its crosshair starts at (50, 50, 50).
pub fn cube() -> Viewer { Viewer(Volume([100, 100, 100], [1.0, 1.0, 1.0]), 400, 400) }

// A cube whose lines snap within 2 degrees.
pub fn snapping_cube() -> Viewer {
  var viewer = cube()
  viewer.set_snap_angle((2.0).to_radians())
  viewer
}

// A cube at an exaggeration of 3, whose top plane dips at a slant to its pane's sides.
pub fn dipping_cube() -> Viewer {
  var viewer = Viewer(Volume([100, 100, 100], [1.0, 1.0, 1.0]), 400, 400)
  viewer.exaggerate(3.0)
  viewer.tilt(:top, (3.0 / 4.0).atan())
  viewer.tilt(:front, (4.0 / 3.0).atan())
  viewer
}

// How many degrees a guide's line is clockwise from level on screen, from -90 to 90.
pub fn slope_of(guide: Guide) -> F64 {
  along = guide.tilt_handles[1] - guide.tilt_handles[0]
  (along.y / along.x).atan().to_degrees()
}
