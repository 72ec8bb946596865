// How the tests work the pointer.

import vectors { vec2 }
import ./frame { Pane }
import ./space { Vec2 }
import ./viewer { Button, Viewer }

// Whether points are measured from their pane's top left corner, or from where the crosshair
// starts.
pub type Origin = corner | crosshair

// Presses at the first point of a path, moves to each of the others, and releases at the last.
pub fn drag(
  edit viewer: Viewer,
  pane: Pane,
  path: [Vec2],
  button: Button = :primary,
  origin: Origin = :corner,
) {
  zero = if origin == :crosshair { viewer.crosshair_in(pane) } else { vec2(0.0, 0.0) }
  points = path.map(point => zero + point)
  viewer.handle(pane, :press(points[0], button))
  for point in points[1..] { viewer.handle(pane, :move(point)) }
  viewer.handle(pane, :release(points[points.size - 1], button))
}

// Starts a tilt drag, for a test that sends the rest of its events one at a time.
pub fn grab_tilt_handle(edit viewer: Viewer, pane: Pane, point: Vec2) {
  expect viewer.action_at(pane, point) == :tilt
  viewer.handle(pane, :press(point, :primary))
}

// The point that's this many pixels right and down from the crosshair.
pub fn off_crosshair(viewer: Viewer, pane: Pane, right: F64, down: F64) -> Vec2 {
  viewer.crosshair_in(pane) + vec2(right, down)
}
