// Volumes and comparisons that several modules' tests share.

import ./space { Vec2, Vec3 }
import ./viewer { Viewer }
import ./volume { Volume }

// A cube of side 100 with uneven cells, in panes of 400 pixels, so a pixel is a quarter of a unit.
// The crosshair starts on cell [100, 50, 10], which is at (50, 50, 50).
pub fn block() -> Viewer { Viewer(Volume([200, 100, 20], [0.5, 1.0, 5.0]), 400, 400) }

pub fn is_close(a: Vec3, b: Vec3) -> Bool { (a - b).length() < 1e-5 }

pub fn is_at(point: Vec2, x: F64, y: F64) -> Bool {
  point.x.is_near(x, 1e-4) and point.y.is_near(y, 1e-4)
}
