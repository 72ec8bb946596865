// How the tests compare a position, or a point in a pane, with the one that they expect.

import vectors { vec2 }
import ./space { Vec2, Vec3 }

// Whether each coordinate is off by less than `slack`.
pub fn is_near<T: Coordinates>(actual: T, expected: T, slack: F64) -> Bool {
  (actual.in_space() - expected.in_space()).max_abs_component() < slack
}

// Whether two positions are the same, but for the millionth of a cell that's kept from a face.
pub fn is_close(a: Vec3, b: Vec3) -> Bool { (a - b).length() < 1e-5 }

// This lets `is_near` take both points and positions.
pub trait Coordinates { in_space(self) -> Vec3 }

pub vectors.Vec2<T: Float> is Coordinates {
  fn in_space(self) -> Vec3 { Vec3.of(@to_f64(), 0.0) }
}

pub vectors.Vec3<T: Float> is Coordinates {
  fn in_space(self) -> Vec3 { @to_f64() }
}

expect not is_near(vec2(F64.nan(), 0.0), vec2(0.0, 0.0), 1.0)
expect not is_near(vec2(0.0, F64.nan()), vec2(0.0, 0.0), 1.0)
