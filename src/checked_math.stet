// The prover can't follow sines, arctangents or powers, so what's assumed of them is checked here.

import vectors { vec2 }
import ./space { Vec2, is_in_square }

pub fn math_is_wrong() -> never {
  panic("a sine, cosine, arctangent or power is out of its range")
}

// Whether these are an angle's cosine and sine.
pub fn is_turn(turn: Vec2) -> Bool { turn.dot(turn).is_near(1.0, 1e-12) }

pub fn turn_by(radians: F64) -> Vec2 {
  proved require radians.is_finite()
  claim is_turn(result) and is_in_square(result, 1.01)

  turn = vec2(radians.cos_full_range(), radians.sin_full_range())
  proof turn_is_short(turn)
  if is_turn(turn) { turn } else { math_is_wrong() }
}

proof fn turn_is_short(turn: Vec2) {
  claim if is_turn(turn) { is_in_square(turn, 1.01) }
}

// The angle of a vector from the x axis.
pub fn angle_of(v: Vec2) -> F64 {
  proved require v.is_finite()
  claim result.abs() < 3.15

  radians = v.y.atan2(v.x)
  if radians.abs() < 3.15 { radians } else { math_is_wrong() }
}

// The result may be zero or infinite.
pub fn power(base: F64, exponent: F64) -> F64 {
  proved require base > 0.0, exponent.is_finite()
  claim result >= 0.0

  factor = base.pow(exponent)
  if factor >= 0.0 { factor } else { math_is_wrong() }
}

test "what's assumed holds of any finite numbers" (x: F64, y: F64) {
  if x.is_finite() and y.is_finite() {
    expect is_turn(turn_by(x))
    expect angle_of(vec2(x, y)).abs() < 3.15
    expect power(each(1.01, 1.2), x) >= 0.0
  }
}
