// Why squaring up a direction hardly moves it.

part of space

proof fn leans_are_removed(rough: Vec3, first: Vec3, second: Vec3) {
  require is_short(rough), is_short(first), is_short(second)
  require is_unit(first), is_unit(second), second.dot(first).abs() <= 1e-13

  spec square = rough - first * rough.dot(first) - second * rough.dot(second)
  claim square.dot(first).abs() <= 4.5e-13
  claim square.dot(second).abs() <= 4.5e-13
  claim if rough.dot(first).abs() <= 0.01 and rough.dot(second).abs() <= 0.01 {
    are_near(square, rough, 0.021)
  }

  claim if rough.dot(first).abs() <= 1e-6 and rough.dot(second).abs() <= 1e-6 {
    are_near(square, rough, 3e-6)
  }
}

proof fn length_is_kept(moved: Vec3, start: Vec3) {
  require is_nearly_unit(start), is_short(start), are_near(moved, start, 0.021)
  claim (moved.dot(moved) - 1.0).abs() <= 0.2
  claim if are_near(moved, start, 3e-6) { (moved.dot(moved) - 1.0).abs() <= 1e-4 }
}

// A direction that has hardly moved has nearly the same angle to any other.
pub proof fn angle_is_kept(moved: Vec3, start: Vec3, slack: F64, other: Vec3) {
  require is_nearly_unit(moved), is_nearly_unit(start), is_nearly_unit(other)
  require 0.0 <= slack <= 0.01, are_near(moved, start, slack)
  claim other.dot(moved).abs() <= other.dot(start).abs() + 3.1 * slack + 1e-12

  prove is_short(moved) and is_short(start) and is_short(other)
  prove other.dot(moved - start).abs() <= 3.05 * slack + 1e-14
  prove (other.dot(moved) - other.dot(start) - other.dot(moved - start)).abs() <= 1e-13
}

proof fn moves_add_up(end: Vec3, middle: Vec3, start: Vec3) {
  require is_short(end),
    is_short(start),
    middle.x.abs() <= 2.0,
    middle.y.abs() <= 2.0,
    middle.z.abs() <= 2.0
  claim if are_near(end, middle, 1.5e-4) and are_near(middle, start, 0.0022) {
    are_near(end, start, 0.0025)
  }

  claim if are_near(end, middle, 1.5e-4) and are_near(middle, start, 3e-6) {
    are_near(end, start, 2e-4)
  }

  claim if are_near(end, middle, 3e-8) and are_near(middle, start, 2e-8) {
    are_near(end, start, 1e-7)
  }
}

// Nearly the same multiples of two directions add up to nearly the same move.
pub proof fn lifts_are_near(right: Vec3, down: Vec3, a: Vec2, b: Vec2, slack: F64) {
  require is_short(right), is_short(down), is_in_square(b, 9.0)
  require 0.0 <= slack <= 1e-9, is_in_square(a - b, slack)
  claim are_near(right * a.x + down * a.y, right * b.x + down * b.y, 2.03 * slack + 3e-14)
}

pub proof fn gaps_add_up(a: Vec3, b: Vec3, c: Vec3, first: F64, second: F64) {
  require is_in_cube(c, 2.0), 0.0 <= first <= 1e-9, 0.0 <= second <= 1e-9
  require are_near(a, b, first), are_near(b, c, second)
  claim are_near(a, c, first + second + 1e-14)
}
