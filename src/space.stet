// The vector arithmetic that the other modules share.

part proofs/squaring

import vectors { vec3 }

pub type Vec2 = vectors.Vec2<F64>
pub type Vec3 = vectors.Vec3<F64>
pub type Axis = vectors.Axis

pub const x_y_z: [Vec3; 3] = [vec3(1.0, 0.0, 0.0), vec3(0.0, 1.0, 0.0), vec3(0.0, 0.0, 1.0)]

pub fn vector_by(component: fn(Axis) -> F64) -> Vec3 {
  vec3(component(0), component(1), component(2))
}

// Drops the traces that rounding leaves in a unit vector. Otherwise a plane that was tilted and
// tilted back would lean just enough to jam the crosshair against a side of the volume.
pub fn without_traces(direction: Vec3) -> Vec3 {
  direction.map(part => if part.abs() < 1e-12 { 0.0 } else { part })
}

// Returns the unit vector nearest to `rough` that's perpendicular to the unit vector `fixed`.
// This only takes out small errors, so `rough` has to be nearly that already.
pub fn squared_to(rough: Vec3, fixed: Vec3) -> Vec3 {
  proved require is_nearly_unit(rough), is_unit(fixed), rough.dot(fixed).abs() <= 0.0021
  claim is_unit(result) and result.dot(fixed).abs() <= 1e-13
  claim are_near(result, rough, 0.0025)
  claim if rough.dot(fixed).abs() <= 1e-8 { are_near(result, rough, 1e-7) }

  square = rough - fixed * rough.dot(fixed)
  prove is_short(rough) and is_short(fixed)
  prove square.dot(fixed).abs() <= 4e-14
  prove (square.dot(square) - 1.0).abs() <= 1e-4
  prove are_near(square, rough, 0.0022)
  prove if rough.dot(fixed).abs() <= 1e-8 { (square.dot(square) - 1.0).abs() <= 2e-8 }
  prove if rough.dot(fixed).abs() <= 1e-8 { are_near(square, rough, 2e-8) }
  proof moves_add_up(unit(square), square, rough)
  unit(square)
}

// The same, for two fixed unit vectors that are perpendicular to each other.
pub fn squared_to_both(rough: Vec3, first: Vec3, second: Vec3) -> Vec3 {
  spec is_tight = rough.dot(first).abs() <= 1e-6 and rough.dot(second).abs() <= 1e-6
  proved require is_nearly_unit(rough)
  proved require rough.dot(first).abs() <= 0.01, rough.dot(second).abs() <= 0.01
  proved require is_unit(first), is_unit(second), second.dot(first).abs() <= 1e-13
  claim is_unit(result) and are_perpendicular(result, first) and are_perpendicular(result, second)
  claim if is_tight { are_near(result, rough, 2e-4) }

  square = rough - first * rough.dot(first) - second * rough.dot(second)
  prove is_short(rough) and is_short(first) and is_short(second)
  proof leans_are_removed(rough, first, second)
  proof length_is_kept(square, rough)
  proof moves_add_up(unit(square), square, rough)
  unit(square)
}

pub fn unit(rough: Vec3) -> Vec3 {
  proved require (rough.dot(rough) - 1.0).abs() <= 0.2
  claim is_unit(result) and is_short(result)
  claim if (rough.dot(rough) - 1.0).abs() <= 1e-4 { are_near(result, rough, 1.5e-4) }
  claim if (rough.dot(rough) - 1.0).abs() <= 2e-8 { are_near(result, rough, 3e-8) }
  claim every other: Vec3 {
    if is_short(other) and rough.dot(other).abs() <= 4e-14 { result.dot(other).abs() <= 1e-13 }
  }

  claim every other: Vec3 {
    if is_short(other) and rough.dot(other).abs() <= 4.5e-13 { are_perpendicular(result, other) }
  }

  length = rough.length()
  prove rough.x.abs() <= 1.1 and rough.y.abs() <= 1.1 and rough.z.abs() <= 1.1
  prove 0.8 <= length <= 1.1
  prove if (rough.dot(rough) - 1.0).abs() <= 1e-4 { (length - 1.0).abs() <= 1e-4 }
  prove if (rough.dot(rough) - 1.0).abs() <= 2e-8 { (length - 1.0).abs() <= 2e-8 }
  rough / length
}

pub spec fn is_short(v: Vec3) -> Bool {
  v.x.abs() <= 1.01 and v.y.abs() <= 1.01 and v.z.abs() <= 1.01
}

pub spec fn is_in_square(v: Vec2, limit: F64) -> Bool { v.x.abs() <= limit and v.y.abs() <= limit }

pub spec fn is_in_cube(v: Vec3, limit: F64) -> Bool {
  v.x.abs() <= limit and v.y.abs() <= limit and v.z.abs() <= limit
}

// Whether two vectors differ by at most `slack` in each coordinate.
pub spec fn are_near(a: Vec3, b: Vec3, slack: F64) -> Bool {
  (a.x - b.x).abs() <= slack and (a.y - b.y).abs() <= slack and (a.z - b.z).abs() <= slack
}

pub spec fn is_nearly_unit(v: Vec3) -> Bool { (v.dot(v) - 1.0).abs() <= 1e-8 }

pub spec fn is_unit(v: Vec3) -> Bool { (v.dot(v) - 1.0).abs() <= 1e-14 }

pub spec fn are_perpendicular(a: Vec3, b: Vec3) -> Bool { a.dot(b).abs() <= 1e-12 }

// Whether a vector is exactly one unit along an axis, up it or down it.
pub spec fn points_along(v: Vec3, axis: Axis, is_rising: Bool) -> Bool {
  v.component(axis) == (if is_rising { 1.0 } else { -1.0 })
    and (axis == 0 or v.x == 0.0)
    and (axis == 1 or v.y == 0.0)
    and (axis == 2 or v.z == 0.0)
}

// Whether three directions are unit vectors at right angles to each other.
pub spec fn is_triad(a: Vec3, b: Vec3, c: Vec3) -> Bool {
  is_unit(a)
    and is_unit(b)
    and is_unit(c)
    and are_perpendicular(b, a)
    and are_perpendicular(c, a)
    and are_perpendicular(c, b)
}
