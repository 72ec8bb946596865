// The vector arithmetic that the other modules share.

import vectors { vec3 }

pub type Vec2 = vectors.Vec2<F64>
pub type Vec3 = vectors.Vec3<F64>
pub type Axis = vectors.Axis

pub const x_y_z: [Vec3; 3] = [vec3(1.0, 0.0, 0.0), vec3(0.0, 1.0, 0.0), vec3(0.0, 0.0, 1.0)]

pub fn vector_by(component: fn(Axis) -> F64) -> Vec3 {
  vec3(component(0), component(1), component(2))
}

// Drops the traces that rounding leaves in a unit vector. Otherwise a plane that was tilted and
// tilted back would lean just enough to jam the crosshair against a side of the volume.
pub fn without_traces(direction: Vec3) -> Vec3 {
  direction.map(part => if part.abs() < 1e-12 { 0.0 } else { part })
}

// Returns the unit vector nearest to `rough` that's perpendicular to the unit vector `fixed`.
// This only takes out small errors, so `rough` has to be nearly that already.
pub fn squared_to(rough: Vec3, fixed: Vec3) -> Vec3 {
  require is_short(rough)
  claim is_unit(result)
  claim if is_unit(fixed) { result.dot(fixed).abs() <= 1e-13 }

  square = rough - fixed * rough.dot(fixed)
  prove if is_unit(fixed) { is_short(fixed) }
  prove if is_unit(fixed) { square.dot(fixed).abs() <= 4e-14 }
  unit(square)
}

// The same, for two fixed unit vectors that are perpendicular to each other.
pub fn squared_to_both(rough: Vec3, first: Vec3, second: Vec3) -> Vec3 {
  require is_short(rough)
  spec are_fit = is_unit(first) and is_unit(second) and second.dot(first).abs() <= 1e-13
  claim is_unit(result)
  claim if are_fit { are_square(result, first) and are_square(result, second) }

  square = rough - first * rough.dot(first) - second * rough.dot(second)
  prove if are_fit { is_short(first) and is_short(second) }
  prove if are_fit { square.dot(first).abs() <= 4.5e-13 }
  prove if are_fit { square.dot(second).abs() <= 4.5e-13 }
  unit(square)
}

fn unit(rough: Vec3) -> Vec3 {
  claim is_unit(result)
  claim every other: Vec3 {
    if is_short(other) and rough.dot(other).abs() <= 4e-14 { result.dot(other).abs() <= 1e-13 }
  }

  claim every other: Vec3 {
    if is_short(other) and rough.dot(other).abs() <= 4.5e-13 { are_square(result, other) }
  }

  length = rough.length()
  if not (is_short(rough) and length >= 0.5) {
    panic("a direction that should be nearly square isn't")
  }

  rough / length
}

pub fn is_short(v: Vec3) -> Bool {
  v.x.abs() <= 1.01 and v.y.abs() <= 1.01 and v.z.abs() <= 1.01
}

pub spec fn is_unit(v: Vec3) -> Bool { (v.dot(v) - 1.0).abs() <= 1e-14 }

pub spec fn are_square(a: Vec3, b: Vec3) -> Bool { a.dot(b).abs() <= 1e-12 }

// Whether three directions are unit vectors at right angles to each other.
pub spec fn is_triad(a: Vec3, b: Vec3, c: Vec3) -> Bool {
  is_unit(a)
    and is_unit(b)
    and is_unit(c)
    and are_square(b, a)
    and are_square(c, a)
    and are_square(c, b)
}
