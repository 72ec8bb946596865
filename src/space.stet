// The vector arithmetic that the other modules share.

import vectors { vec3 }

pub type Vec2 = vectors.Vec2<F64>
pub type Vec3 = vectors.Vec3<F64>
pub type Axis = vectors.Axis

pub const x_y_z: [Vec3; 3] = [vec3(1.0, 0.0, 0.0), vec3(0.0, 1.0, 0.0), vec3(0.0, 0.0, 1.0)]

pub fn vector_by(component: fn(Axis) -> F64) -> Vec3 {
  vec3(component(0), component(1), component(2))
}

// Drops the traces that rounding leaves in a unit vector. Otherwise a plane that was tilted and
// tilted back would lean just enough to jam the crosshair against a side of the volume.
pub fn without_traces(direction: Vec3) -> Vec3 {
  direction.map(part => if part.abs() < 1e-12 { 0.0 } else { part })
}

// Returns the unit vector nearest to `rough` that's perpendicular to the unit vector `fixed`.
// This only takes out small errors, so `rough` has to be nearly that already.
pub fn squared_to(rough: Vec3, fixed: Vec3) -> Vec3 { unit(rough - fixed * rough.dot(fixed)) }

// The same, for two fixed unit vectors that are perpendicular to each other.
pub fn squared_to_both(rough: Vec3, first: Vec3, second: Vec3) -> Vec3 {
  unit(rough - first * rough.dot(first) - second * rough.dot(second))
}

fn unit(rough: Vec3) -> Vec3 {
  length = rough.length()
  if not (length >= 0.5) {
    panic("a direction that should be nearly square has collapsed")
  }

  rough / length
}
