// The volumes that random sessions are played on, and their geometry as a caller would work it out.

import triplane { Cell, Plane, Vec3, Viewer, Volume }
import vectors { vec3 }
import /src/ranges { Degrees, ShortSide, Tenths }

pub data Scan {
  size: [ShortSide; 3],
  spacing: [Tenths; 3],
  yaw: Degrees,
  dip: Degrees,
  is_mirrored: Bool,
}

pub const origin = vec3(1000.0, -70.0, 3.0)

pub fn Scan.axes(self) -> [Vec3; 3] {
  (a, b) = (F64(@yaw).to_radians(), F64(@dip).to_radians())
  i = vec3(a.cos(), a.sin(), 0.0)
  j = vec3(-a.sin() * b.cos(), a.cos() * b.cos(), b.sin())
  [i, j, if @is_mirrored { j.cross(i) } else { i.cross(j) }]
}

pub fn Scan.gap(self, axis: Int) -> F64 { F64(@spacing[axis]) / 10.0 }

pub fn Scan.viewer(self) -> Viewer {
  size = [Int(@size[0]), Int(@size[1]), Int(@size[2])]
  Viewer(Volume(size, [@gap(0), @gap(1), @gap(2)], origin, @axes()), 320, 240)
}

// A world position as fractional cell indexes, worked out without the package.
pub fn Scan.indexes(self, position: Vec3) -> Vec3 {
  parts = [0, 1, 2].map(axis => (position - origin).dot(@axes()[axis]) / @gap(axis))
  vec3(parts[0], parts[1], parts[2])
}

pub fn Scan.holds(self, position: Vec3) -> Bool {
  [0, 1, 2].all(axis => -0.5 < @indexes(position).component(axis) < F64(@size[axis]) - 0.5)
}

// The eight corners of the volume, in the world.
pub fn Scan.corners(self) -> List<Vec3> {
  var corners: List<Vec3> = [origin]
  for axis in 0..3 {
    cell = @axes()[axis] * @gap(axis)
    corners = corners.flat_map(at => [at - cell * 0.5, at + cell * (F64(@size[axis]) - 0.5)])
  }

  corners
}

// A move in the world, as it would be if the whole volume were stretched as a viewer draws it.
pub fn Scan.stretched(self, viewer: Viewer, move: Vec3) -> Vec3 {
  move + @vertical() * (move.dot(@vertical()) * (viewer.exaggeration() - 1.0))
}

pub fn Scan.vertical(self) -> Vec3 { @viewer().plane(:top).normal }

pub fn center_of(cell: Cell) -> Vec3 { vec3(F64(cell[0]), F64(cell[1]), F64(cell[2])) }

pub fn extreme_volumes() -> List<Volume> {
  [
    Volume([1, 1, 1], [1e-30, 1e-30, 1e-30]),
    Volume([1, 1, 1], [1.0, 1e9, 1.0], vec3(1e13, 0.0, 0.0)),
    Volume([1_000_000_000, 1_000_000_000, 1_000_000_000], [1e30, 1e30, 1e30]),
    Volume([1_000_000_000, 1, 7], [1.0, 1e9, 3.0]),
    Volume([1, 1, 1], [1e30, 1e30, 1e30], vec3(0.0, -1e30 * 1e13, 0.0)),
  ]
}

// How far a position is from a plane, on either side.
pub fn height_above(plane: Plane, position: Vec3) -> F64 {
  (position - plane.world.first).dot(plane.normal).abs()
}
