// What a caller needs in order to fill a pane with samples of the volume.

import ./space { Vec3 }

// `first` is the position at the center of the top left pixel. `right` and `down` lead to the next
// pixel, and `ahead` to the next slice.
pub data Lattice { first: Vec3, right: Vec3, down: Vec3, ahead: Vec3 }

// Returns the position to sample for a pixel. Layer 0 is the plane through the crosshair.
pub fn Lattice.at(self, column: Int, row: Int, layer: Int = 0) -> Vec3 {
  @first + @right * F64(column) + @down * F64(row) + @ahead * F64(layer)
}

pub data Plane {
  width: Int,
  height: Int,

  // The same samples, as positions in the world and as fractional cell indexes.
  world: Lattice,
  cells: Lattice,

  // The unit vector in the world that points into the screen.
  normal: Vec3,

  // The lengths in the world of a pixel's side, and of one step of paging.
  pixel_size: F64,
  step: F64,

  // A thick slice combines the layers from `-side_layers` to `side_layers`, which are a step apart.
  thickness: F64,
  side_layers: Int,
}
