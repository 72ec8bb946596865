// Places for a crosshair that are against the sides of a volume.

import ./space { Vec3, vector_by }

// Where a coordinate is: against either side of the volume, or at a cell's center between them.
pub type Stop = low | high | inside

pub const stops: List<[Stop; 3]> =
  Stop.all.flat_map(x => { Stop.all.flat_map(y => Stop.all.map(z => [x, y, z])) })

// Which way is out of the volume, along each axis that's against a side.
pub fn way_out(stop: [Stop; 3]) -> Vec3 {
  vector_by(axis => match stop[axis] {
    :low => -1.0
    :high => 1.0
    :inside => 0.0
  })
}
