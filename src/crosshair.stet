// The point where the three planes meet, and the ways in which it moves without leaving the volume.
// Positions and directions here are in cell space. step.stet has how paging moves it.

part step, proofs/step_length

import vectors { vec2, vec3 }
import ./space {
  Axis, Vec2, Vec3, is_in_cube, is_in_square, is_short, is_unit, points_along, vector_by, x_y_z,
}
import ./span { Span, whole_line }
import ./volume { Cell, CellCount, Volume }

// The crosshair keeps a millionth of a cell away from its cell's faces. A plane that lay on a face
// could be sampled from either side of it, or from outside the volume.
const max_offset = 0.499999

// Paging can leave an offset that's nearer a face than `max_offset`, so that small steps add up.
// Only paging sees that, and all else starts from `as_shown`.
type Offset = F64 where -0.5 <= it <= 0.5

// The cell is kept apart from the position inside it, so that a step of one cell is exact.
pub data Coordinate { cell: Int, offset: Offset }
pub data Crosshair { along: [Coordinate; 3] }

pub fn Crosshair.on(cell: Cell) -> Crosshair {
  Crosshair { along: [centered(cell[0]), centered(cell[1]), centered(cell[2])] }
}

fn centered(cell: Int) -> Coordinate { Coordinate { cell, offset: 0.0 } }

pub fn Crosshair.cell(self) -> Cell { [@along[0].cell, @along[1].cell, @along[2].cell] }

pub fn Crosshair.position(self) -> Vec3 {
  vector_by(axis => F64(@along[axis].cell) + @along[axis].as_shown().offset)
}

fn Crosshair.as_shown(self) -> Crosshair {
  Crosshair { along: [@along[0].as_shown(), @along[1].as_shown(), @along[2].as_shown()] }
}

fn Coordinate.as_shown(self) -> Coordinate {
  Coordinate { cell: @cell, offset: @offset.clamp(-max_offset, max_offset) }
}

// Moves to the nearest point of a cell.
pub fn Crosshair.kept_in(self, cell: Cell) -> Crosshair {
  claim result.cell() == cell

  Crosshair {
    along: [@along[0].kept_in(cell[0]), @along[1].kept_in(cell[1]), @along[2].kept_in(cell[2])],
  }
}

fn Coordinate.kept_in(self, cell: Int) -> Coordinate {
  if cell == @cell { return self }
  Coordinate { cell, offset: if cell < @cell { max_offset } else { -max_offset } }
}

pub fn Crosshair.in_world(self, volume: Volume) -> Vec3 {
  proved require volume.has(@cell())

  volume.cells_to_world(@clear_of_rounding(volume).position())
}

// Far from the world's origin, an F64 is coarser than a millionth of a cell. This moves just far
// enough from the cell's faces that rounding to a position in the world can't cross one.
pub fn Crosshair.clear_of_rounding(self, volume: Volume) -> Crosshair {
  proved require volume.has(@cell())
  claim result.cell() == @cell()
  claim if volume.is_near_zero(@position()) { identical(result.position(), @position()) }

  Crosshair {
    along: [
      @along[0].clear_of_faces(volume.world_rounding(@position(), 0)),
      @along[1].clear_of_faces(volume.world_rounding(@position(), 1)),
      @along[2].clear_of_faces(volume.world_rounding(@position(), 2)),
    ],
  }
}

fn Coordinate.clear_of_faces(self, margin: F64) -> Coordinate {
  proved require margin >= 0.0
  claim result.cell == @cell
  claim if margin <= 5e-7 { identical(result.as_shown(), @as_shown()) }

  limit = max(0.5 - margin, 0.0)
  Coordinate { cell: @cell, offset: @offset.clamp(-limit, limit) }
}

// Moves by `shift`, as far as the volume allows along each axis.
pub fn Crosshair.shifted(self, volume: Volume, shift: Vec3) -> Crosshair {
  proved require volume.has(@cell()), shift == shift
  claim volume.has(result.cell())

  @as_shown().shifted_exactly(volume, shift).as_shown()
}

// The same, but it may start and end right next to a face between two cells.
fn Crosshair.shifted_exactly(self, volume: Volume, shift: Vec3) -> Crosshair {
  proved require volume.has(@cell()), shift == shift
  claim volume.has(result.cell())

  Crosshair {
    along: [
      @along[0].shifted(volume.size[0], shift.x),
      @along[1].shifted(volume.size[1], shift.y),
      @along[2].shifted(volume.size[2], shift.z),
    ],
  }
}

fn Coordinate.shifted(self, count: CellCount, shift: F64) -> Coordinate {
  proved require 0 <= @cell < count, shift == shift
  claim 0 <= result.cell < count
  claim if shift == 0.0 { identical(result, self) }

  if shift == 0.0 { return self }
  offset = @offset + shift
  whole = offset.round_half_ceiling()
  cell = F64(@cell) + whole
  if cell < 0.0 { return Coordinate { cell: 0, offset: -max_offset } }
  if cell >= F64(count) { return Coordinate { cell: count - 1, offset: max_offset } }

  low = if cell == 0.0 { -max_offset } else { -0.5 }
  high = if cell == F64(count - 1) { max_offset } else { 0.5 }
  Coordinate {
    cell: cell.to_int(0, count - 1) else never,
    offset: (offset - whole).clamp(low, high),
  }
}

// Moves by `distance` times `direction`, or stops where that line meets a side of the volume.
pub fn Crosshair.slid(self, volume: Volume, direction: Vec3, distance: F64) -> Crosshair {
  proved require volume.has(@cell())
  proved require direction.is_finite(), distance.is_finite()

  @shifted(volume, direction * @as_shown().room_toward(volume, direction).nearest(distance))
}

// Moves within the plane of `right` and `down` by that many of each, or to the nearest point of the
// plane that's inside the volume. Limiting each axis alone would push it off a slanted plane.
// `unstretched` is what `right` and `down` would be without exaggeration.
pub fn Crosshair.dragged(
  self,
  volume: Volume,
  right: Vec3,
  down: Vec3,
  wanted: Vec2,
  unstretched: (Vec3, Vec3),
) -> Crosshair {
  proved require volume.has(@cell())
  proved require is_in_cube(right, 1e14), is_in_cube(down, 1e14), is_in_square(wanted, 6.1e29)

  (full_right, full_down) = unstretched
  bands = [0, 1, 2].map(axis => Band {
    slope: vec2(right.component(axis), down.component(axis)),
    full_slope: vec2(full_right.component(axis), full_down.component(axis)).length(),
    limits: @as_shown().room_along(volume, axis, max_offset),
  })

  nearest = nearest_within(bands, wanted)
  @shifted(volume, right * nearest.x + down * nearest.y)
}

// The shifts along an axis that end within `margin` of its outermost cells' centers. There's always
// room to stay put, even if whole steps have carried an offset there that's beyond the margin.
fn Crosshair.room_along(self, volume: Volume, axis: Axis, margin: F64) -> Span {
  proved require volume.has(@cell())
  claim if max_offset <= margin <= touching_offset { result.has(0.0) }

  Coordinate { cell, offset } = @along[axis]
  Span {
    low: min(F64(-cell) - (margin + offset), 0.0),
    high: max(F64(volume.size[axis] - 1 - cell) + (margin - offset), 0.0),
  }
}

// The multiples of `direction` that the crosshair can move by before it meets a side.
fn Crosshair.room_toward(self, volume: Volume, direction: Vec3) -> Span {
  proved require volume.has(@cell())
  claim if direction.is_finite() { result.has(0.0) }

  var room = whole_line
  for axis in 0..3 {
    room = room.clipped(0.0, direction.component(axis), @room_along(volume, axis, max_offset))
  }

  room
}

// The points of a plane that lie between two opposite sides of the volume. Stretching the picture
// shrinks a slope but not its rounding, which goes by `full_slope`, the length that it had before.
data Band { slope: Vec2, full_slope: F64, limits: Span }

// Returns the point nearest to `wanted` that's in every band. The origin has to be in all of them.
fn nearest_within(bands: [Band], wanted: Vec2) -> Vec2 {
  proved require is_in_square(wanted, 6.1e29)
  claim is_in_square(result, 1e31)

  if bands.all(band => band.limits.has(band.slope.dot(wanted))) { return wanted }

  var best = vec2(0.0, 0.0)
  for index, band in bands {
    invariant (best - wanted).length() <= 8.7e29

    for limit in [band.limits.low, band.limits.high] {
      invariant (best - wanted).length() <= 8.7e29

      point = nearest_on_edge(bands, index, limit, wanted) else continue
      if (point - wanted).length() < (best - wanted).length() { best = point }
    }
  }

  best
}

// The same, on one band's edge. Returns none if the other bands leave nothing of that edge.
fn nearest_on_edge(bands: [Band], index: Int, limit: F64, wanted: Vec2) -> Vec2? {
  require 0 <= index < bands.size

  slope = bands[index].slope
  outward = try slope.normalize()
  (start, along) = (outward * (limit / slope.length()), outward.perpendicular())

  // Where the plane runs through an edge of the volume, two bands end on the same line. Each is
  // widened by more than rounding can move it, or else they could both cut the other's edge away.
  slack = wanted.length() * 1e-14

  var edge = whole_line
  for other, band in bands {
    if other != index {
      limits = band.limits.widened(slack * band.full_slope)
      edge = edge.clipped(band.slope.dot(start), band.slope.dot(along), limits)
    }
  }

  if edge.is_empty() { none } else { start + along * edge.nearest(wanted.dot(along)) }
}
