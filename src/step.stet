// A step of paging: how long it is, how many of them fit, and where they leave the crosshair.

part of crosshair

// A plane that just touches the volume counts as in it, though the crosshair can't quite get there.
// So paging measures to a little past the sides, which leaves room for `max_offset` at both ends,
// as long as that cuts the last step short by no more than this share of it.
const touching_offset = 0.500002
const max_shortfall = 0.001

// One step along a pane's normal, as a length in the world and as a move in cells.
pub data Step { length: F64, stride: Stride }

// A step is the shorter of two lengths. One crosses a cell, on the axis whose cells it crosses
// fastest. The other goes as far as the neighboring cell that's furthest along the normal, so no
// cell fits between two slices. `normal` is in grid space.
pub fn Step.along(volume: Volume, normal: Vec3) -> Step {
  proved require is_unit(normal)
  claim result.stride.is_sound()
  claim 1e-31 <= result.length <= 2e42 and result.length >= 0.5 * volume.finest_spacing()

  // It crosses no more than one cell along its own axis.
  spec lead = normal.component(result.stride.axis).abs()
  claim lead >= 1e-12 and result.length <= volume.spacing[result.stride.axis] / lead

  // Along an axis of the grid, it's exactly one cell that way.
  claim every axis: Axis, is_rising: Bool {
    if points_along(normal, axis, is_rising) {
      result.stride.is_straight()
        and result.stride.axis == axis
        and result.stride.is_rising == is_rising
    }
  }

  prove is_short(normal)
  crossing = Stride.toward(volume.heading(normal))
  (spacing, rate) = (volume.spacing[crossing.axis], normal.component(crossing.axis).abs())
  prove 1e-12 <= rate <= 1.01
  proof crossing_is_bounded(spacing, rate, volume.finest_spacing())
  to_cross = spacing / rate
  if crossing.is_straight() { return Step { length: to_cross, stride: crossing } }

  proof neighbor_is_bounded(volume, normal)
  to_neighbor = volume.cells_to_grid(normal).max_abs_component()
  length = min(to_cross, to_neighbor)
  proof share_is_bounded(length, to_cross)
  Step { length, stride: crossing.shortened(length / to_cross) }
}

// A move of `advance` along `axis`, which is at most one cell, and of `drift` along the other two.
pub data Stride { axis: Axis, is_rising: Bool, advance: F64, drift: Vec3 }

pub spec fn Stride.is_sound(self) -> Bool {
  0.0 <= @advance <= 1.0 and is_in_cube(@drift, 1.0) and @drift.component(@axis) == 0.0
}

// A straight stride is that of a square slice, and is exactly one cell.
pub fn Stride.is_straight(self) -> Bool { @drift == vec3(0.0, 0.0, 0.0) }

// Returns the move in a direction that crosses one cell, along the axis that it crosses fastest.
fn Stride.toward(direction: Vec3) -> Stride {
  proved require direction.is_finite(), direction != vec3(0.0, 0.0, 0.0)
  claim result.is_sound() and direction.component(result.axis) != 0.0

  axis = direction.dominant_axis()
  lead = direction.component(axis)
  drift =
    vector_by(other => if other == axis { 0.0 } else { direction.component(other) / lead.abs() })
  Stride { axis, is_rising: lead > 0.0, advance: 1.0, drift }
}

fn Stride.shortened(self, share: F64) -> Stride {
  proved require @is_sound(), 0.0 <= share <= 1.0
  claim result.is_sound()

  Stride { ..self, advance: @advance * share, drift: @drift * share }
}

// The whole move, in cells.
pub fn Stride.shift(self) -> Vec3 { @correction() + @whole_cell() }

fn Stride.whole_cell(self) -> Vec3 {
  x_y_z[@axis] * (if @is_rising { 1.0 } else { -1.0 })
}

// Paging first counts off whole cells, which is exact. This is what's then left of each stride.
fn Stride.correction(self) -> Vec3 {
  claim if @is_sound() { is_in_cube(result, 2.0) }

  @drift + @whole_cell() * (@advance - 1.0)
}

// Takes as many of the steps as keep the plane that's perpendicular to them in the volume, and ends
// at the nearest point of that plane. It never takes part of one, so paging back revisits the same
// slices.
pub fn Crosshair.stepped(self, volume: Volume, stride: Stride, steps: Int) -> Crosshair {
  proved require volume.has(@cell())
  proved require stride.is_sound()
  claim volume.has(result.cell())
  claim if stride.is_straight() {
    result.is_cells_from(self, volume, stride.axis, if stride.is_rising { steps } else { -steps })
  }

  cell = @along[stride.axis].cell
  above = volume.size[stride.axis] - 1 - cell
  wanted = if stride.is_rising { steps.clamp(-cell, above) } else { steps.clamp(-above, cell) }
  taken = @steps_that_fit(volume, stride, wanted)

  var moved = self
  moved.along[stride.axis].cell += if stride.is_rising { taken } else { -taken }
  if stride.is_straight() { return moved }

  moved = moved.shifted_exactly(volume, stride.correction() * F64(taken))
  if taken == steps { return moved }

  step = if steps > 0 { stride.shift() } else { -stride.shift() }
  moved.stepped_along_sides(volume, step, F64(steps - taken).abs())
}

// Whether the crosshair has moved by that many cells along an axis, or to the last cell that way,
// and in no other respect.
pub spec fn Crosshair.is_cells_from(
  self,
  start: Crosshair,
  volume: Volume,
  axis: Axis,
  cells: Int,
) -> Bool {
  @along[axis].cell == max(0, min(start.along[axis].cell + cells, volume.size[axis] - 1))
    and every other in 0..3 {
      @along[other].offset == start.along[other].offset
        and (other == axis or @along[other].cell == start.along[other].cell)
    }
}

fn Crosshair.steps_that_fit(self, volume: Volume, stride: Stride, wanted: Int) -> Int {
  proved require volume.has(@cell()), stride.is_sound()
  claim min(wanted, 0) <= result <= max(wanted, 0)

  if stride.is_straight() { return wanted }

  room = @room_toward(volume, stride.shift())
  room.nearest(F64(wanted)).to_int_clamped(min(wanted, 0), max(wanted, 0))
}

// Takes steps that may carry the crosshair out through a side. The nearest point of the new slice
// is then where it ends up if it goes further along the normal, but stops on each axis at the side.
fn Crosshair.stepped_along_sides(self, volume: Volume, step: Vec3, steps: F64) -> Crosshair {
  proved require volume.has(@cell()), step.is_finite()
  claim volume.has(result.cell())

  parts = @parts_of(volume, step, max_offset)
  to_touch = steps_to_end(@parts_of(volume, step, touching_offset))
  taken = min(steps, min(to_touch, steps_to_end(parts) + max_shortfall).floor())
  if not (taken >= 1.0) { return self }

  // As each axis stops, those that still move have to make up its share.
  var distance = taken, left = taken
  for index, part in parts {
    distance = distance.max_ignoring_nan(left / parts[index..].sum(moving => moving.share))
    left -= part.share * part.room
  }

  @shifted_exactly(volume, step.map(cells => if cells == 0.0 { 0.0 } else { cells * distance }))
}

// One axis's part in moving a plane. It gives this share of each step, until the crosshair has gone
// `room` steps along the normal and meets a side.
data Part { share: F64, room: F64 }

fn steps_to_end(parts: [Part]) -> F64 { parts.sum(part => part.share * part.room) }

// The parts of the axes that a step moves along, in the order in which they meet their sides.
fn Crosshair.parts_of(self, volume: Volume, step: Vec3, margin: F64) -> List<Part> {
  proved require volume.has(@cell())

  in_grid = volume.cells_to_grid(step)
  [0, 1, 2]
    .filter(axis => step.component(axis) != 0.0)
    .map(axis => Part {
      share: in_grid.times(in_grid).component(axis) / in_grid.length_squared(),
      room: whole_line.clipped(0.0, step.component(axis), @room_along(volume, axis, margin)).high,
    })
    .sorted_by(part => part.room)
}
