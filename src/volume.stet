// A volume's grid, and the three spaces in which a position can be given:
//
// - Cell space counts cells along each axis of the grid. A cell's center is at whole numbers.
// - Grid space has the same origin and axes, but measures in the world's unit of length, so angles
//   and distances are true in it even if the cells are uneven.
// - World space is the caller's.

must not panic

import vectors { vec3 }
import ./space {
  Axis, Vec3, angle_is_kept, are_perpendicular, is_in_cube, is_short, is_triad, is_unit, squared_to,
  squared_to_both, vector_by, without_traces, x_y_z,
}

// A volume's sides may be this many times its finest spacing. Beyond that, an F64 couldn't place
// the crosshair to a millionth of a cell.
const max_detail = 1_000_000_000

// Each of the origin's coordinates may be this many finest spacings from zero. Much further off, an
// F64 couldn't tell one cell's position in the world from the next.
const max_remoteness = 1e13

// Scan headers round their directions, so axes whose cosine is within this of 0 are squared up, as
// long as that moves no cell's center by half a cell.
const max_skew = 0.002

pub type Cell = [Int; 3]
pub type CellCount = Int where 1 <= it <= max_detail

// In this range, no length's square overflows or vanishes.
pub type Spacing = F64 where 1e-30 <= it <= 1e30

pub type BadVolume = bad_size | bad_spacing | too_fine | bad_origin | bad_axis | skewed_axes

BadVolume is Shown {
  fn text(self) -> Text {
    match self {
      :bad_size => "a volume needs from 1 to 1e9 cells along each axis"
      :bad_spacing => "each spacing has to be from 1e-30 to 1e30"
      :too_fine => "no side of a volume may be more than 1e9 times its finest spacing"
      :bad_origin =>
        "the origin's coordinates have to be within 1e13 times the finest spacing of zero"
      :bad_axis => "an axis has no length, or isn't finite"
      :skewed_axes => "the axes aren't perpendicular"
    }
  }
}

pub type Volume {
  pub readonly size: [CellCount; 3],
  pub readonly spacing: [Spacing; 3],
  pub readonly origin: Vec3,
  pub readonly axes: [Vec3; 3],
}
  claim is_triad(@axes[0], @axes[1], @axes[2])
  claim is_coarse_enough(@size, @spacing)
  claim is_near_enough(@origin, @spacing)

// Describes a volume. `origin` is the world position of the center of cell [0, 0, 0], and `axes`
// are the world directions in which each index grows. Their lengths don't matter.
pub fn Volume.new(
  size: [Int; 3],
  spacing: [F64; 3],
  origin: Vec3 = vec3(0.0, 0.0, 0.0),
  axes: [Vec3; 3] = x_y_z,
) -> Volume fails BadVolume {
  counts = [checked_count(size[0]), checked_count(size[1]), checked_count(size[2])]
  gaps = [checked_spacing(spacing[0]), checked_spacing(spacing[1]), checked_spacing(spacing[2])]
  if not is_near_enough(origin, gaps) { fail :bad_origin }

  square_axes = squared_axes(axes)
  if not is_coarse_enough(counts, gaps) { fail :too_fine }

  volume = Volume { size: counts, spacing: gaps, origin, axes: square_axes }
  if volume.misplacement(axes) >= 0.5 { fail :skewed_axes }
  volume
}

// The most cells by which squaring up the given axes has moved any cell's center, along any axis.
fn Volume.misplacement(self, given: [Vec3; 3]) -> F64 {
  // The moves along the three sides add up, so each is greatest at a corner.
  var most = vec3(0.0, 0.0, 0.0), least = vec3(0.0, 0.0, 0.0)
  for side in 0..3 {
    length = F64(@size[side] - 1) * @spacing[side]
    moved = (@axes[side] - checked_axis(given[side])) * length
    in_cells = @grid_to_cells(vector_by(axis => moved.dot(@axes[axis])))
    (most, least) = (most.max(most + in_cells), least.min(least + in_cells))
  }

  max(most.max_abs_component(), least.max_abs_component())
}

fn is_coarse_enough(size: [CellCount; 3], spacing: [Spacing; 3]) -> Bool {
  longest = min(spacing[0], min(spacing[1], spacing[2])) * F64(max_detail)
  F64(size[0]) * spacing[0] <= longest
    and F64(size[1]) * spacing[1] <= longest
    and F64(size[2]) * spacing[2] <= longest
}

fn is_near_enough(origin: Vec3, spacing: [Spacing; 3]) -> Bool {
  limit = min(spacing[0], min(spacing[1], spacing[2])) * max_remoteness
  origin.x.abs() <= limit and origin.y.abs() <= limit and origin.z.abs() <= limit
}

fn checked_count(count: Int) -> CellCount { CellCount.of(count) else fail BadVolume.bad_size }
fn checked_spacing(gap: F64) -> Spacing { Spacing.of(gap) else fail BadVolume.bad_spacing }

// It's scaled first, since the square of a very long or short axis would overflow or lose digits.
fn checked_axis(axis: Vec3) -> Vec3 {
  claim if succeeds { is_unit(result) }

  // Its largest part is now 1, or else NaN.
  scaled = axis / axis.max_abs_component()
  if not (0.5 <= scaled.length() <= 2.0) { fail BadVolume.bad_axis }
  scaled / scaled.length()
}

fn squared_axes(axes: [Vec3; 3]) -> [Vec3; 3] {
  claim if succeeds { is_triad(result[0], result[1], result[2]) }

  (i, j, k) = (checked_axis(axes[0]), checked_axis(axes[1]), checked_axis(axes[2]))
  if vec3(i.dot(j), j.dot(k), k.dot(i)).max_abs_component() > max_skew {
    fail BadVolume.skewed_axes
  }

  prove is_short(i) and is_short(j) and is_short(k)
  prove j.dot(i).abs() <= 0.00201 and k.dot(j).abs() <= 0.00201 and k.dot(i).abs() <= 0.00201
  square_j = squared_to(j, i)
  proof angle_is_kept(square_j, j, 0.0025, k)
  [i, square_j, squared_to_both(k, i, square_j)]
}

pub fn Volume.has(self, cell: Cell) -> Bool {
  0 <= cell[0] < @size[0] and 0 <= cell[1] < @size[1] and 0 <= cell[2] < @size[2]
}

// Returns the cell that holds a position in cell space, or none if it's outside the volume.
pub fn Volume.cell_at(self, position: Vec3) -> Cell? {
  claim if result is some(cell) { @has(cell) }

  nearest = position.map(F64.round_half_ceiling)
  [
    try nearest.x.to_int(0, @size[0] - 1),
    try nearest.y.to_int(0, @size[1] - 1),
    try nearest.z.to_int(0, @size[2] - 1),
  ]
}

pub fn Volume.cells_to_world(self, position: Vec3) -> Vec3 {
  @origin + @direction_in_world(@cells_to_grid(position))
}

pub fn Volume.world_to_cells(self, position: Vec3) -> Vec3 {
  @grid_to_cells(vector_by(axis => (position - @origin).dot(@axes[axis])))
}

// How many cells along an axis it can cost to convert a position in cell space to the world and
// back. It allows for the several roundings that go into a lattice's sample.
internal fn Volume.world_rounding(self, position: Vec3, axis: Axis) -> F64 {
  proved require @surrounds(position)
  claim result >= 0.0
  claim if @is_near_zero(position) { result <= 5e-7 }

  distance = max(@origin.max_abs_component(), @cells_to_grid(position).length())
  prove distance >= 0.0
  prove if @is_near_zero(position) { distance <= 1e8 * @finest_spacing() }
  proof near_zero_rounds_little(distance, @spacing[axis], @finest_spacing())
  distance * 2e-15 / @spacing[axis]
}

// Whether the origin is within 1e8 finest spacings of zero, and a position within as many of it.
internal spec fn Volume.is_near_zero(self, position: Vec3) -> Bool {
  limit = 1e8 * @finest_spacing()
  is_in_cube(@origin, limit) and @cells_to_grid(position).length() <= limit
}

// Whether a length covers the origin's distance from zero, and a position's from the origin.
internal spec fn Volume.world_fits_scale(self, position: Vec3, scale: F64) -> Bool {
  is_in_cube(@origin, scale) and @cells_to_grid(position).length() <= scale
}

proof fn near_zero_rounds_little(distance: F64, spacing: F64, finest: F64) {
  require distance >= 0.0, 1e-30 <= finest <= spacing <= 1e30
  claim distance * 2e-15 / spacing >= 0.0
  claim if distance <= 1e8 * finest { distance * 2e-15 / spacing <= 5e-7 }
}

// Grid space stays inside the package, so these aren't methods that its users see.

internal fn Volume.cells_to_grid(self, v: Vec3) -> Vec3 {
  vector_by(axis => v.component(axis) * @spacing[axis])
}

internal fn Volume.grid_to_cells(self, v: Vec3) -> Vec3 {
  claim if is_short(v) {
    is_in_cube(result, 2e30) and is_in_cube(result * @finest_spacing(), 1.1)
  }

  vector_by(axis => v.component(axis) / @spacing[axis])
}

// How far a move goes in cell space for each multiple of a short vector in grid space.
internal fn Volume.heading(self, direction: Vec3) -> Vec3 {
  proved require is_short(direction)
  claim is_in_cube(result, 2e30) and is_in_cube(result * @finest_spacing(), 1.1)
  claim if is_unit(direction) { result != vec3(0.0, 0.0, 0.0) }
  claim every axis: Axis {
    result.component(axis) == 0.0 or direction.component(axis).abs() >= 1e-12
  }

  prove if is_unit(direction) { direction.max_abs_component() >= 0.55 }
  @grid_to_cells(without_traces(direction))
}

internal fn Volume.direction_in_world(self, v: Vec3) -> Vec3 {
  @axes[0] * v.x + @axes[1] * v.y + @axes[2] * v.z
}

// Turning two short vectors into the world's directions keeps the angle between them.
internal proof fn world_keeps_angles(volume: Volume, a: Vec3, b: Vec3) {
  require is_short(a), is_short(b)
  claim (volume.direction_in_world(a).dot(volume.direction_in_world(b)) - a.dot(b)).abs() <= 8e-12

  prove is_short(volume.axes[0]) and is_short(volume.axes[1]) and is_short(volume.axes[2])
}

// The length of each side.
internal fn Volume.extent(self) -> Vec3 {
  claim is_side(result.x, @finest_spacing())
  claim is_side(result.y, @finest_spacing())
  claim is_side(result.z, @finest_spacing())

  @cells_to_grid(vector_by(axis => F64(@size[axis])))
}

internal spec fn is_side(length: F64, finest: F64) -> Bool {
  1e-31 <= length <= 2e39 and 0.99 * finest <= length <= 1.01e9 * finest
}

// It's measured in finest spacings first, which keeps its square within what can be proved about.
internal fn Volume.diagonal(self) -> F64 {
  claim 1e-31 <= result <= 2e39 and @finest_spacing() <= result <= 2e9 * @finest_spacing()

  sides = @extent() / @finest_spacing()
  prove 0.9 <= sides.x <= 1.1e9 and 0.9 <= sides.y <= 1.1e9 and 0.9 <= sides.z <= 1.1e9
  prove 1.5 <= sides.length() <= 1.95e9
  sides.length() * @finest_spacing()
}

internal fn Volume.finest_spacing(self) -> F64 {
  claim 1e-30 <= result <= 1e30
  claim result <= @spacing[0] and result <= @spacing[1] and result <= @spacing[2]

  min(@spacing[0], min(@spacing[1], @spacing[2]))
}

// Whether a position in cell space is in the volume or on its surface.
internal spec fn Volume.surrounds(self, position: Vec3) -> Bool {
  -0.5 <= position.x <= F64(@size[0])
    and -0.5 <= position.y <= F64(@size[1])
    and -0.5 <= position.z <= F64(@size[2])
}
