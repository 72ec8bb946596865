// What a caller needs in order to fill a pane with samples of the volume.

part proofs/anchoring, proofs/scaling
part proofs/anchoring/cells, proofs/anchoring/clearing, proofs/anchoring/lifting
part proofs/anchoring/points, proofs/anchoring/scale, proofs/anchoring/sums, proofs/anchoring/world

import vectors { vec2, vec3 }
import ./camera { Camera, is_pixel_size, is_place, pixel_is_bounded, place_of, point_is_bounded }
import ./crosshair { Crosshair, Step }
import ./exaggeration { Exaggeration, Lens, lens_is_undone }
import ./frame { Basis }
import ./space {
  Axis, Vec2, Vec3, are_near, gaps_add_up, is_in_cube, is_in_square, is_short, is_unit,
  lifts_are_near, vector_by, without_traces, x_y_z,
}
import ./volume { Cell, Volume }

// `first` is the position at the center of the top left pixel. `right` and `down` lead to the next
// pixel, and `ahead` to the next slice.
pub data Lattice { first: Vec3, right: Vec3, down: Vec3, ahead: Vec3 }

// Returns the position to sample for a pixel. Layer 0 is the plane through the crosshair.
pub fn Lattice.at(self, column: Int, row: Int, layer: Int = 0) -> Vec3 {
  claim never panics

  @first + @right * F64(column) + @down * F64(row) + @ahead * F64(layer)
}

// Returns the lattice that has `position` at a point of its pane.
fn Lattice.through(position: Vec3, point: Vec2, right: Vec3, down: Vec3, ahead: Vec3) -> Lattice {
  spec is_in_range = is_in_cube(position, 1e51)
    and is_in_cube(right * (point.x - 0.5), 2e58)
    and is_in_cube(down * (point.y - 0.5), 2e58)
  claim identical(result.right, right) and identical(result.down, down)
  claim if is_in_range { result.shows(position, point) }

  spec (across, below) = (right * (point.x - 0.5), down * (point.y - 0.5))
  proof sum_is_undone(position.x, across.x, below.x)
  proof sum_is_undone(position.y, across.y, below.y)
  proof sum_is_undone(position.z, across.z, below.z)
  Lattice { first: position - right * (point.x - 0.5) - down * (point.y - 0.5), right, down, ahead }
}

// Whether a point of the pane samples this position, to within rounding.
internal spec fn Lattice.shows(self, position: Vec3, point: Vec2) -> Bool {
  opaque
  (across, below) = (@right * (point.x - 0.5), @down * (point.y - 0.5))
  adds_up(@first.x, across.x, below.x, position.x)
    and adds_up(@first.y, across.y, below.y, position.y)
    and adds_up(@first.z, across.z, below.z, position.z)
}

// The same along one axis, to within 4e-12 of a length along it.
internal spec fn Lattice.nearly_shows(
  self,
  position: Vec3,
  point: Vec2,
  axis: Axis,
  scale: F64,
) -> Bool {
  (across, below) =
    (@right.component(axis) * (point.x - 0.5), @down.component(axis) * (point.y - 0.5))
  (@first.component(axis) + across + below - position.component(axis)).abs() <= 4e-12 * scale
}

spec fn adds_up(first: F64, across: F64, below: F64, total: F64) -> Bool {
  (first + across + below - total).abs()
    <= 1e-14 * (total.abs() + across.abs() + below.abs()) + 1e-50
}

pub data Plane {
  width: Int,
  height: Int,

  // The same samples, as positions in the world and as fractional cell indexes.
  world: Lattice,
  cells: Lattice,

  // The unit vector in the world that points into the screen.
  normal: Vec3,

  // The lengths in the world of a pixel along a level line, and of one step of paging.
  pixel_size: F64,
  step: F64,

  // How many times the slice is stretched down its dip, where a pixel is `pixel_size / stretch`.
  stretch: F64,

  // A thick slice combines the layers from `-side_layers` to `side_layers`, which are a step apart.
  thickness: F64,
  side_layers: Int,
}

// All that one pane's picture depends on.
internal data View {
  volume: Volume,
  crosshair: Crosshair,
  basis: Basis,
  exaggeration: Exaggeration,
  camera: Camera,
  thickness: F64,
}

internal spec fn View.is_sound(self) -> Bool {
  @volume.has(@crosshair.cell())
    and @basis.is_orthonormal()
    and @camera.suits(@volume.finest_spacing())
    and is_thickness(@thickness, @volume.finest_spacing())
}

// Whether a length covers the pane, how far it has been panned, and any place in a picture of the
// volume at any exaggeration. Some length always does.
internal spec fn View.fits_scale(self, scale: F64) -> Bool {
  is_in_square(@camera.size() * @camera.pixel_size(), scale)
    and is_in_square(@camera.center, scale)
    and is_in_cube(@volume.extent(), scale / 3200.0)
    and 0.0 <= scale <= 1e23 * @volume.finest_spacing()
}

internal spec fn is_thickness(length: F64, finest: F64) -> Bool {
  0.0 <= length <= 5e39 and length <= 4.1e9 * finest
}

internal fn View.lens(self) -> Lens {
  proved require @basis.is_orthonormal()

  @exaggeration.lens(@basis)
}

// Where a spot in the volume, such as the crosshair, is seen on the pane's plane.
internal fn View.place_of(self, spot: Crosshair) -> Vec2 {
  proved require @is_sound(), @volume.has(spot.cell())
  claim is_place(result, @volume.finest_spacing(), 4e12)

  place_of(spot.position(), @volume, @lens())
}

// The same, in pixels from the pane's top left corner.
internal fn View.point_of(self, spot: Crosshair) -> Vec2 {
  proved require @is_sound(), @volume.has(spot.cell())
  claim is_in_square(result, 3e29)

  proof point_is_bounded(@camera, @place_of(spot), @volume.finest_spacing())
  @camera.point_of(@place_of(spot))
}

// The spot that the pane's lattices are laid out from. Rounding decides which cell a pixel on a
// face shows, so in a square slice it isn't the crosshair, but the slice's last cell, which holds
// still. That's where the world rounds most coarsely, so it keeps as clear of a face as any point
// must.
internal fn View.anchor(self) -> Crosshair {
  proved require @is_sound()
  claim @volume.has(result.cell())

  axis = @basis.square_axis() else return @crosshair
  var anchor = Crosshair.on([@volume.size[0] - 1, @volume.size[1] - 1, @volume.size[2] - 1])
  anchor.along[axis] = @crosshair.along[axis]
  anchor
}

fn View.step(self) -> Step {
  proved require @is_sound()

  Step.along(@volume, @basis.ahead)
}

// The cell that a square slice shows at a point, if that's a pixel's center.
internal fn View.cell_drawn_at(self, point: Vec2) -> Cell? {
  proved require @is_sound()
  claim if result is some(cell) { @volume.has(cell) }

  pixel = point.map(F64.floor)
  if @basis.square_axis() is none or point != pixel + 0.5 { return none }
  cells = @cell_lattice(@step().stride.shift())
  @volume.cell_at(cells.at(try pixel.x.to_int(), try pixel.y.to_int()))
}

internal fn View.plane(self) -> Plane {
  proved require @is_sound()
  spec point = @point_of(@anchor())
  claim identical(result.normal, @volume.direction_in_world(@basis.ahead))
  claim identical(result.pixel_size, @camera.pixel_size())
  claim identical(result.world.right, @volume.direction_in_world(@lens().right) * result.pixel_size)
  claim identical(result.world.down, @volume.direction_in_world(@lens().down) * result.pixel_size)
  claim result.cells.shows(@anchor().position(), point)
  claim result.world.shows(@anchor().in_world(@volume), point)

  (pixel_size, step) = (@camera.pixel_size(), @step())
  normal = @volume.direction_in_world(@basis.ahead)
  cells = @cell_lattice(step.stride.shift())
  world = @world_lattice(normal * step.length)

  Plane {
    width: @camera.width,
    height: @camera.height,
    world,
    cells,
    normal,
    pixel_size,
    step: step.length,
    stretch: @lens().stretch,
    thickness: @thickness,
    side_layers: @side_layers(step.length),
  }
}

fn View.cell_lattice(self, ahead: Vec3) -> Lattice {
  proved require @is_sound()
  claim result.shows(@anchor().position(), @point_of(@anchor()))

  (anchor, lens) = (@anchor(), @lens())
  point = @point_of(anchor)
  (right, down) = (@pixel_for_sampling(lens.right), @pixel_for_sampling(lens.down))
  proof cells_add_up(right, point.x)
  proof cells_add_up(down, point.y)
  prove is_in_cube(anchor.position(), 1e51)
  Lattice.through(anchor.position(), point, right, down, ahead)
}

// How far a move goes in cell space, given that it's measured in the pane's pixel sizes. Tilting
// leaves traces of a lean in a direction, which the two functions below drop in different ways.
fn View.pixel_in_cells(self, direction: Vec3) -> Vec3 {
  proved require @is_sound(), is_short(direction)
  claim is_in_cube(result, 1e14)

  spec finest = @volume.finest_spacing()
  proof pixel_is_bounded(@camera, finest)
  proof cells_are_bounded(@volume.grid_to_cells(direction), @camera.pixel_size(), finest)
  @volume.grid_to_cells(direction) * @camera.pixel_size()
}

// No lean may carry a square slice's samples out of the crosshair's layer, so all of it goes. Every
// other part stays, however small, or `cells` would stray from `world`.
fn View.pixel_for_sampling(self, direction: Vec3) -> Vec3 {
  proved require @is_sound(), is_short(direction)
  claim is_in_cube(result, 1e14)

  cells = @pixel_in_cells(direction)
  square = @basis.square_axis() else return cells
  vector_by(axis => if axis == square { 0.0 } else { cells.component(axis) })
}

// A trace along any axis could jam the crosshair against a side of the volume, whether or not the
// slice is square. So a drag drops each one.
internal fn View.pixel_for_dragging(self, direction: Vec3) -> Vec3 {
  proved require @is_sound(), is_short(direction)
  claim is_in_cube(result, 1e14)

  @pixel_in_cells(without_traces(direction))
}

fn View.world_lattice(self, ahead: Vec3) -> Lattice {
  proved require @is_sound()
  claim identical(result.right, @pixel_in_world(@lens().right))
  claim identical(result.down, @pixel_in_world(@lens().down))
  claim result.shows(@anchor().in_world(@volume), @point_of(@anchor()))

  (anchor, lens) = (@anchor(), @lens())
  (right, down) = (@pixel_in_world(lens.right), @pixel_in_world(lens.down))
  proof position_is_bounded_in_world(@volume, anchor.clear_of_rounding(@volume))
  proof way_is_bounded(self, anchor, lens.right)
  proof way_is_bounded(self, anchor, lens.down)
  Lattice.through(anchor.in_world(@volume), @point_of(anchor), right, down, ahead)
}

fn View.pixel_in_world(self, direction: Vec3) -> Vec3 {
  @volume.direction_in_world(direction) * @camera.pixel_size()
}

// No layer is further from the crosshair than the volume is deep. One that's just that far counts,
// and so does one that's right on the slice's face, though rounding may put them a hair outside.
fn View.side_layers(self, step: F64) -> Int {
  proved require @is_sound(), identical(step, @step().length)

  depth = @volume.extent().dot(@basis.ahead.abs()) * (1.0 + 1e-13)
  prove is_short(@basis.ahead)
  proof layers_are_bounded(@thickness, depth, step, @volume.finest_spacing())
  (min(@thickness / 2.0, depth) / step + 1e-9).to_int() else never
}
