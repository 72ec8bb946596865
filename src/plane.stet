// What a caller needs in order to fill a pane with samples of the volume.

part proofs/scaling

import vectors { vec2, vec3 }
import ./camera { Camera, is_pixel_size, is_place, place_of, point_is_bounded }
import ./crosshair { Crosshair, Stride }
import ./frame { Basis }
import ./space { Axis, Vec2, Vec3, is_in_cube, is_in_square, is_short }
import ./volume { Volume }

// `first` is the position at the center of the top left pixel. `right` and `down` lead to the next
// pixel, and `ahead` to the next slice.
pub data Lattice { first: Vec3, right: Vec3, down: Vec3, ahead: Vec3 }

// Returns the position to sample for a pixel. Layer 0 is the plane through the crosshair.
pub fn Lattice.at(self, column: Int, row: Int, layer: Int = 0) -> Vec3 {
  claim never panics

  @first + @right * F64(column) + @down * F64(row) + @ahead * F64(layer)
}

pub data Plane {
  width: Int,
  height: Int,

  // The same samples, as positions in the world and as fractional cell indexes.
  world: Lattice,
  cells: Lattice,

  // The unit vector in the world that points into the screen.
  normal: Vec3,

  // The lengths in the world of a pixel's side, and of one step of paging.
  pixel_size: F64,
  step: F64,

  // A thick slice combines the layers from `-side_layers` to `side_layers`, which are a step apart.
  thickness: F64,
  side_layers: Int,
}

// All that one pane's picture depends on.
internal data View {
  volume: Volume,
  crosshair: Crosshair,
  basis: Basis,
  camera: Camera,
  thickness: F64,
}

internal spec fn View.is_sound(self) -> Bool {
  @volume.has(@crosshair.cell())
    and @basis.is_square()
    and @camera.suits(@volume.finest_spacing())
    and is_thickness(@thickness, @volume.finest_spacing())
}

internal spec fn is_thickness(length: F64, finest: F64) -> Bool {
  0.0 <= length <= 5e39 and length <= 4.1e9 * finest
}

internal fn View.crosshair_place(self) -> Vec2 {
  proved require @is_sound()
  claim is_place(result, @volume.finest_spacing(), 4e9)

  place_of(@crosshair.position(), @volume, @basis)
}

internal fn View.crosshair_point(self) -> Vec2 {
  proved require @is_sound()
  claim is_in_square(result, 3e29)

  proof point_is_bounded(@camera, @crosshair_place(), @volume.finest_spacing())
  @camera.point_of(@crosshair_place())
}

internal fn View.stride(self) -> Stride {
  proved require @basis.is_square()
  claim result.is_sound() and @basis.ahead.component(result.axis).abs() >= 1e-12
  claim every axis: Axis, is_rising: Bool {
    if @basis.faces(axis, is_rising) {
      result.axis == axis and result.is_rising == is_rising and result.drift == vec3(0.0, 0.0, 0.0)
    }
  }

  Stride.toward(@volume.heading(@basis.ahead))
}

internal fn View.plane(self) -> Plane {
  proved require @is_sound()
  claim identical(result.normal, @volume.direction_in_world(@basis.ahead))

  pixel_size = @camera.pixel_size()
  to_first = @basis.lift(vec2(0.5, 0.5) - @crosshair_point()) * pixel_size
  cells = Lattice {
    first: @crosshair.position() + @volume.grid_to_cells(to_first),
    right: @volume.grid_to_cells(@basis.right * pixel_size),
    down: @volume.grid_to_cells(@basis.down * pixel_size),
    ahead: @stride().shift(),
  }

  step = @step()
  normal = @volume.direction_in_world(@basis.ahead)
  world = Lattice {
    first: @volume.cells_to_world(cells.first),
    right: @volume.direction_in_world(@basis.right * pixel_size),
    down: @volume.direction_in_world(@basis.down * pixel_size),
    ahead: normal * step,
  }

  Plane {
    width: @camera.width,
    height: @camera.height,
    world,
    cells,
    normal,
    pixel_size,
    step,
    thickness: @thickness,
    side_layers: @side_layers(),
  }
}

// The distance along the normal that crosses one cell on the stride's axis.
fn View.step(self) -> F64 {
  proved require @is_sound()
  claim 1e-31 <= result <= 2e42 and result >= 0.9 * @volume.finest_spacing()

  axis = @stride().axis
  prove is_short(@basis.ahead)
  prove 1e-12 <= @basis.ahead.component(axis).abs() <= 1.01
  proof step_is_bounded(
    @volume.spacing[axis],
    @basis.ahead.component(axis).abs(),
    @volume.finest_spacing(),
  )
  @volume.spacing[axis] / @basis.ahead.component(axis).abs()
}

// A layer that's right on the slice's face counts, though rounding may put it a hair outside.
fn View.side_layers(self) -> Int {
  proved require @is_sound()

  proof layers_are_bounded(@thickness, @step(), @volume.finest_spacing())
  (@thickness / 2.0 / @step() + 1e-9).to_int() else never
}
