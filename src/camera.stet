// Which part of its plane a pane shows, and how large. A place on the plane is a position in grid
// space that has been projected by the pane's lens.

part proofs/ranges

import vectors { vec2 }
import ./exaggeration { Exaggeration, Lens, is_picture_axis }
import ./space { Vec2, Vec3, is_in_cube, is_in_square, vector_by }
import ./volume { Volume, is_side }

// This is far beyond any screen, and keeps pixels times lengths from overflowing.
internal const max_pixels = 1_000_000_000

pub type PixelCount = Int where 1 <= it <= max_pixels

// Zooming out stops when the pane is this many times the stretched volume's diagonal.
const widest_view = 4.0

// A pane can be carried this many finest spacings from the volume. An F64 loses count of cells long
// before that, and without a limit, endless panning couldn't be proved not to overflow.
const farthest_view = 1e20

// `fitted` is the width and height that just fit in the pane at a zoom of 1.
internal data Camera {
  width: PixelCount,
  height: PixelCount,
  center: Vec2,
  fitted: Vec2,
  zoom: F64 = 1.0,
}

// A camera's numbers stay in ranges where nothing that's worked out from them can overflow. Its
// lengths are compared with the volume's finest spacing.
internal spec fn Camera.suits(self, finest: F64) -> Bool {
  opaque
  1e-30 <= finest <= 1e30
    and is_fitted(@fitted.x, finest)
    and is_fitted(@fitted.y, finest)
    and is_zoom(@zoom, max(@fitted.x, @fitted.y), finest)
    and is_place(@center, finest, 1.01 * farthest_view)
}

spec fn is_zoom(zoom: F64, longest: F64, finest: F64) -> Bool {
  1e-14 <= zoom <= 1e13 and 0.4 * finest * zoom <= longest <= 9e12 * finest * zoom
}

spec fn is_fitted(length: F64, finest: F64) -> Bool {
  1e-31 <= length <= 1e43 and 0.5 * finest <= length <= 4e12 * finest
}

internal spec fn is_place(place: Vec2, finest: F64, spacings: F64) -> Bool {
  is_in_square(place, 1e51) and is_in_square(place, spacings * finest)
}

internal spec fn is_pixel_size(length: F64, finest: F64) -> Bool {
  1e-40 <= length <= 2e43 and 3.45e-10 * finest <= length <= 1e13 * finest
}

// Returns the place where a position in the volume is seen.
internal fn place_of(position: Vec3, volume: Volume, lens: Lens) -> Vec2 {
  proved require lens.is_sound(), volume.surrounds(position)
  claim is_place(result, volume.finest_spacing(), 4e12)

  in_grid = volume.cells_to_grid(position)
  spec finest = volume.finest_spacing()
  prove in_grid.x.abs() <= 1.1e9 * finest
  prove in_grid.y.abs() <= 1.1e9 * finest
  prove in_grid.z.abs() <= 1.1e9 * finest
  proof dot_is_bounded(in_grid, lens.to_x, finest)
  proof dot_is_bounded(in_grid, lens.to_y, finest)
  lens.project(in_grid)
}

// Returns the camera that has room for every slice that faces this way.
internal fn Camera.fitting(
  volume: Volume,
  lens: Lens,
  width: PixelCount,
  height: PixelCount,
) -> Camera {
  proved require lens.is_sound()
  claim result.suits(volume.finest_spacing())

  middle = vector_by(axis => F64(volume.size[axis] - 1) / 2.0)
  fitted = vec2(breadth(volume, lens.to_x), breadth(volume, lens.to_y))
  center = place_of(middle, volume, lens)
  spec finest = volume.finest_spacing()
  prove 4e12 * finest <= 1.01 * farthest_view * finest
  prove is_place(center, finest, 1.01 * farthest_view)
  proof fit_is_a_zoom(fitted, finest)
  Camera { width, height, center, fitted }
}

// How far the volume reaches along one of a picture's axes, from one corner to the opposite one.
fn breadth(volume: Volume, direction: Vec3) -> F64 {
  proved require is_picture_axis(direction)
  claim is_fitted(result, volume.finest_spacing())

  proof dot_is_bounded(volume.extent(), direction.abs(), volume.finest_spacing())
  proof dot_is_positive(volume.extent(), direction.abs(), volume.finest_spacing())
  volume.extent().dot(direction.abs())
}

internal fn Camera.size(self) -> Vec2 { vec2(F64(@width), F64(@height)) }

internal fn Camera.pixel_size(self) -> F64 { (@fitted / @size()).max_abs_component() / @zoom }

internal fn Camera.point_of(self, place: Vec2) -> Vec2 {
  (place - @center) / @pixel_size() + @size() / 2.0
}

fn Camera.place_at(self, point: Vec2) -> Vec2 { @center + (point - @size() / 2.0) * @pixel_size() }

// Puts a place in the middle of the pane.
internal fn Camera.look_at(edit self, volume: Volume, place: Vec2) {
  proved require @suits(volume.finest_spacing()), is_in_square(place, 1e53)
  claim @suits(volume.finest_spacing())

  limit = farthest_view * volume.finest_spacing()
  @center = place.map(part => part.clamp(-limit, limit))
}

// Pans so that the place `to` is shown where `from` was.
internal fn Camera.follow(edit self, volume: Volume, from: Vec2, to: Vec2) {
  proved require @suits(volume.finest_spacing()), is_in_square(from, 1e51), is_in_square(to, 1e51)
  claim @suits(volume.finest_spacing())

  @look_at(volume, @center + (to - from))
}

internal fn Camera.pan(edit self, volume: Volume, pixels: Vec2) {
  proved require @suits(volume.finest_spacing()), is_in_square(pixels, 3e9)
  claim @suits(volume.finest_spacing())

  proof pixel_is_bounded(self, volume.finest_spacing())
  @look_at(volume, @center - pixels * @pixel_size())
}

// Magnifies the picture about a point. Zooming in stops when a cell's finest side fills the pane.
internal fn Camera.magnify(
  edit self,
  volume: Volume,
  stretching: Exaggeration,
  point: Vec2,
  factor: F64,
) {
  proved require @suits(volume.finest_spacing()), is_in_square(point, 1e9), factor >= 0.0
  claim @suits(volume.finest_spacing())

  spec finest = volume.finest_spacing()
  proof pixel_is_bounded(self, finest)
  held = @place_at(point)
  prove is_in_square(held, 4e52)
  longest = max(@fitted.x, @fitted.y)
  diagonal = stretching.diagonal(volume)

  // Lowering the exaggeration can leave a pane past the limit, and it mustn't jump back to it.
  least = min(longest / (diagonal * widest_view), @zoom)
  proof zoom_is_bounded(longest, diagonal, finest, @zoom, @zoom * factor)
  @zoom = (@zoom * factor).clamp(least, longest / volume.finest_spacing())
  proof pixel_is_bounded(self, finest)
  prove is_in_square(@place_at(point), 4e52)
  @look_at(volume, @center + (held - @place_at(point)))
}
