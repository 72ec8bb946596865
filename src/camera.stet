// Which part of its plane a pane shows, and how large. A place on the plane is a position in grid
// space that has been projected by the pane's basis.

import vectors { vec2 }
import ./frame { Basis }
import ./space { Vec2, vector_by }
import ./volume { Volume }

// This is far beyond any screen, and keeps pixels times lengths from overflowing.
internal const max_pixels = 1_000_000_000

pub type PixelCount = Int where 1 <= it <= max_pixels

// Zooming out stops when the pane is this many times the volume's diagonal.
const widest_view = 4.0

// `fitted` is the width and height that just fit in the pane at a zoom of 1.
internal data Camera {
  width: PixelCount,
  height: PixelCount,
  center: Vec2,
  fitted: Vec2,
  zoom: F64 = 1.0,
}

// Returns the camera that has room for every slice that faces this way.
internal fn Camera.fitting(
  volume: Volume,
  basis: Basis,
  width: PixelCount,
  height: PixelCount,
) -> Camera {
  middle = volume.cells_to_grid(vector_by(axis => F64(volume.size[axis] - 1) / 2.0))
  fitted = vec2(volume.extent().dot(basis.right.abs()), volume.extent().dot(basis.down.abs()))
  Camera { width, height, center: basis.project(middle), fitted }
}

internal fn Camera.size(self) -> Vec2 { vec2(F64(@width), F64(@height)) }

internal fn Camera.pixel_size(self) -> F64 { (@fitted / @size()).max_abs_component() / @zoom }

internal fn Camera.point_of(self, place: Vec2) -> Vec2 {
  (place - @center) / @pixel_size() + @size() / 2.0
}

internal fn Camera.place_at(self, point: Vec2) -> Vec2 {
  @center + (point - @size() / 2.0) * @pixel_size()
}

internal fn Camera.pan(edit self, pixels: Vec2) { @center -= pixels * @pixel_size() }

// Magnifies the picture about a point. Zooming in stops when a cell's finest side fills the pane.
internal fn Camera.magnify(edit self, volume: Volume, point: Vec2, factor: F64) {
  held = @place_at(point)
  longest = @fitted.max_abs_component()
  least = longest / (volume.extent().length() * widest_view)
  @zoom = (@zoom * factor).clamp(least, longest / volume.finest_spacing())
  @center += held - @place_at(point)
}
