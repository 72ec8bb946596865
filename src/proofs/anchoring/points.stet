// Stage 1. A spot's point in the pane is its place on the plane, less the place of the first pixel.
// Mend this if `Camera.point_of`, `Camera.pixel_size` or `place_of` changes, and also
// `way_is_bounded` in ../scaling.stet.

part of plane

// The scaled place of a pane's first pixel.
spec fn scaled_first_pixel(camera: Camera, scale: F64) -> Vec2 {
  camera.center / scale - (camera.size() / 2.0 - 0.5) * camera.pixel_size() / scale
}

// This is what the later stages use of the camera's arithmetic.
proof fn point_is_scaled(view: View, spot: Crosshair, scale: F64) {
  spec (camera, lens, pixels) = (view.camera, view.lens(), view.point_of(spot) - 0.5)
  spec (size, position) = (camera.pixel_size(), view.scaled_position(spot, scale))

  require view.is_sound(), view.volume.has(spot.cell()), view.fits_scale(scale)

  claim is_in_cube(position, 3.3e-4) and is_in_square(scaled_first_pixel(camera, scale), 2.2)
  claim pixels_fit_scale(size, pixels.x, scale) and pixels_fit_scale(size, pixels.y, scale)
  claim is_in_square(
    scaled_pixels(size, pixels, scale) + scaled_first_pixel(camera, scale) - lens.project(position),
    4.6e-14,
  )

  spec place = view.place_of(spot)
  pixel_is_bounded(camera, view.volume.finest_spacing())
  position_fits_scale(view.volume, spot, scale)
  dot_is_scaled(view.volume.cells_to_grid(spot.position()), lens.to_x, scale)
  dot_is_scaled(view.volume.cells_to_grid(spot.position()), lens.to_y, scale)
  point_is_bounded(camera, place, view.volume.finest_spacing())
  pixels_are_scaled(size, place.x, camera.center.x, camera.size().x, scale)
  pixels_are_scaled(size, place.y, camera.center.y, camera.size().y, scale)
  prove is_in_square(
    scaled_pixels(size, pixels, scale) + scaled_first_pixel(camera, scale) - place / scale,
    2.5e-14,
  )
  prove is_in_square(place / scale - lens.project(position), 1e-14)
  gaps_add_up(
    Vec3.of(scaled_pixels(size, pixels, scale) + scaled_first_pixel(camera, scale), 0.0),
    Vec3.of(place / scale, 0.0),
    Vec3.of(lens.project(position), 0.0),
    2.5e-14,
    1e-14,
  )
}

proof fn dot_is_scaled(v: Vec3, direction: Vec3, scale: F64) {
  require is_scale(scale), is_in_cube(direction, 1010.0)
  require is_in_cube(v, 2e39), is_in_cube(v, scale / 3100.0)
  claim is_in_cube(v / scale, 3.3e-4) and v.dot(direction).abs() <= scale
  claim (v / scale).dot(direction).abs() <= 1.1
  claim (v.dot(direction) / scale - (v / scale).dot(direction)).abs() <= 1e-14
}

// The same along one of the pane's axes. `point` spells out `Camera.point_of`.
proof fn pixels_are_scaled(size: F64, place: F64, center: F64, count: F64, scale: F64) {
  spec point = (place - center) / size + count / 2.0
  spec (length, half) = (size * (point - 0.5), (count / 2.0 - 0.5) * size)
  spec corner = center / scale - half / scale

  require 1e-40 <= size <= 2e43, 1.0 <= count <= 1e9, is_scale(scale), point.abs() <= 3e29
  require place.abs() <= scale, center.abs() <= scale, count * size <= scale

  claim pixels_fit_scale(size, point - 0.5, scale) and corner.abs() <= 2.2
  claim (length / scale + corner - place / scale).abs() <= 2.5e-14

  pixels_are_a_length(size, place, center, count, scale)
  prove ((length - (place - center + half)) / scale).abs() <= 6e-15
  quotients_add_up(length, place, center, half, scale)
}

proof fn pixels_are_a_length(size: F64, place: F64, center: F64, count: F64, scale: F64) {
  spec middle = count / 2.0
  spec pixels = (place - center) / size + middle - 0.5

  require 1e-40 <= size <= 2e43, 1.0 <= count <= 1e9, is_scale(scale), pixels.abs() <= 3.1e29
  require place.abs() <= scale, center.abs() <= scale, count * size <= scale

  claim (size * pixels).abs() <= 4.4 * scale and ((middle - 0.5) * size).abs() <= scale
  claim (size * pixels - (place - center + (middle - 0.5) * size)).abs() <= 5e-15 * scale

  prove middle * size <= scale and size <= 1.01 * scale
  prove (size * pixels).abs() <= 2e58 by { cases size <= 1e28 }
}

proof fn quotients_add_up(a: F64, b: F64, c: F64, d: F64, scale: F64) {
  require is_scale(scale), a.abs() <= 4.4 * scale, is_in_cube(vec3(b, c, d), scale)
  claim (a / scale).abs() <= 4.5 and is_in_cube(vec3(b, c, d) / scale, 1.05)
  claim (a / scale + (c / scale - d / scale) - b / scale - (a - (b - c + d)) / scale).abs()
    <= 1.5e-14
}
