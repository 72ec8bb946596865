// Why a camera's numbers stay in range. Each length is bounded both outright and in finest
// spacings.

part of camera

proof fn dot_is_bounded(v: Vec3, direction: Vec3, finest: F64) {
  require 1e-30 <= finest <= 1e30, is_in_cube(direction, 1010.0)
  require v.x.abs() <= 2e39, v.y.abs() <= 2e39, v.z.abs() <= 2e39
  require v.x.abs() <= 1.1e9 * finest, v.y.abs() <= 1.1e9 * finest, v.z.abs() <= 1.1e9 * finest
  claim v.dot(direction).abs() <= 1e43 and v.dot(direction).abs() <= 4e12 * finest
}

proof fn dot_is_positive(sides: Vec3, shares: Vec3, finest: F64) {
  require 1e-30 <= finest <= 1e30
  require is_side(sides.x, finest), is_side(sides.y, finest), is_side(sides.z, finest)
  require 0.0 <= shares.x <= 1010.0, 0.0 <= shares.y <= 1010.0, 0.0 <= shares.z <= 1010.0
  require shares.x + shares.y + shares.z >= 0.55
  claim sides.dot(shares) >= 0.5 * finest
}

internal proof fn pixel_is_bounded(camera: Camera, finest: F64) {
  require camera.suits(finest)
  claim is_pixel_size(camera.pixel_size(), finest) and is_in_square(camera.center, 1e51)

  spec longest = max(camera.fitted.x, camera.fitted.y)
  spec unzoomed = (camera.fitted / camera.size()).max_abs_component()
  prove 1e-40 <= unzoomed <= 2e43
  prove 0.9e-9 * longest <= unzoomed <= 1.01 * longest
  quotient_is_bounded(unzoomed, longest, camera.zoom, finest)
}

proof fn quotient_is_bounded(unzoomed: F64, longest: F64, zoom: F64, finest: F64) {
  require 1e-30 <= finest <= 1e30, 1e-14 <= zoom <= 1e13, 1e-31 <= longest <= 1e43
  require 0.4 * finest * zoom <= longest <= 9e12 * finest * zoom
  require 1e-40 <= unzoomed <= 2e43, 0.9e-9 * longest <= unzoomed <= 1.01 * longest
  claim is_pixel_size(unzoomed / zoom, finest)

  prove 0.39 * finest <= longest / zoom <= 9.1e12 * finest
  prove unzoomed / zoom <= 1.02 * (longest / zoom)
  prove unzoomed / zoom >= 0.89e-9 * (longest / zoom)
}

internal proof fn point_is_bounded(camera: Camera, place: Vec2, finest: F64) {
  require camera.suits(finest), is_place(place, finest, 4e12)
  claim is_in_square(camera.point_of(place), 3e29)

  pixel_is_bounded(camera, finest)
  pixels_are_bounded(place.x, camera.center.x, camera.pixel_size(), finest)
  pixels_are_bounded(place.y, camera.center.y, camera.pixel_size(), finest)
}

proof fn pixels_are_bounded(place: F64, center: F64, pixel_size: F64, finest: F64) {
  require 1e-30 <= finest <= 1e30, is_pixel_size(pixel_size, finest)
  require place.abs() <= 1e51, place.abs() <= 4e12 * finest
  require center.abs() <= 1e51, center.abs() <= 1.01 * farthest_view * finest
  claim ((place - center) / pixel_size).abs() <= 2.98e29
}

proof fn fit_is_a_zoom(fitted: Vec2, finest: F64) {
  require 1e-30 <= finest <= 1e30, is_fitted(fitted.x, finest), is_fitted(fitted.y, finest)
  claim is_zoom(1.0, max(fitted.x, fitted.y), finest)
}

proof fn zoom_is_bounded(longest: F64, diagonal: F64, finest: F64, zoom: F64, wanted: F64) {
  require 1e-30 <= finest <= 1e30, is_fitted(longest, finest), wanted == wanted
  require 1e-31 <= diagonal <= 2e42,
    finest <= diagonal <= 2e12 * finest,
    is_zoom(zoom, longest, finest)

  spec (least, most) = (min(longest / (diagonal * widest_view), zoom), longest / finest)
  claim is_zoom(wanted.clamp(least, most), longest, finest)

  prove least <= most
  prove least <= wanted.clamp(least, most) <= most
}
