// Why a slice's thickness and a pixel stay in range when they're measured in other units.

part of plane

proof fn layers_are_bounded(thickness: F64, depth: F64, step: F64, finest: F64) {
  require 1e-30 <= finest <= 1e30, is_thickness(thickness, finest), depth >= 0.0
  require 1e-31 <= step <= 2e42, step >= 0.5 * finest
  claim 0.0 <= min(thickness / 2.0, depth) / step <= 5e9
}

internal proof fn half_is_bounded(thickness: F64, pixel_size: F64, finest: F64) {
  require 1e-30 <= finest <= 1e30,
    is_pixel_size(pixel_size, finest),
    is_thickness(thickness, finest)
  claim 0.0 <= thickness / 2.0 / pixel_size <= 1e20
}

proof fn cells_are_bounded(heading: Vec3, pixel_size: F64, finest: F64) {
  require 1e-30 <= finest <= 1e30, is_pixel_size(pixel_size, finest)
  require is_in_cube(heading, 2e30), is_in_cube(heading * finest, 1.1)
  claim is_in_cube(heading * pixel_size, 1e14)
}

proof fn cells_add_up(pixel: Vec3, point: F64) {
  require is_in_cube(pixel, 1e14), point.abs() <= 3e29
  claim is_in_cube(pixel * (point - 0.5), 2e58)
}

// A spot can be very many pixels away, and a pixel very long, but not both at once.
proof fn way_is_bounded(view: View, spot: Crosshair, direction: Vec3) {
  require view.is_sound(), view.volume.has(spot.cell()), is_short(direction)

  spec (pixel, point) = (view.pixel_in_world(direction), view.point_of(spot))
  claim is_in_cube(pixel * (point.x - 0.5), 2e58) and is_in_cube(pixel * (point.y - 0.5), 2e58)

  spec (axes, camera) = (view.volume.axes, view.camera)
  prove is_short(axes[0]) and is_short(axes[1]) and is_short(axes[2])
  pixel_is_bounded(camera, view.volume.finest_spacing())
  spec way = view.volume.direction_in_world(direction)
  spec (gap, middle) = (view.place_of(spot) - camera.center, camera.size() / 2.0)
  point_is_bounded(camera, view.place_of(spot), view.volume.finest_spacing())
  prove identical(point.x, gap.x / camera.pixel_size() + middle.x)
  prove identical(point.y, gap.y / camera.pixel_size() + middle.y)
  pixels_undo_their_size(way, camera.pixel_size(), gap.x, middle.x)
  pixels_undo_their_size(way, camera.pixel_size(), gap.y, middle.y)
}

proof fn pixels_undo_their_size(way: Vec3, size: F64, gap: F64, middle: F64) {
  spec point = gap / size + middle

  require is_in_cube(way, 3.1), 1e-40 <= size <= 2e43, gap.abs() <= 3e51, 0.0 <= middle <= 1e9
  require point.abs() <= 3e29

  claim is_in_cube(way * size * (point - 0.5), 2e58) by {
    prove if size <= 1e28 { is_in_cube(way * size * (point - 0.5), 2e58) }
  }
}

proof fn sum_is_undone(total: F64, across: F64, below: F64) {
  claim if total.abs() <= 1e51 and across.abs() <= 2e58 and below.abs() <= 2e58 {
    adds_up(total - across - below, across, below, total)
  } by {
    cases total.abs() <= 1e20 and across.abs() <= 1e20 and below.abs() <= 1e20
  }
}

proof fn position_is_bounded_in_world(volume: Volume, crosshair: Crosshair) {
  require volume.has(crosshair.cell())

  spec position = crosshair.position()
  claim is_in_cube(volume.cells_to_world(position), 1e51)

  prove volume.surrounds(position)
  prove is_in_cube(volume.origin, 1e50)
  prove is_short(volume.axes[0]) and is_short(volume.axes[1]) and is_short(volume.axes[2])
  prove is_in_cube(volume.cells_to_grid(position), 2e39)
}
