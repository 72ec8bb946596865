// Why a slice's thickness, a step and a pixel stay in range when one is measured by another.

part of plane

proof fn step_is_bounded(spacing: F64, share: F64, finest: F64) {
  require 1e-30 <= finest <= spacing <= 1e30, 1e-12 <= share <= 1.01
  claim 1e-31 <= spacing / share <= 2e42 and spacing / share >= 0.9 * finest
}

proof fn layers_are_bounded(thickness: F64, step: F64, finest: F64) {
  require 1e-30 <= finest <= 1e30, is_thickness(thickness, finest)
  require 1e-31 <= step <= 2e42, step >= 0.9 * finest
  claim 0.0 <= thickness / 2.0 / step <= 3e9
}

internal proof fn half_is_bounded(thickness: F64, pixel_size: F64, finest: F64) {
  require 1e-30 <= finest <= 1e30,
    is_pixel_size(pixel_size, finest),
    is_thickness(thickness, finest)
  claim 0.0 <= thickness / 2.0 / pixel_size <= 1e20
}

internal proof fn cells_are_bounded(heading: Vec3, pixel_size: F64, finest: F64) {
  require 1e-30 <= finest <= 1e30, is_pixel_size(pixel_size, finest)
  require is_in_cube(heading, 2e30), is_in_cube(heading * finest, 1.1)
  claim is_in_cube(heading * pixel_size, 1e11)
}

proof fn way_back(position: F64, right: F64, down: F64, point: Vec2) {
  spec across = right * (point.x - 0.5)
  spec below = down * (point.y - 0.5)
  claim if position.abs() <= 1e51
      and ((is_in_square(point, 3e29) and right.abs() <= 1e11 and down.abs() <= 1e11)
        or (is_in_square(point, 1e17) and right.abs() <= 1e41 and down.abs() <= 1e41)) {
    adds_up(position - across - below, across, below, position)
  }

  sum_is_undone(position, across, below)
}

proof fn sum_is_undone(total: F64, across: F64, below: F64) {
  claim if total.abs() <= 1e51 and across.abs() <= 2e58 and below.abs() <= 2e58 {
    adds_up(total - across - below, across, below, total)
  } by {
    cases total.abs() <= 1e20 and across.abs() <= 1e20 and below.abs() <= 1e20
  }
}

proof fn position_is_bounded(volume: Volume, position: Vec3) {
  require volume.surrounds(position)
  claim is_in_cube(volume.cells_to_world(position), 1e51)

  prove is_in_cube(volume.origin, 1e50)
  prove is_short(volume.axes[0]) and is_short(volume.axes[1]) and is_short(volume.axes[2])
  prove is_in_cube(volume.cells_to_grid(position), 2e39)
}
