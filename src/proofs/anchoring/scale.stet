// What the stages share: lengths that are divided by `scale`, and why the volume's own fit it.
// Mend this if `View.fits_scale`, `Crosshair.position` or the limits on a volume change.

part of plane

spec fn is_scale(scale: F64) -> Bool { 1e-31 <= scale <= 1e54 }

// The same, for a scale that's also measured in cells of this spacing.
spec fn is_cell_scale(spacing: F64, scale: F64) -> Bool {
  is_scale(scale) and 1e-30 <= spacing <= 1e30 and 0.5 <= scale / spacing <= 1e25
}

// A spot's position in grid space, divided by the scale.
spec fn View.scaled_position(self, spot: Crosshair, scale: F64) -> Vec3 {
  @volume.cells_to_grid(spot.position()) / scale
}

// The scaled length of a way that's this many pixels right and down.
spec fn scaled_pixels(size: F64, pixels: Vec2, scale: F64) -> Vec2 {
  vec2(size * pixels.x / scale, size * pixels.y / scale)
}

// Whether this many pixels of this size are no longer than a few scales.
spec fn pixels_fit_scale(size: F64, pixels: F64, scale: F64) -> Bool {
  pixels.abs() <= 3.1e29
    and (size * pixels).abs() <= 4.4 * scale
    and (size * pixels / scale).abs() <= 4.5
}

proof fn position_fits_scale(volume: Volume, crosshair: Crosshair, scale: F64) {
  spec position = crosshair.position()

  require volume.has(crosshair.cell()), is_in_cube(volume.extent(), scale / 3200.0)
  require 0.0 <= scale <= 1e23 * volume.finest_spacing()

  claim is_scale(scale) and is_in_cube(position, 1e10) and volume.surrounds(position)
  claim is_in_cube(volume.cells_to_grid(position), 2e39)
  claim is_in_cube(volume.cells_to_grid(position), scale / 3100.0)

  prove volume.surrounds(position)
  part_of_side_fits_scale(position.x, F64(volume.size[0]), volume.spacing[0], scale)
  part_of_side_fits_scale(position.y, F64(volume.size[1]), volume.spacing[1], scale)
  part_of_side_fits_scale(position.z, F64(volume.size[2]), volume.spacing[2], scale)
}

proof fn part_of_side_fits_scale(position: F64, count: F64, spacing: F64, scale: F64) {
  require 1.0 <= count <= 1e9, -0.5 <= position <= count, 1e-30 <= spacing <= 1e30
  require 0.0 <= scale <= 1e54, count * spacing <= scale / 3200.0
  claim (position * spacing).abs() <= scale / 3100.0 and scale >= 1e-31
}

proof fn coordinate_fits_scale(volume: Volume, position: Vec3, axis: Axis, scale: F64) {
  require is_scale(scale), is_in_cube(volume.cells_to_grid(position), scale / 3100.0)
  claim (position.component(axis) * volume.spacing[axis]).abs() <= scale

  prove scale / 3100.0 <= scale
}

// The scale and a pixel are neither too many cells nor too few.
proof fn spacing_is_in_scale(volume: Volume, axis: Axis, size: F64, scale: F64) {
  spec (spacing, finest) = (volume.spacing[axis], volume.finest_spacing())

  require is_pixel_size(size, finest), is_in_cube(volume.extent(), scale / 3200.0)
  require is_scale(scale), scale <= 1e23 * finest

  claim is_cell_scale(spacing, scale) and 1e-20 <= size / spacing <= 1e14

  prove finest <= spacing <= 1.02e9 * finest and spacing <= scale by { cases axis }
  ratios_are_bounded(spacing, finest, size, scale)
}

proof fn ratios_are_bounded(spacing: F64, finest: F64, size: F64, scale: F64) {
  require 1e-30 <= finest <= spacing <= 1e30,
    spacing <= 1.02e9 * finest,
    is_pixel_size(size, finest)
  require is_scale(scale), spacing <= scale <= 1e23 * finest
  claim is_cell_scale(spacing, scale) and 1e-20 <= size / spacing <= 1e14
}

// Scaling a coordinate comes to the same in cells as in the grid.
proof fn cell_position_is_scaled(position: F64, spacing: F64, scale: F64) {
  spec (in_cells, in_grid) = (position / (scale / spacing), position * spacing / scale)

  require is_cell_scale(spacing, scale), position.abs() <= 1e10, (position * spacing).abs() <= scale

  claim in_grid.abs() <= 1.1 and in_cells.abs() <= 1.2 and (in_cells - in_grid).abs() <= 1e-14

  prove in_grid.abs() <= 1.1
  prove (in_cells - in_grid).abs() <= 1e-14 by { cases position >= 0.0 }
}
