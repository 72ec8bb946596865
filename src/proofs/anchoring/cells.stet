// Stage 3, for the `cells` lattice. It divides the pixels and the move in the grid by the spacing.
// Mend this if `View.cell_lattice` or `View.pixel_for_sampling` changes.

part of plane

// This is along one axis in the slice. `shares` are the parts of the lens's two moves along it.
proof fn cell_part_adds_up(
  shares: Vec2,
  spacing: F64,
  size: F64,
  from: Vec2,
  to: Vec2,
  start: F64,
  end: F64,
  scale: F64,
) {
  spec steps = vec2(shares.x / spacing * size, shares.y / spacing * size)
  spec (from_way, to_way) = (scaled_pixels(size, from, scale), scaled_pixels(size, to, scale))

  require is_cell_scale(spacing, scale), 1e-40 <= size <= 2e43, 1e-20 <= size / spacing <= 1e14
  require is_in_square(shares, 1.01), is_in_square(steps, 1e14)
  require pixels_fit_scale(size, from.x, scale), pixels_fit_scale(size, from.y, scale)
  require pixels_fit_scale(size, to.x, scale), pixels_fit_scale(size, to.y, scale)
  require start.abs() <= 1e10,
    (start * spacing).abs() <= scale,
    end.abs() <= 1e10,
    (end * spacing).abs() <= scale
  require (shares.dot(to_way - from_way) - (end * spacing / scale - start * spacing / scale)).abs()
    <= 7.1e-13

  claim reaches_via_first_pixel(start, steps.times(from), steps.times(to), end, scale / spacing)

  cell_way_is_scaled(shares.x, spacing, size, from.x, scale)
  cell_way_is_scaled(shares.y, spacing, size, from.y, scale)
  cell_way_is_scaled(shares.x, spacing, size, to.x, scale)
  cell_way_is_scaled(shares.y, spacing, size, to.y, scale)
  cell_position_is_scaled(start, spacing, scale)
  cell_position_is_scaled(end, spacing, scale)
  parts_add_up(
    start,
    steps.times(from),
    steps.times(to),
    end,
    scale / spacing,
    shares,
    from_way,
    to_way,
  )
}

proof fn cell_way_is_scaled(share: F64, spacing: F64, size: F64, pixels: F64, scale: F64) {
  spec (step, in_cells, unit) = (share / spacing * size, size / spacing, scale / spacing)

  require is_cell_scale(spacing, scale), 1e-40 <= size <= 2e43, 1e-20 <= in_cells <= 1e14
  require share.abs() <= 3.1, step.abs() <= 1e14, pixels_fit_scale(size, pixels, scale)

  claim is_scaled_share(step * pixels, unit, share, size * pixels / scale)

  prove (step / in_cells - share).abs() <= 1e-14
  spacing_cancels(size * pixels, spacing, scale)
  pixels_in_cells(size, spacing, pixels, unit)
  way_is_scaled(step, in_cells, pixels, unit)
  shares_agree(
    step * pixels / unit,
    step / in_cells,
    share,
    in_cells * pixels / unit,
    size * pixels / scale,
  )
}

proof fn spacing_cancels(length: F64, spacing: F64, scale: F64) {
  require is_cell_scale(spacing, scale), length.abs() <= 4.4 * scale
  claim (length / spacing).abs() <= 1e26
  claim (length / spacing / (scale / spacing) - length / scale).abs() <= 1e-14
}

proof fn pixels_in_cells(size: F64, spacing: F64, pixels: F64, unit: F64) {
  spec cells = size * pixels / spacing

  require 1e-30 <= spacing <= 1e30, 0.5 <= unit <= 1e25, 1e-40 <= size <= 2e43
  require 1e-20 <= size / spacing <= 1e14, pixels.abs() <= 3.1e29, (size * pixels).abs() <= 1e55
  require cells.abs() <= 1e26, (cells / unit).abs() <= 4.6

  claim (size / spacing * pixels / unit - cells / unit).abs() <= 1e-14 by { cases pixels >= 0.0 }
}

// This and the next are for the axis that the slice faces along.
proof fn position_is_bounded_in_cells(volume: Volume, crosshair: Crosshair) {
  require volume.has(crosshair.cell())
  claim is_in_cube(crosshair.position(), 1e10)

  prove volume.surrounds(crosshair.position())
}

proof fn level_pixels_keep_coordinate(
  start: Vec3,
  right: Vec3,
  down: Vec3,
  point: Vec2,
  axis: Axis,
) {
  spec pixels = point - 0.5

  require right.component(axis) == 0.0, down.component(axis) == 0.0
  require start.component(axis).abs() <= 1e10, is_in_square(point, 3e29)

  claim (start - right * pixels.x - down * pixels.y).component(axis) == start.component(axis) by {
    cases axis
  }
}
