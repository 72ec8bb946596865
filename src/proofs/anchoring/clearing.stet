// Why keeping a position in the world clear of its cell's faces moves it too little to matter.
// Mend this if `Crosshair.clear_of_rounding`, `Volume.world_rounding` or `max_offset` changes.

part of plane

// These two spell out `Coordinate.as_shown` and `Coordinate.clear_of_faces`.
spec fn shown_offset(offset: F64) -> F64 { offset.clamp(-0.499999, 0.499999) }

spec fn cleared_offset(offset: F64, margin: F64) -> F64 {
  offset.clamp(-max(0.5 - margin, 0.0), max(0.5 - margin, 0.0))
}

proof fn clearing_is_slight(view: View, spot: Crosshair, axis: Axis, scale: F64) {
  spec (volume, position) = (view.volume, spot.position())
  spec cleared = spot.clear_of_rounding(volume).position()
  spec (a, b, spacing) = (cleared.component(axis), position.component(axis), volume.spacing[axis])

  require view.is_sound(),
    view.volume.has(spot.cell()),
    view.fits_scale(scale),
    volume.world_fits_scale(position, scale)

  claim (a * spacing / scale - b * spacing / scale).abs() <= 3.2e-14

  spec distance = max(volume.origin.max_abs_component(), volume.cells_to_grid(position).length())
  position_fits_scale(volume, spot, scale)
  position_fits_scale(volume, spot.clear_of_rounding(volume), scale)
  pixel_is_bounded(view.camera, volume.finest_spacing())
  spacing_is_in_scale(volume, axis, view.camera.pixel_size(), scale)
  spec (cell, offset) = (spot.along[axis].cell, spot.along[axis].offset)
  prove 0.0 <= distance <= scale
  coordinate_fits_scale(volume, cleared, axis, scale)
  coordinate_fits_scale(volume, position, axis, scale)
  cell_position_is_scaled(a, spacing, scale)
  cell_position_is_scaled(b, spacing, scale)
  margin_is_bounded(distance, spacing, scale)
  clearing_clamps(volume, spot, axis)
  prove identical(volume.world_rounding(position, axis), distance * 2e-15 / spacing)
  nudge_is_slight(F64(cell), offset, distance * 2e-15 / spacing, scale / spacing)
  spec unit = scale / spacing
  prove (a / unit - b / unit).abs() <= 1e-14
  units_agree(vec2(a / unit, b / unit), vec2(a * spacing / scale, b * spacing / scale))
}

proof fn units_agree(in_cells: Vec2, in_grid: Vec2) {
  require is_in_square(in_grid, 1.1), is_in_square(in_cells - in_grid, 1e-14)
  require (in_cells.x - in_cells.y).abs() <= 1e-14
  claim (in_grid.x - in_grid.y).abs() <= 3.2e-14
}

proof fn clearing_clamps(volume: Volume, crosshair: Crosshair, axis: Axis) {
  spec (cell, offset) = (F64(crosshair.along[axis].cell), crosshair.along[axis].offset)
  spec cleared = crosshair.clear_of_rounding(volume)
  spec margin = volume.world_rounding(crosshair.position(), axis)

  require volume.has(crosshair.cell())

  claim identical(crosshair.position().component(axis), cell + shown_offset(offset))
  claim identical(
    cleared.position().component(axis),
    cell + shown_offset(cleared_offset(offset, margin)),
  )

  prove volume.surrounds(crosshair.position())
}

proof fn margin_is_bounded(distance: F64, spacing: F64, scale: F64) {
  require is_cell_scale(spacing, scale), 0.0 <= distance <= scale
  claim 0.0 <= distance * 2e-15 / spacing <= 3e-15 * (scale / spacing)
}

proof fn nudge_is_slight(cell: F64, offset: F64, margin: F64, unit: F64) {
  spec (before, after) = (shown_offset(offset), shown_offset(cleared_offset(offset, margin)))

  require 0.0 <= cell <= 1e9,
    offset.abs() <= 0.5,
    0.5 <= unit <= 1e25,
    0.0 <= margin <= 3e-15 * unit
  require ((cell + before) / unit).abs() <= 1.2

  claim ((cell + after) / unit - (cell + before) / unit).abs() <= 1e-14

  prove cell <= 2.5 * unit
  prove (after - before).abs() <= 4e-15 * unit
  prove ((after - before) / unit).abs() <= 5e-15
  cell_cancels(cell, after, before, unit)
}

proof fn cell_cancels(cell: F64, a: F64, b: F64, unit: F64) {
  require 0.0 <= cell <= 1e9,
    a.abs() <= 0.5,
    b.abs() <= 0.5,
    0.5 <= unit <= 1e25,
    cell <= 2.5 * unit
  claim ((cell + a) / unit - (cell + b) / unit - (a - b) / unit).abs() <= 4e-15
}
