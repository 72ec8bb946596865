// Why a square slice's lattices, which start from its anchor, still show the crosshair at its
// point. This file has the three results that rules.stet uses. Their stages are in anchoring/:
//
// 1. points.stet is about the camera. The way between two points is the way between their places.
// 2. lifting.stet is about the lens, which lifts that to the way between their positions.
// 3. cells.stet and world.stet put that in each lattice's own units, with clearing.stet's help.
// 4. sums.stet adds up the rounding.
//
// A "way" is a displacement. Each is divided by one `scale`, so that its rounding has a fixed size,
// and scale.stet has the terms for that. Each file says which changes to the code it depends on.

part of plane

// The `cells` lattice shows the crosshair, along an axis that lies in the slice.
internal proof fn cells_show_the_crosshair(view: View, square: Axis, axis: Axis, scale: F64) {
  spec (start, spacing) = (view.anchor(), view.volume.spacing[axis])
  spec (cells, position) = (view.plane().cells, view.crosshair.position())

  require view.is_sound(),
    view.fits_scale(scale),
    view.basis.square_axis() == square,
    axis != square

  claim cells.nearly_shows(position, view.point_of(view.crosshair), axis, scale / spacing)

  spec (lens, size, anchor) = (view.lens(), view.camera.pixel_size(), start.position())
  spec shares = vec2(lens.right.component(axis), lens.down.component(axis))
  spec (from, to) = (view.point_of(start) - 0.5, view.point_of(view.crosshair) - 0.5)
  pixels_lift_to_crosshair(view, start, square, scale)
  position_fits_scale(view.volume, view.crosshair, scale)
  position_fits_scale(view.volume, start, scale)
  pixel_is_bounded(view.camera, view.volume.finest_spacing())
  spacing_is_in_scale(view.volume, axis, size, scale)
  prove identical(cells.right, view.pixel_for_sampling(lens.right))
  prove identical(cells.down, view.pixel_for_sampling(lens.down))
  prove identical(cells.right.component(axis), shares.x / spacing * size)
  prove identical(cells.down.component(axis), shares.y / spacing * size)
  coordinate_fits_scale(view.volume, anchor, axis, scale)
  coordinate_fits_scale(view.volume, position, axis, scale)
  cell_part_adds_up(
    shares,
    spacing,
    size,
    from,
    to,
    anchor.component(axis),
    position.component(axis),
    scale,
  )
  lattice_shows_end(
    cells,
    anchor,
    view.point_of(start),
    position,
    view.point_of(view.crosshair),
    axis,
    scale / spacing,
  )
}

// The `world` lattice does so along any of the world's axes.
internal proof fn world_shows_the_crosshair(view: View, square: Axis, axis: Axis, scale: F64) {
  spec (start, volume) = (view.anchor(), view.volume)
  spec (world, position) = (view.plane().world, view.crosshair.in_world(volume))

  require view.is_sound(), view.fits_scale(scale), view.basis.square_axis() == square
  require volume.world_fits_scale(view.crosshair.position(), scale),
    volume.world_fits_scale(start.position(), scale)

  claim world.nearly_shows(position, view.point_of(view.crosshair), axis, scale)

  spec (lens, size, anchor) = (view.lens(), view.camera.pixel_size(), start.in_world(volume))
  spec row = grid_axes_along(volume, axis)
  spec shares = vec2(row.dot(lens.right), row.dot(lens.down))
  spec (from, to) = (view.point_of(start) - 0.5, view.point_of(view.crosshair) - 0.5)
  pixels_lift_to_crosshair(view, start, square, scale)
  world_position_is_scaled(view, view.crosshair, axis, scale)
  world_position_is_scaled(view, start, axis, scale)
  pixel_is_bounded(view.camera, volume.finest_spacing())
  world_turns_way(
    row,
    lens,
    scaled_pixels(size, to, scale) - scaled_pixels(size, from, scale),
    view.scaled_position(view.crosshair, scale),
    view.scaled_position(start, scale),
  )
  prove identical(world.first, anchor - world.right * from.x - world.down * from.y)
  world_way_is_bounded(view, view.crosshair, axis)
  world_way_is_bounded(view, start, axis)
  origin_cancels(
    shares.dot(scaled_pixels(size, to, scale) - scaled_pixels(size, from, scale)),
    vec2(anchor.component(axis) / scale, position.component(axis) / scale),
    vec2(
      row.dot(view.scaled_position(start, scale)),
      row.dot(view.scaled_position(view.crosshair, scale)),
    ),
    volume.origin.component(axis) / scale,
  )
  world_part_adds_up(
    shares,
    size,
    from,
    to,
    anchor.component(axis),
    position.component(axis),
    scale,
  )
  lattice_shows_end(
    world,
    anchor,
    view.point_of(start),
    position,
    view.point_of(view.crosshair),
    axis,
    scale,
  )
}

// No rounding takes any of a square slice's `cells` off the crosshair's plane.
internal proof fn cells_are_level(view: View, square: Axis) {
  spec (start, cells) = (view.anchor(), view.plane().cells)

  require view.is_sound(), view.basis.square_axis() == square

  claim cells.first.component(square) == view.crosshair.position().component(square)
  claim cells.right.component(square) == 0.0 and cells.down.component(square) == 0.0

  spec (anchor, from) = (start.position(), view.point_of(start) - 0.5)
  prove identical(cells.right, view.pixel_for_sampling(view.lens().right))
  prove identical(cells.down, view.pixel_for_sampling(view.lens().down))
  prove cells.right.component(square) == 0.0 and cells.down.component(square) == 0.0
  prove identical(anchor.component(square), view.crosshair.position().component(square))
  position_is_bounded_in_cells(view.volume, start)
  level_pixels_keep_coordinate(anchor, cells.right, cells.down, view.point_of(start), square)
}
