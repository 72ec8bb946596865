// Stage 3, for the `world` lattice. It turns the pixels and the move in the grid into the world,
// where the origin cancels.
// Mend this if `View.world_lattice`, `View.pixel_in_world` or `Volume.cells_to_world` changes.

part of plane

// How far each of the grid's axes goes along one of the world's.
spec fn grid_axes_along(volume: Volume, axis: Axis) -> Vec3 {
  vec3(
    volume.axes[0].component(axis),
    volume.axes[1].component(axis),
    volume.axes[2].component(axis),
  )
}

// A spot's scaled position in the world is the origin's, plus its turned position in the grid.
proof fn world_position_is_scaled(view: View, spot: Crosshair, axis: Axis, scale: F64) {
  spec (volume, row) = (view.volume, grid_axes_along(view.volume, axis))
  spec (part, origin) = (spot.in_world(volume).component(axis), volume.origin.component(axis))

  require view.is_sound(),
    view.volume.has(spot.cell()),
    view.fits_scale(scale),
    volume.world_fits_scale(spot.position(), scale)

  claim is_scale(scale) and is_short(row) and is_in_cube(view.scaled_position(spot, scale), 3.3e-4)
  claim part.abs() <= 1e51 and (part / scale).abs() <= 2.0 and (origin / scale).abs() <= 1.1
  claim (part / scale - (origin / scale + row.dot(view.scaled_position(spot, scale)))).abs()
    <= 1.2e-13

  spec cleared = spot.clear_of_rounding(volume)
  spec in_grid = volume.cells_to_grid(cleared.position())
  prove is_short(volume.axes[0]) and is_short(volume.axes[1]) and is_short(volume.axes[2])
  point_is_scaled(view, spot, scale)
  position_fits_scale(volume, spot, scale)
  position_fits_scale(volume, cleared, scale)
  position_is_bounded_in_world(volume, cleared)
  clearing_is_slight(view, spot, 0, scale)
  clearing_is_slight(view, spot, 1, scale)
  clearing_is_slight(view, spot, 2, scale)
  prove identical(part, origin + row.dot(in_grid)) by { cases axis }
  origin_is_scaled(origin, in_grid, view.scaled_position(spot, scale), row, scale)
}

proof fn origin_is_scaled(origin: F64, v: Vec3, near: Vec3, row: Vec3, scale: F64) {
  spec part = (origin + row.dot(v)) / scale

  require is_scale(scale), is_short(row), origin.abs() <= scale, is_in_cube(near, 3.3e-4)
  require is_in_cube(v, 2e39), is_in_cube(v, scale / 3100.0), are_near(v / scale, near, 3.2e-14)

  claim part.abs() <= 2.0 and (origin / scale).abs() <= 1.1
  claim (part - (origin / scale + row.dot(near))).abs() <= 1.2e-13

  prove is_in_cube(v / scale, 3.3e-4) and (origin / scale).abs() <= 1.1
  prove (part - (origin / scale + row.dot(v / scale))).abs() <= 1e-14
  prove (row.dot(v / scale) - row.dot(near)).abs() <= 1e-13
}

proof fn world_way_is_bounded(view: View, spot: Crosshair, axis: Axis) {
  spec (row, lens) = (grid_axes_along(view.volume, axis), view.lens())
  spec steps = vec2(row.dot(lens.right), row.dot(lens.down)) * view.camera.pixel_size()

  require view.is_sound(), view.volume.has(spot.cell())

  claim identical(view.pixel_in_world(lens.right).component(axis), steps.x)
  claim identical(view.pixel_in_world(lens.down).component(axis), steps.y)
  claim is_in_square(steps.times(view.point_of(spot) - 0.5), 2e58)

  way_is_bounded(view, spot, lens.right)
  way_is_bounded(view, spot, lens.down)
}

// Turning keeps a lifted way near the move that it was near in the grid.
proof fn world_turns_way(row: Vec3, lens: Lens, way: Vec2, end: Vec3, begin: Vec3) {
  spec shares = vec2(row.dot(lens.right), row.dot(lens.down))

  require is_short(row), is_short(lens.right), is_short(lens.down), is_in_square(way, 10.0)
  require is_in_cube(begin, 3.3e-4),
    is_in_cube(end, 3.3e-4),
    are_near(lens.lift(way), end - begin, 7.1e-13)

  claim is_in_square(shares, 3.1)
  claim (shares.dot(way) - (row.dot(end) - row.dot(begin))).abs() <= 2.31e-12

  prove (shares.dot(way) - row.dot(lens.lift(way))).abs() <= 1.4e-13
  prove (row.dot(lens.lift(way)) - row.dot(end - begin)).abs() <= 2.16e-12
  prove (row.dot(end - begin) - (row.dot(end) - row.dot(begin))).abs() <= 1e-16
}

// Each pair is for the start of a way and its end.
proof fn origin_cancels(way: F64, parts: Vec2, from_origin: Vec2, origin: F64) {
  require is_in_square(parts, 2.0), origin.abs() <= 1.1
  require (parts.x - (origin + from_origin.x)).abs() <= 1.2e-13
  require (parts.y - (origin + from_origin.y)).abs() <= 1.2e-13
  require (way - (from_origin.y - from_origin.x)).abs() <= 2.31e-12
  claim (way - (parts.y - parts.x)).abs() <= 2.6e-12
}

// This is along one of the world's axes. `shares` are the parts of the lens's two moves along it.
proof fn world_part_adds_up(
  shares: Vec2,
  size: F64,
  from: Vec2,
  to: Vec2,
  start: F64,
  end: F64,
  scale: F64,
) {
  spec steps = shares * size
  spec (from_way, to_way) = (scaled_pixels(size, from, scale), scaled_pixels(size, to, scale))

  require is_scale(scale), 1e-40 <= size <= 2e43, is_in_square(shares, 3.1)
  require pixels_fit_scale(size, from.x, scale), pixels_fit_scale(size, from.y, scale)
  require pixels_fit_scale(size, to.x, scale), pixels_fit_scale(size, to.y, scale)
  require start.abs() <= 1e51,
    end.abs() <= 1e51,
    (start / scale).abs() <= 2.0,
    (end / scale).abs() <= 2.0
  require (shares.dot(to_way - from_way) - (end / scale - start / scale)).abs() <= 2.6e-12

  require is_in_square(steps.times(from), 2e58), is_in_square(steps.times(to), 2e58)

  claim reaches_via_first_pixel(start, steps.times(from), steps.times(to), end, scale)

  world_way_is_scaled(shares.x, size, from.x, scale)
  world_way_is_scaled(shares.y, size, from.y, scale)
  world_way_is_scaled(shares.x, size, to.x, scale)
  world_way_is_scaled(shares.y, size, to.y, scale)
  parts_add_up(start, steps.times(from), steps.times(to), end, scale, shares, from_way, to_way)
}

proof fn world_way_is_scaled(share: F64, size: F64, pixels: F64, scale: F64) {
  require 1e-40 <= size <= 2e43,
    share.abs() <= 3.1,
    is_scale(scale),
    pixels_fit_scale(size, pixels, scale)
  require (share * size * pixels).abs() <= 2e58
  claim is_scaled_share(share * size * pixels, scale, share, size * pixels / scale)

  spec length = size * pixels / scale
  way_is_scaled(share * size, size, pixels, scale)
  shares_agree(share * size * pixels / scale, share * size / size, share, length, length)
}
