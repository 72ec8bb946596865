// Why a square slice's lattices, which start from its anchor, still show the crosshair at its
// point. The way between their two points is the way between their places, which the lens lifts to
// the way between their positions. Each length is divided by one `scale`, so its rounding has a
// fixed size.

part of plane

internal proof fn cells_show_the_crosshair(view: View, square: Axis, axis: Axis, scale: F64) {
  spec (start, spacing) = (view.anchor(), view.volume.spacing[axis])
  spec (cells, position) = (view.plane().cells, view.crosshair.position())

  require view.is_sound(),
    view.fits_scale(scale),
    view.basis.square_axis() == square,
    axis != square

  claim cells.nearly_shows(position, view.point_of(view.crosshair), axis, scale / spacing)

  spec (lens, size, anchor) = (view.lens(), view.camera.pixel_size(), start.position())
  spec shares = vec2(lens.right.component(axis), lens.down.component(axis))
  spec (from, to) = (view.point_of(start) - 0.5, view.point_of(view.crosshair) - 0.5)
  pixels_lift_to_crosshair(view, start, square, scale)
  position_fits_scale(view.volume, view.crosshair, scale)
  position_fits_scale(view.volume, start, scale)
  pixel_is_bounded(view.camera, view.volume.finest_spacing())
  spacing_is_in_scale(view.volume, axis, size, scale)
  prove identical(cells.right, view.pixel_for_sampling(lens.right))
  prove identical(cells.down, view.pixel_for_sampling(lens.down))
  prove identical(cells.right.component(axis), shares.x / spacing * size)
  prove identical(cells.down.component(axis), shares.y / spacing * size)
  coordinate_fits_scale(view.volume, anchor, axis, scale)
  coordinate_fits_scale(view.volume, position, axis, scale)
  cell_part_adds_up(
    shares,
    spacing,
    size,
    from,
    to,
    anchor.component(axis),
    position.component(axis),
    scale,
  )
  lattice_shows_end(
    cells,
    anchor,
    view.point_of(start),
    position,
    view.point_of(view.crosshair),
    axis,
    scale / spacing,
  )
}

internal proof fn world_shows_the_crosshair(view: View, square: Axis, axis: Axis, scale: F64) {
  spec (start, volume) = (view.anchor(), view.volume)
  spec (world, position) = (view.plane().world, view.crosshair.in_world(volume))

  require view.is_sound(), view.fits_scale(scale), view.basis.square_axis() == square
  require volume.world_fits_scale(view.crosshair.position(), scale),
    volume.world_fits_scale(start.position(), scale)

  claim world.nearly_shows(position, view.point_of(view.crosshair), axis, scale)

  spec (lens, size, anchor) = (view.lens(), view.camera.pixel_size(), start.in_world(volume))
  spec row = grid_axes_along(volume, axis)
  spec shares = vec2(row.dot(lens.right), row.dot(lens.down))
  spec (from, to) = (view.point_of(start) - 0.5, view.point_of(view.crosshair) - 0.5)
  pixels_lift_to_crosshair(view, start, square, scale)
  world_position_is_scaled(view, view.crosshair, axis, scale)
  world_position_is_scaled(view, start, axis, scale)
  pixel_is_bounded(view.camera, volume.finest_spacing())
  world_turns_way(
    row,
    lens,
    scaled_pixels(size, to, scale) - scaled_pixels(size, from, scale),
    view.scaled_position(view.crosshair, scale),
    view.scaled_position(start, scale),
  )
  prove identical(world.first, anchor - world.right * from.x - world.down * from.y)
  world_way_is_bounded(view, view.crosshair, axis)
  world_way_is_bounded(view, start, axis)
  origin_cancels(
    shares.dot(scaled_pixels(size, to, scale) - scaled_pixels(size, from, scale)),
    vec2(anchor.component(axis) / scale, position.component(axis) / scale),
    vec2(
      row.dot(view.scaled_position(start, scale)),
      row.dot(view.scaled_position(view.crosshair, scale)),
    ),
    volume.origin.component(axis) / scale,
  )
  world_part_adds_up(
    shares,
    size,
    from,
    to,
    anchor.component(axis),
    position.component(axis),
    scale,
  )
  lattice_shows_end(
    world,
    anchor,
    view.point_of(start),
    position,
    view.point_of(view.crosshair),
    axis,
    scale,
  )
}

// No rounding takes any of a square slice's `cells` off the crosshair's plane.
internal proof fn cells_are_level(view: View, square: Axis) {
  spec (start, cells) = (view.anchor(), view.plane().cells)

  require view.is_sound(), view.basis.square_axis() == square

  claim cells.first.component(square) == view.crosshair.position().component(square)
  claim cells.right.component(square) == 0.0 and cells.down.component(square) == 0.0

  spec (anchor, from) = (start.position(), view.point_of(start) - 0.5)
  prove identical(cells.right, view.pixel_for_sampling(view.lens().right))
  prove identical(cells.down, view.pixel_for_sampling(view.lens().down))
  prove cells.right.component(square) == 0.0 and cells.down.component(square) == 0.0
  prove identical(anchor.component(square), view.crosshair.position().component(square))
  position_is_bounded_in_cells(view.volume, start)
  level_pixels_keep_coordinate(anchor, cells.right, cells.down, view.point_of(start), square)
}

proof fn position_is_bounded_in_cells(volume: Volume, crosshair: Crosshair) {
  require volume.has(crosshair.cell())
  claim is_in_cube(crosshair.position(), 1e10)

  prove volume.surrounds(crosshair.position())
}

proof fn level_pixels_keep_coordinate(
  start: Vec3,
  right: Vec3,
  down: Vec3,
  point: Vec2,
  axis: Axis,
) {
  spec pixels = point - 0.5

  require right.component(axis) == 0.0, down.component(axis) == 0.0
  require start.component(axis).abs() <= 1e10, is_in_square(point, 3e29)

  claim (start - right * pixels.x - down * pixels.y).component(axis) == start.component(axis) by {
    cases axis
  }
}

proof fn lattice_shows_end(
  lattice: Lattice,
  start: Vec3,
  from: Vec2,
  end: Vec3,
  to: Vec2,
  axis: Axis,
  scale: F64,
) {
  spec steps = vec2(lattice.right.component(axis), lattice.down.component(axis))

  require identical(
    lattice.first,
    start - lattice.right * (from.x - 0.5) - lattice.down * (from.y - 0.5),
  )
  require reaches_via_first_pixel(
    start.component(axis),
    steps.times(from - 0.5),
    steps.times(to - 0.5),
    end.component(axis),
    scale,
  )

  claim lattice.nearly_shows(end, to, axis, scale) by { cases axis }
}

spec fn is_scale(scale: F64) -> Bool { 1e-31 <= scale <= 1e54 }

spec fn is_cell_scale(spacing: F64, scale: F64) -> Bool {
  is_scale(scale) and 1e-30 <= spacing <= 1e30 and 0.5 <= scale / spacing <= 1e25
}

spec fn View.scaled_position(self, spot: Crosshair, scale: F64) -> Vec3 {
  @volume.cells_to_grid(spot.position()) / scale
}

// The scaled place of a pane's first pixel.
spec fn scaled_first_pixel(camera: Camera, scale: F64) -> Vec2 {
  camera.center / scale - (camera.size() / 2.0 - 0.5) * camera.pixel_size() / scale
}

// The scaled length of a way that's this many pixels right and down.
spec fn scaled_pixels(size: F64, pixels: Vec2, scale: F64) -> Vec2 {
  vec2(size * pixels.x / scale, size * pixels.y / scale)
}

spec fn pixels_fit_scale(size: F64, pixels: F64, scale: F64) -> Bool {
  pixels.abs() <= 3.1e29
    and (size * pixels).abs() <= 4.4 * scale
    and (size * pixels / scale).abs() <= 4.5
}

// Whether a lattice goes this share of a scaled length, along one axis.
spec fn is_scaled_share(way: F64, scale: F64, share: F64, length: F64) -> Bool {
  way.abs() <= 2e58
    and (way / scale).abs() <= 17.0
    and (way / scale - share * length).abs() <= 1.5e-13
}

// Whether it leads from `start` to `end` to go back by two ways, and then on by two others.
spec fn reaches_via_first_pixel(start: F64, from: Vec2, to: Vec2, end: F64, scale: F64) -> Bool {
  (start - from.x - from.y + to.x + to.y - end).abs() <= 4e-12 * scale
}

// From pixels to positions in the grid.
proof fn pixels_lift_to_crosshair(view: View, start: Crosshair, square: Axis, scale: F64) {
  spec (from, to) = (view.point_of(start) - 0.5, view.point_of(view.crosshair) - 0.5)
  spec size = view.camera.pixel_size()
  spec way = scaled_pixels(size, to, scale) - scaled_pixels(size, from, scale)
  spec (begin, end) =
    (view.scaled_position(start, scale), view.scaled_position(view.crosshair, scale))

  require view.is_sound(),
    view.volume.has(start.cell()),
    view.fits_scale(scale),
    view.basis.square_axis() == square
  require identical(start.along[square], view.crosshair.along[square])

  claim pixels_fit_scale(size, from.x, scale) and pixels_fit_scale(size, from.y, scale)
  claim pixels_fit_scale(size, to.x, scale) and pixels_fit_scale(size, to.y, scale)
  claim is_in_square(way, 10.0) and are_near(view.lens().lift(way), end - begin, 7.1e-13)

  point_is_scaled(view, view.crosshair, scale)
  point_is_scaled(view, start, scale)
  if square != 0 { lens_is_undone(view.exaggeration, view.basis, square, 0) }
  if square != 1 { lens_is_undone(view.exaggeration, view.basis, square, 1) }
  if square != 2 { lens_is_undone(view.exaggeration, view.basis, square, 2) }
  way_is_lifted(
    view.lens(),
    square,
    begin,
    end,
    scaled_pixels(size, from, scale),
    scaled_pixels(size, to, scale),
    scaled_first_pixel(view.camera, scale),
  )
}

proof fn point_is_scaled(view: View, spot: Crosshair, scale: F64) {
  spec (camera, lens, pixels) = (view.camera, view.lens(), view.point_of(spot) - 0.5)
  spec (size, position) = (camera.pixel_size(), view.scaled_position(spot, scale))

  require view.is_sound(), view.volume.has(spot.cell()), view.fits_scale(scale)

  claim is_in_cube(position, 3.3e-4) and is_in_square(scaled_first_pixel(camera, scale), 2.2)
  claim pixels_fit_scale(size, pixels.x, scale) and pixels_fit_scale(size, pixels.y, scale)
  claim is_in_square(
    scaled_pixels(size, pixels, scale) + scaled_first_pixel(camera, scale) - lens.project(position),
    4.6e-14,
  )

  spec place = view.place_of(spot)
  pixel_is_bounded(camera, view.volume.finest_spacing())
  position_fits_scale(view.volume, spot, scale)
  dot_is_scaled(view.volume.cells_to_grid(spot.position()), lens.to_x, scale)
  dot_is_scaled(view.volume.cells_to_grid(spot.position()), lens.to_y, scale)
  point_is_bounded(camera, place, view.volume.finest_spacing())
  pixels_are_scaled(size, place.x, camera.center.x, camera.size().x, scale)
  pixels_are_scaled(size, place.y, camera.center.y, camera.size().y, scale)
  prove is_in_square(
    scaled_pixels(size, pixels, scale) + scaled_first_pixel(camera, scale) - place / scale,
    2.5e-14,
  )
  prove is_in_square(place / scale - lens.project(position), 1e-14)
  gaps_add_up(
    Vec3.of(scaled_pixels(size, pixels, scale) + scaled_first_pixel(camera, scale), 0.0),
    Vec3.of(place / scale, 0.0),
    Vec3.of(lens.project(position), 0.0),
    2.5e-14,
    1e-14,
  )
}

proof fn position_fits_scale(volume: Volume, crosshair: Crosshair, scale: F64) {
  spec position = crosshair.position()

  require volume.has(crosshair.cell()), is_in_cube(volume.extent(), scale / 3200.0)
  require 0.0 <= scale <= 1e23 * volume.finest_spacing()

  claim is_scale(scale) and is_in_cube(position, 1e10) and volume.surrounds(position)
  claim is_in_cube(volume.cells_to_grid(position), 2e39)
  claim is_in_cube(volume.cells_to_grid(position), scale / 3100.0)

  prove volume.surrounds(position)
  part_of_side_fits_scale(position.x, F64(volume.size[0]), volume.spacing[0], scale)
  part_of_side_fits_scale(position.y, F64(volume.size[1]), volume.spacing[1], scale)
  part_of_side_fits_scale(position.z, F64(volume.size[2]), volume.spacing[2], scale)
}

proof fn part_of_side_fits_scale(position: F64, count: F64, spacing: F64, scale: F64) {
  require 1.0 <= count <= 1e9, -0.5 <= position <= count, 1e-30 <= spacing <= 1e30
  require 0.0 <= scale <= 1e54, count * spacing <= scale / 3200.0
  claim (position * spacing).abs() <= scale / 3100.0 and scale >= 1e-31
}

proof fn coordinate_fits_scale(volume: Volume, position: Vec3, axis: Axis, scale: F64) {
  require is_scale(scale), is_in_cube(volume.cells_to_grid(position), scale / 3100.0)
  claim (position.component(axis) * volume.spacing[axis]).abs() <= scale

  prove scale / 3100.0 <= scale
}

proof fn dot_is_scaled(v: Vec3, direction: Vec3, scale: F64) {
  require is_scale(scale), is_in_cube(direction, 1010.0)
  require is_in_cube(v, 2e39), is_in_cube(v, scale / 3100.0)
  claim is_in_cube(v / scale, 3.3e-4) and v.dot(direction).abs() <= scale
  claim (v / scale).dot(direction).abs() <= 1.1
  claim (v.dot(direction) / scale - (v / scale).dot(direction)).abs() <= 1e-14
}

proof fn pixels_are_scaled(size: F64, place: F64, center: F64, count: F64, scale: F64) {
  spec point = (place - center) / size + count / 2.0
  spec (length, half) = (size * (point - 0.5), (count / 2.0 - 0.5) * size)
  spec corner = center / scale - half / scale

  require 1e-40 <= size <= 2e43, 1.0 <= count <= 1e9, is_scale(scale), point.abs() <= 3e29
  require place.abs() <= scale, center.abs() <= scale, count * size <= scale

  claim pixels_fit_scale(size, point - 0.5, scale) and corner.abs() <= 2.2
  claim (length / scale + corner - place / scale).abs() <= 2.5e-14

  pixels_are_a_length(size, place, center, count, scale)
  prove ((length - (place - center + half)) / scale).abs() <= 6e-15
  quotients_add_up(length, place, center, half, scale)
}

proof fn pixels_are_a_length(size: F64, place: F64, center: F64, count: F64, scale: F64) {
  spec middle = count / 2.0
  spec pixels = (place - center) / size + middle - 0.5

  require 1e-40 <= size <= 2e43, 1.0 <= count <= 1e9, is_scale(scale), pixels.abs() <= 3.1e29
  require place.abs() <= scale, center.abs() <= scale, count * size <= scale

  claim (size * pixels).abs() <= 4.4 * scale and ((middle - 0.5) * size).abs() <= scale
  claim (size * pixels - (place - center + (middle - 0.5) * size)).abs() <= 5e-15 * scale

  prove middle * size <= scale and size <= 1.01 * scale
  prove (size * pixels).abs() <= 2e58 by { cases size <= 1e28 }
}

proof fn quotients_add_up(a: F64, b: F64, c: F64, d: F64, scale: F64) {
  require is_scale(scale), a.abs() <= 4.4 * scale, is_in_cube(vec3(b, c, d), scale)
  claim (a / scale).abs() <= 4.5 and is_in_cube(vec3(b, c, d) / scale, 1.05)
  claim (a / scale + (c / scale - d / scale) - b / scale - (a - (b - c + d)) / scale).abs()
    <= 1.5e-14
}

proof fn way_is_lifted(
  lens: Lens,
  square: Axis,
  begin: Vec3,
  end: Vec3,
  from: Vec2,
  to: Vec2,
  corner: Vec2,
) {
  require lens.is_sound(), is_in_cube(begin, 3.3e-4), is_in_cube(end, 3.3e-4)
  require end.component(square) == begin.component(square)
  require square == 0 or lens.undoes(0),
    square == 1 or lens.undoes(1),
    square == 2 or lens.undoes(2)
  require is_in_square(from, 4.5), is_in_square(to, 4.5), is_in_square(corner, 2.2)
  require is_in_square(from + corner - lens.project(begin), 4.6e-14)
  require is_in_square(to + corner - lens.project(end), 4.6e-14)
  claim is_in_square(to - from, 10.0) and are_near(lens.lift(to - from), end - begin, 7.1e-13)

  spec (move, seen) = (end - begin, lens.project(end) - lens.project(begin))
  prove is_in_square(lens.project(begin), 1.1) and is_in_square(lens.project(end), 1.1)
  prove is_in_square(to - from - seen, 1e-13)
  lifts_are_near(lens.right, lens.down, to - from, seen, 1e-13)
  move_is_undone(lens, square, begin, end)
  gaps_add_up(lens.lift(to - from), lens.lift(seen), move, 2.34e-13, 4.6e-13)
}

proof fn move_is_undone(lens: Lens, square: Axis, begin: Vec3, end: Vec3) {
  require lens.is_sound(), is_in_cube(begin, 3.3e-4), is_in_cube(end, 3.3e-4)
  require end.component(square) == begin.component(square)
  require square == 0 or lens.undoes(0),
    square == 1 or lens.undoes(1),
    square == 2 or lens.undoes(2)
  claim are_near(lens.lift(lens.project(end) - lens.project(begin)), end - begin, 4.6e-13)

  spec (x, y, z) = (lens.lifted_unit(0), lens.lifted_unit(1), lens.lifted_unit(2))
  spec move = end - begin
  lens_is_linear(lens, begin, end)
  units_add_up(x, y, z, square, move)
  gaps_add_up(
    lens.lift(lens.project(end) - lens.project(begin)),
    x * move.x + y * move.y + z * move.z,
    move,
    2e-14,
    4.2e-13,
  )
}

proof fn lens_is_linear(lens: Lens, begin: Vec3, end: Vec3) {
  spec (x, y, z) = (lens.lifted_unit(0), lens.lifted_unit(1), lens.lifted_unit(2))
  spec (move, lifted) = (end - begin, lens.lift(lens.project(end) - lens.project(begin)))

  require lens.is_sound(), is_in_cube(begin, 3.3e-4), is_in_cube(end, 3.3e-4)

  claim is_in_cube(x, 2100.0) and is_in_cube(y, 2100.0) and is_in_cube(z, 2100.0)
  claim are_near(lifted, x * move.x + y * move.y + z * move.z, 2e-14)
}

proof fn units_add_up(x: Vec3, y: Vec3, z: Vec3, square: Axis, move: Vec3) {
  require is_in_cube(x, 2100.0), is_in_cube(y, 2100.0), is_in_cube(z, 2100.0)
  require is_in_cube(move, 6.7e-4), move.component(square) == 0.0
  require square == 0 or are_near(x, x_y_z[0], 3e-10)
  require square == 1 or are_near(y, x_y_z[1], 3e-10)
  require square == 2 or are_near(z, x_y_z[2], 3e-10)
  claim are_near(x * move.x + y * move.y + z * move.z, move, 4.2e-13) by { cases square }
}

// The rest goes from the grid to each lattice's own units.

proof fn spacing_is_in_scale(volume: Volume, axis: Axis, size: F64, scale: F64) {
  spec (spacing, finest) = (volume.spacing[axis], volume.finest_spacing())

  require is_pixel_size(size, finest), is_in_cube(volume.extent(), scale / 3200.0)
  require is_scale(scale), scale <= 1e23 * finest

  claim is_cell_scale(spacing, scale) and 1e-20 <= size / spacing <= 1e14

  prove finest <= spacing <= 1.02e9 * finest and spacing <= scale by { cases axis }
  ratios_are_bounded(spacing, finest, size, scale)
}

proof fn ratios_are_bounded(spacing: F64, finest: F64, size: F64, scale: F64) {
  require 1e-30 <= finest <= spacing <= 1e30,
    spacing <= 1.02e9 * finest,
    is_pixel_size(size, finest)
  require is_scale(scale), spacing <= scale <= 1e23 * finest
  claim is_cell_scale(spacing, scale) and 1e-20 <= size / spacing <= 1e14
}

proof fn cell_part_adds_up(
  shares: Vec2,
  spacing: F64,
  size: F64,
  from: Vec2,
  to: Vec2,
  start: F64,
  end: F64,
  scale: F64,
) {
  spec steps = vec2(shares.x / spacing * size, shares.y / spacing * size)
  spec (from_way, to_way) = (scaled_pixels(size, from, scale), scaled_pixels(size, to, scale))

  require is_cell_scale(spacing, scale), 1e-40 <= size <= 2e43, 1e-20 <= size / spacing <= 1e14
  require is_in_square(shares, 1.01), is_in_square(steps, 1e14)
  require pixels_fit_scale(size, from.x, scale), pixels_fit_scale(size, from.y, scale)
  require pixels_fit_scale(size, to.x, scale), pixels_fit_scale(size, to.y, scale)
  require start.abs() <= 1e10,
    (start * spacing).abs() <= scale,
    end.abs() <= 1e10,
    (end * spacing).abs() <= scale
  require (shares.dot(to_way - from_way) - (end * spacing / scale - start * spacing / scale)).abs()
    <= 7.1e-13

  claim reaches_via_first_pixel(start, steps.times(from), steps.times(to), end, scale / spacing)

  cell_way_is_scaled(shares.x, spacing, size, from.x, scale)
  cell_way_is_scaled(shares.y, spacing, size, from.y, scale)
  cell_way_is_scaled(shares.x, spacing, size, to.x, scale)
  cell_way_is_scaled(shares.y, spacing, size, to.y, scale)
  cell_position_is_scaled(start, spacing, scale)
  cell_position_is_scaled(end, spacing, scale)
  parts_add_up(
    start,
    steps.times(from),
    steps.times(to),
    end,
    scale / spacing,
    shares,
    from_way,
    to_way,
  )
}

proof fn world_part_adds_up(
  shares: Vec2,
  size: F64,
  from: Vec2,
  to: Vec2,
  start: F64,
  end: F64,
  scale: F64,
) {
  spec steps = shares * size
  spec (from_way, to_way) = (scaled_pixels(size, from, scale), scaled_pixels(size, to, scale))

  require is_scale(scale), 1e-40 <= size <= 2e43, is_in_square(shares, 3.1)
  require pixels_fit_scale(size, from.x, scale), pixels_fit_scale(size, from.y, scale)
  require pixels_fit_scale(size, to.x, scale), pixels_fit_scale(size, to.y, scale)
  require start.abs() <= 1e51,
    end.abs() <= 1e51,
    (start / scale).abs() <= 2.0,
    (end / scale).abs() <= 2.0
  require (shares.dot(to_way - from_way) - (end / scale - start / scale)).abs() <= 2.6e-12

  require is_in_square(steps.times(from), 2e58), is_in_square(steps.times(to), 2e58)

  claim reaches_via_first_pixel(start, steps.times(from), steps.times(to), end, scale)

  world_way_is_scaled(shares.x, size, from.x, scale)
  world_way_is_scaled(shares.y, size, from.y, scale)
  world_way_is_scaled(shares.x, size, to.x, scale)
  world_way_is_scaled(shares.y, size, to.y, scale)
  parts_add_up(start, steps.times(from), steps.times(to), end, scale, shares, from_way, to_way)
}

proof fn parts_add_up(
  start: F64,
  from: Vec2,
  to: Vec2,
  end: F64,
  scale: F64,
  shares: Vec2,
  from_way: Vec2,
  to_way: Vec2,
) {
  require is_scale(scale),
    is_in_square(shares, 3.1),
    is_in_square(from_way, 4.5),
    is_in_square(to_way, 4.5)
  require is_scaled_share(from.x, scale, shares.x, from_way.x),
    is_scaled_share(from.y, scale, shares.y, from_way.y)
  require is_scaled_share(to.x, scale, shares.x, to_way.x),
    is_scaled_share(to.y, scale, shares.y, to_way.y)
  require start.abs() <= 1e51,
    end.abs() <= 1e51,
    (start / scale).abs() <= 2.0,
    (end / scale).abs() <= 2.0
  require (shares.dot(to_way - from_way) - (end / scale - start / scale)).abs() <= 2.6e-12
  claim reaches_via_first_pixel(start, from, to, end, scale)

  prove (
    start / scale - from.x / scale - from.y / scale + to.x / scale + to.y / scale - end / scale
  ).abs() <= 3.3e-12

  sum_is_scaled(start, from, to, end, scale)
  prove ((start - from.x - from.y + to.x + to.y - end) / scale).abs() <= 3.8e-12
}

proof fn sum_is_scaled(start: F64, from: Vec2, to: Vec2, end: F64, scale: F64) {
  spec sum =
    start / scale - from.x / scale - from.y / scale + to.x / scale + to.y / scale - end / scale

  require is_scale(scale),
    is_in_square(from, 2e58),
    is_in_square(to, 2e58),
    start.abs() <= 1e51,
    end.abs() <= 1e51
  require is_in_square(from / scale, 17.0), is_in_square(to / scale, 17.0)
  require (start / scale).abs() <= 2.0, (end / scale).abs() <= 2.0

  claim ((start - from.x - from.y + to.x + to.y - end) / scale - sum).abs() <= 3e-13

  prove is_in_square(from, 18.0 * scale) and is_in_square(to, 18.0 * scale)
  prove start.abs() <= 3.0 * scale and end.abs() <= 3.0 * scale
}

proof fn world_way_is_scaled(share: F64, size: F64, pixels: F64, scale: F64) {
  require 1e-40 <= size <= 2e43,
    share.abs() <= 3.1,
    is_scale(scale),
    pixels_fit_scale(size, pixels, scale)
  require (share * size * pixels).abs() <= 2e58
  claim is_scaled_share(share * size * pixels, scale, share, size * pixels / scale)

  spec length = size * pixels / scale
  way_is_scaled(share * size, size, pixels, scale)
  shares_agree(share * size * pixels / scale, share * size / size, share, length, length)
}

proof fn cell_way_is_scaled(share: F64, spacing: F64, size: F64, pixels: F64, scale: F64) {
  spec (step, in_cells, unit) = (share / spacing * size, size / spacing, scale / spacing)

  require is_cell_scale(spacing, scale), 1e-40 <= size <= 2e43, 1e-20 <= in_cells <= 1e14
  require share.abs() <= 3.1, step.abs() <= 1e14, pixels_fit_scale(size, pixels, scale)

  claim is_scaled_share(step * pixels, unit, share, size * pixels / scale)

  prove (step / in_cells - share).abs() <= 1e-14
  spacing_cancels(size * pixels, spacing, scale)
  pixels_in_cells(size, spacing, pixels, unit)
  way_is_scaled(step, in_cells, pixels, unit)
  shares_agree(
    step * pixels / unit,
    step / in_cells,
    share,
    in_cells * pixels / unit,
    size * pixels / scale,
  )
}

// `size` and `scale` are in the lattice's own units.
proof fn way_is_scaled(step: F64, size: F64, pixels: F64, scale: F64) {
  spec is_near = (step * pixels / scale - step / size * (size * pixels / scale)).abs() <= 2e-14

  require 1e-40 <= size <= 2e43, step.abs() <= 1e44, (step / size).abs() <= 3.2, is_scale(scale)
  require pixels.abs() <= 3.1e29, (size * pixels).abs() <= 1e55, (step * pixels).abs() <= 2e58
  require (size * pixels / scale).abs() <= 5.0

  claim is_near

  prove if step >= 0.0 { is_near } by { cases pixels >= 0.0 }
  prove if step < 0.0 { is_near } by { cases pixels >= 0.0 }
}

proof fn shares_agree(way: F64, rough_share: F64, share: F64, rough_length: F64, length: F64) {
  require share.abs() <= 3.1, (rough_share - share).abs() <= 1e-14
  require length.abs() <= 4.5, (rough_length - length).abs() <= 2.1e-14
  require (way - rough_share * rough_length).abs() <= 2e-14
  claim way.abs() <= 17.0 and (way - share * length).abs() <= 1.5e-13
}

proof fn spacing_cancels(length: F64, spacing: F64, scale: F64) {
  require is_cell_scale(spacing, scale), length.abs() <= 4.4 * scale
  claim (length / spacing).abs() <= 1e26
  claim (length / spacing / (scale / spacing) - length / scale).abs() <= 1e-14
}

proof fn pixels_in_cells(size: F64, spacing: F64, pixels: F64, unit: F64) {
  spec cells = size * pixels / spacing

  require 1e-30 <= spacing <= 1e30, 0.5 <= unit <= 1e25, 1e-40 <= size <= 2e43
  require 1e-20 <= size / spacing <= 1e14, pixels.abs() <= 3.1e29, (size * pixels).abs() <= 1e55
  require cells.abs() <= 1e26, (cells / unit).abs() <= 4.6

  claim (size / spacing * pixels / unit - cells / unit).abs() <= 1e-14 by { cases pixels >= 0.0 }
}

proof fn cell_position_is_scaled(position: F64, spacing: F64, scale: F64) {
  spec (in_cells, in_grid) = (position / (scale / spacing), position * spacing / scale)

  require is_cell_scale(spacing, scale), position.abs() <= 1e10, (position * spacing).abs() <= scale

  claim in_grid.abs() <= 1.1 and in_cells.abs() <= 1.2 and (in_cells - in_grid).abs() <= 1e-14

  prove in_grid.abs() <= 1.1
  prove (in_cells - in_grid).abs() <= 1e-14 by { cases position >= 0.0 }
}

// How far each of the grid's axes goes along one of the world's.
spec fn grid_axes_along(volume: Volume, axis: Axis) -> Vec3 {
  vec3(
    volume.axes[0].component(axis),
    volume.axes[1].component(axis),
    volume.axes[2].component(axis),
  )
}

proof fn world_way_is_bounded(view: View, spot: Crosshair, axis: Axis) {
  spec (row, lens) = (grid_axes_along(view.volume, axis), view.lens())
  spec steps = vec2(row.dot(lens.right), row.dot(lens.down)) * view.camera.pixel_size()

  require view.is_sound(), view.volume.has(spot.cell())

  claim identical(view.pixel_in_world(lens.right).component(axis), steps.x)
  claim identical(view.pixel_in_world(lens.down).component(axis), steps.y)
  claim is_in_square(steps.times(view.point_of(spot) - 0.5), 2e58)

  way_is_bounded(view, spot, lens.right)
  way_is_bounded(view, spot, lens.down)
}

proof fn world_turns_way(row: Vec3, lens: Lens, way: Vec2, end: Vec3, begin: Vec3) {
  spec shares = vec2(row.dot(lens.right), row.dot(lens.down))

  require is_short(row), is_short(lens.right), is_short(lens.down), is_in_square(way, 10.0)
  require is_in_cube(begin, 3.3e-4),
    is_in_cube(end, 3.3e-4),
    are_near(lens.lift(way), end - begin, 7.1e-13)

  claim is_in_square(shares, 3.1)
  claim (shares.dot(way) - (row.dot(end) - row.dot(begin))).abs() <= 2.31e-12

  prove (shares.dot(way) - row.dot(lens.lift(way))).abs() <= 1.4e-13
  prove (row.dot(lens.lift(way)) - row.dot(end - begin)).abs() <= 2.16e-12
  prove (row.dot(end - begin) - (row.dot(end) - row.dot(begin))).abs() <= 1e-16
}

// Each pair is for the start of a way and its end.
proof fn origin_cancels(way: F64, parts: Vec2, from_origin: Vec2, origin: F64) {
  require is_in_square(parts, 2.0), origin.abs() <= 1.1
  require (parts.x - (origin + from_origin.x)).abs() <= 1.2e-13
  require (parts.y - (origin + from_origin.y)).abs() <= 1.2e-13
  require (way - (from_origin.y - from_origin.x)).abs() <= 2.31e-12
  claim (way - (parts.y - parts.x)).abs() <= 2.6e-12
}

proof fn world_position_is_scaled(view: View, spot: Crosshair, axis: Axis, scale: F64) {
  spec (volume, row) = (view.volume, grid_axes_along(view.volume, axis))
  spec (part, origin) = (spot.in_world(volume).component(axis), volume.origin.component(axis))

  require view.is_sound(),
    view.volume.has(spot.cell()),
    view.fits_scale(scale),
    volume.world_fits_scale(spot.position(), scale)

  claim is_scale(scale) and is_short(row) and is_in_cube(view.scaled_position(spot, scale), 3.3e-4)
  claim part.abs() <= 1e51 and (part / scale).abs() <= 2.0 and (origin / scale).abs() <= 1.1
  claim (part / scale - (origin / scale + row.dot(view.scaled_position(spot, scale)))).abs()
    <= 1.2e-13

  spec cleared = spot.clear_of_rounding(volume)
  spec in_grid = volume.cells_to_grid(cleared.position())
  prove is_short(volume.axes[0]) and is_short(volume.axes[1]) and is_short(volume.axes[2])
  point_is_scaled(view, spot, scale)
  position_fits_scale(volume, spot, scale)
  position_fits_scale(volume, cleared, scale)
  position_is_bounded_in_world(volume, cleared)
  clearing_is_slight(view, spot, 0, scale)
  clearing_is_slight(view, spot, 1, scale)
  clearing_is_slight(view, spot, 2, scale)
  prove identical(part, origin + row.dot(in_grid)) by { cases axis }
  origin_is_scaled(origin, in_grid, view.scaled_position(spot, scale), row, scale)
}

proof fn origin_is_scaled(origin: F64, v: Vec3, near: Vec3, row: Vec3, scale: F64) {
  spec part = (origin + row.dot(v)) / scale

  require is_scale(scale), is_short(row), origin.abs() <= scale, is_in_cube(near, 3.3e-4)
  require is_in_cube(v, 2e39), is_in_cube(v, scale / 3100.0), are_near(v / scale, near, 3.2e-14)

  claim part.abs() <= 2.0 and (origin / scale).abs() <= 1.1
  claim (part - (origin / scale + row.dot(near))).abs() <= 1.2e-13

  prove is_in_cube(v / scale, 3.3e-4) and (origin / scale).abs() <= 1.1
  prove (part - (origin / scale + row.dot(v / scale))).abs() <= 1e-14
  prove (row.dot(v / scale) - row.dot(near)).abs() <= 1e-13
}

proof fn clearing_is_slight(view: View, spot: Crosshair, axis: Axis, scale: F64) {
  spec (volume, position) = (view.volume, spot.position())
  spec cleared = spot.clear_of_rounding(volume).position()
  spec (a, b, spacing) = (cleared.component(axis), position.component(axis), volume.spacing[axis])

  require view.is_sound(),
    view.volume.has(spot.cell()),
    view.fits_scale(scale),
    volume.world_fits_scale(position, scale)

  claim (a * spacing / scale - b * spacing / scale).abs() <= 3.2e-14

  spec distance = max(volume.origin.max_abs_component(), volume.cells_to_grid(position).length())
  position_fits_scale(volume, spot, scale)
  position_fits_scale(volume, spot.clear_of_rounding(volume), scale)
  pixel_is_bounded(view.camera, volume.finest_spacing())
  spacing_is_in_scale(volume, axis, view.camera.pixel_size(), scale)
  spec (cell, offset) = (spot.along[axis].cell, spot.along[axis].offset)
  prove 0.0 <= distance <= scale
  coordinate_fits_scale(volume, cleared, axis, scale)
  coordinate_fits_scale(volume, position, axis, scale)
  cell_position_is_scaled(a, spacing, scale)
  cell_position_is_scaled(b, spacing, scale)
  margin_is_bounded(distance, spacing, scale)
  clearing_clamps(volume, spot, axis)
  prove identical(volume.world_rounding(position, axis), distance * 2e-15 / spacing)
  nudge_is_slight(F64(cell), offset, distance * 2e-15 / spacing, scale / spacing)
  spec unit = scale / spacing
  prove (a / unit - b / unit).abs() <= 1e-14
  units_agree(vec2(a / unit, b / unit), vec2(a * spacing / scale, b * spacing / scale))
}

proof fn units_agree(in_cells: Vec2, in_grid: Vec2) {
  require is_in_square(in_grid, 1.1), is_in_square(in_cells - in_grid, 1e-14)
  require (in_cells.x - in_cells.y).abs() <= 1e-14
  claim (in_grid.x - in_grid.y).abs() <= 3.2e-14
}

spec fn shown_offset(offset: F64) -> F64 { offset.clamp(-0.499999, 0.499999) }

spec fn cleared_offset(offset: F64, margin: F64) -> F64 {
  offset.clamp(-max(0.5 - margin, 0.0), max(0.5 - margin, 0.0))
}

proof fn clearing_clamps(volume: Volume, crosshair: Crosshair, axis: Axis) {
  spec (cell, offset) = (F64(crosshair.along[axis].cell), crosshair.along[axis].offset)
  spec cleared = crosshair.clear_of_rounding(volume)
  spec margin = volume.world_rounding(crosshair.position(), axis)

  require volume.has(crosshair.cell())

  claim identical(crosshair.position().component(axis), cell + shown_offset(offset))
  claim identical(
    cleared.position().component(axis),
    cell + shown_offset(cleared_offset(offset, margin)),
  )

  prove volume.surrounds(crosshair.position())
}

proof fn margin_is_bounded(distance: F64, spacing: F64, scale: F64) {
  require is_cell_scale(spacing, scale), 0.0 <= distance <= scale
  claim 0.0 <= distance * 2e-15 / spacing <= 3e-15 * (scale / spacing)
}

proof fn nudge_is_slight(cell: F64, offset: F64, margin: F64, unit: F64) {
  spec (before, after) = (shown_offset(offset), shown_offset(cleared_offset(offset, margin)))

  require 0.0 <= cell <= 1e9,
    offset.abs() <= 0.5,
    0.5 <= unit <= 1e25,
    0.0 <= margin <= 3e-15 * unit
  require ((cell + before) / unit).abs() <= 1.2

  claim ((cell + after) / unit - (cell + before) / unit).abs() <= 1e-14

  prove cell <= 2.5 * unit
  prove (after - before).abs() <= 4e-15 * unit
  prove ((after - before) / unit).abs() <= 5e-15
  cell_cancels(cell, after, before, unit)
}

proof fn cell_cancels(cell: F64, a: F64, b: F64, unit: F64) {
  require 0.0 <= cell <= 1e9,
    a.abs() <= 0.5,
    b.abs() <= 0.5,
    0.5 <= unit <= 1e25,
    cell <= 2.5 * unit
  claim ((cell + a) / unit - (cell + b) / unit - (a - b) / unit).abs() <= 4e-15
}
