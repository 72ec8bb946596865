// Stage 2. The lens lifts the way between two places to the way between their positions in the
// grid. Mend this if `Lens.project` or `Lens.lift` changes. All that it uses of how a lens is made
// is `lens_is_undone`, which is in ../stretching.stet.

part of plane

// The pixels from `start` to the crosshair lift to the move between them, within a square slice.
proof fn pixels_lift_to_crosshair(view: View, start: Crosshair, square: Axis, scale: F64) {
  spec (from, to) = (view.point_of(start) - 0.5, view.point_of(view.crosshair) - 0.5)
  spec size = view.camera.pixel_size()
  spec way = scaled_pixels(size, to, scale) - scaled_pixels(size, from, scale)
  spec (begin, end) =
    (view.scaled_position(start, scale), view.scaled_position(view.crosshair, scale))

  require view.is_sound(),
    view.volume.has(start.cell()),
    view.fits_scale(scale),
    view.basis.square_axis() == square
  require identical(start.along[square], view.crosshair.along[square])

  claim pixels_fit_scale(size, from.x, scale) and pixels_fit_scale(size, from.y, scale)
  claim pixels_fit_scale(size, to.x, scale) and pixels_fit_scale(size, to.y, scale)
  claim is_in_square(way, 10.0) and are_near(view.lens().lift(way), end - begin, 7.1e-13)

  point_is_scaled(view, view.crosshair, scale)
  point_is_scaled(view, start, scale)
  if square != 0 { lens_is_undone(view.exaggeration, view.basis, square, 0) }
  if square != 1 { lens_is_undone(view.exaggeration, view.basis, square, 1) }
  if square != 2 { lens_is_undone(view.exaggeration, view.basis, square, 2) }
  way_is_lifted(
    view.lens(),
    square,
    begin,
    end,
    scaled_pixels(size, from, scale),
    scaled_pixels(size, to, scale),
    scaled_first_pixel(view.camera, scale),
  )
}

// `from` and `to` are the ways from the first pixel, whose place is `corner`, and so cancels.
proof fn way_is_lifted(
  lens: Lens,
  square: Axis,
  begin: Vec3,
  end: Vec3,
  from: Vec2,
  to: Vec2,
  corner: Vec2,
) {
  require lens.is_sound(), is_in_cube(begin, 3.3e-4), is_in_cube(end, 3.3e-4)
  require end.component(square) == begin.component(square)
  require square == 0 or lens.undoes(0),
    square == 1 or lens.undoes(1),
    square == 2 or lens.undoes(2)
  require is_in_square(from, 4.5), is_in_square(to, 4.5), is_in_square(corner, 2.2)
  require is_in_square(from + corner - lens.project(begin), 4.6e-14)
  require is_in_square(to + corner - lens.project(end), 4.6e-14)
  claim is_in_square(to - from, 10.0) and are_near(lens.lift(to - from), end - begin, 7.1e-13)

  spec (move, seen) = (end - begin, lens.project(end) - lens.project(begin))
  prove is_in_square(lens.project(begin), 1.1) and is_in_square(lens.project(end), 1.1)
  prove is_in_square(to - from - seen, 1e-13)
  lifts_are_near(lens.right, lens.down, to - from, seen, 1e-13)
  move_is_undone(lens, square, begin, end)
  gaps_add_up(lens.lift(to - from), lens.lift(seen), move, 2.34e-13, 4.6e-13)
}

// Lifting undoes projecting for any move in the slice, since it does for a unit along each axis.
proof fn move_is_undone(lens: Lens, square: Axis, begin: Vec3, end: Vec3) {
  require lens.is_sound(), is_in_cube(begin, 3.3e-4), is_in_cube(end, 3.3e-4)
  require end.component(square) == begin.component(square)
  require square == 0 or lens.undoes(0),
    square == 1 or lens.undoes(1),
    square == 2 or lens.undoes(2)
  claim are_near(lens.lift(lens.project(end) - lens.project(begin)), end - begin, 4.6e-13)

  spec (x, y, z) = (lens.lifted_unit(0), lens.lifted_unit(1), lens.lifted_unit(2))
  spec move = end - begin
  lens_is_linear(lens, begin, end)
  units_add_up(x, y, z, square, move)
  gaps_add_up(
    lens.lift(lens.project(end) - lens.project(begin)),
    x * move.x + y * move.y + z * move.z,
    move,
    2e-14,
    4.2e-13,
  )
}

proof fn lens_is_linear(lens: Lens, begin: Vec3, end: Vec3) {
  spec (x, y, z) = (lens.lifted_unit(0), lens.lifted_unit(1), lens.lifted_unit(2))
  spec (move, lifted) = (end - begin, lens.lift(lens.project(end) - lens.project(begin)))

  require lens.is_sound(), is_in_cube(begin, 3.3e-4), is_in_cube(end, 3.3e-4)

  claim is_in_cube(x, 2100.0) and is_in_cube(y, 2100.0) and is_in_cube(z, 2100.0)
  claim are_near(lifted, x * move.x + y * move.y + z * move.z, 2e-14)
}

proof fn units_add_up(x: Vec3, y: Vec3, z: Vec3, square: Axis, move: Vec3) {
  require is_in_cube(x, 2100.0), is_in_cube(y, 2100.0), is_in_cube(z, 2100.0)
  require is_in_cube(move, 6.7e-4), move.component(square) == 0.0
  require square == 0 or are_near(x, x_y_z[0], 3e-10)
  require square == 1 or are_near(y, x_y_z[1], 3e-10)
  require square == 2 or are_near(z, x_y_z[2], 3e-10)
  claim are_near(x * move.x + y * move.y + z * move.z, move, 4.2e-13) by { cases square }
}
