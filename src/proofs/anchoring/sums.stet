// Stage 4. In either lattice, going back from the anchor to the first pixel and on to the
// crosshair's point adds little rounding.
// Mend this if `Lattice.through` or `Lattice.nearly_shows` changes.

part of plane

// Whether it leads from `start` to `end`, along one axis, to go back to the first pixel and on from
// there. `from` and `to` each have the way along a row and the way down a column.
spec fn reaches_via_first_pixel(start: F64, from: Vec2, to: Vec2, end: F64, scale: F64) -> Bool {
  (start - from.x - from.y + to.x + to.y - end).abs() <= 4e-12 * scale
}

// Whether a way along one axis, once it's scaled, is this share of a scaled length.
spec fn is_scaled_share(way: F64, scale: F64, share: F64, length: F64) -> Bool {
  way.abs() <= 2e58
    and (way / scale).abs() <= 17.0
    and (way / scale - share * length).abs() <= 1.5e-13
}

proof fn lattice_shows_end(
  lattice: Lattice,
  start: Vec3,
  from: Vec2,
  end: Vec3,
  to: Vec2,
  axis: Axis,
  scale: F64,
) {
  spec steps = vec2(lattice.right.component(axis), lattice.down.component(axis))

  require identical(
    lattice.first,
    start - lattice.right * (from.x - 0.5) - lattice.down * (from.y - 0.5),
  )
  require reaches_via_first_pixel(
    start.component(axis),
    steps.times(from - 0.5),
    steps.times(to - 0.5),
    end.component(axis),
    scale,
  )

  claim lattice.nearly_shows(end, to, axis, scale) by { cases axis }
}

proof fn parts_add_up(
  start: F64,
  from: Vec2,
  to: Vec2,
  end: F64,
  scale: F64,
  shares: Vec2,
  from_way: Vec2,
  to_way: Vec2,
) {
  require is_scale(scale),
    is_in_square(shares, 3.1),
    is_in_square(from_way, 4.5),
    is_in_square(to_way, 4.5)
  require is_scaled_share(from.x, scale, shares.x, from_way.x),
    is_scaled_share(from.y, scale, shares.y, from_way.y)
  require is_scaled_share(to.x, scale, shares.x, to_way.x),
    is_scaled_share(to.y, scale, shares.y, to_way.y)
  require start.abs() <= 1e51,
    end.abs() <= 1e51,
    (start / scale).abs() <= 2.0,
    (end / scale).abs() <= 2.0
  require (shares.dot(to_way - from_way) - (end / scale - start / scale)).abs() <= 2.6e-12
  claim reaches_via_first_pixel(start, from, to, end, scale)

  prove (
    start / scale - from.x / scale - from.y / scale + to.x / scale + to.y / scale - end / scale
  ).abs() <= 3.3e-12

  sum_is_scaled(start, from, to, end, scale)
  prove ((start - from.x - from.y + to.x + to.y - end) / scale).abs() <= 3.8e-12
}

proof fn sum_is_scaled(start: F64, from: Vec2, to: Vec2, end: F64, scale: F64) {
  spec sum =
    start / scale - from.x / scale - from.y / scale + to.x / scale + to.y / scale - end / scale

  require is_scale(scale),
    is_in_square(from, 2e58),
    is_in_square(to, 2e58),
    start.abs() <= 1e51,
    end.abs() <= 1e51
  require is_in_square(from / scale, 17.0), is_in_square(to / scale, 17.0)
  require (start / scale).abs() <= 2.0, (end / scale).abs() <= 2.0

  claim ((start - from.x - from.y + to.x + to.y - end) / scale - sum).abs() <= 3e-13

  prove is_in_square(from, 18.0 * scale) and is_in_square(to, 18.0 * scale)
  prove start.abs() <= 3.0 * scale and end.abs() <= 3.0 * scale
}

// `size` and `scale` are in the lattice's own units.
proof fn way_is_scaled(step: F64, size: F64, pixels: F64, scale: F64) {
  spec is_near = (step * pixels / scale - step / size * (size * pixels / scale)).abs() <= 2e-14

  require 1e-40 <= size <= 2e43, step.abs() <= 1e44, (step / size).abs() <= 3.2, is_scale(scale)
  require pixels.abs() <= 3.1e29, (size * pixels).abs() <= 1e55, (step * pixels).abs() <= 2e58
  require (size * pixels / scale).abs() <= 5.0

  claim is_near

  prove if step >= 0.0 { is_near } by { cases pixels >= 0.0 }
  prove if step < 0.0 { is_near } by { cases pixels >= 0.0 }
}

proof fn shares_agree(way: F64, rough_share: F64, share: F64, rough_length: F64, length: F64) {
  require share.abs() <= 3.1, (rough_share - share).abs() <= 1e-14
  require length.abs() <= 4.5, (rough_length - length).abs() <= 2.1e-14
  require (way - rough_share * rough_length).abs() <= 2e-14
  claim way.abs() <= 17.0 and (way - share * length).abs() <= 1.5e-13
}
