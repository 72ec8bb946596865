// The lemmas behind rules.stet, under the rule that each one serves.

part of viewer

// For `crosshair_is_in_its_cell`.

proof fn position_is_in_its_cell(crosshair: Crosshair, volume: Volume, axis: Axis) {
  require volume.has(crosshair.cell())
  claim (crosshair.position().component(axis) - F64(crosshair.cell()[axis])).abs() <= 0.4999995
}

// For `pixels_lie_in_their_plane`. A move that's perpendicular to a normal in the grid still is so
// in the world, at any pixel size.

proof fn scaling_keeps_perpendicular(volume: Volume, along: Vec3, ahead: Vec3, pixel_size: F64) {
  require is_short(along),
    is_short(ahead),
    along.dot(ahead).abs() <= 2.5e-12,
    1e-40 <= pixel_size <= 2e43

  spec a = volume.direction_in_world(along)
  spec b = volume.direction_in_world(ahead)
  claim (a * pixel_size).dot(b).abs() <= 2e-11 * pixel_size

  prove is_short(volume.axes[0]) and is_short(volume.axes[1]) and is_short(volume.axes[2])
  world_keeps_angles(volume, along, ahead)
  prove a.dot(b).abs() <= 1.1e-11
  dot_scales(a, b, pixel_size)
}

proof fn dot_scales(a: Vec3, b: Vec3, scale: F64) {
  require is_in_cube(a, 3.1), is_in_cube(b, 3.1), a.dot(b).abs() <= 1.1e-11, 1e-40 <= scale <= 2e43
  claim (a * scale).dot(b).abs() <= 2e-11 * scale
}

// For `guides_run_along_their_planes`. A pixel rises from another plane in the world as it does in
// the grid, and along that plane's line the rises of a row and a column cancel.

proof fn slope_is_bounded(ahead: Vec3, along: Vec3) {
  require is_short(ahead), is_short(along)
  claim ahead.dot(along).abs() <= 3.1
}

proof fn pixel_rises_as_in_grid(volume: Volume, along: Vec3, ahead: Vec3, size: F64) {
  require is_short(along), is_short(ahead), 1e-40 <= size <= 2e43

  spec (a, b) = (volume.direction_in_world(along), volume.direction_in_world(ahead))
  claim ((a * size).dot(b) / size - ahead.dot(along)).abs() <= 1e-11

  prove is_short(volume.axes[0]) and is_short(volume.axes[1]) and is_short(volume.axes[2])
  world_keeps_angles(volume, along, ahead)
  scaling_is_undone(a, b, size)
}

proof fn scaling_is_undone(a: Vec3, b: Vec3, scale: F64) {
  require is_in_cube(a, 3.1), is_in_cube(b, 3.1), 1e-40 <= scale <= 2e43
  claim ((a * scale).dot(b) / scale - a.dot(b)).abs() <= 1e-12
}

proof fn rises_cancel(rises: Vec2, slope: Vec2, spacing: F64) {
  require is_in_square(slope, 3.1), 6e-4 <= spacing <= 2100.0
  require (rises.x - slope.x).abs() <= 1e-11, (rises.y - slope.y).abs() <= 1e-11

  spec along = (slope / spacing).perpendicular()
  claim rises.dot(along).abs() <= 2e-7
  claim if is_in_square(along, 1.01) { rises.dot(along).abs() <= 1e-10 }
}
