// The rules about what a caller gets back, which hold for every Viewer.

part of viewer

// Each plane samples the crosshair at the point where it's drawn, in cells and in the world.
pub proof fn planes_pass_through_the_crosshair(viewer: Viewer, pane: Pane) {
  spec plane = viewer.plane(pane)
  spec point = viewer.crosshair_in(pane)
  claim plane.cells.shows(viewer.crosshair.position(), point)
  claim plane.world.shows(viewer.position(), point)
}

// The crosshair's position is inside the selected cell, clear of its faces, and so in the volume.
// - Far from the world's origin, `position` gives a point of that cell that may be further from
//   them.
pub proof fn crosshair_is_in_its_cell(viewer: Viewer, axis: Axis) {
  spec position = viewer.crosshair.position()
  claim (position.component(axis) - F64(viewer.cell()[axis])).abs() <= 0.4999995 by { cases axis }

  spec reported = viewer.crosshair.clear_of_rounding(viewer.volume).position()
  claim identical(viewer.position(), viewer.volume.cells_to_world(reported))
  claim (reported.component(axis) - F64(viewer.cell()[axis])).abs() <= 0.4999995 by { cases axis }
  claim if viewer.volume.is_near_zero(position) { identical(reported, position) }

  position_is_in_its_cell(viewer.crosshair.clear_of_rounding(viewer.volume), viewer.volume, axis)
}

proof fn position_is_in_its_cell(crosshair: Crosshair, volume: Volume, axis: Axis) {
  require volume.has(crosshair.cell())
  claim (crosshair.position().component(axis) - F64(crosshair.cell()[axis])).abs() <= 0.4999995
}

// A pane's plane depends on its view alone, so a tilt that keeps the view keeps the picture.
pub proof fn a_view_decides_its_plane(before: Viewer, after: Viewer, pane: Pane) {
  require identical(before.view(pane), after.view(pane))
  claim identical(before.plane(pane), after.plane(pane))
  claim identical(before.crosshair_in(pane), after.crosshair_in(pane))
}

// The three planes' normals are unit vectors at right angles in the world.
pub proof fn planes_are_perpendicular(viewer: Viewer, pane: Pane, other: Pane) {
  spec cosine = if pane == other { 1.0 } else { 0.0 }
  claim viewer.plane(pane).normal.dot(viewer.plane(other).normal).is_near(cosine, 1e-11)

  spec (a, b) = (viewer.frame.basis(pane).ahead, viewer.frame.basis(other).ahead)
  prove is_unit(a) and is_unit(b)
  prove is_short(a) and is_short(b)
  prove a.dot(b).is_near(cosine, 1.1e-12)
  world_keeps_angles(viewer.volume, a, b)
  prove viewer.volume.direction_in_world(a)
    .dot(viewer.volume.direction_in_world(b))
    .is_near(cosine, 1e-11)
}

// A pane's rows and columns are square to its normal, so its samples lie in the plane that it
// names.
pub proof fn pixels_lie_in_their_plane(viewer: Viewer, pane: Pane) {
  spec plane = viewer.plane(pane)
  claim plane.world.right.dot(plane.normal).abs() <= 2e-11 * plane.pixel_size
  claim plane.world.down.dot(plane.normal).abs() <= 2e-11 * plane.pixel_size

  spec (basis, lens) = (viewer.frame.basis(pane), viewer.lens(pane))
  prove is_short(basis.ahead)
  scaling_keeps_square(viewer.volume, lens.right, basis.ahead, viewer.pixel_size(pane))
  scaling_keeps_square(viewer.volume, lens.down, basis.ahead, viewer.pixel_size(pane))
}

proof fn scaling_keeps_square(volume: Volume, along: Vec3, ahead: Vec3, pixel_size: F64) {
  require is_short(along),
    is_short(ahead),
    along.dot(ahead).abs() <= 2.5e-12,
    1e-40 <= pixel_size <= 2e43

  spec a = volume.direction_in_world(along)
  spec b = volume.direction_in_world(ahead)
  claim (a * pixel_size).dot(b).abs() <= 2e-11 * pixel_size

  prove is_short(volume.axes[0]) and is_short(volume.axes[1]) and is_short(volume.axes[2])
  world_keeps_angles(volume, along, ahead)
  prove a.dot(b).abs() <= 1.1e-11
  dot_scales(a, b, pixel_size)
}

proof fn dot_scales(a: Vec3, b: Vec3, scale: F64) {
  require is_in_cube(a, 3.1), is_in_cube(b, 3.1), a.dot(b).abs() <= 1.1e-11, 1e-40 <= scale <= 2e43
  claim (a * scale).dot(b).abs() <= 2e-11 * scale
}
