// The rules about what a caller gets back, which hold for every Viewer.

part of viewer

// Each plane samples the crosshair at the point where it's drawn, in cells and in the world.
// - In the world, it leaves out an origin beyond 1e50 and a crosshair over 1e17 pixels away.
pub proof fn planes_pass_through_the_crosshair(viewer: Viewer, pane: Pane) {
  spec plane = viewer.plane(pane)
  spec point = viewer.crosshair_in(pane)
  claim plane.cells.shows(viewer.crosshair.position(), point)
  claim if is_in_cube(viewer.volume.origin, 1e50) and is_in_square(point, 1e17) {
    plane.world.shows(viewer.position(), point)
  }
}

// The crosshair's position is inside the selected cell, clear of its faces, and so in the volume.
pub proof fn crosshair_is_in_its_cell(viewer: Viewer, axis: Axis) {
  spec position = viewer.crosshair.position()
  claim (position.component(axis) - F64(viewer.cell()[axis])).abs() <= 0.4999995 by { cases axis }
  claim identical(viewer.position(), viewer.volume.cells_to_world(position))
}

// The three planes' normals are unit vectors at right angles in the world.
pub proof fn planes_are_perpendicular(viewer: Viewer, pane: Pane, other: Pane) {
  spec cosine = if pane == other { 1.0 } else { 0.0 }
  claim if viewer.plane(pane) returns first {
    if viewer.plane(other) returns second { first.normal.dot(second.normal).is_near(cosine, 1e-11) }
  }

  spec (a, b) = (viewer.frame.basis(pane).ahead, viewer.frame.basis(other).ahead)
  prove is_unit(a) and is_unit(b)
  prove is_short(a) and is_short(b)
  prove a.dot(b).is_near(cosine, 1.1e-12)
  world_keeps_angles(viewer.volume, a, b)
  prove viewer.volume.direction_in_world(a)
    .dot(viewer.volume.direction_in_world(b))
    .is_near(cosine, 1e-11)
}
