// The rules about what a caller gets back, which hold for every Viewer.

part of viewer

// The three planes' normals are unit vectors at right angles in the world.
pub proof fn planes_are_perpendicular(viewer: Viewer, pane: Pane, other: Pane) {
  spec cosine = if pane == other { 1.0 } else { 0.0 }
  claim if viewer.plane(pane) returns first {
    if viewer.plane(other) returns second { first.normal.dot(second.normal).is_near(cosine, 1e-11) }
  }

  spec (a, b) = (viewer.frame.basis(pane).ahead, viewer.frame.basis(other).ahead)
  prove is_unit(a) and is_unit(b)
  prove is_short(a) and is_short(b)
  prove a.dot(b).is_near(cosine, 1.1e-12)
  world_keeps_angles(viewer.volume, a, b)
  prove viewer.volume.direction_in_world(a)
    .dot(viewer.volume.direction_in_world(b))
    .is_near(cosine, 1e-11)
}
