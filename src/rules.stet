// The rules about what a caller gets back, which hold for every Viewer. Each one's `claim` lines
// state it, and what follows them is only its proof, with the lemmas in proofs/.
//
// The rules about what a call changes are claims on that call, in viewer.stet, events.stet and
// snapping.stet.

part of viewer

// A slanted plane samples the crosshair at the point where it's drawn, in cells and in the world.
pub proof fn slanted_planes_pass_through_the_crosshair(viewer: Viewer, pane: Pane) {
  require viewer.frame.basis(pane).square_axis() is none

  spec plane = viewer.plane(pane)
  spec point = viewer.crosshair_in(pane)
  claim plane.cells.shows(viewer.crosshair.position(), point)
  claim plane.world.shows(viewer.position(), point)
}

// So does a square one, all of whose `cells` are exactly level with the crosshair. Its lattices
// start from elsewhere, so their rounding goes by a `scale` that covers the whole view.
pub proof fn square_planes_pass_through_the_crosshair(
  viewer: Viewer,
  pane: Pane,
  square: Axis,
  axis: Axis,
  scale: F64,
) {
  spec (view, volume, plane) = (viewer.view(pane), viewer.volume, viewer.plane(pane))
  spec (position, point) = (viewer.crosshair.position(), viewer.crosshair_in(pane))
  spec world_fits = volume.world_fits_scale(position, scale)
    and volume.world_fits_scale(view.anchor().position(), scale)

  require view.basis.square_axis() == square, view.fits_scale(scale)

  claim plane.cells.first.component(square) == position.component(square)
  claim plane.cells.right.component(square) == 0.0 and plane.cells.down.component(square) == 0.0
  claim axis == square
    or plane.cells.nearly_shows(position, point, axis, scale / volume.spacing[axis])
  claim if world_fits {
    plane.world.nearly_shows(viewer.position(), point, axis, scale)
  }

  cells_are_level(view, square)
  if axis != square { cells_show_the_crosshair(view, square, axis, scale) }
  if world_fits { world_shows_the_crosshair(view, square, axis, scale) }
}

// Wherever the crosshair goes within a square slice, every sample stays exactly where it was.
pub proof fn square_pictures_hold_still(before: Viewer, after: Viewer, pane: Pane, square: Axis) {
  require identical(after.view(pane), View { ..before.view(pane), crosshair: after.crosshair })
  require before.frame.basis(pane).square_axis() == square
  require identical(after.crosshair.along[square], before.crosshair.along[square])
  claim identical(after.plane(pane), before.plane(pane))

  prove identical(after.view(pane).anchor(), before.view(pane).anchor())
}

// The crosshair's position is inside the selected cell, clear of its faces, and so in the volume.
// - Far from the world's origin, `position` gives a point of that cell that may be further from
//   them.
pub proof fn crosshair_is_in_its_cell(viewer: Viewer, axis: Axis) {
  spec position = viewer.crosshair.position()
  claim (position.component(axis) - F64(viewer.cell()[axis])).abs() <= 0.4999995 by { cases axis }

  spec reported = viewer.crosshair.clear_of_rounding(viewer.volume).position()
  claim identical(viewer.position(), viewer.volume.cells_to_world(reported))
  claim (reported.component(axis) - F64(viewer.cell()[axis])).abs() <= 0.4999995 by { cases axis }
  claim if viewer.volume.is_near_zero(position) { identical(reported, position) }

  position_is_in_its_cell(viewer.crosshair.clear_of_rounding(viewer.volume), viewer.volume, axis)
}

// A pane's plane depends on its view alone, so a tilt that keeps the view keeps the picture.
pub proof fn a_view_decides_its_plane(before: Viewer, after: Viewer, pane: Pane) {
  require identical(before.view(pane), after.view(pane))
  claim identical(before.plane(pane), after.plane(pane))
  claim identical(before.crosshair_in(pane), after.crosshair_in(pane))
}

// The three planes' normals are unit vectors at right angles in the world.
pub proof fn planes_are_perpendicular(viewer: Viewer, pane: Pane, other: Pane) {
  spec cosine = if pane == other { 1.0 } else { 0.0 }
  claim viewer.plane(pane).normal.dot(viewer.plane(other).normal).is_near(cosine, 1e-11)

  spec (a, b) = (viewer.frame.basis(pane).ahead, viewer.frame.basis(other).ahead)
  prove is_unit(a) and is_unit(b)
  prove is_short(a) and is_short(b)
  prove a.dot(b).is_near(cosine, 1.1e-12)
  world_keeps_angles(viewer.volume, a, b)
  prove viewer.volume.direction_in_world(a)
    .dot(viewer.volume.direction_in_world(b))
    .is_near(cosine, 1e-11)
}

// A pane's rows and columns are square to its normal, so its samples lie in the plane that it
// names.
pub proof fn pixels_lie_in_their_plane(viewer: Viewer, pane: Pane) {
  spec plane = viewer.plane(pane)
  claim plane.world.right.dot(plane.normal).abs() <= 2e-11 * plane.pixel_size
  claim plane.world.down.dot(plane.normal).abs() <= 2e-11 * plane.pixel_size

  spec (basis, lens) = (viewer.frame.basis(pane), viewer.lens(pane))
  prove is_short(basis.ahead)
  scaling_keeps_perpendicular(viewer.volume, lens.right, basis.ahead, viewer.pixel_size(pane))
  scaling_keeps_perpendicular(viewer.volume, lens.down, basis.ahead, viewer.pixel_size(pane))
}

// A guide line starts at the crosshair, and each pixel along it rises next to nothing from the
// other pane's plane. `along` is the direction in which it's drawn, and rises are in pixel sizes.
// - That `along` is a unit vector is only tested.
pub proof fn guides_run_along_their_planes(viewer: Viewer, pane: Pane, other: Pane) {
  spec (plane, normal) = (viewer.plane(pane), viewer.plane(other).normal)
  spec rises = vec2(plane.world.right.dot(normal), plane.world.down.dot(normal)) / plane.pixel_size
  spec along = viewer.cut(pane, other).across.perpendicular()
  claim rises.dot(along).abs() <= 2e-7
  claim if is_in_square(along, 1.01) { rises.dot(along).abs() <= 1e-10 }

  spec (lens, ahead) = (viewer.lens(pane), viewer.frame.basis(other).ahead)
  prove is_short(ahead)
  slope_is_bounded(ahead, lens.right)
  slope_is_bounded(ahead, lens.down)
  pixel_rises_as_in_grid(viewer.volume, lens.right, ahead, viewer.pixel_size(pane))
  pixel_rises_as_in_grid(viewer.volume, lens.down, ahead, viewer.pixel_size(pane))
  rises_cancel(
    rises,
    vec2(ahead.dot(lens.right), ahead.dot(lens.down)),
    viewer.line_spacing(pane, other),
  )
}

// `exaggerate` leaves two viewers related like this, however often it's called. So it changes
// nothing that's true to the world, and setting it back restores the labels, and each pixel's exact
// size and shape.
pub proof fn exaggeration_is_only_drawn(before: Viewer, after: Viewer, pane: Pane) {
  require after.differs_only_in_drawing(before)

  spec (a, b) = (before.plane(pane), after.plane(pane))
  claim identical(after.position(), before.position()) and after.cell() == before.cell()
  claim identical(b, Plane { ..a, world: b.world, cells: b.cells, stretch: b.stretch })
  claim identical(b.world.ahead, a.world.ahead) and identical(b.cells.ahead, a.cells.ahead)
  claim if identical(after.exaggeration(), before.exaggeration()) {
    identical(b.world, Lattice { ..a.world, first: b.world.first })
      and identical(b.cells, Lattice { ..a.cells, first: b.cells.first })
      and identical(b.stretch, a.stretch)
      and every names: List<AxisNames> { after.labels(pane, names) == before.labels(pane, names) }
  }
}
