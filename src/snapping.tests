import vectors { vec3 }
import ./labels { compass }
import ./nearness { is_near }
import ./pointer { drag, grab_tilt_handle, off_crosshair }
import ./samples { block, reservoir, slope_of, snapping_cube, tilted }

test "the snap angle starts at 0, and may be set from 0 to 0.5" {
  var viewer = block()
  expect viewer.snap_angle() == 0.0
  radians = each(0.0, 5e-324, 0.1, 0.5)
  viewer.set_snap_angle(radians)
  expect viewer.snap_angle() == radians
}

test "any other snap angle is refused, and changes nothing" {
  var viewer = snapping_cube()
  expect viewer.set_snap_angle(each(-0.01, 0.51, F64.nan(), F64.infinity())) fails :bad_amount
  expect viewer == snapping_cube()
}

fn Viewer.planes(self) -> List<Plane> { Pane.all.map(pane => @plane(pane)) }

// How many degrees the front slice's line is clockwise from level in the top pane.
fn Viewer.front_slope(self) -> F64 { slope_of(@guides(:top)[0]) }

test "a snap angle of 0 never snaps" {
  var viewer = snapping_cube()
  viewer.set_snap_angle(0.0)
  grab_tilt_handle(edit viewer, :top, off_crosshair(viewer, :top, 160.0, 0.0))
  viewer.handle(:top, :release(off_crosshair(viewer, :top, 160.0, 1.0), :primary))
  expect is_near(viewer.plane(:front).normal, vec3(0.00625, 0.99998, 0.0), 0.000005)
}

test "a line that's dragged near square is exactly square, and a step is then one cell" {
  var viewer = tilted(snapping_cube(), top: 30.0)
  grab_tilt_handle(edit viewer, :top, off_crosshair(viewer, :top, 138.56, 80.0))
  if each(true, false) {
    viewer.handle(:top, :move(off_crosshair(viewer, :top, 160.0, 3.0)))
  }

  viewer.handle(:top, :release(off_crosshair(viewer, :top, 160.0, 3.0), :primary))
  expect viewer.plane(:front).normal == vec3(0.0, 1.0, 0.0)
  expect viewer.plane(:side).normal == vec3(-1.0, 0.0, 0.0)
  expect viewer.plane(:top) == snapping_cube().plane(:top)

  viewer.handle(:front, :wheel(1.0))
  expect viewer.position() == vec3(50.0, 51.0, 50.0)
}

test "a slow drag leaves the snap, where it would have been without one, and can come back" {
  var viewer = snapping_cube()
  grab_tilt_handle(edit viewer, :top, off_crosshair(viewer, :top, 160.0, 0.0))
  for y in 1..=5 {
    viewer.handle(:top, :move(off_crosshair(viewer, :top, 160.0, F64(y))))
    expect viewer.planes() == snapping_cube().planes()
  }

  viewer.handle(:top, :move(off_crosshair(viewer, :top, 160.0, 6.0)))
  expect viewer.front_slope().is_near(2.148, 0.0005)
  viewer.handle(:top, :move(off_crosshair(viewer, :top, 160.0, 5.0)))
  expect viewer.plane(:front).normal == vec3(0.0, 1.0, 0.0)
  viewer.handle(:top, :cancel)
  expect viewer.plane(:front).normal == vec3(0.0, 1.0, 0.0) and not viewer.is_dragging()
}

test "a line snaps to any axis, either way" {
  var viewer = snapping_cube()
  (x, y, front, side, right) = each(
    (4.0, 160.0, vec3(1.0, 0.0, 0.0), vec3(0.0, 1.0, 0.0), "S"),
    (-160.0, 4.0, vec3(0.0, -1.0, 0.0), vec3(1.0, 0.0, 0.0), "W"),
    (4.0, -160.0, vec3(-1.0, 0.0, 0.0), vec3(0.0, -1.0, 0.0), "N"),
  )
  grab_tilt_handle(edit viewer, :top, off_crosshair(viewer, :top, 160.0, 0.0))
  viewer.handle(:top, :release(off_crosshair(viewer, :top, x, y), :primary))
  expect viewer.plane(:front).normal == front and viewer.plane(:side).normal == side
  expect viewer.labels(:front, compass).right == right
}

test "snapping one slice keeps the tilts that were wanted" {
  var viewer = tilted(snapping_cube(), top: 30.0)
  viewer.tilt(:front, (10.0).to_radians())
  grab_tilt_handle(edit viewer, :front, off_crosshair(viewer, :front, 157.57, 27.78))
  viewer.handle(:front, :release(off_crosshair(viewer, :front, 160.0, -2.0), :primary))
  expect viewer.plane(:top).normal == vec3(0.0, 0.0, -1.0)
  expect is_near(viewer.plane(:side).normal, vec3(-0.866, 0.5, 0.0), 0.0005)
}

test "a line doesn't snap where only the other line's slice would be square" {
  var viewer = tilted(snapping_cube(), top: 30.0)
  grab_tilt_handle(edit viewer, :front, off_crosshair(viewer, :front, 0.0, 160.0))
  viewer.handle(
    :front,
    :release(off_crosshair(viewer, :front, 160.0 * (0.01).sin(), 160.0 * (0.01).cos()), :primary),
  )
  expect slope_of(viewer.guides(:front)[0]).to_radians().is_near(-0.01, 1e-12)
}

test "a line doesn't snap in a pane that's slanted by more than a trace of rounding" {
  var viewer = snapping_cube()
  (lean, snaps) = each((9e-13, true), (2e-12, false), (0.001, false))
  viewer.tilt(:side, lean)
  top = viewer.plane(:top)
  grab_tilt_handle(edit viewer, :top, off_crosshair(viewer, :top, 160.0, 0.0))
  viewer.handle(:top, :release(off_crosshair(viewer, :top, 160.0, 1.0), :primary))
  expect viewer.plane(:top) == top
  if snaps {
    expect viewer.plane(:front).normal == vec3(0.0, 1.0, 0.0)
  } else {
    expect viewer.front_slope().is_near(0.358, 0.0005)
  }
}

test "the snap angle is measured on screen in a stretched pane" {
  var viewer = reservoir()
  viewer.set_snap_angle((2.0).to_radians())
  grab_tilt_handle(edit viewer, :front, off_crosshair(viewer, :front, 160.0, 0.0))
  viewer.handle(:front, :move(off_crosshair(viewer, :front, 160.0, 5.0)))
  expect viewer.plane(:top).normal == vec3(0.0, 0.0, -1.0)

  viewer.handle(:front, :move(off_crosshair(viewer, :front, 160.0, 8.0)))
  expect slope_of(viewer.guides(:front)[0]).is_near(2.862, 0.0005)
  expect (-viewer.plane(:top).normal.z).acos().to_degrees().is_near(0.0286, 0.00005)

  // This is 72 true degrees from upright, and so nearer to level.
  viewer.handle(:front, :move(off_crosshair(viewer, :front, 5.0, 160.0)))
  expect viewer.plane(:top).normal == vec3(-1.0, 0.0, 0.0)
}

test "only a move snaps, and a new snap angle counts from the next one" {
  // The line keeps the 0.0009 degrees by which a press at the rounded point misses the handle.
  var viewer = tilted(snapping_cube(), top: 1.0)
  handle = viewer.guides(:top)[0].tilt_handles[1] - viewer.crosshair_in(:top)
  (press, slope) = each((handle, 1.0742), (vec2(159.98, 2.79), 1.0751))
  grab_tilt_handle(edit viewer, :top, off_crosshair(viewer, :top, press.x, press.y))
  expect viewer.front_slope().is_near(1.0, 1e-9)
  viewer.handle(:top, :move(off_crosshair(viewer, :top, 160.0, 4.0)))
  expect viewer.plane(:front).normal == vec3(0.0, 1.0, 0.0)

  viewer.set_snap_angle(0.0)
  expect viewer.plane(:front).normal == vec3(0.0, 1.0, 0.0) and viewer.is_dragging()
  viewer.handle(:top, :move(off_crosshair(viewer, :top, 160.0, 3.0)))
  expect viewer.front_slope().is_near(slope, 0.0001)
}

test "a click on a handle doesn't snap, and a release where the pointer is doesn't leave a snap" {
  var viewer = tilted(snapping_cube(), top: 1.0)
  grab_tilt_handle(edit viewer, :top, off_crosshair(viewer, :top, 159.98, 2.79))
  viewer.handle(:top, :release(off_crosshair(viewer, :top, 159.98, 2.79), :primary))
  expect viewer == tilted(snapping_cube(), top: 1.0)

  grab_tilt_handle(edit viewer, :top, off_crosshair(viewer, :top, 159.98, 2.79))
  viewer.handle(:top, :move(off_crosshair(viewer, :top, 160.0, 4.0)))
  viewer.set_snap_angle(0.0)
  viewer.handle(:top, :release(off_crosshair(viewer, :top, 160.0, 4.0), :primary))
  expect viewer.plane(:front).normal == vec3(0.0, 1.0, 0.0)
}

test "a snap waits while the pointer is on the crosshair, and a new press starts from square" {
  var viewer = snapping_cube()
  grab_tilt_handle(edit viewer, :top, off_crosshair(viewer, :top, 160.0, 0.0))
  viewer.handle(:top, :move(off_crosshair(viewer, :top, 160.0, 5.0)))
  viewer.handle(:top, :move(off_crosshair(viewer, :top, 3.0, 3.0)))
  expect viewer.planes() == snapping_cube().planes()

  is_new = each(true, false)
  if is_new {
    grab_tilt_handle(edit viewer, :top, off_crosshair(viewer, :top, 160.0, 5.0))
  }

  viewer.handle(:top, :move(off_crosshair(viewer, :top, 160.0, 6.0)))
  expect viewer.front_slope().is_near(if is_new { 0.0 } else { 2.148 }, 0.0005)
}

test "an angle that's passed to tilt never snaps" {
  var viewer = snapping_cube()
  if each(true, false) {
    grab_tilt_handle(edit viewer, :top, off_crosshair(viewer, :top, 160.0, 0.0))
  }

  viewer.tilt(:top, (1.0).to_radians())
  expect viewer.front_slope().is_near(1.0, 1e-9)
}

test "after a tilt or an untilt in a snapped drag, a move goes where it would without snapping" {
  is_untilt = each(true, false)
  slopes = [0.0, 0.05].map(radians => {
    var viewer = reservoir()
    viewer.set_snap_angle(radians)
    grab_tilt_handle(edit viewer, :front, off_crosshair(viewer, :front, 160.0, 0.0))
    viewer.handle(:front, :move(off_crosshair(viewer, :front, 160.0, 5.0)))
    if is_untilt { viewer.untilt() } else { viewer.tilt(:front, 0.02) }
    viewer.handle(:front, :move(off_crosshair(viewer, :front, 160.0, 25.0)))
    slope_of(viewer.guides(:front)[0])
  })

  expect slopes[1].is_near(slopes[0], 1e-9) and slopes[1] > 7.0
}

test "a line leaves its snap if its pane is slanted during the drag, and that pane stays still" {
  var viewer = snapping_cube()
  grab_tilt_handle(edit viewer, :top, off_crosshair(viewer, :top, 160.0, 0.0))
  viewer.handle(:top, :move(off_crosshair(viewer, :top, 160.0, 3.0)))
  viewer.tilt(:side, 0.3)
  top = viewer.plane(:top)
  viewer.handle(:top, :move(off_crosshair(viewer, :top, 160.0, 4.0)))
  expect viewer.plane(:top) == top and viewer.front_slope().is_near(1.432, 0.0005)
}

test "coming back from the crosshair to the very same point is a move" {
  var viewer = tilted(snapping_cube(), top: 1.0)
  grab_tilt_handle(edit viewer, :top, off_crosshair(viewer, :top, 159.98, 2.79))
  for (radians, slope) in [(0.1, 0.0), (0.0, 1.0)] {
    viewer.set_snap_angle(radians)
    viewer.handle(:top, :move(off_crosshair(viewer, :top, 3.0, 3.0)))
    viewer.handle(:top, :move(off_crosshair(viewer, :top, 159.98, 2.79)))
    expect viewer.front_slope().is_near(slope, 1e-9)
  }

  // With no snap to enter or leave, it doesn't even add rounding.
  before = viewer
  viewer.handle(:top, :move(off_crosshair(viewer, :top, 3.0, 3.0)))
  viewer.handle(:top, :move(off_crosshair(viewer, :top, 159.98, 2.79)))
  expect viewer == before
}

test "small tilts in all three panes leave nothing to snap to" {
  var viewer = tilted(snapping_cube(), top: 1.0, front: 1.0, side: 1.0)
  pane = each(Pane.all)
  handle = viewer.guides(pane)[each(0, 1)].tilt_handles[each(0, 1)]
  expect viewer.action_at(pane, handle) == :tilt
  var free = copy viewer
  free.set_snap_angle(0.0)
  drag(edit viewer, pane, [handle, handle + 0.1])
  drag(edit free, pane, [handle, handle + 0.1])
  expect viewer.planes() == free.planes()
  expect viewer.planes().all(plane => plane.normal.max_abs_component().acos().to_degrees() > 1.0)
}
