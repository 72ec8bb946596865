// Following the pointer.

import math { pi }
import vectors { vec3 }
import ./nearness { is_close }
import ./pointer { drag, grab_tilt_handle }
import ./samples { block, cube, reservoir, slope_of, snapping_cube }

test "the guide lines follow a tilt handle, and the picture under them stays still" {
  var viewer = block()
  drag(edit viewer, :front, [
    vec2(361.0, 190.0),
    vec2(300.0, 100.0),
    vec2(201.0, 190.0),
    vec2(301.0, 290.0),
    vec2(199.0, 191.0),
  ])
  expect viewer.plane(:front) == block().plane(:front)

  var expected = block()
  expected.tilt(:front, pi / 4.0)
  expect is_close(viewer.plane(:top).normal, expected.plane(:top).normal)
}

test "the line whose tilt handle was grabbed turns with the pointer in a stretched pane" {
  var viewer = reservoir()
  drag(edit viewer, :front, [vec2(160.0, 0.0), vec2(100.0, 100.0)], origin: :crosshair)
  [top, side] = viewer.guides(:front)
  expect slope_of(top).is_near(45.0, 1e-9) and slope_of(side).is_near(0.0057 - 90.0, 0.00005)

  plane = viewer.plane(:top)
  expect (-plane.normal.z).acos().to_degrees().is_near(0.573, 0.0005)
  expect plane.stretch.is_near(1.414, 0.0005)
  expect viewer.plane(:front) == reservoir().plane(:front)
}

test "a tilt drag keeps hold of its own line, past the other one and all the way round" {
  var viewer = reservoir(1000.0)
  (index, start) = each((0, 0), (0, 180), (1, 90), (1, 270))
  middle = viewer.crosshair_in(:front)
  for degrees in start..=start + 720 by 15 {
    toward = vec2(F64(degrees).to_radians().cos(), F64(degrees).to_radians().sin())
    pointer = middle + toward * 160.0
    viewer.handle(:front, if degrees == start { :press(pointer, :primary) } else { :move(pointer) })
    expect viewer.guides(:front)[index].tilt_handles.any(at => (at - pointer).length() < 1e-6)
  }
}

test "where two lines' tilt handles overlap, the nearer one is grabbed" {
  // The lines are at about 89.4 and 90.6 degrees, so their handles are 3 pixels apart.
  var viewer = reservoir()
  viewer.tilt(:front, pi / 4.0)
  (index, middle) = (each(0, 1), viewer.crosshair_in(:front))
  from = viewer.guides(:front)[index].tilt_handles[each(0, 1)] - middle
  drag(edit viewer, :front, [from, vec2(100.0, 100.0)], origin: :crosshair)
  expect slope_of(viewer.guides(:front)[index]).is_near(45.0, 1e-9)
}

// Near the crosshair.

test "a tilt drag that ends on the crosshair stays where it paused" {
  var viewer = cube()
  (from, to) = (vec2(362.0, 198.0), vec2(202.0, 205.0))
  drag(edit viewer, :top, [from, to])
  expect viewer == cube()

  drag(edit viewer, :top, List.filled_by(161, step => from.mix(to, F64(step) / 160.0)))
  expect slope_of(viewer.guides(:top)[0]).is_near(53.598, 0.0005)
}

test "a tilt keeps its angle however close to the crosshair the reach lets it get" {
  var viewer = Viewer(Volume([9, 9, 9], [1.0, 1.0, 1.0]), 90, 90, 1e-200)
  viewer.pan(:front, -viewer.crosshair_in(:front))
  drag(edit viewer, :front, [vec2(36.0, 0.0), vec2(2e-81, 0.0), vec2(0.0, 1.3e-81)])
  expect is_close(viewer.plane(:top).normal, vec3(-1.0, 0.0, 0.0))
}

// Coming back.

fn dragged_away_and_back(exaggeration: F64) -> Viewer {
  var viewer = reservoir(exaggeration)
  drag(edit viewer, :front, [vec2(402.0, 40.0), vec2(442.0, 200.0), vec2(402.0, 40.0)])
  viewer
}

test "a tilt handle that's dragged away and back doesn't jam a line at a side" {
  var viewer = dragged_away_and_back(100.0)
  drag(edit viewer, :front, [vec2(402.0, 200.0), vec2(-100.0, 200.0)])
  drag(edit viewer, :front, [vec2(300.0, 200.0), vec2(300.0, 160.0)])
  expect viewer.position().z.is_near(25.0, 1e-9)
}

test "a tilt handle that's dragged away and back doesn't stop a snap" {
  var viewer = dragged_away_and_back(each(100.0, 250.0, 1000.0))
  viewer.set_snap_angle((2.0).to_radians())
  drag(edit viewer, :top, [vec2(0.0, -160.0), vec2(3.0, -160.0)], origin: :crosshair)
  expect viewer.plane(:side).normal == vec3(-1.0, 0.0, 0.0)
}

// Calls in the middle of a drag.

test "an untilt in a tilt drag has the drag go on from where the pointer is" {
  var viewer = each(cube(), snapping_cube())
  grab_tilt_handle(edit viewer, :top, vec2(362.0, 198.0))
  viewer.handle(:top, :move(vec2(362.0, 203.0)))
  viewer.untilt()
  viewer.handle(:top, :move(vec2(362.0, 243.0)))
  expect slope_of(viewer.guides(:top)[0]).is_near(13.919, 0.0005)
}

test "a tilt drag goes on about the crosshair's new point, if its pane is panned" {
  var viewer = cube()
  grab_tilt_handle(edit viewer, :top, vec2(362.0, 198.0))
  viewer.handle(:top, :move(vec2(302.0, 298.0)))
  expect slope_of(viewer.guides(:top)[0]).is_near(45.0, 1e-9)
  viewer.pan(:top, vec2(0.0, 100.0))
  expect slope_of(viewer.guides(:top)[0]).is_near(45.0, 1e-9)
  viewer.handle(:top, :release(vec2(362.0, 198.0), :primary))
  expect slope_of(viewer.guides(:top)[0]).is_near(12.995, 0.0005)
}
