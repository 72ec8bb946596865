import vectors { vec2 }
import ./nearness { is_near }
import ./ranges { QuarterPixels, Reach }
import ./samples { block, reservoir, slope_of }
import ./viewer { Viewer }
import ./volume { Volume }

test "guide lines cross the pane through the crosshair" {
  [level, upright] = block().guides(:front)
  expect level.pane == :top and upright.pane == :side
  expect level.line == Segment { from: vec2(400.0, 190.0), to: vec2(0.0, 190.0) }
  expect upright.line == Segment { from: vec2(201.0, 400.0), to: vec2(201.0, 0.0) }
  expect level.tilt_handles == [vec2(361.0, 190.0), vec2(41.0, 190.0)]
  expect level.faces.is_empty() and level.thickness_handles.all(handle => handle.y == 190.0)
}

test "a tilt turns the lines clockwise by its true angle, though the cells are uneven" {
  var viewer = block()
  viewer.center(:front)
  viewer.tilt(:front, (0.5).atan())
  line = viewer.guides(:front)[0].line else panic("the line is in sight")
  expect is_near(line.from, vec2(400.0, 300.0), 1e-4) and is_near(line.to, vec2(0.0, 100.0), 1e-4)
}

test "a thick slice shows its faces, and they carry its handles" {
  var viewer = block()
  viewer.thicken(:top, 20.0)
  guide = viewer.guides(:front)[0]
  expect guide.faces.map(face => face.from.y) == [150.0, 230.0]
  expect guide.thickness_handles.map(handle => handle.y) == [150.0, 150.0, 230.0, 230.0]
}

test "lines that miss the pane are left out" {
  var viewer = block()
  viewer.thicken(:top, 20.0)
  viewer.pan(:front, vec2(0.0, -200.0))
  [level, upright] = viewer.guides(:front)
  expect level.line is none and level.faces.size == 1 and upright.line is not none
}

test "what's under the pointer decides what a drag does" {
  // The crosshair is at (201, 190).
  viewer = block()
  expect viewer.action_at(:front, vec2(205.0, 194.0)) == :move
  expect viewer.action_at(:front, vec2(240.0, 198.0)) == :slide(:top)
  expect viewer.action_at(:front, vec2(240.0, 198.5)) == :place
  expect viewer.action_at(:front, vec2(200.0, 5.0)) == :slide(:side)
  expect viewer.action_at(:front, vec2(285.0, 190.0)) == :thicken(:top)
  expect viewer.action_at(:front, vec2(201.0, 110.0)) == :thicken(:side)
  expect viewer.action_at(:front, each(vec2(45.0, 190.0), vec2(201.0, 350.0))) == :tilt
  expect viewer.action_at(:front, vec2(F64.nan(), 0.0)) fails :bad_point
}

test "a thick slice's face can be grabbed anywhere, and the nearer line wins" {
  var viewer = block()
  viewer.thicken(:top, 5.0)
  expect viewer.action_at(:front, vec2(10.0, 194.0)) == :slide(:top)
  expect viewer.action_at(:front, vec2(10.0, each(184.0, 196.0))) == :thicken(:top)
}

// What a drag would do in the top pane, from this far right of the crosshair and below it.
fn action_near(viewer: Viewer, right: F64, below: F64) -> Action {
  viewer.action_at(:top, viewer.crosshair_in(:top) + vec2(right, below))
}

test "a barely thick slice is moved by its line, and thickened only by its handles" {
  // A pixel is 2.5 cells.
  var viewer = Viewer(Volume([1000, 1000, 1000], [1.0, 1.0, 1.0]), 400, 400)
  viewer.thicken(:front, 3.0)
  expect action_near(viewer, 120.0, each(1.0, 7.0)) == :slide(:front)
  expect action_near(viewer, 120.0, 9.0) == :place
  expect action_near(viewer, 80.0, 0.0) == :thicken(:front)
  expect viewer.guides(:top)[0].faces.size == 2

  viewer.thicken(:front, 50.0)
  expect action_near(viewer, 120.0, 4.0) == :slide(:front)
  expect action_near(viewer, 120.0, each(7.0, 12.0)) == :thicken(:front)
}

test "a face is a target only if it's out of reach of its line, at that pane's zoom" (
  reach: Reach,
  quarters: QuarterPixels,
) {
  var viewer = Viewer(block().volume, 400, 400, F64(reach))
  viewer.zoom(:top, vec2(0.0, 0.0), each(0.5, 1.0, 4.0))

  // How far the faces are from the line, in pixels. The second is just on the limit.
  face = each(F64(quarters) / 4.0, F64(reach))
  viewer.thicken(:front, 2.0 * face * viewer.plane(:top).pixel_size)

  // These points are out of reach of every handle.
  for row in -70..=70 {
    (to_line, to_face) = (F64(row.abs()), (F64(row.abs()) - face).abs())
    expected: Action = if face > F64(reach) and to_face <= F64(reach) and to_face < to_line {
      :thicken(:front)
    } else if to_line <= F64(reach) {
      :slide(:front)
    } else {
      :place
    }

    expect action_near(viewer, 120.0, F64(row)) == expected
  }
}

test "a longer reach suits a finger" {
  expect Viewer(block().volume, 400, 400, 20.0).action_at(:front, vec2(41.0, 209.0)) == :tilt
  expect Viewer(block().volume, 400, 400, each(0.0, F64.nan())) fails :bad_amount
}

test "handles are placed by the shorter side of their own pane" {
  var viewer = block()
  (width, height) = each((1000, 200), (200, 1000))
  viewer.resize(:front, width, height)
  viewer.center(:front)
  viewer.thicken(:top, 10.0)

  middle = vec2(F64(width), F64(height)) / 2.0
  guide = viewer.guides(:front)[0]
  expect guide.tilt_handles.map(handle => handle - middle) == [vec2(80.0, 0.0), vec2(-80.0, 0.0)]
  expect guide.thickness_handles.map(handle => handle - middle)
    == [vec2(40.0, -10.0), vec2(-40.0, -10.0), vec2(40.0, 10.0), vec2(-40.0, 10.0)]
}

test "a pointer may miss by 8 pixels, and no more" {
  expect block().action_at(:front, vec2(209.0, 190.0)) == :move
  expect block().action_at(:front, vec2(209.001, 190.0)) == :slide(:top)
}

test "a stretched pane shows a slight dip as a steep line, with its handles as far off as ever" {
  var viewer = reservoir()
  viewer.tilt(:front, (2.0).to_radians())
  [top, side] = viewer.guides(:front)
  expect slope_of(top).is_near(74.02, 0.005) and slope_of(side).is_near(-89.98, 0.005)

  handles = (if each(true, false) { top } else { side }).tilt_handles
  expect handles.all(at => (at - viewer.crosshair_in(:front)).length().is_near(160.0, 1e-9))
}

test "in a stretched pane, a face's distance and the pointer's reach are measured on screen" {
  var viewer = reservoir()
  viewer.thicken(:top, 10.0)
  faces = viewer.guides(:front)[0].faces
  expect is_near(faces[0].from, vec2(800.0, 159.96), 1e-4)
    and is_near(faces[1].from, vec2(800.0, 239.96), 1e-4)

  // The line is now at 45 degrees, and its faces are still 40 pixels above and below it.
  viewer.tilt(:front, (0.01).atan())
  (along, across) = (vec2(1.0, 1.0) / (2.0).sqrt(), vec2(-1.0, 1.0) / (2.0).sqrt())
  face = 40.0 * (1.0001).sqrt() / (2.0).sqrt()
  handle = viewer.guides(:front)[0].thickness_handles[2] - viewer.crosshair_in(:front)
  expect handle.dot(along).is_near(80.0, 1e-9) and handle.dot(across).is_near(face, 1e-9)

  (distance, action) = each(
    (7.9, Action.slide(:top)),
    (8.1, Action.place),
    (face + 7.9, Action.thicken(:top)),
    (face + 8.1, Action.place),
  )
  point = viewer.crosshair_in(:front) + along * 120.0 + across * distance
  expect viewer.action_at(:front, point) == action
}
