import vectors { vec3 }
import ./nearness { is_near }
import ./samples { block, reservoir, tilted }
import ./viewer { Viewer }
import ./volume { Volume }

test "untilted panes are labeled like an engineering drawing" {
  expect block().labels(:top) == Labels { left: "-X", right: "+X", top: "+Y", bottom: "-Y" }
  expect block().labels(:front) == Labels { left: "-X", right: "+X", top: "+Z", bottom: "-Z" }
  expect block().labels(:side, compass) == Labels { left: "S", right: "N", top: "U", bottom: "D" }
}

test "labels go round the compass as a plane is tilted" {
  var viewer = block()
  (degrees, right) = each((22.49, "E"), (22.51, "SE"), (67.49, "SE"), (67.51, "S"), (-135.0, "NW"))
  viewer.tilt(:top, degrees.to_radians())
  expect viewer.labels(:front, compass).right == right
  expect viewer.labels(:front, compass).top == "U"
}

test "labels name the world's directions, and not the grid's" {
  axes = [vec3(0.8, 0.6, 0.0), vec3(-0.6, 0.8, 0.0), vec3(0.0, 0.0, -1.0)]
  viewer = Viewer(Volume([9, 9, 9], [1.0, 50.0, 1.0], axes: axes), 100, 100)
  expect viewer.labels(:front, compass) == Labels { left: "SW", right: "NE", top: "U", bottom: "D" }
}

test "a stretched pane's label leaves out a direction that its edge leads away from" {
  var viewer = tilted(reservoir(), top: -30.0, front: 10.0, side: 45.0)
  expect is_near(viewer.plane(:front).world.down * 20.0, vec3(-11.84, -13.04, -2.49), 0.005)
  labels = viewer.labels(:front, compass)
  expect labels == Labels { left: "SW", right: "NE", top: "NU", bottom: "SD" }

  viewer.exaggerate(1.0)
  expect viewer.labels(:front, compass) == Labels { ..labels, top: "NWU", bottom: "SED" }
}

test "an edge that's left with no name is labeled by where it truly leads" {
  viewer = tilted(reservoir(), top: 30.0, front: 10.0, side: 70.0)
  expect is_near(viewer.plane(:front).world.down * 20.0, vec3(-74.46, 0.01, -2.39), 0.005)
  expect viewer.labels(:front, compass).bottom == "W"
}

test "a move goes a name's way only by at least 1e-12 of the pixel size" {
  (exaggeration, south, label) = each((99.88151806, 1.7e-12, "S"), (99.881518065, 5.6e-13, "W"))
  viewer = tilted(reservoir(exaggeration), top: 30.0, front: 10.0, side: 70.0)
  plane = viewer.plane(:front)
  expect (-plane.world.down.y / plane.pixel_size).is_near(south, 5e-14)
  expect viewer.labels(:front, compass).bottom == label
}
