import vectors { vec3 }
import ./frame { Pane }
import ./nearness { is_close, is_near }
import ./samples { dipping_cube, reservoir }
import ./viewer { Viewer }
import ./volume { Volume }

test "an upright slice is stretched about the crosshair, and a level one looks as before" {
  var viewer = reservoir(1.0)
  top = viewer.plane(:top)
  expect is_near(viewer.crosshair_in(:front), vec2(402.0, 199.96), 1e-4)
  viewer.exaggerate(100.0)
  expect viewer.exaggeration() == 100.0
    and is_near(viewer.crosshair_in(:front), vec2(402.0, 199.96), 1e-4)

  front = viewer.plane(:front)
  expect front.world.right == vec3(12.5, 0.0, 0.0) and front.world.down == vec3(0.0, 0.0, -0.125)
  expect front.pixel_size == 12.5 and front.stretch == 100.0
  expect viewer.plane(:top) == top and top.stretch == 1.0
  viewer.handle(:top, :wheel(1.0))
  expect viewer.cell() == [100, 75, 19]
}

test "an exaggeration from 1 to 1,000 ends any drag, and any other is refused" {
  var viewer = reservoir()
  viewer.handle(:front, :press(viewer.crosshair_in(:front), :primary))
  before = viewer
  expect viewer.exaggerate(each(0.5, 1001.0, F64.nan(), F64.infinity(), -2.0)) fails :bad_amount
  expect viewer == before and viewer.is_dragging()

  factor = each(1.0, 1.1, 100.0, 1000.0)
  viewer.exaggerate(factor)
  expect viewer.plane(:side).stretch == factor and not viewer.is_dragging()
}

test "a dipping slice is stretched down its dip, whichever way that lies in its pane" {
  top = dipping_cube().plane(:top)
  expect is_near(top.normal, vec3(-0.64, 0.48, -0.6), 5e-10) and top.stretch.is_near(2.474, 0.0005)
  expect is_near(top.world.right, vec3(0.1288, 0.0909, -0.0647), 0.00005)
  expect is_near(top.world.down, vec3(-0.0909, -0.1818, -0.0485), 0.00005)
}

test "vertical is the grid's axis that the untilted top pane looks along" {
  // The first index runs down, though not quite straight down.
  axes = [vec3(0.0, 0.28, -0.96), vec3(-1.0, 0.0, 0.0), vec3(0.0, 0.96, 0.28)]
  var viewer = Viewer(Volume([9, 9, 9], [1.0, 2.0, 3.0], axes: axes), 100, 100)
  viewer.tilt(:front, 1.0)
  viewer.exaggerate(10.0)
  viewer.untilt()
  expect Pane.all.map(pane => viewer.plane(pane).stretch) == [1.0, 10.0, 10.0]
}

test "fitting shows the whole stretched volume" {
  var viewer = reservoir(250.0)
  viewer.fit(:front)
  expect viewer.plane(:front).pixel_size == 25.0
  expect is_near(viewer.crosshair_in(:front), vec2(401.0, 195.0), 1e-4)
}

test "paging moves through the stretched volume, so the crosshair travels across a fitted pane" {
  var viewer = reservoir()
  viewer.tilt(:front, (2.0).to_radians())
  expect viewer.plane(:top).stretch.is_near(3.630, 0.0005)
  viewer.fit(:side)
  expect viewer.plane(:side).pixel_size.is_near(10.009, 0.0005)
  expect is_near(viewer.crosshair_in(:side), vec2(402.5, 195.0), 0.005)

  viewer.page(:side, 10)
  expect is_near(viewer.position(), vec3(4713.64, 3750.0, 30.0), 0.005)
  expect is_near(viewer.crosshair_in(:side), vec2(402.5, 95.1), 0.005)
  viewer.page(:side, 10000)
  expect is_near(viewer.position(), vec3(-16.77, 3750.0, 39.5), 0.005)
  expect is_near(viewer.crosshair_in(:side), vec2(402.5, 0.35), 0.005)
}

test "zooming out stops at the stretched volume's limit, and a pane past it can only zoom in" {
  var viewer = reservoir(250.0)
  viewer.fit(:front)
  point = vec2(30.0, 70.0)
  if each(true, false) {
    viewer.zoom(:front, point, 1e-9)
  } else {
    viewer.handle(:front, :zoom_wheel(point, -100.0))
  }

  expect viewer.plane(:front).pixel_size.is_near(160.078, 0.0005)
  viewer.exaggerate(1.0)
  widest = viewer.plane(:front)
  expect widest.pixel_size.is_near(160.078, 0.0005)
  viewer.zoom(:front, point, 0.5)
  expect viewer.plane(:front) == widest

  // It's still past the limit, which is now at 125.
  var nearer = copy viewer
  nearer.zoom(:front, point, 1.1)
  nearer.zoom(:front, point, 0.5)
  expect nearer.plane(:front).pixel_size.is_near(160.078 / 1.1, 0.0005)

  viewer.zoom(:front, point, 2.0)
  expect viewer.plane(:front).pixel_size.is_near(80.039, 0.0005)
}

test "zooming holds its point in a stretched pane, and stops going in where it always did" {
  var viewer = dipping_cube()
  held = viewer.plane(:top).world.at(30, 300)
  (factor, pixel_size) = each((2.0, 0.125), (1e300, 1.0 / 400.0))
  viewer.zoom(:top, vec2(30.5, 300.5), factor)
  expect viewer.plane(:top).pixel_size.is_near(pixel_size, 1e-12)
  expect is_close(viewer.plane(:top).world.at(30, 300), held)
}
