import math { pi }
import vectors { vec3 }
import ./nearness { is_close, is_near }
import ./pointer { drag }
import ./samples { block, dipping_cube, reservoir }

// The wheel.

test "each notch of the wheel is a step" {
  var viewer = block()
  viewer.handle(:front, :wheel(1.0))
  expect viewer.cell() == [100, 51, 10]
  viewer.handle(:front, :wheel(-3.0))
  expect viewer.cell() == [100, 48, 10]
  viewer.handle(:front, :wheel(1e300))
  expect viewer.cell() == [100, 99, 10]
  viewer.handle(:front, :wheel(-1.0))
  expect viewer.cell() == [100, 98, 10]
}

test "one turn of the wheel may be any number of steps" {
  var viewer = Viewer(Volume([1, 1_000_000_000, 1], [1.0, 1.0, 1.0]), 400, 400)
  steps = each(101, -12_345, 499_999_999)
  viewer.handle(:front, :wheel(F64(steps)))
  expect viewer.cell() == [0, 500_000_000 + steps, 0]
}

test "fractions of a notch add up in each pane, until the wheel turns back" {
  var viewer = block()
  for _ in 0..9 { viewer.handle(:front, :wheel(0.1)) }
  viewer.handle(:top, :wheel(0.5))
  expect viewer.cell() == [100, 50, 10]
  viewer.handle(:front, :wheel(0.1))
  expect viewer.cell() == [100, 51, 10]
  viewer.handle(:top, :wheel(-1.0))
  expect viewer.cell() == [100, 51, 11]
}

test "fractions of a notch add up either way, and a step waits for all of one" {
  var viewer = block()
  way = each(-1, 1)
  for _ in 0..10 { viewer.handle(:front, :wheel(0.1 * F64(way))) }
  expect viewer.cell() == [100, 50 + way, 10]
  viewer.handle(:front, :wheel(0.99999998 * F64(way)))
  expect viewer.cell() == [100, 50 + way, 10]
  viewer.handle(:front, :wheel(0.00000002 * F64(way)))
  expect viewer.cell() == [100, 50 + 2 * way, 10]
}

test "the least turn back forgets a saved fraction" {
  var viewer = block()
  for notches in [0.4, -5e-324, 0.7] { viewer.handle(:front, :wheel(notches)) }
  expect viewer.cell() == [100, 50, 10]
}

test "the zoom wheel magnifies about the pointer" {
  var viewer = block()
  viewer.handle(:front, :zoom_wheel(vec2(101.0, 190.0), 2.0))
  expect is_near(viewer.crosshair_in(:front), vec2(245.0, 190.0), 1e-4)
  viewer.handle(:front, :zoom_wheel(vec2(101.0, 190.0), each(1e300, -1e300)))
  expect viewer.crosshair_in(:front).is_finite()
}

test "a wheel that makes no sense is refused" {
  var viewer = block()
  bad = each(F64.nan(), F64.infinity())
  expect viewer.handle(:top, :wheel(bad)) fails :bad_amount
  expect viewer.handle(:top, :zoom_wheel(vec2(0.0, 0.0), bad)) fails :bad_amount
  expect viewer.handle(:top, :zoom_wheel(vec2(0.0, bad), 1.0)) fails :bad_point
}

// Any drag. In the block's front pane, the crosshair starts at (201, 190).

test "a click on the crosshair, a line or a handle changes nothing" {
  var viewer = block()
  viewer.thicken(:top, each(0.0, 0.1))
  before = viewer
  drag(edit viewer, :front, [vec2(each(203.0, 240.0, 283.0, 363.0), 193.0)])
  expect viewer == before
}

test "a drag ignores other panes' moves and other buttons' releases" {
  var viewer = block()
  viewer.handle(:front, :press(vec2(201.0, 190.0), :primary))
  viewer.handle(:top, :move(vec2(10.0, 10.0)))
  viewer.handle(:front, :release(vec2(10.0, 10.0), :middle))
  expect viewer.is_dragging()

  viewer.handle(:top, each(Event.cancel, Event.release(vec2(10.0, 10.0), :primary)))
  viewer.handle(:front, :move(vec2(10.0, 10.0)))
  expect viewer == block()
}

test "a drag is measured at the zoom of the pane that it's in" {
  var viewer = block()
  viewer.zoom(:front, vec2(201.0, 190.0), 2.0)
  drag(edit viewer, :front, [vec2(281.0, 190.0), vec2(281.0, 150.0)])
  expect viewer.plane(:top).thickness.is_near(10.0, 1e-9)
  drag(edit viewer, :front, [vec2(240.0, 190.0), vec2(240.0, 110.0)])
  expect is_close(viewer.position(), vec3(50.0, 50.0, 60.0))
}

test "the crosshair and a face follow the pointer in a stretched pane" {
  var viewer = reservoir()
  drag(
    edit viewer,
    :front,
    [each(vec2(0.0, 0.0), vec2(40.0, -80.0)), vec2(40.0, -80.0)],
    origin: :crosshair,
  )
  expect is_close(viewer.position(), vec3(5500.0, 3750.0, 30.0))

  viewer.thicken(:top, 10.0)
  heights = viewer.guides(:front)[0].faces.map(face => face.from.y - viewer.crosshair_in(:front).y)
  expect heights[0].is_near(-40.0, 1e-9) and heights[1].is_near(40.0, 1e-9)
  drag(edit viewer, :front, [vec2(120.0, 40.0), vec2(120.0, 24.0)], origin: :crosshair)
  expect viewer.plane(:top).thickness.is_near(6.0, 1e-9)
}

// Carrying the crosshair.

test "a click on the picture brings the crosshair there" {
  var viewer = block()
  drag(edit viewer, :front, [vec2(101.0, 50.0)])
  expect viewer.cell() == [50, 50, 17]
    and is_near(viewer.crosshair_in(:front), vec2(101.0, 50.0), 1e-4)
  expect not viewer.is_dragging()
}

test "the crosshair is carried without a jump, and waits at the side for the pointer" {
  var viewer = block()
  drag(edit viewer, :front, [vec2(204.0, 193.0), vec2(5000.0, 233.0)])
  expect viewer.cell() == [199, 50, 8]

  viewer = block()
  drag(edit viewer, :front, [vec2(204.0, 193.0), vec2(5000.0, -5000.0), vec2(244.0, 233.0)])
  expect is_close(viewer.position(), vec3(60.0, 50.0, 40.0))
}

test "the crosshair follows the pointer along the side of a cube's diagonal slice" {
  // The slice is 31.5 tall, so 40 pixels are 3.15.
  var viewer = Viewer(Volume([105, 105, 105], [0.3, 0.3, 0.3]), 400, 400)
  viewer.tilt(:top, pi / 4.0)
  drag(edit viewer, :front, [vec2(200.0, 200.0), vec2(600.0, 240.0)])
  expect is_close(viewer.position(), vec3(31.35, -0.15, 15.6 - 3.15))
}

test "a crosshair that's dragged out of a stretched slice goes to the nearest point on screen" {
  var viewer = dipping_cube()
  start = viewer.crosshair_in(:top)
  drag(edit viewer, :top, [vec2(0.0, 0.0), vec2(0.0, 400.0)], origin: :crosshair)
  expect is_near(viewer.crosshair_in(:top) - start, vec2(48.9, 302.18), 0.005)
  expect is_near(viewer.position(), vec3(28.83, -0.5, 32.18), 0.005)
}

// Sliding a line.

test "dragging a line moves that plane alone" {
  var viewer = block()
  drag(edit viewer, :front, [vec2(240.0, 193.0), vec2(20.0, 113.0)])
  expect is_close(viewer.position(), vec3(50.0, 50.0, 70.0))
}

test "a slanted line stops when the crosshair meets a side, though paging would go on" {
  var viewer = block()
  viewer.tilt(:front, (0.75).atan())
  viewer.move_to(vec3(2.75, 50.0, 50.0))
  (from, side) = (viewer.crosshair_in(:front) + vec2(32.0, 24.0), viewer.plane(:side))
  drag(edit viewer, :front, [from, from + vec2(-60.0, 80.0)])
  expect is_close(viewer.position(), vec3(-0.25, 50.0, 46.0))
  expect is_close(viewer.plane(:side).world.first, side.world.first)
}

test "a line that's dragged in a stretched pane runs the crosshair along the other line" {
  var viewer = reservoir()
  viewer.tilt(:front, (1.0).to_radians())
  (before, start) = (viewer, viewer.crosshair_in(:front))
  expect viewer.action_at(:front, start + vec2(0.0, -120.0)) == :slide(:side)
  drag(edit viewer, :front, [vec2(0.0, -120.0), vec2(20.0, -120.0)], origin: :crosshair)
  expect is_near(viewer.position(), vec3(5249.92, 3750.0, 15.64), 0.005)
  expect is_near(viewer.crosshair_in(:front) - start, vec2(19.99, 34.9), 0.005)

  pane = each(Pane.top, Pane.front)
  expect is_close(viewer.plane(pane).world.first, before.plane(pane).world.first)
  expect viewer.plane(pane).normal == before.plane(pane).normal
}

// Traces of a lean mustn't jam either of those.

// The crosshair is against the side where x is least or greatest, and the top plane has been
// tilted and tilted back, which leaves traces of rounding in its normal.
fn tilted_back_at_a_side() -> Viewer {
  var viewer = block()
  drag(edit viewer, :front, [vec2(201.0, 190.0), vec2(each(-5000.0, 5000.0), 190.0)])
  for _ in 0..1000 { viewer.tilt(:front, 0.001) }
  viewer.tilt(:front, -1.0)
  expect viewer.plane(:top).normal.x != 0.0
  viewer
}

test "a line that's tilted and tilted back slides along a side, either way" {
  var viewer = tilted_back_at_a_side()
  (start, pixels) = (viewer.position(), each(-80.0, 80.0))
  expect viewer.action_at(:front, vec2(200.0, 190.0)) == :slide(:top)
  drag(edit viewer, :front, [vec2(200.0, 190.0), vec2(200.0, 190.0 + pixels)])
  expect is_close(viewer.position(), start - vec3(0.0, 0.0, pixels / 4.0))
}

test "the crosshair is carried along a side in a pane that's been tilted and tilted back" {
  var viewer = tilted_back_at_a_side()
  (start, from, pixels) = (viewer.position(), viewer.crosshair_in(:side), each(-80.0, 80.0))
  viewer.handle(:side, :press(from, :primary))
  viewer.handle(:side, :release(from + vec2(40.0, pixels), :primary))
  expect is_close(viewer.position(), start + vec3(0.0, 10.0, -pixels / 4.0))
}

test "a plane that's tilted and tilted back doesn't jam drags at the greatest exaggeration" {
  var viewer = tilted_back_at_a_side()
  viewer.exaggerate(1000.0)
  (start, pixels) = (viewer.position(), each(-80.0, 80.0))
  (pane, from) = each((Pane.front, vec2(40.0, 0.0)), (Pane.side, vec2(0.0, 0.0)))
  drag(edit viewer, pane, [from, from + vec2(0.0, pixels)], origin: :crosshair)
  expect is_close(viewer.position(), start - vec3(0.0, 0.0, pixels / 4000.0))
}

// Thickening a slice.

test "a handle thickens the slice on both sides, and thins it again" {
  var viewer = block()
  drag(edit viewer, :front, [vec2(281.0, 193.0), vec2(300.0, 153.0)])
  expect viewer.plane(:top).thickness == 20.0 and viewer.position() == block().position()
  drag(edit viewer, :front, [vec2(20.0, 147.0), vec2(20.0, 127.0)])
  expect viewer.plane(:top).thickness == 30.0
  drag(edit viewer, :front, [vec2(281.0, 250.0), vec2(281.0, 191.0)])
  expect viewer.plane(:top).thickness == 0.0
}

test "a face that's dragged to within 2 pixels of its line makes the slice thin" {
  var viewer = block()
  viewer.thicken(:top, 20.0)
  (pixels, thickness) = each((1.999, 0.0), (2.001, 1.0005))
  drag(edit viewer, :front, [vec2(20.0, 150.0), vec2(20.0, 190.0 + each(-pixels, pixels))])
  expect viewer.plane(:top).thickness.is_near(thickness, 1e-9)
}

test "the 2 pixels that make a slice thin are on screen" {
  var viewer = reservoir()
  viewer.thicken(:top, 10.0)
  (pixels, thickness) = each((1.999, 0.0), (2.001, 0.50025))
  drag(edit viewer, :front, [vec2(120.0, 40.0), vec2(120.0, pixels)], origin: :crosshair)
  expect viewer.plane(:top).thickness.is_near(thickness, 1e-9)
}

test "a face that's being dragged is held while it's within reach of its line" {
  var viewer = block()
  viewer.thicken(:top, 20.0)
  drag(edit viewer, :front, [vec2(20.0, 150.0), vec2(20.0, 186.0), vec2(20.0, 184.0)])
  expect viewer.plane(:top).thickness == 3.0 and viewer.position() == block().position()
}

// Panning and zooming.

test "the middle button pans and the secondary one zooms, whatever they're over" {
  var viewer = block()
  drag(edit viewer, :front, [vec2(201.0, 190.0), vec2(0.0, 0.0), vec2(211.0, 170.0)], :middle)
  expect is_near(viewer.crosshair_in(:front), vec2(211.0, 170.0), 1e-4)
  drag(edit viewer, :front, [vec2(211.0, 170.0), vec2(0.0, 120.0), vec2(0.0, 70.0)], :secondary)
  expect is_near(viewer.crosshair_in(:front), vec2(211.0, 170.0), 1e-4)
  expect viewer.plane(:front).pixel_size.is_near(0.25 / (1.01).powi(100), 1e-12)
  expect viewer.position() == block().position()
}

test "a stretched picture follows the pointer as it's panned" {
  var viewer = dipping_cube()
  held = viewer.plane(:top).world.at(10, 20)
  drag(edit viewer, :top, [vec2(0.0, 0.0), vec2(30.0, 70.0)], :middle, origin: :crosshair)
  expect is_close(viewer.plane(:top).world.at(40, 90), held)
}
