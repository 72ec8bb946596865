// Plays random sessions on a viewer, through only what a caller can do.

import triplane { Button, Guide, Pane, Vec2, Viewer }
import vectors { vec2 }
import /src/pointer { drag }
import /src/ranges { Count, Degrees, Few, Pixel, Quarters }
import ./scans { Scan }

// Random points would seldom hit a line or a handle, so a press aims at one.
pub type Aim =
  | anywhere(Pixel, Pixel)
  | crosshair
  | line(Bool)
  | tilt_handle(Bool)
  | thickness_handle(Bool)

pub type Deed =
  | press(Aim, Button)
  | move(Pixel, Pixel)
  | drag(Aim, Pixel, Pixel)
  | release(Button)
  | wheel(Few)
  | zoom(Few)
  | tilt(Degrees)
  | resize(Count, Count)
  | fit
  | untilt
  | exaggerate(Quarters)

pub fn played(scan: Scan, deeds: [(Pane, Deed)]) -> Viewer {
  var viewer = scan.viewer()
  for (pane, deed) in deeds { act(edit viewer, pane, deed) }
  viewer
}

pub fn act(edit viewer: Viewer, pane: Pane, deed: Deed) {
  // Zooming can carry a target further off than any pointer may be.
  if deed is :press(aim, _) | :drag(aim, _, _)
      and aimed(viewer, pane, aim).max_abs_component() > 1e9 {
    expect viewer.handle(pane, :press(aimed(viewer, pane, aim), :primary)) fails :bad_point
    return
  }

  match deed {
    :press(aim, button) => viewer.handle(pane, :press(aimed(viewer, pane, aim), button))
    :move(x, y) => viewer.handle(pane, :move(vec2(F64(x), F64(y))))
    :drag(aim, x, y) =>
      checked_drag(edit viewer, pane, aimed(viewer, pane, aim), vec2(F64(x), F64(y)))
    :release(button) => viewer.handle(pane, :release(vec2(7.0, 9.0), button))
    :wheel(halves) => viewer.handle(pane, :wheel(F64(halves) / 2.0))
    :zoom(notches) => viewer.handle(pane, :zoom_wheel(vec2(90.0, 60.0), F64(notches)))
    :tilt(degrees) => viewer.tilt(pane, F64(degrees).to_radians())
    :resize(width, height) => viewer.resize(pane, width * 20, height * 20)
    :fit => viewer.fit(pane)
    :untilt => viewer.untilt()
    :exaggerate(quarters) => viewer.exaggerate(F64(quarters) / 4.0)
  }
}

pub fn aimed(viewer: Viewer, pane: Pane, aim: Aim) -> Vec2 {
  guides = viewer.guides(pane)
  match aim {
    :anywhere(x, y) => vec2(F64(x), F64(y))
    :crosshair => viewer.crosshair_in(pane) + 2.0
    :line(is_first) => pick(guides, is_first).tilt_handles[0].mix(viewer.crosshair_in(pane), 0.25)
    :tilt_handle(is_first) => pick(guides, is_first).tilt_handles[1] + 1.0
    :thickness_handle(is_first) => pick(guides, is_first).thickness_handles[0] + 1.0
  }
}

pub fn pick(guides: [Guide; 2], is_first: Bool) -> Guide {
  if is_first { guides[0] } else { guides[1] }
}

// Drags, and checks that whatever the primary button does in a pane, that pane's picture stays
// still.
pub fn checked_drag(edit viewer: Viewer, pane: Pane, from: Vec2, to: Vec2) {
  (before, action) = (viewer.plane(pane), viewer.action_at(pane, from))
  drag(edit viewer, pane, [from, to])

  if action is :tilt | :thicken(_) { expect viewer.plane(pane) == before }

  // Keeping clear of a face can take the crosshair a millionth of a cell off its plane. That's like
  // paging through the stretched volume, which shifts a slice sideways by up to k times as far.
  moved = viewer.plane(pane).cells.first - before.cells.first
  square = before.cells.right.cross(before.cells.down)
  steps = (moved.dot(square) / before.cells.ahead.dot(square)).abs()
  finest = viewer.volume.spacing.min() else never
  sideways = steps * before.step / finest * (viewer.exaggeration() - 1.0)
  expect steps * before.cells.ahead.length() < 1e-4 + rounding_in(viewer, pane)
  expect moved.length() < 1e-4 + sideways + rounding_in(viewer, pane)
}

// Positions in a pane round more coarsely the further it has been carried from the crosshair.
pub fn rounding_in(viewer: Viewer, pane: Pane) -> F64 {
  1e-9 + (viewer.plane(pane).world.first - viewer.position()).length() * 1e-13
}

// Every plane is slanted, and the front pane is fitted.
pub fn slanted(scan: Scan, turns: [Degrees; 2], quarters: Quarters) -> Viewer {
  played(scan, [
    (:top, :tilt(turns[0])),
    (:side, :tilt(turns[1])),
    (:top, :exaggerate(quarters)),
    (:front, :fit),
  ])
}

// Plays a session, brings the crosshair into sight, and presses on one line's tilt handle.
pub fn holding_handle(scan: Scan, deeds: [(Pane, Deed)], pane: Pane, is_first: Bool) -> Viewer {
  var viewer = played(scan, deeds + [(pane, :resize(16, 12)), (pane, :fit)])
  viewer.handle(pane, :press(pick(viewer.guides(pane), is_first).tilt_handles[1], :primary))
  viewer
}

pub fn swing(edit viewer: Viewer, pane: Pane, degrees: F64) {
  toward = vec2(degrees.to_radians().cos(), degrees.to_radians().sin())
  viewer.handle(pane, :move(viewer.crosshair_in(pane) + toward * 90.0))
}
