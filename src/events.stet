// Turns pointer and wheel events into changes to a Viewer.

part of viewer

const zoom_per_notch = 1.2
const zoom_per_pixel = 1.01

// A slice's face that's dragged this close to its guide line, in pixels, makes it thin again.
const thin_snap = 2.0

// The primary button works the crosshair and its guides, the middle one pans, and the secondary one
// zooms in as it's dragged up.
pub type Button = primary | middle | secondary

// Points are in pixels from the pane's top left corner, with y down. Wheels count notches, which
// may be fractions, and are positive when rolled away from the user.
pub type Event =
  // Starts a drag, in place of any that's under way.
  | press(Vec2, Button)
  // Until the drag ends, send these for the pane where it began, even from outside that pane.
  | move(Vec2)
  | release(Vec2, Button)
  // Ends the drag where it is, as when the window loses the pointer.
  | cancel
  // Pages into the screen, by a step for each notch.
  | wheel(F64)
  // Zooms in about a point. Send it for a pinch, or for the wheel with Ctrl held.
  | zoom_wheel(Vec2, F64)

// A grip is how far the pointer was from the thing that it grabbed, which keeps that from jumping.
type Gesture = carry(Vec2) | slide(Pane, F64) | thicken(Pane, F64) | tilt | pan | zoom_about(Vec2)

data Drag { pane: Pane, button: Button, gesture: Gesture, last: Vec2 }

spec fn Event.is_valid(self) -> Bool {
  match self {
    :press(point, _) | :move(point) | :release(point, _) => is_in_range(point)
    :cancel => true
    :wheel(notches) => notches.is_finite()
    :zoom_wheel(point, notches) => is_in_range(point) and notches.is_finite()
  }
}

spec fn is_in_range(point: Vec2) -> Bool { -1e9 <= point.x <= 1e9 and -1e9 <= point.y <= 1e9 }

spec fn Viewer.is_tilting(self, pane: Pane) -> Bool {
  @drag is some(drag) and drag.pane == pane and drag.gesture is :tilt
}

pub fn Viewer.is_dragging(self) -> Bool { @drag is not none }

pub fn Viewer.handle(edit self, pane: Pane, event: Event) fails BadInput {
  claim fails == not event.is_valid()
  claim if fails { identical(self, old self) }

  // Dragging a tilt handle never moves the picture under it, from the press to the release.
  claim if event is :press(point, :primary)
      and succeeds
      and (old self).overlay(pane).action_at(point, @reach) == :tilt {
    @is_tilting(pane) and identical(@view(pane), (old self).view(pane))
  }

  claim if (old self).is_tilting(pane) and event is :move(_) | :release(_, _) | :cancel {
    (@is_tilting(pane) or @drag is none) and identical(@view(pane), (old self).view(pane))
  }

  match event {
    :press(point, button) => {
      check_point(point)
      @press(pane, point, button)
    }
    :move(point) => {
      check_point(point)
      @follow(pane, point)
    }
    :release(point, button) => {
      check_point(point)
      if @drag is some(drag) and drag.button == button {
        @follow(pane, point)
        @drag = none
      }
    }
    :cancel => @drag = none
    :wheel(notches) => {
      check_notches(notches)
      @roll(pane, notches)
    }
    :zoom_wheel(point, notches) => {
      check_point(point)
      check_notches(notches)
      @cameras[Int(pane)].magnify(@volume, point, zoom_per_notch.pow(notches))
    }
  }
}

fn check_notches(notches: F64) {
  if not notches.is_finite() { fail BadInput.bad_amount }
}

fn Viewer.press(edit self, pane: Pane, point: Vec2, button: Button) {
  gesture: Gesture = match button {
    :primary => @grab(pane, point)
    :middle => :pan
    :secondary => :zoom_about(point)
  }

  @drag = Drag { pane, button, gesture, last: point }
}

fn Viewer.grab(edit self, pane: Pane, point: Vec2) -> Gesture {
  offset = point - @crosshair_in(pane)
  match @overlay(pane).action_at(point, @reach) {
    :place => {
      @carry(pane, offset)
      :carry(vec2(0.0, 0.0))
    }
    :move => :carry(offset)
    :slide(other) => :slide(other, offset.dot(@cut(pane, other).across))
    :tilt => :tilt
    :thicken(other) => {
      cut = @cut(pane, other)
      distance = offset.dot(cut.across)
      :thicken(other, distance - cut.half_thickness.copysign(distance))
    }
  }
}

fn Viewer.follow(edit self, pane: Pane, point: Vec2) {
  drag = @drag else return

  // Another pane's points have another origin, so they say nothing about this drag.
  if drag.pane != pane or point == drag.last { return }

  offset = point - @crosshair_in(pane)
  match drag.gesture {
    :carry(grip) => @carry(pane, offset - grip)
    :slide(other, grip) => {
      length = (offset.dot(@cut(pane, other).across) - grip) * @pixel_size(pane)
      @crosshair = @crosshair.slid(@volume, @volume.heading(@frame.basis(other).ahead), length)
    }
    :thicken(other, grip) => {
      half = (offset.dot(@cut(pane, other).across) - grip).abs()
      @set_thickness(other, if half < thin_snap { 0.0 } else { 2.0 * half * @pixel_size(pane) })
    }
    :tilt => {
      // Near the crosshair a tremor would spin the lines, so they wait for the pointer to leave.
      if offset.length() <= @reach { return }
      from = drag.last - @crosshair_in(pane)
      @turn_guides(pane, from.cross(offset).atan2(from.dot(offset)))
    }
    :pan => @cameras[Int(pane)].pan(point - drag.last)
    :zoom_about(anchor) => {
      @cameras[Int(pane)].magnify(@volume, anchor, zoom_per_pixel.pow(drag.last.y - point.y))
    }
  }

  @drag = Drag { ..drag, last: point }
}

fn Viewer.carry(edit self, pane: Pane, pixels: Vec2) {
  Basis { right, down, .. } = @frame.basis(pane)
  wanted = pixels * @pixel_size(pane)
  @crosshair = @crosshair.dragged(@volume, @volume.heading(right), @volume.heading(down), wanted)
}

// A trackpad sends fractions of a notch, which are saved up until they make a step. Turning back
// forgets them, so that the first whole notch the other way always moves.
fn Viewer.roll(edit self, pane: Pane, notches: F64) {
  saved = @saved_notches[Int(pane)]
  total = if saved * notches < 0.0 { notches } else { saved + notches }

  // Ten tenths add up to a hair under 1.
  is_whole = total.is_near(total.round(), 1e-9)
  steps = if is_whole { total.round() } else { total.trunc() }
  @saved_notches[Int(pane)] = if is_whole { 0.0 } else { total - steps }
  @page(pane, steps.to_int_clamped())
}
