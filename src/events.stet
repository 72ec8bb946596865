// Turns pointer and wheel events into changes to a Viewer.

part of viewer

const zoom_per_notch = 1.2
const zoom_per_pixel = 1.01

// This is more steps than any volume has room for, and still fits in an Int.
const max_notches = 1e12

// A slice's face that's dragged this close to its guide line, in pixels, makes it thin again.
const thin_snap = 2.0

// The primary button works the crosshair and its guides, the middle one pans, and the secondary one
// zooms in as it's dragged up.
pub type Button = primary | middle | secondary

// Points are in pixels from the pane's top left corner, with y down. Wheels count notches, which
// may be fractions, and are positive when rolled away from the user.
pub type Event =
  // Starts a drag, in place of any that's under way.
  | press(Vec2, Button)
  // Until the drag ends, send these for the pane where it began, even from outside that pane.
  | move(Vec2)
  | release(Vec2, Button)
  // Ends the drag where it is, as when the window loses the pointer.
  | cancel
  // Pages into the screen, by a step for each notch.
  | wheel(F64)
  // Zooms in about a point. Send it for a pinch, or for the wheel with Ctrl held.
  | zoom_wheel(Vec2, F64)

// A grip is how far the pointer was from the thing that it grabbed, which keeps that from jumping.
type Gesture =
  | carry(Vec2)
  | slide(Pane, F64)
  | thicken(Pane, F64)
  | tilt(TiltDrag)
  | pan
  | zoom_about(Vec2)

data Drag { pane: Pane, button: Button, gesture: Gesture, last: Vec2 }

fn Drag.is_paused(self) -> Bool { @gesture is :tilt(tilt) and tilt.is_paused }

fn Drag.has_pointer_at(self, point: Vec2) -> Bool { point == @last and not @is_paused() }

spec fn Drag.is_in_range(self) -> Bool { is_in_square(@last, 1e9) and @gesture.is_in_range(@pane) }

spec fn Gesture.is_in_range(self, pane: Pane) -> Bool {
  match self {
    :carry(grip) => is_in_square(grip, 3.01e29)
    :slide(_, grip) | :thicken(_, grip) => grip.abs() <= 3e34
    :tilt(tilt) => tilt.is_in_range(pane)
    :zoom_about(anchor) => is_in_square(anchor, 1e9)
    else => true
  }
}

spec fn Event.is_valid(self) -> Bool {
  match self {
    :press(point, _) | :move(point) | :release(point, _) => is_in_range(point)
    :cancel => true
    :wheel(notches) => notches.is_finite()
    :zoom_wheel(point, notches) => is_in_range(point) and notches.is_finite()
  }
}

spec fn is_in_range(point: Vec2) -> Bool { -1e9 <= point.x <= 1e9 and -1e9 <= point.y <= 1e9 }

// Whether a turn of the wheel has led here from `start`, and has changed nothing else.
spec fn Viewer.has_rolled(self, start: Viewer, pane: Pane, notches: F64) -> Bool {
  (steps, left) = whole_steps(start.saved_notches[Int(pane)], notches)
  @has_paged(start, pane, steps)
    and identical(self, Viewer { ..start, crosshair: @crosshair, saved_notches: @saved_notches })
    and every each_pane: Pane {
      @saved_notches[Int(each_pane)]
        == if each_pane == pane { left } else { start.saved_notches[Int(each_pane)] }
    }
}

pub fn Viewer.is_dragging(self) -> Bool {
  claim never panics

  @drag is not none
}

pub fn Viewer.handle(edit self, pane: Pane, event: Event) fails BadInput {
  claim never panics except [math_is_wrong]
  claim fails == not event.is_valid()
  claim if fails { identical(self, old self) }

  // Dragging a tilt handle never moves the picture under it, from the press to the release.
  claim if event is :press(point, :primary)
      and succeeds
      and (old self).overlay(pane).action_at(point, @reach) == :tilt {
    @is_tilting(pane) and identical(@view(pane), (old self).view(pane))
  }

  claim if (old self).is_tilting(pane) and event is :move(_) | :release(_, _) | :cancel {
    (@is_tilting(pane) or @drag is none) and identical(@view(pane), (old self).view(pane))
  }

  // A move that snaps leaves its slice exactly square. A press turns nothing, and nor does a
  // cancel.
  claim if event is :move(_) and (old self).is_tilting(pane) { @has_snapped_rightly(old self) }

  claim if event is :press(_, _) | :cancel { identical(@frame, old @frame) }

  // Nor does a release where the pointer already is, whatever the snap angle is by then.
  claim if event is :release(point, _)
      and (old @drag) is some(drag)
      and drag.has_pointer_at(point) {
    identical(@frame, old @frame)
  }

  claim if event is :wheel(notches) and succeeds { @has_rolled(old self, pane, notches) }

  match event {
    :press(point, button) => {
      check_point(point)
      @press(pane, point, button)
    }
    :move(point) => {
      check_point(point)
      @follow(pane, point)
    }
    :release(point, button) => {
      check_point(point)
      if @drag is some(drag) and drag.button == button {
        @follow(pane, point)
        @drag = none
      }
    }
    :cancel => @drag = none
    :wheel(notches) => {
      check_notches(notches)
      @roll(pane, notches)
    }
    :zoom_wheel(point, notches) => {
      check_point(point)
      check_notches(notches)
      @cameras[Int(pane)].magnify(@volume, @stretching, point, power(zoom_per_notch, notches))
    }
  }
}

fn check_notches(notches: F64) {
  if not notches.is_finite() { fail BadInput.bad_amount }
}

fn Viewer.press(edit self, pane: Pane, point: Vec2, button: Button) {
  proved require is_in_square(point, 1e9)

  gesture: Gesture = match button {
    :primary => @grab(pane, point)
    :middle => :pan
    :secondary => :zoom_about(point)
  }

  @drag = Drag { pane, button, gesture, last: point }
}

fn Viewer.grab(edit self, pane: Pane, point: Vec2) -> Gesture {
  proved require is_in_square(point, 1e9)
  claim result.is_in_range(pane)

  offset = @offset_of(pane, point)
  match @overlay(pane).action_at(point, @reach) {
    :place => {
      @carry(pane, point, vec2(0.0, 0.0))
      :carry(vec2(0.0, 0.0))
    }
    :move => :carry(offset)
    :slide(other) => :slide(other, @cut(pane, other).distance_to(offset))
    :tilt => :tilt(TiltDrag { other: @overlay(pane).nearest_tilt(point) })
    :thicken(other) => :thicken(other, @cut(pane, other).distance_from_face(offset))
  }
}

fn Viewer.follow(edit self, pane: Pane, point: Vec2) {
  proved require is_in_square(point, 1e9)
  claim if (old self).is_tilting(pane) {
    @is_tilting(pane) and identical(@view(pane), (old self).view(pane))
  }

  claim if (old self).is_tilting(pane) { @has_snapped_rightly(old self) }

  drag = @drag else return

  // Another pane's points have another origin, so they say nothing about this drag.
  if drag.pane != pane or drag.has_pointer_at(point) { return }

  offset = @offset_of(pane, point)
  match drag.gesture {
    :carry(grip) => @carry(pane, point, grip)
    :slide(other, grip) => {
      pixels = @cut(pane, other).distance_to(offset) - grip

      // Only the true normal lies in both of the other planes, though it may slant on screen.
      prove is_short(@frame.basis(other).ahead)
      normal = @view(pane).pixel_for_dragging(@frame.basis(other).ahead)
      @crosshair = @crosshair.slid(@volume, normal, pixels * @line_spacing(pane, other))
    }
    :thicken(other, grip) => {
      half = (@cut(pane, other).distance_to(offset) - grip).abs()
      prove half <= 6e34
      thickness = 2.0 * half * @line_spacing(pane, other) * @pixel_size(pane)
      @set_thickness(other, if half < thin_snap { 0.0 } else { thickness })
    }
    :tilt(tilt) => return @follow_tilt(drag, tilt, point)
    :pan => @cameras[Int(pane)].pan(@volume, point - drag.last)
    :zoom_about(anchor) => {
      factor = power(zoom_per_pixel, drag.last.y - point.y)
      @cameras[Int(pane)].magnify(@volume, @stretching, anchor, factor)
    }
  }

  if edit @drag is some(moved) { moved.last = point }
}

// How far a point in a pane is from the crosshair.
fn Viewer.offset_of(self, pane: Pane, point: Vec2) -> Vec2 {
  proved require is_in_square(point, 1e9)
  claim is_in_square(result, 3.01e29)

  point - @crosshair_in(pane)
}

fn Viewer.carry(edit self, pane: Pane, point: Vec2, grip: Vec2) {
  proved require is_in_square(point, 1e9), is_in_square(grip, 3.01e29)

  pixels = @offset_of(pane, point) - grip
  (view, lens, basis) = (@view(pane), @lens(pane), @frame.basis(pane))
  prove is_short(basis.right) and is_short(basis.down)
  unstretched = (view.pixel_for_dragging(basis.right), view.pixel_for_dragging(basis.down))
  (right, down) = (view.pixel_for_dragging(lens.right), view.pixel_for_dragging(lens.down))
  @crosshair = @crosshair.dragged(@volume, right, down, pixels, unstretched)

  // On a face, the picture's rounding may have picked the other cell.
  if @view(pane).cell_drawn_at(point - grip) is some(cell) { @crosshair = @crosshair.kept_in(cell) }
}

fn Viewer.roll(edit self, pane: Pane, notches: F64) {
  proved require notches.is_finite()
  claim @has_rolled(old self, pane, notches)

  (steps, left) = whole_steps(@saved_notches[Int(pane)], notches)
  @saved_notches[Int(pane)] = left
  @page(pane, steps)
}

// Returns the steps to take, and the part of a notch that's left. A trackpad sends fractions of a
// notch, which are saved up until they make a step. Turning back forgets them, so that the first
// whole notch the other way always moves.
fn whole_steps(saved: F64, notches: F64) -> (Int, F64) {
  proved require saved.abs() < 1.0, notches.is_finite()
  spec kept = if (saved > 0.0 and notches < 0.0) or (saved < 0.0 and notches > 0.0) {
    0.0
  } else {
    saved
  }

  claim result.1.abs() < 1.0

  // With nothing saved up, whole notches are exactly that many steps.
  claim every count in -4_000_000_000..=4_000_000_000 {
    if kept == 0.0 and notches == F64(count) { result.0 == count and result.1 == 0.0 }
  }

  // No more than a trace of a notch is lost or made up, and no step is taken early.
  claim if notches.abs() <= 4e9 {
    (kept + notches - F64(result.0) - result.1).abs() <= 2e-9 + notches.abs() * 1e-14
  }

  claim if notches > 0.0 { result.0 >= 0 and result.1 >= 0.0 }
  claim if notches < 0.0 { result.0 <= 0 and result.1 <= 0.0 }

  // Any more crosses the largest volume, which takes under 3.1e9 steps at any slant.
  claim if notches > 4e9 { result.0 >= 3_100_000_000 }
  claim if notches < -4e9 { result.0 <= -3_100_000_000 }

  has_turned_back = (saved > 0.0 and notches < 0.0) or (saved < 0.0 and notches > 0.0)
  total = (if has_turned_back { 0.0 } else { saved }) + notches.clamp(-max_notches, max_notches)
  prove if notches > 4e9 { total > 3.5e9 }
  prove if notches < -4e9 { total < -3.5e9 }
  prove if notches.abs() <= 4e9 { total == kept + notches }
  steps = total.to_int_clamped()
  left = total - F64(steps)
  prove every count in -4_000_000_000..=4_000_000_000 {
    if total == F64(count) { steps == count and left == 0.0 }
  }

  // Ten tenths add up to a hair under 1.
  if left >= 1.0 - 1e-9 { return (steps + 1, 0.0) }
  if left <= 1e-9 - 1.0 { return (steps - 1, 0.0) }
  (steps, if left.abs() <= 1e-9 { 0.0 } else { left })
}
