// Turns pointer and wheel events into changes to a Viewer.

part of viewer

const zoom_per_notch = 1.2

// Points are in pixels from the pane's top left corner, with y down. Wheels count notches, which
// may be fractions, and are positive when rolled away from the user.
pub type Event =
  // Pages into the screen, by a step for each notch.
  | wheel(F64)
  // Zooms in about a point. Send it for a pinch, or for the wheel with Ctrl held.
  | zoom_wheel(Vec2, F64)

pub fn Viewer.handle(edit self, pane: Pane, event: Event) fails BadInput {
  claim if fails { identical(self, old self) }

  match event {
    :wheel(notches) => {
      check_notches(notches)
      @roll(pane, notches)
    }
    :zoom_wheel(point, notches) => {
      check_point(point)
      check_notches(notches)
      @cameras[Int(pane)].magnify(@volume, point, zoom_per_notch.pow(notches))
    }
  }
}

fn check_notches(notches: F64) {
  if not notches.is_finite() { fail BadInput.bad_amount }
}

// A trackpad sends fractions of a notch, which are saved up until they make a step. Turning back
// forgets them, so that the first whole notch the other way always moves.
fn Viewer.roll(edit self, pane: Pane, notches: F64) {
  saved = @saved_notches[Int(pane)]
  total = if saved * notches < 0.0 { notches } else { saved + notches }

  // Ten tenths add up to a hair under 1.
  is_whole = total.is_near(total.round(), 1e-9)
  steps = if is_whole { total.round() } else { total.trunc() }
  @saved_notches[Int(pane)] = if is_whole { 0.0 } else { total - steps }
  @page(pane, steps.to_int_clamped())
}
