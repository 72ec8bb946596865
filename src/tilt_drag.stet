// A drag of a tilt handle, which turns the line that was grabbed as far on screen as the pointer
// turns about the crosshair.

part of viewer

// Paging a pane shifts the crosshair in it by rounding alone. So it counts as still unless it moves
// by this share of its distance from the pointer.
const still_share = 1e-11

data TiltDrag {
  // The pane whose line was grabbed.
  other: Pane,

  // While that line is snapped, the true turn that the snap is holding back.
  held: Vec2? = none,

  // Whether the pointer is on the crosshair. If so, the drag's `last` is where it was before that.
  is_paused: Bool = false,

  // It's none until the first move, and again after a call has turned the planes.
  start: TiltStart? = none,
}

// Each move turns the planes afresh from here. A stretch can magnify a turn's rounding k² times, so
// turns that built on each other wouldn't come back to where they began.
data TiltStart {
  frame: Frame,
  pointer: Vec2,
  crosshair: Vec2,

  // How many radians the pointer was already ahead of a snapped line on screen.
  lead: F64,
}

spec fn TiltDrag.is_in_range(self, pane: Pane) -> Bool {
  @other != pane and if @held is some(turn) { is_turn(turn) }
}

spec fn TiltStart.is_in_range(self) -> Bool { is_in_square(@pointer, 1e9) and @lead.abs() < 3.15 }

// Whether going back to the drag's start would leave its own pane facing as it does in `frame`.
spec fn TiltDrag.suits(self, frame: Frame, pane: Pane) -> Bool {
  if @start is some(start) {
    identical(start.frame.basis(pane), frame.basis(pane)) and start.is_in_range()
  }
}

spec fn Viewer.is_tilting(self, pane: Pane) -> Bool {
  @drag is some(drag) and drag.pane == pane and drag.gesture is :tilt(_)
}

fn Viewer.follow_tilt(edit self, drag: Drag, tilt: TiltDrag, point: Vec2) {
  proved require identical(@drag, drag), identical(drag.gesture, :tilt(tilt))
  proved require is_in_square(point, 1e9)

  // Near the crosshair a tremor would spin the lines, so they wait for the pointer to leave.
  crosshair = @crosshair_in(drag.pane)
  if (point - crosshair).length() <= @reach {
    @drag = Drag { ..drag, gesture: :tilt(TiltDrag { ..tilt, is_paused: true }) }
    return
  }

  start = @tilt_start(drag, tilt, crosshair)
  on_screen = start.turn_to(point, crosshair)
  line = GuideLine { ..@guide_line(drag.pane, tilt.other), frame: start.frame }
  (frame, held) = line.turned(on_screen, @snap)
  @turn_guides_to(drag.pane, frame)
  @drag = Drag { ..drag, gesture: :tilt(TiltDrag { other: tilt.other, held, start }), last: point }
}

// The pointer turns about the crosshair, so if that has moved on screen, the drag starts again from
// where the pointer last was.
fn Viewer.tilt_start(self, drag: Drag, tilt: TiltDrag, crosshair: Vec2) -> TiltStart {
  proved require tilt.is_in_range(drag.pane)

  if tilt.start is some(start) and start.has_crosshair_at(crosshair) { return start }

  lead = if tilt.held is some(turn) {
    @guide_line(drag.pane, tilt.other).screen_turn(turn)
  } else {
    0.0
  }

  TiltStart { frame: @frame, pointer: drag.last, crosshair, lead }
}

// How far the line has to turn on screen, now that the pointer is at `point`.
fn TiltStart.turn_to(self, point: Vec2, crosshair: Vec2) -> F64 {
  proved require @is_in_range(), is_in_square(point, 1e9), is_in_square(crosshair, 3e29)
  claim result.is_finite()

  @lead + angle_between(@pointer - crosshair, point - crosshair)
}

fn TiltStart.has_crosshair_at(self, crosshair: Vec2) -> Bool {
  (crosshair - @crosshair).length() < still_share * (@pointer - crosshair).length()
}

// What becomes of the turn that a snap is holding back, when a call turns the planes.
type HeldTurn = kept | forgotten

// Has a tilt drag go on from wherever the planes are turned to next, and not from its own start.
fn Viewer.restart_tilt_drag(edit self, held_turn: HeldTurn) {
  if edit @drag is some(drag) and edit drag.gesture is :tilt(tilt) {
    tilt.start = none
    if held_turn == :forgotten { tilt.held = none }
  }
}

// The line where the plane of `other` cuts the picture in `pane`, if the planes lie as in `frame`.
data GuideLine { frame: read Frame, stretching: Exaggeration, pane: Pane, other: Pane }

fn Viewer.guide_line(self, pane: Pane, other: Pane) -> GuideLine {
  GuideLine { frame: @frame, stretching: @stretching, pane, other }
}

fn GuideLine.basis(self) -> Basis { @frame.basis(@pane) }
fn GuideLine.lens(self) -> Lens { @stretching.lens(@basis()) }
fn GuideLine.normal(self) -> Vec3 { @frame.basis(@other).ahead }

// Turns the line by this angle on screen, or to where it snaps. The new frame comes with the true
// turn that the snap holds back, which is none if the line is free.
fn GuideLine.turned(self, on_screen: F64, snap_angle: SnapAngle) -> (Frame, Vec2?) {
  proved require @other != @pane, on_screen.is_finite()
  claim identical(result.0.basis(@pane), @frame.basis(@pane))
  claim if result.1 is some(turn) {
    is_turn(turn) and snap_angle > 0.0 and result.0.basis(@other).is_untilted()
  }

  if @snap_after(on_screen, snap_angle) is some(snap) {
    frame = @frame.squared(@pane, @other, snap.axis, snap.sign)
    return (frame, GuideLine { ..self, frame }.true_turn(snap.miss))
  }

  // A line that's back where it was doesn't even add rounding.
  if on_screen == 0.0 { return (@frame, none) }
  (@frame.tilted(@pane, @true_turn(on_screen)), none)
}

// The cosine and sine of the tilt that turns the line by this angle on screen. As an angle, a near
// right angle would lose the last digits that a stretch magnifies.
fn GuideLine.true_turn(self, on_screen: F64) -> Vec2 {
  proved require on_screen.is_finite()
  claim is_turn(result)

  (lens, basis, normal) = (@lens(), @basis(), @normal())
  if lens.stretch == 1.0 { return turn_by(on_screen) }

  prove is_short(normal)
  before = (lens.slope(normal) / @stretching.line_spacing(basis, normal)).perpendicular()
  after = before.rotate(turn_by(on_screen))
  turn_between(basis.project(lens.lift(before)), basis.project(lens.lift(after)))
}

// How far a tilt turns the line on screen. It's the inverse of `true_turn`.
fn GuideLine.screen_turn(self, turn: Vec2) -> F64 {
  proved require is_turn(turn)
  claim result.abs() < 3.15

  (lens, basis, normal) = (@lens(), @basis(), @normal())
  prove is_short(basis.right) and is_short(basis.down) and is_short(normal)
  turned = basis.lift(basis.project(normal).rotate(turn))
  prove is_in_cube(turned, 20.0)
  angle_between(lens.slope(normal), lens.slope(turned))
}

fn turn_between(from: Vec2, to: Vec2) -> Vec2 {
  claim is_turn(result)

  // The larger part is scaled to 1. It's NaN if a direction has no length, and that makes no turn.
  turn = vec2(from.dot(to), from.cross(to))
  scaled = turn / turn.max_abs_component()
  if 0.5 <= scaled.length() <= 2.0 { scaled / scaled.length() } else { vec2(1.0, 0.0) }
}

fn angle_between(from: Vec2, to: Vec2) -> F64 {
  proved require is_in_square(from, 3.01e29), is_in_square(to, 3.01e29)
  claim result.abs() < 3.15

  angle_of(vec2(from.dot(to), from.cross(to)))
}
