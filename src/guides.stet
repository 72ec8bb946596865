// The lines and handles that are drawn over a pane, and which of them a pointer takes hold of.
// Everything here is in pixels.

import ./frame { Pane }
import ./space { Vec2, is_in_square }
import ./span { Span, whole_line }

// How far the handles are from the crosshair, as shares of the pane's shorter side.
const thickness_handle_share = 0.2
const tilt_handle_share = 0.4

pub data Segment { from: Vec2, to: Vec2 }

// Where another pane's slice cuts through this pane. Segments are clipped to the pane, and left out
// if they miss it. Handles may be out of sight.
pub data Guide {
  pane: Pane,
  line: Segment?,

  // The two faces of a thick slice. A thin one has none.
  faces: List<Segment>,
  tilt_handles: [Vec2; 2],
  thickness_handles: [Vec2; 4],
}

// What a drag does. `place` first brings the crosshair to the pointer, and `move` carries it from
// where it is. `slide` and `thicken` name the pane whose slice they change.
pub type Action = place | move | slide(Pane) | tilt | thicken(Pane)

// `across` is the unit vector that's square to the line on screen, and points to the side of it
// that's ahead of the other pane's plane.
internal data Cut { pane: Pane, across: Vec2, half_thickness: F64 }

// How far a point is from the line, given its offset from the crosshair. The sign tells the side.
internal fn Cut.distance_to(self, offset: Vec2) -> F64 {
  claim if @is_in_range() and is_in_square(offset, 1e30) { result.abs() <= 2e34 }

  offset.dot(@across)
}

// The same, from the slice's nearer face.
internal fn Cut.distance_from_face(self, offset: Vec2) -> F64 {
  claim if @is_in_range() and is_in_square(offset, 1e30) { result.abs() <= 3e34 }

  distance = @distance_to(offset)
  distance - @half_thickness.copysign(distance)
}

internal spec fn Cut.is_in_range(self) -> Bool {
  is_in_square(@across, 6000.0) and 0.0 <= @half_thickness <= 2e23
}

internal data Overlay { size: Vec2, crosshair: Vec2, cuts: [Cut; 2] }

internal fn Overlay.guide(self, cut: Cut) -> Guide {
  along = cut.across.perpendicular()
  shorter_side = min(@size.x, @size.y)
  to_tilt = along * (shorter_side * tilt_handle_share)
  to_thickness = along * (shorter_side * thickness_handle_share)
  to_face = cut.across * cut.half_thickness
  faces = [@crosshair - to_face, @crosshair + to_face]

  Guide {
    pane: cut.pane,
    line: @segment(@crosshair, along),
    faces: if cut.half_thickness > 0.0 {
      faces.filter_map(face => @segment(face, along))
    } else {
      []
    },
    tilt_handles: [@crosshair - to_tilt, @crosshair + to_tilt],
    thickness_handles: [
      faces[0] - to_thickness,
      faces[0] + to_thickness,
      faces[1] - to_thickness,
      faces[1] + to_thickness,
    ],
  }
}

fn Overlay.segment(self, through: Vec2, along: Vec2) -> Segment? {
  visible = whole_line
    .clipped(through.x, along.x, Span { low: 0.0, high: @size.x })
    .clipped(through.y, along.y, Span { low: 0.0, high: @size.y })

  if visible.is_empty() { return none }
  Segment { from: through + along * visible.low, to: through + along * visible.high }
}

data Target { action: Action, distance: F64 }

// Decides what a drag from `point` does. Smaller targets come first, since they lie on the larger
// ones: the crosshair, then the handles, and then the lines.
internal fn Overlay.action_at(self, point: Vec2, reach: F64) -> Action {
  if (point - @crosshair).length() <= reach { return :move }

  var handles = List<Target>(), lines = List<Target>()
  for cut in @cuts {
    guide = @guide(cut)
    for handle in guide.tilt_handles {
      handles.push(Target { action: :tilt, distance: (point - handle).length() })
    }

    for handle in guide.thickness_handles {
      handles.push(Target { action: :thicken(cut.pane), distance: (point - handle).length() })
    }

    distance = cut.distance_to(point - @crosshair).abs()
    lines.push(Target { action: :slide(cut.pane), distance })

    // Faces that are within reach of their line would take the presses that are meant for it.
    if cut.half_thickness > reach {
      lines.push(Target {
        action: :thicken(cut.pane),
        distance: (distance - cut.half_thickness).abs(),
      })
    }
  }

  nearest(handles, reach) else nearest(lines, reach) else :place
}

// The pane whose line has the tilt handle that's nearest to a point.
internal fn Overlay.nearest_tilt(self, point: Vec2) -> Pane {
  [first, second] = @cuts
  is_second = @distance_to_tilt(second, point) < @distance_to_tilt(first, point)
  if is_second { second.pane } else { first.pane }
}

fn Overlay.distance_to_tilt(self, cut: Cut, point: Vec2) -> F64 {
  handles = @guide(cut).tilt_handles
  min((point - handles[0]).length(), (point - handles[1]).length())
}

fn nearest(targets: [Target], reach: F64) -> Action? {
  best = try targets.min_by(target => target.distance)
  if best.distance <= reach { best.action } else { none }
}
