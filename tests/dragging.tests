// Random sessions that check that whatever is grabbed follows the pointer.

import triplane { Guide, Pane, Vec2 }
import vectors { vec2, vec3 }
import /src/ranges { Degrees, Pixel, Quarters }
import ./scans { Scan, height_above }
import ./sessions { Aim, aimed, checked_drag, pick, played, slanted }

// How far a point is from a guide's line on screen. The sign tells the side.
fn distance_from(guide: Guide, point: Vec2) -> F64 {
  along = guide.tilt_handles[1] - guide.tilt_handles[0]
  along.cross(point - guide.tilt_handles[0]) / along.length()
}

test "whatever is grabbed follows the pointer on screen, at any exaggeration" (
  scan: Scan,
  turns: [Degrees; 2],
  quarters: Quarters,
  aim: Aim,
  x: Pixel,
  y: Pixel,
) {
  var viewer = slanted(scan, turns, quarters)
  (start, middle) = (viewer, viewer.crosshair_in(:front))
  (from, to) = (aimed(viewer, :front, aim), vec2(F64(x), F64(y)))
  checked_drag(edit viewer, :front, from, to)

  (before, after) = (start.guides(:front), viewer.guides(:front))
  is_at_a_side = [-2e-6, 2e-6].any(nudge => {
    viewer.volume.cell_at(scan.indexes(viewer.position()) + vec3(nudge, nudge, nudge)) is none
  })

  match start.action_at(:front, from) {
    :place => {
      expect is_at_a_side or (viewer.crosshair_in(:front) - to).length() < 0.01
    }
    :move => {
      expect is_at_a_side or (viewer.crosshair_in(:front) - middle - (to - from)).length() < 0.01
    }
    :slide(other) => {
      grip = distance_from(pick(before, other == :top), from)
      expect is_at_a_side or distance_from(pick(after, other == :top), to).is_near(grip, 0.01)
      for pane in Pane.all.filter(pane => pane != other) {
        expect height_above(start.plane(pane), viewer.position()) < 1e-4
      }
    }
    :thicken(other) => {
      guide = pick(after, other == :top)
      wanted = distance_from(guide, to) - distance_from(guide, from)
      face = distance_from(guide, guide.thickness_handles[0]).abs()
      diagonal = (scan.corners()[7] - scan.corners()[0]).length()
      expect viewer.plane(other).thickness.is_near(2.0 * diagonal, 1e-9)
        or face.is_near(wanted.abs(), 1e-6)
        or (face < 1e-6 and wanted.abs() < 2.0 + 1e-6)
    }
    :tilt => {
      if (to - middle).length() <= 8.0 + 1e-6 { return }

      // The nearest handle, or either of two that are as near, has turned as the pointer did.
      turn = vec2((from - middle).dot(to - middle), (from - middle).cross(to - middle))
      handles = [0, 1].flat_map(line => [(line, 0), (line, 1)])
      gaps = handles.map(((line, end)) => (before[line].tilt_handles[end] - from).length())
      expect [0, 1, 2, 3].any(at => {
        (line, end) = handles[at]
        turned = (before[line].tilt_handles[end] - middle).rotate(turn / turn.length())
        gaps[at] < (gaps.min() else never) + 1e-9
          and (after[line].tilt_handles[end] - middle - turned).length() < 1e-6
      })
    }
  }
}

test "no part of the slice is nearer the pointer than a dragged crosshair" (
  scan: Scan,
  turns: [Degrees; 2],
  x: Pixel,
  y: Pixel,
  quarters: Quarters,
) {
  var viewer = slanted(scan, turns, each(4, quarters))
  pointer = vec2(F64(x), F64(y))
  checked_drag(edit viewer, :front, viewer.crosshair_in(:front), pointer)

  (plane, gap) = (viewer.plane(:front), (viewer.crosshair_in(:front) - pointer).length())
  for row in 0..240 by 6 {
    for column in 0..320 by 6 {
      point = vec2(F64(column), F64(row))
      if (point - pointer).length() < gap - 0.01 {
        // A slice that grazes a side of the volume may be inside it by less than the crosshair can.
        at = plane.cells.first
          + plane.cells.right * (point.x - 0.5)
          + plane.cells.down * (point.y - 0.5)
        expect viewer.volume.cell_at(at - 1e-6) is none or viewer.volume.cell_at(at + 1e-6) is none
      }
    }
  }
}

test "a crosshair that's dragged far out of a much stretched slice stays in its plane" {
  scan = Scan { size: [1, 1, 26], spacing: [1, 1, 56], yaw: 0, dip: 0, is_mirrored: false }
  var viewer = played(scan, [(:top, :exaggerate(4000)), (:top, :tilt(30)), (:front, :fit)])
  before = viewer.plane(:front)
  checked_drag(edit viewer, :front, viewer.crosshair_in(:front), vec2(1e6, 0.0))
  expect height_above(before, viewer.position()) < 1e-5
}

test "a dragged line may leave the crosshair at a face, in a stretched slice that barely dips" {
  scan = Scan { size: [2, 2, 2], spacing: [2, 2, 2], yaw: 0, dip: 0, is_mirrored: false }
  viewer = played(scan, [
    (:top, :resize(1, 1)),
    (:front, :drag(:crosshair, 0, 0)),
    (:top, :zoom(1)),
    (:top, :resize(2, 2)),
    (:top, :zoom(1)),
    (:top, :drag(:line(true), 0, 0)),
    (:top, :resize(1, 1)),
    (:top, :wheel(2)),
    (:top, :drag(:line(false), 0, 0)),
    (:top, :exaggerate(1618)),
    (:side, :untilt),
    (:front, :drag(:tilt_handle(true), 1, 0)),
    (:top, :resize(9, 2)),
    (:top, :tilt(2)),
    (:top, :drag(:anywhere(0, 1), 2, 2)),
  ])
  expect scan.indexes(viewer.position()).z.is_near(0.500001, 1e-9)
}
