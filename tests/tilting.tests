// Random sessions that check where tilting and snapping leave the planes.

import triplane { Pane, Vec3, Viewer }
import vectors { vec2 }
import /src/ranges { Degrees, Few, Hundredths, Pixel, Quarters }
import ./models { nearest_square }
import ./scans { Scan, center_of, extreme_volumes }
import ./sessions { Deed, act, holding_handle, pick, played, rounding_in, swing }

test "tilting and untilting keep the crosshair at the same point in every pane" (
  scan: Scan,
  turns: List<(Pane, Degrees)>,
  quarters: Quarters,
) {
  var viewer = played(scan, [(:top, :exaggerate(each(4, quarters)))])
  viewer.select([0, 0, 0])
  points = Pane.all.map(pane => viewer.crosshair_in(pane))
  for deed in turns.map(((pane, turn)) => (pane, Deed.tilt(turn))) + [(Pane.top, Deed.untilt)] {
    act(edit viewer, deed.0, deed.1)
    expect Pane.all.all(pane => (viewer.crosshair_in(pane) - points[Int(pane)]).length() < 1e-6)
  }
}

// The grabbed line is in the same place on screen. With or without snapping, a drag can magnify
// rounding k times onto the screen and k times back, and the other pictures' stretch does so again.
fn expect_same_tilt(viewer: Viewer, other: Viewer, pane: Pane, is_first: Bool) {
  (line, other_line) = (pick(viewer.guides(pane), is_first), pick(other.guides(pane), is_first))
  expect (line.tilt_handles[1] - other_line.tilt_handles[1]).length() < 1e-6

  k = viewer.exaggeration()
  for each_pane in Pane.all {
    (a, b) = (viewer.plane(each_pane), other.plane(each_pane))
    expect (a.normal - b.normal).length() < 1e-12 * k * k
    expect (a.world.right - b.world.right).length() < 1e-12 * k * k * k * a.pixel_size
    expect (a.world.down - b.world.down).length() < 1e-12 * k * k * k * a.pixel_size
  }
}

test "a slow tilt drag ends where one large move does" (
  scan: Scan,
  deeds: List<(Pane, Deed)>,
  quarters: Quarters,
  pane: Pane,
  is_first: Bool,
  hundredths: Hundredths,
  from: Degrees,
  to: Degrees,
) {
  var slow = holding_handle(scan, deeds + [(pane, :exaggerate(each(4, quarters)))], pane, is_first)
  slow.set_snap_angle(F64(hundredths) / 100.0)
  var fast = copy slow
  for step in 0..200 {
    swing(edit slow, pane, F64(from) + F64((to - from) * step) / 200.0)
  }

  swing(edit slow, pane, F64(to))
  swing(edit fast, pane, F64(to))

  expect_same_tilt(slow, fast, pane, is_first)
  for each_pane in Pane.all {
    gap = (slow.crosshair_in(each_pane) - fast.crosshair_in(each_pane)).length()
    expect gap * fast.plane(each_pane).pixel_size
      < rounding_in(fast, each_pane) * fast.exaggeration()
  }
}

test "a slow drag ends where a large move does in a much stretched slice that dips" {
  scan = Scan { size: [1, 1, 1], spacing: [1, 1, 1], yaw: 0, dip: 0, is_mirrored: false }
  stretch = Deed.exaggerate(each(688, 4000))
  var slow =
    holding_handle(scan, [(:top, :tilt(-126)), (:front, :tilt(-78)), (:top, stretch)], :top, false)
  slow.set_snap_angle(each(0.0, 0.5))
  var fast = copy slow
  for step in 0..=200 { swing(edit slow, :top, F64(-126 * step) / 200.0) }
  swing(edit fast, :top, -126.0)
  expect_same_tilt(slow, fast, :top, false)
}

// Where the planes lie, and how they page. That's all that a later slide or snap goes by.
fn slices(viewer: Viewer) -> List<(Vec3, Vec3, Vec3)> {
  Pane.all.map(
    pane => (viewer.position(), viewer.plane(pane).normal, viewer.plane(pane).cells.ahead)
  )
}

test "a tilt drag that comes exactly back leaves the slices as if it had never happened" (
  scan: Scan,
  deeds: List<(Pane, Deed)>,
  quarters: Quarters,
  pane: Pane,
  is_first: Bool,
  moves: List<(Hundredths, Pixel, Pixel)>,
) {
  var viewer = holding_handle(scan, deeds + [(pane, :exaggerate(quarters))], pane, is_first)
  (before, home) = (slices(viewer), pick(viewer.guides(pane), is_first).tilt_handles[1])

  // It may snap on the way, or pause on the crosshair.
  for (hundredths, x, y) in moves {
    viewer.set_snap_angle(F64(hundredths) / 100.0)
    viewer.handle(pane, :move(viewer.crosshair_in(pane) + vec2(F64(x), F64(y))))
  }

  viewer.set_snap_angle(0.0)
  swing(edit viewer, pane, 0.5)
  viewer.handle(pane, :release(home, :primary))
  expect slices(viewer) == before
}

// How else a line may come back to where it was.
type Return = nearer | after_paging | in_a_second_drag

test "a level slice stays square when a line comes back to where it was by another way" (
  scan: Scan,
  spin: Degrees,
  quarters: Quarters,
  is_first: Bool,
  away: List<Degrees>,
) {
  deeds: List<(Pane, Deed)> = [(:top, :tilt(spin)), (:top, :exaggerate(each(4000, quarters)))]
  var viewer = holding_handle(scan, deeds, :front, is_first)
  var home = pick(viewer.guides(:front), is_first).tilt_handles[1]
  before = viewer.plane(:top).cells.ahead
  for degrees in away { swing(edit viewer, :front, F64(degrees) / 7.0) }

  middle = viewer.crosshair_in(:front)
  match each(Return.all) {
    :nearer => home = home.mix(middle, 0.5)
    :after_paging => {
      viewer.page(:front, 1)
      if (viewer.crosshair_in(:front) - middle).length() > 1e-10 { return }
    }
    :in_a_second_drag => {
      viewer.handle(:front, :release(middle + vec2(96.0, 0.4), :primary))
      viewer.handle(:front, :press(middle + vec2(96.0, 0.4), :primary))
    }
  }

  viewer.handle(:front, :release(home, :primary))
  expect viewer.plane(:top).cells.ahead == before
}

// Every sample is in the selected layer of cells, and a step goes to the next layer, if there's
// one.
fn expect_exactly_square(viewer: Viewer, pane: Pane, axis: Int) {
  cells = viewer.plane(pane).cells
  expect cells.right.component(axis) == 0.0 and cells.down.component(axis) == 0.0
  expect cells.ahead.component(axis).abs() == 1.0 and cells.ahead.length() == 1.0
  expect viewer.plane(pane).normal == viewer.volume.axes[axis] * cells.ahead.component(axis)

  var paged = copy viewer
  paged.page(pane, 1)
  expect paged.cell()
    == (viewer.volume.cell_at(center_of(viewer.cell()) + cells.ahead) else viewer.cell())
}

// What else may happen before each move of a tilt drag.
type Aside = nothing | snap(Hundredths) | tilt(Degrees) | untilt | zoom(Few) | wheel(Few)

test "a dragged line is exactly square, or else where it would be without snapping" (
  scan: Scan,
  deeds: List<(Pane, Deed)>,
  quarters: Quarters,
  pane: Pane,
  is_first: Bool,
  hundredths: Hundredths,
  moves: List<(Aside, Degrees)>,
) {
  var free = holding_handle(scan, deeds + [(pane, :exaggerate(each(4, quarters)))], pane, is_first)
  var viewer = copy free
  viewer.set_snap_angle(F64(hundredths) / 100.0)
  for index, (aside, degrees) in moves {
    deed: Deed? = match aside {
      :nothing => none
      :snap(new) => {
        viewer.set_snap_angle(F64(new) / 100.0)
        none
      }
      :tilt(turn) => :tilt(turn)
      :untilt => :untilt
      :zoom(notches) => :zoom(notches)
      :wheel(halves) => :wheel(halves)
    }

    if deed is some(both) {
      act(edit free, pane, both)
      act(edit viewer, pane, both)
    }

    // No two moves are to the same point.
    swing(edit free, pane, F64(degrees) + F64(index) / 1000.0)
    swing(edit viewer, pane, F64(degrees) + F64(index) / 1000.0)
    expect viewer.position() == free.position()

    guide = pick(free.guides(pane), is_first)
    if nearest_square(scan, free, pane, guide) is some((axis, radians))
        and radians < viewer.snap_angle() {
      expect_exactly_square(viewer, guide.pane, axis)

      // It's the near end of the line that the handle has gone to.
      handle = pick(viewer.guides(pane), is_first).tilt_handles[1]
      expect (handle - guide.tilt_handles[1]).length() < 96.0 * radians + 1e-6
    } else {
      expect_same_tilt(viewer, free, pane, is_first)
    }
  }
}

test "a line snaps square in the most extreme volumes and panes" {
  side = each(500, 1_000_000_000)
  var viewer = Viewer(extreme_volumes()[each(0..5)], side, side)
  viewer.exaggerate(each(1.0, 1000.0))
  viewer.tilt(:front, 0.3)
  viewer.center(:front)
  viewer.set_snap_angle(0.5)
  viewer.handle(:front, :press(viewer.guides(:front)[0].tilt_handles[1], :primary))
  (degrees, axis) = each((28.0, 2), (62.0, 0))
  swing(edit viewer, :front, degrees)
  expect_exactly_square(viewer, :top, axis)
  expect_exactly_square(viewer, :side, 2 - axis)
}
