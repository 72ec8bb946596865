// Three panes that share one crosshair. A pane stores no position along its normal, so its plane
// can't be anywhere but through the crosshair.

part events, proofs/rule_lemmas, rules, snapping, tilt_drag

import vectors { vec2 }
import ./camera { Camera, PixelCount, is_pixel_size, max_pixels, pixel_is_bounded, place_of }
import ./checked_math { angle_of, is_turn, math_is_wrong, power, turn_by }
import ./crosshair { Crosshair, Step }
import ./exaggeration { Exaggeration, Factor, Lens }
import ./frame { Basis, Frame, Pane }
import ./guides { Action, Cut, Guide, Overlay }
import ./labels { AxisNames, Edge, Labels, xyz }
import ./plane {
  Lattice, Plane, View, cells_are_level, cells_show_the_crosshair, half_is_bounded, is_thickness,
  world_shows_the_crosshair,
}
import ./space {
  Axis, Vec2, Vec3, are_perpendicular, is_in_cube, is_in_square, is_short, is_unit, x_y_z,
}
import ./volume { Cell, Volume, world_keeps_angles }

pub type BadInput = bad_pane_size | bad_point | bad_amount | outside_volume

BadInput is Shown {
  fn text(self) -> Text {
    match self {
      :bad_pane_size => "a pane's width and height have to be from 1 to 1e9 pixels"
      :bad_point => "a point has to be within 1e9 pixels of the pane's corner"
      :bad_amount => "an amount isn't finite, or is out of its range"
      :outside_volume => "that place is outside the volume"
    }
  }
}

pub type Viewer {
  pub readonly volume: Volume,
  crosshair: Crosshair,
  frame: Frame,
  stretching: Exaggeration,
  cameras: [Camera; 3],
  thicknesses: [F64; 3] = [0.0; 3],
  reach: F64,
  snap: SnapAngle = 0.0,
  drag: Drag? = none,
  saved_notches: [F64; 3] = [0.0; 3],
}
  // The crosshair never leaves the volume.
  claim @volume.has(@crosshair.cell())

  // No whole notch of a wheel is ever held back.
  claim every saved in @saved_notches { saved.abs() < 1.0 }

  // No number is so large or small that working with it could overflow.
  claim every camera in @cameras { camera.suits(@volume.finest_spacing()) }
  claim every thickness in @thicknesses { is_thickness(thickness, @volume.finest_spacing()) }
  claim if @drag is some(drag) { drag.is_in_range() }

  // A tilt drag never goes back to a frame in which its own pane was turned.
  claim if @drag is some(drag) and drag.gesture is :tilt(tilt) { tilt.suits(@frame, drag.pane) }

  // Nothing else changes the exaggeration.
  claim every pub method except [exaggerate] { identical(@stretching, old @stretching) }

  // Nothing else changes the snap angle.
  claim every pub method except [set_snap_angle] { identical(@snap, old @snap) }

// Starts untilted, on the middle cell, with the volume fitted to three panes of this size.
// `reach` is how many pixels a pointer may miss a line or a handle by.
pub fn Viewer.new(volume: Volume, width: Int, height: Int, reach: F64 = 8.0) -> Viewer
    fails BadInput {
  claim never panics
  claim fails == not (is_pane_size(width, height) and reach.is_finite() and reach > 0.0)
  claim if succeeds { result.frame.is_untilted() and result.exaggeration() == 1.0 }
  claim if succeeds { result.snap_angle() == 0.0 }

  if not (reach.is_finite() and reach > 0.0) { fail :bad_amount }
  (columns, rows) = (checked_pixels(width), checked_pixels(height))
  frame = Frame.untilted(volume.axes)
  stretching = Exaggeration { vertical: frame.basis(:top).ahead.dominant_axis(), factor: 1.0 }
  Viewer {
    volume,
    crosshair: Crosshair.on([volume.size[0] / 2, volume.size[1] / 2, volume.size[2] / 2]),
    frame,
    stretching,
    reach,
    cameras: [
      Camera.fitting(volume, stretching.lens(frame.basis(:top)), columns, rows),
      Camera.fitting(volume, stretching.lens(frame.basis(:front)), columns, rows),
      Camera.fitting(volume, stretching.lens(frame.basis(:side)), columns, rows),
    ],
  }
}

spec fn is_pane_size(width: Int, height: Int) -> Bool {
  1 <= width <= 1_000_000_000 and 1 <= height <= 1_000_000_000
}

fn checked_pixels(count: Int) -> PixelCount {
  PixelCount.of(count) else fail BadInput.bad_pane_size
}

fn check_point(point: Vec2) {
  claim succeeds == is_in_square(point, 1e9)

  limit = F64(max_pixels)
  if not (point.x.abs() <= limit and point.y.abs() <= limit) { fail BadInput.bad_point }
}

// The cell that the crosshair is in.
pub fn Viewer.cell(self) -> Cell {
  claim never panics
  claim every axis: Axis {
    result[axis] == @crosshair.along[axis].cell and 0 <= result[axis] < @volume.size[axis]
  }

  @crosshair.cell()
}

// Where the crosshair is in the world.
pub fn Viewer.position(self) -> Vec3 {
  claim never panics

  @crosshair.in_world(@volume)
}

// Where the crosshair is in a pane, in pixels from its top left corner. It may be out of sight.
pub fn Viewer.crosshair_in(self, pane: Pane) -> Vec2 {
  claim never panics
  claim is_in_square(result, 3e29)

  @view(pane).point_of(@crosshair)
}

// Where to sample the volume for each of a pane's pixels.
pub fn Viewer.plane(self, pane: Pane) -> Plane {
  claim never panics

  @view(pane).plane()
}

fn Viewer.view(self, pane: Pane) -> View {
  claim result.is_sound()

  View {
    volume: @volume,
    crosshair: @crosshair,
    basis: @frame.basis(pane),
    exaggeration: @stretching,
    camera: @cameras[Int(pane)],
    thickness: @thicknesses[Int(pane)],
  }
}

fn Viewer.lens(self, pane: Pane) -> Lens { @stretching.lens(@frame.basis(pane)) }

fn Viewer.pixel_size(self, pane: Pane) -> F64 {
  claim is_pixel_size(result, @volume.finest_spacing())

  proof pixel_is_bounded(@cameras[Int(pane)], @volume.finest_spacing())
  @cameras[Int(pane)].pixel_size()
}

// The lines and handles to draw over a pane, for each of the other two.
pub fn Viewer.guides(self, pane: Pane) -> [Guide; 2] {
  claim never panics

  overlay = @overlay(pane)
  [overlay.guide(overlay.cuts[0]), overlay.guide(overlay.cuts[1])]
}

// What a drag with the primary button would do from this point, as for choosing a cursor.
pub fn Viewer.action_at(self, pane: Pane, point: Vec2) -> Action fails BadInput {
  claim never panics
  claim fails == not is_in_range(point)

  check_point(point)
  @overlay(pane).action_at(point, @reach)
}

fn Viewer.overlay(self, pane: Pane) -> Overlay {
  [first, second] = pane.others()
  Overlay {
    size: @cameras[Int(pane)].size(),
    crosshair: @crosshair_in(pane),
    cuts: [@cut(pane, first), @cut(pane, second)],
  }
}

fn Viewer.cut(self, pane: Pane, other: Pane) -> Cut {
  claim result.is_in_range()

  (lens, normal) = (@lens(pane), @frame.basis(other).ahead)
  spacing = @line_spacing(pane, other)
  slope = lens.slope(normal)
  half = @thicknesses[Int(other)] / 2.0 / @pixel_size(pane)
  prove is_short(normal)
  proof half_is_bounded(@thicknesses[Int(other)], @pixel_size(pane), @volume.finest_spacing())
  proof cut_is_bounded(other, normal, lens, half, spacing)
  Cut { pane: other, across: slope / spacing, half_thickness: half / spacing }
}

proof fn cut_is_bounded(pane: Pane, normal: Vec3, lens: Lens, half: F64, spacing: F64) {
  require is_short(normal), is_short(lens.right), is_short(lens.down)
  require 0.0 <= half <= 1e20, 6e-4 <= spacing <= 2100.0

  spec slope = vec2(normal.dot(lens.right), normal.dot(lens.down))
  claim Cut { pane, across: slope / spacing, half_thickness: half / spacing }.is_in_range()
}

// How many pixel sizes it truly is from the other pane's plane, for each pixel from its line.
fn Viewer.line_spacing(self, pane: Pane, other: Pane) -> F64 {
  claim 6e-4 <= result <= 2100.0

  prove is_short(@frame.basis(other).ahead)
  @stretching.line_spacing(@frame.basis(pane), @frame.basis(other).ahead)
}

pub fn Viewer.labels(self, pane: Pane, names: [AxisNames] = xyz) -> Labels {
  claim never panics

  (lens, basis) = (@lens(pane), @frame.basis(pane))
  Labels.facing(@edge(lens.right, basis.right), @edge(lens.down, basis.down), names)
}

fn Viewer.edge(self, move: Vec3, unstretched: Vec3) -> Edge {
  Edge {
    move: @volume.direction_in_world(move),
    unstretched: @volume.direction_in_world(unstretched),
  }
}

// Puts the crosshair at the center of a cell.
pub fn Viewer.select(edit self, cell: Cell) fails BadInput {
  claim never panics
  claim fails == not @volume.has(cell)
  claim if succeeds { @cell() == cell } else { identical(self, old self) }

  if not @volume.has(cell) { fail :outside_volume }
  @crosshair = Crosshair.on(cell)
}

// Puts the crosshair at a position in the world.
pub fn Viewer.move_to(edit self, position: Vec3) fails BadInput {
  claim never panics
  claim if fails { identical(self, old self) }

  target = @volume.world_to_cells(position)
  center = Crosshair.on(@volume.cell_at(target) else fail :outside_volume)
  @crosshair = center.shifted(@volume, target - center.position())
}

// Moves a pane's plane that many steps into the screen, or as many as keep it in the volume. The
// crosshair goes to the nearest point of the new slice, so it slides along any side that it meets.
pub fn Viewer.page(edit self, pane: Pane, steps: Int) {
  claim never panics
  claim identical(self, Viewer { ..old self, crosshair: @crosshair })

  // In an untilted view each step is exactly one cell, as far as the last one.
  claim @has_paged(old self, pane, steps)

  step = Step.along(@volume, @frame.basis(pane).ahead)
  @crosshair = @crosshair.stepped(@volume, step.stride, steps)
}

// If the pane is untilted, whether the crosshair is that many cells further into it than at
// `start`.
spec fn Viewer.has_paged(self, start: Viewer, pane: Pane, steps: Int) -> Bool {
  every axis: Axis, is_rising: Bool {
    if start.frame.basis(pane).faces(axis, is_rising) {
      @crosshair.is_cells_from(
        start.crosshair,
        @volume,
        axis,
        if is_rising { steps } else { -steps },
      )
    }
  }
}

// Slides a pane's picture by that many pixels.
pub fn Viewer.pan(edit self, pane: Pane, pixels: Vec2) fails BadInput {
  claim never panics
  claim fails == not is_in_range(pixels)
  claim identical(self, Viewer { ..old self, cameras: @cameras })
  claim if fails { identical(self, old self) }

  check_point(pixels)
  @cameras[Int(pane)].pan(@volume, pixels)
}

// Magnifies a pane's picture, and keeps what's at `point` where it is.
pub fn Viewer.zoom(edit self, pane: Pane, point: Vec2, factor: F64) fails BadInput {
  claim never panics
  claim fails == not (is_in_range(point) and factor.is_finite() and factor > 0.0)
  claim identical(self, Viewer { ..old self, cameras: @cameras })
  claim if fails { identical(self, old self) }

  check_point(point)
  if not (factor.is_finite() and factor > 0.0) { fail :bad_amount }
  @cameras[Int(pane)].magnify(@volume, @stretching, point, factor)
}

// Changes a pane's size. Its picture keeps its center, and grows or shrinks with the pane.
pub fn Viewer.resize(edit self, pane: Pane, width: Int, height: Int) fails BadInput {
  claim never panics
  claim fails == not is_pane_size(width, height)
  claim identical(self, Viewer { ..old self, cameras: @cameras })
  claim if fails { identical(self, old self) }

  (columns, rows) = (checked_pixels(width), checked_pixels(height))
  @cameras[Int(pane)] = Camera { ..@cameras[Int(pane)], width: columns, height: rows }
}

// Pans and zooms a pane so that the whole volume is in view.
pub fn Viewer.fit(edit self, pane: Pane) {
  claim never panics
  claim identical(self, Viewer { ..old self, cameras: @cameras })

  lens = @lens(pane)
  edit camera = @cameras[Int(pane)]
  camera = Camera.fitting(@volume, lens, camera.width, camera.height)
}

// Pans a pane so that the crosshair is in its middle.
pub fn Viewer.center(edit self, pane: Pane) {
  claim never panics
  claim identical(self, Viewer { ..old self, cameras: @cameras })

  place = @view(pane).place_of(@crosshair)
  @cameras[Int(pane)].look_at(@volume, place)
}

// Turns a pane's guide lines clockwise about the crosshair, which tilts the other two planes.
pub fn Viewer.tilt(edit self, pane: Pane, radians: F64) fails BadInput {
  claim never panics except [math_is_wrong]
  claim fails == not radians.is_finite()
  claim if fails { identical(self, old self) }
  claim identical(@view(pane), (old self).view(pane))

  if not radians.is_finite() { fail :bad_amount }
  @restart_tilt_drag(held_turn: :kept)
  @turn_guides_to(pane, @frame.tilted(pane, turn_by(radians)))
}

fn Viewer.turn_guides_to(edit self, pane: Pane, frame: Frame) {
  proved require identical(frame.basis(pane), @frame.basis(pane))
  proved require if @drag is some(drag) and drag.gesture is :tilt(tilt) {
    tilt.start is none or drag.pane == pane
  }

  claim identical(@view(pane), (old self).view(pane))

  [first, second] = pane.others()
  @pivot_camera(first, frame, @stretching)
  @pivot_camera(second, frame, @stretching)
  @frame = frame
}

// Squares all three planes to the grid again, and leaves the crosshair where it is.
pub fn Viewer.untilt(edit self) {
  claim never panics
  claim @frame.is_untilted() and identical(@crosshair, old @crosshair)

  // A drag that was snapped goes on from here, as one that wasn't would.
  @restart_tilt_drag(held_turn: :forgotten)
  frame = Frame.untilted(@volume.axes)
  for pane in Pane.all { @pivot_camera(pane, frame, @stretching) }
  @frame = frame
}

// How many times taller than it really is the volume is drawn.
pub fn Viewer.exaggeration(self) -> F64 {
  claim never panics

  @stretching.factor
}

// Draws the volume from 1 to 1,000 times as tall, along the axis that the untilted top pane looks
// down. Each pane keeps its pixel size, and the crosshair at the same point. It ends any drag.
pub fn Viewer.exaggerate(edit self, factor: F64) fails BadInput {
  claim never panics
  claim fails == not (1.0 <= factor <= 1000.0)
  claim if fails { identical(self, old self) }
  claim if succeeds { @exaggeration() == factor and not @is_dragging() }
  claim @differs_only_in_drawing(old self)

  stretching = Exaggeration { ..@stretching, factor: Factor.of(factor) else fail :bad_amount }
  for pane in Pane.all { @pivot_camera(pane, @frame, stretching) }
  @stretching = stretching
  @drag = none
}

// Whether nothing has changed since `start` but the exaggeration, the drag and each pane's center.
spec fn Viewer.differs_only_in_drawing(self, start: Viewer) -> Bool {
  identical(self, Viewer { ..start, stretching: @stretching, drag: @drag, cameras: @cameras })
    and @stretching.vertical == start.stretching.vertical
    and every pane: Pane {
      camera = @cameras[Int(pane)]
      identical(camera, Camera { ..start.cameras[Int(pane)], center: camera.center })
    }
}

// Pans a pane so that the crosshair will be at the same point in it with this frame and stretching.
fn Viewer.pivot_camera(edit self, pane: Pane, frame: Frame, stretching: Exaggeration) {
  position = @crosshair.position()
  before = place_of(position, @volume, @lens(pane))
  after = place_of(position, @volume, stretching.lens(frame.basis(pane)))
  @cameras[Int(pane)].follow(@volume, before, after)
}

// Sets the thickness of a pane's slice, as a length in the world. It stops growing at twice the
// volume's diagonal, where it takes in every cell wherever the crosshair is.
pub fn Viewer.thicken(edit self, pane: Pane, thickness: F64) fails BadInput {
  claim never panics
  claim identical(self, Viewer { ..old self, thicknesses: @thicknesses })
  claim fails == not (thickness.is_finite() and thickness >= 0.0)
  claim if fails { identical(self, old self) }

  if not (thickness.is_finite() and thickness >= 0.0) { fail :bad_amount }
  @set_thickness(pane, thickness)
}

fn Viewer.set_thickness(edit self, pane: Pane, thickness: F64) {
  proved require thickness == thickness

  @thicknesses[Int(pane)] = thickness.clamp(0.0, 2.0 * @volume.diagonal())
}
