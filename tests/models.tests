// Slow models, which work out the right answers another way. They must share no code with the
// package, or one slip could change both.

import triplane { Guide, Pane, Plane, Vec2, Vec3, Viewer }
import vectors { vec2, vec3 }
import ./scans { Scan }

// Where paging has to leave the crosshair, worked out from the volume's corners and sides.
pub fn paged_position(scan: Scan, start: Vec3, plane: Plane, steps: Int) -> Vec3 {
  heights = scan.corners().map(corner => (corner - start).dot(plane.normal))
  (lowest, highest) = (heights.min() else never, heights.max() else never)

  // A slanted plane may miss the volume by two of these, and the crosshair keeps one inside it.
  depths = [0, 1, 2].map(axis => scan.axes()[axis].dot(plane.normal).abs() * scan.gap(axis))
  millionth = depths.sum() * 1e-6
  slack = if depths.count(depth => depth > 1e-12) > 1 { 2.0 * millionth } else { 0.0 }

  step = plane.step * F64(steps.sign())
  var height = 0.0
  for _ in 0..steps.abs() {
    if lowest - slack <= height + step <= highest + slack { height += step }
  }

  // A plane that's well past the crosshair's reach leaves it in a corner. Finding that by its
  // height would divide the height's rounding by a slope that may be very slight.
  reachable = height.clamp(lowest + millionth, highest - millionth)
  if (height - reachable).abs() > 1e-9 {
    return furthest_toward(scan, start, plane.normal * (1.0).copysign(height - reachable))
  }

  nearest_at(scan, start, plane.normal, reachable)
}

// The point nearest to `start`, of those that the crosshair can be at that are furthest one way.
fn furthest_toward(scan: Scan, start: Vec3, way: Vec3) -> Vec3 {
  var point = start
  for axis in 0..3 {
    along = scan.axes()[axis]
    if along.dot(way).abs() < 1e-12 { continue }
    side = if along.dot(way) > 0.0 { F64(scan.size[axis]) - 0.500001 } else { -0.499999 }
    point += along * ((side - scan.indexes(start).component(axis)) * scan.gap(axis))
  }

  point
}

// The nearest point that's `height` above `start`, of those that the crosshair can be at. It tries
// the inside of the volume, and each of its sides, edges and corners.
fn nearest_at(scan: Scan, start: Vec3, normal: Vec3, height: F64) -> Vec3 {
  var flats: List<(Vec3, Vec3)> = [(start, vec3(0.0, 0.0, 0.0))]
  for axis in 0..3 {
    (along, index) = (scan.axes()[axis], scan.indexes(start).component(axis))
    flats = flats.flat_map(((point, uphill)) => [
      (point, uphill + along * along.dot(normal)),
      (point + along * ((-0.499999 - index) * scan.gap(axis)), uphill),
      (point + along * ((F64(scan.size[axis]) - 0.500001 - index) * scan.gap(axis)), uphill),
    ])
  }

  // This has to be small, since a slight slope turns it into a long way along a side.
  rounding = 5e-12
  points = flats.map(((point, uphill)) => {
    rise = height - (point - start).dot(normal)
    if rise.abs() < rounding { point } else { point + uphill * (rise / uphill.dot(uphill)) }
  })

  points
      .filter(point => [0, 1, 2].all(axis => {
        margin = 0.499999 + rounding / scan.gap(axis)
        index = scan.indexes(point).component(axis)
        index >= -margin and index <= F64(scan.size[axis] - 1) + margin
      }))
      .min_by(point => (point - start).length())
    else panic("the plane meets the volume")
}

// Where a position is seen in a pane, looking square on at its slice of the stretched volume.
pub fn point_showing(scan: Scan, viewer: Viewer, pane: Pane, position: Vec3) -> Vec2 {
  plane = viewer.plane(pane)
  (right, down) =
    (scan.stretched(viewer, plane.world.right), scan.stretched(viewer, plane.world.down))
  offset = scan.stretched(viewer, position - plane.world.first)
  vec2(offset.dot(right), offset.dot(down)) / (plane.pixel_size * plane.pixel_size) + 0.5
}

// `point_showing` stretches directions in the world, and their rounding with them.
pub fn rounding_on_screen(viewer: Viewer) -> F64 { 1e-6 * viewer.exaggeration() }

// The grid axis in a pane's plane whose square slice would be drawn nearest to a guide, and how
// many radians from it. That's worked out from where the slice lies in the stretched volume.
pub fn nearest_square(scan: Scan, viewer: Viewer, pane: Pane, guide: Guide) -> (Int, F64)? {
  (plane, along) = (viewer.plane(pane), guide.tilt_handles[1] - guide.tilt_handles[0])
  (right, down) =
    (scan.stretched(viewer, plane.world.right), scan.stretched(viewer, plane.world.down))
  [0, 1, 2]
    .filter(axis => scan.axes()[axis].dot(plane.normal).abs() < 1e-12)
    .map(axis => {
      line = scan.stretched(viewer, scan.axes()[axis].cross(plane.normal))
      square = vec2(line.dot(right), line.dot(down))
      (axis, (along.cross(square) / along.dot(square)).atan().abs())
    })
    .min_by(((_, radians)) => radians)
}

// How far a move goes toward each name, in the order in which a label has them.
pub fn bearings(move: Vec3) -> [(Str, F64); 6] {
  [("S", -move.y), ("N", move.y), ("W", -move.x), ("E", move.x), ("D", -move.z), ("U", move.z)]
}

pub fn compass_point(move: Vec3) -> Text {
  least = move.length() * (22.5).to_radians().sin()
  bearings(move).filter(((_, length)) => length >= least).map(((name, _)) => name).join("")
}
