import ./exaggeration { Exaggeration }
import ./frame { Basis }
import ./nearness { is_near }
import ./ranges { Bearing, MiddlingSide, Tenths, Times }
import ./samples { small_grid }
import ./stops { stops, way_out }

test "a slide stops on its line" {
  (distance, expected) = each((0.25, vec3(2.5, 0.75, 5.0)), (99.0, vec3(5.0, -0.5, 5.0)))
  end = Crosshair.on([2, 1, 5]).slid(small_grid(), vec3(2.0, -1.0, 0.0), distance)
  expect is_near(end.position(), expected, 1e-5)
}

test "a drag out of the volume follows the edge of a slanted slice" {
  (right, down) = (vec3(0.6, 0.0, 0.8), vec3(0.0, 1.0, 0.0))
  (wanted, expected) = each(
    (vec2(1.0, 1.0), vec3(2.6, 3.0, 7.8)),
    (vec2(50.0, 3.0), vec3(3.875, 5.0, 9.5)),
    (vec2(-50.0, -50.0), vec3(-0.5, -0.5, 11.0 / 3.0)),
  )
  end = Crosshair.on([2, 2, 7]).dragged(small_grid(), right, down, wanted, (right, down))
  expect is_near(end.position(), expected, 1e-5)
}

test "a drag can end on an edge that cuts a corner off" {
  // This plane meets the cube in a hexagon.
  (right, down) = (vec3(1.0, -1.0, 0.0) / (2.0).sqrt(), vec3(1.0, 1.0, -2.0) / (6.0).sqrt())
  end = Crosshair.on([4, 4, 4]).dragged(small_grid(), right, down, vec2(0.0, 99.0), (right, down))
  expect is_near(end.position(), vec3(6.25, 6.25, -0.5), 1e-5)
}

// Random planes never meet an edge or a corner exactly, so these are built from their answers. A
// pointer that's straight out from a point on the surface has that point as its nearest.
test "a drag ends at the nearest point, on any side, edge or corner that its slice runs through" (
  size: [MiddlingSide; 3],
  tenths: [Tenths; 3],
  spin: Bearing,
  times: Times,
) {
  expect_nearest_drags(size, tenths, spin, each(1, times))
}

test "a drag follows an edge that a much stretched slice only touches" {
  expect_nearest_drags([11, 2, 2], [9, 1, 1], 4, 768)
}

fn expect_nearest_drags(size: [MiddlingSide; 3], tenths: [Tenths; 3], spin: Bearing, times: Times) {
  stretching = Exaggeration { vertical: 2, factor: F64(times) }
  scales = vec3(1.0, 1.0, stretching.factor)
  spacing = [F64(tenths[0]) / 10.0, F64(tenths[1]) / 10.0, F64(tenths[2]) / 10.0]
  volume = Volume([Int(size[0]), Int(size[1]), Int(size[2])], spacing)
  turn = vec2(F64(spin).to_radians().cos(), F64(spin).to_radians().sin())
  for from in stops {
    for to in stops {
      start = Crosshair.on([0, 0, 0]).shifted(volume, way_out(from) * 1e9)
      end = Crosshair.on([1, 1, 1]).shifted(volume, way_out(to) * 1e9)
      path = volume.cells_to_grid(end.position() - start.position())

      // A slice that's parallel to an axis takes in the whole of an edge that runs that way.
      for other in [x_y_z[0], x_y_z[1], x_y_z[2], vec3(1.0, 2.0, 3.0)] {
        second = path.cross(other).cross(path).normalize() else continue
        first = path / path.length()
        (right, down) = (first * turn.x + second * turn.y, second * turn.x - first * turn.y)

        // The pointer, and the miss below, are measured in the stretched volume.
        lens = stretching.lens(Basis { right, down, ahead: right.cross(down) })
        pointer = path.times(scales) + way_out(to) * 7.0
        dragged = start.dragged(
          volume,
          volume.heading(lens.right),
          volume.heading(lens.down),
          lens.project(pointer.over(scales)),
          (volume.heading(right), volume.heading(down)),
        )

        // Points that are closer together than this are equally near, to within rounding.
        miss = volume.cells_to_grid(dragged.position() - end.position()).times(scales)
        expect miss.length() < 1e-6 * pointer.length()
      }
    }
  }
}
