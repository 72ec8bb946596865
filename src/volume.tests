import ./ranges { FewTenths, Lean, LongSide }

const ones = [1.0, 1.0, 1.0]

test "a cell's center is placed by the origin, the spacing and the axes" {
  axes = [vec3(0.0, 2.0, 0.0), vec3(1.0, 0.0, 0.0), vec3(0.0, 0.0, -1.0)]
  volume = Volume([4, 5, 6], [0.5, 2.0, 8.0], vec3(100.0, 200.0, 300.0), axes)
  expect volume.cells_to_world(vec3(1.0, 2.0, 3.0)) == vec3(104.0, 200.5, 276.0)
  expect volume.world_to_cells(vec3(104.0, 200.5, 276.0)) == vec3(1.0, 2.0, 3.0)
}

test "a cell reaches half a spacing from its center" {
  volume = Volume([4, 5, 6], ones)
  expect volume.cell_at(vec3(-0.5, 1.49, 5.49)) == [0, 1, 5]
  expect volume.cell_at(vec3(each(-0.51, 3.5, 1e300, F64.nan()), 0.0, 0.0)) is none
}

test "axes that a header has rounded are made square" {
  axes = [vec3(0.866, 0.5, 0.0), vec3(-0.5, 0.865, 0.001), vec3(0.001, 0.0, 1.0)]
  [i, j, k] = Volume([1, 1, 1], ones, axes: axes).axes
  expect vec3(i.dot(j), j.dot(k), k.dot(i)).max_abs_component() < 1e-15
  expect (j - axes[1]).length() < 0.002 and (k - axes[2]).length() < 0.002
}

test "a description that makes no sense is refused" {
  expect Volume([1, each(0, -1, 1_000_000_001), 1], ones) fails :bad_size
  bad = each(F64.nan(), F64.infinity())
  expect Volume([1, 1, 1], [1.0, 1.0, each(0.0, -1.0, bad)]) fails :bad_spacing
  expect Volume([1000, 1, 1], [1.0, 1e-7, 1.0]) fails :too_fine
  expect Volume([1, 1, 1], ones, vec3(0.0, bad, 0.0)) fails :bad_origin

  [x, y, _] = x_y_z
  expect Volume([1, 1, 1], ones, axes: [x, y, vec3(0.0, 0.0, each(0.0, bad))]) fails :bad_axis
  expect Volume([1, 1, 1], ones, axes: [x, y, each(x, vec3(0.0, 0.1, 1.0))]) fails :skewed_axes
}

test "an axis may have any length" {
  [_, y, z] = x_y_z
  long_or_short = vec3(each(3e-162, 5e-324, 1e300), 0.0, 0.0)
  expect Volume([1, 1, 1], ones, axes: [long_or_short, y, z]).axes == x_y_z
}

// The world's axes, but for one that leans toward the next by this cosine.
fn leaning(axis: Axis, cosine: F64) -> [Vec3; 3] {
  var axes = x_y_z
  axes[axis] = x_y_z[axis] * (1.0 - cosine * cosine).sqrt() + x_y_z[(axis + 1) % 3] * cosine
  axes
}

test "any two axes may be skewed by a cosine of 0.002, and no more" {
  (axis, sign) = (each(0..3), each(-1.0, 1.0))
  axes = leaning(axis, sign * 0.001999)
  expect (Volume([1, 1, 1], ones, axes: axes).axes[0] - axes[0]).length() < 1e-15
  expect Volume([1, 1, 1], ones, axes: leaning(axis, sign * 0.002001)) fails :skewed_axes
}

test "spacings and sides are accepted right up to their limits" {
  (inside, outside) = each((1e-30, 0.999e-30), (1e30, 1.001e30))
  expect Volume([1, 1, 1], [inside; 3]).spacing[0] == inside
  expect Volume([1, 1, 1], [outside; 3]) fails :bad_spacing

  var size = [1, 1, 1], spacing = [2.0; 3]
  (long, fine) = each((0, 1), (1, 2), (2, 0))
  (size[long], spacing[fine]) = (500_000_000, 1.0)
  expect Volume(size, spacing) succeeds
  size[long] += 1
  expect Volume(size, spacing) fails :too_fine
}

test "a slight skew is refused if it would misplace a cell by half a cell" {
  axes = [vec3(1.0, 0.0, 0.0), vec3(0.0019, 1.0, 0.0), vec3(0.0, 0.0, 1.0)]
  expect Volume([2000, 2000, 10], ones, axes: axes) fails :skewed_axes
  expect Volume([2000, 200, 10], ones, axes: axes) succeeds
  expect Volume([2000, 200, 10], [0.1, 1.0, 1.0], axes: axes) fails :skewed_axes

  // It's the last cell's center that counts, and 263 * 0.0019 is just under a half.
  expect Volume([1, 264, 1], ones, axes: axes) succeeds
  expect Volume([1, 265, 1], ones, axes: axes) fails :skewed_axes
}

test "a volume is accepted just when each cell is found where its description puts it" (
  counts: [LongSide; 3],
  tenths: [FewTenths; 3],
  leans: [[Lean; 3]; 3],
) {
  size = [Int(counts[0]), Int(counts[1]), Int(counts[2])]
  spacing = [F64(tenths[0]) / 10.0, F64(tenths[1]) / 10.0, F64(tenths[2]) / 10.0]
  turned = [vec3(2.0, 2.0, 1.0) / 3.0, vec3(-2.0, 1.0, 2.0) / 3.0, vec3(-1.0, 2.0, -2.0) / 3.0]
  square = each(x_y_z, turned)
  lean = [0, 1, 2].map(axis => {
    by = vector_by(other => F64(leans[axis][other]) / 10_000.0)
    square[axis] + square[0] * by.x + square[1] * by.y + square[2] * by.z
  })

  axes = [lean[0] * 7.0, lean[1] * 0.01, lean[2]]

  // One cell can't be misplaced, so this shows how the axes are squared up.
  squared = Volume([1, 1, 1], spacing, axes: axes)
  var worst = 0.0
  for i in [0, size[0] - 1] {
    for j in [0, size[1] - 1] {
      for k in [0, size[2] - 1] {
        cell = vec3(F64(i), F64(j), F64(k))
        var described = vec3(0.0, 0.0, 0.0)
        for axis in 0..3 {
          described += axes[axis] / axes[axis].length() * (cell.component(axis) * spacing[axis])
        }

        worst = max(worst, (squared.world_to_cells(described) - cell).max_abs_component())
      }
    }
  }

  if worst < 0.5 {
    expect Volume(size, spacing, axes: axes).axes == squared.axes
  } else {
    expect Volume(size, spacing, axes: axes) fails :skewed_axes
  }
}

test "an origin may be 1e13 finest spacings from zero, and no further" {
  expect Volume([9, 9, 9], ones, vec3(1e13, 0.0, 0.0)) succeeds
  expect Volume([9, 9, 9], [0.0001; 3], vec3(500_000.0, 6_712_345.0, 0.0)) succeeds
  far = each(vec3(1e17, 0.0, 0.0), vec3(0.0, -2e13, 0.0))
  expect Volume([9, 9, 9], ones, far) fails :bad_origin
  expect "{BadVolume.bad_origin}".contains("1e13 times the finest spacing")
}

test "the origin's limit is on each coordinate, and goes by the finest spacing on any axis" {
  var spacing = [3.0; 3]
  spacing[each(0..3)] = 0.5
  expect Volume([9, 9, 9], spacing, vec3(5e12, -5e12, 5e12)) succeeds
  beyond = x_y_z[each(0..3)] * each(-5.000000000001e12, 5.000000000001e12)
  expect Volume([9, 9, 9], spacing, beyond) fails :bad_origin
}
