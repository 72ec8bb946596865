import ./samples { block, snapping_cube }

test "the snap angle starts at 0, and may be set from 0 to 0.5" {
  var viewer = block()
  expect viewer.snap_angle() == 0.0
  radians = each(0.0, 5e-324, 0.1, 0.5)
  viewer.set_snap_angle(radians)
  expect viewer.snap_angle() == radians
}

test "any other snap angle is refused, and changes nothing" {
  var viewer = snapping_cube()
  expect viewer.set_snap_angle(each(-0.01, 0.51, F64.nan(), F64.infinity())) fails :bad_amount
  expect viewer == snapping_cube()
}
