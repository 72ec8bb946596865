import ./samples { block, is_at, is_close }

test "each notch of the wheel is a step" {
  var viewer = block()
  viewer.handle(:front, :wheel(1.0))
  expect viewer.cell() == [100, 51, 10]
  viewer.handle(:front, :wheel(-3.0))
  expect viewer.cell() == [100, 48, 10]
  viewer.handle(:front, :wheel(1e300))
  expect viewer.cell() == [100, 99, 10]
  viewer.handle(:front, :wheel(-1.0))
  expect viewer.cell() == [100, 98, 10]
}

test "fractions of a notch add up in each pane, until the wheel turns back" {
  var viewer = block()
  for _ in 0..9 { viewer.handle(:front, :wheel(0.1)) }
  viewer.handle(:top, :wheel(0.5))
  expect viewer.cell() == [100, 50, 10]
  viewer.handle(:front, :wheel(0.1))
  expect viewer.cell() == [100, 51, 10]
  viewer.handle(:top, :wheel(-1.0))
  expect viewer.cell() == [100, 51, 11]
}

test "the zoom wheel magnifies about the pointer" {
  var viewer = block()
  viewer.handle(:front, :zoom_wheel(vec2(101.0, 190.0), 2.0))
  expect is_at(viewer.crosshair_in(:front), 245.0, 190.0)
  viewer.handle(:front, :zoom_wheel(vec2(101.0, 190.0), each(1e300, -1e300)))
  expect viewer.crosshair_in(:front).is_finite()
}

test "a wheel that makes no sense is refused" {
  var viewer = block()
  bad = each(F64.nan(), F64.infinity())
  expect viewer.handle(:top, :wheel(bad)) fails :bad_amount
  expect viewer.handle(:top, :zoom_wheel(vec2(0.0, 0.0), bad)) fails :bad_amount
  expect viewer.handle(:top, :zoom_wheel(vec2(0.0, bad), 1.0)) fails :bad_point
}
