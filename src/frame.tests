import ./checked_math { turn_by }
import ./ranges { Degrees }

fn Frame.tilted_by(self, pane: Pane, degrees: F64) -> Frame {
  @tilted(pane, turn_by(degrees.to_radians()))
}

fn Basis.is_near(self, other: Basis) -> Bool {
  [@right - other.right, @down - other.down, @ahead - other.ahead].all(gap => gap.length() < 1e-14)
}

test "squaring a slice undoes a tilt, and leaves no rounding in its normal" (
  spin: Degrees,
  lean: Degrees,
) {
  // `other` stays square as it's spun, and then `pane` leans it over.
  other = each(Pane.all)
  pane = other.others()[each(0, 1)]
  axes = each(x_y_z, [x_y_z[1], x_y_z[0], x_y_z[2]])
  start = Frame.untilted(axes).tilted_by(other, F64(spin))
  normal = start.basis(other).ahead
  axis = normal.dominant_axis()

  squared = start.tilted_by(pane, F64(lean)).squared(pane, other, axis, normal.component(axis))
  expect squared.basis(other).ahead == normal and squared.basis(pane) == start.basis(pane)
  expect squared.basis(other).right.component(axis) == 0.0
  expect squared.basis(other).down.component(axis) == 0.0
  expect Pane.all.all(each_pane => squared.basis(each_pane).is_near(start.basis(each_pane)))
  expect squared.squared(pane, other, axis, normal.component(axis)) == squared
}

test "both slices come out exactly square in a pane that's square but for a trace" {
  start = Frame.untilted(x_y_z).tilted_by(each(Pane.front, Pane.side), 5e-11)
  squared = start.tilted_by(:top, 30.0).squared(:top, :front, 1, 1.0)
  expect squared.front.ahead == vec3(0.0, 1.0, 0.0) and squared.side.ahead == vec3(-1.0, 0.0, 0.0)
  expect squared.top == start.top and start.top.ahead != vec3(0.0, 0.0, -1.0)
}
