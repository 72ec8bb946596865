// Names the direction in the world that each edge of a pane lies toward.

import ./space { Axis, Vec3 }

// The sine of 22.5 degrees, so that a label changes where a compass with eight points would.
const least_share = 0.3826834323650898

// What to call the two ends of one of the world's axes.
pub data AxisNames { axis: Axis, minus: Text, plus: Text }

// A slanted direction's label joins its names in the order that they're listed, as in "NE".
pub const xyz: List<AxisNames> = [
  AxisNames { axis: 0, minus: "-X", plus: "+X" },
  AxisNames { axis: 1, minus: "-Y", plus: "+Y" },
  AxisNames { axis: 2, minus: "-Z", plus: "+Z" },
]

// For a world whose x is east, whose y is north and whose z is up.
pub const compass: List<AxisNames> = [
  AxisNames { axis: 1, minus: "S", plus: "N" },
  AxisNames { axis: 0, minus: "W", plus: "E" },
  AxisNames { axis: 2, minus: "D", plus: "U" },
]

pub data Labels { left: Text, right: Text, top: Text, bottom: Text }

// `right` and `down` are unit vectors in the world.
internal fn Labels.facing(right: Vec3, down: Vec3, names: [AxisNames]) -> Labels {
  Labels {
    left: label(-right, names),
    right: label(right, names),
    top: label(-down, names),
    bottom: label(down, names),
  }
}

fn label(direction: Vec3, names: [AxisNames]) -> Text {
  var text = ""
  for name in names {
    share = direction.component(name.axis)
    if share >= least_share { text.add(name.plus) }
    if share <= -least_share { text.add(name.minus) }
  }

  text
}
