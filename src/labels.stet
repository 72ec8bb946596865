// Names the direction in the world that each edge of a pane lies toward.

import ./space { Axis, Vec3, vector_by, without_traces }

// The sine of 22.5 degrees, so that a label changes where a compass with eight points would.
const least_share = 0.3826834323650898

// What to call the two ends of one of the world's axes.
pub data AxisNames { axis: Axis, minus: Text, plus: Text }

// A slanted direction's label joins its names in the order that they're listed, as in "NE".
pub const xyz: List<AxisNames> = [
  AxisNames { axis: 0, minus: "-X", plus: "+X" },
  AxisNames { axis: 1, minus: "-Y", plus: "+Y" },
  AxisNames { axis: 2, minus: "-Z", plus: "+Z" },
]

// For a world whose x is east, whose y is north and whose z is up.
pub const compass: List<AxisNames> = [
  AxisNames { axis: 1, minus: "S", plus: "N" },
  AxisNames { axis: 0, minus: "W", plus: "E" },
  AxisNames { axis: 2, minus: "D", plus: "U" },
]

pub data Labels { left: Text, right: Text, top: Text, bottom: Text }

// `move` is where it truly goes in the world to head straight for an edge on screen, and
// `unstretched` is the unit vector that this would be without exaggeration.
internal data Edge { move: Vec3, unstretched: Vec3 }

internal fn Labels.facing(right: Edge, bottom: Edge, names: [AxisNames]) -> Labels {
  Labels {
    left: right.opposite().label(names),
    right: right.label(names),
    top: bottom.opposite().label(names),
    bottom: bottom.label(names),
  }
}

fn Edge.opposite(self) -> Edge { Edge { move: -@move, unstretched: -@unstretched } }

// A stretch all but flattens a move, whose own label would then seldom say up or down. So an edge
// keeps the names that it has without one, as far as they're still true.
fn Edge.label(self, names: [AxisNames]) -> Text {
  agreement = @unstretched.times(without_traces(@move))
  still_true = vector_by(axis => if agreement.component(axis) > 0.0 {
    @unstretched.component(axis)
  } else {
    0.0
  })

  text = name_of(still_true, names)
  if text.is_empty() { name_of(@move / @move.length(), names) } else { text }
}

fn name_of(direction: Vec3, names: [AxisNames]) -> Text {
  var text = ""
  for name in names {
    share = direction.component(name.axis)
    if share >= least_share { text.add(name.plus) }
    if share <= -least_share { text.add(name.minus) }
  }

  text
}
