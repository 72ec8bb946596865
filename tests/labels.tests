// Random sessions that check each label against where its edge really leads.

import triplane { Pane, Vec3, Viewer, compass }
import /src/ranges { Degrees, Quarters }
import ./models { bearings, compass_point }
import ./scans { Scan }
import ./sessions { Deed, played }

// Each edge's label, and the move in the world for a pixel straight toward that edge.
fn edges(viewer: Viewer, pane: Pane) -> [(Text, Vec3); 4] {
  (labels, world) = (viewer.labels(pane, compass), viewer.plane(pane).world)
  [
    (labels.left, -world.right),
    (labels.right, world.right),
    (labels.top, -world.down),
    (labels.bottom, world.down),
  ]
}

test "a label names only directions that its edge leads in, and keeps all that it can" (
  scan: Scan,
  turns: List<(Pane, Degrees)>,
  quarters: Quarters,
  pane: Pane,
) {
  plain = played(scan, turns.map(((about, turn)) => (about, Deed.tilt(turn))))
  var viewer = copy plain
  viewer.exaggerate(F64(quarters) / 4.0)
  for index, (label, move) in edges(viewer, pane) {
    truly = bearings(move).filter(((_, length)) => length >= 1e-12 * viewer.plane(pane).pixel_size)
    expect label.size > 0 and truly.count(((name, _)) => label.contains(name)) == label.size

    (plain_label, plain_move) = edges(plain, pane)[index]
    expect plain_label == compass_point(plain_move)
    kept = truly.map(((name, _)) => name).filter(name => plain_label.contains(name)).join("")
    expect label == if kept.is_empty() { compass_point(move) } else { kept }
  }
}
