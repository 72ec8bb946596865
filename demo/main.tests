import system { FakeLog, FakeStdout }

test "the front plane ends up along the borehole" {
  viewer = inspect()
  expect material(viewer.volume, viewer.cell()) == borehole
  expect viewer.plane(:front).normal.dot(vec3(0.48, 0.36, -0.8)).abs() < 1e-9
  expect viewer.plane(:side).side_layers > 0
}

test "the demo prints three labeled panes of each volume, with their stretches" {
  var stdout = FakeStdout.new()
  code = with Console = edit stdout, Log = FakeLog.new() { main() }
  svg = stdout.out.utf8_lossy()
  expect code == 0 and svg.count("<svg") == 7
  expect svg.contains(">NE</text>") and svg.contains("Selected cell: 127, 106, 23")

  // The reservoir's top slice has a slope of 1 in 2 on screen, so its stretch is the root of 1.25.
  stretches = svg.split_text("stretch ×").list()[1..].map(rest => rest.cut('<').0)
  expect stretches == ["1.00", "1.00", "1.00", "1.12", "150.00", "150.00"]
}
