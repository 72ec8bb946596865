import system { FakeLog, FakeStdout }

test "the front plane ends up along the borehole" {
  viewer = inspect()
  expect material(viewer.volume, viewer.cell()) == borehole
  expect viewer.plane(:front).normal.dot(vec3(0.48, 0.36, -0.8)).abs() < 1e-9
  expect viewer.plane(:side).side_layers > 0
}

test "the demo prints three labeled panes" {
  var stdout = FakeStdout.new()
  code = with Console = edit stdout, Log = FakeLog.new() { main() }
  svg = stdout.out.utf8_lossy()
  expect code == 0 and svg.count("<svg") == 4
  expect svg.contains(">NE</text>") and svg.contains("Selected cell: 127, 106, 23")
}
