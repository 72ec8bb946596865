// Where the lattices lie.

import ./frame { Pane }
import ./nearness { is_near }
import ./samples { block, cube, reservoir, three_four_five, tilted }
import ./viewer { Viewer }

test "an untilted plane shows the selected cell's layer, even from next to a face" {
  var viewer = block()
  viewer.move_to(viewer.volume.cells_to_world(vec3(7.0, 7.0, 7.0) + each(-0.5, 0.4999999999)))
  (pane, axis) = each((Pane.top, 2), (Pane.front, 1), (Pane.side, 0))
  sample = viewer.plane(pane).cells.at(each(0, 399), each(0, 399))
  expect (sample.component(axis) - 7.0).abs().is_near(0.499999, 1e-12)
  expect viewer.cell() == [7, 7, 7] and viewer.volume.cell_at(sample)?.get(axis) == 7
}

test "the largest volume's lattices show the crosshair to a millionth of a cell, at full zoom" {
  volume = Volume([1_000_000_000; 3], [0.3; 3])
  var viewer = Viewer(volume, 400, 400)
  viewer.exaggerate(each(1.0, 1000.0))
  cell = each([0, 0, 0], [123_456_789, 7, 987_654_321])
  viewer.select(cell)
  pane = each(Pane.all)
  viewer.center(pane)
  viewer.zoom(pane, viewer.crosshair_in(pane), 1e300)

  (plane, pixels) = (viewer.plane(pane), viewer.crosshair_in(pane) - 0.5)
  shown = [plane.cells, plane.world].map(
    lattice => lattice.first + lattice.right * pixels.x + lattice.down * pixels.y
  )
  center = vec3(F64(cell[0]), F64(cell[1]), F64(cell[2]))
  expect (shown[0] - center).length() < 1e-6
  expect (volume.world_to_cells(shown[1]) - center).length() < 1e-6
}

// A thick slice's layers.

test "a thick slice has the layers that lie within it" {
  var viewer = block()
  (thickness, side_layers) = each((0.0, 0), (9.9, 0), (10.0, 1), (25.0, 2), (1e300, 20))
  viewer.thicken(:top, thickness)
  expect viewer.plane(:top).thickness.is_near(min(thickness, 200.0 * (3.0).sqrt()), 1e-9)
  expect viewer.plane(:top).side_layers == side_layers
  expect viewer.plane(:side) == block().plane(:side)
  expect viewer.thicken(:top, each(-1.0, F64.nan())) fails :bad_amount
}

test "a thick slice has no more layers on a side than the volume is deep" {
  var viewer = reservoir(1.0)
  (thickness, side_layers) = each((3750.0, 40), (10.0, 5))
  viewer.thicken(:top, thickness)
  expect viewer.plane(:top).thickness == thickness and viewer.plane(:top).side_layers == side_layers

  var slanted = tilted(cube(), top: three_four_five)
  slanted.select([50, 50, 50])
  slanted.thicken(:front, 1000.0)
  expect slanted.plane(:front).side_layers == 175
}

test "rounding doesn't cost a thick slice its outer layers" {
  var viewer = Viewer(Volume([9, 9, 9], [0.1, 0.1, 0.1]), 100, 100)
  viewer.thicken(:top, 0.6)
  expect viewer.plane(:top).side_layers == 3
}

// Pixels on a cell's face.

// Each pixel is two cells wide, and its center is on their faces.
fn scan_at_half_size(spacing: F64) -> Viewer { Viewer(Volume([512; 3], [spacing; 3]), 256, 256) }

fn cell_in_top_pane(viewer: Viewer, column: Int, row: Int) -> Cell? {
  viewer.volume.cell_at(viewer.plane(:top).cells.at(column, row))
}

fn top_picture(viewer: Viewer) -> List<Cell?> {
  cells = viewer.plane(:top).cells
  List.filled_by(256 * 256, pixel => viewer.volume.cell_at(cells.at(pixel % 256, pixel / 256)))
}

test "paging the side pane leaves every pixel of the top pane on its cell" {
  var viewer = scan_at_half_size(0.3)
  (cell, picture) = (cell_in_top_pane(viewer, 50, 128), top_picture(viewer))
  for _ in 0..100 {
    viewer.handle(:side, :wheel(1.0))
    expect cell_in_top_pane(viewer, 50, 128) == cell
    expect top_picture(viewer) == picture
  }
}

test "dragging the crosshair leaves every pixel of its pane on its cell" {
  var viewer = scan_at_half_size(0.7)
  picture = top_picture(viewer)
  viewer.handle(:top, :press(vec2(128.0, 128.0), :primary))
  for x in 129..=228 {
    viewer.handle(:top, :move(vec2(F64(x), 128.0)))
    expect top_picture(viewer) == picture
  }
}

test "a click on a pixel that's on a face selects the cell that's drawn there" {
  var viewer = scan_at_half_size(0.3)
  drawn = cell_in_top_pane(viewer, 50, 30)
  viewer.handle(:top, :press(vec2(50.5, 30.5), :primary))
  viewer.handle(:top, :release(vec2(50.5, 30.5), :primary))
  expect drawn == viewer.cell() and cell_in_top_pane(viewer, 50, 30) == drawn
}

test "a crosshair that's carried off center selects the cell that's drawn under it" {
  var viewer = cube()
  viewer.handle(:top, :press(vec2(206.0, 198.0), :primary))
  viewer.handle(:top, :release(vec2(104.5, 50.5), :primary))
  expect is_near(viewer.position(), vec3(24.625, 86.875, 50.0), 1e-9)
  expect viewer.cell() == [25, 87, 50] and cell_in_top_pane(viewer, 100, 50) == [25, 87, 50]
  expect cell_in_top_pane(viewer, 104, 50) == [26, 87, 50]
}
