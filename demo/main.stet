// Inspects a block of folded rock with a slanted borehole in it, and a flat reservoir that has to
// be exaggerated, and prints the three panes of each as SVG. The events in `inspect` and
// `inspect_reservoir` stand in for those that a window would send.

import markup
import triplane { Cell, Guide, Pane, Plane, Segment, Vec2, Viewer, Volume, compass }
import vectors { vec2, vec3 }

const pane_size = 320
const gap = 10
const row_height = pane_size + 4 * gap

// Each material is denser than the one before, and a thick slice shows the densest.
const colors: List<Text> = ["#e3cf9f", "#c49a62", "#8f6f55", "#66707a", "#ffffff"]
const borehole = 4

// This is where a real program would look up its scan.
fn material(volume: Volume, cell: Cell) -> Int {
  at = volume.cells_to_world(vec3(F64(cell[0]), F64(cell[1]), F64(cell[2])))
  if (at - vec3(60.0, 50.0, -40.0)).cross(vec3(0.48, 0.36, -0.8)).length() < 3.0 { return borehole }
  depth = -at.z + 7.0 * (at.x / 17.0).sin() + at.y / 6.0
  (depth / 11.0).floor_mod(4.0).to_int_clamped(0, 3)
}

// The reservoir's beds are 5 m thick, and dip to the east by about a tenth of a degree.
fn bed(volume: Volume, cell: Cell) -> Int {
  at = volume.cells_to_world(vec3(F64(cell[0]), F64(cell[1]), F64(cell[2])))
  height = at.z + at.x / 500.0 + 3.0 * (at.y / 900.0).sin()
  (height / 5.0).floor_mod(4.0).to_int_clamped(0, 3)
}

fn drag(edit viewer: Viewer, pane: Pane, from: Vec2, to: Vec2) {
  viewer.handle(pane, :press(from, :primary))
  viewer.handle(pane, :move(to))
  viewer.handle(pane, :release(to, :primary))
}

fn inspect() -> Viewer {
  // The cells are 0.5 m across and 2 m tall, and the third index counts downward.
  axes = [vec3(1.0, 0.0, 0.0), vec3(0.0, 1.0, 0.0), vec3(0.0, 0.0, -1.0)]
  var viewer = Viewer(Volume([240, 200, 40], [0.5, 0.5, 2.0], axes: axes), pane_size, pane_size)

  // Page down three cells, and click on the borehole.
  viewer.handle(:top, :wheel(3.0))
  drag(edit viewer, :top, vec2(100.0, 100.0), vec2(170.0, 152.0))

  // Turn the front plane by its handle until it follows the borehole.
  front = viewer.guides(:top)[0]
  drag(edit viewer, :top, front.tilt_handles[1], viewer.crosshair_in(:top) + vec2(80.0, -60.0))

  // Thicken the side slice by one of its handles, and zoom in on it.
  handle = viewer.guides(:top)[1].thickness_handles[0]
  drag(edit viewer, :top, handle, handle + vec2(16.0, -12.0))
  viewer.handle(:side, :zoom_wheel(viewer.crosshair_in(:side), 2.0))
  viewer
}

fn inspect_reservoir() -> Viewer {
  // It's 10 km wide and 40 m thick, which would be little more than a pixel.
  var viewer = Viewer(Volume([200, 150, 40], [50.0, 50.0, 1.0]), pane_size, pane_size)
  viewer.exaggerate(150.0)

  // Turn the top plane by its handle until it dips more steeply than the beds.
  top = viewer.guides(:front)[0]
  drag(edit viewer, :front, top.tilt_handles[0], viewer.crosshair_in(:front) + vec2(100.0, 50.0))
  for pane in Pane.all { viewer.fit(pane) }
  viewer
}

// Returns none for a pixel that misses the volume.
fn sample(
  volume: Volume,
  plane: Plane,
  column: Int,
  row: Int,
  scan: fn(Volume, Cell) -> Int,
) -> Int? {
  var densest: Int? = none
  for layer in -plane.side_layers..=plane.side_layers {
    cell = volume.cell_at(plane.cells.at(column, row, layer)) else continue
    found = scan(volume, cell)
    densest = max(densest else found, found)
  }

  densest
}

// Draws each run of pixels of one material as a rectangle.
fn picture(volume: Volume, plane: Plane, scan: fn(Volume, Cell) -> Int) -> List<Html> {
  var runs = List<Html>()
  for row in 0..plane.height {
    samples = List.filled_by(plane.width, column => sample(volume, plane, column, row, scan))
    var column = 0
    for run in samples.chunks_by(found => found) {
      if run[0] is some(found) {
        runs.push(
          "<rect x='{column}' y='{row}' width='{run.size}' height='1' fill='{colors[found]}'/>"
        )
      }

      column += run.size
    }
  }

  runs
}

table color_of(pane: Pane) -> Str {
  :top   => "#2f8cff"
  :front => "#18c964"
  :side  => "#ff3d57"
}

fn line(segment: Segment, dash: Int) -> Html {
  Segment { from, to } = segment
  "<line x1='{from.x}' y1='{from.y}' x2='{to.x}' y2='{to.y}' stroke-dasharray='{dash}'/>"
}

fn draw_guide(guide: Guide) -> Html {
  var shapes = guide.faces.map(face => line(face, 4))
  if guide.line is some(segment) { shapes.push(line(segment, 0)) }
  for at in guide.tilt_handles { shapes.push("<circle cx='{at.x}' cy='{at.y}' r='4'/>") }
  for at in guide.thickness_handles {
    shapes.push("<rect x='{at.x - 3.0}' y='{at.y - 3.0}' width='6' height='6'/>")
  }

  "<g stroke='{color_of(guide.pane)}' fill='{color_of(guide.pane)}' stroke-width='1.5'>{shapes}</g>"
}

fn draw_pane(viewer: Viewer, pane: Pane, scan: fn(Volume, Cell) -> Int) -> Html {
  (plane, labels) = (viewer.plane(pane), viewer.labels(pane, compass))
  (middle, end) = (pane_size / 2, pane_size - 6)
  """
    <svg x='{gap + Int(pane) * (pane_size + gap)}' y='{gap}' width='{pane_size}' height='{pane_size}'>
      <g shape-rendering='crispEdges'>{picture(viewer.volume, plane, scan)}</g>
      {viewer.guides(pane).map(draw_guide)}
      <g stroke='black' stroke-width='3' paint-order='stroke'>
        <text x='6' y='18'>{pane.name}</text>
        <text x='6' y='{end}'>stretch ×{plane.stretch.to_fixed(2)}</text>
        <text x='6' y='{middle}'>{labels.left}</text>
        <text x='{end}' y='{middle}' text-anchor='end'>{labels.right}</text>
        <text x='{middle}' y='18' text-anchor='middle'>{labels.top}</text>
        <text x='{middle}' y='{end}' text-anchor='middle'>{labels.bottom}</text>
      </g>
      <rect width='{pane_size}' height='{pane_size}' fill='none' stroke='{color_of(pane)}' stroke-width='3'/>
    </svg>
    """
}

fn draw_row(viewer: Viewer, row: Int, scan: fn(Volume, Cell) -> Int) -> Html {
  [i, j, k] = viewer.cell()
  """
    <g transform='translate(0 {row * row_height})'>
      {Pane.all.map(pane => draw_pane(viewer, pane, scan))}
      <text x='{gap}' y='{row_height - gap}'>Selected cell: {i}, {j}, {k}. Vertical exaggeration: {viewer.exaggeration()}</text>
    </g>
    """
}

fn main() {
  (width, height) = (3 * pane_size + 4 * gap, 2 * row_height)
  svg: Html = """
    <svg xmlns='http://www.w3.org/2000/svg' width='{width}' height='{height}' fill='white' font-family='sans-serif' font-size='14'>
      <rect width='{width}' height='{height}' fill='#14161a'/>
      {draw_row(inspect(), 0, material)}
      {draw_row(inspect_reservoir(), 1, bed)}
    </svg>
    """

  Console.print(svg.text())
}
