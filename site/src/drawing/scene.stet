// Turns a plan into flat shapes, in the order that they're painted, from the back to the front.
import ../rules/grid { Cell, all_cells, moved }
import ../rules/plan { Plan, Use }
import ../rules/sun { Sun }
import ./boundary { boundary_of }
import ./camera { Camera, Dot, board, board_thickness }
import ./colors {
  Color, board_color, color_of_use, plaster_color, outside_color, site_color, site_line_color,
  street_color,
}
import ./marks { Bounds }
import ./shadows { Shadow, shaded_parts }
import ./space { Point, block_on, blocks_of, level_of }
import ./walls { Side, Wall, wall_of }

const shade = "rgb(30 36 88 / 0.3)"
const glass = "rgb(40 48 80 / 0.24)"
const studio_light = Point { x: -0.4, y: 0.6, z: 0.7 }
const eave_line = "rgb(60 45 50 / 0.6)"
const fence_line = "rgb(28 74 48)"

// Where the outlines overlap, they're painted once.
pub data Shape {
  outlines: List<List<Dot>>,
  fill: Text? = none,
  edge: Text? = none,
  edge_width: F64 = 0.7,
}

// A cell's tint takes the place of its ground's or its roof's own color. With no sun, the model
// is plain plaster and casts no shadows, so that the tints stand out. `numbers` are the bounds of
// those that will be written over it.
pub data Scene {
  plan: Plan,
  tints: List<Color?>,
  camera: Camera,
  sun: Sun?,
  numbers: List<Bounds> = [],
}

type Painter { scene: Scene, light: Point, shadows: List<Shadow>, shapes: List<Shape> = [] }

pub fn shapes_of(take scene: Scene) -> List<Shape> {
  light = scene.sun.map(it => Point { x: it.east, y: it.south, z: it.up }) else studio_light
  shadows = blocks_of(scene.plan.heights()).map(block => Shadow(block, light))
  built = all_cells
    .filter(cell => scene.plan.height(cell) > 0)
    .sorted_by(cell => scene.camera.nearness(cell))

  var painter = Painter { scene, light, shadows }
  painter.add_board()
  painter.add_ground()
  for cell in built {
    for side in Side.all { painter.add_wall(cell, side) }
    painter.add_roof(cell)
  }

  painter.add_site_line()
  painter.shapes
}

fn Painter.add_board(edit self) {
  for side in Side.all {
    if not side.faces(@scene.camera.eye) { continue }
    rim = wall_of(board, side).face(-board_thickness, 0.0)
    @add_solid([rim], board_color.darker(if side.faces(@light) { 12 } else { 28 }))
  }

  @add_solid([board.roof()], board_color)
}

fn Painter.add_ground(edit self) {
  var tiles = Map<Color, List<List<Point>>>()
  for cell in all_cells {
    color = @scene.tints[cell] else ground_color(@scene.plan, cell)
    tiles.get_or_insert(color, []).push(block_on(cell, 0).roof())
  }

  for color, faces in tiles { @add_solid(faces, color) }
  @shapes.push(Shape { outlines: @flatten(fences(@scene.plan)), edge: fence_line, edge_width: 1.4 })
  @add_shadows(board.roof())
}

// Its white border sets it off from any color.
fn Painter.add_site_line(edit self) {
  boundary = boundary_of(@scene.plan, @scene.camera.eye)
  dashes = boundary.hidden.filter(dash => not @meets_a_number(dash))
  for (sides, width) in [(dashes, 2.0), (boundary.in_sight, 3.5)] {
    // Each goes a little past its ends, to close the corners.
    outlines = @flatten(sides.map(it => it.part(-0.05, 1.05)).map(it => [it.from, it.to]))
    @shapes.push(Shape { outlines, edge: "white", edge_width: width * 1.7 })
    @shapes.push(Shape { outlines, edge: site_line_color.css(), edge_width: width })
  }
}

// A dash may cross a roof, where it would read as a part of the number.
fn Painter.meets_a_number(self, dash: Wall) -> Bool {
  (a, b) = (@scene.camera.project(dash.from), @scene.camera.project(dash.to))
  span = Bounds {
    left: min(a.x, b.x),
    right: max(a.x, b.x),
    top: min(a.y, b.y),
    bottom: max(a.y, b.y),
  }

  @scene.numbers.any(bounds => bounds.overlaps(span))
}

// The lines around the protected places, which tell two of one color apart.
fn fences(plan: Plan) -> List<List<Point>> {
  all_cells
    .filter(cell => plan.ground[cell].is_protected)
    .flat_map(cell => edges(plan, cell, beside => plan.ground[beside] != plan.ground[cell]))
}

// The sides of a cell's top where the grid ends, or the cell beside it passes the test.
fn edges(plan: Plan, cell: Cell, is_apart: fn(Cell) -> Bool) -> List<List<Point>> {
  var lines = List<List<Point>>()
  for side in Side.all {
    if moved(cell, side.eastward, side.southward) is some(beside) and not is_apart(beside) {
      continue
    }

    edge = wall_of(block_on(cell, plan.height(cell)), side)
    lines.push([edge.from, edge.to])
  }

  lines
}

fn ground_color(plan: Plan, cell: Cell) -> Color {
  if plan.ground[cell] == :street { return street_color }
  if plan.site.has(cell) { site_color } else { outside_color }
}

fn Painter.add_roof(edit self, cell: Cell) {
  roof = block_on(cell, @scene.plan.height(cell)).roof()
  bands = @bands(cell)
  @add_solid([roof], @scene.tints[cell] else bands[bands.size - 1].color)
  @add_shadows(roof)

  eaves = edges(@scene.plan, cell, beside => @scene.plan.height(beside) < @scene.plan.height(cell))
  if not eaves.is_empty() {
    @shapes.push(Shape { outlines: @flatten(eaves), edge: eave_line, edge_width: 1.1 })
  }
}

// Draws the part of a wall that rises above the cell beside it, if it's turned to the viewer.
fn Painter.add_wall(edit self, cell: Cell, side: Side) {
  top = @scene.plan.height(cell)
  bottom =
    moved(cell, side.eastward, side.southward).map(beside => @scene.plan.height(beside)) else 0
  if bottom >= top or not side.faces(@scene.camera.eye) { return }

  wall = wall_of(block_on(cell, top), side)
  for band in @bands(cell) {
    if band.top <= bottom { continue }
    strip = wall.face(level_of(max(band.bottom, bottom)), level_of(band.top))
    @add_solid([strip], band.color.darker(if side.eastward == 0 { 6 } else { 12 }))
  }

  @add_wash(windows(wall, bottom, top), glass)
  face = wall.face(level_of(bottom), level_of(top))
  if side.faces(@light) { @add_shadows(face) } else { @add_wash([face], shade) }
}

fn windows(wall: Wall, bottom: Int, top: Int) -> List<List<Point>> {
  [wall.part(0.14, 0.4), wall.part(0.6, 0.86)].flat_map(bay => {
    List.filled_by(
      top - bottom,
      i => bay.face(level_of(bottom + i) + 0.14, level_of(bottom + i) + 0.42),
    )
  })
}

// A run of stories that are of one color.
data Band { bottom: Int, top: Int, color: Color }

fn Painter.bands(self, cell: Cell) -> List<Band> {
  plan = @scene.plan
  if @scene.sun is none or not plan.site.has(cell) {
    return [Band { bottom: 0, top: plan.height(cell), color: plaster_color }]
  }

  var bands = List<Band>(), bottom = 0
  for use in Use.all {
    top = bottom + plan.stacks[cell].stories_of(use)
    if top > bottom { bands.push(Band { bottom, top, color: color_of_use(use) }) }
    bottom = top
  }

  bands
}

fn Painter.add_shadows(edit self, face: List<Point>) {
  is_day = @scene.sun?.is_up() else return
  @add_wash(if is_day { shaded_parts(face, @shadows) } else { [face] }, shade)
}

fn Painter.add_solid(edit self, faces: [List<Point>], color: Color) {
  @shapes.push(Shape { outlines: @flatten(faces), fill: color.css(), edge: color.darker(5).css() })
}

fn Painter.add_wash(edit self, faces: [List<Point>], fill: Str) {
  if not faces.is_empty() { @shapes.push(Shape { outlines: @flatten(faces), fill }) }
}

fn Painter.flatten(self, faces: [List<Point>]) -> List<List<Dot>> {
  faces.map(face => face.map(corner => @scene.camera.project(corner)))
}
