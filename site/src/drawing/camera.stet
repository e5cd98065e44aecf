// Maps the model to the picture and back, without perspective. The plan is the view from above.
import ../rules/grid { Cell, Heights, all_cells, columns, max_stories, rows }
import ../rules/plan { Plan }
import ./shadows { Shadow }
import ./space { Block, Point, block_on, blocks_of, middle_of }

pub const picture_width = 1000.0
pub const picture_height = 700.0
const padding = 10.0

// The board that the model stands on, whose rim has the rows' letters and the columns' numbers.
pub const board = Block {
  west: -1.0,
  east: F64(columns + 1),
  north: -1.0,
  south: F64(rows + 1),
  top: 0.0,
}

pub const board_thickness = 0.6

// A point of the picture.
pub data Dot { x: F64, y: F64 }

// Where the viewer is: how many degrees east of south, and how many above the horizon.
pub data Angle { turn: F64, tilt: F64 }

pub const model_angle = Angle { turn: 22.0, tilt: 42.0 }
pub const plan_angle = Angle { turn: 0.0, tilt: 90.0 }

// `right`, `down` and `eye` are the model's directions across, down and out of the picture.
pub type Camera { right: Point, down: Point, pub readonly eye: Point, scale: F64, origin: Dot }

// The view leaves room for the neighbors, and for the tallest towers on the site, so that it holds
// still while those are painted.
pub fn Camera.new(angle: Angle, plan: Plan) -> Camera {
  (turn, tilt) = (angle.turn.to_radians(), angle.tilt.to_radians())
  right = Point { x: turn.cos(), y: -turn.sin(), z: 0.0 }
  down = Point { x: turn.sin() * tilt.sin(), y: turn.cos() * tilt.sin(), z: -tilt.cos() }
  eye = Point { x: turn.sin() * tilt.cos(), y: turn.cos() * tilt.cos(), z: tilt.sin() }

  envelope: Heights =
    all_cells.map(cell => if plan.site.has(cell) { max_stories } else { plan.height(cell) })
  corners = (Block { ..board, top: -board_thickness }).roof()
    + board.roof()
    + blocks_of(envelope).flat_map(block => block.roof())
  (left, far_right) = extent(corners, right)
  (top, bottom) = extent(corners, down)
  scale = min(
    (picture_width - 2.0 * padding) / (far_right - left),
    (picture_height - 2.0 * padding) / (bottom - top),
  )
  origin = Dot {
    x: (picture_width - (left + far_right) * scale) / 2.0,
    y: (picture_height - (top + bottom) * scale) / 2.0,
  }

  Camera { right, down, eye, scale, origin }
}

fn extent(points: [Point], direction: Point) -> (F64, F64) {
  var low = F64.infinity(), high = -F64.infinity()
  for point in points {
    low = min(low, point.dot(direction))
    high = max(high, point.dot(direction))
  }

  (low, high)
}

pub fn Camera.project(self, point: Point) -> Dot {
  Dot { x: @origin.x + point.dot(@right) * @scale, y: @origin.y + point.dot(@down) * @scale }
}

// The point at height `z` that's drawn at this dot.
pub fn Camera.point_under(self, dot: Dot, z: F64) -> Point {
  across = (dot.x - @origin.x) / @scale
  nearer = ((dot.y - @origin.y) / @scale - z * @down.z) / @eye.z
  Point { x: across * @right.x - nearer * @right.y, y: across * @right.y + nearer * @right.x, z }
}

// The cell whose roof, wall or ground shows at this dot.
pub fn Camera.cell_under(self, dot: Dot, heights: Heights) -> Cell? {
  // A cell is in the line of sight if it would shade this point from a light at the viewer's eye.
  below = @point_under(dot, -0.001)
  all_cells
    .filter(cell => (@project(middle_of(cell, 0)).x - dot.x).abs() < @scale)
    .filter(cell => Shadow(block_on(cell, heights[cell]), @eye).has(below))
    .max_by(cell => @nearness(cell))
}

// A cell can only hide those of less nearness.
pub fn Camera.nearness(self, cell: Cell) -> Int {
  middle = middle_of(cell, 0)
  ((middle.y * @right.x - middle.x * @right.y) * 1000.0).to_int_clamped()
}
