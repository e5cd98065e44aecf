// The space that the model is drawn in. Its unit is a cell's width, and x, y and z run east, south
// and up from the grid's northwest corner.
import ../rules/grid { Cell, Heights, cell_meters, column_of, columns, row_of, rows, story_meters }

pub data Point { x: F64, y: F64, z: F64 }

pub fn Point.dot(self, other: Point) -> F64 { @x * other.x + @y * other.y + @z * other.z }

pub fn Point.toward(self, other: Point, share: F64) -> Point {
  Point {
    x: @x + (other.x - @x) * share,
    y: @y + (other.y - @y) * share,
    z: @z + (other.z - @z) * share,
  }
}

pub fn level_of(stories: Int) -> F64 { F64(stories) * story_meters / F64(cell_meters) }

pub fn middle_of(cell: Cell, stories: Int) -> Point {
  Point { x: F64(column_of(cell)) + 0.5, y: F64(row_of(cell)) + 0.5, z: level_of(stories) }
}

// A box that stands on the ground.
pub data Block { west: F64, east: F64, north: F64, south: F64, top: F64 }

pub fn block_on(cell: Cell, stories: Int) -> Block {
  (west, north) = (F64(column_of(cell)), F64(row_of(cell)))
  Block { west, east: west + 1.0, north, south: north + 1.0, top: level_of(stories) }
}

// The corners go clockwise from the northwest.
pub fn Block.roof(self) -> List<Point> {
  [
    Point { x: @west, y: @north, z: @top },
    Point { x: @east, y: @north, z: @top },
    Point { x: @east, y: @south, z: @top },
    Point { x: @west, y: @south, z: @top },
  ]
}

// The buildings as a few large blocks, which cast their shadows much faster than a block a cell.
pub fn blocks_of(heights: Heights) -> List<Block> {
  var blocks = List<Block>()
  for row in 0..rows {
    for run in runs_in(heights, row) {
      above = blocks.find_where(
        it => (it.west, it.east, it.south, it.top) == (run.west, run.east, run.north, run.top)
      )
      if above is some(index) { blocks[index].south = run.south } else { blocks.push(run) }
    }
  }

  blocks
}

fn runs_in(heights: Heights, row: Int) -> List<Block> {
  var runs = List<Block>()
  for column in 0..columns {
    cell = row * columns + column
    if heights[cell] == 0 { continue }
    if column > 0 and heights[cell - 1] == heights[cell] {
      runs[runs.size - 1].east += 1.0
    } else {
      runs.push(block_on(cell, heights[cell]))
    }
  }

  runs
}
