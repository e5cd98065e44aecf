// What a stroke of the brush does to a plan.
import ./grid { Cell, Rectangle, cell_at, column_of, columns, max_stories, row_of, rows }
import ./plan { Ground, Plan, Use }

pub type Paint = raise(Use) | lower(Use) | lay(Ground)

pub fn Paint.reversed(self) -> Paint {
  match self {
    :raise(use) => :lower(use)
    :lower(use) => :raise(use)
    :lay(_) => self
  }
}

pub table Tip | label: Str {
  cell        | "Cell"
  wide        | "Wide"
  box         | "Box"
}

pub type Strength = Int where 1 <= it <= max_stories
pub data Brush { paint: Paint, tip: Tip = :cell, stories: Strength = 1 }

// A column and a row, which may be off the grid.
pub data Position { column: Int, row: Int }

pub fn position_of(cell: Cell) -> Position {
  Position { column: column_of(cell), row: row_of(cell) }
}

pub fn Position.nearest_cell(self) -> Cell {
  @row.clamp(0, rows - 1) * columns + @column.clamp(0, columns - 1)
}

// A stroke paints each cell once, however often it passes over it.
pub type Stroke {
  pub readonly brush: Brush,
  pub readonly start: Cell,
  pub readonly end: Position,
  pub readonly has_moved: Bool = false,
  swept: Set<Cell>,
}

pub fn Stroke.new(brush: Brush, start: Cell) -> Stroke {
  var stroke = Stroke { brush, start, end: position_of(start), swept: Set() }
  stroke.dab(column_of(start), row_of(start))
  stroke
}

// Sweeps the whole line from the last position, since a fast pointer skips cells.
pub fn Stroke.move_to(edit self, end: Position) {
  (east, south) = (end.column - @end.column, end.row - @end.row)
  steps = max(east.abs(), south.abs())
  for step in 1..=steps {
    @dab(@end.column + rounded(east * step, steps), @end.row + rounded(south * step, steps))
  }

  if steps > 0 { @has_moved = true }
  @end = end
}

fn rounded(dividend: Int, divisor: Int) -> Int { (2 * dividend + divisor).floor_div(2 * divisor) }

fn Stroke.dab(edit self, column: Int, row: Int) {
  reach = if @brush.tip == :wide { 1 } else { 0 }
  for south in -reach..=reach {
    for east in -reach..=reach {
      if cell_at(column + east, row + south) is some(cell) { @swept.add(cell) }
    }
  }
}

pub fn Stroke.cells(self) -> List<Cell> {
  if @brush.tip == :box {
    return (Rectangle { from: @start, to: @end.nearest_cell() }).cells()
  }

  grid.all_cells.filter(cell => @swept.has(cell))
}

pub fn Stroke.painted_on(self, take plan: Plan) -> Plan {
  for cell in @cells() {
    match @brush.paint {
      :raise(use) => plan.raise(cell, use, @brush.stories)
      :lower(use) => plan.lower(cell, use, @brush.stories)
      :lay(ground) => plan.lay(cell, ground)
    }
  }

  plan
}
