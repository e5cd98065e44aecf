// What a stroke of the brush does to a plan.
import ./grid {
  Cell, Rectangle, cell_at, cells_where, column_of, columns, max_stories, row_of, rows,
}
import ./plan { Ground, Plan, Use }
import ./shade { Ray, height_never_adds_sun, sun_on }

pub type Paint = raise(Use) | lower(Use) | lay(Ground)

pub fn Paint.reversed(self) -> Paint {
  match self {
    :raise(use) => :lower(use)
    :lower(use) => :raise(use)
    :lay(_) => self
  }
}

pub table Tip | label: Str {
  cell        | "Cell"
  wide        | "Wide"
  box         | "Box"
}

pub type Strength = Int where 1 <= it <= max_stories
pub data Brush { paint: Paint, tip: Tip = :cell, stories: Strength = 1 }

// A column and a row, which may be off the grid.
pub data Position { column: Int, row: Int }

pub fn position_of(cell: Cell) -> Position {
  Position { column: column_of(cell), row: row_of(cell) }
}

pub fn Position.nearest_cell(self) -> Cell {
  @row.clamp(0, rows - 1) * columns + @column.clamp(0, columns - 1)
}

// A stroke paints each cell once, however often it passes over it.
pub type Stroke {
  pub readonly brush: Brush,
  pub readonly start: Cell,
  pub readonly end: Position,
  pub readonly has_moved: Bool = false,
  swept: Set<Cell>,
}

pub fn Stroke.new(brush: Brush, start: Cell) -> Stroke {
  var stroke = Stroke { brush, start, end: position_of(start), swept: Set() }
  stroke.dab(column_of(start), row_of(start))
  stroke
}

// Sweeps the whole line from the last position, since a fast pointer skips cells.
pub fn Stroke.move_to(edit self, end: Position) {
  (east, south) = (end.column - @end.column, end.row - @end.row)
  steps = max(east.abs(), south.abs())
  for step in 1..=steps {
    @dab(@end.column + rounded(east * step, steps), @end.row + rounded(south * step, steps))
  }

  if steps > 0 { @has_moved = true }
  @end = end
}

fn rounded(dividend: Int, divisor: Int) -> Int { (2 * dividend + divisor).floor_div(2 * divisor) }

fn Stroke.dab(edit self, column: Int, row: Int) {
  reach = if @brush.tip == :wide { 1 } else { 0 }
  for south in -reach..=reach {
    for east in -reach..=reach {
      if cell_at(column + east, row + south) is some(cell) { @swept.add(cell) }
    }
  }
}

// A box covers what's between its corners, and any other tip what it has passed over.
pub spec fn Stroke.covers(self, cell: Cell) -> Bool {
  if @brush.tip == :box {
    (Rectangle { from: @start, to: @end.nearest_cell() }).has(cell)
  } else {
    @swept.has(cell)
  }
}

pub fn Stroke.cells(self) -> List<Cell> {
  claim every cell: Cell { result.count_of(cell) == Int(@covers(cell)) }

  if @brush.tip == :box {
    return (Rectangle { from: @start, to: @end.nearest_cell() }).cells()
  }

  cells_where(cell => @swept.has(cell))
}

spec fn is_untouched(cell: Cell, before: Plan, after: Plan) -> Bool {
  after.ground[cell] == before.ground[cell] and after.stacks[cell] == before.stacks[cell]
}

// What one coat of the brush does to a cell of the site.
spec fn has_one_coat(cell: Cell, brush: Brush, before: Plan, after: Plan) -> Bool {
  (was, now) = (before.stacks[cell], after.stacks[cell])
  room = if before.ground[cell] == :open { max_stories - was.stories() } else { 0 }
  match brush.paint {
    :raise(use) => after.ground[cell] == before.ground[cell] and every it: Use {
      now.stories_of(it)
        == was.stories_of(it) + if it == use { min(brush.stories, room) } else { 0 }
    }
    :lower(use) => after.ground[cell] == before.ground[cell] and every it: Use {
      now.stories_of(it) == max(0, was.stories_of(it) - if it == use { brush.stories } else { 0 })
    }
    :lay(ground) => after.ground[cell] == ground and now.stories() == 0
  }
}

pub fn Stroke.painted_on(self, take plan: Plan) -> Plan {
  // The stroke's own cells on the site each get one coat, and nothing else changes.
  claim result.site == (old plan).site and result.existing == (old plan).existing
  claim every cell: Cell {
    if @covers(cell) and result.site.has(cell) {
      has_one_coat(cell, @brush, old plan, result)
    } else {
      is_untouched(cell, old plan, result)
    }
  }

  cells = @cells()
  for done, cell in cells {
    invariant plan.site == (old plan).site and plan.existing == (old plan).existing
    invariant every other: Cell {
      if cells[..done].has(other) and plan.site.has(other) {
        has_one_coat(other, @brush, old plan, plan)
      } else {
        is_untouched(other, old plan, plan)
      }
    }

    prove not cells[..done].has(cell)
    match @brush.paint {
      :raise(use) => plan.raise(cell, use, @brush.stories)
      :lower(use) => plan.lower(cell, use, @brush.stories)
      :lay(ground) => plan.lay(cell, ground)
    }
  }

  plan
}

// No stroke that raises stories gives any cell more sun, and no other stroke takes sun from one.
pub proof fn only_raising_costs_sun(stroke: Stroke, plan: Plan, cell: Cell, rays: [Ray]) {
  spec before = plan.heights()
  spec after = stroke.painted_on(plan).heights()
  claim if stroke.brush.paint is :raise(_) {
    sun_on(after, cell, rays) <= sun_on(before, cell, rays)
  } else {
    sun_on(after, cell, rays) >= sun_on(before, cell, rays)
  }

  if stroke.brush.paint is :raise(_) {
    height_never_adds_sun(before, after, cell, rays)
  } else {
    height_never_adds_sun(after, before, cell, rays)
  }
}
