// What a stroke of the brush does to a plan.
import ./grid {
  Cell, Rectangle, cell_at, cells_where, column_of, columns, max_stories, row_of, rows,
}
import ./plan { Ground, Plan, Use }
import ./shade { Ray, height_never_adds_sun, sun_on }

pub type Paint = raise(Use) | lower(Use) | lay(Ground)

pub fn Paint.reversed(self) -> Paint {
  match self {
    :raise(use) => :lower(use)
    :lower(use) => :raise(use)
    :lay(_) => self
  }
}

pub table Tip | label: Str {
  cell        | "Cell"
  wide        | "Wide"
  box         | "Box"
}

pub type Strength = Int where 1 <= it <= max_stories
pub data Brush { paint: Paint, tip: Tip = :cell, stories: Strength = 1 }

// A column and a row, which may be off the grid.
pub data Position { column: Int, row: Int }

pub fn position_of(cell: Cell) -> Position {
  Position { column: column_of(cell), row: row_of(cell) }
}

pub fn Position.nearest_cell(self) -> Cell {
  claim column_of(result) == @column.clamp(0, 31) and row_of(result) == @row.clamp(0, 23)

  @row.clamp(0, rows - 1) * columns + @column.clamp(0, columns - 1)
}

// A stroke paints each cell once, however often it passes over it.
pub type Stroke {
  pub readonly brush: Brush,
  pub readonly start: Cell,
  pub readonly end: Position,
  pub readonly has_moved: Bool = false,
  swept: Set<Cell>,
}

// A wide tip is three cells by three, and the others are one.
spec fn is_under(cell: Cell, tip: Tip, middle: Position) -> Bool {
  is_around(cell, tip, middle, middle)
}

// Whether the tip could reach the cell from somewhere in the rectangle that has these corners.
spec fn is_around(cell: Cell, tip: Tip, a: Position, b: Position) -> Bool {
  reach = if tip == :wide { 1 } else { 0 }
  min(a.column, b.column) - reach <= column_of(cell) <= max(a.column, b.column) + reach
    and min(a.row, b.row) - reach <= row_of(cell) <= max(a.row, b.row) + reach
}

pub fn Stroke.new(brush: Brush, start: Cell) -> Stroke {
  // A click paints what's under the tip, and no more.
  claim result.brush == brush and result.start == start and result.end == position_of(start)
  claim every cell: Cell {
    result.covers(cell) == is_under(cell, brush.tip, position_of(start))
  }

  var stroke = Stroke { brush, start, end: position_of(start), swept: Set() }
  stroke.dab(column_of(start), row_of(start))
  stroke
}

// Sweeps the whole line from the last position, since a fast pointer skips cells.
pub fn Stroke.move_to(edit self, end: Position) {
  claim @brush == old @brush and @start == old @start and @end == end

  // It keeps what it has swept, and adds nothing beyond the two ends of the move.
  claim every cell: Cell {
    if (old @swept).has(cell) {
      @swept.has(cell)
    } else {
      not @swept.has(cell) or is_around(cell, @brush.tip, old @end, end)
    }
  }

  // It goes all the way.
  claim every cell: Cell {
    if end != old @end and is_under(cell, @brush.tip, end) { @swept.has(cell) }
  }

  (east, south) = (end.column - @end.column, end.row - @end.row)
  steps = max(east.abs(), south.abs())
  for step in 1..=steps {
    @dab(@end.column + part_of(east, step, steps), @end.row + part_of(south, step, steps))
  }

  if steps > 0 { @has_moved = true }
  @end = end
}

// How much of the distance has been gone after so many of the steps, to the nearest cell.
fn part_of(distance: Int, step: Int, steps: Int) -> Int {
  proved require 0 < step <= steps
  claim min(0, distance) <= result <= max(0, distance)
  claim step < steps or result == distance

  (2 * distance * step + steps).floor_div(2 * steps)
}

fn Stroke.dab(edit self, column: Int, row: Int) {
  claim identical(self, Stroke { ..old self, swept: @swept })
  claim every cell: Cell {
    @swept.has(cell)
      == ((old @swept).has(cell) or is_under(cell, @brush.tip, Position { column, row }))
  }

  reach = if @brush.tip == :wide { 1 } else { 0 }
  for south in -reach..=reach {
    for east in -reach..=reach {
      if cell_at(column + east, row + south) is some(cell) { @swept.add(cell) }
    }
  }
}

// A box covers what's between its corners, and any other tip what it has passed over.
pub spec fn Stroke.covers(self, cell: Cell) -> Bool {
  if @brush.tip == :box {
    (Rectangle { from: @start, to: @end.nearest_cell() }).has(cell)
  } else {
    @swept.has(cell)
  }
}

pub fn Stroke.cells(self) -> List<Cell> {
  claim every cell: Cell { result.count_of(cell) == Int(@covers(cell)) }

  if @brush.tip == :box {
    return (Rectangle { from: @start, to: @end.nearest_cell() }).cells()
  }

  cells_where(cell => @swept.has(cell))
}

spec fn is_untouched(cell: Cell, before: Plan, after: Plan) -> Bool {
  after.ground[cell] == before.ground[cell] and after.stacks[cell] == before.stacks[cell]
}

// What one coat of the brush does to a cell of the site.
spec fn has_one_coat(cell: Cell, brush: Brush, before: Plan, after: Plan) -> Bool {
  (was, now) = (before.stacks[cell], after.stacks[cell])
  room = if before.ground[cell] == :open { max_stories - was.stories() } else { 0 }
  match brush.paint {
    :raise(use) => after.ground[cell] == before.ground[cell] and every it: Use {
      now.stories_of(it)
        == was.stories_of(it) + if it == use { min(brush.stories, room) } else { 0 }
    }
    :lower(use) => after.ground[cell] == before.ground[cell] and every it: Use {
      now.stories_of(it) == max(0, was.stories_of(it) - if it == use { brush.stories } else { 0 })
    }
    :lay(ground) => after.ground[cell] == ground and now.stories() == 0
  }
}

pub fn Stroke.painted_on(self, take plan: Plan) -> Plan {
  // The stroke's own cells on the site each get one coat, and nothing else changes.
  claim result.site == (old plan).site and result.existing == (old plan).existing
  claim every cell: Cell {
    if @covers(cell) and result.site.has(cell) {
      has_one_coat(cell, @brush, old plan, result)
    } else {
      is_untouched(cell, old plan, result)
    }
  }

  cells = @cells()
  for done, cell in cells {
    invariant every other: Cell {
      if cells[..done].has(other) and plan.site.has(other) {
        has_one_coat(other, @brush, old plan, plan)
      } else {
        is_untouched(other, old plan, plan)
      }
    }

    match @brush.paint {
      :raise(use) => plan.raise(cell, use, @brush.stories)
      :lower(use) => plan.lower(cell, use, @brush.stories)
      :lay(ground) => plan.lay(cell, ground)
    }
  }

  plan
}

// No stroke that raises stories gives any cell more sun, and no other stroke takes sun from one.
pub proof fn only_raising_costs_sun(stroke: Stroke, plan: Plan, cell: Cell, rays: [Ray]) {
  spec before = plan.heights()
  spec after = stroke.painted_on(plan).heights()
  claim if stroke.brush.paint is :raise(_) {
    sun_on(after, cell, rays) <= sun_on(before, cell, rays)
  } else {
    sun_on(after, cell, rays) >= sun_on(before, cell, rays)
  }

  if stroke.brush.paint is :raise(_) {
    height_never_adds_sun(before, after, cell, rays)
  } else {
    height_never_adds_sun(after, before, cell, rays)
  }
}
