// What a stroke of the brush does to a plan.
import ./grid {
  Cell, Rectangle, cell_at, cells_where, column_of, columns, max_stories, row_of, rows,
}
import ./plan { Ground, Plan, Use }
import ./shade { Ray, height_never_adds_sun, sun_on }

pub type Paint =
  | raise(Use)
  | lower(Use)
  | lay(Ground)
  // These are for setting up the site.
  | add_to_site
  | take_from_site
  | raise_neighbors
  | lower_neighbors
  | lay_outside(Ground)

pub fn Paint.reversed(self) -> Paint {
  match self {
    :raise(use) => :lower(use)
    :lower(use) => :raise(use)
    :add_to_site => :take_from_site
    :take_from_site => :add_to_site
    :raise_neighbors => :lower_neighbors
    :lower_neighbors => :raise_neighbors
    :lay(_) | :lay_outside(_) => self
  }
}

// The site's own paints work inside the line, and are the only ones outside set-up.
pub fn Paint.is_sites_own(self) -> Bool { self is :raise(_) | :lower(_) | :lay(_) }

pub fn Paint.moves_line(self) -> Bool { self is :add_to_site | :take_from_site }

// Whether the cell is on the side of the line that this paint works on.
pub fn Paint.is_for(self, plan: Plan, cell: Cell) -> Bool {
  plan.site.has(cell) == (@is_sites_own() or self is :take_from_site)
}

pub table Tip | label: Str {
  cell        | "Cell"
  wide        | "Wide"
  box         | "Box"
}

pub type Strength = Int where 1 <= it <= max_stories
pub data Brush { paint: Paint, tip: Tip = :cell, stories: Strength = 1 }

// A column and a row, which may be off the grid.
pub data Position { column: Int, row: Int }

pub fn position_of(cell: Cell) -> Position {
  Position { column: column_of(cell), row: row_of(cell) }
}

pub fn Position.nearest_cell(self) -> Cell {
  claim column_of(result) == @column.clamp(0, 31) and row_of(result) == @row.clamp(0, 23)

  @row.clamp(0, rows - 1) * columns + @column.clamp(0, columns - 1)
}

// A stroke paints each cell once, however often it passes over it.
pub type Stroke {
  pub readonly brush: Brush,
  pub readonly start: Cell,
  pub readonly end: Position,
  pub readonly has_moved: Bool = false,
  swept: Set<Cell>,
}

// A wide tip is three cells by three, and the others are one.
spec fn is_under(cell: Cell, tip: Tip, middle: Position) -> Bool {
  is_around(cell, tip, middle, middle)
}

// Whether the tip could reach the cell from somewhere in the rectangle that has these corners.
spec fn is_around(cell: Cell, tip: Tip, a: Position, b: Position) -> Bool {
  reach = if tip == :wide { 1 } else { 0 }
  min(a.column, b.column) - reach <= column_of(cell) <= max(a.column, b.column) + reach
    and min(a.row, b.row) - reach <= row_of(cell) <= max(a.row, b.row) + reach
}

pub fn Stroke.new(brush: Brush, start: Cell) -> Stroke {
  // A click paints what's under the tip, and no more.
  claim result.brush == brush and result.start == start and result.end == position_of(start)
  claim every cell: Cell {
    result.covers(cell) == is_under(cell, brush.tip, position_of(start))
  }

  var stroke = Stroke { brush, start, end: position_of(start), swept: Set() }
  stroke.dab(column_of(start), row_of(start))
  stroke
}

// Sweeps the whole line from the last position, since a fast pointer skips cells.
pub fn Stroke.move_to(edit self, end: Position) {
  claim @brush == old @brush and @start == old @start and @end == end

  // It keeps what it has swept, and adds nothing beyond the two ends of the move.
  claim every cell: Cell {
    if (old @swept).has(cell) {
      @swept.has(cell)
    } else {
      not @swept.has(cell) or is_around(cell, @brush.tip, old @end, end)
    }
  }

  // It goes all the way.
  claim every cell: Cell {
    if end != old @end and is_under(cell, @brush.tip, end) { @swept.has(cell) }
  }

  (east, south) = (end.column - @end.column, end.row - @end.row)
  steps = max(east.abs(), south.abs())
  for step in 1..=steps {
    @dab(@end.column + part_of(east, step, steps), @end.row + part_of(south, step, steps))
  }

  if steps > 0 { @has_moved = true }
  @end = end
}

// How much of the distance has been gone after so many of the steps, to the nearest cell.
fn part_of(distance: Int, step: Int, steps: Int) -> Int {
  proved require 0 < step <= steps
  claim min(0, distance) <= result <= max(0, distance)
  claim step < steps or result == distance

  (2 * distance * step + steps).floor_div(2 * steps)
}

fn Stroke.dab(edit self, column: Int, row: Int) {
  claim identical(self, Stroke { ..old self, swept: @swept })
  claim every cell: Cell {
    @swept.has(cell)
      == ((old @swept).has(cell) or is_under(cell, @brush.tip, Position { column, row }))
  }

  reach = if @brush.tip == :wide { 1 } else { 0 }
  for south in -reach..=reach {
    for east in -reach..=reach {
      if cell_at(column + east, row + south) is some(cell) { @swept.add(cell) }
    }
  }
}

// A box covers what's between its corners, and any other tip what it has passed over.
pub spec fn Stroke.covers(self, cell: Cell) -> Bool {
  if @brush.tip == :box {
    (Rectangle { from: @start, to: @end.nearest_cell() }).has(cell)
  } else {
    @swept.has(cell)
  }
}

pub fn Stroke.cells(self) -> List<Cell> {
  claim every cell: Cell { result.count_of(cell) == Int(@covers(cell)) }

  if @brush.tip == :box {
    return (Rectangle { from: @start, to: @end.nearest_cell() }).cells()
  }

  cells_where(cell => @swept.has(cell))
}

// The cell is on the same side of the line, and has the same ground and the same stories.
pub spec fn is_untouched(cell: Cell, before: Plan, after: Plan) -> Bool {
  after.site.has(cell) == before.site.has(cell)
    and after.ground[cell] == before.ground[cell]
    and after.stacks[cell] == before.stacks[cell]
    and after.existing[cell] == before.existing[cell]
}

// What one coat of the brush does to a cell that its paint is for.
spec fn has_one_coat(cell: Cell, brush: Brush, before: Plan, after: Plan) -> Bool {
  (was, now) = (before.stacks[cell], after.stacks[cell])
  (old_height, height) = (before.height(cell), after.height(cell))
  room = if before.ground[cell] == :open { max_stories - old_height } else { 0 }
  ground = if brush.paint is :lay(laid) | :lay_outside(laid) { laid } else { before.ground[cell] }
  after.ground[cell] == ground
    and (after.site.has(cell) != before.site.has(cell)) == brush.paint.moves_line()
    and match brush.paint {
      :raise(use) => every it: Use {
        now.stories_of(it)
          == was.stories_of(it) + if it == use { min(brush.stories, room) } else { 0 }
      }
      :lower(use) => every it: Use {
        now.stories_of(it) == max(0, was.stories_of(it) - if it == use { brush.stories } else { 0 })
      }
      :lay(_) | :lay_outside(_) => height == 0
      :add_to_site => height == old_height and now.homes == height
      :take_from_site => height == old_height and after.existing[cell] == height
      :raise_neighbors => height == old_height + min(brush.stories, room)
      :lower_neighbors => height == max(0, old_height - brush.stories)
    }
}

pub fn Stroke.painted_on(self, take plan: Plan) -> Plan {
  // The stroke's own cells on its side of the line each get one coat, and nothing else changes.
  claim every cell: Cell {
    if @covers(cell) and @brush.paint.is_for(old plan, cell) {
      has_one_coat(cell, @brush, old plan, result)
    } else {
      is_untouched(cell, old plan, result)
    }
  }

  cells = @cells()
  for done, cell in cells {
    invariant every other: Cell {
      if cells[..done].has(other) and @brush.paint.is_for(old plan, other) {
        has_one_coat(other, @brush, old plan, plan)
      } else {
        is_untouched(other, old plan, plan)
      }
    }

    match @brush.paint {
      :raise(use) => plan.raise(cell, use, @brush.stories)
      :lower(use) => plan.lower(cell, use, @brush.stories)
      :lay(ground) => plan.lay(cell, ground)
      :add_to_site => plan.move_line(cell, true)
      :take_from_site => plan.move_line(cell, false)
      :raise_neighbors => plan.change_neighbor(cell, @brush.stories)
      :lower_neighbors => plan.change_neighbor(cell, -@brush.stories)
      :lay_outside(ground) => if not plan.site.has(cell) { plan.surround(cell, ground, 0) }
    }
  }

  plan
}

// No stroke that raises stories, a neighbor's too, gives any cell more sun. No other stroke takes
// sun from one, and one that moves the line leaves it as it was.
pub proof fn only_raising_costs_sun(stroke: Stroke, plan: Plan, cell: Cell, rays: [Ray]) {
  spec before = plan.heights()
  spec after = stroke.painted_on(plan).heights()
  spec raises = stroke.brush.paint is :raise(_) | :raise_neighbors
  claim if raises {
    sun_on(after, cell, rays) <= sun_on(before, cell, rays)
  } else {
    sun_on(after, cell, rays) >= sun_on(before, cell, rays)
  }

  claim if stroke.brush.paint is :add_to_site | :take_from_site {
    sun_on(after, cell, rays) == sun_on(before, cell, rays)
  }

  if raises or stroke.brush.paint.moves_line() { height_never_adds_sun(before, after, cell, rays) }
  if not raises { height_never_adds_sun(after, before, cell, rays) }
}
