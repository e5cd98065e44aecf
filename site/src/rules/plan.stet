// What's on each cell, and the only ways to change it.
import json { Json }
import ./grid { Cell, Heights, Rectangle, Stories, cell_count, max_stories }
import ./site { Site }

// The uses are listed as they're stacked, from the street upward.
pub table Use | label: Str {
  shops       | "Shops"
  offices     | "Offices"
  homes       | "Homes"
}

pub table Ground | label: Str    | is_protected: Bool {
  open           | "Open ground" | false
  street         | "Street"      | false
  park           | "Park"        | true
  playground     | "Playground"  | true
  yard           | "Yard"        | true
}

pub Ground is Json

// The stories that have been painted on one cell.
pub data Stack is Json { shops: Stories = 0, offices: Stories = 0, homes: Stories = 0 }
  where shops + offices + homes <= max_stories

pub fn Stack.stories(self) -> Stories { @shops + @offices + @homes }

pub fn Stack.stories_of(self, use: Use) -> Stories {
  match use {
    :shops => @shops
    :offices => @offices
    :homes => @homes
  }
}

fn Stack.plus(self, use: Use, stories: Int) -> Stack {
  match use {
    :shops => Stack { ..self, shops: @shops + stories }
    :offices => Stack { ..self, offices: @offices + stories }
    :homes => Stack { ..self, homes: @homes + stories }
  }
}

// The designer paints `stacks` inside the site. Around it stand the neighbors' `existing` stories,
// which cast shadows but are nobody's floor area. Only set-up changes those, or the site's line.
pub type Plan {
  pub readonly site: Site,
  pub readonly ground: List<Ground>,
  pub readonly stacks: List<Stack>,
  pub readonly existing: List<Stories>,
}
  claim @ground.size == cell_count and @stacks.size == cell_count and @existing.size == cell_count
  // None of the designer's stories is on a park, a playground, a yard, a street or a neighbor's
  // land.
  claim every cell in 0..cell_count {
    @stacks[cell].stories() == 0 or (@site.has(cell) and @ground[cell] == :open)
  }
  claim every cell in 0..cell_count {
    @existing[cell] == 0 or (not @site.has(cell) and @ground[cell] == :open)
  }

pub Plan is Json {
  version = 2
  fn upgrade(take old: PlanV1) -> Plan {
    Plan { site: Site(old.site), ground: old.ground, stacks: old.stacks, existing: old.existing }
  }
}

// A plan as it was saved while a site had to be a rectangle.
type PlanV1 { site: Rectangle, ground: List<Ground>, stacks: List<Stack>, existing: List<Stories> }
  claim @ground.size == cell_count and @stacks.size == cell_count and @existing.size == cell_count
  claim every cell in 0..cell_count {
    @stacks[cell].stories() == 0 or (@site.has(cell) and @ground[cell] == :open)
  }
  claim every cell in 0..cell_count {
    @existing[cell] == 0 or (not @site.has(cell) and @ground[cell] == :open)
  }

pub PlanV1 is Json

pub fn Plan.new(site: Rectangle) -> Plan {
  Plan {
    site: Site(site),
    ground: List.filled(cell_count, Ground.open),
    stacks: List.filled(cell_count, Stack {}),
    existing: List.filled(cell_count, Stories(0)),
  }
}

pub fn Plan.can_build_on(self, cell: Cell) -> Bool { @site.has(cell) and @ground[cell] == :open }

pub fn Plan.is_neighbors_lot(self, cell: Cell) -> Bool {
  not @site.has(cell) and @ground[cell] == :open
}

pub fn Plan.height(self, cell: Cell) -> Stories {
  claim result == @stacks[cell].stories() + @existing[cell]

  max(@stacks[cell].stories(), @existing[cell])
}

pub fn Plan.heights(self) -> Heights {
  claim every cell in 0..cell_count { result[cell] == @height(cell) }

  List.filled_by(cell_count, cell => @height(cell))
}

// Adds as many of the stories as fit under the height limit, if the cell can be built on.
pub fn Plan.raise(edit self, cell: Cell, use: Use, stories: Stories) {
  spec before = old @stacks[cell]
  spec added = if old @can_build_on(cell) {
    min(stories, max_stories - before.stories())
  } else {
    0
  }

  claim every other: Use {
    @stacks[cell].stories_of(other)
      == before.stories_of(other) + if other == use { added } else { 0 }
  }

  claim differs_only_in_stack(self, old self, cell)

  if not @can_build_on(cell) { return }
  @stacks[cell] = @stacks[cell].plus(use, min(stories, max_stories - @stacks[cell].stories()))
}

// Takes away stories of one use, and leaves the others standing.
pub fn Plan.lower(edit self, cell: Cell, use: Use, stories: Stories) {
  spec before = old @stacks[cell]
  claim every other: Use {
    @stacks[cell].stories_of(other)
      == max(0, before.stories_of(other) - if other == use { stories } else { 0 })
  }

  claim differs_only_in_stack(self, old self, cell)

  @stacks[cell] = @stacks[cell].plus(use, -min(stories, @stacks[cell].stories_of(use)))
}

spec fn differs_only_in_stack(a: Plan, b: Plan, cell: Cell) -> Bool {
  a.site == b.site
    and a.ground == b.ground
    and a.existing == b.existing
    and a.stacks == b.stacks.with_item_at(cell, a.stacks[cell])
}

// Replaces whatever is on a cell of the site with bare ground of this kind.
pub fn Plan.lay(edit self, cell: Cell, ground: Ground) {
  claim @site == old @site and @existing == old @existing
  claim every other: Cell {
    if other == cell and @site.has(cell) {
      @ground[other] == ground and @stacks[other].stories() == 0
    } else {
      @ground[other] == (old @ground)[other] and @stacks[other] == (old @stacks)[other]
    }
  }

  if not @site.has(cell) { return }
  @stacks[cell] = Stack {}
  @ground[cell] = ground
}

// Puts the cell on one side of the line. Stories that leave become a neighbor's, and those that
// come in become homes.
pub fn Plan.move_line(edit self, cell: Cell, is_inside: Bool) {
  claim @ground == old @ground
  claim every other: Cell {
    if other == cell and (old @site).has(cell) != is_inside {
      @site.has(other) == is_inside
        and @height(other) == old @height(other)
        and @stacks[other].stories() == @stacks[other].homes
    } else {
      @site.has(other) == (old @site).has(other)
        and @stacks[other] == (old @stacks)[other]
        and @existing[other] == (old @existing)[other]
    }
  }

  if @site.has(cell) == is_inside { return }
  stories = @height(cell)
  @site.is_inside[cell] = is_inside
  @stacks[cell] = Stack { homes: if is_inside { stories } else { 0 } }
  @existing[cell] = if is_inside { 0 } else { stories }
}

// Sets out a cell of the neighborhood around the site.
pub fn Plan.surround(edit self, cell: Cell, ground: Ground, stories: Stories) {
  require not @site.has(cell) and (stories == 0 or ground == :open)

  @existing[cell] = stories
  @ground[cell] = ground
}

// Adds stories to a neighbor's open ground, or takes them away if `more` is negative.
pub fn Plan.change_neighbor(edit self, cell: Cell, more: Int) {
  claim @site == old @site and @ground == old @ground and @stacks == old @stacks
  claim every other: Cell {
    @existing[other]
      == if other == cell and @is_neighbors_lot(cell) {
        max(0, min(30, (old @existing)[cell] + more))
      } else {
        (old @existing)[other]
      }
  }

  if @is_neighbors_lot(cell) {
    @existing[cell] = (@existing[cell] + more).clamp(0, max_stories)
  }
}

// The plan as it would be after `raise`.
pub fn Plan.raised(self, cell: Cell, use: Use, stories: Stories) -> Plan {
  var after = self
  after.raise(cell, use, stories)
  after
}
