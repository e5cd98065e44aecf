// A study is the document that's edited and saved: a plan, where and when it's lit, and its brief.
import json { Json }
import unicode
import ./brush { Stroke, is_untouched }
import ./grid { Cell, cell_count }
import ./places { Minimums }
import ./plan { Ground, Plan }
import ./shade { Ray }
import ./sun { Bearing, Day, Latitude, rays_of }

// `names` has a name for each cell that has one, so a name survives when a part is torn down.
// `target` is the floor area that's asked for, or 0 if there's none.
pub data Study {
  title: Text,
  plan: Plan,
  latitude: Latitude,
  bearing: Bearing = 0,
  day: Day = 79,
  minimums: Minimums = Minimums {},
  target: BriefArea = 0,
  least_areas: LeastAreas = LeastAreas {},
  names: Map<Cell, Text> = Map(),
}

pub Study is Json { is_saved = true }

pub fn Study.rays(self) -> List<Ray> { rays_of(@latitude, @day, @bearing) }

pub const most_area = 1_000_000

// The square meters that a brief asks for, of floor or of a kind of place.
pub type BriefArea = Int where 0 <= it <= most_area

// The square meters of each kind of place that the site has to have, or 0 if none are asked for.
pub data LeastAreas is Json { park: BriefArea = 0, playground: BriefArea = 0, yard: BriefArea = 0 }

pub fn LeastAreas.get(self, ground: Ground) -> BriefArea {
  match ground {
    :park => @park
    :playground => @playground
    :yard => @yard
    :open | :street => 0
  }
}

pub fn LeastAreas.set(edit self, ground: Ground, area: BriefArea) {
  claim every kind: Ground {
    @get(kind) == if kind == ground and kind.is_protected { area } else { old @get(kind) }
  }

  match ground {
    :park => @park = area
    :playground => @playground = area
    :yard => @yard = area
    :open | :street => {}
  }
}

pub fn Study.paint(edit self, stroke: Stroke) {
  claim identical(self, Study { ..old self, plan: stroke.painted_on(old @plan), names: @names })
  claim names_follow(old self, self)

  // A stroke takes no name from a cell that it doesn't cover.
  claim every cell: Cell {
    stroke.covers(cell) or @names.get(cell) == (old @names).get(cell)
  }

  // Moving the line changes no cell's ground, height or name.
  claim if stroke.brush.paint is :add_to_site | :take_from_site {
    every cell: Cell {
      @plan.ground[cell] == (old @plan).ground[cell]
        and @plan.height(cell) == (old @plan).height(cell)
        and @names.get(cell) == (old @names).get(cell)
    }
  }

  // The site's own paints leave the line and all that's beyond it.
  claim if stroke.brush.paint is :raise(_) | :lower(_) | :lay(_) {
    keeps_line_and_side(old self, self, false)
  }

  // The surroundings' paints leave the line and all that's inside it.
  claim if stroke.brush.paint is :raise_neighbors | :lower_neighbors | :lay_outside(_) {
    keeps_line_and_side(old self, self, true)
  }

  @replan(stroke.painted_on(@plan))
}

// The line is where it was, and on this side of it nothing has changed, not even a name.
pub spec fn keeps_line_and_side(before: Study, after: Study, is_inside: Bool) -> Bool {
  every cell: Cell {
    after.plan.site.has(cell) == before.plan.site.has(cell)
      and if before.plan.site.has(cell) == is_inside {
        is_untouched(cell, before.plan, after.plan)
          and after.names.get(cell) == before.names.get(cell)
      }
  }
}

// The cell is a building in both plans, or bare ground of the same kind in both.
spec fn is_alike(cell: Cell, before: Plan, after: Plan) -> Bool {
  if before.height(cell) > 0 {
    after.height(cell) > 0
  } else {
    after.height(cell) == 0 and after.ground[cell] == before.ground[cell]
  }
}

// A cell keeps its name just when it's still the same kind of thing.
pub spec fn names_follow(before: Study, after: Study) -> Bool {
  every cell: Cell {
    after.names.get(cell)
      == if is_alike(cell, before.plan, after.plan) { before.names.get(cell) } else { none }
  }
}

// Takes a changed plan. A cell that has become something else loses its name.
pub fn Study.replan(edit self, take plan: Plan) {
  claim identical(self, Study { ..old self, plan: old plan, names: @names })
  claim names_follow(old self, self)

  // A newly built cell has no name, and one that's still standing keeps its own.
  claim every cell: Cell {
    plan.height(cell) == 0
      or @names.get(cell) == if old @plan.height(cell) > 0 { (old @names).get(cell) } else { none }
  }

  for cell in 0..cell_count {
    invariant every other: Cell {
      @names.get(other)
        == if other >= cell or is_alike(other, @plan, plan) {
          (old @names).get(other)
        } else {
          none
        }
    }

    is_same = plan.ground[cell] == @plan.ground[cell]
      and (plan.height(cell) > 0) == (@plan.height(cell) > 0)
    if not is_same { _ = @names.swap_remove(cell) }
  }

  @plan = plan
}

// A study from a file may have a longer title, which it keeps until it's given another.
pub const most_title_chars = 40

pub fn is_too_long(title: Str) -> Bool { unicode.trim(title).char_count() > most_title_chars }

// A title that's blank or too long leaves the old one.
pub fn Study.retitle(edit self, title: Str) {
  claim identical(self, Study { ..old self, title: @title })
  claim if unicode.trim(title).is_empty() or unicode.trim(title).char_count() > 40 {
    @title == old @title
  } else {
    @title == unicode.trim(title)
  }

  if not unicode.trim(title).is_empty() and not is_too_long(title) { @title = unicode.trim(title) }
}

// A blank name takes the old one away.
pub fn Study.rename(edit self, cells: [Cell], name: Str) {
  // Floor area, sun and headroom are worked out from the other fields, which don't change.
  claim identical(self, Study { ..old self, names: @names })

  // These cells get the name, and no others.
  claim every cell: Cell {
    if not cells.has(cell) {
      @names.get(cell) == (old @names).get(cell)
    } else if name.is_blank() {
      not @names.has(cell)
    } else {
      @names.get(cell) == unicode.trim(name)
    }
  }

  for cell in cells {
    if name.is_blank() { _ = @names.swap_remove(cell) } else { @names[cell] = unicode.trim(name) }
  }
}
