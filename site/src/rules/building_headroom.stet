// How many more stories a whole building could take, with the same number on each of its cells.
import ./areas { floor_area }
import ./findings { spares_every_place }
import ./grid { Cell, Stories, cell_area, max_stories }
import ./headroom { is_spared }
import ./landmarks { Building, NamedPlace, buildings_of, named_places_of }
import ./lift { Lift, lift_decides }
import ./plan { Plan, Use }
import ./shade { Ray }
import ./study { Study }

// Each of the cells could take `stories` more. `limits` names the places that set that number, and
// is empty if the height limit does.
pub data BuildingHeadroom { cells: List<Cell>, stories: Stories, limits: List<Text> }

// The square meters of floor that a fill would add.
pub fn BuildingHeadroom.area(self) -> Int { @stories * @cells.size * cell_area }

// There's none for bare ground, a neighbor's building or a building of one cell.
pub fn building_headroom_at(study: Study, cell: Cell) -> BuildingHeadroom? {
  claim (result is not none) == any it in buildings_of(study) {
    it.cells.has(cell) and not it.is_neighbor and it.cells.size > 1
  }

  claim if result is some(headroom) {
    headroom.cells.has(cell)
      and (any it in buildings_of(study) { it.cells == headroom.cells })
      and fit(study.plan, headroom.cells, headroom.stories)
  }

  building = try building_at(study, cell)
  if building.is_neighbor or building.cells.size == 1 { return none }

  lift = Lift(study.plan.heights(), building.cells)
  (stories, limits) =
    lowest_of(lift, max_stories - building.stories, named_places_of(study), study.rays())
  BuildingHeadroom { cells: building.cells, stories, limits }
}

fn building_at(study: Study, cell: Cell) -> Building? {
  claim every it in buildings_of(study) { it.cells.has(cell) == (result == it) }
  claim if result is some(it) { buildings_of(study).has(it) }

  buildings = buildings_of(study)
  proof just_one_has(buildings, cell)
  buildings.first_where(it => it.cells.has(cell))
}

proof fn just_one_has(buildings: [Building], cell: Cell) {
  require buildings.sum(it => it.cells.count_of(cell)) <= 1
  claim every a in buildings {
    every b in buildings { a == b or not (a.cells.has(cell) and b.cells.has(cell)) }
  }

  if buildings.size > 0 { just_one_has(buildings[..buildings.size - 1], cell) }
}

// The most stories, up to the limit, that all of the places allow, and the names of those that
// allow no more.
fn lowest_of(
  lift: Lift,
  limit: Stories,
  places: [NamedPlace],
  rays: [Ray],
) -> (Stories, List<Text>) {
  claim result.0 <= limit and every it in places {
    every stories in 0..=result.0 { lift.spares(stories, it.place, rays) }
  }

  claim result.1.is_empty() == (result.0 == limit)
  claim result.0 == limit
    or result.1
      == places.filter(it => not lift.spares(result.0 + 1, it.place, rays)).map(it => it.name)

  var lowest = limit, names = List<Text>()
  for done, named in places {
    invariant lowest <= limit and names.is_empty() == (lowest == limit)
    invariant every it in places[..done] {
      every stories in 0..=lowest { lift.spares(stories, it.place, rays) }
    }

    invariant lowest == limit
      or names == places[..done]
        .filter(it => not lift.spares(lowest + 1, it.place, rays))
        .map(it => it.name)

    allowed = lift.most_for(named.place, rays)
    if allowed < lowest {
      lowest = allowed
      names.clear()
    }

    if allowed == lowest and lowest < limit { names.push(named.name) }
  }

  (lowest, names)
}

// The cells are the designer's own, are listed once, and are that far below the height limit.
spec fn fit(plan: Plan, cells: [Cell], stories: Int) -> Bool {
  every cell in cells {
    cells.count_of(cell) == 1
      and plan.stacks[cell].stories() > 0
      and plan.height(cell) + stories <= 30
  }
}

pub spec fn is_raised(
  before: Plan,
  after: Plan,
  cells: [Cell],
  use: Use,
  stories: Stories,
) -> Bool {
  after.site == before.site
    and after.ground == before.ground
    and after.existing == before.existing
    and every cell: Cell {
      every it: Use {
        after.stacks[cell].stories_of(it)
          == before.stacks[cell].stories_of(it)
            + if it == use and cells.has(cell) { stories } else { 0 }
      }
    }
}

pub fn all_raised(take plan: Plan, cells: [Cell], use: Use, stories: Stories) -> Plan {
  proved require fit(plan, cells, stories)
  claim is_raised(old plan, result, cells, use, stories)
  claim floor_area(result) == floor_area(old plan) + 36 * stories * cells.size

  for done, cell in cells {
    invariant is_raised(old plan, plan, cells[..done], use, stories)
    invariant floor_area(plan) == floor_area(old plan) + 36 * stories * done

    plan.raise(cell, use, stories)
  }

  plan
}

// Adding up to the stories shown to all of a building's cells never drops a protected place below
// its minimum.
pub proof fn building_headroom_is_safe(
  study: Study,
  cell: Cell,
  headroom: BuildingHeadroom,
  use: Use,
  stories: Stories,
) {
  require building_headroom_at(study, cell) == headroom and stories <= headroom.stories
  claim spares_every_place(study, all_raised(study.plan, headroom.cells, use, stories))

  after = all_raised(study.plan, headroom.cells, use, stories)
  lift = Lift(study.plan.heights(), headroom.cells)
  prove every it in named_places_of(study) {
    is_spared(it.place, study.plan, after, study.rays())
  } by {
    lift_decides(lift, study.plan, after, stories, it.place, study.rays())
  }
}

spec fn names_harmed(study: Study, places: [NamedPlace], after: Plan, rays: [Ray]) -> List<Text> {
  places.filter(it => not is_spared(it.place, study.plan, after, rays)).map(it => it.name)
}

// One story more than is shown passes the height limit, or else harms each place that's named, and
// no other. There's at least one of those.
pub proof fn building_headroom_is_the_most(
  study: Study,
  cell: Cell,
  headroom: BuildingHeadroom,
  use: Use,
) {
  require building_headroom_at(study, cell) == headroom
  claim headroom.limits.is_empty()
    == any it in headroom.cells { study.plan.height(it) + headroom.stories == 30 }
  claim headroom.limits.is_empty()
    or headroom.limits == names_harmed(
      study,
      named_places_of(study),
      all_raised(study.plan, headroom.cells, use, headroom.stories + 1),
      study.rays(),
    )

  if not headroom.limits.is_empty() {
    after = all_raised(study.plan, headroom.cells, use, headroom.stories + 1)
    lift = Lift(study.plan.heights(), headroom.cells)
    prove every it in named_places_of(study) {
      is_spared(it.place, study.plan, after, study.rays())
        == lift.spares(headroom.stories + 1, it.place, study.rays())
    } by {
      lift_decides(lift, study.plan, after, headroom.stories + 1, it.place, study.rays())
    }
  }
}

// It's the same whichever of the building's cells was picked.
pub proof fn any_cell_will_do(study: Study, cell: Cell, headroom: BuildingHeadroom, other: Cell) {
  require building_headroom_at(study, cell) == headroom and headroom.cells.has(other)
  claim building_headroom_at(study, other) == headroom
}
