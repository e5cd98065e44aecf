// How many more stories a whole building could take, with the same number on each of its cells.
import ./grid { Cell, Heights, Stories, cell_area, max_stories }
import ./landmarks { buildings_of, named_places_of }
import ./places { Place, places_of }
import ./plan { Plan, Use }
import ./shade { Ray, total_sun }
import ./study { Study }

// Each of the cells could take `stories` more, which would add `area` square meters of floor.
pub data BuildingRoom { cells: List<Cell>, stories: Stories, area: Int }

// There's none for bare ground, a neighbor's building or a building of one cell.
pub fn building_room_at(study: Study, cell: Cell) -> BuildingRoom? {
  building = try buildings_of(study).first_where(it => it.cells.has(cell))
  if building.is_neighbor or building.cells.size == 1 { return none }

  places = places_of(study.plan.ground, study.minimums)
  limit = max_stories - building.stories
  stories = most_stories(study.plan.heights(), building.cells, limit, places, study.rays())
  BuildingRoom { cells: building.cells, stories, area: stories * building.cells.size * cell_area }
}

// The names of the places that set the headroom. There are none if the height limit does.
pub fn places_limiting_building(study: Study, room: BuildingRoom) -> List<Text> {
  (heights, rays) = (study.plan.heights(), study.rays())
  if room.cells.any(cell => heights[cell] + room.stories >= max_stories) { return [] }

  higher = lifted(heights, room.cells, room.stories + 1)
  named_places_of(study).filter(it => is_harmed(it.place, heights, higher, rays)).map(it => it.name)
}

// What "Fill the building with" does. It builds nothing unless what was shown is still true.
pub fn fill_building(edit study: Study, cell: Cell, shown: BuildingRoom, use: Use) {
  if building_room_at(study, cell) != shown { return }
  study.replan(all_raised(study.plan, shown.cells, use, shown.stories))
}

fn all_raised(take plan: Plan, cells: [Cell], use: Use, stories: Stories) -> Plan {
  for cell in cells { plan.raise(cell, use, stories) }
  plan
}

// Height never adds sun, so the answer can be found by halving.
fn most_stories(
  heights: Heights,
  cells: [Cell],
  limit: Stories,
  places: [Place],
  rays: [Ray],
) -> Stories {
  var enough = 0, too_many = limit + 1
  while enough + 1 < too_many {
    stories = (enough + too_many) / 2
    higher = lifted(heights, cells, stories)
    if places.any(place => is_harmed(place, heights, higher, rays)) {
      too_many = stories
    } else {
      enough = stories
    }
  }

  enough
}

fn lifted(heights: Heights, cells: [Cell], stories: Stories) -> Heights {
  var higher = heights
  for cell in cells { higher[cell] = heights[cell] + stories }
  higher
}

// A place is harmed if it's left short, and with less sun than it had.
fn is_harmed(place: Place, before: Heights, after: Heights, rays: [Ray]) -> Bool {
  left = total_sun(after, place.cells, rays)
  left < place.rays_needed() and left != total_sun(before, place.cells, rays)
}
