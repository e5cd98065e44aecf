// How many more stories a whole building could take, with the same number on each of its cells.
import ./grid { Cell, Stories, cell_area, max_stories }
import ./landmarks { buildings_of, named_places_of }
import ./lift { Lift }
import ./plan { Plan, Use }
import ./study { Study }

// Each of the cells could take `stories` more. `limits` names the places that set that number, and
// is empty if the height limit does.
pub data BuildingRoom { cells: List<Cell>, stories: Stories, limits: List<Text> }

// The square meters of floor that a fill would add.
pub fn BuildingRoom.area(self) -> Int { @stories * @cells.size * cell_area }

// There's none for bare ground, a neighbor's building or a building of one cell.
pub fn building_room_at(study: Study, cell: Cell) -> BuildingRoom? {
  building = try buildings_of(study).first_where(it => it.cells.has(cell))
  if building.is_neighbor or building.cells.size == 1 { return none }

  (lift, rays) = (Lift(study.plan.heights(), building.cells), study.rays())
  places = named_places_of(study)
  allowed = places.map(it => lift.most_for(it.place, rays))
  limit = max_stories - building.stories
  stories = min(limit, allowed.min() else limit)

  var limits = List<Text>()
  for index, it in places {
    if allowed[index] == stories and stories < limit { limits.push(it.name) }
  }

  BuildingRoom { cells: building.cells, stories, limits }
}

// What "Fill the building with" does. It builds nothing unless what was shown is still true.
pub fn fill_building(edit study: Study, cell: Cell, shown: BuildingRoom, use: Use) {
  room = building_room_at(study, cell) else return
  if room.cells != shown.cells or room.stories != shown.stories { return }
  study.replan(all_raised(study.plan, room.cells, use, room.stories))
}

fn all_raised(take plan: Plan, cells: [Cell], use: Use, stories: Stories) -> Plan {
  for cell in cells { plan.raise(cell, use, stories) }
  plan
}
