// Which buildings shade a place, and what each costs it.
import ./grid { Cell, Heights, cell_count, moved }
import ./landmarks { Building, buildings_of }
import ./shade { Ray, Step, is_stopped, is_sunlit }
import ./study { Study }

// `rays` is how many of the rays toward the place's cells this building stands in. Shadows overlap,
// so `rays_alone` counts those that nothing else stops, which would come back without it.
pub data Blame { building: Building, rays: Int = 0, rays_alone: Int = 0 }

// Whether one of the building's own cells is tall enough to stop a ray at this step.
spec fn stops_at(building: Building, heights: Heights, cell: Cell, step: Step) -> Bool {
  moved(cell, step.east, step.south) is some(over)
    and building.cells.has(over)
    and heights[over] > step.clearance
}

spec fn stops(building: Building, heights: Heights, cell: Cell, ray: Ray) -> Bool {
  any step in ray.steps { stops_at(building, heights, cell, step) }
}

spec fn stops_alone(building: Building, heights: Heights, cell: Cell, ray: Ray) -> Bool {
  stops(building, heights, cell, ray) and every step in ray.steps {
    stops_at(building, heights, cell, step) or not is_stopped(heights, cell, step)
  }
}

spec fn shades(building: Building, cells: [Cell], heights: Heights, rays: [Ray]) -> Bool {
  any cell in cells {
    any ray in rays { stops(building, heights, cell, ray) }
  }
}

spec fn is_exact(blame: Blame, cells: [Cell], heights: Heights, rays: [Ray]) -> Bool {
  blame.rays == cells.sum(cell => rays.count(ray => stops(blame.building, heights, cell, ray)))
    and blame.rays_alone
      == cells.sum(cell => rays.count(ray => stops_alone(blame.building, heights, cell, ray)))
}

// No cell is in two of the buildings.
spec fn are_apart(buildings: [Building]) -> Bool {
  every cell: Cell {
    buildings.sum(building => building.cells.count_of(cell)) <= 1
  }
}

spec fn cover_all(buildings: [Building], heights: Heights) -> Bool {
  every cell: Cell {
    heights[cell] == 0 or any building in buildings { building.cells.has(cell) }
  }
}

// The buildings that shade any of the cells on the study's day, with the one that shades most
// first.
pub fn blames_in(study: Study, cells: [Cell]) -> List<Blame> {
  spec heights = study.plan.heights()
  spec rays = study.rays()

  // Every building that's named as shading a place does shade it, for just as long as it says.
  claim every blame in result {
    buildings_of(study).has(blame.building)
      and shades(blame.building, cells, heights, rays)
      and is_exact(blame, cells, heights, rays)
  }

  // No shadow goes unexplained: whatever stops a ray is part of a building that's named.
  claim every cell in cells {
    every ray in rays {
      every step in ray.steps {
        if is_stopped(heights, cell, step) {
          any blame in result { stops_at(blame.building, heights, cell, step) }
        }
      }
    }
  }

  // "No building shades it" is said only of a place that gets every ray.
  claim if result.is_empty() {
    every cell in cells {
      every ray in rays { is_sunlit(heights, cell, ray) }
    }
  }

  // None is named twice, and the worst comes first.
  claim every cell: Cell {
    result.sum(blame => blame.building.cells.count_of(cell)) <= 1
  }

  claim every later in 1..result.size { result[later - 1].rays >= result[later].rays }

  blames = blame_each(cells, buildings_of(study), study.plan.heights(), study.rays())
  prove every blame in blames {
    (blame.rays > 0) == shades(blame.building, cells, heights, rays)
  } by {
    shade_is_counted(blame.building, cells, heights, rays)
  }

  guilty = blames.filter(blame => blame.rays > 0)
  prove every cell: Cell {
    blames.sum(blame => blame.building.cells.count_of(cell)) <= 1
  }

  prove every cell: Cell {
    guilty.sum(blame => blame.building.cells.count_of(cell)) <= 1
  }

  guilty.sorted_by(blame => -blame.rays)
}

proof fn shade_is_counted(building: Building, cells: [Cell], heights: Heights, rays: [Ray]) {
  spec total = cells.sum(cell => rays.count(ray => stops(building, heights, cell, ray)))
  claim total >= 0 and (total > 0) == shades(building, cells, heights, rays)

  if cells.size > 0 {
    shade_is_counted(building, cells[..cells.size - 1], heights, rays)
  }
}

// Each building's blame, which may be nothing, in the order of the buildings.
fn blame_each(cells: [Cell], buildings: [Building], heights: Heights, rays: [Ray]) -> List<Blame> {
  proved require are_apart(buildings) and cover_all(buildings, heights)
  claim result.size == buildings.size and every index, blame in result {
    blame.building == buildings[index] and is_exact(blame, cells, heights, rays)
  }

  claim result.map(blame => blame.building) == buildings

  owners = owners_of(buildings)
  var blames = buildings.map(building => Blame { building })
  for done, cell in cells {
    invariant blames.size == buildings.size and every index, blame in blames {
      blame.building == buildings[index] and is_exact(blame, cells[..done], heights, rays)
    }

    spec before = blames
    for at, ray in rays {
      invariant blames.size == buildings.size and every index, blame in blames {
        blame.building == buildings[index]
          and blame.rays
            == before[index].rays
              + rays[..at].count(it => stops(buildings[index], heights, cell, it))
          and blame.rays_alone
            == before[index].rays_alone
              + rays[..at].count(it => stops_alone(buildings[index], heights, cell, it))
      }

      culprits = owners_in_the_way(owners, heights, cell, ray)
      proof owners_are_culprits(owners, buildings, heights, cell, ray, culprits)
      charge(edit blames, culprits)
    }
  }

  blames
}

// Counts one ray against the buildings that stop it.
fn charge(edit blames: List<Blame>, culprits: [Int]) {
  proved require culprits.all_distinct(it => it)
  claim blames.size == (old blames).size and every index, blame in blames {
    blame.building == (old blames)[index].building
      and blame.rays == (old blames)[index].rays + Int(culprits.has(index))
      and blame.rays_alone
        == (old blames)[index].rays_alone + Int(culprits.has(index) and culprits.size == 1)
  }

  for culprit in culprits {
    blames[culprit].rays += 1
    if culprits.size == 1 { blames[culprit].rays_alone += 1 }
  }
}

spec fn are_owners(owners: [Int?], buildings: [Building]) -> Bool {
  owners.size == cell_count and every cell: Cell {
    (if owners[cell] is some(owner) { 0 <= owner < buildings.size })
      and every index, building in buildings { (owners[cell] == index) == building.cells.has(cell) }
  }
}

// For each cell, the index of the building that stands on it.
fn owners_of(buildings: [Building]) -> List<Int?> {
  proved require are_apart(buildings)
  claim are_owners(result, buildings)

  var owners: List<Int?> = List.filled(cell_count, none)
  for index, building in buildings {
    spec before = owners
    for at, cell in building.cells {
      invariant owners.size == cell_count and every other: Cell {
        owners[other] == if building.cells[..at].has(other) { some(index) } else { before[other] }
      }

      owners[cell] = index
    }
  }

  owners
}

proof fn owners_are_culprits(
  owners: [Int?],
  buildings: [Building],
  heights: Heights,
  cell: Cell,
  ray: Ray,
  found: [Int],
) {
  require are_owners(owners, buildings) and cover_all(buildings, heights)
  require found == owners_in_the_way(owners, heights, cell, ray)
  claim every index, building in buildings {
    found.has(index) == stops(building, heights, cell, ray)
  }

  claim every index, building in buildings {
    (found.has(index) and found.size == 1) == stops_alone(building, heights, cell, ray)
  }
}

fn owners_in_the_way(owners: [Int?], heights: Heights, cell: Cell, ray: Ray) -> List<Int> {
  proved require owners.size == cell_count
  claim result.all_distinct(it => it)
  claim every owner: Int {
    result.has(owner) == any step in ray.steps {
      moved(cell, step.east, step.south) is some(over)
        and owners[over] == owner
        and heights[over] > step.clearance
    }
  }

  var found = List<Int>()
  for step in ray.steps {
    if not is_stopped(heights, cell, step) { continue }
    over = moved(cell, step.east, step.south) else continue
    if owners[over] is some(owner) and not found.has(owner) { found.push(owner) }
  }

  found
}
