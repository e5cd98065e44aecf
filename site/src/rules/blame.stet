// Which buildings shade a place, and what each costs it.
import ./grid { Cell, Heights, cell_count, moved }
import ./landmarks { Building }
import ./shade { Ray, is_stopped }

// `rays` is how many of the rays toward the place's cells this building stands in. Shadows overlap,
// so `rays_alone` counts those that nothing else stops, which would come back without it.
pub data Blame { building: Building, rays: Int = 0, rays_alone: Int = 0 }

// Whether one of the building's own cells is tall enough to stop a ray to one of these cells.
spec fn shades(building: Building, cells: [Cell], heights: Heights, rays: [Ray]) -> Bool {
  any cell in cells {
    any ray in rays {
      any step in ray.steps {
        moved(cell, step.east, step.south) is some(over)
          and building.cells.has(over)
          and heights[over] > step.clearance
      }
    }
  }
}

// The buildings that shade any of the cells, with the one that shades most first.
pub fn blame_for(
  cells: [Cell],
  buildings: [Building],
  heights: Heights,
  rays: [Ray],
) -> List<Blame> {
  // Every building that's named as shading a place does shade it.
  claim every blame in result {
    buildings.has(blame.building) and shades(blame.building, cells, heights, rays)
  }

  owners = owners_of(buildings)
  var blames = buildings.map(building => Blame { building })
  for cell in cells {
    invariant are_fair(blames, buildings, cells, heights, rays)

    for ray in rays {
      culprits = owners_in_the_way(owners, heights, cell, ray)
      for culprit in culprits {
        blames[culprit].rays += 1
        if culprits.size == 1 { blames[culprit].rays_alone += 1 }
      }
    }
  }

  blames.filter(blame => blame.rays > 0).sorted_by(blame => -blame.rays)
}

// Each building has its blame, which is nothing unless it shades the cells.
spec fn are_fair(
  blames: [Blame],
  buildings: [Building],
  cells: [Cell],
  heights: Heights,
  rays: [Ray],
) -> Bool {
  blames.size == buildings.size and every index, blame in blames {
    blame.building == buildings[index]
      and (blame.rays == 0 or shades(buildings[index], cells, heights, rays))
  }
}

// For each cell, the index of the building that stands on it.
fn owners_of(buildings: [Building]) -> List<Int?> {
  claim result.size == cell_count
  claim every cell: Cell {
    if result[cell] is some(owner) {
      0 <= owner < buildings.size and buildings[owner].cells.has(cell)
    }
  }

  var owners: List<Int?> = List.filled(cell_count, none)
  for index, building in buildings {
    for cell in building.cells { owners[cell] = index }
  }

  owners
}

fn owners_in_the_way(owners: [Int?], heights: Heights, cell: Cell, ray: Ray) -> List<Int> {
  proved require owners.size == cell_count
  claim every owner in result {
    any step in ray.steps {
      moved(cell, step.east, step.south) is some(over)
        and owners[over] == owner
        and heights[over] > step.clearance
    }
  }

  var found = List<Int>()
  for step in ray.steps {
    if not is_stopped(heights, cell, step) { continue }
    over = moved(cell, step.east, step.south) else continue
    if owners[over] is some(owner) and not found.has(owner) { found.push(owner) }
  }

  found
}
