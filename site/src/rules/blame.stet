// Which buildings shade a place, and what each costs it.
import ./grid { Cell, Heights, cell_count, moved }
import ./landmarks { Building }
import ./shade { Ray, is_stopped }

// `rays` is how many of the rays toward the place's cells this building stands in. Shadows overlap,
// so `rays_alone` counts those that nothing else stops, which would come back without it.
pub data Blame { building: Building, rays: Int = 0, rays_alone: Int = 0 }

// The buildings that shade any of the cells, with the one that shades most first.
pub fn blame_for(
  cells: [Cell],
  buildings: [Building],
  heights: Heights,
  rays: [Ray],
) -> List<Blame> {
  var owners: List<Int?> = List.filled(cell_count, none)
  for index, building in buildings {
    for cell in building.cells { owners[cell] = index }
  }

  var blames = buildings.map(building => Blame { building })
  for cell in cells {
    for ray in rays {
      culprits = owners_in_the_way(owners, heights, cell, ray)
      for culprit in culprits {
        blames[culprit].rays += 1
        if culprits.size == 1 { blames[culprit].rays_alone += 1 }
      }
    }
  }

  blames.filter(blame => blame.rays > 0).sorted_by(blame => -blame.rays)
}

fn owners_in_the_way(owners: [Int?], heights: Heights, cell: Cell, ray: Ray) -> List<Int> {
  var found = List<Int>()
  for step in ray.steps {
    if not is_stopped(heights, cell, step) { continue }
    over = moved(cell, step.east, step.south) else continue
    if owners[over] is some(owner) and not found.has(owner) { found.push(owner) }
  }

  found
}
