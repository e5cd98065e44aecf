import ./grid { Stories }
import ./landmarks { buildings_of }
import ./samples { Degrees, Spot, scattered }
import ./shade { total_sun }
import ./study { Study }
import ./sun { Day, rays_of }

test "a building's blame is what's found by standing it alone, and by tearing it down" (
  towers: [(Spot, Stories); 6],
  parks: [Spot; 2],
  degrees: Degrees,
  day: Day,
) {
  study = Study { title: "", plan: scattered(towers, parks), latitude: F64(degrees) }
  cells = parks.map(spot => spot.cell())
  (heights, rays) = (study.plan.heights(), rays_of(study.latitude, day))

  var expected = List<Blame>()
  for building in buildings_of(study) {
    var alone = List.filled(cell_count, Stories(0)), without = study.plan.heights()
    for cell in building.cells {
      alone[cell] = heights[cell]
      without[cell] = 0
    }

    lost = cells.size * rays.size - total_sun(alone, cells, rays)
    regained = total_sun(without, cells, rays) - total_sun(heights, cells, rays)
    if lost > 0 {
      expected.push(Blame { building, rays: lost, rays_alone: regained })
    }
  }

  expect blame_for(cells, buildings_of(study), heights, rays) == expected.sorted_by(it => -it.rays)
}
