import ./grid { Stories, all_cells }
import ./landmarks { buildings_of }
import ./model
import ./samples { Degrees, Lot, Sign, Spot, crowded, scattered }
import ./shade { total_sun }
import ./study { Study }
import ./sun { Day, rays_of }
import ./towns { town }

test "a building's blame is what's found by standing it alone, and by tearing it down" (
  towers: [(Spot, Stories); 6],
  parks: [Spot; 2],
  degrees: Degrees,
  day: Day,
) {
  study = Study { title: "", plan: scattered(towers, parks), latitude: F64(degrees), day }
  cells = parks.map(spot => spot.cell())
  expect blames_in(study, cells) == blames_by_demolition(study, cells)
}

test "in a town, a neighbor's blame is what's found by standing it alone, and by tearing it down" (
  seed: u32,
  pick: u8,
) {
  set_time_limit(120s)
  study = town(seed)
  places = model.places(study)
  if places.is_empty() { return }
  cells = places[Int(pick) % places.size]
  expect blames_in(study, cells) == blames_by_demolition(study, cells)
}

fn blames_by_demolition(study: Study, cells: [Cell]) -> List<Blame> {
  (heights, rays) = (study.plan.heights(), study.rays())
  var expected = List<Blame>()
  for building in buildings_of(study) {
    var alone = List.filled(cell_count, Stories(0)), without = study.plan.heights()
    for cell in building.cells {
      alone[cell] = heights[cell]
      without[cell] = 0
    }

    lost = cells.size * rays.size - total_sun(alone, cells, rays)
    regained = total_sun(without, cells, rays) - total_sun(heights, cells, rays)
    if lost > 0 {
      expected.push(Blame { building, rays: lost, rays_alone: regained })
    }
  }

  expected.sorted_by(it => -it.rays)
}

test "a name is blamed just when the cells that were given it shade the place" (
  lots: [Lot; 12],
  park: Spot,
  degrees: Degrees,
  day: Day,
) {
  study = Study { ..crowded(lots), latitude: F64(degrees), day }
  (heights, rays) = (study.plan.heights(), rays_of(F64(degrees), day, 0))
  blames = blames_in(study, [park.cell()])
  for sign in [Sign.mill, Sign.forge] {
    alone: Heights =
      all_cells.map(cell => if study.names.get(cell) == sign.text { heights[cell] } else { 0 })
    does_shade = total_sun(alone, [park.cell()], rays) < rays.size
    expect blames.any(blame => blame.building.name.starts_with(sign.text)) == does_shade
  }
}
