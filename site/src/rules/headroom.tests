import ./findings { headrooms_of }
import ./grid { whole_grid }
import ./model
import ./places { Minimums, Minutes, places_of }
import ./samples { Degrees, Spot, at, build, december_21, lay, march_20, scattered }
import ./sun { Day, rays_of }
import ./towns { open_cell, town }

fn headroom_at(plan: Plan, address: Str, minimum: Minutes, rays: [Ray]) -> Int {
  headroom_map(plan, places_of(plan.ground, Minimums { park: minimum }), rays)[at(address)]
}

fn one_park() -> Plan {
  var plan = Plan(whole_grid)
  lay(edit plan, "D10", "D10", :park)
  plan
}

test "a park that's already short may lose nothing" {
  var plan = one_park()
  rays = rays_of(45.0, march_20, 0)

  // The noon ray passes 27 m above I10, where there's room for eight stories of 3.3 m.
  expect headroom_at(plan, "I10", 1440, rays) == 8
  expect headroom_at(plan, "B10", 1440, rays) == 30
  expect headroom_at(plan, "D10", 1440, rays) == 0
  build(edit plan, "I10", "I10", 3)
  expect headroom_at(plan, "I10", 1440, rays) == 5
  expect headroom_at(plan, "I10", 360, rays) == 27
}

test "there's nothing to lose in the polar night" {
  expect headroom_at(one_park(), "E10", 360, rays_of(80.0, december_21, 0)) == 30
}

test "headroom is what's found by adding a story at a time" (
  towers: List<(Spot, Stories)>,
  parks: [Spot; 4],
  spot: Spot,
  minimum: Minutes,
  degrees: Degrees,
  day: Day,
) {
  plan = scattered(towers, parks)
  if not plan.can_build_on(spot.cell()) { return }
  places = places_of(plan.ground, Minimums { park: minimum })
  rays = rays_of(F64(degrees), day, 0)

  before = plan.heights()
  var after = plan.heights(), added = 0
  while after[spot.cell()] < max_stories {
    after[spot.cell()] += 1
    is_too_high = places.any(place => {
      left = total_sun(after, place.cells, rays)
      left < total_sun(before, place.cells, rays) and left * 10 < minimum * place.cells.size
    })

    if is_too_high { break }
    added += 1
  }

  expect headroom_map(plan, places, rays)[spot.cell()] == added
}

test "in a town, headroom harms no place, and one story more does" (seed: u32, anywhere: Cell) {
  set_time_limit(120s)
  study = town(seed)
  headrooms = headrooms_of(study)
  expect model.is_headroom(study, anywhere, headrooms[anywhere])
  for pick in 0..4 {
    if open_cell(study, pick) is some(cell) {
      expect model.is_headroom(study, cell, headrooms[cell])
    }
  }
}
