import ./grid { whole_grid }
import ./model
import ./plan { Plan }
import ./samples { at, build, lay, march_20 }
import ./sun { rays_of }
import ./towns { town }

test "places that meet at a corner, or are of different kinds, are separate" {
  var plan = Plan(whole_grid)
  lay(edit plan, "A1", "A2", :park)
  lay(edit plan, "A3", "A3", :playground)
  lay(edit plan, "B3", "B3", :park)
  lay(edit plan, "B32", "B32", :yard)
  lay(edit plan, "C1", "C1", :yard)
  lay(edit plan, "D1", "D9", :street)
  expect places_of(plan.ground, Minimums { park: 10, playground: 20, yard: 30 }) == [
    Place { ground: :park, cells: [0, 1], minimum: 10 },
    Place { ground: :playground, cells: [2], minimum: 20 },
    Place { ground: :park, cells: [at("B3")], minimum: 10 },
    Place { ground: :yard, cells: [at("B32")], minimum: 30 },
    Place { ground: :yard, cells: [at("C1")], minimum: 30 },
  ]
}

test "a place's sun is the average of its cells'" {
  var plan = Plan(whole_grid)
  build(edit plan, "A16", "X16", 10)

  // At the equator, the sun clears this wall at 9:00 from 33 m away, and at 9:23 from 27 m.
  park = Place { ground: :park, cells: [at("M10"), at("M11")], minimum: 0 }
  expect park.minutes_of_sun(plan.heights(), rays_of(0.0, march_20, 0)) == (540 + 520) / 2
}

test "a town's places, their minimums and their sun are what a slow search finds" (seed: u32) {
  set_time_limit(120s)
  study = town(seed)
  places = places_of(study.plan.ground, study.minimums)
  expect places.map(place => place.cells) == model.places(study)

  (heights, rays) = (study.plan.heights(), study.rays())
  for place in places {
    expect place.minimum == model.minimum(study, place.cells)
    expect place.minutes_of_sun(heights, rays) == model.average_minutes(study, place.cells)
  }
}
