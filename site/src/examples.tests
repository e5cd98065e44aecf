import json
import ./rules/areas { floor_area }
import ./rules/grid { all_cells }
import ./rules/headroom { headroom_map }
import ./rules/model
import ./rules/places { places_of }

test "each site starts with every minimum met, and floor area still to find" {
  study = each(Example.foundry, Example.courtyard, Example.wharf).study()
  rays = study.rays()
  for place in places_of(study.plan.ground, study.minimums) {
    expect place.minutes_of_sun(study.plan.heights(), rays) >= place.minimum
  }

  expect floor_area(study.plan) < study.target
  expect json.try_decode<Study>(json.encode(study)) == study
}

test "each site's target can be reached, by building where there's most headroom" {
  set_time_limit(120s)
  var study = each(Example.foundry, Example.courtyard, Example.wharf).study()
  rays = study.rays()
  places = places_of(study.plan.ground, study.minimums)
  while floor_area(study.plan) < study.target {
    headrooms = headroom_map(study.plan, places, rays)
    cell = all_cells.max_by(it => headrooms[it]) else panic("the grid has cells")
    expect headrooms[cell] > 0
    study.plan.raise(cell, :homes, 1)
  }
}

test "each example asks for just the area of each kind that it starts with" {
  study = Example.all[each(0..4)].study()
  for ground in [Ground.park, :playground, :yard] {
    expect study.least_areas.get(ground) == model.area_on_site(study, ground)
  }
}

test "a saved study whose day, latitude, bearing, minimum or least area is out of range is refused" {
  saved = json.encode(Example.foundry.study())
  (sound, damaged) = each(
    (`"day":79`, `"day":366`),
    (`"latitude":40.7`, `"latitude":90.1`),
    (`"bearing":0`, `"bearing":360`),
    (`"bearing":0`, `"bearing":-1`),
    (`"bearing":0`, `"bearing":2.5`),
    (`"park":490`, `"park":-1`),
    (`"park":1728`, `"park":1000001`),
    (`"playground":432`, `"playground":-5`),
    (`"yard":0`, `"yard":0.5`),
  )
  expect saved.contains(sound) and json.try_decode<Study>(saved.replace(sound, damaged)) is none
}
