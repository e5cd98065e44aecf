import json
import ./rules/areas { floor_area }
import ./rules/grid { all_cells }
import ./rules/headroom { headroom_map }
import ./rules/places { places_of }
import ./rules/sun { rays_of }

test "each site starts with every minimum met, and floor area still to find" {
  study = each(Example.foundry, Example.courtyard, Example.wharf).study()
  rays = rays_of(study.latitude, study.day)
  for place in places_of(study.plan.ground, study.minimums) {
    expect place.minutes_of_sun(study.plan.heights(), rays) >= place.minimum
  }

  expect floor_area(study.plan) < study.target
  expect json.try_decode<Study>(json.encode(study)) == study
}

test "each site's target can be reached, by building where there's most headroom" {
  set_time_limit(120s)
  var study = each(Example.foundry, Example.courtyard, Example.wharf).study()
  rays = rays_of(study.latitude, study.day)
  places = places_of(study.plan.ground, study.minimums)
  while floor_area(study.plan) < study.target {
    room = headroom_map(study.plan, places, rays)
    cell = all_cells.max_by(it => room[it]) else panic("the grid has cells")
    expect room[cell] > 0
    study.plan.raise(cell, :homes, 1)
  }
}

test "a saved study whose day, latitude or minimum is out of range is refused" {
  saved = json.encode(Example.foundry.study())
  (sound, damaged) = each(
    (`"day":79`, `"day":366`),
    (`"latitude":40.7`, `"latitude":90.1`),
    (`"park":490`, `"park":-1`),
  )
  expect saved.contains(sound) and json.try_decode<Study>(saved.replace(sound, damaged)) is none
}
