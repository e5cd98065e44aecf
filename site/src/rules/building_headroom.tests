import ./findings { headrooms_of, reports_of }
import ./grid { whole_grid }
import ./model
import ./places { Minimums, Minutes }
import ./samples { at, build, december_21, lay }
import ./towns { picked_cell, town }

// At 45° in March, the sun clears eight stories on row I on its way to the park at D10.
fn park_and_row(minimum: Minutes) -> Study {
  var plan = Plan(whole_grid)
  lay(edit plan, "D10", "D10", :park)
  build(edit plan, "I8", "I12", 3)
  Study { title: "", plan, latitude: 45.0, minimums: Minimums { park: minimum } }
}

fn answer(study: Study, address: Str) -> (Int, List<Text>) {
  headroom = building_headroom_at(study, at(address)) else panic("no building of mine is there")
  (headroom.stories, headroom.limits)
}

test "a building may take nothing from a park that's already short" {
  expect answer(park_and_row(1440), "I8") == (5, ["Park at D10"])
  expect answer(park_and_row(0), "I8") == (27, [])
  expect answer(Study { ..park_and_row(1440), latitude: 80.0, day: december_21 }, "I8") == (27, [])
}

test "cells that each have headroom by themselves may have less together" {
  study = park_and_row(600)
  headroom = building_headroom_at(study, at("I10")) else panic("it's a building")
  expect headroom.cells.all(cell => headrooms_of(study)[cell] == 27)
  expect headroom.stories < 27 and headroom.stories == model.headroom_of_all(study, headroom.cells)
}

test "the height limit is the reason where a place would stop the same story" {
  var study = park_and_row(1440)

  // A wing runs south to a tower that's too far off to shade the park.
  build(edit study.plan, "J10", "X10", 1)
  build(edit study.plan, "X11", "X11", 24)
  expect answer(study, "I8") == (5, ["Park at D10"])
  build(edit study.plan, "X11", "X11", 1)
  expect answer(study, "I8") == (5, [])
}

test "in a town, a building's headroom is what's found by adding a floor at a time" (
  seed: u32,
  pick: u8,
) {
  set_time_limit(120s)
  study = town(seed)
  cell = picked_cell(study, pick)
  cells = model.my_building(study, cell)
  if cells.size < 2 {
    expect building_headroom_at(study, cell) is none
    return
  }

  stories = model.headroom_of_all(study, cells)
  harmed = model.limits_of_all(study, cells, stories)
  limits = reports_of(study).filter(it => harmed.has(it.place.cells)).map(it => it.name)
  headroom = BuildingHeadroom { cells, stories, limits }
  expect [cell, cells[0], cells[cells.size - 1]].all(
    it => building_headroom_at(study, it) == headroom
  )
  expect headroom.area() == 36 * stories * cells.size
}
