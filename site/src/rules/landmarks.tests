import ./samples { at, between, build, lay }

fn street_corner() -> Study {
  var plan = Plan(between("B1", "X32"))
  plan.surround(at("A2"), :open, 4)
  build(edit plan, "B2", "B6", 1, use: :shops)
  build(edit plan, "B3", "B4", 6, use: :offices)
  lay(edit plan, "D2", "E3", :playground)
  Study { title: "", plan, latitude: 45.0 }
}

fn building_names(study: Study) -> List<Text> { buildings_of(study).map(it => it.name) }

test "things without names are called by their kind and address" {
  study = street_corner()
  expect building_names(study) == ["Neighbor at A2", "Offices at B2"]
  expect buildings_of(study).map(it => (it.stories, it.is_neighbor)) == [(4, true), (7, false)]
  expect named_places_of(study).map(it => it.name) == ["Playground at D2"]
}

test "both halves of a split building keep its name, and a park in the gap doesn't" {
  var study = street_corner()
  study.rename(between("B2", "B6").cells(), " Arcade ")
  expect building_names(study) == ["Neighbor at A2", "Arcade"]

  var plan = study.plan
  lay(edit plan, "B4", "B4", :park)
  study.replan(plan)
  expect building_names(study) == ["Neighbor at A2", "Arcade at B2", "Arcade at B5"]
  expect named_places_of(study)[0].name == "Park at B4"

  study.rename(between("B5", "B6").cells(), " ")
  expect building_names(study) == ["Neighbor at A2", "Arcade", "Shops at B5"]
}
