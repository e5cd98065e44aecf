import ./grid { all_cells, column_of, row_of }
import ./samples { Lot, at, between, build, crowded, lay }

fn street_corner() -> Study {
  var plan = Plan(between("B1", "X32"))
  plan.surround(at("A2"), :open, 4)
  build(edit plan, "B2", "B6", 1, use: :shops)
  build(edit plan, "B3", "B4", 6, use: :offices)
  lay(edit plan, "D2", "E3", :playground)
  Study { title: "", plan, latitude: 45.0 }
}

fn building_names(study: Study) -> List<Text> { buildings_of(study).map(it => it.name) }

test "things without names are called by their kind and address" {
  study = street_corner()
  expect building_names(study) == ["Neighbor at A2", "Offices at B2"]
  expect buildings_of(study).map(it => (it.stories, it.is_neighbor)) == [(4, true), (7, false)]
  expect named_places_of(study).map(it => it.name) == ["Playground at D2"]
}

test "both halves of a split building keep its name, and a park in the gap doesn't" {
  var study = street_corner()
  study.rename(between("B2", "B6").cells(), " Arcade ")
  expect building_names(study) == ["Neighbor at A2", "Arcade"]

  var plan = study.plan
  lay(edit plan, "B4", "B4", :park)
  study.replan(plan)
  expect building_names(study) == ["Neighbor at A2", "Arcade at B2", "Arcade at B5"]
  expect named_places_of(study)[0].name == "Park at B4"

  study.rename(between("B5", "B6").cells(), " ")
  expect building_names(study) == ["Neighbor at A2", "Arcade", "Shops at B5"]
}

fn are_joined(study: Study, a: Cell, b: Cell) -> Bool {
  (column_of(a) - column_of(b)).abs() + (row_of(a) - row_of(b)).abs() == 1
    and study.names.get(a) == study.names.get(b)
    and study.plan.site.has(a) == study.plan.site.has(b)
}

test "a building is all that can be reached without crossing a name or the site's edge" (
  lots: [Lot; 12],
) {
  study = crowded(lots)
  buildings = buildings_of(study).map(it => it.cells)
  built = all_cells.filter(cell => study.plan.height(cell) > 0)
  expect buildings.sum(cells => cells.size) == built.size
  for start in built {
    var reached: List<Cell> = [start]
    for _ in built {
      reached = built.filter(cell => reached.any(it => it == cell or are_joined(study, it, cell)))
    }

    expect buildings.filter(cells => cells.has(start)) == [reached]
  }
}

test "a space of any kind at the end of a name doesn't keep two buildings apart" {
  space = each(" ", "\u{a0}", "\u{3000}")
  var study = street_corner()
  study.rename(between("B2", "B3").cells(), "Arcade")
  study.rename(between("B4", "B6").cells(), "{space}Arcade{space}")
  expect building_names(study) == ["Neighbor at A2", "Arcade"]
}

test "a building that's given another's made-up name can still be told from it" {
  var study = street_corner()
  study.rename(between("B5", "B6").cells(), "Offices at B2")
  expect building_names(study) == ["Neighbor at A2", "Offices at B2", "Offices at B2 at B5"]
}

fn shown_names(study: Study) -> List<(Text, List<Cell>)> {
  buildings_of(study).map(it => (it.name, it.cells))
    + named_places_of(study).map(it => (it.name, it.place.cells))
}

test "no two buildings, and no two places, are shown by one name, however names are copied" (
  lots: [Lot; 12],
  copies: [(u8, u8); 6],
) {
  var study = crowded(lots)
  for address in ["E1", "E3", "E5"] { lay(edit study.plan, address, address, :park) }
  for (from, to) in copies {
    shown = shown_names(study)
    study.rename(shown[Int(to) % shown.size].1, shown[Int(from) % shown.size].0)
    for names in [building_names(study), named_places_of(study).map(it => it.name)] {
      expect Set.of(names).size == names.size
    }
  }
}
