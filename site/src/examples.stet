// The sites to start from. They're made up, apart from their cities' latitudes.
import ./rules/grid { Rectangle, Stories, cell_called, whole_grid }
import ./rules/places { Minimums }
import ./rules/plan { Ground, Plan }
import ./rules/study { LeastAreas, Study }

pub table Example | label: Str {
  foundry         | "Foundry Block, New York"
  courtyard       | "Ropewalk Court, Copenhagen"
  wharf           | "Wattle Wharf, Sydney"
  blank           | "Blank sheet"
}

pub fn Example.study(self) -> Study {
  match self {
    :foundry => foundry()
    :courtyard => courtyard()
    :wharf => wharf()
    :blank => Study { title: "Blank sheet", plan: Plan(whole_grid), latitude: 40.7 }
  }
}

// Whether the study is one of the examples as it starts, on any day.
pub fn is_example(study: Study) -> Bool {
  Example.all.any(example => study == Study { ..example.study(), day: study.day })
}

fn foundry() -> Study {
  minimums = Minimums { park: 490, playground: 520, yard: 330 }
  var study = Study {
    title: "Foundry Block",
    plan: city_block(),
    latitude: 40.7,
    minimums,
    target: 25_000,
    least_areas: LeastAreas { park: 1_728, playground: 432 },
  }

  add_neighbor(edit study, "A7 C15", "Alder Row", 3)
  add_place(edit study, "D7 E15", "Alder Row yards", :yard)
  add_neighbor(edit study, "A18 B26", "Canal School", 3)
  add_place(edit study, "C18 E23", "Schoolyard", :playground)
  add_neighbor(edit study, "A1 D3", "Corner House", 5)
  add_neighbor(edit study, "A29 E32", "Cold Store", 6)
  add_neighbor(edit study, "H1 L4", "Print Works", 4)
  add_neighbor(edit study, "N1 S3", "Union Hall", 3)
  add_neighbor(edit study, "H31 N32", "Mill Cottages", 2)
  add_place(edit study, "H29 N30", "Cottage gardens", :yard)
  add_neighbor(edit study, "P29 S32", "Bus Depot", 2)
  add_neighbor(edit study, "W7 X13", "Fish Market", 2)
  add_neighbor(edit study, "W20 X26", "Boat Sheds", 1)

  add_place(edit study, "K12 P19", "Foundry Green", :park)
  add_place(edit study, "Q12 S15", "Anvil Playground", :playground)
  add_building(edit study, "H7 I19", "North Terrace", shops: 1, homes: 4)
  add_building(edit study, "H22 M26", "Furnace Tower", shops: 2)
  add_building(edit study, "I23 K25", "Furnace Tower", homes: 13)
  add_building(edit study, "K7 S9", "Pattern Works", shops: 1, offices: 3)
  add_building(edit study, "K7 M9", "Pattern Works", offices: 3)
  add_building(edit study, "P22 S26", "Casting House", shops: 1, homes: 2)
  add_building(edit study, "P22 Q26", "Casting House", homes: 3)
  study
}

fn courtyard() -> Study {
  minimums = Minimums { park: 460, playground: 420, yard: 660 }
  var study = Study {
    title: "Ropewalk Court",
    plan: city_block(),
    latitude: 55.7,
    minimums,
    target: 18_000,
    least_areas: LeastAreas { park: 1_440, playground: 324 },
  }

  add_neighbor(edit study, "A7 B17", "Skipper Houses", 3)
  add_place(edit study, "C7 D17", "Skipper gardens", :yard)
  add_neighbor(edit study, "A20 A26", "Kindergarten", 2)
  add_place(edit study, "B20 D26", "Kindergarten yard", :playground)
  add_neighbor(edit study, "H1 S3", "Hemp Store", 4)
  add_neighbor(edit study, "H30 M32", "Sail Loft", 4)
  add_neighbor(edit study, "B30 C31", "Church Tower", 12)
  add_neighbor(edit study, "W9 X22", "Tar Sheds", 2)

  add_place(edit study, "K11 O18", "The Courtyard", :park)
  add_place(edit study, "K20 M22", "Sandpit", :playground)
  add_building(edit study, "H7 I26", "Long House", shops: 1, homes: 3)
  add_building(edit study, "K7 S8", "West Wing", homes: 4)
  add_building(edit study, "K25 S26", "East Wing", shops: 1, offices: 3)
  add_building(edit study, "R10 S23", "Quay Front", shops: 1, homes: 2)
  study
}

fn wharf() -> Study {
  minimums = Minimums { park: 600, playground: 630, yard: 660 }
  var study = Study {
    title: "Wattle Wharf",
    plan: city_block(),
    latitude: -33.9,
    minimums,
    target: 21_000,
    least_areas: LeastAreas { park: 2_520 },
  }

  add_neighbor(edit study, "A8 D14", "Wool Exchange", 7)
  add_neighbor(edit study, "B19 E25", "Customs House", 5)
  add_neighbor(edit study, "H1 N3", "Bond Store", 4)
  add_neighbor(edit study, "H30 K32", "Ferry Office", 3)
  add_place(edit study, "O29 S32", "Ferry Playground", :playground)
  add_neighbor(edit study, "X7 X26", "Fig Terrace", 2)
  add_place(edit study, "V7 W26", "Fig Terrace yards", :yard)

  add_place(edit study, "O10 S23", "Wattle Reserve", :park)
  add_building(edit study, "H7 L14", "Banksia Tower", shops: 2)
  add_building(edit study, "I9 K11", "Banksia Tower", homes: 16)
  add_building(edit study, "H18 L26", "Chandlery", shops: 1, offices: 2)
  add_building(edit study, "I21 K24", "Chandlery", offices: 3, homes: 7)
  study
}

// A site of 120 by 72 m, with a street on each side.
fn city_block() -> Plan {
  var plan = Plan(rectangle("H7 S26"))
  for street in ["F1 G32", "T1 U32", "A5 X6", "A27 X28"] {
    for cell in rectangle(street).cells() { plan.surround(cell, :street, 0) }
  }

  plan
}

fn add_neighbor(edit study: Study, corners: Str, name: Str, stories: Stories) {
  cells = rectangle(corners).cells()
  for cell in cells { study.plan.surround(cell, :open, stories) }
  study.rename(cells, name)
}

fn add_place(edit study: Study, corners: Str, name: Str, ground: Ground) {
  cells = rectangle(corners).cells()
  for cell in cells {
    if study.plan.site.has(cell) {
      study.plan.lay(cell, ground)
    } else {
      study.plan.surround(cell, ground, 0)
    }
  }

  study.rename(cells, name)
}

fn add_building(
  edit study: Study,
  corners: Str,
  name: Str,
  shops: Stories = 0,
  offices: Stories = 0,
  homes: Stories = 0,
) {
  cells = rectangle(corners).cells()
  for cell in cells {
    study.plan.raise(cell, :shops, shops)
    study.plan.raise(cell, :offices, offices)
    study.plan.raise(cell, :homes, homes)
  }

  study.rename(cells, name)
}

// Reads two opposite corners, such as "H7 S26".
fn rectangle(corners: Str) -> Rectangle {
  [from, to] = corners.words().list().filter_map(cell_called) else panic("expected two addresses")
  Rectangle { from, to }
}
