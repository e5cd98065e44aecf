// The buildings and places of a study, each with a name that tells it from the others.
import ./grid { Cell, Stories, address_of, share_a_side }
import ./patches { is_one_piece, patches }
import ./places { Place, places_of }
import ./plan { Plan, Use }
import ./study { Study }

pub data Building { name: Text, cells: List<Cell>, stories: Stories, is_neighbor: Bool }
pub data NamedPlace { name: Text, place: Place }

// Whether the building takes in every built cell that ought to be joined to one of its own.
spec fn is_complete(cells: [Cell], study: Study) -> Bool {
  every a in cells {
    every b: Cell {
      cells.has(b)
        or not share_a_side(a, b)
        or study.plan.height(b) == 0
        or study.plan.site.has(a) != study.plan.site.has(b)
        or study.names.get(a) != study.names.get(b)
    }
  }
}

// Built cells that share a side are one building if they have the same given name, or neither has
// one, unless the site's edge runs between them.
pub fn buildings_of(study: Study) -> List<Building> {
  // Cells with different given names are never one building, nor are a named and an unnamed cell.
  claim every building in result {
    every a in building.cells {
      every b in building.cells { study.names.get(a) == study.names.get(b) }
    }
  }

  claim every building in result {
    is_one_piece(building.cells) and is_complete(building.cells, study)
  }

  claim every building in result {
    every cell in building.cells { study.plan.site.has(cell) != building.is_neighbor }
  }

  claim every building in result { building.stories == tallest(study.plan, building.cells) }

  // Each cell that's built on is in just one building, once, and no other cell is.
  claim every cell: Cell {
    result.sum(building => building.cells.count_of(cell)) == Int(study.plan.height(cell) > 0)
  }

  claim every cell: Cell {
    study.plan.height(cell) == 0 or any building in result { building.cells.has(cell) }
  }

  // A building that has been given a name is shown by it, though an address may follow.
  claim every building in result {
    every cell in building.cells {
      if study.names.get(cell) is some(given) { building.name.starts_with(given) }
    }
  }

  plan = study.plan
  found = patches<(Bool, Text?)>(cell => {
    if plan.height(cell) > 0 { (plan.site.has(cell), study.names.get(cell)) } else { none }
  })

  names = names_for(study, found, cells => kind_of_building(plan, cells))
  List.filled_by(found.size, i => Building {
    name: names[i],
    cells: found[i],
    stories: tallest(plan, found[i]),
    is_neighbor: not plan.site.has(found[i][0]),
  })
}

fn tallest(plan: Plan, cells: [Cell]) -> Stories {
  claim every cell in cells { plan.height(cell) <= result }
  claim cells.is_empty() or any cell in cells { plan.height(cell) == result }

  cells.map(cell => plan.height(cell)).max() else 0
}

// If any of the cells has been given a name, what's shown begins with one of theirs.
spec fn is_shown_by_own_name(study: Study, cells: [Cell], shown: Str) -> Bool {
  if any cell in cells { study.names.has(cell) } {
    any cell in cells {
      study.names.get(cell) is some(given) and shown.starts_with(given)
    }
  }
}

pub fn named_places_of(study: Study) -> List<NamedPlace> {
  // The places that sun and headroom are worked out for are the same, whatever their names.
  claim result.map(it => it.place) == places_of(study.plan.ground, study.minimums)

  // A place that has been given a name is shown by it, though an address may follow.
  claim every it in result { is_shown_by_own_name(study, it.place.cells, it.name) }

  found = places_of(study.plan.ground, study.minimums)
  names =
    names_for(study, found.map(place => place.cells), cells => study.plan.ground[cells[0]].label)
  List.filled_by(found.size, i => NamedPlace { name: names[i], place: found[i] })
}

fn kind_of_building(plan: Plan, cells: [Cell]) -> Text {
  if not plan.site.has(cells[0]) { return "Neighbor" }
  main_use = Use.all.max_by(use => cells.sum(cell => plan.stacks[cell].stories_of(use)))
  (main_use else Use.homes).label
}

// A patch is told apart by its address if it has no name, or one that another might be shown by.
fn names_for(study: Study, found: [List<Cell>], kind_of: fn([Cell]) -> Text) -> List<Text> {
  claim result.size == found.size and every i, cells in found {
    if given_name(study, cells) is some(name) { result[i].starts_with(name) }
  }

  given = found.map(cells => given_name(study, cells))
  addressed = List.filled_by(
    found.size,
    i => "{given[i] else kind_of(found[i])} at {address_of(found[i][0])}",
  )
  List.filled_by(found.size, i => {
    name = given[i] else return addressed[i]
    is_its_own = given.count(other => other == name) == 1 and not addressed.has(name)
    if is_its_own { name } else { addressed[i] }
  })
}

fn given_name(study: Study, cells: [Cell]) -> Text? {
  claim result is not none or every cell in cells { not study.names.has(cell) }
  claim result is none or any cell in cells { study.names.get(cell) == result }

  study.names.get(try cells.first_where(cell => study.names.has(cell)))
}
