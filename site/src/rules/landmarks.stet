// The buildings and places of a study, each with a name that tells it from the others.
import ./grid { Cell, Stories, address_of }
import ./patches { patches }
import ./places { Place, places_of }
import ./plan { Plan, Use }
import ./study { Study }

pub data Building { name: Text, cells: List<Cell>, stories: Stories, is_neighbor: Bool }
pub data NamedPlace { name: Text, place: Place }

// Built cells that share a side are one building if they have the same given name, or neither has
// one, unless the site's edge runs between them.
pub fn buildings_of(study: Study) -> List<Building> {
  // Cells with different given names are never one building, nor are a named and an unnamed cell.
  claim every building in result {
    every a in building.cells {
      every b in building.cells { study.names.get(a) == study.names.get(b) }
    }
  }

  plan = study.plan
  found = patches<(Bool, Text?)>(cell => {
    if plan.height(cell) > 0 { (plan.site.has(cell), study.names.get(cell)) } else { none }
  })

  names = names_for(study, found, cells => kind_of_building(plan, cells))
  List.filled_by(found.size, i => Building {
    name: names[i],
    cells: found[i],
    stories: found[i].map(cell => plan.height(cell)).max() else 0,
    is_neighbor: not plan.site.has(found[i][0]),
  })
}

pub fn named_places_of(study: Study) -> List<NamedPlace> {
  // The places that sun and headroom are worked out for are the same, whatever their names.
  claim result.map(it => it.place) == places_of(study.plan.ground, study.minimums)

  found = places_of(study.plan.ground, study.minimums)
  names =
    names_for(study, found.map(place => place.cells), cells => study.plan.ground[cells[0]].label)
  List.filled_by(found.size, i => NamedPlace { name: names[i], place: found[i] })
}

fn kind_of_building(plan: Plan, cells: [Cell]) -> Text {
  if not plan.site.has(cells[0]) { return "Neighbor" }
  main_use = Use.all.max_by(use => cells.sum(cell => plan.stacks[cell].stories_of(use)))
  (main_use else Use.homes).label
}

// A patch that has no name, or shares one, is told apart by its address.
fn names_for(study: Study, found: [List<Cell>], kind_of: fn([Cell]) -> Text) -> List<Text> {
  given = found.map(cells => given_name(study, cells))
  List.filled_by(found.size, i => {
    if given[i] is some(name) and given.count(other => other == name) == 1 { return name }
    "{given[i] else kind_of(found[i])} at {address_of(found[i][0])}"
  })
}

fn given_name(study: Study, cells: [Cell]) -> Text? {
  study.names.get(try cells.first_where(cell => study.names.has(cell)))
}
