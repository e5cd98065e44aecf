// Generated studies that have everything: a site of any shape anywhere on the grid, neighbors and
// streets around it, and places of each kind on both sides of its edge.
import random { Rng }
import ./grid { Cell, Rectangle, all_cells, cell_count, column_of, columns, row_of, rows }
import ./model
import ./patches { patches }
import ./places { Minimums }
import ./plan { Ground, Plan, Use }
import ./study { Study }

// A plain town is one that could have been saved before there was set-up.
pub fn town(seed: Int, is_plain: Bool = false) -> Study {
  var dice = random.new(seed)
  site = rectangle_near(dice.below(cell_count), 16, edit dice)
  var study = Study {
    title: "Town {seed}",
    plan: Plan(site),
    latitude: F64(dice.between(-750, 750)) / 10.0,
    day: 1 + dice.below(365),
  }

  for _ in 0..24 { add_lot(edit study, edit dice) }
  if not is_plain { set_up(edit study, edit dice) }
  study.minimums = Minimums {
    park: tight_minimum(study, :park, edit dice),
    playground: tight_minimum(study, :playground, edit dice),
    yard: tight_minimum(study, :yard, edit dice),
  }

  study
}

// One corner is on the cell, and the other may be on any side of it.
fn rectangle_near(cell: Cell, reach: Int, edit dice: Rng) -> Rectangle {
  column = (column_of(cell) + dice.between(-reach, reach)).clamp(0, columns - 1)
  row = (row_of(cell) + dice.between(-reach, reach)).clamp(0, rows - 1)
  Rectangle { from: cell, to: row * columns + column }
}

// Half of the lots begin on the site, and half are built on.
fn add_lot(edit study: Study, edit dice: Rng) {
  starts = if dice.chance(0.5) { study.plan.site.cells() } else { all_cells }
  cells = rectangle_near(starts[dice.below(starts.size)], 2, edit dice).cells()
  ground = if dice.chance(0.5) { Ground.open } else { Ground.all[1 + dice.below(4)] }
  stories = if ground == :open {
    1 + dice.below(if dice.chance(0.2) { 30 } else { 6 })
  } else {
    0
  }

  use = Use.all[dice.below(3)]
  for cell in cells {
    if not study.plan.site.has(cell) {
      study.plan.surround(cell, ground, stories)
    } else if ground == :open {
      study.plan.raise(cell, use, stories)
    } else {
      study.plan.lay(cell, ground)
    }
  }

  study.rename(cells, ["", "", "Mill", "Forge"][dice.below(4)])
}

// Cuts holes and notches in the site, adds pieces to it, and turns most towns.
fn set_up(edit study: Study, edit dice: Rng) {
  for is_inside in [false, false, true, true] {
    starts = if is_inside { all_cells } else { study.plan.site.cells() }
    start = dice.choice(starts) else continue
    for cell in rectangle_near(start, 3, edit dice).cells() {
      study.plan.move_line(cell, is_inside)
    }
  }

  if dice.chance(0.75) { study.bearing = dice.below(360) }
}

// A minimum that's far from the sun that places get would seldom limit anything. So this one is
// near what one place of the kind gets: below it, just at it, or above it.
fn tight_minimum(study: Study, ground: Ground, edit dice: Rng) -> Int {
  places = model.places(study).filter(cells => study.plan.ground[cells[0]] == ground)
  chosen = dice.choice(places) else return 0
  spare = [-10, 0, 1, 10, 30, 90][dice.below(6)]
  (model.average_minutes(study, chosen) - spare).clamp(0, 1440)
}

// The cell that the pick falls on, if the town has any that can be built on.
pub fn open_cell(study: Study, pick: Int) -> Cell? {
  var dice = random.new(pick)
  dice.choice(all_cells.filter(cell => study.plan.can_build_on(cell)))
}

// Most picks fall on one of the designer's buildings, and the rest anywhere.
pub fn picked_cell(study: Study, pick: Int) -> Cell {
  var dice = random.new(pick)
  mine = all_cells.filter(cell => study.plan.stacks[cell].stories() > 0)
  dice.choice(if dice.chance(0.8) { mine } else { all_cells }) else 0
}

test "the towns have what simpler plans lack" {
  set_time_limit(120s)
  towns = List.filled_by(12, seed => town(seed))
  for ground in [Ground.park, :playground, :yard] {
    expect towns.any(it => it.plan.site.cells().any(cell => it.plan.ground[cell] == ground))
  }

  expect towns.all(it => it.plan.existing.any(stories => stories > 0))
  expect towns.any(
    it => Set.of([it.minimums.park, it.minimums.playground, it.minimums.yard]).size == 3
  )
  expect towns.any(it => model.places(it).any(cells => crosses_the_edge(it.plan, cells)))
  expect towns.any(it => pieces(it.plan, is_inside: true) > 1)
    and towns.any(it => pieces(it.plan, is_inside: false) > 1)
  expect towns.any(it => it.bearing == 0) and towns.any(it => it.bearing > 0)
  expect towns.any(it => it.latitude < 0.0) and towns.any(it => it.latitude > 0.0)

  protected = towns.flat_map(it => model.places(it).flat_map(cells => cells))
  expect protected.any(cell => column_of(cell) == 0)
    and protected.any(cell => column_of(cell) == 31)
  expect protected.any(cell => row_of(cell) == 0) and protected.any(cell => row_of(cell) == 23)
}

test "in the towns, each kind of place limits headroom, from on the site and from off it" {
  set_time_limit(120s)
  var limits = Set<(Ground, Bool)>()
  for seed in 0..24 {
    study = town(seed)
    cell = open_cell(study, 0) else continue
    for cells in model.harmed_by(study, cell, 30 - study.plan.height(cell)) {
      limits.add((study.plan.ground[cells[0]], study.plan.site.has(cells[0])))
    }
  }

  expect limits.size == 6
}

fn crosses_the_edge(plan: Plan, cells: [Cell]) -> Bool {
  cells.any(cell => plan.site.has(cell)) and cells.any(cell => not plan.site.has(cell))
}

fn pieces(plan: Plan, is_inside: Bool = true) -> Int {
  patches<Bool>(cell => if plan.site.has(cell) == is_inside { true } else { none }).size
}
