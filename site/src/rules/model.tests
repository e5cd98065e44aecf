// A slow, plain version of the rules, written from README.md. It takes the day's rays from
// sun.stet, and shares no other working with the code that it checks. Keep it that way.
import ./brush { Paint }
import ./grid { Cell }
import ./plan { Ground }
import ./shade { Ray }
import ./study { Study }
import ./sun { rays_of }

pub fn is_on_site(study: Study, cell: Cell) -> Bool { study.plan.site.is_inside[cell] }

pub fn area_on_site(study: Study, kind: Ground) -> Int {
  var area = 0
  for cell in 0..768 {
    if is_on_site(study, cell) and study.plan.ground[cell] == kind { area += 36 }
  }

  area
}

pub fn heights(study: Study) -> List<Int> {
  List.filled_by(768, cell => {
    stack = study.plan.stacks[cell]
    stack.shops + stack.offices + stack.homes + study.plan.existing[cell]
  })
}

// All that there is to say about one cell.
pub data Plot { is_inside: Bool, ground: Ground, mine: List<Int>, theirs: Int, name: Text? }

pub fn plot(study: Study, cell: Cell) -> Plot {
  stack = study.plan.stacks[cell]
  Plot {
    is_inside: is_on_site(study, cell),
    ground: study.plan.ground[cell],
    mine: [stack.shops, stack.offices, stack.homes],
    theirs: study.plan.existing[cell],
    name: study.names.get(cell),
  }
}

// What one of set-up's tools makes of a cell that it covers.
pub fn set_up(was: Plot, paint: Paint, stories: Int) -> Plot {
  if was.is_inside {
    if paint != :take_from_site { return was }
    return Plot { ..was, is_inside: false, mine: [0, 0, 0], theirs: was.mine.sum() }
  }

  now = match paint {
    :add_to_site => return Plot { ..was, is_inside: true, mine: [0, 0, was.theirs], theirs: 0 }
    :raise_neighbors if was.ground == :open => Plot { ..was, theirs: min(30, was.theirs + stories) }
    :lower_neighbors => Plot { ..was, theirs: max(0, was.theirs - stories) }
    :lay_outside(ground) => Plot { ..was, ground, theirs: 0 }
    else => was
  }

  keeps_name = if was.theirs > 0 { now.theirs > 0 } else { now == was }
  Plot { ..now, name: if keeps_name { was.name } else { none } }
}

// Each protected cell takes the lowest number among its like on every side, until none changes.
pub fn places(study: Study) -> List<List<Cell>> {
  ground = study.plan.ground
  cells = List
    .filled_by(768, cell => Cell(cell))
    .filter(cell => ground[cell] is :park | :playground | :yard)
  var numbers = List.filled_by(768, cell => cell), is_settled = false
  while not is_settled {
    is_settled = true
    for a in cells {
      for b in cells {
        is_beside = (a % 32 - b % 32).abs() + (a / 32 - b / 32).abs() == 1
        if is_beside and ground[a] == ground[b] and numbers[b] < numbers[a] {
          numbers[a] = numbers[b]
          is_settled = false
        }
      }
    }
  }

  cells
    .filter(first => numbers[first] == first)
    .map(first => cells.filter(cell => numbers[cell] == first))
}

pub fn minimum(study: Study, place: [Cell]) -> Int {
  match study.plan.ground[place[0]] {
    :park => study.minimums.park
    :playground => study.minimums.playground
    :yard => study.minimums.yard
    else => panic("that isn't a place")
  }
}

// The minutes of sun on all of the cells together.
fn total_minutes(stories: [Int], cells: [Cell], rays: [Ray]) -> Int {
  10 * cells.sum(cell => rays.count(ray => ray.steps.all(step => {
    (column, row) = (cell % 32 + step.east, cell / 32 + step.south)
    not (0 <= column < 32 and 0 <= row < 24) or stories[row * 32 + column] <= step.clearance
  })))
}

pub fn average_minutes(study: Study, cells: [Cell]) -> Int {
  total_minutes(heights(study), cells, rays_of(study.latitude, study.day, study.bearing))
    / cells.size
}

// The places that so many more stories on the cell would leave short, with less sun than they had.
pub fn harmed_by(study: Study, cell: Cell, added: Int) -> List<List<Cell>> {
  harmed_by_all(study, [cell], added)
}

// The same, with so many more on each of the cells.
pub fn harmed_by_all(study: Study, cells: [Cell], added: Int) -> List<List<Cell>> {
  rays = rays_of(study.latitude, study.day, study.bearing)
  before = heights(study)
  var after = heights(study)
  for cell in cells { after[cell] += added }
  places(study).filter(place => {
    left = total_minutes(after, place, rays)
    left < minimum(study, place) * place.size and left < total_minutes(before, place, rays)
  })
}

// Whether the cell can take just so many more stories, and not one more.
pub fn is_headroom(study: Study, cell: Cell, added: Int) -> Bool {
  if not is_on_site(study, cell) or study.plan.ground[cell] != :open { return added == 0 }
  top = heights(study)[cell] + added
  top <= 30
    and harmed_by(study, cell, added).is_empty()
    and (top == 30 or not harmed_by(study, cell, added + 1).is_empty())
}

// The cells of the designer's building that stands on this one, if any does, in reading order.
pub fn my_building(study: Study, cell: Cell) -> List<Cell> {
  stories = heights(study)
  alike = List
    .filled_by(768, it => Cell(it))
    .filter(it => is_on_site(study, it) and stories[it] > 0)
    .filter(it => study.names.get(it) == study.names.get(cell))
  var found = alike.filter(it => it == cell)
  loop {
    grown =
      alike.filter(a => found.any(b => (a % 32 - b % 32).abs() + (a / 32 - b / 32).abs() <= 1))
    if grown == found { return found }
    found = grown
  }
}

// Adds a story to all of the cells at a time, until one more would be too many.
pub fn headroom_of_all(study: Study, cells: [Cell]) -> Int {
  stories = heights(study)
  var added = 0
  while cells.all(cell => stories[cell] + added < 30)
      and harmed_by_all(study, cells, added + 1).is_empty() {
    added += 1
  }

  added
}

// The places that keep the cells from taking one more story than this, unless their height does.
pub fn limits_of_all(study: Study, cells: [Cell], added: Int) -> List<List<Cell>> {
  stories = heights(study)
  if cells.any(cell => stories[cell] + added == 30) { return [] }
  harmed_by_all(study, cells, added + 1)
}
