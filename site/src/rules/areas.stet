// What a plan yields: floor area in square meters, and an estimate of apartments.
import ./grid { Cell, Stories, all_cells, cell_area, cell_count, max_stories }
import ./plan { Ground, Plan, Use }

// An average apartment's floor area, with its share of the stairs, corridors and walls.
pub const apartment_area = 85

pub fn floor_area_of(plan: Plan, use: Use) -> Int {
  plan.stacks.sum(stack => stack.stories_of(use)) * cell_area
}

pub fn floor_area(plan: Plan) -> Int {
  // Floor area is exactly the sum of painted stories times the area of a 6 m cell.
  claim result == plan.stacks.sum(stack => stack.shops + stack.offices + stack.homes) * 36

  floor_area_of(plan, :shops) + floor_area_of(plan, :offices) + floor_area_of(plan, :homes)
}

// Every story inside the line counts, whoever built it, and none that's outside.
pub proof fn floor_area_follows_the_line(plan: Plan) {
  claim floor_area(plan) == 36 * stories_inside(plan, cell_count)

  stacks_are_inside(plan, cell_count)
}

// The stories that stand inside the line, on the first so many cells.
spec fn stories_inside(plan: Plan, count: Int) -> Int {
  require 0 <= count <= cell_count

  if count == 0 { return 0 }
  stories_inside(plan, count - 1)
    + if plan.site.has(count - 1) { plan.height(count - 1) } else { 0 }
}

proof fn stacks_are_inside(plan: Plan, count: Int) {
  require 0 <= count <= cell_count
  claim plan.stacks[..count].sum(stack => stack.shops + stack.offices + stack.homes)
    == stories_inside(plan, count)

  if count > 0 { stacks_are_inside(plan, count - 1) }
}

pub fn site_area(plan: Plan) -> Int { plan.site.cells().size * cell_area }

// A neighbor's ground doesn't count, and it makes no difference how many places there are.
pub fn area_on_site(plan: Plan, kind: Ground) -> Int {
  claim result == 36 * all_cells.count(cell => plan.site.has(cell) and plan.ground[cell] == kind)

  all_cells.count(cell => plan.site.has(cell) and plan.ground[cell] == kind) * cell_area
}

pub fn apartments(plan: Plan) -> Int {
  // The estimate is as many apartments as the homes' floors have room for, and no more.
  claim result * 85 <= plan.stacks.sum(stack => stack.homes) * 36 < (result + 1) * 85

  floor_area_of(plan, :homes) / apartment_area
}

// No painted story goes uncounted, and none is counted twice.
pub proof fn each_story_adds_one_cell(plan: Plan, cell: Cell, use: Use, stories: Stories) {
  require plan.can_build_on(cell) and plan.height(cell) + stories <= max_stories
  claim floor_area(plan.raised(cell, use, stories)) == floor_area(plan) + stories * cell_area
}
