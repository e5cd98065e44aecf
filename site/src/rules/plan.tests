import ./areas { apartments, floor_area, floor_area_of, site_area }
import ./samples { at, between, build, lay }

test "floor area counts each use, and leaves out the neighbors" {
  var plan = Plan(between("B2", "E6"))
  plan.surround(at("A1"), :open, 9)
  build(edit plan, "B2", "C4", 1, use: :shops)
  build(edit plan, "B2", "C3", 5, use: :homes)
  build(edit plan, "E6", "E6", 7, use: :offices)
  expect Use.all.map(use => floor_area_of(plan, use)) == [216, 252, 720]
  expect floor_area(plan) == 1188 and site_area(plan) == 720 and apartments(plan) == 8
}

test "nothing is built on a park or outside the site, or above the height limit" {
  var plan = Plan(between("B2", "B3"))
  lay(edit plan, "A1", "B2", :park)
  build(edit plan, "A1", "C5", 20)
  build(edit plan, "A1", "C5", 20, use: :offices)
  expect plan.stacks[at("B3")] == Stack { homes: 20, offices: 10 }
  expect floor_area(plan) == 1080 and plan.ground[at("A1")] == :open
}

test "lowering takes only its own use, and a park clears the cell" {
  var plan = Plan(between("A1", "A1"))
  plan.raise(0, :shops, 2)
  plan.raise(0, :homes, 3)
  plan.lower(0, :homes, 4)
  expect plan.stacks[0] == Stack { shops: 2 }
  plan.lay(0, :park)
  expect floor_area(plan) == 0
}

test "a saved plan that has a building on a park is refused" {
  var plan = Plan(between("A1", "A1"))
  plan.raise(0, :homes, 3)
  saved = json.encode(plan)
  expect json.try_decode<Plan>(saved) == plan
  expect json.try_decode<Plan>(saved.replace("open", "park")) is none
}

test "a saved plan is refused for a story off the site, a neighbor on it, a tower too high or a missing cell" {
  var plan = Plan(between("A1", "A1"))
  plan.raise(0, :homes, 3)
  plan.surround(1, :open, 5)
  saved = json.encode(plan)
  (sound, damaged) = each(
    (`[true,false,`, `[false,false,`),
    (`[true,false,`, `[true,true,`),
    (`[true,false,`, `[true,`),
    (`"shops":0,"offices":0,"homes":3`, `"shops":28,"offices":0,"homes":3`),
    (`[0,5,0,`, `[0,5,`),
  )
  expect saved.contains(sound) and json.try_decode<Plan>(saved) == plan
  expect json.try_decode<Plan>(saved.replace(sound, damaged)) is none
}

test "a rectangular site has just the cells between its corners" (a: Cell, b: Cell) {
  expect Site(Rectangle { from: a, to: b }).cells() == grid.all_cells.filter(cell => {
    (cell % 32 - a % 32) * (cell % 32 - b % 32) <= 0
      and (cell / 32 - a / 32) * (cell / 32 - b / 32) <= 0
  })
}

test "stories that leave the site become a neighbor's, and come back as homes" {
  var plan = Plan(between("A1", "A2"))
  plan.raise(0, :shops, 2)
  plan.raise(0, :offices, 3)
  plan.move_line(0, true)
  expect plan.stacks[0] == Stack { shops: 2, offices: 3 }
  plan.move_line(0, false)
  expect plan.existing[0] == 5 and floor_area(plan) == 0 and site_area(plan) == 36
  plan.move_line(0, true)
  expect plan.stacks[0] == Stack { homes: 5 } and plan.existing[0] == 0 and site_area(plan) == 72
}
