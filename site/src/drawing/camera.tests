import ../rules/grid { whole_grid }
import ../rules/plan { Plan }
import ../rules/samples { at, build }
import ../rules/towns { town }

test "the plan has north at the top, and east on the right" {
  camera = Camera(plan_angle, Plan(whole_grid))
  flat = Plan(whole_grid).heights()
  expect camera.cell_under(Dot { x: 95.0, y: 49.0 }, flat) == at("A1")
  expect camera.cell_under(Dot { x: 905.0, y: 49.0 }, flat) == at("A32")
  expect camera.cell_under(Dot { x: 60.0, y: 49.0 }, flat) is none
}

test "from any side, a cell is found where it's drawn" (cell: Cell, turn: u8) {
  camera = Camera(Angle { turn: F64(turn) * 1.5, tilt: each(20.0, 90.0) }, Plan(whole_grid))
  expect camera.cell_under(camera.project(middle_of(cell, 0)), Plan(whole_grid).heights()) == cell
}

test "a tower's wall and roof hide what's behind them" {
  var plan = Plan(whole_grid)
  build(edit plan, "A1", "L32", 2)
  build(edit plan, "M10", "M10", 20)
  camera = Camera(model_angle, plan)
  dot = camera.project(middle_of(at("M10"), each(5, 20)))
  expect camera.cell_under(dot, plan.heights()) == at("M10")
}

test "every neighbor is in the picture, and so is the tallest tower on the site" (
  seed: u32,
  turn: u8,
) {
  set_time_limit(120s)
  plan = town(seed).plan
  camera = Camera(Angle { turn: F64(turn) * 1.5, tilt: 42.0 }, plan)
  for cell in all_cells {
    dot = camera.project(middle_of(cell, if plan.site.has(cell) { 30 } else { plan.height(cell) }))
    expect 0.0 < dot.x < picture_width and 0.0 < dot.y < picture_height
  }
}
