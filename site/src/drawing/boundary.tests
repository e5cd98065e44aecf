import ../rules/model
import ../rules/samples { between, build }
import ../rules/towns { town }
import ./camera { Angle, Camera, model_angle, plan_angle }

fn seen_from(angle: Angle, plan: Plan) -> Boundary { boundary_of(plan, Camera(angle, plan).eye) }

// Each side's middle, counted in half cells from the grid's corner.
fn middles(sides: [Wall]) -> List<(Int, Int)> {
  sides
    .map(
      it => (
        (it.from.x + it.to.x).round().to_int_clamped(),
        (it.from.y + it.to.y).round().to_int_clamped(),
      )
    )
    .sorted()
}

test "the line runs wherever the site meets what isn't, and a plan hides none of it" (
  seed: u32,
  turn: u8,
) {
  set_time_limit(120s)
  study = town(seed)
  var expected = List<(Int, Int)>()
  for cell in 0..768 {
    if not model.is_on_site(study, cell) { continue }
    for (across, down) in [(1, 0), (-1, 0), (0, 1), (0, -1)] {
      (column, row) = (cell % 32 + across, cell / 32 + down)
      if 0 <= column < 32 and 0 <= row < 24 and model.is_on_site(study, row * 32 + column) {
        continue
      }

      expected.push((2 * column + 1 - across, 2 * row + 1 - down))
    }
  }

  from_above = seen_from(Angle { ..plan_angle, turn: F64(turn) * 1.5 }, study.plan)
  expect middles(from_above.in_sight) == expected.sorted() and from_above.hidden == []
  slanted = seen_from(Angle { ..model_angle, turn: F64(turn) * 1.5 }, study.plan)
  expect middles(slanted.in_sight + slanted.hidden) == expected.sorted()
}

test "the line is dashed behind a building, and solid at its foot and over a shared roof" {
  var plan = Plan(between("A1", "A1"))
  build(edit plan, "A1", "A1", 5)
  plan.surround(1, :open, 5)
  boundary = seen_from(model_angle, plan)
  expect middles(boundary.hidden) == [(0, 1), (1, 0)]
  expect boundary.in_sight.map(it => it.from.z) == [space.level_of(5), 0.0]
}
