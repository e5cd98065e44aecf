import ../rules/grid { whole_grid }
import ../rules/plan { Plan }
import ../rules/samples { between }
import ./camera { Angle, plan_angle }
import ./space { middle_of }

fn mark_at(x: F64, y: F64, text: Str) -> Mark { Mark { at: Dot { x, y }, text, font_size: 10.0 } }

test "a number needs a space beside it and a line to itself, and only from those that are shown" {
  first = mark_at(0.0, 0.0, "13")
  expect thin_out([first, mark_at(14.0, 0.0, "15")]) == [first]
  expect thin_out([first, mark_at(0.0, 9.5, "15")]) == [first]
  for clear in [mark_at(14.5, 0.0, "15"), mark_at(11.5, 0.0, "5"), mark_at(0.0, 10.0, "15")] {
    expect thin_out([first, mark_at(6.0, 5.0, "30"), clear]) == [first, clear]
  }
}

test "however a plan is turned, two digits fit on every cell, in type that shrinks only on a slant" {
  for turn in 0..360 {
    camera = Camera(Angle { ..plan_angle, turn: F64(turn) }, Plan(whole_grid))
    scale = type_scale_in_plan(camera)
    marks = between("J10", "N14").cells().map(cell => Mark {
      at: camera.project(middle_of(cell, cell % 31)),
      text: "30",
      font_size: number_font_size * scale,
    })

    expect thin_out(marks) == marks
    expect if turn % 90 == 0 { scale == 1.0 } else { 0.75 <= scale <= 1.0 }
  }
}
