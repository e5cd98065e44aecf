// What the model's colors and numbers stand for.
import ../drawing/camera { Dot }
import ../drawing/colors { Color, color_of_headroom, color_of_sun }
import ../drawing/scene { Scene, shapes_of }
import ../drawing/space { middle_of }
import ../rules/grid { Cell, all_cells }
import ./daytime
import ./survey
import ./viewing

pub table Layer | label: Str {
  shadows       | "Shadows"
  hours         | "Sun hours"
  headroom      | "Headroom"
}

pub var layer = Layer.shadows

pub fn choose(chosen: Layer) { @layer = chosen }

pub live tints = all_cells.map(cell => tint_of(cell))

// The other layers are about the whole day, and one moment's shadows would muddy their colors.
live lighting = if @layer == :shadows { some(daytime.sun_now) } else { none }

pub live shapes =
  shapes_of(Scene { plan: survey.plan, tints: @tints, camera: viewing.lens, sun: @lighting })

fn tint_of(cell: Cell) -> Color? {
  if shows_headroom(cell) { return color_of_headroom(survey.headrooms[cell]) }
  shows_sun =
    survey.plan.ground[cell].is_protected or (@layer == :hours and survey.heights[cell] == 0)
  if shows_sun { color_of_sun(survey.sun_minutes[cell]) } else { none }
}

fn shows_headroom(cell: Cell) -> Bool { @layer == :headroom and survey.plan.can_build_on(cell) }

pub data Number { key cell: Cell, at: Dot, digits: Text }

// The numbers that no building hides.
pub live numbers = all_cells.filter_map(cell => {
  digits = "{try number_on(cell)}"
  top = middle_of(cell, survey.heights[cell])
  if viewing.is_in_sight(top) {
    some(Number { cell, at: viewing.lens.project(top), digits })
  } else {
    none
  }
})

// The number that's written on a cell: its stories, its whole hours of sun, or its headroom.
fn number_on(cell: Cell) -> Int? {
  match @layer {
    :shadows if viewing.is_plan and survey.heights[cell] > 0 => survey.heights[cell]
    :hours if survey.plan.ground[cell].is_protected => survey.sun_minutes[cell] / 60
    :headroom if shows_headroom(cell) => survey.headrooms[cell]
    else => none
  }
}
