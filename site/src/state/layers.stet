// What the model's colors and numbers stand for.
import ../drawing/camera { plan_angle }
import ../drawing/colors { Color, color_of_headroom, color_of_sun }
import ../drawing/marks { Mark, number_font_size, rim_font_size, thin_out, type_scale_in_plan }
import ../drawing/scene { Scene, shapes_of }
import ../drawing/space { Point, middle_of }
import ../rules/grid { Cell, address_of, all_cells, columns, rows }
import ./daytime
import ./survey
import ./viewing

pub table Layer | label: Str {
  shadows       | "Shadows"
  hours         | "Sun hours"
  headroom      | "Headroom"
}

pub var layer = Layer.shadows

pub fn choose(chosen: Layer) { @layer = chosen }

pub live tints = all_cells.map(cell => tint_of(cell))

// The other layers are about the whole day, and one moment's shadows would muddy their colors.
live lighting = if @layer == :shadows {
  some(daytime.sun_now.over_grid(survey.bearing))
} else {
  none
}

pub live shapes = shapes_of(Scene {
  plan: survey.plan,
  tints: @tints,
  camera: viewing.lens,
  sun: @lighting,
  numbers: @numbers.map(mark => mark.tight_bounds()),
})

fn tint_of(cell: Cell) -> Color? {
  if shows_headroom(cell) { return color_of_headroom(survey.headrooms[cell]) }
  shows_sun =
    survey.plan.ground[cell].is_protected or (@layer == :hours and survey.heights[cell] == 0)
  if shows_sun { color_of_sun(survey.sun_minutes[cell]) } else { none }
}

fn shows_headroom(cell: Cell) -> Bool { @layer == :headroom and survey.plan.can_build_on(cell) }

live type_scale = if viewing.angle.tilt == plan_angle.tilt {
  type_scale_in_plan(viewing.lens)
} else {
  1.0
}

// A near roof hides part of the cell behind it, so its number comes first. The rim comes last.
pub live marks = thin_out(cell_marks() + rim_marks())
pub live numbers = @marks.filter(mark => mark.cell is not none).sorted_by(mark => mark.cell else 0)
pub live rim = @marks.filter(mark => mark.cell is none)

fn cell_marks() -> List<Mark> {
  all_cells.sorted_by(cell => -viewing.lens.nearness(cell)).filter_map(cell => {
    text = "{try number_on(cell)}"
    some(Mark {
      ..try mark_at(middle_of(cell, survey.heights[cell]), text, number_font_size),
      cell,
    })
  })
}

fn rim_marks() -> List<Mark> {
  south = List.filled_by(columns, column => (column, rows, "{column + 1}"))
  east = List.filled_by(rows, row => (columns, row, Text(address_of(row * columns)[..1])))
  (south + east).filter_map(((column, row, text)) => {
    mark_at(Point { x: F64(column) + 0.5, y: F64(row) + 0.5, z: 0.0 }, text, rim_font_size)
  })
}

// There's none where a building hides the point.
fn mark_at(point: Point, text: Str, font_size: F64) -> Mark? {
  if not viewing.is_in_sight(point) { return none }
  Mark { at: viewing.lens.project(point), text, font_size: font_size * @type_scale }
}

// The number that's written on a cell: its stories, its whole hours of sun, or its headroom.
fn number_on(cell: Cell) -> Int? {
  match @layer {
    :shadows if viewing.is_plan and survey.heights[cell] > 0 => survey.heights[cell]
    :hours if survey.plan.ground[cell].is_protected => survey.sun_minutes[cell] / 60
    :headroom if shows_headroom(cell) => survey.headrooms[cell]
    else => none
  }
}
