// What the model's colors stand for.
import ../drawing/colors { color_of_sun }
import ../drawing/scene { Scene, shapes_of }
import ../rules/grid { all_cells }
import ./daytime
import ./survey
import ./viewing

live tints = all_cells.map(cell => if survey.plan.ground[cell].is_protected {
  some(color_of_sun(survey.sun_minutes[cell]))
} else {
  none
})

pub live shapes =
  shapes_of(Scene { plan: survey.plan, tints: @tints, camera: viewing.lens, sun: daytime.sun_now })
