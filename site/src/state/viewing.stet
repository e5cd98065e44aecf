// How the model is being looked at. None of this is saved.
import ../drawing/camera { Camera, model_angle }
import ../drawing/colors { color_of_sun }
import ../drawing/scene { Scene, shapes_of }
import ../rules/grid { all_cells }
import ./daytime
import ./survey

pub var angle = model_angle

pub live lens = Camera(@angle, survey.plan.site)

live tints = all_cells.map(cell => if survey.plan.ground[cell].is_protected {
  some(color_of_sun(survey.sun_minutes[cell]))
} else {
  none
})

pub live shapes =
  shapes_of(Scene { plan: survey.plan, tints: @tints, camera: @lens, sun: daytime.sun_now })
