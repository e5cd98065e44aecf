// Where the model is seen from.
import ../drawing/camera { Angle, Camera, model_angle, plan_angle }
import ../drawing/shadows { Shadow }
import ../drawing/space { Point, blocks_of }
import ../rules/grid { whole_grid }
import ../rules/plan { Plan }
import ./painting
import ./saving
import ./survey

const glide_milliseconds = 350.0
const lowest_tilt = 20.0

pub var angle = model_angle

// Where the view is gliding to, or else where it is.
var goal = model_angle
pub var is_zoomed = false

// It leaves out the stroke that's under way, so the view holds still during one. In set-up, any
// cell may get a tower.
live framed = if painting.is_setting_up { Plan(whole_grid) } else { saving.study.plan }
pub live lens = Camera(@angle, @framed)
pub live is_plan = @goal.tilt == plan_angle.tilt

// What a building hides is what it would shade from a light at the viewer's eye.
pub live blind_spots = blocks_of(survey.heights).map(block => Shadow(block, @lens.eye))

pub fn is_in_sight(point: Point) -> Bool { not @blind_spots.any(spot => spot.has(point)) }

action glide_to(target: Angle) {
  restart if running

  @goal = target
  from = @angle

  // It goes the short way around.
  turn = (target.turn - from.turn + 180.0).floor_mod(360.0) - 180.0
  start = await Window.next_frame()
  while not Window.matches_media("(prefers-reduced-motion: reduce)") {
    progress = (await Window.next_frame() - start) / glide_milliseconds
    if progress >= 1.0 { break }
    eased = progress * progress * (3.0 - 2.0 * progress)
    @angle = Angle {
      turn: from.turn + turn * eased,
      tilt: from.tilt + (target.tilt - from.tilt) * eased,
    }
  }

  @angle = target
}

pub fn show_plan() { glide_to(plan_angle) }
pub fn show_model() { glide_to(model_angle) }
pub fn turn_by(degrees: F64) { glide_to(Angle { ..@goal, turn: @goal.turn + degrees }) }
pub fn toggle_zoom() { @is_zoomed = not @is_zoomed }

// Turns the model as if it had been pushed by so many pixels.
pub fn push(across: F64, down: F64) {
  glide_to.stop()
  @angle = Angle {
    turn: @angle.turn - across / 3.0,
    tilt: (@angle.tilt + down / 4.0).clamp(lowest_tilt, plan_angle.tilt),
  }

  @goal = @angle
}
