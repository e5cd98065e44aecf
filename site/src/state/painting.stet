// The brush, and the stroke that's under way. The study only changes when a stroke is finished.
import widgets/toasts
import ../rules/brush { Paint, Position, Strength, Stroke, Tip }
import ../rules/grid { Cell, max_stories }
import ../rules/plan { Plan }
import ../rules/toolkit { Toolkit }
import ../wording { crossing_text, empty_site_text }
import ./editing
import ./saving
import ./selection

pub var toolkit = Toolkit()
pub var tip = Tip.box
pub var stories: Strength = 2
pub var stroke: Stroke? = none

pub live paint = @toolkit.paint
pub live is_setting_up = @toolkit.is_setting_up

pub fn switch_mode() {
  // Another finger may be in the middle of a stroke, which mustn't land in the other mode.
  cancel_stroke()
  @toolkit.switch_mode()
}

pub fn choose_paint(chosen: Paint?) { @toolkit.choose(chosen) }
pub fn choose_tip(chosen: Tip) { @tip = chosen }
pub fn choose_stories(chosen: Int) { @stories = chosen.clamp(1, max_stories) }

pub fn begin_stroke(cell: Cell, is_reversed: Bool) {
  @stroke = @toolkit.stroke_from(cell, @tip, @stories, is_reversed)
}

pub fn extend_stroke(end: Position) {
  if @stroke?.end == end { return }
  if edit @stroke is some(stroke) { stroke.move_to(end) }
}

pub fn cancel_stroke() { @stroke = none }

pub fn finish_stroke() {
  finished = @stroke.take() else return
  if is_click_on_place(finished) { return selection.select(finished.start) }

  painted = finished.painted_on(saving.study.plan)
  if painted != saving.study.plan {
    gain = editing.paint(finished)
    if finished.brush.paint.moves_line() and gain != 0 { toasts.show(crossing_text(gain)) }
  } else if why_nothing_changed(finished, painted) is some(reason) {
    toasts.show(reason)
  }
}

// A click on a protected place inspects it, unless the brush would turn it into something else,
// or move the line.
fn is_click_on_place(finished: Stroke) -> Bool {
  plan = saving.study.plan
  ground = plan.ground[finished.start]
  loaded = finished.brush.paint
  would_change = match loaded {
    :lay(laid) | :lay_outside(laid) => loaded.is_for(plan, finished.start) and laid != ground
    else => loaded.moves_line() and finished.cells().any(cell => loaded.is_for(plan, cell))
  }

  ground.is_protected and not finished.has_moved and not would_change
}

fn why_nothing_changed(finished: Stroke, plan: Plan) -> Text? {
  loaded = finished.brush.paint
  cells = finished.cells().filter(cell => loaded.is_for(plan, cell))
  match loaded {
    :add_to_site => "That's already in the site."
    :take_from_site => "That's already outside the site."
    _ if loaded.is_sites_own() and plan.site.cells().is_empty() => empty_site_text
    _ if loaded.is_sites_own() and cells.is_empty() =>
      "That's outside the site. Paint inside the brown line."
    _ if cells.is_empty() => "That's inside the site. This tool works outside the brown line."
    :raise(_) | :raise_neighbors if cells.any(cell => plan.ground[cell] == :open) =>
      "Buildings stop at {max_stories} stories."
    :raise(_) | :raise_neighbors => "Clear this ground before you build on it."
    :lower(use) => "There are no {use.name} to lower there."
    :lower_neighbors => "There are no neighbors to lower there."
    :lay(_) | :lay_outside(_) => none
  }
}
