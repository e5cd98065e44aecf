// Undo and Redo.
import extra/undo
import ../rules/menu { Swap }
import ../rules/plan { Ground }
import ../rules/study { Study }
import ./saving
import ./site_menu

// The changes that a slider makes one after another are undone together.
pub type Slider = latitude | minimum(Ground)

// What led from one version to the next: an edit to the same study, or opening another.
type Step = edited | opened(Swap)

data Version { study: Study, reached_by: Step }

var versions = undo.History<Version>.new(max_steps: 200)

// What led to the study that's open.
var last_step = Step.edited
var last_slider: Slider? = none

pub live can_undo = @versions.can_undo()
pub live can_redo = @versions.can_redo()

pub fn record_edit(before: Study, slider: Slider?) {
  if slider is none or slider != @last_slider { record(before, :edited) }
  @last_slider = slider
}

pub fn record_opening(left: Study, swap: Swap) { record(left, :opened(swap)) }

fn record(before: Study, step: Step) {
  @versions.record(Version { study: before, reached_by: @last_step })
  @last_step = step
  @last_slider = none
}

// Once another tab has saved, Undo would erase its work.
pub fn forget() {
  @versions.clear()
  @last_slider = none
}

pub fn step_back() {
  var version = Version { study: saving.study, reached_by: @last_step }
  if @versions.undo(edit version) { go_to(version, @last_step.reversed()) }
}

pub fn step_forward() {
  var version = Version { study: saving.study, reached_by: @last_step }
  if @versions.redo(edit version) { go_to(version, version.reached_by) }
}

fn Step.reversed(self) -> Step {
  match self {
    :edited => :edited
    :opened(swap) => :opened(swap.reversed())
  }
}

fn go_to(version: Version, step: Step) {
  @last_step = version.reached_by
  @last_slider = none
  match step {
    // The day isn't a part of the design, so it stays. Another study has its own.
    :edited => saving.replace_shown(Study { ..version.study, day: saving.study.day })
    :opened(swap) => site_menu.reopen(version.study, swap)
  }
}
