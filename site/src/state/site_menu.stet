// The studies that the site menu leads back to. Undo doesn't outlast the tab, so work that's
// replaced by another study is kept here too.
import storage
import ../examples { is_example }
import ../rules/menu { Menu, Swap, read_menu }
import ../rules/study { Study }
import ./saving

// Browsers already have it under this key.
live saved = storage.slot("shelf", Menu(), from_text: read_menu)
pub live studies = @saved.value.studies.filter(it => it != saving.study)
pub live damaged_text = @saved.value.damaged_text

// The study on the day that it was last left on, in this tab or another.
pub fn latest_of(study: Study) -> Study {
  @saved.read_again()
  @saved.value.latest_of(study)
}

// Takes out the study that has just been opened, and puts in the one that was left for it.
pub fn swap(left: Study) -> Swap {
  (opened, work) = (open_study_if_saved(), unless_example(left))
  @saved.change(it => it.swap(opened, work))
}

// The same, but work that's put in may push out the oldest.
pub fn swap_and_keep_ten(left: Study) -> Swap {
  (opened, work) = (open_study_if_saved(), unless_example(left))
  @saved.change(it => {
    done = it.swap(opened, work)
    if work is not none { it.keep_latest_ten() }
    done
  })
}

// Opens a study for Undo or Redo, and does to the menu just what `planned` says.
pub fn reopen(study: Study, planned: Swap) {
  left = copy saving.study
  if not saving.replace_shown(if planned.took_opened { latest_of(study) } else { study }) { return }
  opened = if planned.took_opened { open_study_if_saved() } else { none }
  work: Study? = if planned.added_left { left } else { none }
  _ = @saved.change(it => it.swap(opened, work))
}

// A study that couldn't be saved as the open one stays in the menu, or a reload would lose it.
fn open_study_if_saved() -> Study? {
  if saving.has_failed { none } else { saving.study }
}

fn unless_example(study: Study) -> Study? {
  if is_example(study) { none } else { study }
}
