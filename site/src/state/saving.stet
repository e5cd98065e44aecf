// The study that's open. Each change to it is saved in the browser at once.
import storage
import ../examples { Example }
import ../rules/study { Study }
import ./history

const study_key = "study"

live saved = storage.slot(study_key, Example.foundry.study(), on.outside_change: history.forget())
pub live study = @saved.value
pub live is_unreadable = @saved.is_unreadable
pub live has_failed = @saved.has_failed

pub fn saved_text() -> Text? { Storage.get(:local, study_key) }

// Changes the newest saved study, and returns that as it was. It may not be the one that's shown,
// since a tab that has been asleep misses what the others save.
pub fn change(make_change: pure fn(edit Study)) -> Study {
  shown = copy @study
  before = @saved.change(it => {
    newest = copy it
    make_change(edit it)
    newest
  })

  if before != shown { history.forget() }
  before
}

// Returns false if this tab has missed a save, in which case that newer study stays.
pub fn replace_shown(next: Study) -> ignorable Bool {
  shown = copy @study
  change(it => if it == shown { it = next }) == shown
}
