// Starting on another site, and taking a study to or from a file.
import browser
import json
import widgets/toasts
import ../rules/study { Study }
import ./history
import ./pointing
import ./saving
import ./selection
import ./site_menu

// A study's file is under a tenth of this.
const most_file_bytes = 2_000_000

// Opens an example or a file.
pub fn start_on(study: Study) {
  leave_for(study)
  left = saving.change(it => it = study)
  if left != study {
    history.record_opening(left, site_menu.swap_and_keep_ten(left))
  }
}

pub fn go_back_to(listed: Study) {
  leave_for(listed)
  study = site_menu.latest_of(listed)
  left = saving.change(it => it = study)
  if left != study { history.record_opening(left, site_menu.swap(left)) }
}

fn leave_for(study: Study) {
  pointing.cancel()
  selection.select(none)
  if (Study { ..study, day: saving.study.day }) != saving.study {
    toasts.show("Opened {study.title}. Undo brings back what you had.")
  }
}

pub action open_file(file: File) {
  queue if running

  text = if Files.size(file) <= most_file_bytes { await Files.read_text(file) } else { none }
  if json.try_decode<Study>(text else "") is some(study) {
    start_on(study)
  } else {
    toasts.show("That file isn't a study from this page.", kind: :error)
  }
}

pub fn download() {
  Files.download(File([json.encode(saving.study)], "{saving.study.title}.json"))
}

task watch_for_unreadable {
  run while saving.is_unreadable

  offer_unreadable(
    "The study that was last saved here can't be read, so this is another.",
    File([saving.saved_text() else return], "Unreadable study.json"),
  )
}

task watch_for_damaged_menu {
  restart on site_menu.damaged_text

  offer_unreadable(
    "A study that was saved in the site menu can't be read.",
    File([site_menu.damaged_text else return], "Unreadable site menu.json"),
  )
}

// The next change is saved over the text, so the offer keeps a copy and stays until it's answered.
action offer_unreadable(notice: Text, file: File) {
  overlap if running

  if await toasts.show_with_button(notice, "Download it", kind: :error, duration: 0s) {
    Files.download(file)
  }
}
