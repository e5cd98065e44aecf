// The site menu's studies, which have made way for others, with the latest first.
import json { Json }
import ./study { Study }

// A study takes some 40 KB, and the browser has room for 5 MB.
const most_studies = 10

// `damaged_text` is what the menu was read from, if any of that couldn't be read.
pub type Menu { pub readonly studies: List<Study> = [], pub readonly damaged_text: Text? = none }

pub Menu is Json {
  is_saved = true
  skip damaged_text
}

pub fn Menu.new() -> Menu { Menu {} }

// A damaged study takes no other with it.
pub fn read_menu(text: Str) -> Menu? {
  // Text that has lost its list would read as an empty menu.
  if json.try_decode<Menu>(text) is some(whole) and not whole.studies.is_empty() { return whole }

  texts = texts_of_studies(text) catch _ { return Menu { damaged_text: text } }
  studies = texts.filter_map(it => json.try_decode<Study>(it))
  Menu { studies, damaged_text: if studies.size < texts.size { text } else { none } }
}

fn texts_of_studies(text: Str) -> List<Text> {
  outline = json.parse_with(text, json.Options { max_depth: 2, keep_deeper_raw: true })
  outline.at("studies").list(it => Text(it.raw().text()))
}

// What a swap did: whether the study that was opened came out of the menu, and whether the one that
// was left is new to it.
pub data Swap { took_opened: Bool, added_left: Bool }

// Undo opens the study that was left, and leaves the one that was opened.
pub fn Swap.reversed(self) -> Swap { Swap { took_opened: @added_left, added_left: @took_opened } }

// Takes out the study that's opened, and puts in the one that's left.
pub fn Menu.swap(edit self, opened: Study?, left: Study?) -> Swap {
  // The one that's left comes first. The rest were there before, and are neither of the two.
  claim left is none or identical(@studies.first(), left)
  claim every place, study in @studies {
    (place == 0 and left is not none)
      or (study != opened and study != left and (old @studies).has(study))
  }

  // No study is lost but the one that's opened.
  claim every study in old @studies { study == opened or @studies.has(study) }

  // A swap that takes one out makes the menu no longer.
  claim if opened is some(study) and (old @studies).has(study) {
    @studies.size <= old @studies.size
  }

  done = Swap {
    took_opened: opened is some(study) and @studies.has(study),
    added_left: left is some(study) and not @studies.has(study),
  }

  @studies.retain(other => other != opened and other != left)
  if left is some(study) { @studies.insert(0, study) }
  done
}

pub fn Menu.keep_latest_ten(edit self) {
  claim identical(@studies, (old @studies)[..min(10, old @studies.size)])

  @studies.truncate(most_studies)
}

// The study as it's kept here, where it may have been left on another day since.
pub fn Menu.latest_of(self, study: Study) -> Study {
  if @studies.has(study) { return study }
  @studies.first_where(it => it == Study { ..copy study, day: it.day }) else study
}
