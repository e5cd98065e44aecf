// The studies that have made way for others, with the latest first.
import json { Json }
import ./study { Study }

// A study takes some 40 KB, and the browser has room for 5 MB.
const most_studies = 10

pub data Shelf { studies: List<Study> = [] }
pub Shelf is Json { is_saved = true }

pub fn Shelf.put(edit self, take study: Study) {
  @studies.retain(other => other != study)
  @studies.truncate(most_studies - 1)
  @studies.insert(0, study)
}
