import test_tabs { BrowserTab, css, open_tab }
import ../steps { number_on, show_plan }

with test_tabs

// The labels that lie over a number, going by where the browser has drawn both.
fn covering_labels(tab: BrowserTab) -> List<Text> {
  labels = tab.texts(css("#model .label"))
  if labels.is_empty() { return [] }
  numbers = tab.bounding_boxes(css(".numbers text"))

  var covering = List<Text>()
  for index, box in tab.bounding_boxes(css("#model .label")) {
    if numbers.any(number => number.overlaps(box)) { covering.push(labels[index]) }
  }

  covering
}

test "the headroom beside a place can be read, on a desktop and on a phone" {
  set_time_limit(120s)
  tab = open_tab("/")
  tab.resize(each(1280, 360), 800)
  tab.click("Headroom")
  expect ["H11", "H12", "H13", "H14"].map(it => number_on(tab, it)) == ["2", "2", "2", "1"]
  expect covering_labels(tab) == []

  show_plan(tab)
  expect number_on(tab, "R11") == "4"
  expect covering_labels(tab) == []
  expect tab.texts(css("#model .label text")).has("Foundry Green")
}
