import random
import test_tabs { BrowserTab, css, open_tab }
import ../examples { Example }
import ../rules/grid { cell_count }
import ../rules/landmarks { buildings_of }
import ../rules/places { places_of }
import ../rules/study { Study }
import ../steps { click, dot_at, drag, inspect_in_3d, number_on, show_plan, store_study }

with test_tabs

// The labels that lie over a number, going by where the browser has drawn both.
fn covering_labels(tab: BrowserTab) -> List<Text> {
  labels = tab.texts(css("#model .label"))
  if labels.is_empty() { return [] }
  numbers = tab.bounding_boxes(css(".numbers text"))

  var covering = List<Text>()
  for index, box in tab.bounding_boxes(css("#model .label")) {
    if numbers.any(number => number.overlaps(box)) { covering.push(labels[index]) }
  }

  covering
}

test "the headroom beside a place can be read, on a desktop and on a phone" {
  set_time_limit(120s)
  tab = open_tab("/")
  tab.resize(each(1280, 360), 800)
  tab.click("Headroom")
  expect ["H11", "H12", "H13", "H14"].map(it => number_on(tab, it)) == ["2", "2", "2", "1"]
  expect covering_labels(tab) == []

  show_plan(tab)
  expect number_on(tab, "R11") == "4"
  expect covering_labels(tab) == []
  expect tab.texts(css("#model .label text")).has("Foundry Green")
}

// An example with a few more towers and yards, whose places have names of all widths.
fn varied(example: Example, seed: Int) -> Study {
  var study = example.study(), dice = random.new(seed)
  for _ in 0..8 {
    study.plan.raise(dice.below(cell_count), :homes, dice.below(31))
    study.plan.lay(dice.below(cell_count), :yard)
  }

  letters = ["i", "n", "W", "園", "—"]
  for place in places_of(study.plan.ground, study.minimums) {
    study.rename(place.cells, letters[dice.below(letters.size)].repeat(1 + dice.below(20)))
  }

  study
}

test "no label covers a headroom number, whatever the site, the names, the view and the width" {
  set_time_limit(240s)
  tab = open_tab("/")
  tab.resize(each(1280, 360), 800)
  tab.click("Inspect and turn")
  tab.click("Headroom")

  var labels_seen = 0, dice = random.new(0)
  for seed in 0..16 {
    study = varied(Example.all[seed % Example.all.size], seed)
    store_study(tab, study)
    expect tab.has_text(css("#sites"), study.title)
    drag(tab, Dot { x: 500.0, y: 350.0 }, Dot { x: 1000.0 * dice.float(), y: 700.0 * dice.float() })
    expect covering_labels(tab) == []
    labels_seen += tab.count(css("#model .label"))
  }

  expect labels_seen > 0
}

// A building's name is white, so it can't be read where it runs off its dark plate.
fn are_names_on_their_plates(tab: BrowserTab) -> Bool {
  plates = tab.bounding_boxes(css(".tone-culprit rect"))
  for index, name in tab.bounding_boxes(css(".tone-culprit text")) {
    if name.width > plates[index].width { return false }
  }

  true
}

test "a name in capitals stays on its plate" {
  set_time_limit(120s)
  tab = open_tab("/")
  inspect_in_3d(tab, "J24", stories: 15)
  tab.type("Name", "MUSEUM OF MODERN ART")
  click(tab, dot_at("M15"))
  expect tab.texts(css(".tone-culprit text")).has("MUSEUM OF MODERN ART")
  expect are_names_on_their_plates(tab)
}

test "the longest names, in letters of any width, stay on their plates and inside the panels" {
  set_time_limit(240s)
  tab = open_tab("/")
  tab.resize(each(1280, 360), 800)
  tab.click("Inspect and turn")
  for letter in ["i", "n", "W", "園"] {
    var study = Study { ..Example.foundry.study(), title: letter.repeat(80) }
    study.minimums.park = 960
    for building in buildings_of(study) { study.rename(building.cells, letter.repeat(40)) }
    for place in places_of(study.plan.ground, study.minimums) {
      study.rename(place.cells, letter.repeat(40))
    }

    store_study(tab, study)
    for address in ["S19", "M15"] {
      click(tab, dot_at(address))
      expect not tab.overflows_horizontally(css("html, .findings, .culprit-name"))
    }

    expect are_names_on_their_plates(tab)
  }
}
