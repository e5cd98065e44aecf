import codec
import json
import random
import sha256
import test_tabs { css, open_blank_tab, open_tab, role, wait }
import ../examples { Example }
import ../rules/samples { build, lay }
import ../rules/study { LeastAreas }
import ../rules/towns { town }
import ../steps {
  click, dot_at, floor_area, least_areas, lines_of_schemes, make_scheme, menu_text, notice_selector,
  open_in_plan, point_at, saved_menu, saved_study, scheme, show_plan, store_study, stories_added,
  ways_back,
}

with test_tabs

test "the study and its day outlast a reload" {
  tab = open_tab("/")
  click(tab, dot_at("S19"))
  tab.click("Jun")
  tab.reload()
  expect stories_added(tab) == 2.0 and tab.texts(css("#date")) == ["June 21"]
}

test "painting goes on when the browser can't save" {
  tab = open_tab("/")
  tab.set_storage_full(true)
  click(tab, dot_at("S19"))
  click(tab, dot_at("S17"))
  expect stories_added(tab) == 4.0
  tab.click("Undo")
  expect stories_added(tab) == 2.0
}

test "a blank sheet is empty, and Undo brings back the work that it replaced" {
  tab = open_tab("/")
  click(tab, dot_at("S19"))
  steps.start_on(tab, :blank)
  expect floor_area(tab) == "0 m²" and tab.is_visible("No place is protected yet")
  tab.click("Undo")
  expect stories_added(tab) == 2.0
}

test "a stroke that's under way keeps what another tab paints meanwhile" {
  set_time_limit(120s)
  (first, second) = (open_tab("/"), open_tab("/"))
  point_at(first, dot_at("S19"))
  first.pointer_down()
  click(second, dot_at("S17"))
  wait(100ms)
  first.pointer_up()
  wait(100ms)
  expect stories_added(first) == 4.0 and stories_added(second) == 4.0
  expect second.is_disabled("Undo")
}

test "a downloaded study opens again, and a damaged one changes nothing" {
  tab = open_tab("/")
  click(tab, dot_at("S19"))
  tab.click("Download")
  file = tab.downloads()[0]
  expect file.name == "Foundry Block.json"
  tab.click("Undo")

  steps.open_file(tab, file.text().replace(`"homes":13`, `"homes":99`))
  expect tab.is_visible("That file isn't a study from this page.") and stories_added(tab) == 0.0
  steps.open_file(tab, file.text())
  expect stories_added(tab) == 2.0
}

test "Undo brings back the day of the study that was replaced" {
  tab = open_tab("/")
  tab.click("Dec")
  steps.start_on(tab, :blank)
  expect tab.texts(css("#date")) == ["March 20"]
  tab.click("Undo")
  expect tab.texts(css("#sites, #date")) == ["Foundry Block", "December 21"]
}

test "work that an example replaced can be had back after a reload" {
  set_time_limit(120s)
  tab = open_tab("/")
  click(tab, dot_at("S19"))
  steps.start_on(tab, :blank)
  tab.reload()
  tab.click(css("#sites"))
  tab.click("Back to Foundry Block, 19,224 m²")
  expect stories_added(tab) == 2.0
}

test "each study that's been replaced can be had back whole, whatever has become of Undo" {
  set_time_limit(240s)
  tab = open_tab("/")
  towns = List.filled_by(6, seed => town(seed))
  for turn, study in towns {
    // It comes from a file or from another tab, and goes for the next file or for an example.
    if turn % 3 == 0 {
      store_study(tab, study, is_heard: turn == 0)
    } else {
      steps.open_file(tab, json.encode(study))
    }

    if turn % 3 == 2 { steps.start_on(tab, Example.all[turn % Example.all.size]) }
  }

  tab.reload()
  for study in towns {
    steps.go_back_to(tab, study.title)
    expect saved_study(tab) == study
  }

  // The examples weren't worked on, and the open study needs no way back.
  tab.click(css("#sites"))
  expect tab.count(role(:menuitem), showing: "Back to") == towns.size - 1
}

// A study's text as the page wrote it while a site had to be a rectangle. At first there were no
// least areas either.
fn old_text(study: Study, has_least_areas: Bool = false) -> Text {
  (plan, cells) = (study.plan, study.plan.site.cells())
  old_plan = json.fill(
    `{"site": {"from": ?, "to": ?}, "ground": ?, "stacks": ?, "existing": ?}`,
    cells[0],
    cells[cells.size - 1],
    plan.ground,
    plan.stacks,
    plan.existing,
  )
  fields = [
    ("title", json.encode(study.title)),
    ("plan", old_plan),
    ("latitude", json.encode(study.latitude)),
    ("day", json.encode(study.day)),
    ("minimums", json.encode(study.minimums)),
    ("target", json.encode(study.target)),
    ("least_areas", json.encode(study.least_areas)),
    ("names", json.encode(study.names)),
  ].filter(((name, _)) => has_least_areas or name != "least_areas")
  "\{{fields.map(((name, value)) => "\"{name}\":{value}").join(",")}}"
}

test "a study from before there were least areas is read as it was, and asks for none" {
  study = town(each(0..12), is_plain: true)
  expect json.try_decode<Study>(old_text(study)) == Study { ..study, least_areas: LeastAreas {} }
}

test "such a study opens from a file, from the browser and from the site menu" {
  set_time_limit(120s)
  var study = Example.foundry.study()
  lay(edit study.plan, "K12", "S19", :open)
  build(edit study.plan, "K12", "P19", 4)
  tab = open_blank_tab()
  match each("file", "browser", "menu") {
    "file" => {
      tab.visit("/")
      steps.open_file(tab, old_text(study))
    }
    "browser" => {
      tab.store(:local, "study", old_text(study))
      tab.visit("/")
    }
    else => {
      tab.store(:local, "shelf", `{"studies":[` + old_text(study) + "]}")
      tab.visit("/")
      tab.click(css("#sites"))
      tab.click("Back to Foundry Block, 26,064 m²")
    }
  }

  expect least_areas(tab) == ["0", "0", "0"]
  expect tab.texts(css("#floor-area, .brief h2")) == ["26,064 m²", "The brief is met on March 20"]
}

test "a Foundry Block that was downloaded before there was set-up is the same as today's" {
  text = old_text(Example.foundry.study(), has_least_areas: true)

  // This is the hash of a file that the old page downloaded.
  expect codec.hex(sha256.sha256(text))
    == "fc47ade3e7d796bd4fd01d4a2c2787b251b72c0a92208bbf77c828f072b1828d"
  expect json.try_decode<Study>(text) == Example.foundry.study()
}

test "an old file is refused if it has a neighbor inside its line, or my stories outside it" {
  text = old_text(Example.foundry.study())
  (sound, damaged) = each((`"from":230`, `"from":224`), (`"from":230`, `"from":231`))
  expect text.contains(sound) and json.try_decode<Study>(text.replace(sound, damaged)) is none
}

const unreadable_notice = "The study that was last saved here can't be read, so this is another."

test "a saved study that can't be read isn't swapped for an example without a word" {
  tab = open_blank_tab()
  tab.store(:local, "study", json.encode(town(0)).replace(`"day":`, `"day":999`))
  tab.visit("/")
  expect tab.is_visible(unreadable_notice)
}

test "whatever can't be read, and whenever it comes, it can be downloaded even after a stroke" {
  set_time_limit(240s)
  sound = json.encode(Example.foundry.study())
  damaged = [sound[..sound.size / 2], sound.replace("open", "pond"), "[]"]
  tab = open_tab("/")
  for turn in 0..6 {
    tab.store(:local, "study", sound)
    expect not tab.is_visible(unreadable_notice)
    tab.store(:local, "study", damaged[turn / 2])
    if turn % 2 == 1 { tab.reload() }
    wait(1m)
    click(tab, dot_at("S19"))
    expect tab.is_visible(unreadable_notice) and stories_added(tab) == 2.0
    tab.click("Download it")
    expect tab.downloads()[turn].text() == damaged[turn / 2]
  }
}

const unreadable_in_menu = "A study that was saved in the site menu can't be read."

test "a damaged study leaves the others in the site menu, and can be downloaded" {
  set_time_limit(240s)
  tab = open_in_plan()
  for title in ["A", "B", "C"] { make_scheme(tab, title) }
  sound = json.encode(scheme("B"))
  damaged = sound.replace(`"latitude":40.7`, `"latitude":91`)
  tab.store(
    :local,
    "shelf",
    (tab.stored(:local, "shelf") else "").replace(sound, damaged),
    is_heard: false,
  )
  tab.reload()
  expect ways_back(tab) == lines_of_schemes(["C", "A"]) and tab.is_visible(unreadable_in_menu)
  tab.click("Download it")
  expect tab.downloads()[0].text().contains(damaged)

  show_plan(tab)
  make_scheme(tab, "D")
  tab.reload()
  expect ways_back(tab) == lines_of_schemes(["D", "C", "A"])
    and not tab.is_visible(unreadable_in_menu)
}

// Ways to spoil a study's text that leave the menu's as JSON.
fn spoiled(text: Str) -> List<Text> {
  [
    text.replace(`"day":`, `"day":999`),
    text.replace("open", "pond"),
    text.replace(`"homes":13`, `"homes":99`),
    text.replace(`"title":`, `"heading":`),
    text.replace(`"day":`, `"day":1,"day":`),
    text.replace(`"names":`, `"names":7,"others":`),
    "[".repeat(200) + "]".repeat(200),
    "null",
  ]
}

test "whichever of the menu's studies are damaged, and however, the rest stay and all is offered" {
  set_time_limit(400s)
  var dice = random.new(0)
  tab = open_tab("/")
  for turn in 0..12 {
    var texts = List<Text>(), sound = List<Study>()
    count = 1 + dice.below(5)
    damaged_place = dice.below(count)
    for place in 0..count {
      study = scheme("S{turn}.{place}")
      if place == damaged_place or dice.below(4) == 0 {
        texts.push(spoiled(json.encode(study))[(turn + place - damaged_place).floor_mod(8)])
      } else {
        texts.push(json.encode(study))
        sound.push(study)
      }
    }

    // The damage is there at a reload, or comes from another tab, which this one may not hear.
    stored = `{"studies": [` + texts.join(", ") + "]}"
    store_study(tab, scheme("Mine"))
    tab.store(:local, "shelf", stored, is_heard: turn % 3 == 1)
    if turn % 3 == 0 { tab.reload() }
    if turn % 3 != 2 {
      expect ways_back(tab) == lines_of_schemes(sound.map(it => it.title[..]))
      expect tab.is_visible(unreadable_in_menu)
    }

    steps.start_on(tab, :blank)
    wait(1m)
    expect saved_menu(tab) == [scheme("Mine")] + sound
    tab.click("Download it")
    expect tab.downloads()[turn].text() == stored and not tab.is_visible(unreadable_in_menu)
  }
}

test "a menu that can't be read at all is offered too, beside an open study that can't be" {
  set_time_limit(120s)
  sound = menu_text([scheme("A")])
  stored = each(sound[..sound.size / 2], sound.replace("studies", "stud1es"), "[]", `{"studies":5}`)
  tab = open_blank_tab()
  tab.store(:local, "study", "?")
  tab.store(:local, "shelf", stored)
  tab.visit("/")
  expect tab.is_visible(unreadable_notice) and tab.is_visible(unreadable_in_menu)
  expect ways_back(tab).is_empty()
  for _ in 0..2 {
    tab.click(css("{notice_selector}:last-of-type button", text: "Download it"))
  }

  expect tab.downloads().map(it => it.text()).sorted() == [stored, "?"].sorted()
}
