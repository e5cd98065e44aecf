import json
import random
import test_tabs { css, open_blank_tab, open_tab, role, wait }
import ../examples { Example }
import ../rules/study { BriefArea, Study }
import ../rules/towns { town }
import ../steps {
  click, dot_at, enter, floor_area, go_back_to, lines_of_schemes, make_scheme, menu_text,
  notice_selector, open_file, open_in_plan, open_wide_in_plan, open_with_menu, plan_dot, saved_menu,
  saved_study, scheme, show_plan, start_on, store_menu, store_study, stories_added,
  unreadable_notice, ways_back,
}

with test_tabs

test "work that an example replaced can be had back after a reload" {
  set_time_limit(120s)
  tab = open_tab("/")
  click(tab, dot_at("S19"))
  start_on(tab, :blank)
  tab.reload()
  tab.click(css("#sites"))
  tab.click("Back to Foundry Block, 19,224 m²")
  expect stories_added(tab) == 2.0
}

test "each study that's been replaced can be had back whole, whatever has become of Undo" {
  set_time_limit(240s)
  tab = open_tab("/")
  towns = List.filled_by(6, seed => town(seed))
  for turn, study in towns {
    // It comes from a file or from another tab, and goes for the next file or for an example.
    if turn % 3 == 0 {
      store_study(tab, study, is_heard: turn == 0)
    } else {
      open_file(tab, json.encode(study))
    }

    if turn % 3 == 2 { start_on(tab, Example.all[turn % Example.all.size]) }
  }

  tab.reload()
  for study in towns {
    go_back_to(tab, study.title)
    expect saved_study(tab) == study
  }

  // The examples weren't worked on, and the open study needs no way back.
  tab.click(css("#sites"))
  expect tab.count(role(:menuitem), showing: "Back to") == towns.size - 1
}

test "going back and forth between two schemes, on other days, leaves one line for each" {
  set_time_limit(240s)
  tab = open_in_plan()
  for title in ["A", "B", "C"] { make_scheme(tab, title) }
  for day in [21, 52, 111, 141, 172] {
    for title in ["B", "C"] {
      go_back_to(tab, title)
      tab.type("Day", "{day}")
    }
  }

  tab.reload()
  expect tab.texts(css("#sites")) == ["C"] and ways_back(tab) == lines_of_schemes(["B", "A"])
  go_back_to(tab, "B")
  expect tab.texts(css("#date")) == ["June 21"]

  go_back_to(tab, "A")
  expect saved_study(tab) == scheme("A")
  show_plan(tab)
  click(tab, plan_dot("L11"))
  go_back_to(tab, "C")
  expect ways_back(tab) == ["A, 19,296 m²", "B, 19,224 m²"]
}

test "with ten studies in the menu, going back loses none, and nor do its Undo and Redo" {
  set_time_limit(240s)
  tab = open_in_plan()
  for number in 0..10 { make_scheme(tab, "S{number}") }
  all_ten = List.filled_by(10, place => "S{9 - place}, 19,224 m²")
  swapped = ["Foundry Block, 19,224 m²"] + all_ten[..9]

  click(tab, plan_dot("L11"))
  go_back_to(tab, "S0")
  expect ways_back(tab) == swapped
  tab.click("Undo")
  expect ways_back(tab).sorted() == all_ten.sorted()
  tab.click("Redo")
  expect ways_back(tab) == swapped
  tab.click("Undo")
  tab.reload()
  expect tab.texts(css("#sites, #floor-area")) == ["Foundry Block", "19,224 m²"]
  expect ways_back(tab).sorted() == all_ten.sorted()
}

test "an example drops the oldest of eleven studies from the menu, and Undo doesn't bring it back" {
  set_time_limit(240s)
  tab = open_wide_in_plan()
  for number in 0..10 { make_scheme(tab, "S{number}") }
  nine = List.filled_by(9, place => "S{9 - place}, 19,224 m²")

  click(tab, plan_dot("L11"))
  start_on(tab, :blank)
  expect ways_back(tab) == ["Foundry Block, 19,224 m²"] + nine
  tab.click("Undo")
  expect floor_area(tab) == "19,224 m²" and ways_back(tab) == nine
  tab.click("Redo")
  expect floor_area(tab) == "0 m²" and ways_back(tab) == ["Foundry Block, 19,224 m²"] + nine
}

type Arrival = edit_of(target: Int) | from_menu | from_elsewhere

// A step of Undo's: the study that it led to, and how.
data Visit { title: Text, arrival: Arrival }

// What the page should have. Studies are told apart by their titles, and the
// blank sheet is never worked on.
data Desk { menu: List<Text>, latest: Map<Text, Study>, visits: List<Visit>, now: Int = 0 }

fn Desk.title(self) -> Text { @visits[@now].title }
fn Desk.is_on_work(self) -> Bool { @title() != "Blank sheet" }

fn Desk.record(edit self, take visit: Visit) {
  @visits.truncate(@now + 1)
  @visits.push(visit)
  @now += 1
}

fn Desk.pass_to(edit self, title: Str, keeps_last: Bool) {
  @menu.retain(other => other != title)
  if keeps_last and @is_on_work() { @menu.insert(0, @title()) }
}

fn Desk.open(edit self, take study: Study) {
  arrival: Arrival = if @menu.has(study.title) { :from_menu } else { :from_elsewhere }
  @pass_to(study.title, true)
  if arrival == :from_elsewhere { @menu.truncate(10) }
  @record(Visit { title: study.title, arrival })
  @latest[copy study.title] = study
}

fn Desk.step_to(edit self, to: Int) {
  (later, title) = (max(@now, to), copy @visits[to].title)
  match copy @visits[later].arrival {
    :edit_of(target) => {
      @visits[later].arrival = :edit_of(@latest[title].target)
      @latest[title].target = BriefArea(target)
    }
    :from_menu => @pass_to(title, true)
    :from_elsewhere => @pass_to(title, to > @now)
  }

  @now = to
}

test "in any run of steps, the menu has each study that was left, once and as it was left" {
  set_time_limit(400s)
  var dice = random.new(each(0, 1))
  titles = List.filled_by(10, number => "S{number}")
  var desk = Desk {
    menu: titles,
    latest: Map.of(titles + ["Mine"], title => (title, scheme(title))),
    visits: [Visit { title: "Mine", arrival: :from_elsewhere }],
  }

  tab = open_with_menu(scheme("Mine"), titles.map(title => scheme(title)))
  for turn in 1..=70 {
    roll = dice.below(16)
    listed = copy desk.latest[desk.menu[if roll < 2 { 0 } else { dice.below(desk.menu.size) }]]
    match roll {
      0..=3 => {
        go_back_to(tab, listed.title)
        desk.open(listed)
      }
      4 | 5 => {
        study = if roll == 4 { listed } else { scheme("F{turn}") }
        open_file(tab, json.encode(study))
        desk.open(study)
      }
      6 if desk.is_on_work() => {
        start_on(tab, :blank)
        desk.open(Example.blank.study())
      }
      7 if desk.is_on_work() => {
        enter(tab, "Target", "{turn}")
        desk.record(Visit {
          title: desk.title(),
          arrival: :edit_of(desk.latest[desk.title()].target),
        })

        desk.latest[desk.title()].target = turn
      }
      8..=10 if desk.is_on_work() => {
        tab.type("Day", "{100 + turn}")
        desk.latest[desk.title()].day = 100 + turn
      }
      11..=13 if desk.now > 0 => for _ in 0..min(desk.now, roll - 10) {
        tab.click("Undo")
        desk.step_to(desk.now - 1)
      }
      _ if desk.now + 1 < desk.visits.size => {
        tab.click("Redo")
        desk.step_to(desk.now + 1)
      }
      else => continue
    }

    expect (turn, saved_menu(tab).map(it => it.title)) == (turn, desk.menu)
    expect saved_menu(tab) == desk.menu.map(title => desk.latest[title])
    expect saved_study(tab) == desk.latest[desk.title()]
  }

  tab.reload()
  expect ways_back(tab) == lines_of_schemes(desk.menu.map(title => title[..]))
}

test "Undo takes a study from the menu on the day that it was last left on" {
  set_time_limit(120s)
  tab = open_with_menu(scheme("A"), [scheme("B")])
  for title in ["B", "A"] { go_back_to(tab, title) }
  tab.click("Jun")
  for _ in 0..2 { tab.click("Undo") }
  expect saved_study(tab) == Study { ..scheme("A"), day: 172 } and saved_menu(tab) == [scheme("B")]
}

test "making the same scheme again, and undoing that, leaves the first in the menu" {
  set_time_limit(120s)
  tab = open_with_menu(Example.foundry.study(), [scheme("Foundry Block"), scheme("B")])
  show_plan(tab)
  click(tab, plan_dot("K10"))
  go_back_to(tab, "B")
  for _ in 0..2 { tab.click("Undo") }
  expect ways_back(tab) == lines_of_schemes(["B", "Foundry Block"])
}

test "a menu that was saved with the open study in it, and copies on other days, loses none" {
  set_time_limit(120s)
  in_june = Study { ..scheme("B"), day: 172 }
  tab = open_with_menu(scheme("A"), [in_june, scheme("A"), scheme("B")])
  expect ways_back(tab) == lines_of_schemes(["B", "B"])
  tab.click(css("#sites"))
  tab.click(css("[role=menuitem]:last-child"))
  expect saved_study(tab) == scheme("B") and saved_menu(tab) == [scheme("A"), in_june]
}

test "going back in a tab that missed another's swap pushes nothing out of a full menu" {
  set_time_limit(120s)
  others = List.filled_by(9, number => scheme("S{number}"))
  tab = open_with_menu(scheme("A"), [scheme("B")] + others)
  changed = Study { ..scheme("B"), target: 7 }
  store_study(tab, changed, is_heard: false)
  store_menu(tab, [scheme("A")] + others, is_heard: false)
  go_back_to(tab, "B")
  expect saved_study(tab) == scheme("B") and saved_menu(tab) == [changed, scheme("A")] + others
}

test "a study that's gone back to while the browser can't save is still there after a reload" {
  set_time_limit(120s)
  tab = open_with_menu(Example.blank.study(), [scheme("B")])
  tab.set_storage_full(true)
  go_back_to(tab, "B")
  expect tab.texts(css("#sites")) == ["B"]
  tab.reload()
  expect ([saved_study(tab)] + saved_menu(tab)).has(scheme("B"))
}

const unreadable_in_menu = "A study that was saved in the site menu can't be read."

test "a damaged study leaves the others in the site menu, and can be downloaded" {
  set_time_limit(240s)
  tab = open_in_plan()
  for title in ["A", "B", "C"] { make_scheme(tab, title) }
  sound = json.encode(scheme("B"))
  damaged = sound.replace(`"latitude":40.7`, `"latitude":91`)
  tab.store(
    :local,
    "shelf",
    (tab.stored(:local, "shelf") else "").replace(sound, damaged),
    is_heard: false,
  )
  tab.reload()
  expect ways_back(tab) == lines_of_schemes(["C", "A"]) and tab.is_visible(unreadable_in_menu)
  tab.click("Download it")
  expect tab.downloads()[0].text().contains(damaged)

  show_plan(tab)
  make_scheme(tab, "D")
  tab.reload()
  expect ways_back(tab) == lines_of_schemes(["D", "C", "A"])
    and not tab.is_visible(unreadable_in_menu)
}

// Ways to spoil a study's text that leave the menu's as JSON.
fn spoiled(text: Str) -> List<Text> {
  [
    text.replace(`"day":`, `"day":999`),
    text.replace("open", "pond"),
    text.replace(`"homes":13`, `"homes":99`),
    text.replace(`"title":`, `"heading":`),
    text.replace(`"day":`, `"day":1,"day":`),
    text.replace(`"names":`, `"names":7,"others":`),
    "[".repeat(200) + "]".repeat(200),
    "null",
  ]
}

test "whichever of the menu's studies are damaged, and however, the rest stay and all is offered" {
  set_time_limit(400s)
  var dice = random.new(0)
  tab = open_tab("/")
  for turn in 0..12 {
    var texts = List<Text>(), sound = List<Study>()
    count = 1 + dice.below(5)
    damaged_place = dice.below(count)
    for place in 0..count {
      study = scheme("S{turn}.{place}")
      if place == damaged_place or dice.below(4) == 0 {
        texts.push(spoiled(json.encode(study))[(turn + place - damaged_place).floor_mod(8)])
      } else {
        texts.push(json.encode(study))
        sound.push(study)
      }
    }

    // The damage is there at a reload, or comes from another tab, which this one may not hear.
    stored = `{"studies": [` + texts.join(", ") + "]}"
    store_study(tab, scheme("Mine"))
    tab.store(:local, "shelf", stored, is_heard: turn % 3 == 1)
    if turn % 3 == 0 { tab.reload() }
    if turn % 3 != 2 {
      expect ways_back(tab) == lines_of_schemes(sound.map(it => it.title[..]))
      expect tab.is_visible(unreadable_in_menu)
    }

    start_on(tab, :blank)
    wait(1m)
    expect saved_menu(tab) == [scheme("Mine")] + sound
    tab.click("Download it")
    expect tab.downloads()[turn].text() == stored and not tab.is_visible(unreadable_in_menu)
  }
}

test "when neither the site menu nor the open study can be read, both are offered as downloads" {
  set_time_limit(120s)
  sound = menu_text([scheme("A")])
  stored = each(sound[..sound.size / 2], sound.replace("studies", "stud1es"), "[]", `{"studies":5}`)
  tab = open_blank_tab()
  tab.store(:local, "study", "?")
  tab.store(:local, "shelf", stored)
  tab.visit("/")
  expect tab.is_visible(unreadable_notice) and tab.is_visible(unreadable_in_menu)
  expect ways_back(tab).is_empty()
  for _ in 0..2 {
    tab.click(css("{notice_selector}:last-of-type button", text: "Download it"))
  }

  expect tab.downloads().map(it => it.text()).sorted() == [stored, "?"].sorted()
}
