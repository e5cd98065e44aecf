import random
import test_tabs { BrowserTab, css, open_tab }
import ../examples { Example }
import ../rules/study { Study }
import ../steps {
  click, dot_at, enter, floor_area, open_wide, open_wide_in_plan, saved_study, start_on,
  stories_added,
}

with test_tabs

test "a slider's changes are undone together, and the day is left alone" {
  tab = open_tab("/")
  tab.type("Latitude", "10")
  tab.type("Latitude", "20")
  tab.click("Jun")
  tab.click("Undo")
  expect tab.texts(css("#date, #latitude")) == ["June 21", "40.7° N"] and tab.is_disabled("Undo")
}

// What the sliders show for parks, playgrounds and yards.
fn minimums(tab: BrowserTab) -> List<Text> { tab.texts(css(".minimum output")) }

test "a slider's changes are one step across a change of day, and not across another slider's" {
  set_time_limit(120s)
  tab = open_wide_in_plan()
  for minutes in ["400", "300"] { tab.type("Parks need", minutes) }
  tab.click("Jun")
  tab.type("Parks need", "200")
  tab.type("Yards need", "100")
  tab.type("Parks need", "60")

  for (parks, yards) in [
    ("3 h 20 min", "1 h 40 min"),
    ("3 h 20 min", "5 h 30 min"),
    ("8 h 10 min", "5 h 30 min"),
  ] {
    tab.click("Undo")
    expect minimums(tab) == [parks, "8 h 40 min", yards]
  }

  expect tab.is_disabled("Undo") and tab.texts(css("#date")) == ["June 21"]
}

test "Undo goes back just 200 steps" {
  set_time_limit(400s)
  tab = open_wide()
  start_on(tab, :blank)
  tab.reload()
  for target in 1..=201 { enter(tab, "Target", "{target}") }
  for _ in 0..200 { tab.click("Undo") }
  expect tab.is_disabled("Undo") and tab.value("Target") == "1"
}

test "a blank sheet is empty, and Undo brings back the work that it replaced" {
  tab = open_tab("/")
  click(tab, dot_at("S19"))
  start_on(tab, :blank)
  expect floor_area(tab) == "0 m²" and tab.is_visible("No place is protected yet")
  tab.click("Undo")
  expect stories_added(tab) == 2.0
}

test "Undo brings back the day of the study that was replaced" {
  tab = open_tab("/")
  tab.click("Dec")
  start_on(tab, :blank)
  expect tab.texts(css("#date")) == ["March 20"]
  tab.click("Undo")
  expect tab.texts(css("#sites, #date")) == ["Foundry Block", "December 21"]
}

// A version of the study, as the page should have it.
data Expected { study: Study, was_opened: Bool = false }

test "in any run of changes, Undo and Redo move the day only as they pass to another study" {
  set_time_limit(240s)
  tab = open_tab("/")
  var expected: List<Expected> = [Expected { study: Example.foundry.study() }], now = 0
  var dice = random.new(0), studies_passed = 0
  for turn in 1..=80 {
    was = copy expected[now].study
    roll = dice.below(6)
    if roll == 0 or turn == 1 {
      tab.type("Day", "{100 + turn}")
      expected[now].study.day = 100 + turn
    } else if roll <= 2 {
      next = if roll == 1 {
        enter(tab, "Target", "{turn}")
        Study { ..was, target: turn }
      } else {
        example = Example.all[dice.below(Example.all.size)]
        start_on(tab, example)
        example.study()
      }

      if next == was { continue }
      expected.truncate(now + 1)
      expected.push(Expected { study: next, was_opened: roll == 2 })
      now += 1
    } else {
      to = if roll == 3 { now + 1 } else { now - 1 }
      if not 0 <= to < expected.size { continue }
      tab.click(if to > now { "Redo" } else { "Undo" })
      if expected[max(now, to)].was_opened {
        studies_passed += 1
      } else {
        expected[to].study.day = was.day
      }

      now = to
    }

    expect saved_study(tab).day == expected[now].study.day
    expect saved_study(tab) == expected[now].study
  }

  expect studies_passed >= 8
}
