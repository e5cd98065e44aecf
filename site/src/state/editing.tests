import random
import test_tabs { BrowserTab, css, open_tab }
import ../examples { Example }
import ../rules/samples { at, build }
import ../rules/study { LeastAreas }
import ../steps {
  click, dot_at, drag, enter, inspect_in_3d, saved_study, start_on, store_study, stories_added,
}

with test_tabs

test "a tab that missed another's save doesn't erase it by trying another day" {
  set_time_limit(120s)
  tab = open_tab("/")
  var newer = Example.foundry.study()
  build(edit newer.plan, "S19", "S19", 5)
  store_study(tab, newer, is_heard: false)
  tab.click("Jun")
  tab.reload()
  expect stories_added(tab) == 5.0
}

// Each way that the page has of changing the study.
type Change =
  | stroke
  | fill
  | name
  | target
  | least_area
  | minimum
  | latitude
  | line
  | bearing
  | title
  | day
  | undo
  | redo
  | start_over

fn in_set_up(tab: BrowserTab, steps: fn()) {
  tab.click("Set up the site")
  steps()
  tab.click("Done")
}

fn make(tab: BrowserTab, change: Change) {
  match change {
    :stroke => click(tab, dot_at("S17"))
    :fill => tab.click("Fill it with shops")
    :name => tab.type("Name", "Spire")
    :target => tab.type("Target", "99")
    :least_area => tab.type("Least area of yard", "99")
    :minimum => {
      tab.click("All places")
      tab.type("Yards need", "10")
    }
    :latitude => tab.type("Latitude", "10")
    :line => in_set_up(tab, () => drag(tab, dot_at("X1"), dot_at("H16")))
    :bearing => in_set_up(tab, () => tab.type("Bearing", "29"))
    :title => in_set_up(tab, () => tab.type("Title", "Mine"))
    :day => tab.click("Jun")
    :undo => tab.press_in(css("#model"), "ctrl+z")
    :redo => tab.press_in(css("#model"), "ctrl+shift+z")
    :start_over => start_on(tab, :blank)
  }

  tab.focus(css("#model"))
}

// Leaves Furnace Tower selected, with a step to undo and one to redo.
fn prepare(tab: BrowserTab) {
  store_study(tab, Example.foundry.study())
  for target in ["1", "2"] { enter(tab, "Target", target) }

  tab.click("Undo")
  inspect_in_3d(tab, "J24", stories: 15)
  tab.click("Raise homes")
}

test "any change, and then Undo, saves the same whether or not the tab heard of another's save" {
  set_time_limit(400s)
  tab = open_tab("/")
  for change in Change.all {
    // A fill builds nothing if the save that it missed has changed its figure.
    var newer = Example.foundry.study()
    newer.plan.raise(at(if change == :fill { "J23" } else { "J24" }), :offices, 5)
    var outcomes = List<List<Study>>()
    for is_heard in [true, false] {
      prepare(tab)
      store_study(tab, newer, is_heard: is_heard)
      make(tab, change)
      changed = saved_study(tab)
      for _ in 0..2 { make(tab, :undo) }
      outcomes.push([changed, saved_study(tab)])
    }

    expect (change, outcomes[0] == outcomes[1]) == (change, true)
    expect outcomes[0][1].plan == newer.plan
    if change == :fill { expect outcomes[1][0].plan.height(at("J24")) == 30 }
  }
}

fn leave(tab: BrowserTab, way: Str) {
  match way {
    "reload" => tab.reload()
    "close" => tab.close()
    else => tab.hide()
  }
}

test "what's in any text field is saved, however the page is left" {
  set_time_limit(240s)
  way = each("reload", "close", "hide")
  for field in [
    "Name",
    "Target",
    "Least area of park",
    "Least area of playground",
    "Least area of yard",
  ] {
    tab = open_tab("/")
    click(tab, dot_at("R13"))
    expect tab.count(css("input:not([type=range], [type=file]), textarea")) == 5
    tab.type(field, "42")
    leave(tab, way)
  }

  kept = saved_study(open_tab("/"))
  expect kept.target == 42 and kept.names.get(at("R13")) == "42"
  expect kept.least_areas == LeastAreas { park: 42, playground: 42, yard: 42 }
}

test "so is what's in set-up's fields" {
  set_time_limit(240s)
  way = each("reload", "close", "hide")
  for field in ["Title", "Bearing"] {
    tab = open_tab("/")
    tab.click("Set up the site")
    expect tab.count(css(".set-up input")) == 2
    tab.type(field, "42")
    leave(tab, way)
  }

  kept = saved_study(open_tab("/"))
  expect kept.title == "42" and kept.bearing == 42
}

data Version { study: Study, was_opened: Bool = false }

test "in any run of changes, Undo and Redo move the day only as they pass to another study" {
  set_time_limit(240s)
  tab = open_tab("/")
  var versions: List<Version> = [Version { study: Example.foundry.study() }], now = 0
  var dice = random.new(0), studies_passed = 0
  for turn in 1..=80 {
    was = copy versions[now].study
    roll = dice.below(6)
    if roll == 0 or turn == 1 {
      tab.type("Day", "{100 + turn}")
      versions[now].study.day = 100 + turn
    } else if roll <= 2 {
      next = if roll == 1 {
        enter(tab, "Target", "{turn}")
        Study { ..was, target: turn }
      } else {
        example = Example.all[dice.below(Example.all.size)]
        start_on(tab, example)
        example.study()
      }

      if next == was { continue }
      versions.truncate(now + 1)
      versions.push(Version { study: next, was_opened: roll == 2 })
      now += 1
    } else {
      to = if roll == 3 { now + 1 } else { now - 1 }
      if not 0 <= to < versions.size { continue }
      tab.click(if to > now { "Redo" } else { "Undo" })
      if versions[max(now, to)].was_opened {
        studies_passed += 1
      } else {
        versions[to].study.day = was.day
      }

      now = to
    }

    expect saved_study(tab).day == versions[now].study.day
    expect saved_study(tab) == versions[now].study
  }

  expect studies_passed >= 8
}
