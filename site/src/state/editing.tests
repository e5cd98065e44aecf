import json
import test_tabs { BrowserTab, css, open_tab }
import ../examples { Example }
import ../rules/samples { at, build }
import ../steps { click, dot_at, saved_study, stories_added }

with test_tabs

test "a tab that missed another's save doesn't erase it by trying another day" {
  set_time_limit(120s)
  tab = open_tab("/")
  var newer = Example.foundry.study()
  build(edit newer.plan, "S19", "S19", 5)
  tab.store(:local, "study", json.encode(newer), is_heard: false)
  tab.click("Jun")
  tab.reload()
  expect stories_added(tab) == 5.0
}

// Each way that the page has of changing the study.
type Change = stroke | fill | name | target | minimum | latitude | day | undo | redo | start_over

fn make(tab: BrowserTab, change: Change) {
  match change {
    :stroke => click(tab, dot_at("S17"))
    :fill => tab.click("Fill it with shops")
    :name => tab.type("Name", "Spire")
    :target => tab.type("Target", "99")
    :minimum => {
      tab.click("All places")
      tab.type("Yards need", "10")
    }
    :latitude => tab.type("Latitude", "10")
    :day => tab.click("Jun")
    :undo => tab.press_in(css("#model"), "ctrl+z")
    :redo => tab.press_in(css("#model"), "ctrl+shift+z")
    :start_over => {
      tab.click(css("#sites"))
      tab.click("Blank sheet")
    }
  }

  tab.focus(css("#model"))
}

// Leaves Furnace Tower selected, with a step to undo and one to redo.
fn prepare(tab: BrowserTab) {
  tab.store(:local, "study", json.encode(Example.foundry.study()))
  for target in ["1", "2"] {
    tab.type("Target", target)
    tab.press("enter")
  }

  tab.click("Undo")
  tab.click("Inspect and turn")
  click(tab, dot_at("J24", stories: 15))
  tab.click("Raise homes")
}

test "any change, and then Undo, saves the same whether or not the tab heard of another's save" {
  set_time_limit(240s)
  tab = open_tab("/")
  var newer = Example.foundry.study()
  newer.plan.raise(at("J24"), :offices, 5)
  for change in Change.all {
    var outcomes = List<List<Study>>()
    for is_heard in [true, false] {
      prepare(tab)
      tab.store(:local, "study", json.encode(newer), is_heard: is_heard)
      make(tab, change)
      changed = saved_study(tab)
      for _ in 0..2 { make(tab, :undo) }
      outcomes.push([changed, saved_study(tab)])
    }

    expect (change, outcomes[0] == outcomes[1]) == (change, true)
    expect outcomes[0][1].plan == newer.plan
  }
}
