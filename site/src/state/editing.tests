import test_tabs { BrowserTab, css, open_tab }
import ../examples { Example }
import ../rules/samples { at }
import ../steps { click, dot_at, drag, enter, inspect_in_3d, saved_study, start_on, store_study }

with test_tabs

// Each way that the page has of changing the study.
type Change =
  | stroke
  | fill
  | name
  | target
  | least_area
  | minimum
  | latitude
  | line
  | bearing
  | title
  | day
  | undo
  | redo
  | start_over

fn in_set_up(tab: BrowserTab, steps: fn()) {
  tab.click("Set up the site")
  steps()
  tab.click("Done")
}

fn make(tab: BrowserTab, change: Change) {
  match change {
    :stroke => click(tab, dot_at("S17"))
    :fill => tab.click("Fill it with shops")
    :name => tab.type("Name", "Spire")
    :target => tab.type("Target", "99")
    :least_area => tab.type("Least area of yard", "99")
    :minimum => {
      tab.click("All places")
      tab.type("Yards need", "10")
    }
    :latitude => tab.type("Latitude", "10")
    :line => in_set_up(tab, () => drag(tab, dot_at("X1"), dot_at("H16")))
    :bearing => in_set_up(tab, () => tab.type("Bearing", "29"))
    :title => in_set_up(tab, () => tab.type("Title", "Mine"))
    :day => tab.click("Jun")
    :undo => tab.press_in(css("#model"), "ctrl+z")
    :redo => tab.press_in(css("#model"), "ctrl+shift+z")
    :start_over => start_on(tab, :blank)
  }

  tab.focus(css("#model"))
}

// Leaves Furnace Tower selected, with a step to undo and one to redo.
fn prepare(tab: BrowserTab) {
  store_study(tab, Example.foundry.study())
  for target in ["1", "2"] { enter(tab, "Target", target) }

  tab.click("Undo")
  inspect_in_3d(tab, "J24", stories: 15)
  tab.click("Raise homes")
}

test "any change, and then Undo, saves the same whether or not the tab heard of another's save" {
  set_time_limit(400s)
  tab = open_tab("/")
  for change in Change.all {
    // A fill builds nothing if the save that it missed has changed its figure.
    var newer = Example.foundry.study()
    newer.plan.raise(at(if change == :fill { "J23" } else { "J24" }), :offices, 5)
    var outcomes = List<List<Study>>()
    for is_heard in [true, false] {
      prepare(tab)
      store_study(tab, newer, is_heard: is_heard)
      make(tab, change)
      changed = saved_study(tab)
      for _ in 0..2 { make(tab, :undo) }
      outcomes.push([changed, saved_study(tab)])
    }

    expect (change, outcomes[0] == outcomes[1]) == (change, true)
    expect outcomes[0][1].plan == newer.plan
    if change == :fill { expect outcomes[1][0].plan.height(at("J24")) == 30 }
  }
}
