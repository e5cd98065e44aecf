import test_tabs { css, open_tab }
import ../examples { Example }
import ../rules/plan { Ground }
import ../rules/samples { at }
import ../steps {
  click, dot_at, drag, open_in_plan, plan_dot, point_at, put_finger, saved_study, stories_added,
}

with test_tabs

test "a box of offices is totaled as it's dragged, and is one step to undo" {
  tab = open_tab("/")
  tab.click("Raise offices")
  tab.type("Stories a stroke", "5")
  point_at(tab, dot_at("S19"))
  tab.pointer_down()
  point_at(tab, dot_at("S18"))
  expect stories_added(tab) == 10.0 and tab.is_visible("Adding 360 m²")
  point_at(tab, dot_at("R17"))
  tab.pointer_up()
  expect tab.texts(css(".uses div")) == ["Homes 10,476 m²", "Offices 4,968 m²", "Shops 4,788 m²"]
  tab.click("Undo")
  expect stories_added(tab) == 0.0 and tab.is_disabled("Undo")
  tab.click("Redo")
  expect stories_added(tab) == 30.0
}

test "a tower is lowered by its roof or its wall, and Shift does the opposite" {
  tab = open_tab("/")
  tab.click("Lower homes")
  drag(tab, dot_at("I23", stories: 15), dot_at("K25", stories: 15))
  expect stories_added(tab) == -18.0 and tab.texts(css("#apartments")) == ["≈ 115"]
  tab.key_down("shift")
  click(tab, dot_at("K24", stories: 9))
  expect stories_added(tab) == -16.0
}

test "a stroke that changes nothing says why, and leaves nothing to undo" {
  tab = open_tab("/")
  click(tab, dot_at("X17"))
  expect tab.is_visible("That's outside the site. Paint inside the brown line.")
  tab.click("Lower offices")
  click(tab, dot_at("J24", stories: 15))
  expect tab.is_visible("There are no offices to lower there.") and tab.is_disabled("Undo")
}

test "a second finger is ignored, and a touch that's interrupted paints nothing" {
  tab = open_tab("/")
  put_finger(tab, dot_at("S19"))
  put_finger(tab, dot_at("S17"), finger: 2)
  tab.finger_up(finger: 2)
  expect stories_added(tab) == 2.0
  tab.cancel_touch()
  expect stories_added(tab) == 0.0 and tab.is_disabled("Undo")
}

test "set-up's tools work by finger and by keyboard, and Shift does the opposite" {
  set_time_limit(120s)
  tab = open_in_plan()
  tab.click("Set up the site")
  put_finger(tab, plan_dot("H31"))
  to = plan_dot("I32")
  tab.finger_move(css("#model"), to.x, to.y)
  expect stories_added(tab) == 8.0 and tab.is_disabled("Undo")
  tab.finger_up()

  point_at(tab, plan_dot("H31"))
  tab.press_in(css("#model"), "shift+enter")
  for key in ["right", "enter"] { tab.press(key) }
  expect stories_added(tab) == 4.0

  // The cursor is on H32, which is a neighbor's again, with two stories.
  for (keys, height, ground) in [
    ("h ] enter enter", 5, Ground.open),
    ("shift+enter enter", 2, Ground.open),
    ("p enter enter", 0, Ground.park),
    ("x enter enter", 0, Ground.open),
  ] {
    for key in keys.words() { tab.press(key) }
    plan = saved_study(tab).plan
    expect plan.height(at("H32")) == height and plan.ground[at("H32")] == ground
  }

  expect tab.is_visible("Setting up the site") and stories_added(tab) == 4.0
}

test "switching modes drops another finger's stroke, and brings back that mode's tool" {
  set_time_limit(120s)
  tab = open_in_plan()
  tab.click("Raise shops")
  tab.click("Set up the site")
  tab.click("Take from site")
  put_finger(tab, plan_dot("H12"))
  expect stories_added(tab) == -5.0
  tab.click("Done")
  tab.finger_up()
  expect stories_added(tab) == 0.0 and tab.is_disabled("Undo")
  expect tab.attribute("Raise shops", "aria-pressed") == "true"
  tab.click("Set up the site")
  expect tab.attribute("Take from site", "aria-pressed") == "true"
}

test "in set-up, a stroke that changes nothing says why" {
  set_time_limit(120s)
  tab = open_in_plan()
  tab.click("Set up the site")
  for (tool, address, reason) in [
    ("Add to site", "J10", "That's already in the site."),
    ("Take from site", "F10", "That's already outside the site."),
    ("Clear", "H10", "That's inside the site. This tool works outside the brown line."),
    ("Raise neighbors", "F10", "Clear this ground before you build on it."),
    ("Lower neighbors", "E17", "There are no neighbors to lower there."),
  ] {
    steps.paint(tab, tool, address, address)
    expect tab.is_visible(reason) and tab.is_disabled("Undo")
  }
}

test "in set-up, a click on a place changes it if the tool can, and otherwise inspects it" {
  set_time_limit(240s)
  tab = open_in_plan()
  tab.click("Jun")
  tab.click("Set up the site")
  start = Example.foundry.study().plan
  for (tool, changed) in [
    ("Add to site", "D20"),
    ("Take from site", "M15"),
    ("Raise neighbors", ""),
    ("Park", "D20"),
    ("Playground", ""),
  ] {
    for address in ["M15", "D20"] {
      steps.paint(tab, tool, address, address)
      expect (saved_study(tab).plan != start) == (address == changed)
      expect tab.count(css("#place-sun")) == Int(address != changed)
      tab.click(if address == changed { "Undo" } else { "All places" })
    }
  }
}
