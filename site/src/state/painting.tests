import test_tabs { css, open_tab }
import ../steps { click, dot_at, drag, point_at, stories_added }

with test_tabs

test "a box of offices is totaled as it's dragged, and is one step to undo" {
  tab = open_tab("/")
  tab.click("Raise offices")
  tab.type("Stories a stroke", "5")
  point_at(tab, dot_at("S19"))
  tab.pointer_down()
  point_at(tab, dot_at("S18"))
  expect stories_added(tab) == 10.0 and tab.is_visible("Adding 360 m²")
  point_at(tab, dot_at("R17"))
  tab.pointer_up()
  expect tab.texts(css(".uses div")) == ["Homes 10,476 m²", "Offices 4,968 m²", "Shops 4,788 m²"]
  tab.click("Undo")
  expect stories_added(tab) == 0.0 and tab.is_disabled("Undo")
  tab.click("Redo")
  expect stories_added(tab) == 30.0
}

test "a tower is lowered by its roof or its wall, and Shift does the opposite" {
  tab = open_tab("/")
  tab.click("Lower homes")
  drag(tab, dot_at("I23", stories: 15), dot_at("K25", stories: 15))
  expect stories_added(tab) == -18.0 and tab.texts(css("#apartments")) == ["≈ 115"]
  tab.key_down("shift")
  click(tab, dot_at("K24", stories: 9))
  expect stories_added(tab) == -16.0
}

test "a stroke that changes nothing says why, and leaves nothing to undo" {
  tab = open_tab("/")
  click(tab, dot_at("X17"))
  expect tab.is_visible("That's outside the site. Paint inside the brown line.")
  tab.click("Lower offices")
  click(tab, dot_at("J24", stories: 15))
  expect tab.is_visible("There are no offices to lower there.") and tab.is_disabled("Undo")
}

test "a second finger is ignored, and a touch that's interrupted paints nothing" {
  tab = open_tab("/")
  (first, second) = (dot_at("S19"), dot_at("S17"))
  tab.finger_down(css("#model"), first.x, first.y)
  tab.finger_down(css("#model"), second.x, second.y, finger: 2)
  tab.finger_up(finger: 2)
  expect stories_added(tab) == 2.0
  tab.cancel_touch()
  expect stories_added(tab) == 0.0 and tab.is_disabled("Undo")
}

test "a slider's changes are undone together, and the day is left alone" {
  tab = open_tab("/")
  tab.type("Latitude", "10")
  tab.type("Latitude", "20")
  tab.click("Jun")
  tab.click("Undo")
  expect tab.texts(css("#date, #latitude")) == ["June 21", "40.7° N"] and tab.is_disabled("Undo")
}
