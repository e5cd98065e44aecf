import test_tabs { css, open_tab, role }
import ../steps { click, dot_at, point_at, stories_added }

with test_tabs

test "Escape or Undo in the middle of a drag drops just that stroke" {
  tab = open_tab("/")
  click(tab, dot_at("S17"))
  point_at(tab, dot_at("S19"))
  tab.pointer_down()
  tab.press(each("escape", "ctrl+z"))
  point_at(tab, dot_at("S20"))
  tab.pointer_up()
  expect stories_added(tab) == 2.0
}

test "the keyboard can inspect and paint, and a stroke that's left open is dropped" {
  tab = open_tab("/")
  tab.press_in(css("#model"), "down")
  for key in ["enter", "enter"] { tab.press(key) }
  expect tab.value("Name") == "Foundry Green"

  for key in ["escape", "o", "]", "down", "down", "down", "down", "enter", "right", "enter"] {
    tab.press(key)
  }

  expect stories_added(tab) == 6.0 and tab.has_text(css("#readout"), "Q18 · 3 stories of offices")

  tab.press("enter")
  expect stories_added(tab) == 9.0
  tab.press("tab")
  expect stories_added(tab) == 6.0
}

test "typing a name doesn't run shortcuts" {
  tab = open_tab("/")
  tab.click(css(".place", showing: "Foundry Green"))
  tab.press_in("Name", "x")
  expect tab.attribute("Raise homes", "aria-pressed") == "true"
}

test "help opens and closes" {
  tab = open_tab("/")
  tab.press("?")
  expect tab.is_visible(role(:dialog))
  expect tab.has_text(role(:dialog), "To keep two buildings apart")
  expect tab.has_text(role(:dialog), "To join a building")
  tab.click("Close")
  expect not tab.is_visible(role(:dialog))
}
