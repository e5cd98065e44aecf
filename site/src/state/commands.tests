import test_tabs { css, open_tab, role }
import ../steps {
  click, dot_at, floor_area, height_limit, notices, open_wide_in_plan, plan_dot, point_at, start_on,
  stories_added,
}

with test_tabs

test "Escape or Undo in the middle of a drag drops just that stroke" {
  tab = open_tab("/")
  click(tab, dot_at("S17"))
  point_at(tab, dot_at("S19"))
  tab.pointer_down()
  tab.press(each("escape", "ctrl+z"))
  point_at(tab, dot_at("S20"))
  tab.pointer_up()
  expect stories_added(tab) == 2.0
}

test "the keyboard can inspect and paint, and a stroke that's left open is dropped" {
  tab = open_tab("/")
  tab.press_in(css("#model"), "down")
  for key in ["enter", "enter"] { tab.press(key) }
  expect tab.value("Name") == "Foundry Green"

  for key in ["escape", "o", "]", "down", "down", "down", "down", "enter", "right", "enter"] {
    tab.press(key)
  }

  expect stories_added(tab) == 6.0 and tab.has_text(css("#readout"), "Q18 · 3 stories of offices")

  tab.press("enter")
  expect stories_added(tab) == 9.0
  tab.press("tab")
  expect stories_added(tab) == 6.0
}

test "the keys choose the tool, the layer and the view, and keep a stroke from 1 to 30 stories" {
  set_time_limit(120s)
  stories = css(".toolbox output")
  tab = open_wide_in_plan()
  start_on(tab, :blank)
  for _ in 0..3 { tab.press_in(css("#model"), "[") }
  expect tab.texts(stories) == ["1 story"]
  tab.type("Stories a stroke", "29")
  for _ in 0..2 { tab.press_in(css("#model"), "]") }
  expect tab.texts(stories) == ["30 stories"]

  for key in ["s", "3"] { tab.press(key) }
  expect tab.attribute(role(:tab, "Headroom"), "aria-selected") == "true"
  for _ in 0..2 { click(tab, plan_dot("J10")) }
  expect tab.texts(css(".uses div"))[2] == "Shops 1,080 m²" and notices(tab).has(height_limit)
  tab.click("Undo")
  expect floor_area(tab) == "0 m²"

  tab.press_in(css("#model"), "v")
  expect tab.attribute("3D", "aria-pressed") == "true"
}

test "typing a name doesn't run shortcuts" {
  tab = open_tab("/")
  tab.click(css(".place", showing: "Foundry Green"))
  tab.press_in("Name", "x")
  expect tab.attribute("Raise homes", "aria-pressed") == "true"
}

test "help opens and closes" {
  tab = open_tab("/")
  tab.press("?")
  expect tab.is_visible(role(:dialog))
  expect tab.has_text(role(:dialog), "To keep two buildings apart")
  expect tab.has_text(role(:dialog), "To join a building")
  tab.click("Close")
  expect not tab.is_visible(role(:dialog))
}
