import test_tabs { BrowserTab, css, open_tab }
import ../steps { plan_dot, point_at, show_plan, start_on }

with test_tabs

fn open_wide() -> BrowserTab {
  tab = open_tab("/")
  tab.resize(1440, 900)
  tab
}

fn floor_area(tab: BrowserTab) -> Text { tab.texts(css("#floor-area"))[0] }

test "a double click on a place opens its details, and leaves its minimum" {
  tab = open_wide()
  row = css(".place", showing: "Alder Row yards")
  box = tab.bounding_box(row)
  tab.point_at(row, 1245.0 - box.x, 500.0 - box.y)
  tab.double_click(row)
  expect tab.value("Name") == "Alder Row yards"
  expect tab.texts(css(".minimum output")) == ["5 h 30 min"] and tab.is_disabled("Undo")
}

test "a double click in the site menu builds nothing, and one on the model is two strokes" {
  set_time_limit(120s)
  tab = open_wide()
  show_plan(tab)
  tab.click(css("#sites"))
  tab.double_click("Blank sheet")
  expect floor_area(tab) == "0 m²"
  tab.click("Undo")
  expect tab.texts(css("#sites")) == ["Foundry Block"] and tab.is_disabled("Undo")

  start_on(tab, :blank)
  point_at(tab, plan_dot("J10"))
  tab.double_click(css("#model"))
  expect floor_area(tab) == "144 m²"
}
