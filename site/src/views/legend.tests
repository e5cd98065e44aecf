import test_tabs { BrowserTab, css }
import ../steps { open_wide_in_plan, plan_dot, point_at }

with test_tabs

fn readout(tab: BrowserTab) -> Text { tab.texts(css("#readout")).join("") }

test "the line under the model describes the cell that's pointed at, or the stroke that's held" {
  set_time_limit(120s)
  tab = open_wide_in_plan()
  point_at(tab, plan_dot("B10"))
  expect readout(tab) == "B10 · A neighbor's 3 stories"
  point_at(tab, plan_dot("J24"))
  expect readout(tab) == "J24 · 2 stories of shops · 13 stories of homes · headroom 15"

  tab.click("Lower homes")
  point_at(tab, plan_dot("I23"))
  tab.pointer_down()
  point_at(tab, plan_dot("K25"))
  expect readout(tab) == "Removing 648 m²"
  tab.press("escape")
  tab.pointer_up()

  point_at(tab, plan_dot("K10"))
  tab.pointer_down()
  expect readout(tab) == "No change in floor area"
  tab.pointer_up()
  expect steps.floor_area(tab) == "19,152 m²" and tab.is_disabled("Undo")
}
