import test_tabs { css, open_tab }
import ../steps { plan_dot, point_at, show_plan, stories_added }

with test_tabs

test "a nudge of the mouse doesn't carry off a stroke that the keyboard is making" {
  set_time_limit(120s)
  tab = open_tab("/")
  show_plan(tab)
  tab.click("Cell")
  point_at(tab, plan_dot("S17"))
  tab.press_in(css("#model"), "enter")
  point_at(tab, plan_dot("S26"))
  for key in ["up", "enter"] { tab.press(key) }
  expect stories_added(tab) == 4.0
}
