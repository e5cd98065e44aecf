import test_tabs { css, open_tab, wait }
import ../steps { click, dot_at, drag, plan_dot, stories_added }

with test_tabs

test "two quick turns add up, and the plan puts north back at the top" {
  tab = open_tab("/")
  tab.set_frame_rate(4)
  tab.click("Turn right")
  tab.click("Turn right")
  wait(1s)
  expect tab.attribute(css(".compass g"), "transform") == "rotate(112)"
  steps.show_plan(tab)
  expect tab.attribute(css(".compass g"), "transform") == "rotate(0)"
}

test "the brush lands on the same cells in the plan, and when zoomed" {
  tab = open_tab("/")
  steps.show_plan(tab)

  // Two of these six cells are in the park.
  drag(tab, plan_dot("J19"), plan_dot("L20"))
  expect stories_added(tab) == 8.0
  tab.click("Zoom")
  click(tab, plan_dot("N20"))
  expect stories_added(tab) == 10.0
}

test "dragging with no paint turns the model, and builds nothing" {
  tab = open_tab("/")
  tab.click("Inspect and turn")
  drag(tab, dot_at("S19"), dot_at("S10"))
  expect tab.attribute(css(".compass g"), "transform") != "rotate(22)" and stories_added(tab) == 0.0
}
