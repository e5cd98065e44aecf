import test_tabs { css, open_tab, wait }
import ../drawing/camera { Dot, model_angle }
import ../drawing/space { middle_of }
import ../rules/samples { at }
import ../steps {
  click, dot_at, drag, open_in_plan, plan_dot, point_at, saved_study, stories_added,
}

with test_tabs

test "two quick turns add up, and the plan puts north back at the top" {
  tab = open_tab("/")
  tab.set_frame_rate(4)
  tab.click("Turn right")
  tab.click("Turn right")
  wait(1s)
  expect tab.attribute(css(".compass g"), "transform") == "rotate(112)"
  steps.show_plan(tab)
  expect tab.attribute(css(".compass g"), "transform") == "rotate(0)"
}

test "the brush lands on the same cells in the plan, and when zoomed" {
  tab = open_in_plan()

  // Two of these six cells are in the park.
  drag(tab, plan_dot("J19"), plan_dot("L20"))
  expect stories_added(tab) == 8.0
  tab.click("Zoom")
  click(tab, plan_dot("N20"))
  expect stories_added(tab) == 10.0
}

test "dragging with no paint turns the model, and builds nothing" {
  tab = open_tab("/")
  tab.click("Inspect and turn")
  drag(tab, dot_at("S19"), dot_at("S10"))
  expect tab.attribute(css(".compass g"), "transform") != "rotate(22)" and stories_added(tab) == 0.0
}

fn dot_in_set_up(address: Str) -> Dot {
  Camera(model_angle, Plan(whole_grid)).project(middle_of(at(address), 0))
}

test "the view holds still while the line is moved and the tallest neighbors are raised" {
  set_time_limit(120s)
  tab = open_tab("/")
  tab.resize(each(1280, 360), 800)
  tab.click("Set up the site")
  tab.type("Stories a stroke", "30")
  for tool in ["Take from site", "Raise neighbors", "Add to site"] {
    tab.click(tool)
    point_at(tab, dot_in_set_up("X1"))
    before = tab.bounding_boxes(css("#model, .rim text:first-child"))
    tab.pointer_down()
    point_at(tab, dot_in_set_up("A32"))
    expect tab.bounding_boxes(css("#model, .rim text:first-child")) == before
    tab.pointer_up()
    expect tab.bounding_boxes(css("#model, .rim text:first-child")) == before
  }

  plan = saved_study(tab).plan
  expect plan.site.cells().size == 768 and plan.stacks[at("A1")].homes == 30
}
