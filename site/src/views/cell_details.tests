import test_tabs { css, open_tab }
import ../steps {
  click, dot_at, inspect, inspect_in_3d, open_in_plan, plan_dot, put_finger, set_up_wall_and_park,
  stories_added,
}

with test_tabs

test "filling a cell's headroom keeps every minimum, and one story more doesn't" {
  set_time_limit(120s)
  tab = open_tab("/")
  set_up_wall_and_park(tab)
  inspect(tab, "O17")
  expect tab.texts(css("#cell-headroom")) == [
    "By itself, this cell could take 9 stories more. Another story would leave too little sun for Park at O12.",
  ]

  tab.click("Fill it with homes")
  expect tab.texts(css("#facts")) == ["10 stories, 33.0 m, with 1,404 m² of floor."]
  expect tab.is_visible("Every place has its minimum of sun")
    and not tab.is_visible("Fill it with homes")

  tab.click("Raise homes")
  tab.type("Stories a stroke", "1")
  click(tab, plan_dot("O17"))
  expect tab.is_visible("Too little sun for Park at O12")
}

test "a neighbor has no headroom to fill" {
  tab = open_tab("/")
  inspect_in_3d(tab, "J24", stories: 15)
  expect tab.has_text(css("#cell-headroom"), "15 stories more. Buildings stop at 30 stories.")
  click(tab, dot_at("R30", stories: 2))
  expect tab.value("Name") == "Bus Depot" and tab.count(css("#cell-headroom")) == 0
}

test "headroom protects the neighbors' playgrounds and yards too" {
  set_time_limit(120s)
  (address, place) = each(("H12", "Schoolyard"), ("P26", "Cottage gardens"))
  tab = open_in_plan()
  inspect(tab, address)
  tab.click("Fill it with offices")
  expect tab.is_visible("Every place has its minimum of sun")

  tab.click("Raise homes")
  tab.type("Stories a stroke", "1")
  click(tab, plan_dot(address))
  expect tab.is_visible("Too little sun for {place}")
}

test "the glass column reaches as high as the cell could be built" {
  tab = open_tab("/")
  inspect_in_3d(tab, "J24", stories: 15)
  points = tab.attribute(css(".ghost-column polygon:last-child"), "points") else ""
  levels = points.words().list().filter_map(point => (try point.cut(',').1).to_float())
  expect ((levels[0] + levels[2]) / 2.0).is_near(dot_at("J24", stories: 30).y, 0.01)
}

test "a fill drops the stroke that another finger has under way, and never builds on the strength of it" {
  set_time_limit(120s)
  tab = open_in_plan()
  inspect(tab, "H12")

  // H12 has room for two stories, and would seem to have more with this stroke's two taken off it.
  tab.click("Lower homes")
  put_finger(tab, plan_dot("H12"))
  expect stories_added(tab) == -2.0
  tab.click("Fill it with homes")
  tab.finger_up()
  expect stories_added(tab) == 0.0
    and tab.is_visible("The cell's headroom has just changed, so nothing was built.")
  tab.click("Fill it with homes")
  expect stories_added(tab) == 2.0 and tab.is_visible("Every place has its minimum of sun")
}
