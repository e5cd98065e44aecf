import test_tabs { css, open_tab }
import ../drawing/colors { site_color, sun_colors }
import ../steps { color_at, plan_dot, point_at, set_up_wall_and_park }

with test_tabs

test "the shadow falls away from the sun, and is as long as the wall is high at 45 degrees" {
  set_time_limit(120s)
  tab = open_tab("/")
  set_up_wall_and_park(tab)
  expect steps.number_on(tab, "P18") == "10"
  tab.type("Time", "540")
  expect color_at(tab, plan_dot("P13")).red < 200
  expect color_at(tab, plan_dot("P11")) == site_color
    and color_at(tab, plan_dot("P19")) == site_color
  tab.type("Time", "900")
  expect color_at(tab, plan_dot("P23")).red < 200
  expect color_at(tab, plan_dot("P25")) == site_color
    and color_at(tab, plan_dot("P17")) == site_color
}

test "a park is colored, numbered and described by its hours of sun" {
  set_time_limit(120s)
  tab = open_tab("/")
  set_up_wall_and_park(tab)
  expect color_at(tab, plan_dot("O12")) == sun_colors[8]
  tab.click("Sun hours")
  expect steps.number_on(tab, "O12") == "8" and color_at(tab, plan_dot("P12")) == sun_colors[8]
  point_at(tab, plan_dot("O12"))
  expect tab.texts(css("#readout")) == ["O12 · Park, 8 h 20 min of sun"]
}

// The park can spare one ray, so it needs the one at 9:15, which is 48.75 degrees high. That's
// 30.8 m up after 27 m, and 37.6 m up after 33 m.
test "the headroom view shows how many more stories each cell could take" {
  set_time_limit(120s)
  tab = open_tab("/")
  set_up_wall_and_park(tab)
  tab.click("Headroom")
  expect ["O12", "O13", "O17", "O18", "P18", "R12"].map(it => steps.number_on(tab, it))
    == ["", "1", "9", "1", "20", "30"]
  expect color_at(tab, plan_dot("O18")) == Color(colors.HeadroomBand.tight.hex)
  point_at(tab, plan_dot("O18"))
  expect tab.texts(css("#readout")) == ["O18 · 10 stories of offices · headroom 1"]
}

test "the headroom that's shown follows a stroke that's under way, and goes back if it's dropped" {
  set_time_limit(120s)
  tab = open_tab("/")
  set_up_wall_and_park(tab)
  tab.click("Headroom")
  tab.type("Stories a stroke", "4")
  point_at(tab, plan_dot("O17"))
  tab.pointer_down()
  expect steps.number_on(tab, "O17") == "5"
  tab.press("escape")
  expect steps.number_on(tab, "O17") == "9"
}
