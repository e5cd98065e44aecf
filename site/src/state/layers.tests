import test_tabs { BrowserTab, css, open_tab, wait }
import ../drawing/camera { Dot }
import ../drawing/colors { site_color, site_line_color, sun_colors }
import ../steps { color_at, dot_at, paint, plan_dot, point_at, set_up_wall_and_park, show_plan }

with test_tabs

test "the shadow falls away from the sun, and is as long as the wall is high at 45 degrees" {
  set_time_limit(120s)
  tab = open_tab("/")
  set_up_wall_and_park(tab)
  expect steps.number_on(tab, "P18") == "10"
  tab.type("Time", "540")
  expect color_at(tab, plan_dot("P13")).red < 200
  expect color_at(tab, plan_dot("P11")) == site_color
    and color_at(tab, plan_dot("P19")) == site_color
  tab.type("Time", "900")
  expect color_at(tab, plan_dot("P23")).red < 200
  expect color_at(tab, plan_dot("P25")) == site_color
    and color_at(tab, plan_dot("P17")) == site_color
}

test "a park is colored, numbered and described by its hours of sun" {
  set_time_limit(120s)
  tab = open_tab("/")
  set_up_wall_and_park(tab)
  expect color_at(tab, plan_dot("O12")) == sun_colors[8]
  tab.click("Sun hours")
  expect steps.number_on(tab, "O12") == "8" and color_at(tab, plan_dot("P12")) == sun_colors[8]
  point_at(tab, plan_dot("O12"))
  expect tab.texts(css("#readout")) == ["O12 · Park, 8 h 20 min of sun"]
}

// The park can spare one ray, so it needs the one at 9:15, which is 48.75 degrees high. That's
// 30.8 m up after 27 m, and 37.6 m up after 33 m.
test "the headroom view shows how many more stories each cell could take" {
  set_time_limit(120s)
  tab = open_tab("/")
  set_up_wall_and_park(tab)
  tab.click("Headroom")
  expect ["O12", "O13", "O17", "O18", "P18", "R12"].map(it => steps.number_on(tab, it))
    == ["", "1", "9", "1", "20", "30"]
  expect color_at(tab, plan_dot("O18")) == Color(colors.HeadroomBand.tight.hex)
  point_at(tab, plan_dot("O18"))
  expect tab.texts(css("#readout")) == ["O18 · 10 stories of offices · headroom 1"]
}

test "the headroom that's shown follows a stroke that's under way, and goes back if it's dropped" {
  set_time_limit(120s)
  tab = open_tab("/")
  set_up_wall_and_park(tab)
  tab.click("Headroom")
  tab.type("Stories a stroke", "4")
  point_at(tab, plan_dot("O17"))
  tab.pointer_down()
  expect steps.number_on(tab, "O17") == "5"
  tab.press("escape")
  expect steps.number_on(tab, "O17") == "9"
}

fn is_line_between(tab: BrowserTab, a: Dot, b: Dot) -> Bool {
  color_at(tab, Dot { x: (a.x + b.x) / 2.0, y: (a.y + b.y) / 2.0 }) == site_line_color
}

test "the line is drawn around the site and around a hole in it, in plan and in 3D" {
  set_time_limit(120s)
  tab = open_tab("/")
  tab.resize(1280, 800, pixel_ratio: 2.0)
  show_plan(tab)
  expect not is_line_between(tab, plan_dot("N15"), plan_dot("O15"))
  tab.click("Set up the site")
  paint(tab, "Take from site", "M15", "N16")
  tab.click("Done")
  for (a, b) in [("N15", "O15"), ("M14", "M15"), ("G12", "H12"), ("S18", "T18"), ("P6", "P7")] {
    expect is_line_between(tab, plan_dot(a), plan_dot(b))
  }

  expect not is_line_between(tab, plan_dot("M15"), plan_dot("M16"))
  tab.click("3D")
  wait(1s)

  // North Terrace hides the last of these.
  for (a, b) in [("N15", "O15"), ("M14", "M15"), ("S18", "T18"), ("G12", "H12")] {
    expect is_line_between(tab, dot_at(a), dot_at(b))
  }
}

test "a dash of the line gives way to a number on the roof that hides it" {
  set_time_limit(120s)
  tab = open_tab("/")

  // In a smaller window, a dash's middle pixel is blended with its white border.
  tab.resize(2560, 1700)
  expect is_line_between(tab, dot_at("I6"), dot_at("I7"))
  tab.click("Headroom")
  expect not is_line_between(tab, dot_at("I6"), dot_at("I7"))
  expect is_line_between(tab, dot_at("G12"), dot_at("H12"))
}
