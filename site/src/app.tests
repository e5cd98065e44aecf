import test_tabs { css, open_tab }
import ./steps { drag, floor_area, paint, plan_dot, show_plan, start_on }

with test_tabs

// Foundry Block has 133 stories of shops, 108 of offices and 291 of homes, on a site of 240 cells.
test "the first screen totals the example" {
  tab = open_tab("/")
  expect tab.texts(css(".uses div")) == ["Homes 10,476 m²", "Offices 3,888 m²", "Shops 4,788 m²"]
  expect floor_area(tab) == "19,152 m²"
  expect tab.texts(css("#ratio")) == ["2.22 × the site's area"]
  expect tab.texts(css("#apartments")) == ["≈ 123"]

  // The whole bar is the target of 25,000 m².
  expect (tab.attribute(css(".mix :first-child"), "style") else "").contains("41.904%")
}

test "the page fits a phone, with a place's details open too" {
  tab = open_tab("/")
  tab.resize(360, 740)
  expect not tab.overflows_horizontally(css("html"))
  tab.click(css(".place", showing: "Foundry Green"))
  expect not tab.overflows_horizontally(css("html, .findings, .culprits"))
}

test "a sheet that's all park has the whole midnight sun, and one that's all towers is totaled" {
  set_time_limit(120s)
  tab = open_tab("/")
  start_on(tab, :blank)
  show_plan(tab)
  tab.type("City", "Tromsø")
  tab.click("Jun")
  tab.type("Stories a stroke", "30")
  drag(tab, plan_dot("A1"), plan_dot("X32"))
  expect tab.texts(css("#floor-area, #apartments")) == ["829,440 m²", "≈ 9,758"]

  paint(tab, "Park", "A1", "X32")
  tab.click(css(".place"))
  expect tab.texts(css("#place-sun b")) == ["24 h"]
    and tab.is_visible("No building shades it on this day.")
  tab.click("Dec")
  expect tab.texts(css("#place-sun b")) == ["0 min"]
    and tab.is_visible("The sun doesn't rise on this day.")
}

test "random use doesn't break the page" {
  set_time_limit(240s)
  tab = open_tab("/")
  tab.set_frame_rate(2)
  tab.run_random_steps(60)
}
