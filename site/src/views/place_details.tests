import test_tabs { BrowserTab, css, open_tab }
import ../steps { set_up_wall_and_park }

with test_tabs

fn cells_below(tab: BrowserTab, place: Str) -> Text {
  tab.click(css(".place", showing: place))
  line = tab.texts(css("#cells-below")).join("")
  tab.click("All places")
  line
}

test "a place says how many of its cells get less than the minimum on the chosen day" {
  set_time_limit(120s)
  tab = open_tab("/")
  expect cells_below(tab, "Foundry Green") == "16 of its 48 cells get less than the minimum"
  expect cells_below(tab, "Cottage gardens") == "5 of its 14 cells get less than the minimum"
  expect cells_below(tab, "Alder Row yards") == "Every cell gets the minimum"
  tab.click("Jun")
  expect cells_below(tab, "Foundry Green") == "8 of its 48 cells get less than the minimum"
}

test "a cell that gets exactly the minimum isn't counted" {
  set_time_limit(120s)
  tab = open_tab("/")
  set_up_wall_and_park(tab)
  tab.click(css(".place", showing: "Park at O12"))
  tab.type("Parks need", "500")
  expect tab.texts(css("#cells-below")) == ["Every cell gets the minimum"]
  tab.type("Parks need", "510")
  expect tab.texts(css("#cells-below")) == ["1 of its 1 cell gets less than the minimum"]
}
