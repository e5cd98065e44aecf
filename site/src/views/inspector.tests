import test_tabs { BrowserTab, css, open_tab }
import ../steps { click, culprit_rows, plan_dot, show_plan }

with test_tabs

// J7 lies between North Terrace, which has H12, and Pattern Works, which has P8.
fn open_with_homes_on_j7() -> BrowserTab {
  tab = open_tab("/")
  show_plan(tab)
  click(tab, plan_dot("J7"))
  tab
}

fn inspect(tab: BrowserTab, address: Str) {
  tab.click("Inspect and turn")
  click(tab, plan_dot(address))
}

fn building_on(tab: BrowserTab, address: Str) -> Text {
  inspect(tab, address)
  "{tab.value("Name")}: {tab.texts(css("#facts"))[0]}"
}

test "a new building between two others leaves each its own name, floor area and shade" {
  set_time_limit(120s)
  tab = open_with_homes_on_j7()
  inspect(tab, "M15")
  rows = tab.texts(culprit_rows)
  expect tab.texts(css("#place-sun b")) == ["8 h 20 min"]
  expect rows[0] == "Pattern Works 2 h 1 min 1 h 22 min"
  expect not rows.any(row => row.contains("North Terrace"))
  expect tab.texts(css(".tone-culprit text"))
    == ["Pattern Works", "Casting House", "Union Hall", "Furnace Tower"]

  expect building_on(tab, "J7") == "Homes at J7: 2 stories, 6.6 m, with 72 m² of floor."
  expect building_on(tab, "H12") == "North Terrace: 5 stories, 16.5 m, with 4,680 m² of floor."
  expect building_on(tab, "P8") == "Pattern Works: 7 stories, 23.1 m, with 4,860 m² of floor."

  tab.click("Undo")
  inspect(tab, "M15")
  expect tab.texts(culprit_rows) == rows
}
