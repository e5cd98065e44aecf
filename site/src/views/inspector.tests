import test_tabs { BrowserTab, css, open_tab }
import ../steps {
  click, culprit_rows, drag, enter, inspect, open_in_plan, paint, plan_dot, show_plan, start_on,
  tap,
}

with test_tabs

// J7 lies between North Terrace, which has H12, and Pattern Works, which has P8.
fn open_with_homes_on_j7() -> BrowserTab {
  tab = open_in_plan()
  click(tab, plan_dot("J7"))
  tab
}

fn name_on(tab: BrowserTab, address: Str) -> Text {
  inspect(tab, address)
  tab.value("Name")
}

fn building_on(tab: BrowserTab, address: Str) -> Text {
  name = name_on(tab, address)
  "{name}: {tab.texts(css("#facts"))[0]}"
}

fn rename(tab: BrowserTab, address: Str, name: Str) {
  inspect(tab, address)
  enter(tab, "Name", name)
}

test "a new building between two others leaves each its own name, floor area and shade" {
  set_time_limit(120s)
  tab = open_with_homes_on_j7()
  inspect(tab, "M15")
  rows = tab.texts(culprit_rows)
  expect tab.texts(css("#place-sun b")) == ["8 h 20 min"]
  expect rows[0] == "Pattern Works 2 h 1 min 1 h 22 min"
  expect not rows.any(row => row.contains("North Terrace"))
  expect tab.texts(css(".tone-culprit text"))
    == ["Pattern Works", "Casting House", "Union Hall", "Furnace Tower"]

  expect building_on(tab, "J7") == "Homes at J7: 2 stories, 6.6 m, with 72 m² of floor."
  expect building_on(tab, "H12") == "North Terrace: 5 stories, 16.5 m, with 4,680 m² of floor."
  expect building_on(tab, "P8") == "Pattern Works: 7 stories, 23.1 m, with 4,860 m² of floor."

  tab.click("Undo")
  inspect(tab, "M15")
  expect tab.texts(culprit_rows) == rows
}

test "a ring of touching buildings is blamed one by one, after a reload too" {
  set_time_limit(120s)
  tab = open_with_homes_on_j7()
  drag(tab, plan_dot("H20"), plan_dot("H21"))
  drag(tab, plan_dot("N24"), plan_dot("O24"))
  if each(false, true) {
    tab.reload()
    show_plan(tab)
  }

  inspect(tab, "M15")
  expect tab.texts(css("#floor-area, #place-sun b")) == ["19,512 m²", "8 h 10 min"]
  expect tab.texts(culprit_rows) == [
    "Pattern Works 2 h 1 min 1 h 22 min",
    "Casting House 1 h 8 min 1 h 1 min",
    "Union Hall 29 min 0 min",
    "Furnace Tower 27 min 13 min",
    "Homes at N24 16 min 9 min",
    "Mill Cottages 13 min 0 min",
    "Print Works 10 min 0 min",
    "Bus Depot 7 min 0 min",
  ]
}

test "renaming a building leaves alone those that it touches" {
  set_time_limit(120s)
  tab = open_with_homes_on_j7()
  rename(tab, "H12", "Long Row")
  expect ["H12", "J7", "P8"].map(it => name_on(tab, it))
    == ["Long Row", "Homes at J7", "Pattern Works"]
  tab.click("Clear")
  click(tab, plan_dot("J7"))
  expect name_on(tab, "P8") == "Pattern Works"
}

test "a building joins the one whose name it's given, until Undo" {
  set_time_limit(120s)
  tab = open_with_homes_on_j7()
  rename(tab, "J7", "Pattern Works")
  for address in ["P8", "J7"] {
    expect building_on(tab, address) == "Pattern Works: 7 stories, 23.1 m, with 4,932 m² of floor."
  }

  tab.click("Undo")
  expect tab.value("Name") == "Homes at J7"
}

test "a building whose name is blanked joins an unnamed one, and the sun is the same" {
  set_time_limit(120s)
  tab = open_tab("/")
  start_on(tab, :blank)
  show_plan(tab)
  paint(tab, "Park", "J10", "K13")
  tab.click("Raise homes")
  tab.type("Stories a stroke", "4")
  drag(tab, plan_dot("M8"), plan_dot("N11"))
  rename(tab, "M8", "West")
  tab.click("Raise offices")
  tab.type("Stories a stroke", "8")
  drag(tab, plan_dot("M12"), plan_dot("N15"))
  inspect(tab, "J10")
  expect tab.texts(css("#place-sun b")) == ["6 h 30 min"]
  expect tab.texts(culprit_rows)
    == ["Offices at M12 3 h 45 min 3 h 28 min", "West 2 h 1 min 1 h 45 min"]
  expect tab.texts(css(".tone-culprit text")) == ["Offices at M12", "West"]

  rename(tab, "M8", "")
  expect tab.value("Name") == "Offices at M8"
  inspect(tab, "J10")
  expect tab.texts(css("#place-sun b")) == ["6 h 30 min"]
  expect tab.texts(culprit_rows) == ["Offices at M8 5 h 30 min 5 h 30 min"]
  expect tab.texts(css(".tone-culprit text")) == ["Offices at M8"]
}

test "a new park is part of the named one that it touches" {
  set_time_limit(120s)
  tab = open_in_plan()
  paint(tab, "Park", "Q16", "S19")
  expect tab.count(css(".place")) == 5
  expect name_on(tab, "S19") == "Foundry Green"
  expect tab.texts(css("#place-sun b")) == ["8 h 33 min"]
}

test "a name that's left half typed doesn't spread along the next stroke" {
  set_time_limit(120s)
  (named, other) = each(("R17", "R19"), ("R19", "R17"))
  tab = open_in_plan()
  click(tab, plan_dot(named))
  click(tab, plan_dot(other))
  inspect(tab, named)
  tab.click("Raise homes")
  tab.type("Name", "Lodge")
  gap = plan_dot("R18")
  uses_finger = each(false, true)
  if uses_finger { tap(tab, gap) } else { click(tab, gap) }
  expect building_on(tab, named) == "Lodge: 2 stories, 6.6 m, with 72 m² of floor."
}

test "names change no floor area, sun or headroom" {
  set_time_limit(120s)
  figures = css("#floor-area, .place b, .numbers")
  tab = open_with_homes_on_j7()
  tab.click("Headroom")
  before = tab.texts(figures)
  rename(tab, "J7", "Pattern Works")
  rename(tab, "R13", "Foundry Green")
  tab.click("All places")
  expect before.size == 7 and tab.texts(figures) == before
}
