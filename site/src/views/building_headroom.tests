import test_tabs { BrowserTab, css, open_tab }
import ../examples { Example }
import ../steps { enter, inspect, paint, plan_dot, show_plan, start_on }

with test_tabs

const height_limit = "Buildings stop at 30 stories."
const schoolyard = "Another story would leave too little sun for Schoolyard."

fn raise_homes(tab: BrowserTab, from: Str, to: Str, stories: Int) {
  tab.type("Stories a stroke", "{stories}")
  paint(tab, "Raise homes", from, to)
}

fn open_foundry() -> BrowserTab {
  tab = open_tab("/")
  show_plan(tab)
  tab
}

// The blank sheet, with 4 stories of homes on J10 to K12.
fn open_small_block() -> BrowserTab {
  tab = open_foundry()
  start_on(tab, :blank)
  raise_homes(tab, "J10", "K12", 4)
  tab
}

fn of_building(tab: BrowserTab) -> Text { tab.texts(css("#building-headroom")).join("") }
fn of_cell(tab: BrowserTab) -> Text { tab.texts(css("#cell-headroom")).join("") }
fn headings(tab: BrowserTab) -> List<Text> { tab.texts(css(".details h3")) }

test "a building's headroom is above the cell's, and is the same from any of its cells" {
  set_time_limit(120s)
  tab = open_small_block()
  inspect(tab, "K12")
  expect headings(tab) == ["Headroom of the building", "Headroom at K12"]
  expect of_building(tab) == "This building could take 26 stories more, or 5,616 m². {height_limit}"
  expect tab.texts(css("#building-headroom b")) == ["26 stories more"]

  raise_homes(tab, "J10", "J10", 10)
  for address in ["J10", "K12"] {
    inspect(tab, address)
    expect of_building(tab)
      == "This building could take 16 stories more, or 3,456 m². {height_limit}"
  }

  expect of_cell(tab) == "By itself, this cell could take 26 stories more. {height_limit}"
  raise_homes(tab, "J10", "J10", 15)
  expect of_building(tab) == "This building could take 1 story more, or 216 m². {height_limit}"
}

test "a building may be full while one of its cells isn't" {
  set_time_limit(120s)
  tab = open_foundry()
  inspect(tab, "H7")
  expect tab.value("Name") == "North Terrace"
  expect of_building(tab) == "This building is full. {schoolyard}"
  expect of_cell(tab).starts_with("By itself, this cell could take 3 stories more.")
}

test "a building's headroom follows the bearing" {
  set_time_limit(120s)
  tab = open_foundry()
  raise_homes(tab, "R10", "R11", 2)
  inspect(tab, "R10")
  expect of_building(tab)
    == "This building could take 2 stories more, or 144 m². Another story would leave too little sun for Foundry Green."

  tab.click("Set up the site")
  enter(tab, "Bearing", "90")
  expect of_building(tab) == "This building could take 28 stories more, or 2,016 m². {height_limit}"
  enter(tab, "Bearing", "180")
  expect of_building(tab)
    == "This building is full. Another story would leave too little sun for Anvil Playground."
}

test "a building's headroom follows the day" {
  set_time_limit(120s)
  tab = open_foundry()
  raise_homes(tab, "K10", "L11", 2)
  inspect(tab, "L11")
  expect of_building(tab) == "This building could take 11 stories more, or 1,584 m². {schoolyard}"
  tab.click("Jun")
  expect of_building(tab) == "This building could take 28 stories more, or 4,032 m². {height_limit}"
}
