import test_tabs { css, open_tab }
import ../steps {
  click, details_headings, dot_at, enter, fill_buttons, floor_area, headroom_of_building,
  headroom_of_cell, height_limit, inspect, inspect_in_3d, open_in_plan, open_small_block,
  open_wide_in_plan, raise_homes, schoolyard, stories_on,
}

with test_tabs

test "a street has its sun and no headroom, and open ground on the site has both" {
  set_time_limit(120s)
  facts = css(".details .name, #facts")
  tab = open_wide_in_plan()
  inspect(tab, "F10")
  expect tab.texts(facts) == ["Street at F10", "It gets 2 h of sun on March 20."]
  expect details_headings(tab).is_empty()
  inspect(tab, "K10")
  expect tab.texts(facts) == ["Open ground at K10", "It gets 6 h of sun on March 20."]
  expect headroom_of_cell(tab) == "By itself, this cell could take 13 stories more. {schoolyard}"
}

test "a neighbor has no headroom to fill" {
  tab = open_tab("/")
  inspect_in_3d(tab, "J24", stories: 15)
  expect tab.has_text(css("#cell-headroom"), "15 stories more. Buildings stop at 30 stories.")
  click(tab, dot_at("R30", stories: 2))
  expect tab.value("Name") == "Bus Depot" and tab.count(css("#cell-headroom")) == 0
}

test "a building's headroom is above the cell's, and is the same from any of its cells" {
  set_time_limit(120s)
  tab = open_small_block()
  inspect(tab, "K12")
  expect details_headings(tab) == ["Headroom of the building", "Headroom at K12"]
  expect headroom_of_building(tab)
    == "This building could take 26 stories more, or 5,616 m². {height_limit}"
  expect tab.texts(css("#building-headroom b")) == ["26 stories more"]

  raise_homes(tab, "J10", "J10", 10)
  for address in ["J10", "K12"] {
    inspect(tab, address)
    expect headroom_of_building(tab)
      == "This building could take 16 stories more, or 3,456 m². {height_limit}"
  }

  expect headroom_of_cell(tab) == "By itself, this cell could take 26 stories more. {height_limit}"
  raise_homes(tab, "J10", "J10", 15)
  expect headroom_of_building(tab)
    == "This building could take 1 story more, or 216 m². {height_limit}"
}

test "a building may be full while one of its cells isn't" {
  set_time_limit(120s)
  tab = open_in_plan()
  inspect(tab, "H7")
  expect tab.value("Name") == "North Terrace"
  expect headroom_of_building(tab) == "This building is full. {schoolyard}"
    and tab.count(fill_buttons) == 0
  expect headroom_of_cell(tab).starts_with("By itself, this cell could take 3 stories more.")
  tab.click("Fill it with homes")
  expect stories_on(tab, "H7") == 8 and floor_area(tab) == "19,260 m²"
}

test "a building's headroom follows the bearing" {
  set_time_limit(120s)
  tab = open_in_plan()
  raise_homes(tab, "R10", "R11", 2)
  inspect(tab, "R10")
  expect headroom_of_building(tab)
    == "This building could take 2 stories more, or 144 m². Another story would leave too little sun for Foundry Green."

  tab.click("Set up the site")
  enter(tab, "Bearing", "90")
  expect headroom_of_building(tab)
    == "This building could take 28 stories more, or 2,016 m². {height_limit}"
  enter(tab, "Bearing", "180")
  expect headroom_of_building(tab)
    == "This building is full. Another story would leave too little sun for Anvil Playground."
}
