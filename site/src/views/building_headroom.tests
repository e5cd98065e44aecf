import json
import test_tabs { BrowserTab, css, open_blank_tab, open_tab }
import ../drawing/camera { Dot }
import ../examples { Example }
import ../rules/grid { address_of }
import ../rules/samples { at, between, build }
import ../rules/study { Study }
import ../steps {
  Hand, dot_at, enter, floor_area, inspect, inspect_in_3d, open_in_plan, paint, plan_dot, press,
  put_finger, saved_study, show_plan, start_on, store_study, tap,
}

with test_tabs

const height_limit = "Buildings stop at 30 stories."
const schoolyard = "Another story would leave too little sun for Schoolyard."

const out_of_date = "The building's headroom has just changed, so nothing was built."
const cell_out_of_date = "The cell's headroom has just changed, so nothing was built."
const fill_buttons = css("button[aria-label^='Fill the building with']")

fn raise_homes(tab: BrowserTab, from: Str, to: Str, stories: Int) {
  tab.type("Stories a stroke", "{stories}")
  paint(tab, "Raise homes", from, to)
}

fn small_block() -> Study {
  var study = Example.blank.study()
  build(edit study.plan, "J10", "K12", 4)
  study
}

// Paints the same as `small_block`.
fn open_small_block() -> BrowserTab {
  tab = open_in_plan()
  start_on(tab, :blank)
  raise_homes(tab, "J10", "K12", 4)
  tab
}

fn of_building(tab: BrowserTab) -> Text { tab.texts(css("#building-headroom")).join("") }
fn of_cell(tab: BrowserTab) -> Text { tab.texts(css("#cell-headroom")).join("") }
fn stories_on(tab: BrowserTab, address: Str) -> Int { saved_study(tab).plan.height(at(address)) }
fn headings(tab: BrowserTab) -> List<Text> { tab.texts(css(".details h3")) }

test "a building's headroom is above the cell's, and is the same from any of its cells" {
  set_time_limit(120s)
  tab = open_small_block()
  inspect(tab, "K12")
  expect headings(tab) == ["Headroom of the building", "Headroom at K12"]
  expect of_building(tab) == "This building could take 26 stories more, or 5,616 m². {height_limit}"
  expect tab.texts(css("#building-headroom b")) == ["26 stories more"]

  raise_homes(tab, "J10", "J10", 10)
  for address in ["J10", "K12"] {
    inspect(tab, address)
    expect of_building(tab)
      == "This building could take 16 stories more, or 3,456 m². {height_limit}"
  }

  expect of_cell(tab) == "By itself, this cell could take 26 stories more. {height_limit}"
  raise_homes(tab, "J10", "J10", 15)
  expect of_building(tab) == "This building could take 1 story more, or 216 m². {height_limit}"
}

test "a building may be full while one of its cells isn't" {
  set_time_limit(120s)
  tab = open_in_plan()
  inspect(tab, "H7")
  expect tab.value("Name") == "North Terrace"
  expect of_building(tab) == "This building is full. {schoolyard}" and tab.count(fill_buttons) == 0
  expect of_cell(tab).starts_with("By itself, this cell could take 3 stories more.")
  tab.click("Fill it with homes")
  expect stories_on(tab, "H7") == 8 and floor_area(tab) == "19,260 m²"
}

test "a building's headroom follows the bearing" {
  set_time_limit(120s)
  tab = open_in_plan()
  raise_homes(tab, "R10", "R11", 2)
  inspect(tab, "R10")
  expect of_building(tab)
    == "This building could take 2 stories more, or 144 m². Another story would leave too little sun for Foundry Green."

  tab.click("Set up the site")
  enter(tab, "Bearing", "90")
  expect of_building(tab) == "This building could take 28 stories more, or 2,016 m². {height_limit}"
  enter(tab, "Bearing", "180")
  expect of_building(tab)
    == "This building is full. Another story would leave too little sun for Anvil Playground."
}

test "a building's headroom follows the day, and a fill leaves the place that limits it its sun" {
  set_time_limit(120s)
  tab = open_in_plan()
  raise_homes(tab, "K10", "L11", 2)
  inspect(tab, "L11")
  expect of_building(tab) == "This building could take 11 stories more, or 1,584 m². {schoolyard}"
  tab.click("Jun")
  expect of_building(tab) == "This building could take 28 stories more, or 4,032 m². {height_limit}"

  tab.type("Day", "79")
  tab.click("Fill the building with homes")
  expect floor_area(tab) == "21,024 m²"
    and of_building(tab) == "This building is full. {schoolyard}"
  expect tab.is_visible("Every place has its minimum of sun")
  tab.click("All places")
  expect tab.texts(css(".place b"))[
    tab.texts(css(".place .name")).find("Schoolyard") else panic("it's listed")
  ] == "8 h 41 min"
}

test "a building's fill is one Undo, and is saved" {
  set_time_limit(120s)
  tab = open_small_block()
  inspect(tab, "K12")
  expect tab.texts(fill_buttons) == ["Homes", "Offices", "Shops"]
  tab.click("Fill the building with offices")
  expect floor_area(tab) == "6,480 m²"
  expect tab.texts(css(".uses div")) == ["Homes 864 m²", "Offices 5,616 m²", "Shops 0 m²"]
  expect of_building(tab) == "This building is full. {height_limit}"
    and tab.count(fill_buttons) == 0
  expect not tab.is_visible(out_of_date)

  tab.click("Undo")
  expect floor_area(tab) == "864 m²"
  tab.click("Redo")
  tab.reload()
  expect floor_area(tab) == "6,480 m²"
}

test "a stepped building keeps its steps, and its lower cells can still be filled" {
  set_time_limit(120s)
  tab = open_small_block()
  raise_homes(tab, "J10", "J10", 10)
  inspect(tab, "K12")
  tab.click("Fill the building with homes")
  expect ["J10", "J11", "J12", "K10", "K11", "K12"].map(it => stories_on(tab, it))
    == [30, 20, 20, 20, 20, 20]
  expect floor_area(tab) == "4,680 m²"
    and of_building(tab) == "This building is full. {height_limit}"
  expect of_cell(tab) == "By itself, this cell could take 10 stories more. {height_limit}"
  tab.click("Fill it with homes")
  expect stories_on(tab, "K12") == 30 and floor_area(tab) == "5,040 m²"
}

test "a filled building keeps its name and stays selected, and the one beside it isn't filled" {
  set_time_limit(120s)
  tab = open_small_block()
  inspect(tab, "J10")
  enter(tab, "Name", "Ash House")
  raise_homes(tab, "J13", "J13", 4)
  inspect(tab, "J13")
  expect headings(tab) == ["Headroom at J13"] and tab.count(fill_buttons) == 0

  inspect(tab, "J12")
  tab.click("Fill the building with shops")
  expect tab.value("Name") == "Ash House"
  expect tab.texts(css("#facts")) == ["30 stories, 99.0 m, with 6,480 m² of floor."]
  expect stories_on(tab, "J13") == 4 and floor_area(tab) == "6,624 m²"
}

test "the part of a building that has left the site has no headroom, and isn't filled" {
  set_time_limit(120s)
  tab = open_small_block()
  tab.click("Set up the site")
  paint(tab, "Take from site", "J12", "K12")
  tab.click("Done")
  inspect(tab, "J12")
  expect tab.value("Name") == "Neighbor at J12"
  expect headings(tab).is_empty() and tab.count(css(".details [role=group]")) == 0

  inspect(tab, "J10")
  expect of_building(tab) == "This building could take 26 stories more, or 3,744 m². {height_limit}"
  tab.click("Fill the building with shops")
  expect floor_area(tab) == "4,320 m²" and stories_on(tab, "J12") == 4
}

test "a building is filled by a finger, on a phone" {
  set_time_limit(120s)
  tab = open_blank_tab()
  tab.add_touch_screen()
  tab.resize(360, 740)
  tab.visit("/")
  store_study(tab, small_block())
  show_plan(tab)
  tab.tap("Inspect and turn")
  tap(tab, plan_dot("K12"))
  expect not tab.overflows_horizontally(css("html, .findings"))
  rows = tab.bounding_boxes(fill_buttons).map(it => it.y)
  expect rows == [rows[0], rows[0], rows[0]]
  tab.tap("Fill the building with shops")
  expect floor_area(tab) == "6,480 m²"
}

test "a building is filled by the keyboard" {
  set_time_limit(120s)
  tab = open_tab("/")
  store_study(tab, small_block())

  // The first arrow puts the cursor on M17.
  for key in ["i", "up", "up", "up", "left", "left", "left", "left", "left", "enter"] {
    tab.press_in(css("#model"), key)
  }

  tab.focus("Name")
  for key in ["tab", "tab", "enter"] { tab.press(key) }
  expect tab.texts(css(".uses div"))[1] == "Offices 5,616 m²" and tab.is_focused(css(".findings"))
  tab.press("ctrl+z")
  expect floor_area(tab) == "864 m²"
}

test "a building's fill drops another finger's stroke, and never adds other than what was shown" {
  set_time_limit(120s)
  tab = open_small_block()
  inspect(tab, "K12")
  tab.click("Raise homes")
  put_finger(tab, plan_dot("J10"))
  expect tab.texts(css("#building-headroom b")) == ["22 stories more"]
  tab.click("Fill the building with homes")
  tab.finger_up()
  expect floor_area(tab) == "864 m²" and tab.is_visible(out_of_date)
  expect tab.texts(css("#building-headroom b")) == ["26 stories more"]

  // This stroke makes no difference to the building.
  put_finger(tab, plan_dot("A1"))
  expect floor_area(tab) == "1,008 m²"
  tab.click("Fill the building with homes")
  tab.finger_up()
  expect floor_area(tab) == "6,480 m²"
}

test "a tab that missed another's save keeps that work, and fills only the building that it showed" {
  set_time_limit(120s)
  (added, is_filled) = each(("A1", true), ("J10", false), ("J13", false))
  tab = open_small_block()
  inspect(tab, "K12")
  var newer = small_block()
  build(edit newer.plan, added, added, 4)
  store_study(tab, newer, is_heard: false)
  tab.click("Fill the building with shops")
  if is_filled { build(edit newer.plan, "J10", "K12", 26, use: :shops) }
  expect saved_study(tab) == newer and tab.is_visible(out_of_date) != is_filled
  expect floor_area(tab) == if is_filled { "6,624 m²" } else { "1,008 m²" }
}

fn figures(tab: BrowserTab) -> List<Text> {
  tab.texts(css("#building-headroom b, #cell-headroom b"))
}

test "a name that's still being typed is taken, and the fill goes ahead only if it joins nothing" {
  set_time_limit(120s)
  (name, hand) = (each("Ash House", "Oak House"), each(Hand.mouse, Hand.finger))
  tab = open_small_block()
  inspect(tab, "J10")
  enter(tab, "Name", "Ash House")
  raise_homes(tab, "J13", "K13", 4)
  inspect(tab, "J13")
  expect of_building(tab).contains("26 stories more, or 1,872 m².")
  tab.type("Name", name)
  press(tab, "Fill the building with shops", hand, () => {})
  expect tab.value("Name") == name and saved_study(tab).names.get(at("K13")) == name
  if name == "Oak House" {
    expect floor_area(tab) == "3,024 m²" and not tab.is_visible(out_of_date)
    return
  }

  expect floor_area(tab) == "1,152 m²" and tab.is_visible(out_of_date)
  expect of_building(tab).contains("26 stories more, or 7,488 m².")
  press(tab, "Fill the building with shops", hand, () => {})
  expect floor_area(tab) == "8,640 m²"
}

test "a bearing that's still being typed is taken, and neither fill builds the figure that it changes" {
  set_time_limit(120s)
  (button, notice) =
    each(("Fill the building with homes", out_of_date), ("Fill it with homes", cell_out_of_date))
  tab = open_in_plan()
  raise_homes(tab, "K10", "L11", 2)
  tab.click("Set up the site")
  inspect(tab, "L11")
  expect figures(tab) == ["11 stories more", "14 stories more"]
  tab.type("Bearing", "10")
  tab.tap(button)
  expect saved_study(tab).bearing == 10
    and floor_area(tab) == "19,440 m²"
    and tab.is_visible(notice)
  expect figures(tab) == ["7 stories more", "8 stories more"]
}

test "a cell's fill builds nothing when the stroke that it drops had changed its figure" {
  set_time_limit(120s)
  tab = open_in_plan()
  start_on(tab, :blank)
  raise_homes(tab, "J10", "J10", 4)
  inspect(tab, "J10")
  tab.click("Raise homes")
  tab.type("Stories a stroke", "20")
  put_finger(tab, plan_dot("J10"))
  expect figures(tab) == ["6 stories more"]
  tab.click("Fill it with homes")
  tab.finger_up()
  expect floor_area(tab) == "144 m²" and tab.is_visible(cell_out_of_date)
  expect figures(tab) == ["26 stories more"]
}

// The middle of each roof that's marked as a part of the selected building.
fn marks(tab: BrowserTab, target: Str = ".selected-building polygon") -> List<Dot> {
  if tab.count(css(target)) == 0 { return [] }
  model = tab.bounding_box(css("#model"))
  scale = camera.picture_width / model.width
  tab.bounding_boxes(css(target)).map(it => Dot {
    x: (it.x + it.width / 2.0 - model.x) * scale,
    y: (it.y + it.height / 2.0 - model.y) * scale,
  })
}

fn are_on(found: [Dot], expected: [Dot]) -> Bool {
  found.size == expected.size
    and expected.all(a => found.any(b => (a.x - b.x).hypot(a.y - b.y) < 1.0))
}

test "every cell of the selected building is marked on every layer, and the mark follows the study" {
  set_time_limit(120s)
  cells = ["J10", "J11", "J12", "K10", "K11", "K12"].map(it => plan_dot(it))
  tab = open_small_block()
  raise_homes(tab, "M10", "M12", 4)
  expect marks(tab).is_empty()
  inspect(tab, "K12")
  for layer in ["Sun hours", "Headroom", "Shadows"] {
    tab.click(layer)
    expect are_on(marks(tab), cells) and are_on(marks(tab, ".selected"), [plan_dot("K12")])
  }

  tab.click("Set up the site")
  paint(tab, "Take from site", "J10", "J12")
  expect are_on(marks(tab), cells[3..])

  // On a neighbor's building or bare ground, only the cell is marked.
  for address in ["J11", "L11"] {
    inspect(tab, address)
    expect marks(tab).is_empty() and are_on(marks(tab, ".selected"), [plan_dot(address)])
  }
}

test "in 3D each mark is on its own roof, and one that's behind a tower is faint" {
  set_time_limit(120s)
  tab = open_tab("/")
  inspect_in_3d(tab, "J24", stories: 15)
  roofs = between("H22", "M26").cells().map(cell => {
    dot_at(address_of(cell), stories: if between("I23", "K25").has(cell) { 15 } else { 2 })
  })

  expect are_on(marks(tab), roofs)
  expect tab.count(css(".behind[data-roof=H23]")) == 1
  expect tab.count(css(".behind:is([data-roof=J24], [data-roof=L26])")) == 0
}
