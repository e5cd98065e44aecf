import test_tabs { BrowserTab, css, open_blank_tab, open_tab, wait }
import ../examples { Example }
import ../rules/building_headroom { building_headroom_at }
import ../rules/findings { headrooms_of }
import ../rules/grid { Cell, Stories }
import ../rules/samples { at, build }
import ../rules/study { Study }
import ../rules/sun { Bearing }
import ../steps {
  Hand, click, details_headings, enter, fill_buttons, floor_area, goals, headroom_of_building,
  headroom_of_cell, height_limit, inspect, notices, open_in_plan, open_small_block,
  open_wide_in_plan, open_with_menu, paint, plan_dot, press, put_finger, raise_homes, saved_study,
  schoolyard, set_up_wall_and_park, show_plan, small_block, start_on, store_study, stories_added,
  stories_on, tap,
}

with test_tabs

const building_out_of_date = "The building's headroom has just changed, so nothing was built."
const cell_out_of_date = "The cell's headroom has just changed, so nothing was built."

// This is README.md's example.
test "filling a new building brings the floor area nearer the target, and leaves every place its sun" {
  set_time_limit(120s)
  tab = open_wide_in_plan()
  paint(tab, "Raise homes", "K10", "L11")
  expect floor_area(tab) == "19,440 m²"
  inspect(tab, "L11")
  expect headroom_of_building(tab)
    == "This building could take 11 stories more, or 1,584 m². {schoolyard}"
  tab.click("Fill the building with homes")
  expect floor_area(tab) == "21,024 m²"
  expect goals(tab)
    == ["3,976 m² of floor area still to find", "Every place has its minimum of sun"]
}

test "filling a cell's headroom keeps every minimum, and one story more doesn't" {
  set_time_limit(120s)
  tab = open_tab("/")
  set_up_wall_and_park(tab)
  inspect(tab, "O17")
  expect tab.texts(css("#cell-headroom")) == [
    "By itself, this cell could take 9 stories more. Another story would leave too little sun for Park at O12.",
  ]

  tab.click("Fill it with homes")
  expect tab.texts(css("#facts")) == ["10 stories, 33.0 m, with 1,404 m² of floor."]
  expect tab.is_visible("Every place has its minimum of sun")
    and not tab.is_visible("Fill it with homes")

  tab.click("Raise homes")
  tab.type("Stories a stroke", "1")
  click(tab, plan_dot("O17"))
  expect tab.is_visible("Too little sun for Park at O12")
}

test "headroom protects the neighbors' playgrounds and yards too" {
  set_time_limit(120s)
  (address, place) = each(("H12", "Schoolyard"), ("P26", "Cottage gardens"))
  tab = open_in_plan()
  inspect(tab, address)
  tab.click("Fill it with offices")
  expect tab.is_visible("Every place has its minimum of sun")

  tab.click("Raise homes")
  tab.type("Stories a stroke", "1")
  click(tab, plan_dot(address))
  expect tab.is_visible("Too little sun for {place}")
}

test "a building's headroom follows the day, and a fill leaves the place that limits it its sun" {
  set_time_limit(120s)
  tab = open_in_plan()
  raise_homes(tab, "K10", "L11", 2)
  inspect(tab, "L11")
  expect headroom_of_building(tab)
    == "This building could take 11 stories more, or 1,584 m². {schoolyard}"
  tab.click("Jun")
  expect headroom_of_building(tab)
    == "This building could take 28 stories more, or 4,032 m². {height_limit}"

  tab.type("Day", "79")
  tab.click("Fill the building with homes")
  expect floor_area(tab) == "21,024 m²"
    and headroom_of_building(tab) == "This building is full. {schoolyard}"
  expect tab.is_visible("Every place has its minimum of sun")
  tab.click("All places")
  expect tab.texts(css(".place b"))[
    tab.texts(css(".place .name")).find("Schoolyard") else panic("it's listed")
  ] == "8 h 41 min"
}

test "a building's fill is one Undo, and is saved" {
  set_time_limit(120s)
  tab = open_small_block()
  inspect(tab, "K12")
  expect tab.texts(fill_buttons) == ["Homes", "Offices", "Shops"]
  tab.click("Fill the building with offices")
  expect floor_area(tab) == "6,480 m²"
  expect tab.texts(css(".uses div")) == ["Homes 864 m²", "Offices 5,616 m²", "Shops 0 m²"]
  expect headroom_of_building(tab) == "This building is full. {height_limit}"
    and tab.count(fill_buttons) == 0
  expect not tab.is_visible(building_out_of_date)

  tab.click("Undo")
  expect floor_area(tab) == "864 m²"
  tab.click("Redo")
  tab.reload()
  expect floor_area(tab) == "6,480 m²"
}

test "a stepped building keeps its steps, and its lower cells can still be filled" {
  set_time_limit(120s)
  tab = open_small_block()
  raise_homes(tab, "J10", "J10", 10)
  inspect(tab, "K12")
  tab.click("Fill the building with homes")
  expect ["J10", "J11", "J12", "K10", "K11", "K12"].map(it => stories_on(tab, it))
    == [30, 20, 20, 20, 20, 20]
  expect floor_area(tab) == "4,680 m²"
    and headroom_of_building(tab) == "This building is full. {height_limit}"
  expect headroom_of_cell(tab) == "By itself, this cell could take 10 stories more. {height_limit}"
  tab.click("Fill it with homes")
  expect stories_on(tab, "K12") == 30 and floor_area(tab) == "5,040 m²"
}

test "a filled building keeps its name and stays selected, and the one beside it isn't filled" {
  set_time_limit(120s)
  tab = open_small_block()
  inspect(tab, "J10")
  enter(tab, "Name", "Ash House")
  raise_homes(tab, "J13", "J13", 4)
  inspect(tab, "J13")
  expect details_headings(tab) == ["Headroom at J13"] and tab.count(fill_buttons) == 0

  inspect(tab, "J12")
  tab.click("Fill the building with shops")
  expect tab.value("Name") == "Ash House"
  expect tab.texts(css("#facts")) == ["30 stories, 99.0 m, with 6,480 m² of floor."]
  expect stories_on(tab, "J13") == 4 and floor_area(tab) == "6,624 m²"
}

test "the part of a building that has left the site has no headroom, and isn't filled" {
  set_time_limit(120s)
  tab = open_small_block()
  tab.click("Set up the site")
  paint(tab, "Take from site", "J12", "K12")
  tab.click("Done")
  inspect(tab, "J12")
  expect tab.value("Name") == "Neighbor at J12"
  expect details_headings(tab).is_empty() and tab.count(css(".details [role=group]")) == 0

  inspect(tab, "J10")
  expect headroom_of_building(tab)
    == "This building could take 26 stories more, or 3,744 m². {height_limit}"
  tab.click("Fill the building with shops")
  expect floor_area(tab) == "4,320 m²" and stories_on(tab, "J12") == 4
}

test "a building is filled by a finger, on a phone" {
  set_time_limit(120s)
  tab = open_blank_tab()
  tab.add_touch_screen()
  tab.resize(360, 740)
  tab.visit("/")
  store_study(tab, small_block())
  show_plan(tab)
  tab.tap("Inspect and turn")
  tap(tab, plan_dot("K12"))
  expect not tab.overflows_horizontally(css("html, .findings"))
  rows = tab.bounding_boxes(fill_buttons).map(it => it.y)
  expect rows == [rows[0], rows[0], rows[0]]
  tab.tap("Fill the building with shops")
  expect floor_area(tab) == "6,480 m²"
}

test "a building is filled by the keyboard" {
  set_time_limit(120s)
  tab = open_tab("/")
  store_study(tab, small_block())

  // The first arrow puts the cursor on M17.
  for key in ["i", "up", "up", "up", "left", "left", "left", "left", "left", "enter"] {
    tab.press_in(css("#model"), key)
  }

  tab.focus("Name")
  for key in ["tab", "tab", "enter"] { tab.press(key) }
  expect tab.texts(css(".uses div"))[1] == "Offices 5,616 m²" and tab.is_focused(css(".findings"))
  tab.press("ctrl+z")
  expect floor_area(tab) == "864 m²"
}

test "a building's fill drops another finger's stroke, and never adds other than what was shown" {
  set_time_limit(120s)
  tab = open_small_block()
  inspect(tab, "K12")
  tab.click("Raise homes")
  put_finger(tab, plan_dot("J10"))
  expect tab.texts(css("#building-headroom b")) == ["22 stories more"]
  tab.click("Fill the building with homes")
  tab.finger_up()
  expect floor_area(tab) == "864 m²" and tab.is_visible(building_out_of_date)
  expect tab.texts(css("#building-headroom b")) == ["26 stories more"]

  // This stroke makes no difference to the building.
  put_finger(tab, plan_dot("A1"))
  expect floor_area(tab) == "1,008 m²"
  tab.click("Fill the building with homes")
  tab.finger_up()
  expect floor_area(tab) == "6,480 m²"
}

test "a tab that missed another's save keeps that work, and fills only the building that it showed" {
  set_time_limit(120s)
  (added, is_filled) = each(("A1", true), ("J10", false), ("J13", false))
  tab = open_small_block()
  inspect(tab, "K12")
  var newer = small_block()
  build(edit newer.plan, added, added, 4)
  store_study(tab, newer, is_heard: false)
  tab.click("Fill the building with shops")
  if is_filled { build(edit newer.plan, "J10", "K12", 26, use: :shops) }
  expect saved_study(tab) == newer and tab.is_visible(building_out_of_date) != is_filled
  expect floor_area(tab) == if is_filled { "6,624 m²" } else { "1,008 m²" }
}

fn figures(tab: BrowserTab) -> List<Text> {
  tab.texts(css("#building-headroom b, #cell-headroom b"))
}

test "a building's fill takes a name that's still being typed, and goes ahead only if that joins nothing" {
  set_time_limit(120s)
  (name, hand) = (each("Ash House", "Oak House"), each(Hand.mouse, Hand.finger))
  tab = open_small_block()
  inspect(tab, "J10")
  enter(tab, "Name", "Ash House")
  raise_homes(tab, "J13", "K13", 4)
  inspect(tab, "J13")
  expect headroom_of_building(tab).contains("26 stories more, or 1,872 m².")
  tab.type("Name", name)
  press(tab, "Fill the building with shops", hand, () => {})
  expect tab.value("Name") == name and saved_study(tab).names.get(at("K13")) == name
  if name == "Oak House" {
    expect floor_area(tab) == "3,024 m²" and not tab.is_visible(building_out_of_date)
    return
  }

  expect floor_area(tab) == "1,152 m²" and tab.is_visible(building_out_of_date)
  expect headroom_of_building(tab).contains("26 stories more, or 7,488 m².")
  press(tab, "Fill the building with shops", hand, () => {})
  expect floor_area(tab) == "8,640 m²"
}

test "a bearing that's still being typed is taken, and neither fill builds the figure that it changes" {
  set_time_limit(120s)
  (button, notice) = each(
    ("Fill the building with homes", building_out_of_date),
    ("Fill it with homes", cell_out_of_date),
  )
  tab = open_in_plan()
  raise_homes(tab, "K10", "L11", 2)
  tab.click("Set up the site")
  inspect(tab, "L11")
  expect figures(tab) == ["11 stories more", "14 stories more"]
  tab.type("Bearing", "10")
  tab.tap(button)
  expect saved_study(tab).bearing == 10
    and floor_area(tab) == "19,440 m²"
    and tab.is_visible(notice)
  expect figures(tab) == ["7 stories more", "8 stories more"]
}

test "a cell's fill drops the stroke that another finger has under way, and never builds on the strength of it" {
  set_time_limit(120s)
  tab = open_in_plan()
  inspect(tab, "H12")

  // H12 has a headroom of two stories, and would seem to have more with this stroke's two taken off
  // it.
  tab.click("Lower homes")
  put_finger(tab, plan_dot("H12"))
  expect stories_added(tab) == -2.0
  tab.click("Fill it with homes")
  tab.finger_up()
  expect stories_added(tab) == 0.0 and tab.is_visible(cell_out_of_date)
  tab.click("Fill it with homes")
  expect stories_added(tab) == 2.0 and tab.is_visible("Every place has its minimum of sun")
}

test "a cell's fill builds nothing when the stroke that it drops had changed its figure" {
  set_time_limit(120s)
  tab = open_in_plan()
  start_on(tab, :blank)
  raise_homes(tab, "J10", "J10", 4)
  inspect(tab, "J10")
  tab.click("Raise homes")
  tab.type("Stories a stroke", "20")
  put_finger(tab, plan_dot("J10"))
  expect figures(tab) == ["6 stories more"]
  tab.click("Fill it with homes")
  tab.finger_up()
  expect floor_area(tab) == "144 m²" and tab.is_visible(cell_out_of_date)
  expect figures(tab) == ["26 stories more"]
}

// What comes between reading a fill's figure and its being built. Text is typed before the press,
// and another tab saves in the middle of it.
type Upset = typed(field: Str, text: Str) | saved(address: Str, stories: Int, is_heard: Bool)

// A building of four cells and one of a single cell, which both touch Ash House.
fn three_buildings() -> Study {
  var study = Example.foundry.study()
  build(edit study.plan, "K10", "N11", 2)
  study.plan.lower(at("N10"), :homes, 2)
  study.rename([at("M10"), at("M11")], "Ash House")
  study
}

fn upset(take study: Study, cells: [Cell], by: Upset) -> Study {
  match by {
    :typed("Name", name) => study.rename(cells, name)
    :typed(_, text) => if text.to_int() is some(degrees) and degrees < 360 {
      study.bearing = Bearing(degrees)
    }
    :saved(address, stories, _) => study.plan.raise(at(address), :shops, Stories(stories))
  }

  study
}

fn figure_of(study: Study, cell: Cell, is_whole: Bool) -> (List<Cell>, Stories) {
  if not is_whole { return ([cell], headrooms_of(study)[cell]) }
  headroom = building_headroom_at(study, cell) else panic("it's a building of several cells")
  (headroom.cells, headroom.stories)
}

fn refusals(tab: BrowserTab) -> Int {
  notices(tab).count(it => it.contains("so nothing was built."))
}

// Some of these leave the figure as it was, and some move the button or take it away.
const upsets: List<Upset> = [
  :typed("Name", "Ash House"),
  :typed("Name", "Oak House"),
  :typed("Bearing", "10"),
  :typed("Bearing", "180"),
  :typed("Bearing", "999"),
  :saved("L11", 1, true),
  :saved("L11", 1, false),
  :saved("L11", 28, true),
  :saved("S19", 1, true),
]

test "whatever upsets a press, a fill builds just what was shown as it began, or says it didn't" {
  set_time_limit(600s)
  (address, is_whole) = each(("L11", true), ("L11", false), ("N11", false))
  button = if is_whole { "Fill the building with homes" } else { "Fill it with homes" }
  (before, cell) = (three_buildings(), at(address))
  (cells, stories) = figure_of(before, cell, is_whole)
  renamed = building_headroom_at(before, cell)?.cells else [cell]
  tab = open_tab("/")
  tab.resize(1440, 1000)
  show_plan(tab)
  tab.click("Set up the site")
  var built = 0
  for by in upsets {
    for hand in Hand.all {
      // The keyboard has left the field before it can begin a press.
      if hand == :space_bar and by is :typed(_, _) { continue }
      store_study(tab, before)
      inspect(tab, address)
      wait(10s)
      expect tab.texts(css(if is_whole { "#building-headroom b" } else { "#cell-headroom b" }))
        == ["{stories.with_noun("story", "stories")} more"]

      var expected = upset(before, renamed, by)
      if by is :typed(field, text) { tab.type(field, text) }
      press(tab, button, hand, () => if by is :saved(_, _, is_heard) {
        store_study(tab, expected, is_heard: is_heard)
      })

      goes_ahead = figure_of(expected, cell, is_whole) == (cells, stories)
      if goes_ahead {
        for raised in cells { expected.plan.raise(raised, :homes, stories) }
        built += 1
      }

      expect (by, hand, saved_study(tab) == expected, refusals(tab))
        == (by, hand, true, if goes_ahead { 0 } else { 1 })
    }
  }

  expect 4 <= built <= 18
}

test "a press that's taken or scrolled off a fill's button builds nothing, and leaves the next one alone" {
  set_time_limit(120s)
  tab = open_tab("/")
  store_study(tab, three_buildings())
  show_plan(tab)
  inspect(tab, "L11")
  tab.hover("Fill the building with homes")
  tab.pointer_down()
  tab.point_at(css("#facts"), 5.0, 5.0)
  tab.pointer_up()
  expect saved_study(tab) == three_buildings() and notices(tab).is_empty()

  tab.resize(1280, 600)
  tab.hover("Fill the building with homes")
  tab.pointer_down()
  was_at = tab.bounding_box("Fill the building with homes")
  tab.scroll_by("Fill the building with homes", 0.0, 100.0)
  expect not tab.bounding_box("Fill the building with homes").overlaps(was_at)
  tab.pointer_up()
  expect saved_study(tab) == three_buildings()

  tab.press_in("Fill it with homes", "enter")
  expect saved_study(tab).plan.height(at("L11")) > 2
    and saved_study(tab).plan.height(at("K10")) == 2
}

test "a fill builds nothing if a finger picks another cell in mid-press, even one with the same headroom" {
  set_time_limit(120s)
  var study = Example.blank.study()
  build(edit study.plan, "J10", "J11", 4)
  build(edit study.plan, "M10", "M11", 4)
  tab = open_with_menu(study, [])
  show_plan(tab)
  inspect(tab, "J10")
  button = each("Fill it with homes", "Fill the building with homes")
  press(tab, button, :mouse, () => tap(tab, plan_dot("M10")))
  expect tab.is_visible("Headroom at M10") and saved_study(tab) == study
  expect refusals(tab) == 1
}
