import test_tabs { BrowserTab, css, open_tab, wait }
import ../examples { Example }
import ../rules/building_room { building_room_at }
import ../rules/findings { headrooms_of }
import ../rules/grid { Cell, Stories }
import ../rules/samples { at, build }
import ../rules/study { Study }
import ../rules/sun { Bearing }
import ../steps {
  Hand, inspect, notices, open_with_menu, plan_dot, saved_study, show_plan, store_study, tap,
}

with test_tabs

// What comes between reading a fill's figure and its being built. Text is typed before the press,
// and another tab saves in the middle of it.
type Upset = typed(field: Str, text: Str) | saved(address: Str, stories: Int, is_heard: Bool)

// A building of four cells and one of a single cell, which both touch Ash House.
fn three_buildings() -> Study {
  var study = Example.foundry.study()
  build(edit study.plan, "K10", "N11", 2)
  study.plan.lower(at("N10"), :homes, 2)
  study.rename([at("M10"), at("M11")], "Ash House")
  study
}

fn upset(take study: Study, cells: [Cell], by: Upset) -> Study {
  match by {
    :typed("Name", name) => study.rename(cells, name)
    :typed(_, text) => if text.to_int() is some(degrees) and degrees < 360 {
      study.bearing = Bearing(degrees)
    }
    :saved(address, stories, _) => study.plan.raise(at(address), :shops, Stories(stories))
  }

  study
}

fn figure_of(study: Study, cell: Cell, is_whole: Bool) -> (List<Cell>, Stories) {
  if not is_whole { return ([cell], headrooms_of(study)[cell]) }
  room = building_room_at(study, cell) else panic("it's a building of several cells")
  (room.cells, room.stories)
}

fn refusals(tab: BrowserTab) -> Int {
  notices(tab).count(it => it.contains("so nothing was built."))
}

// Some of these leave the figure as it was, and some move the button or take it away.
const upsets: List<Upset> = [
  :typed("Name", "Ash House"),
  :typed("Name", "Oak House"),
  :typed("Bearing", "10"),
  :typed("Bearing", "180"),
  :typed("Bearing", "999"),
  :saved("L11", 1, true),
  :saved("L11", 1, false),
  :saved("L11", 28, true),
  :saved("S19", 1, true),
]

test "whatever comes between, a fill builds just what was shown as the press began, or says it didn't" {
  set_time_limit(600s)
  (address, is_whole) = each(("L11", true), ("L11", false), ("N11", false))
  button = if is_whole { "Fill the building with homes" } else { "Fill it with homes" }
  (before, cell) = (three_buildings(), at(address))
  (cells, stories) = figure_of(before, cell, is_whole)
  renamed = building_room_at(before, cell)?.cells else [cell]
  tab = open_tab("/")
  tab.resize(1440, 1000)
  show_plan(tab)
  tab.click("Set up the site")
  var built = 0
  for by in upsets {
    for hand in Hand.all {
      // The keyboard has left the field before it can begin a press.
      if hand == :space_bar and by is :typed(_, _) { continue }
      store_study(tab, before)
      inspect(tab, address)
      wait(10s)
      expect tab.texts(css(if is_whole { "#building-headroom b" } else { "#cell-headroom b" }))
        == ["{stories.with_noun("story", "stories")} more"]

      var expected = upset(before, renamed, by)
      if by is :typed(field, text) { tab.type(field, text) }
      steps.press(tab, button, hand, () => if by is :saved(_, _, is_heard) {
        store_study(tab, expected, is_heard: is_heard)
      })

      goes_ahead = figure_of(expected, cell, is_whole) == (cells, stories)
      if goes_ahead {
        for raised in cells { expected.plan.raise(raised, :homes, stories) }
        built += 1
      }

      expect (by, hand, saved_study(tab) == expected, refusals(tab))
        == (by, hand, true, if goes_ahead { 0 } else { 1 })
    }
  }

  expect 4 <= built <= 18
}

test "a press that's taken or scrolled off a fill's button builds nothing, and leaves the next one alone" {
  set_time_limit(120s)
  tab = open_tab("/")
  store_study(tab, three_buildings())
  show_plan(tab)
  inspect(tab, "L11")
  tab.hover("Fill the building with homes")
  tab.pointer_down()
  tab.point_at(css("#facts"), 5.0, 5.0)
  tab.pointer_up()
  expect saved_study(tab) == three_buildings() and notices(tab).is_empty()

  tab.resize(1280, 600)
  tab.hover("Fill the building with homes")
  tab.pointer_down()
  was_at = tab.bounding_box("Fill the building with homes")
  tab.scroll_by("Fill the building with homes", 0.0, 100.0)
  expect not tab.bounding_box("Fill the building with homes").overlaps(was_at)
  tab.pointer_up()
  expect saved_study(tab) == three_buildings()

  tab.press_in("Fill it with homes", "enter")
  expect saved_study(tab).plan.height(at("L11")) > 2
    and saved_study(tab).plan.height(at("K10")) == 2
}

test "a fill builds nothing if a finger picks another cell in mid-press, even one with the same room" {
  set_time_limit(120s)
  var study = Example.blank.study()
  build(edit study.plan, "J10", "J11", 4)
  build(edit study.plan, "M10", "M11", 4)
  tab = open_with_menu(study, [])
  show_plan(tab)
  inspect(tab, "J10")
  button = each("Fill it with homes", "Fill the building with homes")
  steps.press(tab, button, :mouse, () => tap(tab, plan_dot("M10")))
  expect tab.is_visible("Headroom at M10") and saved_study(tab) == study
  expect refusals(tab) == 1
}
