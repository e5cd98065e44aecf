import random
import test_tabs { BrowserTab, css, role, wait }
import ../rules/study { Study }
import ../steps {
  floor_area, open_on_phone, open_wide, open_wide_in_plan, plan_dot, point_at, saved_menu,
  saved_study, scheme, show_plan, start_on, store_menu, store_study, stories_added, tap,
}

with test_tabs

test "a double click on a place opens its details, and leaves its minimum" {
  tab = open_wide()
  row = css(".place", showing: "Alder Row yards")
  box = tab.bounding_box(row)
  tab.point_at(row, 1245.0 - box.x, 500.0 - box.y)
  tab.double_click(row)
  expect tab.value("Name") == "Alder Row yards"
  expect tab.texts(css(".minimum output")) == ["5 h 30 min"] and tab.is_disabled("Undo")
}

test "a double click in the site menu builds nothing, and one on the model is two strokes" {
  set_time_limit(120s)
  tab = open_wide_in_plan()
  tab.click(css("#sites"))
  tab.double_click("Blank sheet")
  expect floor_area(tab) == "0 m²"
  tab.click("Undo")
  expect tab.texts(css("#sites")) == ["Foundry Block"] and tab.is_disabled("Undo")

  start_on(tab, :blank)
  point_at(tab, plan_dot("J10"))
  tab.double_click(css("#model"))
  expect floor_area(tab) == "144 m²"
}

// The controls that go when they're pressed, and so leave something else under the pointer.
type Vanishing = place | menu_line | all_places | done | help

// Starts again, with every such control of this kind showing, and returns what they match.
fn show(tab: BrowserTab, kind: Vanishing) -> Text {
  store_study(tab, scheme("Mine"))
  store_menu(tab, ["A", "B", "C"].map(title => scheme(title)))
  tab.reload()
  show_plan(tab)
  match kind {
    :place => {
      tab.hover(css(".place:last-child"))
      css(".place")
    }
    :menu_line => {
      tab.click(css("#sites"))
      role(:menuitem)
    }
    :all_places => {
      tab.click(css(".place:last-child"))
      "All places"
    }
    :done => {
      tab.click("Set up the site")
      tab.hover("Done")
      "Done"
    }
    :help => {
      tab.click("Help")
      tab.hover(css(".help footer button"))
      css(".help footer button")
    }
  }
}

// The point is in the window, and `page` is anything that's around it.
fn click_or_tap_at(tab: BrowserTab, page: Str, x: F64, y: F64, is_finger: Bool, is_double: Bool) {
  corner = tab.bounding_box(page)
  if not is_finger {
    tab.point_at(page, x - corner.x, y - corner.y)
    if is_double { return tab.double_click(page) }
    tab.pointer_down()
    return tab.pointer_up()
  }

  // A finger doesn't come down twice on just the same spot.
  for slip in if is_double { [0.0, 6.0][..] } else { [0.0][..] } {
    under = if tab.count(page) > 0 { page } else { css("body") }
    moved = tab.bounding_box(under)
    tab.finger_down(under, x + slip - moved.x, y - moved.y)
    tab.finger_up()
  }
}

test "on any control that goes when it's pressed, a double click or tap does just what one does" {
  set_time_limit(600s)
  is_finger = each(false, true)
  tab = if is_finger { open_on_phone() } else { open_wide() }
  var dice = random.new(0)
  for (kind, count) in [
    (Vanishing.place, 5),
    (:menu_line, 7),
    (:all_places, 1),
    (:done, 1),
    (:help, 1),
  ] {
    for number in 0..count {
      (across, down) = (0.4 + 0.35 * dice.float(), 0.3 + 0.5 * dice.float())
      var outcomes = List<(Text, Study, List<Study>)>()
      for is_double in [false, true] {
        box = tab.bounding_boxes(show(tab, kind))[number]
        wait(1s)
        page = css(if kind == :help { ".help" } else { "body" })
        click_or_tap_at(
          tab,
          page,
          box.x + across * box.width,
          box.y + down * box.height,
          is_finger,
          is_double,
        )
        outcomes.push((tab.screen(), saved_study(tab), saved_menu(tab)))
      }

      expect (kind, number, outcomes[0] == outcomes[1]) == (kind, number, true)
    }
  }
}

test "a press that comes over half a second after a click acts on what has come under the pointer" {
  set_time_limit(120s)
  is_finger = each(false, true)
  tab = open_wide()
  click_or_tap_at(tab, css("body"), 1245.0, 500.0, is_finger, false)
  wait(600ms)
  click_or_tap_at(tab, css("body"), 1245.0, 500.0, is_finger, false)
  expect tab.texts(css(".minimum output")) == ["30 min"]
}

test "quick presses on one control all count, and so do two quick taps on the model" {
  set_time_limit(120s)
  tab = open_wide_in_plan()
  for _ in 0..2 { tap(tab, plan_dot("K10")) }

  expect stories_added(tab) == 4.0
  tab.double_click("Undo")
  expect stories_added(tab) == 0.0
}
