import test_tabs { BrowserTab, css }
import ../steps { open_on_phone }

with test_tabs

fn scrolled(tab: BrowserTab) -> F64 { -tab.bounding_box(css(".app")).y }

// Puts a finger on the track, that share of the way along, and moves it to each offset in turn.
fn touch(tab: BrowserTab, slider: Str, share: F64, path: [(F64, F64)]) {
  box = tab.bounding_box(slider)
  (x, y) = (box.width * share, box.height / 2.0)
  tab.finger_down(slider, x, y)
  for (right, down) in path { tab.finger_move(slider, x + right, y + down) }
}

fn swipe(tab: BrowserTab, slider: Str, share: F64, path: [(F64, F64)]) {
  touch(tab, slider, share, path)
  tab.finger_up()
}

fn settings(tab: BrowserTab) -> List<Text> {
  [tab.texts(css(".minimum output"))[0]] + tab.texts(css("#latitude, #date"))
}

test "on a phone, a swipe from a slider scrolls the page and sets nothing, and a drag sets it" {
  set_time_limit(120s)
  tab = open_on_phone()
  tab.scroll_by(css("h1"), 0.0, 5000.0)
  for (slider, down) in [("Parks need", 60.0), ("Latitude", -110.0), ("Day", -110.0)] {
    // The slider has to be on the screen, with room to scroll either way.
    tab.scroll_by(slider, 0.0, if down < 0.0 { -200.0 } else { 0.0 })
    before = scrolled(tab)
    swipe(tab, slider, 0.2, [(0.0, down)])
    expect (scrolled(tab) - before) * down < 0.0
  }

  expect settings(tab) == ["8 h 10 min", "March 20", "40.7° N"] and tab.is_disabled("Undo")
  tab.reload()
  expect settings(tab) == ["8 h 10 min", "March 20", "40.7° N"]

  swipe(tab, "Parks need", 0.5, [(-40.0, 0.0), (-120.0, 0.0)])
  expect settings(tab)[0] == "0 min"
  tab.click("Undo")
  expect settings(tab)[0] == "8 h 10 min" and tab.is_disabled("Undo")
}
