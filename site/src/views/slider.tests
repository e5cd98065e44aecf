import random
import test_tabs { BrowserTab, css, wait }
import ../steps { enter, open_on_phone, saved_study }

with test_tabs

fn scrolled(tab: BrowserTab) -> F64 { -tab.bounding_box(css(".app")).y }

// Puts a finger on the track, that share of the way along, and moves it to each offset in turn.
fn touch(tab: BrowserTab, slider: Str, share: F64, path: [(F64, F64)]) {
  box = tab.bounding_box(slider)
  (x, y) = (box.width * share, box.height / 2.0)
  tab.finger_down(slider, x, y)
  for (right, down) in path { tab.finger_move(slider, x + right, y + down) }
}

fn swipe(tab: BrowserTab, slider: Str, share: F64, path: [(F64, F64)]) {
  touch(tab, slider, share, path)
  tab.finger_up()
}

fn settings(tab: BrowserTab) -> List<Text> {
  [tab.texts(css(".minimum output"))[0]] + tab.texts(css("#latitude, #date"))
}

test "on a phone, a swipe from a slider scrolls the page and sets nothing, and a drag sets it" {
  set_time_limit(120s)
  tab = open_on_phone()
  tab.scroll_by(css("h1"), 0.0, 5000.0)
  for (slider, down) in [("Parks need", 60.0), ("Latitude", -110.0), ("Day", -110.0)] {
    // The slider has to be on the screen, with room to scroll either way.
    tab.scroll_by(slider, 0.0, if down < 0.0 { -200.0 } else { 0.0 })
    before = scrolled(tab)
    swipe(tab, slider, 0.2, [(0.0, down)])
    expect (scrolled(tab) - before) * down < 0.0
  }

  expect settings(tab) == ["8 h 10 min", "March 20", "40.7° N"] and tab.is_disabled("Undo")
  tab.reload()
  expect settings(tab) == ["8 h 10 min", "March 20", "40.7° N"]

  swipe(tab, "Parks need", 0.5, [(-40.0, 0.0), (-120.0, 0.0)])
  expect settings(tab)[0] == "0 min"
  tab.click("Undo")
  expect settings(tab)[0] == "8 h 10 min" and tab.is_disabled("Undo")
}

const sliders = [
  "Stories a stroke", "Time", "Day", "Latitude", "Parks need", "Playgrounds need", "Yards need",
]

// Where each slider's thumb is, and what the page says that it's set to.
fn readings(tab: BrowserTab) -> List<Text> {
  sliders.map(slider => tab.value(slider)) + tab.texts(css("output"))
}

// Leaves a step to redo, and none to undo.
fn open_with_redo() -> BrowserTab {
  tab = open_on_phone()
  expect tab.count(css("input[type=range]")) == sliders.size
  enter(tab, "Target", "1")
  tab.click("Undo")
  tab
}

// It's left where the page can still scroll either way.
fn bring_into_view(tab: BrowserTab, slider: Str) {
  tab.scroll_by(slider, 0.0, 0.0)
  tab.scroll_by(slider, 0.0, tab.bounding_box(slider).y - 400.0)
  tab.scroll_by(slider, 0.0, -12.0)
}

test "no swipe that scrolls the page moves any slider, or touches what's saved, Undo or Redo" {
  set_time_limit(400s)
  tab = open_with_redo()
  (shown, saved) = (readings(tab), saved_study(tab))
  var dice = random.new(0)
  for slider in sliders {
    for kind in 0..4 {
      bring_into_view(tab, slider)
      goes_up = tab.bounding_box(slider).y > 700.0 or dice.below(2) == 0
      down = (40.0 + 80.0 * dice.float()) * if goes_up { -1.0 } else { 1.0 }
      side = 2.0 * dice.float() - 1.0
      before = scrolled(tab)
      swipe(tab, slider, 0.05 + 0.9 * dice.float(), match kind {
        0 => [(0.0, down)]
        1 => [(25.0 * side, down)]
        2 => [(7.0 * side, 0.0), (7.0 * side, down)]
        else => [(0.0, down), (25.0 * side / side.abs(), 0.0)]
      })

      expect (slider, kind, scrolled(tab) != before) == (slider, kind, true)
      expect readings(tab) == shown and saved_study(tab) == saved
      expect tab.is_disabled("Undo") and tab.is_enabled("Redo")
    }
  }
}

test "a tap, a drag, the mouse and the keys each set any slider, even after a swipe from it" {
  set_time_limit(400s)
  tab = open_with_redo()
  for slider in sliders {
    least = tab.attribute(slider, "min") else panic("it has ends")
    most = tab.attribute(slider, "max") else panic("it has ends")
    box = tab.bounding_box(slider)
    for (way, end) in [("tap", most), ("drag", least), ("mouse", most), ("keys", least)] {
      bring_into_view(tab, slider)
      swipe(tab, slider, 0.5, [(0.0, -40.0)])
      before = tab.texts(css("output"))
      match way {
        "tap" => swipe(tab, slider, 0.99, [])
        "drag" => touch(tab, slider, 0.6, [(-0.6 * box.width, 5.0)])
        "mouse" => {
          tab.point_at(slider, box.width - 2.0, box.height / 2.0)
          tab.pointer_down()
        }
        else => tab.press_in(slider, "home")
      }

      // A drag and the mouse don't wait to be let go.
      expect (way, tab.value(slider), tab.texts(css("output")) != before) == (way, end, true)
      if way == "drag" { tab.finger_up() }
      if way == "mouse" { tab.pointer_up() }
      expect tab.value(slider) == end
    }
  }
}

test "a finger that stops the page's glide isn't a tap, and nor is a touch that's interrupted" {
  set_time_limit(120s)
  tab = open_with_redo()
  bring_into_view(tab, "Latitude")
  shown = readings(tab)
  touch(tab, "Latitude", 0.2, [])
  tab.cancel_touch()

  // A test's swipe leaves no glide, so this stands for a scroll that hasn't ended.
  tab.fire_event(css(".findings"), "scroll")
  swipe(tab, "Latitude", 0.2, [])
  expect readings(tab) == shown and tab.is_disabled("Undo")

  tab.fire_event(css(".findings"), "scrollend")
  swipe(tab, "Latitude", 0.99, [])
  expect tab.texts(css("#latitude")) == ["90.0° N"]

  // A browser may not say when it has ended.
  swipe(tab, "Latitude", 0.5, [(0.0, 40.0)])
  tab.fire_event(css(".findings"), "scroll")
  wait(300ms)
  swipe(tab, "Latitude", 0.01, [])
  expect tab.texts(css("#latitude")) == ["90.0° S"]

  // No swipe began this one.
  tab.fire_event(css(".findings"), "scroll")
  swipe(tab, "Latitude", 0.99, [])
  expect tab.texts(css("#latitude")) == ["90.0° N"]
}
