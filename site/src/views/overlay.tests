import test_tabs { BoundingBox, BrowserTab, css, open_tab }
import ../steps { click, dot_at, number_on }

with test_tabs

// The browser's box is a whole line high. This is the part that digits fill, with an eighth of an
// em more on each side, so two that are side by side need a space between them.
fn room_of(line: BoundingBox) -> BoundingBox {
  em = line.height / 1.2
  BoundingBox {
    x: line.x - em / 8.0,
    y: line.y + line.height / 2.0 - 0.375 * em,
    width: line.width + em / 4.0,
    height: 0.75 * em,
  }
}

// The pairs that overlap or read as one, going by where the browser has drawn them.
fn run_together(tab: BrowserTab, target: Str) -> List<Text> {
  (texts, rooms) = (tab.texts(target), tab.bounding_boxes(target).map(room_of))
  var pairs = List<Text>()
  for later, room in rooms {
    for earlier in 0..later {
      if room.overlaps(rooms[earlier]) { pairs.push("{texts[earlier]} and {texts[later]}") }
    }
  }

  pairs
}

test "the headroom numbers beside Furnace Tower don't run together, and each can be inspected" {
  set_time_limit(120s)
  tab = open_tab("/")
  tab.click("Headroom")
  expect run_together(tab, css(".numbers text")) == []
  expect number_on(tab, "K21") == "" or number_on(tab, "L22") == ""

  tab.click("Inspect and turn")
  click(tab, dot_at("K21"))
  expect tab.texts(css(".details h3, #cell-headroom b")) == ["Headroom at K21", "13 stories more"]
  click(tab, dot_at("L22", stories: 2))
  expect tab.texts(css(".details h3, #cell-headroom b")) == ["Headroom at L22", "15 stories more"]
}
