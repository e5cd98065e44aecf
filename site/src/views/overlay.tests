import random
import test_tabs { BoundingBox, BrowserTab, css, open_tab, wait }
import ../drawing/camera { Angle, Camera, Dot, model_angle }
import ../drawing/shadows { Shadow }
import ../drawing/space { blocks_of, middle_of }
import ../examples { Example }
import ../rules/grid { address_of, all_cells }
import ../rules/study { Study }
import ../rules/towns { town }
import ../steps {
  click, dot_at, drag, inspect_in_3d, number_on, open_in_plan, show_plan, store_study,
}

with test_tabs

// The browser's box is a whole line high. This is the part that digits fill, with an eighth of an
// em more on each side, so two that are side by side need a space between them.
fn room_of(line: BoundingBox) -> BoundingBox {
  em = line.height / 1.2
  BoundingBox {
    x: line.x - em / 8.0,
    y: line.y + line.height / 2.0 - 0.375 * em,
    width: line.width + em / 4.0,
    height: 0.75 * em,
  }
}

// The pairs with digits that overlap or read as one, going by where the browser has drawn them.
fn run_together(tab: BrowserTab, target: Str) -> List<Text> {
  (texts, rooms) = (tab.texts(target), tab.bounding_boxes(target).map(room_of))
  numbers = List
    .filled_by(texts.size, index => index)
    .filter(index => texts[index].bytes.any(it => it.is_digit()))
  var pairs = List<Text>()
  for count, later in numbers {
    for earlier in numbers[..count] {
      if rooms[later].overlaps(rooms[earlier]) { pairs.push("{texts[earlier]} and {texts[later]}") }
    }
  }

  pairs
}

test "the headroom numbers beside Furnace Tower don't run together, and each can be inspected" {
  set_time_limit(120s)
  tab = open_tab("/")
  tab.click("Headroom")
  expect run_together(tab, css(".numbers text")) == []
  expect number_on(tab, "K21") == "" or number_on(tab, "L22") == ""

  inspect_in_3d(tab, "K21")
  expect tab.texts(css(".details h3, #cell-headroom b")) == ["Headroom at K21", "13 stories more"]
  click(tab, dot_at("L22", stories: 2))
  expect tab.texts(css(".details h3, #cell-headroom b"))
    == ["Headroom of the building", "Headroom at L22", "15 stories more"]
}

fn run_together_on_any_layer(tab: BrowserTab) -> List<Text> {
  ["Shadows", "Sun hours", "Headroom"].flat_map(layer => {
    tab.click(layer)
    run_together(tab, css("#model text")).map(pair => "{layer}: {pair}")
  })
}

// Towers of all heights stand shoulder to shoulder up to the rim, with small yards among them.
fn dense(seed: Int) -> Study {
  var study = Example.blank.study(), dice = random.new(seed)
  for cell in all_cells {
    if dice.chance(0.03) {
      study.plan.lay(cell, :yard)
    } else {
      study.plan.raise(cell, :homes, dice.below(if dice.chance(0.05) { 31 } else { 3 }))
    }
  }

  study
}

// This gives the model a random turn and tilt, from wherever it is.
fn push_around(tab: BrowserTab, edit dice: random.Rng) {
  drag(
    tab,
    Dot { x: 500.0, y: 350.0 },
    Dot { x: 300.0 + 400.0 * dice.float(), y: 150.0 + 350.0 * dice.float() },
  )
}

test "no numbers run together, whatever the site, the layer, the view, the zoom and the width" {
  set_time_limit(300s)
  width = each(1280, 360)
  tab = open_tab("/")
  tab.resize(width, 800)
  tab.click("Inspect and turn")

  var dice = random.new(width)
  for study in Example.all.map(example => example.study()) + [dense(width), town(0), town(2)] {
    store_study(tab, study)
    show_plan(tab)
    expect run_together_on_any_layer(tab) == []
    for is_zoomed in [false, true, false] {
      push_around(tab, edit dice)
      if is_zoomed { tab.click("Zoom") }
      expect run_together_on_any_layer(tab) == []
      if is_zoomed { tab.click("Zoom") }
    }
  }
}

test "a label that no number is in the way of keeps both of its lines in plan" {
  tab = open_in_plan()
  expect tab.texts(css(".label text")).size == 10
}

test "a plan shows every number, however it's turned" {
  set_time_limit(120s)
  tab = open_tab("/")
  tab.click("Inspect and turn")
  tab.click("Headroom")
  for (example, count) in [(Example.foundry, 180), (Example.blank, 768)] {
    store_study(tab, example.study())
    show_plan(tab)
    for _ in 0..6 {
      expect tab.count(css(".numbers text")) == count and tab.count(css(".rim text")) == 32 + 24
      drag(tab, Dot { x: 500.0, y: 350.0 }, Dot { x: 430.0, y: 360.0 })
    }
  }
}

test "each number in sight stands on its cell, unless one that's shown is in its way" {
  set_time_limit(240s)
  study = each(Example.foundry.study(), dense(0))
  tab = open_tab("/")
  tab.set_frame_rate(4)
  store_study(tab, study)
  tab.click("Headroom")

  var left_out = 0
  for turn in 0..3 {
    camera = Camera(Angle { ..model_angle, turn: model_angle.turn + 45.0 * F64(turn) }, study.plan)
    hidden = blocks_of(study.plan.heights()).map(block => Shadow(block, camera.eye))
    model = tab.bounding_box(css("#model"))
    pixel = model.width / 1000.0
    shown = tab.bounding_boxes(css(".numbers text")).map(box => Dot {
      x: (box.x + box.width / 2.0 - model.x) / pixel,
      y: (box.y + box.height / 2.0 - model.y) / pixel,
    })

    var on_their_cells = 0
    for cell in all_cells {
      top = middle_of(cell, study.plan.height(cell))
      if not study.plan.can_build_on(cell) or hidden.any(it => it.has(top)) { continue }
      dot = camera.project(top)
      if shown.any(it => (it.x - dot.x).hypot(it.y - dot.y) < 1.0) {
        on_their_cells += 1
      } else {
        // That's within two digits and a space across, and a line down.
        is_crowded = shown.any(it => (it.x - dot.x).abs() < 18.0 and (it.y - dot.y).abs() < 13.0)
        expect (address_of(cell), is_crowded) == (address_of(cell), true)
        left_out += 1
      }
    }

    expect on_their_cells >= shown.size
    tab.click("Turn right")
    wait(1s)
  }

  expect left_out > 0
}
