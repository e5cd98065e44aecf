import random
import test_tabs { BoundingBox, BrowserTab, css, open_tab, wait }
import ../drawing/camera { Angle, Camera, Dot, model_angle }
import ../drawing/shadows { Shadow }
import ../drawing/space { blocks_of, middle_of }
import ../examples { Example }
import ../rules/grid { address_of, all_cells }
import ../rules/samples { between }
import ../rules/study { Study }
import ../rules/towns { town }
import ../steps {
  click, dot_at, drag, inspect, inspect_in_3d, number_on, open_in_plan, open_small_block, paint,
  plan_dot, raise_homes, show_plan, store_study,
}

with test_tabs

// The browser's box is a whole line high. This is the part that digits fill, with an eighth of an
// em more on each side, so two that are side by side need a space between them.
fn space_around(line: BoundingBox) -> BoundingBox {
  em = line.height / 1.2
  BoundingBox {
    x: line.x - em / 8.0,
    y: line.y + line.height / 2.0 - 0.375 * em,
    width: line.width + em / 4.0,
    height: 0.75 * em,
  }
}

// The pairs with digits that overlap or read as one, going by where the browser has drawn them.
fn run_together(tab: BrowserTab, target: Str) -> List<Text> {
  (texts, spaces) = (tab.texts(target), tab.bounding_boxes(target).map(space_around))
  numbers = List
    .filled_by(texts.size, index => index)
    .filter(index => texts[index].bytes.any(it => it.is_digit()))
  var pairs = List<Text>()
  for count, later in numbers {
    for earlier in numbers[..count] {
      if spaces[later].overlaps(spaces[earlier]) {
        pairs.push("{texts[earlier]} and {texts[later]}")
      }
    }
  }

  pairs
}

test "the headroom numbers beside Furnace Tower don't run together, and each can be inspected" {
  set_time_limit(120s)
  tab = open_tab("/")
  tab.click("Headroom")
  expect run_together(tab, css(".numbers text")) == []
  expect number_on(tab, "K21") == "" or number_on(tab, "L22") == ""

  inspect_in_3d(tab, "K21")
  expect tab.texts(css(".details h3, #cell-headroom b")) == ["Headroom at K21", "13 stories more"]
  click(tab, dot_at("L22", stories: 2))
  expect tab.texts(css(".details h3, #cell-headroom b"))
    == ["Headroom of the building", "Headroom at L22", "15 stories more"]
}

fn run_together_on_any_layer(tab: BrowserTab) -> List<Text> {
  ["Shadows", "Sun hours", "Headroom"].flat_map(layer => {
    tab.click(layer)
    run_together(tab, css("#model text")).map(pair => "{layer}: {pair}")
  })
}

// Towers of all heights stand shoulder to shoulder up to the rim, with small yards among them.
fn dense(seed: Int) -> Study {
  var study = Example.blank.study(), dice = random.new(seed)
  for cell in all_cells {
    if dice.chance(0.03) {
      study.plan.lay(cell, :yard)
    } else {
      study.plan.raise(cell, :homes, dice.below(if dice.chance(0.05) { 31 } else { 3 }))
    }
  }

  study
}

// This gives the model a random turn and tilt, from wherever it is.
fn push_around(tab: BrowserTab, edit dice: random.Rng) {
  drag(
    tab,
    Dot { x: 500.0, y: 350.0 },
    Dot { x: 300.0 + 400.0 * dice.float(), y: 150.0 + 350.0 * dice.float() },
  )
}

test "no numbers run together, whatever the site, the layer, the view, the zoom and the width" {
  set_time_limit(300s)
  width = each(1280, 360)
  tab = open_tab("/")
  tab.resize(width, 800)
  tab.click("Inspect and turn")

  var dice = random.new(width)
  for study in Example.all.map(example => example.study()) + [dense(width), town(0), town(2)] {
    store_study(tab, study)
    show_plan(tab)
    expect run_together_on_any_layer(tab) == []
    for is_zoomed in [false, true, false] {
      push_around(tab, edit dice)
      if is_zoomed { tab.click("Zoom") }
      expect run_together_on_any_layer(tab) == []
      if is_zoomed { tab.click("Zoom") }
    }
  }
}

test "a label that no number is in the way of keeps both of its lines in plan" {
  tab = open_in_plan()
  expect tab.texts(css(".label text")).size == 10
}

test "a plan shows every number, however it's turned" {
  set_time_limit(120s)
  tab = open_tab("/")
  tab.click("Inspect and turn")
  tab.click("Headroom")
  for (example, count) in [(Example.foundry, 180), (Example.blank, 768)] {
    store_study(tab, example.study())
    show_plan(tab)
    for _ in 0..6 {
      expect tab.count(css(".numbers text")) == count and tab.count(css(".rim text")) == 32 + 24
      drag(tab, Dot { x: 500.0, y: 350.0 }, Dot { x: 430.0, y: 360.0 })
    }
  }
}

test "each number in sight stands on its cell, unless one that's shown is in its way" {
  set_time_limit(240s)
  study = each(Example.foundry.study(), dense(0))
  tab = open_tab("/")
  tab.set_frame_rate(4)
  store_study(tab, study)
  tab.click("Headroom")

  var left_out = 0
  for turn in 0..3 {
    camera = Camera(Angle { ..model_angle, turn: model_angle.turn + 45.0 * F64(turn) }, study.plan)
    hidden = blocks_of(study.plan.heights()).map(block => Shadow(block, camera.eye))
    model = tab.bounding_box(css("#model"))
    pixel = model.width / 1000.0
    shown = tab.bounding_boxes(css(".numbers text")).map(box => Dot {
      x: (box.x + box.width / 2.0 - model.x) / pixel,
      y: (box.y + box.height / 2.0 - model.y) / pixel,
    })

    var on_their_cells = 0
    for cell in all_cells {
      top = middle_of(cell, study.plan.height(cell))
      if not study.plan.can_build_on(cell) or hidden.any(it => it.has(top)) { continue }
      dot = camera.project(top)
      if shown.any(it => (it.x - dot.x).hypot(it.y - dot.y) < 1.0) {
        on_their_cells += 1
      } else {
        // That's within two digits and a space across, and a line down.
        is_crowded = shown.any(it => (it.x - dot.x).abs() < 18.0 and (it.y - dot.y).abs() < 13.0)
        expect (address_of(cell), is_crowded) == (address_of(cell), true)
        left_out += 1
      }
    }

    expect on_their_cells >= shown.size
    tab.click("Turn right")
    wait(1s)
  }

  expect left_out > 0
}

// The middle of each roof that's marked as a part of the selected building.
fn roof_marks(tab: BrowserTab, target: Str = ".selected-building polygon") -> List<Dot> {
  if tab.count(css(target)) == 0 { return [] }
  model = tab.bounding_box(css("#model"))
  scale = camera.picture_width / model.width
  tab.bounding_boxes(css(target)).map(it => Dot {
    x: (it.x + it.width / 2.0 - model.x) * scale,
    y: (it.y + it.height / 2.0 - model.y) * scale,
  })
}

fn are_on(found: [Dot], expected: [Dot]) -> Bool {
  found.size == expected.size
    and expected.all(a => found.any(b => (a.x - b.x).hypot(a.y - b.y) < 1.0))
}

test "every cell of the selected building is marked on every layer, and the mark follows the study" {
  set_time_limit(120s)
  cells = ["J10", "J11", "J12", "K10", "K11", "K12"].map(it => plan_dot(it))
  tab = open_small_block()
  raise_homes(tab, "M10", "M12", 4)
  expect roof_marks(tab).is_empty()
  inspect(tab, "K12")
  for layer in ["Sun hours", "Headroom", "Shadows"] {
    tab.click(layer)
    expect are_on(roof_marks(tab), cells)
      and are_on(roof_marks(tab, ".selected"), [plan_dot("K12")])
  }

  tab.click("Set up the site")
  paint(tab, "Take from site", "J10", "J12")
  expect are_on(roof_marks(tab), cells[3..])

  // On a neighbor's building or bare ground, only the cell is marked.
  for address in ["J11", "L11"] {
    inspect(tab, address)
    expect roof_marks(tab).is_empty() and are_on(roof_marks(tab, ".selected"), [plan_dot(address)])
  }
}

test "in 3D each of a building's marks is on its own roof, and one that's behind a tower is faint" {
  set_time_limit(120s)
  tab = open_tab("/")
  inspect_in_3d(tab, "J24", stories: 15)
  roofs = between("H22", "M26").cells().map(cell => {
    dot_at(address_of(cell), stories: if between("I23", "K25").has(cell) { 15 } else { 2 })
  })

  expect are_on(roof_marks(tab), roofs)
  expect tab.count(css(".behind[data-roof=H23]")) == 1
  expect tab.count(css(".behind:is([data-roof=J24], [data-roof=L26])")) == 0
}

test "the glass column reaches as high as the cell could be built" {
  tab = open_tab("/")
  inspect_in_3d(tab, "J24", stories: 15)
  points = tab.attribute(css(".ghost-column polygon:last-child"), "points") else ""
  levels = points.words().list().filter_map(point => (try point.cut(',').1).to_float())
  expect ((levels[0] + levels[2]) / 2.0).is_near(dot_at("J24", stories: 30).y, 0.01)
}
