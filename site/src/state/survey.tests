import test_tabs { BrowserTab, css }
import ../drawing/camera { Camera, Dot, plan_angle }
import ../drawing/space { middle_of }
import ../rules/blame { blames_in }
import ../rules/building_headroom { building_headroom_at }
import ../rules/findings { reports_of }
import ../rules/grid { Cell, address_of, all_cells }
import ../rules/landmarks { buildings_of }
import ../rules/model
import ../rules/towns { town }
import ../steps { click, culprit_rows, floor_area, open_in_plan, saved_study, store_study }
import ../wording {
  average_text, below_minimum_text, date_text, hours_text, latitude_text, stories_text,
}

with test_tabs

fn open_to_inspect() -> BrowserTab {
  tab = open_in_plan()
  tab.click("Inspect and turn")
  tab
}

// The town arrives with another day, latitude, bearing and minimum, and gets its own from the
// controls. So a figure that doesn't follow one of them is left wrong.
fn visit_town(tab: BrowserTab, seed: Int) -> Study {
  var shown = town(seed)
  shown.minimums.yard = min(shown.minimums.yard / 10 * 10, 960)
  var sent = Study { ..shown, day: (shown.day + 90) % 365 + 1, latitude: 80.0, bearing: 200 }
  sent.minimums.yard = 0
  tab.press("escape")
  store_study(tab, sent)

  controls = [
    ("Day", "{shown.day}"),
    ("Latitude", "{shown.latitude}"),
    ("Yards need", "{shown.minimums.yard}"),
    ("Bearing", "{shown.bearing}"),
  ]
  for turn in 0..4 {
    (label, value) = controls[(seed + turn) % 4]
    if label == "Bearing" { tab.click("Set up the site") }
    tab.type(label, value)
    if label == "Bearing" { tab.click("Done") }
  }

  expect tab.texts(css("#date, #latitude")) == [date_text(shown.day), latitude_text(shown.latitude)]
  shown
}

fn dot_of(shown: Study, cell: Cell) -> Dot {
  Camera(plan_angle, shown.plan).project(middle_of(cell, shown.plan.height(cell)))
}

test "a town's floor area, sun and headroom are shown for the day and latitude that are shown" {
  set_time_limit(240s)
  tab = open_to_inspect()
  tab.click("Headroom")
  for seed in 0..8 {
    shown = visit_town(tab, seed)
    stories = model.heights(shown).sum() - shown.plan.existing.sum()
    expect floor_area(tab) == "{(stories * 36).with_commas()} m²"

    places = model.places(shown)
    expect tab.texts(css(".place b"))
      == places.map(cells => hours_text(model.average_minutes(shown, cells)))
    expect tab.count(css(".place b.short"))
      == places.count(cells => model.average_minutes(shown, cells) < model.minimum(shown, cells))

    open =
      all_cells.filter(cell => model.is_on_site(shown, cell) and shown.plan.ground[cell] == :open)
    headroom = headrooms_of(shown)
    expect tab.texts(css(".numbers text")) == open.map(cell => "{headroom[cell]}")
  }
}

test "in a town, a fill takes all of a cell's headroom, and the places that limit it are named" {
  set_time_limit(240s)
  tab = open_to_inspect()
  var limited = 0
  for seed in 8..20 {
    before = visit_town(tab, seed)
    headroom = headrooms_of(before)
    cell = all_cells.first_where(it => 0 < headroom[it] < 30 - before.plan.height(it)) else continue
    click(tab, dot_of(before, cell))
    tab.click("Fill it with shops")

    after = saved_study(tab)
    added = after.plan.stacks[cell].shops - before.plan.stacks[cell].shops
    expect model.is_headroom(before, cell, added)
    expect after
      == Study { ..before, plan: before.plan.raised(cell, :shops, added), names: after.names }

    harmed = model.harmed_by(after, cell, 1)
    names = reports_of(after).filter(it => harmed.has(it.place.cells)).map(it => it.name)
    expect tab.texts(css("#cell-headroom"))
      == ["This cell is full. Another story would leave too little sun for {names.join(" and ")}."]
    limited += 1
  }

  expect limited >= 6
}

test "in a town, a place lists the buildings that shade it, and a cell has its own sun" {
  set_time_limit(240s)
  tab = open_to_inspect()
  for seed in 20..26 {
    shown = visit_town(tab, seed)
    cells = model.places(shown).last() else panic("each of these towns has a place")
    click(tab, dot_of(shown, cells[0]))
    expect tab.texts(culprit_rows) == blames_in(shown, cells).map(it => {
      "{it.building.name} {average_text(it.rays, cells.size)} {average_text(it.rays_alone, cells.size)}"
    })

    below = cells.count(cell => model.average_minutes(shown, [cell]) < model.minimum(shown, cells))
    expect tab.texts(css("#cells-below")) == [below_minimum_text(below, cells.size)]

    sun = hours_text(model.average_minutes(shown, cells[..1]))
    expect tab.texts(css("#readout"))
      == ["{address_of(cells[0])} · {shown.plan.ground[cells[0]].label}, {sun} of sun"]
  }
}

test "in a town, the year's chart is for the latitude that's shown, on either side of the equator" {
  set_time_limit(240s)
  tab = open_to_inspect()
  var latitudes = List<F64>()
  for seed in 20..26 {
    shown = visit_town(tab, seed)
    cells = model.places(shown).last() else panic("each of these towns has a place")
    click(tab, dot_of(shown, cells[0]))
    for (month, day) in [(6, 172), (12, 355)] {
      sun = hours_text(model.average_minutes(Study { ..shown, day }, cells))
      expect tab.name_of(css("#year-chart rect:nth-of-type({month})")) == "{date_text(day)}: {sun}"
    }

    latitudes.push(shown.latitude)
  }

  expect latitudes.any(it => it < -10.0) and latitudes.any(it => it > 10.0)
}

test "in a town, a building's headroom and its reason are shown, and a fill adds just that" {
  set_time_limit(240s)
  tab = open_to_inspect()
  var limited = 0
  for seed in 30..48 {
    before = visit_town(tab, seed)

    // Most buildings are full or free to rise to 30, so one that's neither comes first.
    of_buildings = buildings_of(before).filter_map(it => building_headroom_at(before, it.cells[0]))
    picked = of_buildings.max_by(it => it.stories > 0 and not it.limits.is_empty()) else continue
    cell = picked.cells[picked.cells.size - 1]
    cells = model.my_building(before, cell)
    stories = model.headroom_of_all(before, cells)
    harmed = model.limits_of_all(before, cells, stories)
    names = reports_of(before).filter(it => harmed.has(it.place.cells)).map(it => it.name)
    reason = if names.is_empty() {
      "Buildings stop at 30 stories."
    } else {
      "Another story would leave too little sun for {names.join(" and ")}."
    }

    click(tab, dot_of(before, cell))
    if stories > 0 {
      area = (36 * stories * cells.size).with_commas()
      expect tab.texts(css("#building-headroom"))
        == ["This building could take {stories_text(stories)} more, or {area} m². {reason}"]
      tab.click("Fill the building with shops")
      if not names.is_empty() { limited += 1 }
    }

    expect tab.texts(css("#building-headroom")) == ["This building is full. {reason}"]
    stood = model.heights(before)
    expect model.heights(saved_study(tab))
      == all_cells.map(it => stood[it] + if cells.has(it) { stories } else { 0 })
  }

  expect limited >= 2
}
