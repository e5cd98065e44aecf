import test_tabs { BrowserTab, css, open_tab }
import ../drawing/colors { site_color }
import ../examples { Example }
import ../rules/samples { at }
import ../steps {
  click, color_at, culprit_rows, enter, goals, notices, number_on, open_file, open_in_plan, paint,
  plan_dot, put_finger, saved_study, show_plan, start_on,
}
import ../wording { empty_site_text }

with test_tabs

fn open_in_set_up() -> BrowserTab {
  tab = open_in_plan()
  tab.click("Headroom")
  tab.click("Set up the site")
  tab
}

fn totals(tab: BrowserTab) -> List<Text> { tab.texts(css("#floor-area, #ratio")) }

// A place's sun, and the buildings that shade it.
fn shade_on(tab: BrowserTab, place: Str) -> List<Text> {
  tab.click(css(".place", showing: place))
  lines = tab.texts(css("#place-sun b")) + tab.texts(culprit_rows)
  tab.click("All places")
  lines
}

fn draw_own_site(tab: BrowserTab) {
  paint(tab, "Add to site", "J10", "Q21")
  paint(tab, "Take from site", "N18", "Q21")
  tab.type("Stories a stroke", "6")
  paint(tab, "Raise neighbors", "J10", "Q21")
  paint(tab, "Yard", "G10", "H21")
  tab.click("Done")
  paint(tab, "Park", "J18", "M21")
  tab.type("Stories a stroke", "4")
  paint(tab, "Raise homes", "G10", "Q21")
}

test "a site can be emptied, and one of my own drawn with a neighbor in its corner" {
  set_time_limit(240s)
  tab = open_in_set_up()
  start_on(tab, :blank)
  paint(tab, "Take from site", "A1", "X32")
  expect totals(tab) == ["0 m²"] and tab.count(css(".numbers text")) == 0
  expect tab.is_visible("Setting up the site") and tab.is_visible(empty_site_text)

  tab.reload()
  show_plan(tab)
  tab.click("Headroom")
  expect totals(tab) == ["0 m²"] and tab.count(css(".numbers text")) == 0
  expect not tab.is_visible("Setting up the site") and tab.is_visible(empty_site_text)
  click(tab, plan_dot("M16"))
  expect notices(tab).has(empty_site_text)

  tab.click("Set up the site")
  draw_own_site(tab)
  expect totals(tab) == ["9,216 m²", "3.20 × the site's area"]
  expect not tab.has_text(css(".totals"), empty_site_text)
  expect tab.texts(css(".place b")) == ["9 h 8 min", "4 h 32 min"]
  expect goals(tab) == ["Too little sun for Park at J18"]
  [_, first, second] = shade_on(tab, "Park at J18") else panic("expected two buildings")
  expect first.starts_with("Neighbor at N18 4 h 10 min")
  expect second.starts_with("Homes at J10 3 h 52 min")
  expect tab.count(css(".numbers text")) == 64
  expect ["M17", "N17", "Q17"].map(it => number_on(tab, it)) == ["0", "1", "7"]
}

test "my own site keeps its line, bearing and title in a download and in the site menu" {
  set_time_limit(240s)
  figures = css("#sites, #bearing, #floor-area, #ratio, .place b, .numbers")
  tab = open_in_set_up()
  start_on(tab, :blank)
  paint(tab, "Take from site", "A1", "X32")
  draw_own_site(tab)
  tab.click("Set up the site")
  enter(tab, "Bearing", "29")
  enter(tab, "Title", " Mott Street ")
  expect tab.texts(css(".place b")) == ["8 h 9 min", "5 h 48 min"] and number_on(tab, "Q17") == "6"
  enter(tab, "Title", " ")
  expect tab.value("Title") == "Mott Street"
  tab.click("Done")
  (mine, shown) = (saved_study(tab), tab.texts(figures))
  tab.click("Download")
  file = tab.downloads()[0]
  expect file.name == "Mott Street.json"

  start_on(tab, :foundry)
  tab.click(css("#sites"))
  tab.click("Back to Mott Street, 9,216 m²")
  expect saved_study(tab) == mine and tab.texts(figures) == shown
  start_on(tab, :foundry)
  open_file(tab, file.text())
  expect saved_study(tab) == mine and tab.texts(figures) == shown
}

test "a title has up to 40 characters, and is a step to undo" {
  set_time_limit(120s)
  tab = open_in_set_up()
  for mistake in ["", "\u{a0}\u{3000}", "x".repeat(41)] {
    enter(tab, "Title", mistake)
    expect tab.value("Title") == "Foundry Block" and tab.is_disabled("Undo")
  }

  expect tab.is_visible("A title can have up to 40 characters.")
  longest = "🌇é".repeat(20)
  enter(tab, "Title", " {longest} ")
  expect tab.texts(css("#sites")) == [longest] and tab.value("Title") == longest
  tab.click("Undo")
  expect tab.texts(css("#sites")) == ["Foundry Block"] and tab.value("Title") == "Foundry Block"
}

test "an entry that a press on the model ends doesn't move the model, and set-up fits a phone" {
  set_time_limit(120s)
  tab = open_in_set_up()
  for width in [360, 700, 1280] {
    tab.resize(width, 800)
    for (field, text) in [("Title", "W".repeat(40)), ("Title", "i"), ("Bearing", "{width % 360}")] {
      tab.type(field, text)
      before = tab.bounding_box(css("#model"))
      put_finger(tab, plan_dot("M16"))
      expect (width, text, tab.bounding_box(css("#model"))) == (width, text, before)
      expect not tab.overflows_horizontally(css("html"))
      tab.cancel_touch()
    }
  }
}

test "offices that leave the site are a neighbor's, and come back as homes" {
  set_time_limit(120s)
  tab = open_in_set_up()
  paint(tab, "Take from site", "K7", "S13")
  expect tab.is_visible("4,860 m² left the site's floor area.")
  expect totals(tab) == ["14,292 m²", "2.24 × the site's area"]
  expect tab.texts(css(".uses div"))[1] == "Offices 0 m²"
  expect goals(tab)[..3] == [
    "10,708 m² of floor area still to find",
    "432 m² of park still to find",
    "216 m² of playground still to find",
  ]

  green = shade_on(tab, "Foundry Green")
  expect green[0] == "8 h 20 min" and green[1].starts_with("Pattern Works 2 h 1 min")
  tab.click(css(".place", showing: "Foundry Green"))
  expect tab.has_text(css("#cells-below"), "of its 48 cells")

  paint(tab, "Add to site", "K7", "S13")
  expect totals(tab)[0] == "19,152 m²" and tab.texts(css(".uses div"))[0] == "Homes 15,336 m²"
  for _ in 0..2 { tab.click("Undo") }
  expect tab.texts(css(".uses div"))[1] == "Offices 3,888 m²" and tab.is_disabled("Undo")
}

test "the line parts the cottages, and doesn't part their gardens" {
  set_time_limit(120s)
  tab = open_in_set_up()
  paint(tab, "Add to site", "H27", "K32")
  expect tab.is_visible("576 m² joined the site's floor area.") and totals(tab)[0] == "19,728 m²"
  gardens = shade_on(tab, "Cottage gardens")
  expect gardens[0] == "5 h 42 min" and tab.count(css(".place")) == 5
  expect gardens.any(it => it.starts_with("Mill Cottages at H31 2 h 2 min"))
  expect gardens.any(it => it.starts_with("Mill Cottages at L31 1 h 54 min"))
  expect number_on(tab, "H31") == "5" and number_on(tab, "H27") == ""
}

test "neighbors rise only on open ground outside the line, and are blamed like any other" {
  set_time_limit(120s)
  figures = css("#floor-area, .place b, .numbers")
  tab = open_in_set_up()
  before = tab.texts(figures)
  expect number_on(tab, "S20") == "7"
  tab.type("Stories a stroke", "10")
  paint(tab, "Raise neighbors", "R7", "X13")
  plan = saved_study(tab).plan
  expect ["R7", "S10", "T7", "V7", "W7"].map(it => plan.height(at(it))) == [4, 0, 0, 10, 12]
  expect totals(tab)[0] == "19,152 m²" and number_on(tab, "S20") == "0"
  anvil = shade_on(tab, "Anvil Playground")
  expect anvil[0] == "5 h 41 min" and tab.texts(css(".place b.short")).has("5 h 41 min")
  expect anvil[1].starts_with("Neighbor at V7 3 h 35 min")
  expect anvil[2].starts_with("Fish Market 3 h 6 min")

  paint(tab, "Lower neighbors", "R7", "X13")
  expect tab.texts(figures) == before and saved_study(tab) == Example.foundry.study()
}

test "a neighbor's playground can be cleared in set-up, and not outside it" {
  set_time_limit(120s)
  tab = open_in_set_up()
  expect number_on(tab, "H17") == "0" and tab.has_text(css(".places"), "Schoolyard")
  paint(tab, "Clear", "C18", "H23")
  expect not tab.has_text(css(".places"), "Schoolyard")
  expect totals(tab)[0] == "19,152 m²" and number_on(tab, "H17") == "25"

  tab.click("Undo")
  tab.click("Set up the site")
  paint(tab, "Clear", "C18", "E23")
  expect saved_study(tab) == Example.foundry.study() and tab.is_disabled("Undo")
}

test "the sun and the compass follow the bearing, and the grid stays where it is" {
  set_time_limit(120s)
  tab = open_in_set_up()
  rim = tab.bounding_boxes(css(".rim text"))
  enter(tab, "Bearing", "29")
  expect tab.texts(css(".place b"))
    == ["5 h 23 min", "6 h 26 min", "5 h 10 min", "8 h 41 min", "9 h 56 min"]
  expect goals(tab).has("Too little sun for 2 places") and number_on(tab, "K21") == "7"
  expect tab.bounding_boxes(css(".rim text")) == rim
  expect tab.attribute(css(".compass g"), "transform") == "rotate(-29)"

  enter(tab, "Bearing", "331")
  expect tab.texts(css(".place b"))[0] == "6 h 55 min"
  for mistake in ["360", "-1", "2.5", "east", ""] {
    tab.type("Bearing", mistake)
    tab.press("tab")
    expect tab.value("Bearing") == "331" and saved_study(tab).bearing == 331
  }

  tab.click("Done")
  expect tab.texts(css("#bearing")) == ["Bearing 331°"]
  tab.click("Undo")
  expect tab.texts(css("#bearing")) == ["Bearing 29°"]
  tab.click("Undo")
  expect tab.count(css("#bearing")) == 0 and tab.is_disabled("Undo")
}

test "a wall's shadow swings around it with the bearing, in the picture and in both charts" {
  set_time_limit(120s)
  tab = open_tab("/")
  start_on(tab, :blank)
  show_plan(tab)
  paint(tab, "Park", "O15", "O15")
  tab.type("Stories a stroke", "10")
  paint(tab, "Raise offices", "N18", "P18")
  tab.type("Time", "720")
  tab.click(css(".place"))
  tab.click("Set up the site")
  for (bearing, sun, shaded) in [
    (0, "9 h 10 min", "L18"),
    (90, "9 h", "N15"),
    (180, "9 h 10 min", "R18"),
    (270, "12 h", "N21"),
  ] {
    enter(tab, "Bearing", "{bearing}")
    expect tab.texts(css("#place-sun b")) == [sun]
    expect tab.name_of(css("#year-chart rect:nth-of-type(3)")) == "March 21: {sun}"
    expect tab.texts(css("#share-now"))
      == ["{if bearing == 90 { 0 } else { 100 }}% of it is in the sun at 12:05."]
    expect ["L18", "N15", "R18", "N21"].filter(it => color_at(tab, plan_dot(it)) != site_color)
      == [shaded]
  }

  expect tab.is_visible("No building shades it on this day.")
}
