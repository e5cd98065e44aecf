import test_tabs { BrowserTab, css, open_tab }
import ../examples { Example }
import ../rules/model
import ../rules/plan { Ground }
import ../rules/study { Study }
import ../rules/towns { town }
import ../steps {
  click, enter, floor_area, goals, least_areas, open_file, open_in_plan, paint, plan_dot,
  set_up_wall_and_park, show_plan, start_on, store_study,
}
import ../wording { date_text }

with test_tabs

fn heading(tab: BrowserTab) -> Text { tab.texts(css(".brief h2")).join("") }

fn areas_to_find(tab: BrowserTab) -> List<Text> {
  goals(tab).filter(goal => goal.contains("m² of") and not goal.contains("floor area"))
}

test "the brief is met only with both the floor area and the sun" {
  set_time_limit(120s)
  tab = open_tab("/")
  set_up_wall_and_park(tab)
  tab.type("Least area of park", "36")
  tab.type("Least area of playground", "0")
  enter(tab, "Target", "1116")
  expect tab.is_visible("36 m² of floor area still to find")
    and tab.texts(css(".brief h2")) == ["The brief"]
  tab.type("Stories a stroke", "1")
  click(tab, plan_dot("O18"))
  expect tab.texts(css(".brief h2")) == ["The brief is met on March 20"]
  click(tab, plan_dot("O18"))
  expect tab.texts(css(".brief h2")) == ["The brief"]
}

test "a target that isn't an area is turned down" {
  tab = open_tab("/")
  for mistake in ["-5", "lots", ""] {
    tab.type("Target", mistake)
    tab.press("tab")
    expect tab.is_visible("5,848 m² of floor area still to find") and tab.is_disabled("Undo")
  }
}

test "building over the park and the playground doesn't meet the brief" {
  set_time_limit(120s)
  tab = open_in_plan()
  paint(tab, "Clear", "K12", "S19")
  tab.type("Stories a stroke", "4")
  paint(tab, "Raise homes", "K12", "P19")
  expect floor_area(tab) == "26,064 m²"
  expect heading(tab) == "The brief"
  expect goals(tab) == [
    "The floor area is reached",
    "1,728 m² of park still to find",
    "432 m² of playground still to find",
    "Every place has its minimum of sun",
  ]

  enter(tab, "Least area of park", "0")
  enter(tab, "Least area of playground", "0")
  expect heading(tab) == "The brief is met on March 20" and areas_to_find(tab) == []
  tab.click("Undo")
  expect heading(tab) == "The brief"
  expect areas_to_find(tab) == ["432 m² of playground still to find"]
}

test "a park may be moved, but a yard doesn't make up for it" {
  set_time_limit(120s)
  tab = open_in_plan()
  paint(tab, "Clear", "K12", "K19")
  expect areas_to_find(tab) == ["288 m² of park still to find"]
  paint(tab, "Yard", "Q16", "R19")
  expect areas_to_find(tab) == ["288 m² of park still to find"]
  paint(tab, "Park", "Q16", "R19")
  expect areas_to_find(tab) == []
  expect tab.texts(css(".place")).has("Foundry Green 8 h 22 min 12 min to spare")
}

test "a neighbor's playground doesn't count, and a least area outlasts a reload and a download" {
  set_time_limit(120s)
  tab = open_tab("/")
  line: List<Text> = ["1 m² of playground still to find"]
  enter(tab, "Least area of playground", "433")
  expect areas_to_find(tab) == line
  tab.reload()
  expect areas_to_find(tab) == line

  tab.click("Download")
  text = tab.downloads()[0].text()
  start_on(tab, :foundry)
  open_file(tab, text.replace(":433", ":-5"))
  expect tab.is_visible("That file isn't a study from this page.") and areas_to_find(tab) == []
  open_file(tab, text)
  expect areas_to_find(tab) == line
}

test "least areas change no floor area, sun or headroom" {
  set_time_limit(120s)
  figures = css("#floor-area, .place b, .numbers")
  tab = open_tab("/")
  tab.click("Headroom")
  before = tab.texts(figures)
  for kind in ["park", "playground", "yard"] { enter(tab, "Least area of {kind}", "9999") }
  expect areas_to_find(tab).size == 3 and before.size == 7 and tab.texts(figures) == before
}

test "each example shows its least areas, and lacks none of them" {
  set_time_limit(120s)
  tab = open_tab("/")
  for (example, areas, goal_count) in [
    (Example.foundry, "1728 432 0", 2),
    (Example.courtyard, "1440 324 0", 2),
    (Example.wharf, "2520 0 0", 2),
    (Example.blank, "0 0 0", 1),
  ] {
    start_on(tab, example)
    expect least_areas(tab).join(" ") == areas and goals(tab).size == goal_count
  }
}

test "each least area that's entered is a step to undo, and one that isn't an area is turned down" {
  set_time_limit(120s)
  tab = open_tab("/")
  for mistake in ["-5", "1000001", "1.5", "lots", ""] {
    tab.type("Least area of playground", mistake)
    tab.press("tab")
    expect least_areas(tab) == ["1728", "432", "0"] and tab.is_disabled("Undo")
  }

  enter(tab, "Least area of park", "0")
  enter(tab, "Least area of yard", "7")
  enter(tab, "Least area of yard", "1000000")
  expect least_areas(tab) == ["0", "432", "1000000"]
  tab.click("Undo")
  expect least_areas(tab) == ["0", "432", "7"]
  tab.click("Undo")
  tab.click("Undo")
  tab.click("Redo")
  expect least_areas(tab) == ["0", "432", "0"]
}

test "having no place earns no tick, and doesn't keep the brief from being met" {
  set_time_limit(120s)
  (ticked, failed) = (css(".brief .done"), css(".brief .failed"))
  tab = open_tab("/")
  expect tab.texts(ticked) == ["Every place has its minimum of sun"]
  start_on(tab, :blank)
  expect goals(tab) == ["No place is protected yet"] and tab.count(ticked) + tab.count(failed) == 0

  show_plan(tab)
  paint(tab, "Raise homes", "M15", "M15")
  enter(tab, "Target", "72")
  expect heading(tab) == "The brief is met on March 20"
  expect goals(tab) == ["The floor area is reached", "No place is protected yet"]
  expect tab.texts(ticked) == ["The floor area is reached"]
}

test "the verdict names its day, since a plan that fails in March may pass in June" {
  set_time_limit(120s)
  tab = open_in_plan()
  tab.type("Stories a stroke", "9")
  paint(tab, "Raise homes", "P22", "S26")
  expect floor_area(tab) == "25,632 m²" and heading(tab) == "The brief"
  expect goals(tab) == ["The floor area is reached", "Too little sun for 2 places"]
  width = tab.bounding_box(css(".brief header label")).width
  tab.click("Jun")
  expect heading(tab) == "The brief is met on June 21"

  // The longer heading wraps, and doesn't squeeze the target.
  expect tab.bounding_box(css(".brief header label")).width == width
}

// Each way to miss the brief, as narrowly as it can be missed.
type Miss = nothing | target | floor_area | sun | area(Ground)

// A town whose brief asks for just what it has, apart from the one thing.
fn missing(miss: Miss, seed: Int) -> Study {
  var study = town(seed)
  study.target = 36 * (model.heights(study).sum() - study.plan.existing.sum())
  places = model.places(study)
  for kind in [Ground.park, :playground, :yard] {
    study.least_areas.set(kind, model.area_on_site(study, kind) + Int(miss == :area(kind)))
    darkest = places
      .filter(cells => study.plan.ground[cells[0]] == kind)
      .map(cells => model.average_minutes(study, cells))
      .min()
    study.minimums.set(kind, min(1440, (darkest else 0) + Int(miss == :sun)))
  }

  if miss == :target { study.target = 0 }
  if miss == :floor_area { study.target += 1 }
  study
}

test "in any town, the brief is met with just enough of everything, and not with less of anything" {
  set_time_limit(240s)
  tab = open_tab("/")
  misses = [
    Miss.nothing,
    :target,
    :floor_area,
    :sun,
    :area(:park),
    :area(:playground),
    :area(:yard),
  ]
  for seed in 0..8 {
    for miss in misses {
      study = missing(miss, seed)
      store_study(tab, study)

      // A town that has nothing built on its site is left with no target.
      verdict = if miss == :nothing and study.target > 0 {
        "The brief is met on {date_text(study.day)}"
      } else {
        "The brief"
      }

      expect (seed, miss, heading(tab)) == (seed, miss, verdict)
      expect goals(tab).filter(goal => goal.ends_with("still to find")) == match miss {
        :floor_area => ["1 m² of floor area still to find"]
        :area(kind) => ["1 m² of {kind.name} still to find"]
        else => []
      }
    }
  }
}
