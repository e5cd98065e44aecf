import json
import test_tabs { BrowserTab, css, open_tab }
import ../examples { Example }
import ../rules/model
import ../rules/plan { Ground }
import ../rules/study { Study }
import ../rules/towns { town }
import ../steps { drag, least_areas, plan_dot, show_plan }

with test_tabs

fn paint(tab: BrowserTab, tool: Str, from: Str, to: Str) {
  tab.click(tool)
  drag(tab, plan_dot(from), plan_dot(to))
}

fn enter(tab: BrowserTab, field: Str, text: Str) {
  tab.type(field, text)
  tab.press("enter")
}

fn start_on(tab: BrowserTab, example: Example) {
  tab.click(css("#sites"))
  tab.click(example.label)
}

fn heading(tab: BrowserTab) -> Text { tab.texts(css(".brief h2")).join("") }

fn goals(tab: BrowserTab) -> List<Text> { tab.texts(css(".brief .goal")) }

test "building over the park and the playground doesn't meet the brief" {
  set_time_limit(120s)
  tab = open_tab("/")
  show_plan(tab)
  paint(tab, "Clear", "K12", "S19")
  tab.type("Stories a stroke", "4")
  paint(tab, "Raise homes", "K12", "P19")
  expect tab.texts(css("#floor-area")) == ["26,064 m²"]
  expect heading(tab) == "The brief"
  expect goals(tab) == [
    "The floor area is reached",
    "1,728 m² of park still to find",
    "432 m² of playground still to find",
    "Every place has its minimum of sun",
  ]
}

test "each example shows its least areas, and lacks none of them" {
  set_time_limit(120s)
  tab = open_tab("/")
  for (example, areas, goal_count) in [
    (Example.foundry, "1728 432 0", 2),
    (Example.courtyard, "1440 324 0", 2),
    (Example.wharf, "2520 0 0", 2),
    (Example.blank, "0 0 0", 1),
  ] {
    start_on(tab, example)
    expect least_areas(tab).join(" ") == areas and goals(tab).size == goal_count
  }
}

test "each least area that's entered is a step to undo, and one that isn't an area is turned down" {
  set_time_limit(120s)
  tab = open_tab("/")
  for mistake in ["-5", "1000001", "1.5", "lots", ""] {
    tab.type("Least area of playground", mistake)
    tab.press("tab")
    expect least_areas(tab) == ["1728", "432", "0"] and tab.is_disabled("Undo")
  }

  enter(tab, "Least area of park", "0")
  enter(tab, "Least area of yard", "7")
  enter(tab, "Least area of yard", "1000000")
  expect least_areas(tab) == ["0", "432", "1000000"]
  tab.click("Undo")
  expect least_areas(tab) == ["0", "432", "7"]
  tab.click("Undo")
  tab.click("Undo")
  tab.click("Redo")
  expect least_areas(tab) == ["0", "432", "0"]
}

// Each way to miss the brief, as narrowly as it can be missed.
type Miss = nothing | target | floor_area | sun | area(Ground)

// A town whose brief asks for just what it has, apart from the one thing.
fn missing(miss: Miss, seed: Int) -> Study {
  var study = town(seed)
  study.target = 36 * (model.heights(study).sum() - study.plan.existing.sum())
  places = model.places(study)
  for kind in [Ground.park, :playground, :yard] {
    study.least_areas.set(kind, model.area_on_site(study, kind) + Int(miss == :area(kind)))
    darkest = places
      .filter(cells => study.plan.ground[cells[0]] == kind)
      .map(cells => model.average_minutes(study, cells))
      .min()
    study.minimums.set(kind, min(1440, (darkest else 0) + Int(miss == :sun)))
  }

  if miss == :target { study.target = 0 }
  if miss == :floor_area { study.target += 1 }
  study
}

test "in any town, the brief is met with just enough of everything, and not with less of anything" {
  set_time_limit(240s)
  tab = open_tab("/")
  misses = [
    Miss.nothing,
    :target,
    :floor_area,
    :sun,
    :area(:park),
    :area(:playground),
    :area(:yard),
  ]
  for seed in 0..8 {
    for miss in misses {
      tab.store(:local, "study", json.encode(missing(miss, seed)))
      verdict = if miss == :nothing { "The brief is met" } else { "The brief" }
      expect (seed, miss, heading(tab)) == (seed, miss, verdict)
      expect goals(tab).filter(goal => goal.ends_with("still to find")) == match miss {
        :floor_area => ["1 m² still to find"]
        :area(kind) => ["1 m² of {kind.name} still to find"]
        else => []
      }
    }
  }
}
