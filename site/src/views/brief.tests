import test_tabs { BrowserTab, css, open_tab }
import ../examples { Example }
import ../steps { drag, least_areas, plan_dot, show_plan }

with test_tabs

fn paint(tab: BrowserTab, tool: Str, from: Str, to: Str) {
  tab.click(tool)
  drag(tab, plan_dot(from), plan_dot(to))
}

fn enter(tab: BrowserTab, field: Str, text: Str) {
  tab.type(field, text)
  tab.press("enter")
}

fn start_on(tab: BrowserTab, example: Example) {
  tab.click(css("#sites"))
  tab.click(example.label)
}

fn heading(tab: BrowserTab) -> Text { tab.texts(css(".brief h2")).join("") }

fn goals(tab: BrowserTab) -> List<Text> { tab.texts(css(".brief .goal")) }

test "building over the park and the playground doesn't meet the brief" {
  set_time_limit(120s)
  tab = open_tab("/")
  show_plan(tab)
  paint(tab, "Clear", "K12", "S19")
  tab.type("Stories a stroke", "4")
  paint(tab, "Raise homes", "K12", "P19")
  expect tab.texts(css("#floor-area")) == ["26,064 m²"]
  expect heading(tab) == "The brief"
  expect goals(tab) == [
    "The floor area is reached",
    "1,728 m² of park still to find",
    "432 m² of playground still to find",
    "Every place has its minimum of sun",
  ]
}

test "each example shows its least areas, and lacks none of them" {
  set_time_limit(120s)
  tab = open_tab("/")
  for (example, areas, goal_count) in [
    (Example.foundry, "1728 432 0", 2),
    (Example.courtyard, "1440 324 0", 2),
    (Example.wharf, "2520 0 0", 2),
    (Example.blank, "0 0 0", 1),
  ] {
    start_on(tab, example)
    expect least_areas(tab).join(" ") == areas and goals(tab).size == goal_count
  }
}

test "each least area that's entered is a step to undo, and one that isn't an area is turned down" {
  set_time_limit(120s)
  tab = open_tab("/")
  for mistake in ["-5", "1000001", "1.5", "lots", ""] {
    tab.type("Least area of playground", mistake)
    tab.press("tab")
    expect least_areas(tab) == ["1728", "432", "0"] and tab.is_disabled("Undo")
  }

  enter(tab, "Least area of park", "0")
  enter(tab, "Least area of yard", "7")
  enter(tab, "Least area of yard", "1000000")
  expect least_areas(tab) == ["0", "432", "1000000"]
  tab.click("Undo")
  expect least_areas(tab) == ["0", "432", "7"]
  tab.click("Undo")
  tab.click("Undo")
  tab.click("Redo")
  expect least_areas(tab) == ["0", "432", "0"]
}
