import test_tabs { BrowserTab, css, open_tab }
import ../steps { drag, plan_dot, show_plan }

with test_tabs

fn paint(tab: BrowserTab, tool: Str, from: Str, to: Str) {
  tab.click(tool)
  drag(tab, plan_dot(from), plan_dot(to))
}

fn heading(tab: BrowserTab) -> Text { tab.texts(css(".brief h2")).join("") }

fn goals(tab: BrowserTab) -> List<Text> { tab.texts(css(".brief .goal")) }

test "building over the park and the playground doesn't meet the brief" {
  set_time_limit(120s)
  tab = open_tab("/")
  show_plan(tab)
  paint(tab, "Clear", "K12", "S19")
  tab.type("Stories a stroke", "4")
  paint(tab, "Raise homes", "K12", "P19")
  expect tab.texts(css("#floor-area")) == ["26,064 m²"]
  expect heading(tab) == "The brief"
  expect goals(tab) == [
    "The floor area is reached",
    "1,728 m² of park still to find",
    "432 m² of playground still to find",
    "Every place has its minimum of sun",
  ]
}
