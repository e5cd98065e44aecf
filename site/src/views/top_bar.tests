import test_tabs { css, open_tab }
import ../steps {
  click, go_back_to, lines_of_schemes, make_scheme, plan_dot, saved_study, scheme, show_plan,
  ways_back,
}

with test_tabs

test "going back and forth between two schemes, on other days, leaves one line for each" {
  set_time_limit(240s)
  tab = open_tab("/")
  show_plan(tab)
  for title in ["A", "B", "C"] { make_scheme(tab, title) }
  for day in [21, 52, 111, 141, 172] {
    for title in ["B", "C"] {
      go_back_to(tab, title)
      tab.type("Day", "{day}")
    }
  }

  tab.reload()
  expect tab.texts(css("#sites")) == ["C"] and ways_back(tab) == lines_of_schemes(["B", "A"])
  go_back_to(tab, "B")
  expect tab.texts(css("#date")) == ["June 21"]

  go_back_to(tab, "A")
  expect saved_study(tab) == scheme("A")
  show_plan(tab)
  click(tab, plan_dot("L11"))
  go_back_to(tab, "C")
  expect ways_back(tab) == ["A, 19,296 m²", "B, 19,224 m²"]
}

test "with ten studies in the menu, going back loses none, and nor do its Undo and Redo" {
  set_time_limit(240s)
  tab = open_tab("/")
  show_plan(tab)
  for number in 0..10 { make_scheme(tab, "S{number}") }
  all_ten = List.filled_by(10, place => "S{9 - place}, 19,224 m²")
  swapped = ["Foundry Block, 19,224 m²"] + all_ten[..9]

  click(tab, plan_dot("L11"))
  go_back_to(tab, "S0")
  expect ways_back(tab) == swapped
  tab.click("Undo")
  expect ways_back(tab).sorted() == all_ten.sorted()
  tab.click("Redo")
  expect ways_back(tab) == swapped
  tab.click("Undo")
  tab.reload()
  expect tab.texts(css("#sites, #floor-area")) == ["Foundry Block", "19,224 m²"]
  expect ways_back(tab).sorted() == all_ten.sorted()
}
