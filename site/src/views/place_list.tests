import test_tabs { css, open_tab }
import ../steps { click, enter, plan_dot, set_up_wall_and_park }

with test_tabs

test "a place's sun is shown beside its minimum, and it's short only when it's below that" {
  set_time_limit(120s)
  tab = open_tab("/")
  set_up_wall_and_park(tab)
  row = css(".place", showing: "Park at O12")
  expect tab.texts(row) == ["Park at O12 8 h 20 min 10 min to spare"]
  expect (tab.attribute(css(".place:last-child .fill"), "style") else "").contains("69.4%")
  expect (tab.attribute(css(".place:last-child .tick"), "style") else "").contains("68.1%")

  tab.type("Parks need", "500")
  expect tab.texts(row) == ["Park at O12 8 h 20 min 0 min to spare"]
  expect tab.is_visible("Every place has its minimum of sun")

  tab.type("Parks need", "510")
  expect tab.texts(row) == ["Park at O12 8 h 20 min 10 min short"]
  expect tab.is_visible("Too little sun for Park at O12")
  expect tab.texts(css(".tone-short text")) == ["Park at O12", "8 h 20 min, too little"]
}

test "the brief is met only with both the floor area and the sun" {
  set_time_limit(120s)
  tab = open_tab("/")
  set_up_wall_and_park(tab)
  tab.type("Least area of park", "36")
  tab.type("Least area of playground", "0")
  enter(tab, "Target", "1116")
  expect tab.is_visible("36 m² of floor area still to find")
    and tab.texts(css(".brief h2")) == ["The brief"]
  tab.type("Stories a stroke", "1")
  click(tab, plan_dot("O18"))
  expect tab.texts(css(".brief h2")) == ["The brief is met on March 20"]
  click(tab, plan_dot("O18"))
  expect tab.texts(css(".brief h2")) == ["The brief"]
}

test "a target that isn't an area is turned down" {
  tab = open_tab("/")
  for mistake in ["-5", "lots", ""] {
    tab.type("Target", mistake)
    tab.press("tab")
    expect tab.is_visible("5,848 m² of floor area still to find") and tab.is_disabled("Undo")
  }
}
