import test_tabs { css, open_tab }
import ../steps { set_up_wall_and_park }

with test_tabs

test "a place's sun is shown beside its minimum, and it's short only when it's below that" {
  set_time_limit(120s)
  tab = open_tab("/")
  set_up_wall_and_park(tab)
  row = css(".place", showing: "Park at O12")
  expect tab.texts(row) == ["Park at O12 8 h 20 min 10 min to spare"]
  expect (tab.attribute(css(".place:last-child .fill"), "style") else "").contains("69.4%")
  expect (tab.attribute(css(".place:last-child .tick"), "style") else "").contains("68.1%")

  tab.type("Parks need", "500")
  expect tab.texts(row) == ["Park at O12 8 h 20 min 0 min to spare"]
  expect tab.is_visible("Every place has its minimum of sun")

  tab.type("Parks need", "510")
  expect tab.texts(row) == ["Park at O12 8 h 20 min 10 min short"]
  expect tab.is_visible("Too little sun for Park at O12")
  expect tab.texts(css(".tone-short text")) == ["Park at O12", "8 h 20 min, too little"]
}
