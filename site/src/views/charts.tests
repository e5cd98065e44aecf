import test_tabs { css, open_tab }
import ../steps { click, plan_dot, set_up_wall_and_park }
import ../wording { date_text }

with test_tabs

test "the charts show when the park is lit" {
  set_time_limit(120s)
  tab = open_tab("/")
  set_up_wall_and_park(tab)
  click(tab, plan_dot("O12"))

  // The first rectangle is the background.
  bars = [19, 20, 69, 70].map(n => css("#day-chart rect:nth-of-type({n})"))
  expect bars.map(bar => tab.attribute(bar, "height") else "") == ["0", "44", "44", "0"]
  expect tab.name_of(bars[1]) == "9:05: 100%" and tab.name_of(bars[2]) == "17:15: 100%"
  tab.type("Time", "720")
  expect tab.attribute(css("#day-chart line"), "x1") == "150"

  // In June the sun passes north of the wall.
  expect tab.name_of(css("#year-chart rect:nth-of-type(3)")) == "March 21: 8 h 20 min"
  tab.type("Parks need", "600")
  expect tab.count(css("#year-chart .short:nth-of-type(3)")) == 1
  expect tab.count(css("#year-chart .short:nth-of-type(6)")) == 0
  tab.type("Parks need", "300")
  expect tab.is_visible("It gets its minimum on 12 of these 12 days.")
  tab.type("Parks need", "730")
  expect tab.is_visible("It gets its minimum on 0 of these 12 days.")
}

test "the share of a place that's in the sun can be read without a mouse" {
  set_time_limit(120s)
  tab = open_tab("/")
  set_up_wall_and_park(tab)
  click(tab, plan_dot("O12"))
  tab.type("Time", "535")
  expect tab.texts(css("#share-now")) == ["0% of it is in the sun at 8:55."]
  tab.type("Time", "540")
  expect tab.texts(css("#share-now")) == ["100% of it is in the sun at 9:05."]
  tab.type("Time", "60")
  expect tab.count(css("#share-now")) == 0
}

test "each figure that a mouse can hover for is also written out, once a slider is set to it" {
  set_time_limit(240s)
  tab = open_tab("/")
  tab.click(css(".place", showing: "Foundry Green"))
  expect tab.count(css("body title, body [title]")) == 72 + 12

  for bar in 0..72 {
    tab.type("Time", "{365 + 10 * bar}")
    [share, .., time] = tab.texts(css("#share-now")).join("").words().list() else panic("no figure")
    expect tab.name_of(css("#day-chart rect:nth-of-type({bar + 2})"))
      == "{time.replace(".", "")}: {share}"
  }

  for month, day in the_21st_of_each_month {
    tab.type("Day", "{day}")
    expect tab.name_of(css("#year-chart rect:nth-of-type({month + 1})"))
      == "{date_text(day)}: {tab.texts(css("#place-sun b"))[0]}"
  }
}
