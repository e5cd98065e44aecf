import test_tabs { css, open_tab, wait }

with test_tabs

test "the day and the latitude set the sun's height and the length of the day" {
  tab = open_tab("/")
  tab.type("Time", "720")
  expect tab.texts(css("#time, #sun-height")) == ["12:00", "solar time, sun 49° high"]
  tab.type("City", "London")
  tab.click("Dec")
  expect tab.texts(css("#date, #daylight, #latitude"))
    == ["December 21", "7 h 40 min of sun", "51.5° N"]
  expect tab.texts(css("#sun-height")) == ["solar time, sun 15° high"]
  tab.type("Latitude", "-51.5")
  expect tab.texts(css("#sun-height")) == ["solar time, sun 62° high"] and tab.value("City") == ""
}

test "the day plays from dawn, and stops when the time is set by hand" {
  tab = open_tab("/")
  tab.set_frame_rate(5)
  tab.type("Time", "60")
  expect tab.is_visible("solar time, sun is down")
  tab.click("Play the day")
  wait(3s)
  expect tab.texts(css("#time")) == ["9:05"]  // That is an hour a second from 6:05.
  tab.type("Time", "600")
  wait(1s)
  expect tab.texts(css("#time")) == ["10:00"] and tab.is_visible("Play the day")
}

test "playing stops in the polar night" {
  tab = open_tab("/")
  tab.set_frame_rate(5)
  tab.click("Play the day")
  tab.type("City", "Tromsø")
  tab.click("Dec")
  wait(1s)
  expect tab.is_visible("no sunrise") and tab.is_disabled("Play the day")
}
