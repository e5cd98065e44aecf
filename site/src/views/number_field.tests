import test_tabs { open_blank_tab, open_tab, wait }
import ../examples { Example }
import ../rules/study { Study }
import ../steps { enter, notices, saved_study, store_study }

with test_tabs

test "a refused bearing, target or least area says what's allowed, and leaves the old one" {
  set_time_limit(120s)
  tab = open_tab("/")
  tab.click("Set up the site")
  for (field, kept, too_much, range) in [
    ("Bearing", "0", "360", "0 to 359"),
    ("Target", "25000", "1000001", "0 to 1,000,000"),
    ("Least area of park", "1728", "1000001", "0 to 1,000,000"),
  ] {
    for mistake in [too_much, "-5", "2.5", "lots", "", "99999999999999999999"] {
      enter(tab, field, mistake)
      tab.press("tab")
      expect notices(tab) == ["{field}: Enter a whole number from {range}."]
      expect tab.value(field) == kept and tab.is_disabled("Undo")
      wait(6s)
    }
  }
}

test "a bearing or a target at either end of its range is taken with no notice, even with commas" {
  set_time_limit(120s)
  tab = open_tab("/")
  tab.click("Set up the site")
  for (bearing, target) in [(359, 1_000_000), (0, 0)] {
    enter(tab, "Bearing", " {bearing} ")
    enter(tab, "Target", target.with_commas())
    expect (saved_study(tab).bearing, saved_study(tab).target) == (bearing, target)
    expect tab.value("Target") == "{target}" and notices(tab).is_empty()
  }
}

test "a field follows Undo and another tab, but keeps what's being typed" {
  set_time_limit(120s)
  tab = open_blank_tab()
  tab.add_touch_screen()
  tab.visit("/")
  enter(tab, "Target", "1")
  tab.type("Target", "2")
  tab.tap("Undo")
  expect tab.value("Target") == "1"

  store_study(tab, Study { ..Example.foundry.study(), target: 3 })
  expect tab.value("Target") == "3"
  tab.type("Target", "4")
  store_study(tab, Study { ..Example.foundry.study(), target: 5 })
  expect tab.value("Target") == "4"
  tab.press("enter")
  expect saved_study(tab).target == 4 and tab.value("Target") == "4"
}
