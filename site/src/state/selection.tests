import test_tabs { css, open_tab }
import ../rules/samples { at }
import ../steps {
  click, culprit_rows, dot_at, drag, open_in_plan, plan_dot, saved_study, set_up_wall_and_park,
  stories_added,
}

with test_tabs

test "clicking a park names the buildings that shade it, and follows the brush" {
  set_time_limit(120s)
  tab = open_tab("/")
  set_up_wall_and_park(tab)
  click(tab, plan_dot("O12"))
  expect tab.texts(css("#place-sun")) == ["8 h 20 min of sun on March 20, on average"]
  expect tab.texts(culprit_rows) == ["Offices at O18 3 h 3 h", "Union Hall 40 min 40 min"]
  expect tab.texts(css(".tone-culprit text")) == ["Offices at O18", "Union Hall"]

  // A shop of 3.3 m that's 15 m away shades the first 50 minutes, as the wall does.
  tab.click("Raise shops")
  tab.type("Stories a stroke", "1")
  click(tab, plan_dot("O15"))
  expect tab.texts(culprit_rows)[..2]
    == ["Offices at O18 3 h 2 h 10 min", "Shops at O15 50 min 0 min"]
}

test "a click on a park's edge with the wide brush builds nothing" {
  tab = open_tab("/")
  tab.click("Wide")
  click(tab, dot_at("P17"))
  expect tab.value("Name") == "Foundry Green" and stories_added(tab) == 0.0
  expect not tab.overflows_horizontally(css(".culprits"))
}

test "a name that's left half typed goes to its own place, and not the next one" {
  tab = open_tab("/")
  tab.click(css(".place", showing: "Foundry Green"))
  tab.type("Name", "Ada's Lawn")
  click(tab, dot_at("R13"))
  expect tab.value("Name") == "Anvil Playground"
  tab.click("All places")
  expect tab.texts(css(".place .name"))[3..] == ["Ada's Lawn", "Anvil Playground"]
}

test "a place's details go when it's cleared" {
  tab = open_tab("/")
  click(tab, dot_at("R13"))
  expect tab.count(css("#place-sun")) == 1
  tab.click("Clear")
  drag(tab, dot_at("S15"), dot_at("Q12"))
  expect tab.count(css("#place-sun")) == 0
}

test "a building's shade is averaged over the place" {
  set_time_limit(120s)
  tab = open_tab("/")
  set_up_wall_and_park(tab)

  // The wall misses row N, and Union Hall doesn't. The second click inspects the park.
  tab.click("Park")
  click(tab, plan_dot("N12"))
  click(tab, plan_dot("N12"))
  expect tab.texts(culprit_rows)[..2]
    == ["Offices at O18 1 h 30 min 1 h 30 min", "Union Hall 40 min 40 min"]
}

test "a click on a neighbor's playground inspects it, though the brush is laying parks" {
  tab = open_in_plan()
  tab.click("Park")
  click(tab, plan_dot("D20"))
  expect tab.count(css("#place-sun")) == 1 and tab.value("Name") == "Schoolyard"
}

test "with any tool, a click on a place either changes its ground or inspects it" {
  set_time_limit(240s)
  tab = open_in_plan()
  tab.click("Jun")
  tools = ["Raise homes", "Lower shops", "Park", "Playground", "Yard", "Street", "Clear"]
  for tool in tools {
    tab.click(tool)
    for address in ["M15", "R13", "D20", "K29"] {
      before = saved_study(tab).plan
      click(tab, plan_dot(address))
      is_changed = saved_study(tab).plan.ground[at(address)] != before.ground[at(address)]
      expect tab.count(css("#place-sun")) == Int(not is_changed)
      tab.click(if is_changed { "Undo" } else { "All places" })
    }
  }
}
