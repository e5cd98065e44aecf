import test_tabs { BrowserTab, css, open_tab }
import ../rules/samples { at }
import ../rules/study { LeastAreas }
import ../steps { click, dot_at, saved_study }

with test_tabs

test "a name that's still in its field outlasts a reload" {
  set_time_limit(120s)
  tab = open_tab("/")
  tab.click(css(".place", showing: "Foundry Green"))
  tab.type("Name", "Ada's Lawn")
  tab.reload()
  expect tab.texts(css(".place .name"))[3] == "Ada's Lawn"
}

fn leave(tab: BrowserTab, way: Str) {
  match way {
    "reload" => tab.reload()
    "close" => tab.close()
    else => tab.hide()
  }
}

test "what's in any text field is saved, however the page is left" {
  set_time_limit(240s)
  way = each("reload", "close", "hide")
  for field in [
    "Name",
    "Target",
    "Least area of park",
    "Least area of playground",
    "Least area of yard",
  ] {
    tab = open_tab("/")
    click(tab, dot_at("R13"))
    expect tab.count(css("input:not([type=range], [type=file]), textarea")) == 5
    tab.type(field, "42")
    leave(tab, way)
  }

  kept = saved_study(open_tab("/"))
  expect kept.target == 42 and kept.names.get(at("R13")) == "42"
  expect kept.least_areas == LeastAreas { park: 42, playground: 42, yard: 42 }
}

test "what's in set-up's fields is saved, however the page is left" {
  set_time_limit(240s)
  way = each("reload", "close", "hide")
  for field in ["Title", "Bearing"] {
    tab = open_tab("/")
    tab.click("Set up the site")
    expect tab.count(css(".set-up input")) == 2
    tab.type(field, "42")
    leave(tab, way)
  }

  kept = saved_study(open_tab("/"))
  expect kept.title == "42" and kept.bearing == 42
}
