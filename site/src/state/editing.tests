import json
import test_tabs { open_tab }
import ../examples { Example }
import ../rules/samples { build }
import ../steps { stories_added }

with test_tabs

test "a tab that missed another's save doesn't erase it by trying another day" {
  set_time_limit(120s)
  tab = open_tab("/")
  var newer = Example.foundry.study()
  build(edit newer.plan, "S19", "S19", 5)
  tab.store(:local, "study", json.encode(newer), is_heard: false)
  tab.click("Jun")
  tab.reload()
  expect stories_added(tab) == 5.0
}
