import json
import test_tabs { css, open_blank_tab, open_tab, wait }
import ../examples { Example }
import ../rules/samples { build }
import ../rules/towns { town }
import ../steps { click, dot_at, point_at, store_study, stories_added, unreadable_notice }

with test_tabs

test "the study and its day outlast a reload" {
  tab = open_tab("/")
  click(tab, dot_at("S19"))
  tab.click("Jun")
  tab.reload()
  expect stories_added(tab) == 2.0 and tab.texts(css("#date")) == ["June 21"]
}

test "painting goes on when the browser can't save" {
  tab = open_tab("/")
  tab.set_storage_full(true)
  click(tab, dot_at("S19"))
  click(tab, dot_at("S17"))
  expect stories_added(tab) == 4.0
  tab.click("Undo")
  expect stories_added(tab) == 2.0
}

test "a stroke that's under way keeps what another tab paints meanwhile" {
  set_time_limit(120s)
  (first, second) = (open_tab("/"), open_tab("/"))
  point_at(first, dot_at("S19"))
  first.pointer_down()
  click(second, dot_at("S17"))
  wait(100ms)
  first.pointer_up()
  wait(100ms)
  expect stories_added(first) == 4.0 and stories_added(second) == 4.0
  expect second.is_disabled("Undo")
}

test "a tab that missed another's save doesn't erase it by trying another day" {
  set_time_limit(120s)
  tab = open_tab("/")
  var newer = Example.foundry.study()
  build(edit newer.plan, "S19", "S19", 5)
  store_study(tab, newer, is_heard: false)
  tab.click("Jun")
  tab.reload()
  expect stories_added(tab) == 5.0
}

test "a saved study that can't be read isn't swapped for an example without a word" {
  tab = open_blank_tab()
  tab.store(:local, "study", json.encode(town(0)).replace(`"day":`, `"day":999`))
  tab.visit("/")
  expect tab.is_visible(unreadable_notice)
}

test "a saved study that can't be read can be downloaded, whenever it comes and even after a stroke" {
  set_time_limit(240s)
  sound = json.encode(Example.foundry.study())
  damaged = [sound[..sound.size / 2], sound.replace("open", "pond"), "[]"]
  tab = open_tab("/")
  for turn in 0..6 {
    tab.store(:local, "study", sound)
    expect not tab.is_visible(unreadable_notice)
    tab.store(:local, "study", damaged[turn / 2])
    if turn % 2 == 1 { tab.reload() }
    wait(1m)
    click(tab, dot_at("S19"))
    expect tab.is_visible(unreadable_notice) and stories_added(tab) == 2.0
    tab.click("Download it")
    expect tab.downloads()[turn].text() == damaged[turn / 2]
  }
}
