import random
import test_tabs { BrowserTab, css, open_tab }
import ../rules/grid { Cell, address_of, all_cells, moved }
import ../rules/samples { at }
import ../steps { open_in_plan, plan_dot, point_at, saved_study, show_plan, stories_added }

with test_tabs

test "a nudge of the mouse doesn't carry off a stroke that the keyboard is making" {
  set_time_limit(120s)
  tab = open_in_plan()
  tab.click("Cell")
  point_at(tab, plan_dot("S17"))
  tab.press_in(css("#model"), "enter")
  point_at(tab, plan_dot("S26"))
  for key in ["up", "enter"] { tab.press(key) }
  expect stories_added(tab) == 4.0
}

const arrows: List<(Text, Int, Int)> = [
  ("up", 0, -1), ("down", 0, 1), ("left", -1, 0), ("right", 1, 0),
]

test "a keyboard's stroke paints just the cells that its arrows go over, whatever the mouse does" {
  set_time_limit(240s)
  tab = open_in_plan()
  tab.click("Cell")
  tab.click("Street")
  var dice = random.new(0), cell: Cell = at("M16")
  var walked: Set<Cell> = Set.of([cell])
  point_at(tab, plan_dot("M16"))
  tab.press_in(css("#model"), "enter")
  for _ in 0..40 {
    match dice.below(3) {
      0 => point_at(tab, plan_dot(address_of(dice.below(all_cells.size))))
      1 => tab.hover(css("h1"))
      else => {}
    }

    (key, east, south) = arrows[dice.below(4)]
    tab.press(key)
    cell = moved(cell, east, south) else cell
    walked.add(cell)
  }

  tab.press("enter")
  plan = saved_study(tab).plan
  site = plan.site.cells()
  expect site.filter(it => plan.ground[it] == :street) == site.filter(it => walked.has(it))
}

fn is_cursor_in_view(tab: BrowserTab) -> Bool {
  (mark, stage) = (tab.bounding_box(css(".cursor")), tab.bounding_box(css("#stage")))
  stage.x <= mark.x + mark.width / 2.0 <= stage.x + stage.width
    and stage.y <= mark.y + mark.height / 2.0 <= stage.y + stage.height
}

test "the keyboard can see the west edge of a model that's zoomed" {
  set_time_limit(120s)
  tab = open_in_plan()
  tab.click("Zoom")
  tab.focus(css("#model"))
  for _ in 0..17 { tab.press("left") }
  expect tab.has_text(css("#readout"), "M1 ·") and is_cursor_in_view(tab)
}

test "the cursor stays in view all around a zoomed model, in 3D on a desktop and in plan on a phone" {
  set_time_limit(240s)
  tab = open_tab("/")
  if each(false, true) {
    tab.resize(360, 740)
    show_plan(tab)
  }

  tab.click("Zoom")
  tab.focus(css("#model"))
  for (key, count) in [("up", 13), ("left", 16), ("down", 23), ("right", 31), ("up", 23)] {
    for _ in 0..count {
      tab.press(key)
      expect is_cursor_in_view(tab)
    }
  }

  expect tab.has_text(css("#readout"), "A32 ·")
}
