// Steps that the page tests share.
import test_tabs { BrowserTab, css, wait }
import ./drawing/camera { Angle, Camera, Dot, model_angle, plan_angle }
import ./drawing/space { middle_of }
import ./rules/samples { at, between }

// Where the top of a cell is drawn, on a site of the examples' size.
pub fn dot_at(address: Str, stories: Int = 0, angle: Angle = model_angle) -> Dot {
  Camera(angle, between("H7", "S26")).project(middle_of(at(address), stories))
}

pub fn plan_dot(address: Str) -> Dot { dot_at(address, angle: plan_angle) }

pub fn show_plan(tab: BrowserTab) {
  tab.set_frame_rate(4)
  tab.click("Plan")
  wait(1s)
}

pub fn point_at(tab: BrowserTab, dot: Dot) { tab.point_at(css("#model"), dot.x, dot.y) }

pub fn drag(tab: BrowserTab, from: Dot, to: Dot) {
  point_at(tab, from)
  tab.pointer_down()
  point_at(tab, to)
  tab.pointer_up()
}

pub fn click(tab: BrowserTab, dot: Dot) { drag(tab, dot, dot) }

// How many stories have been added to Foundry Block, going by the floor area that's shown.
pub fn stories_added(tab: BrowserTab) -> F64 {
  shown = tab.texts(css("#floor-area"))[0].replace(",", "").replace(" m²", "")
  ((shown.to_float() else panic("the floor area isn't a number")) - 19_152.0) / 36.0
}
