// Steps that the page tests share.
import json
import test_tabs { BrowserTab, css, open_blank_tab, open_tab, role, wait }
import ./drawing/camera { Angle, Camera, Dot, model_angle, plan_angle }
import ./drawing/colors { Color }
import ./drawing/space { middle_of }
import ./examples { Example }
import ./rules/menu { Menu }
import ./rules/plan { Plan }
import ./rules/samples { at, between, build }
import ./rules/study { Study }

pub const culprit_rows = css(".culprits tbody tr:has(.culprit-name)")

// Where the top of a cell is drawn, on a site of the examples' size.
pub fn dot_at(address: Str, stories: Int = 0, angle: Angle = model_angle) -> Dot {
  Camera(angle, Plan(between("H7", "S26"))).project(middle_of(at(address), stories))
}

pub fn plan_dot(address: Str) -> Dot { dot_at(address, angle: plan_angle) }

pub fn show_plan(tab: BrowserTab) {
  tab.set_frame_rate(4)
  tab.click("Plan")
  wait(1s)
}

pub fn open_in_plan() -> BrowserTab {
  tab = open_tab("/")
  show_plan(tab)
  tab
}

pub fn point_at(tab: BrowserTab, dot: Dot) { tab.point_at(css("#model"), dot.x, dot.y) }

pub fn drag(tab: BrowserTab, from: Dot, to: Dot) {
  point_at(tab, from)
  tab.pointer_down()
  point_at(tab, to)
  tab.pointer_up()
}

pub fn click(tab: BrowserTab, dot: Dot) { drag(tab, dot, dot) }

// The finger stays down until `tab.finger_up()`.
pub fn put_finger(tab: BrowserTab, dot: Dot, finger: Int = 1) {
  tab.finger_down(css("#model"), dot.x, dot.y, finger: finger)
}

pub fn tap(tab: BrowserTab, dot: Dot) {
  put_finger(tab, dot)
  tab.finger_up()
}

pub type Hand = mouse | finger | space_bar

// `meanwhile` runs while the button is held down.
pub fn press(tab: BrowserTab, button: Str, hand: Hand, meanwhile: fn()) {
  match hand {
    :mouse => {
      tab.hover(button)
      tab.pointer_down()
    }
    :finger => tab.finger_down(button, 20.0, 10.0)
    :space_bar => {
      tab.focus(button)
      tab.key_down("space")
    }
  }

  meanwhile()
  match hand {
    :mouse => tab.pointer_up()
    :finger => tab.finger_up()
    :space_bar => tab.key_up("space")
  }
}

pub fn paint(tab: BrowserTab, tool: Str, from: Str, to: Str) {
  tab.click(tool)
  drag(tab, plan_dot(from), plan_dot(to))
}

pub fn inspect(tab: BrowserTab, address: Str) {
  tab.click("Inspect and turn")
  click(tab, plan_dot(address))
}

pub fn inspect_in_3d(tab: BrowserTab, address: Str, stories: Int = 0) {
  tab.click("Inspect and turn")
  click(tab, dot_at(address, stories: stories))
}

pub fn enter(tab: BrowserTab, field: Str, text: Str) {
  tab.type(field, text)
  tab.press("enter")
}

pub fn start_on(tab: BrowserTab, example: Example) {
  tab.click(css("#sites"))
  tab.click(example.label)
}

pub fn goals(tab: BrowserTab) -> List<Text> { tab.texts(css(".brief .goal")) }

pub const notice_selector = ":is(.toast, #notices > *)"

pub const unreadable_notice =
  "The study that was last saved here can't be read, so this is another."

// What the page's notices say, and any of Stet's own, without the × that dismisses each.
pub fn notices(tab: BrowserTab) -> List<Text> {
  tab.texts(css(notice_selector)).map(text => Text(text.strip_suffix(" ×") else text))
}

pub fn floor_area(tab: BrowserTab) -> Text { tab.texts(css("#floor-area")).join("") }

// How many stories have been added to Foundry Block, going by the floor area that's shown.
pub fn stories_added(tab: BrowserTab) -> F64 {
  shown = floor_area(tab).replace(",", "").replace(" m²", "")
  ((shown.to_float() else panic("the floor area isn't a number")) - 19_152.0) / 36.0
}

// Saves it as another tab would, which this one may not hear.
pub fn store_study(tab: BrowserTab, study: Study, is_heard: Bool = true) {
  tab.store(:local, "study", json.encode(study), is_heard: is_heard)
}

pub fn open_file(tab: BrowserTab, text: Str) {
  tab.add_file("study.json", "application/json", text.bytes)
  tab.type("Open", "study.json")
}

pub fn stories_on(tab: BrowserTab, address: Str) -> Int {
  saved_study(tab).plan.height(at(address))
}

pub fn saved_study(tab: BrowserTab) -> Study {
  json.try_decode<Study>(tab.stored(:local, "study") else "") else panic("no study is saved")
}

// What the fields show for park, playground and yard.
pub fn least_areas(tab: BrowserTab) -> List<Text> {
  ["park", "playground", "yard"].map(kind => tab.value("Least area of {kind}"))
}

pub fn color_at(tab: BrowserTab, dot: Dot) -> Color {
  scale = tab.bounding_box(css("#model")).width / camera.picture_width
  pixel = tab.color_at(css("#picture"), dot.x * scale, dot.y * scale)
  Color { red: pixel.r, green: pixel.g, blue: pixel.b }
}

pub fn number_on(tab: BrowserTab, address: Str) -> Text {
  tab.texts(css(".numbers [data-cell={address}]")).join("")
}

// Leaves a case that can be worked by hand. At the equator in March, the sun goes straight over
// row O, which has no neighbors to the east. There, a park at O12 is 33 m from a wall of 33 m, and
// so is shaded until 9:00. Union Hall is 51 m to the west and 9.9 m high, and takes the last 44
// minutes, which is four rays. That leaves 8 h 20 min.
pub fn set_up_wall_and_park(tab: BrowserTab) {
  show_plan(tab)
  tab.type("Latitude", "0")
  paint(tab, "Clear", "H7", "S26")
  tab.click("Park")
  click(tab, plan_dot("O12"))
  tab.click("Raise offices")
  tab.type("Stories a stroke", "10")
  drag(tab, plan_dot("O18"), plan_dot("Q18"))
}

// The site menu's lines that lead back to a study, without their first two words.
pub fn ways_back(tab: BrowserTab) -> List<Text> {
  tab.click(css("#sites"))
  lines = tab.texts(role(:menuitem)).filter_map(line => Text(try line.strip_prefix("Back to ")))
  tab.press("escape")
  lines
}

pub fn go_back_to(tab: BrowserTab, title: Str) {
  tab.click(css("#sites"))
  tab.click(css("[role=menuitem]", showing: "Back to {title},"))
}

// Foundry Block with two more stories on K10, and a title of its own.
pub fn scheme(title: Str) -> Study {
  var study = Study { ..Example.foundry.study(), title }
  build(edit study.plan, "K10", "K10", 2)
  study
}

// Paints the same as `scheme`, on a Foundry Block that's shown in plan, and starts on another.
pub fn make_scheme(tab: BrowserTab, title: Str) {
  click(tab, plan_dot("K10"))
  tab.click("Set up the site")
  enter(tab, "Title", title)
  tab.click("Done")
  start_on(tab, :foundry)
}

pub fn lines_of_schemes(titles: [Str]) -> List<Text> { titles.map(title => "{title}, 19,224 m²") }

pub fn menu_text(studies: List<Study>) -> Text { json.fill(`{"studies": ?}`, studies) }

pub fn store_menu(tab: BrowserTab, studies: List<Study>, is_heard: Bool = true) {
  tab.store(:local, "shelf", menu_text(studies), is_heard: is_heard)
}

pub fn open_with_menu(study: Study, menu: List<Study>) -> BrowserTab {
  tab = open_blank_tab()
  store_study(tab, study)
  store_menu(tab, menu)
  tab.visit("/")
  tab
}

pub fn saved_menu(tab: BrowserTab) -> List<Study> {
  json.try_decode<Menu>(tab.stored(:local, "shelf") else "")?.studies else panic("no menu is saved")
}

pub fn open_wide() -> BrowserTab {
  tab = open_tab("/")
  tab.resize(1440, 900)
  tab
}

pub fn open_wide_in_plan() -> BrowserTab {
  tab = open_wide()
  show_plan(tab)
  tab
}

pub fn open_on_phone() -> BrowserTab {
  tab = open_blank_tab()
  tab.add_touch_screen()
  tab.resize(390, 844)
  tab.visit("/")
  tab
}

pub fn raise_homes(tab: BrowserTab, from: Str, to: Str, stories: Int) {
  tab.type("Stories a stroke", "{stories}")
  paint(tab, "Raise homes", from, to)
}

pub fn small_block() -> Study {
  var study = Example.blank.study()
  build(edit study.plan, "J10", "K12", 4)
  study
}

// Paints the same as `small_block`.
pub fn open_small_block() -> BrowserTab {
  tab = open_in_plan()
  start_on(tab, :blank)
  raise_homes(tab, "J10", "K12", 4)
  tab
}

// What a cell's details show.
pub const height_limit = "Buildings stop at 30 stories."
pub const schoolyard = "Another story would leave too little sun for Schoolyard."
pub const fill_buttons = css("button[aria-label^='Fill the building with']")

pub fn details_headings(tab: BrowserTab) -> List<Text> { tab.texts(css(".details h3")) }

pub fn headroom_of_building(tab: BrowserTab) -> Text {
  tab.texts(css("#building-headroom")).join("")
}

pub fn headroom_of_cell(tab: BrowserTab) -> Text { tab.texts(css("#cell-headroom")).join("") }
