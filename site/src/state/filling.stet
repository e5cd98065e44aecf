// Pressing a fill's button. It builds what was shown as the press began, or else nothing.
// `FillButton` and presses.stet hand it the events.
import browser
import widgets/toasts
import ../rules/building_headroom { BuildingHeadroom }
import ../rules/grid { Cell, Stories }
import ../rules/plan { Use }
import ./editing
import ./painting
import ./scrolling
import ./selection

// What a fill's button would build: the headroom of a cell, or of a whole building.
pub type Offer = cell(Cell, Stories) | building(BuildingHeadroom)

pub type Holder = pointer(id: Int) | key

// A press is held, then awaits its click, and then ends.
type Stage =
  // Letting go may fill, even if no click follows.
  | held(Holder)
  // It has been let go, or the page has scrolled.
  | awaiting_click

// `box` is where the button was.
data Press { shown: Offer, use: Use, button: Element, box: DOMRect, stage: Stage }

var current: Press? = none

pub fn begin_press(shown: Offer, use: Use, button: Element, holder: Holder) {
  // A finger that stops the page gliding gets no click, and mustn't fill without one.
  stage: Stage = if scrolling.is_gliding() { :awaiting_click } else { :held(holder) }
  @current = Press { shown, use, button, box: button.get_bounding_client_rect(), stage }
}

pub fn await_click() {
  if edit @current is some(begun) { begun.stage = :awaiting_click }
}

// A change during a press may move its button or take it away, and then that gets no click. Nor
// does the mouse, if a finger has tapped meanwhile.
pub fn hear_pointer_up(event: browser.PointerEvent) {
  begun = press_held_by(:pointer(event.pointer_id)) else return
  await_click()
  (x, y, box) = (event.client_x, event.client_y, begun.box)
  has_stayed = box.left <= x <= box.right and box.top <= y <= box.bottom
  is_tap =
    event.pointer_type != "mouse" and begun.button.contains(document.element_from_point(x, y))
  if has_stayed and not is_tap { fill_unless_clicked() }
}

pub fn hear_key_up() {
  begun = press_held_by(:key) else return
  await_click()
  if not begun.button.is_connected { fill_unless_clicked() }
}

fn press_held_by(holder: Holder) -> Press? {
  if @current?.stage == :held(holder) { @current } else { none }
}

// A screen reader's click has no press before it, and a tap's goes to whatever has come under it.
pub fn end_with_click(drawn: Offer, use: Use, button: Element) {
  fill_unless_clicked.stop()
  begun = @current.take() else return take_offer(drawn, use, button)
  if begun.button == button { take_offer(begun.shown, use, button) }
}

// A press that another pointer or a key is holding goes on.
pub fn end_unless_held_by_other(pointer_id: Int) {
  if @current?.stage is some(:held(holder)) and holder != :pointer(pointer_id) { return }
  @current = none
}

// A mouse's click comes at once, if it comes at all.
action fill_unless_clicked() {
  restart if running

  await sleep(0s)
  if @current is some(begun) { take_offer(begun.shown, begun.use, begun.button) }
}

action take_offer(shown: Offer, use: Use, button: Element) {
  queue if running

  // Leaving a field saves what's typed there.
  button.focus(prevent_scroll: true)
  await next_draw()

  // Another finger may be in the middle of a stroke, which would land on top of this.
  painting.cancel_stroke()
  if not try_to_build(shown, use) { toasts.show(refusal_of(shown)) }
}

// Returns false if the offer is no longer the selected cell's, or its building's.
fn try_to_build(shown: Offer, use: Use) -> Bool {
  selected = selection.cell else return false
  match shown {
    :cell(cell, stories) => cell == selected and editing.fill_cell(cell, stories, use)
    :building(headroom) => editing.fill_building(selected, headroom, use)
  }
}

fn refusal_of(shown: Offer) -> Text {
  subject = if shown is :cell(_, _) { "cell" } else { "building" }
  "The {subject}'s headroom has just changed, so nothing was built."
}
