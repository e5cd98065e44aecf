// Pressing a fill's button. It builds what was shown as the press began, or else nothing.
import browser
import widgets/toasts
import ../rules/building_room { BuildingRoom }
import ../rules/grid { Cell, Stories }
import ../rules/plan { Use }
import ./editing
import ./painting
import ./scrolling
import ./selection

pub type Offer = cell(Cell, Stories) | building(BuildingRoom)

pub type Holder = pointer(id: Int) | key

// `box` is where the button was. `holder` is none once only a click can finish the press.
data Press { shown: Offer, use: Use, button: Element, box: DOMRect, holder: Holder? }

var press: Press? = none

pub fn begin_press(shown: Offer, use: Use, button: Element, holder: Holder) {
  @press = Press { shown, use, button, box: button.get_bounding_client_rect(), holder }

  // A finger that stops the page gliding gets no click, and mustn't fill without one.
  if scrolling.is_gliding() { leave_to_click() }
}

// A screen reader's click has no press before it, and a tap's goes to whatever has come under it.
pub fn click(drawn: Offer, use: Use, button: Element) {
  fill_unless_clicked.stop()
  begun = @press.take() else return fill(drawn, use, button)
  if begun.button == button { fill(begun.shown, use, button) }
}

// A change during a press may move its button or take it away, and then that gets no click. Nor
// does the mouse, if a finger has tapped meanwhile.
pub fn listen() {
  document.on_pointerup(event => {
    begun = let_go(:pointer(event.pointer_id)) else return
    (x, y, box) = (event.client_x, event.client_y, begun.box)
    has_stayed = box.left <= x <= box.right and box.top <= y <= box.bottom
    is_tap =
      event.pointer_type != "mouse" and begun.button.contains(document.element_from_point(x, y))
    if has_stayed and not is_tap { fill_unless_clicked() }
  })

  document.on_keyup(_ => {
    begun = let_go(:key) else return
    if not begun.button.is_connected { fill_unless_clicked() }
  })

  // A button that's scrolled out from under the mouse hasn't been pressed.
  document.on_wheel(_ => leave_to_click(), passive: true)
  document.on_pointercancel(event => forget(event.pointer_id))
  document.on_pointerdown(event => forget(event.pointer_id), capture: true)
}

fn leave_to_click() {
  if edit @press is some(begun) { begun.holder = none }
}

fn let_go(holder: Holder) -> Press? {
  if @press?.holder != holder { return none }
  leave_to_click()
  @press
}

// A press that another pointer or a key is holding goes on.
fn forget(pointer_id: Int) {
  if @press?.holder is some(holder) and holder != :pointer(pointer_id) { return }
  @press = none
}

// A mouse's click comes at once, if it comes at all.
action fill_unless_clicked() {
  restart if running

  await sleep(0s)
  if @press is some(begun) { fill(begun.shown, begun.use, begun.button) }
}

action fill(shown: Offer, use: Use, button: Element) {
  queue if running

  // Leaving a field saves what's typed there.
  button.focus(prevent_scroll: true)
  await next_draw()

  // Another finger may be in the middle of a stroke, which would land on top of this.
  painting.cancel_stroke()
  match shown {
    :cell(cell, stories) => if selection.cell != cell or not editing.fill(cell, stories, use) {
      toasts.show("The cell's headroom has just changed, so nothing was built.")
    }
    :building(room) => if not (selection.cell is some(cell)
        and editing.fill_whole(cell, room, use)) {
      toasts.show("The building's headroom has just changed, so nothing was built.")
    }
  }
}
