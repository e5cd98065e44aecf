// A click may take its control away. The rest of a double click is then dropped before any
// control hears it. Stet drops only the click, which is too late for a slider or the model.
// presses.stet hands it the events.
import browser
import ./pointing

const longest_gap = 500ms

// How far apart the two halves may land, in pixels.
const mouse_slip = 4.0
const finger_slip = 30.0

data Click { control: Element, x: F64, y: F64 }

var last: Click? = none

// From a click until a press that counts, or until it's too late for a second half.
var is_second_half_due = false

// From a stray second half's press until its click.
var is_dropping = false

// This comes before the browser has counted the clicks, so it goes by the time.
pub fn hear_pointer_down(event: browser.PointerEvent) {
  slip = if event.pointer_type == "mouse" { mouse_slip } else { finger_slip }
  @is_dropping = @is_second_half_due and is_stray(event, slip)
  if @is_dropping { return event.stop_propagation() }
  @is_second_half_due = false
  time_out_second_half.stop()
}

// Someone may have set their double click to be slower. Its stroke has begun by now.
pub fn hear_mouse_down(event: MouseEvent) {
  if not @is_dropping and event.detail > 1 and is_stray(event, finger_slip) {
    @is_dropping = true
    pointing.cancel()
  }

  if @is_dropping { drop(event) }
}

pub fn hear_click(event: MouseEvent) {
  is_by_key = event.detail == 0
  if is_by_key { return }
  if @is_dropping {
    drop(event)
  } else {
    @last =
      control_of(event).map(control => Click { control, x: event.client_x, y: event.client_y })
  }

  @is_dropping = false
  @is_second_half_due = true
  time_out_second_half()
}

// The time starts once the click's work is drawn, since a press has to wait while the page is busy.
action time_out_second_half() {
  restart if running

  // The control hasn't heard the click yet, so there's nothing to draw until the event is over.
  await sleep(0s)
  await next_draw()
  if @last is some(click) and click.has_lost_control() { await sleep(longest_gap) }
  @is_second_half_due = false
}

// Whether the press is where the last click was, on something that has taken its control's place.
fn is_stray(event: MouseEvent, slip: F64) -> Bool {
  click = @last else return false
  (event.client_x - click.x).hypot(event.client_y - click.y) <= slip
    and not click.control.contains(control_of(event))
    and click.has_lost_control()
}

fn Click.has_lost_control(self) -> Bool {
  not @control.contains(document.element_from_point(@x, @y))
}

fn control_of(event: Event) -> Element? {
  target = try event.target?.as<Element>()
  target.closest("button") else target
}

fn drop(event: Event) {
  event.prevent_default()
  event.stop_propagation()
}
