// A click may take its control away. The rest of a double click is then dropped before anything
// hears it. Stet drops only the click, which is too late for a slider or the model.
import browser
import ./pointing

const longest_gap = 500ms

// How far apart the two halves may land, in pixels.
const mouse_slip = 4.0
const finger_slip = 30.0

data Click { control: Element, x: F64, y: F64 }

var last: Click? = none
var is_dropping = false

pub fn listen() {
  document.on_pointerdown(event => hear_pointer(event), capture: true)
  document.on_mousedown(event => hear_button(event), capture: true)
  document.on_click(event => hear_click(event), capture: true)
}

// This comes before the browser has counted the clicks, so it goes by the time.
fn hear_pointer(event: browser.PointerEvent) {
  slip = if event.pointer_type == "mouse" { mouse_slip } else { finger_slip }
  @is_dropping = wait_for_second_half.running and is_stray(event, slip)
  if @is_dropping { event.stop_propagation() } else { wait_for_second_half.stop() }
}

// Someone may have set their double click to be slower. Its stroke has begun by now.
fn hear_button(event: MouseEvent) {
  if not @is_dropping and event.detail > 1 and is_stray(event, finger_slip) {
    @is_dropping = true
    pointing.cancel()
  }

  if @is_dropping { drop(event) }
}

fn hear_click(event: MouseEvent) {
  is_by_key = event.detail == 0
  if is_by_key { return }
  if @is_dropping {
    drop(event)
  } else {
    @last =
      control_of(event).map(control => Click { control, x: event.client_x, y: event.client_y })
  }

  @is_dropping = false
  wait_for_second_half()
}

// The time starts once the click's work is drawn, since a press has to wait while the page is busy.
action wait_for_second_half() {
  restart if running

  await sleep(0s)
  await next_draw()
  if @last is some(click) and click.has_lost_control() { await sleep(longest_gap) }
}

// Whether the press is where the last click was, on something that has taken its control's place.
fn is_stray(event: MouseEvent, slip: F64) -> Bool {
  click = @last else return false
  (event.client_x - click.x).hypot(event.client_y - click.y) <= slip
    and not click.control.contains(control_of(event))
    and click.has_lost_control()
}

fn Click.has_lost_control(self) -> Bool {
  not @control.contains(document.element_from_point(@x, @y))
}

fn control_of(event: Event) -> Element? {
  target = try event.target?.as<Element>()
  target.closest("button") else target
}

fn drop(event: Event) {
  event.prevent_default()
  event.stop_propagation()
}
