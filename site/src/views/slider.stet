// A slider that a scroll leaves alone. The browser's own jumps to a finger as soon as that lands,
// so here the jump is held until the finger turns out to tap or drag.
// state/presses.stet says who else hears the press.
import json { Json }
import ../state/scrolling

// By the time that a finger has gone this far, the browser has decided whether it scrolls.
const drag_pixels = 20.0

// T is any kind of number, which a slider writes as JSON does.
pub view Slider<T: Json + Copy + Owned>(setting: T, on.set: T, ...input) {
  var is_holding = false
  var held: T? = none

  // The press that may yet set the slider. The second half of a double tap never becomes one.
  var press: PointerEvent? = none

  fn hear(text: Str) {
    chosen = json.try_decode<T>(text) else panic("a slider's ends are in its type's range")
    if @is_holding { @held = chosen } else { on.set(chosen) }
  }

  fn apply_held() {
    if @press.take() is none { return }
    @is_holding = false
    if @held.take() is some(value) { on.set(value) }
  }

  fn follow(event: PointerEvent) {
    start = @press else return
    sideways = (event.client_x - start.client_x).abs()
    if event.id == start.id
        and sideways > max(drag_pixels, (event.client_y - start.client_y).abs()) {
      apply_held()
    }
  }

  fn end_touch() {
    @is_holding = false
    @held = none
  }

  <input
    type="range"
    style.touch-action="pan-y"
    value={json.encode(setting)}
    on.input={hear(value)}
    on.touchstart={@is_holding = true}
    on.touchend={end_touch()}
    on.touchcancel={end_touch()}
    on.pointerdown={@press = if scrolling.is_gliding() { none } else { event }}
    on.pointermove={follow(event)}
    on.pointerup={apply_held()}
    on.pointercancel={@press = none}
    ...
  />
}
