// Who hears a press, and in what order. Each of its events goes through three rounds.
//
// 1. The page hears it on its way down to the control. double_clicks.stet is first, and no other
//    file drops anything. It keeps the pointerdown, mousedown and click of a stray second half from
//    the later rounds, though not from the rest of this one. If it finds out only at the mousedown,
//    it cancels the stroke that the pointerdown began.
// 2. The control hears it. That's a `Slider`, a `FillButton`, the model or a plain button. While
//    scrolling.stet says that the page is gliding, a slider ignores a finger, and a fill waits for
//    a click. A control that missed the pointerdown ignores the pointerup.
// 3. The page hears it on its way back up. filling.stet follows a fill's press here, since its
//    button may have moved or gone.
import browser
import ./double_clicks
import ./filling
import ./scrolling

pub fn listen() {
  listen_before_controls()
  listen_after_controls()
}

fn listen_before_controls() {
  document.on_pointerdown(event => double_clicks.hear_pointer_down(event), capture: true)
  document.on_mousedown(event => double_clicks.hear_mouse_down(event), capture: true)
  document.on_click(event => double_clicks.hear_click(event), capture: true)

  // A fill's last press has to end before its button can begin the next.
  document.on_pointerdown(
    event => filling.end_unless_held_by_other(event.pointer_id),
    capture: true,
  )

  document.on_pointercancel(_ => scrolling.hear_pointer_cancel(), capture: true)
  document.on_pointerup(_ => scrolling.hear_pointer_up(), capture: true)
  document.on_scroll(_ => scrolling.hear_scroll(), capture: true)
  document.on_scrollend(_ => scrolling.hear_scroll_end(), capture: true)
}

fn listen_after_controls() {
  document.on_pointerup(event => filling.hear_pointer_up(event))
  document.on_keyup(_ => filling.hear_key_up())
  document.on_pointercancel(event => filling.end_unless_held_by_other(event.pointer_id))

  // A button that's scrolled out from under the mouse hasn't been pressed.
  document.on_wheel(_ => filling.await_click(), passive: true)
}
