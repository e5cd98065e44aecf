// What's typed in a field is saved when the field is left.
import browser

pub fn focused_field() -> HTMLInputElement? { document.active_element?.as<HTMLInputElement>() }

// A page that's closed or reloaded never leaves its field, and a hidden one may be thrown away.
task save_before_going {
  loop {
    await Window.wait_for(["beforeunload", "visibilitychange"])
    field = focused_field() else continue
    field.blur()
    field.focus(prevent_scroll: true)
  }
}
