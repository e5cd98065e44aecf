// The model, with a clear sheet over it that holds its words and takes the pointer.
import browser
import ../drawing/camera { picture_height, picture_width }
import ../state/layers
import ../state/painting
import ../state/pointing
import ../state/typing
import ../state/viewing
import ./labels { Labels }
import ./overlay { Cursor, Numbers, Rim, Selected }
import ./picture { Picture }

pub view Stage() {
  task center_the_zoom {
    run while viewing.is_zoomed

    await next_draw()
    scroller = document.element("div#stage")
    Window.scroll(
      "stage",
      scroller.scroll_width / 2 - scroller.client_width / 2,
      scroller.scroll_height * 3 / 5 - scroller.client_height / 2,
    )
  }

  <div
    id="stage"
    class="stage"
    class.zoomed={viewing.is_zoomed}
    class.inspecting={painting.paint is none}
  >
    <div class="frame" on.mount={element.on_pointerdown(_ => leave_field(), capture: true)}>
      <Picture shapes={layers.shapes}/>
      <svg
        id="model"
        viewBox="0 0 {picture_width} {picture_height}"
        role="application"
        aria-label="The block"
        tabindex="0"
        on.keydown={pointing.press_key(event)}
        on.blur={pointing.cancel()}
        on.pointerdown={pointing.press(event)}
        on.pointermove={pointing.move(event)}
        on.pointerup={pointing.release(event)}
        on.pointercancel={pointing.cancel()}
        on.contextmenu={event.prevent_default()}
        on.pointerleave={pointing.leave()}
      >
        <Rim/>
        <Selected/>
        if pointing.cursor is some(cell) { <Cursor cell={cell}/> }
        <Numbers/>
        <Labels/>
      </svg>
    </div>
  </div>
}

// A mouse leaves a field as it presses, and a finger has to as well, before its stroke begins.
// Otherwise a half-typed name would go to all that the stroke joins to its building.
fn leave_field() {
  if typing.focused_field() is some(field) { field.blur() }
}
