// The model, with a clear sheet over it that holds its words and takes the pointer.
import ../drawing/camera { picture_height, picture_width }
import ../state/pointing
import ../state/viewing
import ./picture { Picture }

pub view Stage() {
  <div class="stage">
    <div class="frame">
      <Picture shapes={viewing.shapes}/>
      <svg
        id="model"
        viewBox="0 0 {picture_width} {picture_height}"
        role="application"
        aria-label="The block"
        on.pointerdown={pointing.press(event)}
        on.pointermove={pointing.move(event)}
        on.pointerup={pointing.release(event)}
        on.pointercancel={pointing.cancel()}
        on.pointerleave={pointing.leave()}
      ></svg>
    </div>
  </div>
}
