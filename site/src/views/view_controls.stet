// The buttons that move the camera, and the compass that follows it.
import icons { Icon }
import ../state/daytime
import ../state/painting
import ../state/survey
import ../state/viewing

pub view ViewControls() {
  <div class="row view-controls">
    // In set-up, its field shows it.
    if survey.bearing != 0 and not painting.is_setting_up {
      <small id="bearing">"Bearing {survey.bearing}°"</small>
    }
    <Compass/>
    <div class="segmented" role="group" aria-label="View">
      <button class="small" aria-pressed={not viewing.is_plan} on.click={viewing.show_model()}>
        "3D"
      </button>
      <button class="small" aria-pressed={viewing.is_plan} on.click={viewing.show_plan()}>
        "Plan"
      </button>
    </div>
    <button
      class="ghost icon"
      aria-label="Turn left"
      data-tip="Turn left"
      on.click={viewing.turn_by(-45.0)}
    >
      <Icon name={icons.rotate_ccw}/>
    </button>
    <button
      class="ghost icon"
      aria-label="Turn right"
      data-tip="Turn right"
      on.click={viewing.turn_by(45.0)}
    >
      <Icon name={icons.rotate_cw}/>
    </button>
    <button
      class="ghost icon"
      aria-label="Zoom"
      data-tip="Zoom"
      aria-pressed={viewing.is_zoomed}
      on.click={viewing.toggle_zoom()}
    >
      <Icon name={if viewing.is_zoomed { icons.zoom_out } else { icons.zoom_in }}/>
    </button>
  </div>
}

// It points to true north. The sun is at the rim when it's on the horizon, and in the middle when
// it's overhead.
view Compass() {
  <svg
    class="compass"
    viewBox="-36 -36 72 72"
    role="img"
    aria-label="Compass, with the sun's position"
  >
    <g transform="rotate({(viewing.angle.turn - F64(survey.bearing)).to_fixed(0)})">
      <circle class="dial" r="22"/>
      <path d="M0 -17 L5 7 L0 3 L-5 7 Z"/>
      <text y="-26">"N"</text>
      if daytime.sun_now.is_up() {
        <circle
          class="sun"
          cx={22.0 * daytime.sun_now.east}
          cy={22.0 * daytime.sun_now.south}
          r="5.5"
        />
      }
    </g>
  </svg>
}
