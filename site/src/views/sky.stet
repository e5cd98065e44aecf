// The controls for the sun: the time, the day and the latitude.
import icons { Icon }
import ../rules/sun { Day, Latitude, Sun, minutes_per_day, minutes_per_ray, sun_at }
import ../state/daytime
import ../state/editing
import ../state/survey
import ../wording { clock_text, date_text, hours_text, latitude_text }
import ./slider { Slider }

table Season | day: Day | label: Str {
  march      | 79       | "Mar"
  june       | 172      | "Jun"
  september  | 265      | "Sep"
  december   | 355      | "Dec"
}

table City    | label: Str    | latitude: Latitude {
  tromso      | "Tromsø"      | 69.6
  copenhagen  | "Copenhagen"  | 55.7
  london      | "London"      | 51.5
  new_york    | "New York"    | 40.7
  tokyo       | "Tokyo"       | 35.7
  cairo       | "Cairo"       | 30.0
  mexico_city | "Mexico City" | 19.4
  singapore   | "Singapore"   | 1.3
  sao_paulo   | "São Paulo"   | -23.6
  sydney      | "Sydney"      | -33.9
}

pub view Sky() {
  <section class="sky" aria-label="The sun">
    <TimeOfDay/>
    <DayOfYear/>
    <SiteLatitude/>
  </section>
}

view TimeOfDay() {
  <div class="control time">
    <p>
      <output id="time" aria-live="off">{clock_text(daytime.minute)}</output>
      <small id="sun-height">
        if daytime.sun_now.is_up() {
          "solar time, sun {daytime.sun_now.degrees_high().to_fixed(0)}° high"
        } else {
          "solar time, sun is down"
        }
      </small>
    </p>
    <Slider
      aria-label="Time"
      aria-valuetext={clock_text(daytime.minute)}
      min="0"
      max={minutes_per_day}
      step="5"
      setting={daytime.minute}
      on.set={daytime.set_minute(value)}
    />
    <SunPath/>
    <button
      class="primary icon"
      aria-label={if daytime.is_playing { "Pause" } else { "Play the day" }}
      disabled={survey.rays.is_empty()}
      on.click={daytime.toggle_playing()}
    >
      <Icon name={if daytime.is_playing { icons.pause } else { icons.play }}/>
    </button>
  </div>
}

fn height_above_horizon(sun: Sun) -> F64 { max(0.0, sun.degrees_high()) }

// The sun's height through the day, lined up with the slider.
view SunPath() {
  live points = List.filled_by(minutes_per_day / 15 + 1, quarter => {
    height = height_above_horizon(sun_at(survey.latitude, survey.day, quarter * 15))
    "{quarter * 15},{(-height).to_fixed(1)}"
  })

  <svg
    viewBox="0 -90 {minutes_per_day} 90"
    preserveAspectRatio="none"
    class="sun-path"
    aria-hidden="true"
  >
    <polygon points="0,0 {@points.join(" ")} {minutes_per_day},0"/>
    if daytime.sun_now.is_up() {
      <path d="M{daytime.minute} {-daytime.sun_now.degrees_high()} h0.1"/>
    }
  </svg>
}

view DayOfYear() {
  <div class="control">
    <p>
      <output id="date">{date_text(survey.day)}</output>
      <small id="daylight">
        if survey.rays.is_empty() {
          "no sunrise"
        } else {
          "{hours_text(survey.rays.size * minutes_per_ray)} of sun"
        }
      </small>
    </p>
    <Slider
      aria-label="Day"
      aria-valuetext={date_text(survey.day)}
      min="1"
      max="365"
      setting={survey.day}
      on.set={editing.set_day(value)}
    />
    <div class="segmented" role="group" aria-label="Equinoxes and solstices">
      for season in Season.all {
        <button
          class="small"
          aria-pressed={survey.day == season.day}
          on.click={editing.set_day(season.day)}
        >
          {season.label}
        </button>
      }
    </div>
  </div>
}

view SiteLatitude() {
  live city = City.all.first_where(it => it.latitude == survey.latitude)

  <div class="control">
    <p><output id="latitude">{latitude_text(survey.latitude)}</output><small>"latitude"</small></p>
    <Slider
      aria-label="Latitude"
      aria-valuetext={latitude_text(survey.latitude)}
      min="-90"
      max="90"
      step="0.1"
      setting={survey.latitude}
      on.set={editing.set_latitude(value)}
    />
    <select
      aria-label="City"
      value={@city}
      on.change={if value is some(chosen) { editing.set_latitude(chosen.latitude) }}
    >
      <option value="" disabled>"Choose a city…"</option>
      for choice in City.all { <option value={choice.name}>{choice.label}</option> }
    </select>
  </div>
}
