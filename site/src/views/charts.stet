// A place's sun through the day, and through the year.
import ../rules/places { Place }
import ../rules/shade { is_sunlit }
import ../rules/sun { Day, minutes_per_ray, rays_of }
import ../state/daytime
import ../state/saving
import ../state/survey
import ../wording { clock_text, date_text, hours_text, months }

const width = 300.0
const height = 44.0
const the_21st_of_each_month: List<Day> = [21, 52, 80, 111, 141, 172, 202, 233, 264, 294, 325, 355]

fn percent_text(share: F64) -> Text { "{(share * 100.0).to_fixed(0)}%" }

pub view DayChart(place: Place) {
  live shares = survey.rays.map(
    ray => F64(place.cells.count(cell => is_sunlit(survey.heights, cell, ray)))
      / F64(place.cells.size)
  )

  first = survey.rays.first() else return
  bar_width = width / F64(survey.rays.size)
  now = (F64(daytime.minute - first.minute) / F64(minutes_per_ray) + 0.5) * bar_width

  <h3>"Share in the sun, through the day"</h3>
  <svg
    id="day-chart"
    viewBox="0 0 {width} {height + 14.0}"
    role="img"
    aria-label="The share of the place that's in the sun, from sunrise to sunset"
  >
    <rect class="shade" width={width} height={height}/>
    for index, share in @shares key index {
      minute = survey.rays[index].minute
      x = F64(index) * bar_width
      <rect class="sun" x={x} y={height * (1.0 - share)} width={bar_width} height={height * share}>
        <title>"{clock_text(minute)}: {percent_text(share)}"</title>
      </rect>
      begins = minute - minutes_per_ray / 2
      if begins % 180 == 0 and index > 0 {
        <text x={x} y={height + 12.0}>{clock_text(begins)}</text>
      }
    }
    if 0.0 <= now <= width { <line x1={now} x2={now} y2={height}/> }
  </svg>

  tenth = daytime.minute / minutes_per_ray

  if survey.rays.find_where(ray => ray.minute / minutes_per_ray == tenth) is some(index) {
    <small class="muted" id="share-now">
      "{percent_text(@shares[index])} of it is in the sun at {clock_text(survey.rays[index].minute)}."
    </small>
  }
}

pub view YearChart(place: Place) {
  // Twelve days are too slow to follow a stroke, so this waits for it to end.
  live plan = saving.study.plan
  live heights = @plan.heights()
  live monthly_rays =
    the_21st_of_each_month.map(day => rays_of(survey.latitude, day, survey.bearing))
  live monthly_sun = @monthly_rays.map(rays => place.minutes_of_sun(@heights, rays))
  live months_met = @monthly_sun.count(minutes => minutes >= place.minimum)

  scale = height / F64(max(1, max(place.minimum, @monthly_sun.max() else 0)))
  bar_width = width / 12.0

  <h3>"On the 21st of each month"</h3>
  <svg
    id="year-chart"
    viewBox="0 0 {width} {height + 14.0}"
    role="img"
    aria-label="The place's hours of sun in each month"
  >
    for month, minutes in @monthly_sun key month {
      x = F64(month) * bar_width
      bar = F64(minutes) * scale
      <rect
        class="sun"
        class.short={minutes < place.minimum}
        x={x + 2.0}
        y={height - bar}
        width={bar_width - 4.0}
        height={bar}
      >
        <title>"{date_text(the_21st_of_each_month[month])}: {hours_text(minutes)}"</title>
      </rect>
      <text x={x + bar_width / 2.0} y={height + 12.0}>{months[month][..1]}</text>
    }
    level = height - F64(place.minimum) * scale
    <line x2={width} y1={level} y2={level} stroke-dasharray="3 3"/>
  </svg>
  <small class="muted">"It gets its minimum on {@months_met} of these 12 days."</small>
}
