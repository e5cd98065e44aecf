// Each protected place's sun beside its minimum, and the controls for those minimums.
import icons { Icon }
import ../rules/findings { Report }
import ../rules/plan { Ground }
import ../rules/sun { minutes_per_ray }
import ../state/editing
import ../state/selection
import ../state/survey
import ../wording { date_text, hours_text }
import ./slider { Slider }

pub view PlaceList() {
  <section class="places">
    <h2>"Average sun on {date_text(survey.day)}"</h2>
    if survey.reports.is_empty() {
      <p class="muted">"Lay a park, a playground or a yard, and its sun will be tracked here."</p>
    }
    for report in survey.reports key report.place.cells[0] {
      <button class="plain place" on.click={inspect(report)}>
        <span class="name"><GroundIcon ground={report.place.ground}/>{report.name}</span>
        <b class.short={report.is_short()}>{hours_text(report.minutes)}</b>
        <Gauge report={report}/>
      </button>
    }
  </section>
  <section class="minimums">
    <h2>"Minimums"</h2>
    for ground in Ground.all {
      if ground.is_protected { <Minimum ground={ground}/> }
    }
  </section>
}

fn inspect(report: Report) {
  selection.select(report.place.cells[0])
  Window.focus("back")
}

pub view GroundIcon(ground: Ground) {
  <Icon
    name={match ground {
      :park => icons.trees
      :playground => icons.volleyball
      :yard => icons.fence
      :street => icons.car
      :open => icons.eraser
    }}
  />
}

// The whole bar is the day's sun, and the tick is the minimum.
pub view Gauge(report: Report) {
  minimum = report.place.minimum
  whole = F64(max(1, max(minimum, survey.rays.size * minutes_per_ray)))

  <span class="gauge" class.short={report.is_short()}>
    <span class="track">
      <span class="fill" style.width="{(100.0 * F64(report.minutes) / whole).round_to(1)}%"></span>
      <span class="tick" style.left="{(100.0 * F64(minimum) / whole).round_to(1)}%"></span>
    </span>
    <small>
      if report.is_short() {
        "{hours_text(minimum - report.minutes)} short"
      } else {
        "{hours_text(report.minutes - minimum)} to spare"
      }
    </small>
  </span>
}

pub view Minimum(ground: Ground) {
  live minutes = survey.study.minimums.get(ground)

  <div class="minimum">
    <span>"{ground.label}s need"</span>
    <Slider
      aria-label="{ground.label}s need"
      aria-valuetext={hours_text(@minutes)}
      min="0"
      max={16 * 60}
      step="10"
      setting={@minutes}
      on.set={editing.set_minimum(ground, value)}
    />
    <output>{hours_text(@minutes)}</output>
  </div>
}
