// Weighs what's asked of a plan: enough floor area, enough of each kind of place, and enough sun.
import icons { Icon }
import ../rules/plan { Ground }
import ../rules/study { most_area }
import ../rules/verdict { area_to_find }
import ../state/editing
import ../state/survey
import ../wording { date_text }
import ./number_field { NumberField }

pub view Brief() {
  live missing_area = survey.verdict.floor_area_to_find
  live short = survey.reports.filter(report => report.is_short())

  <section class="brief" class.met={survey.verdict.is_met}>
    <header>
      <h2>
        if survey.verdict.is_met {
          "The brief is met on {date_text(survey.day)}"
        } else {
          "The brief"
        }
      </h2>
      <label>
        "Target"
        <NumberField
          class="area"
          label="Target"
          number={survey.study.target}
          most={most_area}
          on.enter={editing.set_target(value)}
        />
        "m²"
      </label>
    </header>
    <LeastAreas/>
    if survey.study.target > 0 {
      <Goal is_met={@missing_area == 0}>
        if @missing_area > 0 {
          "{@missing_area.with_commas()} m² of floor area still to find"
        } else {
          "The floor area is reached"
        }
      </Goal>
    }
    for kind in Ground.all {
      area = area_to_find(survey.study, kind)
      if area > 0 {
        <Goal is_met={false}>"{area.with_commas()} m² of {kind.name} still to find"</Goal>
      }
    }
    <Goal
      is_met={@short.is_empty() and not survey.reports.is_empty()}
      class.failed={not @short.is_empty()}
      role="status"
    >
      match @short {
        [] if survey.reports.is_empty() => "No place is protected yet"
        [] => "Every place has its minimum of sun"
        [only] => "Too little sun for {only.name}"
        else => "Too little sun for {@short.size} places"
      }
    </Goal>
  </section>
}

view LeastAreas() {
  <fieldset>
    <legend>"Least areas on the site, in m²"</legend>
    for ground in Ground.all {
      if not ground.is_protected { continue }
      <label>
        {ground.label}
        <NumberField
          class="area"
          label="Least area of {ground.name}"
          number={survey.study.least_areas.get(ground)}
          most={most_area}
          on.enter={editing.set_least_area(ground, value)}
        />
      </label>
    }
  </fieldset>
}

view Goal(is_met: Bool, children: view(), ...p) {
  <p class="goal" class.done={is_met} ...>
    <Icon name={if is_met { icons.circle_check } else { icons.circle_dashed }}/>
    <span>children()</span>
  </p>
}
