// The key to the model's colors, and a line about the cell that's pointed at.
import ../drawing/colors { Color, HeadroomBand, sun_colors }
import ../rules/areas { floor_area }
import ../rules/grid { Cell, address_of }
import ../rules/plan { Use }
import ../state/layers
import ../state/painting
import ../state/pointing
import ../state/saving
import ../state/survey
import ../wording { hours_text, stories_text }
import ./swatch { Swatch }

pub view Legend() {
  <div class="legend">
    <p id="readout" role="status">
      if painting.stroke is not none {
        {describe_stroke()}
      } else if pointing.cursor is some(cell) {
        {describe(cell)}
      } else {
        {hint()}
      }
    </p>
    if layers.layer == :headroom {
      <figure>
        <figcaption>"More stories"</figcaption>
        for band in HeadroomBand.all {
          <div class="band"><Swatch color={Color(band.hex)}/>{band.label}</div>
        }
      </figure>
    }
    <figure>
      <figcaption>"Hours of sun"</figcaption>
      for hours, color in sun_colors key hours {
        <div>
          <Swatch color={color}/>
          if hours == sun_colors.size - 1 { "{hours}+" } else if hours % 2 == 0 { "{hours}" }
        </div>
      }
    </figure>
  </div>
}

fn hint() -> Text {
  if layers.layer == :headroom {
    return "Each number is for that cell by itself. Build on one, and the others may shrink."
  }

  match painting.paint {
    some(:raise(use)) => "Drag on the site to raise {use.name}. Click a park to see what shades it."
    some(:lower(use)) => "Drag over buildings to lower their {use.name}."
    some(:lay(:open)) => "Drag on the site to clear it to open ground."
    some(:lay(ground)) => "Drag on the site to lay a {ground.name} in place of what's there."
    some(:add_to_site) => "Drag over cells to add them to the site. Their stories become homes."
    some(:take_from_site) => "Drag to take cells from the site. Their stories become a neighbor's."
    some(:raise_neighbors) => "Drag outside the line to raise neighbors."
    some(:lower_neighbors) => "Drag over neighbors to lower them."
    some(:lay_outside(:open)) => "Drag outside the line to clear it to open ground."
    some(:lay_outside(ground)) =>
      "Drag outside the line to lay a {ground.name} in place of what's there."
    none => "Click a park or a building to inspect it. Drag to turn the model."
  }
}

fn describe_stroke() -> Text {
  gain = floor_area(survey.plan) - floor_area(saving.study.plan)
  if gain == 0 { return "No change in floor area" }
  "{if gain > 0 { "Adding" } else { "Removing" }} {gain.abs().with_commas()} m²"
}

fn describe(cell: Cell) -> Text {
  plan = survey.plan
  var parts: List<Text> = [address_of(cell)]
  if plan.height(cell) == 0 {
    parts.push("{plan.ground[cell].label}, {hours_text(survey.sun_minutes[cell])} of sun")
  }

  if plan.existing[cell] > 0 {
    parts.push("A neighbor's {stories_text(plan.existing[cell])}")
  }

  for use in Use.all {
    stories = plan.stacks[cell].stories_of(use)
    if stories > 0 { parts.push("{stories_text(stories)} of {use.name}") }
  }

  if plan.can_build_on(cell) { parts.push("headroom {survey.headrooms[cell]}") }
  parts.join(" · ")
}
