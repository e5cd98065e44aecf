// One place's sun, and the buildings that take it.
import fields
import extra/data_table
import ../rules/grid { cell_area }
import ../state/selection
import ../state/survey { Report }
import ../wording { average_text, date_text, hours_text, stories_text }
import ./charts { DayChart, YearChart }
import ./place_list { Gauge, Minimum }

pub view PlaceDetails(report: Report) {
  <p id="place-sun">
    <b>{hours_text(report.minutes)}</b>
    " of sun on {date_text(survey.day)}, averaged over {(report.place.cells.size * cell_area).with_commas()} m²"
  </p>
  <Gauge report={report}/>
  <Minimum ground={report.place.ground}/>
  <Culprits cell_count={report.place.cells.size}/>
  <DayChart place={report.place}/>
  <YearChart place={report.place}/>
}

pub data Culprit { name: Text, note: Text, rays: Int, rays_alone: Int, cell: Int }
pub Culprit is fields.Fields

view Culprits(cell_count: Int) {
  live culprits = selection.blames.map(blame => Culprit {
    name: blame.building.name,
    note: stories_text(blame.building.stories)
      + if blame.building.is_neighbor { ", a neighbor" } else { "" },
    rays: blame.rays,
    rays_alone: blame.rays_alone,
    cell: blame.building.cells[0],
  })

  live columns = [
    data_table.column("name", "Shaded by"),
    data_table.column("rays", "For", numeric: true),
    data_table.column("rays_alone", "Alone", numeric: true),
  ]
  live table = data_table.table(@culprits, culprit => "{culprit.cell}", @columns, is_paged: false)

  if survey.rays.is_empty() {
    <p class="muted">"The sun doesn't rise on this day."</p>
  } else if @culprits.is_empty() {
    <p class="muted">"No building shades it on this day."</p>
  } else {
    <data_table.Table table={@table} label="Buildings that shade it" cards={false} class="culprits">
      view cell(culprit, field) {
        match field {
          "rays" => "{average_text(culprit.rays, cell_count)}"
          "rays_alone" => "{average_text(culprit.rays_alone, cell_count)}"
          else => <div>{culprit.name}<small>{culprit.note}</small></div>
        }
      }
    </data_table.Table>
    <small>"Shadows overlap. “Alone” is the sun that would come back without that building."</small>
  }
}
