// One place's sun, and the buildings that take it.
import fields
import extra/data_table
import ../rules/findings { Report, cells_below_minimum }
import ../state/selection
import ../state/survey
import ../wording { average_text, below_minimum_text, date_text, hours_text }
import ./charts { DayChart, YearChart }
import ./place_list { Gauge, Minimum }

pub view PlaceDetails(report: Report) {
  <p id="place-sun">
    <b>{hours_text(report.minutes)}</b>
    " of sun on {date_text(survey.day)}, on average"
  </p>
  <Gauge report={report}/>
  <Minimum ground={report.place.ground}/>
  <p id="cells-below">
    {below_minimum_text(cells_below_minimum(survey.study, report.place), report.place.cells.size)}
  </p>
  <Culprits cell_count={report.place.cells.size}/>
  <DayChart place={report.place}/>
  <YearChart place={report.place}/>
}

pub data Culprit { name: Text, rays: Int, rays_alone: Int, cell: Int }
pub Culprit is fields.Fields

view Culprits(cell_count: Int) {
  live culprits = selection.blames.map(blame => Culprit {
    name: blame.building.name,
    rays: blame.rays,
    rays_alone: blame.rays_alone,
    cell: blame.building.cells[0],
  })

  live columns = [
    data_table.column("name", "Shaded by", width: 124),
    data_table.column("rays", "For", width: 84, numeric: true),
    data_table.column("rays_alone", "Alone", width: 84, numeric: true),
  ]
  live table = data_table.table(@culprits, culprit => "{culprit.cell}", @columns, is_paged: false)

  if survey.rays.is_empty() {
    <p class="muted">"The sun doesn't rise on this day."</p>
  } else if @culprits.is_empty() {
    <p class="muted">"No building shades it on this day."</p>
  } else {
    <data_table.Table table={@table} label="Buildings that shade it" cards={false} class="culprits">
      view cell(culprit, field) {
        match field {
          "rays" => "{average_text(culprit.rays, cell_count)}"
          "rays_alone" => "{average_text(culprit.rays_alone, cell_count)}"
          else => <div class="culprit-name">{culprit.name}</div>
        }
      }
    </data_table.Table>
    <small>"Shadows overlap. “Alone” is the sun that would come back without that building."</small>
  }
}
