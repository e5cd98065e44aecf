// The names that are written on the model.
import ../drawing/camera { Dot }
import ../drawing/space { middle_of }
import ../rules/grid { Cell, column_of, row_of }
import ../state/layers
import ../state/selection
import ../state/survey { Report }
import ../state/viewing
import ../wording { average_text, hours_text }

const most_culprits = 6

pub view Labels() {
  <g aria-hidden="true">
    for report in survey.reports key report.place.cells[0] {
      if not is_labeled(report) { continue }
      <Label
        cells={report.place.cells}
        name={report.name}
        note={hours_text(report.minutes) + if report.is_short() { ", too little" } else { "" }}
        class.short={report.is_short()}
      />
    }
    if selection.report is some(report) and layers.layer != :headroom {
      for rank, blame in selection.blames key blame.building.cells[0] {
        if rank >= most_culprits { continue }
        <Label
          cells={blame.building.cells}
          name={blame.building.name}
          note="shades {average_text(blame.rays, report.place.cells.size)}"
          class="culprit"
        />
      }
    }
  </g>
}

// A label would cover the numbers in the layer of sun hours.
fn is_labeled(report: Report) -> Bool {
  layers.layer != :hours
    and (selection.report is none or selection.report == report or report.is_short())
}

view Label(cells: List<Cell>, name: Str, note: Str, ...g) {
  dot = anchor_of(cells) else return
  <g class="label" transform="translate({dot.x} {dot.y})" ...>
    // The plate's width is a guess from the number of letters.
    ems = F64(max(name.char_count(), note.char_count())) * 0.56 + 0.8
    <rect x="{-ems / 2.0}em" y="-1.25em" width="{ems}em" height="2.7em" rx="5"/>
    <text y="-0.15em">{name}</text>
    <text class="note" y="1.05em">{note}</text>
  </g>
}

// The cell that's nearest to the middle, of those that are in sight.
fn anchor_of(cells: [Cell]) -> Dot? {
  (column_sum, row_sum) = (cells.sum(column_of), cells.sum(row_of))
  in_sight = cells.filter(cell => viewing.is_in_sight(middle_of(cell, survey.heights[cell])))
  central = try in_sight.min_by(
    cell => (column_of(cell) * cells.size - column_sum).pow(2)
      + (row_of(cell) * cells.size - row_sum).pow(2)
  )
  viewing.lens.project(middle_of(central, survey.heights[central]))
}
