// The names that are written on the model.
import browser
import ../drawing/camera { Dot }
import ../drawing/marks { Bounds }
import ../drawing/space { middle_of }
import ../drawing/tags {
  Line, Tag, note_baseline_in_own_ems, plate_height_ems, spread_out, top_ems,
}
import ../rules/grid { Cell, column_of, row_of }
import ../state/layers
import ../state/selection
import ../state/survey
import ../state/viewing
import ../wording { hours_text }

const most_culprits = 4
const small_picture_pixels = 600

pub view Labels() {
  // A small picture gets larger type, and the layout has to know.
  var font_size = 14.0

  fn follow_size() {
    picture = document.element("canvas#picture")
    ResizeObserver(_ => {
      @font_size = if picture.client_width <= small_picture_pixels { 19.0 } else { 14.0 }
    }).observe(picture)
  }

  live reserved: List<Bounds> = if layers.layer == :headroom {
    layers.numbers.map(number => number.loose_bounds())
  } else {
    []
  }

  live tags = spread_out(place_tags() + culprit_tags(), @font_size, @reserved)
    .map(tag => tag.clear_of(layers.marks, @font_size))

  fn fitted_width(tag: Tag, line: Line) -> F64? {
    tag.fitted_width(line, @font_size, not @reserved.is_empty())
  }

  <g font-size={@font_size} aria-hidden="true" on.mount={follow_size()}>
    for index, tag in @tags key index {
      <g class="label tone-{tag.tone.name}" transform="translate({tag.at.x} {tag.at.y})">
        if tag.tone == :culprit {
          <rect
            x="{-tag.ems_wide() / 2.0}em"
            y="{-top_ems}em"
            width="{tag.ems_wide()}em"
            height="{plate_height_ems}em"
            rx="5"
          />
        }
        if not tag.name.is_empty() {
          <text textLength={fitted_width(tag, :name_line)} lengthAdjust="spacingAndGlyphs">
            {tag.name}
          </text>
        }
        if not tag.note.is_empty() {
          <text
            class="note"
            y="{note_baseline_in_own_ems}em"
            textLength={fitted_width(tag, :note_line)}
            lengthAdjust="spacingAndGlyphs"
          >
            {tag.note}
          </text>
        }
      </g>
    }
  </g>
}

fn place_tags() -> List<Tag> {
  // They would cover this layer's numbers.
  if layers.layer == :hours { return [] }

  survey.reports
    .filter(report => selection.report is none or selection.report == report or report.is_short())
    .filter_map(report => some(Tag {
      at: try anchor_of(report.place.cells),
      name: report.name,
      note: hours_text(report.minutes) + if report.is_short() { ", too little" } else { "" },
      tone: if report.is_short() { :short } else { :plain },
    }))
}

fn culprit_tags() -> List<Tag> {
  if layers.layer == :headroom { return [] }

  worst = selection.blames[..min(most_culprits, selection.blames.size)]
  worst.filter_map(blame => some(Tag {
    at: try anchor_of(blame.building.cells),
    name: blame.building.name,
    tone: :culprit,
  }))
}

// The cell that's nearest to the middle, of those that are in sight.
fn anchor_of(cells: [Cell]) -> Dot? {
  (column_sum, row_sum) = (cells.sum(column_of), cells.sum(row_of))
  in_sight = cells.filter(cell => viewing.is_in_sight(middle_of(cell, survey.heights[cell])))
  central = try in_sight.min_by(
    cell => (column_of(cell) * cells.size - column_sum).pow(2)
      + (row_of(cell) * cells.size - row_sum).pow(2)
  )
  viewing.lens.project(middle_of(central, survey.heights[central]))
}
