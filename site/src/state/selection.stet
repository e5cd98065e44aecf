// The cell that's being inspected, and what it's a part of. It follows the study as that changes.
import ../rules/blame { Blame, blames_in }
import ../rules/grid { Cell, max_stories }
import ../rules/headroom { ceilings_for }
import ../rules/landmarks { buildings_of }
import ../rules/plan { Use }
import ./editing
import ./painting
import ./survey

pub var cell: Cell? = none

pub fn select(chosen: Cell?) { @cell = chosen }

live buildings = buildings_of(survey.study)

pub live building = @buildings.first_where(it => is_among(it.cells))
pub live report = survey.reports.first_where(it => is_among(it.place.cells))

pub live blames: List<Blame> = if @report is some(found) {
  blames_in(survey.study, found.place.cells)
} else {
  []
}

// The names of the places that set the cell's headroom. There are none if the height limit does.
pub live limits: List<Text> = @cell.map(chosen => places_limiting(chosen)) else []

fn places_limiting(chosen: Cell) -> List<Text> {
  ceiling = survey.heights[chosen] + survey.headrooms[chosen]
  if ceiling == max_stories { return [] }
  survey.reports
    .filter(it => ceilings_for(it.place, survey.heights, survey.rays)[chosen] == ceiling)
    .map(it => it.name)
}

pub fn fill_headroom(use: Use) {
  chosen = @cell else return

  // Another finger may be in the middle of a stroke, which would land on top of this.
  painting.cancel_stroke()
  editing.fill(chosen, use)
}

fn is_among(cells: [Cell]) -> Bool { @cell is some(chosen) and cells.has(chosen) }
