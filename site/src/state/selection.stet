// The cell that's being inspected, and what it's a part of. It follows the study as that changes.
import ../rules/blame { Blame, blame_for }
import ../rules/grid { Cell }
import ../rules/landmarks { buildings_of }
import ./survey

pub var cell: Cell? = none

pub fn select(chosen: Cell?) { @cell = chosen }

live buildings = buildings_of(survey.study)

pub live report = survey.reports.first_where(it => is_among(it.place.cells))

pub live blames: List<Blame> = if @report is some(found) {
  blame_for(found.place.cells, @buildings, survey.heights, survey.rays)
} else {
  []
}

fn is_among(cells: [Cell]) -> Bool { @cell is some(chosen) and cells.has(chosen) }
