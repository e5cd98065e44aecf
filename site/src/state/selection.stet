// The cell that's being inspected, and what it's a part of. It follows the study as that changes.
import ../rules/blame { Blame, blames_in }
import ../rules/building_headroom { BuildingHeadroom, building_headroom_at }
import ../rules/findings { places_limiting }
import ../rules/grid { Cell }
import ../rules/landmarks { buildings_of }
import ./survey

pub var cell: Cell? = none

pub fn select(chosen: Cell?) { @cell = chosen }

live buildings = buildings_of(survey.study)

pub live building = @buildings.first_where(it => is_among(it.cells))
pub live report = survey.reports.first_where(it => is_among(it.place.cells))

pub live blames: List<Blame> = if @report is some(found) {
  blames_in(survey.study, found.place.cells)
} else {
  []
}

pub live limits: List<Text> = @cell.map(chosen => places_limiting(survey.study, chosen)) else []

pub live building_headroom: BuildingHeadroom? = if @cell is some(chosen) and @building is not none {
  building_headroom_at(survey.study, chosen)
} else {
  none
}

fn is_among(cells: [Cell]) -> Bool { @cell is some(chosen) and cells.has(chosen) }
