// The cell that's being inspected, and what it's a part of. It follows the study as that changes.
import widgets/toasts
import ../rules/blame { Blame, blames_in }
import ../rules/building_room { BuildingRoom, building_room_at }
import ../rules/findings { places_limiting }
import ../rules/grid { Cell }
import ../rules/landmarks { buildings_of }
import ../rules/plan { Use }
import ./editing
import ./painting
import ./survey

pub var cell: Cell? = none

pub fn select(chosen: Cell?) { @cell = chosen }

live buildings = buildings_of(survey.study)

pub live building = @buildings.first_where(it => is_among(it.cells))
pub live report = survey.reports.first_where(it => is_among(it.place.cells))

pub live blames: List<Blame> = if @report is some(found) {
  blames_in(survey.study, found.place.cells)
} else {
  []
}

pub live limits: List<Text> = @cell.map(chosen => places_limiting(survey.study, chosen)) else []

pub live building_room: BuildingRoom? = if @cell is some(chosen) and @building is not none {
  building_room_at(survey.study, chosen)
} else {
  none
}

pub fn fill_headroom(use: Use) {
  chosen = @cell else return

  // Another finger may be in the middle of a stroke, which would land on top of this.
  painting.cancel_stroke()
  editing.fill(chosen, use)
}

pub fn fill_building(shown: BuildingRoom, use: Use) {
  chosen = @cell else return
  painting.cancel_stroke()
  if not editing.fill_whole(chosen, shown, use) {
    toasts.show("The building's headroom has just changed, so nothing was built.")
  }
}

fn is_among(cells: [Cell]) -> Bool { @cell is some(chosen) and cells.has(chosen) }
