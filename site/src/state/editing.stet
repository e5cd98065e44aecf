// Each edit that the page can make to the open study.
import ../rules/areas { floor_area }
import ../rules/brush { Stroke }
import ../rules/building_headroom { BuildingHeadroom }
import ../rules/fills
import ../rules/grid { Cell, Stories }
import ../rules/places { Minutes }
import ../rules/plan { Ground, Use }
import ../rules/study { BriefArea, Study }
import ../rules/sun { Bearing, Day, Latitude }
import ./history { Slider }
import ./saving

// Saves the change as a step to undo, and returns the study as it was.
fn change(make_change: pure fn(edit Study), slider: Slider? = none) -> ignorable Study {
  before = saving.change(make_change)
  if saving.study != before { history.record_edit(before, slider) }
  before
}

// Returns the floor area that's gained, which is negative for a loss.
pub fn paint(stroke: Stroke) -> Int {
  before = change(it => it.paint(stroke))
  floor_area(saving.study.plan) - floor_area(before.plan)
}

// Each fill returns false if nothing was built.
pub fn fill_cell(cell: Cell, shown: Stories, use: Use) -> Bool {
  before = change(it => fills.fill_cell(edit it, cell, shown, use))
  saving.study != before
}

pub fn fill_building(cell: Cell, shown: BuildingHeadroom, use: Use) -> Bool {
  before = change(it => fills.fill_building(edit it, cell, shown, use))
  saving.study != before
}

pub fn set_latitude(latitude: Latitude) { change(it => it.latitude = latitude, slider: :latitude) }
pub fn rename(cells: [Cell], name: Str) { change(it => it.rename(cells, name)) }
pub fn retitle(title: Str) { change(it => it.retitle(title)) }
pub fn set_target(target: BriefArea) { change(it => it.target = target) }
pub fn set_bearing(bearing: Bearing) { change(it => it.bearing = bearing) }

pub fn set_least_area(ground: Ground, area: BriefArea) {
  change(it => it.least_areas.set(ground, area))
}

pub fn set_minimum(ground: Ground, minutes: Minutes) {
  change(it => it.minimums.set(ground, minutes), slider: :minimum(ground))
}

// Trying another day isn't a change to the design, so it isn't a step to undo.
pub fn set_day(day: Day) { _ = saving.change(it => it.day = day) }
