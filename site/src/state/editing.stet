// The study that's open, and the changes to it. Each change is saved in the browser at once.
import storage
import extra/undo
import ../examples { Example, is_example }
import ../rules/areas { floor_area }
import ../rules/brush { Stroke }
import ../rules/building_room { BuildingRoom, fill_building }
import ../rules/findings { fill_headroom }
import ../rules/grid { Cell, Stories }
import ../rules/places { Minutes }
import ../rules/plan { Ground, Use }
import ../rules/shelf { Shelf, Swap, read_shelf }
import ../rules/study { Study, Target }
import ../rules/sun { Bearing, Day, Latitude }

// The changes that a slider makes one after another are undone together.
type Slider = latitude | minimum(Ground)

// `number` counts the studies that were opened before this one, which tells them apart. `swap` is
// what opening it did to the shelf, which Undo reverses.
data Opening { number: Int = 0, swap: Swap = Swap {} }
data Step { study: Study, opening: Opening }

const study_key = "study"

live saved = storage.slot(study_key, Example.foundry.study(), on.outside_change: forget_history())
pub live study = @saved.value
pub live is_unreadable = @saved.is_unreadable

// Undo doesn't outlast the tab, so work that's replaced by another study is kept here too.
live shelved = storage.slot("shelf", Shelf(), from_text: read_shelf)
pub live earlier_studies = @shelved.value.studies.filter(it => it != @study)
pub live damaged_menu_text = @shelved.value.damaged_text

var history = undo.History<Step>.new(max_steps: 200)
var opening = Opening {}
var last_slider: Slider? = none

pub live can_undo = @history.can_undo()
pub live can_redo = @history.can_redo()

pub fn saved_text() -> Text? { Storage.get(:local, study_key) }

// Changes the newest saved study, and returns that as it was. It may not be the one that's shown,
// since a tab that has been asleep misses what the others save.
fn save(make_change: pure fn(edit Study)) -> Study {
  shown = copy @study
  before = @saved.change(it => {
    newest = copy it
    make_change(edit it)
    newest
  })

  if before != shown { forget_history() }
  before
}

// Returns the study as it was.
fn change(make_change: pure fn(edit Study), slider: Slider? = none) -> ignorable Study {
  before = save(make_change)
  if @study == before { return before }
  if slider is none or slider != @last_slider { record(before) }
  @last_slider = slider
  before
}

fn record(before: Study) {
  @history.record(Step { study: before, opening: @opening })
  @last_slider = none
}

// Otherwise Undo would erase another tab's work.
fn forget_history() {
  @history.clear()
  @last_slider = none
}

// Opens an example or a file.
pub fn replace_with(other: Study) {
  (opened, left) = open(other) else return
  @opening.swap = @shelved.change(it => {
    swap = it.swap(opened, left)
    if left is not none { it.keep_latest_ten() }
    swap
  })
}

pub fn go_back_to(earlier: Study) {
  (opened, left) = open(latest_of(earlier)) else return
  @opening.swap = @shelved.change(it => it.swap(opened, left))
}

// Returns the study to take off the shelf and the one to put on it, unless it was open already.
fn open(other: Study) -> (Study?, Study?)? {
  before = save(it => it = other)
  if before == other { return none }
  record(before)
  @opening = Opening { number: @opening.number + 1 }
  (study_if_saved(), if is_example(before) { none } else { before })
}

// A study that couldn't be saved as the open one stays on the shelf, or a reload would lose it.
fn study_if_saved() -> Study? {
  if @saved.has_failed { none } else { @study }
}

fn latest_of(earlier: Study) -> Study {
  @shelved.read_again()
  @shelved.value.latest_of(earlier)
}

// Returns the floor area that's gained, which is negative for a loss.
pub fn paint(stroke: Stroke) -> Int {
  before = change(it => it.paint(stroke))
  floor_area(@study.plan) - floor_area(before.plan)
}

// Each fill returns false if nothing was built.
pub fn fill(cell: Cell, shown: Stories, use: Use) -> Bool {
  before = change(it => fill_headroom(edit it, cell, shown, use))
  @study != before
}

pub fn fill_whole(cell: Cell, shown: BuildingRoom, use: Use) -> Bool {
  before = change(it => fill_building(edit it, cell, shown, use))
  @study != before
}

pub fn set_latitude(latitude: Latitude) { change(it => it.latitude = latitude, slider: :latitude) }
pub fn rename(cells: [Cell], name: Str) { change(it => it.rename(cells, name)) }
pub fn retitle(title: Str) { change(it => it.retitle(title)) }
pub fn set_target(target: Target) { change(it => it.target = target) }
pub fn set_bearing(bearing: Bearing) { change(it => it.bearing = bearing) }

pub fn set_least_area(ground: Ground, area: Target) {
  change(it => it.least_areas.set(ground, area))
}

pub fn set_minimum(ground: Ground, minutes: Minutes) {
  change(it => it.minimums.set(ground, minutes), slider: :minimum(ground))
}

// Trying another day isn't a change to the design, so it isn't a step to undo.
pub fn set_day(day: Day) { _ = save(it => it.day = day) }

pub fn step_back() {
  var restored = Step { study: @study, opening: @opening }
  if @history.undo(edit restored) { restore(restored, @opening.swap.reversed()) }
}

pub fn step_forward() {
  var restored = Step { study: @study, opening: @opening }
  if @history.redo(edit restored) { restore(restored, restored.opening.swap) }
}

// `swap` is what to do to the shelf, if the step leads to another study.
fn restore(restored: Step, swap: Swap) {
  shown = copy @study
  is_same_study = restored.opening.number == @opening.number
  next = if is_same_study {
    Study { ..restored.study, day: shown.day }
  } else if swap.took {
    latest_of(restored.study)
  } else {
    restored.study
  }

  @opening = restored.opening
  @last_slider = none

  // The history leads to the study that's shown, so it's no guide to a newer one.
  before = save(it => if it == shown { it = next })
  if is_same_study or before != shown { return }
  opened = if swap.took { study_if_saved() } else { none }
  left: Study? = if swap.added { shown } else { none }
  _ = @shelved.change(it => it.swap(opened, left))
}
