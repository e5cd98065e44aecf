// The two fills, which build a cell or a whole building up to its headroom. Each is given the
// figure that was shown, and builds nothing unless that's still the headroom.
import ./areas { floor_area }
import ./building_headroom {
  BuildingHeadroom, all_raised, building_headroom_at, building_headroom_is_safe, is_raised,
}
import ./findings { headrooms_of, shown_headroom_is_safe, spares_every_place }
import ./grid { Cell, Stories }
import ./plan { Use }
import ./study { Study, keeps_line_and_side, names_follow }

// What "Fill it with" does.
pub fn fill_cell(edit study: Study, cell: Cell, shown: Stories, use: Use) {
  spec is_still_headroom = shown == headrooms_of(old study)[cell]
  claim is_still_headroom or identical(study, old study)

  // The cell gets just the stories shown, and no other cell or setting changes.
  claim if is_still_headroom {
    study.plan.stacks[cell].stories_of(use) == (old study).plan.stacks[cell].stories_of(use) + shown
  }

  claim if is_still_headroom {
    identical(study, Study {
      ..old study,
      plan: (old study).plan.raised(cell, use, shown),
      names: study.names,
    })
  }

  claim names_follow(old study, study)

  // No place is harmed, and nothing changes beyond the line.
  claim if is_still_headroom { spares_every_place(old study, study.plan) }
  claim keeps_line_and_side(old study, study, false)

  if shown != headrooms_of(study)[cell] { return }
  proof shown_headroom_is_safe(study, cell, use, shown)
  study.replan(study.plan.raised(cell, use, shown))
}

// What "Fill the building with" does.
pub fn fill_building(edit study: Study, cell: Cell, shown: BuildingHeadroom, use: Use) {
  spec is_still_headroom = building_headroom_at(old study, cell) is some(it)
    and it.cells == shown.cells
    and it.stories == shown.stories
  claim is_still_headroom or identical(study, old study)

  // Each of the building's cells gets just the stories shown, and no other cell changes.
  claim if is_still_headroom {
    is_raised((old study).plan, study.plan, shown.cells, use, shown.stories)
  }

  claim identical(study, Study { ..old study, plan: study.plan, names: study.names })
  claim every other: Cell { study.names.get(other) == (old study).names.get(other) }

  // The floor area grows by exactly the area shown.
  claim if is_still_headroom {
    floor_area(study.plan) == floor_area((old study).plan) + shown.area()
  }

  // No place is harmed, and nothing changes beyond the line.
  claim if is_still_headroom { spares_every_place(old study, study.plan) }
  claim keeps_line_and_side(old study, study, false)

  headroom = building_headroom_at(study, cell) else return
  if headroom.cells != shown.cells or headroom.stories != shown.stories { return }
  proof building_headroom_is_safe(study, cell, headroom, use, headroom.stories)
  study.replan(all_raised(study.plan, headroom.cells, use, headroom.stories))
}
