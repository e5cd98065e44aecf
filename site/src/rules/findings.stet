// What the page reports about a study. Each function takes the whole study, so that no caller can
// leave out a place, or mix one day's sun with another's.
import ./grid { Cell, Heights, Stories, max_stories }
import ./headroom { ceilings_for, headroom_is_safe, headroom_is_the_most, headroom_map, is_spared }
import ./landmarks { named_places_of }
import ./places { Place, is_place, places_of }
import ./plan { Plan, Use }
import ./shade { exact_total_sun, sun_on }
import ./study { Study }
import ./sun { minutes_per_ray }

pub data Report { name: Text, place: Place, minutes: Int }

pub fn Report.is_short(self) -> Bool { @minutes < @place.minimum }

pub fn reports_of(study: Study) -> List<Report> {
  claim result.map(report => report.place) == places_of(study.plan.ground, study.minimums)
  claim result.map(report => report.name) == named_places_of(study).map(it => it.name)

  // Each has its average sun on the study's day, and is called short just when it is.
  claim every report in result {
    cells = report.place.cells
    total = exact_total_sun(study.plan.heights(), cells, study.rays())
    report.minutes == total * 10 / cells.size and report.is_short() != report.place.is_enough(total)
  }

  (heights, rays) = (study.plan.heights(), study.rays())
  named_places_of(study).map(it => Report {
    name: it.name,
    place: it.place,
    minutes: it.place.minutes_of_sun(heights, rays),
  })
}

// A minimum is for a place's average, so one that isn't short may still have some of these.
pub fn cells_below_minimum(study: Study, place: Place) -> Int {
  (heights, rays) = (study.plan.heights(), study.rays())
  place.cells.count(cell => sun_on(heights, cell, rays) * minutes_per_ray < place.minimum)
}

pub fn headrooms_of(study: Study) -> Heights {
  claim every cell: Cell { study.plan.can_build_on(cell) or result[cell] == 0 }
  claim every cell: Cell { study.plan.height(cell) + result[cell] <= 30 }

  places = places_of(study.plan.ground, study.minimums)
  headroom_map(study.plan, places, study.rays())
}

// The names of the places that set the cell's headroom. There are none if the height limit does.
pub fn places_limiting(study: Study, cell: Cell) -> List<Text> {
  (heights, rays) = (study.plan.heights(), study.rays())
  ceilings =
    named_places_of(study).map(it => (it.name, ceilings_for(it.place, heights, rays)[cell]))
  lowest = ceilings.map(it => it.1).min() else max_stories
  ceilings.filter(it => it.1 == lowest and lowest < max_stories).map(it => it.0)
}

// Every cell of a park, a playground or a yard is in a whole place that the changed plan spares, on
// the study's day, and at its latitude and bearing.
pub spec fn spares_every_place(study: Study, changed: Plan) -> Bool {
  every cell: Cell {
    if study.plan.ground[cell] is :park | :playground | :yard {
      any place in places_of(study.plan.ground, study.minimums) {
        place.cells.has(cell)
          and is_place(place, study.plan.ground, study.minimums)
          and is_spared(place, study.plan, changed, study.rays())
      }
    }
  }
}

// Building one cell up to its shown headroom never drops a protected place below its minimum.
pub proof fn shown_headroom_is_safe(study: Study, cell: Cell, use: Use, stories: Stories) {
  require stories <= headrooms_of(study)[cell]
  claim spares_every_place(study, study.plan.raised(cell, use, stories))

  places = places_of(study.plan.ground, study.minimums)
  rays = study.rays()
  prove every place in places {
    is_spared(place, study.plan, study.plan.raised(cell, use, stories), rays)
  } by {
    headroom_is_safe(study.plan, places, rays, cell, use, stories, place)
  }
}

// One story more than is shown, if it's within the height limit, harms one of the study's places.
pub proof fn shown_headroom_is_the_most(study: Study, cell: Cell, use: Use, stories: Stories) {
  require study.plan.can_build_on(cell) and study.plan.height(cell) + stories <= max_stories
  require stories == headrooms_of(study)[cell] + 1

  spec places = places_of(study.plan.ground, study.minimums)
  spec rays = study.rays()
  claim any place in places {
    not is_spared(place, study.plan, study.plan.raised(cell, use, stories), rays)
  }

  headroom_is_the_most(study.plan, places, rays, cell, use, stories)
}
