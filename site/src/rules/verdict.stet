// Whether a study meets its brief, and what it still lacks.
import ./areas { area_on_site, floor_area }
import ./findings { Report, reports_of }
import ./grid { Cell }
import ./places { places_of }
import ./plan { Ground }
import ./shade { exact_total_sun }
import ./study { Study }

pub data Verdict { reports: List<Report>, floor_area_to_find: Int, is_met: Bool }

// How much more of a kind of place the site needs, to have its least area.
pub fn area_to_find(study: Study, kind: Ground) -> Int {
  max(0, study.least_areas.get(kind) - area_on_site(study.plan, kind))
}

spec fn no_place_is_short(study: Study) -> Bool {
  rays = study.rays()
  every place in places_of(study.plan.ground, study.minimums) {
    place.is_enough(exact_total_sun(study.plan.heights(), place.cells, rays))
  }
}

pub fn verdict_of(study: Study) -> Verdict {
  claim result.reports == reports_of(study)
  claim result.floor_area_to_find == max(0, study.target - floor_area(study.plan))
  claim result.is_met
    == (study.target > 0
      and floor_area(study.plan) >= study.target
      and no_place_is_short(study)
      and area_on_site(study.plan, :park) >= study.least_areas.park
      and area_on_site(study.plan, :playground) >= study.least_areas.playground
      and area_on_site(study.plan, :yard) >= study.least_areas.yard)

  // The brief can't be met by doing away with a kind of place that it asks for.
  claim every kind: Ground {
    if result.is_met and study.least_areas.get(kind) > 0 {
      any cell: Cell {
        study.plan.site.has(cell) and study.plan.ground[cell] == kind
      }
    }
  }

  reports = reports_of(study)
  floor_area_to_find = max(0, study.target - floor_area(study.plan))
  is_met = study.target > 0
    and floor_area_to_find == 0
    and not reports.any(it => it.is_short())
    and Ground.all.all(kind => area_to_find(study, kind) == 0)
  Verdict { reports, floor_area_to_find, is_met }
}
