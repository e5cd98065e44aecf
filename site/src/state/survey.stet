// What's worked out from the open study. Each value names only the parts that it needs, so that
// it isn't worked out again when another changes.
import ../rules/brush { Stroke }
import ../rules/headroom { headroom_map }
import ../rules/landmarks { named_places_of }
import ../rules/places { Place }
import ../rules/shade { sun_map }
import ../rules/study { Study }
import ../rules/sun { minutes_per_ray, rays_of }
import ./editing
import ./painting

pub data Report { name: Text, place: Place, minutes: Int }

pub fn Report.is_short(self) -> Bool { @minutes < @place.minimum }

// The study as it would be if the stroke ended now.
pub live study = with_stroke(editing.study, painting.stroke)
pub live plan = @study.plan
pub live latitude = @study.latitude
pub live day = @study.day

pub live heights = @plan.heights()
pub live rays = rays_of(@latitude, @day)
pub live sun_minutes = sun_map(@heights, @rays).map(count => count * minutes_per_ray)

pub live reports = named_places_of(@study).map(it => Report {
  name: it.name,
  place: it.place,
  minutes: it.place.minutes_of_sun(@heights, @rays),
})

pub live headrooms = headroom_map(@plan, @reports.map(it => it.place), @rays)

fn with_stroke(take draft: Study, stroke: Stroke?) -> Study {
  if stroke is some(begun) { draft.paint(begun) }
  draft
}
