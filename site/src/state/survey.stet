// What's worked out from the open study. The sun on each cell names only the parts that it needs,
// so that it isn't worked out again when another changes.
import ../rules/brush { Stroke }
import ../rules/findings { headrooms_of }
import ../rules/shade { sun_map }
import ../rules/study { Study }
import ../rules/sun { minutes_per_ray, rays_of }
import ../rules/verdict { verdict_of }
import ./painting
import ./saving

// The study as it would be if the stroke ended now.
pub live study = with_stroke(saving.study, painting.stroke)
pub live plan = @study.plan
pub live latitude = @study.latitude
pub live bearing = @study.bearing
pub live day = @study.day

pub live heights = @plan.heights()
pub live rays = rays_of(@latitude, @day, @bearing)
pub live sun_minutes = sun_map(@heights, @rays).map(count => count * minutes_per_ray)

pub live verdict = verdict_of(@study)
pub live reports = @verdict.reports
pub live headrooms = headrooms_of(@study)

fn with_stroke(take draft: Study, stroke: Stroke?) -> Study {
  if stroke is some(begun) { draft.paint(begun) }
  draft
}
