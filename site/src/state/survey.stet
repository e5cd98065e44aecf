// What's worked out from the open study. Each value names only the parts that it needs, so that
// it isn't worked out again when another changes.
import ../rules/shade { sun_map }
import ../rules/sun { minutes_per_ray, rays_of }
import ./editing

pub live study = editing.study
pub live plan = @study.plan
pub live latitude = @study.latitude
pub live day = @study.day

pub live heights = @plan.heights()
pub live rays = rays_of(@latitude, @day)
pub live sun_minutes = sun_map(@heights, @rays).map(count => count * minutes_per_ray)
