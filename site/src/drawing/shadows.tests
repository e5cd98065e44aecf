import ../rules/grid { Cell, Heights, Stories, all_cells }
import ../rules/samples { Degrees, Spot, scattered }
import ../rules/shade { is_sunlit }
import ../rules/sun { Bearing, Day, Latitude, rays_of, sun_at }
import ../rules/towns { town }
import ./space { blocks_of, middle_of }

// The two share no geometry, so each is a check on the other.
test "the shadows that are drawn are the ones that are counted" (
  towers: [(Spot, Stories); 8],
  degrees: Degrees,
  day: Day,
  bearing: Bearing,
  pick: u8,
) {
  expect disputed_cells(scattered(towers, []).heights(), F64(degrees), day, bearing, pick) == []
}

test "in a town, the shadows that are drawn are the ones that are counted, out to the grid's edges" (
  seed: u32,
  pick: u8,
) {
  set_time_limit(120s)
  study = town(seed)
  expect disputed_cells(study.plan.heights(), study.latitude, study.day, study.bearing, pick) == []
}

// The cells that are drawn in shadow but counted as lit, or the reverse, for one ray of the day.
fn disputed_cells(
  heights: Heights,
  latitude: Latitude,
  day: Day,
  bearing: Bearing,
  pick: Int,
) -> List<Cell> {
  rays = rays_of(latitude, day, bearing)
  if rays.is_empty() { return [] }
  ray = rays[pick % rays.size]
  sun = sun_at(latitude, day, ray.minute).over_grid(bearing)
  light = Point { x: sun.east, y: sun.south, z: sun.up }
  shadows = blocks_of(heights).map(block => Shadow(block, light))
  all_cells.filter(cell => {
    shadows.any(shadow => shadow.has(middle_of(cell, 0))) == is_sunlit(heights, cell, ray)
  })
}

test "a shadow is cut to its length, and stays off its own roof" {
  tower = Block { west: 4.0, east: 5.0, north: 6.0, south: 7.0, top: 2.0 }
  ground = Block { west: 0.0, east: 9.0, north: 0.0, south: 9.0, top: 0.0 }
  shadows = [Shadow(tower, Point { x: 0.0, y: 0.8, z: 0.4 })]
  corners =
    shaded_parts(ground.roof(), shadows)[0].map(it => "{it.x.to_fixed(2)} {it.y.to_fixed(2)}")
  expect corners.has(each("4.00 2.00", "5.00 2.00", "4.00 7.00", "5.00 7.00"))
  expect shaded_parts(tower.roof(), shadows).is_empty()
}
