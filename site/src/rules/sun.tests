import ./grid { Heights, Stories, whole_grid }
import ./plan { Plan }
import ./samples { Degrees, Spot, at, build, december_21, june_21, march_20, scattered }
import ./shade { is_sunlit, sun_on }

fn daylight_hours(latitude: Latitude, day: Day) -> F64 { F64(rays_of(latitude, day, 0).size) / 6.0 }

test "at a solstice, the noon sun is 23.44 degrees from where it is at an equinox" {
  expect sun_at(51.5, june_21, noon).degrees_high().is_near(61.94, 0.05)
  expect sun_at(51.5, december_21, noon).degrees_high().is_near(15.06, 0.05)
  expect sun_at(-33.9, december_21, noon).degrees_high().is_near(79.54, 0.05)
}

test "the sun rises in the east, and at noon is toward the equator" {
  expect sun_at(40.0, march_20, 7 * 60).east > 0.9 and sun_at(-40.0, march_20, 17 * 60).east < -0.9
  expect sun_at(40.0, march_20, noon).south > 0.6 and sun_at(-40.0, march_20, noon).south < -0.6
}

test "days are as long as the sunrise equation says, to the nearest ray at each end" {
  expect daylight_hours(0.0, each(march_20, june_21)) == 12.0
  expect daylight_hours(51.5, june_21).is_near(16.4, 0.17)
  expect daylight_hours(51.5, december_21).is_near(7.6, 0.17)
  expect daylight_hours(each(69.6, 90.0), june_21) == 24.0
  expect daylight_hours(69.6, december_21) == 0.0
}

test "a tower of 33 m casts a noon shadow of 33 m when the sun is 45 degrees high" {
  var plan = Plan(whole_grid)
  build(edit plan, "M10", "M10", 10)
  ray = ray_toward(sun_at(45.0, march_20, noon), noon)

  // The middle of H10 is 27 m from the wall, and that of F10 is 39 m.
  expect not is_sunlit(plan.heights(), at(each("M10", "L10", "H10")), ray)
  expect is_sunlit(plan.heights(), at(each("F10", "N10", "L9", "L11")), ray)
}

test "a long wall to the east takes the morning" {
  var plan = Plan(whole_grid)
  build(edit plan, "A16", "X16", 10)

  // The wall is as far off as it's high, so at the equator the sun clears it at 9:00.
  expect sun_on(plan.heights(), at("M10"), rays_of(0.0, march_20, 0)) == 9 * 6
}

test "anywhere on any day, open ground gets every ray and built ground gets none" (
  degrees: Degrees,
  day: Day,
) {
  var plan = Plan(whole_grid)
  rays = rays_of(F64(degrees), day, 0)
  expect sun_on(plan.heights(), at("M10"), rays) == rays.size
  build(edit plan, "M10", "M10", 1)
  expect sun_on(plan.heights(), at("M10"), rays) == 0
}

// An almanac's formula, which goes by the earth's orbit and shares no term with Spencer's series.
fn almanac_declination(day: Day) -> F64 {
  mean_anomaly = (357.529 + 0.98560028 * (F64(day) - 1.0)).to_radians()
  longitude = 280.459 + 0.98564736 * (F64(day) - 1.0) + 1.915 * mean_anomaly.sin()
  (23.439.to_radians().sin() * longitude.to_radians().sin()).asin()
}

test "on every day of the year, the sun is within half a degree of an almanac's" {
  for day in 1..=365 {
    expect sun_at(90.0, day, noon)
      .degrees_high()
      .is_near(almanac_declination(day).to_degrees(), 0.5)
  }
}

test "anywhere on any day, the sun circles the pole at 15 degrees an hour" (
  degrees: Degrees,
  day: Day,
  pick: u16,
) {
  minute = Int(pick) % 1380
  (now, later) = (sun_at(F64(degrees), day, minute), sun_at(F64(degrees), day, minute + 60))
  latitude = F64(degrees).to_radians()
  toward_pole = now.up * latitude.sin() - now.south * latitude.cos()
  expect toward_pole.is_near(sun_at(90.0, day, noon).up, 1e-9)

  cosine = now.east * later.east + now.south * later.south + now.up * later.up
  level = toward_pole * toward_pole
  expect cosine.is_near(level + (1.0 - level) * 15.0.to_radians().cos(), 1e-9)
}

test "anywhere on any day, there's one ray for the middle of each ten minutes of daylight" (
  degrees: Degrees,
  day: Day,
) {
  middles = List.filled_by(144, tenth => tenth * 10 + 5)
  expect rays_of(F64(degrees), day, 0).map(ray => ray.minute)
    == middles.filter(minute => sun_at(F64(degrees), day, minute).up > 0.0)
}

fn azimuth(sun: Sun) -> F64 { sun.east.atan2(-sun.south).to_degrees() }

test "a bearing takes itself off the sun's azimuth, and leaves its height" (
  bearing: Bearing,
  day: Day,
  pick: u16,
) {
  sun = sun_at(40.7, day, Int(pick) % 1440)
  turned = sun.over_grid(bearing)
  expect (azimuth(turned) + F64(bearing) - azimuth(sun) + 180.0).floor_mod(360.0)
    .is_near(180.0, 1e-6)
  expect turned.degrees_high().is_near(sun.degrees_high(), 1e-9) and sun.over_grid(0) == sun
}

// If the top faces a quarter turn further, what was on the right is drawn at the top.
fn quarter_turned(spot: Spot) -> Int { (11 - spot.column) * 32 + spot.row }

test "the same towers, drawn on a grid that's turned a quarter, leave the same sun" (
  towers: [(Spot, Stories); 8],
  spot: Spot,
  degrees: Degrees,
  day: Day,
  bearing: Bearing,
) {
  var turned = Plan(whole_grid)
  for (tower, stories) in towers { turned.raise(quarter_turned(tower), :homes, stories) }
  expect sun_on(
    turned.heights(),
    quarter_turned(spot),
    rays_of(F64(degrees), day, (bearing + 90) % 360),
  ) == sun_on(scattered(towers, []).heights(), spot.cell(), rays_of(F64(degrees), day, bearing))
}
