import ./grid { whole_grid }
import ./plan { Plan }
import ./samples { Degrees, at, build, december_21, june_21, march_20 }
import ./shade { is_sunlit, sun_on }

fn daylight_hours(latitude: Latitude, day: Day) -> F64 { F64(rays_of(latitude, day).size) / 6.0 }

test "at a solstice, the noon sun is 23.44 degrees from where it is at an equinox" {
  expect sun_at(51.5, june_21, noon).degrees_high().is_near(61.94, 0.05)
  expect sun_at(51.5, december_21, noon).degrees_high().is_near(15.06, 0.05)
  expect sun_at(-33.9, december_21, noon).degrees_high().is_near(79.54, 0.05)
}

test "the sun rises in the east, and at noon is toward the equator" {
  expect sun_at(40.0, march_20, 7 * 60).east > 0.9 and sun_at(-40.0, march_20, 17 * 60).east < -0.9
  expect sun_at(40.0, march_20, noon).south > 0.6 and sun_at(-40.0, march_20, noon).south < -0.6
}

test "days are as long as the sunrise equation says, to the nearest ray at each end" {
  expect daylight_hours(0.0, each(march_20, june_21)) == 12.0
  expect daylight_hours(51.5, june_21).is_near(16.4, 0.17)
  expect daylight_hours(51.5, december_21).is_near(7.6, 0.17)
  expect daylight_hours(each(69.6, 90.0), june_21) == 24.0
  expect daylight_hours(69.6, december_21) == 0.0
}

test "a tower of 33 m casts a noon shadow of 33 m when the sun is 45 degrees high" {
  var plan = Plan(whole_grid)
  build(edit plan, "M10", "M10", 10)
  ray = ray_toward(sun_at(45.0, march_20, noon), noon)

  // The middle of H10 is 27 m from the wall, and that of F10 is 39 m.
  expect not is_sunlit(plan.heights(), at(each("M10", "L10", "H10")), ray)
  expect is_sunlit(plan.heights(), at(each("F10", "N10", "L9", "L11")), ray)
}

test "a long wall to the east takes the morning" {
  var plan = Plan(whole_grid)
  build(edit plan, "A16", "X16", 10)

  // The wall is as far off as it's high, so at the equator the sun clears it at 9:00.
  expect sun_on(plan.heights(), at("M10"), rays_of(0.0, march_20)) == 9 * 6
}

test "anywhere on any day, open ground gets every ray and built ground gets none" (
  degrees: Degrees,
  day: Day,
) {
  var plan = Plan(whole_grid)
  rays = rays_of(F64(degrees), day)
  expect sun_on(plan.heights(), at("M10"), rays) == rays.size
  build(edit plan, "M10", "M10", 1)
  expect sun_on(plan.heights(), at("M10"), rays) == 0
}
