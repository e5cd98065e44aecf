// The time of day that the shadows are drawn for.
import ../rules/sun { sun_at }
import ./survey

// A day of twelve hours plays in twelve seconds.
const minutes_per_millisecond = 0.06

pub var minute = 14 * 60 + 30
pub var is_playing = false

pub live sun_now = sun_at(survey.latitude, survey.day, @minute)

pub fn set_minute(chosen: Int) {
  @is_playing = false
  @minute = chosen
}

pub fn toggle_playing() { @is_playing = not @is_playing }

task play_the_day {
  run while @is_playing

  var exact_minute = F64(@minute)
  var last_frame = await Window.next_frame()
  loop {
    now = await Window.next_frame()
    dawn = survey.rays.first()?.minute else break
    dusk = survey.rays.last()?.minute else break

    // A hidden tab gets no frames, so the gap is limited.
    exact_minute += min(now - last_frame, 250.0) * minutes_per_millisecond
    last_frame = now
    if not (F64(dawn) <= exact_minute <= F64(dusk)) { exact_minute = F64(dawn) }
    @minute = exact_minute.to_int_clamped(dawn, dusk)
  }

  @is_playing = false
}
