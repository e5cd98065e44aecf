// How times, dates and latitudes are written.
import time
import ./rules/sun { Day, Latitude, minutes_per_ray }

pub const months: List<Text> = [
  "January", "February", "March", "April", "May", "June",
  "July", "August", "September", "October", "November", "December",
]

pub const empty_site_text =
  "The site is empty. To draw one, choose “Set up the site”, and drag with “Add to site”."

pub fn clock_text(minute: Int) -> Text { "{minute / 60}:{(minute % 60).zero_pad(2)}" }

pub fn hours_text(minutes: Int) -> Text {
  if minutes < 60 { return "{minutes} min" }
  if minutes % 60 == 0 { "{minutes / 60} h" } else { "{minutes / 60} h {minutes % 60} min" }
}

// The time that so many rays stand for, when they're spread over a place's cells.
pub fn average_text(rays: Int, cell_count: Int) -> Text {
  minutes = rays * minutes_per_ray / cell_count
  if minutes == 0 and rays > 0 { "< 1 min" } else { hours_text(minutes) }
}

pub fn stories_text(stories: Int) -> Text { stories.with_noun("story", "stories") }

// What's said when stories cross the site's line.
pub fn crossing_text(gain: Int) -> Text {
  "{gain.abs().with_commas()} m² {if gain > 0 { "joined" } else { "left" }} the site's floor area."
}

pub fn below_minimum_text(below: Int, cell_count: Int) -> Text {
  if below == 0 { return "Every cell gets the minimum" }
  verb = if below == 1 { "gets" } else { "get" }
  "{below} of its {cell_count.with_noun("cell", "cells")} {verb} less than the minimum"
}

pub fn date_text(day: Day) -> Text {
  // Day numbers begin in 1970, which had no February 29.
  date = time.Date.from_day_number(day - 1)
  "{months[date.month - 1]} {date.day}"
}

pub fn latitude_text(latitude: Latitude) -> Text {
  "{latitude.abs().to_fixed(1)}° {if latitude < 0.0 { "S" } else { "N" }}"
}

expect clock_text(545) == "9:05"
expect [0, 59, 60, 125].map(hours_text) == ["0 min", "59 min", "1 h", "2 h 5 min"]

expect date_text(1) == "January 1"
  and date_text(79) == "March 20"
  and date_text(365) == "December 31"

expect latitude_text(-33.9) == "33.9° S"
expect [0, 1, 130].map(rays => average_text(rays, 20)) == ["0 min", "< 1 min", "1 h 5 min"]
expect below_minimum_text(1, 48) == "1 of its 48 cells gets less than the minimum"
