// Where the sun is, and the rays that stand for a day. Times are solar, so noon is at 12:00.
import math { tau }
import ./grid { cell_meters, columns, max_stories, rows, story_meters }
import ./shade { Ray, Step }

pub const minutes_per_ray = 10
pub const minutes_per_day = 24 * 60
pub const noon = 12 * 60

// Degrees north of the equator.
pub type Latitude = F64 where -90.0 <= it <= 90.0

// A day of a year that has no February 29.
pub type Day = Int where 1 <= it <= 365

pub const most_bearing = 359

// The direction that row A's side of the grid faces, in degrees clockwise from north.
pub type Bearing = Int where 0 <= it <= most_bearing

// A unit vector toward the sun.
pub data Sun { east: F64, south: F64, up: F64 }

pub fn Sun.is_up(self) -> Bool { @up > 0.0 }
pub fn Sun.degrees_high(self) -> F64 { @up.atan2(@east.hypot(@south)).to_degrees() }

// Turns true east and south into the grid's own.
pub fn Sun.over_grid(self, bearing: Bearing) -> Sun {
  turn = F64(bearing).to_radians()
  Sun {
    east: @east * turn.cos() + @south * turn.sin(),
    south: @south * turn.cos() - @east * turn.sin(),
    up: @up,
  }
}

// How far the sun is north of the equator, in radians, by Spencer's series of 1971.
fn declination(day: Day) -> F64 {
  angle = tau * F64(day - 1) / 365.0
  0.006918
    - 0.399912 * angle.cos()
    + 0.070257 * angle.sin()
    - 0.006758 * (2.0 * angle).cos()
    + 0.000907 * (2.0 * angle).sin()
    - 0.002697 * (3.0 * angle).cos()
    + 0.00148 * (3.0 * angle).sin()
}

pub fn sun_at(latitude: Latitude, day: Day, minute: Int) -> Sun {
  north = latitude.to_radians()
  tilt = declination(day)
  turn = tau * F64(minute - noon) / F64(minutes_per_day)
  Sun {
    east: -tilt.cos() * turn.sin(),
    south: north.sin() * tilt.cos() * turn.cos() - north.cos() * tilt.sin(),
    up: north.cos() * tilt.cos() * turn.cos() + north.sin() * tilt.sin(),
  }
}

// One ray for the middle of each ten minutes in which the sun is up, in order.
pub fn rays_of(latitude: Latitude, day: Day, bearing: Bearing) -> List<Ray> {
  var rays = List<Ray>()
  for minute in minutes_per_ray / 2..minutes_per_day by minutes_per_ray {
    sun = sun_at(latitude, day, minute).over_grid(bearing)
    if sun.is_up() { rays.push(ray_toward(sun, minute)) }
  }

  rays
}

// Walks from the middle of a cell across each grid line in turn, until the ray has left the grid
// or is higher than any building.
fn ray_toward(sun: Sun, minute: Int) -> Ray {
  var ray = Ray(minute), east = 0, south = 0, clearance = 0
  while clearance < max_stories and east.abs() < columns and south.abs() < rows {
    ray.extend(Step { east, south, clearance })

    to_next_column = (F64(east.abs()) + 0.5) / sun.east.abs()
    to_next_row = (F64(south.abs()) + 0.5) / sun.south.abs()
    if to_next_column <= to_next_row {
      east += if sun.east > 0.0 { 1 } else { -1 }
    }

    if to_next_row <= to_next_column {
      south += if sun.south > 0.0 { 1 } else { -1 }
    }

    meters_up = min(to_next_column, to_next_row) * sun.up * F64(cell_meters)
    clearance = (meters_up / story_meters).floor().to_int_clamped(0, max_stories)
  }

  ray
}
