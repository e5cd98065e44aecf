// The protected places, and the sun that each has to keep.
import json { Json }
import ./grid { Cell, Heights }
import ./patches { patches }
import ./plan { Ground }
import ./shade { Ray, total_sun }
import ./sun { minutes_per_day, minutes_per_ray }

pub type Minutes = Int where 0 <= it <= minutes_per_day

// How much sun each kind of place has to get in a day, on average over its cells.
pub data Minimums is Json { park: Minutes = 360, playground: Minutes = 300, yard: Minutes = 240 }

pub fn Minimums.get(self, ground: Ground) -> Minutes {
  match ground {
    :park => @park
    :playground => @playground
    :yard => @yard
    :open | :street => 0
  }
}

pub fn Minimums.set(edit self, ground: Ground, minutes: Minutes) {
  claim every kind: Ground {
    @get(kind) == if kind == ground and kind.is_protected { minutes } else { old @get(kind) }
  }

  match ground {
    :park => @park = minutes
    :playground => @playground = minutes
    :yard => @yard = minutes
    :open | :street => {}
  }
}

pub data Place { ground: Ground, cells: List<Cell>, minimum: Minutes } where cells.size > 0

pub fn places_of(ground: [Ground], minimums: Minimums) -> List<Place> {
  patches<Ground>(cell => if ground[cell].is_protected { ground[cell] } else { none })
    .map(cells => Place {
      ground: ground[cells[0]],
      minimum: minimums.get(ground[cells[0]]),
      cells,
    })
}

// Whether so many rays, over all of its cells, give the place its minimum on average.
pub spec fn Place.is_enough(self, total_rays: Int) -> Bool {
  total_rays * 10 >= @minimum * @cells.size
}

// The place's average sun. It's rounded down, so a place that's short never seems to have enough.
pub fn Place.minutes_of_sun(self, heights: Heights, rays: [Ray]) -> Int {
  claim (result >= @minimum) == @is_enough(total_sun(heights, @cells, rays))

  total_sun(heights, @cells, rays) * minutes_per_ray / @cells.size
}

// The fewest rays, over all of its cells, that give the place its minimum.
pub fn Place.rays_needed(self) -> Int {
  (@minimum * @cells.size + minutes_per_ray - 1) / minutes_per_ray
}
