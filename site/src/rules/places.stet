// The protected places, and the sun that each has to keep.
import json { Json }
import ./grid { Cell, Heights, cell_count, share_a_side }
import ./patches { is_one_piece, patches }
import ./plan { Ground }
import ./shade { Ray, total_sun }
import ./sun { minutes_per_day, minutes_per_ray }

pub type Minutes = Int where 0 <= it <= minutes_per_day

// How much sun each kind of place has to get in a day, on average over its cells.
pub data Minimums is Json { park: Minutes = 360, playground: Minutes = 300, yard: Minutes = 240 }

pub fn Minimums.get(self, ground: Ground) -> Minutes {
  match ground {
    :park => @park
    :playground => @playground
    :yard => @yard
    :open | :street => 0
  }
}

pub fn Minimums.set(edit self, ground: Ground, minutes: Minutes) {
  claim every kind: Ground {
    @get(kind) == if kind == ground and kind.is_protected { minutes } else { old @get(kind) }
  }

  match ground {
    :park => @park = minutes
    :playground => @playground = minutes
    :yard => @yard = minutes
    :open | :street => {}
  }
}

pub data Place { ground: Ground, cells: List<Cell>, minimum: Minutes } where cells.size > 0

// A place is one piece of one kind of ground. It reaches as far as that ground does, and has that
// kind's minimum.
pub spec fn is_place(place: Place, ground: [Ground], minimums: Minimums) -> Bool {
  ground.size == cell_count
    and is_one_piece(place.cells)
    and (every cell in place.cells { ground[cell] == place.ground })
    and (every a in place.cells {
      every b: Cell {
        if share_a_side(a, b) and ground[b] == place.ground { place.cells.has(b) }
      }
    })
    and match place.ground {
      :park => place.minimum == minimums.park
      :playground => place.minimum == minimums.playground
      :yard => place.minimum == minimums.yard
      :open | :street => false
    }
}

pub fn places_of(ground: [Ground], minimums: Minimums) -> List<Place> {
  proved require ground.size == cell_count

  // Each cell of a park, a playground or a yard is in just one place, once, and no other cell is.
  claim every cell: Cell {
    result.sum(place => place.cells.count_of(cell))
      == Int(ground[cell] is :park | :playground | :yard)
  }

  claim every cell: Cell {
    not ground[cell].is_protected or any place in result { place.cells.has(cell) }
  }

  claim every place in result { is_place(place, ground, minimums) }

  patches<Ground>(cell => if ground[cell].is_protected { ground[cell] } else { none })
    .map(cells => Place {
      ground: ground[cells[0]],
      minimum: minimums.get(ground[cells[0]]),
      cells,
    })
}

// Whether so many rays, over all of its cells, give the place its minimum on average.
pub spec fn Place.is_enough(self, total_rays: Int) -> Bool {
  total_rays * 10 >= @minimum * @cells.size
}

// The place's average sun. It's rounded down, so a place that's short never seems to have enough.
pub fn Place.minutes_of_sun(self, heights: Heights, rays: [Ray]) -> Int {
  claim (result >= @minimum) == @is_enough(total_sun(heights, @cells, rays))

  total_sun(heights, @cells, rays) * minutes_per_ray / @cells.size
}

// The fewest rays, over all of its cells, that give the place its minimum.
pub fn Place.rays_needed(self) -> Int {
  (@minimum * @cells.size + minutes_per_ray - 1) / minutes_per_ray
}
