// How many more stories each cell could take, by itself, before a protected place loses too much.
import ./grid { Cell, Heights, Stories, cell_count, max_stories }
import ./places { Place }
import ./plan { Plan, Use }
import ./shade { Ray, exact_total_sun, total_sun }
import ./tally { loss_is_exact, rays_lost, tally_of }

// A place has lost too much if it has less sun than before, and less than its minimum.
spec fn loses_too_much(
  place: Place,
  heights: Heights,
  over: Cell,
  stories: Stories,
  rays: [Ray],
) -> Bool {
  sun = exact_total_sun(heights, place.cells, rays)
  place.cells.sum(cell => rays_lost(heights, over, stories, cell, rays))
    > max(0, sun - place.rays_needed())
}

// The most stories that could stand on each cell, as far as this place is concerned.
pub fn ceilings_for(place: Place, heights: Heights, rays: [Ray]) -> Heights {
  claim every cell: Cell {
    every stories: Stories {
      stories > result[cell] or not loses_too_much(place, heights, cell, stories, rays)
    }
  }

  claim every cell: Cell {
    result[cell] == max_stories or loses_too_much(place, heights, cell, result[cell] + 1, rays)
  }

  spare = max(0, total_sun(heights, place.cells, rays) - place.rays_needed())
  tally_of(heights, place.cells, rays).map(counts => highest_within(counts, spare))
}

pub fn highest_within(counts: [Int], spare: Int) -> Stories {
  proved require counts.size > max_stories and spare >= 0
  claim every stories in 0..=result { counts[..stories].sum() <= spare }
  claim result == max_stories or counts[..result + 1].sum() > spare

  var lost = 0
  for stories in 0..max_stories {
    lost += counts[stories]
    if lost > spare { return stories }
  }

  max_stories
}

pub fn headroom_map(plan: Plan, places: [Place], rays: [Ray]) -> Heights {
  claim every cell: Cell { plan.can_build_on(cell) or result[cell] == 0 }
  claim every cell: Cell { plan.height(cell) + result[cell] <= max_stories }

  heights = plan.heights()
  ceilings = lowest_ceilings(places, heights, rays)
  List.filled_by(cell_count, cell => if plan.can_build_on(cell) {
    Stories(ceilings[cell] - heights[cell])
  } else {
    0
  })
}

fn lowest_ceilings(places: [Place], heights: Heights, rays: [Ray]) -> Heights {
  claim every cell: Cell {
    every stories: Stories {
      stories > result[cell]
        or every place in places { not loses_too_much(place, heights, cell, stories, rays) }
    }
  }

  claim every cell: Cell {
    result[cell] == max_stories
      or any place in places { loses_too_much(place, heights, cell, result[cell] + 1, rays) }
  }

  var lowest: Heights = List.filled(cell_count, Stories(max_stories))
  for place in places {
    ceilings = ceilings_for(place, heights, rays)
    lowest = List.filled_by(cell_count, cell => min(lowest[cell], ceilings[cell]))
  }

  lowest
}

// A change spares a place that still has its minimum. One that's already short must lose nothing.
pub spec fn is_spared(place: Place, before: Plan, after: Plan, rays: [Ray]) -> Bool {
  left = exact_total_sun(after.heights(), place.cells, rays)
  place.is_enough(left) or left == exact_total_sun(before.heights(), place.cells, rays)
}

// Building one cell up to its headroom never drops a protected place below its minimum.
pub proof fn headroom_is_safe(
  plan: Plan,
  places: [Place],
  rays: [Ray],
  cell: Cell,
  use: Use,
  stories: Stories,
  place: Place,
) {
  require places.has(place) and stories <= headroom_map(plan, places, rays)[cell]
  claim is_spared(place, plan, plan.raised(cell, use, stories), rays)

  if plan.can_build_on(cell) { tally_decides(plan, place, rays, cell, use, stories) }
}

// The headroom is all that there is, since one story more harms some place.
pub proof fn headroom_is_the_most(
  plan: Plan,
  places: [Place],
  rays: [Ray],
  cell: Cell,
  use: Use,
  stories: Stories,
) {
  require plan.can_build_on(cell) and plan.height(cell) + stories <= max_stories
  require stories == headroom_map(plan, places, rays)[cell] + 1
  claim any place in places {
    not is_spared(place, plan, plan.raised(cell, use, stories), rays)
  }

  prove every place in places {
    is_spared(place, plan, plan.raised(cell, use, stories), rays)
      != loses_too_much(place, plan.heights(), cell, plan.height(cell) + stories, rays)
  } by {
    tally_decides(plan, place, rays, cell, use, stories)
  }
}

proof fn tally_decides(
  plan: Plan,
  place: Place,
  rays: [Ray],
  cell: Cell,
  use: Use,
  stories: Stories,
) {
  require plan.can_build_on(cell) and plan.height(cell) + stories <= max_stories
  claim is_spared(place, plan, plan.raised(cell, use, stories), rays)
    != loses_too_much(place, plan.heights(), cell, plan.height(cell) + stories, rays)

  after = plan.raised(cell, use, stories).heights()
  loss_is_exact(plan.heights(), cell, plan.height(cell) + stories, after, place.cells, rays)
}
