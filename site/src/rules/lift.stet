// What it would cost a place in sun to lift some cells together. As in tally.stet, each ray is
// followed just once, for every number of stories.
import ./grid { Cell, Heights, Stories, cell_count, max_stories, moved }
import ./headroom { highest_within, is_spared }
import ./places { Place }
import ./plan { Plan }
import ./shade { Ray, Step, exact_total_sun, sun_on }

pub data Lift { heights: Heights, is_lifted: List<Bool> } where is_lifted.size == cell_count

pub fn Lift.new(take heights: Heights, cells: [Cell]) -> Lift {
  claim result.heights == old heights
  claim every cell: Cell { result.is_lifted[cell] == cells.has(cell) }

  var is_lifted = List.filled(cell_count, false)
  for cell in cells { is_lifted[cell] = true }
  Lift { heights, is_lifted }
}

spec fn Lift.height(self, cell: Cell, stories: Int) -> Int {
  @heights[cell] + if @is_lifted[cell] { stories } else { 0 }
}

// Whether the ray would reach the cell, with so many stories added.
spec fn Lift.is_clear(self, stories: Int, cell: Cell, steps: [Step]) -> Bool {
  every step in steps {
    if moved(cell, step.east, step.south) is some(over) { @height(over, stories) <= step.clearance }
  }
}

spec fn Lift.sun_on(self, stories: Int, cell: Cell, rays: [Ray]) -> Int {
  rays.count(ray => @is_clear(stories, cell, ray.steps))
}

spec fn Lift.sun(self, stories: Int, cells: [Cell], rays: [Ray]) -> Int {
  cells.sum(cell => @sun_on(stories, cell, rays))
}

// The place would keep its minimum, or lose nothing.
pub spec fn Lift.spares(self, stories: Int, place: Place, rays: [Ray]) -> Bool {
  @sun(stories, place.cells, rays) >= min(@sun(0, place.cells, rays), place.rays_needed())
}

// The most stories that could be added, as far as this place is concerned.
pub fn Lift.most_for(self, place: Place, rays: [Ray]) -> Stories {
  claim every stories: Stories { @spares(stories, place, rays) == (stories <= result) }

  // `counts[slack]` is how many of the rays that reach the place have just that slack.
  var counts = List.filled(max_stories + 1, 0)
  for done, cell in place.cells {
    invariant counts.size == max_stories + 1 and every count in counts { count >= 0 }
    invariant every stories: Stories {
      counts.sum() - counts[..stories].sum() == @sun(stories, place.cells[..done], rays)
    }

    for index, ray in rays {
      invariant counts.size == max_stories + 1 and every count in counts { count >= 0 }
      invariant every stories: Stories {
        counts.sum() - counts[..stories].sum()
          == @sun(stories, place.cells[..done], rays) + @sun_on(stories, cell, rays[..index])
      }

      if @slack_of(cell, ray) is some(slack) { counts[slack] += 1 }
    }
  }

  most = highest_within(counts, max(0, counts.sum() - place.rays_needed()))
  prove every stories in most + 1..=max_stories {
    counts[..stories].sum() >= counts[..most + 1].sum()
  }

  most
}

// The most stories that could be added without stopping the ray, or none if it's stopped already.
fn Lift.slack_of(self, cell: Cell, ray: Ray) -> Stories? {
  claim every stories: Stories {
    @is_clear(stories, cell, ray.steps) == (result is some(most) and stories <= most)
  }

  var slack: Stories = max_stories
  for step in ray.steps {
    over = moved(cell, step.east, step.south) else continue
    if @heights[over] > step.clearance { return none }
    if @is_lifted[over] { slack = min(slack, step.clearance - @heights[over]) }
  }

  slack
}

// Lifting the cells does to a place just what building those stories would.
pub proof fn lift_decides(
  lift: Lift,
  before: Plan,
  after: Plan,
  stories: Stories,
  place: Place,
  rays: [Ray],
) {
  require lift.heights == before.heights()
  require every cell: Cell { after.height(cell) == lift.height(cell, stories) }
  claim is_spared(place, before, after, rays) == lift.spares(stories, place, rays)

  prove every cell in place.cells {
    sun_on(before.heights(), cell, rays) == lift.sun_on(0, cell, rays)
      and sun_on(after.heights(), cell, rays) == lift.sun_on(stories, cell, rays)
      and lift.sun_on(stories, cell, rays) <= lift.sun_on(0, cell, rays)
  }

  prove exact_total_sun(before.heights(), place.cells, rays) == lift.sun(0, place.cells, rays)
  prove exact_total_sun(after.heights(), place.cells, rays) == lift.sun(stories, place.cells, rays)
  prove lift.sun(stories, place.cells, rays) <= lift.sun(0, place.cells, rays)
}
