// What it would cost a place in sun to lift some cells together. As in tally.stet, each ray is
// followed just once, for every number of stories.
import ./grid { Cell, Heights, Stories, cell_count, max_stories, moved }
import ./headroom { highest_within }
import ./places { Place }
import ./shade { Ray }

pub data Lift { heights: Heights, is_lifted: List<Bool> } where is_lifted.size == cell_count

pub fn Lift.new(take heights: Heights, cells: [Cell]) -> Lift {
  var is_lifted = List.filled(cell_count, false)
  for cell in cells { is_lifted[cell] = true }
  Lift { heights, is_lifted }
}

// The most stories that could be added, as far as this place is concerned.
pub fn Lift.most_for(self, place: Place, rays: [Ray]) -> Stories {
  // `counts[slack]` is how many of the rays that reach the place have just that slack.
  var counts = List.filled(max_stories + 1, 0)
  for cell in place.cells {
    for ray in rays {
      if @slack_of(cell, ray) is some(slack) { counts[slack] += 1 }
    }
  }

  highest_within(counts, max(0, counts.sum() - place.rays_needed()))
}

// The most stories that could be added without stopping the ray, or none if it's stopped already.
fn Lift.slack_of(self, cell: Cell, ray: Ray) -> Stories? {
  var slack: Stories = max_stories
  for step in ray.steps {
    over = moved(cell, step.east, step.south) else continue
    if @heights[over] > step.clearance { return none }
    if @is_lifted[over] { slack = min(slack, step.clearance - @heights[over]) }
  }

  slack
}
