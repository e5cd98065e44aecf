// What every height on every cell would cost a place in sun. Trying them all would be far too
// slow, so each ray that reaches the place is followed once, and marks the cells that it passes.
import ./grid { Cell, Heights, Stories, cell_count, max_stories, moved }
import ./shade { Ray, Step, is_sunlit, sun_on, exact_total_sun }

// `tally[cell][clearance]` is how many rays pass over that cell with just that clearance.
pub type Tally = List<List<Int>>

pub spec fn is_whole(tally: Tally) -> Bool {
  tally.size == cell_count and every counts in tally { counts.size == max_stories + 1 }
}

// Whether `stories` on the cell `over` would stop a ray that takes these steps from `cell`.
pub spec fn would_stop(over: Cell, stories: Stories, cell: Cell, steps: [Step]) -> Bool {
  any step in steps {
    moved(cell, step.east, step.south) == over and step.clearance < stories
  }
}

pub spec fn rays_lost(
  heights: Heights,
  over: Cell,
  stories: Stories,
  cell: Cell,
  rays: [Ray],
) -> Int {
  rays.count(ray => is_sunlit(heights, cell, ray) and would_stop(over, stories, cell, ray.steps))
}

fn mark_ray(edit tally: Tally, cell: Cell, ray: Ray) {
  proved require is_whole(tally)
  claim is_whole(tally)
  claim every over: Cell {
    every stories: Stories {
      tally[over][..stories].sum()
        == (old tally)[over][..stories].sum() + Int(would_stop(over, stories, cell, ray.steps))
    }
  }

  for index, step in ray.steps {
    // The prover can find this by itself, but only by a long search.
    invariant is_whole(tally) and every over: Cell {
      every stories: Stories {
        tally[over][..stories].sum()
          == (old tally)[over][..stories].sum()
            + Int(would_stop(over, stories, cell, ray.steps[..index]))
      }
    }

    below = moved(cell, step.east, step.south) else continue

    // A ray passes over no cell twice, so this is its first time over this one.
    prove every earlier in ray.steps[..index] { moved(cell, earlier.east, earlier.south) != below }
    tally[below][step.clearance] += 1
  }
}

fn mark_cell(edit tally: Tally, heights: Heights, cell: Cell, rays: [Ray]) {
  proved require is_whole(tally)
  claim is_whole(tally)
  claim every over: Cell {
    every stories: Stories {
      tally[over][..stories].sum()
        == (old tally)[over][..stories].sum() + rays_lost(heights, over, stories, cell, rays)
    }
  }

  for ray in rays {
    if is_sunlit(heights, cell, ray) { mark_ray(edit tally, cell, ray) }
  }
}

pub fn tally_of(heights: Heights, cells: [Cell], rays: [Ray]) -> Tally {
  claim is_whole(result)
  claim every over: Cell {
    every stories: Stories {
      result[over][..stories].sum()
        == cells.sum(cell => rays_lost(heights, over, stories, cell, rays))
    }
  }

  var tally = List.filled(cell_count, List.filled(max_stories + 1, 0))
  for cell in cells { mark_cell(edit tally, heights, cell, rays) }
  tally
}

// What the tally counts is just what the cells would lose if the stories were built.
pub proof fn loss_is_exact(
  heights: Heights,
  over: Cell,
  stories: Stories,
  after: Heights,
  cells: [Cell],
  rays: [Ray],
) {
  require stories >= heights[over] and after == heights.with_item_at(over, stories)
  claim exact_total_sun(after, cells, rays)
    == exact_total_sun(heights, cells, rays)
      - cells.sum(cell => rays_lost(heights, over, stories, cell, rays))

  prove every cell in cells {
    sun_on(after, cell, rays)
      == sun_on(heights, cell, rays) - rays_lost(heights, over, stories, cell, rays)
  }
}
