// Which ground the sun reaches. It's all whole numbers, so rounding can't break a rule. The
// trigonometry is done beforehand in sun.stet, which never sees the buildings.
import ./grid { Cell, Heights, Stories, cell_count, moved }

pub type Offset = Int where -grid.columns < it < grid.columns

// A cell that a ray passes over, counted from where the ray lands. `clearance` is the most stories
// that can stand there without stopping the ray.
pub data Step { east: Offset, south: Offset, clearance: Stories }

// The path from the middle of any cell toward the sun, at one minute of the day.
pub type Ray { pub readonly minute: Int, pub readonly steps: List<Step> }
  // A ray passes over no cell twice.
  claim every later in 0..@steps.size {
    every earlier in 0..later { distance(@steps[earlier]) < distance(@steps[later]) }
  }

fn distance(step: Step) -> Int { step.east.abs() + step.south.abs() }

pub fn Ray.new(minute: Int) -> Ray { Ray { minute, steps: [] } }

pub fn Ray.extend(edit self, step: Step) {
  require @steps.is_empty() or distance(@steps[@steps.size - 1]) < distance(step)

  @steps.push(step)
}

pub fn is_stopped(heights: Heights, cell: Cell, step: Step) -> Bool {
  over = moved(cell, step.east, step.south) else return false
  heights[over] > step.clearance
}

pub fn is_sunlit(heights: Heights, cell: Cell, ray: Ray) -> Bool {
  not ray.steps.any(step => is_stopped(heights, cell, step))
}

// Sun is counted in rays, each of which stands for the same few minutes.
pub fn sun_on(heights: Heights, cell: Cell, rays: [Ray]) -> Int {
  rays.count(ray => is_sunlit(heights, cell, ray))
}

// The total as a claim sees it, where a sum can't overflow.
pub spec fn exact_total_sun(heights: Heights, cells: [Cell], rays: [Ray]) -> Int {
  cells.sum(cell => sun_on(heights, cell, rays))
}

pub fn total_sun(heights: Heights, cells: [Cell], rays: [Ray]) -> Int {
  claim result == exact_total_sun(heights, cells, rays)

  cells.sum(cell => sun_on(heights, cell, rays))
}

pub fn sun_map(heights: Heights, rays: [Ray]) -> List<Int> {
  claim result.size == cell_count
  claim every cell in 0..cell_count { result[cell] == sun_on(heights, cell, rays) }

  List.filled_by(cell_count, cell => sun_on(heights, cell, rays))
}

// Adding height, to any number of cells at once, never increases the sun on any ground cell.
pub proof fn height_never_adds_sun(lower: Heights, higher: Heights, cell: Cell, rays: [Ray]) {
  require every other in 0..cell_count { lower[other] <= higher[other] }
  claim every ray in rays {
    is_sunlit(lower, cell, ray) or not is_sunlit(higher, cell, ray)
  }

  claim sun_on(higher, cell, rays) <= sun_on(lower, cell, rays)
}
