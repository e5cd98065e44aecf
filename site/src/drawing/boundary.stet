// The site's line, as the strokes that draw it over everything else.
import ../rules/grid { moved }
import ../rules/plan { Plan }
import ./shadows { Shadow }
import ./space { Point, block_on, blocks_of }
import ./walls { Side, Wall, wall_of }

// The sides of cells that the line runs along. Those that a building hides are cut to a dash.
pub data Boundary { in_sight: List<Wall> = [], hidden: List<Wall> = [] }

// The line keeps to the lower of the two cells that it parts, so it's at the foot of any wall.
pub fn boundary_of(plan: Plan, eye: Point) -> Boundary {
  blind_spots = blocks_of(plan.heights()).map(block => Shadow(block, eye))
  var boundary = Boundary {}
  for cell in plan.site.cells() {
    for side in Side.all {
      beside = moved(cell, side.eastward, side.southward)
      if beside is some(other) and plan.site.has(other) { continue }
      (inside, outside) = (plan.height(cell), beside.map(other => plan.height(other)) else 0)
      edge = wall_of(block_on(cell, min(inside, outside)), side)

      // It's looked for just clear of the wall that stands on it.
      middle = edge.from.toward(edge.to, 0.5)
      outward = if inside > outside { 0.01 } else { -0.01 }
      spot = Point {
        x: middle.x + outward * F64(side.eastward),
        y: middle.y + outward * F64(side.southward),
        z: middle.z + 0.001,
      }

      if blind_spots.any(it => it.has(spot)) {
        boundary.hidden.push(edge.part(0.25, 0.75))
      } else {
        boundary.in_sight.push(edge)
      }
    }
  }

  boundary
}
