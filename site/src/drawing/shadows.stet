// The exact shapes of shadows, for drawing. A block's shadow is a convex volume, so the part of a
// wall, a roof or the ground that's in it is found by cutting with each of its planes in turn.
import ./space { Block, Point }

// This keeps a block's sunny faces out of its own shadow.
const hair = 0.000001

// A linear function of a point. As the side of a volume, it's positive inside.
data Plane { slope: Point, base: F64 }

fn Plane.at(self, point: Point) -> F64 { @slope.dot(point) + @base }

fn Plane.minus(self, other: Plane) -> Plane {
  slope = Point {
    x: @slope.x - other.slope.x,
    y: @slope.y - other.slope.y,
    z: @slope.z - other.slope.z,
  }

  Plane { slope, base: @base - other.base }
}

pub type Shadow { planes: List<Plane> }

// A line toward the light meets the block if it has entered the block's span on every axis before
// it leaves it on any.
pub fn Shadow.new(block: Block, light: Point) -> Shadow {
  (enters_x, leaves_x) = span(Point { x: 1.0, y: 0.0, z: 0.0 }, block.west, block.east, light)
  (enters_y, leaves_y) = span(Point { x: 0.0, y: 1.0, z: 0.0 }, block.north, block.south, light)
  (_, leaves_z) = span(Point { x: 0.0, y: 0.0, z: 1.0 }, 0.0, block.top, light)
  starts = Plane { slope: Point { x: 0.0, y: 0.0, z: 0.0 }, base: hair }
  Shadow {
    planes: [
      leaves_z.minus(starts),
      leaves_x.minus(enters_y),
      leaves_y.minus(enters_x),
      leaves_x.minus(starts),
      leaves_y.minus(starts),
      leaves_z.minus(enters_x),
      leaves_z.minus(enters_y),
    ],
  }
}

// How far a point has to go toward the light to enter a span of an axis, and to leave it.
fn span(axis: Point, low: F64, high: F64, light: Point) -> (Plane, Plane) {
  speed = if axis.dot(light).abs() < hair { hair } else { axis.dot(light) }
  slope = Point { x: -axis.x / speed, y: -axis.y / speed, z: -axis.z / speed }
  (near, far) = if speed > 0.0 { (low, high) } else { (high, low) }
  (Plane { slope, base: near / speed }, Plane { slope, base: far / speed })
}

pub fn Shadow.has(self, point: Point) -> Bool { @planes.all(plane => plane.at(point) > 0.0) }

// The parts of a convex face that are in shadow. They may overlap.
pub fn shaded_parts(face: [Point], shadows: [Shadow]) -> List<List<Point>> {
  var parts = List<List<Point>>()
  for shadow in shadows {
    if shadow.planes.any(plane => face.all(corner => plane.at(corner) <= 0.0)) { continue }
    var part: List<Point> = face
    for plane in shadow.planes { part = inside(part, plane) }
    if part.size >= 3 { parts.push(part) }
  }

  parts
}

fn inside(face: [Point], plane: Plane) -> List<Point> {
  var kept = List<Point>()
  for index, corner in face {
    next = face[(index + 1) % face.size]
    (here, there) = (plane.at(corner), plane.at(next))
    if here > 0.0 { kept.push(corner) }
    if (here > 0.0) != (there > 0.0) { kept.push(corner.toward(next, here / (here - there))) }
  }

  kept
}
