// The sides of a block.
import ./space { Block, Point }

// They're in the order of a roof's corners.
pub table Side | eastward: Int | southward: Int {
  north        | 0             | -1
  east         | 1             | 0
  south        | 0             | 1
  west         | -1            | 0
}

pub fn Side.faces(self, direction: Point) -> Bool {
  F64(@eastward) * direction.x + F64(@southward) * direction.y > 0.0001
}

// The line that a wall follows.
pub data Wall { from: Point, to: Point }

pub fn wall_of(block: Block, side: Side) -> Wall {
  corners = block.roof()
  Wall { from: corners[Int(side)], to: corners[(Int(side) + 1) % 4] }
}

// A stretch of the wall, where 0 is one end and 1 is the other.
pub fn Wall.part(self, start: F64, end: F64) -> Wall {
  Wall { from: @from.toward(@to, start), to: @from.toward(@to, end) }
}

pub fn Wall.face(self, bottom: F64, top: F64) -> List<Point> {
  [
    Point { ..@from, z: bottom },
    Point { ..@to, z: bottom },
    Point { ..@to, z: top },
    Point { ..@from, z: top },
  ]
}
