// Joins cells into the places and buildings that people see.
import ./grid { Cell, all_cells, cell_count, moved }

const sides = [(1, 0), (-1, 0), (0, 1), (0, -1)]

// Groups the cells that share a side and are of the same kind, and leaves out those of no kind.
// Each patch's cells are in reading order, and so are the patches.
pub fn patches<Kind: Equal + Copy>(kind_of: fn(Cell) -> Kind?) -> List<List<Cell>> {
  claim every patch in result {
    every a in patch {
      kind_of(a) is not none and every b in patch { kind_of(a) == kind_of(b) }
    }
  }

  var found = List<List<Cell>>(), is_taken = List.filled(cell_count, false)
  for first in all_cells {
    invariant every patch in found {
      every a in patch {
        kind_of(a) is not none and every b in patch { kind_of(a) == kind_of(b) }
      }
    }

    kind = kind_of(first)
    if kind is none or is_taken[first] { continue }

    var patch = List<Cell>(), waiting: List<Cell> = [first]
    is_taken[first] = true
    while waiting.pop() is some(cell) {
      invariant every other in patch { kind_of(other) == kind }
      invariant every other in waiting { kind_of(other) == kind }

      patch.push(cell)
      for (east, south) in sides {
        invariant every other in waiting { kind_of(other) == kind }

        beside = moved(cell, east, south) else continue
        if is_taken[beside] or kind_of(beside) != kind { continue }
        is_taken[beside] = true
        waiting.push(beside)
      }
    }

    found.push(patch.sorted())
  }

  found
}

test "each cell of a kind is in one patch, along with its like on every side" (
  marks: List<(u8, Bool)>,
) {
  kinds = Map.of(marks, ((cell, kind)) => (Int(cell), kind))
  found = patches<Bool>(cell => kinds.get(cell))
  expect found.flat_map(patch => patch.map(cell => Int(cell))).sorted() == kinds.keys().sorted()
  for patch in found {
    for cell in patch {
      for (east, south) in sides {
        beside = moved(cell, east, south) else continue
        expect patch.has(beside) == (kinds.get(beside) == kinds.get(cell))
      }
    }
  }
}
