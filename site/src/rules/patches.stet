// Joins cells into the places and buildings that people see.
import ./grid { Cell, cell_count, cells_beside, share_a_side }

// Each cell after the first shares a side with an earlier one.
pub spec fn grows_from_first(cells: [Cell]) -> Bool {
  every later in 1..cells.size {
    any earlier in 0..later { share_a_side(cells[earlier], cells[later]) }
  }
}

// The cells could be laid one at a time, each beside one that's already down.
pub spec fn is_one_piece(cells: [Cell]) -> Bool {
  opaque
  any order: List<Cell> { is_permutation(cells, order) and grows_from_first(order) }
}

// The cells are one piece of one kind, and no cell beside them is of that kind.
pub spec fn is_patch<Kind: Equal + Copy>(cells: [Cell], kind_of: fn(Cell) -> Kind?) -> Bool {
  cells.size > 0 and is_one_piece(cells) and every a in cells {
    kind_of(a) is not none
      and (every b in cells { kind_of(a) == kind_of(b) })
      and every b: Cell { cells.has(b) or not are_joined(a, b, kind_of) }
  }
}

spec fn are_joined<Kind: Equal + Copy>(a: Cell, b: Cell, kind_of: fn(Cell) -> Kind?) -> Bool {
  share_a_side(a, b) and kind_of(a) == kind_of(b)
}

// Groups the cells that share a side and are of the same kind, and leaves out those of no kind.
// Each patch's cells are in reading order, and so are the patches.
pub fn patches<Kind: Equal + Copy>(kind_of: fn(Cell) -> Kind?) -> List<List<Cell>> {
  claim every patch in result { is_patch(patch, kind_of) }

  // Each cell that has a kind is in some patch, and is listed just once.
  claim every cell: Cell {
    kind_of(cell) is none or any patch in result { patch.has(cell) }
  }

  claim every cell: Cell {
    result.sum(patch => patch.count_of(cell)) == Int(kind_of(cell) is not none)
  }

  var found = List<List<Cell>>(), is_taken = List.filled(cell_count, false)
  for first in 0..cell_count {
    invariant is_taken.size == cell_count and every patch in found { is_patch(patch, kind_of) }
    invariant every cell: Cell {
      found.sum(patch => patch.count_of(cell)) == Int(is_taken[cell])
        and (any patch in found { patch.has(cell) }) == is_taken[cell]
        and if kind_of(cell) is none { not is_taken[cell] } else { cell >= first or is_taken[cell] }
    }

    invariant every a: Cell {
      every b: Cell { is_taken[a] == is_taken[b] or not are_joined(a, b, kind_of) }
    }

    if kind_of(first) is none or is_taken[first] { continue }
    found.push(take_patch(first, edit is_taken, kind_of))
  }

  found
}

// Takes every cell that can be reached from the first, over free cells of its kind.
fn take_patch<Kind: Equal + Copy>(
  first: Cell,
  edit is_taken: List<Bool>,
  kind_of: fn(Cell) -> Kind?,
) -> List<Cell> {
  proved require is_taken.size == cell_count and not is_taken[first]
  claim result.has(first) and is_one_piece(result)
  claim are_newly_taken(result, old is_taken, is_taken)
  claim every cell in result { kind_of(cell) == kind_of(first) }
  claim are_searched(result, is_taken, kind_of)

  kind = kind_of(first)
  var patch: List<Cell> = [first], searched = 0
  is_taken[first] = true
  while searched < patch.size {
    invariant 0 <= searched <= patch.size and patch.has(first) and grows_from_first(patch)
    invariant are_newly_taken(patch, old is_taken, is_taken)
    invariant every cell in patch { kind_of(cell) == kind }
    invariant are_searched(patch[..searched], is_taken, kind_of)

    from = patch[searched]
    around = cells_beside(from)
    for index, beside in around {
      invariant patch.get(searched) == from and patch.has(first) and grows_from_first(patch)
      invariant are_newly_taken(patch, old is_taken, is_taken)
      invariant every cell in patch { kind_of(cell) == kind }
      invariant are_searched(patch[..searched], is_taken, kind_of)
      invariant every cell in around[..index] { is_taken[cell] or kind_of(cell) != kind }

      if is_taken[beside] or kind_of(beside) != kind { continue }
      is_taken[beside] = true
      patch.push(beside)
    }

    searched += 1
  }

  patch.sorted()
}

// The cells are those that have been taken since, with each listed once.
spec fn are_newly_taken(cells: [Cell], before: [Bool], now: [Bool]) -> Bool {
  before.size == cell_count
    and now.size == cell_count
    and every cell: Cell { Int(now[cell]) == Int(before[cell]) + cells.count_of(cell) }
}

// Whatever is joined to one of the cells has been taken.
spec fn are_searched<Kind: Equal + Copy>(
  cells: [Cell],
  is_taken: [Bool],
  kind_of: fn(Cell) -> Kind?,
) -> Bool {
  is_taken.size == cell_count and every a in cells {
    every b: Cell { is_taken[b] or not are_joined(a, b, kind_of) }
  }
}

test "each cell of a kind is in one patch, along with its like on every side" (
  marks: List<(u8, Bool)>,
) {
  kinds = Map.of(marks, ((cell, kind)) => (Int(cell), kind))
  found = patches<Bool>(cell => kinds.get(cell))
  expect found.flat_map(patch => patch.map(cell => Int(cell))).sorted() == kinds.keys().sorted()
  for patch in found {
    for cell in patch {
      for (east, south) in [(1, 0), (-1, 0), (0, 1), (0, -1)] {
        beside = grid.moved(cell, east, south) else continue
        expect patch.has(beside) == (kinds.get(beside) == kinds.get(cell))
      }
    }
  }
}
