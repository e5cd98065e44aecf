// The grid that everything stands on. Cells are numbered row by row from the northwest corner, so
// columns run east and rows run south. Those are the grid's own directions, with row A to the
// north, and are only the true ones at a bearing of 0.
import json { Json }

pub const columns = 32
pub const rows = 24
pub const cell_count = columns * rows
pub const cell_meters = 6
pub const cell_area = cell_meters * cell_meters
pub const story_meters = 3.3
pub const max_stories = 30

pub type Cell = Int where 0 <= it < cell_count
pub type Stories = Int where 0 <= it <= max_stories

// How many stories stand on each cell.
pub type Heights = List<Stories> where it.size == cell_count

pub const all_cells: List<Cell> = List.filled_by(cell_count, cell => Cell(cell))

// The cells that pass the test, in reading order.
pub fn cells_where(is_wanted: fn(Cell) -> Bool) -> List<Cell> {
  claim every cell: Cell { result.count_of(cell) == Int(is_wanted(cell)) }

  var found = List<Cell>()
  for next in 0..cell_count {
    invariant every cell: Cell { found.count_of(cell) == Int(cell < next and is_wanted(cell)) }

    if is_wanted(next) { found.push(next) }
  }

  found
}

pub fn column_of(cell: Cell) -> Int { cell % columns }
pub fn row_of(cell: Cell) -> Int { cell / columns }

pub fn cell_at(column: Int, row: Int) -> Cell? {
  if 0 <= column < columns and 0 <= row < rows { row * columns + column } else { none }
}

// The cell that's so many cells east and south of this one, if the grid reaches that far.
pub fn moved(cell: Cell, east: Int, south: Int) -> Cell? {
  // It never wraps around an edge, and never misses a cell that's there.
  claim every other: Cell {
    (result == other) == (other % 32 == cell % 32 + east and other / 32 == cell / 32 + south)
  }

  cell_at(column_of(cell) + east, row_of(cell) + south)
}

pub spec fn share_a_side(a: Cell, b: Cell) -> Bool {
  (column_of(a) - column_of(b)).abs() + (row_of(a) - row_of(b)).abs() == 1
}

pub fn cells_beside(cell: Cell) -> List<Cell> {
  claim every other: Cell { result.has(other) == share_a_side(cell, other) }

  [moved(cell, 1, 0), moved(cell, -1, 0), moved(cell, 0, 1), moved(cell, 0, -1)].filter_map(
    it => it
  )
}

// What people call a cell: its row's letter and its column's number, from A1 to X32.
pub fn address_of(cell: Cell) -> Text { "{Char(u8(Int('A') + row_of(cell)))}{column_of(cell) + 1}" }

pub fn cell_called(address: Str) -> Cell? {
  letter = try address.bytes.first()
  if letter is not 'A'..='Z' { return none }
  cell_at(try address[1..].parse_digits(10) - 1, Int(letter - 'A'))
}

// The cells between two opposite corners, including both.
pub data Rectangle is Json { from: Cell, to: Cell }

pub const whole_grid = Rectangle { from: 0, to: cell_count - 1 }

pub fn Rectangle.has(self, cell: Cell) -> Bool {
  is_between(column_of(cell), column_of(@from), column_of(@to))
    and is_between(row_of(cell), row_of(@from), row_of(@to))
}

pub fn Rectangle.cells(self) -> List<Cell> {
  claim every cell: Cell { result.count_of(cell) == Int(@has(cell)) }

  cells_where(cell => @has(cell))
}

fn is_between(n: Int, a: Int, b: Int) -> Bool { min(a, b) <= n <= max(a, b) }

expect address_of(0) == "A1" and address_of(33) == "B2" and address_of(767) == "X32"
expect cell_called(each("", "A", "A0", "A33", "Y1", "é1")) is none
expect moved(31, 1, 0) is none and moved(31, -1, 1) == 62
expect (Rectangle { from: 33, to: 2 }).cells() == [1, 2, 33, 34]

test "an address names its cell" (cell: Cell) { expect cell_called(address_of(cell)) == cell }
