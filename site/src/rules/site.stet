// The cells inside the site's line. They may be any shape, with holes, in pieces or none at all.
import json { Json }
import ./grid { Cell, Rectangle, cell_count, cells_where }

pub data Site is Json { is_inside: List<Bool> } where is_inside.size == cell_count

pub fn Site.new(rectangle: Rectangle) -> Site {
  claim every cell: Cell { result.has(cell) == rectangle.has(cell) }

  Site { is_inside: List.filled_by(cell_count, cell => rectangle.has(cell)) }
}

pub fn Site.has(self, cell: Cell) -> Bool { @is_inside[cell] }

pub fn Site.cells(self) -> List<Cell> {
  claim every cell: Cell { result.count_of(cell) == Int(@has(cell)) }

  cells_where(cell => @has(cell))
}
