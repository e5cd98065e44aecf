import ./areas { floor_area }
import ./grid { address_of, whole_grid }
import ./model
import ./samples { at }
import ./towns { town }

fn stroke_through(tip: Tip, addresses: [Str]) -> Stroke {
  var stroke = Stroke(Brush { paint: :raise(:homes), tip, stories: 2 }, at(addresses[0]))
  for address in addresses { stroke.move_to(position_of(at(address))) }
  stroke
}

test "a fast stroke leaves no gaps, and going back over it adds nothing" {
  stroke = stroke_through(:cell, ["B2", "B5", "B2"])
  expect stroke.cells().map(address_of) == ["B2", "B3", "B4", "B5"]
  expect floor_area(stroke.painted_on(Plan(whole_grid))) == 4 * 2 * 36
}

test "a wide brush doesn't wrap around the grid's edge" {
  expect stroke_through(:wide, ["A32"]).cells().map(address_of) == ["A31", "A32", "B31", "B32"]
}

test "a box shrinks when it's dragged back, and stops at the grid's edge" {
  var stroke = stroke_through(:box, ["B2", "M20", "C3"])
  expect stroke.cells().map(address_of) == ["B2", "B3", "C2", "C3"]
  stroke.move_to(Position { column: -9, row: 1 })
  expect stroke.cells().map(address_of) == ["B1", "B2"]
}

test "a move in any direction paints a line, with one cell for each step along it" (
  start: Cell,
  end: Cell,
) {
  var stroke = Stroke(Brush { paint: :raise(:homes) }, start)
  stroke.move_to(position_of(end))
  (east, south) = (end % 32 - start % 32, end / 32 - start / 32)
  steps = max(east.abs(), south.abs())
  cells = stroke.cells()
  expect cells.size == steps + 1 and cells.has(start) and cells.has(end)
  expect Set.of(cells.map(cell => if east.abs() == steps { cell % 32 } else { cell / 32 })).size
    == steps + 1

  // No cell is more than half a cell from the line.
  for cell in cells {
    expect 2 * ((cell % 32 - start % 32) * south - (cell / 32 - start / 32) * east).abs() <= steps
  }
}

test "a wide tip paints all around the path that a narrow one takes" (
  start: Cell,
  path: [Cell; 3],
) {
  var narrow = Stroke(Brush { paint: :lay(:park) }, start)
  var wide = Stroke(Brush { paint: :lay(:park), tip: :wide }, start)
  for cell in path {
    narrow.move_to(position_of(cell))
    wide.move_to(position_of(cell))
  }

  line = narrow.cells()
  expect wide.cells() == grid.all_cells.filter(cell => line.any(it => {
    (cell % 32 - it % 32).abs() <= 1 and (cell / 32 - it / 32).abs() <= 1
  }))
}

// The pointer may go a little way off the grid.
type Across = Int where -4 <= it < 36
type Down = Int where -4 <= it < 28

test "a box is what's on the grid between where it began and where it is" (
  start: Cell,
  path: [(Across, Down); 2],
) {
  var stroke = Stroke(Brush { paint: :lower(:shops), tip: :box }, start)
  for (column, row) in path {
    stroke.move_to(Position { column, row })
    expect stroke.cells() == grid.all_cells.filter(cell => {
      (cell % 32 - start % 32) * (cell % 32 - column) <= 0
        and (cell / 32 - start / 32) * (cell / 32 - row) <= 0
    })
  }
}

test "in a town, set-up's strokes do to each cell what a slow model does" (
  seed: u32,
  strokes: [(u8, Cell, Cell, Strength); 6],
) {
  set_time_limit(120s)
  paints = List<Paint>()
    + [Paint.add_to_site, :take_from_site, :raise_neighbors, :lower_neighbors]
    + Ground.all.map(ground => Paint.lay_outside(ground))
  var study = town(seed)
  for (pick, from, to, stories) in strokes {
    paint = paints[Int(pick) % paints.size]
    var stroke = Stroke(Brush { paint, tip: Tip.all[Int(pick) / 9 % 3], stories }, from)
    stroke.move_to(position_of(to))
    var expected = grid.all_cells.map(cell => model.plot(study, cell))
    for cell in stroke.cells() {
      expected[cell] = model.set_up(expected[cell], paint, stories)
    }

    study.paint(stroke)
    expect grid.all_cells.map(cell => model.plot(study, cell)) == expected
    expect floor_area(study.plan)
      == 36 * expected.filter(it => it.is_inside).sum(it => it.mine.sum())
  }
}
