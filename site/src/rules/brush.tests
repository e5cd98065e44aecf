import ./areas { floor_area }
import ./grid { address_of, whole_grid }
import ./samples { at }

fn stroke_through(tip: Tip, addresses: [Str]) -> Stroke {
  var stroke = Stroke(Brush { paint: :raise(:homes), tip, stories: 2 }, at(addresses[0]))
  for address in addresses { stroke.move_to(position_of(at(address))) }
  stroke
}

test "a fast stroke leaves no gaps, and going back over it adds nothing" {
  stroke = stroke_through(:cell, ["B2", "B5", "B2"])
  expect stroke.cells().map(address_of) == ["B2", "B3", "B4", "B5"]
  expect floor_area(stroke.painted_on(Plan(whole_grid))) == 4 * 2 * 36
}

test "a wide brush doesn't wrap around the grid's edge" {
  expect stroke_through(:wide, ["A32"]).cells().map(address_of) == ["A31", "A32", "B31", "B32"]
}

test "a box shrinks when it's dragged back, and stops at the grid's edge" {
  var stroke = stroke_through(:box, ["B2", "M20", "C3"])
  expect stroke.cells().map(address_of) == ["B2", "B3", "C2", "C3"]
  stroke.move_to(Position { column: -9, row: 1 })
  expect stroke.cells().map(address_of) == ["B1", "B2"]
}
