import ./grid { all_cells }
import ./model
import ./towns { picked_cell, town }

test "in a town, a fill adds what's shown to each of the building's cells, and harms no place" (
  seed: u32,
  pick: u8,
  use: Use,
) {
  set_time_limit(120s)
  before = town(seed)
  cell = picked_cell(before, pick)
  shown = building_headroom_at(before, cell) else return
  var after = copy before
  fill_building(edit after, cell, shown, use)

  cells = model.my_building(before, cell)
  for other in all_cells {
    var expected = model.plot(before, other)
    if cells.has(other) { expected.mine[Int(use)] += shown.stories }
    expect model.plot(after, other) == expected
  }

  expect 36 * (model.heights(after).sum() - model.heights(before).sum()) == shown.area()
  expect model.harmed_by_all(before, cells, shown.stories).is_empty()
  expect building_headroom_at(after, cell) == BuildingHeadroom { ..shown, stories: 0 }
}
