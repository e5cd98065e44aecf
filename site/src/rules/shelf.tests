import ./grid { whole_grid }
import ./plan { Plan }

test "a shelf has each of the last ten different studies that were put on it" (picks: List<u8>) {
  blank = Study { title: "", plan: Plan(whole_grid), latitude: 0.0 }
  targets = picks.map(pick => Int(pick) % 14)
  var shelf = Shelf()
  for target in targets {
    _ = shelf.swap(none, Study { ..blank, target })
    shelf.keep_latest_ten()
  }

  var expected = List<Int>()
  for target in reverse targets {
    if expected.size < 10 and not expected.has(target) { expected.push(target) }
  }

  expect shelf.studies.map(it => Int(it.target)) == expected
}
