import ./grid { whole_grid }
import ./plan { Plan }

test "the site menu has each of the last ten different studies that were put in it" (
  picks: List<u8>,
) {
  blank = Study { title: "", plan: Plan(whole_grid), latitude: 0.0 }
  targets = picks.map(pick => Int(pick) % 14)
  var menu = Menu()
  for target in targets {
    _ = menu.swap(none, Study { ..blank, target })
    menu.keep_latest_ten()
  }

  var expected = List<Int>()
  for target in reverse targets {
    if expected.size < 10 and not expected.has(target) { expected.push(target) }
  }

  expect menu.studies.map(it => Int(it.target)) == expected
}
