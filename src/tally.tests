import ./model
import ./sketch { Plans, add_hazard, add_requirement, add_test, current, dossier_of, stale }

test "a test that's shared by two requirements and two hazards is counted once" {
  var items = List<Item>()
  shared = add_test(edit items, :passing)
  failed = add_test(edit items, :failing)
  left = add_requirement(edit items, [current(shared)])
  right = add_requirement(edit items, [stale(shared), current(failed)])
  first = add_hazard(edit items, [current(left), current(right)])
  second = add_hazard(edit items, [current(right)])
  dossier = Dossier { items }

  expected = Tally { tests: 2, passing: 1, failing: 1, stale_links: 1 }
  expect tally(dossier, [first]) == expected
  expect tally(dossier, [first, second]) == expected
}

test "the counts agree with a walk along every branch" (plans: Plans) {
  dossier = dossier_of(plans)
  for top in 0..dossier.items.size { expect tally(dossier, [top]) == model.counts(dossier, [top]) }
}
