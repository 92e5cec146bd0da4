import ./model
import ./sketch { Plans, add_hazard, add_requirement, add_test, current, dossier_of, stale }

test "a test that's shared by two requirements and two hazards is counted once" {
  var items = List<Item>()
  shared = add_test(edit items, :passing)
  failed = add_test(edit items, :failing)
  left = add_requirement(edit items, [current(shared)])
  right = add_requirement(edit items, [stale(shared), current(failed)])
  first = add_hazard(edit items, [current(left), current(right)])
  second = add_hazard(edit items, [current(right)])
  dossier = Dossier { items }

  expected = Tally { tests: 2, passing: 1, failing: 1, stale_links: 1 }
  expect tally(dossier, [first]) == expected
  expect tally(dossier, [first, second]) == expected
}

test "the counts agree with a walk along every branch" (plans: Plans) {
  dossier = dossier_of(plans)
  for top in 0..dossier.items.size {
    var ends = Set<Size>(), old_links = Set<(Size, Size)>()
    for branch in model.branches(dossier, top) {
      ends.add(branch.end)
      for (source, link) in branch.steps {
        if model.is_old(dossier, source, link) { old_links.add((source, link.target)) }
      }
    }

    tests = ends.map(end => dossier.items[end]).filter(end => end.kind is :test)
    expect tally(dossier, [top]) == Tally {
      tests: tests.size,
      passing: tests.count(each => model.passes(each)),
      failing: tests.count(each => model.has_failed(each)),
      outdated: tests.count(each => model.is_outdated(each)),
      never_run: tests.count(each => each.runs.is_empty()),
      stale_links: old_links.size,
      dead_ends: ends.size - tests.size,
    }
  }
}
