import ./item { Item }
import ./model
import ./sketch { Plans, add_hazard, add_requirement, add_test, current, dossier_of, stale }

test "a stale link traces an item, and a link from an untraced requirement doesn't" {
  var items = List<Item>()
  shared_test = add_test(edit items, :failing)
  lost_test = add_test(edit items, :passing)
  traced = add_requirement(edit items, [stale(shared_test)])
  lost = add_requirement(edit items, [current(shared_test), current(lost_test)])
  _ = add_hazard(edit items, [stale(traced)])
  expect Untraced(Dossier { items }) == Untraced { items: [lost_test, lost], failing_tests: 0 }
}

test "failing tests come first, even if there are no hazards at all" {
  var items = List<Item>()
  passing = add_test(edit items, :passing)
  failing = add_test(edit items, :failing)
  above = add_requirement(edit items, [current(failing)])
  expect Untraced(Dossier { items })
    == Untraced { items: [failing, passing, above], failing_tests: 1 }
}

test "the untraced items are those on no branch of the model" (plans: Plans) {
  dossier = dossier_of(plans)
  expect Untraced(dossier).items.sorted()
    == List.filled_by(plans.size, at => Size(at)).filter(at => model.is_untraced(dossier, at))
}
