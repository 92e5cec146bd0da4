import ./item { Link }
import ./model
import ./sketch { Plans, add_hazard, add_requirement, add_test, current, dossier_of, stale }

// The status of a hazard that has one requirement, with a test for each standing.
fn status_over(standings: [Standing]) -> Status {
  var items = List<Item>()
  links = standings.map(standing => current(add_test(edit items, standing)))
  requirement = add_requirement(edit items, links)
  hazard = add_hazard(edit items, [current(requirement)])
  statuses(Dossier { items })[hazard]
}

test "one passing test doesn't make up for another, and the worst finding is the status" {
  expect status_over([:passing, :passing]) == :supported
  expect status_over([:passing, :outdated]) == :stale
  expect status_over([:never_run, :outdated, :passing]) == :untested
  expect status_over([:never_run, :failing, :outdated]) == :failing
}

test "a branch that ends before a test is no support" {
  expect status_over([]) == :untested

  var items = List<Item>()
  _ = add_hazard(edit items, [])
  expect statuses(Dossier { items }) == [:untested]
}

test "a link is stale if either end has been revised" {
  (source_revision, target_revision) = each((1, 2), (2, 1), (1, 1))
  var items = List<Item>()
  target = add_test(edit items, :passing)
  requirement = add_requirement(edit items, [Link { target, source_revision, target_revision }])
  _ = add_hazard(edit items, [current(requirement)])
  expect statuses(Dossier { items }) == [:supported, :stale, :stale]
}

test "a stale link counts even if a current path leads to the same test" {
  var items = List<Item>()
  shared = add_test(edit items, :passing)
  left = add_requirement(edit items, [current(shared)])
  right = add_requirement(edit items, [stale(shared)])
  hazard = add_hazard(edit items, [current(left), current(right)])
  expect statuses(Dossier { items })[hazard] == :stale
}

test "statuses agree with a walk along every branch" (plans: Plans) {
  dossier = dossier_of(plans)
  for at, status in statuses(dossier) { expect status == model.status(dossier, at) }
}
