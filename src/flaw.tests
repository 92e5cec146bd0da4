import ./model
import ./sketch { Plans, add_hazard, add_requirement, add_test, current, dossier_of, stale }

test "two paths to a flaw don't make it two, but a stale link to it does" {
  var items = List<Item>()
  failed = add_test(edit items, :failing)
  left = add_requirement(edit items, [current(failed)])
  right = add_requirement(edit items, [current(failed)])
  twice = add_hazard(edit items, [current(left), current(right)])
  also_stale = add_hazard(edit items, [stale(left)])

  is_short = one_flaw_short(Dossier { items })
  expect is_short[twice] and not is_short[also_stale]
}

test "an item is one flaw short when a walk along every branch counts one" (plans: Plans) {
  dossier = dossier_of(plans)
  for top, is_short in one_flaw_short(dossier) {
    counts = model.counts(dossier, [top])
    expect is_short == (counts.stale_links + counts.dead_ends + counts.tests - counts.passing == 1)
  }
}
