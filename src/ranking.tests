import ./item { Item }
import ./model
import ./name { Name }
import ./sketch { Plans, add_hazard, add_requirement, add_test, current, dossier_of, stale }

fn ranked(dossier: Dossier) -> List<Job> { rank(dossier, work.jobs(dossier)) }

test "a hazard counts once for a link, however many of its branches cross it" {
  var items = List<Item>()
  passed = add_test(edit items, :passing)
  narrow = add_requirement(edit items, [stale(passed)])
  left = add_requirement(edit items, [current(narrow)])
  right = add_requirement(edit items, [current(narrow)])
  wide = add_requirement(edit items, [stale(passed)])
  unused = add_requirement(edit items, [stale(passed)])
  first = add_hazard(edit items, [current(left), current(right), current(narrow), current(wide)])
  second = add_hazard(edit items, [current(wide)])

  expect ranked(Dossier { items }).map(link => (link_of(link), link.hazards, link.alone)) == [
    (LinkId { source: wide, index: 0 }, [first, second], 1),
    (LinkId { source: narrow, index: 0 }, [first], 0),
    (LinkId { source: unused, index: 0 }, [], 0),
  ]
}

test "of two links with as many hazards, the one that's all they lack comes first" {
  var items = List<Item>()
  for standing in [item.Standing.failing, :passing] {
    target = add_test(edit items, standing)
    requirement = add_requirement(edit items, [current(target)])
    _ = add_hazard(edit items, [stale(requirement)])
  }

  expect ranked(Dossier { items }).map(link => (link.flaw.at(), link.alone)) == [(5, 1), (2, 0)]
}

test "links that tie on both counts go by the id that they start from, and not by position" {
  var items = List<Item>()
  passed = add_test(edit items, :passing)
  for id in ["B", "C", "A"] {
    at = add_requirement(edit items, [stale(passed)])
    items[at].id = Name(id)
  }

  expect ranked(Dossier { items }).map(link => items[link.flaw.at()].id) == ["A", "B", "C"]
}

test "the ranking agrees with a walk along every branch, and with approving each link" (
  plans: Plans,
) {
  dossier = dossier_of(plans)
  links = ranked(dossier)
  old_links = List.filled_by(dossier.items.size, source => {
    dossier.items[source].links.count(link => model.is_old(dossier, source, link))
  })

  expect links.size == old_links.sum()
  expect links.map(link => -link.hazards.size).is_sorted()

  for link in links {
    (id, hazards, alone) = (link_of(link), link.hazards, link.alone)
    expect hazards == model.hazards_over(dossier, id.source, dossier.link(id))
    expect not hazards.any(top => model.status(dossier, top) is :supported)
    expect alone == model.mended_by(dossier, id.source, dossier.link(id))
  }
}
