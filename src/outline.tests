import ./item { Item }
import ./model
import ./sketch { Plans, add_hazard, add_requirement, add_test, current, dossier_of }

fn drawn(dossier: Dossier, top: Size, folded: [Size]) -> List<Text> {
  all = rows(dossier, top, Set.of(folded))
  List.filled_by(all.size, row => "{guide(all, row)}{all[row].at} {all[row].shape.name}")
}

// Hazard 4 has requirements 2 and 3, which share requirement 1 and its test.
fn diamond() -> Dossier {
  var items = List<Item>()
  passed = add_test(edit items, :passing)
  shared = add_requirement(edit items, [current(passed)])
  left = add_requirement(edit items, [current(shared)])
  right = add_requirement(edit items, [current(shared)])
  _ = add_hazard(edit items, [current(left), current(right)])
  Dossier { items }
}

test "a shared requirement is opened only where it first appears" {
  expect drawn(diamond(), 4, [])
    == ["4 open", "├ 2 open", "│ └ 1 open", "│   └ 0 leaf", "└ 3 open", "  └ 1 repeat"]
}

test "a shared requirement whose first place is folded away is opened at the next" {
  expect drawn(diamond(), 4, [2])
    == ["4 open", "├ 2 folded", "└ 3 open", "  └ 1 open", "    └ 0 leaf"]
}

test "a very deep branch stops being indented" {
  var items = List<Item>()
  var top = add_test(edit items, :passing)
  for _ in 0..30 { top = add_requirement(edit items, [current(top)]) }
  expect drawn(Dossier { items }, top, [])[30] == "… {"  ".repeat(7)}└ 0 leaf"
}

test "every link on every branch has exactly one row, below its source" (plans: Plans) {
  dossier = dossier_of(plans)
  for top in 0..dossier.items.size {
    all = rows(dossier, top, Set())
    joints = all.filter_map(row => row.joint)
    steps = Set.of(model.branches(dossier, top).flat_map(branch => branch.steps))
    expect Set.of(joints.map(joint => (joint.link.source, dossier.link(joint.link)))) == steps
    expect all.size == steps.size + 1
    for row in all[1..] {
      expect row.joint is some(joint)
        and all[joint.parent_row].at == joint.link.source
        and row.at == dossier.link(joint.link).target
    }
  }
}
