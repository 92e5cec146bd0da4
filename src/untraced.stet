// Finds the requirements and tests that are beneath no hazard. No hazard's verdict speaks for them,
// so a missing link could otherwise make a failing test vanish.
import ./dossier { Dossier }
import ./reach { beneath, is_hazard_above }
import ./tally { is_failing_test }

// `items` has their positions in the dossier, in the order that they're listed.
pub data Untraced { items: List<Size>, failing_tests: Size }

// A requirement or a test that no hazard reaches by any links, stale or current.
pub spec fn is_untraced(dossier: Dossier, at: Int) -> Bool {
  0 <= at < dossier.items.size
    and dossier.items[at].kind is not :hazard
    and every top in 0..dossier.items.size { not is_hazard_above(dossier, top, at) }
}

// Failing tests come first, and each group is in the order of items.csv.
spec fn may_precede(dossier: Dossier, first: Size, next: Size) -> Bool {
  if first >= dossier.items.size or next >= dossier.items.size { return false }
  if is_failing_test(dossier, first) != is_failing_test(dossier, next) {
    return is_failing_test(dossier, first)
  }

  dossier.items[first].row <= dossier.items[next].row
}

pub spec fn lists_untraced(dossier: Dossier, untraced: Untraced) -> Bool {
  items = untraced.items
  items.all_distinct(at => at)
    and (every at in items { is_untraced(dossier, at) })
    and (every at in 0..dossier.items.size {
      if is_untraced(dossier, at) { items.has(at) }
    })
    and (every i in 1..items.size { may_precede(dossier, items[i - 1], items[i]) })
    and untraced.failing_tests == items.count(at => is_failing_test(dossier, at))
}

fn is_failing(dossier: Dossier, at: Size) -> Bool {
  claim result == is_failing_test(dossier, at)

  dossier.items[at].kind is :test and dossier.items[at].standing() is :failing
}

pub fn Untraced.new(dossier: Dossier) -> Untraced {
  claim lists_untraced(dossier, result)

  all = List.filled_by(dossier.items.size, at => Size(at))
  hazards = all.filter(at => dossier.items[at].kind is :hazard)
  traced = Set.of(beneath(dossier, hazards))
  var items = all.filter(at => not traced.has(at))
  prove every at in 0..all.size { all[at] == at and items.has(at) == is_untraced(dossier, at) }
  items.sort_by(at => (not is_failing(dossier, at), dossier.items[at].row))
  Untraced { failing_tests: items.count(at => is_failing(dossier, at)), items }
}
