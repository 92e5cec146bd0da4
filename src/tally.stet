// Counts the evidence beneath some hazards, and what's wrong with it.
import ./dossier { Dossier }
import ./item { Item, Standing, has_current_pass }
import ./reach { beneath, is_beneath }

pub data Tally {
  tests: Int = 0,
  // Each of the tests is in one of these four.
  passing: Int = 0,
  failing: Int = 0,
  outdated: Int = 0,
  never_run: Int = 0,
  stale_links: Int = 0,
  // Hazards and requirements that link to nothing.
  dead_ends: Int = 0,
}

fn Tally.add_test(edit self, standing: Standing) {
  @tests += 1
  match standing {
    :passing => @passing += 1
    :failing => @failing += 1
    :outdated => @outdated += 1
    :never_run => @never_run += 1
  }
}

// Whether one stale link is all that's wrong.
pub fn Tally.is_one_link_short(self) -> Bool {
  @stale_links == 1 and @dead_ends == 0 and @passing == @tests
}

pub fn tally(dossier: Dossier, tops: [Size]) -> Tally {
  require every top in tops { top < dossier.items.size }

  // These count positions in the dossier, so the number of paths to a test can't matter.
  claim result.tests == range_list(0, dossier.items.size)
    .count(at => is_beneath(dossier, tops, at) and is_test(dossier, at))
  claim result.passing == range_list(0, dossier.items.size)
    .count(at => is_beneath(dossier, tops, at) and is_passing_test(dossier, at))
  claim result.tests == result.passing + result.failing + result.outdated + result.never_run

  found = beneath(dossier, tops)
  var total = Tally {}
  for index, at in found {
    invariant total.tests == found[..index].count(done => is_test(dossier, done))
    invariant total.passing == found[..index].count(done => is_passing_test(dossier, done))
    invariant total.tests == total.passing + total.failing + total.outdated + total.never_run

    item = dossier.items[at]
    if item.kind is :test {
      total.add_test(item.standing())
    } else if item.links.is_empty() {
      total.dead_ends += 1
    } else {
      total.stale_links += item.links.count(link => dossier.is_stale(item, link))
    }
  }

  proof count_by_position(found, dossier.items.size, at => is_test(dossier, at))
  proof count_by_position(found, dossier.items.size, at => is_passing_test(dossier, at))
  total
}

pub spec fn is_test(dossier: Dossier, at: Int) -> Bool {
  0 <= at < dossier.items.size and dossier.items[at].kind is :test
}

pub spec fn is_passing_test(dossier: Dossier, at: Int) -> Bool {
  is_test(dossier, at) and has_current_pass(dossier.items[at])
}

// Counting in a list that has no repeats is the same as counting the positions that it includes.
proof fn count_by_position(found: [Size], size: Size, counts: fn(Int) -> Bool) {
  require found.all_distinct(at => at), every at in found { at < size }
  claim found.count(at => counts(at))
    == range_list(0, size).count(at => found.has(at) and counts(at))
  decreases found.size

  last = found.last() else return
  rest = found[..found.size - 1]
  count_by_position(rest, size, counts)
  count_differs_at(
    range_list(0, size),
    last,
    at => found.has(at) and counts(at),
    at => rest.has(at) and counts(at),
  )
}
