// Counts the evidence beneath some hazards, and what's wrong with it.
import ./dossier { Dossier, is_out_of_date, reaches }
import ./item { Item, Standing, has_current_failure, has_current_pass, is_superseded }
import ./reach { beneath, is_beneath }
import ./support { has_failing_branch, has_untested_branch, is_failing_end, is_untested_end }

part proofs/tally

pub data Tally {
  tests: Int = 0,
  // Each of the tests is in one of these four.
  passing: Int = 0,
  failing: Int = 0,
  outdated: Int = 0,
  never_run: Int = 0,
  stale_links: Int = 0,
  // Hazards and requirements that link to nothing.
  dead_ends: Int = 0,
}

fn Tally.add_test(edit self, standing: Standing) {
  @tests += 1
  match standing {
    :passing => @passing += 1
    :failing => @failing += 1
    :outdated => @outdated += 1
    :never_run => @never_run += 1
  }
}

pub fn tally(dossier: Dossier, tops: [Size]) -> Tally {
  require every top in tops { top < dossier.items.size }

  // These count positions in the dossier, so the number of paths to a test can't matter.
  claim result.tests == range_list(0, dossier.items.size)
    .count(at => is_beneath(dossier, tops, at) and is_test(dossier, at))
  claim result.passing == range_list(0, dossier.items.size)
    .count(at => is_beneath(dossier, tops, at) and is_passing_test(dossier, at))
  claim result.failing == range_list(0, dossier.items.size)
    .count(at => is_beneath(dossier, tops, at) and is_failing_test(dossier, at))
  claim result.outdated == range_list(0, dossier.items.size)
    .count(at => is_beneath(dossier, tops, at) and is_outdated_test(dossier, at))
  claim result.never_run == range_list(0, dossier.items.size)
    .count(at => is_beneath(dossier, tops, at) and is_unrun_test(dossier, at))
  claim result.dead_ends == range_list(0, dossier.items.size)
    .count(at => is_beneath(dossier, tops, at) and is_dead_end(dossier, at))
  claim result.stale_links
    == range_list(0, dossier.items.size)
      .sum(at => if is_beneath(dossier, tops, at) { stale_links_from(dossier, at) } else { 0 })
  claim result.tests == result.passing + result.failing + result.outdated + result.never_run
  claim if tops.size == 1 { shows_flaws(dossier, tops[0], result) }

  found = beneath(dossier, tops)
  var total = Tally {}
  for index, at in found {
    invariant total.tests == found[..index].count(done => is_test(dossier, done))
    invariant total.passing == found[..index].count(done => is_passing_test(dossier, done))
    invariant total.failing == found[..index].count(done => is_failing_test(dossier, done))
    invariant total.outdated == found[..index].count(done => is_outdated_test(dossier, done))
    invariant total.never_run == found[..index].count(done => is_unrun_test(dossier, done))
    invariant total.dead_ends == found[..index].count(done => is_dead_end(dossier, done))
    invariant total.stale_links == found[..index].sum(done => stale_links_from(dossier, done))
    invariant total.tests == total.passing + total.failing + total.outdated + total.never_run

    item = dossier.items[at]
    if item.kind is :test {
      total.add_test(item.standing())
    } else if item.links.is_empty() {
      total.dead_ends += 1
    } else {
      total.stale_links += item.links.count(link => dossier.is_stale(item, link))
    }
  }

  proof count_beneath(dossier, tops, found, at => is_test(dossier, at))
  proof count_beneath(dossier, tops, found, at => is_passing_test(dossier, at))
  proof count_beneath(dossier, tops, found, at => is_failing_test(dossier, at))
  proof count_beneath(dossier, tops, found, at => is_outdated_test(dossier, at))
  proof count_beneath(dossier, tops, found, at => is_unrun_test(dossier, at))
  proof count_beneath(dossier, tops, found, at => is_dead_end(dossier, at))
  proof sum_beneath(dossier, tops, found, at => stale_links_from(dossier, at))
  proof counts_show_flaws(dossier, tops)
  total
}

pub spec fn is_test(dossier: Dossier, at: Int) -> Bool {
  0 <= at < dossier.items.size and dossier.items[at].kind is :test
}

pub spec fn is_passing_test(dossier: Dossier, at: Int) -> Bool {
  is_test(dossier, at) and has_current_pass(dossier.items[at])
}

pub spec fn is_failing_test(dossier: Dossier, at: Int) -> Bool {
  is_test(dossier, at) and has_current_failure(dossier.items[at])
}

pub spec fn is_outdated_test(dossier: Dossier, at: Int) -> Bool {
  if not is_test(dossier, at) { return false }
  item = dossier.items[at]
  item.runs.size > 0 and every run in item.runs { is_superseded(item, run.revision) }
}

pub spec fn is_unrun_test(dossier: Dossier, at: Int) -> Bool {
  is_test(dossier, at) and dossier.items[at].runs.size == 0
}

pub spec fn is_dead_end(dossier: Dossier, at: Int) -> Bool {
  0 <= at < dossier.items.size and not is_test(dossier, at) and dossier.items[at].links.size == 0
}

pub spec fn stale_links_from(dossier: Dossier, at: Int) -> Int {
  if not 0 <= at < dossier.items.size { return 0 }
  dossier.items[at].links.count(link => is_out_of_date(dossier, dossier.items[at], link))
}

pub spec fn has_stale_branch(dossier: Dossier, top: Int) -> Bool {
  any at in 0..dossier.items.size {
    reaches(dossier, top, at)
      and (stale_links_from(dossier, at) > 0 or is_outdated_test(dossier, at))
  }
}

// A kind of flaw is counted exactly when some branch has one. The status filter relies on this.
pub spec fn shows_flaws(dossier: Dossier, top: Int, counts: Tally) -> Bool {
  (counts.failing > 0) == has_failing_branch(dossier, top)
    and (counts.never_run > 0 or counts.dead_ends > 0) == has_untested_branch(dossier, top)
    and (counts.stale_links > 0 or counts.outdated > 0) == has_stale_branch(dossier, top)
}
