// Why counting what a search found is the same as counting positions in the dossier.
part of tally

spec fn lists_beneath(dossier: Dossier, tops: [Size], found: [Size]) -> Bool {
  found.all_distinct(at => at)
    and (every at in found { at < dossier.items.size })
    and every at in 0..dossier.items.size { found.has(at) == is_beneath(dossier, tops, at) }
}

proof fn count_beneath(dossier: Dossier, tops: [Size], found: [Size], counts: fn(Int) -> Bool) {
  require lists_beneath(dossier, tops, found)
  claim found.count(at => counts(at))
    == range_list(0, dossier.items.size).count(at => is_beneath(dossier, tops, at) and counts(at))

  count_by_position(found, dossier.items.size, counts)
}

proof fn sum_beneath(dossier: Dossier, tops: [Size], found: [Size], amount: fn(Int) -> Int) {
  require lists_beneath(dossier, tops, found)
  claim found.sum(at => amount(at))
    == range_list(0, dossier.items.size)
      .sum(at => if is_beneath(dossier, tops, at) { amount(at) } else { 0 })

  sum_by_position(found, dossier.items.size, amount)
}

// Counting in a list that has no repeats is the same as counting the positions that it includes.
proof fn count_by_position(found: [Size], size: Size, counts: fn(Int) -> Bool) {
  require found.all_distinct(at => at), every at in found { at < size }
  claim found.count(at => counts(at))
    == range_list(0, size).count(at => found.has(at) and counts(at))
  decreases found.size

  last = found.last() else return
  rest = found[..found.size - 1]
  count_by_position(rest, size, counts)
  count_differs_at(
    range_list(0, size),
    last,
    at => found.has(at) and counts(at),
    at => rest.has(at) and counts(at),
  )
}

proof fn sum_by_position(found: [Size], size: Size, amount: fn(Int) -> Int) {
  require found.all_distinct(at => at), every at in found { at < size }
  claim found.sum(at => amount(at))
    == range_list(0, size).sum(at => if found.has(at) { amount(at) } else { 0 })
  decreases found.size

  last = found.last() else return
  rest = found[..found.size - 1]
  sum_by_position(rest, size, amount)
  sum_differs_at(
    range_list(0, size),
    last,
    at => if found.has(at) { amount(at) } else { 0 },
    at => if rest.has(at) { amount(at) } else { 0 },
  )
}

proof fn counts_show_flaws(dossier: Dossier, tops: [Size]) {
  spec all = range_list(0, dossier.items.size)
  spec failing = all.count(at => is_beneath(dossier, tops, at) and is_failing_test(dossier, at))
  spec outdated = all.count(at => is_beneath(dossier, tops, at) and is_outdated_test(dossier, at))
  spec never_run = all.count(at => is_beneath(dossier, tops, at) and is_unrun_test(dossier, at))
  spec dead_ends = all.count(at => is_beneath(dossier, tops, at) and is_dead_end(dossier, at))
  spec stale_links =
    all.sum(at => if is_beneath(dossier, tops, at) { stale_links_from(dossier, at) } else { 0 })
  claim if tops.size == 1 { (failing > 0) == has_failing_branch(dossier, tops[0]) }
  claim if tops.size == 1 {
    (never_run > 0 or dead_ends > 0) == has_untested_branch(dossier, tops[0])
  }

  claim if tops.size == 1 {
    (stale_links > 0 or outdated > 0) == has_stale_branch(dossier, tops[0])
  }

  size = dossier.items.size
  count_is_positive(size, at => is_beneath(dossier, tops, at) and is_failing_test(dossier, at))
  count_is_positive(size, at => is_beneath(dossier, tops, at) and is_outdated_test(dossier, at))
  count_is_positive(size, at => is_beneath(dossier, tops, at) and is_unrun_test(dossier, at))
  count_is_positive(size, at => is_beneath(dossier, tops, at) and is_dead_end(dossier, at))
  sum_is_positive(size, at => if is_beneath(dossier, tops, at) {
    stale_links_from(dossier, at)
  } else {
    0
  })
}

proof fn count_is_positive(size: Size, counts: fn(Int) -> Bool) {
  claim (range_list(0, size).count(counts) > 0) == any at in 0..size { counts(at) }
}

proof fn sum_is_positive(size: Size, amount: fn(Int) -> Int) {
  require every at in 0..size { amount(at) >= 0 }
  claim (range_list(0, size).sum(amount) > 0) == any at in 0..size { amount(at) > 0 }
}
