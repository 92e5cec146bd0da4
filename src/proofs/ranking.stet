// Why a hazard's counts show whether one stale link is its only flaw.
part of ranking

proof fn counts_only_passes(dossier: Dossier, top: Size) {
  spec all = range_list(0, dossier.items.size)
  spec dead_ends = all.count(at => is_beneath(dossier, [top], at) and is_dead_end(dossier, at))
  spec tests = all.count(at => is_beneath(dossier, [top], at) and is_test(dossier, at))
  spec passing = all.count(at => is_beneath(dossier, [top], at) and is_passing_test(dossier, at))
  claim ends_in_passes(dossier, top) == (dead_ends == 0 and passing == tests)

  // The passing tests are some of the tests, so the counts are equal only if they all pass.
  count_of_part(
    all,
    at => is_beneath(dossier, [top], at) and is_passing_test(dossier, at),
    at => is_beneath(dossier, [top], at) and is_test(dossier, at),
  )
}

proof fn count_of_part(all: [Int], is_in_part: fn(Int) -> Bool, is_in_whole: fn(Int) -> Bool) {
  require every at in all {
    if is_in_part(at) { is_in_whole(at) }
  }

  claim all.count(is_in_part) <= all.count(is_in_whole)
  claim (all.count(is_in_part) == all.count(is_in_whole))
    == every at in all { is_in_part(at) == is_in_whole(at) }
  decreases all.size

  if all.size > 0 { count_of_part(all[..all.size - 1], is_in_part, is_in_whole) }
}

proof fn counts_one_stale_link(dossier: Dossier, top: Size, id: LinkId) {
  require names_stale_link(dossier, id), reaches(dossier, top, id.source)

  spec stale_links = range_list(0, dossier.items.size)
    .sum(at => if is_beneath(dossier, [top], at) { stale_links_from(dossier, at) } else { 0 })
  claim is_only_stale_link(dossier, top, id) == (stale_links == 1)

  counts_own_link(dossier, id)
  sum_is_one(dossier.items.size, id.source, at => if is_beneath(dossier, [top], at) {
    stale_links_from(dossier, at)
  } else {
    0
  })

  if is_only_stale_link(dossier, top, id) {
    prove every at in 0..dossier.items.size {
      if at != id.source and reaches(dossier, top, at) { stale_links_from(dossier, at) == 0 }
    } by {
      counts_no_link(dossier, at)
    }
  }
}

proof fn counts_no_link(dossier: Dossier, source: Size) {
  require source < dossier.items.size
  require every id: LinkId { id.source != source or not names_stale_link(dossier, id) }
  claim stale_links_from(dossier, source) == 0

  item = dossier.items[source]
  if item.links.find_where(link => is_out_of_date(dossier, item, link)) is some(index) {
    prove names_stale_link(dossier, LinkId { source, index })
  }
}

proof fn counts_own_link(dossier: Dossier, id: LinkId) {
  require names_stale_link(dossier, id)
  claim stale_links_from(dossier, id.source) >= 1
  claim (stale_links_from(dossier, id.source) == 1) == every other: LinkId {
    if other.source == id.source and names_stale_link(dossier, other) { other == id }
  }

  item = dossier.items[id.source]
  second = range_list(0, item.links.size).find_where(
    index => index != id.index
      and item.links.get(index) is some(link)
      and is_out_of_date(dossier, item, link)
  )
  if second is some(index) {
    prove names_stale_link(dossier, LinkId { source: id.source, index })
  }
}

proof fn sum_is_one(size: Size, known: Int, amount: fn(Int) -> Int) {
  require 0 <= known < size, amount(known) >= 1, every at in 0..size { amount(at) >= 0 }
  claim (range_list(0, size).sum(amount) == 1)
    == (amount(known) == 1 and every at in 0..size { at == known or amount(at) == 0 })

  sum_differs_at(range_list(0, size), known, amount, at => if at == known { 0 } else { amount(at) })
}
