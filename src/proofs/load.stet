// What each stage of loading does to the drafts.
part of load

spec fn are_fresh(drafts: [Draft], rows: [ItemRow]) -> Bool {
  drafts.size == rows.size and every at, draft in drafts {
    draft.row == rows[at]
      and draft.revisions.size == 0
      and draft.runs.size == 0
      and draft.links.size == 0
  }
}

// Each revision is kept under its own number, and each run is no older than its revision.
spec fn has_timely_runs(draft: Draft) -> Bool {
  (every number, revision in draft.revisions { revision.number == number })
    and every run in draft.runs {
      draft.revisions.get(run.revision) is some(revision) and revision.date <= run.date
    }
}

spec fn gained_revisions(before: [Draft], after: [Draft], rows: [RevisionRow]) -> Bool {
  after.size == before.size
    and (every row in rows {
      any draft in before { draft.row.id == row.item }
    })
    and every at, draft in after {
      identical(draft, Draft { ..before[at], revisions: draft.revisions })
        and draft.revisions.values()
          == before[at].revisions.values() + revisions_of(draft.row.id, rows)
    }
}

spec fn ids_of(drafts: [Draft]) -> [Name] { drafts.map(draft => draft.row.id) }

spec fn gained_links(before: [Draft], after: [Draft], rows: [LinkRow]) -> Bool {
  after.size == before.size
    and (every row in rows {
      any draft in before { draft.row.id == row.from }
    })
    and every at, draft in after {
      identical(draft, Draft { ..before[at], links: draft.links })
        and as_approvals(draft.links.values(), ids_of(before))
          == as_approvals(before[at].links.values(), ids_of(before))
            + approvals_of(draft.row.id, rows)
    }
}

spec fn gained_runs(before: [Draft], after: [Draft], rows: [ResultRow]) -> Bool {
  after.size == before.size
    and (every row in rows {
      any draft in before { draft.row.id == row.test and draft.row.kind is :test }
    })
    and every at, draft in after {
      identical(draft, Draft { ..before[at], runs: draft.runs })
        and draft.runs == before[at].runs + runs_of(draft.row.id, rows)
    }
}

proof fn revisions_add_up(
  first: [Draft],
  before: [Draft],
  after: [Draft],
  rows: [RevisionRow],
  done: Int,
) {
  require 0 <= done < rows.size
  require gained_revisions(first, before, rows[..done]),
    gained_revisions(before, after, [rows[done]])
  claim gained_revisions(first, after, rows[..done + 1])
}

proof fn links_add_up(first: [Draft], before: [Draft], after: [Draft], rows: [LinkRow], done: Int) {
  require 0 <= done < rows.size
  require gained_links(first, before, rows[..done]), gained_links(before, after, [rows[done]])
  claim gained_links(first, after, rows[..done + 1])

  prove every draft in after {
    approvals_of(draft.row.id, rows[..done + 1])
      == approvals_of(draft.row.id, rows[..done]) + approvals_of(draft.row.id, [rows[done]])
  }
}

proof fn runs_add_up(
  first: [Draft],
  before: [Draft],
  after: [Draft],
  rows: [ResultRow],
  done: Int,
) {
  require 0 <= done < rows.size
  require gained_runs(first, before, rows[..done]), gained_runs(before, after, [rows[done]])
  claim gained_runs(first, after, rows[..done + 1])
}

spec fn lists_each_once(order: [Size], size: Int) -> Bool {
  order.size == size
    and order.all_distinct(at => at)
    and (every at in order { at < size })
    and every at in 0..size { order.has(at) }
}

spec fn has_history_of(item: Item, draft: Draft) -> Bool {
  is_made_from(item, draft.row)
    and is_permutation(item.revisions, draft.revisions.values())
    and is_permutation(item.runs, draft.runs)
}

spec fn is_item_for(item: Item, draft: Draft, moved_to: [Size]) -> Bool {
  has_history_of(item, draft)
    and item.links.size == draft.links.size
    and every index, link in draft.links.values() {
      link.target < moved_to.size
        and item.links[index] == Link { ..link, target: moved_to[link.target] }
    }
}

spec fn says_the_same(item: Item, item_ids: [Name], draft: Draft, draft_ids: [Name]) -> Bool {
  has_history_of(item, draft)
    and as_approvals(item.links, item_ids) == as_approvals(draft.links.values(), draft_ids)
}

spec fn has_drafts(dossier: Dossier, drafts: [Draft]) -> Bool {
  ids = dossier.items.map(item => item.id)
  dossier.items.size == drafts.size
    and dossier.items.all_distinct(item => item.id)
    and (every draft in drafts {
      any item in dossier.items { says_the_same(item, ids, draft, ids_of(drafts)) }
    })
    and every item in dossier.items {
      item.row < drafts.size and says_the_same(item, ids, drafts[item.row], ids_of(drafts))
    }
}

proof fn moving_keeps_drafts(dossier: Dossier, drafts: [Draft], order: [Size], moved_to: [Size]) {
  require drafts.all_distinct(draft => draft.row.id), lists_each_once(order, drafts.size)
  require moved_to.size == order.size, dossier.items.size == order.size
  require every position, at in order { moved_to[at] == position }
  require every position, at in order { is_item_for(dossier.items[position], drafts[at], moved_to) }
  require every position, at in order { dossier.items[position].row == at }
  claim has_drafts(dossier, drafts)

  ids = dossier.items.map(item => item.id)
  prove every at, position in moved_to { position < order.size and order[position] == at }
  prove every position, at in order {
    says_the_same(dossier.items[position], ids, drafts[at], ids_of(drafts))
  }
}

proof fn keeps_runs_timely(dossier: Dossier, drafts: [Draft]) {
  require every draft in drafts { has_timely_runs(draft) }
  require every item in dossier.items {
    item.row < drafts.size and has_history_of(item, drafts[item.row])
  }

  claim has_no_early_run(dossier)
}

spec data Rows {
  items: List<ItemRow>,
  revisions: List<RevisionRow>,
  links: List<LinkRow>,
  results: List<ResultRow>,
}

spec fn are_complete(drafts: [Draft], rows: Rows) -> Bool {
  drafts.size == rows.items.size
    and (every row in rows.revisions {
      any draft in drafts { draft.row.id == row.item }
    })
    and (every row in rows.links {
      any draft in drafts { draft.row.id == row.from }
    })
    and (every row in rows.results {
      any draft in drafts { draft.row.id == row.test and draft.row.kind is :test }
    })
    and every at, draft in drafts {
      draft.row == rows.items[at]
        and draft.revisions.values() == revisions_of(draft.row.id, rows.revisions)
        and as_approvals(draft.links.values(), ids_of(drafts))
          == approvals_of(draft.row.id, rows.links)
        and draft.runs == runs_of(draft.row.id, rows.results)
    }
}

proof fn stages_add_up(
  fresh: [Draft],
  revised: [Draft],
  linked: [Draft],
  finished: [Draft],
  rows: Rows,
) {
  require are_fresh(fresh, rows.items), gained_revisions(fresh, revised, rows.revisions)
  require gained_links(revised, linked, rows.links), gained_runs(linked, finished, rows.results)
  claim are_complete(finished, rows)

  prove ids_of(finished) == ids_of(revised)
}

proof fn dossier_has_rows(dossier: Dossier, drafts: [Draft], rows: Rows) {
  require are_complete(drafts, rows), has_drafts(dossier, drafts)
  claim has_items(dossier, rows.items)
  claim has_revisions(dossier, rows.revisions)
  claim has_links(dossier, rows.links)
  claim has_results(dossier, rows.results)
}
