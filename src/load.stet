// Reads a dossier from the text of its four CSV files. It refuses records that contradict each
// other, since skipping one could hide the very branch that fails.
//
// This file says what a row is, and what loading must achieve. sheet.stet splits the text into
// rows, and drafts.stet fits those together.
import csv
import graph
import time { Date }
import unicode
import ./dossier { Dossier }
import ./item { Item, Kind, Link, Outcome, Revision, RevisionNumber, Run }
import ./name { Name }
import ./refusal { Problem, in_file }
import ./sheet { Sheet, parse }

part drafts, proofs/load

pub data Files { items: Text, revisions: Text, links: Text, results: Text }

type Id = Name where it != "", "can't be blank"

data ItemRow is csv.Csv { id: Id, kind: Kind, subsystem: Name, title: Text }
data RevisionRow is csv.Csv { item: Id, revision: RevisionNumber, date: Date, change: Text }
data ResultRow is csv.Csv { test: Id, revision: RevisionNumber, date: Date, outcome: Outcome }

data LinkRow is csv.Csv {
  from: Id,
  from_revision: RevisionNumber,
  to: Id,
  to_revision: RevisionNumber,
}

spec fn is_made_from(item: Item, row: ItemRow) -> Bool {
  item.id == row.id
    and item.kind == row.kind
    and item.subsystem == row.subsystem
    and item.title == row.title
}

// There's one item for each row, and no other.
spec fn has_items(dossier: Dossier, rows: [ItemRow]) -> Bool {
  dossier.items.size == rows.size
    and dossier.items.all_distinct(item => item.id)
    and (every row in rows {
      any item in dossier.items { is_made_from(item, row) }
    })
    and every item in dossier.items { item.row < rows.size and is_made_from(item, rows[item.row]) }
}

spec fn revisions_of(id: Name, rows: [RevisionRow]) -> [Revision] {
  rows
    .filter(row => row.item == id)
    .map(row => Revision { number: row.revision, date: row.date, change: row.change })
}

// Each row is a revision of the item that it names, and no item has any other.
spec fn has_revisions(dossier: Dossier, rows: [RevisionRow]) -> Bool {
  (every row in rows {
    any item in dossier.items { item.id == row.item }
  }) and every item in dossier.items { is_permutation(item.revisions, revisions_of(item.id, rows)) }
}

// A link as it's written, with an id in place of a position.
spec data Approval { from_revision: Int, to: Name?, to_revision: Int }

spec fn approvals_of(id: Name, rows: [LinkRow]) -> [Approval] {
  rows.filter(row => row.from == id).map(row => Approval {
    from_revision: row.from_revision,
    to: row.to,
    to_revision: row.to_revision,
  })
}

spec fn as_approvals(links: [Link], ids: [Name]) -> [Approval] {
  links.map(link => Approval {
    from_revision: link.source_revision,
    to: ids.get(link.target),
    to_revision: link.target_revision,
  })
}

// Each row is a link between the items that it names, and no item has any other.
spec fn has_links(dossier: Dossier, rows: [LinkRow]) -> Bool {
  ids = dossier.items.map(item => item.id)
  (every row in rows {
    any item in dossier.items { item.id == row.from }
  })
    and every item in dossier.items { as_approvals(item.links, ids) == approvals_of(item.id, rows) }
}

spec fn runs_of(id: Name, rows: [ResultRow]) -> [Run] {
  rows
    .filter(row => row.test == id)
    .map(row => Run { revision: row.revision, date: row.date, outcome: row.outcome })
}

// Each row is a run of the test that it names, and no item has any other.
spec fn has_results(dossier: Dossier, rows: [ResultRow]) -> Bool {
  (every row in rows {
    any item in dossier.items { item.id == row.test and item.kind is :test }
  }) and every item in dossier.items { is_permutation(item.runs, runs_of(item.id, rows)) }
}

// No test was run before the revision that it was run on existed.
spec fn has_no_early_run(dossier: Dossier) -> Bool {
  every item in dossier.items {
    every run in item.runs {
      every revision in item.revisions {
        if revision.number == run.revision { revision.date <= run.date }
      }
    }
  }
}

spec fn never_go_back(revisions: [Revision]) -> Bool {
  every lower in revisions {
    every higher in revisions {
      if lower.number < higher.number { lower.date <= higher.date }
    }
  }
}

// A result that's dated after `last_day` is refused, since a pass with a mistyped year would
// outrank every real failure until then.
pub fn read(files: Files, last_day: Date) -> Dossier {
  spec items = parse<ItemRow>(files.items)
  spec revisions = parse<RevisionRow>(files.revisions)
  spec links = parse<LinkRow>(files.links)
  spec results = parse<ResultRow>(files.results)
  claim if succeeds { items.problem is none and has_items(result, items.rows) }
  claim if succeeds {
    revisions.problem is none and has_revisions(result, revisions.rows)
  }

  claim if succeeds { links.problem is none and has_links(result, links.rows) }
  claim if succeeds {
    results.problem is none and has_results(result, results.rows)
  }

  claim if succeeds { has_no_early_run(result) }
  claim if succeeds {
    every item in result.items { never_go_back(item.revisions) }
  }

  claim if succeeds {
    every text in [files.items, files.revisions, files.links, files.results] { not text.has(0) }
  }

  var drafts = Drafts {}
  in_file(:items, () => drafts.add_items(parse<ItemRow>(files.items)))
  spec fresh = drafts.all
  in_file(:revisions, () => drafts.add_revisions(parse<RevisionRow>(files.revisions)))
  in_file(:revisions, () => drafts.check_histories())
  spec revised = drafts.all
  in_file(:links, () => drafts.add_links(parse<LinkRow>(files.links)))
  spec linked = drafts.all
  in_file(:results, () => drafts.add_results(parse<ResultRow>(files.results), last_day))
  dossier = in_file(:links, () => drafts.to_dossier())  // This fails if links form a circle.
  spec rows = Rows {
    items: items.rows,
    revisions: revisions.rows,
    links: links.rows,
    results: results.rows,
  }

  proof stages_add_up(fresh, revised, linked, drafts.all, rows)
  proof dossier_has_rows(dossier, drafts.all, rows)
  dossier
}
