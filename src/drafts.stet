// Fits the rows of the four files together, and finds those that contradict each other.
part of load

// An item that's being read. Until they're all put in order, a link's target is a draft's position.
data Draft {
  row: ItemRow,
  revisions: Map<RevisionNumber, Revision> = Map(),
  runs: List<Run> = [],
  links: Map<Size, Link> = Map(),
}

type Drafts {
  all: List<Draft> = [],
  positions: Map<Name, Size> = Map(),
  // Each subsystem as it was first spelled, under a key that ignores case.
  subsystems: Map<Text, Name> = Map(),
}
  claim every at, draft in @all { @positions.get(draft.row.id) == some(at) }
  claim every id, at in @positions { at < @all.size and @all[at].row.id == id }
  claim every draft in @all { has_timely_runs(draft) }

table can_link(from: Kind, to: Kind) -> Bool {
  :hazard      | :requirement          => true
  :requirement | :requirement or :test => true
  _            | _                     => false
}

fn Drafts.find(self, id: Name) -> Size {
  @positions.get(id) else fail Problem { reason: "{id} isn't in items.csv" }
}

fn Drafts.find_revision(self, id: Name, number: RevisionNumber) -> Size {
  at = @find(id)
  if not @all[at].revisions.has(number) { fail Problem { reason: "{id} has no revision {number}" } }

  at
}

fn Drafts.add_items(edit self, sheet: Sheet<ItemRow>) {
  proved require @all.size == 0
  claim if succeeds { sheet.problem is none and are_fresh(@all, sheet.rows) }

  @all.reserve(sheet.rows.size)
  @positions.reserve(sheet.rows.size)
  spec var done = 0
  sheet.each_row(row => {
    // The drafts so far are the rows so far. Each of the other three files is added the same way.
    invariant 0 <= done <= sheet.rows.size and are_fresh(@all, sheet.rows[..done])

    @add_item(row)
    spec done += 1
  })
}

fn Drafts.add_item(edit self, row: ItemRow) {
  if @positions.has(row.id) { fail Problem { reason: "{row.id} is listed twice" } }

  first = @subsystems.get_or_insert(unicode.name_key(Str(row.subsystem)), row.subsystem)
  if first != row.subsystem {
    fail Problem { reason: "subsystems \"{first}\" and \"{row.subsystem}\" differ only by case" }
  }

  @positions[row.id] = @all.size
  @all.push(Draft { row })
}

fn Drafts.add_revisions(edit self, sheet: Sheet<RevisionRow>) {
  claim if succeeds {
    sheet.problem is none and gained_revisions(old @all, @all, sheet.rows)
  }

  spec var done = 0
  sheet.each_row(row => {
    invariant 0 <= done <= sheet.rows.size and gained_revisions(old @all, @all, sheet.rows[..done])

    spec before = @all
    @add_revision(row)
    proof revisions_add_up(old @all, before, @all, sheet.rows, done)
    spec done += 1
  })
}

fn Drafts.add_revision(edit self, row: RevisionRow) {
  claim if succeeds { gained_revisions(old @all, @all, [row]) }

  at = @find(row.item)
  edit revisions = @all[at].revisions
  if revisions.has(row.revision) {
    fail Problem { reason: "revision {row.revision} of {row.item} is listed twice" }
  }

  revisions[row.revision] = Revision { number: row.revision, date: row.date, change: row.change }
}

// This waits for all of the revisions, whose rows can be in any order.
fn Drafts.check_histories(self) {
  claim if succeeds {
    every draft in @all { never_go_back(draft.revisions.values()) }
  }

  if @all.first_where(draft => draft.revisions.is_empty()) is some(draft) {
    fail Problem { reason: "{draft.row.id} has no revision" }
  }

  for draft in @all {
    if draft.revisions.size > 1 { check_never_go_back(draft.row.id, draft.revisions.values()) }
  }
}

fn check_never_go_back(id: Name, revisions: [Revision]) {
  claim if succeeds { never_go_back(revisions) }

  sorted = revisions.sorted_by(revision => revision.number)
  for at in 1..sorted.size {
    invariant every i in 0..at {
      every j in i..at {
        if j < sorted.size { sorted[i].date <= sorted[j].date }
      }
    }

    (lower, higher) = (sorted[at - 1], sorted[at])
    if higher.date < lower.date {
      dated = "revision {higher.number} of {id} is dated {higher.date}"
      fail Problem { reason: "{dated}, but its revision {lower.number} dates from {lower.date}" }
    }
  }
}

fn Drafts.add_links(edit self, sheet: Sheet<LinkRow>) {
  claim if succeeds {
    sheet.problem is none and gained_links(old @all, @all, sheet.rows)
  }

  spec var done = 0
  sheet.each_row(row => {
    invariant 0 <= done <= sheet.rows.size and gained_links(old @all, @all, sheet.rows[..done])

    spec before = @all
    @add_link(row)
    proof links_add_up(old @all, before, @all, sheet.rows, done)
    spec done += 1
  })
}

fn Drafts.add_link(edit self, row: LinkRow) {
  claim if succeeds { gained_links(old @all, @all, [row]) }

  source = @find_revision(row.from, row.from_revision)
  target = @find_revision(row.to, row.to_revision)
  (from, to) = (@all[source].row.kind, @all[target].row.kind)
  if not can_link(from, to) {
    fail Problem { reason: "{from.name} {row.from} can't link down to {to.name} {row.to}" }
  }

  edit links = @all[source].links
  if links.has(target) {
    fail Problem { reason: "{row.from} links to {row.to} twice" }
  }

  links[target] = Link {
    target,
    source_revision: row.from_revision,
    target_revision: row.to_revision,
  }
}

fn Drafts.add_results(edit self, sheet: Sheet<ResultRow>, last_day: Date) {
  claim if succeeds {
    sheet.problem is none and gained_runs(old @all, @all, sheet.rows)
  }

  spec var done = 0
  sheet.each_row(row => {
    invariant 0 <= done <= sheet.rows.size and gained_runs(old @all, @all, sheet.rows[..done])

    spec before = @all
    @add_result(row, last_day)
    proof runs_add_up(old @all, before, @all, sheet.rows, done)
    spec done += 1
  })
}

fn Drafts.add_result(edit self, row: ResultRow, last_day: Date) {
  claim if succeeds { gained_runs(old @all, @all, [row]) }

  at = @find_revision(row.test, row.revision)
  if @all[at].row.kind is not :test { fail Problem { reason: "{row.test} isn't a test" } }
  if row.date > last_day { fail Problem { reason: "{row.date} is in the future" } }

  revised = @all[at].revisions[row.revision].date
  if row.date < revised {
    run = "{row.test} was run on {row.date}"
    fail Problem { reason: "{run}, but its revision {row.revision} dates from {revised}" }
  }

  @all[at].runs.push(Run { revision: row.revision, date: row.date, outcome: row.outcome })
}

// Returns the drafts' positions, each after those that it links to. Nothing links to a hazard, so
// the hazards can go last, in the order of their file.
fn Drafts.bottom_up(self) -> List<Size> {
  claim if succeeds { lists_each_once(result, @all.size) }

  links = graph.Graph.of(@all, (edges, draft) => for target, _ in draft.links { edges.add(target) })
  sorted = links.reverse_toposort() catch cycle {
    ids = cycle.nodes.map(at => Text(@all[at].row.id))
    fail Problem { reason: "these link in a circle: {ids.join(" → ")} → {ids[0]}" }
  }

  spec all = sorted.map(at => Size(at))
  proof pigeonhole(range_list(0, @all.size), at => at, all.map(at => Int(at)))
  var order = sorted.map(at => Size(at)).filter(at => @all[at].row.kind is not :hazard)
  for at, draft in @all {
    invariant every other, each in @all {
      order.has(other) == (each.row.kind is not :hazard or other < at)
    }

    if draft.row.kind is :hazard { order.push(at) }
  }

  proof pigeonhole(range_list(0, @all.size), at => at, order.map(at => Int(at)))
  proof pigeonhole_in_range(order, at => at, 0, @all.size)
  order
}

// `at` is this draft's own position, and `moved_to` has each draft's position in the dossier.
fn Draft.to_item(self, at: Size, moved_to: [Size]) -> Item {
  claim is_item_for(result, self, moved_to) and result.row == at

  var revisions = @revisions.values()
  revisions.sort_by(revision => revision.number)
  Item {
    id: @row.id,
    kind: @row.kind,
    subsystem: @row.subsystem,
    title: @row.title,
    row: at,
    revisions,
    runs: @runs.sorted_by(run => (run.date, run.outcome is :fail)),
    links: @links.map((_, link) => Link { ..link, target: moved_to[link.target] }),
  }
}

fn Drafts.to_dossier(self) -> Dossier {
  claim if succeeds { has_drafts(result, @all) and has_no_early_run(result) }

  order = @bottom_up()
  var moved_to = List.filled(order.size, Size(0))
  for position, at in order { moved_to[at] = position }

  dossier = Dossier { items: order.map(at => @all[at].to_item(at, moved_to)) }
  proof moving_keeps_drafts(dossier, @all, order, moved_to)
  proof keeps_runs_timely(dossier, @all)
  dossier
}
