// Reads a dossier from the text of its four CSV files. It refuses records that contradict each
// other, since skipping one could hide the very branch that fails.
import csv
import graph
import time { Date }
import ./dossier { Dossier }
import ./item { Item, Kind, Link, Outcome, Revision, RevisionNumber, Run }

pub data Files { items: Text, revisions: Text, links: Text, results: Text }

pub data Refusal { message: Text }

type Id = Text where not it.is_empty(), "can't be blank"

data ItemRow is csv.Csv { id: Id, kind: Kind, subsystem: Text, title: Text }
data RevisionRow is csv.Csv { item: Id, revision: RevisionNumber, date: Date, change: Text }
data ResultRow is csv.Csv { test: Id, revision: RevisionNumber, date: Date, outcome: Outcome }

data LinkRow is csv.Csv {
  from: Id,
  from_revision: RevisionNumber,
  to: Id,
  to_revision: RevisionNumber,
}

// An item that's being read. Until they're all put in order, a link's target is a draft's position.
data Draft {
  row: ItemRow,
  revisions: Map<RevisionNumber, Revision> = Map(),
  runs: List<Run> = [],
  links: Map<Size, Link> = Map(),
}

type Drafts { all: List<Draft> = [], positions: Map<Text, Size> = Map() }

// A result that's dated after `last_day` is refused, since a pass with a mistyped year would
// outrank every real failure until then.
pub fn read(files: Files, last_day: Date) -> Dossier {
  var drafts = Drafts {}
  drafts.add_items(parse<ItemRow>("items.csv", files.items))
  drafts.add_revisions(parse<RevisionRow>("revisions.csv", files.revisions))
  if drafts.all.first_where(draft => draft.revisions.is_empty()) is some(draft) {
    fail Refusal { message: "revisions.csv: {draft.row.id} has no revision" }
  }

  drafts.add_links(parse<LinkRow>("links.csv", files.links))
  drafts.add_results(parse<ResultRow>("results.csv", files.results), last_day)
  drafts.to_dossier()
}

// A file's rows, up to the first that can't be read. That one's `problem` is held back, so that a
// contradiction above it is reported first.
data Sheet<Row> { file: Text, rows: List<Row> = [], lines: List<Size> = [], problem: Text? = none }

fn parse<Row: csv.Csv + Owned>(file: Str, text: Str) -> Sheet<Row> {
  var sheet = Sheet<Row> { file }
  {
    var reader = csv.named_reader(text, ',')

    // This is checked here so that a file which was emptied doesn't pass for one with no rows.
    for column in csv.column_names<Row>() {
      if not reader.names.any(name => name.trim() == column) {
        fail Refusal { message: "there's no column named {column}" }
      }
    }

    while reader.next() {
      sheet.rows.push(reader.decode<Row>(csv.RecordOptions { trim_cells: true }))
      sheet.lines.push(reader.line)
    }
  } catch e {
    sheet.problem = match e {
      Refusal(refusal) => refusal.message
      csv.ParseError(error) => "{error}"
      csv.RecordError(error) => "{error}"
    }
  }

  sheet
}

// Adds the file's name and the line to whatever goes wrong.
fn Sheet.each_row(self, add: fn(Row) fails Refusal) {
  for at, row in @rows {
    add(row) catch e {
      fail Refusal { message: "{@file}: {e.message}, on line {@lines[at]}" }
    }
  }

  if @problem is some(reason) { fail Refusal { message: "{@file}: {reason}" } }
}

table can_link(from: Kind, to: Kind) -> Bool {
  :hazard      | :requirement          => true
  :requirement | :requirement or :test => true
  _            | _                     => false
}

fn Drafts.find(self, id: Str) -> Size {
  @positions.get(id) else fail Refusal { message: "{id} isn't in items.csv" }
}

fn Drafts.find_revision(self, id: Str, number: RevisionNumber) -> Size {
  at = @find(id)
  if not @all[at].revisions.has(number) {
    fail Refusal { message: "{id} has no revision {number}" }
  }

  at
}

fn Drafts.add_items(edit self, sheet: Sheet<ItemRow>) { sheet.each_row(row => @add_item(row)) }

fn Drafts.add_item(edit self, row: ItemRow) {
  if @positions.has(row.id) { fail Refusal { message: "{row.id} is listed twice" } }
  @positions[row.id] = @all.size
  @all.push(Draft { row })
}

fn Drafts.add_revisions(edit self, sheet: Sheet<RevisionRow>) {
  sheet.each_row(row => @add_revision(row))
}

fn Drafts.add_revision(edit self, row: RevisionRow) {
  at = @find(row.item)
  edit revisions = @all[at].revisions
  if revisions.has(row.revision) {
    fail Refusal { message: "revision {row.revision} of {row.item} is listed twice" }
  }

  revisions[row.revision] = Revision { number: row.revision, date: row.date, change: row.change }
}

fn Drafts.add_links(edit self, sheet: Sheet<LinkRow>) { sheet.each_row(row => @add_link(row)) }

fn Drafts.add_link(edit self, row: LinkRow) {
  source = @find_revision(row.from, row.from_revision)
  target = @find_revision(row.to, row.to_revision)
  (from, to) = (@all[source].row.kind, @all[target].row.kind)
  if not can_link(from, to) {
    fail Refusal { message: "{from.name} {row.from} can't link down to {to.name} {row.to}" }
  }

  edit links = @all[source].links
  if links.has(target) {
    fail Refusal { message: "{row.from} links to {row.to} twice" }
  }

  links[target] = Link {
    target,
    source_revision: row.from_revision,
    target_revision: row.to_revision,
  }
}

fn Drafts.add_results(edit self, sheet: Sheet<ResultRow>, last_day: Date) {
  sheet.each_row(row => @add_result(row, last_day))
}

fn Drafts.add_result(edit self, row: ResultRow, last_day: Date) {
  at = @find_revision(row.test, row.revision)
  if @all[at].row.kind is not :test { fail Refusal { message: "{row.test} isn't a test" } }
  if row.date > last_day { fail Refusal { message: "{row.date} is in the future" } }
  @all[at].runs.push(Run { revision: row.revision, date: row.date, outcome: row.outcome })
}

// Returns the drafts' positions, each after those that it links to. Nothing links to a hazard, so
// the hazards can go last, in the order of their file.
fn Drafts.bottom_up(self) -> List<Size> {
  links = graph.Graph.of(@all, (edges, draft) => for target, _ in draft.links { edges.add(target) })
  sorted = links.reverse_toposort() catch cycle {
    ids = cycle.nodes.map(at => @all[at].row.id)
    fail Refusal { message: "links.csv: these link in a circle: {ids.join(" → ")} → {ids[0]}" }
  }

  var order = sorted.map(at => Size(at)).filter(at => @all[at].row.kind is not :hazard)
  for at, draft in @all {
    if draft.row.kind is :hazard { order.push(at) }
  }

  order
}

fn Drafts.to_dossier(self) -> Dossier {
  order = @bottom_up()
  var moved_to = List.filled(order.size, Size(0))
  for position, at in order { moved_to[at] = position }

  items = order.map(at => {
    draft = @all[at]
    Item {
      id: draft.row.id,
      kind: draft.row.kind,
      subsystem: draft.row.subsystem,
      title: draft.row.title,
      revisions: draft.revisions.values().sorted_by(revision => revision.number),
      runs: draft.runs.sorted_by(run => (run.date, run.outcome is :fail)),
      links: draft.links.map((target, link) => Link { ..link, target: moved_to[target] }),
    }
  })

  Dossier { items }
}
