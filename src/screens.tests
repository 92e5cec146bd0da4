// Follows drawn dossiers from their files to the screen. What each screen should say comes from the
// slow model and the dossier as it was drawn, so nothing that loading does can affect it.
import csv
import extra/term_ui as ui
import ./dossier { Dossier }
import ./driver { down, enter, escape, frame_of, home, squeezed }
import ./export { files_of, record_as_done }
import ./filter { StatusChoice }
import ./item { Item, Link, Revision }
import ./load { Files }
import ./model { Chore }
import ./printout { printed_jobs, printed_summary }
import ./review { Review }
import ./sample
import ./sketch { device }
import ./support { Status }

// Nothing is cut short on a screen of this size.
const large = (130, 50)

data Case { drawn: Dossier, files: Files, review: Review }

fn Case.new(seed: u64) -> Case {
  drawn = device(seed)
  files = files_of(drawn, seed)
  Case { drawn, files, review: sample.review_of(files) }
}

// `heading` is what's above the list, and `rows` leaves out the titles of its columns.
data Screen { heading: Text, rows: List<Text>, details: List<Text> }

fn Case.screen_after(self, keys: [Str]) -> Screen {
  text = frame_of(@review, keys, size: large).text()
  parts = text.split_text("╭").list()
  details = parts.get(2) else ""  // An empty list has none.
  Screen {
    heading: squeezed(parts[0]),
    rows: lines_inside(parts[1])[1..],
    details: lines_inside(details),
  }
}

fn lines_inside(panel: Str) -> List<Text> {
  panel.lines()
    .filter(line => line.starts_with("│"))
    .map(line => line.words().filter(word => word is not "│" | "├" | "└").join(" "))
    .filter(line => not line.is_empty())
}

table badge(status: Status) -> Str {
  :supported => "✓ supported"
  :stale     => "~ stale"
  :untested  => "? untested"
  :failing   => "✗ failing"
}

fn subsystem_of(item: Item) -> Str {
  if item.subsystem == "" { "(none)" } else { Str(item.subsystem) }
}

fn Case.position(self, id: Str) -> Size {
  @drawn.items.find_where(item => Str(item.id) == id) else panic("the files have only drawn items")
}

// These are in the order of items.csv.
fn Case.items(self) -> List<Size> {
  csv.rows(@files.items, ',')[1..].map(row => @position(row[0]))
}

fn Case.hazards(self) -> List<Size> { @items().filter(at => @drawn.items[at].kind is :hazard) }

fn Case.untraced(self) -> List<Size> { @items().filter(at => model.is_untraced(@drawn, at)) }

// Each link after the position of its source, in the order of links.csv.
fn Case.links(self) -> List<(Size, Link)> {
  csv.rows(@files.links, ',')[1..].flat_map(row => {
    (source, target) = (@position(row[0]), @position(row[2]))
    @drawn.items[source].links.filter(link => link.target == target).map(link => (source, link))
  })
}

fn Case.stale_links(self) -> List<(Size, Link)> {
  @links().filter(((source, link)) => model.is_old(@drawn, source, link))
}

fn Case.ranked_links(self) -> List<(Size, Link)> {
  @stale_links().sorted_by(((source, link)) => {
    hazards = model.hazards_over(@drawn, source, link).size
    (-hazards, -model.mended_by(@drawn, source, link), Str(@drawn.items[source].id))
  })
}

// Picks a row of the subsystem menu. Returns the keys that choose it, and what it says.
fn Case.pick_subsystem(self, pick: u8) -> (Text, Text) {
  ends = @stale_links().flat_map(((source, link)) => [source, link.target])
  names = Set.of((@hazards() + ends).map(at => "{subsystem_of(@drawn.items[at])}"))
  expect filter.subsystems(@review).size == names.size

  row = pick % (names.size + 1)
  keys = "s{down.repeat(row)}{enter}"
  words = @screen_after([keys]).heading.words().map(word => "{word}")
  name = words[(words.find("Subsystem:") else panic("the filter is shown")) + 1]
  expect if row == 0 { name == "all" } else { names.has(name) }
  (keys, name)
}

fn Case.is_in(self, subsystem: Str, at: Size) -> Bool {
  subsystem == "all" or subsystem == subsystem_of(@drawn.items[at])
}

fn hazard_row(drawn: Dossier, at: Size) -> Text {
  item = drawn.items[at]
  counts = model.counts(drawn, [at])
  status = badge(model.status(drawn, at))
  "{status} {item.id} {item.title} {subsystem_of(item)} {counts.passing}/{counts.tests}"
}

// What the hazards screen says after its summary.
fn Case.untraced_note(self) -> Text {
  untraced = @untraced()
  if untraced.is_empty() { return "" }
  items = untraced.size.with_noun("untraced item", "untraced items")
  failures = untraced.count(at => model.has_failed(@drawn.items[at]))
  if failures == 0 { return " {items}, with no failing test" }
  " ✗ {items}, including {failures.with_noun("failing test", "failing tests")}"
}

test "the hazards and their summary are the model's, under any filter" (
  seed: u64,
  pick: u8,
  status: StatusChoice,
) {
  case = Case.new(seed)
  expect case.screen_after([]).rows == case.hazards().map(at => hazard_row(case.drawn, at))

  (keys, subsystem) = case.pick_subsystem(pick)
  screen = case.screen_after([keys, "t", down.repeat(Int(status)), enter])
  listed =
    case.hazards().filter(at => case.is_in(subsystem, at) and model.matches(case.drawn, at, status))
  expect screen.rows == listed.map(at => hazard_row(case.drawn, at))

  supported = listed.count(at => model.status(case.drawn, at) is :supported)
  counts = model.counts(case.drawn, listed)
  hidden = case.hazards().size - listed.size
  var summary = " {supported} of {listed.size.with_noun("hazard", "hazards")} supported"
  summary += " · {counts.passing} of {counts.tests.with_noun("test", "tests")} passing"
  if hidden > 0 {
    summary += " · {hidden.with_noun("hazard", "hazards")} hidden"
  }

  expect screen.heading.ends_with(summary + case.untraced_note())
}

// The figures of a row of the summary, counted by eye from the hazards screen.
fn Screen.figures(self) -> List<Int> {
  statuses: List<Status> = [:supported, :stale, :untested, :failing]
  counts = statuses.map(status => Int(@rows.count(row => row.starts_with(badge(status)))))
  (_, some(rest)) = @heading.cut_text(" supported · ") else panic("the tests are counted")
  [passing, "of", tests, ..] = rest.words().list() else panic("the tests are counted")
  [Int(@rows.size)] + counts + [tests, passing].map(word => word.to_int() else panic("a number"))
}

test "the printed summary has what the hazards screen shows for each choice of subsystem" (
  seed: u64,
) {
  case = Case.new(seed)
  var expected = List<(Text, List<Int>)>()
  for row in 1..=filter.subsystems(case.review).size {
    (keys, subsystem) = case.pick_subsystem(u8(row))
    screen = case.screen_after([keys])
    if screen.rows.is_empty() { continue }
    expected.push((subsystem.replace("(none)", ""), screen.figures()))
  }

  // The total adds up the rows, less each repeat of a test that several subsystems reach.
  var total = List.filled_by(7, column => expected.sum(((_, figures)) => figures[column]))
  for at, item in case.drawn.items {
    if item.kind is not :test { continue }
    above = model.hazards_for(case.drawn, Chore { name: "", at })
    repeats = max(Set.of(above.map(top => case.drawn.items[top].subsystem)).size - 1, 0)
    total[5] -= repeats
    if model.passes(item) { total[6] -= repeats }
  }

  expect total == case.screen_after([]).figures() and total[0] == case.hazards().size
  expected.push(("total", total))

  expect printed_summary(case.review).lines()[1..].map(line => Text(line))
    == expected.map(((name, figures)) => "{name},{figures.map(n => "{n}").join(",")}")
}

fn link_row(drawn: Dossier, source: Size, link: Link) -> Text {
  (from, to) = (drawn.items[source], drawn.items[link.target])
  revised = [(from, link.source_revision), (to, link.target_revision)]
    .filter(((item, approved)) => approved != model.newest(item))
    .map(((item, approved)) => "{item.id} rev {approved} to {model.newest(item)}")
  hazards = model.hazards_over(drawn, source, link).size
  "{hazards} {model.mended_by(drawn, source, link)} {from.id} → {to.id} {revised.join(", ")}"
}

test "the stale links, and the hazards that one opens to, are the model's under any filter" (
  seed: u64,
  pick: u8,
  row_pick: u8,
) {
  case = Case.new(seed)
  drawn = case.drawn
  (keys, subsystem) = case.pick_subsystem(pick)
  ranked = case.ranked_links()
  expect case.screen_after(["\t"]).rows
    == ranked.map(((source, link)) => link_row(drawn, source, link))

  listed = ranked.filter(((source, link)) => {
    (model.hazards_over(drawn, source, link) + [source, link.target]).any(
      at => case.is_in(subsystem, at)
    )
  })

  expect case.screen_after([keys, "\t"]).rows
    == listed.map(((source, link)) => link_row(drawn, source, link))
  if listed.is_empty() { return }

  row = row_pick % listed.size
  above = model.hazards_over(drawn, listed[row].0, listed[row].1)
  expect case.screen_after([keys, "\t", down.repeat(row), enter]).rows
    == case.hazards().filter(at => above.has(at)).map(at => hazard_row(drawn, at))
}

// `step` is the link that leads to the row, after the position of its source.
data TreeRow { at: Size, step: (Size, Link)?, is_repeat: Bool }

fn add_tree(edit rows: List<TreeRow>, links: [(Size, Link)], at: Size, step: (Size, Link)?) {
  is_repeat = rows.any(row => row.at == at)
  rows.push(TreeRow { at, step, is_repeat })
  for (source, link) in links {
    if source == at and not is_repeat { add_tree(edit rows, links, link.target, (source, link)) }
  }
}

// Picks a hazard. Returns the keys that open it, and the rows that it should have.
fn Case.pick_hazard(self, pick: u8) -> (Text, List<TreeRow>) {
  hazards = @hazards()
  var rows = List<TreeRow>()
  add_tree(edit rows, @links(), hazards[pick % hazards.size], none)
  (down.repeat(pick % hazards.size) + enter, rows)
}

fn TreeRow.has_stale_link(self, drawn: Dossier) -> Bool {
  @step is some((source, link)) and model.is_old(drawn, source, link)
}

fn evidence(drawn: Dossier, at: Size) -> Str {
  item = drawn.items[at]
  if model.passes(item) { return "✓ passed" }
  if model.has_failed(item) { return "✗ failed" }
  if model.is_outdated(item) { return "~ old result" }
  if item.kind is :test { return "? never run" }
  if item.kind is :requirement and item.links.is_empty() { return "? no test" }
  badge(model.status(drawn, at))
}

fn TreeRow.line(self, drawn: Dossier) -> Text {
  item = drawn.items[@at]
  name = if @is_repeat {
    "↑ {item.id} (also above)"
  } else {
    "{if item.links.is_empty() { "•" } else { "▾" }} {item.id}"
  }

  link = if @has_stale_link(drawn) { " ~ stale" } else if @step is none { "" } else { " current" }
  "{name} {item.title}{link} {evidence(drawn, @at)}"
}

fn findings(drawn: Dossier, at: Size) -> Text {
  if drawn.items[at].links.is_empty() { return "? No requirement answers this hazard." }
  counts = model.counts(drawn, [at])
  flaws = [
    ("✗", counts.failing.with_noun("failing test", "failing tests")),
    ("?", counts.dead_ends.with_noun("requirement with no test", "requirements with no test")),
    ("?", counts.never_run.with_noun("test never run", "tests never run")),
    ("~", counts.stale_links.with_noun("stale link", "stale links")),
    ("~", counts.outdated.with_noun("test not run since revised", "tests not run since revised")),
  ]
  found = flaws.filter(((_, words)) => not words.starts_with("0 "))
  if found.is_empty() { return "✓ Every branch ends in a current passing test." }
  found.map(((mark, words)) => "{mark} {words}").join(" ")
}

test "an opened hazard has the model's tree and flaws, and n goes round them all" (
  seed: u64,
  pick: u8,
) {
  case = Case.new(seed)
  drawn = case.drawn
  (keys, rows) = case.pick_hazard(pick)
  screen = case.screen_after([keys])
  expect screen.rows == rows.map(row => row.line(drawn))

  hazard = drawn.items[rows[0].at]
  counts = model.counts(drawn, [rows[0].at])
  tests = "{counts.passing} of {counts.tests.with_noun("test", "tests")} passing"
  expect screen.heading
    == "{hazard.id} · {subsystem_of(hazard)} · {tests} {findings(drawn, rows[0].at)}"

  flaws = rows.filter(row => {
    item = drawn.items[row.at]
    row.has_stale_link(drawn)
      or item.links.is_empty() and not row.is_repeat and not model.passes(item)
  })

  expect flaws.is_empty() == (model.status(drawn, rows[0].at) is :supported)
  for index, flaw in flaws + flaws.first_items(1) {
    frame = frame_of(case.review, [keys, "n".repeat(index + 1)], size: large)
    expect squeezed(ui.highlighted_text(frame)).ends_with(flaw.line(drawn))
  }
}

fn newest_first(item: Item) -> List<Revision> {
  item.revisions.sorted_by(revision => -revision.number)
}

fn revisions_since(item: Item, number: Int) -> List<Text> {
  newest_first(item)
    .filter(revision => revision.number > number)
    .map(revision => "{item.id} rev {revision.number}, {revision.date}: {revision.change}")
}

fn result_lines(item: Item) -> List<Text> {
  if model.late_failures(item).map(run => (run.date, run.revision)).max() is some((date, number)) {
    return ["✗ Rev {number} failed on {date}, after rev {model.newest(item)}'s pass."]
  }

  last_runs = newest_first(item).filter_map(revision => model.last_run(item, revision.number))
  run = last_runs.first() else return ["? This test has never been run."]
  words = "Rev {run.revision} {run.outcome.name}ed on {run.date}"
  if model.passes(item) { return ["✓ {words}."] }
  if model.has_failed(item) { return ["✗ {words}."] }
  ["~ {words}, but rev {model.newest(item)} hasn't been run."] + revisions_since(item, run.revision)
}

fn approval_lines(drawn: Dossier, source: Size, link: Link) -> List<Text> {
  (from, to) = (drawn.items[source], drawn.items[link.target])
  verdict = if model.is_old(drawn, source, link) { "~ Stale" } else { "Current" }
  ends = "{from.id} rev {link.source_revision} → {to.id} rev {link.target_revision}"
  ["{verdict} link, approved for {ends}"]
    + revisions_since(from, link.source_revision)
    + revisions_since(to, link.target_revision)
}

test "each row of an opened hazard shows the run and the revisions behind its verdict" (
  seed: u64,
  pick: u8,
) {
  case = Case.new(seed)
  (keys, rows) = case.pick_hazard(pick)
  for index, row in rows {
    item = case.drawn.items[row.at]
    var lines: List<Text> = [item.title]
    if item.kind is :test { lines += result_lines(item) }
    if row.step is some((source, link)) { lines += approval_lines(case.drawn, source, link) }
    expect case.screen_after([keys, down.repeat(index)]).details == lines
  }
}

// Leaves out the screen that shows around the dialog.
fn history_lines(text: Str) -> List<Text> {
  lines = text.lines()
  top = lines.find_where(line => line.contains("╭ History")) else panic("the dialog is open")
  left = lines[top].cut_text("╭ History").0.char_count()
  right = lines[top].cut_text("╮").0.char_count()
  below = lines[top + 1..].map(line => line.char_list())
  height = below.find_where(chars => chars[left] == '╰') else panic("it fits on the screen")
  below[..height].map(chars => squeezed(chars[left + 1..right].map(char => "{char}").join("")))
}

fn history_of(item: Item) -> List<Text> {
  var lines: List<Text> = ["{item.id} {item.title}", "{item.kind.name} · {subsystem_of(item)}"]
  for revision in newest_first(item) {
    lines.push("rev {revision.number}, {revision.date}: {revision.change}")
    for run in item.runs.sorted_by(each => (-each.date.day_number(), each.outcome is :pass)) {
      if run.revision == revision.number { lines.push("{run.outcome.name}ed on {run.date}") }
    }
  }

  lines
}

test "a history has every revision and every run, newest first" (seed: u64, pick: u8) {
  case = Case.new(seed)
  (keys, rows) = case.pick_hazard(pick)
  frame = frame_of(case.review, [keys, down.repeat(rows.size - 1), "h"], size: large)
  expect history_lines(frame.text()) == history_of(case.drawn.items[rows[rows.size - 1].at])
}

test "every requirement and test is in a hazard's tree or listed once as untraced, never both" (
  seed: u64,
) {
  case = Case.new(seed)
  hazards = case.screen_after([])
  trees =
    List.filled_by(hazards.rows.size, row => case.screen_after([down.repeat(row), enter]).rows)
  after_u = case.screen_after(["u"])
  untraced: List<Text> = if after_u == hazards { [] } else { after_u.rows }
  for item in case.drawn.items.filter(each => each.kind is not :hazard) {
    is_in_a_tree = trees.any(rows => rows.any(row => row.words().has(Str(item.id))))
    times_listed = untraced.count(row => row.words().has(Str(item.id)))
    expect times_listed == if is_in_a_tree { 0 } else { 1 }
  }
}

test "the untraced items are the model's, with failing tests first, from either list and under any filter" (
  seed: u64,
  pick: u8,
  status: StatusChoice,
) {
  case = Case.new(seed)
  drawn = case.drawn
  (subsystem, _) = case.pick_subsystem(pick)
  keys = "{subsystem}t{down.repeat(Int(status))}{enter}{each("", "\t", "\t\t")}"
  before = case.screen_after([keys])
  untraced = case.untraced()
  if untraced.is_empty() {
    expect case.screen_after([keys, "u"]) == before
    return
  }

  listed = untraced.filter(at => model.has_failed(drawn.items[at]))
    + untraced.filter(at => not model.has_failed(drawn.items[at]))
  expect case.screen_after([keys, "u"]).rows == listed.map(at => {
    item = drawn.items[at]
    "{item.id} {item.title} {subsystem_of(item)} {evidence(drawn, at)}"
  })

  expect case.screen_after([keys, "u", escape]) == before

  row = pick % listed.size
  frame = frame_of(case.review, [keys, "u", down.repeat(row), "h"], size: large)
  expect history_lines(frame.text()) == history_of(drawn.items[listed[row]])
}

fn Case.chores(self) -> List<Chore> {
  (items, links) = (@items(), @ranked_links())
  model.chores(@drawn).sorted_by(chore => {
    place = if chore.link is some(link) {
      links.find((chore.at, link))
    } else {
      items.find(chore.at)
    }

    (
      -model.hazards_for(@drawn, chore).size,
      -model.alone(@drawn, chore),
      model.chore_names.find(chore.name) else panic("it's in the table"),
      place else panic("it's in the files"),
    )
  })
}

fn Case.hazards_for(self, chore: Chore) -> List<Size> {
  above = model.hazards_for(@drawn, chore)
  @hazards().filter(at => above.has(at))
}

fn Case.older_passes(self, chore: Chore) -> List<Size> {
  link = chore.link else return []
  @items().filter(at => model.is_older_pass(@drawn, chore.at, link, at))
}

fn Case.ids(self, positions: [Size]) -> Text {
  positions.map(at => Text(@drawn.items[at].id)).join("; ")
}

test "the printed jobs are the model's, each once and in order" (seed: u64) {
  case = Case.new(seed)
  expect printed_jobs(case.review).lines()[1..].map(line => Text(line))
    == case.chores().map(chore => {
      item = case.drawn.items[chore.at]
      to = if chore.link is some(link) { case.ids([link.target]) } else { "" }
      hazards = case.hazards_for(chore)
      counts = "{hazards.size},{model.alone(case.drawn, chore)}"
      lists = "{case.ids(hazards)},{case.ids(case.older_passes(chore))}"
      "{chore.name},{item.id},{to},{item.title},{item.subsystem},{counts},{lists}"
    })
}

// The positions of a job's item, or of its link's two ends.
fn items_of(chore: Chore) -> List<Size> {
  if chore.link is some(link) { [chore.at, link.target] } else { [chore.at] }
}

fn job_row(drawn: Dossier, chore: Chore, is_ticked: Bool = false) -> Text {
  counts = "{model.hazards_for(drawn, chore).size} {model.alone(drawn, chore)}"
  ids = items_of(chore).map(at => Text(drawn.items[at].id)).join(" → ")
  "{if is_ticked { "[x]" } else { "[ ]" }} {counts} {chore.name} {ids} {drawn.items[chore.at].title}"
}

// Picks a row of the Work screen's subsystem menu. Returns the keys that choose it from that
// screen, and the jobs that should then be listed.
fn Case.pick_jobs(self, pick: u8) -> (Text, List<Chore>) {
  chores = @chores()
  items = @hazards() + chores.flat_map(chore => items_of(chore))
  names = Set.of(items.map(at => "{subsystem_of(@drawn.items[at])}")).keys()
  offers: List<Text> = ["all"] + names.sorted_by(name => name.lower_ascii())
  row = pick % offers.size
  listed = chores.filter(chore => {
    (items_of(chore) + @hazards_for(chore)).any(at => @is_in(offers[row], at))
  })

  ("s{home}{down.repeat(row)}{enter}", listed)
}

test "the jobs on the screen are the model's, under any filter" (
  seed: u64,
  pick: u8,
  status: StatusChoice,
) {
  case = Case.new(seed)
  chores = case.chores()
  expect case.screen_after(["\t\t"]).rows == chores.map(chore => job_row(case.drawn, chore))

  (keys, listed) = case.pick_jobs(pick)
  screen = case.screen_after(["t", down.repeat(Int(status)), enter, "\t\t", keys])
  expect screen.rows == listed.map(chore => job_row(case.drawn, chore))

  hidden = (chores.size - listed.size).with_noun("job", "jobs")
  expect screen.heading.contains(" {listed.size.with_noun("job", "jobs")} listed · {hidden} hidden")
}

test "each job opens to its hazards, and one of those opens at the flaw" (seed: u64, pick: u8) {
  case = Case.new(seed)
  for row, chore in case.chores() {
    keys = "\t\t{down.repeat(row)}{enter}"
    hazards = case.hazards_for(chore)
    expect case.screen_after([keys]).rows == hazards.map(at => hazard_row(case.drawn, at))
    if hazards.is_empty() { continue }

    var tree = List<TreeRow>()
    add_tree(edit tree, case.links(), hazards[pick % hazards.size], none)
    flaw = tree.first_where(each => {
      if chore.link is some(link) {
        each.step == some((chore.at, link))
      } else {
        each.at == chore.at
      }
    }) else panic("the flaw is beneath its hazard")

    frame = frame_of(case.review, [keys, down.repeat(pick % hazards.size), enter], size: large)
    expect squeezed(ui.highlighted_text(frame)).ends_with(flaw.line(case.drawn))
  }
}

test "each job's details have the model's run, or its older passes and revisions" (seed: u64) {
  case = Case.new(seed)
  for row, chore in case.chores() {
    item = case.drawn.items[chore.at]
    var lines: List<Text> = [item.title]
    if chore.link is some(link) {
      older = case.older_passes(chore)
      count = older.size.with_noun("older pass", "older passes")
      lines.push(if older.is_empty() { count } else { "{count}: {case.ids(older)}" })
      lines += approval_lines(case.drawn, chore.at, link)
    } else {
      lines += match item.kind {
        :test => result_lines(item)
        :requirement => ["? No test checks this requirement."]
        :hazard => ["? No requirement answers this hazard."]
      }
    }

    expect case.screen_after(["\t\t", down.repeat(row)]).details == lines
  }
}

// The index of a row or of a subsystem comes from a u8.
type Step = tick(u8) | narrow(u8) | clear | go_round
type Steps = List<Step> where it.size <= 10

test "the forecast is what the files would support with the ticked jobs done, after any steps" (
  seed: u64,
  steps: Steps,
) {
  case = Case.new(seed)
  var keys: List<Text> = ["\t\t"], listed = case.chores(), ticked = List<Chore>()
  for step in steps {
    match step {
      :tick(pick) => if not listed.is_empty() {
        chore = listed[pick % listed.size]
        if ticked.find(chore) is some(at) { _ = ticked.remove(at) } else { ticked.push(chore) }
        keys.push("{home}{down.repeat(pick % listed.size)} ")
      }
      :narrow(pick) => {
        (choice, left) = case.pick_jobs(pick)
        keys.push(choice)
        listed = left
      }
      :clear => {
        ticked.clear()
        keys.push("c")
      }
      :go_round => keys.push("\t\t\t")
    }
  }

  var files = copy case.files
  for chore in ticked { record_as_done(edit files, case.drawn, chore) }
  after = sample.review_of(files).dossier
  hazards =
    List.filled_by(after.items.size, at => Size(at)).filter(at => after.items[at].kind is :hazard)
  supported = hazards.count(at => model.status(after, at) is :supported)

  screen = case.screen_after([keys.join("")])
  expect screen.rows == listed.map(chore => job_row(case.drawn, chore, ticked.has(chore)))
  expect screen.heading.contains(
    " {ticked.size} ticked, {ticked.count(chore => not listed.has(chore))} of those hidden "
      + "Forecast: {supported} of {hazards.size} hazards would be supported"
  )

  other = each("\ta", "\t\ta")
  expect case.screen_after([keys.join(""), other]).rows == case.screen_after(["\t\t", other]).rows
}
