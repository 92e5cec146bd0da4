// A slow model of SPEC.md, which writes out every branch. It calls none of the program's functions.
import time { Date }
import ./dossier { Dossier }
import ./filter { StatusChoice }
import ./item { Item, Link, Run }
import ./support { Status }
import ./tally { Tally }

pub fn newest(item: Item) -> Int {
  item.revisions.map(revision => revision.number).sorted()[item.revisions.size - 1]
}

// `source` is the position of the item that the link starts from.
pub fn is_old(dossier: Dossier, source: Size, link: Link) -> Bool {
  link.source_revision != newest(dossier.items[source])
    or link.target_revision != newest(dossier.items[link.target])
}

// The run on the last day that the revision was run. If that day had a failure, it's the failure.
pub fn last_run(item: Item, revision: Int) -> Run? {
  runs = item.runs.filter(run => run.revision == revision)
  last_runs = runs.filter(run => runs.all(other => other.date <= run.date))
  failures = last_runs.filter(run => run.outcome == :fail)
  if last_runs.is_empty() { none } else { (failures + last_runs)[0] }
}

// If the current revision last passed, these are the earlier revisions' failures on later days.
pub fn late_failures(item: Item) -> List<Run> {
  last = last_run(item, newest(item)) else return []
  if last.outcome == :fail { return [] }
  item.runs.filter(
    run => run.revision < newest(item) and run.outcome == :fail and run.date > last.date
  )
}

pub fn passes(item: Item) -> Bool {
  last_run(item, newest(item))?.outcome == some(:pass) and late_failures(item).is_empty()
}

pub fn has_failed(item: Item) -> Bool {
  last_run(item, newest(item))?.outcome == some(:fail) or not late_failures(item).is_empty()
}

pub fn is_outdated(item: Item) -> Bool {
  not item.runs.is_empty() and last_run(item, newest(item)) is none
}

// `steps` has each link on the way, after the position of the item that it starts from.
pub data Branch { steps: List<(Size, Link)>, end: Size }

pub fn branches(dossier: Dossier, top: Size) -> List<Branch> {
  links = dossier.items[top].links
  if links.is_empty() { return [Branch { steps: [], end: top }] }

  var all = List<Branch>()
  for link in links {
    for branch in branches(dossier, link.target) {
      all.push(Branch { steps: branch.steps + [(top, link)], end: branch.end })
    }
  }

  all
}

pub fn is_sound(dossier: Dossier, branch: Branch) -> Bool {
  passes(dossier.items[branch.end])
    and not branch.steps.any(((source, link)) => is_old(dossier, source, link))
}

pub fn status(dossier: Dossier, top: Size) -> Status {
  all = branches(dossier, top)
  ends = all.map(branch => dossier.items[branch.end])
  if all.all(branch => is_sound(dossier, branch)) { return :supported }
  if ends.any(end => has_failed(end)) { return :failing }
  if ends.any(end => end.runs.is_empty()) { :untested } else { :stale }
}

pub fn counts(dossier: Dossier, tops: [Size]) -> Tally {
  all = tops.flat_map(top => branches(dossier, top))
  ends = Set.of(all.map(branch => branch.end))
  steps = Set.of(all.flat_map(branch => branch.steps))
  tests = ends.map(end => dossier.items[end]).filter(end => end.kind is :test)
  Tally {
    tests: tests.size,
    passing: tests.count(each => passes(each)),
    failing: tests.count(each => has_failed(each)),
    outdated: tests.count(each => is_outdated(each)),
    never_run: tests.count(each => each.runs.is_empty()),
    stale_links: steps.count(((source, link)) => is_old(dossier, source, link)),
    dead_ends: ends.size - tests.size,
  }
}

pub fn matches(dossier: Dossier, top: Size, choice: StatusChoice) -> Bool {
  all = branches(dossier, top)
  ends = all.map(branch => dossier.items[branch.end])
  match choice {
    :either => true
    :supported => all.all(branch => is_sound(dossier, branch))
    :unsupported => all.any(branch => not is_sound(dossier, branch))
    :failing => ends.any(end => has_failed(end))
    :untested => ends.any(end => end.runs.is_empty())
    :stale => ends.any(end => is_outdated(end))
      or all.any(branch => branch.steps.any(((source, link)) => is_old(dossier, source, link)))
  }
}

pub fn hazards_over(dossier: Dossier, source: Size, link: Link) -> List<Size> {
  var hazards = List<Size>()
  for top, item in dossier.items {
    if item.kind is not :hazard { continue }
    if branches(dossier, top).any(branch => branch.steps.has((source, link))) { hazards.push(top) }
  }

  hazards
}

// How many of the link's hazards would be supported if it were approved again.
pub fn mended_by(dossier: Dossier, source: Size, link: Link) -> Int {
  var items = dossier.items
  for edit each in items[source].links {
    if each != link { continue }
    each.source_revision = newest(dossier.items[source])
    each.target_revision = newest(dossier.items[link.target])
  }

  approved = Dossier { items }
  hazards_over(dossier, source, link).count(top => status(approved, top) is :supported)
}

// A requirement or a test that's on no branch of any hazard.
pub fn is_untraced(dossier: Dossier, at: Size) -> Bool {
  for top, item in dossier.items {
    if item.kind is not :hazard { continue }
    steps = branches(dossier, top).flat_map(branch => branch.steps)
    if steps.any(((_, link)) => link.target == at) { return false }
  }

  dossier.items[at].kind is not :hazard
}

// `link` is none for a job on the item itself. Otherwise `at` is the link's upper end.
pub data Chore { name: Text, at: Size, link: Link? = none }

pub const chore_names: List<Text> = [
  "fix", "add requirement", "add test", "run", "rerun", "review link",
]

pub fn chores(dossier: Dossier) -> List<Chore> {
  var all = List<Chore>()
  for at, item in dossier.items {
    applies = [
      has_failed(item),
      item.kind is :hazard and item.links.is_empty(),
      item.kind is :requirement and item.links.is_empty(),
      item.kind is :test and item.runs.is_empty(),
      is_outdated(item),
    ]
    for index, does_apply in applies {
      if does_apply { all.push(Chore { name: chore_names[index], at }) }
    }

    for link in item.links {
      if is_old(dossier, at, link) { all.push(Chore { name: "review link", at, link }) }
    }
  }

  all
}

pub fn hazards_for(dossier: Dossier, chore: Chore) -> List<Size> {
  if chore.link is some(link) { return hazards_over(dossier, chore.at, link) }
  List.filled_by(dossier.items.size, top => Size(top)).filter(top => {
    dossier.items[top].kind is :hazard
      and branches(dossier, top).any(branch => branch.end == chore.at)
  })
}

// How many of the job's hazards wait on no other job.
pub fn alone(dossier: Dossier, chore: Chore) -> Int {
  others = chores(dossier).filter(other => other != chore)
  waiting = others.flat_map(other => hazards_for(dossier, other))
  hazards_for(dossier, chore).count(top => not waiting.has(top))
}

fn newest_date(item: Item) -> Date {
  item.revisions.filter(revision => revision.number == newest(item))[0].date
}

pub fn is_older_pass(dossier: Dossier, source: Size, link: Link, at: Size) -> Bool {
  item = dossier.items[at]
  run = last_run(item, newest(item)) else return false
  passes(item)
    and branches(dossier, link.target).any(branch => branch.end == at)
    and [source, link.target].any(end => run.date < newest_date(dossier.items[end]))
}
