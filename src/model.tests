// A slow model of SPEC.md, which writes out every branch. It calls none of the program's functions.
import ./dossier { Dossier }
import ./item { Item, Link, Run }
import ./support { Status }

pub fn newest(item: Item) -> Int {
  item.revisions.map(revision => revision.number).sorted()[item.revisions.size - 1]
}

// `source` is the position of the item that the link starts from.
pub fn is_old(dossier: Dossier, source: Size, link: Link) -> Bool {
  link.source_revision != newest(dossier.items[source])
    or link.target_revision != newest(dossier.items[link.target])
}

// The run on the last day that the revision was run. If that day had a failure, it's the failure.
pub fn last_run(item: Item, revision: Int) -> Run? {
  runs = item.runs.filter(run => run.revision == revision)
  last_runs = runs.filter(run => runs.all(other => other.date <= run.date))
  failures = last_runs.filter(run => run.outcome == :fail)
  if last_runs.is_empty() { none } else { (failures + last_runs)[0] }
}

pub fn passes(item: Item) -> Bool { last_run(item, newest(item))?.outcome == some(:pass) }

pub fn has_failed(item: Item) -> Bool { last_run(item, newest(item))?.outcome == some(:fail) }

pub fn is_outdated(item: Item) -> Bool {
  not item.runs.is_empty() and last_run(item, newest(item)) is none
}

// `steps` has each link on the way, after the position of the item that it starts from.
pub data Branch { steps: List<(Size, Link)>, end: Size }

pub fn branches(dossier: Dossier, top: Size) -> List<Branch> {
  links = dossier.items[top].links
  if links.is_empty() { return [Branch { steps: [], end: top }] }

  var all = List<Branch>()
  for link in links {
    for branch in branches(dossier, link.target) {
      all.push(Branch { steps: branch.steps + [(top, link)], end: branch.end })
    }
  }

  all
}

pub fn is_sound(dossier: Dossier, branch: Branch) -> Bool {
  passes(dossier.items[branch.end])
    and not branch.steps.any(((source, link)) => is_old(dossier, source, link))
}

pub fn status(dossier: Dossier, top: Size) -> Status {
  all = branches(dossier, top)
  ends = all.map(branch => dossier.items[branch.end])
  if all.all(branch => is_sound(dossier, branch)) { return :supported }
  if ends.any(end => has_failed(end)) { return :failing }
  if ends.any(end => end.runs.is_empty()) { :untested } else { :stale }
}
