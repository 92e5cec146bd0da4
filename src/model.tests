// A slow model of SPEC.md, which writes out every branch. It's for dossiers from sketch.tests,
// where revision 2 is current and a test has at most one run.
import ./dossier { Dossier }
import ./item { Item, Link }

pub fn is_old(link: Link) -> Bool { link.source_revision == 1 or link.target_revision == 1 }

pub fn passes(item: Item) -> Bool {
  item.runs.any(run => run.revision == 2 and run.outcome == :pass)
}

pub fn has_failed(item: Item) -> Bool { item.runs.any(run => run.outcome == :fail) }

// `steps` has each link on the way, after the position of the item that it starts from.
pub data Branch { steps: List<(Size, Link)>, end: Size }

pub fn branches(dossier: Dossier, top: Size) -> List<Branch> {
  links = dossier.items[top].links
  if links.is_empty() { return [Branch { steps: [], end: top }] }

  var all = List<Branch>()
  for link in links {
    for branch in branches(dossier, link.target) {
      all.push(Branch { steps: branch.steps + [(top, link)], end: branch.end })
    }
  }

  all
}

pub fn is_sound(dossier: Dossier, branch: Branch) -> Bool {
  passes(dossier.items[branch.end]) and not branch.steps.any(((_, link)) => is_old(link))
}
