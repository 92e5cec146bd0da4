// Decides which hazards are supported, and what's wrong with the others.
import ./dossier { Dossier, is_out_of_date, reaches }
import ./item { Item, Standing, has_current_pass }

// These go from best to worst. An item has the worst status that's found on any branch beneath it.
pub type Status = supported | stale | untested | failing

// Every branch from this item ends in a current passing test, and crosses no stale link.
pub spec fn is_supported(dossier: Dossier, at: Int) -> Bool {
  decreases at

  if not 0 <= at < dossier.items.size { return false }
  item = dossier.items[at]
  if item.kind is :test { return has_current_pass(item) }
  item.links.size > 0 and every link in item.links {
    not is_out_of_date(dossier, item, link) and is_supported(dossier, link.target)
  }
}

// What an auditor could point to: a stale link, or a branch that ends without a current pass.
pub spec fn has_flaw(dossier: Dossier, item: Item) -> Bool {
  if item.links.size == 0 { return not (item.kind is :test and has_current_pass(item)) }
  any link in item.links { is_out_of_date(dossier, item, link) }
}

// No flaw is hidden beneath a supported item, however deep it is and whatever else passes.
pub proof fn hides_no_flaw(dossier: Dossier, top: Size, below: Size) {
  require below < dossier.items.size, is_supported(dossier, top), reaches(dossier, top, below)
  claim not has_flaw(dossier, dossier.items[below])
  decreases top

  if top == below { return }
  if dossier.items[top].links.first_where(link => reaches(dossier, link.target, below))
      is some(link) {
    hides_no_flaw(dossier, link.target, below)
  }
}

pub table status_of_test(standing: Standing) -> Status {
  :passing   => :supported
  :outdated  => :stale
  :never_run => :untested
  :failing   => :failing
}

fn worse(a: Status, b: Status) -> Status {
  if Int(a) >= Int(b) { a } else { b }
}

// `earlier` has the statuses of the items before this one.
fn status_of(dossier: Dossier, item: Item, earlier: [Status]) -> Status {
  if item.kind is :test { return status_of_test(item.standing()) }
  if item.links.is_empty() { return :untested }

  var status = Status.supported
  for link in item.links {
    status = worse(status, earlier[link.target])
    if dossier.is_stale(item, link) { status = worse(status, :stale) }
  }

  status
}

// Returns the status of each item, by its position.
pub fn statuses(dossier: Dossier) -> List<Status> {
  claim result.size == dossier.items.size
  claim every at, status in result { (status is :supported) == is_supported(dossier, at) }

  var found = List<Status>()
  for item in dossier.items { found.push(status_of(dossier, item, found)) }
  found
}
