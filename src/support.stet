// Decides which hazards are supported, and what's wrong with the others.
import ./dossier { Dossier, is_out_of_date, reaches }
import ./item { Item, Standing, has_current_failure, has_current_pass }

// These go from best to worst. An item has the worst status that's found on any branch beneath it.
pub type Status = supported | stale | untested | failing

// Every branch from this item ends in a current passing test, and crosses no stale link.
pub spec fn is_supported(dossier: Dossier, at: Int) -> Bool {
  decreases at

  if not 0 <= at < dossier.items.size { return false }
  item = dossier.items[at]
  if item.kind is :test { return has_current_pass(item) }
  item.links.size > 0 and every link in item.links {
    not is_out_of_date(dossier, item, link) and is_supported(dossier, link.target)
  }
}

pub spec fn is_failing_end(item: Item) -> Bool { item.kind is :test and has_current_failure(item) }

// A test that was never run, or a hazard or a requirement that links to nothing.
pub spec fn is_untested_end(item: Item) -> Bool {
  if item.kind is :test { item.runs.size == 0 } else { item.links.size == 0 }
}

pub spec fn has_failing_branch(dossier: Dossier, top: Int) -> Bool {
  any at, item in dossier.items { reaches(dossier, top, at) and is_failing_end(item) }
}

pub spec fn has_untested_branch(dossier: Dossier, top: Int) -> Bool {
  any at, item in dossier.items { reaches(dossier, top, at) and is_untested_end(item) }
}

// The table of statuses in README.md.
pub spec fn deserved_status(dossier: Dossier, at: Int) -> Status {
  if has_failing_branch(dossier, at) { return :failing }
  if has_untested_branch(dossier, at) { return :untested }
  if is_supported(dossier, at) { :supported } else { :stale }
}

// What an auditor could point to: a stale link, or a branch that ends without a current pass.
pub spec fn has_flaw(dossier: Dossier, item: Item) -> Bool {
  if item.links.size == 0 { return not (item.kind is :test and has_current_pass(item)) }
  any link in item.links { is_out_of_date(dossier, item, link) }
}

// No flaw is hidden beneath a supported item, however deep it is and whatever else passes.
pub proof fn hides_no_flaw(dossier: Dossier, top: Size, below: Size) {
  require below < dossier.items.size, is_supported(dossier, top), reaches(dossier, top, below)
  claim not has_flaw(dossier, dossier.items[below])
  decreases top

  if top == below { return }
  if dossier.items[top].links.first_where(link => reaches(dossier, link.target, below))
      is some(link) {
    hides_no_flaw(dossier, link.target, below)
  }
}

pub table status_of_test(standing: Standing) -> Status {
  :passing   => :supported
  :outdated  => :stale
  :never_run => :untested
  :failing   => :failing
}

fn worse(a: Status, b: Status) -> Status {
  if Int(a) >= Int(b) { a } else { b }
}

// `earlier` has the statuses of the items before this one.
fn status_of(dossier: Dossier, at: Size, earlier: [Status]) -> Status {
  proved require at < dossier.items.size and earlier.size == at
  proved require every below, status in earlier { is_right(dossier, below, status) }
  claim is_right(dossier, at, result)

  item = dossier.items[at]
  proof flaws_pass_up(dossier, at)
  if item.kind is :test { return status_of_test(item.standing()) }
  if item.links.is_empty() { return :untested }

  var status = Status.supported
  for index, link in item.links {
    invariant (status is :failing)
      == any done in item.links[..index] { earlier[done.target] is :failing }
    invariant (status is :failing | :untested)
      == any done in item.links[..index] { earlier[done.target] is :failing | :untested }
    invariant (status is :supported) == every done in item.links[..index] {
      earlier[done.target] is :supported and not is_out_of_date(dossier, item, done)
    }

    status = worse(status, earlier[link.target])
    if dossier.is_stale(item, link) { status = worse(status, :stale) }
  }

  status
}

spec fn is_right(dossier: Dossier, at: Int, status: Status) -> Bool {
  status == deserved_status(dossier, at) and (status is :supported) == is_supported(dossier, at)
}

proof fn flaws_pass_up(dossier: Dossier, top: Size) {
  require top < dossier.items.size

  spec item = dossier.items[top]
  claim has_failing_branch(dossier, top)
    == (is_failing_end(item) or any link in item.links { has_failing_branch(dossier, link.target) })
  claim has_untested_branch(dossier, top)
    == (is_untested_end(item)
      or any link in item.links { has_untested_branch(dossier, link.target) })
}

// Returns the status of each item, by its position.
pub fn statuses(dossier: Dossier) -> List<Status> {
  claim result.size == dossier.items.size
  claim every at, status in result { (status is :supported) == is_supported(dossier, at) }
  claim every at, status in result { status == deserved_status(dossier, at) }

  var found = List<Status>()
  for at in 0..dossier.items.size { found.push(status_of(dossier, at, found)) }

  found
}
