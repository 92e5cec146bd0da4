// Works out how many hazards would be supported once some flaws are mended.
import ./dossier { Dossier, LinkId, is_out_of_date }
import ./flaw { Flaw, is_flaw_beneath, is_flawed_end }
import ./item { Item, Link, has_current_pass, is_current }
import ./support { is_supported }

// No flaw is left beneath that item.
spec fn is_cleared(dossier: Dossier, done: Set<Flaw>, top: Int) -> Bool {
  every flaw: Flaw {
    if is_flaw_beneath(dossier, top, flaw) { done.has(flaw) }
  }
}

spec fn is_hazard(dossier: Dossier, at: Int) -> Bool {
  0 <= at < dossier.items.size and dossier.items[at].kind is :hazard
}

// `is_exact` says what this means for the files.
pub fn supported_hazards(dossier: Dossier, done: Set<Flaw>) -> Size {
  claim result == range_list(0, dossier.items.size)
    .count(at => is_hazard(dossier, at) and is_cleared(dossier, done, at))

  var cleared = List<Bool>(), count: Size = 0
  for at, item in dossier.items {
    cleared.push(would_clear(dossier, done, at, cleared))
    if item.kind is :hazard and cleared[at] { count += 1 }
  }

  count
}

// `earlier` has the answers for the items before this one.
fn would_clear(dossier: Dossier, done: Set<Flaw>, at: Size, earlier: [Bool]) -> Bool {
  proved require at < dossier.items.size and earlier.size == at
  proved require every below, is_clear in earlier { is_clear == is_cleared(dossier, done, below) }
  claim result == is_cleared(dossier, done, at)

  item = dossier.items[at]
  if is_flawed_end(item) { return done.has(:end(at)) }

  for index, link in item.links {
    if not earlier[link.target] { return false }
    if dossier.is_stale(item, link) and not done.has(:link(LinkId { source: at, index })) {
      return false
    }
  }

  true
}

// The dossier that the files would give if they recorded some jobs as done. New branches bring new
// items, so `moved_to` has the position there of each item that was there before.
spec data Sequel { dossier: Dossier, moved_to: [Size] }

// The link joins the same items. It's been approved again if it's done, and is as it was otherwise.
spec fn records_link(after: Sequel, source: Item, was: Link, now: Link, is_done: Bool) -> Bool {
  if after.moved_to.get(was.target) != some(now.target) { return false }
  target = after.dossier.items.get(now.target) else return false
  if is_done {
    is_current(source, now.source_revision) and is_current(target, now.target_revision)
  } else {
    now.source_revision == was.source_revision and now.target_revision == was.target_revision
  }
}

// An end that's done has a new pass, or new branches that end in one. Nothing else has changed.
spec fn records_item(before: Dossier, done: Set<Flaw>, after: Sequel, at: Size) -> Bool {
  was = before.items.get(at) else return false
  moved = after.moved_to.get(at) else return false
  now = after.dossier.items.get(moved) else return false
  if now.kind != was.kind or now.revisions != was.revisions { return false }
  if was.links.size == 0 and done.has(:end(at)) {
    if was.kind is :test { return has_current_pass(now) }
    return now.links.size > 0 and every link in now.links {
      not is_out_of_date(after.dossier, now, link) and is_supported(after.dossier, link.target)
    }
  }

  now.runs == was.runs and now.links.size == was.links.size and every index, link in was.links {
    is_done = done.has(:link(LinkId { source: at, index }))
    records_link(after, now, link, now.links[index], is_done)
  }
}

spec fn records(before: Dossier, done: Set<Flaw>, after: Sequel) -> Bool {
  after.moved_to.size == before.items.size
    and every at in 0..before.items.size { records_item(before, done, after, at) }
}

// The forecast is exactly how many of the hazards would be supported, by the rule that the hazards
// screen uses, if the files recorded just those jobs as done.
pub proof fn is_exact(before: Dossier, done: Set<Flaw>, after: Sequel) {
  require records(before, done, after)
  claim supported_hazards(before, done) == range_list(0, before.items.size)
    .count(at => is_hazard(before, at) and is_supported(after.dossier, after.moved_to[at]))

  prove every at in 0..before.items.size {
    is_cleared(before, done, at) == is_supported(after.dossier, after.moved_to[at])
  } by {
    cleared_is_supported(before, done, after, at)
  }
}

proof fn cleared_is_supported(before: Dossier, done: Set<Flaw>, after: Sequel, at: Size) {
  require records(before, done, after), at < before.items.size
  claim is_cleared(before, done, at) == is_supported(after.dossier, after.moved_to[at])
  decreases at

  prove every link in before.items[at].links {
    is_cleared(before, done, link.target)
      == is_supported(after.dossier, after.moved_to[link.target])
  } by {
    cleared_is_supported(before, done, after, link.target)
  }
}
