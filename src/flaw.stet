// A flaw is one thing that's wrong in one place, however many hazards reach it.
import ./dossier { Dossier, LinkId, is_out_of_date, reaches }
import ./item { Item, has_current_pass }
import ./tally { is_passing_test }

// Either the position of an item where a branch ends without a current pass, or a stale link.
pub type Flaw = end(Size) | link(LinkId)

// The position of the item that has the flaw, which for a link is its upper end.
pub fn Flaw.at(self) -> Size {
  match self {
    :end(at) => at
    :link(id) => id.source
  }
}

// The positions of its item, or of a link's two ends.
pub fn Flaw.items(self, dossier: Dossier) -> List<Size> {
  match self {
    :end(at) => [at]
    :link(id) => copy dossier.ends(id)[..]
  }
}

pub spec fn names_stale_link(dossier: Dossier, id: LinkId) -> Bool {
  id.source < dossier.items.size
    and id.index < dossier.items[id.source].links.size
    and is_out_of_date(dossier, dossier.items[id.source], dossier.items[id.source].links[id.index])
}

pub spec fn is_flaw(dossier: Dossier, flaw: Flaw) -> Bool {
  match flaw {
    :end(at) => at < dossier.items.size
      and dossier.items[at].links.size == 0
      and not is_passing_test(dossier, at)
    :link(id) => names_stale_link(dossier, id)
  }
}

pub spec fn is_flaw_beneath(dossier: Dossier, top: Int, flaw: Flaw) -> Bool {
  is_flaw(dossier, flaw) and reaches(dossier, top, flaw.at())
}

// Nothing else is wrong beneath `top`.
pub spec fn is_only_flaw(dossier: Dossier, top: Int, flaw: Flaw) -> Bool {
  every other: Flaw {
    if is_flaw_beneath(dossier, top, other) { other == flaw }
  }
}

pub fn is_flawed_end(item: Item) -> Bool {
  claim result == (item.links.size == 0 and not (item.kind is :test and has_current_pass(item)))

  item.links.is_empty() and (item.kind is not :test or item.standing() is not :passing)
}

// The flaws beneath an item. A lone one is named, so that two paths to it don't make it two.
type Found = nothing | one(Flaw) | several

// Whether `found` sums up the flaws that pass that test.
spec fn describes(found: Found, is_there: fn(Flaw) -> Bool) -> Bool {
  match found {
    :nothing => every flaw: Flaw { not is_there(flaw) }
    :one(lone) => is_there(lone) and every flaw: Flaw {
      if is_there(flaw) { flaw == lone }
    }
    :several => any first: Flaw {
      is_there(first) and any second: Flaw { is_there(second) and first != second }
    }
  }
}

// The flaw is one of the item's first `count` links, or is beneath one of them.
spec fn is_down_links(dossier: Dossier, at: Size, count: Int, flaw: Flaw) -> Bool {
  if at >= dossier.items.size or not is_flaw(dossier, flaw) { return false }
  (flaw is :link(id) and id.source == at and id.index < count)
    or any index, link in dossier.items[at].links {
      index < count and reaches(dossier, link.target, flaw.at())
    }
}

fn joined(a: Found, b: Found) -> Found {
  if a is :nothing { b } else if b is :nothing or a == b { a } else { :several }
}

// `earlier` has what was found beneath the items before this one.
fn found_beneath(dossier: Dossier, at: Size, earlier: [Found]) -> Found {
  proved require at < dossier.items.size and earlier.size == at
  proved require every below, found in earlier {
    describes(found, flaw => is_flaw_beneath(dossier, below, flaw))
  }

  claim describes(result, flaw => is_flaw_beneath(dossier, at, flaw))

  item = dossier.items[at]
  if is_flawed_end(item) { return :one(:end(at)) }

  var found = Found.nothing
  for index, link in item.links {
    invariant describes(found, flaw => is_down_links(dossier, at, index, flaw))

    found = joined(found, earlier[link.target])
    if dossier.is_stale(item, link) {
      found = joined(found, :one(:link(LinkId { source: at, index })))
    }
  }

  found
}

// Returns whether each item has just one flaw beneath it, by its position.
pub fn one_flaw_short(dossier: Dossier) -> List<Bool> {
  claim result.size == dossier.items.size
  claim every top, is_short in result {
    every flaw: Flaw {
      if is_flaw_beneath(dossier, top, flaw) { is_short == is_only_flaw(dossier, top, flaw) }
    }
  }

  var all = List<Found>()
  for at in 0..dossier.items.size { all.push(found_beneath(dossier, at, all)) }

  all.map(found => found is :one(_))
}
