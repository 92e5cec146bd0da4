// A flaw is one thing that's wrong in one place, however many hazards reach it.
import ./dossier { Dossier, LinkId, is_out_of_date, reaches }
import ./item { Item, has_current_pass }
import ./tally { is_passing_test }

// Either the position of an item where a branch ends without a current pass, or a stale link.
pub type Flaw = end(Size) | link(LinkId)

// The position of the item that has the flaw, which for a link is its upper end.
pub fn Flaw.at(self) -> Size {
  match self {
    :end(at) => at
    :link(id) => id.source
  }
}

// The positions of its item, or of a link's two ends.
pub fn Flaw.items(self, dossier: Dossier) -> List<Size> {
  match self {
    :end(at) => [at]
    :link(id) => copy dossier.ends(id)[..]
  }
}

pub spec fn names_stale_link(dossier: Dossier, id: LinkId) -> Bool {
  id.source < dossier.items.size
    and id.index < dossier.items[id.source].links.size
    and is_out_of_date(dossier, dossier.items[id.source], dossier.items[id.source].links[id.index])
}

pub spec fn is_flaw(dossier: Dossier, flaw: Flaw) -> Bool {
  match flaw {
    :end(at) => at < dossier.items.size
      and dossier.items[at].links.size == 0
      and not is_passing_test(dossier, at)
    :link(id) => names_stale_link(dossier, id)
  }
}

pub spec fn is_flaw_beneath(dossier: Dossier, top: Int, flaw: Flaw) -> Bool {
  is_flaw(dossier, flaw) and reaches(dossier, top, flaw.at())
}

// Nothing else is wrong beneath `top`.
pub spec fn is_only_flaw(dossier: Dossier, top: Int, flaw: Flaw) -> Bool {
  every other: Flaw {
    if is_flaw_beneath(dossier, top, other) { other == flaw }
  }
}

pub fn is_flawed_end(item: Item) -> Bool {
  claim result == (item.links.size == 0 and not (item.kind is :test and has_current_pass(item)))

  item.links.is_empty() and (item.kind is not :test or item.standing() is not :passing)
}

// Branch ends go by items.csv, and then links by the id that they start from.
pub spec fn is_listed_before(dossier: Dossier, first: Flaw, next: Flaw) -> Bool {
  first_item = dossier.items.get(first.at()) else return false
  next_item = dossier.items.get(next.at()) else return false
  match (first, next) {
    (:end(_), :end(_)) => first_item.row <= next_item.row
    (:link(_), :link(_)) => first_item.id <= next_item.id
    else => first is :end(_)
  }
}

pub fn all_flaws(dossier: Dossier) -> List<Flaw> {
  claim every flaw: Flaw { result.has(flaw) == is_flaw(dossier, flaw) }
  claim result.all_distinct(flaw => flaw)
  claim every j in 0..result.size {
    every i in 0..j { is_listed_before(dossier, result[i], result[j]) }
  }

  all = List.filled_by(dossier.items.size, at => Size(at))
  var ends = all.filter(at => is_flawed_end(dossier.items[at])), links = stale_ids(dossier)
  ends.sort_by_int(at => dossier.items[at].row)
  links.sort_by(id => Str(dossier.items[id.source].id))
  flaws = ends.map(at => Flaw.end(at)) + links.map(id => Flaw.link(id))
  prove every at in 0..all.size { all[at] == at and ends.has(at) == is_flaw(dossier, :end(at)) }
  prove every id: LinkId { links.has(id) == names_stale_link(dossier, id) }
  prove every index, at in ends { flaws[index] == :end(at) }
  prove every index, id in links { flaws[ends.size + index] == :link(id) }
  flaws
}

fn stale_ids(dossier: Dossier) -> List<LinkId> {
  claim every id: LinkId { result.has(id) == names_stale_link(dossier, id) }
  claim result.all_distinct(id => id)

  var ids = List<LinkId>()
  for source, item in dossier.items {
    for index, link in item.links {
      invariant every id: LinkId {
        ids.has(id)
          == ((id.source < source or id.source == source and id.index < index)
            and names_stale_link(dossier, id))
      }

      if dossier.is_stale(item, link) { ids.push(LinkId { source, index }) }
    }
  }

  ids
}

// The flaws beneath an item. A lone one is named, so that two paths to it don't make it two.
type Found = nothing | one(Flaw) | several

// Whether `found` sums up the flaws that pass that test.
spec fn describes(found: Found, is_there: fn(Flaw) -> Bool) -> Bool {
  match found {
    :nothing => every flaw: Flaw { not is_there(flaw) }
    :one(lone) => is_there(lone) and every flaw: Flaw {
      if is_there(flaw) { flaw == lone }
    }
    :several => any first: Flaw {
      is_there(first) and any second: Flaw { is_there(second) and first != second }
    }
  }
}

// The flaw is one of the item's first `count` links, or is beneath one of them.
spec fn is_down_links(dossier: Dossier, at: Size, count: Int, flaw: Flaw) -> Bool {
  if at >= dossier.items.size or not is_flaw(dossier, flaw) { return false }
  (flaw is :link(id) and id.source == at and id.index < count)
    or any index, link in dossier.items[at].links {
      index < count and reaches(dossier, link.target, flaw.at())
    }
}

fn joined(a: Found, b: Found) -> Found {
  if a is :nothing { b } else if b is :nothing or a == b { a } else { :several }
}

// `earlier` has what was found beneath the items before this one.
fn found_beneath(dossier: Dossier, at: Size, earlier: [Found]) -> Found {
  proved require at < dossier.items.size and earlier.size == at
  proved require every below, found in earlier {
    describes(found, flaw => is_flaw_beneath(dossier, below, flaw))
  }

  claim describes(result, flaw => is_flaw_beneath(dossier, at, flaw))

  item = dossier.items[at]
  if is_flawed_end(item) { return :one(:end(at)) }

  var found = Found.nothing
  for index, link in item.links {
    invariant describes(found, flaw => is_down_links(dossier, at, index, flaw))

    found = joined(found, earlier[link.target])
    if dossier.is_stale(item, link) {
      found = joined(found, :one(:link(LinkId { source: at, index })))
    }
  }

  found
}

// Returns whether each item has just one flaw beneath it, by its position.
pub fn one_flaw_short(dossier: Dossier) -> List<Bool> {
  claim result.size == dossier.items.size
  claim every top, is_short in result {
    every flaw: Flaw {
      if is_flaw_beneath(dossier, top, flaw) { is_short == is_only_flaw(dossier, top, flaw) }
    }
  }

  var all = List<Found>()
  for at in 0..dossier.items.size { all.push(found_beneath(dossier, at, all)) }

  all.map(found => found is :one(_))
}
