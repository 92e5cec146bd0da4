// Finds everything that's beneath some items, and the hazards that are above one.
import ./dossier { Dossier, reaches }
import ./item { Item, Link }

pub spec fn is_beneath(dossier: Dossier, tops: [Size], at: Int) -> Bool {
  any top in tops { reaches(dossier, top, at) }
}

// Returns those items and everything beneath them. Each is there once, however many paths lead to
// it.
pub fn beneath(dossier: Dossier, tops: [Size]) -> List<Size> {
  require every top in tops { top < dossier.items.size }
  claim every at in result { at < dossier.items.size }
  claim result.all_distinct(at => at)
  claim every at in 0..dossier.items.size { result.has(at) == is_beneath(dossier, tops, at) }

  var walk = Walk { found: [], is_found: List.filled(dossier.items.size, false) }
  for index, top in tops {
    invariant every earlier in tops[..index] { walk.is_found[earlier] }

    walk.visit(top)
  }

  var done: Size = 0
  while done < walk.found.size {
    invariant every at in walk.found { is_beneath(dossier, tops, at) }
    invariant every index in 0..done {
      has_targets(dossier.items[walk.found[index]], walk.is_found)
    }

    source = walk.found[done]
    proof links_lead_beneath(dossier, tops, source)
    walk.visit_targets(dossier.items[source])
    done += 1
  }

  prove every top in tops {
    every at in 0..dossier.items.size {
      if reaches(dossier, top, at) { walk.is_found[at] }
    }
  } by {
    marks_all_beneath(dossier, walk.is_found, top)
  }

  walk.found
}

// The items that a search has met, both in order and as a flag for each position.
type Walk { found: List<Size>, is_found: List<Bool> }
  claim @found.all_distinct(at => at)
  claim every at in @found { at < @is_found.size }
  claim every at, is_found in @is_found { is_found == @found.has(at) }

spec fn has_targets(item: Item, is_found: [Bool]) -> Bool {
  every link in item.links { link.target < is_found.size and is_found[link.target] }
}

fn Walk.visit(edit self, at: Size) {
  require at < @is_found.size
  claim @is_found == (old @is_found).with_item_at(at, true)
  claim @found == if (old @is_found)[at] { old @found } else { old @found + [at] }

  if @is_found[at] { return }
  @is_found[at] = true
  @found.push(at)
}

fn Walk.visit_targets(edit self, item: Item) {
  proved require every link in item.links { link.target < @is_found.size }
  claim @is_found.size == old @is_found.size and has_targets(item, @is_found)
  claim (old @found).is_prefix_of(@found)
  claim every at, was_found in old @is_found {
    if was_found { @is_found[at] }
  }

  claim every at in @found {
    (old @found).has(at) or any link in item.links { link.target == at }
  }

  for link in item.links { @visit(link.target) }
}

proof fn reaches_further(dossier: Dossier, top: Size, source: Size, link: Link) {
  require source < dossier.items.size, reaches(dossier, top, source)
  require dossier.items[source].links.has(link)
  claim reaches(dossier, top, link.target)
  decreases top

  if top == source { return }
  links = dossier.items[top].links
  if links.first_where(first => reaches(dossier, first.target, source)) is some(first) {
    reaches_further(dossier, first.target, source, link)
  }
}

proof fn links_lead_beneath(dossier: Dossier, tops: [Size], source: Size) {
  require source < dossier.items.size, is_beneath(dossier, tops, source)
  claim every link in dossier.items[source].links { is_beneath(dossier, tops, link.target) }

  if tops.first_where(top => reaches(dossier, top, source)) is some(top) {
    prove every link in dossier.items[source].links { reaches(dossier, top, link.target) } by {
      reaches_further(dossier, top, source, link)
    }
  }
}

// If no link leads out of the marked items, they include all that's beneath any one of them.
proof fn marks_all_beneath(dossier: Dossier, is_marked: [Bool], top: Size) {
  require is_marked.size == dossier.items.size, top < is_marked.size, is_marked[top]
  require every at, item in dossier.items {
    if is_marked[at] { has_targets(item, is_marked) }
  }

  claim every at in 0..is_marked.size {
    if reaches(dossier, top, at) { is_marked[at] }
  }

  decreases top

  prove every link in dossier.items[top].links {
    every at in 0..is_marked.size {
      if reaches(dossier, link.target, at) { is_marked[at] }
    }
  } by {
    marks_all_beneath(dossier, is_marked, link.target)
  }
}

pub spec fn is_hazard_above(dossier: Dossier, top: Int, at: Int) -> Bool {
  reaches(dossier, top, at) and dossier.items[top].kind is :hazard
}

// Whether `hazards` has each hazard above that item exactly once, among the first `size` items.
pub spec fn lists_hazards_above(dossier: Dossier, at: Int, hazards: [Size], size: Int) -> Bool {
  hazards.all_distinct(top => top)
    and (every top in hazards { top < size })
    and every top in 0..size { hazards.has(top) == is_hazard_above(dossier, top, at) }
}

// Returns the hazards above each wanted item. Keeping them for every item could take memory in
// proportion to the items times the hazards.
pub fn hazards_above(dossier: Dossier, is_wanted: [Bool]) -> List<List<Size>> {
  require is_wanted.size == dossier.items.size
  claim result.size == dossier.items.size
  claim every at, hazards in result {
    if is_wanted[at] {
      lists_hazards_above(dossier, at, hazards, dossier.items.size)
    }
  }

  var above = List.filled(dossier.items.size, List<Size>())
  for top, item in dossier.items {
    invariant every at, hazards in above {
      if is_wanted[at] { lists_hazards_above(dossier, at, hazards, top) }
    }

    if item.kind is not :hazard { continue }
    found = beneath(dossier, [top])
    spec before = above
    for index, at in found {
      invariant every other, hazards in above {
        hazards
          == if is_wanted[other] and found[..index].has(other) {
            before[other] + [top]
          } else {
            before[other]
          }
      }

      if is_wanted[at] { above[at].push(top) }
    }
  }

  above
}
