// Ranks the stale links by how many hazards they leave unsupported.
import ./dossier { Dossier, LinkId, reaches }
import ./flaw { is_only_flaw, names_stale_link, one_flaw_short }
import ./reach { beneath }
import ./support { hides_no_flaw, is_supported }

pub data StaleLink {
  id: LinkId,
  // The hazards that have this link on one of their branches.
  hazards: List<Size>,
  // How many of those have nothing else wrong.
  sole_cause_of: Size,
}

pub spec fn is_hazard_above(dossier: Dossier, top: Int, at: Int) -> Bool {
  reaches(dossier, top, at) and dossier.items[top].kind is :hazard
}

// Whether `hazards` has each hazard above that item exactly once, among the first `size` items.
pub spec fn lists_hazards_above(dossier: Dossier, at: Int, hazards: [Size], size: Int) -> Bool {
  hazards.all_distinct(top => top)
    and (every top in hazards { top < size })
    and every top in 0..size { hazards.has(top) == is_hazard_above(dossier, top, at) }
}

// Every stale link is there once, with its own counts, and nothing else is.
pub spec fn lists_stale_links(dossier: Dossier, links: [StaleLink]) -> Bool {
  links.all_distinct(stale => stale.id)
    and (every id: LinkId {
      if names_stale_link(dossier, id) {
        any stale in links { stale.id == id }
      }
    })
    and every stale in links {
      names_stale_link(dossier, stale.id)
        and lists_hazards_above(dossier, stale.id.source, stale.hazards, dossier.items.size)
        and stale.sole_cause_of
          == stale.hazards.count(top => is_only_flaw(dossier, top, :link(stale.id)))
    }
}

// Of two links with as many hazards, the first holds back more of them alone, or else starts from
// an id that's no later.
pub spec fn breaks_ties(dossier: Dossier, first: StaleLink, next: StaleLink) -> Bool {
  if first.hazards.size != next.hazards.size { return true }
  if first.sole_cause_of != next.sole_cause_of { return first.sole_cause_of > next.sole_cause_of }
  first.id.source < dossier.items.size
    and next.id.source < dossier.items.size
    and dossier.items[first.id.source].id <= dossier.items[next.id.source].id
}

// No hazard is both shown as supported and counted against a stale link.
pub proof fn leaves_unsupported(dossier: Dossier, id: LinkId, top: Size) {
  require names_stale_link(dossier, id), is_hazard_above(dossier, top, id.source)
  claim not is_supported(dossier, top)

  if is_supported(dossier, top) { hides_no_flaw(dossier, top, id.source) }
}

pub fn rank(dossier: Dossier) -> List<StaleLink> {
  claim every stale in result { names_stale_link(dossier, stale.id) }
  claim every id: LinkId {
    if names_stale_link(dossier, id) {
      any stale in result { stale.id == id }
    }
  }

  claim result.all_distinct(stale => stale.id)
  claim every stale in result {
    lists_hazards_above(dossier, stale.id.source, stale.hazards, dossier.items.size)
  }

  claim every i in 1..result.size { result[i - 1].hazards.size >= result[i].hazards.size }
  claim every stale in result {
    stale.sole_cause_of == stale.hazards.count(top => is_only_flaw(dossier, top, :link(stale.id)))
  }

  claim every i in 1..result.size { breaks_ties(dossier, result[i - 1], result[i]) }

  ids = stale_ids(dossier)
  var is_wanted = List.filled(dossier.items.size, false)
  for id in ids { is_wanted[id.source] = true }
  above = hazards_above(dossier, is_wanted)

  is_one_flaw_short = one_flaw_short(dossier)
  var ranked = ids.map(id => StaleLink {
    id,
    hazards: above[id.source],
    sole_cause_of: above[id.source].count(hazard => is_one_flaw_short[hazard]),
  })

  ranked.sort_by(
    stale => (-stale.hazards.size, -stale.sole_cause_of, Str(dossier.items[stale.id.source].id))
  )
  ranked
}

fn stale_ids(dossier: Dossier) -> List<LinkId> {
  claim every id: LinkId { result.has(id) == names_stale_link(dossier, id) }
  claim result.all_distinct(id => id)

  var ids = List<LinkId>()
  for source, item in dossier.items {
    for index, link in item.links {
      invariant every id: LinkId {
        ids.has(id)
          == ((id.source < source or id.source == source and id.index < index)
            and names_stale_link(dossier, id))
      }

      if dossier.is_stale(item, link) { ids.push(LinkId { source, index }) }
    }
  }

  ids
}

// Returns the hazards above each wanted item. Keeping them for every item could take memory in
// proportion to the items times the hazards.
pub fn hazards_above(dossier: Dossier, is_wanted: [Bool]) -> List<List<Size>> {
  require is_wanted.size == dossier.items.size
  claim result.size == dossier.items.size
  claim every at, hazards in result {
    if is_wanted[at] {
      lists_hazards_above(dossier, at, hazards, dossier.items.size)
    }
  }

  var above = List.filled(dossier.items.size, List<Size>())
  for top, item in dossier.items {
    invariant every at, hazards in above {
      if is_wanted[at] { lists_hazards_above(dossier, at, hazards, top) }
    }

    if item.kind is not :hazard { continue }
    found = beneath(dossier, [top])
    spec before = above
    for index, at in found {
      invariant every other, hazards in above {
        hazards
          == if is_wanted[other] and found[..index].has(other) {
            before[other] + [top]
          } else {
            before[other]
          }
      }

      if is_wanted[at] { above[at].push(top) }
    }
  }

  above
}
