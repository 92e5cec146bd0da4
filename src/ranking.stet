// Ranks the stale links by how many hazards they leave unsupported.
import ./dossier { Dossier, LinkId, reaches }
import ./flaw { is_only_flaw, names_stale_link, one_flaw_short }
import ./reach { beneath }
import ./support { hides_no_flaw, is_supported }

pub data StaleLink {
  id: LinkId,
  // The hazards that have this link on one of their branches.
  hazards: List<Size>,
  // How many of those have nothing else wrong.
  alone: Size,
}

// Every stale link is there once, with its own counts, and nothing else is.
pub spec fn lists_stale_links(dossier: Dossier, links: [StaleLink]) -> Bool {
  links.all_distinct(stale => stale.id)
    and (every id: LinkId {
      if names_stale_link(dossier, id) {
        any stale in links { stale.id == id }
      }
    })
    and every stale in links {
      names_stale_link(dossier, stale.id)
        and reach.lists_hazards_above(dossier, stale.id.source, stale.hazards, dossier.items.size)
        and stale.alone == stale.hazards.count(top => is_only_flaw(dossier, top, :link(stale.id)))
    }
}

// Of two links with as many hazards, the first holds back more of them alone, or else starts from
// an id that's no later.
pub spec fn breaks_ties(dossier: Dossier, first: StaleLink, next: StaleLink) -> Bool {
  if first.hazards.size != next.hazards.size { return true }
  if first.alone != next.alone { return first.alone > next.alone }
  first.id.source < dossier.items.size
    and next.id.source < dossier.items.size
    and dossier.items[first.id.source].id <= dossier.items[next.id.source].id
}

// No hazard is both shown as supported and counted against a stale link.
pub proof fn leaves_unsupported(dossier: Dossier, id: LinkId, top: Size) {
  require names_stale_link(dossier, id), reach.is_hazard_above(dossier, top, id.source)
  claim not is_supported(dossier, top)

  if is_supported(dossier, top) { hides_no_flaw(dossier, top, id.source) }
}

pub fn rank(dossier: Dossier) -> List<StaleLink> {
  claim every stale in result { names_stale_link(dossier, stale.id) }
  claim every id: LinkId {
    if names_stale_link(dossier, id) {
      any stale in result { stale.id == id }
    }
  }

  claim result.all_distinct(stale => stale.id)
  claim every stale in result {
    reach.lists_hazards_above(dossier, stale.id.source, stale.hazards, dossier.items.size)
  }

  claim every i in 1..result.size { result[i - 1].hazards.size >= result[i].hazards.size }
  claim every stale in result {
    stale.alone == stale.hazards.count(top => is_only_flaw(dossier, top, :link(stale.id)))
  }

  claim every i in 1..result.size { breaks_ties(dossier, result[i - 1], result[i]) }

  ids = stale_ids(dossier)
  var is_wanted = List.filled(dossier.items.size, false)
  for id in ids { is_wanted[id.source] = true }
  above = reach.hazards_above(dossier, is_wanted)

  is_one_flaw_short = one_flaw_short(dossier)
  var ranked = ids.map(id => StaleLink {
    id,
    hazards: above[id.source],
    alone: above[id.source].count(hazard => is_one_flaw_short[hazard]),
  })

  ranked.sort_by(
    stale => (-stale.hazards.size, -stale.alone, Str(dossier.items[stale.id.source].id))
  )
  ranked
}

fn stale_ids(dossier: Dossier) -> List<LinkId> {
  claim every id: LinkId { result.has(id) == names_stale_link(dossier, id) }
  claim result.all_distinct(id => id)

  var ids = List<LinkId>()
  for source, item in dossier.items {
    for index, link in item.links {
      invariant every id: LinkId {
        ids.has(id)
          == ((id.source < source or id.source == source and id.index < index)
            and names_stale_link(dossier, id))
      }

      if dossier.is_stale(item, link) { ids.push(LinkId { source, index }) }
    }
  }

  ids
}
