// Chooses which rows are listed. It can't change a status or a count, since it only reads a Review.
import ./review { Hazard, Review }

// The last three match a hazard that has such a flaw anywhere, even if its status is a worse one.
// Otherwise a search for stale evidence would miss the hazards that also have a failing test.
pub table StatusChoice | title: Str {
  either               | "all"
  supported            | "supported"
  unsupported          | "not supported"
  failing              | "anything failing"
  untested             | "anything untested"
  stale                | "anything stale"
}

// `subsystem` is none to allow all of them.
pub data Filter { subsystem: Text? = none, status: StatusChoice = :either }

fn Filter.allows_subsystem_of(self, review: Review, at: Size) -> Bool {
  @subsystem is none or @subsystem == some(review.dossier.items[at].subsystem)
}

fn Filter.allows_status_of(self, review: Review, hazard: Hazard) -> Bool {
  tally = hazard.tally
  match @status {
    :either => true
    :supported => review.statuses[hazard.at] is :supported
    :unsupported => review.statuses[hazard.at] is not :supported
    :failing => tally.failing > 0
    :untested => tally.never_run > 0 or tally.dead_ends > 0
    :stale => tally.stale_links > 0 or tally.outdated > 0
  }
}

pub fn Filter.hazards(self, review: Review) -> List<Hazard> {
  review.hazards.filter(hazard => {
    @allows_subsystem_of(review, hazard.at) and @allows_status_of(review, hazard)
  })
}

// Returns positions in the review's ranking. A link concerns the subsystems of its two ends, and of
// the hazards that it leaves unsupported. The status doesn't apply, since all of them are stale.
pub fn Filter.stale_links(self, review: Review) -> List<Size> {
  var listed = List<Size>()
  for place, stale in review.stale_links {
    is_allowed = review.dossier.ends(stale.id).any(at => @allows_subsystem_of(review, at))
      or stale.hazards.any(at => @allows_subsystem_of(review, at))
    if is_allowed { listed.push(place) }
  }

  listed
}

// Returns each subsystem that has a hazard or a stale link, in alphabetical order.
pub fn subsystems(review: Review) -> List<Text> {
  var names = Set<Text>()
  for hazard in review.hazards { names.add(review.dossier.items[hazard.at].subsystem) }
  for stale in review.stale_links {
    for at in review.dossier.ends(stale.id) { names.add(review.dossier.items[at].subsystem) }
  }

  names.keys().sorted_by(name => name.lower_ascii())
}
