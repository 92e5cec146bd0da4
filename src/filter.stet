// Chooses which rows are listed. It can't change a status or a count, since it only reads a Review.
import ./review { Hazard, Review }

// The last three match a hazard that has such a flaw anywhere, even if its status is a worse one.
// Otherwise a search for stale evidence would miss the hazards that also have a failing test.
pub table StatusChoice | title: Str {
  either               | "all"
  supported            | "supported"
  unsupported          | "not supported"
  failing              | "anything failing"
  untested             | "anything untested"
  stale                | "anything stale"
}

// `subsystem` is none to allow all of them.
pub data Filter { subsystem: Text? = none, status: StatusChoice = :either }

fn Filter.allows_subsystem_of(self, review: Review, at: Size) -> Bool {
  @subsystem is none or @subsystem == some(review.dossier.items[at].subsystem)
}

fn Filter.allows_status_of(self, review: Review, hazard: Hazard) -> Bool {
  tally = hazard.tally
  match @status {
    :either => true
    :supported => review.statuses[hazard.at] is :supported
    :unsupported => review.statuses[hazard.at] is not :supported
    :failing => tally.failing > 0
    :untested => tally.never_run > 0 or tally.dead_ends > 0
    :stale => tally.stale_links > 0 or tally.outdated > 0
  }
}

pub fn Filter.hazards(self, review: Review) -> List<Hazard> {
  review.hazards.filter(hazard => {
    @allows_subsystem_of(review, hazard.at) and @allows_status_of(review, hazard)
  })
}

// Returns each subsystem once, in alphabetical order.
pub fn subsystems(review: Review) -> List<Text> {
  var names = Set<Text>()
  for hazard in review.hazards { names.add(review.dossier.items[hazard.at].subsystem) }
  names.keys().sorted_by(name => name.lower_ascii())
}
