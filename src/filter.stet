// Chooses which rows are listed. It can't change a status or a count, since it only reads a Review.
import ./dossier { Dossier, LinkId }
import ./flaw { Flaw, names_stale_link }
import ./name { Name }
import ./ranking { link_of }
import ./reach { is_hazard_above }
import ./review { Hazard, Review }
import ./support { has_failing_branch, has_untested_branch, is_supported }
import ./tally { has_stale_branch }
import ./work { Job, is_job }

// The last three match a hazard that has such a flaw anywhere, even if its status is a worse one.
// Otherwise a search for stale evidence would miss the hazards that also have a failing test.
pub table StatusChoice | title: Str {
  either               | "all"
  supported            | "supported"
  unsupported          | "not supported"
  failing              | "anything failing"
  untested             | "anything untested"
  stale                | "anything stale"
}

// `subsystem` is none to allow all of them.
pub data Filter { subsystem: Name? = none, status: StatusChoice = :either }

pub spec fn is_in_subsystem(dossier: Dossier, filter: Filter, at: Int) -> Bool {
  0 <= at < dossier.items.size
    and (filter.subsystem is not some(name) or dossier.items[at].subsystem == name)
}

pub spec fn matches_hazard(dossier: Dossier, filter: Filter, at: Int) -> Bool {
  is_in_subsystem(dossier, filter, at) and match filter.status {
    :either => true
    :supported => is_supported(dossier, at)
    :unsupported => not is_supported(dossier, at)
    :failing => has_failing_branch(dossier, at)
    :untested => has_untested_branch(dossier, at)
    :stale => has_stale_branch(dossier, at)
  }
}

pub spec fn matches_link(dossier: Dossier, filter: Filter, id: LinkId) -> Bool {
  if not names_stale_link(dossier, id) { return false }
  is_in_subsystem(dossier, filter, id.source)
    or is_in_subsystem(dossier, filter, dossier.items[id.source].links[id.index].target)
    or any top in 0..dossier.items.size {
      is_hazard_above(dossier, top, id.source) and is_in_subsystem(dossier, filter, top)
    }
}

pub spec fn matches_job(dossier: Dossier, filter: Filter, flaw: Flaw) -> Bool {
  match flaw {
    :link(id) => matches_link(dossier, filter, id)
    :end(at) => is_in_subsystem(dossier, filter, at) or any top in 0..dossier.items.size {
      is_hazard_above(dossier, top, at) and is_in_subsystem(dossier, filter, top)
    }
  }
}

fn Filter.allows_subsystem_of(self, review: Review, at: Size) -> Bool {
  @subsystem is none or @subsystem == some(review.dossier.items[at].subsystem)
}

fn Filter.allows_status_of(self, review: Review, hazard: Hazard) -> Bool {
  tally = hazard.tally
  match @status {
    :either => true
    :supported => review.statuses[hazard.at] is :supported
    :unsupported => review.statuses[hazard.at] is not :supported
    :failing => tally.failing > 0
    :untested => tally.never_run > 0 or tally.dead_ends > 0
    :stale => tally.stale_links > 0 or tally.outdated > 0
  }
}

pub fn Filter.hazards(self, review: Review) -> List<Hazard> {
  claim result == review.hazards.filter(hazard => matches_hazard(review.dossier, self, hazard.at))

  review.hazards.filter(hazard => {
    @allows_subsystem_of(review, hazard.at) and @allows_status_of(review, hazard)
  })
}

// A job concerns the subsystems of its item or its link's two ends, and of the hazards that it
// leaves unsupported. The status doesn't apply.
fn Filter.allows_job(self, review: Review, job: Job) -> Bool {
  claim if is_job(review.dossier, job) { result == matches_job(review.dossier, self, job.flaw) }

  @allows_subsystem_of(review, job.flaw.at())
    or (job.flaw is :link(id) and @allows_subsystem_of(review, review.dossier.link(id).target))
    or job.hazards.any(at => @allows_subsystem_of(review, at))
}

// Returns positions in `jobs`, which are the review's jobs or its stale links.
pub fn Filter.jobs(self, review: Review, jobs: [Job]) -> List<Size> {
  proved require every job in jobs { is_job(review.dossier, job) }
  claim every place in result { place < jobs.size }
  claim every place, job in jobs {
    result.has(place) == matches_job(review.dossier, self, job.flaw)
  }

  claim every i in 1..result.size { result[i - 1] < result[i] }

  var listed = List<Size>()
  for place, job in jobs {
    if @allows_job(review, job) { listed.push(place) }
  }

  listed
}

// Returns each subsystem that has a hazard or a stale link, and those others, in alphabetical
// order.
pub fn subsystems(review: Review, take others: Set<Name> = Set()) -> List<Name> {
  claim result.all_distinct(name => name)
  claim every hazard in review.hazards { result.has(review.dossier.items[hazard.at].subsystem) }

  var names = others
  for hazard in review.hazards { names.add(review.dossier.items[hazard.at].subsystem) }
  for stale in review.stale_links {
    for at in review.dossier.ends(link_of(stale)) { names.add(review.dossier.items[at].subsystem) }
  }

  prove every hazard in review.hazards { names.has(review.dossier.items[hazard.at].subsystem) }
  prove every hazard in review.hazards {
    names.keys().has(review.dossier.items[hazard.at].subsystem)
  }

  names.keys().sorted_by(name => Str(name).lower_ascii())
}
