// A dossier with everything that's worked out from it. It's made once, before any narrowing, and
// the screens only read it.
import ./dossier { Dossier }
import ./ranking { rank }
import ./support { Status, deserved_status, is_supported, statuses }
import ./tally { Tally, shows_flaws, tally }
import ./untraced { Untraced, lists_untraced }
import ./work { Job, is_job, lists_jobs }

// `at` is the hazard's position in the dossier.
pub data Hazard { at: Size, tally: Tally }

pub type Review {
  pub readonly dossier: Dossier,
  pub readonly statuses: List<Status>,
  pub readonly hazards: List<Hazard>,
  pub readonly jobs: List<Job>,
  // The jobs that are stale links.
  pub readonly stale_links: List<Job>,
  pub readonly untraced: Untraced,
}
  claim @statuses.size == @dossier.items.size
  claim every at, status in @statuses { (status is :supported) == is_supported(@dossier, at) }
  claim every at, status in @statuses { status == deserved_status(@dossier, at) }
  // No hazard is left off the list, and each has its own counts.
  claim every at, item in @dossier.items {
    (item.kind is :hazard) == any hazard in @hazards { hazard.at == at }
  }
  claim every hazard in @hazards {
    hazard.at < @dossier.items.size and hazard.tally == tally(@dossier, [hazard.at])
  }
  // Each is listed once, in the dossier's order, so the list's size is the number of hazards.
  claim @hazards.all_distinct(hazard => hazard.at)
  claim every i in 1..@hazards.size { @hazards[i - 1].at < @hazards[i].at }
  claim @hazards.size == @dossier.items.count(item => item.kind is :hazard)
  // Every flaw is exactly one job.
  claim lists_jobs(@dossier, @jobs)
  claim @stale_links == rank(@dossier, @jobs)
  // Each requirement and test is either beneath some hazard or listed once as untraced.
  claim lists_untraced(@dossier, @untraced)
  // The filter's proofs need these, since they can't suppose that `tally` and `rank` returned.
  claim every hazard in @hazards { shows_flaws(@dossier, hazard.at, hazard.tally) }
  claim every stale in @stale_links { is_job(@dossier, stale) }

pub fn Review.new(take dossier: Dossier) -> Review {
  claim result.dossier == old dossier

  var hazards = List<Hazard>()
  for at, item in dossier.items {
    invariant every hazard in hazards { hazard.at < at }

    if item.kind is :hazard { hazards.push(Hazard { at, tally: tally(dossier, [at]) }) }
  }

  jobs = work.jobs(dossier)
  Review {
    statuses: statuses(dossier),
    hazards,
    stale_links: rank(dossier, jobs),
    jobs,
    untraced: Untraced(dossier),
    dossier,
  }
}
