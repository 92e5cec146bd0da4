// Ranks the stale links by how many hazards they leave unsupported. Each of them is a job, and the
// jobs are already in that order.
import ./dossier { Dossier, LinkId }
import ./flaw { is_flaw, is_only_flaw, names_stale_link }
import ./reach { is_hazard_above, lists_hazards_above }
import ./support { hides_no_flaw, is_supported }
import ./work { Job, lists_jobs }

// Of two links with as many hazards, the first holds back more of them alone, or else starts from
// an id that's no later.
spec fn breaks_ties(dossier: Dossier, first: Job, next: Job) -> Bool {
  if first.hazards.size != next.hazards.size { return true }
  if first.alone != next.alone { return first.alone > next.alone }
  first.flaw.at() < dossier.items.size
    and next.flaw.at() < dossier.items.size
    and dossier.items[first.flaw.at()].id <= dossier.items[next.flaw.at()].id
}

// No hazard is both shown as supported and counted against a stale link.
pub proof fn leaves_unsupported(dossier: Dossier, id: LinkId, top: Size) {
  require names_stale_link(dossier, id), is_hazard_above(dossier, top, id.source)
  claim not is_supported(dossier, top)

  if is_supported(dossier, top) { hides_no_flaw(dossier, top, id.source) }
}

pub fn rank(dossier: Dossier, jobs: [Job]) -> List<Job> {
  proved require lists_jobs(dossier, jobs)
  claim result == jobs.filter(job => job.flaw is :link(_))
  claim every stale in result { stale.flaw is :link(id) and names_stale_link(dossier, id) }
  claim every id: LinkId {
    if names_stale_link(dossier, id) {
      any stale in result { stale.flaw == :link(id) }
    }
  }

  claim result.all_distinct(stale => stale.flaw)
  claim every stale in result {
    lists_hazards_above(dossier, stale.flaw.at(), stale.hazards, dossier.items.size)
  }

  claim every i in 1..result.size { result[i - 1].hazards.size >= result[i].hazards.size }
  claim every stale in result {
    stale.alone == stale.hazards.count(top => is_only_flaw(dossier, top, stale.flaw))
  }

  claim every i in 1..result.size { breaks_ties(dossier, result[i - 1], result[i]) }

  prove every id: LinkId { names_stale_link(dossier, id) == is_flaw(dossier, :link(id)) }
  jobs.filter(job => job.flaw is :link(_))
}

pub fn link_of(stale: Job) -> LinkId {
  :link(id) = stale.flaw else panic("only stale links are ranked")
  id
}
