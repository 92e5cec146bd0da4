// Turns each flaw into a job, and ranks the jobs by how many hazards wait on them.
import ./dossier { Dossier }
import ./flaw { Flaw, is_flaw, is_flawed_end, is_only_flaw, one_flaw_short }
import ./item { Item }
import ./ranking { StaleLink, lists_stale_links }
import ./tally { is_failing_test, is_outdated_test, is_unrun_test }
import ./reach

// Jobs that tie on both counts are listed in this order.
pub table Task    | title: Str {
  fix             | "fix"
  add_requirement | "add requirement"
  add_test        | "add test"
  run             | "run"
  rerun           | "rerun"
  review_link     | "review link"
}

pub data Job {
  flaw: Flaw,
  task: Task,
  // The hazards that have this flaw on one of their branches.
  hazards: List<Size>,
  // How many of those have nothing else wrong.
  alone: Size,
  // Its item's place in items.csv, or its link's among the stale links. This breaks the last ties.
  place: Size,
}

// The table of jobs in README.md.
spec fn calls_for(dossier: Dossier, flaw: Flaw, task: Task) -> Bool {
  :end(at) = flaw else return task is :review_link
  if at >= dossier.items.size { return false }
  match task {
    :fix => is_failing_test(dossier, at)
    :add_requirement => dossier.items[at].kind is :hazard
    :add_test => dossier.items[at].kind is :requirement
    :run => is_unrun_test(dossier, at)
    :rerun => is_outdated_test(dossier, at)
    :review_link => false
  }
}

pub spec fn is_job(dossier: Dossier, stale_links: [StaleLink], job: Job) -> Bool {
  is_flaw(dossier, job.flaw)
    and calls_for(dossier, job.flaw, job.task)
    and reach.lists_hazards_above(dossier, job.flaw.at(), job.hazards, dossier.items.size)
    and job.alone == job.hazards.count(top => is_only_flaw(dossier, top, job.flaw))
    and match job.flaw {
      :end(at) => job.place == dossier.items[at].row
      :link(id) => job.place < stale_links.size and stale_links[job.place].id == id
    }
}

spec fn may_precede(first: Job, next: Job) -> Bool {
  if first.hazards.size != next.hazards.size { return first.hazards.size > next.hazards.size }
  if first.alone != next.alone { return first.alone > next.alone }
  if first.task != next.task { return Int(first.task) < Int(next.task) }
  first.place <= next.place
}

// Every flaw is exactly one job, there are no others, and they're in order.
pub spec fn lists_jobs(dossier: Dossier, stale_links: [StaleLink], jobs: [Job]) -> Bool {
  jobs.all_distinct(job => job.flaw)
    and (every job in jobs { is_job(dossier, stale_links, job) })
    and (every flaw: Flaw {
      if is_flaw(dossier, flaw) {
        any job in jobs { job.flaw == flaw }
      }
    })
    and every i in 1..jobs.size { may_precede(jobs[i - 1], jobs[i]) }
}

// `stale_links` is the dossier's ranking.
pub fn jobs(dossier: Dossier, stale_links: [StaleLink]) -> List<Job> {
  proved require lists_stale_links(dossier, stale_links)
  claim lists_jobs(dossier, stale_links, result)

  var all = end_jobs(dossier)
  spec ends = all
  for place, stale in stale_links {
    invariant all.size == ends.size + place and ends.is_prefix_of(all)
    invariant every done in 0..place { all[ends.size + done].flaw == :link(stale_links[done].id) }

    all.push(Job {
      flaw: :link(stale.id),
      task: :review_link,
      hazards: stale.hazards,
      alone: stale.alone,
      place,
    })
  }

  all.sort_by(job => (-job.hazards.size, -job.alone, Int(job.task), job.place))

  // Sorting neither repeats a job nor loses one.
  prove all.all_distinct(job => job.flaw)
  prove every flaw: Flaw {
    if is_flaw(dossier, flaw) {
      any job in all { job.flaw == flaw }
    }
  }

  all
}

// The jobs for branches that end without a current pass.
fn end_jobs(dossier: Dossier) -> List<Job> {
  claim result.all_distinct(job => job.flaw)
  claim every job in result { job.flaw is :end(_) and is_job(dossier, [], job) }
  claim every at: Size {
    if is_flaw(dossier, :end(at)) {
      any job in result { job.flaw == :end(at) }
    }
  }

  is_flawed = dossier.items.map(item => is_flawed_end(item))
  above = reach.hazards_above(dossier, is_flawed)
  is_one_flaw_short = one_flaw_short(dossier)
  var found = List<Job>()
  for at, hazards in take above {
    if not is_flawed[at] { continue }
    found.push(Job {
      flaw: :end(at),
      task: task_for(dossier.items[at]),
      alone: hazards.count(hazard => is_one_flaw_short[hazard]),
      hazards,
      place: dossier.items[at].row,
    })
  }

  found
}

fn task_for(item: Item) -> Task {
  match item.kind {
    :hazard => :add_requirement
    :requirement => :add_test
    :test => match item.standing() {
      :failing => :fix
      :never_run => :run
      :outdated => :rerun
      :passing => panic("a passing test isn't a flaw")
    }
  }
}
