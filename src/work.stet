// Turns each flaw into a job, and ranks the jobs by how many hazards wait on them.
import ./dossier { Dossier }
import ./flaw { Flaw, all_flaws, is_flaw, is_listed_before, is_only_flaw, one_flaw_short }
import ./reach { hazards_above, lists_hazards_above }
import ./tally { is_failing_test, is_outdated_test, is_unrun_test }

// Jobs that tie on both counts are listed in this order.
pub table Task    | title: Str {
  fix             | "fix"
  add_requirement | "add requirement"
  add_test        | "add test"
  run             | "run"
  rerun           | "rerun"
  review_link     | "review link"
}

// A flaw with its hazards. The list of stale links is made of these too.
pub data Job {
  flaw: Flaw,
  task: Task,
  // The hazards that have this flaw on one of their branches.
  hazards: List<Size>,
  // How many of those have nothing else wrong.
  alone: Size,
}

// The table of jobs in README.md.
spec fn calls_for(dossier: Dossier, flaw: Flaw, task: Task) -> Bool {
  :end(at) = flaw else return task is :review_link
  if at >= dossier.items.size { return false }
  match task {
    :fix => is_failing_test(dossier, at)
    :add_requirement => dossier.items[at].kind is :hazard
    :add_test => dossier.items[at].kind is :requirement
    :run => is_unrun_test(dossier, at)
    :rerun => is_outdated_test(dossier, at)
    :review_link => false
  }
}

pub spec fn is_job(dossier: Dossier, job: Job) -> Bool {
  is_flaw(dossier, job.flaw)
    and calls_for(dossier, job.flaw, job.task)
    and lists_hazards_above(dossier, job.flaw.at(), job.hazards, dossier.items.size)
    and job.alone == job.hazards.count(top => is_only_flaw(dossier, top, job.flaw))
}

spec fn may_precede(dossier: Dossier, first: Job, next: Job) -> Bool {
  if first.hazards.size != next.hazards.size { return first.hazards.size > next.hazards.size }
  if first.alone != next.alone { return first.alone > next.alone }
  if first.task != next.task { return Int(first.task) < Int(next.task) }
  is_listed_before(dossier, first.flaw, next.flaw)
}

// Every flaw is exactly one job, there are no others, and they're in order.
pub spec fn lists_jobs(dossier: Dossier, jobs: [Job]) -> Bool {
  jobs.all_distinct(job => job.flaw)
    and (every job in jobs { is_job(dossier, job) })
    and (every flaw: Flaw {
      if is_flaw(dossier, flaw) {
        any job in jobs { job.flaw == flaw }
      }
    })
    and every j in 0..jobs.size {
      every i in 0..j { may_precede(dossier, jobs[i], jobs[j]) }
    }
}

pub fn jobs(dossier: Dossier) -> List<Job> {
  claim lists_jobs(dossier, result)

  flaws = all_flaws(dossier)
  var is_wanted = List.filled(dossier.items.size, false)
  for flaw in flaws { is_wanted[flaw.at()] = true }
  var above = hazards_above(dossier, is_wanted)

  is_one_flaw_short = one_flaw_short(dossier)
  var all = List<Job>()
  all.reserve(flaws.size)
  for index, flaw in flaws {
    invariant all.size == index and above.size == dossier.items.size
    invariant every done, job in all { job.flaw == flaws[done] and is_job(dossier, job) }
    invariant every left in index..flaws.size {
      lists_hazards_above(dossier, flaws[left].at(), above[flaws[left].at()], dossier.items.size)
    }

    // The lists can be long, so an end's is moved. Only an item's links have one to share.
    hazards = if flaw is :end(at) { replace(edit above[at], []) } else { copy above[flaw.at()] }
    alone = hazards.count(hazard => is_one_flaw_short[hazard])
    all.push(Job { flaw, task: task_for(dossier, flaw), hazards, alone })
  }

  // The sort is stable, so jobs that tie stay in the order of their flaws.
  all.sort_by(job => (-job.hazards.size, -job.alone, Int(job.task)))
  all
}

fn task_for(dossier: Dossier, flaw: Flaw) -> Task {
  claim if is_flaw(dossier, flaw) { calls_for(dossier, flaw, result) }

  :end(at) = flaw else return :review_link
  item = dossier.items[at]
  match item.kind {
    :hazard => :add_requirement
    :requirement => :add_test
    :test => match item.standing() {
      :failing => :fix
      :never_run => :run
      :outdated => :rerun
      :passing => panic("a passing test isn't a flaw")
    }
  }
}
