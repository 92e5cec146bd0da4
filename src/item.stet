// A hazard, a requirement or a test, with its history. The rules here need only that one item.
import time { Date }
import ./name { Name }

pub type Kind = hazard | requirement | test
pub type Outcome = pass | fail

// A higher number is a later revision.
pub type RevisionNumber = Int where it >= 0

pub data Revision { number: RevisionNumber, date: Date, change: Text }

// One run of one revision of a test.
pub data Run { revision: RevisionNumber, date: Date, outcome: Outcome }

// A link down from the item that holds it. `target` is a position in the dossier.
pub data Link { target: Size, source_revision: RevisionNumber, target_revision: RevisionNumber }

pub data Item {
  id: Name,
  kind: Kind,
  subsystem: Name,
  title: Text,
  // Its place among the items of items.csv, counting from 0.
  row: Size,
  revisions: List<Revision>,
  runs: List<Run> = [],
  links: List<Link> = [],
}
  where revisions.size > 0 and every run in runs {
    any revision in revisions { revision.number == run.revision }
  }

// What a test's runs say about it now. `outdated` means that only earlier revisions were run.
pub type Standing = passing | failing | outdated | never_run

pub spec fn is_superseded(item: Item, number: Int) -> Bool {
  any revision in item.revisions { revision.number > number }
}

pub spec fn is_current(item: Item, number: Int) -> Bool {
  (any revision in item.revisions { revision.number == number }) and not is_superseded(item, number)
}

spec fn is_current_pass(item: Item, run: Run) -> Bool {
  is_current(item, run.revision) and run.outcome is :pass
}

// A pass of the current revision clears that revision's failures on earlier days, and an earlier
// revision's on the same day too.
spec fn clears(pass: Run, failure: Run) -> Bool {
  if failure.revision == pass.revision {
    failure.date < pass.date
  } else {
    failure.date <= pass.date
  }
}

// The current revision has a pass that clears every failure.
pub spec fn has_current_pass(item: Item) -> Bool {
  any run in item.runs {
    is_current_pass(item, run) and every other in item.runs {
      if other.outcome is :fail { clears(run, other) }
    }
  }
}

// The current revision has been run, and there's a failure that none of its passes clears.
pub spec fn has_current_failure(item: Item) -> Bool {
  (any run in item.runs { is_current(item, run.revision) }) and any run in item.runs {
    run.outcome is :fail and every other in item.runs {
      if is_current_pass(item, other) { not clears(other, run) }
    }
  }
}

pub fn Item.current_revision(self) -> RevisionNumber {
  claim is_current(self, result)

  var latest = @revisions[0].number
  for revision in @revisions[1..] {
    if revision.number > latest { latest = revision.number }
  }

  latest
}

// Whether `other` counts for more than `run`: it's of a later revision, or of the same one on a
// later day, or it's a failure on the day of a pass.
pub spec fn is_overruled(run: Run, other: Run) -> Bool {
  if other.revision != run.revision { return other.revision > run.revision }
  if other.date != run.date { return other.date > run.date }
  other.outcome is :fail and run.outcome is :pass
}

// The current revision's latest run passed, but this run failed on a later day.
spec fn is_late_failure(item: Item, run: Run) -> Bool {
  run.outcome is :fail and any pass in item.runs {
    is_current_pass(item, pass)
      and pass.date < run.date
      and every other in item.runs { not is_overruled(pass, other) }
  }
}

// The run that's shown as the reason for a test's standing.
pub fn Item.deciding_run(self) -> Run? {
  claim (result is none) == @runs.is_empty()
  claim if result is some(run) {
    @runs.has(run)
      and if any other in @runs { is_late_failure(self, other) } {
        is_late_failure(self, run) and every other in @runs {
          if is_late_failure(self, other) {
            (other.date, other.revision) <= (run.date, run.revision)
          }
        }
      } else {
        every other in @runs { not is_overruled(run, other) }
      }
  }

  // If the current revision hasn't been run, it's the latest run of the highest one that has.
  @current_deciding_run() else @runs.max_by(run => (run.revision, run.recency()))
}

// Of two runs on one day, the higher revision's is taken as the later, and then the failure.
fn Run.recency(self) -> (Date, Int, Bool) { (@date, @revision, @outcome is :fail) }

// The run that makes a test passing or failing, or none if its current revision hasn't been run.
//
// A standing is worked out again for each hazard above the test, so this makes one pass over the
// runs and allocates nothing. A `max_by` and then a `filter` took a third longer on 1,500,000
// results.
inline fn Item.current_deciding_run(self) -> Run? {
  current = @current_revision()
  var latest = try @runs.last_where(run => run.revision == current)

  // An earlier revision's failure counts, since a rig that wasn't told of a revision records
  // against the old one.
  var latest_failure = latest
  for at, run in @runs {
    invariant @runs.has(latest) and latest.revision == current
    invariant @runs.has(latest_failure)
      and (latest_failure.date <= latest.date
        or latest_failure.outcome is :fail and latest_failure.revision != current)
    invariant every done in @runs[..at] {
      if done.revision == current { done.recency() <= latest.recency() }
    }

    invariant every done in @runs[..at] {
      if done.outcome is :fail and done.date > latest.date {
        done.recency() <= latest_failure.recency()
      }
    }

    // Most runs are too early to matter, and a pass matters only on a later day.
    if run.date < latest.date or run.date == latest.date and run.outcome is :pass { continue }
    if run.revision == current {
      if run.recency() > latest.recency() { latest = run }
    } else if run.outcome is :fail and run.recency() > latest_failure.recency() {
      latest_failure = run
    }
  }

  if latest.outcome is :pass and latest_failure.date > latest.date {
    latest_failure
  } else {
    latest
  }
}

pub fn Item.standing(self) -> Standing {
  claim (result is :passing) == has_current_pass(self)
  claim (result is :failing) == has_current_failure(self)
  claim (result is :never_run) == @runs.is_empty()
  claim (result is :passing | :failing) == any run in @runs { is_current(self, run.revision) }

  // Whatever revision a failure was recorded against, no older pass hides it.
  claim if result is :passing {
    every failure in @runs {
      if failure.outcome is :fail {
        any run in @runs { is_current_pass(self, run) and run.date >= failure.date }
      }
    }
  }

  if @runs.is_empty() { return :never_run }
  run = @current_deciding_run() else return :outdated
  match run.outcome {
    :pass => :passing
    :fail => :failing
  }
}
