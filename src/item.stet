// A hazard, a requirement or a test, with its history. The rules here need only that one item.
import time { Date }

pub type Kind = hazard | requirement | test
pub type Outcome = pass | fail

// A higher number is a later revision.
pub type RevisionNumber = Int where it >= 0

pub data Revision { number: RevisionNumber, date: Date, change: Text }

// One run of one revision of a test.
pub data Run { revision: RevisionNumber, date: Date, outcome: Outcome }

// A link down from the item that holds it. `target` is a position in the dossier.
pub data Link { target: Size, source_revision: RevisionNumber, target_revision: RevisionNumber }

pub data Item {
  id: Text,
  kind: Kind,
  subsystem: Text,
  title: Text,
  revisions: List<Revision>,
  runs: List<Run> = [],
  links: List<Link> = [],
} where revisions.size > 0

// What a test's runs say about it now. `outdated` means that only earlier revisions were run.
pub type Standing = passing | failing | outdated | never_run

pub spec fn is_superseded(item: Item, number: Int) -> Bool {
  any revision in item.revisions { revision.number > number }
}

pub spec fn is_current(item: Item, number: Int) -> Bool {
  (any revision in item.revisions { revision.number == number }) and not is_superseded(item, number)
}

// The current revision has passed, on a later day than any on which it failed.
pub spec fn has_current_pass(item: Item) -> Bool {
  any run in item.runs {
    is_current(item, run.revision) and run.outcome is :pass and every other in item.runs {
      if other.revision == run.revision and other.outcome is :fail { other.date < run.date }
    }
  }
}

pub fn Item.current_revision(self) -> RevisionNumber {
  claim is_current(self, result)

  latest = @revisions.max_by(revision => revision.number) else panic("an item has a revision")
  latest.number
}

// The last day on which that revision was run with that outcome.
fn Item.last_day(self, revision: RevisionNumber, outcome: Outcome) -> Date? {
  claim every run in @runs {
    if run.revision == revision and run.outcome == outcome {
      result is some(day) and run.date <= day
    }
  }

  claim if result is some(day) { @runs.has(Run { revision, date: day, outcome }) }

  var last: Date? = none
  for run in @runs {
    if run.revision != revision or run.outcome != outcome { continue }
    if last is some(day) and day >= run.date { continue }
    last = run.date
  }

  last
}

pub fn Item.standing(self) -> Standing {
  claim (result is :passing) == has_current_pass(self)
  claim (result is :never_run) == @runs.is_empty()
  claim (result is :passing | :failing) == any run in @runs { is_current(self, run.revision) }

  current = @current_revision()
  match (@last_day(current, :pass), @last_day(current, :fail)) {
    (some(passed), some(failed)) => if passed > failed { :passing } else { :failing }
    (some(_), none) => :passing
    (none, some(_)) => :failing
    (none, none) => if @runs.is_empty() { :never_run } else { :outdated }
  }
}
