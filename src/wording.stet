// The words that more than one screen uses. Words that only one screen has are in its own file, and
// history.stet has those for revisions and runs. Nothing here draws.
import extra/tui { Run }
import ./dossier { Dossier }
import ./flaw { Flaw }
import ./look
import ./name { Name }
import ./review { Hazard, Review }
import ./support { Status }
import ./tally { Tally }
import ./untraced { Untraced }
import ./work { Job }

pub fn subsystem(name: Name) -> Str {
  if name == "" { "(none)" } else { Str(name) }
}

// As in "2 of 10 tests".
pub fn share(part: Int, whole: Int, one: Str, many: Str) -> Text {
  "{part.with_commas()} of {whole.with_noun(one, many)}"
}

// An item's id, or a link's two.
pub fn flaw_name(dossier: Dossier, flaw: Flaw) -> Text {
  match flaw {
    :end(at) => Text(dossier.items[at].id)
    :link(id) => "{dossier.items[id.source].id} → {dossier.items[dossier.link(id).target].id}"
  }
}

// The width on the screen of the widest name. `listed` has positions in `jobs`.
pub fn widest_name(dossier: Dossier, jobs: [Job], listed: [Size]) -> Size {
  listed.map(place => tui.display_width(flaw_name(dossier, jobs[place].flaw))).max() else 0
}

pub fn unanswered_hazard() -> Run {
  look.marked(:untested, "No requirement answers this hazard.")
}

// Says why the hazard is or isn't supported.
pub fn findings(review: Review, hazard: Hazard) -> List<Run> {
  if review.statuses[hazard.at] is :supported {
    return [look.marked(:supported, "Every branch ends in a current passing test.")]
  }

  if review.dossier.items[hazard.at].links.is_empty() { return [unanswered_hazard()] }

  var runs = List<Run>()
  for (status, count, one, many) in flaws(hazard.tally) {
    if count > 0 {
      runs.push(look.marked(status, "{count.with_noun(one, many)}   "))
    }
  }

  runs
}

fn flaws(tally: Tally) -> [(Status, Int, Str, Str); 5] {
  [
    (:failing, tally.failing, "failing test", "failing tests"),
    (:untested, tally.dead_ends, "requirement with no test", "requirements with no test"),
    (:untested, tally.never_run, "test never run", "tests never run"),
    (:stale, tally.stale_links, "stale link", "stale links"),
    (:stale, tally.outdated, "test not run since revised", "tests not run since revised"),
  ]
}

// An item's cell in an Evidence column.
pub fn evidence(review: Review, at: Size) -> Run {
  look.marked(review.statuses[at], evidence_words(review, at))
}

fn evidence_words(review: Review, at: Size) -> Str {
  item = review.dossier.items[at]
  if item.kind is :requirement and item.links.is_empty() { return "no test" }
  if item.kind is not :test { return review.statuses[at].name }
  match item.standing() {
    :passing => "passed"
    :failing => "failed"
    :outdated => "old result"
    :never_run => "never run"
  }
}

// What the hazards screen and --summary say, if there are any.
pub fn untraced_note(untraced: Untraced) -> Text {
  items = untraced.items.size.with_noun("untraced item", "untraced items")
  if untraced.failing_tests == 0 { return "{items}, with no failing test" }
  "{items}, including {untraced.failing_tests.with_noun("failing test", "failing tests")}"
}
