// Which dates a result or a revision may have.
import tasks
import time
import ./driver { screen_after, screen_of }
import ./edits { edited }
import ./export { files_of }
import ./item { Kind, Outcome }
import ./main { expect_refused, output_of, run }
import ./sample
import ./sketch { day, device }
import ./small { refusal_of, small }

with main

test "a result from the future is refused before the screen is drawn" {
  files = sample.files([:append(:results, "TST-12,1,2206-07-21,pass\n")])
  expect_refused(files, "results.csv: 2206-07-21 is in the future, on line 17")
}

test "a result may be dated tomorrow from 10:00 UTC, when that day begins in Kiribati" {
  run_as_written()  // If the q were lost, the program would rightly keep running.
  (now, date, exit_code) = each(
    ("2027-03-05T09:59:00Z", "2027-03-05", 0),
    ("2027-03-05T09:59:00Z", "2027-03-06", 1),
    ("2027-03-05T10:00:00Z", "2027-03-06", 0),
    ("2027-03-05T23:59:00Z", "2027-03-07", 1),
  )
  _ = tasks.sleep((time.parse(now) else panic("that's a time")) - Clock.now())
  answer = run(:screens, sample.files([:append(:results, "TST-12,1,{date},pass\n")]))
  expect answer.exit_code == exit_code
  expect answer.errors.has("evidence: results.csv: {date} is in the future, on line 17")
    == (exit_code == 1)
}

test "a result that's dated before its revision is refused, with both dates" {
  (test, revision, date, outcome, revised) = each(
    ("TST-8", 2, "2026-04-20", "pass", "2026-11-02"),
    ("TST-8", 2, "2026-11-01", "pass", "2026-11-02"),
    ("TST-3", 1, "2026-01-08", "fail", "2026-03-02"),
    ("TST-1", 1, "2026-03-01", "pass", "2026-03-02"),
  )
  files = sample.files([:append(:results, "{test},{revision},{date},{outcome}\n")])
  reason = "{test} was run on {date}, but its revision {revision} dates from {revised}"
  expect_refused(files, "results.csv: {reason}, on line 17")
}

test "a result may be dated on its revision's own day, or before a later revision" {
  same_day = sample.pacemaker([:append(:results, "TST-8,2,2026-11-02,pass")])
  screen = screen_of(same_day, [])
  expect screen.contains("3 of 10 hazards supported · 10 of 12 tests passing")
  expect screen.contains("✓ supported HAZ-6 ")

  earlier = sample.pacemaker([:append(:results, "TST-1,1,2026-04-01,fail")])
  expect screen_of(earlier, []) == screen_after([])
}

test "a result is accepted from the day of its own revision, whatever the others' dates" (
  seed: u64,
  pick: u8,
  outcome: Outcome,
) {
  dossier = device(seed)
  files = files_of(dossier, seed)
  tests = dossier.items.filter(each => each.kind is :test)
  tested = tests[pick % tests.size]
  line = (files.results + "\n").lines().size + 1
  for revision in tested.revisions {
    for date in List.filled_by(6, at => day(at + 1)) {
      row = "\n{tested.id},{revision.number},{date},{outcome.name}"
      ran = "{tested.id} was run on {date}"
      reason = "{ran}, but its revision {revision.number} dates from {revision.date}"
      expect refusal_of(edited(files, [:append(:results, row)]))
        == if date >= revision.date { "accepted" } else { "results.csv: {reason}, on line {line}" }
    }
  }
}

test "a revision that's dated before the one it replaces is refused, in either order of rows" {
  first = "REQ-8,1,2026-02-09,First release\n"
  var files = sample.files([:replace(:revisions, "REQ-8,2,2026-09-14", "REQ-8,2,2025-09-14")])
  if each(false, true) {
    files = edited(files, [:remove(:revisions, first), :append(:revisions, first)])
  }

  reason = "revision 2 of REQ-8 is dated 2025-09-14, but its revision 1 dates from 2026-02-09"
  expect_refused(files, "revisions.csv: {reason}")
}

test "a revision that goes back in time is refused even if it isn't the current one" {
  files = sample.files([:replace(:revisions, "REQ-13,1,2026-02-09", "REQ-13,1,2026-09-01")])
  reason = "revision 2 of REQ-13 is dated 2026-08-17, but its revision 1 dates from 2026-09-01"
  expect_refused(files, "revisions.csv: {reason}")
}

test "a revision may be dated on the day of the one it replaces, or in the future" {
  files = sample.files([
    :replace(:revisions, "REQ-8,2,2026-09-14", "REQ-8,2,{each("2026-02-09", "2062-09-14")}"),
  ])
  expect output_of(:summary, files) == output_of(:summary, sample.files())
}

// Each is a revision's number and its day, cut down so that days often coincide.
type Dated = List<(u8, u8)> where it.size <= 6

test "an item's revisions are accepted exactly when none goes back in time, in any order of rows" (
  picks: Dated,
  kind: Kind,
) {
  dates = Map.of(picks + [(9, 1)], ((number, date)) => (Int(number % 12), day(1 + date % 3)))
  rows = dates.map((number, date) => "X,{number},{date},\n")
  refusal =
    refusal_of(small([:append(:items, "X,{kind.name},,"), :append(:revisions, rows.join(""))]))

  var reasons = List<Text>()
  for lower, was in dates {
    for higher, date in dates {
      if higher <= lower or date >= was { continue }
      reasons.push(
        "revision {higher} of X is dated {date}, but its revision {lower} dates from {was}"
      )
    }
  }

  expect if reasons.is_empty() {
    refusal == "accepted"
  } else {
    reasons.any(reason => refusal == "revisions.csv: {reason}")
  }
}
