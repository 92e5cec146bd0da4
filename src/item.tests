import ./main { expect_prints_as_sample, output_of }
import ./sample
import ./sketch { day }

with main

// A test with those revisions. Each run is a revision, a day and an outcome.
fn test_with(revisions: [RevisionNumber], runs: [(RevisionNumber, Int, Outcome)]) -> Item {
  Item {
    id: "T",
    kind: :test,
    subsystem: "",
    title: "",
    row: 0,
    revisions: revisions.map(number => Revision { number, date: day(1), change: "" }),
    runs: runs.map(((revision, number, outcome)) => Run { revision, date: day(number), outcome }),
  }
}

test "the current revision is the highest, in whatever order they're given" {
  expect test_with([2, 10, 9], []).current_revision() == 10
}

test "the latest run decides, in whatever order they're given" {
  expect test_with([1], [(1, 3, :pass), (1, 2, :fail)]).standing() == :passing
  expect test_with([1], [(1, 3, :fail), (1, 2, :pass)]).standing() == :failing
  expect test_with([1], [(1, 4, :fail), (1, 3, :pass), (1, 2, :fail)]).standing() == :failing
}

test "a failure outweighs a pass on the same day" {
  expect test_with([1], [(1, 2, :fail), (1, 2, :pass)]).standing() == :failing
  expect test_with([1], [(1, 2, :pass), (1, 2, :fail)]).standing() == :failing
}

test "a run of an earlier revision doesn't stand in for one of the current revision" {
  expect test_with([1, 2], [(1, 2, each(Outcome.all))]).standing() == :outdated
  expect test_with([1, 2], [(2, 2, :fail), (1, 3, :pass)]).standing() == :failing
}

test "an earlier revision's failure outweighs the current one's pass from an earlier day" {
  expect test_with([1, 2], [(2, 2, :pass), (1, 3, :fail)]).standing() == :failing
  expect test_with([1, 2], [(2, 2, :pass), (1, 3, :fail), (1, 4, :pass)]).standing() == :failing
  expect test_with([1, 2], [(2, 2, :pass), (1, 3, :fail), (2, 3, :pass)]).standing() == :passing
}

test "of the failures after the current pass, the latest decides, and the highest revision's on a tie" {
  item = test_with([1, 2, 3, 4], [(4, 2, :pass), (1, 5, :fail), (2, 5, :fail), (3, 4, :fail)])
  expect item.deciding_run() == some(Run { revision: 2, date: day(5), outcome: :fail })
}

test "an earlier revision's later failure isn't shown if the current one last failed, or wasn't run" {
  outcome = each(Outcome.all)
  item =
    test_with(if outcome is :fail { [1, 2] } else { [1, 2, 3] }, [(2, 2, outcome), (1, 3, :fail)])
  expect item.deciding_run() == some(Run { revision: 2, date: day(2), outcome })
}

test "a test that has no runs was never run" { expect test_with([1], []).standing() == :never_run }

test "a failure of an old revision, after the current one's pass, stands until that passes again" {
  var files = sample.files()
  for row in ["TST-1,1,2026-12-01,fail", "TST-1,1,2026-12-02,pass"] {
    files.results.add("{row}\n")
    summary = output_of(:summary, files)
    expect summary.contains("\nPacing,2,0,0,0,2,5,4\n")
    expect summary.ends_with("\ntotal,10,1,3,2,4,12,8\n")
    expect output_of(:work, files).lines()[1..3] == [
      "review link,REQ-8,TST-7,Measure the battery every day,Power,3,1,HAZ-1; HAZ-5; HAZ-8,TST-7",
      "fix,TST-1,,Rate sweep on the heart simulator,Pacing,2,1,HAZ-1; HAZ-2,",
    ]
  }

  files.results.add("TST-1,2,2026-12-01,pass\n")
  expect_prints_as_sample(files)
}

test "an old revision's failure changes nothing on the day of the current pass, or with no current run" {
  files = sample.files([:append(:results, "TST-1,1,2026-05-11,fail\nTST-8,1,2026-12-01,fail\n")])
  expect_prints_as_sample(files)
}

test "revising a failing test turns its fix into a rerun and a link to review" {
  files = sample.files([:append(:revisions, "TST-10,2,2026-12-01,")])
  summary = output_of(:summary, files)
  expect summary.contains("\nTelemetry,2,0,1,0,1,5,3\n")
  expect summary.ends_with("\ntotal,10,2,5,2,1,12,9\n")

  jobs = output_of(:work, files)
  expect jobs.lines().filter(line => line.contains("TST-10")) == [
    "rerun,TST-10,,Recorded session replay,Telemetry,1,0,HAZ-7,",
    "review link,REQ-11,TST-10,Reject replayed commands,Telemetry,1,0,HAZ-7,",
  ]
}
