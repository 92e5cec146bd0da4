import ./sketch { day }

// A test with those revisions. Each run is a revision, a day and an outcome.
fn test_with(revisions: [RevisionNumber], runs: [(RevisionNumber, Int, Outcome)]) -> Item {
  Item {
    id: "T",
    kind: :test,
    subsystem: "",
    title: "",
    row: 0,
    revisions: revisions.map(number => Revision { number, date: day(1), change: "" }),
    runs: runs.map(((revision, number, outcome)) => Run { revision, date: day(number), outcome }),
  }
}

test "the current revision is the highest, in whatever order they're given" {
  expect test_with([2, 10, 9], []).current_revision() == 10
}

test "the latest run decides, in whatever order they're given" {
  expect test_with([1], [(1, 3, :pass), (1, 2, :fail)]).standing() == :passing
  expect test_with([1], [(1, 3, :fail), (1, 2, :pass)]).standing() == :failing
  expect test_with([1], [(1, 4, :fail), (1, 3, :pass), (1, 2, :fail)]).standing() == :failing
}

test "a failure outweighs a pass on the same day" {
  expect test_with([1], [(1, 2, :fail), (1, 2, :pass)]).standing() == :failing
  expect test_with([1], [(1, 2, :pass), (1, 2, :fail)]).standing() == :failing
}

test "a run of an earlier revision doesn't stand in for one of the current revision" {
  expect test_with([1, 2], [(1, 2, each(Outcome.all))]).standing() == :outdated
  expect test_with([1, 2], [(2, 2, :fail), (1, 3, :pass)]).standing() == :failing
}

test "an earlier revision's failure outweighs the current one's pass from an earlier day" {
  expect test_with([1, 2], [(2, 2, :pass), (1, 3, :fail)]).standing() == :failing
  expect test_with([1, 2], [(2, 2, :pass), (1, 3, :fail), (1, 4, :pass)]).standing() == :failing
  expect test_with([1, 2], [(2, 2, :pass), (1, 3, :fail), (2, 3, :pass)]).standing() == :passing
}

test "of the failures after the current pass, the latest decides, and the highest revision's on a tie" {
  item = test_with([1, 2, 3, 4], [(4, 2, :pass), (1, 5, :fail), (2, 5, :fail), (3, 4, :fail)])
  expect item.deciding_run() == some(Run { revision: 2, date: day(5), outcome: :fail })
}

test "an earlier revision's later failure isn't shown if the current one last failed, or wasn't run" {
  outcome = each(Outcome.all)
  item =
    test_with(if outcome is :fail { [1, 2] } else { [1, 2, 3] }, [(2, 2, outcome), (1, 3, :fail)])
  expect item.deciding_run() == some(Run { revision: 2, date: day(2), outcome })
}

test "a test that has no runs was never run" { expect test_with([1], []).standing() == :never_run }
