import ./item { Item }
import ./model { Chore }
import ./review { Review }
import ./sample
import ./sketch { Plans, add_hazard, add_requirement, add_test, current, device, dossier_of, stale }

// Names each job by its item, or by its link's upper end.
fn listed(review: Review) -> List<Text> {
  review.jobs.map(job => {
    id = review.dossier.items[job.flaw.at()].id
    "{job.task.title} {id} {job.hazards.size} {job.alone}"
  })
}

test "the sample's jobs are ranked as was worked out by hand" {
  expect listed(sample.pacemaker()) == [
    "review link REQ-8 3 2",
    "fix TST-10 1 1",
    "add requirement HAZ-10 1 1",
    "rerun TST-8 1 1",
    "review link HAZ-4 1 1",
    "fix TST-12 1 0",
    "add test REQ-14 1 0",
    "review link HAZ-9 1 0",
  ]
}

test "a flaw that a hazard reaches by two paths is one job, and all that the hazard lacks" {
  found = listed(sample.pacemaker([
    :remove(:results, "TST-6,1,2026-06-01,pass\n"),
    :append(:results, "TST-4,1,2026-12-01,fail"),
  ]))

  expect found.size == 10
  expect found[..4] == ["run TST-6 3 0", "review link REQ-8 3 0", "fix TST-4 1 1", "fix TST-10 1 1"]
}

test "jobs that tie go by their kind, and then by items.csv or the stale list, not by position" {
  var items = List<Item>()
  passed = add_test(edit items, :passing)
  for _ in 0..2 {
    _ = add_requirement(edit items, [stale(passed)])
    _ = add_test(edit items, :outdated)
    _ = add_test(edit items, :never_run)
    _ = add_requirement(edit items, [])
    _ = add_test(edit items, :failing)
  }

  for at in 0..items.size { items[at].row = items.size - 1 - at }
  items[1].id = "zoo"
  items[1].row = 0

  expect listed(Review.new(Dossier { items })) == [
    "fix test-10 0 0",
    "fix test-5 0 0",
    "add test requirement-9 0 0",
    "add test requirement-4 0 0",
    "run test-8 0 0",
    "run test-3 0 0",
    "rerun test-7 0 0",
    "rerun test-2 0 0",
    "review link requirement-6 0 0",
    "review link zoo 0 0",
  ]
}

test "an empty hazard counts for its own job, which goes between fix and add test" {
  var items = List<Item>()
  untested = add_requirement(edit items, [])
  failing = add_requirement(edit items, [current(add_test(edit items, :failing))])
  _ = add_hazard(edit items, [current(untested)])
  _ = add_hazard(edit items, [])
  _ = add_hazard(edit items, [current(failing)])

  expect listed(Review.new(Dossier { items }))
    == ["fix test-1 1 1", "add requirement hazard-4 1 1", "add test requirement-0 1 1"]
}

test "every flaw is exactly one job, with the counts of a walk along every branch" (
  plans: Plans,
  seed: u64,
) {
  review = Review.new(each(dossier_of(plans), device(seed)))
  dossier = review.dossier
  chores = model.chores(dossier)
  expect review.jobs.size == chores.size

  for chore in chores {
    [job] = review.jobs.filter(job => {
      link = if job.flaw is :link(id) { some(dossier.link(id)) } else { none }
      Chore { name: job.task.title, at: job.flaw.at(), link } == chore
    }) else panic("{chore.name} {chore.at} isn't exactly one job")

    expect job.hazards == model.hazards_for(dossier, chore)
    expect job.alone == model.alone(dossier, chore)
  }
}
