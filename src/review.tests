import ./sample

test "the sample's hazards have the statuses and tests that were worked out by hand" {
  review = sample.pacemaker()
  found = review.hazards.map(hazard => {
    id = review.dossier.items[hazard.at].id
    "{id} {review.statuses[hazard.at].name} {hazard.tally.passing}/{hazard.tally.tests}"
  })

  expect found == [
    "HAZ-1 stale 4/4",
    "HAZ-2 supported 2/2",
    "HAZ-3 supported 1/1",
    "HAZ-4 stale 1/1",
    "HAZ-5 stale 2/2",
    "HAZ-6 stale 0/1",
    "HAZ-7 failing 1/2",
    "HAZ-8 failing 2/3",
    "HAZ-9 untested 1/1",
    "HAZ-10 untested 0/0",
  ]
}

test "the sample's stale links are ranked as was worked out by hand" {
  review = sample.pacemaker()
  found = review.stale_links.map(stale => {
    "{review.dossier.items[stale.flaw.at()].id} {stale.hazards.size} {stale.alone}"
  })

  expect found == ["REQ-8 3 2", "HAZ-4 1 1", "HAZ-9 1 0"]
}
