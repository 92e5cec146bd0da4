import ./model
import ./sample
import ./sketch { Plans, dossier_of }

fn listed(filter: Filter) -> Text {
  review = sample.pacemaker()
  filter.hazards(review).map(hazard => Text(review.dossier.items[hazard.at].id)).join(" ")
}

test "a hazard has to match both the subsystem and the status" {
  expect listed(Filter { subsystem: "Pacing" }) == "HAZ-1 HAZ-2"
  expect listed(Filter { status: :supported }) == "HAZ-2 HAZ-3"
  expect listed(Filter { subsystem: "Pacing", status: :unsupported }) == "HAZ-1"
  expect listed(Filter { subsystem: "Pacing", status: :failing }) == ""
}

test "a worse flaw doesn't hide a hazard from a search for stale evidence" {
  expect listed(Filter { status: :stale }) == "HAZ-1 HAZ-4 HAZ-5 HAZ-6 HAZ-8 HAZ-9"
}

test "each choice lists the hazards that a walk along every branch finds" (
  plans: Plans,
  status: StatusChoice,
) {
  review = Review.new(dossier_of(plans))
  dossier = review.dossier
  expected = review.hazards.filter(hazard => {
    dossier.items[hazard.at].subsystem == "even" and model.matches(dossier, hazard.at, status)
  })

  expect Filter { subsystem: "even", status }.hazards(review) == expected
}

test "a stale link is listed under its own subsystem, even if no hazard depends on it" {
  review = sample.pacemaker([
    :append(:items, "REQ-20,requirement,case,Stay sealed\n"),
    :append(:revisions, "REQ-20,1,2026-02-09,\n"),
    :append(:links, "REQ-20,1,TST-1,1\n"),
  ])

  expect subsystems(review) == ["case", "Leads", "Pacing", "Power", "Sensing", "Telemetry"]
  expect Filter { subsystem: "case" }.jobs(review, review.stale_links) == [3]
  expect Filter { subsystem: "Pacing" }.jobs(review, review.stale_links) == [0, 3]
}
