import ./dossier { Dossier }
import ./item { Item }
import ./model
import ./sketch { Plans, add_hazard, add_requirement, add_test, current, dossier_of }

fn model_figures(dossier: Dossier, hazards: [Size]) -> Figures {
  statuses = hazards.map(at => model.status(dossier, at))
  counts = model.counts(dossier, hazards)
  Figures {
    hazards: hazards.size,
    supported: statuses.count(status => status is :supported),
    stale: statuses.count(status => status is :stale),
    untested: statuses.count(status => status is :untested),
    failing: statuses.count(status => status is :failing),
    tests: counts.tests,
    passing: counts.passing,
  }
}

test "the rows and the total are what a walk along every branch finds" (plans: Plans) {
  dossier = dossier_of(plans)
  hazards = List
    .filled_by(dossier.items.size, at => Size(at))
    .filter(at => dossier.items[at].kind is :hazard)
  in_menu_order: List<Name> = ["", "even", "odd", "Other"]
  rows = in_menu_order.map(subsystem => {
    own = hazards.filter(at => dossier.items[at].subsystem == subsystem)
    Row { subsystem, figures: model_figures(dossier, own) }
  })

  summary = Summary(Review.new(dossier))
  expect summary.rows == rows.filter(row => row.figures.hazards > 0)
  expect summary.total == model_figures(dossier, hazards)
}

test "a test that two subsystems reach is in both of their rows, and once in the total" {
  var items = List<Item>()
  tests = [add_test(edit items, :passing), add_test(edit items, :failing)]
  requirement = add_requirement(edit items, tests.map(at => current(at)))
  for _ in 0..4 { _ = add_hazard(edit items, [current(requirement)]) }

  summary = Summary(Review.new(Dossier { items }))
  figures = Figures {
    hazards: 2,
    supported: 0,
    stale: 0,
    untested: 0,
    failing: 2,
    tests: 2,
    passing: 1,
  }

  expect summary.rows == [Row { subsystem: "even", figures }, Row { subsystem: "odd", figures }]
  expect summary.total == Figures { ..figures, hazards: 4, failing: 4 }
}
