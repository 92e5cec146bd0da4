// Where each subsystem stands: its hazards by status, and the tests beneath them.
import ./filter { subsystems }
import ./name { Name }
import ./review { Hazard, Review }
import ./support { Status }
import ./tally { tally }

pub data Figures {
  hazards: Int,
  // Each of the hazards is in one of these four.
  supported: Int,
  stale: Int,
  untested: Int,
  failing: Int,
  tests: Int,
  passing: Int,
}

pub data Row { subsystem: Name, figures: Figures }

pub data Summary { rows: List<Row>, total: Figures }

fn count_with(review: Review, hazards: [Hazard], status: Status) -> Int {
  hazards.count(hazard => review.statuses[hazard.at] == status)
}

fn figures_of(review: Review, hazards: [Hazard]) -> Figures {
  evidence = tally(review.dossier, hazards.map(hazard => hazard.at))
  Figures {
    hazards: hazards.size,
    supported: count_with(review, hazards, :supported),
    stale: count_with(review, hazards, :stale),
    untested: count_with(review, hazards, :untested),
    failing: count_with(review, hazards, :failing),
    tests: evidence.tests,
    passing: evidence.passing,
  }
}

pub fn Summary.new(review: Review) -> Summary {
  groups = review.hazards.group_by(hazard => review.dossier.items[hazard.at].subsystem)
  var rows = List<Row>()
  for subsystem in subsystems(review) {
    hazards = groups.get(subsystem) else continue
    rows.push(Row { subsystem, figures: figures_of(review, hazards) })
  }

  // Adding up the rows would count a test again for each subsystem that reaches it.
  Summary { rows, total: figures_of(review, review.hazards) }
}
