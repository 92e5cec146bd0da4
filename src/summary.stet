// Where each subsystem stands: its hazards by status, and the tests beneath them.
import ./dossier { Dossier }
import ./filter { Filter, matches_hazard, subsystems }
import ./name { Name }
import ./reach { is_beneath }
import ./review { Hazard, Review }
import ./support { Status, deserved_status }
import ./tally { is_passing_test, is_test, tally }

pub data Figures {
  hazards: Int,
  // Each of the hazards is in one of these four.
  supported: Int,
  stale: Int,
  untested: Int,
  failing: Int,
  tests: Int,
  passing: Int,
}

pub data Row { subsystem: Name, figures: Figures }

pub data Summary { rows: List<Row>, total: Figures }

// What the hazards screen lists when it's narrowed to that subsystem.
spec fn listed_under(review: Review, subsystem: Name) -> [Hazard] {
  review.hazards.filter(hazard => matches_hazard(review.dossier, Filter { subsystem }, hazard.at))
}

spec fn deserving(dossier: Dossier, hazards: [Hazard], status: Status) -> Int {
  hazards.count(hazard => deserved_status(dossier, hazard.at) == status)
}

// The tests are counted by their positions in the dossier, so none can be counted twice.
spec fn describes(figures: Figures, dossier: Dossier, hazards: [Hazard]) -> Bool {
  tops = hazards.map(hazard => hazard.at)
  all = range_list(0, dossier.items.size)
  figures.hazards == hazards.size
    and figures.supported == deserving(dossier, hazards, :supported)
    and figures.stale == deserving(dossier, hazards, :stale)
    and figures.untested == deserving(dossier, hazards, :untested)
    and figures.failing == deserving(dossier, hazards, :failing)
    and figures.hazards == figures.supported + figures.stale + figures.untested + figures.failing
    and figures.tests == all.count(at => is_beneath(dossier, tops, at) and is_test(dossier, at))
    and figures.passing
      == all.count(at => is_beneath(dossier, tops, at) and is_passing_test(dossier, at))
}

fn count_with(review: Review, hazards: [Hazard], status: Status) -> Int {
  claim result == deserving(review.dossier, hazards, status)

  hazards.count(hazard => review.statuses[hazard.at] == status)
}

fn figures_of(review: Review, hazards: [Hazard]) -> Figures {
  claim describes(result, review.dossier, hazards)

  evidence = tally(review.dossier, hazards.map(hazard => hazard.at))
  Figures {
    hazards: hazards.size,
    supported: count_with(review, hazards, :supported),
    stale: count_with(review, hazards, :stale),
    untested: count_with(review, hazards, :untested),
    failing: count_with(review, hazards, :failing),
    tests: evidence.tests,
    passing: evidence.passing,
  }
}

// Narrowing to each subsystem in turn would go through all of the hazards each time.
fn by_subsystem(review: Review) -> Map<Name, List<Hazard>> {
  claim every hazard in review.hazards { result.has(review.dossier.items[hazard.at].subsystem) }
  claim every subsystem, hazards in result {
    hazards.size > 0 and hazards == listed_under(review, subsystem)
  }

  var groups = Map<Name, List<Hazard>>()
  for index, hazard in review.hazards {
    invariant every done in review.hazards[..index] {
      groups.has(review.dossier.items[done.at].subsystem)
    }

    invariant every subsystem, hazards in groups {
      hazards.size > 0
        and hazards == review.hazards[..index].filter(
          done => matches_hazard(review.dossier, Filter { subsystem }, done.at)
        )
    }

    groups.get_or_insert(review.dossier.items[hazard.at].subsystem, []).push(hazard)
  }

  groups
}

pub fn Summary.new(review: Review) -> Summary {
  claim every row in result.rows {
    row.figures.hazards > 0
      and describes(row.figures, review.dossier, listed_under(review, row.subsystem))
  }

  claim describes(result.total, review.dossier, review.hazards)

  // No hazard is left out of the rows, or counted in two of them.
  claim result.rows.all_distinct(row => row.subsystem)
  claim every hazard in review.hazards {
    any row in result.rows { row.subsystem == review.dossier.items[hazard.at].subsystem }
  }

  groups = by_subsystem(review)
  names = subsystems(review)
  var rows = List<Row>()
  for index, subsystem in names {
    invariant rows.all_distinct(row => row.subsystem)
    invariant every row in rows { names[..index].has(row.subsystem) }
    invariant every hazard in review.hazards {
      if names[..index].has(review.dossier.items[hazard.at].subsystem) {
        any row in rows { row.subsystem == review.dossier.items[hazard.at].subsystem }
      }
    }

    hazards = groups.get(subsystem) else continue
    rows.push(Row { subsystem, figures: figures_of(review, hazards) })
  }

  // Adding up the rows would count a test again for each subsystem that reaches it.
  Summary { rows, total: figures_of(review, review.hazards) }
}
