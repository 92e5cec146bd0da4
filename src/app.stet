// The state of the interface, and what the reviewer can do to it.
import ./review { Review }
import ./tally { Tally, tally }

pub data App {
  // The evidence beneath all of the listed hazards together.
  total: Tally,
  hazard_row: Size = 0,
}

pub fn App.new(review: Review) -> App {
  App { total: tally(review.dossier, review.hazards.map(hazard => hazard.at)) }
}
