// Lays out the screen, and says what each key does.
import extra/term_ui as ui
import ./app { App }
import ./hazard_list
import ./review { Review }

pub fn show(review: Review, edit app: App) {
  summary(review, app)
  app.hazard_row = hazard_list.show(review, "Hazards", review.hazards, app.hazard_row)
  if ui.is_pressed(:char('q'), help: "quit") { ui.quit() }
  ui.key_help()
}

fn summary(review: Review, app: App) {
  supported = review.hazards.count(hazard => review.statuses[hazard.at] is :supported)
  hazards = review.hazards.size.with_noun("hazard", "hazards")
  tests = app.total.tests.with_noun("test", "tests")
  ui.label(
    " {supported.with_commas()} of {hazards} supported · {app.total.passing.with_commas()} of {tests} passing"
  )
}
