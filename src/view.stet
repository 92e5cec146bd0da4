// Lays out the screen, and says what each key does.
import extra/term_ui as ui
import extra/tui { Run, Style }
import ./app { App, Listing, Menu }
import ./filter { Filter }
import ./hazard_list
import ./hazard_page
import ./history
import ./look
import ./page { Page }
import ./review { Review }

pub fn show(review: Review, edit app: App) {
  if edit app.page is some(page) {
    hazard_page.show(review, edit page)
    at = page.rows[page.selected].at
    if ui.is_pressed(:char('h'), help: "history") { app.history_of = [at] }
    if ui.is_pressed(:escape, help: "back") { app.page = none }
  } else {
    hazards_screen(review, edit app)
  }

  if ui.is_pressed(:char('q'), help: "quit") { ui.quit() }
  ui.key_help()
  menu(review, edit app)
  history_dialog(review, edit app)
}

fn hazards_screen(review: Review, edit app: App) {
  filter_line(app.listing.filter)
  summary(review, app.listing)
  app.hazard_row = hazard_list.show(review, "Hazards", app.listing.hazards, app.hazard_row)
  if app.listing.hazards.get(app.hazard_row) is some(hazard)
      and ui.is_pressed(:enter, help: "open") {
    app.page = Page.new(review, hazard)
  }

  if ui.is_pressed(:char('s'), help: "subsystem") { app.open_subsystem_menu(review) }
  if ui.is_pressed(:char('t'), help: "status") { app.open_status_menu(review) }
  if app.listing.filter != Filter {} and ui.is_pressed(:char('a'), help: "all") {
    app.narrow(review, Filter {})
  }
}

// A filter that's on stands out, so that a short list isn't taken for the whole device.
fn filter_line(filter: Filter) {
  active = Style { color: :cyan, bold: true }
  subsystem = if filter.subsystem is some(name) {
    Run { text: look.subsystem(name), style: active }
  } else {
    Run { text: "all" }
  }

  status = Run {
    text: filter.status.title,
    style: if filter.status is :either { Style {} } else { active },
  }

  ui.styled_text(
    [look.dim(" Subsystem: "), subsystem, look.dim("   Status: "), status],
    wraps: false,
  )
}

fn summary(review: Review, listing: Listing) {
  supported = listing.hazards.count(hazard => review.statuses[hazard.at] is :supported)
  hazards = look.share(supported, listing.hazards.size, "hazard", "hazards")
  tests = look.share(listing.total.passing, listing.total.tests, "test", "tests")
  hidden = review.hazards.size - listing.hazards.size
  note = if hidden > 0 { " · {hidden.with_noun("hazard", "hazards")} hidden" } else { "" }
  ui.label(" {hazards} supported · {tests} passing{note}", style: look.bold)
}

const menu_rows = 12

fn menu(review: Review, edit app: App) {
  Menu { title, choices, row } = copy app.menu else return
  ui.dialog("menu", title, width: :fixed(44), () => {
    height: ui.Length = :fixed(min(choices.size, menu_rows))
    selected = ui.list("choices", choices.size, row, height: height, at => {
      choice = choices[at]
      ui.row(gap: 1, () => {
        ui.label(choice.title, width: :fill)
        ui.label(choice.rows.with_commas())
      })
    })

    if edit app.menu is some(open) { open.row = selected }
    if ui.is_pressed(:enter, help: "choose") { app.narrow(review, choices[selected].filter) }
    if ui.is_pressed(:escape, help: "cancel") { app.menu = none }
    if ui.is_pressed(:char('q')) { ui.quit() }
  })
}

fn history_dialog(review: Review, edit app: App) {
  if app.history_of.is_empty() { return }
  ui.dialog("history", "History", width: :percent(90), gap: 1, () => {
    for at in app.history_of { ui.column(() => history.whole(review.dossier.items[at])) }
    if ui.is_pressed(:escape, help: "close") { app.history_of.clear() }
    if ui.is_pressed(:char('q')) { ui.quit() }
  })
}
