// Lays out the screen, and says what each key does.
import extra/term_ui as ui
import extra/tui { Run, Style }
import ./app { App, Listing, Menu, OpenFlaw, Tab, Ticks }
import ./filter { Filter }
import ./hazard_list
import ./hazard_page
import ./history
import ./job_list
import ./link_list
import ./look
import ./page { Page }
import ./review { Review }
import ./untraced { Untraced }
import ./untraced_list
import ./wording
import ./work { Job }

pub fn show(review: Review, edit app: App) {
  if edit app.page is some(page) {
    hazard_page.show(review, edit page)
    at = page.rows[page.selected].at
    if ui.is_pressed(:char('h'), help: "history") { app.history_of = [at] }
    if ui.is_pressed(:escape, help: "back") { app.page = none }
  } else if edit app.opened is some(opened) {
    if flaw_screen(review, edit opened) is some(page) { app.page = page }
    if ui.is_pressed(:escape, help: "back") { app.opened = none }
  } else if edit app.untraced_row is some(row) {
    row = untraced_list.show(review, row)
    at = review.untraced.items[row]
    if ui.is_pressed(:char('h'), help: "history") { app.history_of = [at] }
    if ui.is_pressed(:escape, help: "back") { app.untraced_row = none }
  } else {
    lists(review, edit app)
  }

  if ui.is_pressed(:char('q'), help: "quit") { ui.quit() }
  ui.key_help()
  menu(review, edit app)
  history_dialog(review, edit app)
}

// Returns the page of a hazard, if the reviewer has just opened one.
fn flaw_screen(review: Review, edit opened: OpenFlaw) -> Page? {
  title = "Hazards left unsupported by {wording.flaw_name(review.dossier, opened.flaw)}"
  opened.row = hazard_list.show(review, title, opened.hazards, opened.row)
  hazard = try opened.hazards.get(opened.row)
  if ui.is_pressed(:enter, help: "open") { Page.at_flaw(review, hazard, opened.flaw) } else { none }
}

fn lists(review: Review, edit app: App) {
  // The tabs end in a space of their own, and a gap would come out of the subsystem's name.
  ui.row(padding: (1, 0), () => {
    var tab = Size(Int(app.tab))
    ui.tabs("lists", ["Hazards", "Stale links", "Work"], edit tab, takes_focus: false)
    app.tab = Tab.all[tab]
    ui.row(width: :fill, gap: 2, () => filters(app.listing.filter, app.tab))
  })

  match app.tab {
    :hazards => hazards_tab(review, edit app)
    :stale_links => links_tab(review, edit app)
    :work => work_tab(review, edit app)
  }

  if ui.is_pressed(:char('s'), help: "subsystem") { app.open_subsystem_menu(review) }
  if app.listing.filter != Filter {} and ui.is_pressed(:char('a'), help: "all") {
    app.narrow(review, Filter {})
  }

  if not review.untraced.items.is_empty() and ui.is_pressed(:char('u'), help: "untraced") {
    app.untraced_row = 0
  }
}

fn hazards_tab(review: Review, edit app: App) {
  summary(review, app.listing)
  app.hazard_row = hazard_list.show(review, "Hazards", app.listing.hazards, app.hazard_row)
  if app.listing.hazards.get(app.hazard_row) is some(hazard)
      and ui.is_pressed(:enter, help: "open") {
    app.page = Page.new(review, hazard)
  }

  if ui.is_pressed(:tab, help: "stale links") { app.tab = :stale_links }
  if ui.is_pressed(:char('t'), help: "status") { app.open_status_menu(review) }
}

fn links_tab(review: Review, edit app: App) {
  count = app.listing.stale_links.size
  note = hidden_note(review.stale_links.size - count, "link", "links")
  ui.label(" {count.with_noun("stale link", "stale links")}{note}", style: look.bold)
  app.link_row =
    link_list.show(review, app.listing.stale_links, app.listing.link_width, app.link_row)
  if app.listing.stale_links.get(app.link_row) is some(place) {
    flaw_keys(review, edit app, review.stale_links[place])
  }

  if ui.is_pressed(:tab, help: "work") { app.tab = :work }
}

fn work_tab(review: Review, edit app: App) {
  work_summary(review, app.listing, app.ticks)
  app.job_row =
    job_list.show(review, app.listing.jobs, app.listing.job_width, app.ticks.flaws, app.job_row)
  if app.listing.jobs.get(app.job_row) is some(place) {
    job = review.jobs[place]
    if ui.is_pressed(:char(' '), help: "tick") { app.toggle(review, job.flaw) }
    flaw_keys(review, edit app, job)
  }

  if not review.jobs.is_empty() and ui.is_pressed(:char('c'), help: "clear all ticks") {
    app.clear_ticks(review)
  }

  if ui.is_pressed(:tab, help: "hazards") { app.tab = :hazards }
}

// The keys for the selected stale link or job.
fn flaw_keys(review: Review, edit app: App, job: Job) {
  if ui.is_pressed(:enter, help: "open") { app.open_flaw(review, job) }
  if ui.is_pressed(:char('h'), help: "history") { app.history_of = job.flaw.items(review.dossier) }
}

// A filter that's on stands out, so that a short list isn't taken for the whole device. If
// there's no room for both, it's the subsystem's name that's cut short.
fn filters(filter: Filter, tab: Tab) {
  subsystem = if filter.subsystem is some(name) { wording.subsystem(name) } else { "all" }
  setting("Subsystem", subsystem, filter.subsystem is not none, :fill)
  if tab is :hazards {
    setting("Status", filter.status.title, filter.status is not :either, :fit)
  }
}

fn setting(name: Str, text: Str, is_on: Bool, width: ui.Length) {
  value = Run { text, style: Style { color: if is_on { :cyan } else { :usual }, bold: is_on } }
  ui.styled_text([look.dim("{name}: "), value], wraps: false, align: :right, width: width)
}

fn hidden_note(hidden: Int, one: Str, many: Str) -> Text {
  if hidden > 0 { " · {hidden.with_noun(one, many)} hidden" } else { "" }
}

fn summary(review: Review, listing: Listing) {
  supported = listing.hazards.count(hazard => review.statuses[hazard.at] is :supported)
  hazards = wording.share(supported, listing.hazards.size, "hazard", "hazards")
  tests = wording.share(listing.total.passing, listing.total.tests, "test", "tests")
  note = hidden_note(review.hazards.size - listing.hazards.size, "hazard", "hazards")
  ui.column(padding: (1, 0), () => {
    ui.text("{hazards} supported · {tests} passing{note}", style: look.bold)
    if not review.untraced.items.is_empty() {
      ui.styled_text([marked_untraced_note(review.untraced)])
    }
  })
}

fn marked_untraced_note(untraced: Untraced) -> Run {
  text = wording.untraced_note(untraced)
  if untraced.failing_tests == 0 { Run { text } } else { look.marked(:failing, text) }
}

fn work_summary(review: Review, listing: Listing, ticks: Ticks) {
  listed = listing.jobs.size.with_noun("job", "jobs")
  hidden = (review.jobs.size - listing.jobs.size).with_noun("job", "jobs")
  ticks_listed = listing.jobs.count(place => ticks.flaws.has(review.jobs[place].flaw))
  ticks_hidden = (ticks.flaws.size - ticks_listed).with_commas()
  ticked = "{ticks.flaws.size.with_commas()} ticked, {ticks_hidden} of those hidden"
  hazards = wording.share(ticks.forecast, review.hazards.size, "hazard", "hazards")
  ui.column(padding: (1, 0), () => {
    ui.text("{listed} listed · {hidden} hidden · {ticked}", style: look.bold)
    ui.text("Forecast: {hazards} would be supported with the ticked jobs done")
  })
}

const menu_rows = 12

fn menu(review: Review, edit app: App) {
  Menu { title, choices, row } = copy app.menu else return
  ui.dialog("menu", title, width: :fixed(44), () => {
    selected = ui.list("choices", choices.size, row, height: :at_most(menu_rows), at => {
      choice = choices[at]
      ui.row(gap: 1, () => {
        ui.text(choice.title, width: :fill)
        ui.label(choice.rows.with_commas())
      })
    })

    if edit app.menu is some(open) { open.row = selected }
    if ui.is_pressed(:enter, help: "choose") { app.narrow(review, choices[selected].filter) }
    if ui.is_pressed(:escape, help: "cancel") { app.menu = none }
    if ui.is_pressed(:char('q')) { ui.quit() }
  })
}

fn history_dialog(review: Review, edit app: App) {
  if app.history_of.is_empty() { return }
  ui.dialog("history", "History", width: :percent(90), gap: 1, () => {
    for at in app.history_of { ui.column(() => history.whole(review.dossier.items[at])) }
    if ui.is_pressed(:escape, help: "close") { app.history_of.clear() }
    if ui.is_pressed(:char('q')) { ui.quit() }
  })
}
