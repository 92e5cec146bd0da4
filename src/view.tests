// A Session runs the view with no terminal.
import extra/tui { Frame }
import ./load { Files }
import ./sample

const down = "\x1b[B"

fn render(edit session: ui.Session, review: Review, edit app: App) -> Frame {
  session.render((edit provider) => with ui.View = edit provider { show(review, edit app) })
}

// Sends each group of keys in turn, on a screen of 80 by 24.
fn frame_of(review: Review, groups: [Str]) -> Frame {
  var app = App.new(review), session = ui.Session.new((80, 24))
  for keys in groups {
    session.send_keys(keys)
    _ = render(edit session, review, edit app)
  }

  render(edit session, review, edit app)
}

// The text with each run of spaces as one, so that a test doesn't depend on the columns' widths.
fn squeezed(text: Str) -> Text { text.words().list().join(" ") }

fn screen_after(groups: [Str]) -> Text { squeezed(frame_of(sample.pacemaker(), groups).text()) }

fn selected_after(groups: [Str]) -> Text {
  squeezed(ui.highlighted_text(frame_of(sample.pacemaker(), groups)))
}

test "each hazard is listed with its status, and the summary counts a shared test once" {
  screen = screen_after([])
  expect screen.contains("2 of 10 hazards supported · 9 of 12 tests passing")
  expect screen.contains("~ stale HAZ-1 No pacing when the heart needs it Pacing 4/4")
  expect screen.contains("✓ supported HAZ-3 Noise is taken for a heartbeat Sensing 1/1")
  expect screen.contains("✗ failing HAZ-7 A stranger changes the settings Telemetry 1/2")
  expect screen.contains("? untested HAZ-10 Lead tip heats during an MRI scan Leads 0/0")
}

test "all that's wrong with the selected hazard is spelled out" {
  expect selected_after([down]).contains("HAZ-2")
  expect screen_after([down]).contains("✓ Every branch ends in a current passing test.")
  expect screen_after([down.repeat(5)]).contains("~ 1 test not run since revised")
  expect screen_after([down.repeat(7)]).contains("✗ 1 failing test ~ 1 stale link")
  expect screen_after([down.repeat(8)]).contains("? 1 requirement with no test ~ 1 stale link")
  expect screen_after([down.repeat(9)]).contains("? No requirement answers this hazard.")
}

fn empty_review() -> Review {
  sample.review_of(Files {
    items: "id,kind,subsystem,title",
    revisions: "item,revision,date,change",
    links: "from,from_revision,to,to_revision",
    results: "test,revision,date,outcome",
  })
}

test "an empty dossier says so" {
  expect frame_of(empty_review(), [down]).text().contains("There are no hazards to list.")
}
