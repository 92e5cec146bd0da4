// Types keys into the view. A Session runs it with no terminal.
import extra/term_ui as ui
import extra/tui { Frame }
import ./app { App }
import ./review { Review }
import ./sample
import ./view { show }

pub const down = "\x1b[B"
pub const left = "\x1b[D"
pub const right = "\x1b[C"
pub const page_up = "\x1b[5~"
pub const page_down = "\x1b[6~"
pub const home = "\x1b[H"
pub const end = "\x1b[F"
pub const enter = "\r"
pub const escape = "\x1b"

// These go from the hazards to the Work screen.
pub const to_work = "\t\t"

pub fn render(edit session: ui.Session, review: Review, edit app: App) -> Frame {
  session.render((edit provider) => with ui.View = edit provider { show(review, edit app) })
}

// Starts on the hazards screen, as the program does, and sends each group of keys in turn.
pub fn frame_of(review: Review, groups: [Str], size: (Int, Int) = (80, 24)) -> Frame {
  var app = App.new(review), session = ui.Session.new(size)
  for keys in groups {
    session.send_keys(keys)
    _ = render(edit session, review, edit app)
  }

  render(edit session, review, edit app)
}

// The text with each run of spaces as one, so that a test doesn't depend on the columns' widths.
pub fn squeezed(text: Str) -> Text { text.words().list().join(" ") }

pub fn screen_of(review: Review, groups: [Str]) -> Text {
  squeezed(frame_of(review, groups).text())
}

pub fn selected_of(review: Review, groups: [Str]) -> Text {
  squeezed(ui.highlighted_text(frame_of(review, groups)))
}

// The same two, for the sample as it is.
pub fn screen_after(groups: [Str]) -> Text { screen_of(sample.pacemaker(), groups) }
pub fn selected_after(groups: [Str]) -> Text { selected_of(sample.pacemaker(), groups) }
