// The words, marks and colors that the screens share. Nothing is shown by color alone.
import extra/term_ui as ui
import extra/tui { Run, Style }
import ./name { Name }
import ./support { Status }

pub const bold = Style { bold: true }
pub const muted = Style { dim: true }

pub table mark(status: Status) -> Str {
  :supported => "✓"
  :stale     => "~"
  :untested  => "?"
  :failing   => "✗"
}

pub table style(status: Status) -> Style {
  :supported => Style { color: :green }
  :stale     => Style { color: :yellow }
  :untested  => Style { color: :magenta }
  :failing   => Style { color: :red }
}

// Those words, with the status's mark and in its color.
pub fn marked(status: Status, words: Str) -> Run {
  Run { text: "{mark(status)} {words}", style: style(status) }
}

pub fn dim(text: Str) -> Run { Run { text, style: muted } }

pub fn badge(status: Status) -> Run { marked(status, status.name) }

pub fn subsystem(name: Name) -> Str {
  if name == "" { "(none)" } else { Str(name) }
}

// A column that's wide enough for its title and for cells of those sizes.
pub fn fitted_column(title: Str, sizes: [Size]) -> ui.TableColumn {
  ui.TableColumn { title, width: :fixed(max(title.size, sizes.max() else 0)) }
}

// As in "2 of 10 tests".
pub fn share(part: Int, whole: Int, one: Str, many: Str) -> Text {
  "{part.with_commas()} of {whole.with_noun(one, many)}"
}
