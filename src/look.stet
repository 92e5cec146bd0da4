// The marks, colors and columns that the screens share. Nothing is shown by color alone.
import extra/term_ui as ui
import extra/tui { Run, Style }
import ./support { Status }

pub const bold = Style { bold: true }
pub const muted = Style { dim: true }

pub table mark(status: Status) -> Str {
  :supported => "✓"
  :stale     => "~"
  :untested  => "?"
  :failing   => "✗"
}

pub table style(status: Status) -> Style {
  :supported => Style { color: :green }
  :stale     => Style { color: :yellow }
  :untested  => Style { color: :magenta }
  :failing   => Style { color: :red }
}

// Those words, with the status's mark and in its color.
pub fn marked(status: Status, words: Str) -> Run {
  Run { text: "{mark(status)} {words}", style: style(status) }
}

pub fn dim(text: Str) -> Run { Run { text, style: muted } }

pub fn badge(status: Status) -> Run { marked(status, status.name) }

// A column that's wide enough for its title and for cells of those sizes.
pub fn fitted_column(title: Str, sizes: [Size]) -> ui.TableColumn {
  ui.TableColumn { title, width: :fixed(max(title.size, sizes.max() else 0)) }
}
