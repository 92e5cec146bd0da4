// The list of jobs as CSV, for the people who will do them, and the summary for a design review.
import csv
import unicode
import ./dossier { Dossier }
import ./older
import ./review { Review }
import ./summary { Figures, Summary }
import ./work { Job }

const job_header = "job,id,to,title,subsystem,hazards,alone,hazard_ids,older_passes\n"
const summary_header = "subsystem,hazards,supported,stale,untested,failing,tests,passing\n"

// Passes on a line at a time, since the whole list can be far larger than the dossier.
pub fn write_jobs<E>(review: Review, add: fn([u8]) fails E) {
  add(job_header)
  for job in review.jobs { add(line_of(job_cells(review.dossier, job))) }
}

pub fn write_summary<E>(summary: Summary, add: fn([u8]) fails E) {
  add(summary_header)
  for row in summary.rows { add(line_of(summary_cells(Str(row.subsystem), row.figures))) }
  add(line_of(summary_cells("total", summary.total)))
}

// A spreadsheet would run it.
spec fn is_formula(cell: Str) -> Bool { cell.size > 0 and cell[0] is '=' | '+' | '-' | '@' }

fn line_of(cells: [Text]) -> Text {
  claim before csv.add_exact_row(_, row, _, _) {
    every cell in row { not is_formula(cell) }
  }

  var line = ""
  csv.add_exact_row(edit line, cells.map(cell => harmless(cell)), ',', line_ending: :lf)
  line
}

// Whoever wrote the files mustn't be able to give a spreadsheet or a terminal a command.
fn harmless(cell: Str) -> Text {
  claim not is_formula(result)

  text = unicode.split_where(cell, is_terminal_control).join("?")
  if text.get(0) is some('=' | '+' | '-' | '@') { "'{text}" } else { text }
}

fn is_terminal_control(char: Char) -> Bool {
  char is '\x00'..='\x1f' | '\x7f'..='\u{9f}' and char is not '\t' | '\n'
}

fn summary_cells(name: Str, figures: Figures) -> List<Text> {
  Figures { hazards, supported, stale, untested, failing, tests, passing } = figures
  [Text(name)] + [hazards, supported, stale, untested, failing, tests, passing].map(n => "{n}")
}

fn job_cells(dossier: Dossier, job: Job) -> List<Text> {
  item = dossier.items[job.flaw.at()]
  (to, older_passes): (Text, Text) = match job.flaw {
    :end(_) => ("", "")
    :link(id) =>
      (Text(dossier.items[dossier.link(id).target].id), ids(dossier, older.passes(dossier, id)))
  }

  [
    job.task.title,
    Text(item.id),
    to,
    item.title,
    Text(item.subsystem),
    "{job.hazards.size}",
    "{job.alone}",
    ids(dossier, job.hazards),
    older_passes,
  ]
}

fn ids(dossier: Dossier, positions: [Size]) -> Text {
  positions.map(at => Str(dossier.items[at].id)).join("; ")
}
