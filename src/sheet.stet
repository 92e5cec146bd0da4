// Splits the text of one CSV file into rows. It knows nothing of what the rows mean.
import csv
import ./name
import ./refusal { Problem }

// A file's rows, up to the first that can't be read. That one's `problem` is held back, so that a
// contradiction above it is reported first.
pub data Sheet<Row> { rows: List<Row> = [], lines: List<Size> = [], problem: Problem? = none }

// A problem that `add` finds is put on that row's line.
pub fn Sheet.each_row(self, add: fn(Row) fails Problem) {
  for at, row in @rows {
    add(row) catch problem { fail Problem { ..problem, place: :line(@lines[at]) } }
  }

  if @problem is some(problem) { fail problem }
}

// Only a reader that takes options lets the extra columns share a name.
const csv_options = csv.Options {
  header_rules: csv.HeaderRules { duplicate_names: :first },
  max_row_bytes: Size.largest(),
}

const record_options = csv.RecordOptions { trim_cells: true }

pub fn parse<Row: csv.Csv + Owned>(text: Str) -> Sheet<Row> {
  claim if result.problem is none { not text.has(0) }

  var sheet = Sheet<Row> {}
  {
    check_for_nul(text)
    check_header(text, csv.column_names<Row>())
    lines = text.lines()
    sheet.rows.reserve(lines.size)
    split<Row>(lines, reader => {
      sheet.rows.push(reader.decode<Row>(record_options))
      sheet.lines.push(reader.line)
    })
  } catch e {
    sheet.problem = match e {
      Problem(problem) => problem
      csv.ParseError(error) => from_reader("{error}", error.line)
      csv.RecordError(error) => from_reader("{error}", error.line)
    }
  }

  sheet
}

// The CSV reader's messages have the line in the middle.
fn from_reader(message: Str, line: Int) -> Problem {
  (reason, some(advice)) = message.cut_text(", on line {line}")
    else return Problem { reason: message }
  Problem { reason, place: :line(line), advice }
}

// A crash can leave NUL bytes where rows were, and what's left may still be valid CSV. This comes
// before any row is read, since the damage may explain the file's other problems.
fn check_for_nul(text: Str) {
  claim succeeds == not text.has(0)

  (before, some(_)) = text.cut(0) else return
  line = before.count("\n") + 1
  fail Problem { reason: "there's a NUL byte, so the file may be damaged", place: :line(line) }
}

// This is checked apart from the rows, so that a file which was emptied doesn't pass for one with
// no rows.
fn check_header(text: Str, columns: [Text]) {
  var header = csv.reader(text, ',')
  _ = header.next()
  for column in columns {
    count = header.row.count(heading => heading.trim() == column)
    if count == 0 { fail Problem { reason: "there's no column named {column}" } }
    if count > 1 { fail Problem { reason: "two columns are named {column}" } }
  }
}

// Passes on the reader each time that it has a row to decode.
fn split<Row: csv.Csv + Owned>(lines: [Str], decode: fn(csv.LineReader) fails csv.RecordError) {
  var reader = csv.named_line_reader_with(csv_options), start: Size = 0
  for at, line in lines {
    step = reader.add_line(line)
    if step is :need_input and reader.is_mid_row() { continue }

    match classify<Row>(reader, step, lines[start..at + 1]) {
      :row => decode(reader)
      :skipped => {}
      :joined => fail Problem {
        reason: "a quote mark may have joined rows",
        place: :lines(start + 1, at + 1),
      }
      :invalid(kind) => fail csv.ParseError { line: reader.error_line(), kind }
    }

    start = at + 1
  }

  if reader.end() is :invalid(kind) { fail csv.ParseError { line: reader.error_line(), kind } }
}

// The header, empty lines and blank rows are skipped.
type RowKind = row | skipped | joined | invalid(csv.ErrorKind)

// `lines` are those of the row that the reader has just finished, with that step.
fn classify<Row: csv.Csv + Owned>(
  reader: csv.LineReader,
  step: csv.LineResult,
  lines: [Str],
) -> RowKind {
  // The wrong number of cells comes last, since a joined or a blank row may have any number.
  if step is :invalid(kind) and kind is not :wrong_cell_count { return :invalid(kind) }
  if are_joined<Row>(reader.names, lines) { return :joined }
  if step is :need_input or is_blank_row(reader, step) { return :skipped }
  if step is :invalid(kind) { :invalid(kind) } else { :row }
}

// A spreadsheet exports an empty row as its commas alone.
fn is_blank_row(reader: csv.LineReader, step: csv.LineResult) -> Bool {
  if step is :row { return are_blank(reader.row) }

  // The reader keeps no cells of a row that's too short or too long, so it's read again.
  csv.rows(reader.raw_lines().utf8_lossy(), ',').all(cells => are_blank(cells))
}

fn are_blank(cells: [Text]) -> Bool { cells.all(cell => name.is_blank(cell)) }

// Whether the lines of one row, which may be the header, look like several rows. Two ditto marks
// make one cell of all that's between them, and that's valid CSV.
fn are_joined<Row: csv.Csv + Owned>(header: [Text], lines: [Str]) -> Bool {
  if lines.size == 1 { return false }
  as_wide = lines.filter(line => line.count(",") + 1 == header.size)
  as_wide.size > 1 and as_wide.count(line => passes_for_row<Row>(header, line)) > 1
}

fn passes_for_row<Row: csv.Csv + Owned>(header: [Text], line: Str) -> Bool {
  // A line passes even if its id is blank, and "?" is no kind, revision, date or outcome.
  bare = line.replace("\"", "")
  cells = bare.split(',').map(cell => Text(if name.is_blank(cell) { "?" } else { cell }))
  var alone = ""
  csv.add_exact_row(edit alone, header, ',')
  csv.add_exact_row(edit alone, cells, ',')
  _ = csv.decode_with<Row>(alone, csv_options, records: record_options) catch _ { return false }
  true
}
