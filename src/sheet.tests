// Columns, blank rows, quotes and line numbers. Joined rows and NUL bytes have files of their own.
import random
import ./driver { enter, frame_of }
import ./edits { rewritten }
import ./export { files_of }
import ./load { read }
import ./main { expect_refused }
import ./sample
import ./sketch { day, device }
import ./small { refusal_of, refusal_with, small }

with main

// Adds columns with these headings, and puts all of the columns in a random order.
fn with_columns(text: Str, headings: [Str], edit rng: random.Rng) -> Text {
  cells: List<Str> = ["", "fail", "9", "Ann, \"Bo\"", "two\nlines"]
  rows = csv.rows(text, ',')
  var order = List.filled_by(rows[0].size + headings.size, at => at), written = Text()
  rng.shuffle(edit order)
  for index, row in rows {
    extras =
      headings.map(heading => Text(if index == 0 { heading } else { cells[rng.below(cells.size)] }))
    wider = row + extras
    csv.add_exact_row(edit written, order.map(at => wider[at]), ',')
  }

  written
}

// It has up to seven cells, which needn't be as many as the header has.
fn blank_row(edit rng: random.Rng) -> Text {
  blanks: List<Str> = ["", "", " ", "\t", "\"\"", "\" \n\"", "\u{a0}", "\u{200b}", "\x1a"]
  List.filled_by(1 + rng.below(7), _ => blanks[rng.below(blanks.size)]).join(",")
}

// Puts blank rows anywhere below the header, in a file that may have an extra column.
pub fn with_blank_rows(text: Str, edit rng: random.Rng) -> Text {
  headings: List<Str> = if rng.below(2) == 0 { [] } else { ["by"] }
  var written = Text()
  for row in csv.rows(with_columns(text, headings, edit rng), ',') {
    csv.add_exact_row(edit written, row, ',')
    for _ in 0..rng.below(3) { written += "{blank_row(edit rng)}\r\n" }
  }

  written + blank_row(edit rng)
}

fn with_empty_rows(text: Str) -> Text {
  lines = text.lines()
  "{lines[0]}\n,,,\n{lines[1..].join("\n")}\n , ,,\n"
}

test "a spreadsheet's export is read, whatever its order of columns and its extra ones" {
  results = "\u{feff}outcome, by, date, test, revision\r\npass, Ann, 2026-01-09, T, 1\r\n"
  expect read(small([:set(:results, results)]), day(20)) == read(small(), day(20))
}

test "extra columns are ignored even if they share a name" {
  results = "test,revision,signed,date,outcome,signed\nT,1,Ann,2026-01-09,pass,Bo\n"
  expect read(small([:set(:results, results)]), day(20)) == read(small(), day(20))
}

test "no extra columns change what's read, in any file" (seed: u64, picks: List<u8>) {
  choices: List<Str> = ["", " ", "by", " by", "Outcome", "ID", "two\nlines"]
  headings = picks.map(pick => choices[pick % choices.size])
  files = files_of(device(seed), seed)
  var rng = random.new(seed)
  wider = rewritten(files, text => with_columns(text, headings, edit rng))

  expect read(wider, day(20)) == read(files, day(20))
}

test "a column that's needed can't be there twice, since the two could disagree" (seed: u64) {
  column = each("test", "revision", "date", "outcome")
  var rng = random.new(seed)
  results = with_columns(small().results, [each(column, " {column}")], edit rng)
  expect refusal_of(small([:set(:results, results)]))
    == "results.csv: two columns are named {column}"
}

test "no blank rows change what's read, in any file, but they count as lines" (seed: u64) {
  files = files_of(device(seed), seed)
  var rng = random.new(seed)
  spaced = rewritten(files, text => with_blank_rows(text, edit rng))

  expect read(spaced, day(20)) == read(files, day(20))

  blank = blank_row(edit rng)
  expect refusal_with(:items, "{blank}\nR,test,,")
    == "items.csv: R is listed twice, on line {7 + blank.count("\n")}"
}

test "a row with anything in any one cell isn't ignored, even if that column is an extra one" {
  size = each(1..=7)
  filled = each(0..size)
  content = each("x", "0", "\",\"", "\"\"\"\"", "\"\nx\"")
  row = List.filled_by(size, at => if at == filled { content } else { "" }).join(",")
  refusal = refusal_of(small([:set(:results, "test,revision,date,outcome,by\n{row}\n")]))
  expect refusal.starts_with("results.csv: ") and refusal.ends_with(", on line 2")
  expect refusal.contains("a different number of cells") == (size != 5)
}

test "a blank row can't stand above the header" {
  expect refusal_of(small([:set(:results, ",,,\n" + small().results)]))
    == "results.csv: there's no column named test"
}

test "a spreadsheet's empty rows change no screen" {
  review = sample.review_of(rewritten(sample.files(), with_empty_rows))
  keys = each("", "s", "t", "u", enter, "{enter}nh", "\t", "\t{enter}", "\t\t")
  expect frame_of(review, [keys]).text() == frame_of(sample.pacemaker(), [keys]).text()
}

test "an empty row is counted in the line of a later row that's refused" {
  files = sample.files([:append(:results, ",,,\n,1,2026-06-01,fail\n")])
  expect_refused(files, "results.csv: test: can't be blank, on line 18")
}

test "a problem's line counts blank lines, and those inside a cell" {
  expect refusal_with(:items, "\nX,test,,\"Two\nlines\"\nR,test,,")
    == "items.csv: R is listed twice, on line 9"
}

test "a quote that's never closed doesn't swallow the rows after it" {
  expect refusal_with(:results, "T,1,2026-01-10,\"pass\nT,1,2026-01-11,fail\n")
    == "results.csv: a quote isn't closed, on line 3"
}

test "a misplaced quote or CR is refused with advice, after its line" {
  (outcome, reason, advice) = each(
    (
      `pa"ss`,
      "an unquoted cell contains a quote",
      "put the whole cell in quotes, and double any quote inside it",
    ),
    (
      `"pa"ss`,
      "there's text after a cell's closing quote",
      "a quote inside a quoted cell has to be doubled",
    ),
    ("pa\rss", "a CR isn't followed by an LF", "a line has to end in LF or CRLF"),
  )
  expect refusal_with(:results, "T,1,2026-01-10,{outcome}")
    == "results.csv: {reason}, on line 3 ({advice})"
}
