// Rows that stray quote marks have joined are refused, and cells of several lines are still read.
import csv
import random
import ./edits { edited, text_of }
import ./export { files_of }
import ./main { expect_prints_as_sample, expect_refused }
import ./refusal { File }
import ./sample
import ./sketch { device }
import ./small { refusal_of, refusal_with, small }

with main

fn joined(file: File, first: Int, last: Int) -> Text {
  "{file.name}.csv: a quote mark may have joined rows, on lines {first} to {last}"
}

// Writes the cells as they are, whatever quote marks and commas they have.
fn unquoted(rows: [List<Text>], line_ending: Str = "\n") -> Text {
  rows.map(row => row.join(",")).join(line_ending)
}

test "two revisions that quote marks have joined are refused" {
  (first, second) = each((`"`, `"`), (`"Shorter lead`, `Case is now 2"`))
  rows = "REQ-14,2,2026-12-01,{first}\nREQ-3,2,2026-12-01,{second}\n"
  files = sample.files([:append(:revisions, rows)])
  expect_refused(files, joined(:revisions, 45, 46))
}

test "two results with ditto marks in an extra column are refused, whether it's first or last" {
  is_first = each(true, false)
  lines = sample.files().results.lines().map(line => {
    rig = if line.starts_with("test,") {
      "rig"
    } else if line.starts_with("TST-10,") {
      `"`
    } else {
      "A"
    }

    if is_first { "{rig},{line}\n" } else { "{line},{rig}\n" }
  })

  files = sample.files([:set(:results, lines.join(""))])
  expect_refused(files, joined(:results, 13, 14))
}

test "a change may have a second line with as many commas as a row" {
  files = sample.files([
    :replace(
      :revisions,
      "Measure under load, for the new cell chemistry",
      "Measure under load\nAffects gauge, alarm, log, and display",
    ),
  ])
  expect_prints_as_sample(files)
}

test "a quote mark in the header doesn't hide the rows below it" {
  results = "test,revision,date,outcome,\"\nT,1,2026-01-09,fail,\nT,1,2026-01-10,fail,\"\n"
  expect refusal_of(small([:set(:results, results)])) == joined(:results, 1, 3)
}

test "joined rows are reported in their turn" {
  (unknown, pair) = ("X,1,2026-01-10,pass\n", "T,1,2026-01-10,\"pass\nT,1,2026-01-11,fail\"\n")
  expect refusal_with(:results, unknown + pair) == "results.csv: X isn't in items.csv, on line 3"
  expect refusal_with(:results, "\n" + pair + unknown) == joined(:results, 4, 5)
}

test "two stray quote marks never hide a row, whichever cells of whichever file they're in" (
  seed: u64,
  file: File,
) {
  files = files_of(device(seed), seed)
  var rng = random.new(seed), rows = csv.rows(text_of(files, file), ',')
  if rows.size < 3 { return }

  extra = rng.below(5)
  for edit row in rows { row.insert(extra, ["", "rig"][rng.below(2)]) }
  first = 1 + rng.below(rows.size - 2)
  last = first + 1 + rng.below(rows.size - first - 1)
  opened = rng.below(5)
  rows[first][opened].insert(0, "\"")
  rows[last][each(opened, rng.below(5))].add("\"")
  expect refusal_of(edited(files, [:set(file, unquoted(rows, each("\n", "\r\n")))]))
    == joined(file, first + 1, last + 1)
}

test "a line passes for a row by its count of cells, and its kind, revisions, date and outcome" (
  file: File,
) {
  var rows = csv.rows(text_of(small(), file), ',')[..2].map(row => row + ["rig"])
  var line = copy rows[1]
  for edit cell in line { cell = cell.replace(",", "") }
  rows[1] = copy line
  as_before = refusal_of(small([:set(file, unquoted(rows))]))

  // That line is changed in one cell, and put inside the extra cell of the row that it came from.
  column = each(0..4)
  change = each("pad", "blank", "words", "quote", "split", "drop")
  match change {
    "pad" => line[column] = " {line[column]}\t"
    "blank" => line[column] = ""
    "words" => line[column] = "see\rabove"
    "quote" => line[column] = "\"\"{line[column]}\"\""
    "split" => line[column] += ","
    else => { _ = line.remove(column) }
  }

  rows[1][4] = "\"\nsee below\n\n{line.join(",")}\""
  is_free_text =
    rows[0][column] is "id" | "subsystem" | "title" | "item" | "change" | "from" | "to" | "test"
  passes = change is "pad" | "quote" or change is "blank" | "words" and is_free_text
  expect refusal_of(small([:set(file, unquoted(rows))]))
    == if passes { joined(file, 2, 5) } else { as_before }
}
