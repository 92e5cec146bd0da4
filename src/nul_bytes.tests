// A file that has a NUL byte is refused, at the line of the first one.
import random
import ./edits { Edit, edited, text_of }
import ./export { files_of }
import ./main { expect_prints_as_sample, expect_refused }
import ./refusal { File }
import ./sample
import ./sheet { with_blank_rows }
import ./sketch { device }
import ./small { refusal_of, refusal_with, small }

with main

fn nul_refusal(file: File, line: Int) -> Text {
  "{file.name}.csv: there's a NUL byte, so the file may be damaged, on line {line}"
}

fn nuls_over(file: File, lost: Str) -> Edit { :replace(file, lost, "\x00".repeat(lost.size)) }

test "a failure that's overwritten with NUL bytes isn't lost unnoticed" {
  files = sample.files([nuls_over(:results, "TST-10,1,2026-11-16,fail\n")])
  expect_refused(files, nul_refusal(:results, 14))
}

test "a link that's overwritten with NUL bytes isn't lost unnoticed" {
  files = sample.files([nuls_over(:links, "REQ-10,1,REQ-11,1\n")])
  expect_refused(files, nul_refusal(:links, 29))
}

test "a revision isn't lost unnoticed under NUL bytes that begin in the change above it" {
  lost = " release\nHAZ-4,2,2026-10-05,Now covers patients with a long QT"
  files = sample.files([nuls_over(:revisions, lost)])
  expect_refused(files, nul_refusal(:revisions, 5))
}

test "one NUL byte in a subsystem is refused" {
  files = sample.files([:replace(:items, "HAZ-1,hazard,Pacing", "HAZ-1,hazard,Pacing\x00")])
  expect_refused(files, nul_refusal(:items, 2))
}

test "one NUL byte in an extra column is refused" {
  lines = sample.files().results.lines().map(line => {
    if line.starts_with("test,") {
      "{line},rig\n"
    } else if line.starts_with("TST-3,") {
      "{line},\x00\n"
    } else {
      "{line},A\n"
    }
  })

  expect_refused(sample.files([:set(:results, lines.join(""))]), nul_refusal(:results, 6))
}

test "a NUL byte in the second line of a quoted cell is refused, and that line is named" {
  files =
    sample.files([:replace(:revisions, "Measure under load, for", "Measure under load,\n\x00for")])
  expect_refused(files, nul_refusal(:revisions, 23))
}

test "a file that ends in NUL bytes is refused" {
  files = sample.files([:append(:results, "\x00".repeat(40))])
  expect_refused(files, nul_refusal(:results, 17))
}

test "a file of nothing but NUL bytes is refused for those, and not for a missing column" {
  files = sample.files([nuls_over(:results, sample.files().results)])
  expect_refused(files, nul_refusal(:results, 1))
}

test "the first NUL byte is reported, ahead of a problem above it" {
  files = sample.files([
    :replace(:items, "HAZ-1,hazard", "HAZ-1,hazzard"),
    :replace(:items, "Runaway pacing", "Runaway\x00 pacing"),
    :replace(:items, "Noise is taken", "Noise\x00 is taken"),
  ])
  expect_refused(files, nul_refusal(:items, 3))
}

test "control characters other than NUL aren't taken for damage" {
  expect_prints_as_sample(sample.files([
    :replace(:items, "HAZ-1,hazard,Pacing", "HAZ-1,hazard,Pacing\x1f"),
    :append(:results, "\x1a"),
  ]))
}

test "NUL bytes are refused at their first line, over whatever stretch of whichever file" (
  seed: u64,
  file: File,
) {
  files = files_of(device(seed), seed)
  var rng = random.new(seed)
  var chars = with_blank_rows(text_of(files, file), edit rng).char_list()
  start = rng.below(chars.size)
  size = each(1, 1 + rng.below(chars.size - start))
  line = 1 + chars[..start].count(char => char == '\n')
  for edit char in chars[start..start + size] { char = '\x00' }
  text = chars.map(char => "{char}").join("")
  expect refusal_of(edited(files, [:set(file, text)])) == nul_refusal(file, line)
}

test "a NUL byte is reported ahead of whatever else is wrong with its file" (
  file: File,
  above: Text,
  below: Text,
) {
  rows = text_of(small(), file)

  // The drawn text stands for the header, or follows valid rows of which one is repeated.
  start = each("", "{rows}{rows.lines().last() else ""}\n") + above.replace("\x00", "")
  expect refusal_of(small([:set(file, "{start}\x00{below}")]))
    == nul_refusal(file, 1 + start.count("\n"))
}

test "a NUL byte's line is counted as another problem's would be" {
  above = each("\n\r\n,,,\n", "X,test,,\"Two\r\nlines\"\n", "X,test,,\"A\rB\u{85}C\u{2028}D\"\n")
  (_, line) = refusal_with(:items, "{above}R,test,,").cut_text(", on line ")
  expect refusal_with(:items, "{above}\x00")
    == nul_refusal(:items, line?.to_int() else panic("it has a line"))
}

test "a problem in an earlier file is still reported ahead of a NUL byte" {
  expect refusal_of(small([:append(:links, "R,1,X,1"), :set(:results, "\x00")]))
    == "links.csv: X isn't in items.csv, on line 5"
}
