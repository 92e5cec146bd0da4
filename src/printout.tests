import random
import ./driver { frame_of }
import ./item { Item }
import ./main { output_of }
import ./name { Name }
import ./sample
import ./sketch { add_hazard, add_requirement, add_test, current, day, stale }

with main

pub fn printed_jobs(review: Review) -> Text { collected(add => write_jobs(review, add)) }

pub fn printed_summary(review: Review) -> Text {
  collected(add => write_summary(Summary(review), add))
}

fn collected(write: fn(fn([u8]))) -> Text {
  var bytes = List<u8>()
  write(line => bytes.extend(line))
  bytes.utf8_lossy()
}

test "a cell with a comma, a quote or a line break is quoted, and a blank subsystem stays empty" {
  title =
    each(`"Replay, ""live"""`, `"a,b"`, `"6"" lead"`, "\"Two\nlines\"", "1+1=2", "long".repeat(99))
  review = sample.pacemaker([:replace(:items, "Telemetry,Recorded session replay", ",{title}")])
  expect printed_jobs(review).contains("\nfix,TST-10,,{title},,1,1,HAZ-7,\n")
}

test "a job that no hazard waits on is still printed" {
  text = printed_jobs(sample.without_link("REQ-10,1,REQ-11,1"))
  expect text.lines().size == 9
  expect text.ends_with("\nfix,TST-10,,Recorded session replay,Telemetry,0,0,,\n")
}

test "every older pass is printed" {
  review = sample.pacemaker([:append(:revisions, "HAZ-1,2,2026-06-02,Reworded")])
  expect printed_jobs(review).contains(
    "\nreview link,HAZ-1,REQ-7,No pacing when the heart needs it,Pacing,1,0,HAZ-1,TST-6; TST-7\n"
  )
}

test "a failing test comes before the stale link to it, and is no older pass" {
  review = sample.pacemaker([:append(:results, "TST-7,1,2026-09-13,fail")])
  expect printed_jobs(review).lines()[1..3] == [
    "fix,TST-7,,Battery gauge calibration,Power,3,0,HAZ-1; HAZ-5; HAZ-8,",
    "review link,REQ-8,TST-7,Measure the battery every day,Power,3,0,HAZ-1; HAZ-5; HAZ-8,",
  ]
}

test "with no jobs, there's only the header" {
  expect printed_jobs(sample.flawless())
    == "job,id,to,title,subsystem,hazards,alone,hazard_ids,older_passes\n"
}

test "large numbers have no commas, and no hazard is left out" {
  var items = List<Item>()
  untested = add_requirement(edit items, [])
  for _ in 0..1_200 { _ = add_hazard(edit items, [current(untested)]) }

  hazards = items[1..].map(item => Text(item.id)).join("; ")
  expect printed_jobs(Review.new(Dossier { items })).ends_with(",even,1200,1200,{hazards},\n")
}

// A character that was written, and the one that's printed for it.
const characters: List<(Text, Text)> = [
  ("=", "="),
  ("+", "+"),
  ("-", "-"),
  ("@", "@"),
  ("'", "'"),
  ("\"", "\""),
  (",", ","),
  ("7", "7"),
  ("\t", "\t"),
  ("\n", "\n"),
  (" ", " "),
  ("é", "é"),
  ("\u{a0}", "\u{a0}"),
  ("\u{200f}", "\u{200f}"),
  ("\x00", "?"),
  ("\r", "?"),
  ("\x1b", "?"),
  ("\x1f", "?"),
  ("\x7f", "?"),
  ("\u{85}", "?"),
  ("\u{9b}", "?"),
]

fn as_printed(text: Str) -> Text {
  var cell = Text(text)
  for (written, shown) in characters { cell = cell.replace(written, shown) }
  if ["=", "+", "-", "@"].any(sign => cell.starts_with(sign)) { "'{cell}" } else { cell }
}

test "every cell that comes from the files is printed as harmless text, with nothing else changed" (
  seed: u64,
) {
  var rng = random.new(seed), items = List<Item>()
  passing = add_test(edit items, :passing)
  requirement = add_requirement(edit items, [current(passing)])
  _ = add_hazard(edit items, [stale(requirement)])
  for at, edit item in items {
    texts = List.filled_by(
      3,
      _ => List.filled_by(rng.below(4), _ => characters[rng.below(characters.size)].0).join(""),
    )
    item.id = Name.read("{texts[0]}{at}") else panic("any text is a name")
    item.subsystem = Name.read(texts[1]) else panic("any text is a name")
    item.title = texts[2]
  }

  items[2].revisions[1].date = day(4)
  [older, lower, upper] = items else panic("there are three")
  review = Review.new(Dossier { items })
  cells: List<Str> = [
    "review link",
    Str(upper.id),
    Str(lower.id),
    upper.title,
    Str(upper.subsystem),
    "1",
    "1",
    Str(upper.id),
    Str(older.id),
  ]
  expect csv.rows(printed_jobs(review), ',')[1..] == [cells.map(cell => as_printed(cell))]
  expect csv.rows(printed_summary(review), ',')[1][0] == as_printed(Str(upper.subsystem))
}

test "a title or a subsystem is printed as harmless text, and shown as it was written" {
  files = sample.files([
    :replace(:items, "Recorded session replay", "=1+1"),
    :replace(:items, "Brown-out and restart", `"-40 C, then restart"`),
    :replace(:items, "Wake-up flood for 72 hours", "Wake\x1b[2Jup"),
    :replace(:items, ",Leads,", ",@Leads,"),
  ])
  expect output_of(:summary, files).lines()[1] == "'@Leads,2,0,0,2,0,1,1"

  jobs = output_of(:work, files).lines().map(line => Text(line))
  expect jobs[2..5] == [
    "fix,TST-10,,'=1+1,Telemetry,1,1,HAZ-7,",
    "add requirement,HAZ-10,,Lead tip heats during an MRI scan,'@Leads,1,1,HAZ-10,",
    `rerun,TST-8,,"'-40 C, then restart",Power,1,1,HAZ-6,`,
  ]
  expect jobs[6] == "fix,TST-12,,Wake?[2Jup,Telemetry,1,0,HAZ-8,"

  (keys, shown) = each(("", " @Leads "), ("s", " @Leads "), ("\t\t", " =1+1 "), ("\t\t", " -40 C"))
  screen = frame_of(sample.review_of(files), [keys]).text()
  expect screen.contains(shown) and not screen.contains("'")
}
