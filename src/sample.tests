// The pacemaker in sample/, as it is or with some edits, for tests.
import time { Date }
import ./edits { Edit, edited }
import ./load { Files }
import ./review { Review }

const items: Str = embed "../sample/items.csv"
const revisions: Str = embed "../sample/revisions.csv"
const links: Str = embed "../sample/links.csv"
const results: Str = embed "../sample/results.csv"

pub fn files(edits: [Edit] = []) -> Files {
  edited(Files { items, revisions, links, results }, edits)
}

pub fn review_of(texts: Files) -> Review {
  last_day = Date.of(2026, 12, 31) else panic("that's a date")
  Review.new(load.read(texts, last_day) catch e { panic("{e.message()}") })
}

pub fn pacemaker(edits: [Edit] = []) -> Review { review_of(files(edits)) }

// Only HAZ-2 and its branch to TST-3, which has no flaw.
pub fn flawless() -> Review {
  review_of(Files {
    items: rows_about(items, ["HAZ-2,", "REQ-3,", "TST-3,"]),
    revisions: rows_about(revisions, ["HAZ-2,", "REQ-3,", "TST-3,"]),
    links: rows_about(links, ["HAZ-2,1,REQ-3,", "REQ-3,1,TST-3,"]),
    results: rows_about(results, ["TST-3,"]),
  })
}

fn rows_about(file: Str, starts: [Str]) -> Text {
  lines = file.lines()
  rows = lines.filter(line => starts.any(start => line.starts_with(start)))
  "{lines[0]}\n{rows.join("\n")}"
}

// The pacemaker with one row missing from links.csv.
pub fn without_link(row: Str) -> Review { pacemaker([:remove(:links, "{row}\n")]) }
