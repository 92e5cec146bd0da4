// The pacemaker in sample/, for tests.
import time { Date }
import ./load { Files }
import ./review { Review }

const items: Str = embed "../sample/items.csv"
const revisions: Str = embed "../sample/revisions.csv"
const links: Str = embed "../sample/links.csv"
const results: Str = embed "../sample/results.csv"

pub fn files() -> Files { Files { items, revisions, links, results } }

pub fn review_of(texts: Files) -> Review {
  last_day = Date.of(2026, 12, 31) else panic("that's a date")
  Review.new(load.read(texts, last_day) catch e { panic("{e.message}") })
}

pub fn pacemaker() -> Review { review_of(files()) }
