// Finds the passes that predate a change to a link's ends. Approving the link again would accept
// them as they are.
import time { Date }
import ./dossier { Dossier, LinkId, reaches }
import ./item { Item, has_current_pass, is_current, is_overruled }
import ./reach { beneath }
import ./tally { is_passing_test }

spec fn is_revised_after(item: Item, date: Date) -> Bool {
  any revision in item.revisions { is_current(item, revision.number) and date < revision.date }
}

// A passing test, at or beneath `lower`, whose deciding run is dated before the current revision of
// either end.
spec fn is_older_pass(dossier: Dossier, upper: Item, lower: Size, at: Int) -> Bool {
  if not (reaches(dossier, lower, at) and is_passing_test(dossier, at)) { return false }
  runs = dossier.items[at].runs
  any run in runs {
    (every other in runs { not is_overruled(run, other) })
      and (is_revised_after(upper, run.date) or is_revised_after(dossier.items[lower], run.date))
  }
}

// Returns their positions, in the order of items.csv.
pub fn passes(dossier: Dossier, id: LinkId) -> List<Size> {
  require id.source < dossier.items.size, id.index < dossier.items[id.source].links.size
  claim every at in result { at < dossier.items.size }
  claim every at in 0..dossier.items.size {
    result.has(at) == is_older_pass(dossier, dossier.items[id.source], dossier.link(id).target, at)
  }

  claim result.all_distinct(at => at)
  claim every i in 1..result.size {
    dossier.items[result[i - 1]].row <= dossier.items[result[i]].row
  }

  lower = dossier.link(id).target
  changed = max(revised_on(dossier.items[id.source]), revised_on(dossier.items[lower]))
  var found = beneath(dossier, [lower]).filter(at => passed_before(dossier.items[at], changed))
  found.sort_by(at => dossier.items[at].row)
  found
}

// The date of the current revision.
fn revised_on(item: Item) -> Date {
  claim every date: Date { (date < result) == is_revised_after(item, date) }

  current = item.revisions.max_by(revision => (revision.number, revision.date))
    else panic("every item has a revision")
  current.date
}

fn passed_before(item: Item, date: Date) -> Bool {
  claim result
    == (item.kind is :test and has_current_pass(item) and any run in item.runs {
      run.date < date and every other in item.runs { not is_overruled(run, other) }
    })

  item.kind is :test
    and item.standing() is :passing
    and item.deciding_run() is some(run)
    and run.date < date
}
