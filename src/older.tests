import ./model
import ./ranking { link_of }
import ./sample
import ./sketch { device }

// The older passes of the sample's stale link between those ids, with those rows appended.
fn passes_of(from: Str, to: Str, revisions: Str = "", results: Str = "") -> Text {
  review = sample.pacemaker([:append(:revisions, revisions), :append(:results, results)])
  items = review.dossier.items
  stale = review.stale_links.first_where(link => {
    review.dossier.ends(link_of(link)).map(at => Str(items[at].id)) == [from, to]
  }) else panic("that link is stale")

  passes(review.dossier, link_of(stale)).map(at => Text(items[at].id)).join(" ")
}

test "a pass is older if it predates the current revision of either end" {
  expect passes_of("REQ-8", "TST-7") == "TST-7"
  expect passes_of("HAZ-4", "REQ-6") == "TST-5"
  expect passes_of("HAZ-9", "REQ-13") == ""
  expect passes_of("HAZ-9", "REQ-13", revisions: "REQ-13,4,2026-11-10,") == "TST-11"
}

test "older passes are found at any depth, and the same day isn't older" {
  expect passes_of("HAZ-1", "REQ-7", revisions: "HAZ-1,2,2026-06-02,Reworded") == "TST-6 TST-7"
  expect passes_of("HAZ-1", "REQ-7", revisions: "HAZ-1,2,2026-06-01,Reworded") == "TST-7"
}

test "only a passing test is an older pass, and only its deciding run counts" {
  expect passes_of("REQ-8", "TST-7", results: "TST-7,1,2026-09-13,fail") == ""
  expect passes_of("REQ-8", "TST-7", results: "TST-7,1,2026-09-14,pass") == ""
  expect passes_of("REQ-8", "TST-7", revisions: "TST-7,2,2026-05-01,") == ""
}

test "a pass is older than an end's current revision even if the link was approved for that one" {
  expect passes_of("HAZ-5", "REQ-8", revisions: "HAZ-5,2,2026-02-01,") == "TST-7"
}

test "the older passes are those that a walk along every branch finds, each once" (seed: u64) {
  dossier = device(seed)
  all = List.filled_by(dossier.items.size, at => Size(at))
  for source, item in dossier.items {
    for index, link in item.links {
      expect passes(dossier, LinkId { source, index })
        == all.filter(at => model.is_older_pass(dossier, source, link, at))
    }
  }
}
