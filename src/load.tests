// How the records fit together. Dates, names and the splitting of rows have files of their own.
import ./export { files_of }
import ./main { expect_prints_as_sample, expect_refused, output_of }
import ./sample
import ./sketch { Plans, day, device, dossier_of }
import ./small { refusal_of, refusal_with, small }

with main

// Each item as text that doesn't depend on its position, or on the order of its rows.
pub fn described(dossier: Dossier) -> Set<Text> {
  Set.of(dossier.items.map(each => {
    links = each.links.map(
      link => (dossier.items[link.target].id, link.source_revision, link.target_revision)
    )
    revisions = each.revisions.map(revision => "{revision}").sorted()
    runs = each.runs.map(run => "{run}").sorted()
    "{each.id} {each.kind} {each.subsystem} {each.title} {revisions} {runs} {links.sorted()}"
  }))
}

test "items are put below what links to them, with their revisions in order" {
  items = read(small(), day(20)).items
  expect items.map(each => each.id) == ["T", "S", "R", "H"]
  expect items[3].title == "Flat, early"
  expect items[3].links == [Link { target: 2, source_revision: 1, target_revision: 1 }]
  expect items[2].revisions.map(revision => revision.change) == ["", "Sooner"]
  expect items[0].runs == [Run { revision: 1, date: day(9), outcome: :pass }]
}

test "bad items and revisions are refused" {
  expect refusal_with(:items, "R,test,,") == "items.csv: R is listed twice, on line 6"
  expect refusal_with(:items, "X,test,,") == "revisions.csv: X has no revision"
  expect refusal_with(:items, " ,test,,") == "items.csv: id: can't be blank, on line 6"
  expect refusal_with(:items, "\u{a0}\u{200b},test,,") == "items.csv: id: can't be blank, on line 6"
  expect refusal_with(:items, "R\u{a0},test,,") == "items.csv: R is listed twice, on line 6"
  expect refusal_with(:items, "X,risk,,")
    == "items.csv: kind: must be one of the allowed values (hazard, requirement, test), on line 6"
  expect refusal_with(:items, "X,test")
    == "items.csv: a row has a different number of cells than the header, on line 6"
  expect refusal_with(:revisions, "X,1,2026-01-01,")
    == "revisions.csv: X isn't in items.csv, on line 7"
  expect refusal_with(:revisions, "R,2,2026-01-06,")
    == "revisions.csv: revision 2 of R is listed twice, on line 7"
  expect refusal_with(:revisions, "R,B,2026-01-06,")
    == "revisions.csv: revision: must be a whole number, on line 7"
}

test "bad links are refused" {
  expect refusal_with(:links, "R,1,X,1") == "links.csv: X isn't in items.csv, on line 5"
  expect refusal_with(:links, "R,3,T,1") == "links.csv: R has no revision 3, on line 5"
  expect refusal_with(:links, "R,2,T,2") == "links.csv: T has no revision 2, on line 5"
  expect refusal_with(:links, "H,1,T,1")
    == "links.csv: hazard H can't link down to test T, on line 5"
  expect refusal_with(:links, "T,1,S,1")
    == "links.csv: test T can't link down to requirement S, on line 5"
  expect refusal_with(:links, "R,2,H,1")
    == "links.csv: requirement R can't link down to hazard H, on line 5"
  expect refusal_with(:links, "H,1,R,2") == "links.csv: H links to R twice, on line 5"
  expect refusal_with(:links, "S,1,R,2") == "links.csv: these link in a circle: R → S → R"
  expect refusal_with(:links, "S,1,S,1") == "links.csv: these link in a circle: S → S"
}

test "of the nine pairs of kinds, only three can be linked" {
  (from, to) = (each(Kind.all).name, each(Kind.all).name)
  files = Files {
    items: "id,kind,subsystem,title\nA,{from},,\nB,{to},,\n",
    revisions: "item,revision,date,change\nA,1,2026-01-01,\nB,1,2026-01-01,\n",
    links: "from,from_revision,to,to_revision\nA,1,B,1\n",
    results: "test,revision,date,outcome\n",
  }

  allowed = ["hazard requirement", "requirement requirement", "requirement test"]
  expect refusal_of(files)
    == if allowed.has("{from} {to}") {
      "accepted"
    } else {
      "links.csv: {from} A can't link down to {to} B, on line 2"
    }
}

test "bad results are refused" {
  expect refusal_with(:results, "R,1,2026-01-10,pass") == "results.csv: R isn't a test, on line 3"
  expect refusal_with(:results, "T,2,2026-01-10,pass")
    == "results.csv: T has no revision 2, on line 3"
  expect refusal_with(:results, "T,1,2026-01-20,pass") == "accepted"
  expect refusal_with(:results, "T,1,2026-01-21,pass")
    == "results.csv: 2026-01-21 is in the future, on line 3"
  expect refusal_with(:results, "T,1,2026-01-10,skipped")
    == "results.csv: outcome: must be one of the allowed values (pass, fail), on line 3"
  expect refusal_of(small([:set(:results, "")])) == "results.csv: there's no column named test"
}

test "only the first problem is reported, whether or not its row can be read" {
  (unknown, unreadable) = ("X,1,2026-01-10,pass\n", "T,1,soon,fail\n")
  expect refusal_with(:results, unknown + unreadable)
    == "results.csv: X isn't in items.csv, on line 3"
  expect refusal_with(:results, unreadable + unknown)
    == "results.csv: date: must be a date, such as 2026-01-02, on line 3"
  expect refusal_of(small([:append(:links, "R,1,X,1"), :set(:results, "")]))
    == "links.csv: X isn't in items.csv, on line 5"
}

test "a dossier is read back with nothing lost, whatever the order of its rows" (
  plans: Plans,
  seed: u64,
) {
  dossier = each(dossier_of(plans), device(seed))
  files = files_of(dossier, seed)
  loaded = read(files, day(20))
  expect loaded.items.size == dossier.items.size and described(loaded) == described(dossier)
  for each in loaded.items {
    expect each.revisions.map(revision => revision.number).is_sorted()
    expect each.runs.map(run => (run.date, run.outcome is :fail)).is_sorted()
    expect each.links.map(link => Text(loaded.items[link.target].id))
      == csv.rows(files.links, ',').filter(row => row[0] == Str(each.id)).map(row => row[2])
  }

  expect loaded.items.filter(each => each.kind is :hazard).map(each => Text(each.id))
    == csv.rows(files.items, ',').filter(row => row[1] == "hazard").map(row => row[0])
}

test "a revision's number may be 0, but no lower" {
  expect_prints_as_sample(sample.files([:append(:revisions, "TST-3,0,2026-03-01,Draft")]))

  files = sample.files([:append(:revisions, "TST-3,-1,2026-03-01,Draft")])
  expect_refused(files, "revisions.csv: revision: must be at least 0, on line 45")
}

test "a revision whose row was lost goes unnoticed, and its hazard counts as supported" {
  row = "HAZ-4,2,2026-10-05,Now covers patients with a long QT interval\n"
  files = sample.files([:remove(:revisions, row)])
  summary = output_of(:summary, files)
  expect summary.contains("\nSensing,2,2,0,0,0,2,2\n")
  expect summary.ends_with("\ntotal,10,3,3,2,2,12,9\n")
}
