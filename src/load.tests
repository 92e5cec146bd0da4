import random
import unicode
import ./edits { Edit, edited, rewritten, text_of }
import ./export { files_of }
import ./sketch { Plans, day, device, dossier_of }
import ./small { refusal_of, refusal_with, small }

test "items are put below what links to them, with their revisions in order" {
  items = read(small(), day(20)).items
  expect items.map(each => each.id) == ["T", "S", "R", "H"]
  expect items[3].title == "Flat, early"
  expect items[3].links == [Link { target: 2, source_revision: 1, target_revision: 1 }]
  expect items[2].revisions.map(revision => revision.change) == ["", "Sooner"]
  expect items[0].runs == [Run { revision: 1, date: day(9), outcome: :pass }]
}

test "bad items and revisions are refused" {
  expect refusal_with(:items, "R,test,,") == "items.csv: R is listed twice, on line 6"
  expect refusal_with(:items, "X,test,,") == "revisions.csv: X has no revision"
  expect refusal_with(:items, " ,test,,") == "items.csv: id: can't be blank, on line 6"
  expect refusal_with(:items, "\u{a0}\u{200b},test,,") == "items.csv: id: can't be blank, on line 6"
  expect refusal_with(:items, "R\u{a0},test,,") == "items.csv: R is listed twice, on line 6"
  expect refusal_with(:items, "X,risk,,")
    == "items.csv: kind: must be one of the allowed values (hazard, requirement, test), on line 6"
  expect refusal_with(:items, "X,test")
    == "items.csv: a row has a different number of cells than the header, on line 6"
  expect refusal_with(:revisions, "X,1,2026-01-01,")
    == "revisions.csv: X isn't in items.csv, on line 7"
  expect refusal_with(:revisions, "R,2,2026-01-06,")
    == "revisions.csv: revision 2 of R is listed twice, on line 7"
  expect refusal_with(:revisions, "R,B,2026-01-06,")
    == "revisions.csv: revision: must be a whole number, on line 7"
}

test "bad links are refused" {
  expect refusal_with(:links, "R,1,X,1") == "links.csv: X isn't in items.csv, on line 5"
  expect refusal_with(:links, "R,3,T,1") == "links.csv: R has no revision 3, on line 5"
  expect refusal_with(:links, "R,2,T,2") == "links.csv: T has no revision 2, on line 5"
  expect refusal_with(:links, "H,1,T,1")
    == "links.csv: hazard H can't link down to test T, on line 5"
  expect refusal_with(:links, "T,1,S,1")
    == "links.csv: test T can't link down to requirement S, on line 5"
  expect refusal_with(:links, "R,2,H,1")
    == "links.csv: requirement R can't link down to hazard H, on line 5"
  expect refusal_with(:links, "H,1,R,2") == "links.csv: H links to R twice, on line 5"
  expect refusal_with(:links, "S,1,R,2") == "links.csv: these link in a circle: R → S → R"
  expect refusal_with(:links, "S,1,S,1") == "links.csv: these link in a circle: S → S"
}

test "of the nine pairs of kinds, only three can be linked" {
  (from, to) = (each(Kind.all).name, each(Kind.all).name)
  files = Files {
    items: "id,kind,subsystem,title\nA,{from},,\nB,{to},,\n",
    revisions: "item,revision,date,change\nA,1,2026-01-01,\nB,1,2026-01-01,\n",
    links: "from,from_revision,to,to_revision\nA,1,B,1\n",
    results: "test,revision,date,outcome\n",
  }

  allowed = ["hazard requirement", "requirement requirement", "requirement test"]
  expect refusal_of(files)
    == if allowed.has("{from} {to}") {
      "accepted"
    } else {
      "links.csv: {from} A can't link down to {to} B, on line 2"
    }
}

test "bad results are refused" {
  expect refusal_with(:results, "R,1,2026-01-10,pass") == "results.csv: R isn't a test, on line 3"
  expect refusal_with(:results, "T,2,2026-01-10,pass")
    == "results.csv: T has no revision 2, on line 3"
  expect refusal_with(:results, "T,1,2026-01-20,pass") == "accepted"
  expect refusal_with(:results, "T,1,2026-01-21,pass")
    == "results.csv: 2026-01-21 is in the future, on line 3"
  expect refusal_with(:results, "T,1,2026-01-10,skipped")
    == "results.csv: outcome: must be one of the allowed values (pass, fail), on line 3"
  expect refusal_of(small([:set(:results, "")])) == "results.csv: there's no column named test"
}

test "a result is accepted from the day of its own revision, whatever the others' dates" (
  seed: u64,
  pick: u8,
  outcome: Outcome,
) {
  dossier = device(seed)
  files = files_of(dossier, seed)
  tests = dossier.items.filter(each => each.kind is :test)
  tested = tests[pick % tests.size]
  line = (files.results + "\n").lines().size + 1
  for revision in tested.revisions {
    for date in List.filled_by(6, at => day(at + 1)) {
      results = "{files.results}\n{tested.id},{revision.number},{date},{outcome.name}"
      run = "{tested.id} was run on {date}"
      reason = "{run}, but its revision {revision.number} dates from {revision.date}"
      expect refusal_of(Files { ..files, results })
        == if date >= revision.date { "accepted" } else { "results.csv: {reason}, on line {line}" }
    }
  }
}

test "only the first problem is reported, whether or not its row can be read" {
  (unknown, unreadable) = ("X,1,2026-01-10,pass\n", "T,1,soon,fail\n")
  expect refusal_with(:results, unknown + unreadable)
    == "results.csv: X isn't in items.csv, on line 3"
  expect refusal_with(:results, unreadable + unknown)
    == "results.csv: date: must be a date, such as 2026-01-02, on line 3"
  expect refusal_of(small([:append(:links, "R,1,X,1"), :set(:results, "")]))
    == "links.csv: X isn't in items.csv, on line 5"
}

// Each item as text that doesn't depend on its position, or on the order of its rows.
fn described(dossier: Dossier) -> Set<Text> {
  Set.of(dossier.items.map(each => {
    links = each.links.map(
      link => (dossier.items[link.target].id, link.source_revision, link.target_revision)
    )
    revisions = each.revisions.map(revision => "{revision}").sorted()
    runs = each.runs.map(run => "{run}").sorted()
    "{each.id} {each.kind} {each.subsystem} {each.title} {revisions} {runs} {links.sorted()}"
  }))
}

test "a dossier is read back with nothing lost, whatever the order of its rows" (
  plans: Plans,
  seed: u64,
) {
  dossier = each(dossier_of(plans), device(seed))
  files = files_of(dossier, seed)
  loaded = read(files, day(20))
  expect loaded.items.size == dossier.items.size and described(loaded) == described(dossier)
  for each in loaded.items {
    expect each.revisions.map(revision => revision.number).is_sorted()
    expect each.runs.map(run => (run.date, run.outcome is :fail)).is_sorted()
    expect each.links.map(link => Text(loaded.items[link.target].id))
      == csv.rows(files.links, ',').filter(row => row[0] == Str(each.id)).map(row => row[2])
  }

  expect loaded.items.filter(each => each.kind is :hazard).map(each => Text(each.id))
    == csv.rows(files.items, ',').filter(row => row[1] == "hazard").map(row => row[0])
}

// Writes a name in another way that reads the same.
fn disguised(name: Str, edit rng: random.Rng) -> Text {
  spaces: List<Str> = [" ", "  ", "\t", "\r\n", "\u{a0}", "\u{202f}", "\u{3000}"]
  unseen: List<Str> = ["", "", "", "\u{ad}", "\u{200b}", "\u{200e}", "\u{2060}", "\u{feff}"]
  controls: List<Str> = ["", "", "", "", "\x01", "\x1b", "\x1f", "\x7f", "\u{9d}", "\u{fffa}"]
  var written = Text()
  for char in "{" ".repeat(rng.below(2))}{name}{" ".repeat(rng.below(2))}".chars {
    filler = "{unseen[rng.below(unseen.size)]}{controls[rng.below(controls.size)]}"
    written += match char {
      ' ' => "{spaces[rng.below(spaces.size)]}{filler}"
      '\u{e9}' if rng.below(2) == 0 => "e{filler}\u{301}"
      else => "{char}{filler}"
    }
  }

  written
}

fn with_disguised_names(text: Str, edit rng: random.Rng) -> Text {
  var rows = csv.rows(text, ','), written = Text()
  header = copy rows[0]
  for edit row in rows[1..] {
    for at, column in header {
      if column is "id" | "subsystem" | "item" | "from" | "to" | "test" {
        row[at] = disguised(row[at], edit rng)
      }
    }
  }

  for row in rows { csv.add_exact_row(edit written, row, ',') }
  written
}

test "ids and subsystems that read the same are the same, in every file" (seed: u64) {
  var drawn = device(seed).items
  for at, edit each in drawn {
    each.id = Name("{each.kind.name} num\u{e9}ro {at}")
    if each.subsystem == "even" { each.subsystem = "D\u{e9}tection du pouls" }
  }

  files = files_of(Dossier { items: drawn }, seed)
  var rng = random.new(seed)
  pasted = rewritten(files, text => with_disguised_names(text, edit rng))

  expect described(read(pasted, day(20))) == described(Dossier { items: drawn })
}

// Each row has the ways to write one letter. An accent makes a different letter.
const letters: List<List<Text>> = [
  ["e", "E"],
  ["é", "É"],
  ["è", "È"],
  ["ł", "Ł"],
  ["ß", "ẞ", "ss", "SS"],
  ["σ", "ς", "Σ"],
  ["ж", "Ж"],
]

test "items are refused at the first that spells an earlier subsystem in another case" (seed: u64) {
  var rng = random.new(seed), items = small().items, revisions = small().revisions
  var spellings = Map<List<Int>, Text>(), refusal: Text? = none
  for line in 6..16 {
    word = List.filled_by(1 + rng.below(2), _ => Int(rng.below(letters.size)))
    spelling = word.map(letter => letters[letter][rng.below(letters[letter].size)]).join("")
    typed = if rng.below(2) == 0 { unicode.nfd(spelling) } else { spelling }
    items += "X{line},{Kind.all[rng.below(3)].name},{typed},\n"
    revisions += "X{line},1,2026-01-01,\n"

    first = spellings.get_or_insert(word, spelling)
    if first != spelling and refusal is none {
      refusal =
        "items.csv: subsystems \"{first}\" and \"{spelling}\" differ only by case, on line {line}"
    }

    expect refusal_of(Files { ..small(), items, revisions }) == (refusal else "accepted")
  }
}

test "ids that differ only by case are still two items" {
  files = small([:append(:items, "t,test,,"), :append(:revisions, "t,1,2026-01-01,")])

  expect read(files, day(20)).items.size == 5
  expect refusal_with(:results, "t,1,2026-01-10,pass")
    == "results.csv: t isn't in items.csv, on line 3"
}

// Each is a revision's number and its day, cut down so that days often coincide.
type Dated = List<(u8, u8)> where it.size <= 6

test "an item's revisions are accepted exactly when none goes back in time, in any order of rows" (
  picks: Dated,
  kind: Kind,
) {
  dates = Map.of(picks + [(9, 1)], ((number, date)) => (Int(number % 12), day(1 + date % 3)))
  rows = dates.map((number, date) => "X,{number},{date},\n")
  refusal =
    refusal_of(small([:append(:items, "X,{kind.name},,"), :append(:revisions, rows.join(""))]))

  var reasons = List<Text>()
  for lower, was in dates {
    for higher, date in dates {
      if higher <= lower or date >= was { continue }
      reasons.push(
        "revision {higher} of X is dated {date}, but its revision {lower} dates from {was}"
      )
    }
  }

  expect if reasons.is_empty() {
    refusal == "accepted"
  } else {
    reasons.any(reason => refusal == "revisions.csv: {reason}")
  }
}
