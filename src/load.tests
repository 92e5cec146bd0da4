import random
import unicode
import ./edits { Edit, edited, rewritten, text_of }
import ./export { files_of }
import ./refusal { File }
import ./sketch { Plans, day, device, dossier_of }

fn small(edits: [Edit] = []) -> Files {
  files = Files {
    items: "id,kind,subsystem,title\nH,hazard,Power,\"Flat, early\"\nR,requirement,,Warn\nS,requirement,,Measure\nT,test,,Drain\n",
    revisions: "item,revision,date,change\nH,1,2026-01-01,\nR,2,2026-01-05,Sooner\nR,1,2026-01-01,\nS,1,2026-01-01,\nT,1,2026-01-01,\n",
    links: "from,from_revision,to,to_revision\nH,1,R,1\nR,2,S,1\nS,1,T,1\n",
    results: "test,revision,date,outcome\nT,1,2026-01-09,pass\n",
  }

  edited(files, edits)
}

fn refusal_of(files: Files) -> Text {
  _ = read(files, day(20)) catch e { return e.message() }
  "accepted"
}

// The answer for the small device, with those rows at the end of that file.
fn refusal_with(file: File, rows: Str) -> Text { refusal_of(small([:append(file, rows)])) }

test "items are put below what links to them, with their revisions in order" {
  items = read(small(), day(20)).items
  expect items.map(each => each.id) == ["T", "S", "R", "H"]
  expect items[3].title == "Flat, early"
  expect items[3].links == [Link { target: 2, source_revision: 1, target_revision: 1 }]
  expect items[2].revisions.map(revision => revision.change) == ["", "Sooner"]
  expect items[0].runs == [Run { revision: 1, date: day(9), outcome: :pass }]
}

test "a spreadsheet's export is read, whatever its order of columns and its extra ones" {
  results = "\u{feff}outcome, by, date, test, revision\r\npass, Ann, 2026-01-09, T, 1\r\n"
  expect read(small([:set(:results, results)]), day(20)) == read(small(), day(20))
}

test "extra columns are ignored even if they share a name" {
  results = "test,revision,signed,date,outcome,signed\nT,1,Ann,2026-01-09,pass,Bo\n"
  expect read(small([:set(:results, results)]), day(20)) == read(small(), day(20))
}

test "bad items and revisions are refused" {
  expect refusal_with(:items, "R,test,,") == "items.csv: R is listed twice, on line 6"
  expect refusal_with(:items, "X,test,,") == "revisions.csv: X has no revision"
  expect refusal_with(:items, " ,test,,") == "items.csv: id: can't be blank, on line 6"
  expect refusal_with(:items, "\u{a0}\u{200b},test,,") == "items.csv: id: can't be blank, on line 6"
  expect refusal_with(:items, "R\u{a0},test,,") == "items.csv: R is listed twice, on line 6"
  expect refusal_with(:items, "X,risk,,")
    == "items.csv: kind: must be one of the allowed values (hazard, requirement, test), on line 6"
  expect refusal_with(:items, "X,test")
    == "items.csv: a row has a different number of cells than the header, on line 6"
  expect refusal_with(:revisions, "X,1,2026-01-01,")
    == "revisions.csv: X isn't in items.csv, on line 7"
  expect refusal_with(:revisions, "R,2,2026-01-06,")
    == "revisions.csv: revision 2 of R is listed twice, on line 7"
  expect refusal_with(:revisions, "R,B,2026-01-06,")
    == "revisions.csv: revision: must be a whole number, on line 7"
}

test "bad links are refused" {
  expect refusal_with(:links, "R,1,X,1") == "links.csv: X isn't in items.csv, on line 5"
  expect refusal_with(:links, "R,3,T,1") == "links.csv: R has no revision 3, on line 5"
  expect refusal_with(:links, "R,2,T,2") == "links.csv: T has no revision 2, on line 5"
  expect refusal_with(:links, "H,1,T,1")
    == "links.csv: hazard H can't link down to test T, on line 5"
  expect refusal_with(:links, "T,1,S,1")
    == "links.csv: test T can't link down to requirement S, on line 5"
  expect refusal_with(:links, "R,2,H,1")
    == "links.csv: requirement R can't link down to hazard H, on line 5"
  expect refusal_with(:links, "H,1,R,2") == "links.csv: H links to R twice, on line 5"
  expect refusal_with(:links, "S,1,R,2") == "links.csv: these link in a circle: R → S → R"
  expect refusal_with(:links, "S,1,S,1") == "links.csv: these link in a circle: S → S"
}

test "of the nine pairs of kinds, only three can be linked" {
  (from, to) = (each(Kind.all).name, each(Kind.all).name)
  files = Files {
    items: "id,kind,subsystem,title\nA,{from},,\nB,{to},,\n",
    revisions: "item,revision,date,change\nA,1,2026-01-01,\nB,1,2026-01-01,\n",
    links: "from,from_revision,to,to_revision\nA,1,B,1\n",
    results: "test,revision,date,outcome\n",
  }

  allowed = ["hazard requirement", "requirement requirement", "requirement test"]
  expect refusal_of(files)
    == if allowed.has("{from} {to}") {
      "accepted"
    } else {
      "links.csv: {from} A can't link down to {to} B, on line 2"
    }
}

test "bad results are refused" {
  expect refusal_with(:results, "R,1,2026-01-10,pass") == "results.csv: R isn't a test, on line 3"
  expect refusal_with(:results, "T,2,2026-01-10,pass")
    == "results.csv: T has no revision 2, on line 3"
  expect refusal_with(:results, "T,1,2026-01-20,pass") == "accepted"
  expect refusal_with(:results, "T,1,2026-01-21,pass")
    == "results.csv: 2026-01-21 is in the future, on line 3"
  expect refusal_with(:results, "T,1,2026-01-10,skipped")
    == "results.csv: outcome: must be one of the allowed values (pass, fail), on line 3"
  expect refusal_of(small([:set(:results, "")])) == "results.csv: there's no column named test"
}

test "a result is accepted from the day of its own revision, whatever the others' dates" (
  seed: u64,
  pick: u8,
  outcome: Outcome,
) {
  dossier = device(seed)
  files = files_of(dossier, seed)
  tests = dossier.items.filter(each => each.kind is :test)
  tested = tests[pick % tests.size]
  line = (files.results + "\n").lines().size + 1
  for revision in tested.revisions {
    for date in List.filled_by(6, at => day(at + 1)) {
      results = "{files.results}\n{tested.id},{revision.number},{date},{outcome.name}"
      run = "{tested.id} was run on {date}"
      reason = "{run}, but its revision {revision.number} dates from {revision.date}"
      expect refusal_of(Files { ..files, results })
        == if date >= revision.date { "accepted" } else { "results.csv: {reason}, on line {line}" }
    }
  }
}

test "a quote that's never closed doesn't swallow the rows after it" {
  expect refusal_with(:results, "T,1,2026-01-10,\"pass\nT,1,2026-01-11,fail\n")
    == "results.csv: a quote isn't closed, on line 3"
}

test "a misplaced quote or CR is refused with advice, after its line" {
  (outcome, reason, advice) = each(
    (
      `pa"ss`,
      "an unquoted cell contains a quote",
      "put the whole cell in quotes, and double any quote inside it",
    ),
    (
      `"pa"ss`,
      "there's text after a cell's closing quote",
      "a quote inside a quoted cell has to be doubled",
    ),
    ("pa\rss", "a CR isn't followed by an LF", "a line has to end in LF or CRLF"),
  )
  expect refusal_with(:results, "T,1,2026-01-10,{outcome}")
    == "results.csv: {reason}, on line 3 ({advice})"
}

test "only the first problem is reported, whether or not its row can be read" {
  (unknown, unreadable) = ("X,1,2026-01-10,pass\n", "T,1,soon,fail\n")
  expect refusal_with(:results, unknown + unreadable)
    == "results.csv: X isn't in items.csv, on line 3"
  expect refusal_with(:results, unreadable + unknown)
    == "results.csv: date: must be a date, such as 2026-01-02, on line 3"
  expect refusal_of(small([:append(:links, "R,1,X,1"), :set(:results, "")]))
    == "links.csv: X isn't in items.csv, on line 5"
}

test "a problem's line counts blank lines, and those inside a cell" {
  expect refusal_with(:items, "\nX,test,,\"Two\nlines\"\nR,test,,")
    == "items.csv: R is listed twice, on line 9"
}

// Each item as text that doesn't depend on its position, or on the order of its rows.
fn described(dossier: Dossier) -> Set<Text> {
  Set.of(dossier.items.map(each => {
    links = each.links.map(
      link => (dossier.items[link.target].id, link.source_revision, link.target_revision)
    )
    revisions = each.revisions.map(revision => "{revision}").sorted()
    runs = each.runs.map(run => "{run}").sorted()
    "{each.id} {each.kind} {each.subsystem} {each.title} {revisions} {runs} {links.sorted()}"
  }))
}

test "a dossier is read back with nothing lost, whatever the order of its rows" (
  plans: Plans,
  seed: u64,
) {
  dossier = each(dossier_of(plans), device(seed))
  files = files_of(dossier, seed)
  loaded = read(files, day(20))
  expect loaded.items.size == dossier.items.size and described(loaded) == described(dossier)
  for each in loaded.items {
    expect each.revisions.map(revision => revision.number).is_sorted()
    expect each.runs.map(run => (run.date, run.outcome is :fail)).is_sorted()
    expect each.links.map(link => Text(loaded.items[link.target].id))
      == csv.rows(files.links, ',').filter(row => row[0] == Str(each.id)).map(row => row[2])
  }

  expect loaded.items.filter(each => each.kind is :hazard).map(each => Text(each.id))
    == csv.rows(files.items, ',').filter(row => row[1] == "hazard").map(row => row[0])
}

// Writes a name in another way that reads the same.
fn disguised(name: Str, edit rng: random.Rng) -> Text {
  spaces: List<Str> = [" ", "  ", "\t", "\r\n", "\u{a0}", "\u{202f}", "\u{3000}"]
  unseen: List<Str> = ["", "", "", "\u{ad}", "\u{200b}", "\u{200e}", "\u{2060}", "\u{feff}"]
  controls: List<Str> = ["", "", "", "", "\x01", "\x1b", "\x1f", "\x7f", "\u{9d}", "\u{fffa}"]
  var written = Text()
  for char in "{" ".repeat(rng.below(2))}{name}{" ".repeat(rng.below(2))}".chars {
    filler = "{unseen[rng.below(unseen.size)]}{controls[rng.below(controls.size)]}"
    written += match char {
      ' ' => "{spaces[rng.below(spaces.size)]}{filler}"
      '\u{e9}' if rng.below(2) == 0 => "e{filler}\u{301}"
      else => "{char}{filler}"
    }
  }

  written
}

fn with_disguised_names(text: Str, edit rng: random.Rng) -> Text {
  var rows = csv.rows(text, ','), written = Text()
  header = copy rows[0]
  for edit row in rows[1..] {
    for at, column in header {
      if column is "id" | "subsystem" | "item" | "from" | "to" | "test" {
        row[at] = disguised(row[at], edit rng)
      }
    }
  }

  for row in rows { csv.add_exact_row(edit written, row, ',') }
  written
}

test "ids and subsystems that read the same are the same, in every file" (seed: u64) {
  var drawn = device(seed).items
  for at, edit each in drawn {
    each.id = Name("{each.kind.name} num\u{e9}ro {at}")
    if each.subsystem == "even" { each.subsystem = "D\u{e9}tection du pouls" }
  }

  files = files_of(Dossier { items: drawn }, seed)
  var rng = random.new(seed)
  pasted = rewritten(files, text => with_disguised_names(text, edit rng))

  expect described(read(pasted, day(20))) == described(Dossier { items: drawn })
}

// Each row has the ways to write one letter. An accent makes a different letter.
const letters: List<List<Text>> = [
  ["e", "E"],
  ["é", "É"],
  ["è", "È"],
  ["ł", "Ł"],
  ["ß", "ẞ", "ss", "SS"],
  ["σ", "ς", "Σ"],
  ["ж", "Ж"],
]

test "items are refused at the first that spells an earlier subsystem in another case" (seed: u64) {
  var rng = random.new(seed), items = small().items, revisions = small().revisions
  var spellings = Map<List<Int>, Text>(), refusal: Text? = none
  for line in 6..16 {
    word = List.filled_by(1 + rng.below(2), _ => Int(rng.below(letters.size)))
    spelling = word.map(letter => letters[letter][rng.below(letters[letter].size)]).join("")
    typed = if rng.below(2) == 0 { unicode.nfd(spelling) } else { spelling }
    items += "X{line},{Kind.all[rng.below(3)].name},{typed},\n"
    revisions += "X{line},1,2026-01-01,\n"

    first = spellings.get_or_insert(word, spelling)
    if first != spelling and refusal is none {
      refusal =
        "items.csv: subsystems \"{first}\" and \"{spelling}\" differ only by case, on line {line}"
    }

    expect refusal_of(Files { ..small(), items, revisions }) == (refusal else "accepted")
  }
}

test "ids that differ only by case are still two items" {
  files = small([:append(:items, "t,test,,"), :append(:revisions, "t,1,2026-01-01,")])

  expect read(files, day(20)).items.size == 5
  expect refusal_with(:results, "t,1,2026-01-10,pass")
    == "results.csv: t isn't in items.csv, on line 3"
}

// Adds columns with these headings, and puts all of the columns in a random order.
fn with_columns(text: Str, headings: [Str], edit rng: random.Rng) -> Text {
  cells: List<Str> = ["", "fail", "9", "Ann, \"Bo\"", "two\nlines"]
  rows = csv.rows(text, ',')
  var order = List.filled_by(rows[0].size + headings.size, at => at), written = Text()
  rng.shuffle(edit order)
  for index, row in rows {
    extras =
      headings.map(heading => Text(if index == 0 { heading } else { cells[rng.below(cells.size)] }))
    wider = row + extras
    csv.add_exact_row(edit written, order.map(at => wider[at]), ',')
  }

  written
}

test "no extra columns change what's read, in any file" (seed: u64, picks: List<u8>) {
  choices: List<Str> = ["", " ", "by", " by", "Outcome", "ID", "two\nlines"]
  headings = picks.map(pick => choices[pick % choices.size])
  files = files_of(device(seed), seed)
  var rng = random.new(seed)
  wider = rewritten(files, text => with_columns(text, headings, edit rng))

  expect read(wider, day(20)) == read(files, day(20))
}

test "a column that's needed can't be there twice, since the two could disagree" (seed: u64) {
  column = each("test", "revision", "date", "outcome")
  var rng = random.new(seed)
  results = with_columns(small().results, [each(column, " {column}")], edit rng)
  expect refusal_of(small([:set(:results, results)]))
    == "results.csv: two columns are named {column}"
}

// It has up to seven cells, which needn't be as many as the header has.
fn blank_row(edit rng: random.Rng) -> Text {
  blanks: List<Str> = ["", "", " ", "\t", "\"\"", "\" \n\"", "\u{a0}", "\u{200b}", "\x1a"]
  List.filled_by(1 + rng.below(7), _ => blanks[rng.below(blanks.size)]).join(",")
}

// Puts blank rows anywhere below the header, in a file that may have an extra column.
fn with_blank_rows(text: Str, edit rng: random.Rng) -> Text {
  headings: List<Str> = if rng.below(2) == 0 { [] } else { ["by"] }
  var written = Text()
  for row in csv.rows(with_columns(text, headings, edit rng), ',') {
    csv.add_exact_row(edit written, row, ',')
    for _ in 0..rng.below(3) { written += "{blank_row(edit rng)}\r\n" }
  }

  written + blank_row(edit rng)
}

test "no blank rows change what's read, in any file, but they count as lines" (seed: u64) {
  files = files_of(device(seed), seed)
  var rng = random.new(seed)
  spaced = rewritten(files, text => with_blank_rows(text, edit rng))

  expect read(spaced, day(20)) == read(files, day(20))

  blank = blank_row(edit rng)
  expect refusal_with(:items, "{blank}\nR,test,,")
    == "items.csv: R is listed twice, on line {7 + blank.count("\n")}"
}

test "a row with anything in any one cell isn't ignored, even if that column is an extra one" {
  size = each(1..=7)
  filled = each(0..size)
  content = each("x", "0", "\",\"", "\"\"\"\"", "\"\nx\"")
  row = List.filled_by(size, at => if at == filled { content } else { "" }).join(",")
  refusal = refusal_of(small([:set(:results, "test,revision,date,outcome,by\n{row}\n")]))
  expect refusal.starts_with("results.csv: ") and refusal.ends_with(", on line 2")
  expect refusal.contains("a different number of cells") == (size != 5)
}

test "a blank row can't stand above the header" {
  expect refusal_of(small([:set(:results, ",,,\n" + small().results)]))
    == "results.csv: there's no column named test"
}

// Writes the cells as they are, whatever quote marks and commas they have.
fn unquoted(rows: [List<Text>], line_ending: Str = "\n") -> Text {
  rows.map(row => row.join(",")).join(line_ending)
}

fn joined(file: File, first: Int, last: Int) -> Text {
  "{file.name}.csv: a quote mark may have joined rows, on lines {first} to {last}"
}

test "two stray quote marks never hide a row, whichever cells of whichever file they're in" (
  seed: u64,
  file: File,
) {
  files = files_of(device(seed), seed)
  var rng = random.new(seed), rows = csv.rows(text_of(files, file), ',')
  if rows.size < 3 { return }

  extra = rng.below(5)
  for edit row in rows { row.insert(extra, ["", "rig"][rng.below(2)]) }
  first = 1 + rng.below(rows.size - 2)
  last = first + 1 + rng.below(rows.size - first - 1)
  opened = rng.below(5)
  rows[first][opened].insert(0, "\"")
  rows[last][each(opened, rng.below(5))].add("\"")
  expect refusal_of(edited(files, [:set(file, unquoted(rows, each("\n", "\r\n")))]))
    == joined(file, first + 1, last + 1)
}

test "a line passes for a row by its count of cells, and its kind, revisions, date and outcome" (
  file: File,
) {
  var rows = csv.rows(text_of(small(), file), ',')[..2].map(row => row + ["rig"])
  var line = copy rows[1]
  for edit cell in line { cell = cell.replace(",", "") }
  rows[1] = copy line
  as_before = refusal_of(small([:set(file, unquoted(rows))]))

  // That line is changed in one cell, and put inside the extra cell of the row that it came from.
  column = each(0..4)
  change = each("pad", "blank", "words", "quote", "split", "drop")
  match change {
    "pad" => line[column] = " {line[column]}\t"
    "blank" => line[column] = ""
    "words" => line[column] = "see\rabove"
    "quote" => line[column] = "\"\"{line[column]}\"\""
    "split" => line[column] += ","
    else => { _ = line.remove(column) }
  }

  rows[1][4] = "\"\nsee below\n\n{line.join(",")}\""
  is_free_text =
    rows[0][column] is "id" | "subsystem" | "title" | "item" | "change" | "from" | "to" | "test"
  passes = change is "pad" | "quote" or change is "blank" | "words" and is_free_text
  expect refusal_of(small([:set(file, unquoted(rows))]))
    == if passes { joined(file, 2, 5) } else { as_before }
}

test "a quote mark in the header doesn't hide the rows below it" {
  results = "test,revision,date,outcome,\"\nT,1,2026-01-09,fail,\nT,1,2026-01-10,fail,\"\n"
  expect refusal_of(small([:set(:results, results)])) == joined(:results, 1, 3)
}

test "joined rows are reported in their turn" {
  (unknown, pair) = ("X,1,2026-01-10,pass\n", "T,1,2026-01-10,\"pass\nT,1,2026-01-11,fail\"\n")
  expect refusal_with(:results, unknown + pair) == "results.csv: X isn't in items.csv, on line 3"
  expect refusal_with(:results, "\n" + pair + unknown) == joined(:results, 4, 5)
}

// Each is a revision's number and its day, cut down so that days often coincide.
type Dated = List<(u8, u8)> where it.size <= 6

test "an item's revisions are accepted exactly when none goes back in time, in any order of rows" (
  picks: Dated,
  kind: Kind,
) {
  dates = Map.of(picks + [(9, 1)], ((number, date)) => (Int(number % 12), day(1 + date % 3)))
  rows = dates.map((number, date) => "X,{number},{date},\n")
  refusal =
    refusal_of(small([:append(:items, "X,{kind.name},,"), :append(:revisions, rows.join(""))]))

  var reasons = List<Text>()
  for lower, was in dates {
    for higher, date in dates {
      if higher <= lower or date >= was { continue }
      reasons.push(
        "revision {higher} of X is dated {date}, but its revision {lower} dates from {was}"
      )
    }
  }

  expect if reasons.is_empty() {
    refusal == "accepted"
  } else {
    reasons.any(reason => refusal == "revisions.csv: {reason}")
  }
}

fn nul_refusal(file: File, line: Int) -> Text {
  "{file.name}.csv: there's a NUL byte, so the file may be damaged, on line {line}"
}

test "NUL bytes are refused at their first line, over whatever stretch of whichever file" (
  seed: u64,
  file: File,
) {
  files = files_of(device(seed), seed)
  var rng = random.new(seed)
  var chars = with_blank_rows(text_of(files, file), edit rng).char_list()
  start = rng.below(chars.size)
  size = each(1, 1 + rng.below(chars.size - start))
  line = 1 + chars[..start].count(char => char == '\n')
  for edit char in chars[start..start + size] { char = '\x00' }
  text = chars.map(char => "{char}").join("")
  expect refusal_of(edited(files, [:set(file, text)])) == nul_refusal(file, line)
}

test "a NUL byte is reported ahead of whatever else is wrong with its file" (
  file: File,
  above: Text,
  below: Text,
) {
  rows = text_of(small(), file)

  // The drawn text stands for the header, or follows valid rows of which one is repeated.
  start = each("", "{rows}{rows.lines().last() else ""}\n") + above.replace("\x00", "")
  expect refusal_of(small([:set(file, "{start}\x00{below}")]))
    == nul_refusal(file, 1 + start.count("\n"))
}

test "a NUL byte's line is counted as another problem's would be" {
  above = each("\n\r\n,,,\n", "X,test,,\"Two\r\nlines\"\n", "X,test,,\"A\rB\u{85}C\u{2028}D\"\n")
  (_, line) = refusal_with(:items, "{above}R,test,,").cut_text(", on line ")
  expect refusal_with(:items, "{above}\x00")
    == nul_refusal(:items, line?.to_int() else panic("it has a line"))
}

test "a problem in an earlier file is still reported ahead of a NUL byte" {
  expect refusal_of(small([:append(:links, "R,1,X,1"), :set(:results, "\x00")]))
    == "links.csv: X isn't in items.csv, on line 5"
}
