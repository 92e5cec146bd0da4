// When two ids or subsystems are the same, first as names and then in the files.
import csv
import random
import ./dossier { Dossier }
import ./driver { down, enter, screen_of }
import ./edits { Edit, rewritten }
import ./export { files_of }
import ./item { Kind }
import ./load { described, read }
import ./main { expect_prints_as_sample, expect_refused }
import ./sample
import ./sketch { day, device }
import ./small { refusal_of, refusal_with, small }

with main

// Writes a name in another way that reads the same.
fn disguised(name: Str, edit rng: random.Rng) -> Text {
  spaces: List<Str> = [" ", "  ", "\t", "\r\n", "\u{a0}", "\u{202f}", "\u{3000}"]
  unseen: List<Str> = ["", "", "", "\u{ad}", "\u{200b}", "\u{200e}", "\u{2060}", "\u{feff}"]
  controls: List<Str> = ["", "", "", "", "\x01", "\x1b", "\x1f", "\x7f", "\u{9d}", "\u{fffa}"]
  var written = Text()
  for char in "{" ".repeat(rng.below(2))}{name}{" ".repeat(rng.below(2))}".chars {
    filler = "{unseen[rng.below(unseen.size)]}{controls[rng.below(controls.size)]}"
    written += match char {
      ' ' => "{spaces[rng.below(spaces.size)]}{filler}"
      '\u{e9}' if rng.below(2) == 0 => "e{filler}\u{301}"
      else => "{char}{filler}"
    }
  }

  written
}

fn with_disguised_names(text: Str, edit rng: random.Rng) -> Text {
  var rows = csv.rows(text, ','), written = Text()
  header = copy rows[0]
  for edit row in rows[1..] {
    for at, column in header {
      if column is "id" | "subsystem" | "item" | "from" | "to" | "test" {
        row[at] = disguised(row[at], edit rng)
      }
    }
  }

  for row in rows { csv.add_exact_row(edit written, row, ',') }
  written
}

// Each row has the ways to write one letter. An accent makes a different letter.
const letters: List<List<Text>> = [
  ["e", "E"],
  ["é", "É"],
  ["è", "È"],
  ["ł", "Ł"],
  ["ß", "ẞ", "ss", "SS"],
  ["σ", "ς", "Σ"],
  ["ж", "Ж"],
]

test "any text can be read as a name, and reading that again changes nothing" (text: Text) {
  expect Name.read(text) is some(name) and Name.read(Str(name)) == some(name)
}

test "differences that can be seen are kept" {
  text = each("Power", "power", "Power 2", "P\u{f6}wer", "Power\u{b2}", "\u{96fb}\u{6e90}", "")
  expect Name.read(text) is some(name) and Str(name) == text
}

test "a tab or a line break is a space, and every other control character is dropped" {
  for codes in [(0x00, 0x1f), (0x7f, 0x9f), (0xfff9, 0xfffb)] {
    for code in codes.0..=codes.1 {
      char = Char.of(u32(code)) else panic("that's a character")
      between = if code is 0x09..=0x0d | 0x85 { " " } else { "" }
      expect Name.read("{char}A{char}{char}B {char} e{char}") == some(Name("A{between}B e"))
    }
  }
}

test "whatever it's read from, a name has no control character" (text: Text) {
  expect Name.read(text) is some(name)
    and Str(name).char_list().all(char => unicode.category(char) is not :control)
}

test "characters that only look alike stay different" {
  expect Name.read("\u{420}acing") != Name.read("Pacing")
  expect Name.read("Anti\u{2011}tachy") != Name.read("Anti-tachy")
}

test "a control character doesn't split a subsystem" {
  unseen = each("\x1f", "\x02", "\x7f", "\u{81}", "\u{fff9}")
  files = sample.files([:replace(:items, "HAZ-1,hazard,Pacing", "HAZ-1,hazard,Pacing{unseen}")])
  expect_prints_as_sample(files)

  review = sample.review_of(files)
  screen = screen_of(review, ["s", down, down, enter])
  expect screen.contains("Subsystem: Pacing") and screen.contains("1 of 2 hazards supported")
  expect screen.contains("~ stale HAZ-1 ") and screen.contains("✓ supported HAZ-2 ")
}

test "a control character in an id doesn't break a link to its item" {
  files = sample.files([:replace(:links, "HAZ-1,1,REQ-7", "HAZ-1\x1f,1,REQ-7")])
  expect_prints_as_sample(files)
}

test "a difference that can't be seen doesn't hide a hazard from its subsystem" {
  (written, usual) = each(
    ("Pacing\u{a0}", "Pacing"),
    ("Pacing\u{200b}", "Pacing"),
    ("\"Pacing\n\"", "Pacing"),
    ("Pace\u{a0}timer", "Pace timer"),
    ("Pace\u{301}", "Pac\u{e9}"),
  )
  review = sample.pacemaker([
    :replace(:items, "HAZ-1,hazard,Pacing", "HAZ-1,hazard,{written}"),
    :replace(:items, ",Pacing,", ",{usual},"),
  ])
  screen = screen_of(review, ["s", down, down, enter])
  expect screen.contains("Subsystem: {usual} Status: all 1 of 2 hazards supported")
}

test "ids and subsystems that read the same are the same, in every file" (seed: u64) {
  var drawn = device(seed).items
  for at, edit each in drawn {
    each.id = Name("{each.kind.name} num\u{e9}ro {at}")
    if each.subsystem == "even" { each.subsystem = "D\u{e9}tection du pouls" }
  }

  files = files_of(Dossier { items: drawn }, seed)
  var rng = random.new(seed)
  pasted = rewritten(files, text => with_disguised_names(text, edit rng))

  expect described(read(pasted, day(20))) == described(Dossier { items: drawn })
}

test "two subsystems that differ only by case are refused, with both spellings" {
  (edits, first, second, line): (List<Edit>, Str, Str, Int) = each(
    ([:replace(:items, "HAZ-1,hazard,Pacing", "HAZ-1,hazard,pacing")], "pacing", "Pacing", 3),
    (
      [
        :replace(:items, "REQ-13,requirement,Leads", "REQ-13,requirement,Électrodes"),
        :replace(:items, "TST-11,test,Leads", "TST-11,test,électrodes"),
      ],
      "Électrodes",
      "électrodes",
      36,
    ),
  )
  reason = "subsystems \"{first}\" and \"{second}\" differ only by case"
  expect_refused(sample.files(edits), "items.csv: {reason}, on line {line}")
}

test "items are refused at the first that spells an earlier subsystem in another case" (seed: u64) {
  var rng = random.new(seed), items = small().items, revisions = small().revisions
  var spellings = Map<List<Int>, Text>(), refusal: Text? = none
  for line in 6..16 {
    word = List.filled_by(1 + rng.below(2), _ => Int(rng.below(letters.size)))
    spelling = word.map(letter => letters[letter][rng.below(letters[letter].size)]).join("")
    typed = if rng.below(2) == 0 { unicode.nfd(spelling) } else { spelling }
    items += "X{line},{Kind.all[rng.below(3)].name},{typed},\n"
    revisions += "X{line},1,2026-01-01,\n"

    first = spellings.get_or_insert(word, spelling)
    if first != spelling and refusal is none {
      refusal =
        "items.csv: subsystems \"{first}\" and \"{spelling}\" differ only by case, on line {line}"
    }

    expect refusal_of(small([:set(:items, items), :set(:revisions, revisions)]))
      == (refusal else "accepted")
  }
}

test "ids that differ only by case are still two items" {
  files = small([:append(:items, "t,test,,"), :append(:revisions, "t,1,2026-01-01,")])

  expect read(files, day(20)).items.size == 5
  expect refusal_with(:results, "t,1,2026-01-10,pass")
    == "results.csv: t isn't in items.csv, on line 3"
}
