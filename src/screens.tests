// Follows drawn dossiers from their files to the screen. What each screen should say comes from the
// slow model and the dossier as it was drawn, so nothing that loading does can affect it.
import csv
import ./dossier { Dossier }
import ./driver { down, enter, frame_of, squeezed }
import ./export { files_of }
import ./filter { StatusChoice }
import ./item { Item, Link }
import ./load { Files }
import ./model
import ./review { Review }
import ./sample
import ./sketch { device }
import ./support { Status }

data Case { drawn: Dossier, files: Files, review: Review }

fn Case.new(seed: u64) -> Case {
  drawn = device(seed)
  files = files_of(drawn, seed)
  Case { drawn, files, review: sample.review_of(files) }
}

// `heading` is what's above the list, and `rows` leaves out the titles of its columns.
data Screen { heading: Text, rows: List<Text>, details: List<Text> }

fn Case.screen_after(self, keys: [Str]) -> Screen {
  text = frame_of(@review, keys, size: (130, 50)).text()
  parts = text.split_text("╭").list()
  details = parts.get(2) else ""  // An empty list has none.
  Screen {
    heading: squeezed(parts[0]),
    rows: lines_inside(parts[1])[1..],
    details: lines_inside(details),
  }
}

fn lines_inside(panel: Str) -> List<Text> {
  panel.lines()
    .filter(line => line.starts_with("│"))
    .map(line => line.words().filter(word => word is not "│" | "├" | "└").join(" "))
    .filter(line => not line.is_empty())
}

table badge(status: Status) -> Str {
  :supported => "✓ supported"
  :stale     => "~ stale"
  :untested  => "? untested"
  :failing   => "✗ failing"
}

fn subsystem_of(item: Item) -> Str {
  if item.subsystem == "" { "(none)" } else { item.subsystem }
}

fn Case.position(self, id: Str) -> Size {
  @drawn.items.find_where(item => item.id == id) else panic("the files have only drawn items")
}

// These are in the order of items.csv.
fn Case.hazards(self) -> List<Size> {
  csv.rows(@files.items, ',').filter(row => row[1] == "hazard").map(row => @position(row[0]))
}

// Each link after the position of its source, in the order of links.csv.
fn Case.links(self) -> List<(Size, Link)> {
  csv.rows(@files.links, ',')[1..].flat_map(row => {
    (source, target) = (@position(row[0]), @position(row[2]))
    @drawn.items[source].links.filter(link => link.target == target).map(link => (source, link))
  })
}

fn Case.stale_links(self) -> List<(Size, Link)> {
  @links().filter(((source, link)) => model.is_old(@drawn, source, link))
}

// Picks a row of the subsystem menu. Returns the keys that choose it, and what it says.
fn Case.pick_subsystem(self, pick: u8) -> (Text, Text) {
  ends = @stale_links().flat_map(((source, link)) => [source, link.target])
  names = Set.of((@hazards() + ends).map(at => "{subsystem_of(@drawn.items[at])}"))
  expect filter.subsystems(@review).size == names.size

  row = pick % (names.size + 1)
  keys = "s{down.repeat(row)}{enter}"
  words = @screen_after([keys]).heading.words().map(word => "{word}")
  name = words[(words.find("Subsystem:") else panic("the filter is shown")) + 1]
  expect if row == 0 { name == "all" } else { names.has(name) }
  (keys, name)
}

fn Case.is_in(self, subsystem: Str, at: Size) -> Bool {
  subsystem == "all" or subsystem == subsystem_of(@drawn.items[at])
}

fn hazard_row(drawn: Dossier, at: Size) -> Text {
  item = drawn.items[at]
  counts = model.counts(drawn, [at])
  status = badge(model.status(drawn, at))
  "{status} {item.id} {item.title} {subsystem_of(item)} {counts.passing}/{counts.tests}"
}

test "the hazards and their summary are the model's, under any filter" (
  seed: u64,
  pick: u8,
  status: StatusChoice,
) {
  case = Case.new(seed)
  expect case.screen_after([]).rows == case.hazards().map(at => hazard_row(case.drawn, at))

  (keys, subsystem) = case.pick_subsystem(pick)
  screen = case.screen_after([keys, "t", down.repeat(Int(status)), enter])
  listed =
    case.hazards().filter(at => case.is_in(subsystem, at) and model.matches(case.drawn, at, status))
  expect screen.rows == listed.map(at => hazard_row(case.drawn, at))

  supported = listed.count(at => model.status(case.drawn, at) is :supported)
  counts = model.counts(case.drawn, listed)
  hidden = case.hazards().size - listed.size
  var summary = " {supported} of {listed.size.with_noun("hazard", "hazards")} supported"
  summary += " · {counts.passing} of {counts.tests.with_noun("test", "tests")} passing"
  if hidden > 0 {
    summary += " · {hidden.with_noun("hazard", "hazards")} hidden"
  }

  expect screen.heading.ends_with(summary)
}

fn link_row(drawn: Dossier, source: Size, link: Link) -> Text {
  (from, to) = (drawn.items[source], drawn.items[link.target])
  revised = [(from, link.source_revision), (to, link.target_revision)]
    .filter(((item, approved)) => approved != model.newest(item))
    .map(((item, approved)) => "{item.id} rev {approved} to {model.newest(item)}")
  hazards = model.hazards_over(drawn, source, link).size
  "{hazards} {model.mended_by(drawn, source, link)} {from.id} → {to.id} {revised.join(", ")}"
}

test "so are the stale links, and the hazards that one opens to" (
  seed: u64,
  pick: u8,
  row_pick: u8,
) {
  case = Case.new(seed)
  drawn = case.drawn
  (keys, subsystem) = case.pick_subsystem(pick)
  ranked = case.stale_links().sorted_by(((source, link)) => {
    hazards = model.hazards_over(drawn, source, link).size
    (-hazards, -model.mended_by(drawn, source, link), drawn.items[source].id[..])
  })

  expect case.screen_after(["\t"]).rows
    == ranked.map(((source, link)) => link_row(drawn, source, link))

  listed = ranked.filter(((source, link)) => {
    (model.hazards_over(drawn, source, link) + [source, link.target]).any(
      at => case.is_in(subsystem, at)
    )
  })

  expect case.screen_after([keys, "\t"]).rows
    == listed.map(((source, link)) => link_row(drawn, source, link))
  if listed.is_empty() { return }

  row = row_pick % listed.size
  above = model.hazards_over(drawn, listed[row].0, listed[row].1)
  expect case.screen_after([keys, "\t", down.repeat(row), enter]).rows
    == case.hazards().filter(at => above.has(at)).map(at => hazard_row(drawn, at))
}
