import ./dossier { Dossier }
import ./driver {
  down, end, enter, escape, frame_of, left, page_down, page_up, render, right, screen_after,
  screen_of, selected_after, selected_of, squeezed,
}
import ./edits { rewritten }
import ./item { Item }
import ./name { Name }
import ./sample { without_link }
import ./sketch { Plans, add_hazard, add_requirement, add_test, current, dossier_of, stale }

test "each hazard is listed with its status, and the summary counts a shared test once" {
  screen = screen_after([])
  expect screen.contains("2 of 10 hazards supported · 9 of 12 tests passing")
  expect screen.contains("~ stale HAZ-1 No pacing when the heart needs it Pacing 4/4")
  expect screen.contains("✓ supported HAZ-3 Noise is taken for a heartbeat Sensing 1/1")
  expect screen.contains("✗ failing HAZ-7 A stranger changes the settings Telemetry 1/2")
  expect screen.contains("? untested HAZ-10 Lead tip heats during an MRI scan Leads 0/0")
}

test "the first review in README.md goes as it says" {
  steps: List<(Text, Str)> = [
    ("", "2 of 10 hazards supported · 9 of 12 tests passing"),
    (down.repeat(4) + enter, "HAZ-5 · Power · 2 of 2 tests passing ~ 1 stale link"),
    ("n", "~ Stale link, approved for REQ-8 rev 1 → TST-7 rev 1"),
    (escape, "╭ HAZ-5 rev 1 ─"),
    ("\t", "3 2 REQ-8 → TST-7 REQ-8 rev 1 to 2"),
    ("\t", "Forecast: 2 of 10 hazards"),
    (" ", "Forecast: 4 of 10 hazards"),
  ]
  for done, (_, shown) in steps {
    expect screen_after(steps[..done + 1].map(((keys, _)) => Str(keys))).contains(shown)
  }
}

test "all that's wrong with the selected hazard is spelled out" {
  expect selected_after([down]).contains("HAZ-2")
  expect screen_after([down]).contains("✓ Every branch ends in a current passing test.")
  expect screen_after([down.repeat(5)]).contains("~ 1 test not run since revised")
  expect screen_after([down.repeat(7)]).contains("✗ 1 failing test ~ 1 stale link")
  expect screen_after([down.repeat(8)]).contains("? 1 requirement with no test ~ 1 stale link")
  expect screen_after([down.repeat(9)]).contains("? No requirement answers this hazard.")
}

fn empty_review() -> Review {
  sample.review_of(rewritten(sample.files(), text => Text(text.lines()[0])))
}

test "an empty dossier says so" {
  expect frame_of(empty_review(), [down]).text().contains("There are no hazards to list.")
}

test "Page Down selects the sample's last hazard, and Page Up its first" {
  expect selected_after([page_down]).contains(" HAZ-10 ")
  expect selected_after([page_down, page_up]).contains(" HAZ-1 ")
}

test "the status menu counts the hazards that each choice would list" {
  frame = frame_of(sample.pacemaker(), ["t"]).text()
  choices = [
    "all 10",
    "supported 2",
    "not supported 8",
    "anything failing 2",
    "anything untested 2",
    "anything stale 6",
  ]
  lines = frame.lines().map(line => squeezed(line))
  top = lines.find_where(line => line.contains("╭ Status")) else panic("the menu is open")
  for row, choice in choices { expect lines[top + 1 + row].contains("│ {choice} │") }
}

test "s and t narrow the list together, and the summary follows" {
  expect screen_after(["s"]).contains("Pacing 2")
  pacing = ["s", down, down, enter]
  expect screen_after(pacing).contains("Subsystem: Pacing Status: all")
  expect screen_after(pacing)
    .contains("1 of 2 hazards supported · 5 of 5 tests passing · 8 hazards hidden")

  screen = screen_after(["s", down, down, enter, "t", down, down, enter])
  expect screen.contains("Subsystem: Pacing Status: not supported")
  expect screen.contains("~ stale HAZ-1 ") and not screen.contains("HAZ-2")
}

test "a subsystem's long name doesn't hide that the status is narrowed too" {
  review =
    sample.pacemaker([:replace(:items, ",Pacing,", ",Implantable pulse generator firmware,")])
  screen = screen_of(review, ["s", down, enter, "t", down, enter])
  expect screen.contains("Status: supported 1 of 1 hazard supported")
}

test "the tabs leave room for the sample's longest subsystem beside the longest status" {
  expect screen_after(["s", end, enter, "t", down.repeat(4), enter])
    .contains("Work Subsystem: Telemetry Status: anything untested")
}

test "choosing a subsystem keeps the status that was chosen before" {
  (subsystem, status) = ("s{down}{down}{enter}", "t{down}{down}{enter}")
  expect screen_after([status, "s"]).contains("Pacing 1 │")
  expect screen_after([status, subsystem]) == screen_after([subsystem, status])
}

test "Esc leaves the filter as it was, and a lists everything again" {
  expect screen_after(["t", down, escape]) == screen_after([])
  expect screen_after(["t", down, down, enter, "s", down, down, enter, "a"]) == screen_after([])
}

test "the selection stays on its hazard while that's listed" {
  expect selected_after([down.repeat(7), "t", down.repeat(3), enter]).contains("HAZ-8")
  expect selected_after([down.repeat(7), "t", down, enter]).contains("HAZ-2")
}

test "a filter that matches nothing can be cleared" {
  expect screen_after(["s", down, enter, "t", down, enter])
    .contains("There are no hazards to list.")
  expect screen_after(["s", down, enter, "t", down, enter, "a"]) == screen_after([])
}

test "Enter opens a hazard down to its tests, and Esc comes back to the same row" {
  screen = screen_after([down.repeat(4), enter])
  expect screen.contains("HAZ-5 · Power · 2 of 2 tests passing ~ 1 stale link")
  expect screen.contains("├ ▾ REQ-8 Measure the battery every day current ~ stale")
  expect screen.contains("└ • TST-7 Battery gauge calibration ~ stale ✓ passed")
  expect screen.contains("└ ↑ REQ-8 (also above)")
  expect screen_after([down.repeat(4), enter, down, escape]) == screen_after([down.repeat(4)])
}

test "n goes to each flaw in turn" {
  expect selected_after([down.repeat(7), enter, "n"])
    .contains("TST-12 Wake-up flood for 72 hours current ✗ failed")
  expect selected_after([down.repeat(7), enter, "nn"]).contains("TST-7")
  expect selected_after([down.repeat(7), enter, "nnn"]).contains("TST-12")
  expect selected_after([down.repeat(8), enter, "nn"])
    .contains("REQ-14 Go unipolar if a lead breaks current ? no test")
  expect selected_after([down.repeat(5), enter, "n"]).contains("~ old result")
}

test "a folded row keeps its status, and n still stops there" {
  expect not screen_after([down.repeat(7), enter, down, left]).contains("TST-12")
  expect selected_after([down.repeat(7), enter, down, left, "nn"])
    .contains("▸ REQ-12 Limit the radio's time awake current ✗ failing")
  expect screen_after([enter, down, left, right]) == screen_after([enter, down])
}

test "Left goes from a test to its requirement, and Right from a repeat to the original" {
  expect selected_after([enter, down, down, left]).contains("▾ REQ-1 ")
  expect selected_after([down.repeat(4), enter, down.repeat(5), right]).contains("▾ REQ-8")
}

test "a stale link shows what it was approved for, and each revision since" {
  screen = screen_after([down.repeat(8), enter, "n"])
  expect screen.contains("~ Stale link, approved for HAZ-9 rev 1 → REQ-13 rev 1")
  expect screen.contains("REQ-13 rev 3, 2026-10-26: Measure each ring electrode separately")
  expect screen.contains("REQ-13 rev 2, 2026-08-17: Alert threshold lowered")
  expect not screen.contains("First release")
}

test "a test shows the run that decides it" {
  expect screen_after([down.repeat(6), enter, "n"]).contains("✗ Rev 1 failed on 2026-11-16.")
  expect screen_after([enter, down.repeat(4)]).contains("✓ Rev 1 passed on 2026-05-18.")

  outdated = screen_after([down.repeat(5), enter, "n"])
  expect outdated.contains("~ Rev 1 passed on 2026-04-20, but rev 2 hasn't been run.")
  expect outdated.contains("TST-8 rev 2, 2026-11-02: Adds a brown-out")
}

test "a test shows the failure of two runs on a day, and an old revision's run only if it failed later" {
  (rows, shown) = each(
    ("TST-1,2,2026-06-01,pass\nTST-1,2,2026-06-01,fail", "✗ Rev 2 failed on 2026-06-01."),
    ("TST-1,2,2026-06-01,fail\nTST-1,2,2026-06-01,pass", "✗ Rev 2 failed on 2026-06-01."),
    ("TST-1,1,2026-06-01,fail", "✗ Rev 1 failed on 2026-06-01, after rev 2's pass."),
    ("TST-1,1,2026-06-01,pass", "✓ Rev 2 passed on 2026-05-11."),
    ("TST-1,1,2026-05-11,fail", "✓ Rev 2 passed on 2026-05-11."),
  )
  review = sample.pacemaker([:append(:results, rows)])
  expect frame_of(review, [enter, down, down]).text().contains(shown)
}

test "approving a link again accepts a pass that's older than the requirement's revision" {
  review = sample.pacemaker([:replace(:links, "REQ-8,1,TST-7,1", "REQ-8,2,TST-7,1")])
  expect screen_of(review, []).contains("✓ supported HAZ-5 ")
}

test "a failing test that's been revised is stale, and a revision with no change has no colon" {
  review = sample.pacemaker([:append(:revisions, "TST-10,2,2026-12-01,")])
  expect screen_of(review, []).contains("~ stale HAZ-7 ")

  screen = screen_of(review, [down.repeat(6), enter, "n"])
  expect screen.contains("~ Rev 1 failed on 2026-11-16, but rev 2 hasn't been run.")
  expect screen.contains("│ TST-10 rev 2, 2026-12-01 │")
}

test "a test with no results says so" {
  review = sample.pacemaker([:set(:results, "test,revision,date,outcome")])
  screen = screen_of(review, [enter, "n"])
  expect screen.contains("? never run") and screen.contains("? This test has never been run.")
}

test "h shows an item's whole history, including a failure that was put right" {
  screen = screen_after([enter, down.repeat(4), "h"])
  expect screen.contains("rev 1, 2026-03-02: First release")
    and screen.contains("failed on 2026-04-27")
  expect screen_after([enter, down, "h", escape]) == screen_after([enter, down])
}

test "a history that's taller than the screen can be scrolled to its end" {
  review = sample.pacemaker([:append(:results, "TST-2,1,2026-06-01,pass\n".repeat(40))])
  pages = each(0, 3)
  screen = frame_of(review, [enter, down.repeat(4), "h", page_down.repeat(pages)]).text()
  expect screen.contains("failed on 2026-04-27") == (pages == 3)
}

test "Tab shows the stale links, with the most hazards first" {
  screen = screen_after(["\t"])
  rows = [
    "3 2 REQ-8 → TST-7 REQ-8 rev 1 to 2",
    "1 1 HAZ-4 → REQ-6 HAZ-4 rev 1 to 2",
    "1 0 HAZ-9 → REQ-13 REQ-13 rev 1 to 3",
  ]
  expect screen.contains(rows.join(" │ │ "))
  expect screen.contains("Leaves 3 hazards unsupported, 2 for this reason alone.")
  expect screen_after([down, "\t", down, "\t", down, "\t"]) == screen_after([down])
  expect screen_after([right]) == screen
}

// Writes REQ-8 as PM3-SYS-REQ-008, and so on.
fn with_long_ids(text: Str) -> Text {
  var renamed = Text(text)
  for kind in ["HAZ", "REQ", "TST"] {
    for number in 1..=14 {
      renamed = renamed.replace("{kind}-{number},", "PM3-SYS-{kind}-{number.zero_pad(3)},")
    }
  }

  renamed
}

test "ids of an ordinary length don't hide where a stale link ends" {
  review = sample.review_of(rewritten(sample.files(), with_long_ids))
  screen = screen_of(review, ["\t"])
  expect screen.contains("│ 3 2 PM3-SYS-REQ-008 → PM3-SYS-TST-007 ")
  expect screen.contains("│ 1 1 PM3-SYS-HAZ-004 → PM3-SYS-REQ-006 ")
  expect screen.contains("│ 1 0 PM3-SYS-HAZ-009 → PM3-SYS-REQ-013 ")
}

test "narrowing the stale links doesn't change their counts" {
  screen = screen_after(["\t", "s", down, down, enter])
  expect screen.contains("Subsystem: Pacing 1 stale link · 2 links hidden")
  expect screen.contains("3 2 REQ-8 → TST-7")
  expect screen_after(["t", down, enter, "\t"]).contains("3 stale links")
}

test "the stale links' subsystem menu counts links, and the selection stays on its link" {
  screen = screen_after(["\t", "s"])
  expect screen.contains("all 3 │") and screen.contains("Leads 1 │")
  expect selected_after(["\t", "s", down, enter, "a"]).contains("HAZ-9 → REQ-13")
}

test "h shows the history of both ends of a link" {
  screen = screen_after(["\t", "h"])
  expect screen.contains("REQ-8 Measure the battery") and screen.contains("TST-7 Battery gauge")
}

test "a stale link that no hazard depends on is listed last, and opens to no hazards" {
  review = sample.pacemaker([
    :remove(:links, "HAZ-9,1,REQ-13,1\n"),
    :replace(:links, "REQ-13,3,TST-11,1", "REQ-13,2,TST-11,1"),
  ])
  frame = frame_of(review, ["\t", end])
  expect squeezed(ui.highlighted_text(frame)).contains("0 0 REQ-13 → TST-11 ")
  expect squeezed(frame.text()).contains("╮ │ No hazard depends on this link. │")
  expect frame_of(review, ["\t", end, enter]).text().contains("There are no hazards to list.")
}

test "a dossier with no stale links says so" {
  expect frame_of(empty_review(), ["\t", enter, "h"])
    .text()
    .contains("There are no stale links to list.")
}

test "Enter on a stale link lists all its hazards, whatever the filter" {
  screen = screen_after(["\t", "s", down, down, enter, enter])
  expect screen.contains("Hazards left unsupported by REQ-8 → TST-7")
  expect ["HAZ-1 ", "HAZ-5 ", "HAZ-8 "].all(id => screen.contains(id))
  expect screen.count("HAZ-") == 4  // The selected one is named again over its details.
}

test "a stale link's hazard opens at the link, and Esc retraces the steps" {
  expect screen_after(["\t", enter, down, enter]).contains("HAZ-5 · Power")
  expect selected_after(["\t", enter, down, enter])
    .contains("TST-7 Battery gauge calibration ~ stale")
  expect screen_after(["\t", enter, down, enter, escape]) == screen_after(["\t", enter, down])
  expect screen_after(["\t", down, enter, enter, escape, escape]) == screen_after(["\t", down])
}

test "a stale link's hazard opens at the link's own row, even if another link reaches its item first" {
  review = sample.pacemaker([:replace(:links, "HAZ-5,1,REQ-8,2", "HAZ-5,1,REQ-8,1")])
  frame = frame_of(review, ["\t", down, down, enter, enter])
  expect ui.highlighted_text(frame).contains("↑ REQ-8 (also above)")
}

test "a failing test that has lost its link to a hazard is still reported, whatever the filter" {
  review = without_link("REQ-10,1,REQ-11,1")
  warning = "✗ 2 untraced items, including 1 failing test"
  screen = screen_of(review, [])
  expect screen.contains("3 of 10 hazards supported · 9 of 11 tests passing {warning}")
  expect screen.contains("✓ supported HAZ-7 ")

  pacing = "s{down}{down}{enter}"
  narrowed = screen_of(review, [pacing])
  expect narrowed.contains("Subsystem: Pacing") and narrowed.contains(warning)
  expect narrowed.contains("u untraced") and narrowed.ends_with("q quit")

  rows = [
    "TST-10 Recorded session replay Telemetry ✗ failed",
    "REQ-11 Reject replayed commands Telemetry ✗ failing",
  ]
  expect screen_of(review, [pacing, "u"]).contains(rows.join(" │ │ "))
  expect frame_of(review, [pacing, "u", "h"]).text().contains("failed on 2026-11-16")
  expect screen_of(review, [pacing, "u", escape]) == narrowed
}

test "untraced items are reported even if none of them has failed" {
  review = without_link("HAZ-4,1,REQ-6,1")
  screen = screen_of(review, [])
  expect screen.contains("8 of 11 tests passing 2 untraced items, with no failing test")
  expect screen.contains("? untested HAZ-4 ")

  rows = [
    "REQ-6 Never pace in the refractory period Sensing ✓ supported",
    "TST-5 Premature beat library Sensing ✓ passed",
  ]
  expect screen_of(review, [each("u", "\tu")]).contains(rows.join(" │ │ "))
}

test "an item that any hazard reaches isn't untraced, and with none, u does nothing" {
  review = each(sample.pacemaker(), without_link("HAZ-8,1,REQ-7,1"))
  tab = each("", "\t")
  screen = frame_of(review, [tab]).text()
  expect not screen.contains("untraced") and frame_of(review, [tab, "u"]).text() == screen
}

test "Esc closes an untraced item's history, and then goes back to the same row of either list" {
  review = without_link("REQ-10,1,REQ-11,1")
  start = each(down, "\t{down}")
  history = "{start}u{down}h"
  expect ui.highlighted_text(frame_of(review, [history, escape])).contains("REQ-11")
  expect frame_of(review, [history, escape, escape]).text() == frame_of(review, [start]).text()
}

test "q quits from every screen" {
  review = without_link("REQ-10,1,REQ-11,1")
  var app = App.new(review), session = ui.Session.new((80, 24))
  session.send_keys(
    each(
      "q",
      "sq",
      "\rq",
      "\rhq",
      "\tq",
      "\t\rq",
      "\t\r\rq",
      "uq",
      "uhq",
      "\t\tq",
      "\t\t\rq",
      "\t\thq",
    )
  )
  _ = render(edit session, review, edit app)
  expect session.has_quit()
}

type Choices = List<u8> where it.size <= 60

// Each step is one of the keys or clicks that the screen is listening for.
fn explore(review: Review, size: (Int, Int), choices: Choices) {
  var app = App.new(review), session = ui.Session.new(size)
  _ = render(edit session, review, edit app)
  for choice in choices {
    events = session.active_events()
    session.send_event(events[choice % events.size])
    _ = render(edit session, review, edit app)
    expect app.hazard_row < max(app.listing.hazards.size, 1)
    expect app.link_row < max(app.listing.stale_links.size, 1)
    expect app.ticks.flaws.all(flaw => review.jobs.any(job => job.flaw == flaw))
    expect app.job_row < max(app.listing.jobs.size, 1)
    if app.page is some(page) { expect page.selected < page.rows.size }
    if app.untraced_row is some(row) { expect row < review.untraced.items.size }
  }
}

test "no keys or clicks lose the selection, on a screen of any size" (
  columns: u8,
  rows: u8,
  choices: Choices,
) {
  explore(
    each(sample.pacemaker(), without_link("REQ-10,1,REQ-11,1")),
    (Int(columns), Int(rows)),
    choices,
  )
}

test "no keys or clicks lose the selection, in any dossier" (plans: Plans, choices: Choices) {
  explore(Review.new(dossier_of(plans)), (80, 24), choices)
}

test "a short terminal still has room for the selected row" {
  review = sample.pacemaker()
  var app = App.new(review), session = ui.Session.new((80, 14))
  session.send_keys(each("\rn", "\t", "\t\t"))
  expect ui.highlighted_text(render(edit session, review, edit app)).contains("TST-7")
}

type NameSize = Int where 1 <= it <= 150

// The pacemaker with HAZ-1, its title and its subsystem made longer. The subsystem is the first in
// the menu, and only its last letter tells it from the second.
fn long_winded(id_size: NameSize, title_size: NameSize, subsystem: Str) -> Review {
  id = "{"H".repeat(id_size)},"
  sample.pacemaker([
    :replace(:items, "HAZ-1,", id),
    :replace(:revisions, "HAZ-1,", id),
    :replace(:links, "HAZ-1,", id),
    :replace(:items, "No pacing", "word ".repeat(title_size)),
    :replace(:items, ",Pacing,", ",{subsystem}1,"),
    :replace(:items, ",Sensing,", ",{subsystem}2,"),
  ])
}

test "no name or title is long enough to push a filter, a verdict or a count off the screen" (
  id_size: NameSize,
  title_size: NameSize,
  subsystem_size: NameSize,
) {
  review = long_winded(id_size, title_size, "A".repeat(subsystem_size))
  narrow: List<Str> = ["s", down, enter, "t", down, down, enter]
  (keys, phrases): (List<Str>, List<Str>) = each(
    ([], ["Subsystem: all", "Status: all", "~ stale H", " 4/4 ", "~ 1 stale link"]),
    (narrow, ["Subsystem: A", "Status: not supported", "0 of 1 hazard", "9 hazards hidden"]),
    (narrow + ["\t"], ["Subsystem: A", "1 stale link · 2 links hidden", "3 2 REQ-8"]),
    ([enter], ["4 of 4 tests passing", "~ 1 stale link"]),
    (narrow + ["\t\t"], ["Subsystem: A", "1 job listed · 7 jobs hidden", "3 2 review link REQ-8"]),
    (["\t", enter], ["~ stale H", " 4/4 "]),
  )

  screen = screen_of(review, keys)
  for phrase in phrases { expect screen.contains(phrase) }
}

test "no name or title is long enough to push an untraced item's evidence off the screen" (
  id_size: NameSize,
  title_size: NameSize,
  subsystem_size: NameSize,
) {
  id = "T".repeat(id_size)
  review = sample.pacemaker([
    :append(:items, "{id},test,{"A".repeat(subsystem_size)},{"word ".repeat(title_size)}"),
    :append(:revisions, "{id},1,2026-01-01,"),
  ])

  row = selected_of(review, ["u"])
  expect row.starts_with("T".repeat(min(id_size, 30))) and row.contains(" word ")
  expect row.contains(" A") and row.ends_with("? never run")
}

test "no name is long enough to make two rows of the subsystem menu look the same" (
  size: NameSize,
) {
  review = long_winded(1, 1, "A".repeat(size))
  expect ui.highlighted_text(frame_of(review, ["s", down]))
    != ui.highlighted_text(frame_of(review, ["s", down, down]))
}

test "large counts don't cut off how many hazards are hidden" {
  var items = List<Item>()
  for _ in 0..1_200 {
    requirement = add_requirement(edit items, [current(add_test(edit items, :passing))])
    _ = add_hazard(edit items, [current(requirement)])
    _ = add_hazard(edit items, [])
  }

  screen = screen_of(Review.new(Dossier { items }), ["t", down, enter])
  expect screen.contains(
    "1,200 of 1,200 hazards supported · 1,200 of 1,200 tests passing · 1,200 hazards hidden"
  )
}

test "large counts don't cut off how many untraced tests are failing" {
  var items = List<Item>()
  for at in 0..2_400 {
    _ = add_test(edit items, if at % 2 == 0 { :failing } else { :passing })
  }

  expect frame_of(Review.new(Dossier { items }), [])
    .text()
    .contains("✗ 2,400 untraced items, including 1,200 failing tests")
}

test "a menu that's taller than the terminal keeps its selected row in sight" {
  frame = frame_of(sample.pacemaker(), ["s", down.repeat(5)], size: (80, each(5..=8)))
  expect ui.highlighted_text(frame).contains("Telemetry")
}

// The last of those stale links is between those two ids, and the others have short ones.
fn with_last_link(count: Int, from: Str, to: Str) -> Review {
  var items = List<Item>()
  for _ in 0..count {
    _ = add_requirement(edit items, [stale(add_test(edit items, :passing))])
  }

  items[items.size - 1].id = Name(from)
  items[items.size - 2].id = Name(to)
  Review.new(Dossier { items })
}

test "a stale link's ids are both shown in full whenever they fit beside its counts" {
  columns = each(40, 80, 81, 131)
  room = columns - 20  // The rest is for the borders, the scroll bar and the two counts.
  count = each(1, 30)
  (letter, letter_width) = each(("x", 1), ("é", 1), ("電", 2))
  for width in 7..=room {
    from = "z{letter.repeat((width - 5) / 3)}"
    from_width = 1 + (width - 5) / 3 * letter_width
    to = "T".repeat(width - from_width - 3)
    frame = frame_of(with_last_link(count, from, to), ["\t", end], size: (columns, 24))
    row = squeezed(ui.highlighted_text(frame))
    expect "{row} ".contains(" 0 0 {from} → {to} ")

    // What was revised has the room that's left.
    revised = "{to} rev 1 to 2"
    if max(width, room / 2) + 1 + revised.size <= room { expect row.ends_with(revised) }
  }
}
