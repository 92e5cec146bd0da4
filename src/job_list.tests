import ./driver {
  down, end, enter, escape, frame_of, home, screen_after, screen_of, selected_after, selected_of,
  squeezed, to_work,
}
import ./item { Item }
import ./name { Name }
import ./sample
import ./sketch { add_hazard, add_requirement, add_test, current, day, stale }
import ./wording { flaw_name }

const pacing = "s{down}{down}{enter}"

test "two Tabs show the jobs in order, and a third returns to the hazards" {
  rows = [
    "3 2 review link REQ-8 → TST-7 Measure the battery every day",
    "1 1 fix TST-10 Recorded session replay",
    "1 1 add requirement HAZ-10 Lead tip heats during an MRI scan",
    "1 1 rerun TST-8 Brown-out and restart",
    "1 1 review link HAZ-4 → REQ-6 A pulse lands on the T wave",
    "1 0 fix TST-12 Wake-up flood for 72 hours",
    "1 0 add test REQ-14 Go unipolar if a lead breaks",
    "1 0 review link HAZ-9 → REQ-13 A broken lead goes unnoticed",
  ]
  wide = frame_of(sample.pacemaker(), [to_work], size: (100, 24))
  expect squeezed(wide.text()).contains(rows.join(" │ │ [ ] "))

  // At 80 columns, the end of a title may be cut.
  for index, row in rows {
    expect selected_after([to_work, down.repeat(index)]).contains(row.first_bytes(45))
  }

  expect screen_after([to_work]).contains("8 jobs listed · 0 jobs hidden")
  expect screen_after([to_work, "\t"]) == screen_after([])
}

test "narrowing the jobs doesn't change their counts, and the status doesn't apply" {
  screen = screen_after([to_work, pacing])
  expect screen.contains("Subsystem: Pacing 1 job listed · 7 jobs hidden")
  expect screen.contains("3 2 review link REQ-8 → TST-7")
  expect screen_after([to_work, pacing, "a"]) == screen_after([to_work])
  expect screen_after([to_work, "\t", "t", down, enter, "\t\t"]).contains("8 jobs listed")
}

test "the Work screen's subsystem menu counts jobs, and the selection stays on its job" {
  screen = screen_after([to_work, "s"])
  expect screen.contains("all 8 │") and screen.contains("Leads 3 │")
  expect selected_after([to_work, down.repeat(5), "s", end, enter]).contains("TST-12")
}

test "a subsystem that has only a job can be chosen, and the other menus have it while it is" {
  review = sample.pacemaker([:replace(:items, "TST-10,test,Telemetry", "TST-10,test,Vault")])
  vault = "s{end}{enter}"
  expect screen_of(review, [to_work, vault])
    .contains("Subsystem: Vault 1 job listed · 7 jobs hidden")

  tab = each("\t", "\t\t")
  expect not screen_of(review, [to_work, tab, "s"]).contains("Vault")
  expect selected_of(review, [to_work, vault, tab, "s"]).contains("Vault 0")
}

test "Enter lists a job's hazards, one of those opens at the flaw, and Esc retraces the steps" {
  review = sample.pacemaker([
    :remove(:results, "TST-6,1,2026-06-01,pass\n"),
    :append(:results, "TST-4,1,2026-12-01,fail"),
  ])
  screen = screen_of(review, [to_work, each("", pacing), enter])
  expect screen.contains("Hazards left unsupported by TST-6")
  expect ["HAZ-1 ", "HAZ-5 ", "HAZ-8 "].all(id => screen.contains(id))
  expect screen.count("HAZ-") == 4  // The selected one is named again over its details.

  expect screen_of(review, [to_work, enter, enter]).starts_with("HAZ-1 · Pacing")
  expect selected_of(review, [to_work, enter, enter]).contains("• TST-6 ")
  expect screen_of(review, [to_work, enter, enter, escape, escape]) == screen_of(review, [to_work])
  expect selected_of(review, [to_work, down, down, enter, enter]).contains("• TST-4 ")
  expect selected_of(review, [to_work, down, down, enter, enter, escape, escape])
    .contains("fix TST-4")
}

test "an empty hazard's job opens at the hazard itself" {
  expect selected_after([to_work, down, down, enter, enter]).contains("• HAZ-10 ")
}

test "h shows the history of a job's item, and then of an untraced one" {
  review = sample.without_link("REQ-10,1,REQ-11,1")
  expect screen_of(review, [to_work, end, enter]).contains("There are no hazards to list.")

  history = screen_of(review, [to_work, end, "h"])
  expect history.contains("│ TST-10 Recorded session replay │")
  expect history.contains("passed on 2026-07-06")

  untraced = screen_of(review, [to_work, end, "h", escape, "u", down, "h"])
  expect untraced.contains("│ REQ-11 Reject replayed commands │")
  expect not untraced.contains("passed on")
}

test "h shows the history of both ends of a job's link" {
  screen = screen_after([to_work, "h"])
  expect screen.contains("requirement · Power") and screen.contains("TST-7 Battery gauge")
}

test "a dossier with no jobs says so, and a job's keys do nothing" {
  screen = screen_of(sample.flawless(), [to_work])
  expect screen.contains("There are no jobs to list.")
  expect screen_of(sample.flawless(), [to_work, each(" ", "c", "h", enter)]) == screen
}

test "a job's ids are shown in full whenever they fit, and its title has what's left" {
  columns = each(64, 80, 81, 131)

  // The rest is for the borders, the scroll bar, the tick, the counts and the job.
  room = columns - 39
  count = each(1, 30)
  for width in 8..=room {
    var items = List<Item>()
    for _ in 0..count - 1 {
      at = add_test(edit items, :failing)
      items[at].id = Name("{at}")
    }

    at = add_requirement(edit items, [stale(add_test(edit items, :passing))])
    to = "T".repeat(width - 7)
    (items[at].id, items[at - 1].id, items[at].title) = ("é電z", Name(to), "Title")
    frame = frame_of(Review.new(Dossier { items }), [to_work, end], size: (columns, 24))
    row = squeezed(ui.highlighted_text(frame))
    expect "{row} ".contains("0 0 review link é電z → {to} ")
    if width + 6 <= room { expect row.ends_with(" Title") }
  }
}

test "a link's details count its older passes and name them" {
  review = sample.pacemaker([:append(:revisions, "HAZ-1,2,2026-06-02,Reworded")])
  row = review.jobs.find_where(job => flaw_name(review.dossier, job.flaw) == "HAZ-1 → REQ-7")
    else panic("that link is stale")
  screen = screen_of(review, [to_work, down.repeat(row)])
  expect screen.contains("│ 2 older passes: TST-6; TST-7 │")
  expect screen.contains("HAZ-1 rev 2, 2026-06-02: Reworded")

  expect screen_after([to_work]).contains("│ 1 older pass: TST-7 │")
  expect screen_after([to_work, end]).contains("│ 0 older passes │")
}

test "a long title or many revisions don't push a link's older passes off the screen" {
  review = sample.pacemaker([
    :replace(:items, "Measure the battery", "word ".repeat(200)),
    :append(:revisions, List.filled_by(20, n => "REQ-8,{n + 3},2026-09-15,\n").join("")),
  ])

  frame = frame_of(review, [to_work], size: (80, each(14, 24)))
  expect squeezed(frame.text()).contains("│ 1 older pass: TST-7 │")
}

test "of many older passes, the first are named in full, until there's no more room" {
  (count, columns) = (each(1..=60), each(79, 80, 81))
  var items = List<Item>()
  tests = List.filled_by(count, _ => add_test(edit items, :passing))
  top = add_requirement(edit items, [
    stale(add_requirement(edit items, tests.map(at => current(at)))),
  ])
  items[top].revisions[1].date = day(4)

  text = frame_of(Review.new(Dossier { items }), [to_work], size: (columns, 24)).text()
  (_, some(rest)) = text.cut_text("│ {count.with_noun("older pass", "older passes")}: ")
    else panic("they're counted")
  details = rest.cut_text("╰").0
  named = details.words().filter(word => word.starts_with("t"))
  expect named.map(word => Text(word.trim_suffix(";")))
    == tests[..named.size].map(at => "test-{at}")
  if named.size == count { return }

  // The panel's last line ends with a mark, and has no room for another id.
  lines = details.lines()
  last = lines[lines.size - 1].trim_suffix("│").trim_end()
  expect last.ends_with("; …") and last.char_count() + " test-00;".size > columns - 2
}

fn forecast(count: Int) -> Text {
  "Forecast: {count} of 10 hazards would be supported with the ticked jobs done"
}

test "the forecast follows each tick, and nothing else changes" {
  (keys, ticked, supported) = each(
    ("", 0, 2),
    (" ", 1, 4),
    (" {down.repeat(5)} ", 2, 5),
    (" {down.repeat(5)} {down} ", 3, 5),
    (" {down.repeat(5)} {down} {down} ", 4, 6),
    (" {down.repeat(5)} {down} {down} {home} ", 3, 3),
    (" {down}".repeat(8), 8, 10),
  )
  screen = screen_after([to_work, keys, home])
  expect screen.contains("{ticked} ticked, 0 of those hidden {forecast(supported)} ╭")
  expect screen.count("[x]") == ticked
  expect panels(screen).replace("[x]", "[ ]") == panels(screen_after([to_work]))

  other = each("\t", "\t\t")
  expect screen_after([to_work, keys, other]) == screen_after([to_work, other])
  expect screen_after([to_work, keys, "\t"])
    .contains("2 of 10 hazards supported · 9 of 12 tests passing")
}

// Leaves out the heading.
fn panels(screen: Str) -> Text { screen.cut_text("╭").1 else panic("there's a panel") }

test "hidden ticks are counted and forecast, and c clears them too" {
  keys = " {down} {pacing}"
  screen = screen_after([to_work, keys])
  expect screen.contains("1 job listed · 7 jobs hidden · 2 ticked, 1 of those hidden {forecast(5)}")
  expect screen.contains("[x] 3 2 review link REQ-8 → TST-7") and not screen.contains("[ ]")

  cleared = screen_after([to_work, keys, "c", "s", end, enter])
  expect cleared.contains(
    "3 jobs listed · 5 jobs hidden · 0 ticked, 0 of those hidden {forecast(2)}"
  )
  for job in ["3 2 review link REQ-8 → TST-7", "1 1 fix TST-10", "1 0 fix TST-12"] {
    expect cleared.contains("[ ] {job}")
  }
}

test "hidden ticks are counted, and c clears them, even if no job is listed" {
  review = sample.pacemaker([:replace(:items, "HAZ-2,hazard,Pacing", "HAZ-2,hazard,Clock")])
  keys = " s{down}{enter} "
  expect screen_of(review, [to_work, keys])
    .contains("0 jobs listed · 8 jobs hidden · 1 ticked, 1 of those")
  expect screen_of(review, [to_work, keys, "c"])
    .contains("0 ticked, 0 of those hidden {forecast(2)}")
}

test "a tick in a narrowed list is on the selected job, and stays there once all are listed" {
  keys = "s{down}{enter}{home} "
  expect screen_after([to_work, keys]).contains("Subsystem: Leads 3 jobs listed")
  for screen in [screen_after([to_work, keys]), screen_after([to_work, keys, "a"])] {
    expect screen.contains("[x] 1 1 add requirement HAZ-10 ") and screen.count("[x]") == 1
    expect screen.contains("1 ticked, 0 of those hidden {forecast(3)}")
  }

  expect screen_after([to_work, keys, "a"]).contains("Subsystem: all 8 jobs listed")
}

test "ticks stay through other screens, where Space and c do nothing" {
  (away, back) = each(("\t", "\t\t"), ("\t\t", "\t"), (enter, escape), ("h", escape), ("s", escape))
  expect screen_after([to_work, " ", away, " c", back]) == screen_after([to_work, " "])
}

test "a job that no hazard waits on gains nothing" {
  review = sample.without_link("REQ-10,1,REQ-11,1")
  expect screen_of(review, [to_work, end, " "])
    .contains("1 ticked, 0 of those hidden {forecast(3)}")
  expect screen_of(review, [to_work, end, " ", "\t"]).contains("3 of 10 hazards supported")
}

test "large counts don't cut the forecast short" {
  var items = List<Item>()
  for _ in 0..1_200 {
    requirement = add_requirement(edit items, [current(add_test(edit items, :passing))])
    _ = add_hazard(edit items, [current(requirement)])
    _ = add_hazard(edit items, [])
  }

  expect screen_of(Review.new(Dossier { items }), [to_work, " "])
    .contains("Forecast: 1,201 of 2,400 hazards would be supported with the ticked jobs done")
}

test "every key is listed at 80 columns, and none is split between lines" {
  review = sample.without_link("REQ-10,1,REQ-11,1")
  screen = frame_of(review, ["\t\t ", pacing]).text()
  for key in ["space tick", "c clear all ticks", "s subsystem", "a all", "u untraced", "q quit"] {
    expect screen.contains(key)
  }
}

test "an old revision's newer failure is explained, and is a job like any other fix" {
  review = sample.pacemaker([:append(:results, "TST-1,1,2026-12-01,fail")])
  hazards = screen_of(review, [to_work, "\t"])
  expect hazards.contains("✗ failing HAZ-1 ") and hazards.contains("✗ failing HAZ-2 ")

  details = "✗ Rev 1 failed on 2026-12-01, after rev 2's pass."
  expect screen_of(review, [to_work, down]).contains(details)
  expect screen_of(review, [to_work, down, enter, enter]).contains(details)
  expect screen_of(review, [to_work, down, " "])
    .contains("Forecast: 2 of 10 hazards would be supported")
}
