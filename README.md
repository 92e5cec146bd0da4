# From Hazard to Evidence

The maker of a medical device has to show that each of its hazards is answered by requirements, and that those were tested. This program is for the person who reviews that evidence. It follows each hazard through its requirements to test results, shows where a later revision has left the evidence out of date, and lists the work that's left. It runs full-screen in a terminal, and reads [four CSV files](#the-four-files) that it never changes.

## A first review
The folder sample/ has a made-up pacemaker. From the top of this project, build the program and start it on that folder:

    stet build
    tmp/main sample

The screens below are excerpts, from a terminal of 80 by 24.

**1. See where the device stands.** The program opens on the list of hazards. A hazard is supported only if every branch beneath it ends in a current passing test.

```text
 2 of 10 hazards supported · 9 of 12 tests passing
╭ Hazards ─────────────────────────────────────────────────────────────────────╮
│ Status      ID     Hazard                                 Subsystem Passing  │
│ ~ stale     HAZ-1  No pacing when the heart needs it      Pacing        4/4  │
│ ✓ supported HAZ-2  Runaway pacing rate                    Pacing        2/2  │
│ ✓ supported HAZ-3  Noise is taken for a heartbeat         Sensing       1/1  │
│ ~ stale     HAZ-4  A pulse lands on the T wave            Sensing       1/1  │
│ ~ stale     HAZ-5  Battery runs out without warning       Power         2/2  │
```

**2. Open a hazard.** HAZ-5 is stale, though both of its tests pass. Press **Down** four times and then **Enter** to open it down to those tests.

```text
 HAZ-5 · Power · 2 of 2 tests passing
 ~ 1 stale link
╭ Branches ────────────────────────────────────────────────────────────────────╮
│ Item                                                  Link     Evidence      │
│ ▾ HAZ-5 Battery runs out without warning                       ~ stale       │
│ ├ ▾ REQ-7 Warn 90 days before end of service          current  ~ stale       │
│ │ ├ ▾ REQ-8 Measure the battery every day             current  ~ stale       │
│ │ │ └ • TST-7 Battery gauge calibration               ~ stale  ✓ passed      │
│ │ └ • TST-6 Accelerated discharge                     current  ✓ passed      │
│ └ ↑ REQ-8 (also above) Measure the battery every day  current  ~ stale       │
```

**3. Find out what's wrong.** Press **n** to go to the next flaw. The panel at the bottom says that REQ-8 was revised after its link to TST-7 was approved.

```text
╭ TST-7 rev 1 · Power ─────────────────────────────────────────────────────────╮
│ Battery gauge calibration                                                    │
│ ✓ Rev 1 passed on 2026-04-13.                                                │
│ ~ Stale link, approved for REQ-8 rev 1 → TST-7 rev 1                         │
│ REQ-8 rev 2, 2026-09-14: Measure under load, for the new cell chemistry      │
```

**4. See which stale link matters most.** Press **Esc** to go back, and then **Tab**. That same link leaves three hazards unsupported, and two of them have nothing else wrong.

```text
│ Hazards  Alone Link                    Revised since approval                │
│       3      2 REQ-8 → TST-7           REQ-8 rev 1 to 2                      │
│       1      1 HAZ-4 → REQ-6           HAZ-4 rev 1 to 2                      │
│       1      0 HAZ-9 → REQ-13          REQ-13 rev 1 to 3                     │
```

**5. Plan the work.** Press **Tab** again to list the jobs that are left, and **Space** to tick the first. The forecast goes from 2 supported hazards to 4.

```text
 Forecast: 4 of 10 hazards would be supported with the ticked jobs done
╭ Jobs, by the hazards that wait on them ──────────────────────────────────────╮
│     Hazards Alone Job             ID             Title                       │
│ [x]       3     2 review link     REQ-8 → TST-7  Measure the battery every…  │
│ [ ]       1     1 fix             TST-10         Recorded session replay     │
```

**6. Take the results with you.** Press **q** to quit. These two commands print [the jobs and a summary](#printing) as CSV:

    tmp/main --work sample
    tmp/main --summary sample

## The four files
To review your own device, put four CSV files in a folder, and give that folder in place of `sample`. Each file is in UTF-8 and begins with a header row. The files in sample/ are a good model.

| File | Columns | A row is | For example |
|-|-|-|-|
| items.csv | id, kind, subsystem, title | a `hazard`, a `requirement` or a `test` | `HAZ-2,hazard,Pacing,Runaway pacing rate` |
| revisions.csv | item, revision, date, change | one revision of an item | `HAZ-2,1,2026-01-12,First release` |
| links.csv | from, from_revision, to, to_revision | a link, and the revisions that it was approved for | `HAZ-2,1,REQ-3,1` |
| results.csv | test, revision, date, outcome | one run of a test, which is a `pass` or a `fail` | `TST-3,1,2026-03-23,pass` |

- The columns can be in any order, and extra ones are ignored. So is a row below the header in which every cell is blank.
- Each item needs at least one revision. A revision is a whole number, and an item's highest is its current one.
- Dates are written as 2026-09-14. A result can't be dated in the future, or before the revision that it tests. A revision can't be dated before a lower-numbered one of the same item, but may share its day, or be in the future.
- A hazard links to requirements, and a requirement to tests or to other requirements. No other link is allowed, even from a hazard straight to a test.
- Two subsystems can't differ only by case.

If a file can't be read or the records don't fit together, the program says why and exits with 1. It also refuses two kinds of damage that could hide a row:
- **NUL bytes.** A crash or a power cut can leave NUL bytes where some rows were. So a file is refused as possibly damaged if it has a NUL byte anywhere, even in an extra column or inside quotes. The message gives the line of the first one, and comes ahead of any other problem in that file, unless the file isn't UTF-8.
- **Joined rows.** A quoted cell may run over several lines. But two stray quote marks, such as ditto marks, make one cell of the rows between them. So a row is refused if two or more of its lines would each pass for a row. A line passes if, with its quote marks removed, it has as many cells as the header, with a valid kind, revision, date or outcome wherever one belongs.

## Keys
| Key | What it does |
|-|-|
| Up, Down, Page Up, Page Down, Home, End | Move through a list. Page Up and Page Down also scroll a long history |
| Tab | Go round the hazards, the stale links and the work |
| s, t, a | Narrow by subsystem, narrow by status, or list all again |
| u | From any of the three lists, show the untraced items, if there are any |
| Enter | Open a hazard down to its tests, or a stale link or a job to its hazards |
| Space, c | In the work, tick or untick a job, or clear all ticks, even hidden ones |
| n | In a hazard, go to the next flaw |
| Left, Right | In a hazard, fold or unfold a branch |
| h | Show all the revisions and runs of an item in a hazard, of an untraced item, of a job's item, or of a stale link's two ends |
| Esc, q | Go back, or quit |

## What the screens mean
### Statuses
A link is **stale** if either of its ends has a later revision than the link was approved for. A hazard has the first of these statuses that's true of any branch beneath it:

| Status | Meaning |
|-|-|
| ✗ failing | The latest run of a test's current revision failed, or it passed and an earlier revision failed on a later day |
| ? untested | A branch ends before it reaches a test, or a test has never been run |
| ~ stale | A link was approved for an older revision, or a test hasn't been run since it was revised |
| ✓ supported | None of those: every branch ends in a current passing test |

If one revision passed and failed on the same day, the failure is taken as the later. An earlier revision's failure is cleared only by a pass of the current revision, on that day or later. A test whose current revision hasn't been run isn't failing, whatever the earlier ones did.

A test's details show its **deciding run**. That's the latest run of the highest revision that has been run. But if that run is a pass of the current revision and there are failures on later days, it's the latest of those failures, and the highest revision's on a tie.

### Stale links
In the list of stale links, **Hazards** is how many hazards the link leaves unsupported, and **Alone** is how many of those have nothing else wrong. The links are ranked by Hazards and then Alone, most first, and then by the id that they start from.

### Jobs
Every flaw is one **job**, however many hazards reach it, even none. The Work screen ranks the jobs by Hazards and then Alone, counted as for a stale link, and then in the order of this table. Jobs that still tie follow items.csv, or the list of stale links.

| Job | For |
|-|-|
| fix | a failing test |
| add requirement | a hazard with nothing beneath it |
| add test | a requirement with nothing beneath it |
| run | a test that's never been run |
| rerun | a test that's been run only at earlier revisions |
| review link | a stale link |

The details of a link's job give its **older passes**, in the order of items.csv. These are the passing tests, at or beneath its lower end, whose deciding run is dated before the current revision of either end. They aren't jobs, and change no status.

Tick some jobs, and the **forecast** says how many of all the hazards would be supported once those are done, whatever the filter. Ticks aren't saved.

### Untraced items
A requirement or a test is **untraced** if no hazard reaches it by any links, stale or current. If there are any, the hazards screen says how many, and how many of those are failing tests. Their list has the failing tests first, and each group is in the order of items.csv. Untraced items change no hazard's status or counts.

## Printing
`--work` and `--summary` each print CSV on standard output, and need no terminal. Given both, the program says that it takes only one, and exits with 2.

### The jobs
`--work` prints every job in order. For a link, `id`, `title` and `subsystem` are those of its upper end, and `to` is its lower end. This excerpt has the first two of the sample's eight jobs:

```text
job,id,to,title,subsystem,hazards,alone,hazard_ids,older_passes
review link,REQ-8,TST-7,Measure the battery every day,Power,3,2,HAZ-1; HAZ-5; HAZ-8,TST-7
fix,TST-10,,Recorded session replay,Telemetry,1,1,HAZ-7,
```

It walks what's beneath each stale link, so it takes minutes if every link is stale on a branch that's 100,000 deep.

### The summary by subsystem
`--summary` prints where each subsystem stands. This is all of its output for the sample:

```text
subsystem,hazards,supported,stale,untested,failing,tests,passing
Leads,2,0,0,2,0,1,1
Pacing,2,1,1,0,0,5,5
Power,2,0,2,0,0,3,2
Sensing,2,1,1,0,0,2,2
Telemetry,2,0,0,0,2,5,3
total,10,2,4,2,2,12,9
```

Each subsystem that has a hazard gets a row, in the order of the subsystem menu, and a blank one's cell stays empty. The row covers what the hazards screen lists when it's narrowed to that subsystem. Each hazard is counted under the status that's beside it, and `tests` and `passing` are the figures above the list.

The last row is always the total, even if a subsystem is called "total" too. It adds up the rows, except that **a test that several subsystems reach is in each of their rows, but only once in the total.** So it matches the hazards screen with nothing hidden. Here Pacing, Power and Telemetry share TST-6 and TST-7, which is why there are 12 tests and not 16.

Untraced items are in no row. If there are any, the hazards screen's line about them goes to standard error, and the exit code is still 0.

### Printed text
In `--work` and `--summary`, a cell that begins with `=`, `+`, `-` or `@` gets an apostrophe in front, inside any quotes, so that a spreadsheet doesn't run it as a formula. A control character other than a tab or a line feed is printed as `?`. Neither changes the order of the rows, or what the screens show.

## What it can't tell
- It can't tell that a test should have been run again after its requirement changed. Approving a link again accepts the test's existing pass, even one that's older than the requirement's revision. Such passes are named only while the link is stale.
- It can't tell that a date is wrong, if it's still a possible one. A failure that's dated too early, but not before its revision, can hide behind a pass.
- It can't tell that a link is missing, if some hazard still reaches the item that it led to. The hazard that lost it can show as supported, and nothing is untraced.
- It can't tell that two names which merely look alike were meant to be one. Invisible and control characters are dropped from ids and subsystems, but a Cyrillic Р and a P stay different, so they'd make two subsystems.
- It can't tell that a file is damaged, if the damage left no NUL byte and what remains still fits together.
- It can't tell that whole rows are missing. A links.csv or a results.csv that was cut short can hide a failure, and a revisions.csv that has lost rows can hide that evidence is stale.
- It can't tell that a test would still fail after it's revised. Revising a failing test makes it stale, and no longer failing, until the new revision is run.
- It can't tell that the files have changed while it's open. They're read only at the start, so quit and start again to see new records.
- It can't tell that quote marks have joined rows, if only one of the lines passes for a row. A swallowed row can go unnoticed if it, or the row that swallowed it, has a comma too many or too few, or a mistyped kind, revision, date or outcome. So can a single row that the header swallows. Nor can it tell two rows that are quoted on purpose, inside a cell, from two that were joined, so it refuses those.

## What's proved
The proofs cover how the verdicts, counts and lists are worked out from the rows of the four files, for every device. Reading those rows, and showing or printing the answers, are only tested, apart from one rule about NUL bytes and one about printed cells.

**Loading**
- If the files are accepted, every row that was read becomes exactly one item, revision, link or run, unchanged, and there are no others. Files with a row that couldn't be read, or with a NUL byte in their text, aren't accepted.
- No accepted result is older than the revision that it tests, and no accepted revision is older than a lower-numbered one of its item.

**Verdicts**
- A hazard is supported exactly when every branch beneath it ends in a current passing test and crosses no stale link. Otherwise it has the status that the table gives.
- Which links are stale, which tests are passing or failing, and which run decides a test are exactly as described under [Statuses](#statuses).
- A test or a flaw beneath the hazards is counted once, however many paths reach it.

**Lists**
- Each hazard and each stale link is listed once, and each flaw is one job of the right kind. Each requirement and test is either beneath a hazard or listed once as untraced. The lists have nothing else.
- The Hazards and Alone counts are exact, and no hazard that's counted against a stale link is supported. The count of untraced tests that are failing is exact too.
- Stale links, jobs and untraced items are in the orders described above, except that how the kinds of job rank is only tested. A link's older passes are exactly those described.
- A filter lets through exactly the hazards, stale links and jobs that match it, unchanged and in the same order.

**The forecast**
- It's exactly how many hazards would be supported if the ticked jobs were done and nothing else changed. Done means a new pass on a later day than any failure, a link approved again, or new branches that end in passes.
- Ticking, or clearing the ticks, changes only the ticks and the forecast. Narrowing changes neither.

**Printing**
- The summary has one row for each subsystem that has a hazard, and no others. A row counts exactly the hazards that narrowing to its subsystem would list, each under one status, and each test beneath them once. The total does the same for all of the hazards.
- No cell that's handed to the CSV writer begins with `=`, `+`, `-` or `@`.

The proofs rely on four things that are checked as the records are loaded: each item has a revision, each run is of one of its test's revisions, a test links to nothing, and no links form a circle. Apart from the proofs, the runtime lets the program read only the folder that it's given, and write no file.

## What's only tested
- **Reading the files** is only tested. That includes splitting their text into rows, finding the columns, reading numbers and dates, ignoring blank rows, refusing joined rows, and treating names as the same when they differ in ways that can't be seen.
- **Refusals** other than those above are only tested, including that of a result from the future. So are every refusal's message and line, which problem is reported first, and that valid files are accepted.
- **The screens** are only tested: the keys, the menus, the tree and all that's drawn. That includes acting on the filter or the job that you chose, listing the hazards of an opened link or job, the count of supported hazards above the list, and the counts of what a filter hides.
- **The order** of the hazards, of the kinds of job and of the summary's rows is only tested.
- **Printing** the jobs and the summary as CSV is only tested. That includes the line about untraced items, printing control characters as `?`, and leaving the rest of a cell as it was.
- **That the program doesn't crash or hang** is only tested, since the proofs are about the calls that return.

The tests generate devices with many revisions and runs, and write them to files in a random order of rows. They compare the screens and the printed jobs with a slow model that walks every path, and the printed summary with the hazards screen. For the forecast, they record the ticked jobs in the files and load those again. They also run the built program on 155,000 items with 250,000 jobs, and on a branch that's 100,000 deep.

To check it all yourself, run `stet prove --thorough` and then `stet test --thorough --scripts`. [AGENTS.md](AGENTS.md) has a map of the code, and [NOTES.md](NOTES.md) has the finer rules.
