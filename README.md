# From Hazard to Evidence

A full-screen terminal program that follows a device's hazards through requirements to test results, and shows where a later revision has left the evidence out of date. sample/ has a made-up pacemaker to try it on.

    stet build
    tmp/main sample
    tmp/main --work sample > work.csv
    tmp/main --summary sample > summary.csv

```text
 HAZ-5 · Power · 2 of 2 tests passing
 ~ 1 stale link
╭ Branches ────────────────────────────────────────────────────────────────────╮
│ Item                                                  Link     Evidence      │
│ ▾ HAZ-5 Battery runs out without warning                       ~ stale       │
│ ├ ▾ REQ-7 Warn 90 days before end of service          current  ~ stale       │
│ │ ├ ▾ REQ-8 Measure the battery every day             current  ~ stale       │
│ │ │ └ • TST-7 Battery gauge calibration               ~ stale  ✓ passed      │
│ │ └ • TST-6 Accelerated discharge                     current  ✓ passed      │
│ └ ↑ REQ-8 (also above) Measure the battery every day  current  ~ stale       │
```

A hazard has the first of these statuses that's true of any branch beneath it:

| Status | Meaning |
|-|-|
| ✗ failing | The latest run of a test's current revision failed, or it passed and an earlier revision failed on a later day |
| ? untested | A branch ends before it reaches a test, or a test has never been run |
| ~ stale | A link was approved for an older revision, or a test hasn't been run since it was revised |
| ✓ supported | None of those: every branch ends in a current passing test |

Only a pass of the current revision, on that day or later, clears such a failure of an earlier one. A test whose current revision hasn't been run isn't failing, whatever the earlier ones did.

In the list of stale links, **Hazards** is how many hazards the link leaves unsupported, and **Alone** is how many of those have nothing else wrong.

A requirement or a test is **untraced** if no hazard reaches it by any links, stale or current. If there are any, the hazards screen says how many, and how many of those are failing tests.

## The work that's left
Every flaw is one **job**, however many hazards reach it, even none. The Work screen lists the jobs by Hazards and then Alone, counted as for a stale link, and then in this order:

| Job | For |
|-|-|
| fix | a failing test |
| add requirement | a hazard with nothing beneath it |
| add test | a requirement with nothing beneath it |
| run | a test that's never been run |
| rerun | a test that's been run only at earlier revisions |
| review link | a stale link |

A link's details give its **older passes**: the passing tests, at or beneath its lower end, whose deciding run is dated before the current revision of either end. They aren't jobs, and change no status.

Tick some jobs, and the **forecast** says how many of all the hazards would be supported once those are done, whatever the filter. Ticks aren't saved.

With `--work`, the program prints every job in order as CSV, and needs no terminal. For a link, `id`, `title` and `subsystem` are those of its upper end, and `to` is its lower end.

```text
job,id,to,title,subsystem,hazards,alone,hazard_ids,older_passes
review link,REQ-8,TST-7,Measure the battery every day,Power,3,2,HAZ-1; HAZ-5; HAZ-8,TST-7
fix,TST-10,,Recorded session replay,Telemetry,1,1,HAZ-7,
```

## The summary by subsystem
With `--summary`, the program prints where each subsystem stands as CSV, and needs no terminal.

```text
subsystem,hazards,supported,stale,untested,failing,tests,passing
Leads,2,0,0,2,0,1,1
Pacing,2,1,1,0,0,5,5
Power,2,0,2,0,0,3,2
Sensing,2,1,1,0,0,2,2
Telemetry,2,0,0,0,2,5,3
total,10,2,4,2,2,12,9
```

Each subsystem that has a hazard gets a row, in the order of the subsystem menu, and a blank one's cell stays empty. The row covers what the hazards screen lists when it's narrowed to that subsystem. Each hazard is counted under the status that's beside it, and `tests` and `passing` are the figures above the list.

The last row is always the total, even if a subsystem is called "total" too. It adds up the rows, except that **a test that several subsystems reach is in each of their rows, but only once in the total.** So it matches the hazards screen with nothing hidden. Here Pacing, Power and Telemetry share TST-6 and TST-7, which is why there are 12 tests and not 16.

Untraced items are in no row. If there are any, the hazards screen's line about them goes to standard error, and the exit code is still 0. Given both `--summary` and `--work`, the program says that it takes only one, and exits with 2.

## Printed text
In `--work` and `--summary`, a cell that begins with `=`, `+`, `-` or `@` gets an apostrophe in front, inside any quotes, so that a spreadsheet doesn't run it as a formula. A control character other than a tab or a line feed is printed as `?`. Neither changes the order of the rows, or what the screens show.

## Keys
| Key | What it does |
|-|-|
| Up, Down, Page Up, Page Down, Home, End | Move through a list. Page Up and Page Down also scroll a long history |
| Tab | Go round the hazards, the stale links and the work |
| s, t, a | Narrow by subsystem, narrow by status, or list all again |
| u | From any of those, show the untraced items, if there are any |
| Enter | Open a hazard down to its tests, or a stale link or a job to its hazards |
| Space, c | In the work, tick or untick a job, or clear all ticks, even hidden ones |
| n | In a hazard, go to the next flaw |
| Left, Right | In a hazard, fold or unfold a branch |
| h | Show all the revisions and runs of an item in a hazard, of an untraced item, of a job's item, or of a stale link's two ends |
| Esc, q | Go back, or quit |

## The files
The folder holds four CSV files in UTF-8, each with a header row. The columns can be in any order, and extra ones are ignored. So is a row below the header in which every cell is blank.

| File | Columns | A row is |
|-|-|-|
| items.csv | id, kind, subsystem, title | a `hazard`, a `requirement` or a `test` |
| revisions.csv | item, revision, date, change | one revision of an item. Each item needs at least one |
| links.csv | from, from_revision, to, to_revision | a link, and the revisions that it was approved for |
| results.csv | test, revision, date, outcome | one run of a test, which is a `pass` or a `fail` |

A revision is a whole number, and an item's highest is its current one. Dates are written as 2026-09-14, and a result can't be dated before the revision that it tests. A revision can't be dated before a lower-numbered one of the same item, but may share its day, or be in the future. A hazard links to requirements, and a requirement to tests or to other requirements. Two subsystems can't differ only by case. If a file can't be read or the records don't fit together, the program says why and exits with 1.

A crash or a power cut can leave NUL bytes where some rows were. So a file is refused as possibly damaged if it has a NUL byte anywhere, even in an extra column or inside quotes. The message gives the line of the first one, and comes ahead of any other problem in that file, unless the file isn't UTF-8.

A quoted cell may run over several lines. But two stray quote marks, such as ditto marks, make one cell of the rows between them. So a row is refused if two or more of its lines would each pass for a row. A line passes if, with its quote marks removed, it has as many cells as the header, with a valid kind, revision, date or outcome wherever one belongs.

## What it can't tell
- That a test should have been run again after its requirement changed. Approving a link again accepts the test's existing pass, even one that's older than the requirement's revision. Such passes are named only while the link is stale.
- That a date is wrong, if it's still a possible one. A failure that's dated too early, but not before its revision, can hide behind a pass.
- That a link is missing, if some hazard still reaches the item that it led to. The hazard that lost it can show as supported, and nothing is untraced.
- That two names which merely look alike were meant to be one. Invisible and control characters are dropped from ids and subsystems, but a Cyrillic Р and a P stay different, so they'd make two subsystems.
- That a file is damaged, if the damage left no NUL byte and what remains still fits together.
- That whole rows are missing. A links.csv or a results.csv that was cut short can hide a failure, and a revisions.csv that has lost rows can hide that evidence is stale.
- That a test would still fail after it's revised. Revising a failing test makes it stale, and no longer failing, until the new revision is run.
- That the files have changed while it's open. They're read only at the start, so quit and start again to see new records.
- That quote marks have joined rows, if only one of the lines passes for a row. A swallowed row can go unnoticed if it, or the row that swallowed it, has a comma too many or too few, or a mistyped kind, revision, date or outcome. So can a single row that the header swallows. Nor can it tell two rows that are quoted on purpose, inside a cell, from two that were joined, so it refuses those.

## What's proved
The proofs cover how the verdicts, counts and lists are worked out from the rows of the four files. Reading those rows, and showing or printing the answers, are only tested, apart from the rules here about NUL bytes and printed cells.
- If the files are accepted, each row becomes exactly one item, revision, link or run, just as it was read, and there are no others. A file isn't accepted if one of its rows couldn't be read.
- The files aren't accepted if the text that was read from any of them has a NUL byte.
- No result is accepted that's dated before the revision that it tests, and no revision that's dated before a lower-numbered one of its item.
- A hazard is supported exactly when every branch beneath it ends in a current passing test and crosses no stale link. Otherwise it has the status that the table above gives.
- Until it's narrowed, the list of hazards has each one exactly once.
- A link is stale exactly when one of its ends has a later revision than it was approved for.
- A test is passing exactly when the latest run of its current revision passed, and no revision failed on a later day. Otherwise it's failing, if its current revision has been run. If one revision's pass and failure share a day, the failure is taken as the later.
- The run that's picked to explain a test's verdict is the latest run of the highest revision that was run, and the failure if that day had both. But if that's a pass of the current revision and there are failures on later days, it's the latest of those, of the highest revision on a tie.
- The counts of tests, of passing tests and of each kind of flaw include each one beneath the hazards once, however many paths reach it.
- The list of stale links has each one once and nothing else, with the most hazards first. Ties go by the Alone column, and then by the id that the link starts from. Every hazard above a link is counted once, and none of those is supported. Alone counts exactly those with no other flaw.
- Every requirement and test is either beneath some hazard or listed once as untraced, and never both. The failing tests among those are counted exactly and come first, and each group is in the order of items.csv.
- Every flaw is exactly one job, of the kind that the table gives, and there are no other jobs. Each counts every hazard above it once, and Alone counts exactly those with no other flaw. The jobs are ordered by those counts, then by kind, and then by items.csv or the stale list.
- A link's older passes are exactly those described above, each once, in the order of items.csv.
- The forecast is exactly how many hazards would be supported if the ticked jobs were done and nothing else changed. Done means a new pass on a later day than any failure, a link approved again, or new branches that end in passes.
- Ticking a job, or clearing the ticks, changes nothing but those ticks and the forecast. Narrowing leaves the ticks and the forecast as they are.
- A filter lets through exactly the hazards, the stale links and the jobs that match it, unchanged and in the same order.
- The summary has one row for each subsystem that has a hazard, and no others. A row counts exactly the hazards that narrowing to its subsystem would list, each under its one status, and counts each test beneath them once. The total does the same for all of the hazards.
- No cell that's handed to the CSV writer, for `--work` or `--summary`, begins with `=`, `+`, `-` or `@`.

These are only tested:
- Reading the files, and splitting their text into rows. That includes finding the columns, reading numbers and dates, ignoring blank rows, refusing rows that quote marks have joined, and treating ids or subsystems as the same when they differ in ways that can't be seen.
- The message about a NUL byte, its line, and that it comes ahead of the file's other problems.
- Which other records are refused, including the last date that a result may have, and that valid files are accepted.
- That hazards keep the order of their file, and that the kinds of job are ranked as in the table.
- The keys, the menus, the tree and all that's drawn. That includes acting on the filter or the job that you chose, and listing the hazards when you open a stale link or a job.
- The hazards screen's count of supported hazards, and the counts of what a filter hides.
- Printing the jobs and the summary as CSV, the order of the summary's rows, and its line about untraced items. That includes printing control characters as `?`, and leaving the rest of a cell as it was.
- That the program doesn't crash or hang. The proofs are about the calls that return.

Generated devices, with many revisions and runs, are written to files in a random order of rows. Their lists, summaries, trees, details and histories are then read off the screen, and compared with a slow model that walks every path, as are their printed jobs. Their printed summary is compared with the hazards screen, narrowed to each subsystem in turn. For the forecast, the ticked jobs are recorded in the files, which are then loaded again. The built program is also run on 155,000 items with 250,000 jobs, and on a branch that's 100,000 deep. `--work` walks what's beneath each stale link, so it takes minutes if every link of such a branch is stale.

The proofs rely on four things that are checked as the records are loaded: each item has a revision, each run is of one of its test's revisions, a test links to nothing, and no links form a circle.

The runtime lets the program read only the folder that it's given, and write no file.
