# From Hazard to Evidence

A full-screen terminal program that follows a device's hazards through requirements to test results, and shows where a later revision has left the evidence out of date. sample/ has a made-up pacemaker to try it on.

    stet build
    tmp/main sample

```text
 HAZ-5 · Power · 2 of 2 tests passing
 ~ 1 stale link
╭ Branches ────────────────────────────────────────────────────────────────────╮
│ Item                                                  Link     Evidence      │
│ ▾ HAZ-5 Battery runs out without warning                       ~ stale       │
│ ├ ▾ REQ-7 Warn 90 days before end of service          current  ~ stale       │
│ │ ├ ▾ REQ-8 Measure the battery every day             current  ~ stale       │
│ │ │ └ • TST-7 Battery gauge calibration               ~ stale  ✓ passed      │
│ │ └ • TST-6 Accelerated discharge                     current  ✓ passed      │
│ └ ↑ REQ-8 (also above) Measure the battery every day  current  ~ stale       │
```

A hazard has the first of these statuses that's true of any branch beneath it:

| Status | Meaning |
|-|-|
| ✗ failing | The latest run of a test's current revision failed |
| ? untested | A branch ends before it reaches a test, or a test has never been run |
| ~ stale | A link was approved for an older revision, or a test hasn't been run since it was revised |
| ✓ supported | None of those: every branch ends in a current passing test |

In the list of stale links, **Hazards** is how many hazards the link leaves unsupported, and **Alone** is how many of those have nothing else wrong.

## Keys
| Key | What it does |
|-|-|
| Up, Down, Page Up, Page Down, Home, End | Move through a list |
| Tab | Switch between the hazards and the stale links |
| s, t, a | Narrow by subsystem, narrow by status, or list all again |
| Enter | Open a hazard down to its tests, or a stale link to its hazards |
| n | In a hazard, go to the next flaw |
| Left, Right | In a hazard, fold or unfold a branch |
| h | Show all the revisions and runs of an item in a hazard, or of a stale link's two ends |
| Esc, q | Go back, or quit |

## The files
The folder holds four CSV files in UTF-8, each with a header row. The columns can be in any order, and extra ones are ignored.

| File | Columns | A row is |
|-|-|-|
| items.csv | id, kind, subsystem, title | a `hazard`, a `requirement` or a `test` |
| revisions.csv | item, revision, date, change | one revision of an item. Each item needs at least one |
| links.csv | from, from_revision, to, to_revision | a link, and the revisions that it was approved for |
| results.csv | test, revision, date, outcome | one run of a test, which is a `pass` or a `fail` |

A revision is a whole number, and an item's highest is its current one. Dates are written as 2026-09-14. A hazard links to requirements, and a requirement to tests or to other requirements. If a file can't be read or the records don't fit together, the program says why and exits with 1.

## What's proved
These are proved of the records once they're loaded:
- A hazard is supported exactly when every branch beneath it ends in a current passing test and crosses no stale link. No hazard is left out of the review.
- A link is stale exactly when one of its ends has a later revision than it was approved for.
- A test is passing exactly when its current revision passed on a later day than any on which that revision failed.
- The counts of tests and of passing tests include each test beneath the hazards once, however many paths reach it.
- The ranking has every stale link once and nothing else, with the most hazards first. Each link counts every hazard above it once, and none of those is supported.

These are only tested: reading the files, which of the three other statuses an unsupported hazard gets, the counts of flaws, the Alone column, narrowing, the tree and all that's drawn. The statuses, counts, narrowing and tree are compared with a slow model that walks every path. The built program is also run on 155,000 items, and on a branch that's 100,000 deep.

The runtime lets the program read only the folder that it's given, and write no file.
