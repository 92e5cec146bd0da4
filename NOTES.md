# Notes

## Open questions
None.

## Rules that must always hold
1. A hazard is shown as supported exactly when every branch beneath it ends in a current passing test, with no stale link on the way. A hazard with nothing beneath it is never supported.
2. A link is stale exactly when either of its ends has a later revision than the one it was approved for.
3. A test counts as passing only if the latest run of its current revision passed. It never does if it has a failure, at any revision, dated after that pass.
4. A test reached by several paths is counted once.
5. Every stale link is listed once, ranked by how many different hazards it leaves unsupported.
6. Narrowing a list only hides rows. It never changes a hazard's status, a link's or a job's counts, or the forecast.
7. Records that contradict each other are refused with a reason. None is skipped, and my files are never changed.
8. No result that's older than the revision that it tests is ever accepted.
9. Every requirement and test is either beneath some hazard or listed once as untraced, and never both.
10. Every flaw is exactly one job, on the screen and in print.
11. The forecast is exactly how many hazards would be supported if the files recorded just the ticked jobs as done: by a new pass, a link approved again, or a new branch that ends in a pass.
12. Ticking changes no status, count or order outside the forecast.
13. Each subsystem's row in `--summary` agrees with the hazards screen when it's narrowed to that subsystem.
14. `--summary` counts every hazard in exactly one subsystem's row, under exactly one status.
15. In accepted files, an item's revisions never go back in time.
16. No printed cell begins with `=`, `+`, `-` or `@`.
17. The `total` row of `--summary` counts each test once, however many subsystems reach it.
18. No file that has a NUL byte is ever accepted.

## Other rules
- These are refused: a needed column that's missing or repeated, an id that's blank, repeated or unknown, an item with no revision, a revision that's repeated or unknown, two links between the same items, links that form a circle, a link between the wrong kinds (including a hazard straight to a test), and a result for something that isn't a test. Only the first problem is reported.
- A NUL byte comes first only among its own file's problems. The files are checked in the order items, revisions, links, results, so an earlier file's problem can be reported instead. A file that can't be read, or isn't UTF-8, is reported before either.
- A result is refused if its date hasn't yet come anywhere in the world, since a pass with a mistyped year would hide every later failure.
- A result is refused if it's dated before the revision that it tests, whatever its outcome and whether or not that revision is current. The revision's own day is allowed. The message has both dates, since either may be the wrong one.
- Revisions that go back in time are looked for once all of revisions.csv has been read. The message has the item, two neighboring revisions and both dates, since either may be the wrong one.
- The rule about rows that quote marks have joined applies to the header too, and a line's ids needn't be known or filled in for it to pass. A quote that's never closed, or is in the middle of a cell, is refused as such.
- A pass and a failure of one revision on one day count as failing, since results have no time of day.
- A stale link is ranked by all the hazards above it, even those that have something else wrong too.
- Approving a link again accepts the test's existing pass, even one that's older than the requirement's revision.
- The run that's shown for a test is the one that decides it. If earlier revisions failed after the current one's pass, it's the latest of those failures, of the highest revision on a tie. If the current revision last failed, it's that failure. If the current revision hasn't been run, it's the latest run of the highest revision that has.
- A row below the header is ignored if all of its cells are blank, however many it has, and still counts in line numbers. A cell is blank if it has only spaces of any kind, line breaks and invisible characters, as for an id.
- Spaces and tabs around a cell are dropped. A blank subsystem is shown as "(none)".
- Ids are case-sensitive. An items.csv is refused if two subsystems differ only by case, whatever the kinds of their items, and the message has both spellings and the first line with the second one. Case follows Unicode's default rules, so É pairs with é and SS with ß, but the Turkish İ doesn't pair with i.
- In an id or a subsystem, a difference that can't be seen doesn't count. Invisible characters are dropped, including control characters other than NUL, and U+FFF9 to U+FFFB. Spaces of any kind, tabs and line breaks (including VT, FF and U+0085) are dropped at the ends and count as one space elsewhere, and an accented letter is the same however it was typed.
- Hazards, and the links from each item, are listed in the order of their files. Stale links that tie on both counts are ordered by the id that they start from.
- Jobs are ordered by Hazards and then Alone, most first, and then as fix, add requirement, add test, run, rerun, review link. Remaining ties follow items.csv, or for links the stale list. An empty hazard counts for its own job.
- A hazard is narrowed by its own subsystem. A stale link or a job is listed under the subsystems of its item or its two ends, and of the hazards above it, and the status filter doesn't apply to it.
- A subsystem that has a job but no hazard or stale link is offered only by the Work screen's menu. Once it's chosen, it narrows the other lists too.
- "Anything failing", "anything untested" and "anything stale" match a hazard with such a flaw anywhere beneath it, even if its status is a worse one.
- The summary above the hazards covers only those that are listed, and says how many are hidden. An opened stale link or job lists all of its hazards, whatever the filter.
- The list of stale links shows both ids in full whenever they fit beside the two counts. "Revised since approval" gives way first, as far as the widest listed link needs.
- In the list of jobs, the title gives way first, as far as the widest listed id or link needs.
- A stale link or a job that no hazard depends on is still listed, with 0 hazards.
- A stale link's older passes are the passing tests, at or beneath its lower end, whose deciding run is dated before the current revision of either end, even an end that wasn't revised since approval. The same day isn't older. They aren't jobs, and change no status.
- A job's details count all of its older passes, and name as many as fit, with "…" if there are more, in the order of items.csv. What was revised gets the room that's left.
- The forecast covers the whole dossier, whatever the filter. It takes a new pass to be on a later day than any failure. Ticks stay with their jobs until the program quits, and `c` clears hidden ones too.
- `--work` and `--summary` put an apostrophe only at the start of a cell, so in a list of ids only the first can get one. The control characters that they print as `?` are U+0001 to U+001F and U+007F to U+009F, less the tab and the line feed. Their numbers have no commas. If the output can't be written, the exit code isn't 0.
- `--summary` prints its line about untraced items only once the table has been written. That line's numbers have commas, as on the screen.
- `--summary` with `--work` is refused before any file is read.
- Untraced items aren't refused, and don't affect any hazard's status, count of tests or ranking of links. Their count and their list cover the whole dossier, whatever the filter. Failing tests are listed first and then the rest, even a failing requirement, each group in the order of items.csv.
- The files are read once, at the start.
