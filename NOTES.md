# Notes

## Open questions
None.

## Rules that must always hold
1. A hazard is shown as supported exactly when every branch beneath it ends in a current passing test, with no stale link on the way. A hazard with nothing beneath it is never supported.
2. A link is stale exactly when either of its ends has a later revision than the one it was approved for.
3. A test counts as passing only if the latest run of its current revision passed, and it has no failure, at any revision, dated after that pass. A pass and a failure of one revision on one day count as failing, since results have no time of day.
4. A test is counted once, however many paths or subsystems reach it. That includes the `total` row of `--summary`.
5. Every flaw is exactly one job, on the screen and in print. Every stale link is also listed once among the stale links, ranked by how many different hazards it leaves unsupported, even those that have something else wrong too.
6. Every requirement and test is either beneath some hazard or listed once as untraced, and never both.
7. Narrowing a list only hides rows. It never changes a hazard's status, a link's or a job's counts, or the forecast.
8. The forecast is exactly how many hazards would be supported if the files recorded just the ticked jobs as done: by a new pass on a later day than any failure, a link approved again, or a new branch that ends in a pass. Ticking changes no other status, count or order.
9. `--summary` counts every hazard in exactly one subsystem's row, under exactly one status, and each row agrees with the hazards screen when it's narrowed to that subsystem.
10. No printed cell begins with `=`, `+`, `-` or `@`.
11. Records that contradict each other are refused with a reason. None is skipped, and my files are never changed.
12. No result is accepted that's dated before the revision that it tests, whatever its outcome and whether or not that revision is current. The revision's own day is allowed. Nor is one accepted whose date hasn't yet come anywhere in the world, since a pass with a mistyped year would hide every later failure.
13. In accepted files, an item's revisions never go back in time.
14. No file that has a NUL byte is ever accepted.

## Other rules
### Refusals
- These are refused: a needed column that's missing or repeated, an id that's blank, repeated or unknown, a revision that's negative, repeated or unknown, two links between the same items, links that form a circle, and a result for something that isn't a test.
- Only the first problem is reported. A file that can't be read, or isn't UTF-8, comes before any other, and `--summary` with `--work` before that. The files are then checked in the order items, revisions, links, results, so an earlier file's problem comes ahead of a NUL byte. Revisions that are missing or go back in time are looked for once all of revisions.csv has been read, and circles last of all.
- When two dates disagree, the message has both, since either may be the wrong one. For revisions that go back in time, it names the item and two neighboring revisions.
- When two subsystems differ only by case, whatever the kinds of their items, the message has both spellings and the first line with the second one. Case follows Unicode's default rules, so É pairs with é and SS with ß, but the Turkish İ doesn't pair with i.
- The rule about rows that quote marks have joined applies to the header too, and a line's ids needn't be known or filled in for it to pass. A quote that's never closed, or is in the middle of a cell, is refused as such.

### Cells and names
- Spaces and tabs around a cell are dropped.
- Ids are case-sensitive. In an id or a subsystem, a difference that can't be seen doesn't count. The invisible characters that are dropped include U+FFF9 to U+FFFB. Spaces of any kind, tabs and line breaks (including VT, FF and U+0085) are dropped at the ends and count as one space elsewhere, and an accented letter is the same however it was typed.
- A cell is blank if it has only such spaces and invisible characters. A row of blank cells is ignored however many it has, and still counts in line numbers.

### The screens
- Hazards, and the links from each item, are listed in the order of their files.
- A blank subsystem is shown as "(none)".
- A hazard is narrowed by its own subsystem. A stale link or a job is listed under the subsystems of its item or its two ends, and of the hazards above it, and the status filter doesn't apply to it.
- A subsystem that has a job but no hazard or stale link is offered only by the Work screen's menu. Once it's chosen, it narrows the other lists too.
- "Anything failing", "anything untested" and "anything stale" match a hazard with such a flaw anywhere beneath it, even if its status is a worse one.
- The summary above the hazards covers only those that are listed, and says how many are hidden. An opened stale link or job lists all of its hazards, whatever the filter.
- A stale link that no hazard depends on is still listed, with 0 hazards. A hazard with nothing beneath it counts for its own job.
- The list of stale links shows both ids in full whenever they fit beside the two counts. "Revised since approval" gives way first, as far as the widest listed link needs. In the list of jobs, the title gives way in the same manner.
- A pass is older even if the end that it predates wasn't revised since approval. The same day isn't older. A job's details count all of its older passes, and name as many as fit, with "…" if there are more. What was revised gets the room that's left.
- The count and the list of untraced items cover the whole dossier, whatever the filter. A failing requirement isn't listed first with the failing tests.

### Printing
- `--work` and `--summary` put an apostrophe only at the start of a cell, so in a list of ids only the first can get one. The control characters that they print as `?` are U+0001 to U+001F and U+007F to U+009F, less the tab and the line feed. Their numbers have no commas.
- If the output can't be written, the program says that it was lost, and exits with 1.
- `--summary` prints its line about untraced items only once the table has been written. That line's numbers have commas, as on the screen.
