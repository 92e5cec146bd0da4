# Reviews

## 2027-01-09, at c22e30e
One small bug. For the records as they were read, I found no wrong status, count, ranking or forecast, and no panic.

### What I tried
- `--summary` and `--work` on 3,000 random devices, against a model written apart from the program's own. All agreed.
- About 60 odd files: line ends, byte order marks, other encodings, stray quotes, a repeated header, and odd numbers, dates and outcomes. Also some 195,000 different characters in ids and subsystems.
- Odd folder names, a linked folder, linked files, a named pipe, and output that's full or closed.
- Each screen in a real terminal, with long titles, ids, histories and menus, and keys typed ahead or under a dialog. Then 48,000 random keys, clicks and resizes, down to one cell.
- Size: 4,700 items with 1,460,000 results open in 2.6 s, and no key that I timed on a large dossier took over 1.2 s.

### Bug: a control character splits a subsystem in two
- **Input:** in sample/items.csv, put the byte 0x1F after HAZ-1's `Pacing`. Text pasted from a word processor or a PDF can bring such a character, and a spreadsheet needn't show it. 0x02, 0x07, 0x1E, 0x7F, U+0081 and U+009D split a subsystem too.
- **Right answer:** one subsystem, with the row `Pacing,2,1,1,0,0,5,5`. NOTES.md says that in a subsystem "a difference that can't be seen doesn't count", and that invisible characters are dropped.
- **What it did:** `--summary` exited with 0, gave no warning, and printed `Pacing,1,1,0,0,0,2,2` and `Pacing<0x1F>,1,0,1,0,0,4,4`, whose names look the same. Narrowing to Pacing hides the stale HAZ-1, and says "1 of 1 hazard supported". The screen does give a hint, since it draws the other name as `Pacing?`. With U+FFF9 there's no hint, and the menu has two rows that look the same.

### For the owner to decide
These aren't bugs, but each could hurt a user. In 1 to 5, a hazard of the sample turns **supported** with no warning. README.md names 1 to 4 under "What it can't tell".
1. **Rows are missing.** Cut results.csv before TST-10's failure, and HAZ-7 is supported. Delete HAZ-4's revision 2 from revisions.csv, and so is HAZ-4. README.md names only links.csv and results.csv, but a revisions.csv that's cut short or out of date hides the very thing that the program looks for.
2. **A link is missing, and another hazard reaches its item.** Delete HAZ-1 → REQ-7, and HAZ-1 is supported, with nothing untraced.
3. **A failure is dated too early.** Date TST-10's failure 2026-06-11 in place of 2026-11-16, and HAZ-7 is supported.
4. **A link is approved again, with no new run.** Approve REQ-8 → TST-7 for REQ-8's revision 2, of September, and HAZ-1 and HAZ-5 are supported by April's pass. `--summary` has no sign of that.
5. **Ditto marks swallow a row.** Add a column `rig` to results.csv by hand, with a lone `"` in both of TST-10's rows. That's valid CSV for one cell of two lines, so the failure becomes part of an ignored column, and HAZ-7 is supported. Should a line break in an extra column be refused, or get a warning?
6. **The `total` row isn't the sum that the ticket asks for** where subsystems share a test. The sample prints 12 tests and 9 passing, under columns that add up to 16 and 13. This is the open question in NOTES.md.
7. **Cells are printed as they are.** A title or a subsystem that begins with `=` reaches the spreadsheet as a formula, and an escape sequence in one reaches the terminal. That matters if the files come from someone else.

## 2027-01-09, second review, at 6b6946e
No new bug. The code hasn't changed since the review above, so its control-character bug is still there.

### What I tried
- What the screens say after a long run of keys. I sent 56,000 random keys and clicks to a real terminal, on 60 random devices, and compared the screen with a model written apart from the program's own. That covered the rows and the selection in scrolled lists, both filters, opened links and jobs, folding, `n`, the ticks and the forecast. All agreed.
- 738 files with an extra column whose name is like a needed one's, such as `Date`, `outcome.note` or `from-revision`. None was taken for the real one. Also results given twice, a lone CR between rows, trailing NULs, and revision numbers at the 64-bit limit.
- Japanese, Hebrew, emoji, tabs and line breaks on the screens, ids of 20 characters and more, and a long history of both ends of a link.
- Ctrl-Z with a resize before `fg`, pasted text, the mouse wheel, other values of TERM, redirected input or output, piping the program into itself, and odd arguments.
- Many runs of tests that many hazards share. With 1,000 hazards that each reach 1,500 tests, and 3,000,000 results, `--summary` took 5 s and `--work` 9 s. The slowest key was `s`, at 6 s with 50,000 subsystems, which no real device has.

### For the owner to decide
These go on from the list above. I don't count them as bugs, but each could hurt a user, and none gets a warning. Each starts from the sample.

8. **A new failure that's recorded against an old revision is passed over.** Append `TST-1,1,2026-12-01,fail` to results.csv, as a rig would if nobody had told it of May's revision 2. HAZ-2 is still **supported**, by the pass of 2026-05-11, and `--work` and `--summary` don't change by a byte. Only TST-1's history shows the failure. NOTES.md has this rule, but "What it can't tell" in README.md doesn't. Should a failure that's newer than the deciding pass get a warning?
9. **Revising a failing test takes its failure off the lists.** Append `TST-10,2,2026-12-01,Typo` to revisions.csv. HAZ-7 goes from failing to stale, the mildest flaw, though the test's last run failed. "Anything failing" no longer lists it, and the job `fix` becomes `rerun`. If the link to TST-10 is lost too, the note says "1 untraced item, with no failing test". This follows README.md's table, and HAZ-7 isn't supported.
10. **Ditto marks swallow a revision too, with no extra column.** Append `REQ-14,2,2026-12-01,"` and `REQ-3,2,2026-12-01,"` to revisions.csv. The second row becomes part of the first one's `change`, and HAZ-2 is **supported**. With a word in place of each mark, it's stale. So refusing line breaks in extra columns, as 5 asks, wouldn't be enough.
11. **A revision may be dated before the one that it replaces.** Mistype the date of REQ-8's revision 2 as 2025-09-14, five months before its revision 1. That's accepted, and REQ-8 → TST-7 then has "0 older passes", so nothing says that TST-7's pass predates the change. A date in 2062 is accepted too. Are these "records that contradict each other", which rule 7 in NOTES.md refuses?
12. **Characters that look alike split a subsystem.** Put HAZ-2 in `Anti-tachy`, and HAZ-1 in the same with a non-breaking hyphen (U+2011), as pasted from a document. The menu and `--summary` each have two rows that look the same. Narrowing to the first hides the stale HAZ-1, and says "1 of 1 hazard supported". A Cyrillic `Р` in `Pacing` splits it too. NOTES.md says that "a difference that can't be seen doesn't count", but the cases that it goes on to list don't include these.
13. **An open screen doesn't notice new records.** Append `TST-1,2,2026-12-01,fail` to results.csv while the program is open. HAZ-2 stays **supported** until it's restarted, even after Ctrl-L. NOTES.md says that the files are read once, but README.md doesn't, and no screen says when they were read.
