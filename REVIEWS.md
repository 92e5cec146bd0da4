# Reviews

## 2027-01-09, at c22e30e
One small bug. For the records as they were read, I found no wrong status, count, ranking or forecast, and no panic.

### What I tried
- `--summary` and `--work` on 3,000 random devices, against a model written apart from the program's own. All agreed.
- About 60 odd files: line ends, byte order marks, other encodings, stray quotes, a repeated header, and odd numbers, dates and outcomes. Also some 195,000 different characters in ids and subsystems.
- Odd folder names, a linked folder, linked files, a named pipe, and output that's full or closed.
- Each screen in a real terminal, with long titles, ids, histories and menus, and keys typed ahead or under a dialog. Then 48,000 random keys, clicks and resizes, down to one cell.
- Size: 4,700 items with 1,460,000 results open in 2.6 s, and no key that I timed on a large dossier took over 1.2 s.

### Bug: a control character splits a subsystem in two
- **Input:** in sample/items.csv, put the byte 0x1F after HAZ-1's `Pacing`. Text pasted from a word processor or a PDF can bring such a character, and a spreadsheet needn't show it. 0x02, 0x07, 0x1E, 0x7F, U+0081 and U+009D split a subsystem too.
- **Right answer:** one subsystem, with the row `Pacing,2,1,1,0,0,5,5`. NOTES.md says that in a subsystem "a difference that can't be seen doesn't count", and that invisible characters are dropped.
- **What it did:** `--summary` exited with 0, gave no warning, and printed `Pacing,1,1,0,0,0,2,2` and `Pacing<0x1F>,1,0,1,0,0,4,4`, whose names look the same. Narrowing to Pacing hides the stale HAZ-1, and says "1 of 1 hazard supported". The screen does give a hint, since it draws the other name as `Pacing?`. With U+FFF9 there's no hint, and the menu has two rows that look the same.

### For the owner to decide
These aren't bugs, but each could hurt a user. In 1 to 5, a hazard of the sample turns **supported** with no warning. README.md names 1 to 4 under "What it can't tell".
1. **Rows are missing.** Cut results.csv before TST-10's failure, and HAZ-7 is supported. Delete HAZ-4's revision 2 from revisions.csv, and so is HAZ-4. README.md names only links.csv and results.csv, but a revisions.csv that's cut short or out of date hides the very thing that the program looks for.
2. **A link is missing, and another hazard reaches its item.** Delete HAZ-1 → REQ-7, and HAZ-1 is supported, with nothing untraced.
3. **A failure is dated too early.** Date TST-10's failure 2026-06-11 in place of 2026-11-16, and HAZ-7 is supported.
4. **A link is approved again, with no new run.** Approve REQ-8 → TST-7 for REQ-8's revision 2, of September, and HAZ-1 and HAZ-5 are supported by April's pass. `--summary` has no sign of that.
5. **Ditto marks swallow a row.** Add a column `rig` to results.csv by hand, with a lone `"` in both of TST-10's rows. That's valid CSV for one cell of two lines, so the failure becomes part of an ignored column, and HAZ-7 is supported. Should a line break in an extra column be refused, or get a warning?
6. **The `total` row isn't the sum that the ticket asks for** where subsystems share a test. The sample prints 12 tests and 9 passing, under columns that add up to 16 and 13. This is the open question in NOTES.md.
7. **Cells are printed as they are.** A title or a subsystem that begins with `=` reaches the spreadsheet as a formula, and an escape sequence in one reaches the terminal. That matters if the files come from someone else.
