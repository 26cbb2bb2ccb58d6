# Reviews

## 2027-01-09, at a18f6e0
**No bug found.**

### What was tried
All of it went through a separate program that added the package as a user would.
- README.md's three examples, which run as it says.
- 1,000 random histories of 400 steps, beside a new model in Python that also predicts each field's column and which calls are refused. They had all six kinds, plans, previews, altered columns, late jobs, reloads, and odd names and values: empty, NUL, emoji, the largest numbers and the year 0.
- 40,000 values converted to every kind, against exact arithmetic.
- Layouts and jobs saved by three earlier commits, which load and finish. A saved layout that's cut at any byte, or has a field, a place or a replacement twice, is refused.
- Size. Previewing, copying and rewriting a million rows with 500,000 replacements took under a second. With 1,600 columns and 2,000 fields, each call took under a millisecond, but for `Layout.new` (3 ms) and `improve_all` (37 ms). Removing 40,000 fields one by one took 18 s, which no real tenant would meet.

### Gaps, for the owner to decide
Each needs a caller's slip, and gives no warning. In the examples, "floor" is a text in a column, and a row has "12".

README.md didn't warn of these two:
1. **An old job can end a new one, if the layout was restored from a backup or made afresh for the same tenant.** Start moving floor to an integer, restore the layout from before that, and start the move again, even with another plan. `finish_move` accepts the first move's job, and floor reads as empty. An old cleanup is accepted in the same way, and a new field then shows "12". Should a job tell such layouts apart, or is it the caller's duty to empty the queue?
2. **A reader with an old layout gets wrong answers.** One that loaded the layout during floor's move read floor as empty after the cleanup, and as "9876" once a new field "pin" had that column. README.md asks a reader only to use the same transaction, which isn't one snapshot under Postgres's default isolation. (This was tried with two copies of a layout, and no database.) Should "Your part" ask readers for a snapshot or a lock too?

README.md or NOTES.md names these, and each does what they say. The owner has already accepted 3 to 5.

3. **A job that's confirmed too soon.** A move that's finished before the copy loses "12". A cleanup that's confirmed before the clearing shows it in the next field.
4. **A raw copy of a row, or a saved layout that has lost a cleanup,** shows "12" in a new field.
5. **A preview that outlives its layout** reported pin's "9876" as floor's value.
6. **A release from before plans ignores a plan.** With "99" to be replaced by no value, it wrote 99 to the new place. Should such a release be made to refuse the layout, as it does one that sets misfits aside?
7. **A store that sorts JSON keys** reorders the fields, and changes which of two equal columns is handed out.
8. **Zeros that end a fraction are lost.** The texts "1.10" (a version) and "1.200" (twelve hundred, in much of Europe) become the decimals 1.1 and 1.2, and aren't misfits, though "007" is one. Should they be?
