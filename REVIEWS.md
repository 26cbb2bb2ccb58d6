# Reviews

## 2027-01-09, at a18f6e0
**No bug found.**

### What was tried
All of it went through a separate program that added the package as a user would.
- README.md's three examples, which run as it says.
- 1,000 random histories of 400 steps, beside a new model in Python that also predicts each field's column and which calls are refused. They had all six kinds, plans, previews, altered columns, late jobs, reloads, and odd names and values: empty, NUL, emoji, the largest numbers and the year 0.
- 40,000 values converted to every kind, against exact arithmetic.
- Layouts and jobs saved by three earlier commits, which load and finish. A saved layout that's cut at any byte, or has a field, a place or a replacement twice, is refused.
- Size. Previewing, copying and rewriting a million rows with 500,000 replacements took under a second. With 1,600 columns and 2,000 fields, each call took under a millisecond, but for `Layout.new` (3 ms) and `improve_all` (37 ms). Removing 40,000 fields one by one took 18 s, which no real tenant would meet.

### Gaps, for the owner to decide
Each needs a caller's slip, and gives no warning. In the examples, "floor" is a text in a column, and a row has "12".

README.md didn't warn of these two:
1. **An old job can end a new one, if the layout was restored from a backup or made afresh for the same tenant.** Start moving floor to an integer, restore the layout from before that, and start the move again, even with another plan. `finish_move` accepts the first move's job, and floor reads as empty. An old cleanup is accepted in the same way, and a new field then shows "12". Should a job tell such layouts apart, or is it the caller's duty to empty the queue?
2. **A reader with an old layout gets wrong answers.** One that loaded the layout during floor's move read floor as empty after the cleanup, and as "9876" once a new field "pin" had that column. README.md asks a reader only to use the same transaction, which isn't one snapshot under Postgres's default isolation. (This was tried with two copies of a layout, and no database.) Should "Your part" ask readers for a snapshot or a lock too?

README.md or NOTES.md names these, and each does what they say. The owner has already accepted 3 to 5.

3. **A job that's confirmed too soon.** A move that's finished before the copy loses "12". A cleanup that's confirmed before the clearing shows it in the next field.
4. **A raw copy of a row, or a saved layout that has lost a cleanup,** shows "12" in a new field.
5. **A preview that outlives its layout** reported pin's "9876" as floor's value.
6. **A release from before plans ignores a plan.** With "99" to be replaced by no value, it wrote 99 to the new place. Should such a release be made to refuse the layout, as it does one that sets misfits aside?
7. **A store that sorts JSON keys** reorders the fields, and changes which of two equal columns is handed out.
8. **Zeros that end a fraction are lost.** The texts "1.10" (a version) and "1.200" (twelve hundred, in much of Europe) become the decimals 1.1 and 1.2, and aren't misfits, though "007" is one. Should they be?

## 2027-01-09, a second review, at d82f65c
**One bug, in what README.md tells callers to do.** No call gave a wrong answer for the layout and the row that it was passed.

### Bug
**A reader that does all that "Your part" asks can see a deleted field's value in a new field, or lose sight of a moving one's.** This is more than gap 2 above: it needs no slip and no old layout, and it was seen on Postgres 15 at its default level, read committed.

"floor" is a text of 10 in the only text column, and a row has "12". The reader selects the row and the layout in one transaction, and calls `to_record`. Between its two selects, another connection does the following, with each job run on every row before it's confirmed.

| It selects first | In between | Right answer | It got |
|-|-|-|-|
| the row | floor is removed and cleared, and the text "pin" is added | floor "12", or nothing | **pin "12"** |
| the layout | the same, and pin is set to "9876" | floor "12", or pin "9876" | **floor "9876"** |
| the row | floor is moved to an integer | floor "12" or 12 | **nothing** |
| the layout | the same, and the old column is cleared | floor "12" or 12 | **nothing** |

SPEC.md says that a new field never reveals a deleted one's values, and that records read correctly at every stage of a move. README.md asks a reader only to read the current layout "in the same transaction as the rows". The first and third cases do just that, and go wrong even if the layout is selected `FOR SHARE`. There's no warning. It also happens by chance: in the run below, a reader that selected its rows first missed a value in 15 of 48,488 reads. All four cases are right at repeatable read.

### What was tried
All of it went through a separate program that added the package.
- A real table, with overflow in `jsonb`, and ten connections for 90 s, all following "Your part": three writers, two job workers racing for the same jobs, four readers, and one that added, removed, retyped, improved and canceled. Two tenants of a few rows each went through 3,400 versions. No stored value was lost or wrong, and the bug above was the only wrong read.
- Saving and loading at size, which takes time in proportion: about 0.1 s each way for 80,000 fields, half of them setting misfits aside, or for 200,000 replacements. Long texts with one prefix, evenly spaced numbers and dates were no worse.
- Damaged overflow maps. A key that's there twice in two spellings, a null value, an untagged one and a number that would be rounded are all refused.
- Repeating `improve_all` until it stops, which moved each of 40 fields once, and `stet release`, which passes.

### More gaps, for the owner to decide
9. **A tenant with custom fields on two tables has two layouts, which take each other's jobs and rows.** Both had removed a field from a column of the same name, at the same version. The first table's cleanup was accepted by the second's `confirm_cleared`, and a new field there showed the deleted value. README.md speaks of one layout for each tenant. Should it say to name each for its table too?
10. **A change and its move in one transaction, at repeatable read, lose a value.** The change waited for a writer that held the layout `FOR SHARE` and was inserting floor "7". The copy went over every row that it could select, which left that one out, and after `finish_move` it read as empty. Read committed kept the value, and serializable refused the transaction. Should "Save a changed layout before you use it" say "commit"?
11. **A row's column in another case reads as empty.** A column offered as "T1" can be written by that name in SQL, but Postgres returns it as "t1". A `Row` with that key gave no value for floor, and no warning, though a layout refuses the two names as duplicates. Should such a row be read, or refused?
12. **A change with a plan isn't safe to send twice.** With "12" replaced by "13" and "13" by "14", the same `change` after the first had finished turned the row's 13 into 14. Should README.md warn of retries?
13. **A value that the package accepts and Postgres doesn't stops a move, even one that drops misfits.** A preview counts "0000-01-01" as converted to a date, and the column then refuses it. A text of 5,000 random letters likewise can't be copied to an indexed `long_text`. The database does report these, and nothing is lost. Should the year 0 be a misfit?
