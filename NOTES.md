# Notes

## Rules that must always hold
1. Two live fields of one layout never share a place, even while one of them is moving or setting misfits aside.
2. A new field never shows values that a deleted field left behind. Each column is free, is used by a field, or has a cleanup listed and waits until that very cleanup is confirmed.
3. A job that has ended, or is from a layout with another name, never frees or erases anything.
4. A record reads exactly as it was written, whatever moves are under way or canceled and whatever columns are altered. Once a move is finished, its field reads in the new kind.
5. A field's place can hold every value that the field accepts. A searchable field is always in an indexed column, and never in overflow.
6. A value is altered or lost only as its plan says, and a misfit that's set aside can be read afterwards exactly as it was written. A conversion never rounds a value, changes its meaning or makes a date in the year 0.
7. What a preview says of a row is what the move does to it.
8. A free column that was altered is handed out just as if it had been offered that way from the start.
9. A row is never read, written, copied or cleared as if a column were empty just because its name is in another case.
10. A call that is refused changes nothing, and no call panics.
11. A saved layout that shares a place or a name, misplaces a field or holds a column that nothing would free is refused when it's read.

## Other rules

### Names and rows
- Field names are compared exactly. Two columns can't be offered under names that differ only in ASCII case.
- A row is checked before anything else about a call: first its `tenant`, and then its columns' case, even a free column's. If several are in the wrong case, the refusal names one for the column that was offered first.
- Reading returns what the row holds, without checking it against the field's kind. Only writes are checked.

### Values
- A text's length is counted in Unicode code points.
- A value converts by its spelling: 12 and "12", 12 and 12.0, "1.50" and 1.5, true and "true", and a date and "2027-01-08". Text such as "007", "+44" or "" isn't a number, 1 and "TRUE" aren't booleans, and "2027-01-08T09:30" isn't a date.
- Without replacements, a change between kinds that share no value starts its move, and every value is a misfit.

### Changes and moves
- Without a plan, a field stays where it is if its kind is the same or only its length differs, and its place suits the new definition. It then needs a move, in place, only if it's shortened. Any other field goes where a new one would.
- `change` and `preview` are refused only if:
  - the field is missing or moving
  - it's to be searchable, can't stay where it is, and no free indexed column fits it
  - the plan lists an old value twice, or one that doesn't fit the old kind or that it would trim
  - one of the plan's new values doesn't fit the new kind
  - the plan sets misfits aside under a name that's taken
  - the layout has run out of versions.
- A plan that asks for nothing is the same as none, but one that only trims counts, even if the field isn't a text.
- A change that's sent again after its move has finished applies its plan again.
- While a field is moving, it can be removed, but not changed or renamed. A write has to fit its old kind. If misfits stop, `to_row` refuses a record whose value for it is one, even if that value hasn't changed.
- A set-aside field's place is chosen as a new field's would be, when the move starts and after the retyped field's. Until the move finishes, its name is taken (`duplicate_field`), and any other call treats it as unknown. If the move is canceled or its field removed, the name is free and the place waits for a cleanup.
- A preview counts a value that stays the same as converted. It refuses any row after its 2^63 - 1st.

### Places
- An altered column has to suit every use that it has: a field that's in it, even one that's moving out or being shortened there, a field that's moving to it, and misfits that are being set aside in it. One that's waiting for a cleanup can be altered in any way. An altered column keeps its position, and a name that isn't exactly an offered one is refused as `unknown_column`.
- A better place is a column in place of overflow, or a narrower column. For a field that isn't searchable, any place is better than an indexed column, even overflow, but the field stays there until it's improved. `improve_all` serves fields in overflow first, and returns the moves that it started.
- Overflow keys are never reused. They get cleanups too, so that deleted values don't stay in the rows.
- A layout's version is 0 to 2^53 - 1. At the last one, rows can still be read and written, and altering a column to what it already is still succeeds. A change that sets misfits aside takes two versions, so it's refused at the last but one too.
