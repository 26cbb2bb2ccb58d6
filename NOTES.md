# Notes

## Open questions about the spec
- **What if a column is altered so that it can't keep the field that's in it?** Taken as: the call is refused (`column_needed_by`), since every field has to keep its place and its definition, and rules 4 and 5 have to hold. That covers a column that would be too short, of another kind, or without the index that a searchable field needs. The caller changes, moves or removes the field first. The alternative is to start a move, which the ticket rules out.
- **Does the table's width count in a record's size, when translating has to take time in proportion to that?** Taken as: only for a row that has columns which weren't offered, such as its id. Checking their case takes one pass over the offered names, which is about 1 µs for 50 columns and 23 µs for 1,600. The alternative is an index in the layout. Saved layouts don't have one, so they would need a reader of their own to build it.

## Rules that must always hold
1. Two live fields of one tenant never share a column, even while one of them is moving or setting values aside.
2. A new field never shows values that a deleted field left behind.
3. A record reads exactly as it was written until a move finishes, and after it's canceled, whatever the plan. Once the move is finished, it reads in its new type.
4. A searchable field is always in an indexed column, and never in overflow.
5. A field's column can hold every value that the field accepts.
6. A freed column waits until its own clearing is confirmed. A late or repeated job, or one from a layout with another name, never frees or erases anything else.
7. A call that is refused changes nothing, and no call panics.
8. A value is altered or lost only as its plan says. Without a plan, nothing is dropped or rounded, and a conversion never changes a value's meaning.
9. No column is lost: each is free, used by a field, or has a cleanup listed.
10. A saved layout that shares a place or a name, misplaces a field or holds a column that nothing would free is refused when it's read.
11. With setting aside, every misfit can be read afterwards, exactly as it was written.
12. What a preview says of a row is what the move does to it.
13. Altering a column never changes what a record reads.
14. A free column that was altered is handed out just as if it had been offered that way from the start.
15. A row is never read, written, copied or cleared as if a column were empty just because it's spelled in another case.
16. A text never converts to a date in the year 0.

## Other rules
- A text's length is counted in Unicode code points.
- Field names are compared exactly. Two columns can't have names that differ only in ASCII case.
- A row is checked before anything else about a call: first its tenant, and then its columns' case, even a free column's. If several are in the wrong case, the refusal names one for the column that was offered first. `Row.at` knows no layout, so it looks a name up exactly and refuses nothing.
- Fields stay in the order that they were added. Among equal columns, the first that was listed is used.
- A value converts by its spelling: 12 and "12", 12 and 12.0, "1.50" and 1.5, true and "true", and a date and "2027-01-08". Text such as "007", "+44" or "" isn't a number, 1 and "TRUE" aren't booleans, and "2027-01-08T09:30" isn't a date.
- A date in the year 0 can still be written, moved, turned into a text or given as a plan's replacement, since none of those converts a text to a date.
- Without a plan, lengthening a field or changing whether it's searchable takes effect at once if its place allows it. Shortening one is a move that stays in place, in a column or in overflow, and checks the values. If it's also made searchable and its place has no index, it moves.
- A plan that asks for nothing is the same as none, but one that only trims counts, even if the field isn't a text.
- Without replacements, a change between kinds that share no value starts its move, and every value is a misfit.
- While a field is moving, a write has to fit its old kind, and follows the plan. If misfits stop, `to_row` refuses a record whose value for it is one, even if that value hasn't changed. The field can be removed, but not changed or renamed.
- A set-aside field's place is chosen when the move starts, after the retyped field's. Until the move finishes, its name is taken (`duplicate_field`), and any other call treats it as unknown. If the move is canceled or its field removed, the name is free and the place waits for a cleanup.
- An altered column has to keep every use that it has: a field that's in it, even one that's moving out or being shortened there, a field that's moving to it, and misfits that are being set aside in it. A move goes on even if its column is no longer the best one.
- A column that's waiting for a cleanup can be altered in any way, and goes on waiting for the same cleanup.
- A preview refuses another tenant's row, and counts a value that stays the same as converted. It refuses any row after its 2^63 - 1st, rather than panic.
- A better place is a column in place of overflow, or a narrower column. A field that isn't searchable, because it was changed or its column gained an index, keeps its indexed column until `improve` moves it, to overflow if need be.
- Overflow keys are never reused. They get cleanups too, so that deleted values don't stay in the rows.
- A layout's version is 0 to 2^53 - 1. At the last one, which only a damaged layout reaches, rows can still be read and written, but every change to the layout is refused, and `improve_all` starts no move. Altering a column to what it already is still succeeds. A change that sets aside takes two versions, so it's refused at the last but one too.
- Offered and altered columns, the caller's rows and saved layouts are trusted. A move that's finished too soon loses the values that weren't copied.
- Reading returns what the row holds, without checking it against the field's kind. Only writes are checked.
