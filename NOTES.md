# Notes

## Open questions about the spec
- **What if the layout changes during a preview?** Taken as: the preview goes on reading the place that the field had when it began, so the caller starts again if the version has changed. The alternative is to pass the layout with each row, and refuse once the field has changed.

## Rules that must always hold
1. Two live fields of one tenant never share a column, even while one of them is moving or setting values aside.
2. A new field never shows values that a deleted field left behind.
3. A record reads exactly as it was written until a move finishes, and after it's canceled, whatever the plan. Once the move is finished, it reads in its new type.
4. A searchable field is never in overflow.
5. A field's column can hold every value that the field accepts.
6. A freed column waits until its own clearing is confirmed. A late or repeated job, or another tenant's, never frees or erases anything else.
7. A call that is refused changes nothing, and no call panics.
8. A value is altered or lost only as its plan says. Without a plan, nothing is dropped or rounded, and a conversion never changes a value's meaning.
9. No column is lost: each is free, used by a field, or has a cleanup listed.
10. A saved layout that shares a place or a name, misplaces a field or holds a column that nothing would free is refused when it's read.
11. With setting aside, every misfit can be read afterwards, exactly as it was written.
12. What a preview says of a row is what the move does to it.

## Other rules
- A text's length is counted in Unicode code points.
- Field names are compared exactly. Two columns can't have names that differ only in ASCII case.
- Fields stay in the order that they were added. Among equal columns, the first that was listed is used.
- A value converts by its spelling: 12 and "12", 12 and 12.0, "1.50" and 1.5, true and "true", and a date and "2027-01-08". Text such as "007", "+44" or "" isn't a number, 1 and "TRUE" aren't booleans, and "2027-01-08T09:30" isn't a date.
- Without a plan, lengthening a field or changing whether it's searchable takes effect at once if its place allows it. Shortening one is a move that stays in place, in a column or in overflow, and checks the values. If it's also made searchable and its place has no index, it moves.
- A change with a plan always moves the field to where a new field would go, and is refused if there's no such place. A plan that asks for nothing is the same as none, but one that only trims counts, even if the field isn't a text.
- A plan trims a text of spaces, tabs, carriage returns and line feeds, then replaces an exact match once, and converts any other value. One that can't be converted is a misfit, which stops the copy or write, is dropped, or is set aside.
- A plan is refused if an old value is listed twice, doesn't fit the old kind or is one that trimming would change, if a new value doesn't fit the new kind, or if the set-aside name is taken.
- Kinds that share no value, such as integer and boolean, are bridged by replacements. Without them the move starts, and every value is a misfit.
- While a field is moving, a write has to fit its old kind, and follows the plan. If misfits stop, `to_row` refuses a record whose value for it is one, even if that value hasn't changed. The field can be removed, but not changed or renamed.
- A set-aside field appears when its move finishes, last in order, of the old kind and not searchable. It has the untrimmed value in each row whose latest value was a misfit. Its place is chosen when the move starts, after the retyped field's.
- Until then its name is taken (`duplicate_field`), and any other call treats it as unknown. If the move is canceled or its field removed, the name is free and the place waits for a cleanup.
- A preview is refused where the change would be, and refuses another tenant's row. It counts empty, converted, replaced and misfit rows, and lists the first 1,000 distinct misfits as trimming leaves them, with full counts: commonest first, and first met among equals.
- A better place is a column in place of overflow, or a narrower column. A field that's no longer searchable keeps its indexed column until `improve` moves it, to overflow if need be.
- Overflow keys are never reused. They get cleanups too, so that deleted values don't stay in the rows.
- A layout's version is 0 to 2^53 - 1. At the last one, which only a damaged layout reaches, rows can still be read and written, but every change to the layout is refused, and `improve_all` starts no move. A change that sets aside takes two versions, so it's refused at the last but one too.
- Offered columns, the caller's rows and saved layouts are trusted. A move that's finished too soon loses the values that weren't copied.
- Reading returns what the row holds, without checking it against the field's kind. Only writes are checked.
