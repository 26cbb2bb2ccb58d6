# Notes

## Open questions about the spec
- **Is any column searchable, or only an indexed one?** Taken as only an indexed one. A searchable field is refused if no indexed column is free, and other fields leave those columns for it. A caller who is content to search without an index can mark those columns as indexed.
- **What happens to a value that a field's new type can't hold?** Taken as: nothing is dropped or rounded. Copying that row fails, and the caller corrects the value or cancels the move.
- **Should a field be retyped between kinds that share no value, such as integer and boolean?** Taken as: the move starts, but no value can be copied or written, only removed. To keep the values, go by way of text, and correct them there. The alternatives are to refuse the change, or to let the caller give its own conversion.
- **Can a column be offered while it has old values in it?** Taken as no: `Layout.new` and `add_column` treat it as free at once. The alternative is to start each column with a cleanup.
- **Should the package distrust its caller's rows and saved layouts further?** Taken as no. A move that's finished too soon loses the values that weren't copied, a saved layout whose pending cleanup was deleted by hand loads with that column free, and a value of the wrong kind in a row is read as it is. `clear` could refuse a row that was never copied, and a read could refuse such a value, at the cost of failures that callers don't have to handle today.

## Rules that must always hold
1. Two live fields of one tenant never share a column, even while one of them is moving.
2. A new field never shows values that a deleted field left behind.
3. A record reads as it was written at every stage of a move, and in its new type once the move is finished.
4. A searchable field is never in overflow.
5. A field's column can hold every value that the field accepts.
6. A freed column waits until its own clearing is confirmed. A late or repeated job, or another tenant's, never frees or erases anything else.
7. A call that is refused changes nothing, and no call panics.
8. A conversion never changes a value's meaning.
9. No column is lost: each is free, used by a field, or has a cleanup listed.
10. A saved layout that shares a place, misplaces a field or holds a column that nothing would free is refused when it's read.

## Other rules
- A text's length is counted in Unicode code points.
- Field names are compared exactly. Two columns can't have names that differ only in ASCII case.
- Fields stay in the order that they were added. Among equal columns, the first that was listed is used.
- A value converts by its spelling: 12 and "12", 12 and 12.0, "1.50" and 1.5, true and "true", and a date and "2027-01-08". Text such as "007", "+44" or "" isn't a number, 1 and "TRUE" aren't booleans, and "2027-01-08T09:30" isn't a date.
- Lengthening a field or changing whether it's searchable takes effect at once if its place allows it. Shortening one is a move that stays in place, in a column or in overflow, and checks the values. If it's also made searchable and its place has no index, it moves.
- While a field is moving, a write has to fit both its old and its new kind, so `to_row` refuses a record whose value for it can't be converted, even if that value hasn't changed. It can be removed, but not changed or renamed.
- A better place is a column in place of overflow, or a narrower column. A field that's no longer searchable keeps its indexed column until `improve` moves it, to overflow if need be.
- Overflow keys are never reused. They get cleanups too, so that deleted values don't stay in the rows.
- A layout's version is 0 to 2^53 - 1. At the last one, which only a damaged layout reaches, rows can still be read and written, but every change to the layout is refused, and `improve_all` starts no move.
- Reading returns what the row holds, without checking it against the field's kind. Only writes are checked.
