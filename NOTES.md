# Notes

## Open questions about the spec
- **Is any column searchable, or only an indexed one?** Taken as only an indexed one. A searchable field is refused if no indexed column is free, and other fields leave those columns for it. A caller who is content to search without an index can mark those columns as indexed.
- **What happens to a value that a field's new type can't hold?** Taken as: nothing is dropped or rounded. Copying that row fails, and the caller corrects the value or cancels the move.

## Rules that must always hold
1. Two live fields of one tenant never share a column, even while one of them is moving.
2. A new field never shows values that a deleted field left behind.
3. A record reads as it was written at every stage of a move, and in its new type once the move is finished.
4. A searchable field is never in overflow.
5. A field's column can hold every value that the field accepts.
6. A freed column waits until its own clearing is confirmed. A late or repeated job never frees or erases anything else.
7. A call that is refused changes nothing.
