# sparecolumns
A Stet package that assigns each tenant's custom fields to a table's typed spare columns, and keeps the rest in an overflow map. It translates records to rows and back, plans a move when a field changes type or deserves a better column, and holds a freed column until you confirm that it's been cleared. It never touches your database: you store one `Layout` for each tenant, and run the jobs that it gives you.

Add it with `stet add DIR local/sparecolumns`, where DIR is this folder. `stet run demo/main.stet` shows a longer example than this one.

```stet
import local/sparecolumns { Column, Definition, Layout }

fn main() {
  var layout = Layout.new("acme", [
    Column { name: "text_1", kind: :text(40) },
    Column { name: "int_1", kind: :integer, is_indexed: true },
  ])

  _ = layout.add("floor", Definition { kind: :text(10) })
  var rows = [layout.to_row(Map.of_pairs([("floor", :text("12"))]))]

  if layout.change("floor", Definition { kind: :integer, is_searchable: true }) is some(move) {
    for edit row in rows { layout.copy_value(edit row, move) }
    for cleanup in layout.finish_move(move) {
      for edit row in rows { layout.clear(edit row, cleanup) }
      layout.confirm_cleared(cleanup)
    }
  }

  Console.print("{layout.field("floor").place}: {layout.to_record(rows[0])["floor"]}")
}
```
It prints `int_1: 12`.

## Calls
| To | Call |
|-|-|
| Describe the table | `Layout.new(tenant, columns)`, `add_column` |
| Manage fields | `add`, `change`, `rename`, `remove`, and `best_place` to ask first |
| Find the column to search | `field(name).place`, which is complete at every stage of a move |
| Translate | `to_row` and `to_record`, or `set` and `get` for one field |
| Move fields to better columns | `improve(name)`, `improve_all()` |
| Run a move | `copy_value` on every row, and then `finish_move`. Or `cancel_move` |
| Run a cleanup | `clear` on every row, or your own `UPDATE`, and then `confirm_cleared` |
| Resume after a restart | `moves()`, `cleanups()` |

The kinds are `text(n)`, `long_text`, `integer`, `decimal` (64 bits, with six places), `boolean` and `date`. A field gets the narrowest free column of its kind that's long enough. A searchable field gets an indexed column or is refused, and other fields get an unindexed one or overflow. A refusal is a `Problem`.

A moving field is read from its old place in its old kind, and written to both places. `finish_move` switches its place and its definition together. Layouts, jobs, rows and overflow maps can all be written with `json.encode`.

## Your part
The package can't see your rows, so its guarantees depend on these:
- **Use the current layout.** Read it, or check a cached one's `version`, in the same transaction as the rows. A transaction that writes rows has to keep the layout from changing until it commits, as `SELECT … FOR SHARE` does. That includes a job, and an `UPDATE` of your own should check `is_waiting_for(cleanup)` there first.
- **Save a changed layout before you use it or its jobs,** and only over the version that you loaded.
- **Lock a row from when you read it until you write it back.** A column that a `Row` lacks is NULL, so store that too.
- **Confirm a job only when it has covered all of the tenant's rows,** including archived ones that could come back.

## What's proved
For any series of calls in which you do your part (proved.stet):
- Two live fields never share a column or an overflow key, counting the places that they're moving to.
- A new field starts empty, whatever was deleted or moved before it.
- A row reads as it was last written, at every stage of a move or a cleanup, and after a move is canceled. Once a move is finished, it reads as the converted value, which is of the new kind.
- A searchable field is always in an indexed column, and every field's column can hold its values.
- A freed place waits until its own cleanup is confirmed. A job that isn't pending is refused.
- A new field goes to overflow, or is refused for want of a column, only if none that it may be given is free.
- A refused call changes nothing.

These are only tested: that a conversion keeps a value's meaning, which columns a field may be given, which changes need a move or are refused, which fields `improve` moves, that `moves()` and `cleanups()` list every job, and that JSON reads back. The tests also run long random histories beside a model that has no columns. A layout that's read from JSON is checked at run time for shared places and unsuitable ones.
