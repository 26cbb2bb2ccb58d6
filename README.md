# sparecolumns
A Stet package that assigns each tenant's custom fields to a table's typed spare columns, and keeps the rest in an overflow map. It translates records to rows and back, plans a move when a field changes type or deserves a better column, and holds a freed column until you confirm that it's been cleared. It never touches your database: you store one `Layout` for each tenant, and run the jobs that it gives you.

Add it with `stet add DIR local/sparecolumns`, where DIR is this folder. `stet run demo/main.stet` shows a longer example than this one.

```stet
import local/sparecolumns { Column, Definition, Layout }

fn main() {
  var layout = Layout.new("acme", [
    Column { name: "text_1", kind: :text(40) },
    Column { name: "int_1", kind: :integer, is_indexed: true },
  ])

  _ = layout.add("floor", Definition { kind: :text(10) })
  var rows = [layout.to_row(Map.of_pairs([("floor", :text("12"))]))]

  if layout.change("floor", Definition { kind: :integer, is_searchable: true }) is some(move) {
    for edit row in rows { layout.copy_value(edit row, move) }
    for cleanup in layout.finish_move(move) {
      for edit row in rows { layout.clear(edit row, cleanup) }
      layout.confirm_cleared(cleanup)
    }
  }

  Console.print("{layout.field("floor").place}: {layout.to_record(rows[0])["floor"]}")
}
```
It prints `int_1: 12`.

## Calls
| To | Call |
|-|-|
| Describe the table | `Layout.new(tenant, columns)`, `add_column`, `alter_column` |
| Manage fields | `add`, `change`, `rename`, `remove`, and `best_place` to ask first |
| See what a change would do | `preview`, then its `add` on every row, and its `counts` and `misfits()` |
| Find the column to search | `field(name).place`, which is complete at every stage of a move |
| Translate | `to_row` and `to_record`, or `set` and `get` for one field |
| Move fields to better columns | `improve(name)`, `improve_all()` |
| Run a move | `copy_value` on every row, and then `finish_move`. Or `cancel_move` |
| Run a cleanup | `clear` on every row, or your own `UPDATE`, and then `confirm_cleared` |
| Resume after a restart | `moves()`, `cleanups()` |

The kinds are `text(n)`, `long_text`, `integer`, `decimal` (64 bits, with six places), `boolean` and `date`. A field gets the narrowest free column of its kind that's long enough. A searchable field gets an indexed column or is refused, and other fields get an unindexed one or overflow. A refusal is a `Problem`.

A moving field is read from its old place in its old kind, and written to both places. `finish_move` switches its place and its definition together. Layouts, jobs, rows and overflow maps can all be written with `json.encode`.

## Altering a column
The cheapest way to make a field searchable or longer is to index or widen the column that it's in. Alter the table yourself, and tell the layout:

```stet
layout.alter_column(Column { name: "text_1", kind: :text(200), is_indexed: true })
_ = layout.change("floor", Definition { kind: :text(200), is_searchable: true })  // No move.
```

`alter_column` takes the column's whole description, so leaving out `is_indexed` says that it has no index. The name has to be spelled just as it was offered, or it's refused as `unknown_column`. The column keeps its position, every field keeps its place and its definition, and no job starts or ends. A field that isn't searchable stays in a column that gains an index until it's improved. If the column is already as described, nothing changes, not even the version.

It's refused as `column_needed_by(field)` if the column would be too short, of the wrong kind or without a needed index for a field that's in it, moving to it or setting misfits aside in it. Change or remove that field, or end its move, first.

## Untidy values
`change` and `preview` take an optional `Plan`, which says what becomes of each value:
1. If it `trims`, a text loses the spaces, tabs, carriage returns and line feeds at both ends.
2. An exact match in `replacements` is replaced once, with a new value or with none. This is also the way between kinds that share no value, such as integer and boolean.
3. Any other value is converted, and never rounded or cut short.
4. One that can't be is a misfit. Misfits `:stop` the copy or the write, which is the default, or you can `:drop` them or `:set_aside(name)`.

```stet
plan = Plan {
  trims: true,
  replacements: [
    Replacement { from: :text("n/a"), to: none },
    Replacement { from: :text("ground"), to: :integer(0) },
  ],
  misfits: :set_aside("floor_old"),
}

var preview = layout.preview("floor", Definition { kind: :integer }, plan)
for row in rows { _ = preview.add(row) }
Console.print("{preview.counts.misfits} rows won't fit")
for misfit in preview.misfits() { Console.print("{misfit.value}: {misfit.count}") }

move = layout.change("floor", Definition { kind: :integer }, plan)
```

A change with a plan always moves the field to where a new one would go, so its old values stay as they are until the move is finished. Writes follow the plan meanwhile, and it's saved with the layout. Misfits that were set aside appear, untrimmed, when the move is finished, in a new last field that's of the old kind and isn't searchable. Until then they're in `move.to.aside`'s place.

A preview changes nothing and keeps no rows. `add` returns the row's `Outcome`, so you can note the rows to correct. `misfits()` has the first 1,000 distinct ones that it met, as trimming leaves them, with their full counts: commonest first, and first met among equals.

## Your part
The package can't see your rows, so its guarantees depend on these:
- **Start with empty columns.** `Layout.new` and `add_column` take your word that none of the tenant's rows has anything in those columns, even a default, and `Layout.new` that none has anything in overflow. A new field would show whatever is there.
- **Never let a layout promise more than the table has.** Widen or index a column before you call `alter_column`. To narrow one or drop its index, first have every tenant's layout accept that, since any of them may refuse. To change its kind, do the same, and hold off changes to fields until the table has caught up. Altering the table has to keep each live value and each NULL as it is.
- **Build each new row with `to_row`, and write values with `set`.** To duplicate a row, use `to_row(to_record(row))`. A raw copy, such as `INSERT … SELECT` or a row from a backup, can get past a job, and then show a deleted field's value in a new field, or lose a moving one's.
- **Use the current layout.** Read it, or check a cached one's `version`, in the same transaction as the rows. A transaction that writes rows has to keep the layout from changing until it commits, as `SELECT … FOR SHARE` does. That includes a job, and an `UPDATE` of your own should check `is_waiting_for(cleanup)` there first.
- **Save a changed layout before you use it or its jobs,** and only over the version that you loaded.
- **Lock a row from when you read it until you write it back.** A column that a `Row` lacks is NULL, so store that too.
- **Confirm a job only when it has covered all of the tenant's rows,** including archived ones that could come back.
- **Start a preview again if the layout changes.** It goes on reading the place that the field had.
- **Upgrade everything that reads a layout before you use a plan.** A release from before plans ignores one, and loses it if it saves the layout. It refuses a layout that's setting misfits aside.
- **Store the JSON as text.** A store that sorts an object's keys, as `jsonb` does, changes the order of a layout's fields and columns. A reader that uses floats, as JavaScript's does, rounds a row's numbers of over 15 digits.

## What's proved
For any series of calls in which you do your part (proved.stet):
- Two live fields never share a column or an overflow key, counting the places that they're moving to or setting misfits aside in, and columns whose names differ only in ASCII case.
- A new field starts empty, whatever was deleted or moved before it. A set-aside field starts with just its misfits, exactly as they were last written.
- A row reads as it was last written, at every stage of a move or a cleanup, after a column is altered, and after a move is canceled, whatever the plan. Once a move is finished, it reads as what the plan makes of that value, which is of the new kind. A value is gone only if the plan replaces it with none, drops it or sets it aside. That includes a row that was built with `to_row` after the job began, and that the job never visited.
- A searchable field is always in an indexed column, and every field's column can hold its values.
- What a preview says of a row is what the move does to it, and both follow the four steps above.
- Layouts, jobs and rows read back from JSON as they were written.

For each call:
- **Placing.** A new field gets the narrowest free column that it may be given, and the first listed of equal ones. It goes to overflow, or is refused for want of a column, only if there is none.
- **Altering.** `alter_column` is refused only if there's no column of just that name, if a field that uses the column couldn't be kept in it, or if the layout is out of versions. It changes only that column's description and the version, and repeating it changes nothing. Where a new field goes depends only on the columns' present descriptions, their order and which are free, so an altered column is handed out as if it had been offered that way.
- **Changing.** `change` is refused only if the field is missing or moving, if it's to be searchable and no indexed column will do, if the layout is out of versions, or if its plan lists an old value twice, has an old value that doesn't fit the old kind or that it would trim, has a new value that doesn't fit the new kind, or sets aside under a name that's taken. `preview` is refused in just the same cases. Without a plan, a field stays where it is if its kind is the same or only its length differs, and its place allows that. It then needs a move only if it's shortened. Any other field goes where a new one would. Misfits are set aside in the narrowest unindexed column that's left for them, or else in overflow.
- **Writing.** If a move drops misfits or sets them aside, any value of the old kind can be saved.
- **Previewing.** Each row adds one to the right count, and to its misfit's if that's among the first 1,000. The list has each of those once, commonest first.
- **Improving.** `improve` starts a move just when a field has a better place to go to. `improve_all` moves only such fields, each to a better place than it had, goes on until no other has a better place free, and returns the moves that it started. At the last version neither starts one.
- **Converting.** Among texts, integers, booleans and dates, a value becomes the one of the new kind that's written in exactly the same way, and is refused only if there is none.
- **Jobs.** A job that has ended, or is another tenant's, is refused for good, and no other job is refused as `not_pending`. A write or a job changes only its own places in a row, and a write to a moving field also does the move's work for that row. A freed place waits until its own cleanup is confirmed. `moves()` and `cleanups()` list just the pending jobs, once each, and every column is free, used by a field or has a cleanup listed.
- Fields stay in the order that they were added, a renamed one keeps its position, and a set-aside one comes last.
- A refused call changes nothing, and no call panics.

The proofs stop at the `Row` and the `Layout` that you pass in. They don't cover your database, a column that wasn't empty, a row that you copy raw, or a job that you confirm too soon. Those that go through `improve_all` or `misfits()` assume that std's sorts work as their authors say.

**Checked at run time.** A layout that's read from JSON is refused if it has a shared or unsuitable place, two columns that differ only in case, a place or a name that's held for no reason, a set-aside name that's shared, a plan that would write over the old values or write one that doesn't fit, a cleanup of a column that isn't a spare one, or a version out of range. The proofs above hold for any layout that passes. Damage that leaves a consistent layout, such as a pending cleanup or a replacement that was deleted, can't be seen.

**Only tested:** that a conversion to or from a decimal keeps its meaning, which field `improve_all` serves first and which of its better places each gets, the order of misfits that are equally common, which `Problem` any other refusal gives, and the exact form of the JSON. The tests also run long random histories beside a model that has no columns.
