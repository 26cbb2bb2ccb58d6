# sparecolumns
This Stet package is for an application whose customers (its *tenants*) define their own fields, while its table has only a fixed set of spare columns. It decides which column each field gets, translates between a tenant's records and the table's rows, and keeps values safe while fields are retyped or deleted. It never touches your database.

## A first program
In your project, run `stet add DIR local/sparecolumns`, where DIR is this folder. Then put this in src/main.stet, and run `stet run src/main.stet`.

```stet
import local/sparecolumns { Column, Definition, Layout }

fn main() {
  // Offer the table's spare columns, and add a field.
  var layout = Layout.new("acme/orders", [
    Column { name: "text_1", kind: :text(40) },
    Column { name: "int_1", kind: :integer, is_indexed: true },
  ])
  _ = layout.add("floor", Definition { kind: :text(10) })

  // Store a record, and read it back. This list stands in for the table.
  var rows = [layout.to_row(Map.of_pairs([("floor", :text("12"))]))]
  Console.print("{layout.field("floor").place}: {layout.to_record(rows[0])["floor"]}")

  // Make the field a searchable integer, which needs another column. On a database, commit the
  // layout after `change` and after `finish_move`, before their jobs run.
  if layout.change("floor", Definition { kind: :integer, is_searchable: true }) is some(move) {
    for edit row in rows { layout.copy_value(edit row, move) }
    for cleanup in layout.finish_move(move) {
      for edit row in rows { layout.clear(edit row, cleanup) }
      layout.confirm_cleared(cleanup)
    }
  }

  Console.print("{layout.field("floor").place}: {layout.to_record(rows[0])["floor"]}")
}
```
It prints `text_1: 12` and then `int_1: 12`. In this folder, `stet run demo/main.stet` runs a longer example.

## How it works
A *layout* (`Layout`) says where one tenant's fields are in one table. A *record* has values by field name, and a `Row` has them by column. A field's kind is `text(n)`, `long_text`, `integer`, `decimal` (64 bits, with six places), `boolean` or `date`.

A new field gets the narrowest free column of its kind that's long enough, and the first listed of equal ones. A searchable field gets an indexed column or is refused. Any other gets an unindexed one, or else a key in *overflow*, which is a map that you store with each row.

Some calls return a *job*, which is work that you do on every row and then confirm. A *move* copies a field to a new place. Meanwhile the field is read from its old place in its old kind, and written to both. A *cleanup* empties a place that a field has left, and no other field gets that place until you confirm it.

| To | Call |
|-|-|
| Describe the table | `Layout.new(tenant, columns)`, `add_column`, `alter_column` |
| Manage fields | `add`, `change`, `rename`, `remove`, and `best_place` to ask first |
| See what a change would do | `preview`, then its `add` on every row, and its `counts` and `misfits()` |
| Find the column to search | `field(name).place`, which is complete at every stage of a move |
| Translate | `to_row` and `to_record`, or `set` and `get` for one field |
| Move fields to better columns | `improve(name)`, `improve_all()` |
| Run a move | `copy_value` on every row, and then `finish_move`. Or `cancel_move` |
| Run a cleanup | `clear` on every row, or your own `UPDATE`, and then `confirm_cleared` |
| Resume after a restart | `moves()`, `cleanups()` |

A call that's refused fails with a `Problem`. You can save layouts, jobs, rows and overflow maps with `json.encode`.

Each call checks the whole row, so `to_record` is quicker than a `get` for each field. A row's other columns, such as its id, are ignored and kept, but cost that check one pass over the offered names.

The cheapest way to make a field searchable or longer is to index or widen its column, call `alter_column`, and then `change` the field. `alter_column` takes the column's exact name and its whole description, so leaving out `is_indexed` says that it has no index. It's refused as `column_needed_by(field)` if the column would no longer suit a field that uses it. Change or remove that field, or end its move, first.

## Untidy values
`change` and `preview` take an optional `Plan`, which says what becomes of each value:
1. If it `trims`, a text loses the spaces, tabs, carriage returns and line feeds at both ends.
2. An exact match in `replacements` is replaced once, with a new value or with none. This is the way between kinds that share no value, such as integer and boolean.
3. Any other value is converted, and never rounded or cut short. A text becomes a date only for the years 0001 to 9999.
4. One that can't be is a *misfit*. By default misfits `:stop` the copy or the write, but you can `:drop` them or `:set_aside(name)`.

```stet
import local/sparecolumns { Definition, Layout, Plan, Replacement }

fn main() {
  var layout = Layout.new("acme/orders", [])
  _ = layout.add("floor", Definition { kind: :text(10) })
  rows = [" 7", "ground", "tbd"].map(text => layout.to_row(Map.of_pairs([("floor", :text(text))])))

  plan = Plan {
    trims: true,
    replacements: [Replacement { from: :text("ground"), to: :integer(0) }],
    misfits: :set_aside("floor_old"),
  }

  var preview = layout.preview("floor", Definition { kind: :integer }, plan)
  for row in rows { _ = preview.add(row) }
  for misfit in preview.misfits() { Console.print("{misfit.value}: {misfit.count}") }
}
```
It prints `tbd: 1`. A preview changes nothing and keeps no rows, but its `add` returns each row's `Outcome`. `misfits()` lists the first 1,000 distinct ones, as trimming leaves them, with their full counts and the commonest first.

A change with a plan always moves the field, so a searchable one needs a second indexed column. The plan is saved with the layout, and writes follow it until the move ends. Misfits that are set aside wait in `move.to.aside`'s place. When the move is finished they appear, untrimmed, in a new last field that's of the old kind and isn't searchable.

## Your part
The package can't see your database, so its guarantees depend on every caller doing these things.

**When you set up or alter a table:**
- **Give each layout a name that no other has,** such as "acme/orders". That name is the `tenant` of the layout, of its jobs and of each `Row`, and is all that tells them from another's. So take a row's from where that row is stored, and run a job only on its own layout's rows.
- **Offer each column under the name that your database returns.** Postgres returns an unquoted `T1` as `t1`. A row with a column whose name differs from an offered one's only in ASCII case is refused, as `wrong_case("t1")`.
- **Start with empty columns.** None of the tenant's rows may have anything, even a default, in a column that you give to `Layout.new` or `add_column`, or in a new layout's overflow. A new field would show it.
- **Never let a layout promise more than the table has.** Widen or index a column before you call `alter_column`. To narrow one or drop its index, first have every tenant's layout accept that. To change its kind, do the same, and hold off changes to fields until the table has caught up. Altering the table has to keep each live value and each NULL as it is.
- **Keep the layout in the same database as the rows, and store JSON as text.** A store that sorts an object's keys, as `jsonb` does, reorders a layout's fields and columns. A reader that uses floats, as JavaScript's does, rounds a row's numbers of over 15 digits.

**When you read, even to search or preview:**
- **Use one snapshot, or lock the layout before you read any row.** One transaction isn't enough at read committed, Postgres's default, where a new field could show a deleted one's value. A cached layout will do if you select its `version` in one of these ways, and that hasn't changed.
  - For a snapshot, start with `BEGIN ISOLATION LEVEL REPEATABLE READ` (or `SERIALIZABLE`), and select the layout and the rows in either order.
  - To lock, select the layout `FOR SHARE` in a statement of its own, and only then select the rows, in the same transaction.
- **Select every spare column and the overflow map,** since a column that a `Row` lacks counts as NULL.
- **Start a preview again if the layout changes.** It goes on reading the place that the field had.

**When you write or run a job:**
- **Always lock the layout first,** at any isolation, so that it can't change until you commit. An `UPDATE` of your own should then check `is_waiting_for(cleanup)`.
- **Lock a row from when you read it until you write it back,** and store NULL in the columns that the `Row` lacks.
- **Build each new row with `to_row`, and write values with `set`.** To duplicate a row, use `to_row(to_record(row))`. A raw copy, such as `INSERT … SELECT` or a row from a backup, can get past a job, and then show a deleted field's value or lose a moving one's.
- **Commit a changed layout before you start any transaction that uses it or runs its jobs.** That includes the cleanups from `finish_move`, `cancel_move` and `remove`, and the query that lists a job's rows. Saving it earlier in the same transaction can miss the rows of a writer that it waited for. Save it only over the version that you loaded.
- **Confirm a job only when it has covered all of the layout's rows,** including archived ones that could come back. A move that's finished too soon loses the values that weren't copied.
- **Expect the database to refuse some values that the package accepts,** such as a date in the year 0 that you write or put in a plan, a text with a NUL, or a text that's too long for its index. A preview can't foresee that, and such a value isn't a misfit. Its row hasn't been copied, so correct it or cancel the move.

## Upgrading, renaming and restoring
You need these only once, if at all.
- **Upgrade everything that reads a layout before you use a plan.** A release from before plans ignores one, and loses it if it saves the layout. It refuses a layout that's setting misfits aside.
- **Copy every row again if you upgrade during a move to a date.** Earlier releases turned a text in the year 0000 into a date.
- **If two saved layouts share a name, rename them.** Stop all that uses them, and discard their queued jobs and cached copies. Change `"tenant"` in each layout's JSON and in any saved rows, and then resume from `moves()` and `cleanups()`.
- **Discard queued jobs if you restore a layout from a backup,** or make a new one under the same name, since an old job could pass for a new one.

## What's proved
These hold for any series of calls in which you do your part:
- Two live fields never share a column or an overflow key, even while they're moving or setting misfits aside, and even if columns' names are compared without case.
- A new field starts empty, and a set-aside field starts with just its misfits.
- A row reads as it was last written: during a job, after a move is canceled, and after a column is altered.
- Once a move is finished, the row reads as what the plan made of its value, even if `to_row` built it during the move. A value is gone only if the plan replaces it with none, drops it or sets it aside.
- A searchable field is always in an indexed column, and every field's column can hold its values.
- What a preview says of a row is what the move does to it, and both follow the four steps under "Untidy values".
- Layouts, jobs and rows read back from JSON as they were written.

These hold for each call:
- A refused call changes nothing, and no call panics.
- A new field is placed as "How it works" says, even in a column that was altered. Misfits are set aside in the narrowest unindexed column that's left for them, or else in overflow.
- A change is refused, made at once or given a move just as NOTES.md says. `improve` and `improve_all` move a field only to a better place, and pass over no field that has one free and isn't moving.
- `alter_column` is refused only for an unknown name or a field that needs the column. It changes only that column and the version, and repeating it changes nothing.
- Among texts, integers, booleans and dates, a value converts to the one that's spelled just as it is. It's a misfit only if there is none, or if that would be a date in the year 0.
- If a move drops misfits or sets them aside, any value of the old kind can be saved.
- A preview's counts are right, and `misfits()` lists each misfit once, as described above.
- A job is refused for good once it has ended, and so is another layout's. No other is refused as `not_pending`, and `moves()` and `cleanups()` list just the pending ones, once each.
- A write or a job changes only its own places in a row. A row is refused if it has an offered column in another case, and never for a column that matches none.
- Every column is free, is used by a field, or waits for its own cleanup.
- Fields stay in the order that they were added, even when one is renamed.

The proofs cover the `Row` and the `Layout` that you pass in, and take your word for the rest of "Your part". They follow one layout forward, and not back to a backup. A layout that has run out of versions, as only a damaged one can, refuses every change, and `improve_all` starts no move. The proofs about `improve_all` and `misfits()` assume that std's sorts work.

**A saved layout is checked when it's read,** and the proofs hold for any that passes. It's refused if a place or a name is shared or held for no reason, a place doesn't suit its field, or two columns differ only in case. It's also refused for a cleanup of a column that isn't spare, a plan that would write over old values or write one that doesn't fit, or a version out of range. Damage that leaves it consistent, such as a deleted cleanup or replacement, can't be seen.

## What's only tested
- It's only tested which values convert to or from a decimal, and that they keep their meaning. So for such a change, it isn't proved that no good value is dropped as a misfit.
- The snapshots, locks, commits and names under "Your part" are tested against a small stand-in for Postgres, and no real one.
- Tests alone check the exact form of the JSON, and so that what an earlier release saved still loads.
- They also check which `Problem` most refusals give, which field `improve_all` serves first and with which place, and that equally common misfits are listed in the order that they were met.
- A script checks that translating a record takes time in proportion to its size.

The tests also run long random histories beside a model that has no columns. To check it all, run `stet prove --thorough`, and then `stet test --thorough --scripts`.
