# sparecolumns
A Stet package that assigns each tenant's custom fields to a table's typed spare columns, and keeps the rest in an overflow map. It translates records to rows and back, plans a move when a field changes type or deserves a better column, and holds a freed column until you confirm that it's been cleared. It never touches your database: you store one `Layout` for each tenant in each table, and run the jobs that it gives you.

Add it with `stet add DIR local/sparecolumns`, where DIR is this folder. `stet run demo/main.stet` shows a longer example than this one.

```stet
import local/sparecolumns { Column, Definition, Layout }

fn main() {
  var layout = Layout.new("acme/orders", [
    Column { name: "text_1", kind: :text(40) },
    Column { name: "int_1", kind: :integer, is_indexed: true },
  ])

  _ = layout.add("floor", Definition { kind: :text(10) })
  var rows = [layout.to_row(Map.of_pairs([("floor", :text("12"))]))]

  // On a database, commit the layout after `change` and after `finish_move`, before their jobs run.
  if layout.change("floor", Definition { kind: :integer, is_searchable: true }) is some(move) {
    for edit row in rows { layout.copy_value(edit row, move) }
    for cleanup in layout.finish_move(move) {
      for edit row in rows { layout.clear(edit row, cleanup) }
      layout.confirm_cleared(cleanup)
    }
  }

  Console.print("{layout.field("floor").place}: {layout.to_record(rows[0])["floor"]}")
}
```
It prints `int_1: 12`.

## Calls
| To | Call |
|-|-|
| Describe the table | `Layout.new(tenant, columns)`, `add_column`, `alter_column` |
| Manage fields | `add`, `change`, `rename`, `remove`, and `best_place` to ask first |
| See what a change would do | `preview`, then its `add` on every row, and its `counts` and `misfits()` |
| Find the column to search | `field(name).place`, which is complete at every stage of a move |
| Translate | `to_row` and `to_record`, or `set` and `get` for one field |
| Move fields to better columns | `improve(name)`, `improve_all()` |
| Run a move | `copy_value` on every row, and then `finish_move`. Or `cancel_move` |
| Run a cleanup | `clear` on every row, or your own `UPDATE`, and then `confirm_cleared` |
| Resume after a restart | `moves()`, `cleanups()` |

The kinds are `text(n)`, `long_text`, `integer`, `decimal` (64 bits, with six places), `boolean` and `date`. A field gets the narrowest free column of its kind that's long enough. A searchable field gets an indexed column or is refused, and other fields get an unindexed one or overflow. A refusal is a `Problem`.

Offer each column under the name that your database returns for it. Postgres returns an unquoted `T1` as `t1`, and a row that has a column whose name differs from an offered one's only in ASCII case is refused as `wrong_case("t1")`. A row's other columns, such as its id, are ignored and kept. Each call checks the whole row, so `to_record` is quicker than a `get` for each field. If the row has other columns, that check also goes over the offered ones once.

A moving field is read from its old place in its old kind, and written to both places. `finish_move` switches its place and its definition together. Layouts, jobs, rows and overflow maps can all be written with `json.encode`.

## Altering a column
The cheapest way to make a field searchable or longer is to index or widen the column that it's in. Alter the table yourself, and tell the layout:

```stet
layout.alter_column(Column { name: "text_1", kind: :text(200), is_indexed: true })
_ = layout.change("floor", Definition { kind: :text(200), is_searchable: true })  // No move.
```

`alter_column` takes the column's whole description, so leaving out `is_indexed` says that it has no index. The name has to be spelled just as it was offered, or it's refused as `unknown_column`. The column keeps its position, every field keeps its place and its definition, and no job starts or ends. A field that isn't searchable stays in a column that gains an index until it's improved. If the column is already as described, nothing changes, not even the version.

It's refused as `column_needed_by(field)` if the column would be too short, of the wrong kind or without a needed index for a field that's in it, moving to it or setting misfits aside in it. Change or remove that field, or end its move, first.

## Untidy values
`change` and `preview` take an optional `Plan`, which says what becomes of each value:
1. If it `trims`, a text loses the spaces, tabs, carriage returns and line feeds at both ends.
2. An exact match in `replacements` is replaced once, with a new value or with none. This is also the way between kinds that share no value, such as integer and boolean.
3. Any other value is converted, and never rounded or cut short. A text becomes a date only for the years 0001 to 9999.
4. One that can't be is a misfit. Misfits `:stop` the copy or the write, which is the default, or you can `:drop` them or `:set_aside(name)`.

```stet
plan = Plan {
  trims: true,
  replacements: [
    Replacement { from: :text("n/a"), to: none },
    Replacement { from: :text("ground"), to: :integer(0) },
  ],
  misfits: :set_aside("floor_old"),
}

var preview = layout.preview("floor", Definition { kind: :integer }, plan)
for row in rows { _ = preview.add(row) }
Console.print("{preview.counts.misfits} rows won't fit")
for misfit in preview.misfits() { Console.print("{misfit.value}: {misfit.count}") }

move = layout.change("floor", Definition { kind: :integer }, plan)
```

A change with a plan always moves the field to where a new one would go, so its old values stay as they are until the move is finished. Writes follow the plan meanwhile, and it's saved with the layout. Misfits that were set aside appear, untrimmed, when the move is finished, in a new last field that's of the old kind and isn't searchable. Until then they're in `move.to.aside`'s place.

A preview changes nothing and keeps no rows. `add` returns the row's `Outcome`, so you can note the rows to correct. `misfits()` has the first 1,000 distinct ones that it met, as trimming leaves them, with their full counts: commonest first, and first met among equals.

## Your part
The package can't see your rows, so its guarantees depend on these:
- **Give each layout a name that no other layout has,** such as "acme/orders". A layout serves one tenant in one table, and its name is all that tells its jobs and rows from another's. The name is the `tenant` of the `Layout`, of its jobs and of each `Row`, so take a row's from where that row is stored, and run a job only on its own layout's rows. If two saved layouts share a name, stop all that uses them, discard their queued jobs and cached copies, change `"tenant"` in each layout's JSON and in any saved rows, and resume from `moves()` and `cleanups()`.
- **Start with empty columns.** `Layout.new` and `add_column` take your word that none of the tenant's rows has anything in those columns, even a default, and `Layout.new` that none has anything in overflow. A new field would show whatever is there.
- **Never let a layout promise more than the table has.** Widen or index a column before you call `alter_column`. To narrow one or drop its index, first have every tenant's layout accept that, since any of them may refuse. To change its kind, do the same, and hold off changes to fields until the table has caught up. Altering the table has to keep each live value and each NULL as it is.
- **Build each new row with `to_row`, and write values with `set`.** To duplicate a row, use `to_row(to_record(row))`. A raw copy, such as `INSERT … SELECT` or a row from a backup, can get past a job, and then show a deleted field's value in a new field, or lose a moving one's.
- **Read the layout and the rows from one snapshot, or lock the layout before you read any row.** One transaction alone isn't enough. At read committed, which is Postgres's default, each statement sees what was committed before it, so a row and a layout can come from different moments, and a new field can show a deleted one's value. Keep the layout in the same database as the rows, and do one of these for every read, even a search or a preview. A cached layout will do if you select its `version` in the same way, and that hasn't changed.
  - For one snapshot, start with `BEGIN ISOLATION LEVEL REPEATABLE READ` (or `SERIALIZABLE`), and select the layout and the rows in either order.
  - To lock, select the layout `FOR SHARE` in a statement of its own, and only then select the rows, in the same transaction. A lock that's taken after a row was read, or by the same statement, is too late.
- **Always lock the layout first in a transaction that writes rows,** at any isolation, so that it can't change until you commit. That includes a job, and an `UPDATE` of your own should check `is_waiting_for(cleanup)` there first.
- **Commit a changed layout before you start any transaction that uses it, or runs its moves or cleanups.** That includes the cleanups from `finish_move`, `cancel_move` and `remove`, and the query that lists a job's rows. Saving it earlier in the same transaction isn't enough: the change waits for writers, and a snapshot from before that wait misses their rows. Save it only over the version that you loaded.
- **Lock a row from when you read it until you write it back.** A column that a `Row` lacks is NULL, so select every spare column and the overflow map, and store those NULLs too.
- **Confirm a job only when it has covered all of the tenant's rows,** including archived ones that could come back.
- **Start a preview again if the layout changes.** It goes on reading the place that the field had.
- **Upgrade everything that reads a layout before you use a plan.** A release from before plans ignores one, and loses it if it saves the layout. It refuses a layout that's setting misfits aside.
- **Copy every row again if you upgrade during a move to a date.** Earlier releases turned a text in the year 0000 into a date.
- **Expect the database to refuse some values that the package accepts,** such as a date in the year 0 that you write or put in a plan, a text with a NUL, or a text that's too long for its index. A preview can't foresee that, and a plan doesn't treat such a value as a misfit. The row then hasn't been copied, so correct its value or cancel the move.
- **Store the JSON as text.** A store that sorts an object's keys, as `jsonb` does, changes the order of a layout's fields and columns. A reader that uses floats, as JavaScript's does, rounds a row's numbers of over 15 digits.

## What's proved
For any series of calls in which you do your part (proved.stet):
- Two live fields never share a column or an overflow key. That counts the places that they're moving to or setting misfits aside in, and columns whose names differ only in ASCII case.
- A new field starts empty, whatever was deleted or moved before it. A set-aside field starts with just its misfits, exactly as they were last written.
- A row reads as it was last written: during a move or a cleanup, after a move is canceled, and after a column is altered.
- Once a move is finished, the row reads as what the plan made of its value, in the new kind. So does a row that `to_row` built during the move, even if the job never visited it. A value is gone only if the plan replaces it with none, drops it or sets it aside.
- A searchable field is always in an indexed column, and every field's column can hold its values.
- What a preview says of a row is what the move does to it, and both follow the four steps under "Untidy values".
- Layouts, jobs and rows read back from JSON as they were written.

For each call:
- **Placing.** A new field gets the narrowest free column that fits it, and the first listed of equal ones. That column is indexed if the field is searchable, and unindexed if not. The field goes to overflow, or is refused for want of a column, only if there is none.
- **Altering.** `alter_column` is refused only if there's no column of just that name, or if the column could no longer keep a field that uses it. It changes only that column's description and the version, and repeating it changes nothing. A new field is then placed as if the column had been offered that way.
- **Changing.** Without a plan, a field stays where it is if its kind is the same or only its length differs, and its place allows that. It then needs a move only if it's shortened. Any other field goes where a new one would. Misfits are set aside in the narrowest unindexed column that's left for them, or else in overflow.
- **Refusing a change.** `change` and `preview` are refused only if:
  - the field is missing or moving
  - it's to be searchable, can't stay where it is, and no free indexed column fits it. With a plan it can never stay, so it needs a second indexed column even if it's in one
  - the plan lists an old value twice, or one that could never match: it doesn't fit the old kind, or the plan would trim it
  - one of the plan's new values doesn't fit the new kind
  - the plan sets misfits aside under a name that's taken.
- **Writing.** If a move drops misfits or sets them aside, any value of the old kind can be saved.
- **Previewing.** Each row adds one to the right count. `misfits()` lists the first 1,000 distinct misfits once each, with their full counts, commonest first.
- **Improving.** `improve` starts a move just when a field that isn't moving has a better place to go to: a column instead of overflow, or a narrower column. For a field that isn't searchable, any place is better than an indexed column, even overflow. `improve_all` does the same until no other field has a better place free, and returns the moves that it started.
- **Converting.** Among texts, integers, booleans and dates, a value becomes the one of the new kind that's written in exactly the same way, and is a misfit only if there is none, or if it's a text in the year 0000. No conversion makes a date in that year. Decimals are only tested.
- **Jobs.** A job is refused for good once it has ended, and so is one from a layout with another name. No other is refused as `not_pending`. `moves()` and `cleanups()` list just the pending jobs, once each.
- **Rows.** A write or a job changes only its own places in a row. A write to a moving field also does the move's work for that row.
- **Spelling.** `get`, `set`, `to_record`, `copy_value`, `clear` and a preview's `add` refuse a row that spells an offered column in another ASCII case. They refuse no row because of a column that matches none. So a read never overlooks a value for its column's case, and a cleanup never leaves one.
- **Freeing.** A freed place waits until its own cleanup is confirmed. Every column is free, is used by a field or has a cleanup listed.
- **Order.** `layout.fields` stays in the order that fields were added. A renamed one keeps its position, and a set-aside one comes last.
- A refused call changes nothing, and no call panics.

**Where the proofs stop.**
- They cover the `Row` and the `Layout` that you pass in, and not your database. So they take your word that a column is as you described it and was empty, that a row is this layout's, was read together with it and isn't a raw copy, and that a job you confirm has covered every row.
- They follow one layout forward. If you restore a layout from a backup, or make a new one for the same tenant, an old job can pass for a new one, so discard the jobs that you've queued.
- A layout that has run out of versions, as only a damaged one can, refuses every change, and `improve_all` starts no move.
- Those that go through `improve_all` or `misfits()` assume that std's sorts work as their authors say.

**Checked at run time.** A layout that's read from JSON is refused if it has:
- a place that's shared or doesn't suit its field, or a set-aside name that's shared
- two columns that differ only in case
- a place or a name that's held for no reason, or a cleanup of a column that isn't a spare one
- a plan that would write over the old values, or write one that doesn't fit
- a version out of range.

The proofs above hold for any layout that passes. Damage that leaves a consistent layout, such as a pending cleanup or a replacement that was deleted, can't be seen.

**Only tested:**
- which values convert to or from a decimal, and that they keep their meaning. So for such a change, it's only tested that a plan drops no good value as a misfit
- which field `improve_all` serves first, and which of its better places each gets
- the order of misfits that are equally common
- which `Problem` most refusals give
- that the snapshots, locks, commits and names under "Your part" are enough. The tests use a small stand-in for Postgres, and no real one
- that translating a record takes time in proportion to its size
- the exact form of the JSON, and so that what an earlier release saved still loads.

The tests also run long random histories beside a model that has no columns.
