// Follows one tenant's fields through a retyping, a deletion and the reuse of a column. A list
// stands in for the tenant's rows in the database.
import json
import sparecolumns { Column, Definition, Layout, Row }

const spare_columns: List<Column> = [
  Column { name: "text_1", kind: :text(40) },
  Column { name: "int_1", kind: :integer, is_indexed: true },
]

// A real application runs this in the background, and locks each row while it changes it. It
// commits each change to the layout, and each confirmation, before it starts the next job.
fn run_jobs(edit layout: Layout, edit rows: List<Row>) {
  for move in layout.moves() {
    for edit row in rows { layout.copy_value(edit row, move) }
    _ = layout.finish_move(move)
  }

  for cleanup in layout.cleanups() {
    for edit row in rows { layout.clear(edit row, cleanup) }
    layout.confirm_cleared(cleanup)
  }
}

fn show(title: Str, layout: Layout, row: Row) {
  Console.print(title)
  for name, field in layout.fields {
    shown = layout.get(row, name).map(value => json.encode(value)) else "nothing"
    Console.print("  {name} is in {field.place}, and has {shown}")
  }
}

fn main() {
  var layout = Layout.new("acme/orders", spare_columns)
  _ = layout.add("floor", Definition { kind: :text(10) })
  _ = layout.add("team", Definition { kind: :text(30) })
  var rows: List<Row> = [
    layout.to_row(Map.of_pairs([("floor", :text("12")), ("team", :text("Sales"))])),
  ]
  show("There is one text column for two fields.", layout, rows[0])

  _ = layout.change("floor", Definition { kind: :integer, is_searchable: true })
  show("floor is becoming a searchable integer, and reads as before meanwhile.", layout, rows[0])
  run_jobs(edit layout, edit rows)
  show("Its move is finished.", layout, rows[0])

  _ = layout.improve_all()
  run_jobs(edit layout, edit rows)
  show("team gets the column that floor left.", layout, rows[0])

  _ = layout.remove("team")
  _ = layout.add("badge", Definition { kind: :text(30) })
  show("team is deleted. Its column isn't cleared yet, so badge can't have it.", layout, rows[0])
}
