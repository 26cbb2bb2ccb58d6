// A table whose field "floor" has untidy values, for the tests of plans and previews.
import sparecolumns { Column, Layout, Move, Plan, Row, Value }
import ./helpers { plain, replacing, start, texts }

pub const floor_columns: List<Column> = [
  Column { name: "text_1", kind: :text(40) },
  Column { name: "text_2", kind: :text(40) },
  Column { name: "int_1", kind: :integer },
  Column { name: "bool_1", kind: :boolean },
]

// Rows A to H.
pub const floors: List<Value?> =
  texts(["12", " 7 ", "n/a", "ground", " tbd", "1,200", "1,200", none])

pub const plan_p = Plan {
  ..replacing([(:text("n/a"), none), (:text("ground"), :integer(0))]),
  trims: true,
  misfits: :set_aside("floor_old"),
}

pub data Table { layout: Layout, rows: List<Row> }

pub fn floor_table() -> Table {
  var layout = Layout.new("acme", floor_columns)
  _ = layout.add("floor", plain(:text(10)))
  var rows = List.filled(floors.size, Row { tenant: "acme" })
  for at, floor in floors { layout.set(edit rows[at], "floor", floor) }
  Table { layout, rows }
}

pub fn Table.start(edit self, name: Str, kind: sparecolumns.Kind, plan: Plan) -> Move {
  start(edit @layout, name, plain(kind), plan)
}

pub fn Table.copy_all(edit self, move: Move) {
  for edit row in @rows { @layout.copy_value(edit row, move) }
}

pub fn Table.values(self, name: Str) -> List<Value?> { @rows.map(row => @layout.get(row, name)) }

pub fn Table.reads_as_at_first(self) -> Bool {
  first = floor_table()
  @rows.map(row => @layout.to_record(row)) == first.rows.map(row => first.layout.to_record(row))
}
