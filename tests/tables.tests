// A layout together with its rows, and the one that most tests start from.
import sparecolumns { Column, Kind, Layout, Move, Plan, Row, Value }
import ./helpers { plain, start, texts, unindexed }

pub data Table { layout: Layout, rows: List<Row> }

const two_columns: List<Column> = [unindexed("text_1", :text(40)), unindexed("int_1", :integer)]

// Its only field is "floor", a text of 10, and it has a row for each of these values of that.
pub fn floor_table(
  floors: [Str?] = ["12"],
  columns: [Column] = two_columns,
  name: Str = "acme",
) -> Table {
  var layout = Layout.new(name, columns)
  _ = layout.add("floor", plain(:text(10)))
  var rows = List.filled(floors.size, Row { tenant: name })
  for at, floor in texts(floors) { layout.set(edit rows[at], "floor", floor) }
  Table { layout, rows }
}

pub fn Table.start(edit self, name: Str, kind: Kind, plan: Plan) -> Move {
  start(edit @layout, name, plain(kind), plan)
}

pub fn Table.copy_all(edit self, move: Move) {
  for edit row in @rows { @layout.copy_value(edit row, move) }
}

pub fn Table.values(self, name: Str) -> List<Value?> { @rows.map(row => @layout.get(row, name)) }
