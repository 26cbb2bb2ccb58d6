// A table whose floors don't all convert to integers, and a plan that deals with them.
import sparecolumns { Column, Plan }
import ./helpers { replacing, unindexed }
import ./tables { Table, floor_table }

// There's room for floor to move, and to set its misfits aside.
pub const roomy_columns: List<Column> = [
  unindexed("text_1", :text(40)),
  unindexed("text_2", :text(40)),
  unindexed("int_1", :integer),
  unindexed("bool_1", :boolean),
]

pub fn untidy_table() -> Table {
  floor_table(["12", " 7 ", "n/a", "ground", " tbd", "1,200", "1,200", none], roomy_columns)
}

// It trims " 7 ", replaces "n/a" and "ground", and sets " tbd" and "1,200" aside.
pub const tidying_plan = Plan {
  ..replacing([(:text("n/a"), none), (:text("ground"), :integer(0))]),
  trims: true,
  misfits: :set_aside("floor_old"),
}

pub fn reads_as_at_first(table: Table) -> Bool {
  first = untidy_table()
  table.rows.map(row => table.layout.to_record(row))
    == first.rows.map(row => first.layout.to_record(row))
}
