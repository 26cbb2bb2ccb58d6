// Rows that have a column's name in another case than it was offered in.
import sparecolumns { Column, Counts, Layout, Row, Value }
import ./helpers { plain, start, unindexed }
import ./tables { floor_table }

// floor is in the column that was offered as "T1".
fn upper_case_layout() -> Layout {
  floor_table(columns: [unindexed("T1", :text(40)), unindexed("int_1", :integer)]).layout
}

fn row_with(names: [Str]) -> Row {
  var row = Row { tenant: "acme" }
  for name in names { row.columns[name] = :text("12") }
  row
}

test "a row with a column in another case can't be read or written" {
  layout = upper_case_layout()
  given = each(row_with(["t1"]), row_with(["T1", "t1"]), row_with(["id", "t1", "T1"]))
  var row = copy given
  expect layout.get(row, "floor") fails :wrong_case("t1")
  expect layout.to_record(row) fails :wrong_case("t1")
  expect layout.set(edit row, "floor", each(Value.text("13"), none)) fails :wrong_case("t1")
  expect row == given
}

test "a row with a column in another case can't be previewed, copied or cleared" {
  var layout = upper_case_layout(), row = row_with(["t1"])
  var preview = layout.preview("floor", plain(:integer))
  expect preview.add(row) fails :wrong_case("t1")
  expect preview.counts == Counts {} and preview.rows == 0

  move = start(edit layout, "floor", plain(:integer))
  expect layout.copy_value(edit row, move) fails :wrong_case("t1")

  cleanup = layout.remove("floor")[0]
  expect cleanup.place == :column("T1")
  expect layout.clear(edit row, cleanup) fails :wrong_case("t1")
  expect row == row_with(["t1"])
}

test "a column in another case is refused even if it's free, or was offered later" {
  var layout = upper_case_layout()
  row = row_with(["T1", "Late"])
  expect layout.get(row_with(["T1", "INT_1"]), "floor") fails :wrong_case("INT_1")
  expect layout.get(row, "floor") == :text("12")

  layout.add_column(Column { name: "lATE", kind: :date })
  expect layout.get(row, "floor") fails :wrong_case("Late")
}

test "another tenant's row is refused as that, whatever its columns' case" {
  layout = upper_case_layout()
  row = Row { ..row_with(["t1"]), tenant: "globex" }
  var preview = layout.preview("floor", plain(:integer))
  expect layout.to_record(row) fails :wrong_tenant("globex")
  expect preview.add(row) fails :wrong_tenant("globex")
}

test "a column that matches no offered one is ignored and kept" {
  var layout = upper_case_layout(), row = row_with(["T1"])
  layout.add_column(Column { name: "é", kind: :date })
  other = each("id", "", "t1 ", "t", "É")
  row.columns[other] = :integer(5)
  expect layout.to_record(row) == Map.of_pairs([("floor", Value.text("12"))])

  layout.set(edit row, "floor", :text("13"))
  expect row.columns == Map.of_pairs([("T1", Value.text("13")), (other, :integer(5))])
}
