import sparecolumns { Layout, Record, Row, Value }
import ./helpers { empty_layout, plain }

fn shop_layout() -> Layout {
  var layout = empty_layout()
  _ = layout.add("color", plain(:text(5)))
  _ = layout.add("stock", plain(:integer))
  _ = layout.add("price", plain(:decimal))
  layout
}

test "a record goes to its columns and the overflow map, and comes back" {
  layout = shop_layout()
  record: Record = Map.of_pairs([("color", :text("teal")), ("price", :decimal(9.5))])
  row = layout.to_row(record)
  expect row.columns.keys() == ["short"] and row.columns["short"] == :text("teal")
  expect row.overflow.values() == [:decimal(9.5)]
  expect layout.to_record(row) == record
}

test "one field can be written or removed, and the rest are left alone" {
  layout = shop_layout()
  var row = Row { tenant: "acme" }
  layout.set(edit row, "stock", :integer(4))
  layout.set(edit row, "price", :decimal(2.0))
  layout.set(edit row, "price", none)
  expect layout.get(row, "stock") == :integer(4)
  expect layout.get(row, "price") is none and row.overflow.is_empty()
}

test "a value has to fit its field, even if its column would hold it" {
  record: Record = Map.of_pairs([("color", each(:text("purple"), :integer(1)))])
  expect shop_layout().to_row(record) fails :does_not_fit("color")
}

test "an unknown field is refused, and not dropped" {
  layout = shop_layout()
  expect layout.to_row(Map.of_pairs([("size", :integer(1))])) fails :unknown_field("size")
  expect layout.get(Row { tenant: "acme" }, "size") fails :unknown_field("size")
}

test "another tenant's row can't be read or written" {
  layout = shop_layout()
  var row = Row { tenant: "globex" }
  expect layout.to_record(row) fails :wrong_tenant("globex")
  expect layout.get(row, "stock") fails :wrong_tenant("globex")
  expect layout.set(edit row, "stock", :integer(1)) fails :wrong_tenant("globex")
}

test "a renamed field keeps its values and its position, and its old name starts empty" {
  var layout = shop_layout()
  row = layout.to_row(Map.of_pairs([("color", :text("teal"))]))
  layout.rename("color", "shade")
  _ = layout.add("color", plain(:text(5)))
  expect layout.fields.keys() == ["shade", "stock", "price", "color"]
  expect layout.to_record(row) == Map.of_pairs([("shade", Value.text("teal"))])
}

test "renaming can't replace a field, or rename one that's moving" {
  var layout = shop_layout()
  expect layout.rename("color", "color") succeeds
  expect layout.rename("color", "stock") fails :duplicate_field("stock")

  _ = layout.change("color", plain(:integer))
  expect layout.rename("color", "shade") fails :moving("color")
}
