import json
import sparecolumns { Counts, Kind, Misfit, Plan, Preview, Row }
import ./helpers { plain }
import ./tables { Table }
import ./untidy { tidying_plan, untidy_table }

fn preview_of(table: Table, kind: Kind, plan: Plan) -> Preview {
  var preview = table.layout.preview("floor", plain(kind), plan)
  for row in table.rows { _ = preview.add(row) }
  preview
}

fn listed(preview: Preview) -> List<(Text, Int)> {
  preview.misfits().map(misfit => ("{misfit.value}", misfit.count))
}

test "a preview without a plan finds every untidy value" {
  table = untidy_table()
  preview = preview_of(table, :integer, Plan {})
  expect preview.counts == Counts { empty: 1, converted: 1, replaced: 0, misfits: 6 }
  expect listed(preview) == [("1,200", 2), (" 7 ", 1), ("n/a", 1), ("ground", 1), (" tbd", 1)]
  expect json.encode(table.layout) == json.encode(untidy_table().layout)
}

test "a preview with a plan lists the misfits that are left, trimmed" {
  table = untidy_table()
  preview = preview_of(table, :integer, tidying_plan)
  expect preview.counts == Counts { empty: 1, converted: 2, replaced: 2, misfits: 3 }
  expect listed(preview) == [("1,200", 2), ("tbd", 1)]
  expect json.encode(table.layout) == json.encode(untidy_table().layout)
}

test "a preview says what would become of each row" {
  table = untidy_table()
  var preview = table.layout.preview("floor", plain(:integer), tidying_plan)
  expect preview.add(table.rows[1]) == :converted(:integer(7))
  expect preview.add(table.rows[2]) == :replaced(none)
  expect preview.add(table.rows[3]) == :replaced(:integer(0))
  expect preview.add(table.rows[4]) == :misfit(:text("tbd"))
  expect preview.add(table.rows[7]) == :empty
  expect preview.rows == 5
}

test "a change that's made at once, or where the field is, can be previewed too" {
  expect preview_of(untidy_table(), :text(20), Plan {}).counts == Counts { empty: 1, converted: 7 }
  expect listed(preview_of(untidy_table(), :text(4), Plan {})) == [("1,200", 2), ("ground", 1)]
}

test "a preview refuses a missing or moving field, and another tenant's row" {
  var table = untidy_table(), preview = table.layout.preview("floor", plain(:integer))
  expect preview.add(Row { ..table.rows[2], tenant: "globex" }) fails :wrong_tenant("globex")
  expect preview.counts == Counts {} and preview.misfits().is_empty()

  expect table.layout.preview("gone", plain(:integer)) fails :unknown_field("gone")
  _ = table.start("floor", :integer, Plan {})
  expect table.layout.preview("floor", plain(:integer)) fails :moving("floor")
}

test "only the first 1,000 misfits are listed, and they go on being counted" {
  layout = untidy_table().layout
  var preview = layout.preview("floor", plain(:integer), Plan { trims: true })
  var values = List.filled_by(1_001, n => "x{n}")
  values.extend(["x1000", "x1000", " x999", "x999 ", "x500", "x3"])
  for value in values {
    _ = preview.add(layout.to_row(Map.of_pairs([("floor", :text(value))])))
  }

  once = List.filled_by(999, n => n).filter(n => n != 3 and n != 500).map(n => ("x{n}", 1))
  expect preview.counts == Counts { misfits: 1_007 }
  expect listed(preview)[..3] == [("x999", 3), ("x3", 2), ("x500", 2)]
  expect listed(preview)[3..] == once
}
