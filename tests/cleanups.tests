import sparecolumns { Layout, Row }
import ./helpers { empty_layout, plain, searchable }

test "a freed column waits until its clearing is confirmed" {
  var layout = empty_layout(), row = Row { tenant: "acme" }
  _ = layout.add("salary", searchable(:integer))
  layout.set(edit row, "salary", :integer(90_000))
  cleanups = layout.remove("salary")
  expect cleanups.map(cleanup => cleanup.place) == [:column("indexed_int")]
  expect layout.cleanups() == cleanups
  expect layout.to_record(row).is_empty()

  layout.clear(edit row, cleanups[0])
  expect layout.add("desk", searchable(:integer)) fails :no_indexed_column("desk")

  layout.confirm_cleared(cleanups[0])
  expect layout.cleanups().is_empty()
  expect layout.add("desk", searchable(:integer)) == :column("indexed_int")
  expect layout.get(row, "desk") is none
}

test "a new field with a deleted one's name starts empty, in a column or in overflow" {
  var layout = each(empty_layout(), Layout.new("acme", [])), row = Row { tenant: "acme" }
  _ = layout.add("salary", plain(:integer))
  layout.set(edit row, "salary", :integer(90_000))
  _ = layout.remove("salary")
  _ = layout.add("salary", plain(:integer))
  expect layout.get(row, "salary") is none
}

test "a row that's duplicated through its record leaves a deleted field's value behind" {
  var layout = empty_layout()
  _ = layout.add("salary", searchable(:integer))
  _ = layout.add("team", plain(:text(10)))
  var row = layout.to_row(Map.of_pairs([("salary", :integer(90_000)), ("team", :text("Sales"))]))
  cleanup = layout.remove("salary")[0]

  // The job never visits the duplicate.
  duplicate = layout.to_row(layout.to_record(row))
  layout.clear(edit row, cleanup)
  layout.confirm_cleared(cleanup)

  expect layout.add("desk", searchable(:integer)) == cleanup.place
  expect layout.get(duplicate, "desk") is none and layout.get(duplicate, "team") == :text("Sales")
}

test "a repeated job can't erase or free the column's next values" {
  var layout = empty_layout(), row = Row { tenant: "acme" }
  _ = layout.add("a", searchable(:integer))
  first = layout.remove("a")[0]
  layout.confirm_cleared(first)

  _ = layout.add("b", searchable(:integer))
  layout.set(edit row, "b", :integer(1))
  expect layout.clear(edit row, first) fails :not_pending

  second = layout.remove("b")[0]
  expect second.place == first.place
  expect layout.confirm_cleared(first) fails :not_pending
  expect layout.cleanups() == [second]
}

test "one tenant's cleanup does nothing to another tenant" {
  var acme = empty_layout(), globex = Layout.new("globex", helpers.spare_columns)
  _ = acme.add("a", plain(:integer))
  _ = globex.add("a", plain(:integer))
  var row = globex.to_row(Map.of_pairs([("a", :integer(1))]))
  cleanup = acme.remove("a")[0]
  expect acme.clear(edit row, cleanup) fails :wrong_tenant("globex")

  _ = globex.remove("a")
  expect globex.clear(edit row, cleanup) fails :not_pending
  expect globex.confirm_cleared(cleanup) fails :not_pending
}
