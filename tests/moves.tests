import sparecolumns { Column, Definition, Kind, Layout, Move, Row, Value }
import ./helpers { empty_layout, plain, searchable, start }

fn layout_with_size(definition: Definition) -> Layout {
  var layout = empty_layout()
  _ = layout.add("size", definition)
  layout
}

fn row_with_size(layout: Layout, value: Value) -> Row {
  layout.to_row(Map.of_pairs([("size", value)]))
}

test "rows read correctly at every stage of a retyping" {
  var layout = layout_with_size(plain(:text(10)))
  var early = row_with_size(layout, :text("1")), late = row_with_size(layout, :text("2"))
  move = start(edit layout, "size", plain(:integer))
  expect move.from == :column("short") and move.to.place == :column("int_1")
  expect layout.moves() == [move]

  layout.copy_value(edit early, move)
  expect layout.get(early, "size") == :text("1") and layout.get(late, "size") == :text("2")

  // These writes come after the copying has passed, so they have to reach both places.
  layout.set(edit early, "size", :text("10"))
  inserted = row_with_size(layout, :text("3"))
  layout.copy_value(edit late, move)
  layout.set(edit late, "size", none)

  cleanup = layout.finish_move(move)[0]
  expect cleanup.place == :column("short") and layout.moves().is_empty()
  expect layout.get(early, "size") == :integer(10)
  expect layout.get(inserted, "size") == :integer(3)
  expect layout.get(late, "size") is none

  layout.clear(edit early, cleanup)
  expect early.columns.keys() == ["int_1"]
}

test "a value that can't be converted stops the copy, and canceling loses nothing" {
  var layout = layout_with_size(plain(:text(10))), row = row_with_size(layout, :text("XL"))
  move = start(edit layout, "size", plain(:integer))
  expect layout.copy_value(edit row, move) fails :cannot_convert("size")
  expect layout.set(edit row, "size", :text("XXL")) fails :cannot_convert("size")

  expect layout.cancel_move(move).map(cleanup => cleanup.place) == [:column("int_1")]
  expect layout.get(row, "size") == :text("XL")
  expect layout.add("count", plain(:integer)) == :column("int_2")
}

test "a value that's corrected during a move doesn't have to be copied again" {
  var layout = layout_with_size(plain(:text(10))), row = row_with_size(layout, :text("XL"))
  move = start(edit layout, "size", plain(:integer))
  expect layout.copy_value(edit row, move) fails :cannot_convert("size")

  layout.set(edit row, "size", :text("44"))
  _ = layout.finish_move(move)
  expect layout.get(row, "size") == :integer(44)
}

test "a change that the field's column already allows is made at once" {
  var layout = layout_with_size(searchable(:text(5)))
  for definition in [searchable(:text(100)), plain(:text(100)), searchable(:text(100))] {
    expect layout.change("size", definition) is none
    expect layout.field("size").definition == definition
  }
}

test "a field that outgrows its column moves, unless it's searchable and has nowhere to go" {
  var layout = layout_with_size(plain(:text(10)))
  expect start(edit layout, "size", plain(:text(11))).to.place == :column("medium")

  layout = layout_with_size(searchable(:text(10)))
  expect layout.change("size", searchable(:long_text)) fails :no_indexed_column("size")
}

test "a field is shortened where it is, once its values have been checked" {
  var layout = layout_with_size(searchable(:text(10))), row = row_with_size(layout, :text("large"))
  move = start(edit layout, "size", searchable(:text(2)))
  expect move.to.place == move.from
  expect layout.copy_value(edit row, move) fails :cannot_convert("size")

  layout.set(edit row, "size", :text("L"))
  cleanups = if each(true, false) { layout.finish_move(move) } else { layout.cancel_move(move) }
  expect cleanups.is_empty() and layout.get(row, "size") == :text("L")
}

test "a field in overflow is shortened where it is, even if a column is free" {
  var layout = Layout.new("acme", [])
  place = layout.add("size", plain(each(:text(10), :long_text)))
  if each(true, false) { layout.add_column(Column { name: "short", kind: :text(5) }) }
  move = start(edit layout, "size", plain(:text(2)))
  expect move.from == place and move.to.place == place
  expect layout.finish_move(move).is_empty()
}

test "a field that isn't searchable can take any kind, in overflow if need be" {
  var layout = Layout.new("acme", [Column { name: "short", kind: :text(10) }])
  _ = layout.add("size", plain(:text(10)))
  kind: Kind = each(:text(11), :long_text, :integer, :decimal, :boolean, :date)
  move = start(edit layout, "size", plain(kind))
  expect move.from == :column("short") and move.to.place is :overflow(_)
}

test "a field isn't searchable until it has left overflow" {
  var layout = layout_with_size(plain(:decimal))
  move = start(edit layout, "size", searchable(:integer))
  expect move.from is :overflow(_) and not layout.field("size").definition.is_searchable

  _ = layout.finish_move(move)
  expect layout.field("size").place == :column("indexed_int")
  expect layout.field("size").definition.is_searchable
}

test "a moving field can't be changed again, and removing it frees both places" {
  var layout = layout_with_size(plain(:text(10)))
  move = start(edit layout, "size", plain(:integer))
  expect layout.change("size", plain(:date)) fails :moving("size")
  expect layout.remove("size").map(cleanup => cleanup.place) == [move.from, move.to.place]
  expect layout.finish_move(move) fails :not_pending
}

test "a canceled move's job can't finish a later move to the same column" {
  var layout = layout_with_size(plain(:text(10))), row = Row { tenant: "acme" }
  first = start(edit layout, "size", plain(:integer))
  layout.confirm_cleared(layout.cancel_move(first)[0])
  expect start(edit layout, "size", plain(:integer)).to.place == first.to.place
  expect layout.copy_value(edit row, first) fails :not_pending
  expect layout.finish_move(first) fails :not_pending
  expect layout.cancel_move(first) fails :not_pending
}

test "one tenant's move does nothing to another tenant with the same history" {
  var acme = layout_with_size(plain(:text(10)))
  var globex = Layout.new("globex", helpers.spare_columns)
  _ = globex.add("size", plain(:text(10)))
  var row = row_with_size(globex, :text("1"))
  theirs = start(edit acme, "size", plain(:integer))
  own = start(edit globex, "size", plain(:integer))
  expect own == Move { ..theirs, tenant: "globex" }

  expect not globex.is_running(theirs)
  expect acme.copy_value(edit row, theirs) fails :wrong_tenant("globex")
  expect globex.copy_value(edit row, theirs) fails :not_pending
  expect globex.finish_move(theirs) fails :not_pending
  expect globex.cancel_move(theirs) fails :not_pending
  expect globex.moves() == [own] and globex.get(row, "size") == :text("1")
}
