import sparecolumns { Column, Layout }
import ./helpers { empty_layout, plain, searchable }

fn remove_and_clear(edit layout: Layout, name: Str) {
  for cleanup in layout.remove(name) { layout.confirm_cleared(cleanup) }
}

test "a field leaves overflow once a column has been cleared" {
  var layout = empty_layout()
  for name in ["a", "b", "c", "d"] { _ = layout.add(name, plain(:integer)) }
  var row = layout.to_row(Map.of_pairs([("c", :integer(3))]))
  cleanup = layout.remove("a")[0]
  expect layout.improve_all().is_empty()

  layout.confirm_cleared(cleanup)
  moves = layout.improve_all()
  expect moves.map(move => "{move.field} to {move.to.place}") == ["c to int_1"]
  expect layout.improve_all().is_empty()
  expect layout.improve("c") fails :moving("c")

  layout.copy_value(edit row, moves[0])
  for leftover in layout.finish_move(moves[0]) { layout.clear(edit row, leftover) }
  expect layout.get(row, "c") == :integer(3) and row.overflow.is_empty()
}

test "a field moves to a narrower column, but not to an equal or a wider one" {
  var layout = empty_layout()
  _ = layout.add("a", plain(:text(5)))
  _ = layout.add("b", plain(:text(5)))
  _ = layout.add("c", plain(:integer))
  expect layout.improve_all().is_empty()

  remove_and_clear(edit layout, "a")
  expect layout.improve("b")?.to.place == :column("short")
}

test "improving every field takes the narrowest columns that are free" {
  var layout = Layout.new("acme", [
    Column { name: "long", kind: :long_text },
    Column { name: "indexed", kind: :long_text, is_indexed: true },
  ])
  _ = layout.add("a", plain(:text(5)))
  _ = layout.add("b", searchable(:text(5)))
  _ = layout.change("b", plain(:text(5)))
  for length in [100, 20, 10] {
    layout.add_column(Column { name: "t{length}", kind: :text(length) })
  }

  moves = layout.improve_all()
  expect moves.map(move => "{move.field} to {move.to.place}") == ["a to t10", "b to t20"]
}

test "a field in overflow chooses before one that has a column" {
  var layout = empty_layout()
  for name in ["a", "b", "c", "d"] { _ = layout.add(name, plain(:text(5))) }
  remove_and_clear(edit layout, "a")
  expect layout.improve_all().map(move => move.field) == ["d"]
}

test "a field that's no longer searchable makes way for one that is" {
  var layout = Layout.new("acme", [Column { name: "day", kind: :date, is_indexed: true }])
  _ = layout.add("born", searchable(:date))
  expect layout.improve("born") is none

  _ = layout.change("born", plain(:date))
  move = layout.improve_all()[0]
  expect move.to.place is :overflow(_)
  layout.confirm_cleared(layout.finish_move(move)[0])
  expect layout.add("due", searchable(:date)) == :column("day")
}
