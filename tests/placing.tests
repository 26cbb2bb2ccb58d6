import sparecolumns { Column, Definition, Kind, Layout, Problem }
import ./helpers { empty_layout, plain, searchable, start }

test "a field gets the narrowest free column that fits, and then overflow" {
  var layout = empty_layout()
  expect layout.add("a", plain(:text(10))) == :column("short")
  expect layout.add("b", plain(:text(10))) == :column("medium")
  expect layout.add("c", plain(:text(10))) == :column("long")
  expect layout.add("d", plain(:text(10))) is :overflow(_)
  expect layout.add("e", plain(:text(10))) != layout.field("d").place
}

test "a field never gets a column that's too short, or of another kind" {
  var layout = empty_layout()
  expect layout.add("a", plain(:text(11))) == :column("medium")
  expect layout.add("b", plain(:long_text)) == :column("long")
  expect layout.add("c", plain(:text(11))) is :overflow(_)
  expect layout.add("d", plain(:decimal)) is :overflow(_)
}

test "indexed columns are kept for searchable fields" {
  var layout = empty_layout()
  expect layout.add("a", plain(:integer)) == :column("int_1")
  expect layout.add("b", plain(:integer)) == :column("int_2")
  expect layout.add("c", plain(:integer)) is :overflow(_)
  expect layout.add("d", searchable(:integer)) == :column("indexed_int")
}

test "a searchable field is refused, and not sent to overflow" {
  var layout = empty_layout()
  _ = layout.add("a", searchable(:integer))
  expect layout.add("b", searchable(each(:integer, :date, :text(101)))) fails :no_indexed_column(
    "b"
  )
  expect layout.field("b") fails :unknown_field("b")
}

test "a field's name can't be used twice" {
  var layout = empty_layout()
  _ = layout.add("a", plain(:integer))
  expect layout.add("a", plain(:date)) fails :duplicate_field("a")
}

test "names that differ in case are different fields" {
  var layout = empty_layout()
  expect layout.add("size", plain(:integer)) != layout.add("Size", plain(:integer))
  expect layout.field("SIZE") fails :unknown_field("SIZE")
}

test "equal columns are used in the order that they were listed" (kind: Kind, is_indexed: Bool) {
  names: List<Text> = ["m", "z", "a"]
  var layout = Layout.new("acme", names.map(name => Column { name, kind, is_indexed }))
  for name in names {
    expect layout.add(name, Definition { kind, is_searchable: is_indexed }) == :column(name)
  }
}

test "fields keep their order when one is removed, moved or changed" {
  var layout = empty_layout()
  for name in ["d", "c", "b", "a"] { _ = layout.add(name, plain(:integer)) }
  _ = layout.remove("d")
  move = start(edit layout, "c", plain(:date))
  _ = if each(true, false) { layout.finish_move(move) } else { layout.cancel_move(move) }
  expect layout.fields.keys() == ["c", "b", "a"]

  expect layout.change("b", plain(:integer)) is none
  expect layout.fields.keys() == ["c", "b", "a"]
}

test "a column can't be listed twice, even in another case" {
  name = each("day", "DAY")
  columns = [Column { name: "day", kind: :date }, Column { name, kind: :date }]
  expect Layout.new("acme", columns) fails Problem.duplicate_column(name)
}

test "a column that's added later can be used" {
  var layout = Layout.new("acme", [])
  expect layout.best_place(searchable(:date)) is none
  layout.add_column(Column { name: "day", kind: :date, is_indexed: true })
  expect layout.add("due", searchable(:date)) == :column("day")
}
