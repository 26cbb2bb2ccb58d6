import json
import sparecolumns { Column, Kind, Layout, Plan, Record, Row, Value }
import ./helpers { indexed, plain, searchable, start, unindexed }
import ./tables { floor_table }

const four_columns: List<Column> = [
  unindexed("text_1", :text(40)),
  unindexed("text_2", :text(80)),
  unindexed("int_1", :integer),
  unindexed("int_2", :integer),
]

// It has floor in text_1, and seats in int_1.
fn layout_with_seats() -> Layout {
  var layout = floor_table(columns: four_columns).layout
  _ = layout.add("seats", plain(:integer))
  layout
}

fn sample_record() -> Record {
  Map.of_pairs([("floor", :text("12")), ("seats", :integer(4))])
}

fn sample_row() -> Row { layout_with_seats().to_row(sample_record()) }

fn expect_needed_by(name: Str, edit layout: Layout, column: Column) {
  before = json.encode(layout)
  expect layout.alter_column(column) fails :column_needed_by(name)
  expect json.encode(layout) == before
}

test "a field can be made searchable where it is, once its column has an index" {
  var layout = layout_with_seats()
  expect layout.change("seats", searchable(:integer)) fails :no_indexed_column("seats")

  layout.alter_column(indexed("int_1", :integer))
  expect layout.change("seats", searchable(:integer)) is none
  expect layout.field("seats").definition == searchable(:integer)
  expect layout.field("seats").place == :column("int_1")
  expect layout.moves().is_empty() and layout.cleanups().is_empty()
  expect layout.to_record(sample_row()) == sample_record()
}

test "a wider column doesn't lengthen its field, but lets it be lengthened where it is" {
  var layout = layout_with_seats(), row = sample_row()
  layout.alter_column(unindexed("text_1", :text(200)))
  expect layout.set(edit row, "floor", :text("x".repeat(11))) fails :does_not_fit("floor")

  expect layout.change("floor", plain(:text(200))) is none
  expect layout.field("floor").place == :column("text_1")
  longest = Value.text("x".repeat(200))
  layout.set(edit row, "floor", longest)
  expect layout.get(row, "floor") == longest
}

test "a field can leave overflow for a column that was widened" {
  var layout = layout_with_seats()
  expect layout.add("notes", plain(:text(100))) is :overflow(_)
  expect layout.improve("notes") is none

  layout.alter_column(unindexed("text_2", :long_text))
  expect layout.improve("notes")?.to.place == :column("text_2")
}

test "a free column can be given another kind, which survives a restart" {
  var layout = layout_with_seats()
  layout.alter_column(indexed("int_2", :date))
  layout = json.decode<Layout>(json.encode(layout))
  expect layout.best_place(plain(:integer)) is some(:overflow(_))
  expect layout.add("due", searchable(:date)) == :column("int_2")
  expect layout.add("desks", plain(:integer)) is :overflow(_)
}

test "an altered column keeps its position, which settles ties" {
  var layout = layout_with_seats()
  layout.add_column(unindexed("text_3", :text(60)))
  expect layout.best_place(plain(:text(50))) == :column("text_3")

  layout.alter_column(unindexed("text_2", :text(60)))
  expect layout.best_place(plain(:text(50))) == :column("text_2")
  expect layout.columns.keys() == ["text_1", "text_2", "int_1", "int_2", "text_3"]
}

test "a field whose column gains an index stays there, unsearchable, until it's improved" {
  var layout = layout_with_seats()
  layout.alter_column(indexed("int_1", :integer))
  expect layout.field("seats").place == :column("int_1")
  expect layout.field("seats").definition == plain(:integer)
  expect layout.improve("seats")?.to.place == :column("int_2")
}

test "a column's name has to be exactly as it was offered" {
  var layout = layout_with_seats()
  name = each("text_9", "TEXT_1", "text_1 ", "")
  expect layout.alter_column(unindexed(name, :text(200))) fails :unknown_column(name)
  expect json.encode(layout) == json.encode(layout_with_seats())
}

test "altering a column raises the version, and repeating that changes nothing" {
  var layout = layout_with_seats()
  layout.alter_column(unindexed("text_1", :text(200)))
  expect layout.version > layout_with_seats().version

  once = json.encode(layout)
  layout.alter_column(unindexed("text_1", :text(200)))
  expect json.encode(layout) == once
}

test "a column can be narrowed as far as its field's length, and no further" {
  var layout = layout_with_seats()
  expect_needed_by("floor", edit layout, unindexed("text_1", each(:text(9), :integer)))
  expect_needed_by("seats", edit layout, unindexed("int_1", each(:decimal, :long_text)))

  layout.alter_column(unindexed("text_1", :text(10)))
  expect layout.to_record(sample_row()) == sample_record()
}

test "a column can't lose its index while its field is searchable" {
  var layout = layout_with_seats()
  layout.alter_column(indexed("int_1", :integer))
  _ = layout.change("seats", searchable(:integer))
  expect_needed_by("seats", edit layout, unindexed("int_1", :integer))

  _ = layout.change("seats", plain(:integer))
  layout.alter_column(unindexed("int_1", :integer))
  expect layout.improve("seats") is none
}

test "a moving field needs both of its columns, and its move goes on if they still suit it" {
  var layout = layout_with_seats(), row = sample_row()
  layout.alter_column(indexed("text_2", :text(80)))
  move = start(edit layout, "seats", searchable(:text(20)))
  expect_needed_by("seats", edit layout, indexed("int_1", :text(20)))
  expect_needed_by("seats", edit layout, indexed("text_2", each(:text(19), :integer)))
  expect_needed_by("seats", edit layout, unindexed("text_2", :text(80)))

  layout.alter_column(indexed("int_1", :integer))
  layout.alter_column(indexed("text_2", :text(20)))
  expect layout.moves() == [move]
  layout.copy_value(edit row, move)
  _ = layout.finish_move(move)
  expect layout.get(row, "seats") == :text("4")
}

test "a field that's being shortened in place needs its old length until that's finished" {
  var layout = layout_with_seats()
  move = start(edit layout, "floor", plain(:text(5)))
  expect_needed_by("floor", edit layout, unindexed("text_1", :text(5)))

  _ = layout.finish_move(move)
  expect layout.alter_column(unindexed("text_1", :text(5))) succeeds
}

test "a field that's being shortened in place and made searchable needs the index already" {
  var layout = layout_with_seats()
  layout.alter_column(indexed("text_1", :text(40)))
  expect start(edit layout, "floor", searchable(:text(5))).to.place == :column("text_1")
  expect_needed_by("floor", edit layout, unindexed("text_1", :text(40)))
}

test "a column that misfits are being set aside in has to hold the field's old kind" {
  var layout = layout_with_seats(), row = sample_row()
  layout.set(edit row, "floor", :text("ground"))
  move = start(edit layout, "floor", plain(:integer), Plan { misfits: :set_aside("floor_old") })
  expect_needed_by("floor", edit layout, unindexed("text_2", each(:text(9), :integer)))

  layout.copy_value(edit row, move)
  layout.alter_column(indexed("text_2", :text(10)))
  _ = layout.finish_move(move)
  expect layout.get(row, "floor_old") == :text("ground")
}

test "a column that's waiting for a cleanup can be altered, and goes on waiting" {
  var layout = layout_with_seats(), row = sample_row()
  cleanup = layout.remove("seats")[0]
  layout.alter_column(indexed("int_1", :date))
  expect layout.cleanups() == [cleanup]
  expect layout.add("due", searchable(:date)) fails :no_indexed_column("due")

  layout.clear(edit row, cleanup)
  layout.confirm_cleared(cleanup)
  expect layout.add("due", searchable(:date)) == :column("int_1")
  expect layout.get(row, "due") is none
}
