import json
import sparecolumns { Column, Field, Layout, Plan, Record, Row, Value }
import ./helpers { empty_layout, plain, searchable, start, texts }
import ./untidy { reads_as_at_first, tidying_plan, untidy_table }

const aside = Plan { misfits: :set_aside("old") }

test "misfits are set aside untrimmed, across a restart, and appear when the move is finished" {
  var table = untidy_table()
  started = table.start("floor", :integer, tidying_plan)
  for at in 0..4 { table.layout.copy_value(edit table.rows[at], started) }
  table.layout = json.decode<Layout>(json.encode(table.layout))
  move = table.layout.moves()[0]
  for at in 4..8 { table.layout.copy_value(edit table.rows[at], move) }
  expect reads_as_at_first(table) and table.layout.fields.keys() == ["floor"]

  cleanups = table.layout.finish_move(move)
  expect table.layout.field("floor").place == :column("int_1")
  expect table.values("floor")
    == [:integer(12), :integer(7), none, :integer(0), none, none, none, none]
  expect table.layout.field("floor_old")
    == Field { definition: plain(:text(10)), place: :column("text_2") }
  expect table.values("floor_old")
    == texts([none, none, none, none, " tbd", "1,200", "1,200", none])
  expect cleanups.map(cleanup => cleanup.place) == [:column("text_1")]
  expect table.layout.cleanups() == cleanups
}

test "only a row's latest value is set aside" {
  var table = untidy_table()
  move = table.start("floor", :integer, tidying_plan)
  table.copy_all(move)
  table.layout.set(edit table.rows[4], "floor", :text("9"))
  table.layout.set(edit table.rows[0], "floor", :text("?"))
  table.layout.set(edit table.rows[5], "floor", none)
  inserted = table.layout.to_row(Map.of_pairs([("floor", :text("soon"))]))

  _ = table.layout.finish_move(move)
  expect table.layout.to_record(table.rows[4]) == Map.of_pairs([("floor", Value.integer(9))])
  expect table.layout.to_record(table.rows[0]) == Map.of_pairs([("floor_old", Value.text("?"))])
  expect table.layout.to_record(table.rows[5]).is_empty()
  expect table.layout.to_record(inserted) == Map.of_pairs([("floor_old", Value.text("soon"))])
}

test "canceling frees the name, and holds the place until it's cleared" {
  var table = untidy_table()
  move = table.start("floor", :integer, tidying_plan)
  table.copy_all(move)
  expect table.layout.add("floor_old", plain(:text(10))) fails :duplicate_field("floor_old")

  cleanups = table.layout.cancel_move(move)
  expect reads_as_at_first(table) and table.layout.cleanups() == cleanups
  expect cleanups.map(cleanup => cleanup.place) == [:column("int_1"), :column("text_2")]
  expect table.layout.add("floor_old", plain(:text(10))) is :overflow(_)
  expect table.values("floor_old").all(value => value is none)
}

test "removing the moving field does the same" {
  var table = untidy_table()
  move = table.start("floor", :integer, tidying_plan)
  table.copy_all(move)
  expect table.layout.remove("floor").map(cleanup => cleanup.place)
    == [:column("text_1"), :column("int_1"), :column("text_2")]
  expect table.layout.finish_move(move) fails :not_pending
  expect table.layout.add("floor_old", plain(:text(10))) is :overflow(_)
  expect table.values("floor_old").all(value => value is none)
}

test "during the move the name is taken, and the field can't be used" {
  var layout = untidy_table().layout, row = Row { tenant: "acme" }
  _ = layout.add("team", plain(:boolean))
  _ = layout.change("floor", plain(:integer), aside)
  before = json.encode(layout)
  layout = json.decode<Layout>(before)
  expect layout.rename("team", "old") fails :duplicate_field("old")
  expect layout.change("team", plain(:date), aside) fails :duplicate_field("old")
  expect layout.get(row, "old") fails :unknown_field("old")
  expect layout.set(edit row, "old", :text("a")) fails :unknown_field("old")
  expect layout.to_row(Map.of_pairs([("old", :text("a"))])) fails :unknown_field("old")
  expect layout.remove("old") fails :unknown_field("old")
  expect json.encode(layout) == before
}

test "the field comes last, isn't searchable, and is an ordinary one from then on" {
  var layout = empty_layout()
  _ = layout.add("size", searchable(:text(10)))
  move = start(edit layout, "size", searchable(:integer), aside)
  var row = layout.to_row(Map.of_pairs([("size", :text("XL"))]))
  _ = layout.add("later", plain(:text(10)))
  _ = layout.finish_move(move)
  expect layout.fields.keys() == ["size", "later", "old"]
  expect layout.field("old") == Field { definition: plain(:text(10)), place: :column("short") }

  layout.set(edit row, "size", :integer(44))
  layout.rename("old", "label")
  expect layout.get(row, "label") == :text("XL")
  expect layout.add("old", plain(:date)) succeeds
  expect layout.remove("label").map(cleanup => cleanup.place) == [:column("short")]
}

test "the retyped field chooses its place first" {
  var table = untidy_table()
  move = table.start("floor", :text(4), aside)
  expect move.to.place == :column("text_2") and move.to.aside?.place is some(:overflow(_))
}

test "in overflow, the two fields and the next new one each have their own key" {
  var layout = Layout.new("acme", [])
  _ = layout.add("size", plain(:text(10)))
  move = start(edit layout, "size", plain(:integer), aside)
  rows = ["1", "XL"].map(size => layout.to_row(Map.of_pairs([("size", Value.text(size))])))
  _ = layout.add("next", plain(:text(10)))
  _ = layout.finish_move(move)
  expect layout.to_record(rows[0]) == Map.of_pairs([("size", Value.integer(1))])
  expect layout.to_record(rows[1]) == Map.of_pairs([("old", Value.text("XL"))])
}
