import json
import sparecolumns { Column, Layout, Misfits, Plan, Problem, Row, Value }
import ./helpers { plain, replacing, searchable, texts }
import ./tables { floor_table }
import ./untidy { reads_as_at_first, roomy_columns, untidy_table }

test "replacements bridge integers and booleans, and a misfit stops the copy or is dropped" {
  var table = untidy_table()
  _ = table.layout.add("paid", plain(:integer))
  for at, paid in [1, 0, 2] {
    table.layout.set(edit table.rows[at], "paid", :integer(paid))
  }

  plan = replacing([(:integer(1), :boolean(true)), (:integer(0), :boolean(false))])

  var stopping = copy table
  stopped = stopping.start("paid", :boolean, plan)
  for at in 0..2 { stopping.layout.copy_value(edit stopping.rows[at], stopped) }
  expect stopping.layout.copy_value(edit stopping.rows[2], stopped) fails :cannot_convert("paid")
  expect stopping.layout.set(edit stopping.rows[0], "paid", :integer(2)) fails :cannot_convert(
    "paid"
  )
  expect stopping.values("paid") == table.values("paid")

  move = table.start("paid", :boolean, Plan { ..plan, misfits: :drop })
  table.copy_all(move)
  _ = table.layout.finish_move(move)
  expect table.values("paid")[..3] == [:boolean(true), :boolean(false), none]
}

test "a field that's shortened with a plan moves, and keeps its long values until the finish" {
  var table = untidy_table()
  move = table.start("floor", :text(4), Plan { misfits: :drop })
  expect move.to.place == :column("text_2")
  table.copy_all(move)
  expect reads_as_at_first(table)

  _ = table.layout.finish_move(move)
  expect table.values("floor") == texts(["12", " 7 ", "n/a", none, " tbd", none, none, none])
}

test "a searchable field can't have a plan unless another indexed column is free" {
  var columns = copy roomy_columns
  columns[0].is_indexed = true
  var layout = Layout.new("acme", columns)
  _ = layout.add("floor", searchable(:text(10)))
  before = json.encode(layout)
  expect layout.preview("floor", searchable(:text(4)), Plan {
    misfits: :drop,
  }) fails :no_indexed_column("floor")

  expect layout.change("floor", searchable(:text(4)), Plan {
    misfits: :drop,
  }) fails :no_indexed_column("floor")

  expect json.encode(layout) == before
}

test "a value is replaced once, however often its row is copied" {
  var table = untidy_table()
  plan = replacing([(:text("12"), :text("n/a")), (:text("n/a"), :text("none"))])
  move = table.start("floor", :text(10), plan)
  for _ in 0..2 { table.copy_all(move) }
  _ = table.layout.finish_move(move)
  expect table.layout.field("floor").place == :column("text_2")
  expect table.values("floor")
    == texts(["n/a", " 7 ", "none", "ground", " tbd", "1,200", "1,200", none])
}

test "a plan that makes no sense is refused, saying why" {
  (plan, problem) = each<(Plan, Problem)>(
    (replacing([(:text("n/a"), none), (:text("n/a"), none)]), Problem.listed_twice(:text("n/a"))),
    (replacing([(:text("n/a"), :text("0"))]), :bad_replacement(:text("0"))),
    (Plan { misfits: :set_aside("floor") }, :duplicate_field("floor")),
    (replacing([(:integer(5), none)]), :never_matches(:integer(5))),
    (replacing([(:text("not available"), none)]), :never_matches(:text("not available"))),
    (Plan { ..replacing([(:text(" tbd"), none)]), trims: true }, :never_matches(:text(" tbd"))),
  )
  var layout = untidy_table().layout, refusals = List<Problem>()
  _ = layout.preview("floor", plain(:integer), plan) catch e { refusals.push(e) }
  _ = layout.change("floor", plain(:integer), plan) catch e { refusals.push(e) }
  expect refusals == [problem, problem]
  expect json.encode(layout) == json.encode(untidy_table().layout)
}

test "a plan that asks for nothing is the same as none" {
  definition = plain(each(:text(4), :text(10), :text(20), :integer))
  var planned = untidy_table().layout, unplanned = untidy_table().layout
  nothing = Plan { trims: false, replacements: [], misfits: :stop }
  expect planned.change("floor", definition, nothing) == unplanned.change("floor", definition)
  expect json.encode(planned) == json.encode(unplanned)
}

test "any other plan moves a field, even one that's lengthened or in overflow" {
  var layout = floor_table(columns: []).layout
  place = layout.field("floor").place
  plan = each(Plan { trims: true }, Plan { misfits: :drop }, replacing([(:text("a"), none)]))
  expect layout.change("floor", plain(:text(20)), plan) is some(move) and move.to.place != place
}

test "a write during the move follows the plan, and still has to fit the old kind" {
  var table = untidy_table()
  plan = Plan { ..replacing([(:text("ground"), :integer(0))]), trims: true, misfits: :drop }
  move = table.start("floor", :integer, plan)
  table.copy_all(move)
  written = texts(["?", "ground ", " 3"])
  for at, value in written { table.layout.set(edit table.rows[at], "floor", value) }
  expect table.values("floor")[..3] == written
  expect table.layout.set(
    edit table.rows[0],
    "floor",
    each(:integer(1), :text("          1")),
  ) fails :does_not_fit("floor")

  _ = table.layout.finish_move(move)
  expect table.values("floor")[..3] == [none, :integer(0), :integer(3)]
}

test "a plan ends with its move" {
  var table = untidy_table()
  first = table.start("floor", :text(10), Plan { trims: true, misfits: :drop })
  table.copy_all(first)
  _ = if each(true, false) {
    table.layout.finish_move(first)
  } else {
    table.layout.cancel_move(first)
  }

  _ = table.start("floor", :integer, Plan {})
  expect table.layout.set(edit table.rows[0], "floor", :text(" 7")) fails :cannot_convert("floor")
}
