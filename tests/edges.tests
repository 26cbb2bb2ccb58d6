// Exact answers where several rules meet: which refusal wins, and which keys and jobs come out.
import sparecolumns {
  Aside, Cleanup, Counts, Misfit, OverflowKey, Place, Plan, Problem, Row, Value,
}
import ./helpers { plain, replacing, searchable, start, unindexed }
import ./tables { floor_table }

const setting_aside = Plan { misfits: :set_aside("floor_old") }

fn key(number: Int) -> Place { :overflow(OverflowKey { number }) }

test "a row is refused for the first offered column that's in another case, before its field" {
  layout = floor_table(columns: [unindexed("T1", :text(40)), unindexed("N1", :integer)]).layout
  row = Row { tenant: "acme", columns: Map.of_pairs([("n1", :integer(1)), ("t1", :text("12"))]) }
  expect layout.get(row, each("floor", "gone")) fails :wrong_case("t1")
}

test "removing a field that's being shortened in place gives one cleanup" {
  var table = floor_table()
  expect table.start("floor", :text(5), Plan {}).to.place == :column("text_1")

  cleanups = table.layout.remove("floor")
  expect cleanups.map(cleanup => cleanup.place) == [:column("text_1")]
  expect table.layout.cleanups() == cleanups and table.layout.moves().is_empty()
}

test "a change is refused for its replacements, then its place, then its set-aside name" {
  taken = Plan { misfits: :set_aside("floor") }
  twice = Plan { ..replacing([(:text("n/a"), none), (:text("n/a"), none)]), misfits: taken.misfits }
  (definition, plan, problem) = each(
    (searchable(:integer), twice, Problem.listed_twice(:text("n/a"))),
    (searchable(:integer), taken, Problem.no_indexed_column("floor")),
    (plain(:integer), taken, Problem.duplicate_field("floor")),
  )
  var layout = floor_table().layout, refusals = List<Problem>()
  _ = layout.change("floor", definition, plan) catch e { refusals.push(e) }
  _ = layout.preview("floor", definition, plan) catch e { refusals.push(e) }
  expect refusals == [problem, problem] and layout.version == 3
}

test "in overflow, a move and its misfits take a version and a key each" {
  var layout = floor_table(columns: []).layout
  expect layout.field("floor").place == key(1)

  move = start(edit layout, "floor", plain(:integer), setting_aside)
  expect move.to.place == key(2) and move.to.since == 2
  expect move.to.aside == Aside { name: "floor_old", place: key(3) } and layout.version == 3

  expect layout.cancel_move(move)
    == [key(2), key(3)].map(place => Cleanup { tenant: "acme", place, since: 4 })
  expect layout.add("next", plain(:integer)) == key(5)
}

test "the set-aside field is added even if there was no misfit" {
  var table = floor_table()
  move = table.start("floor", :integer, setting_aside)
  table.copy_all(move)
  _ = table.layout.finish_move(move)
  expect table.layout.fields.keys() == ["floor", "floor_old"]
  expect table.layout.to_record(table.rows[0]) == Map.of_pairs([("floor", Value.integer(12))])
}

test "a change between kinds that share no value starts, and copies only the empty rows" {
  var table = floor_table()
  _ = table.layout.add("paid", plain(:integer))
  table.rows = [table.layout.to_row(Map.of_pairs([("paid", :integer(1))])), Row { tenant: "acme" }]

  var preview = table.layout.preview("paid", plain(:boolean))
  for row in table.rows { _ = preview.add(row) }
  expect preview.counts == Counts { empty: 1, misfits: 1 }
  expect preview.misfits() == [Misfit { value: :integer(1), count: 1 }]

  move = table.start("paid", :boolean, Plan {})
  expect table.layout.copy_value(edit table.rows[0], move) fails :cannot_convert("paid")
  expect table.layout.copy_value(edit table.rows[1], move) succeeds
}

test "a stored value that's too long for its field can be read, but not written" {
  layout = floor_table().layout
  value = Value.text("twelfth floor")
  var row = Row { tenant: "acme", columns: Map.of_pairs([("text_1", value)]) }
  expect layout.to_record(row) == Map.of_pairs([("floor", value)])
  expect layout.set(edit row, "floor", value) fails :does_not_fit("floor")
}
