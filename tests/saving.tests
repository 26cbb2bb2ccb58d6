import json
import sparecolumns {
  Cleanup, Column, Layout, Move, OverflowKey, Plan, Record, Replacement, Row, Value, last_version,
}
import time
import ./helpers { plain, searchable }

// It has a column that's waiting to be cleared, a searchable field and a field that's moving.
fn busy_layout() -> Layout {
  var layout = Layout.new("acme", [
    Column { name: "i1", kind: :integer, is_indexed: true },
    Column { name: "t1", kind: :text(9) },
  ])
  _ = layout.add("gone", plain(:text(9)))
  _ = layout.add("desk", searchable(:integer))
  _ = layout.add("size", plain(:long_text))
  _ = layout.remove("gone")
  _ = layout.change("size", plain(:decimal))
  layout
}

// Callers have stored this form, so it must stay readable.
const saved_parts: List<Text> = [
  `{"tenant":"acme","version":7,"columns":{`,
  `"i1":{"name":"i1","kind":"integer","is_indexed":true},`,
  `"t1":{"name":"t1","kind":{"text":9},"is_indexed":false}},"fields":{`,
  `"desk":{"definition":{"kind":"integer","is_searchable":true},"place":{"column":"i1"}},`,
  `"size":{"definition":{"kind":"long_text","is_searchable":false},"place":{"overflow":"f5"},`,
  `"target":{"definition":{"kind":"decimal","is_searchable":false},`,
  `"place":{"overflow":"f7"},"since":7}}},"holders":[`,
  `[{"column":"t1"},{"cleanup":6}],[{"column":"i1"},{"field":"desk"}],`,
  `[{"overflow":"f5"},{"field":"size"}],[{"overflow":"f7"},{"field":"size"}]]}`,
]

const saved: Text = saved_parts.join("")

test "a layout is saved with its unfinished jobs" {
  layout = busy_layout()
  expect json.encode(layout) == saved

  loaded = json.decode<Layout>(saved)
  expect loaded.fields == layout.fields
  expect loaded.moves() == layout.moves() and loaded.cleanups() == layout.cleanups()
}

test "altering a column changes only its description and the version in a saved layout" {
  var layout = json.decode<Layout>(saved)
  layout.alter_column(Column { name: "t1", kind: :text(20) })
  expect json.encode(layout) == saved_at(8).replace(`{"text":9}`, `{"text":20}`)
}

test "a saved layout that breaks a rule is refused" {
  (sound, damaged) = each(
    (`"place":{"overflow":"f5"}`, `"place":{"column":"i1"}`),
    (`"place":{"overflow":"f5"}`, `"place":{"overflow":"f7"}`),
    (`"long_text","is_searchable":false`, `"long_text","is_searchable":true`),
    (`"decimal","is_searchable":false`, `"decimal","is_searchable":true`),
    (`"is_indexed":true`, `"is_indexed":false`),
    (`"version":7`, `"version":6`),
    (`"cleanup":6`, `"cleanup":8`),
    (`"since":7`, `"since":8`),
  )
  expect json.decode<Layout>(saved.replace(sound, damaged)) fails json.Error { .. }
}

fn saved_with_holder(holder: Str) -> Text {
  saved.replace(`"holders":[`, `"holders":[` + holder + ",")
}

test "a saved layout can't hold a place that no call could free" {
  damaged = each(
    saved.replace(`{"cleanup":6}`, `{"field":"gone"}`),
    saved.replace(`{"cleanup":6}`, `{"field":"desk"}`),
    saved_with_holder(`[{"overflow":"f1"},{"field":"size"}]`),
  )
  expect json.decode<Layout>(damaged) fails json.Error { .. }
}

test "a saved layout can't ask for a column to be cleared unless it's a spare one" {
  sound = saved_with_holder(`[{"overflow":"f1"},{"cleanup":2}]`)
  expect json.decode<Layout>(sound).cleanups().size == 2

  // In SQL, I1 is the column that desk is in.
  holder = each(`[{"column":"email"},{"cleanup":2}]`, `[{"column":"I1"},{"cleanup":2}]`)
  expect json.decode<Layout>(saved_with_holder(holder)) fails json.Error { .. }
}

fn saved_with_column(name: Str) -> Text {
  saved.replace(
    `"columns":{`,
    `"columns":{"NAME":{"name":"NAME","kind":"date"},`.replace("NAME", name),
  )
}

test "a saved layout can't have two columns that SQL would take for one" {
  expect json.decode<Layout>(saved_with_column("T2")).columns.keys() == ["T2", "i1", "t1"]
  expect json.decode<Layout>(saved_with_column(each("t1", "T1"))) fails json.Error { .. }
}

fn saved_at(version: Int) -> Text { saved.replace(`"version":7`, `"version":` + "{version}") }

test "a saved layout's version has to be one that changes could reach" {
  version = each(-1, Int.min_value(), last_version + 1, Int.max_value())
  empty = json.encode(Layout.new("acme", [])).replace(`"version":0`, `"version":` + "{version}")
  expect json.decode<Layout>(empty) fails json.Error { .. }
}

test "a layout at the last version can be saved and read, and refuses every change" {
  var layout = json.decode<Layout>(saved_at(last_version - 2))
  _ = layout.add("due", plain(:date))
  layout.add_column(Column { name: "d1", kind: :date })
  before = json.encode(layout)
  layout = json.decode<Layout>(before)

  expect layout.add_column(Column { name: "d2", kind: :date }) fails :out_of_versions
  expect layout.alter_column(Column { name: "d1", kind: :integer }) fails :out_of_versions
  expect layout.alter_column(Column { name: "d1", kind: :date }) succeeds
  expect layout.add("new", plain(:date)) fails :out_of_versions
  expect layout.rename("desk", "seat") fails :out_of_versions
  expect layout.change("desk", plain(each(:integer, :date))) fails :out_of_versions
  expect layout.preview("desk", plain(each(:integer, :date))) fails :out_of_versions
  expect layout.improve("due") fails :out_of_versions
  expect layout.improve_all().is_empty()
  expect layout.remove("desk") fails :out_of_versions
  expect layout.finish_move(layout.moves()[0]) fails :out_of_versions
  expect layout.cancel_move(layout.moves()[0]) fails :out_of_versions
  expect layout.confirm_cleared(layout.cleanups()[0]) fails :out_of_versions
  expect json.encode(layout) == before

  record: Record = Map.of_pairs([("desk", Value.integer(4))])
  expect layout.to_record(layout.to_row(record)) == record
}

test "jobs can be sent through a queue" {
  var layout = busy_layout()
  layout.confirm_cleared(json.decode<Cleanup>(json.encode(layout.cleanups()[0])))
  _ = layout.finish_move(json.decode<Move>(json.encode(layout.moves()[0])))
  expect layout.field("size").definition.kind == :decimal
}

// A queue may hold these while the package is upgraded.
test "jobs keep their JSON form" {
  cleanup = `{"tenant":"acme","place":{"column":"t1"},"since":6}`
  move = `{"tenant":"acme","field":"size","from":{"overflow":"f5"},"to":{"definition":`
    + `{"kind":"decimal","is_searchable":false},"place":{"overflow":"f7"},"since":7}}`
  expect json.encode(busy_layout().cleanups()[0]) == cleanup
  expect json.encode(busy_layout().moves()[0]) == move
}

// A member that the reader didn't know would be skipped, and the row would read as empty.
test "a row keeps its JSON form, with each kind of value" {
  stored = `{"tenant":"acme","columns":{"t1":{"text":"é"},"i1":{"integer":-4},`
    + `"b1":{"boolean":true}},"overflow":{"f5":{"decimal":1.500000},"f7":{"date":"2027-01-08"}}}`
  row = Row {
    tenant: "acme",
    columns: Map.of_pairs([("t1", :text("é")), ("i1", :integer(-4)), ("b1", :boolean(true))]),
    overflow: Map.of_pairs([
      (OverflowKey { number: 5 }, :decimal(1.5)),
      (OverflowKey { number: 7 }, :date(time.Date { year: 2027, month: 1, day: 8 })),
    ]),
  }

  expect json.encode(row) == stored
  expect json.decode<Row>(stored) == row
}

test "an overflow map is a JSON object" {
  row = busy_layout().to_row(Map.of_pairs([("size", :text("1.5"))]))
  expect json.encode(row.overflow) == `{"f7":{"decimal":1.500000},"f5":{"text":"1.5"}}`
}

test "any overflow map reads back from JSON" (overflow: Map<OverflowKey, Value>) {
  expect json.decode<Map<OverflowKey, Value>>(json.encode(overflow)) == overflow
}

fn planned_layout() -> Layout {
  var layout = Layout.new("acme", [])
  _ = layout.add("size", plain(:text(9)))
  replacements: List<Replacement> = [
    Replacement { from: :text("n/a"), to: none },
    Replacement { from: :text("S"), to: :integer(1) },
  ]
  _ = layout.change("size", plain(:integer), Plan { trims: true, replacements, misfits: :drop })
  layout
}

const saved_plan_parts: List<Text> = [
  `{"tenant":"acme","version":2,"columns":{},"fields":{`,
  `"size":{"definition":{"kind":{"text":9},"is_searchable":false},"place":{"overflow":"f1"},`,
  `"target":{"definition":{"kind":"integer","is_searchable":false},`,
  `"place":{"overflow":"f2"},"since":2},"conversion":{"trims":true,`,
  `"replacements":[[{"text":"n/a"},null],[{"text":"S"},{"integer":1}]],`,
  `"stops_at_misfits":false}}},"holders":[`,
  `[{"overflow":"f1"},{"field":"size"}],[{"overflow":"f2"},{"field":"size"}]]}`,
]

const saved_plan: Text = saved_plan_parts.join("")

test "a plan is saved with its layout" {
  expect json.encode(planned_layout()) == saved_plan
  expect json.decode<Layout>(saved_plan).fields == planned_layout().fields
}

test "a saved plan can't write a value of the wrong kind, or over the old values" {
  in_place = saved_plan
    .replace(`"kind":"integer"`, `"kind":{"text":5}`)
    .replace(`{"integer":1}`, `{"text":"1"}`)
    .replace(`,[{"overflow":"f2"},{"field":"size"}]`, "")
    .replace("f2", "f1")
  expect json.decode<Layout>(in_place.replace(`"conversion"`, `"ignored"`)) succeeds

  damaged = each(saved_plan.replace(`{"integer":1}`, `{"text":"1"}`), in_place)
  expect json.decode<Layout>(damaged) fails json.Error { .. }
}

const saved_aside_parts: List<Text> = [
  `{"tenant":"acme","version":4,"columns":{"d1":{"name":"d1","kind":"date","is_indexed":false}},`,
  `"fields":{"size":{"definition":{"kind":"long_text","is_searchable":false},`,
  `"place":{"overflow":"f2"},"target":{"definition":{"kind":"date","is_searchable":false},`,
  `"place":{"column":"d1"},"since":3,"aside":{"name":"old","place":{"overflow":"f4"}}},`,
  `"conversion":{"trims":false,"replacements":[],"stops_at_misfits":false}}},"holders":[`,
  `[{"overflow":"f2"},{"field":"size"}],[{"column":"d1"},{"field":"size"}],`,
  `[{"overflow":"f4"},{"field":"size"}]],"aside_names":{"old":"size"}}`,
]

const saved_aside: Text = saved_aside_parts.join("")

test "the field that misfits are set aside in is saved with its layout and its job" {
  var layout = Layout.new("acme", [Column { name: "d1", kind: :date }])
  _ = layout.add("size", plain(:long_text))
  move = layout.change("size", plain(:date), Plan { misfits: :set_aside("old") })
  expect json.encode(layout) == saved_aside
  expect json.decode<Move>(json.encode(json.decode<Layout>(saved_aside).moves()[0])) == move
}

test "a saved layout can't set misfits aside in a place or under a name that isn't their own" {
  unheld = saved_aside.replace(`,[{"overflow":"f4"},{"field":"size"}]`, "")
  damaged = each(
    unheld,
    unheld.replace("f4", "f2"),
    unheld.replace(`{"overflow":"f4"}`, `{"column":"d1"}`),
    saved_aside.replace(`"old"`, `"size"`),
    saved_aside.replace(`{"old":"size"}`, `{}`),
    saved_aside.replace(`{"old":"size"}`, `{"old":"size","other":"size"}`),
  )
  expect json.decode<Layout>(damaged) fails json.Error { .. }
}

test "setting aside takes two versions, and changes nothing if only one is left" {
  plan = Plan { misfits: :set_aside("old") }
  var layout = json.decode<Layout>(saved_at(last_version - 1))
  expect layout.change("desk", plain(:date), plan) fails :out_of_versions
  expect json.encode(layout) == saved_at(last_version - 1)

  layout = json.decode<Layout>(saved_at(last_version - 2))
  _ = layout.change("desk", plain(:date), plan)
  expect layout.version == last_version
}
