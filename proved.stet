// The rules that span many calls. This file is only here for its proofs, and users can't import it.
//
// A History follows one row through any series of calls, beside the record that its user would
// expect to read. Each method makes the real call, and has to keep the claims below. No call looks
// at more than one row, so what holds for this row holds for all of them.
import json
import ./sparecolumns { Cleanup, Column, Definition, Layout, Move, Place, Record, Row, Value }

pub type History {
  layout: Layout,
  row: Row,
  expected: Record,
  // The jobs that have covered this row. The caller's part is to confirm only these.
  copied: Set<Move>,
  cleared: Set<Cleanup>,
}
  // The row always reads as expected.
  claim @row.tenant == @layout.tenant
  claim every name: Text { @layout.value_in(@row, name) == @expected.get(name) }

  // Each value is of its field's present kind.
  claim every _, field in @layout.fields {
    if @row.at(field.place) is some(value) { field.definition.kind.accepts(value) }
  }

  // A free place has nothing left in it.
  claim every place: Place {
    if @layout.is_free(place) { @row.at(place) is none }
  }

  // Work that a job has done stays done.
  claim every move in @copied {
    move.to.since <= @layout.version
      and if @layout.is_running(move) { is_copied(@row, move) } else { true }
  }
  claim every cleanup in @cleared {
    cleanup.since <= @layout.version
      and if @layout.is_waiting_for(cleanup) { @row.at(cleanup.place) is none } else { true }
  }

spec fn is_copied(row: Row, move: Move) -> Bool {
  value = row.at(move.from) else return row.at(move.to.place) is none
  row.at(move.to.place) is not none
    and row.at(move.to.place) == value.convert(move.to.definition.kind)
}

// Starts from an empty row, which may be inserted at any time. The jobs that are under way may have
// gone past it, so they count as having been run on it.
pub fn History.new(take layout: Layout) -> History {
  row = Row { tenant: layout.tenant }
  (copied, cleared) = (Set.of(layout.moves()), Set.of(layout.cleanups()))
  History { layout, row, expected: Record(), copied, cleared }
}

pub fn History.read(self) -> Record {
  claim succeeds and every name: Text { result.get(name) == @expected.get(name) }

  @layout.to_record(@row)
}

pub fn History.add_column(edit self, column: Column) { @layout.add_column(column) }

// Nothing is added to `expected`, so the new field has to be empty.
pub fn History.add(edit self, name: Str, definition: Definition) {
  _ = @layout.add(name, definition)
}

pub fn History.remove(edit self, name: Str) {
  _ = @layout.remove(name)
  @expected.swap_remove(name)
}

pub fn History.rename(edit self, name: Str, new_name: Str) {
  @layout.rename(name, new_name)
  if @expected.swap_remove(name) is some(value) { @expected[new_name] = value }
}

pub fn History.set(edit self, name: Str, value: Value?) {
  @layout.set(edit @row, name, value)
  if value is some(given) { @expected[name] = given } else { @expected.swap_remove(name) }
}

pub fn History.replace_row(edit self, record: Record) {
  @row = @layout.to_row(record)
  @expected = record
}

pub fn History.change(edit self, name: Str, definition: Definition) {
  _ = @layout.change(name, definition)
}

pub fn History.improve(edit self, name: Str) { _ = @layout.improve(name) }

pub fn History.improve_all(edit self) { _ = @layout.improve_all() }

pub fn History.copy_value(edit self, move: Move) {
  @layout.copy_value(edit @row, move)
  @copied.add(move)
}

pub fn History.finish_move(edit self, move: Move) {
  if not @copied.has(move) { return }
  _ = @layout.finish_move(move)
  value = @expected.get(move.field) else return
  if value.convert(move.to.definition.kind) is some(converted) { @expected[move.field] = converted }
}

pub fn History.cancel_move(edit self, move: Move) { _ = @layout.cancel_move(move) }

pub fn History.clear(edit self, cleanup: Cleanup) {
  @layout.clear(edit @row, cleanup)
  @cleared.add(cleanup)
}

pub fn History.confirm_cleared(edit self, cleanup: Cleanup) {
  if @cleared.has(cleanup) { @layout.confirm_cleared(cleanup) }
}

// The rest say what must never be true of a layout, without using the rules that place its fields.

pub proof fn no_place_is_shared(layout: Layout, a: Text, b: Text, place: Place) {
  require a != b, layout.fields.has(a), layout.fields.has(b)

  claim not (layout.fields[a].occupies(place) and layout.fields[b].occupies(place))
}

pub proof fn searchable_fields_are_indexed(layout: Layout, name: Text) {
  require layout.fields.has(name), layout.fields[name].definition.is_searchable

  claim layout.fields[name].place is :column(column) and layout.columns[column].is_indexed
}

pub proof fn columns_hold_their_values(layout: Layout, name: Text, column: Text, value: Value) {
  require layout.fields.has(name)

  spec field = layout.fields[name]
  claim if field.place == :column(column) and field.definition.kind.accepts(value) {
    layout.columns[column].kind.accepts(value)
  }

  claim if field.target is some(target)
      and target.place == :column(column)
      and target.definition.kind.accepts(value) {
    layout.columns[column].kind.accepts(value)
  }
}

// SQL ignores case in a column's name.
pub proof fn no_sql_column_is_shared(layout: Layout, a: Text, b: Text, x: Text, y: Text) {
  require a != b, layout.fields.has(a), layout.fields.has(b)

  claim if layout.fields[a].occupies(:column(x)) and layout.fields[b].occupies(:column(y)) {
    not x.equals_no_case_ascii(y)
  }
}

// Whatever is written as JSON reads back. So the reader never refuses a layout that calls built.

pub proof fn layouts_read_back(layout: Layout) {
  claim json.is_copy(json.try_decode<Layout>(json.encode(layout)), layout)
}

pub proof fn jobs_and_rows_read_back(move: Move, cleanup: Cleanup, row: Row) {
  claim json.try_decode<Move>(json.encode(move)) == move
  claim json.try_decode<Cleanup>(json.encode(cleanup)) == cleanup
  claim json.try_decode<Row>(json.encode(row)) == row
}
