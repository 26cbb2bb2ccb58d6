// The rules that span many calls. This file is only here for its proofs, and users can't import it.
//
// It has four parts: History, for any series of calls; laws about a few calls together; what must
// never be true of a layout; and round trips through JSON.
import json
import ./plans { trimmed }
import ./sparecolumns {
  Cleanup, Column, Definition, Field, Kind, Layout, Move, Outcome, Place, Plan, Record, Row, Value,
}

// A History follows one row through any series of calls, beside the record that its user would
// expect to read. Each method makes the real call, and has to keep the claims below. No call looks
// at more than one row, so what holds for this row holds for all of them.
pub type History {
  layout: Layout,
  row: Row,
  expected: Record,
  // The jobs that have covered this row. The caller's part is to confirm only these.
  copied: Set<Move>,
  cleared: Set<Cleanup>,
}
  // The row always reads as expected.
  claim @row.tenant == @layout.tenant
  claim every name: Text { @layout.value_in(@row, name) == @expected.get(name) }

  // Each value is of its field's present kind.
  claim every _, field in @layout.fields {
    if @row.at(field.place) is some(value) { field.definition.kind.accepts(value) }
  }

  // A free place has nothing left in it.
  claim every place: Place {
    if @layout.is_free(place) { @row.at(place) is none }
  }

  // Work that a job has done stays done.
  claim every move in @copied {
    move.to.since <= @layout.version
      and if @layout.is_running(move) { is_copied(@row, @layout.fields[move.field]) } else { true }
  }
  claim every cleanup in @cleared {
    cleanup.since <= @layout.version
      and if @layout.is_waiting_for(cleanup) { @row.at(cleanup.place) is none } else { true }
  }

spec fn is_copied(row: Row, field: Field) -> Bool {
  field.can_carry(row.at(field.place)) and field.is_carried(row, row.at(field.place))
}

// Starts from an empty row, which may be inserted at any time. The jobs that are under way may have
// gone past it, so they count as having been run on it.
pub fn History.new(take layout: Layout) -> History {
  row = Row { tenant: layout.tenant }
  (copied, cleared) = (Set.of(layout.moves()), Set.of(layout.cleanups()))
  History { layout, row, expected: Record(), copied, cleared }
}

pub fn History.read(self) -> Record {
  claim succeeds and every name: Text { result.get(name) == @expected.get(name) }

  // A column that wasn't offered is free, so the row has none.
  prove every name, _ in @row.columns {
    not @layout.is_free(:column(name)) and @layout.columns.has(name)
  }

  @layout.to_record(@row)
}

pub fn History.add_column(edit self, column: Column) { @layout.add_column(column) }

// `expected` is left alone, so the row has to read as it did.
pub fn History.alter_column(edit self, column: Column) { @layout.alter_column(column) }

// Nothing is added to `expected`, so the new field has to be empty.
pub fn History.add(edit self, name: Str, definition: Definition) {
  _ = @layout.add(name, definition)
}

pub fn History.remove(edit self, name: Str) {
  _ = @layout.remove(name)
  @expected.swap_remove(name)
}

pub fn History.rename(edit self, name: Str, new_name: Str) {
  @layout.rename(name, new_name)
  if @expected.swap_remove(name) is some(value) { @expected[new_name] = value }
}

pub fn History.set(edit self, name: Str, value: Value?) {
  @layout.set(edit @row, name, value)
  if value is some(given) { @expected[name] = given } else { @expected.swap_remove(name) }
}

pub fn History.replace_row(edit self, record: Record) {
  @row = @layout.to_row(record)
  @expected = record
}

pub fn History.change(edit self, name: Str, definition: Definition, plan: Plan) {
  _ = @layout.change(name, definition, plan)
}

pub fn History.improve(edit self, name: Str) { _ = @layout.improve(name) }

pub fn History.improve_all(edit self) { _ = @layout.improve_all() }

pub fn History.copy_value(edit self, move: Move) {
  @layout.copy_value(edit @row, move)
  @copied.add(move)
}

pub fn History.finish_move(edit self, move: Move) {
  // A value is gone only if it's been set aside as it was, or its plan replaces it or drops
  // misfits.
  claim if (old @expected).get(move.field) is some(value) and not @expected.has(move.field) {
    (move.to.aside is some(aside) and @expected.get(aside.name) == value)
      or ((old @layout).fields[move.field].conversion is some(conversion)
        and (conversion.replacements.has(if conversion.trims { trimmed(value) } else { value })
          or (move.to.aside is none and not conversion.stops_at_misfits)))
  }

  if not @copied.has(move) { return }
  field = @layout.field(move.field)
  _ = @layout.finish_move(move)
  value = @expected.swap_remove(move.field) else return
  outcome = field.outcome(value, move.to.definition.kind)
  if outcome.new_value() is some(converted) { @expected[move.field] = converted }
  if outcome is :misfit(_) and move.to.aside is some(aside) { @expected[aside.name] = value }
}

pub fn History.cancel_move(edit self, move: Move) { _ = @layout.cancel_move(move) }

pub fn History.clear(edit self, cleanup: Cleanup) {
  @layout.clear(edit @row, cleanup)
  @cleared.add(cleanup)
}

pub fn History.confirm_cleared(edit self, cleanup: Cleanup) {
  if @cleared.has(cleanup) { @layout.confirm_cleared(cleanup) }
}

// These laws are each about a few calls together.

// Previews a change on one row, and then makes it. Returns what the preview said, and whether the
// row stopped the copy.
pub fn preview_and_change(
  edit layout: Layout,
  edit row: Row,
  name: Str,
  definition: Definition,
  plan: Plan,
) -> (Outcome, Bool) {
  proved require layout.fields.get(name) is some(field)
    and if row.at(field.place) is some(value) { field.definition.kind.accepts(value) } else { true }

  spec written = (old layout).value_in(old row, name)
  claim if succeeds { is_outcome_of(result.0, plan, written, definition.kind) }
  claim if succeeds {
    result.1 == (result.0 is :misfit(_) and plan.misfits is :stop)
  }

  claim if succeeds {
    layout.value_in(row, name) == if result.1 { written } else { result.0.new_value() }
  }

  claim if succeeds and plan.misfits is :set_aside(aside) {
    layout.value_in(row, aside) == if result.0 is :misfit(_) { written } else { none }
  }

  claim if (old layout).can_change(name, definition, plan)
      and (old layout).can_take(old row)
      and old layout.version < sparecolumns.last_version - 2 {
    succeeds
  }

  var preview = layout.preview(name, definition, plan)
  outcome = preview.add(row)
  move = layout.change(name, definition, plan) else return (outcome, false)
  layout.copy_value(edit row, move) catch :cannot_convert(_) { return (outcome, true) }
  _ = layout.finish_move(move)
  (outcome, false)
}

// A plan's steps, in terms of the plan as its caller wrote it.
pub spec fn is_outcome_of(outcome: Outcome, plan: Plan, value: Value?, kind: Kind) -> Bool {
  given = value else return outcome is :empty
  tidied = if plan.trims { trimmed(given) } else { given }
  is_listed = any listed in plan.replacements { listed.from == tidied }
  match outcome {
    :empty => false
    :replaced(to) => any listed in plan.replacements { listed.from == tidied and listed.to == to }
    :converted(to) => not is_listed and tidied.convert(kind) == to
    :misfit(misfit) => not is_listed and tidied.convert(kind) is none and misfit == tidied
  }
}

// To SQL, a value is in its column whatever the name's case. So a read has to find it or be
// refused.
pub fn read_in_any_case(layout: Layout, row: Row, name: Str) -> Value? {
  claim if succeeds and layout.fields[name].place is :column(column) {
    every key, value in row.columns {
      if key.equals_no_case_ascii(column) { result == value } else { true }
    }
  }

  layout.get(row, name)
}

// Nor can a cleanup leave it behind.
pub fn clear_in_any_case(layout: Layout, edit row: Row, cleanup: Cleanup) {
  claim if succeeds and cleanup.place is :column(column) {
    every key, _ in row.columns { not key.equals_no_case_ascii(column) }
  }

  layout.clear(edit row, cleanup)
}

// Unless misfits stop it, a move never keeps a record from being saved.
pub proof fn any_old_value_can_be_saved(layout: Layout, name: Text, plan: Plan, value: Value) {
  require layout.fields.has(name), layout.fields[name].follows(plan), plan.misfits is not :stop

  claim layout.can_write(name, value) == layout.fields[name].definition.kind.accepts(value)
}

// A new field's column depends only on how the columns are listed now and which are free. So one
// that was altered is handed out just as if it had been offered that way.
pub proof fn placing_ignores_history(altered: Layout, offered: Layout, definition: Definition) {
  require altered.columns.values() == offered.columns.values()
  require every name, _ in altered.columns {
    altered.is_free(:column(name)) == offered.is_free(:column(name))
  }

  // Only an overflow key may differ, since it comes from the version.
  claim altered.best_place(definition) == offered.best_place(definition)
    or (altered.best_place(definition) is some(:overflow(_))
      and offered.best_place(definition) is some(:overflow(_)))
}

// These say what must never be true of a layout, without using the rules that place its fields.

pub proof fn no_place_is_shared(layout: Layout, a: Text, b: Text, place: Place) {
  require a != b, layout.fields.has(a), layout.fields.has(b)

  claim not (layout.fields[a].occupies(place) and layout.fields[b].occupies(place))
}

pub proof fn searchable_fields_are_indexed(layout: Layout, name: Text) {
  require layout.fields.has(name), layout.fields[name].definition.is_searchable

  claim layout.fields[name].place is :column(column) and layout.columns[column].is_indexed
}

pub proof fn columns_hold_their_values(layout: Layout, name: Text, column: Text, value: Value) {
  require layout.fields.has(name)

  spec field = layout.fields[name]
  claim if field.place == :column(column) and field.definition.kind.accepts(value) {
    layout.columns[column].kind.accepts(value)
  }

  claim if field.target is some(target)
      and target.aside is some(aside)
      and aside.place == :column(column)
      and field.definition.kind.accepts(value) {
    layout.columns[column].kind.accepts(value)
  }

  claim if field.target is some(target)
      and target.place == :column(column)
      and target.definition.kind.accepts(value) {
    layout.columns[column].kind.accepts(value)
  }
}

// SQL ignores case in a column's name.
pub proof fn no_sql_column_is_shared(layout: Layout, a: Text, b: Text, x: Text, y: Text) {
  require a != b, layout.fields.has(a), layout.fields.has(b)

  claim if layout.fields[a].occupies(:column(x)) and layout.fields[b].occupies(:column(y)) {
    not x.equals_no_case_ascii(y)
  }
}

// Whatever is written as JSON reads back. So the reader never refuses a layout that calls built.

pub proof fn layouts_read_back(layout: Layout) {
  claim json.is_copy(json.try_decode<Layout>(json.encode(layout)), layout)
}

pub proof fn jobs_and_rows_read_back(move: Move, cleanup: Cleanup, row: Row) {
  claim json.try_decode<Move>(json.encode(move)) == move
  claim json.try_decode<Cleanup>(json.encode(cleanup)) == cleanup
  claim json.try_decode<Row>(json.encode(row)) == row
}
