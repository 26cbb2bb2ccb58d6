// Runs long random histories on a layout and its rows, beside plain records that follow model.tests
// and know nothing of columns. Jobs advance a row at a time, among writes and other changes.
import json
import random
import sparecolumns {
  Cleanup, Column, Definition, Layout, Move, Place, Plan, Record, Replacement, Row, Value,
}
import ./model {
  kinds, model_allows, model_finish, model_fits, model_holds, model_outcome, samples,
}

const row_count = 3
const names: List<Text> = ["a", "b", "c", "d"]

// There are few, so that they're fought over and reused.
const first_columns: List<Column> = [
  Column { name: "long", kind: :long_text },
  Column { name: "short", kind: :text(1) },
  Column { name: "indexed_text", kind: :text(2), is_indexed: true },
  Column { name: "int", kind: :integer },
  Column { name: "indexed_int", kind: :integer, is_indexed: true },
]

// What a history can do next, and how often compared with the rest.
pub table Step      | weight: Size {
  add               | 2
  remove            | 1
  rename            | 1
  change            | 2
  change_with_plan  | 4
  alter_column      | 7
  improve_all       | 1
  write             | 11
  rewrite           | 1
  advance_move      | 9
  cancel_move       | 1
  advance_cleanup   | 11
  repeat_ended_jobs | 1
  reload            | 1
}

// A job, and the rows that it has been run on.
pub data Progress<Job: Owned> { job: Job, rows_done: Set<Int> = Set() }

pub data World {
  rng: random.Rng,
  // The steps to draw from, each as many times as its weight.
  steps: List<Step>,
  layout: Layout,
  // The table as it's been altered.
  columns: List<Column> = first_columns,
  rows: List<Row>,
  definitions: Map<Text, Definition> = Map(),
  records: List<Record>,
  moves: List<Progress<Move>> = [],
  // The plans of the moves, by field.
  plans: Map<Text, Plan> = Map(),
  cleanups: List<Progress<Cleanup>> = [],
  ended_moves: List<Move> = [],
  ended_cleanups: List<Cleanup> = [],
}

fn World.any_name(edit self) -> Text { names[@rng.below(names.size)] }

fn World.any_definition(edit self) -> Definition {
  Definition { kind: kinds[@rng.below(kinds.size)], is_searchable: @rng.below(3) == 0 }
}

fn World.any_plan(edit self) -> Plan {
  var plan = Plan { trims: @rng.below(2) == 0 }
  for _ in 0..@rng.below(3) {
    from = samples[@rng.below(samples.size)]
    plan.replacements.push(Replacement { from, to: samples.get(@rng.below(samples.size * 2)) })
  }

  plan.misfits = match @rng.below(4) {
    0 => :stop
    1 => :drop
    else => :set_aside(@any_name())
  }

  plan
}

fn World.is_taken(self, name: Str) -> Bool {
  @definitions.has(name) or @plans.any((_, plan) => plan.misfits == :set_aside(name))
}

// Says whether the field is moving, and this value would stop it.
fn World.is_stopped_by(self, name: Str, value: Value?) -> Bool {
  kind = @moves[@move_of(name) else return false].job.to.definition.kind
  @plans[name].misfits is :stop and model_outcome(value, kind, @plans[name]) is :misfit(_)
}

fn World.start(edit self, job: Move, plan: Plan) {
  @moves.push(Progress { job })
  @plans[job.field] = plan
}

fn World.end(edit self, index: Int) {
  job = @moves.remove(index).job
  @plans.swap_remove(job.field)
  @ended_moves.push(job)
}

fn World.move_of(self, name: Str) -> Int? { @moves.find_where(move => move.job.field == name) }

fn World.is_resting(self, name: Str) -> Bool { @definitions.has(name) and @move_of(name) is none }

fn World.queue(edit self, cleanups: [Cleanup]) {
  for job in cleanups { @cleanups.push(Progress { job }) }
}

fn World.add(edit self) {
  name = @any_name()
  definition = @any_definition()
  _ = @layout.add(name, definition) catch _ {
    expect @is_taken(name) or definition.is_searchable
    return
  }

  expect not @is_taken(name)
  @definitions[name] = definition
}

fn World.remove(edit self) {
  name = @any_name()
  if @definitions.swap_remove(name) is none { return }
  @queue(@layout.remove(name))
  if @move_of(name) is some(at) { @end(at) }
  for edit record in @records { record.swap_remove(name) }
}

fn World.rename(edit self) {
  name = @any_name()
  new_name = @any_name()
  if not @is_resting(name) or new_name == name { return }
  if @is_taken(new_name) {
    expect @layout.rename(name, new_name) fails :duplicate_field(_)
    return
  }

  @layout.rename(name, new_name)
  if @definitions.swap_remove(name) is some(definition) { @definitions[new_name] = definition }
  for edit record in @records {
    if record.swap_remove(name) is some(value) { record[new_name] = value }
  }
}

fn World.change(edit self, plan: Plan) {
  name = @any_name()
  definition = @any_definition()
  is_sound = @is_resting(name)
    and model_allows(plan, @definitions[name].kind, definition.kind)
    and not (plan.misfits is :set_aside(aside) and @is_taken(aside))
  var preview = @layout.preview(name, definition, plan) catch _ {
    expect not is_sound or definition.is_searchable
    expect @layout.change(name, definition, plan) fails _
    return
  }

  expect is_sound
  for at, row in @rows {
    expect preview.add(row) == model_outcome(@records[at].get(name), definition.kind, plan)
  }

  started = @layout.change(name, definition, plan)
  expect plan == Plan {} or (started is some(job) and job.to.place != job.from)
  if started is some(job) { @start(job, plan) } else { @definitions[name] = definition }
}

// Lists what the fields and their moves ask of a place.
fn World.demands_on(self, place: Place) -> List<Definition> {
  var demands = @definitions.filter((name, _) => @layout.fields[name].place == place).values()
  for move in @moves {
    if move.job.to.place == place { demands.push(move.job.to.definition) }
    if move.job.to.aside?.place == place {
      demands.push(Definition { kind: @definitions[move.job.field].kind })
    }
  }

  demands
}

fn World.alter_column(edit self) {
  at = @rng.below(@columns.size)
  kind = kinds[@rng.below(kinds.size)]
  column = Column { name: @columns[at].name, kind, is_indexed: @rng.below(3) == 0 }
  version = @layout.version
  if @demands_on(:column(column.name)).all(definition => model_holds(column, definition)) {
    @layout.alter_column(column)
    expect (@layout.version > version) == (column != @columns[at])
    @columns[at] = column
  } else {
    expect @layout.alter_column(column) fails :column_needed_by(_)
    expect @layout.version == version
  }

  expect @layout.columns.values() == @columns
  @check_placing()
}

// A new field goes where it would if just the free columns had been offered, as they are now.
fn World.check_placing(edit self) {
  fresh = Layout.new("acme", @columns.filter(column => @layout.is_free(:column(column.name))))
  definition = @any_definition()
  match fresh.best_place(definition) {
    some(:overflow(_)) => expect @layout.best_place(definition) is some(:overflow(_))
    place => expect @layout.best_place(definition) == place
  }
}

fn World.write(edit self) {
  name = @any_name()
  at = @rng.below(row_count)
  definition = @definitions.get(name) else return
  sample = samples.get(@rng.below(samples.size + 1))
  value = sample else {
    @layout.set(edit @rows[at], name, none)
    @records[at].swap_remove(name)
    return
  }

  if not model_fits(value, definition.kind) or @is_stopped_by(name, value) {
    expect @layout.set(edit @rows[at], name, value) fails _
    return
  }

  @layout.set(edit @rows[at], name, value)
  @records[at][name] = value
}

// Replaces a whole row, as an application does when it saves a form.
fn World.rewrite(edit self) {
  at = @rng.below(row_count)
  @rows[at] = @layout.to_row(@records[at]) catch :cannot_convert(name) {
    expect @is_stopped_by(name, @records[at].get(name))
    return
  }
}

fn World.advance_move(edit self) {
  if @moves.is_empty() { return }
  index = @rng.below(@moves.size)
  move = @moves[index].job
  kind = move.to.definition.kind
  if @moves[index].rows_done.size == row_count {
    @queue(@layout.finish_move(move))
    plan = @plans[move.field]
    @end(index)
    if plan.misfits is :set_aside(aside) {
      @definitions[aside] = Definition { kind: @definitions[move.field].kind }
    }

    @definitions[move.field] = move.to.definition
    for edit record in @records { model_finish(edit record, move.field, kind, plan) }

    return
  }

  at = @rng.below(row_count)
  if @is_stopped_by(move.field, @records[at].get(move.field)) {
    expect @layout.copy_value(edit @rows[at], move) fails :cannot_convert(_)
  } else {
    @layout.copy_value(edit @rows[at], move)
    @moves[index].rows_done.add(at)
  }
}

fn World.cancel_move(edit self) {
  index = @move_of(@any_name()) else return
  @queue(@layout.cancel_move(@moves[index].job))
  @end(index)
}

fn World.advance_cleanup(edit self) {
  if @cleanups.is_empty() { return }
  index = @rng.below(@cleanups.size)
  if @cleanups[index].rows_done.size == row_count {
    cleanup = @cleanups.remove(index).job
    @layout.confirm_cleared(cleanup)
    @ended_cleanups.push(cleanup)
  } else {
    at = @rng.below(row_count)
    @layout.clear(edit @rows[at], @cleanups[index].job)
    @cleanups[index].rows_done.add(at)
  }
}

fn World.repeat_ended_jobs(edit self) {
  for move in @ended_moves {
    expect @layout.copy_value(edit @rows[0], move) fails :not_pending
    expect @layout.finish_move(move) fails :not_pending
  }

  for cleanup in @ended_cleanups {
    expect @layout.clear(edit @rows[0], cleanup) fails :not_pending
    expect @layout.confirm_cleared(cleanup) fails :not_pending
  }
}

pub fn World.step(edit self) {
  match @steps[@rng.below(@steps.size)] {
    :add => @add()
    :remove => @remove()
    :rename => @rename()
    :change => @change(Plan {})
    :change_with_plan => @change(@any_plan())
    :alter_column => @alter_column()
    :improve_all => for job in @layout.improve_all() { @start(job, Plan {}) }
    :write => @write()
    :rewrite => @rewrite()
    :advance_move => @advance_move()
    :cancel_move => @cancel_move()
    :advance_cleanup => @advance_cleanup()
    :repeat_ended_jobs => @repeat_ended_jobs()
    :reload => @layout = json.decode<Layout>(json.encode(@layout))
  }
}

fn World.check(self) {
  for at, row in @rows { expect @layout.to_record(row) == @records[at] }
  expect Map.of_pairs(@layout.fields.map((name, field) => (name, field.definition))) == @definitions
  expect Set.of(@layout.moves()) == Set.of(@moves.map(move => move.job))
  expect Set.of(@layout.cleanups()) == Set.of(@cleanups.map(cleanup => cleanup.job))
  expect @layout.moves().size == @moves.size and @layout.cleanups().size == @cleanups.size

  var taken: List<Place> = @cleanups.map(cleanup => cleanup.job.place)
  for _, field in @layout.fields {
    expect field.place is :column(_) or not field.definition.is_searchable
    taken.push(field.place)
    if field.target is some(target) and target.place != field.place { taken.push(target.place) }
    if field.target is some(target) and target.aside is some(aside) { taken.push(aside.place) }
  }

  // No place is shared, and no column is held for nothing.
  expect Set.of(taken).size == taken.size
  for column in @columns {
    expect @layout.is_free(:column(column.name)) == not taken.has(:column(column.name))
  }
}

pub fn World.new(seed: u32, name: Str = "acme", alters_columns: Bool = false) -> World {
  allowed = Step.all.filter(step => alters_columns or step is not :alter_column)
  World {
    rng: random.new(seed),
    steps: allowed.flat_map(step => List.filled(step.weight, step)),
    layout: Layout.new(name, first_columns),
    rows: List.filled(row_count, Row { tenant: name }),
    records: List.filled(row_count, Record()),
  }
}

fn check_history(take world: World) {
  for _ in 0..600 {
    world.step()
    world.check()
  }
}

// These are two tests because each test has a budget of its own, and one would try half as many
// histories.
test "rows agree with plain records throughout any history" (seed: u32) {
  set_time_limit(120s)
  check_history(World.new(seed))
}

test "rows agree with plain records while their columns are altered" (seed: u32) {
  set_time_limit(120s)
  check_history(World.new(seed, alters_columns: true))
}
