// Callers that do their part, while other connections use the same database.
import json
import sparecolumns { Cleanup, Column, Layout, Plan, Record, Value }
import ./callers { Reader, Worker, allowed_readers, allowed_workers, layout_name }
import ./helpers { plain }
import ./tables { Table, floor_table }
import ./world { World }

fn floor(value: Value) -> Record { Map.of_pairs([("floor", value)]) }

// Clears the row and confirms that, with a commit after each.
fn clean_up(edit table: Table, cleanup: Cleanup, edit commits: List<Table>) {
  table.layout.clear(edit table.rows[0], cleanup)
  commits.push(table)
  table.layout.confirm_cleared(cleanup)
  commits.push(table)
}

test "a reader that does its part never sees a deleted field's value in a new field" {
  var table = floor_table(), commits: List<Table> = [table]
  cleanup = table.layout.remove("floor")[0]
  commits.push(table)
  clean_up(edit table, cleanup, edit commits)
  expect table.layout.add("pin", plain(:text(10))) == :column("text_1")
  commits.push(table)

  for reader in allowed_readers() {
    if reader.read(commits) is some(record) { expect record == floor(:text("12")) }
  }

  // README.md rules this one out, since one transaction isn't enough, even with a late lock.
  late = Reader { isolation: :read_committed, is_layout_first: false, locks_layout: true }
  expect late.read(commits) == Map.of_pairs([("pin", Value.text("12"))])
}

test "a reader that does its part never loses sight of a field that's moved" {
  var table = floor_table(), commits: List<Table> = [table]
  move = table.start("floor", :integer, Plan {})
  commits.push(table)
  table.copy_all(move)
  commits.push(table)
  cleanup = table.layout.finish_move(move)[0]
  commits.push(table)
  clean_up(edit table, cleanup, edit commits)

  for reader in allowed_readers() {
    if reader.read(commits) is some(record) { expect record == floor(:text("12")) }
  }
}

test "a move copies the row of a writer that its change waited for" {
  var table = floor_table()
  table.rows.push(table.layout.to_row(floor(:text("7"))))
  _ = table.start("floor", :integer, Plan {})
  var uncommitted = copy table
  each(allowed_workers()).run_jobs(edit table)
  expect table.values("floor") == [:integer(12), :integer(7)]

  // README.md rules this one out.
  Worker { isolation: :repeatable_read, commits_first: false }.run_jobs(edit uncommitted)
  expect uncommitted.values("floor") == [:integer(12), none]
}

// Each way to start a job.
type Start = change | set_aside | improve | improve_all | remove | finish_move | cancel_move

test "no job misses a row that was inserted while the call that started it waited" {
  start = each(Start.all)
  var table = floor_table()
  table.layout.add_column(Column { name: "text_2", kind: :text(10) })
  if start is :finish_move | :cancel_move {
    table.copy_all(table.start("floor", :integer, Plan {}))
  }

  table.rows.push(table.layout.to_row(floor(:text("12"))))
  match start {
    :change => _ = table.start("floor", :integer, Plan {})
    :set_aside => _ = table.start("floor", :boolean, Plan { misfits: :set_aside("floor_old") })
    :improve => _ = table.layout.improve("floor")
    :improve_all => _ = table.layout.improve_all()
    :remove => _ = table.layout.remove("floor")
    :finish_move => _ = table.layout.finish_move(table.layout.moves()[0])
    :cancel_move => _ = table.layout.cancel_move(table.layout.moves()[0])
  }

  each(allowed_workers()).run_jobs(edit table)

  // New fields take all the free columns, and would show whatever was left in them.
  for name, column in copy table.layout.columns { _ = table.layout.add(name, plain(column.kind)) }
  expect table.layout.to_record(table.rows[1]) == table.layout.to_record(table.rows[0])
}

test "one tenant's two tables refuse each other's cleanups and rows" {
  (own, other) = each(("orders", "contacts"), ("contacts", "orders"))
  var table = floor_table(name: layout_name("acme", own))
  var neighbor = floor_table(name: layout_name("acme", other))
  cleanups = table.layout.remove("floor")
  foreign = neighbor.layout.remove("floor")[0]

  expect table.layout.confirm_cleared(foreign) fails :not_pending
  expect table.layout.cleanups() == cleanups
  expect table.layout.to_record(neighbor.rows[0]) fails :wrong_tenant(_)
  expect table.layout.clear(edit neighbor.rows[0], cleanups[0]) fails :wrong_tenant(_)
}

test "a saved layout can be given a name of its own, and goes on with its jobs" {
  var table = floor_table(name: "acme")
  queued = table.layout.remove("floor")[0]
  saved = json.encode(table.layout).replace(`"tenant":"acme"`, `"tenant":"acme/orders"`)
  var layout = json.decode<Layout>(saved)
  expect layout.confirm_cleared(queued) fails :not_pending
  expect layout.cleanups() == [Cleanup { ..queued, tenant: "acme/orders" }]
}

test "a reader gets a record that its row had while it read, whatever else is going on" (
  seed: u32,
) {
  set_time_limit(120s)
  var world = World.new(seed)
  for _ in 0..10 {
    var states = List<Table>(), records = List<Record>()
    for _ in 0..=world.rng.below(80) {
      world.step()
      states.push(Table { layout: world.layout, rows: world.rows })
      records.push(world.records[0])
    }

    for reader in allowed_readers() {
      if reader.read(states) is some(record) { expect records.has(record) }
    }
  }
}

test "a layout takes no job or row of another tenant or table, even with the same history" (
  seed: u32,
) {
  set_time_limit(120s)
  (tenant, table) = each(("acme", "contacts"), ("globex", "orders"))
  var world = World.new(seed, layout_name("acme", "orders"))
  var twin = World.new(seed, layout_name(tenant, table))
  for _ in 0..100 {
    world.step()
    twin.step()
    for move in twin.layout.moves() {
      expect world.layout.copy_value(edit world.rows[0], move) fails :not_pending
      expect world.layout.finish_move(move) fails :not_pending
      expect world.layout.cancel_move(move) fails :not_pending
    }

    for cleanup in twin.layout.cleanups() {
      expect world.layout.clear(edit world.rows[0], cleanup) fails :not_pending
      expect world.layout.confirm_cleared(cleanup) fails :not_pending
    }

    expect world.layout.to_record(twin.rows[0]) fails :wrong_tenant(_)
  }
}
