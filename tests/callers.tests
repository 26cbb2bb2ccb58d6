// What "Your part" in README.md lets a caller do, and what Postgres then shows it. This stands in
// for both, so change it whenever those duties change.
import sparecolumns { Record }
import ./tables { Table }

pub fn layout_name(tenant: Str, table: Str) -> Text { "{tenant}/{table}" }

pub type Isolation = read_committed | repeatable_read

// One transaction that selects the layout and a row. To lock is to select `FOR SHARE`.
pub data Reader { isolation: Isolation, is_layout_first: Bool, locks_layout: Bool }

pub fn allowed_readers() -> List<Reader> {
  var readers = List<Reader>()
  for isolation in Isolation.all {
    for is_layout_first in [false, true] {
      for locks_layout in [true, false] {
        readers.push(Reader { isolation, is_layout_first, locks_layout })
      }
    }
  }

  // It reads from one snapshot, or locks the layout before it reads the row.
  readers.filter(reader => {
    reader.isolation is :repeatable_read or (reader.locks_layout and reader.is_layout_first)
  })
}

// Reads the first row. The database is in the first of these states at the reader's first select,
// and other connections try to commit the rest before its second. Returns none if Postgres refuses
// the transaction.
pub fn Reader.read(self, states: [Table]) -> Record? {
  first = states[0]
  var second = states[states.size - 1]
  if @locks_layout and states.find_where(s => s.layout.version > first.layout.version) is some(at) {
    // The change of layout waits for the reader, and so does all that follows it.
    if @is_layout_first { second = states[at - 1] }
    if not @is_layout_first and @isolation is :repeatable_read { return none }
  }

  if @isolation is :repeatable_read { second = first }
  if @is_layout_first { return first.layout.to_record(second.rows[0]) }
  second.layout.to_record(first.rows[0])
}

// Changes the layout, and then runs the jobs that this gives it, in the same transaction or after
// a commit.
pub data Worker { isolation: Isolation, commits_first: Bool }

pub fn allowed_workers() -> List<Worker> {
  Isolation.all.map(isolation => Worker { isolation, commits_first: true })
}

// Runs the pending jobs on every row that it can select, and confirms them. The change that started
// them had to wait for a writer that held the layout, and was inserting the table's last row.
pub fn Worker.run_jobs(self, edit table: Table) {
  has_older_snapshot = @isolation is :repeatable_read and not @commits_first
  visible = if has_older_snapshot { table.rows.size - 1 } else { table.rows.size }
  for move in table.layout.moves() {
    for edit row in table.rows[..visible] { table.layout.copy_value(edit row, move) }
    _ = table.layout.finish_move(move)
  }

  for cleanup in table.layout.cleanups() {
    for edit row in table.rows[..visible] { table.layout.clear(edit row, cleanup) }
    table.layout.confirm_cleared(cleanup)
  }
}
