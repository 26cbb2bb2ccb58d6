// Translating a record takes time in proportion to its size, though its row's names are checked.
import sparecolumns { Column, Definition, Layout, Record }

const width = 5_000

// The least of several tries, since other work on the machine only ever adds time.
fn time_of(work: fn() -> Record) -> Duration {
  var least = 1h
  for _ in 0..10 {
    start = Clock.monotonic()
    if work().size != width { panic("the record lost a field") }
    least = min(least, Clock.monotonic() - start)
  }

  least
}

fn main() -> u8 {
  columns = List.filled_by(width, n => Column { name: "T{n}", kind: :integer })
  var layout = Layout.new("acme/orders", columns), record = Record()
  for n in 0..width {
    _ = layout.add("field_{n}", Definition { kind: :integer })
    record["field_{n}"] = :integer(n)
  }

  copying = time_of(() => Map.of_pairs(record.map((name, value) => (name, value))))
  translating = time_of(() => {
    var row = layout.to_row(record) catch problem { panic("{problem}") }
    for n in 0..width { row.columns["other_{n}"] = :integer(n) }
    layout.to_record(row) catch problem { panic("{problem}") }
  })

  // It takes about ten times as long, and comparing each pair of names would take hundreds.
  Console.print("copying took {copying}, and translating {translating}")
  if translating < copying * 50 { 0 } else { 1 }
}
