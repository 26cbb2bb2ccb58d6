import sparecolumns { Counts, Kind, Misfit, Plan, Value }
import time
import ./helpers { plain, replacing, texts }
import ./tables { floor_table }

fn date(year: Int, month: Int, day: Int) -> Value {
  :date(time.Date.of(year, month, day) else panic("there is no such date"))
}

// The first two are in the year 0, and the others are the first and last dates that SQL has.
const edge_days: List<Str?> = ["0000-01-01", "0000-12-31", "0001-01-01", "9999-12-31"]

test "a preview counts a text in the year 0 as a misfit" {
  table = floor_table(edge_days)
  var preview = table.layout.preview("floor", plain(:date))
  for row in table.rows { _ = preview.add(row) }
  expect preview.counts == Counts { converted: 2, misfits: 2 }
  expect preview.misfits() == [
    Misfit { value: :text("0000-01-01"), count: 1 },
    Misfit { value: :text("0000-12-31"), count: 1 },
  ]
}

test "a text in the year 0 stops a move to a date, or is set aside" {
  var table = floor_table(edge_days)
  stopped = table.start("floor", :date, Plan {})
  expect table.layout.copy_value(edit table.rows[0], stopped) fails :cannot_convert("floor")
  _ = table.layout.cancel_move(stopped)

  move = table.start("floor", :date, Plan { misfits: :set_aside("floor_old") })
  table.copy_all(move)
  _ = table.layout.finish_move(move)
  expect table.values("floor") == [none, none, date(1, 1, 1), date(9999, 12, 31)]
  expect table.values("floor_old") == texts(["0000-01-01", "0000-12-31", none, none])
}

test "a date in the year 0 can be written, read and moved" {
  var table = floor_table()
  _ = table.layout.add("due", plain(:date))
  table.layout.set(edit table.rows[0], "due", date(0, 1, 1))
  expect table.values("due") == [date(0, 1, 1)]

  (kind, plan, expected) = each(
    (Kind.text(10), Plan {}, Value.text("0000-01-01")),
    (Kind.date, Plan { trims: true }, date(0, 1, 1)),
  )
  move = table.start("due", kind, plan)
  table.copy_all(move)
  _ = table.layout.finish_move(move)
  expect table.values("due") == [expected]
}

test "a plan can replace a text with a date in the year 0" {
  var table = floor_table()
  move = table.start("floor", :date, replacing([(:text("12"), date(0, 1, 1))]))
  table.copy_all(move)
  _ = table.layout.finish_move(move)
  expect table.values("floor") == [date(0, 1, 1)]
}
