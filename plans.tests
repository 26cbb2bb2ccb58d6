import time
import ./tests/helpers { replacing }

fn outcome(plan: Plan, value: Value?, kind: Kind) -> Outcome {
  plan.check(:long_text, kind).outcome(value, kind)
}

test "with no plan, a value converts as it always has" (value: Value, kind: Kind) {
  expected: Outcome = if value.convert(kind) is some(to) { :converted(to) } else { :misfit(value) }
  expect outcome(Plan {}, value, kind) == expected
}

test "trimming takes spaces, tabs, carriage returns and line feeds from both ends" {
  plan = Plan { trims: true }
  expect outcome(plan, :text(" \t\r\n12\n\r\t "), :integer) == :converted(:integer(12))
  expect outcome(plan, :text(" a \t b "), :text(5)) == :converted(:text("a \t b"))
  expect outcome(plan, :text(" \n"), :text(1)) == :converted(:text(""))
  expect outcome(plan, :text(" \n"), :integer) == :misfit(:text(""))
  expect outcome(Plan {}, :text(" 12"), :integer) == :misfit(:text(" 12"))
}

test "trimming leaves every other kind of space" {
  space = each("\u{b}", "\u{c}", "\u{0}", "\u{85}", "\u{a0}", "\u{3000}", "\u{feff}")
  expect trimmed(:text(" {space}1{space} ")) == :text("{space}1{space}")
}

test "a match is replaced after trimming, exactly, and even if it could be converted" {
  plan = Plan { ..replacing([(:text("0"), none)]), trims: true }
  expect outcome(plan, :text(each("0", " 0 ")), :decimal) == :replaced(none)
  expect outcome(plan, :text("0.0"), :decimal) == :converted(:decimal(0.0))
  expect outcome(replacing([(:text("n/a"), none)]), :text("N/A"), :integer) == :misfit(:text("N/A"))
}

test "a new value is neither trimmed nor replaced again" {
  plan = Plan { ..replacing([(:text("a"), :text("b")), (:text("b"), :text(" c "))]), trims: true }
  expect outcome(plan, :text("a"), :long_text) == :replaced(:text("b"))
  expect outcome(plan, :text("b"), :long_text) == :replaced(:text(" c "))
}

test "a row without a value isn't a row with an empty text" {
  plan = replacing([(:text(""), :integer(0))])
  expect outcome(plan, none, :integer) == :empty
  expect outcome(plan, :text(""), :integer) == :replaced(:integer(0))
}

test "a value of any kind can be replaced" {
  (kind, value) = each(
    (Kind.integer, Value.integer(-1)),
    (:decimal, :decimal(1.5)),
    (:boolean, :boolean(false)),
    (:date, :date(time.Date { year: 1900, month: 1, day: 1 })),
  )
  plan = Plan { ..replacing([(value, :text("unknown"))]), trims: true }
  expect plan.check(kind, :long_text).outcome(value, :long_text) == :replaced(:text("unknown"))
}

test "an old value can be as long as its field, and have spaces if the plan doesn't trim" {
  expect replacing([(:text("ééé"), none)]).check(:text(3), :integer) succeeds
  expect replacing([(:text("éééé"), none)]).check(:text(3), :integer) fails :never_matches(_)
  expect replacing([(:text(" a "), none)]).check(:text(3), :integer) succeeds
}

test "a new value has to be short enough" {
  expect replacing([(:text("a"), :text("éé"))]).check(:long_text, :text(2)) succeeds
  expect replacing([(:text("a"), :text("abc"))]).check(:long_text, :text(2)) fails :bad_replacement(
    :text("abc")
  )
}
