test "a text's length is counted in characters" {
  expect Kind.text(3).accepts(:text(""))
  expect Kind.text(3).accepts(:text("åß😀"))
  expect not Kind.text(3).accepts(:text("abcd"))
  expect Kind.long_text.accepts(:text("a".repeat(100_000)))
}

test "a value belongs to one kind" {
  kinds: List<Kind> = [:long_text, :integer, :decimal, :boolean, :date]
  day = time.Date { year: 2027, month: 1, day: 8 }
  samples: List<Value> = [:text("1"), :integer(1), :decimal(1.0), :boolean(true), :date(day)]
  for i, kind in kinds {
    for j, value in samples { expect kind.accepts(value) == (i == j) }
  }
}

test Kind.includes {
  :text(10), :text(10)   => true
  :text(10), :text(11)   => false
  :long_text, :text(999) => true
  :text(999), :long_text => false
  :date, :date           => true
  :decimal, :integer     => false
  :long_text, :integer   => false
}

const leap_day = time.Date { year: 2028, month: 2, day: 29 }

test Value.convert {
  :integer(-42), :text(3)     => :text("-42")
  :integer(-42), :text(2)     => none
  :integer(100), :decimal     => :decimal(100.0)
  :integer(1 << 60), :decimal => none
  :integer(1), :boolean       => none
  :integer(20280229), :date   => none
  :decimal(100.0), :integer   => :integer(100)
  :decimal(2.5), :integer     => none
  :decimal(-0.25), :long_text => :text("-0.25")
  :boolean(true), :long_text  => :text("true")
  :date(leap_day), :text(10)  => :text("2028-02-29")
  :text("abc"), :text(2)      => none
  :text("42"), :integer       => :integer(42)
  :text("1.50"), :decimal     => :decimal(1.5)
  :text("false"), :boolean    => :boolean(false)
  :text("yes"), :boolean      => none
  :text("2028-02-29"), :date  => :date(leap_day)
  :text("2027-02-29"), :date  => none
}

test "text that would lose something as a number isn't converted" {
  text = each("", " 1", "007", "+44", "-0", "1e3", "1,000", "1.0.5", "0.1234567", "9".repeat(19))
  expect Value.text(text).convert(each(:integer, :decimal)) is none
}

test "every value survives a trip through text" (value: Value) {
  kinds: List<Kind> = [:long_text, :integer, :decimal, :boolean, :date]
  for kind in kinds.filter(kind => kind.accepts(value)) {
    expect value.convert(:long_text)?.convert(kind) == value
  }
}

test "an integer and a decimal convert only if they are equal" (whole: Int, number: Number) {
  units = whole.checked_mul(1_000_000)
  expect Value.integer(whole).convert(:decimal) == units.map(n => Value.decimal(Number.units(n)))

  is_whole = number.units % 1_000_000 == 0
  expected: Value? = if is_whole { :integer(number.units / 1_000_000) } else { none }
  expect Value.decimal(number).convert(:integer) == expected
}

test "a value prints as its spelling" {
  expect "{Value.decimal(2.5)} on {Value.date(leap_day)}" == "2.5 on 2028-02-29"
}
