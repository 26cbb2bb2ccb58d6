test "a text's length is counted in characters" {
  expect Kind.text(3).accepts(:text(""))
  expect Kind.text(3).accepts(:text("åß😀"))
  expect not Kind.text(3).accepts(:text("abcd"))
  expect Kind.long_text.accepts(:text("a".repeat(100_000)))
}

test "a text fits up to its limit, and no further" {
  limit = each(1, 10, 255, 256, 65_535)
  letter = each("a", "😀")
  expect Kind.text(limit).accepts(:text(letter.repeat(limit)))
  expect not Kind.text(limit).accepts(:text(letter.repeat(limit + 1)))
}

test "a value belongs to one kind" {
  kinds: List<Kind> = [:long_text, :integer, :decimal, :boolean, :date]
  day = time.Date { year: 2027, month: 1, day: 8 }
  samples: List<Value> = [:text("1"), :integer(1), :decimal(1.0), :boolean(true), :date(day)]
  for i, kind in kinds {
    for j, value in samples { expect kind.accepts(value) == (i == j) }
  }
}

test Kind.includes {
  :text(10), :text(10)   => true
  :text(10), :text(11)   => false
  :long_text, :text(999) => true
  :text(999), :long_text => false
  :date, :date           => true
  :decimal, :integer     => false
  :long_text, :integer   => false
}

const leap_day = time.Date { year: 2028, month: 2, day: 29 }

test Value.convert {
  :integer(-42), :text(3)     => :text("-42")
  :integer(-42), :text(2)     => none
  :integer(100), :decimal     => :decimal(100.0)
  :integer(1 << 60), :decimal => none
  :integer(1), :boolean       => none
  :integer(20280229), :date   => none
  :decimal(100.0), :integer   => :integer(100)
  :decimal(2.5), :integer     => none
  :decimal(-0.25), :long_text => :text("-0.25")
  :boolean(true), :long_text  => :text("true")
  :date(leap_day), :text(10)  => :text("2028-02-29")
  :text("abc"), :text(2)      => none
  :text("42"), :integer       => :integer(42)
  :text("1.50"), :decimal     => :decimal(1.5)
  :text("false"), :boolean    => :boolean(false)
  :text("yes"), :boolean      => none
  :text("2028-02-29"), :date  => :date(leap_day)
  :text("2027-02-29"), :date  => none
}

test "text that would lose something as a number isn't converted" {
  text = each("", " 1", "007", "+44", "-0", "1e3", "1,000", "1.0.5", "0.1234567", "9".repeat(19))
  expect Value.text(text).convert(each(:integer, :decimal)) is none
}

test "only a boolean's or a date's own spelling converts to one" {
  text = each("", "TRUE", "False", "true ", "t", "0", "2027-01-08T09:30", "2027-01-08 ", "2027-1-8")
  expect Value.text(text).convert(each(:boolean, :date)) is none
}

test "a decimal never becomes a boolean or a date, or comes from one" (
  number: Number,
  day: time.Date,
) {
  sample: Number = each(number, 0.0, 1.0, 20270108.0)
  expect Value.decimal(sample).convert(each(:boolean, :date)) is none
  expect each(Value.boolean(true), :boolean(false), :date(day)).convert(:decimal) is none
}

// The millionths that a text spells, worked out a digit at a time. It's only for short texts.
fn plain_units(text: Str) -> Int? {
  (whole, point) = text.trim_prefix("-").cut('.')
  fraction = point else "0"
  if whole.is_empty() or fraction.is_empty() { return none }
  if whole != "0" and whole.starts_with("0") { return none }

  var units = 0, worth = 1_000_000
  for digit in whole.bytes { units = units * 10 + Int(try digit.to_digit(10)) * worth }
  for digit in fraction.bytes {
    worth /= 10
    if worth == 0 and digit != '0' { return none }
    units += Int(try digit.to_digit(10)) * worth
  }

  if not text.starts_with("-") { units } else if units > 0 { -units } else { none }
}

test "a text becomes a decimal only if it plainly spells one" {
  var texts: List<Text> = [""]
  for _ in 0..5 {
    texts = texts.flat_map(start => ["0", "5", ".", "-", "+", "e", " "].map(end => "{start}{end}"))
    for text in texts {
      for spelled in [text, "1.0000{text}"] {
        expected = plain_units(spelled).map(units => Value.decimal(Number.units(units)))
        expect (spelled, Value.text(spelled).convert(:decimal)) == (spelled, expected)
      }
    }
  }
}

test "a decimal becomes its shortest exact text, or nothing" (number: Number) {
  (whole, part) = (i128(number.units).abs() / 1_000_000, (number.units % 1_000_000).abs())
  var text = "{if number.units < 0 { "-" } else { "" }}{whole}.{part.zero_pad(6)}"
  while text.ends_with("0") { _ = text.pop() }
  if text.ends_with(".") { _ = text.pop() }

  expect Value.decimal(number).convert(:long_text) == :text(text)
  for limit in 1..=22 {
    expected: Value? = if limit >= text.size { :text(text) } else { none }
    expect Value.decimal(number).convert(:text(limit)) == expected
  }
}

test "the largest numbers convert, and the next ones don't" {
  expect Value.text("9223372036854.775807").convert(:decimal)
    == :decimal(Number.units(Int.max_value()))
  expect Value.text("-9223372036854.775808").convert(:decimal)
    == :decimal(Number.units(Int.min_value()))
  expect Value.text(each("9223372036854.775808", "-9223372036854.775809")).convert(:decimal) is none
  expect Value.integer(9_223_372_036_854).convert(:decimal) == :decimal(9_223_372_036_854.0)
  expect Value.integer(9_223_372_036_855).convert(:decimal) is none
}

test "every value survives a trip through text, but for a date in the year 0" (value: Value) {
  expected: Value? = if value is :date(date) and date.year == 0 { none } else { value }
  kinds: List<Kind> = [:long_text, :integer, :decimal, :boolean, :date]
  for kind in kinds.filter(kind => kind.accepts(value)) {
    expect value.convert(:long_text)?.convert(kind) == expected
  }
}

test "an integer and a decimal convert only if they are equal" (whole: Int, number: Number) {
  units = whole.checked_mul(1_000_000)
  expect Value.integer(whole).convert(:decimal) == units.map(n => Value.decimal(Number.units(n)))

  is_whole = number.units % 1_000_000 == 0
  expected: Value? = if is_whole { :integer(number.units / 1_000_000) } else { none }
  expect Value.decimal(number).convert(:integer) == expected
}

test "a value prints as its spelling" {
  expect "{Value.decimal(2.5)} on {Value.date(leap_day)}" == "2.5 on 2028-02-29"
}
