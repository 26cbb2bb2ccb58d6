test "a text's length is counted in characters" {
  expect Kind.text(3).accepts(:text(""))
  expect Kind.text(3).accepts(:text("åß😀"))
  expect not Kind.text(3).accepts(:text("abcd"))
  expect Kind.long_text.accepts(:text("a".repeat(100_000)))
}

test "a value belongs to one kind" {
  kinds: List<Kind> = [:long_text, :integer, :decimal, :boolean, :date]
  day = time.Date { year: 2027, month: 1, day: 8 }
  samples: List<Value> = [:text("1"), :integer(1), :decimal(1.0), :boolean(true), :date(day)]
  for i, kind in kinds {
    for j, value in samples { expect kind.accepts(value) == (i == j) }
  }
}

test Kind.includes {
  :text(10), :text(10)   => true
  :text(10), :text(11)   => false
  :long_text, :text(999) => true
  :text(999), :long_text => false
  :date, :date           => true
  :decimal, :integer     => false
  :long_text, :integer   => false
}
