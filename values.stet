// The types that fields and columns have, and the values that they hold.
import json { Json }
import time

// The most characters that a text may have. It counts Unicode code points, as varchar(n) does.
pub type Length = Int where it >= 1

pub type Number = Decimal(6)

// `long_text` is text of any length.
pub type Kind = text(Length) | long_text | integer | decimal | boolean | date
pub Kind is Json

pub type Value = text(Text) | integer(Int) | decimal(Number) | boolean(Bool) | date(time.Date)
pub Value is Json { is_saved = true }

pub fn Kind.accepts(self, value: Value) -> Bool {
  // The other claims rely on this function. No value is refused but for its kind or its length.
  claim result == match value {
    :text(text) => self is :long_text or (self is :text(limit) and text.char_count() <= limit)
    :integer(_) => self is :integer
    :decimal(_) => self is :decimal
    :boolean(_) => self is :boolean
    :date(_) => self is :date
  }

  match self {
    :text(limit) => value is :text(text) and text.char_count() <= limit
    :long_text => value is :text(_)
    :integer => value is :integer(_)
    :decimal => value is :decimal(_)
    :boolean => value is :boolean(_)
    :date => value is :date(_)
  }
}

// Says whether every value of the other kind is also one of this kind.
pub fn Kind.includes(self, other: Kind) -> Bool {
  claim if result {
    every value: Value {
      if other.accepts(value) { @accepts(value) }
    }
  }

  claim if self == other { result }
  claim if other is :text(_) and self is :long_text { result }
  claim if other is :text(length) and self is :text(limit) { result == (length <= limit) }
  claim if other is :long_text { result == (self is :long_text) }

  match other {
    :text(length) => self is :long_text or (self is :text(limit) and length <= limit)
    :long_text | :integer | :decimal | :boolean | :date => self == other
  }
}

// Returns the value as it would be after its field changed to this kind, or none if the kind can't
// hold it exactly. Nothing is cut short or rounded.
pub fn Value.convert(self, kind: Kind) -> Value? {
  claim if result is some(converted) { kind.accepts(converted) }
  claim if kind.accepts(self) { result == self }

  // A conversion never makes a date that SQL doesn't have.
  claim if self is not :date(_) and result is some(:date(date)) { 1 <= date.year <= 9999 }

  // Otherwise the result is the value of that kind that's written just as this one is, if any is.
  claim if self is not :decimal(_) and kind is not :decimal {
    every other: Value {
      is_ruled_out = self is :text(_) and other is :date(date) and date.year == 0
      (result == other)
        == (kind.accepts(other) and other.written() == @written() and not is_ruled_out)
    }
  }

  // std claims nothing about `without_trailing_zeros`, so the rest of a decimal's rule is tested.
  claim if self is :text(text) and result is some(:decimal(number)) { Number.read(text) == number }

  if kind.accepts(self) { return self }
  converted = try kind.parse(@spelling())
  if kind.accepts(converted) { converted } else { none }
}

// A value's exact bytes as text. It's separate from `spelling`, so that one slip can't change both.
pub spec fn Value.written(self) -> [u8] {
  match self {
    :text(text) => text.bytes
    :integer(number) => signed_decimal(number)
    :decimal(number) => fixed_point_text(number.units, 6)
    :boolean(is_set) => if is_set { "true".bytes } else { "false".bytes }
    :date(date) => time.date_text(date)
  }
}

pub Value is Shown {
  fn text(self) -> Text { @spelling() }
}

fn Value.spelling(self) -> Text {
  match self {
    :text(text) => text
    :integer(number) => "{number}"
    :decimal(number) => number.text().without_trailing_zeros()
    :boolean(is_set) => "{is_set}"
    :date(date) => "{date}"
  }
}

// A number has to be spelled as it would be printed, apart from zeros that end a fraction. Text
// such as "007" or "+44" is probably a code, which would lose a part of itself as a number.
fn Kind.parse(self, text: Str) -> Value? {
  match self {
    :text(_) | :long_text => :text(text)
    :integer => {
      value = Value.integer(try text.to_int())
      if value.spelling() == text { value } else { none }
    }
    :decimal => {
      value = Value.decimal(try Number.read(text))
      if value.spelling() == text.without_trailing_zeros() { value } else { none }
    }
    :boolean => if text == "true" or text == "false" { :boolean(text == "true") } else { none }
    :date => {
      date = try time.Date.parse(text)
      if date.year >= 1 { :date(date) } else { none }  // SQL has no year 0.
    }
  }
}
