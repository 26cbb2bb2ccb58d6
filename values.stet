// The types that fields and columns have, and the values that they hold.
import json { Json }
import time

// The most characters that a text may have. It counts Unicode code points, as varchar(n) does.
pub type Length = Int where it >= 1

pub type Number = Decimal(6)

// `long_text` is text of any length.
pub type Kind = text(Length) | long_text | integer | decimal | boolean | date
pub Kind is Json

pub type Value = text(Text) | integer(Int) | decimal(Number) | boolean(Bool) | date(time.Date)
pub Value is Json

pub fn Kind.accepts(self, value: Value) -> Bool {
  match self {
    :text(limit) => value is :text(text) and text.char_count() <= limit
    :long_text => value is :text(_)
    :integer => value is :integer(_)
    :decimal => value is :decimal(_)
    :boolean => value is :boolean(_)
    :date => value is :date(_)
  }
}

// Says whether every value of the other kind is also one of this kind.
pub fn Kind.includes(self, other: Kind) -> Bool {
  claim if result {
    every value: Value {
      if other.accepts(value) { @accepts(value) }
    }
  }

  match other {
    :text(length) => self is :long_text or (self is :text(limit) and length <= limit)
    :long_text | :integer | :decimal | :boolean | :date => self == other
  }
}
