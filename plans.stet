// What becomes of each value when its field is changed.
import json { Json }
import ./problem { Problem }
import ./values { Kind, Value }

// What a caller asks to be done with untidy values. `Plan {}` asks for nothing.
pub data Plan {
  trims: Bool = false,
  replacements: List<Replacement> = [],
  misfits: Misfits = :stop,
}

// An old value, as trimming leaves it, and the new value that it becomes, if any.
pub data Replacement { from: Value, to: Value? }

// What's done with a value that has no replacement and can't be converted. To set it aside is to
// keep it in a new field with this name.
pub type Misfits = stop | drop | set_aside(Text)

// What a plan makes of one row's value. A misfit is given as trimming left it.
pub type Outcome = empty | converted(Value) | replaced(Value?) | misfit(Value)

// Returns the value that the changed field has.
pub fn Outcome.new_value(self) -> Value? {
  // The other claims rely on this function.
  claim every value: Value {
    (result == value) == (self == :converted(value) or self == :replaced(value))
  }

  match self {
    :converted(value) => value
    :replaced(value) => value
    :empty | :misfit(_) => none
  }
}

// A plan that has been checked, in a form that's quick to apply however many replacements it has.
pub data Conversion {
  trims: Bool = false,
  replacements: Map<Value, Value?> = Map(),
  stops_at_misfits: Bool = true,
}

pub Conversion is Json

// What a move without a plan does: it converts each value, and stops at a misfit.
pub const no_plan = Conversion {}

// Checks a plan for a change between these kinds.
internal fn Plan.check(self, from: Kind, to: Kind) -> Conversion fails Problem {
  claim succeeds == @suits(from, to)
  claim if succeeds { result.follows(self) and result.replacements_fit(to) }

  var conversion = Conversion { trims: @trims, stops_at_misfits: @misfits is :stop }
  for replacement in @replacements {
    old_value = replacement.from
    if conversion.replacements.has(old_value) { fail Problem.listed_twice(old_value) }
    if not from.accepts(old_value) or conversion.tidy(old_value) != old_value {
      fail Problem.never_matches(old_value)
    }

    if replacement.to is some(new_value) and not to.accepts(new_value) {
      fail Problem.bad_replacement(new_value)
    }

    conversion.replacements[old_value] = replacement.to
  }

  conversion
}

pub spec fn Plan.suits(self, from: Kind, to: Kind) -> Bool {
  @replacements.all_distinct(replacement => replacement.from)
    and every replacement in @replacements {
      from.accepts(replacement.from)
        and (not @trims or trimmed(replacement.from) == replacement.from)
        and if replacement.to is some(value) { to.accepts(value) } else { true }
    }
}

// Says whether this has just the steps that the plan asks for.
pub spec fn Conversion.follows(self, plan: Plan) -> Bool {
  @trims == plan.trims
    and @stops_at_misfits == (plan.misfits is :stop)
    and (every listed in plan.replacements {
      @replacements.has(listed.from) and @replacements[listed.from] == listed.to
    })
    and every from, _ in @replacements {
      any listed in plan.replacements { listed.from == from }
    }
}

pub fn Conversion.replacements_fit(self, kind: Kind) -> Bool {
  @replacements.all((_, to) => if to is some(value) { kind.accepts(value) } else { true })
}

// Takes a row's value through the steps.
pub fn Conversion.outcome(self, value: Value?, kind: Kind) -> Outcome {
  claim (result is :empty) == (value is none)
  claim if value is some(given) {
    tidied = if @trims { trimmed(given) } else { given }
    match result {
      :empty => false
      :replaced(to) => @replacements.has(tidied) and @replacements[tidied] == to
      :converted(to) => not @replacements.has(tidied) and tidied.convert(kind) == to
      :misfit(misfit) =>
        not @replacements.has(tidied) and tidied.convert(kind) is none and misfit == tidied
    }
  }

  claim if @replacements_fit(kind) and result.new_value() is some(to) { kind.accepts(to) }

  tidied = @tidy(value else return :empty)
  if @replacements.get(tidied) is some(to) { return :replaced(to) }
  if tidied.convert(kind) is some(to) { :converted(to) } else { :misfit(tidied) }
}

fn Conversion.tidy(self, value: Value) -> Value {
  if @trims { trimmed(value) } else { value }
}

// std's `trim` would remove form feeds too.
const blanks = ascii_set(" \t\r\n")

pub fn trimmed(value: Value) -> Value {
  claim if value is :text(text) {
    result is :text(kept) and is_trimmed_from(kept.bytes, text.bytes)
  } else {
    result == value
  }

  if value is :text(text) { :text(text.trim_chars(blanks)) } else { value }
}

// Says whether `kept` is all of `text` but the blanks at its ends.
pub spec fn is_trimmed_from(kept: [u8], text: [u8]) -> Bool {
  last = text.find_last_where(byte => not is_blank(byte)) else return kept.size == 0
  first = text.find_where(byte => not is_blank(byte)) else return false
  first <= last and kept == text[first..last + 1]
}

pub spec fn is_blank(byte: u8) -> Bool { byte is ' ' | '\t' | '\r' | '\n' }
