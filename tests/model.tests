// A plain model of what values become and what columns can hold, for a few kinds and samples. It
// calls none of the package's functions, so that one slip can't change both.
import sparecolumns { Column, Definition, Kind, Outcome, Plan, Record, Value }

pub const kinds: List<Kind> = [:text(1), :text(2), :long_text, :integer]

pub const samples: List<Value> = [
  :text("7"),
  :text("42"),
  :text("x"),
  :text(" 7"),
  :text("x "),
  :integer(7),
  :integer(42),
]

// No two of the kinds accept the same ones of these.
const telling_values: List<Value> = [:text("x"), :text("xx"), :text("xxx"), :integer(7)]

// What a sample is as a value of this kind, if it can be one.
fn model_convert(value: Value, kind: Kind) -> Value? {
  digits: Text = match value {
    :text(text) => text
    :integer(number) => "{number}"
    else => panic("that isn't a sample")
  }

  match kind {
    :integer => :integer(try digits.to_int())
    :text(limit) if digits.size > limit => none
    else => :text(digits)
  }
}

fn model_tidy(value: Value, plan: Plan) -> Value {
  if plan.trims and value is :text(text) { :text(text.replace(" ", "")) } else { value }
}

// The steps under "Untidy values" in README.md, for a sample. Its spaces are all at its ends.
pub fn model_outcome(value: Value?, kind: Kind, plan: Plan) -> Outcome {
  tidied = model_tidy(value else return :empty, plan)
  for replacement in plan.replacements {
    if replacement.from == tidied { return :replaced(replacement.to) }
  }

  if model_convert(tidied, kind) is some(to) { :converted(to) } else { :misfit(tidied) }
}

pub fn model_fits(value: Value, kind: Kind) -> Bool { model_convert(value, kind) == value }

pub fn model_allows(plan: Plan, from: Kind, to: Kind) -> Bool {
  plan.replacements.all(replacement => {
    plan.replacements.count(other => other.from == replacement.from) == 1
      and samples.any(
        value => model_fits(value, from) and model_tidy(value, plan) == replacement.from
      )
      and (replacement.to.map(value => model_fits(value, to)) else true)
  })
}

pub fn model_holds(column: Column, definition: Definition) -> Bool {
  (column.is_indexed or not definition.is_searchable)
    and telling_values.all(
      value => model_fits(value, column.kind) or not model_fits(value, definition.kind)
    )
}

pub fn model_finish(edit record: Record, name: Str, kind: Kind, plan: Plan) {
  value = record.swap_remove(name) else return
  match model_outcome(value, kind, plan) {
    :converted(to) | :replaced(some(to)) => record[name] = to
    :empty | :replaced(none) => {}
    :misfit(_) => match plan.misfits {
      :stop => panic("a bad value got past the copy")
      :drop => {}
      :set_aside(aside) => record[aside] = value
    }
  }
}
