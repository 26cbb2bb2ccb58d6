// Tells what a change would do to a layout's rows, before anything is changed.
part of sparecolumns

// The claims write out the number that README.md promises, so that a slip here can't change both.
pub const max_listed_misfits = 1_000

// How many rows had each outcome. A value that stays as it is counts as converted.
pub data Counts { empty: Int = 0, converted: Int = 0, replaced: Int = 0, misfits: Int = 0 }

// A value as trimming leaves it, and how many rows have it.
pub data Misfit { value: Value, count: Int }

pub type Preview {
  // The layout's name and columns, which each row is checked against.
  tenant: Text,
  columns: Map<Text, Column>,
  // The field as the change would leave it until its move was finished.
  field: Field,
  // The new kind. `field` has it in its target, or in its definition if the change needs no move.
  // Keeping it here spares `add` and its claims from telling those apart.
  kind: Kind,
  pub readonly rows: Int = 0,
  pub readonly counts: Counts = Counts {},
  // In the order that they were met.
  tallies: Map<Value, Int> = Map(),
}
  claim has_distinct_names(@columns)
  claim @counts.empty >= 0
    and @counts.converted >= 0
    and @counts.replaced >= 0
    and @counts.misfits >= 0
  claim @rows == @counts.empty + @counts.converted + @counts.replaced + @counts.misfits
  claim @tallies.size <= 1_000
  claim every _, count in @tallies { 1 <= count <= @counts.misfits }

// Starts a preview of `change` with these arguments. It reads the field from where it is now, so
// start another if the layout changes.
pub fn Layout.preview(self, name: Str, definition: Definition, plan: Plan = Plan {}) -> Preview
    fails Problem {
  claim succeeds == @can_change(name, definition, plan)
  claim if succeeds {
    result.rows == 0 and result.tallies.is_empty() and result.tenant == @tenant
  }

  claim if succeeds { identical(result.columns, @columns) }
  claim if succeeds {
    result.kind == definition.kind
      and result.field.place == @fields[name].place
      and result.field.follows(plan)
  }

  // Making the change on a copy means that the two can't come to differ.
  var trial = copy self
  _ = trial.change(name, definition, plan)
  Preview { tenant: @tenant, columns: @columns, field: trial.field(name), kind: definition.kind }
}

// Counts one more row, and returns what the change would make of it.
pub fn Preview.add(edit self, row: Row) -> Outcome fails Problem {
  claim fails == (not spec_check_row(row, @tenant, @columns) or old @rows == Int.max_value())
  claim if fails { identical(self, old self) }
  claim identical(self, Preview { ..old self, rows: @rows, counts: @counts, tallies: @tallies })
  claim if succeeds { result == @field.outcome(row.at(@field.place), @kind) }
  claim if succeeds {
    before = old @counts
    @counts.empty == before.empty + (if result is :empty { 1 } else { 0 })
      and @counts.converted == before.converted + (if result is :converted(_) { 1 } else { 0 })
      and @counts.replaced == before.replaced + (if result is :replaced(_) { 1 } else { 0 })
      and @counts.misfits == before.misfits + (if result is :misfit(_) { 1 } else { 0 })
  }

  // A misfit is listed the first time that it's met or never, so its count is a full one.
  claim if succeeds {
    every value: Value {
      before = (old @tallies).get(value)
      if result == :misfit(value) and (before is not none or (old @tallies).size < 1_000) {
        @tallies.get(value) is some(count) and count == (before else 0) + 1
      } else {
        @tallies.get(value) == before
      }
    }
  }

  check_row(row, @tenant, @columns)

  // This would take centuries, but no call may panic.
  if @rows == Int.max_value() { fail Problem.too_many_rows }

  @rows += 1
  outcome = @field.outcome(row.at(@field.place), @kind)
  match outcome {
    :empty => @counts.empty += 1
    :converted(_) => @counts.converted += 1
    :replaced(_) => @counts.replaced += 1
    :misfit(value) => {
      @counts.misfits += 1
      if @tallies.size < max_listed_misfits or @tallies.has(value) { @tallies.increment(value) }
    }
  }

  outcome
}

// Lists the first distinct misfits that were met: commonest first, and first met among equals.
pub fn Preview.misfits(self) -> List<Misfit> {
  claim result.size == @tallies.size
  claim every misfit in result { @tallies.get(misfit.value) == misfit.count }
  claim result.all_distinct(misfit => misfit.value)
  claim every i in 1..result.size { result[i - 1].count >= result[i].count }

  var listed = @tallies.map((value, count) => Misfit { value, count })
  listed.sort_with((a, b) => a.count > b.count)
  listed
}
