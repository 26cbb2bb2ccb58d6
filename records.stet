// Translates between records, which are keyed by field, and rows, which are keyed by place.
part of sparecolumns

// A field that has no value is left out.
pub type Record = Map<Text, Value>

// Returns one field's value, or none if this row has no value for it.
pub fn Layout.get(self, row: Row, name: Str) -> Value? fails Problem {
  claim succeeds == (@can_take(row) and @fields.has(name))
  claim if succeeds { result == @value_in(row, name) }

  check_row(row, @tenant, @columns)
  row.at(@field(name).place)
}

// Writes one field's value, or removes it if given none. While the field is moving, the value goes
// through the move's plan too, since this row may have been copied already.
pub fn Layout.set(self, edit row: Row, name: Str, value: Value?) fails Problem {
  claim succeeds == (@can_take(old row) and @can_write(name, value))
  claim if fails { identical(row, old row) }
  claim row.tenant == old row.tenant
  claim if succeeds { @value_in(row, name) == value }
  claim every other: Text {
    other == name or @value_in(row, other) == @value_in(old row, other)
  }

  // A write does a move's work on this row, whether or not the job has been here.
  claim if succeeds { @fields[name].is_carried(row, value) }

  claim if succeeds {
    every place: Place {
      @fields[name].occupies(place) or row.at(place) == (old row).at(place)
    }
  }

  check_row(row, @tenant, @columns)
  @write(edit row, name, value)
}

fn Layout.write(self, edit row: Row, name: Str, value: Value?) fails Problem {
  field = @field(name)
  if value is some(given) and not field.definition.kind.accepts(given) {
    fail Problem.does_not_fit(name)
  }

  field.carry(edit row, name, value)
  row.put(field.place, value)
}

pub fn Layout.to_record(self, row: Row) -> Record fails Problem {
  claim succeeds == @can_take(row)
  claim if succeeds {
    every name: Text { result.get(name) == @value_in(row, name) }
  }

  check_row(row, @tenant, @columns)
  var record = Record()
  for name, field in @fields {
    if row.at(field.place) is some(value) { record[name] = value }
  }

  record
}

// Builds a whole row. To store it over an old one, set the columns that it lacks to NULL.
pub fn Layout.to_row(self, record: Record) -> Row fails Problem {
  claim succeeds == every name, value in record { @can_write(name, value) }
  claim if succeeds { @can_take(result) }
  claim if succeeds {
    every name: Text { @value_in(result, name) == record.get(name) }
  }

  // A new row needs no job: each move's work is done on it, and no place has leftovers.
  claim if succeeds {
    every name, field in @fields { field.is_carried(result, record.get(name)) }
  }

  claim if succeeds {
    every place: Place {
      result.at(place) is none or any _, field in @fields { field.occupies(place) }
    }
  }

  var row = Row { tenant: @tenant }
  for name, value in record {
    invariant every other, field in @fields {
      field.is_carried(row, if _rest.has(other) { none } else { record.get(other) })
    }

    // `set` would check the whole row again for each field.
    @write(edit row, name, value)
  }

  row
}

// Refuses another tenant's row, which keeps other fields in the same columns. It also refuses one
// that spells an offered column in another case, since that column would pass for NULL.
fn check_row(row: Row, tenant: Str, offered: Map<Text, Column>) fails Problem {
  proved require has_distinct_names(offered)
  claim succeeds == (row.tenant == tenant and not row.misspells(offered))
  claim (fails :wrong_tenant(_)) == (row.tenant != tenant)
  claim if fails :wrong_case(name) { row.columns.has(name) and rows.is_misspelling(name, offered) }
  claim never (fails :not_pending)

  if row.tenant != tenant { fail Problem.wrong_tenant(row.tenant) }

  // A row and a table can both be wide, so this doesn't compare each pair of names.
  var others = Map<Text, Text>()
  for name, _ in row.columns {
    invariant every key, other in others {
      row.columns.has(other) and not offered.has(other) and other.lower_ascii() == key
    }

    invariant every done, _ in row.columns {
      _rest.has(done) or offered.has(done) or others.has(done.lower_ascii())
    }

    if not offered.has(name) { others[name.lower_ascii()] = name }
  }

  if others.is_empty() { return }
  for name, _ in offered {
    invariant every done, _ in offered { _rest.has(done) or not others.has(done.lower_ascii()) }

    if others.get(name.lower_ascii()) is some(spelled) { fail Problem.wrong_case(spelled) }
  }
}

pub spec fn Layout.can_take(self, row: Row) -> Bool {
  row.tenant == @tenant and not row.misspells(@columns)
}

pub spec fn Layout.value_in(self, row: Row, name: Str) -> Value? {
  if @fields.get(name) is some(field) { row.at(field.place) } else { none }
}

pub spec fn Layout.can_write(self, name: Str, value: Value?) -> Bool {
  field = @fields.get(name) else return false
  given = value else return true
  field.definition.kind.accepts(given) and field.can_carry(value)
}
