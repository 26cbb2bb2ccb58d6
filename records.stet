// Translates between records, which are keyed by field, and rows, which are keyed by place.
part of sparecolumns

// A field that has no value is left out.
pub type Record = Map<Text, Value>

// Returns one field's value, or none if this row has no value for it.
pub fn Layout.get(self, row: Row, name: Str) -> Value? fails Problem {
  claim succeeds == (@can_take(row) and @fields.has(name))
  claim if succeeds { result == @value_in(row, name) }

  check_row(row, @tenant, @columns)
  row.at(@field(name).place)
}

// Writes one field's value, or removes it if given none. While the field is moving, the value goes
// through the move's plan too, since this row may have been copied already.
pub fn Layout.set(self, edit row: Row, name: Str, value: Value?) fails Problem {
  claim succeeds == (@can_take(old row) and @can_write(name, value))
  claim if fails { identical(row, old row) }
  claim row.tenant == old row.tenant
  claim if succeeds { @value_in(row, name) == value }
  claim every other: Text {
    other == name or @value_in(row, other) == @value_in(old row, other)
  }

  // A write does a move's work on this row, whether or not the job has been here.
  claim if succeeds { @fields[name].is_carried(row, value) }

  claim if succeeds {
    every place: Place {
      @fields[name].occupies(place) or row.at(place) == (old row).at(place)
    }
  }

  check_row(row, @tenant, @columns)
  @write(edit row, name, value)
}

fn Layout.write(self, edit row: Row, name: Str, value: Value?) fails Problem {
  field = @field(name)
  if value is some(given) and not field.definition.kind.accepts(given) {
    fail Problem.does_not_fit(name)
  }

  field.carry(edit row, name, value)
  row.put(field.place, value)
}

pub fn Layout.to_record(self, row: Row) -> Record fails Problem {
  claim succeeds == @can_take(row)
  claim if succeeds {
    every name: Text { result.get(name) == @value_in(row, name) }
  }

  check_row(row, @tenant, @columns)
  var record = Record()
  for name, field in @fields {
    if row.at(field.place) is some(value) { record[name] = value }
  }

  record
}

// Builds a whole row. To store it over an old one, set the columns that it lacks to NULL.
pub fn Layout.to_row(self, record: Record) -> Row fails Problem {
  claim succeeds == every name, value in record { @can_write(name, value) }
  claim if succeeds { @can_take(result) }
  claim if succeeds {
    every name: Text { @value_in(result, name) == record.get(name) }
  }

  // A new row needs no job: each move's work is done on it, and no place has leftovers.
  claim if succeeds {
    every name, field in @fields { field.is_carried(result, record.get(name)) }
  }

  claim if succeeds {
    every place: Place {
      result.at(place) is none or any _, field in @fields { field.occupies(place) }
    }
  }

  var row = Row { tenant: @tenant }
  for name, value in record {
    invariant every other, field in @fields {
      field.is_carried(row, if _rest.has(other) { none } else { record.get(other) })
    }

    // `set` would check the whole row again for each field.
    @write(edit row, name, value)
  }

  row
}

pub spec fn Layout.value_in(self, row: Row, name: Str) -> Value? {
  if @fields.get(name) is some(field) { row.at(field.place) } else { none }
}

pub spec fn Layout.can_write(self, name: Str, value: Value?) -> Bool {
  field = @fields.get(name) else return false
  given = value else return true
  field.definition.kind.accepts(given) and field.can_carry(value)
}
