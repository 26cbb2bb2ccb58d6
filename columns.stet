// Keeps a layout's columns in step with the table's.
part of sparecolumns

// Offers one more column, after the table has grown. The tenant's rows must have nothing in it.
pub fn Layout.add_column(edit self, column: Column) fails Problem {
  claim fails
    == (old @version == last_version
      or any name, _ in old @columns { name.lower_ascii() == column.name.lower_ascii() })
  claim if succeeds { @columns.get(column.name) == column } else { identical(self, old self) }
  claim if succeeds { @columns.values() == (old @columns).values() + [column] }
  claim every other: Text {
    other == column.name or @columns.get(other) == (old @columns).get(other)
  }

  claim identical(self, Layout { ..old self, version: @version, columns: @columns })

  if @columns.any((name, _) => name.equals_no_case_ascii(column.name)) {
    fail Problem.duplicate_column(column.name)
  }

  @advance_version()
  @columns[column.name] = column
}

// Describes an offered column anew, when the table's own is altered. No field changes, so it's
// refused if one would be left with a column that can't keep it.
pub fn Layout.alter_column(edit self, column: Column) fails Problem {
  spec is_repeat = (old @columns).get(column.name) == column
  claim succeeds
    == (is_repeat
      or ((old @columns).has(column.name)
        and old @version < last_version
        and every _, field in @fields { field.spec_fits_altered_column(column) }))
  claim (fails :unknown_column(_)) == not (old @columns).has(column.name)
  claim if fails or is_repeat { identical(self, old self) } else { @version > old @version }

  // The column keeps its position, and nothing else changes: no field, no job and no free place.
  claim if succeeds {
    @columns.values()
      == (old @columns).values().map(was => if was.name == column.name { column } else { was })
  }

  claim identical(self, Layout { ..old self, version: @version, columns: @columns })

  current = @columns.get(column.name) else fail Problem.unknown_column(column.name)
  if column == current { return }
  if @holders.get(:column(column.name)) is some(:field(name))
      and not @fields[name].fits_altered_column(column) {
    fail Problem.column_needed_by(name)
  }

  @advance_version()
  @columns[column.name] = column
}
