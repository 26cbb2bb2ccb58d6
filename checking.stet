// The check that every call makes of a row before it uses it.
part of sparecolumns

// Takes a layout's name and columns. It refuses a row of another tenant or table, which keeps other
// fields in the same columns. It also refuses one that has an offered column in another case, since
// that column would pass for NULL.
fn check_row(row: Row, tenant: Str, offered: Map<Text, Column>) fails Problem {
  proved require has_distinct_names(offered)
  claim succeeds == spec_check_row(row, tenant, offered)
  claim (fails :wrong_tenant(_)) == (row.tenant != tenant)
  claim if fails :wrong_case(name) { row.columns.has(name) and is_in_wrong_case(name, offered) }
  claim never (fails :not_pending)

  if row.tenant != tenant { fail Problem.wrong_tenant(row.tenant) }

  // A row and a table can both be wide, so this doesn't compare each pair of names.
  var others = Map<Text, Text>()
  for name, _ in row.columns {
    invariant every key, other in others {
      row.columns.has(other) and not offered.has(other) and other.lower_ascii() == key
    }

    invariant every done, _ in row.columns {
      _rest.has(done) or offered.has(done) or others.has(done.lower_ascii())
    }

    if not offered.has(name) { others[name.lower_ascii()] = name }
  }

  if others.is_empty() { return }
  for name, _ in offered {
    invariant every done, _ in offered { _rest.has(done) or not others.has(done.lower_ascii()) }

    if others.get(name.lower_ascii()) is some(other) { fail Problem.wrong_case(other) }
  }
}

// Says whether `check_row` should let a row through.
pub spec fn spec_check_row(row: Row, tenant: Str, offered: Map<Text, Column>) -> Bool {
  row.tenant == tenant and not any name, _ in row.columns { is_in_wrong_case(name, offered) }
}

pub spec fn Layout.can_take(self, row: Row) -> Bool { spec_check_row(row, @tenant, @columns) }

// Says whether a column's name differs from an offered one's only in ASCII case.
pub spec fn is_in_wrong_case(name: Str, offered: Map<Text, Column>) -> Bool {
  any other, _ in offered { other != name and other.lower_ascii() == name.lower_ascii() }
}
