// Assigns a tenant's custom fields to a table's spare columns, and puts the rest in an overflow
// map.
//
// A Layout is a plain value, one for each tenant in each table. It never touches a database.

pub module

must not panic

part checking, cleanups, columns, fields, improving, moves, naming, placement, previews, records

import json { Json }
import ./places
import ./plans
import ./problem
import ./rows
import ./values

pub type Column = places.Column
pub type Conversion = plans.Conversion
pub type Definition = places.Definition
pub type Kind = values.Kind
pub type Length = values.Length
pub type Misfits = plans.Misfits
pub type Number = values.Number
pub type Outcome = plans.Outcome
pub type OverflowKey = places.OverflowKey
pub type Place = places.Place
pub type Plan = plans.Plan
pub type Problem = problem.Problem
pub type Replacement = plans.Replacement
pub type Row = rows.Row
pub type Value = values.Value

// Why a place isn't free: the named field uses it, or it has waited for a cleanup since a version.
type Holder = field(Text) | cleanup(Int)

// The largest number that every JSON reader keeps exactly. At a million changes a second, a layout
// would take 285 years to get there, so only a damaged one ever does.
pub const last_version = (1 << 53) - 1

pub type Layout {
  // The layout's name, which stands for one tenant in one table. Its jobs and rows carry it too.
  pub readonly tenant: Text,
  // Goes up with each change.
  pub readonly version: Int,
  pub readonly columns: Map<Text, Column>,
  // In the order that they were added.
  pub readonly fields: Map<Text, Field>,
  holders: Map<Place, Holder>,
  // Each name that misfits are being set aside under, and the field that they come from.
  aside_names: Map<Text, Text> = Map(),
}
  claim 0 <= @version <= last_version

  claim every name, column in @columns { column.name == name }

  // SQL ignores case, so two such names would be one column with two fields in it.
  claim has_distinct_names(@columns)

  // A place has only one holder, so no two fields share one.
  claim every name, field in @fields { @holders.get(field.place) == :field(name) }

  claim every _, field in @fields { field.place.can_hold(field.definition, @columns) }

  // The same goes for a target. It can be the field's own place only if no value has to change.
  claim every name, field in @fields {
    if field.target is some(target) {
      @holders.get(target.place) == :field(name)
        and target.place.can_hold(target.definition, @columns)
        and (target.place != field.place or field.definition.kind.includes(target.definition.kind))
    }
  }

  // A plan writes beside the old values and never over them, and writes only what the field
  // accepts.
  claim every _, field in @fields {
    if field.conversion is some(conversion) {
      field.target is some(target)
        and target.place != field.place
        and conversion.replacements_fit(target.definition.kind)
    }
  }

  // Misfits are set aside in a place of their own, under a name that nothing else has.
  claim every name, field in @fields {
    if field.target is some(target) and target.aside is some(aside) {
      @holders.get(aside.place) == :field(name)
        and aside.place != field.place
        and aside.place != target.place
        and aside.place.can_hold(field.aside_definition(), @columns)
        and @aside_names.get(aside.name) == name
        and not field.stops_at_misfits()
    }
  }

  claim every aside_name, name in @aside_names {
    not @fields.has(aside_name)
      and @fields.get(name) is some(field)
      and field.target is some(target)
      and target.aside is some(aside)
      and aside.name == aside_name
  }

  // Nothing would ever free a place that was held for a field which doesn't use it.
  claim every place, holder in @holders {
    if holder is :field(name) { @fields.get(name) is some(field) and field.occupies(place) }
  }

  // A cleanup of any other column would erase data that isn't the package's.
  claim every place, _ in @holders {
    if place is :column(name) { @columns.has(name) }
  }

  // The next version's number has never been used, as an overflow key or for a job.
  claim every place, _ in @holders {
    if place is :overflow(key) { key.number <= @version }
  }

  claim every _, holder in @holders {
    if holder is :cleanup(since) { since <= @version }
  }
  claim every _, field in @fields {
    if field.target is some(target) { target.since <= @version }
  }

  // Callers rely on the version to tell whether their copy is current.
  claim every pub method { @version > old @version or identical(self, old self) }

  claim every pub method except [add_column, alter_column] { identical(@columns, old @columns) }

  // Fields keep their order.
  claim every pub method except [add, finish_move, remove, rename] {
    @fields.keys() == (old @fields).keys()
  }

  // Only a confirmation frees a place, or ends its wait.
  claim every pub method except [confirm_cleared] {
    every place: Place {
      if @is_free(place) { (old self).is_free(place) }
    }
  }

  claim every pub method except [confirm_cleared] {
    every cleanup: Cleanup {
      if (old self).is_waiting_for(cleanup) { @is_waiting_for(cleanup) }
    }
  }

  // A move keeps the plan that it started with.
  claim every pub method {
    every move: Move {
      if @is_running(move) and (old self).is_running(move) {
        @fields[move.field] == (old @fields)[move.field]
      }
    }
  }

  // A job that starts is dated after every earlier one, so one that has ended never comes back.
  claim every pub method {
    every move: Move {
      if @is_running(move) { (old self).is_running(move) or move.to.since > old @version }
    }
  }

  claim every pub method {
    every cleanup: Cleanup {
      if @is_waiting_for(cleanup) {
        (old self).is_waiting_for(cleanup) or cleanup.since > old @version
      }
    }
  }

// Reading a layout tests the claims above, so a damaged one is refused.
pub Layout is Json {
  is_saved = true
  omits_defaults = true
}

// This runs whenever a layout is read, so it doesn't compare each pair of names.
fn has_distinct_names(columns: Map<Text, Column>) -> Bool {
  claim never panics
  claim result == every a, _ in columns {
    every b, _ in columns { a == b or a.lower_ascii() != b.lower_ascii() }
  }

  var seen = Map<Text, Text>()
  for name, _ in columns {
    invariant every key, first in seen {
      columns.has(first) and not _rest.has(first) and first.lower_ascii() == key
    }

    invariant every done, _ in columns { _rest.has(done) or seen.get(done.lower_ascii()) == done }

    key = name.lower_ascii()
    if seen.has(key) { return false }
    seen[key] = name
  }

  true
}

// Starts a layout with no fields, for one tenant in one table. `tenant` has to be a name that no
// other layout has, such as "acme/orders". The tenant's rows must have nothing in these columns
// yet.
pub fn Layout.new(tenant: Str, columns: [Column]) -> Layout fails Problem {
  claim succeeds == columns.all_distinct(column => column.name.lower_ascii())
  claim if succeeds { result.tenant == tenant and result.fields.is_empty() }
  claim if succeeds {
    every column in columns {
      result.columns.get(column.name) == column and result.is_free(:column(column.name))
    }
  }

  claim if succeeds { result.columns.values() == columns }

  var layout = Layout { tenant, version: 0, columns: Map(), fields: Map(), holders: Map() }
  for at, column in columns {
    invariant layout.version == at
    invariant layout.columns.values() == columns[..at]
    invariant every i in 0..at { layout.columns.get(columns[i].name) == columns[i] }
    invariant columns[..at].all_distinct(added => added.name.lower_ascii())

    layout.add_column(column)
  }

  layout
}

// Each change starts with this, so that nothing has been edited if it's refused.
fn Layout.advance_version(edit self, count: Size = 1) fails Problem {
  if count > last_version - @version { fail Problem.out_of_versions }
  @version += count
}
