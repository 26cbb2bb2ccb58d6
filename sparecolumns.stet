// Assigns a tenant's custom fields to a table's spare columns, and puts the rest in an overflow
// map.
//
// A Layout is a plain value, one for each tenant in each table. It never touches a database.

pub module

must not panic

part cleanups, improving, moves, placement, previews, records

import json { Json }
import ./places
import ./plans
import ./problem
import ./rows
import ./values

pub type Column = places.Column
pub type Conversion = plans.Conversion
pub type Definition = places.Definition
pub type Kind = values.Kind
pub type Length = values.Length
pub type Misfits = plans.Misfits
pub type Number = values.Number
pub type Outcome = plans.Outcome
pub type OverflowKey = places.OverflowKey
pub type Place = places.Place
pub type Plan = plans.Plan
pub type Problem = problem.Problem
pub type Replacement = plans.Replacement
pub type Row = rows.Row
pub type Value = values.Value

// A live field, and the place that it's read and searched in. It has a target while it's moving,
// and a conversion too if that move has a plan. A plan can be long, so it's left out of the target,
// which each job carries and each row's copy compares.
pub data Field {
  definition: Definition,
  place: Place,
  target: Target? = none,
  conversion: Frozen<Conversion>? = none,
}

// What a field will be when its move is finished. `since` is the version that started the move,
// which tells it from a later move to the same column.
pub data Target { definition: Definition, place: Place, since: Int, aside: Aside? = none }

// The field that a move's misfits will be in once it's finished. Until then, the moving field holds
// its place.
pub data Aside { name: Text, place: Place }

pub spec fn Field.occupies(self, place: Place) -> Bool {
  @place == place or (@target is some(target) and target.occupies(place))
}

pub spec fn Target.occupies(self, place: Place) -> Bool {
  @place == place or (@aside is some(aside) and aside.place == place)
}

fn Field.aside_definition(self) -> Definition { Definition { kind: @definition.kind } }

// Says whether a column could still hold all that this field keeps in it, or is moving to it.
fn Field.allows(self, column: Column) -> Bool {
  place = Place.column(column.name)
  if @place == place and not column.can_hold(@definition) { return false }
  target = @target else return true
  if target.place == place { return column.can_hold(target.definition) }
  target.aside?.place != place or column.can_hold(@aside_definition())
}

// The claims use this in place of `allows`, so that a slip in that one can't change both.
pub spec fn Field.could_live_with(self, column: Column) -> Bool {
  if @place == :column(column.name) and not suffices(column, @definition) { return false }
  target = @target else return true
  if target.place == :column(column.name) and not suffices(column, target.definition) {
    return false
  }

  aside = target.aside else return true
  aside.place != :column(column.name) or column.kind.includes(@definition.kind)
}

pub spec fn suffices(column: Column, definition: Definition) -> Bool {
  column.kind.includes(definition.kind)
    and if definition.is_searchable { column.is_indexed } else { true }
}

// Why a place isn't free: the named field uses it, or it has waited for a cleanup since a version.
type Holder = field(Text) | cleanup(Int)

// The largest number that every JSON reader keeps exactly. At a million changes a second, a layout
// would take 285 years to get there, so only a damaged one ever does.
pub const last_version = (1 << 53) - 1

pub type Layout {
  pub readonly tenant: Text,
  // Goes up with each change.
  pub readonly version: Int,
  pub readonly columns: Map<Text, Column>,
  // In the order that they were added.
  pub readonly fields: Map<Text, Field>,
  holders: Map<Place, Holder>,
  // Each name that misfits are being set aside under, and the field that they come from.
  aside_names: Map<Text, Text> = Map(),
}
  claim 0 <= @version <= last_version

  claim every name, column in @columns { column.name == name }

  // SQL ignores case, so two such names would be one column with two fields in it.
  claim has_distinct_names(@columns)

  // A place has only one holder, so no two fields share one.
  claim every name, field in @fields { @holders.get(field.place) == :field(name) }

  claim every _, field in @fields { can_keep(@columns, field.place, field.definition) }

  // The same goes for a target. It can be the field's own place only if no value has to change.
  claim every name, field in @fields {
    if field.target is some(target) {
      @holders.get(target.place) == :field(name)
        and can_keep(@columns, target.place, target.definition)
        and (target.place != field.place or field.definition.kind.includes(target.definition.kind))
    }
  }

  // A plan writes beside the old values and never over them, and writes only what the field
  // accepts.
  claim every _, field in @fields {
    if field.conversion is some(conversion) {
      field.target is some(target)
        and target.place != field.place
        and conversion.replacements_fit(target.definition.kind)
    }
  }

  // Misfits are set aside in a place of their own, under a name that nothing else has.
  claim every name, field in @fields {
    if field.target is some(target) and target.aside is some(aside) {
      @holders.get(aside.place) == :field(name)
        and aside.place != field.place
        and aside.place != target.place
        and can_keep(@columns, aside.place, field.aside_definition())
        and @aside_names.get(aside.name) == name
        and not field.stops_at_misfits()
    }
  }

  claim every aside_name, name in @aside_names {
    not @fields.has(aside_name)
      and @fields.get(name) is some(field)
      and field.target is some(target)
      and target.aside is some(aside)
      and aside.name == aside_name
  }

  // Nothing would ever free a place that was held for a field which doesn't use it.
  claim every place, holder in @holders {
    if holder is :field(name) { @fields.get(name) is some(field) and field.occupies(place) }
  }

  // A cleanup of any other column would erase data that isn't the package's.
  claim every place, _ in @holders {
    if place is :column(name) { @columns.has(name) }
  }

  // The next version's number has never been used, as an overflow key or for a job.
  claim every place, _ in @holders {
    if place is :overflow(key) { key.number <= @version }
  }

  claim every _, holder in @holders {
    if holder is :cleanup(since) { since <= @version }
  }
  claim every _, field in @fields {
    if field.target is some(target) { target.since <= @version }
  }

  // Callers rely on the version to tell whether their copy is current.
  claim every pub method { @version > old @version or identical(self, old self) }

  claim every pub method except [add_column, alter_column] { identical(@columns, old @columns) }

  // Fields keep their order.
  claim every pub method except [add, finish_move, remove, rename] {
    @fields.keys() == (old @fields).keys()
  }

  // Only a confirmation frees a place, or ends its wait.
  claim every pub method except [confirm_cleared] {
    every place: Place {
      if @is_free(place) { (old self).is_free(place) }
    }
  }

  claim every pub method except [confirm_cleared] {
    every cleanup: Cleanup {
      if (old self).is_waiting_for(cleanup) { @is_waiting_for(cleanup) }
    }
  }

  // A move keeps the plan that it started with.
  claim every pub method {
    every move: Move {
      if @is_running(move) and (old self).is_running(move) {
        @fields[move.field] == (old @fields)[move.field]
      }
    }
  }

  // A job that starts is dated after every earlier one, so one that has ended never comes back.
  claim every pub method {
    every move: Move {
      if @is_running(move) { (old self).is_running(move) or move.to.since > old @version }
    }
  }

  claim every pub method {
    every cleanup: Cleanup {
      if @is_waiting_for(cleanup) {
        (old self).is_waiting_for(cleanup) or cleanup.since > old @version
      }
    }
  }

// Reading a layout tests the claims above, so a damaged one is refused.
pub Layout is Json {
  is_saved = true
  omits_defaults = true
}

// This runs whenever a layout is read, so it doesn't compare each pair of names.
fn has_distinct_names(columns: Map<Text, Column>) -> Bool {
  claim never panics
  claim result == every a, _ in columns {
    every b, _ in columns { a == b or a.lower_ascii() != b.lower_ascii() }
  }

  var seen = Map<Text, Text>()
  for name, _ in columns {
    invariant every key, first in seen {
      columns.has(first) and not _rest.has(first) and first.lower_ascii() == key
    }

    invariant every done, _ in columns { _rest.has(done) or seen.get(done.lower_ascii()) == done }

    key = name.lower_ascii()
    if seen.has(key) { return false }
    seen[key] = name
  }

  true
}

fn can_keep(columns: Map<Text, Column>, place: Place, definition: Definition) -> Bool {
  match place {
    :column(name) => columns.get(name) is some(column) and column.can_hold(definition)
    :overflow(_) => not definition.is_searchable
  }
}

// Starts a layout with no fields, for one tenant in one table. `tenant` has to be a name that no
// other layout has, such as "acme/orders". The tenant's rows must have nothing in these columns
// yet.
pub fn Layout.new(tenant: Str, columns: [Column]) -> Layout fails Problem {
  claim succeeds == columns.all_distinct(column => column.name.lower_ascii())
  claim if succeeds { result.tenant == tenant and result.fields.is_empty() }
  claim if succeeds {
    every column in columns {
      result.columns.get(column.name) == column and result.is_free(:column(column.name))
    }
  }

  claim if succeeds {
    every _, column in result.columns { columns.has(column) }
  }

  claim if succeeds { result.columns.values() == columns }

  var layout = Layout { tenant, version: 0, columns: Map(), fields: Map(), holders: Map() }
  for at, column in columns {
    invariant layout.version == at
    invariant layout.columns.values() == columns[..at]
    invariant every i in 0..at { layout.columns.get(columns[i].name) == columns[i] }
    invariant every _, added in layout.columns { columns[..at].has(added) }
    invariant columns[..at].all_distinct(added => added.name.lower_ascii())

    layout.add_column(column)
  }

  layout
}

// Each change starts with this, so that nothing has been edited if it's refused.
fn Layout.advance_version(edit self) fails Problem {
  if @version == last_version { fail Problem.out_of_versions }
  @version += 1
}

// Offers one more column, after the table has grown. The tenant's rows must have nothing in it.
pub fn Layout.add_column(edit self, column: Column) fails Problem {
  claim fails
    == (old @version == last_version
      or any name, _ in old @columns { name.lower_ascii() == column.name.lower_ascii() })
  claim if succeeds { @columns.get(column.name) == column } else { identical(self, old self) }
  claim if succeeds { @columns.values() == (old @columns).values() + [column] }
  claim every other: Text {
    other == column.name or @columns.get(other) == (old @columns).get(other)
  }

  claim identical(self, Layout { ..old self, version: @version, columns: @columns })

  if @columns.any((name, _) => name.equals_no_case_ascii(column.name)) {
    fail Problem.duplicate_column(column.name)
  }

  @advance_version()
  @columns[column.name] = column
}

// Describes an offered column anew, when the table's own is altered. No field changes, so it's
// refused if one would be left with a column that can't keep it.
pub fn Layout.alter_column(edit self, column: Column) fails Problem {
  spec is_repeat = (old @columns).get(column.name) == column
  claim succeeds
    == (is_repeat
      or ((old @columns).has(column.name)
        and old @version < last_version
        and every _, field in @fields { field.could_live_with(column) }))
  claim (fails :unknown_column(_)) == not (old @columns).has(column.name)
  claim if fails or is_repeat { identical(self, old self) } else { @version > old @version }

  // The column keeps its position, and nothing else changes: no field, no job and no free place.
  claim if succeeds {
    @columns.values()
      == (old @columns).values().map(was => if was.name == column.name { column } else { was })
  }

  claim identical(self, Layout { ..old self, version: @version, columns: @columns })

  current = @columns.get(column.name) else fail Problem.unknown_column(column.name)
  if column == current { return }
  if @holders.get(:column(column.name)) is some(:field(name)) and not @fields[name].allows(column) {
    fail Problem.column_needed_by(name)
  }

  @advance_version()
  @columns[column.name] = column
}

// Adds a field, and returns the place that it was given.
pub fn Layout.add(edit self, name: Str, definition: Definition) -> Place fails Problem {
  claim fails
    == ((old self).is_taken(name)
      or (old self).best_place(definition) is none
      or old @version == last_version)
  claim if succeeds { (old self).best_place(definition) == result }
  claim if fails { identical(self, old self) }
  claim if succeeds {
    (old self).is_free(result) and @fields.get(name) == Field { definition, place: result }
  }

  claim if succeeds { @fields.keys() == (old @fields).keys() + [name] }
  claim every other: Text {
    other == name or @fields.get(other) == (old @fields).get(other)
  }

  if @is_taken(name) { fail Problem.duplicate_field(name) }
  place = @best_place(definition) else fail Problem.no_indexed_column(name)
  @advance_version()
  @holders[place] = :field(name)
  @fields[name] = Field { definition, place }
  place
}

// Gives a field another name. No row has to change.
pub fn Layout.rename(edit self, name: Str, new_name: Str) fails Problem {
  claim succeeds
    == ((old @fields).get(name) is some(field)
      and field.target is none
      and (new_name == name or (not (old self).is_taken(new_name) and old @version < last_version)))
  claim if fails { identical(self, old self) }
  claim if succeeds {
    every other: Text {
      @fields.get(other)
        == if other == new_name {
          (old @fields).get(name)
        } else if other == name {
          none
        } else {
          (old @fields).get(other)
        }
    }
  }

  claim if succeeds {
    @fields.keys() == (old @fields).keys().map(key => if key == name { new_name } else { key })
  }

  place = @resting_field(name).place
  if new_name == name { return }
  if @is_taken(new_name) { fail Problem.duplicate_field(new_name) }
  @advance_version()
  @holders[place] = :field(new_name)
  @fields = with_key_renamed(@fields, name, new_name)
}

// Keeps the field's position among the others.
fn with_key_renamed(fields: Map<Text, Field>, name: Str, new_name: Str) -> Map<Text, Field> {
  proved require name != new_name and not fields.has(new_name)
  claim result.get(new_name) == fields.get(name) and not result.has(name)
  claim every other: Text {
    other == name or other == new_name or result.get(other) == fields.get(other)
  }

  claim result.keys() == fields.keys().map(key => if key == name { new_name } else { key })

  var renamed = Map<Text, Field>()
  for key, field in fields {
    invariant renamed.get(new_name) == if _rest.has(name) { none } else { fields.get(name) }

    if key == name { renamed[new_name] = field } else { renamed[key] = field }
  }

  renamed
}

pub fn Layout.field(self, name: Str) -> Field fails Problem {
  @fields.get(name) else fail Problem.unknown_field(name)
}

// Says whether a field has this name, or will have when a move is finished.
pub fn Layout.is_taken(self, name: Str) -> Bool {
  // The other claims rely on this function.
  claim result
    == (@fields.has(name) or any _, field in @fields {
      field.target is some(target) and target.aside is some(aside) and aside.name == name
    })

  @fields.has(name) or @aside_names.has(name)
}
