// One field: the places that it uses, and what its move makes of a value.
part of sparecolumns

// A live field, and the place that it's read and searched in. It has a target while it's moving,
// and a conversion too if that move has a plan. A plan can be long, so it's left out of the target,
// which each job carries and each row's copy compares.
pub data Field {
  definition: Definition,
  place: Place,
  target: Target? = none,
  conversion: Frozen<Conversion>? = none,
}

// What a field will be when its move is finished. `since` is the version that started the move,
// which tells it from a later move to the same column.
pub data Target { definition: Definition, place: Place, since: Int, aside: Aside? = none }

// The field that a move's misfits will be in once it's finished. Until then, the moving field holds
// its place.
pub data Aside { name: Text, place: Place }

pub spec fn Field.occupies(self, place: Place) -> Bool {
  @place == place or (@target is some(target) and target.occupies(place))
}

pub spec fn Target.occupies(self, place: Place) -> Bool {
  @place == place or (@aside is some(aside) and aside.place == place)
}

fn Field.aside_definition(self) -> Definition { Definition { kind: @definition.kind } }

// Says whether a column, as newly described, could still hold all that this field keeps in it or is
// moving to it.
fn Field.fits_altered_column(self, column: Column) -> Bool {
  place = Place.column(column.name)
  if @place == place and not column.can_hold(@definition) { return false }
  target = @target else return true
  if target.place == place { return column.can_hold(target.definition) }
  target.aside?.place != place or column.can_hold(@aside_definition())
}

// The claims use this in place of `fits_altered_column`, so that one slip can't change both.
pub spec fn Field.spec_fits_altered_column(self, column: Column) -> Bool {
  if @place == :column(column.name) and not column.spec_can_hold(@definition) { return false }
  target = @target else return true
  if target.place == :column(column.name) and not column.spec_can_hold(target.definition) {
    return false
  }

  aside = target.aside else return true
  aside.place != :column(column.name) or column.kind.includes(@definition.kind)
}

// Writes what a value becomes to where the field is going, if it's moving.
fn Field.carry(self, edit row: Row, name: Str, value: Value?) fails Problem {
  claim succeeds == @can_carry(value)
  claim if fails { identical(row, old row) }
  claim if succeeds and (@target is some(target) and target.aside?.place != target.place) {
    @is_carried(row, value)
  }

  claim row.tenant == old row.tenant
  claim every place: Place {
    (@target is some(target) and target.occupies(place)) or row.at(place) == (old row).at(place)
  }

  target = @target else return
  outcome = @outcome(value, target.definition.kind)
  if outcome is :misfit(_) and @stops_at_misfits() { fail Problem.cannot_convert(name) }
  row.put(target.place, outcome.new_value())

  // A value that fits has to empty this place, which may have an earlier misfit in it.
  if target.aside is some(aside) {
    row.put(aside.place, if outcome is :misfit(_) { value } else { none })
  }
}

// Returns what a value becomes in a new kind, by the field's plan if it has one.
internal fn Field.outcome(self, value: Value?, kind: Kind) -> Outcome {
  claim if @conversion is none {
    result.new_value() == value?.convert(kind)
      and (result is :misfit(_)) == (value is not none and result.new_value() is none)
  }

  @steps().outcome(value, kind)
}

internal fn Field.stops_at_misfits(self) -> Bool { @steps().stops_at_misfits }

// Returns the steps that the field's values go through, whether or not it has a plan.
fn Field.steps(self) -> read Conversion {
  if @conversion is some(conversion) { conversion } else { plans.no_plan }
}

pub spec fn Field.can_carry(self, value: Value?) -> Bool {
  target = @target else return true
  @outcome(value, target.definition.kind) is not :misfit(_) or not @stops_at_misfits()
}

// Says whether the field's move has done its work on a row that has this value.
pub spec fn Field.is_carried(self, row: Row, value: Value?) -> Bool {
  target = @target else return true
  outcome = @outcome(value, target.definition.kind)
  misfit = if outcome is :misfit(_) { value } else { none }
  row.at(target.place) == outcome.new_value()
    and if target.aside is some(aside) { row.at(aside.place) == misfit } else { true }
}
