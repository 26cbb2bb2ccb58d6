// Changes a field's definition or its place.
//
// While a field is moving, it's read from its old place in its old kind, and written to both
// places. The old place stays complete until the move is finished, so it doesn't matter which rows
// have been copied so far, and canceling loses nothing.
part of sparecolumns

// The job of copying one field in all of a tenant's rows. If `from` and `to` are the same, the
// field is being shortened where it is, and its values only have to be checked.
pub data Move { tenant: Text, field: Text, from: Place, to: Target }
pub Move is Json { is_saved = true }

// Gives a field a new definition. Returns none if that's done already, and otherwise the move that
// will do it. With a plan there's always a move to another place, so that the old values stay as
// they are until it's finished.
pub fn Layout.change(edit self, name: Str, definition: Definition, plan: Plan = Plan {}) -> Move?
    fails Problem {
  claim succeeds == (old self).can_change(name, definition, plan)
  claim if fails { identical(self, old self) }
  claim every other: Text {
    other == name or @fields.get(other) == (old @fields).get(other)
  }

  claim if succeeds {
    if result is some(move) {
      @is_running(move) and move.field == name and move.to.definition == definition
    } else {
      @fields.get(name) is some(field) and field.definition == definition
    }
  }

  // A field that may stay does, and then needs a move only to check that its values are short
  // enough. Any other goes where a new field would.
  claim if succeeds and (old @fields).get(name) is some(before) {
    stays = plan == Plan {} and (old self).may_stay(before, definition)
    if result is some(move) {
      @fields.get(name) == Field { ..before, target: move.to, conversion: @fields[name].conversion }
        and if stays {
          move.to.place == before.place and not definition.kind.includes(before.definition.kind)
        } else {
          move.to.place == (old self).best_place(definition)
        }
    } else {
      @fields.get(name) == Field { ..before, definition }
        and stays
        and definition.kind.includes(before.definition.kind)
    }
  }

  claim if succeeds {
    if @fields[name].conversion is some(conversion) {
      plan != Plan {} and conversion.follows(plan)
    } else {
      plan == Plan {}
    }
  }

  field = @resting_field(name)
  kind = field.definition.kind
  if plan != Plan {} {
    conversion = plan.check(kind, definition.kind)
    place = @best_place(definition) else fail Problem.no_indexed_column(name)
    move = @start_move(name, definition, place)
    @fields[name].conversion = Frozen.of(conversion)
    return move
  }

  is_wider = definition.kind.includes(kind)
  can_stay =
    (is_wider or kind.includes(definition.kind)) and can_keep(@columns, field.place, definition)
  if can_stay and is_wider {
    @advance_version()
    @fields[name].definition = definition
    return none
  }

  if can_stay { return @start_move(name, definition, field.place) }
  place = @best_place(definition) else fail Problem.no_indexed_column(name)
  @start_move(name, definition, place)
}

// Only a searchable field is ever refused for want of a place.
pub spec fn Layout.can_change(self, name: Str, definition: Definition, plan: Plan) -> Bool {
  field = @fields.get(name) else return false
  field.target is none
    and @version < last_version
    and plan.suits(field.definition.kind, definition.kind)
    and (not definition.is_searchable
      or (plan == Plan {} and @may_stay(field, definition))
      or @has_column_for(definition))
}

// Says whether a field's values would keep their form, and its place suits the new definition.
pub spec fn Layout.may_stay(self, field: Field, definition: Definition) -> Bool {
  (from, to) = (field.definition.kind, definition.kind)
  if from != to and not (from is :text(_) | :long_text and to is :text(_) | :long_text) {
    return false
  }

  :column(name) = field.place else return not definition.is_searchable
  column = @columns.get(name) else return false
  column.kind.includes(to) and (column.is_indexed or not definition.is_searchable)
}

fn Layout.resting_field(self, name: Str) -> Field fails Problem {
  field = @field(name)
  if field.target is not none { fail Problem.moving(name) }
  field
}

fn Layout.start_move(edit self, name: Str, definition: Definition, place: Place) -> Move
    fails Problem {
  proved require @fields.get(name) is some(field) and field.target is none
  proved require can_keep(@columns, place, definition)
  proved require if place is :overflow(key) { key.number <= @version + 1 }
  proved require @is_free(place)
    or (place == @fields[name].place and @fields[name].definition.kind.includes(definition.kind))

  @advance_version()
  target = Target { definition, place, since: @version }
  @holders[place] = :field(name)
  @fields[name].target = target
  Move { tenant: @tenant, field: name, from: @fields[name].place, to: target }
}

// Lists the moves that haven't ended, so that they can be resumed after a restart.
pub fn Layout.moves(self) -> List<Move> {
  claim every move: Move { result.has(move) == @is_running(move) }
  claim result.all_distinct(move => move.field)

  @fields.filter_map((name, field) => {
    Move { tenant: @tenant, field: name, from: field.place, to: try field.target }
  })
}

pub fn Layout.is_running(self, move: Move) -> Bool {
  // The other claims rely on this function. Two tenants with the same history have moves that
  // differ only in the tenant.
  claim if result { move.tenant == @tenant }
  claim result == any name, field in @fields {
    field.target is some(to)
      and move == Move { tenant: @tenant, field: name, from: field.place, to }
  }

  field = @fields.get(move.field) else return false
  move.tenant == @tenant and field.place == move.from and field.target == move.to
}

// Does a move's work on one row. It's safe to repeat. If a misfit stops it, `set` a better value
// or cancel the move.
pub fn Layout.copy_value(self, edit row: Row, move: Move) fails Problem {
  claim succeeds
    == (row.tenant == @tenant
      and @is_running(move)
      and @fields[move.field].can_carry(old row.at(move.from)))
  claim if fails { identical(row, old row) }
  claim (fails :not_pending) == (row.tenant == @tenant and not @is_running(move))
  claim if succeeds { @fields[move.field].is_carried(row, old row.at(move.from)) }
  claim every place: Place {
    place == move.to.place or row.at(place) == (old row).at(place)
  }

  @check_tenant(row)
  if not @is_running(move) { fail Problem.not_pending }
  @fields[move.field].carry(edit row, move.field, row.at(move.from))
}

// Writes what a value becomes to where the field is going, if it's moving.
fn Field.carry(self, edit row: Row, name: Str, value: Value?) fails Problem {
  claim succeeds == @can_carry(value)
  claim if succeeds { @is_carried(row, value) } else { identical(row, old row) }
  claim row.tenant == old row.tenant
  claim every place: Place {
    (@target is some(target) and target.place == place) or row.at(place) == (old row).at(place)
  }

  target = @target else return
  outcome = @outcome(value, target.definition.kind)
  if outcome is :misfit(_) and @stops_at_misfits() { fail Problem.cannot_convert(name) }
  row.put(target.place, outcome.new_value())
}

// Returns what a value becomes in a new kind, by the field's plan if it has one.
internal fn Field.outcome(self, value: Value?, kind: Kind) -> Outcome {
  claim if @conversion is none {
    result.new_value() == value?.convert(kind)
      and (result is :misfit(_)) == (value is not none and result.new_value() is none)
  }

  if @conversion is some(conversion) { return conversion.outcome(value, kind) }
  plans.no_plan.outcome(value, kind)
}

internal fn Field.stops_at_misfits(self) -> Bool { @conversion?.stops_at_misfits else true }

pub spec fn Field.can_carry(self, value: Value?) -> Bool {
  target = @target else return true
  @outcome(value, target.definition.kind) is not :misfit(_) or not @stops_at_misfits()
}

// Says whether the field's move has done its work on a row that has this value.
pub spec fn Field.is_carried(self, row: Row, value: Value?) -> Bool {
  target = @target else return true
  row.at(target.place) == @outcome(value, target.definition.kind).new_value()
}

// Takes the caller's word that all of the tenant's rows have been copied, and switches the field to
// its new place and definition. Returns the cleanup of the old place, if it left one.
pub fn Layout.finish_move(edit self, move: Move) -> List<Cleanup> fails Problem {
  claim succeeds == ((old self).is_running(move) and old @version < last_version)
  claim if fails { identical(self, old self) }
  claim (fails :not_pending) == not (old self).is_running(move)
  claim if succeeds {
    @fields.get(move.field) == Field { definition: move.to.definition, place: move.to.place }
  }

  claim if succeeds { @cleans_up(result, move.from, kept: move.to.place) }
  claim every other: Text {
    other == move.field or @fields.get(other) == (old @fields).get(other)
  }

  if not @is_running(move) { fail Problem.not_pending }
  @advance_version()
  @fields[move.field] = Field { definition: move.to.definition, place: move.to.place }
  if move.from == move.to.place { return [] }
  [release(edit @holders, @tenant, move.from, @version)]
}

// Leaves the field as it was before the move. Returns the cleanup of the copies, if there are any.
pub fn Layout.cancel_move(edit self, move: Move) -> List<Cleanup> fails Problem {
  claim succeeds == ((old self).is_running(move) and old @version < last_version)
  claim if fails { identical(self, old self) }
  claim (fails :not_pending) == not (old self).is_running(move)
  claim if succeeds {
    @fields.get(move.field) == Field { ..(old @fields)[move.field], target: none, conversion: none }
  }

  claim if succeeds { @cleans_up(result, move.to.place, kept: move.from) }
  claim every other: Text {
    other == move.field or @fields.get(other) == (old @fields).get(other)
  }

  if not @is_running(move) { fail Problem.not_pending }
  @advance_version()
  @fields[move.field].target = none
  @fields[move.field].conversion = none
  if move.from == move.to.place { return [] }
  [release(edit @holders, @tenant, move.to.place, @version)]
}

// Says whether these are the pending cleanups for a move that has left one of its places.
pub spec fn Layout.cleans_up(self, cleanups: [Cleanup], left: Place, kept: Place) -> Bool {
  if left == kept { return cleanups.size == 0 }
  cleanups.size == 1 and cleanups[0].place == left and @is_waiting_for(cleanups[0])
}
