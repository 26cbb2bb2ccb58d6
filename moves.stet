// Changes a field's definition or its place.
//
// While a field is moving, it's read from its old place in its old kind, and written to both
// places. The old place stays complete until the move is finished, so it doesn't matter which rows
// have been copied so far, and canceling loses nothing.
part of sparecolumns

// The job of copying one field in all of a layout's rows. `tenant` is that layout's name, for one
// tenant in one table. If `from` and `to` are the same, the field is being shortened where it is,
// and its values only have to be checked.
pub data Move { tenant: Text, field: Text, from: Place, to: Target }
pub Move is Json { is_saved = true }

// Gives a field a new definition. Returns none if that's done already, and otherwise the move that
// will do it. With a plan there's always a move to another place, so that the old values stay as
// they are until it's finished.
pub fn Layout.change(edit self, name: Str, definition: Definition, plan: Plan = Plan {}) -> Move?
    fails Problem {
  claim succeeds == (old self).can_change(name, definition, plan)
  claim if fails { identical(self, old self) }
  claim every other: Text {
    other == name or @fields.get(other) == (old @fields).get(other)
  }

  claim if succeeds {
    if result is some(move) {
      @is_running(move) and move.field == name and move.to.definition == definition
    } else {
      @fields.get(name) is some(field) and field.definition == definition
    }
  }

  // A field that may stay does, and then needs a move only to check that its values are short
  // enough. Any other goes where a new field would.
  claim if succeeds and (old @fields).get(name) is some(before) {
    stays = plan == Plan {} and (old self).may_stay(before, definition)
    if result is some(move) {
      @fields.get(name) == Field { ..before, target: move.to, conversion: @fields[name].conversion }
        and if stays {
          move.to.place == before.place and not definition.kind.includes(before.definition.kind)
        } else {
          move.to.place == (old self).best_place(definition)
        }
    } else {
      @fields.get(name) == Field { ..before, definition }
        and stays
        and definition.kind.includes(before.definition.kind)
    }
  }

  claim if succeeds { @fields[name].follows(plan) }

  // Misfits are set aside just if the plan says so, where a field that was added next would go.
  claim if succeeds and result is some(move) {
    if move.to.aside is some(aside) {
      plan.misfits == :set_aside(aside.name)
        and (old self).is_free(aside.place)
        and @has_no_better_place(aside.place, (old @fields)[name].definition.kind)
    } else {
      plan.misfits is not :set_aside(_)
    }
  }

  field = @resting_field(name)
  if plan != Plan {} { return @start_planned_move(name, definition, plan) }

  kind = field.definition.kind
  is_wider = definition.kind.includes(kind)
  can_stay =
    (is_wider or kind.includes(definition.kind)) and field.place.can_hold(definition, @columns)
  if can_stay and is_wider {
    @advance_version()
    @fields[name].definition = definition
    return none
  }

  if can_stay { return @start_move(name, definition, field.place) }
  place = @best_place(definition) else fail Problem.no_indexed_column(name)
  @start_move(name, definition, place)
}

// Only a searchable field is ever refused for want of a place.
pub spec fn Layout.can_change(self, name: Str, definition: Definition, plan: Plan) -> Bool {
  field = @fields.get(name) else return false
  if plan.misfits is :set_aside(aside) and (@is_taken(aside) or @version >= last_version - 1) {
    return false
  }

  field.target is none
    and @version < last_version
    and plan.suits(field.definition.kind, definition.kind)
    and (not definition.is_searchable
      or (plan == Plan {} and @may_stay(field, definition))
      or @has_column_for(definition))
}

pub spec fn Field.follows(self, plan: Plan) -> Bool {
  conversion = @conversion else return plan == Plan {}
  plan != Plan {} and conversion.follows(plan)
}

// Says whether a field's values would keep their form, and its place suits the new definition.
pub spec fn Layout.may_stay(self, field: Field, definition: Definition) -> Bool {
  (from, to) = (field.definition.kind, definition.kind)
  if from != to and not (from is :text(_) | :long_text and to is :text(_) | :long_text) {
    return false
  }

  :column(name) = field.place else return not definition.is_searchable
  column = @columns.get(name) else return false
  column.kind.includes(to) and (column.is_indexed or not definition.is_searchable)
}

// Says whether a place suits an unsearchable field of this kind as well as any that's still free.
pub spec fn Layout.has_no_better_place(self, place: Place, kind: Kind) -> Bool {
  :column(name) = place else return not @has_column_for(Definition { kind })
  column = @columns.get(name) else return false
  not column.is_indexed and every _, rival in @columns {
    if @spec_is_free_and_eligible(rival, Definition { kind }) { rival.kind.includes(column.kind) }
  }
}

// Checks a plan, and chooses the places that it needs.
fn Layout.start_planned_move(edit self, name: Str, definition: Definition, plan: Plan) -> Move
    fails Problem {
  proved require @fields.get(name) is some(field) and field.target is none

  conversion = plan.check(@fields[name].definition.kind, definition.kind)
  place = @best_place(definition) else fail Problem.no_indexed_column(name)
  var aside: Aside? = none
  if plan.misfits is :set_aside(aside_name) {
    if @is_taken(aside_name) { fail Problem.duplicate_field(aside_name) }
    aside = Aside { name: aside_name, place: @best_aside_place(@fields[name], place) }
  }

  @start_move(name, definition, place, Frozen.of(conversion), aside)
}

// Every move starts here, with all that it will hold until it ends.
fn Layout.start_move(
  edit self,
  name: Str,
  definition: Definition,
  place: Place,
  take conversion: Frozen<Conversion>? = none,
  take aside: Aside? = none,
) -> Move fails Problem {
  proved require @fields.get(name) is some(field) and field.target is none
  proved require place.can_hold(definition, @columns)
  proved require if place is :overflow(key) { key.number <= @version + 1 }
  proved require @is_free(place)
    or (place == @fields[name].place and @fields[name].definition.kind.includes(definition.kind))
  proved require if conversion is some(steps) {
    @is_free(place) and steps.replacements_fit(definition.kind)
  }

  proved require if aside is some(kept) {
    conversion is some(steps)
      and not steps.stops_at_misfits
      and not @is_taken(kept.name)
      and @is_free(kept.place)
      and kept.place != place
      and kept.place.can_hold(@fields[name].aside_definition(), @columns)
      and if kept.place is :overflow(key) { key.number <= @version + 2 } else { true }
  }

  // Each place takes a version, which is its key if it's in overflow.
  since = @version + 1
  @advance_version(if aside is none { 1 } else { 2 })
  @holders[place] = :field(name)
  if aside is some(kept) {
    @holders[kept.place] = :field(name)
    @aside_names[kept.name] = name
  }

  target = Target { definition, place, since, aside }
  edit field = @fields[name]
  field.target = target
  field.conversion = conversion
  Move { tenant: @tenant, field: name, from: field.place, to: target }
}

// Lists the moves that haven't ended, so that they can be resumed after a restart.
pub fn Layout.moves(self) -> List<Move> {
  claim every move: Move { result.has(move) == @is_running(move) }
  claim result.all_distinct(move => move.field)

  @fields.filter_map((name, field) => {
    Move { tenant: @tenant, field: name, from: field.place, to: try field.target }
  })
}

pub fn Layout.is_running(self, move: Move) -> Bool {
  // The other claims rely on this function. Two layouts with the same history have moves that
  // differ only in `tenant`.
  claim result == any name, field in @fields {
    field.target is some(to)
      and move == Move { tenant: @tenant, field: name, from: field.place, to }
  }

  field = @fields.get(move.field) else return false
  move.tenant == @tenant and field.place == move.from and field.target == move.to
}

// Does a move's work on one row. It's safe to repeat. If a misfit stops it, `set` a better value
// or cancel the move.
pub fn Layout.copy_value(self, edit row: Row, move: Move) fails Problem {
  claim succeeds
    == (@can_take(old row)
      and @is_running(move)
      and @fields[move.field].can_carry(old row.at(move.from)))
  claim if fails { identical(row, old row) }
  claim (fails :not_pending) == (@can_take(old row) and not @is_running(move))
  claim if fails and @can_take(old row) and @is_running(move) { fails :cannot_convert(_) }
  claim if succeeds { @fields[move.field].is_carried(row, old row.at(move.from)) }
  claim every place: Place {
    move.to.occupies(place) or row.at(place) == (old row).at(place)
  }

  check_row(row, @tenant, @columns)
  if not @is_running(move) { fail Problem.not_pending }
  @fields[move.field].carry(edit row, move.field, row.at(move.from))
}

// Takes the caller's word that all of the layout's rows have been copied, and switches the field to
// its new place and definition. Adds the field of its misfits, if it set them aside. Returns the
// cleanup of the old place, if it left one.
pub fn Layout.finish_move(edit self, move: Move) -> List<Cleanup> fails Problem {
  claim succeeds == ((old self).is_running(move) and old @version < last_version)
  claim if fails { identical(self, old self) }
  claim (fails :not_pending) == not (old self).is_running(move)
  claim if succeeds {
    @fields.get(move.field) == Field { definition: move.to.definition, place: move.to.place }
  }

  claim if succeeds {
    @cleans_up(result, if move.from == move.to.place { [] } else { [move.from] })
  }

  claim every other: Text {
    other == move.field
      or move.to.aside?.name == other
      or @fields.get(other) == (old @fields).get(other)
  }

  claim if succeeds and move.to.aside is some(aside) {
    definition = Definition {
      kind: (old @fields)[move.field].definition.kind,
      is_searchable: false,
    }

    @fields.get(aside.name) == Field { definition, place: aside.place }
      and @fields.keys() == (old @fields).keys() + [aside.name]
  } else {
    @fields.keys() == (old @fields).keys()
  }

  if not @is_running(move) { fail Problem.not_pending }
  @advance_version()
  if move.to.aside is some(aside) {
    definition = @fields[move.field].aside_definition()
    @aside_names.swap_remove(aside.name)
    @holders[aside.place] = :field(aside.name)
    @fields[aside.name] = Field { definition, place: aside.place }
  }

  @fields[move.field] = Field { definition: move.to.definition, place: move.to.place }
  if move.from == move.to.place { return [] }
  [release(edit @holders, @tenant, move.from, @version)]
}

// Leaves the field as it was before the move. Returns the cleanups of the copies, if there are any.
pub fn Layout.cancel_move(edit self, move: Move) -> List<Cleanup> fails Problem {
  claim succeeds == ((old self).is_running(move) and old @version < last_version)
  claim if fails { identical(self, old self) }
  claim (fails :not_pending) == not (old self).is_running(move)
  claim if succeeds {
    @fields.get(move.field) == Field { ..(old @fields)[move.field], target: none, conversion: none }
  }

  claim if succeeds { @cleans_up(result, move.new_places()) }
  claim if succeeds and move.to.aside is some(aside) { not @is_taken(aside.name) }
  claim every other: Text {
    other == move.field or @fields.get(other) == (old @fields).get(other)
  }

  if not @is_running(move) { fail Problem.not_pending }
  @advance_version()
  @abandon_move(move.field)
}

// Ends a field's move, if it has one, and releases the places and the name that only the move held.
fn Layout.abandon_move(edit self, name: Str) -> List<Cleanup> {
  proved require @fields.has(name)

  edit field = @fields[name]
  target = field.target.take() else return []
  field.conversion = none
  if target.place == field.place { return [] }
  var cleanups: List<Cleanup> = [release(edit @holders, @tenant, target.place, @version)]
  if target.aside is some(aside) {
    @aside_names.swap_remove(aside.name)
    cleanups.push(release(edit @holders, @tenant, aside.place, @version))
  }

  cleanups
}

pub spec fn Move.new_places(self) -> [Place] {
  if @to.aside is some(aside) { return [@to.place, aside.place] }
  if @to.place == @from { [] } else { [@to.place] }
}

// Says whether these are the pending cleanups for just the places that a move has left.
pub spec fn Layout.cleans_up(self, cleanups: [Cleanup], left: [Place]) -> Bool {
  cleanups.size == left.size and every i in 0..left.size {
    cleanups[i].place == left[i] and @is_waiting_for(cleanups[i])
  }
}
