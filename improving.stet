// Finds the fields that deserve a better place than they have.
part of sparecolumns

// Starts a field's move to a better place, or returns none if no better one is free.
pub fn Layout.improve(edit self, name: Str) -> Move? fails Problem {
  spec is_resting = (old @fields).has(name) and (old @fields)[name].target is none
  spec is_due = is_resting and (old self).could_do_better((old @fields)[name])
  claim succeeds == (is_resting and (not is_due or old @version < last_version))
  claim if succeeds { (result is not none) == is_due }
  claim if fails or result is none { identical(self, old self) }
  claim if succeeds and result is some(move) {
    before = (old @fields)[name]
    @is_running(move)
      and move.field == name
      and @fields.get(name) == Field { ..before, target: move.to }
      and move.to.definition == before.definition
      and move.to.place == (old self).best_place(before.definition)
      and (old self).is_step_up(before, move.to.place)
  }

  claim every other: Text {
    other == name or @fields.get(other) == (old @fields).get(other)
  }

  field = @resting_field(name)
  place = try @best_place(field.definition)
  if not @is_better(place, field) { return none }
  @start_move(name, field.definition, place)
}

// Starts a move for each field that can have a better place now. To see the plan without starting
// it, call this on a copy. The columns that these moves free may allow more.
pub fn Layout.improve_all(edit self) -> List<Move> {
  // It returns exactly the moves that it started, and changes no field in any other way.
  claim every move: Move {
    result.has(move) == (@is_running(move) and not (old self).is_running(move))
  }

  claim every name: Text { @is_unchanged_or_improving(old self, name) }
  claim every cleanup: Cleanup {
    @is_waiting_for(cleanup) == (old self).is_waiting_for(cleanup)
  }

  // No field is passed over.
  claim every _, field in @fields {
    field.target is not none or not @could_do_better(field) or @version == last_version
  }

  var names = @fields.filter((_, field) => field.target is none).keys()

  // Fields in overflow gain the most from a column, so they choose first.
  names.sort_by(name => @fields[name].place is :column(_))

  // Sorting keeps the names distinct, so no field comes up again once it's moving.
  prove names.all_distinct(name => name)

  var moves = List<Move>()
  for at, name in names {
    invariant every place: Place {
      if @is_free(place) { (old self).is_free(place) }
    }

    invariant every other: Text { @is_unchanged_or_improving(old self, other) }
    invariant every i in at..names.size {
      @fields.get(names[i]) is some(field) and field.target is none
    }

    invariant every other, field in @fields {
      field.target is not none or not @could_do_better(field) or names[at..].has(other)
    }

    // The list has just the moves that this call has started so far.
    invariant every move: Move {
      moves.has(move) == (@is_running(move) and not (old self).is_running(move))
    }

    if @version == last_version { break }  // No move can start now.

    spec before = self
    prove @fields.get(name) == (old @fields).get(name)
    proof taking_columns_helps_no_field(old self, self)

    started = @improve(name) catch _ { never }
    proof taking_columns_helps_no_field(before, self)

    // Each step starts one move at most, for a field that no later step names.
    prove every move: Move {
      @is_running(move) == (before.is_running(move) or started == move)
    }

    if started is some(move) { moves.push(move) }
  }

  moves
}

pub spec fn Layout.is_unchanged_or_improving(self, before: Layout, name: Str) -> Bool {
  was = before.fields.get(name) else return not @fields.has(name)
  field = @fields.get(name) else return false
  field == was
    or (was == Field { ..field, target: none }
      and field.target is some(target)
      and target.definition == was.definition
      and before.could_do_better(was)
      and before.is_step_up(was, target.place))
}

// Says whether a field would gain a column, get a narrower one, or give up a needless index.
pub spec fn Layout.is_step_up(self, field: Field, place: Place) -> Bool {
  :column(name) = field.place else return place is :column(_)
  current = @columns.get(name) else return false
  has_needless_index = current.is_indexed and not field.definition.is_searchable
  :column(new_name) = place else return has_needless_index
  column = @columns.get(new_name) else return false
  if has_needless_index { not column.is_indexed } else { not column.kind.includes(current.kind) }
}

// Says whether a field is in overflow or a wide column while a column that's better for it is free,
// or has an index that it doesn't need.
pub spec fn Layout.could_do_better(self, field: Field) -> Bool {
  opaque
  :column(name) = field.place else return @has_column_for(field.definition)
  current = @columns.get(name) else return false
  if current.is_indexed and not field.definition.is_searchable { return true }
  any _, column in @columns {
    @spec_is_free_and_eligible(column, field.definition) and not column.kind.includes(current.kind)
  }
}

proof fn taking_columns_helps_no_field(before: Layout, after: Layout) {
  require identical(before.columns, after.columns)
  require every place: Place {
    if after.is_free(place) { before.is_free(place) }
  }

  claim every field: Field {
    if after.could_do_better(field) { before.could_do_better(field) }
  }
}

fn Layout.is_better(self, place: Place, field: Field) -> Bool {
  proved require place.can_hold(field.definition, @columns)
  proved require field.place.can_hold(field.definition, @columns)

  :column(current) = field.place else return place is :column(_)

  // A field that's no longer searchable gives up its indexed column, even for overflow.
  if not @columns[current].is_eligible_for(field.definition) { return true }
  place is :column(name) and @columns[name].is_narrower_than(@columns[current])
}
