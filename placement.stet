// Chooses a field's place from those that are free.
part of sparecolumns

pub fn Layout.is_free(self, place: Place) -> Bool { not @holders.has(place) }

// Returns the place that a new field would get, or none if it would be refused.
pub fn Layout.best_place(self, definition: Definition) -> Place? {
  claim if result is some(place) { @is_free(place) and place.can_hold(definition, @columns) }
  claim if result is some(:overflow(key)) { key.number == @version + 1 }
  claim (result is none) == (definition.is_searchable and not @has_column_for(definition))

  // Overflow and refusal are last resorts.
  claim (result is some(:column(_))) == @has_column_for(definition)

  // A column is one that the field may be given, and none of those is narrower.
  claim if result is some(:column(name)) {
    @spec_is_free_and_eligible(@columns[name], definition) and every _, rival in @columns {
      if @spec_is_free_and_eligible(rival, definition) { rival.kind.includes(@columns[name].kind) }
    }
  }

  // Of equal columns, it's the first that was listed.
  claim if result is some(:column(name)) { @is_first_of_its_kind(@columns[name], definition, none) }

  if @best_column(definition) is some(column) { return :column(column.name) }
  if definition.is_searchable { none } else { :overflow(OverflowKey { number: @version + 1 }) }
}

// Returns the place for a field's misfits, which is where a new field would go once the move had
// taken `target` and the next version. Misfits aren't searchable, so there always is one.
fn Layout.best_aside_place(self, field: Field, target: Place) -> Place {
  if @best_column(field.aside_definition(), target) is some(column) { return :column(column.name) }
  :overflow(OverflowKey { number: @version + 2 })
}

fn Layout.is_free_and_eligible(self, column: Column, definition: Definition) -> Bool {
  column.is_eligible_for(definition) and @is_free(:column(column.name))
}

// The claims use this in place of `is_free_and_eligible`, so that one slip can't change both.
pub spec fn Layout.spec_is_free_and_eligible(self, column: Column, definition: Definition) -> Bool {
  @is_free(:column(column.name))
    and column.kind.includes(definition.kind)
    and if definition.is_searchable { column.is_indexed } else { not column.is_indexed }
}

pub spec fn Layout.has_column_for(self, definition: Definition) -> Bool {
  any _, column in @columns { @spec_is_free_and_eligible(column, definition) }
}

pub spec fn Layout.is_first_of_its_kind(
  self,
  column: Column,
  definition: Definition,
  taken: Place?,
) -> Bool {
  @columns.values().first_where(rival => {
    @spec_is_free_and_eligible(rival, definition)
      and taken != :column(rival.name)
      and rival.kind == column.kind
  }) == column
}

// Returns the narrowest free and eligible column but `taken`, and the first of those if they tie.
fn Layout.best_column(self, definition: Definition, taken: Place? = none) -> read Column? {
  claim if result is some(best) {
    @columns.get(best.name) == best
      and @is_free_and_eligible(best, definition)
      and taken != :column(best.name)
  }

  claim if result is some(best) { @is_first_of_its_kind(best, definition, taken) }
  claim every _, column in @columns {
    if @is_free_and_eligible(column, definition) and taken != :column(column.name) {
      result is some(best) and not column.is_narrower_than(best)
    }
  }

  var best: read Column? = none
  for _, column in @columns {
    if not @is_free_and_eligible(column, definition) { continue }
    if best is some(rival) and not column.is_narrower_than(rival) { continue }
    if taken is some(:column(name)) and name == column.name { continue }
    best = column
  }

  best
}
