// Adds and renames fields, and finds them by name.
part of sparecolumns

// Adds a field, and returns the place that it was given.
pub fn Layout.add(edit self, name: Str, definition: Definition) -> Place fails Problem {
  claim fails
    == ((old self).is_taken(name)
      or (old self).best_place(definition) is none
      or old @version == last_version)
  claim if succeeds { (old self).best_place(definition) == result }
  claim if fails { identical(self, old self) }
  claim if succeeds {
    (old self).is_free(result) and @fields.get(name) == Field { definition, place: result }
  }

  claim if succeeds { @fields.keys() == (old @fields).keys() + [name] }
  claim every other: Text {
    other == name or @fields.get(other) == (old @fields).get(other)
  }

  if @is_taken(name) { fail Problem.duplicate_field(name) }
  place = @best_place(definition) else fail Problem.no_indexed_column(name)
  @advance_version()
  @holders[place] = :field(name)
  @fields[name] = Field { definition, place }
  place
}

// Gives a field another name. No row has to change.
pub fn Layout.rename(edit self, name: Str, new_name: Str) fails Problem {
  claim succeeds
    == ((old @fields).get(name) is some(field)
      and field.target is none
      and (new_name == name or (not (old self).is_taken(new_name) and old @version < last_version)))
  claim if fails { identical(self, old self) }
  claim if succeeds {
    every other: Text {
      @fields.get(other)
        == if other == new_name {
          (old @fields).get(name)
        } else if other == name {
          none
        } else {
          (old @fields).get(other)
        }
    }
  }

  claim if succeeds {
    @fields.keys() == (old @fields).keys().map(key => if key == name { new_name } else { key })
  }

  place = @resting_field(name).place
  if new_name == name { return }
  if @is_taken(new_name) { fail Problem.duplicate_field(new_name) }
  @advance_version()
  @holders[place] = :field(new_name)
  @fields = with_key_renamed(@fields, name, new_name)
}

// Keeps the field's position among the others.
fn with_key_renamed(fields: Map<Text, Field>, name: Str, new_name: Str) -> Map<Text, Field> {
  proved require name != new_name and not fields.has(new_name)
  claim result.get(new_name) == fields.get(name) and not result.has(name)
  claim every other: Text {
    other == name or other == new_name or result.get(other) == fields.get(other)
  }

  claim result.keys() == fields.keys().map(key => if key == name { new_name } else { key })

  var renamed = Map<Text, Field>()
  for key, field in fields {
    invariant renamed.get(new_name) == if _rest.has(name) { none } else { fields.get(name) }

    if key == name { renamed[new_name] = field } else { renamed[key] = field }
  }

  renamed
}

pub fn Layout.field(self, name: Str) -> Field fails Problem {
  @fields.get(name) else fail Problem.unknown_field(name)
}

// Returns a field that isn't moving.
fn Layout.resting_field(self, name: Str) -> Field fails Problem {
  field = @field(name)
  if field.target is not none { fail Problem.moving(name) }
  field
}

// Says whether a field has this name, or will have when a move is finished.
pub fn Layout.is_taken(self, name: Str) -> Bool {
  // The other claims rely on this function.
  claim result
    == (@fields.has(name) or any _, field in @fields {
      field.target is some(target) and target.aside is some(aside) and aside.name == name
    })

  @fields.has(name) or @aside_names.has(name)
}
