// Removes fields, and holds their places until the old values are gone.
part of sparecolumns

// The job of emptying one place in all of a layout's rows. `tenant` is that layout's name, for one
// tenant in one table. `since` is the version that freed the place, which tells this job from a
// later one for the same column.
pub data Cleanup { tenant: Text, place: Place, since: Int }
pub Cleanup is Json { is_saved = true }

// Removes a field, even one that's moving. Its name can be used again at once, but its places have
// to be cleared first.
pub fn Layout.remove(edit self, name: Str) -> List<Cleanup> fails Problem {
  claim succeeds == ((old @fields).has(name) and old @version < last_version)
  claim if fails { identical(self, old self) }
  claim if succeeds {
    @fields.keys() == (old @fields).keys().filter(other => other != name)
  }

  claim every other: Text {
    other == name or @fields.get(other) == (old @fields).get(other)
  }

  claim if succeeds {
    every cleanup in result { @is_waiting_for(cleanup) }
  }

  // There's a cleanup for each place that the field used, and for no other.
  claim if succeeds {
    every place: Place {
      (old @fields)[name].occupies(place) == any cleanup in result { cleanup.place == place }
    }
  }

  place = @field(name).place
  @advance_version()
  var cleanups = @abandon_move(name)
  remove_key(edit @fields, name)
  cleanups.insert(0, release(edit @holders, @tenant, place, @version))
  cleanups
}

// Keeps the other fields in their order.
fn remove_key(edit fields: Map<Text, Field>, name: Str) {
  claim fields.keys() == (old fields).keys().filter(other => other != name)
  claim every other: Text {
    fields.get(other) == if other == name { none } else { (old fields).get(other) }
  }

  fields.retain((other, _) => other != name)
}

// Holds a place that a field has stopped using. This isn't a method, because the layout's claims
// are false until it has been done.
fn release(edit holders: Map<Place, Holder>, tenant: Str, place: Place, since: Int) -> Cleanup {
  proved require holders.get(place) is some(:field(_))

  holders[place] = :cleanup(since)
  Cleanup { tenant, place, since }
}

// Lists the cleanups that haven't been confirmed, so that they can be resumed after a restart.
pub fn Layout.cleanups(self) -> List<Cleanup> {
  claim every cleanup: Cleanup { result.has(cleanup) == @is_waiting_for(cleanup) }
  claim result.all_distinct(cleanup => cleanup.place)

  // No place is lost: if it isn't free and no field uses it, there's a job that will free it.
  claim every place: Place {
    @is_free(place)
      or (any _, field in @fields { field.occupies(place) })
      or any cleanup in result { cleanup.place == place }
  }

  @holders.filter_map((place, holder) => {
    :cleanup(since) = holder else return none
    Cleanup { tenant: @tenant, place, since }
  })
}

pub fn Layout.is_waiting_for(self, cleanup: Cleanup) -> Bool {
  // The other claims rely on this function. The first claim also ties it to `is_free`.
  claim if result { cleanup.tenant == @tenant and not @is_free(cleanup.place) }
  claim if result {
    every _, field in @fields { not field.occupies(cleanup.place) }
  }

  claim result
    == (cleanup.tenant == @tenant and any place, holder in @holders {
      place == cleanup.place and holder == :cleanup(cleanup.since)
    })

  cleanup.tenant == @tenant and @holders.get(cleanup.place) == :cleanup(cleanup.since)
}

// Does a cleanup's work on one row. It's safe to repeat.
pub fn Layout.clear(self, edit row: Row, cleanup: Cleanup) fails Problem {
  claim succeeds == (@can_take(old row) and @is_waiting_for(cleanup))
  claim if succeeds { row.at(cleanup.place) is none } else { identical(row, old row) }
  claim (fails :not_pending) == (@can_take(old row) and not @is_waiting_for(cleanup))

  // No live value is ever erased.
  claim every name: Text { @value_in(row, name) == @value_in(old row, name) }
  claim every place: Place {
    place == cleanup.place or row.at(place) == (old row).at(place)
  }

  check_row(row, @tenant, @columns)
  if not @is_waiting_for(cleanup) { fail Problem.not_pending }
  row.put(cleanup.place, none)
}

// Takes the caller's word that none of the layout's rows has a value in the place, and frees it.
pub fn Layout.confirm_cleared(edit self, cleanup: Cleanup) fails Problem {
  claim succeeds == ((old self).is_waiting_for(cleanup) and old @version < last_version)
  claim if succeeds { @is_free(cleanup.place) } else { identical(self, old self) }
  claim (fails :not_pending) == not (old self).is_waiting_for(cleanup)
  claim identical(@fields, old @fields)
  claim every other: Cleanup {
    other == cleanup or @is_waiting_for(other) == (old self).is_waiting_for(other)
  }

  if not @is_waiting_for(cleanup) { fail Problem.not_pending }
  @advance_version()
  @holders.swap_remove(cleanup.place)
}
