// The part of a table's row that holds custom fields.
import json { Json }
import ./places { OverflowKey, Place }
import ./values { Value }

// `tenant` is the name of the row's layout. A column that's missing from `columns` is NULL.
pub data Row {
  tenant: Text,
  columns: Map<Text, Value> = Map(),
  overflow: Map<OverflowKey, Value> = Map(),
}

pub Row is Json { is_saved = true }

// This knows no layout, so it looks a name up exactly and refuses nothing.
pub fn Row.at(self, place: Place) -> Value? {
  match place {
    :column(name) => try @columns.get(name)
    :overflow(key) => try @overflow.get(key)
  }
}

internal fn Row.put(edit self, place: Place, value: Value?) {
  claim @at(place) == value and @tenant == old @tenant
  claim every other: Place { other == place or @at(other) == (old self).at(other) }

  match place {
    :column(name) => if value is some(kept) {
      @columns[name] = kept
    } else {
      @columns.swap_remove(name)
    }
    :overflow(key) => if value is some(kept) {
      @overflow[key] = kept
    } else {
      @overflow.swap_remove(key)
    }
  }
}
