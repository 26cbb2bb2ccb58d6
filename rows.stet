// The part of a table's row that holds custom fields.
import json { Json }
import ./places { Column, OverflowKey, Place }
import ./values { Value }

// A column that's missing from `columns` is NULL.
pub data Row {
  tenant: Text,
  columns: Map<Text, Value> = Map(),
  overflow: Map<OverflowKey, Value> = Map(),
}

pub Row is Json { is_saved = true }

pub fn Row.at(self, place: Place) -> Value? {
  match place {
    :column(name) => try @columns.get(name)
    :overflow(key) => try @overflow.get(key)
  }
}

// Says whether one of the row's columns differs from an offered one only in ASCII case.
pub spec fn Row.misspells(self, offered: Map<Text, Column>) -> Bool {
  any name, _ in @columns { is_misspelling(name, offered) }
}

pub spec fn is_misspelling(name: Str, offered: Map<Text, Column>) -> Bool {
  any other, _ in offered { other != name and other.lower_ascii() == name.lower_ascii() }
}

internal fn Row.put(edit self, place: Place, value: Value?) {
  claim @at(place) == value and @tenant == old @tenant
  claim every other: Place { other == place or @at(other) == (old self).at(other) }

  match place {
    :column(name) => if value is some(kept) {
      @columns[name] = kept
    } else {
      @columns.swap_remove(name)
    }
    :overflow(key) => if value is some(kept) {
      @overflow[key] = kept
    } else {
      @overflow.swap_remove(key)
    }
  }
}
