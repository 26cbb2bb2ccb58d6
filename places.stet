// The columns and overflow keys that fields are kept in, and which fields each of them suits.
import json { Json }
import ./values { Kind }

// One of the table's spare columns.
pub data Column { name: Text, kind: Kind, is_indexed: Bool = false }

// What a tenant asks of a field.
pub data Definition { kind: Kind, is_searchable: Bool = false }

// Where a field's values are: in the column with this name, or in the overflow map under this key.
pub type Place = column(Text) | overflow(OverflowKey)
pub Place is Json

// A key is never used twice, and has nothing to do with its field's name.
pub data OverflowKey { number: Int }

// As text, so that an overflow map is a plain JSON object.
pub OverflowKey is Shown, FromText {
  fn text(self) -> Text { "f{@number}" }

  fn read(text: Str) -> OverflowKey? {
    OverflowKey { number: try (try text.strip_prefix("f")).to_int() }
  }
}

Place is Shown {
  fn text(self) -> Text {
    match self {
      :column(name) => name
      :overflow(key) => "overflow.{key}"
    }
  }
}

// Says whether a field would work in this column, whether or not it would be given it.
pub fn Column.can_hold(self, definition: Definition) -> Bool {
  @kind.includes(definition.kind) and (@is_indexed or not definition.is_searchable)
}

// The claims use this in place of `can_hold`, so that one slip can't change both.
pub spec fn Column.spec_can_hold(self, definition: Definition) -> Bool {
  @kind.includes(definition.kind) and if definition.is_searchable { @is_indexed } else { true }
}

// Asks the same of any place, in a table with these columns.
pub fn Place.can_hold(self, definition: Definition, columns: Map<Text, Column>) -> Bool {
  match self {
    :column(name) => columns.get(name) is some(column) and column.can_hold(definition)
    :overflow(_) => not definition.is_searchable
  }
}

// Says whether a field may be given this column if it's free. That asks more than `can_hold`, since
// indexed columns are kept for searchable fields, which have nowhere else to go.
pub fn Column.is_eligible_for(self, definition: Definition) -> Bool {
  @kind.includes(definition.kind) and @is_indexed == definition.is_searchable
}

// Of two columns that would do, the narrower is better, as it leaves room for a longer field.
pub fn Column.is_narrower_than(self, other: Column) -> Bool {
  other.kind.includes(@kind) and not @kind.includes(other.kind)
}
