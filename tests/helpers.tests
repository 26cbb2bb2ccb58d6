// Short ways to write the layouts, definitions and plans that many tests need.
import sparecolumns { Column, Definition, Kind, Layout, Move, Plan, Replacement, Value }

pub const spare_columns: List<Column> = [
  Column { name: "long", kind: :long_text },
  Column { name: "medium", kind: :text(100) },
  Column { name: "short", kind: :text(10) },
  Column { name: "indexed_text", kind: :text(100), is_indexed: true },
  Column { name: "int_1", kind: :integer },
  Column { name: "int_2", kind: :integer },
  Column { name: "indexed_int", kind: :integer, is_indexed: true },
]

pub fn empty_layout() -> Layout { Layout.new("acme", spare_columns) }

pub fn unindexed(name: Str, kind: Kind) -> Column { Column { name, kind } }

pub fn indexed(name: Str, kind: Kind) -> Column { Column { name, kind, is_indexed: true } }

pub fn plain(kind: Kind) -> Definition { Definition { kind } }

pub fn searchable(kind: Kind) -> Definition { Definition { kind, is_searchable: true } }

pub fn texts(values: [Str?]) -> List<Value?> { values.map(text => Value.text(try text)) }

pub fn replacing(pairs: [(Value, Value?)]) -> Plan {
  Plan { replacements: pairs.map(((from, to)) => Replacement { from, to }) }
}

// Makes a change that's known to need a move.
pub fn start(edit layout: Layout, name: Str, definition: Definition, plan: Plan = Plan {}) -> Move {
  layout.change(name, definition, plan) else panic("that change needs a move")
}
