import sparecolumns { Column, Definition, Kind, Layout }

pub const spare_columns: List<Column> = [
  Column { name: "long", kind: :long_text },
  Column { name: "medium", kind: :text(100) },
  Column { name: "short", kind: :text(10) },
  Column { name: "indexed_text", kind: :text(100), is_indexed: true },
  Column { name: "int_1", kind: :integer },
  Column { name: "int_2", kind: :integer },
  Column { name: "indexed_int", kind: :integer, is_indexed: true },
]

pub fn empty_layout() -> Layout { Layout.new("acme", spare_columns) }

pub fn plain(kind: Kind) -> Definition { Definition { kind } }

pub fn searchable(kind: Kind) -> Definition { Definition { kind, is_searchable: true } }
