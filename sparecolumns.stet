// Assigns a tenant's custom fields to a table's spare columns.

pub module

import ./values

pub type Length = values.Length
pub type Number = values.Number
pub type Kind = values.Kind
pub type Value = values.Value
