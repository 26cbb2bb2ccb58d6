// The reasons for which a call is refused. A Text is the name of the field or column at fault, and
// a Value is the one at fault in a plan. `wrong_tenant` has the name of the row's own layout. Where
// a message says "another tenant", that may also be the same tenant in another table.
import ./values { Value }

pub type Problem =
  | duplicate_column(Text)
  | duplicate_field(Text)
  | unknown_column(Text)
  | unknown_field(Text)
  | column_needed_by(Text)
  | no_indexed_column(Text)
  | does_not_fit(Text)
  | wrong_tenant(Text)
  | wrong_case(Text)
  | moving(Text)
  | cannot_convert(Text)
  | listed_twice(Value)
  | never_matches(Value)
  | bad_replacement(Value)
  | not_pending
  | out_of_versions
  | too_many_rows

Problem is Shown {
  fn text(self) -> Text {
    match self {
      :duplicate_column(name) => "there is already a column named {name}"
      :duplicate_field(name) => "there is already a field named {name}"
      :unknown_column(name) => "there is no column named {name}"
      :unknown_field(name) => "there is no field named {name}"
      :column_needed_by(name) =>
        "{name} uses that column, which would be of the wrong kind, too short or unindexed for it"
      :no_indexed_column(name) => "{name} is searchable, and no indexed column that fits it is free"
      :does_not_fit(name) => "the value for {name} is of the wrong kind, or too long"
      :wrong_tenant(name) => "the row belongs to another tenant, {name}"
      :wrong_case(name) => "the row has a column named {name}, which was offered in another case"
      :moving(name) => "{name} is moving, and that move has to be finished or canceled first"
      :cannot_convert(name) => "the value for {name} can't be kept exactly in the field's new kind"
      :listed_twice(value) => "the plan replaces \"{value}\" twice"
      :never_matches(value) =>
        "the plan could never match \"{value}\", which is of the wrong kind, too long or untrimmed"
      :bad_replacement(value) =>
        "the plan's new value \"{value}\" is of the wrong kind, or too long"
      :not_pending => "that job has already ended, or belongs to another tenant"
      :out_of_versions => "the layout's version can go no higher, so it was probably damaged"
      :too_many_rows => "the preview's count of rows can go no higher"
    }
  }
}
