import sparecolumns { Problem, Row }
import ./helpers { empty_layout, plain, searchable }

test "a refusal says which field is at fault, and why" {
  var layout = empty_layout(), message = ""
  _ = layout.add("due", searchable(:date)) catch problem { message = "{problem}" }
  expect message == "due is searchable, and no indexed column that fits it is free"
}

test "every call that's given a missing field says so" {
  var layout = empty_layout(), row = Row { tenant: "acme" }
  _ = layout.add("size", plain(:integer))
  expect layout.rename("gone", each("gone", "size", "new")) fails :unknown_field("gone")
  expect layout.change("gone", plain(:date)) fails :unknown_field("gone")
  expect layout.improve("gone") fails :unknown_field("gone")
  expect layout.remove("gone") fails :unknown_field("gone")
  expect layout.set(edit row, "gone", none) fails :unknown_field("gone")
}

test "each problem has its own message" {
  (problem, message) = each(
    (Problem.duplicate_column("t1"), "there is already a column named t1"),
    (:duplicate_field("size"), "there is already a field named size"),
    (:unknown_column("t9"), "there is no column named t9"),
    (:unknown_field("size"), "there is no field named size"),
    (
      :column_needed_by("size"),
      "size uses that column, which would be of the wrong kind, too short or unindexed for it",
    ),
    (:does_not_fit("size"), "the value for size is of the wrong kind, or too long"),
    (:wrong_tenant("globex"), "the row belongs to another tenant, globex"),
    (:wrong_case("t1"), "the row has a column named t1, which was offered in another case"),
    (:moving("size"), "size is moving, and that move has to be finished or canceled first"),
    (:cannot_convert("size"), "the value for size can't be kept exactly in the field's new kind"),
    (:listed_twice(:text("n/a")), `the plan replaces "n/a" twice`),
    (
      :never_matches(:text(" tbd")),
      `the plan could never match " tbd", which is of the wrong kind, too long or untrimmed`,
    ),
    (:bad_replacement(:integer(0)), `the plan's new value "0" is of the wrong kind, or too long`),
    (:not_pending, "that job has already ended, or belongs to another tenant"),
    (:out_of_versions, "the layout's version can go no higher, so it was probably damaged"),
    (:too_many_rows, "the preview's count of rows can go no higher"),
  )
  expect "{problem}" == message
}
