import ./helpers { empty_layout, searchable }

test "a refusal says which field is at fault, and why" {
  var layout = empty_layout(), message = ""
  _ = layout.add("due", searchable(:date)) catch problem { message = "{problem}" }
  expect message == "due is searchable, and no indexed column that fits it is free"
}
