import ./helpers { picked, rows }

test "a date that's still to be set asks for one, whatever its old words would mean" {
  former = each("two days later", "by Friday (Jan 8)", "after the budget", "Monday and Tuesday")
  budget = "Dana will send the budget today."
  notes = "{budget} Tom will pay {wording(former)}."
  expect rows(notes)[1] == "Tom|Pay|Which date?"
  expect picked(notes, 29, at: 1) == "{budget} Tom will pay by January 29, 2027."
}
