import ./helpers { followed, lines_of, picked, rows, rows_in, with_tom, with_tom_and_sams }

test "initials after an item's number are no time of day" {
  expect rows(
    each(
      "4.2 AM: I'll call.",
      "4.4 AM will call.",
      "4.10 AM to call.",
      "9.30 AM will call.",
      "4\tAM to call.",
    )
  ) == ["Alex|Call|No deadline"]
  expect rows("3.1 AM and DW will call.") == ["Alex and Dana|Call|No deadline"]
}

test "only a round number before AM is a time of day" {
  expect rows_in(with_tom_and_sams("9.12 AM to call.")) == ["Alex|Call|No deadline"]
  expect rows_in(with_tom_and_sams("9.30 AM to call.")) == []
}

test "a carried line tells an hour from the day of a month" {
  (deadline, carried) = each(
    ("by Friday night", "by January 8, 2027 (at night)"),
    ("by March 3 PM", "by March 3, 2027 (PM)"),
    ("by 3 PM on March 3", "by March 3, 2027 (by 3 PM)"),
  )
  expect lines_of(followed(with_tom_and_sams("Tom will call {deadline}.")))
    == ["Tom will call {carried}."]
}

test "the PM of Friday PM is a part of the deadline" {
  notes = "Tom will call the bank by Friday PM."
  expect rows(notes) == ["Tom|Call the bank|Fri, Jan 8"]
  expect picked(notes, 20) == "Tom will call the bank by January 20."
}

test "any half of a day is read as afternoon is, and is carried over" {
  half = each("PM", "AM", "pm", "am", "p.m.", "A.M.")
  for day in ["Friday", "tomorrow", "next Tuesday", "March 3", "1/22", "Friday 22nd"] {
    for shape in [
      "Tom will call by #; thanks",
      "Tom will call on # about it",
      "Tom to call by #, if free",
    ] {
      (notes, plain) = (shape.replace("#", "{day} {half}"), shape.replace("#", "{day} afternoon"))
      expect (notes, rows(notes), picked(notes, 20)) == (notes, rows(plain), picked(plain, 20))
      expect (notes, followed(with_tom(notes)).notes.contains("({half})")) == (notes, true)
    }
  }

  expect rows("By Friday {each("PM", "pm")}, Dana and Tom will call.")
    == ["Dana and Tom|Call|Fri, Jan 8"]
  expect rows("By Friday AM, Tom will call.") == ["Tom|Call|Fri, Jan 8"]
  expect rows("Tom will call by {each("the 22nd", "2027-01-22")} PM.") == ["Tom|Call|Fri, Jan 22"]
}
