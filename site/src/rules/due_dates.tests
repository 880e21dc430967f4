import ./helpers { picked, rows }
import ./offsets { means }

test "3/4 could be in March or in April" {
  expect means("by 3/4", "unclear", [])
  expect means("by 13/4", "meeting", [:next_date(4, 13)])
}

test "a time after a day belongs to that day" {
  expect rows("Dana will call on Friday{each(" before noon", ", by 5pm")}.")
    == ["Dana|Call|Fri, Jan 8"]
}

test "a day that's named twice is due if the two agree" {
  (phrase, due) = each(
    ("tomorrow (Jan 7)", "Thu, Jan 7"),
    ("tomorrow (Jan 8)", "Which date?"),
    ("tomorrow, Thursday", "Thu, Jan 7"),
    ("in two weeks, on 1/20", "Wed, Jan 20"),
    ("in two weeks on Friday", "Which date?"),
    ("by 1/22 (Fri)", "Fri, Jan 22"),
    ("by Jan 21 (Friday)", "Jan 21 is a Thursday"),
    ("by the end of the week (Friday)", "Fri, Jan 8"),
    ("by Thursday this week", "Thu, Jan 7"),
    ("by the Friday of next week", "Fri, Jan 15"),
    ("by Monday this week", "Which date?"),
    ("by the 15th of this month", "Fri, Jan 15"),
    ("by the 5th of next month", "Fri, Feb 5"),
    ("by Jan 12 (next week)", "Tue, Jan 12"),
    ("by the 5th of this month", "Which date?"),
  )
  expect rows("Dana will pay {phrase}.") == ["Dana|Pay|{due}"]
  expect picked("Dana will pay {phrase}.", 27) == "Dana will pay by January 27."
}

test "an office hour or an amount after a date isn't its year" {
  (date, due) = each(("March 3", "Mar 3"), ("3 March,", "Mar 3"), ("the end of March", "Mar 31"))
  for number in List.filled_by(12, hour => "{(hour + 7).zero_pad(2)}30")
      + ["1500 cards", "5000 cards"] {
    expect rows("Dana will print by {date} {number}.")[0].ends_with(due)
  }
}

test "the end of a day is that day" {
  (day, due) =
    each(("Friday", "Fri, Jan 8"), ("tomorrow", "Thu, Jan 7"), ("the next day", "Tue, Jan 12"))
  notes = "I'll call on Monday. Dana will pay by {each("end of", "the end of")} {day}."
  expect rows(notes)[1] == "Dana|Pay|{due}"
}

test "early next week isn't its Friday" {
  phrase = each(
    "early next week",
    "early this week",
    "early next month",
    "before next week",
    "before next month",
    "before next week's meeting",
    "two days before next month",
    "early in the week",
  )
  notes = "Dana will send the budget {phrase}."
  expect rows(notes) == ["Dana|Send the budget|Which date?"]
  expect picked(notes, 12) == "Dana will send the budget by January 12."
}

test "early or before still has a date if a day is named" {
  (notes, due) = each(
    ("Early next week, Dana will pay on Tuesday.", "Tue, Jan 12"),
    ("Early next month, Dana will pay on the 2nd.", "Tue, Feb 2"),
    ("Dana will pay early next week on Tuesday.", "Tue, Jan 12"),
    ("Dana will pay before the end of next week.", "Fri, Jan 15"),
    ("Dana will pay before this month's end.", "Sun, Jan 31"),
    ("Dana will pay on or before next week.", "Fri, Jan 15"),
    ("Dana will pay late next week.", "Fri, Jan 15"),
    ("Dana will pay before Friday.", "Fri, Jan 8"),
    ("Dana will pay before next Friday.", "Fri, Jan 15"),
    ("Dana will pay before March 3.", "Wed, Mar 3"),
    ("Dana will pay early tomorrow.", "Thu, Jan 7"),
  )
  expect rows(notes) == ["Dana|Pay|{due}"]
  expect rows("Dana will pay by or before next week.")[0].ends_with("|Fri, Jan 15")
}

test "early or before with any whole period asks for a day, and is replaced whole" {
  sentence = each(
    "Dana will send it to Tom #.",
    "Dana will send it # to Tom.",
    "Dana will send it to Tom (# at the latest).",
    "Budget: #, Dana will send it to Tom.",
  )
  var periods: List<Text> = [
    "the week after next",
    "the following month",
    "March",
    "May 2028",
    "Q2",
  ]
  for unit in ["week", "month", "quarter", "year"] { periods += ["this {unit}", "next {unit}"] }
  opener = each("early", "early in", "by early", "before")
  for period in periods {
    notes = "I'll call today.\n{sentence.replace("#", "{opener} {period}")}"
    expect (notes, rows(notes)[1]) == (notes, "Dana|Send it to Tom|Which date?")
    year = if period == "May 2028" { ", 2027" } else { "" }
    expect picked(notes, 12, at: 1)
      == "I'll call today.\n{sentence.replace("#", "by January 12{year}").replace(" at the latest", "")}"
  }
}

test "an early month that only describes something stays in the task" {
  task =
    each("Check the early March figures", "Move it to early March", "File what came before March")
  expect rows("Dana will {task} by Friday.") == ["Dana|{task}|Fri, Jan 8"]
  expect rows("Dana will move it to early March.") == ["Dana|Move it to early March|No deadline"]
}
