import ./calendar { Step }
import ./helpers { picked, rows, rows_in, with_tom_and_sams }

// The deadline's own words, what it counts from, and its steps.
pub fn found_in(task: Str) -> (Text, Text, List<Step>)? {
  all = words.split(task)
  deadline = try find(all, 1)
  anchor: Text = match deadline.anchor {
    :meeting => "meeting"
    :next_meeting => "next meeting"
    :previous_action => "previous"
    :named_action(reference) => words.span_of(reference).text_in(task)
    :unclear => "unclear"
    :unread => "unread"
  }

  (words.span_of(all[deadline.start..deadline.end]).text_in(task), anchor, deadline.steps)
}

test "the firmest of several days is the deadline" {
  expect found_in("book the room on Monday by Friday")?.0 == "by Friday"
  expect found_in("tidy up after the party by Friday")?.0 == "by Friday"
  expect found_in("call her tomorrow about the party on Friday")?.0 == "tomorrow"
}

test "a day that only describes something isn't a deadline" {
  task = each(
    "share Friday's notes",
    "share the March 3 minutes",
    "move it to next Monday",
    "delay it by two days",
    "look after the guests",
    "check it once a week",
    "check it every Friday",
    "start after Friday",
    "file notes from last Tuesday",
    "send it soon, not Friday",
  )
  expect found_in(task) is none
}

test "calendar words beside a deadline needn't be part of it" {
  (task, deadline) = each(
    ("send it by Friday for next week's meeting", "by Friday"),
    ("send it by Friday, next week is too late", "by Friday"),
    ("send the Friday 1/22 minutes tomorrow", "tomorrow"),
    ("send it by Friday, March figures included", "by Friday"),
    ("send it by Friday, two days before the launch", "by Friday"),
    ("send it by Friday (for the March 3 meeting)", "by Friday"),
    ("send the plan for next month on Friday", "on Friday"),
    ("send the agenda for March 3 next month", "next month"),
    ("send the second next week", "next week"),
    ("report on the first week of March by Friday", "by Friday"),
    ("review the sales in the first week of December tomorrow", "tomorrow"),
    ("pack for the trip next week by Friday", "by Friday"),
    ("book the hall for the party on March 3, by EOD", "by EOD"),
    ("book the party on March 3 (by Friday)", "by Friday"),
    ("rent the van for two weeks on Monday", "on Monday"),
    ("check it once a week on Friday", "on Friday"),
    ("call on Friday first", "on Friday"),
    ("call on Friday (2nd floor)", "on Friday"),
    ("call on Friday 10.30", "on Friday"),
  )
  expect found_in(task).map(found => (found.0, found.1)) == some((Text(deadline), Text("meeting")))
}

test "no part of a wording that only describes something is a deadline" {
  expect found_in(
    each(
      "move it to the first Monday in March",
      "move it to Jan 22 (Friday)",
      "book it for March 3 next year",
    )
  ) is none
}

test "picking a day doesn't overwrite what a task is about" {
  notes = "I'll call on Friday. Dana will draft the plan for the next year."
  expect rows(notes)[1] == "Dana|Draft the plan for the next year|No deadline"
  expect picked(notes, 27, at: 1) == notes.replace("year", "year by January 27")
}

test "a task that only sounds like a time keeps all of its words, with any deadline or none" {
  task = each(
    "draft the plan for the next year",
    "write the rota for the following week",
    "book the hall for the next day",
    "send the before and after photos",
    "do it as before",
    "call Tom once, then write",
    "work on 24/7 support",
    "plan the Black Friday sale",
    "cover Easter Monday",
  )
  (notes, row) = ("I'll call on Friday. Dana will {task}", "Dana|{words.capitalized(task)}")
  expect rows(notes)[1] == "{row}|No deadline"
  expect rows("{notes} {each("on Thursday", "by Thursday")}")[1] == "{row}|Thu, Jan 7"
  expect picked(notes, 27, at: 1) == "{notes} by January 27"
}

test "a length counts from the event after once, but not from the one after when" {
  (link, row) =
    each(("once", "Tom|Pay|Wed, Mar 10"), ("when", "Tom|Pay when the budget is sent|Wed, Jan 13"))
  notes = "Dana will send the budget by March 3. Tom will pay in a week {link} the budget is sent."
  expect rows_in(with_tom_and_sams(notes))[1] == row
}
