import ./helpers { rows }

fn matches(reference: Str) -> List<Size> {
  labels = [
    ("dana", "send the budget"), ("sam", "review the budget"), ("sam", "ship the copies"),
    ("sam", "print the slides"),
  ].map(((name, task)) => Label(words.split(task), [name]))

  best_matches(words.split(reference), labels, 3, ["dana", "sam"])
}

test "a task is found by its things, its verb or its owner" {
  expect matches(
    each(
      "Dana sends the budget",
      "the budget is sent",
      "Dana's budget",
      "Dana is done",
      "Dana sends it",
    )
  ) == [0]
  expect matches(each("the review", "Sam's review", "reviewing the budget")) == [1]
  expect matches("the copy has shipped") == [2]
}

test "words that fit two tasks pick neither" { expect matches("the budget") == [0, 1] }

test "a shared verb isn't enough, and a task never finds itself" {
  expect matches(each("Dana sends the invoice", "Sam sends it", "the budget meeting", "the slides"))
    == []
}

expect is_vague(words.split("it's done"))

test "the agenda for a meeting isn't that meeting" {
  notes = """
    Priya will draft the agenda for the board meeting by next Wednesday.
    I'll circulate the minutes a week after the board meeting.
    Tom will print the packs two days after the agenda.
    """
  expect rows(notes) == [
    "Priya|Draft the agenda for the board meeting|Wed, Jan 13",
    "Alex|Circulate the minutes|Counts from what?",
    "Tom|Print the packs|Fri, Jan 15",
  ]
  expect rows("{notes} Dana will chair the board meeting on February 10.")[1]
    == "Alex|Circulate the minutes|Wed, Feb 17"
}

test "a task is named by what it does, and never by what it's for or about" {
  (verb, thing) = each(
    ("draft", "the agenda"),
    ("prepare", "the board pack"),
    ("meet", "the caterer"),
    ("book", "the meeting room"),
  )
  topic = each("the board meeting", "the launch", "Tom's visit", "the annual audit")
  joint = each("for", "about", "today for")
  promise = "Priya will {verb} {thing} {joint} {topic} by Friday."
  for reference in [thing, "{thing} for {topic}", "Priya {verb}s {thing}", "Priya is done"] {
    expect rows("{promise} I'll pay a day after {reference}.")[1] == "Alex|Pay|Sat, Jan 9"
  }

  for reference in [topic, "{topic} is over", "Priya hosts {topic}"] {
    notes = "{promise} I'll pay a day after {reference}."
    expect rows(notes)[1] == "Alex|Pay|Counts from what?"
    expect rows("{notes} Dana will host {topic} on March 3.")[1] == "Alex|Pay|Thu, Mar 4"
  }
}

test "a task with a topic is still found by its own work" {
  (task, reference) = each(
    ("pay for the hall", "the hall is paid"),
    ("ask Tom about the hall", "Priya asks about the hall"),
    ("draft the agenda for the board and book the hall", "the hall is booked"),
    ("draft the agenda for the board meeting", "the board meeting agenda"),
  )
  expect rows("Priya will {task} by Friday. I'll call a day after {reference}.")[1]
    == "Alex|Call|Sat, Jan 9"
}

test "a shared verb doesn't make a topic the task" {
  notes = "Priya will send a reminder about the budget today. I'll pay once the budget is sent."
  expect rows(notes)[1] == "Alex|Pay|Counts from what?"
}

test "Tom's report isn't Dana's" {
  expect rows("Dana will send her report by Friday. I'll pay a day after Tom's report.")[1]
    == "Alex|Pay|Counts from what?"
}

test "a deadline that names someone's work never counts from another's different work" {
  (owner, named) = (each("Dana", "Tom", "Dana and Priya"), each("Dana", "Tom", "Priya"))
  reference =
    each("#'s report", "# approves the report", "the report from #", "# has read the report")
  notes =
    "{owner} will send the report by Friday. I'll pay a day after {reference.replace("#", named)}."
  expect rows(notes)[1]
    == if owner.contains(named) { "Alex|Pay|Sat, Jan 9" } else { "Alex|Pay|Counts from what?" }
}

test "a name in a deadline may be one that's in the task" {
  expect rows("Dana will print Tom's report by Friday. I'll pay a day after Tom's report.")[1]
    == "Alex|Pay|Sat, Jan 9"
}
