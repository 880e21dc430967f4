import ./helpers {
  Line, alex, changed, dana, february_3, followed, give_to, january, lines_of, move_to, notes_from,
  pick, priya, rows_in, sam_lindqvist, tom, with_tom_and_sams, with_will_and_sams,
}
import ./rewrite
import ./shared_notes { first_notes }
import ./summaries

test "open actions are carried in order, by name, on the same days and with the same ties" {
  next = followed(with_tom_and_sams(first_notes))
  expect next == Meeting {
    ..with_tom_and_sams("""
      Carried over from January 6, 2027:
      Dana will send the budget by January 15, 2027.
      Alex will review it two days later.
      Priya will book the hall by January 27, 2027.

      """),
    date: january(20),
  }

  expect rows_in(Meeting { ..next, minute_taker: "Tom Becker" })[1] == "Alex|Review it|Sun, Jan 17"
  expect rows_in(changed(next, 0, move_to(january(22))))[1] == "Alex|Review it|Sun, Jan 24"
}

test "a follow-up comes after its meeting, on the next meeting's day or else a week later" {
  expect of(with_tom_and_sams(first_notes), january(each(5, 6))) is none
  expect of(with_tom_and_sams(first_notes), january(7))?.carried == [0, 1, 2]
  expect offered_date(minutes.read(with_tom_and_sams("Next meeting: 3/4"))) == january(13)
  expect offered_date(minutes.read(with_tom_and_sams("Next meeting: January 27"))) == january(27)
}

test "with nothing to carry, the notes are empty" {
  notes = each("", "We talked.", "Tom will call (done). Dana will pay (cancelled).")
  expect followed(with_tom_and_sams(notes)).notes == ""
}

test "a deadline that counted from the next meeting counts from the follow-up, and then stays" {
  line = each(
    "",
    "Next meeting: January 20",
    "Next meeting: 3/4",
    "Is the next meeting on January 20?",
    "Next meeting: January 20\nNext meeting: January 27",
  )
  notes = "Tom will schedule the next meeting by Friday. Dana will report at the next meeting. Priya will send the agenda two days before the next meeting. I'll print it a day later.\n{line}"
  next = followed(with_tom_and_sams(notes), february_3)
  expect rows_in(next) == [
    "Tom|Schedule the next meeting|Fri, Jan 8",
    "Dana|Report|Wed, Feb 3",
    "Priya|Send the agenda|Mon, Feb 1",
    "Alex|Print it|Tue, Feb 2",
  ]
  read = minutes.read(next)
  expect read.actions.map(it => it.is_overdue(read.day)) == [true, false, true, true]
  expect rows_in(Meeting { ..next, notes: "{next.notes}Next meeting: February 17" })
    == rows_in(next)
}

test "a deadline with no date still asks for one, and shows its old words" {
  next = followed(
    with_tom_and_sams(
      "Priya will call the bank tomorrow. Dana will send the budget by Friday (cancelled). Tom will review it two days later. Dana will pay early next week. Priya will book the hall by Friday 1/21."
    )
  )
  expect lines_of(next) == [
    "Priya will call the bank by January 7, 2027.",
    "Tom will review it by a date to be set (was “two days later”).",
    "Dana will pay by a date to be set (was “early next week”).",
    "Priya will book the hall by a date to be set (was “by Friday 1/21”).",
  ]
  expect rows_in(changed(next, 1, move_to(january(29)))) == [
    "Priya|Call the bank|Thu, Jan 7",
    "Tom|Review it|Fri, Jan 29",
    "Dana|Pay|Which date?",
    "Priya|Book the hall|Which date?",
  ]
  expect lines_of(followed(next, february_3)) == lines_of(next)
}

test "words that fitted two tasks don't settle on the one that's left" {
  next = followed(
    with_tom_and_sams(
      "Dana will draft the plan today (done). Priya will sign the plan by Friday. Tom will pay after the plan."
    )
  )
  expect rows_in(next)[1] == "Tom|Pay|Which date?"
}

test "a tie to a later action holds" {
  next = followed(
    with_tom_and_sams(
      "Tom will pay a week after the budget. Priya will call the bank tomorrow (done). Dana will send the budget by January 22."
    )
  )
  expect rows_in(next) == ["Tom|Pay|Fri, Jan 29", "Dana|Send the budget|Fri, Jan 22"]
  expect rows_in(changed(next, 1, move_to(january(25))))[0] == "Tom|Pay|Mon, Feb 1"
}

test "a tie is reworded if a new remark would come between its two ends" {
  next = followed(
    with_tom_and_sams(
      "By 1/27, Dana will book the party on March 3 (done). Tom will pay the band a day later. Priya will call a day later."
    )
  )
  expect lines_of(next) == [
    "Tom will pay the band by January 28, 2027; this follows “Book the party on March 3”.",
    "Priya will call a day after Tom pays the band.",
  ]
}

test "an overdue action with a condition and a time has both in its summary, until it's ticked" {
  next = followed(with_tom_and_sams("If Legal agrees, Tom will sign the lease by 3pm on Friday."))
  expect summaries.text_for(tom, next, minutes.read(next)).ends_with("""
    - Sign the lease (overdue, was due Fri, Jan 8)
      From the notes: “If Legal agrees, Tom will sign the lease by January 8, 2027 (by 3pm).”
    """)
  ticked = minutes.read(changed(next, 0, :done(true)))
  expect not ticked.actions[0].is_overdue(ticked.day)
}

test "each shape of promise becomes a plain sentence" {
  (notes, lines) = each(
    ("- Dana to call on Friday", "Dana will call on January 8, 2027."),
    ("Sam O: Send the plan", "Sam Okafor will send the plan."),
    ("Priya spoke. She'll call in a year.", "Priya will call by January 6, 2028."),
    ("Dana, Priya and I agreed to call.", "Dana, Priya and Alex will call."),
    ("We all need to call tomorrow with news.", "Everyone will call by January 7, 2027 with news."),
    (
      "Dana will send the plan by 1/21 and the slides by 1/22.",
      "Dana will send the plan by January 21, 2027. Dana will send the slides by January 22, 2027.",
    ),
    (
      "Dana will call. Two days later, Tom will pay.",
      "Dana will call. Tom will pay two days later.",
    ),
    (
      "By Friday, Dana will book the hall for the party on March 3.",
      "Dana will book the hall for the party on March 3 by January 8, 2027.",
    ),
  )
  expect lines_of(followed(with_tom_and_sams(notes))).join(" ") == lines
}

test "an action that can't be worded is listed as no action, and what followed it keeps its day" {
  // Any sentence that names this minute taker is negated.
  held = Meeting {
    ..with_tom_and_sams(
      "I'll send the budget by Friday. Tom will pay a day later. I'll check it and Kim will come."
    ),
    attendees: ["No", "Tom Becker", "Never Kim"],
    minute_taker: "No",
  }

  plan = of(held, january(20)) else panic("no follow-up")
  expect (plan.carried, plan.left_behind) == ([1, 3], [0, 2])
  expect rows_in(plan.meeting) == ["Tom|Pay|Sat, Jan 9", "Never|Come|No deadline"]
  expect lines_of(plan.meeting)[2..]
    == ["Not carried over:", "- “Send the budget” (No, due January 8, 2027)", "- “Check it” (No)"]
}

test "a promise inside a title that's left behind doesn't become an action" {
  held = Meeting {
    ..with_tom_and_sams("I'll check that Tom will pay."),
    attendees: ["No", "Tom"],
    minute_taker: "No",
  }

  expect lines_of(followed(held))
    == ["Not carried over:", "- Still to do: “Check that Tom will pay” (No)?"]
}

test "a deadline that was tied to a finished action keeps its day, and names that task" {
  second = changed(followed(with_tom_and_sams(first_notes)), 0, move_to(january(22)))
  third = followed(changed(second, 0, :done(true)), february_3)
  expect third.notes == """
    Carried over from January 20, 2027:
    Alex will review it by January 24, 2027 (this follows “Send the budget”).
    Priya will book the hall by January 27, 2027.

    """
  read = minutes.read(third)
  expect read.actions.all(action => action.follows() is none and action.is_overdue(read.day))
  expect summaries.text_for(alex, third, read).ends_with("""
    - Review it (overdue, was due Sun, Jan 24)
      From the notes: “Alex will review it by January 24, 2027 (this follows “Send the budget”).”
    """)
  expect summaries.entries_for(dana, read).is_empty()

  march_3 = time.Date { ..february_3, month: 3 }
  expect lines_of(followed(third, march_3)) == lines_of(third)
  expect followed(changed(changed(third, 0, :done(true)), 1, :done(true)), march_3).notes == ""
}

// Compares the two meetings as someone would who has both lists, and returns how many were left.
fn left_after_checking(held: Meeting, date: time.Date) -> Int {
  plan = of(held, date) else panic("no follow-up")
  (was, now) = (minutes.read(held), minutes.read(plan.meeting))

  // With the confirmed date announced, the old notes give the days that the new ones have to.
  announced = "{held.notes}\nNext meeting: {date}"
  dated = minutes.read(Meeting { ..held, notes: announced }).actions
  open = was.actions.filter(action => not action.is_done())
  expect now.actions.size + plan.left_behind.size == open.size
  for at in plan.left_behind {
    expect plan.meeting.notes.contains(was.actions[at].title.cut(' ').0)
  }

  for place, at in plan.carried {
    (old_one, new_one) = (was.actions[at], now.actions[place])
    expect (new_one.title, new_one.assignees()) == (old_one.title, old_one.assignees())
    expect (new_one.task.deadline is none) == (old_one.task.deadline is none)
    expect new_one.due == dated[at].due
      or (new_one.due == old_one.due and hangs_from_the_past(was, at, plan))
  }

  retaken = minutes.read(Meeting { ..plan.meeting, minute_taker: "Priya Raman" })
  expect retaken.actions.map(it => it.assignees()) == now.actions.map(it => it.assignees())

  // Nor does a new date for the follow-up move a deadline.
  for shift in [-400, -1, 1, 7, 40, 400] {
    moved = Meeting { ..plan.meeting, date: calendar.date_of(Day(date.day_number() + shift)) }
    expect (moved.notes, minutes.read(moved).actions.map(it => it.due))
      == (moved.notes, now.actions.map(it => it.due))
  }

  plan.left_behind.size
}

// Whether its deadline counts from an action that isn't carried, directly or through others.
fn hangs_from_the_past(was: Minutes, at: Size, plan: FollowUp) -> Bool {
  var next = at
  for _ in was.actions {
    next = was.actions[next].follows() else return false
    if not plan.carried.has(next) { return true }
  }

  false
}

const lead_ups: [Str] = [
  "", "", "", "If Legal agrees by Friday, ", "Noor: ", "Dana: ", "Before the next meeting, ",
  "Once the plan is ready, ", "With luck, ", "Cancelled: ",
]

const tails: [Str] = [
  "",
  "",
  "",
  " (done)",
  " (cancelled)",
  ", if I can",
  " at 3pm",
  " because it's late",
  " a day before the next meeting",
]

test "whatever is promised, it's all carried, and is the same after a second follow-up" (
  promises: [(u8, Line, u8); 4],
  days_on: u8,
) {
  notes = promises
    .map(((lead_up, line, tail)) => "{pick(lead_ups, lead_up)}{line.clause()}{pick(tails, tail)}.")
    .join(each(" ", "\n"))
  date = calendar.date_of(Day(january(7).day_number() + days_on))

  // No line reads back as a time in a title with no deadline. README.md gives that limit.
  timed = minutes.read(with_will_and_sams(notes)).actions
    .count(it => it.task.deadline is none and it.title.contains("at 3pm"))
  expect (notes, left_after_checking(with_will_and_sams(notes), date)) == (notes, timed)
  next = followed(with_will_and_sams(notes), date)
  expect (next.notes, left_after_checking(next, time.Date { ..date, year: 2028 }))
    == (next.notes, 0)
}

test "a task that has a time but no deadline is named, and not carried" {
  notes = "Before the next meeting, Dana will fix the site today and test it at 3pm."
  expect lines_of(followed(with_tom_and_sams(notes)))[1..]
    == ["Not carried over:", "- “Test it at 3pm” (Dana)"]
}

test "promises that share a sentence are carried as they were" (lines: [Line; 5]) {
  _ = left_after_checking(with_will_and_sams(notes_from(lines)), january(20))
}

const scraps = """
  Dana Sam I she my Will will 'll to not send review it the budget by on Friday two days later after
  before and or but then once that if so otherwise , . ; : ( ) [ ] " - * done March 3 is 's ✓ 1/22
  next meeting at 3pm noon morning tomorrow for cancelled Noor Action said question provided é
  """

test "no jumble of words breaks a follow-up" (picks: [u8; 48], size: u8) {
  choices = scraps.words().list()
  jumble = picks[..size % 49].map(pick => choices[Int(pick) % choices.size]).join(" ")
  held = with_will_and_sams(
    "Dana will send {jumble}\n{jumble} I will call\nSam will pay by Friday {jumble}"
  )
  if minutes.read(held).announcements.is_empty() { _ = left_after_checking(held, january(20)) }
  _ = of(held, january(20))
}

const hall_notes = """
  Priya will book the hall by January 22. Tom will print the badges two days later. Dana will report at the next meeting.
  Next meeting: January 20
  """

test "postponing a follow-up leaves its deadlines where they were, and so shows them as overdue" {
  next = followed(with_tom_and_sams(hall_notes))
  put_off = Meeting { ..next, date: january(27) }
  expect rows_in(put_off) == [
    "Priya|Book the hall|Fri, Jan 22",
    "Tom|Print the badges|Sun, Jan 24",
    "Dana|Report|Wed, Jan 20",
  ]
  (before, after) = (minutes.read(next), minutes.read(put_off))
  expect not before.actions.any(action => action.is_overdue(before.day))
  expect after.actions.all(action => action.is_overdue(after.day))
  expect next.notes == """
    Carried over from January 6, 2027:
    Priya will book the hall by January 22, 2027.
    Tom will print the badges two days later.
    Dana will report by January 20, 2027.

    """
}

test "a day that's picked for a carried deadline stays put too" {
  to_25th = move_to(january(25))
  next = changed(followed(with_tom_and_sams(hall_notes)), 0, to_25th)
  expect rows_in(Meeting { ..next, date: each(january(20), february_3) })[..2]
    == ["Priya|Book the hall|Mon, Jan 25", "Tom|Print the badges|Wed, Jan 27"]
  expect lines_of(next)[0] == "Priya will book the hall by January 25, 2027."
  expect changed(with_tom_and_sams(hall_notes), 0, to_25th).notes == hall_notes.replace("22", "25")

  unset = followed(with_tom_and_sams("Dana will pay early next week."))
  expect lines_of(changed(unset, 0, move_to(january(29)))) == ["Dana will pay by January 29, 2027."]
}

test "a deadline is carried in any year, even one that was mistyped" {
  year: time.Year = each(27, 1850, 2500)
  held = Meeting {
    ..with_tom_and_sams("Dana will pay by January 22."),
    date: time.Date { ..january(6), year },
  }

  expect left_after_checking(held, time.Date { ..january(20), year }) == 0
}

test "a remark that names a day doesn't become a part of a carried deadline" {
  held = with_tom_and_sams("This week, Dana said, if Legal agrees, Tom will pay by January 8.")
  expect left_after_checking(held, january(7)) == 0
}

test "a promise that was a commitment to doing something is carried as a proper sentence" {
  next = followed(with_tom_and_sams("Dana committed to sending the budget by Friday."))
  expect rows_in(next) == ["Dana|Sending the budget|Fri, Jan 8"]
  expect lines_of(next) == ["Dana committed to sending the budget by January 8, 2027."]
}

// The follow-up's notes, and these notes once each action in turn has been given to Priya.
fn all_written_for(held: Meeting) -> Text {
  expect (held.notes, left_after_checking(held, january(20))) == (held.notes, 0)
  var text = followed(held).notes
  for at in 0..minutes.read(held).actions.size {
    text += "{changed(held, at, give_to(priya)).notes}\n"
  }

  text
}

test "wherever the page writes a task's verb, the word before it fits its form" {
  owner = each("Dana", "I", "She", "Dana and Tom", "Budget: I", "Noor (vendor): I")
  cue = each("committed to", "agreed to", "commits to")
  for shape in [
    "# the budget.",
    "If Legal agrees, # the budget by 3pm on Friday.",
    "# the budget by Friday and the slides by Monday.",
    "By Friday, # the cake for the party on March 3.",
    "Tom will call on Friday.\nTwo days later, # the forms in.",
    "# the budget on Friday.\nTom will pay a day after she sent the budget.",
  ] {
    notes = shape.replace("#", "{owner} {cue} sending")
    said = words.split(all_written_for(with_tom_and_sams(notes)))
    for at, word in said {
      if not word.key.starts_with("send") { continue }
      pair = "{said[at - 1].key} {word.key}"
      expect (notes, pair, pair is "to sending" | "finishes sending" | "finish sending")
        == (notes, pair, true)
    }

    // Some plain verbs end as "sending" does.
    expect followed(with_tom_and_sams(shape.replace("#", "{owner} {cue} bring"))).notes
      .contains(" will bring ")
  }
}

test "a summary quotes just the old words of a date that's to be set" {
  next = followed(with_tom_and_sams("Dana will pay early next week."))
  expect summaries.text_for(dana, next, minutes.read(next))
    .ends_with("\n- Pay (no date yet: “early next week”)")
}

// All that's said to a reader about the last action's deadline, outside the notes.
fn told_about_deadline(held: Meeting) -> (Text, Text) {
  read = minutes.read(held)
  (summaries.entries_for(dana, read)[0].status, describe(read, read.actions.size - 1))
}

test "an undated deadline is quoted as its first meeting quoted it, however often it's carried" {
  sentence = each("Dana will pay #.", "#, Dana will pay.", "If so, Dana will pay (#) (see Tom).")
  deadline = each(
    "Early next week",
    "by 3/4",
    "by Friday (Jan 21)",
    "by February 30 at the latest",
    "before next week's meeting",
    "a day after the audit",
    "two days later",
  )
  held = with_tom_and_sams("Tom will call (done).\n{sentence.replace("#", deadline)}")
  next = followed(held)
  expect told_about_deadline(held).0 == "no date yet: “{deadline}”"
  expect told_about_deadline(next) == told_about_deadline(held)
  expect told_about_deadline(followed(next, february_3)) == told_about_deadline(held)
}

test "a year doesn't run into the rest of the task, when it's carried or picked" {
  held = with_tom_and_sams("Dana will book the party on March 3 next month, and the cake.")
  next = followed(held)
  expect lines_of(next)
    == ["Dana will book the party by March 3, 2027 at the latest next month, and the cake."]
  expect changed(next, 0, move_to(january(25))).notes == next.notes.replace("March 3", "January 25")
}

test "a carried line can be given a new owner, whatever was added to it" (lines: [Line; 3]) {
  notes = lines.map(line => "{line.clause()}.\n").join("")
  for line in followed(with_will_and_sams("Priya will call by 3pm (done).\n{notes}")).notes
      .lines() {
    if line.starts_with("Carried over") { continue }
    after = rewrite.rewrite(with_will_and_sams(line), 0, give_to(sam_lindqvist))
    expect (line, after is none) == (line, false)
  }
}
