import ./clauses
import ./helpers { january, picked, rows, will_and_sams, with_tom }
import ./minutes
import ./sentences

fn tasks_in(text: Str) -> List<Task> {
  sentence = sentences.split(text, will_and_sams)[0].words
  promises.judge(sentence, clauses.find(sentence, will_and_sams))
    .flat_map(verdict => match verdict {
      :promise(promise) => of(promise)
      else => List<Task>()
    })
}

// Each task, with its deadline after a bar.
fn read(text: Str) -> List<Text> {
  tasks_in(text).map(task => {
    what = task.pieces.map(piece => piece.text_in(text)).join(" ")
    if task.deadline_span is some(span) { "{what}|{span.text_in(text)}" } else { what }
  })
}

test "the deadline may come before, inside or after its task" {
  expect read("By Friday, Dana will send it.") == ["send it|By Friday"]
  expect read("Dana will send it by Friday to the board.") == ["send it to the board|by Friday"]
  expect read("I'll call, and by May 1, 2028, Dana will pay") == ["call", "pay|by May 1, 2028"]
  expect read("Dana will send it (due Friday).") == ["send it|due Friday"]
  expect read("Dana will send it, and two days later, I'll read it")
    == ["send it", "read it|two days later"]
}

test "a day that belongs to another statement isn't the deadline" {
  text = each(
    "On Monday, Dana agreed to send it.",
    "Dana will send it because the board meets on Friday.",
    "Dana will send it, and the party is on Friday.",
    "Dana will send it but won't print it by Friday.",
    "We met on Monday, Dana will send it",
  )
  expect read(text) == ["send it"]
}

test "each deadline ends a task" {
  expect read("Dana will draft it and send it by Friday") == ["draft it and send it|by Friday"]
  expect read("Dana will draft it today, then send it by Friday")
    == ["draft it|today", "send it|by Friday"]
  text = "Dana will send the plan today and the slides by Monday"
  expect read(text) == ["send the plan|today", "the slides|by Monday"]
  expect tasks_in(text)[1].borrowed_verb?.text_in(text) == "send"
}

test "quotes and brackets round a promise aren't part of its task" {
  expect read(each("Dana said \"I'll send it.\"", "(Dana will send it)")) == ["send it"]
  expect read("Dana will print \"Dune\".") == ["print \"Dune\""]
}

test "a task can be marked as done" {
  text = "Dana will draft it today (done) and send it ✓."
  expect read(text) == ["draft it|today", "send it"]
  expect tasks_in(text).all(task => task.done_mark is not none)
}

test "a length of time counts from the event that opens the sentence" {
  [task] = tasks_in("Once the deal is signed, Dana will pay within a week") else panic("one task")
  expect task.deadline?.anchor is some(:named_action(_))
}

test "a length that says what it counts from isn't moved to the opening event" {
  (phrase, due) = each(
    ("within a week of the meeting", "Wed, Jan 13"),
    ("within a week of today", "Wed, Jan 13"),
    ("in a week from now", "Wed, Jan 13"),
    ("in a week (Jan 13)", "Wed, Jan 13"),
    ("in January", "Sun, Jan 31"),
    ("within a week of Friday 2/5", "Which date?"),
    ("in a week, on Friday", "Which date?"),
    ("within a week", "Wed, Feb 24"),
    ("in a week's time at the latest", "Wed, Feb 24"),
    ("in a couple of days", "Fri, Feb 19"),
    ("within a week by end of day", "Wed, Feb 24"),
    ("within a week of that", "Wed, Feb 24"),
    ("a week later", "Wed, Feb 24"),
  )
  notes = "Dana will send the budget by Feb 17. Once the budget is sent, Tom will pay {phrase}."
  expect rows(notes)[1] == "Tom|Pay|{due}"
}

test "after an opening By, an event keeps its date" {
  notes = "By Friday, Dana will book the hall for the party on March 3."
  expect rows(notes) == ["Dana|Book the hall for the party on March 3|Fri, Jan 8"]
  expect picked(notes, 12) == "By January 12, Dana will book the hall for the party on March 3."
}

test "an opening By is the deadline, however a later on gives its date" {
  (front, due) =
    each(("Friday", "Fri, Jan 8"), ("Friday (Jan 22)", "Fri, Jan 22"), ("3/4", "Which date?"))
  cue = each("will", "to", "agreed to")
  for date in [
    "on March 3",
    "on Monday",
    "on 3/4",
    "on the first Monday in March",
    "at 7pm on March 3",
  ] {
    for rest in [
      "",
      " in the garden at 7pm",
      " and send the cards",
      " and order lunch for the fair on May 1",
    ] {
      task = "the hall for the party {date}{rest}"
      notes = "By {front}, Dana {cue} book {task}."
      expect (notes, rows(notes)) == (notes, ["Dana|Book {task}|{due}"])
      expect picked(notes, 12) == "By January 12, Dana {cue} book {task}."
    }
  }
}

test "an opening By leaves other deadlines as they are" {
  expect read("By Friday, Dana will book the party on March 3 and send the cards by Monday")
    == ["book the party on March 3|By Friday", "send the cards|by Monday"]
  expect read("By Friday, Dana will pay by noon on Thursday") == ["pay|by noon on Thursday"]
  expect read("{each("", "On Friday, ")}Dana will book the party on March 3")
    == ["book the party|on March 3"]
}

test "an opening By is kept when its deadline follows another task" {
  notes = "I'll send the budget by Friday. By a week after the budget, Dana will book the party on March 3."
  (day, phrase) = each((10, "two days after"), (8, "the same day as"))
  expect picked(notes, day, at: 1) == notes.replace("a week after", phrase)
}

test "a call at 3pm on Friday isn't due on the meeting's day" {
  expect rows("On Friday, Dana will call Tom at 3pm.") == ["Dana|Call Tom at 3pm|Fri, Jan 8"]
  expect rows("Dana will hold a 1:1 with Tom on Friday.") == ["Dana|Hold a 1:1 with Tom|Fri, Jan 8"]
}

test "adding a time to a promise never changes its day" {
  day = each("on Friday", "tomorrow", "by March 3", "next Tuesday", "in a week", "two days later")
  sentence = each(
    "#, Dana will call Tom @",
    "# Dana will call Tom @ and pay him @",
    "Dana will speak @ with Tom #",
    "Dana will speak # with Tom @",
    "@, Dana will call Tom #",
    "Dana will call Tom @ #",
  )
  notes = "I'll write on Monday. {sentence.replace("#", day)}."
  due = rows(notes.replace("@", ""))[1].cut_last('|').1 else panic("a row has bars")
  for time in ["at 3pm", "by noon", "before 17:30", "by 5pm Eastern", "by EOD"] {
    timed = notes.replace("@", time)
    expect (timed, rows(timed)[1..].map(row => row.ends_with(due))) == (timed, [true])
  }
}

test "a time is on the meeting's day if the task has no other" {
  notes = "Dana will call at 3pm{each("", " about the party on Friday", " to move it to Monday")}."
  expect rows(notes)[0].ends_with("|Wed, Jan 6")
}

test "a date that's written in two places isn't taken from just one" {
  expect rows("Next week, Dana will send it on Thursday.") == ["Dana|Send it|Thu, Jan 14"]
  expect rows("Dana will pay by Friday on 1/21.") == ["Dana|Pay|Which date?"]
  expect rows("Dana will pay by Jan 21, a Friday.") == ["Dana|Pay|Jan 21 is a Thursday"]
  notes =
    "Dana will send the budget by Friday. Two days after the budget, Tom will pay within a week."
  expect rows(notes)[1] == "Tom|Pay|Which date?"
}

test "a promise that opens with a period is due in it, or asks for a day" {
  // Here January 1 is day 1.
  (period, first, last) = each(
    ("This week", 4, 10),
    ("Next week", 11, 17),
    ("Early next week", 11, 17),
    ("The week after next", 18, 24),
    ("In two weeks", 18, 24),
    ("Two weeks later", 39, 45),
    ("This month", 1, 31),
    ("Next month", 32, 59),
    ("In March", 60, 90),
    ("In the first week of March", 60, 66),
    ("Next quarter", 91, 181),
  )
  new_year = january(1).day_number()
  for (day, alone) in [
    ("on Thursday", 7), ("by Sunday", 10), ("by Monday", 11), ("by the 20th", 20),
    ("on the 2nd", 33),
  ] {
    notes = "I'll call on Jan 25. {period}, Dana will pay {day}."
    due = minutes.read(with_tom(notes)).actions[1].due.map(it => it - new_year + 1)
    is_right = if due is some(it) { first <= it <= last } else { not (first <= alone <= last) }
    expect (notes, is_right) == (notes, true)
    expect rows(picked(notes, 27, at: 1))[1] == "Dana|Pay|Wed, Jan 27"
  }
}

test "a weekday and a date that disagree get no date, however they're joined" {
  pair = each("Friday on #", "#, a Friday", "# (a Friday)", "# - a Friday", "# on Friday")
  notes = "Dana will pay by {pair.replace("#", each("1/21", "Jan 21", "21 January"))}."
  expect minutes.read(with_tom(notes)).actions.map(it => it.due) == [none]
  expect picked(notes, 27) == "Dana will pay by January 27."
  expect rows("Dana will pay by {pair.replace("#", "Jan 8")}.") == ["Dana|Pay|Fri, Jan 8"]
}

test "a task isn't cut short before its deadline" {
  expect rows("Dana will send everything but the budget by Friday.")
    == ["Dana|Send everything but the budget|Fri, Jan 8"]
  expect rows("Dana will check in tomorrow.") == ["Dana|Check in|Thu, Jan 7"]
}

test "a deadline that ends a promise is found, and all that's before it is the task" {
  task = each(
    "send everything but the budget",
    "invite everyone but Tom",
    "close all but two",
    "do so",
    "share the results so far",
    "print fifty or so",
    "send the plan, which Tom wrote,",
    "send the plan (it is late)",
    "send the plan - which is late -",
    "hand it in",
    "check in",
  )
  for deadline in [
    "by Friday",
    "tomorrow",
    "next week",
    "in two weeks",
    "once the budget is sent",
  ] {
    expect read("Dana will {task} {deadline}.")
      == ["{task.trim_end_chars(ascii_set(", -"))}|{deadline}"]
  }
}

test "a time keeps the meeting's day if the other day is another clause's" {
  task = each(
    "confirm # whether we launch on March 3",
    "tell Tom # that the launch is next week",
    "say # if it ships on March 3",
    "answer the note Tom sent on Monday, with figures, by EOD",
  )
  expect rows("Dana will {task.replace("#", each("by EOD", "by noon", "at 3pm"))}.")[0]
    .ends_with("|Wed, Jan 6")
}

test "a colon is no time, though it may follow due" {
  expect read("Dana will buy these: tea and milk") == ["buy these: tea and milk"]
  expect read("Dana will send it, due: Friday") == ["send it|due: Friday"]
}

test "an opening period holds each of its promise's tasks" {
  expect rows("Next week, Dana will call on Thursday and pay on Friday.")
    == ["Dana|Call|Thu, Jan 14", "Dana|Pay|Fri, Jan 15"]
}

test "a but that only follows everyone still ends the task" {
  expect read("Dana will thank everyone but {each("won't name names", "not today")}")
    == ["thank everyone"]
}

test "the so that leads to Tom's promise isn't in Dana's title" {
  expect rows("Dana will see what she can do so Tom will call the bank.")
    == ["Dana|See what she can do|No deadline", "Tom|Call the bank|No deadline"]
  expect rows("Dana will do so by Friday.") == ["Dana|Do so|Fri, Jan 8"]
}

test "a task is the same whatever joins it to the next promise" {
  task = each(
    "see what she can do",
    "decide what to do",
    "ask what Priya is doing",
    "list the jobs to do",
    "do so",
    "ask Priya to do so",
    "ask what it costs to do so",
    "print fifty or so",
  )
  for joint in [" so", " so that", ", so", " and", ",", ";", " then", " but", " and so"] {
    notes = "Dana will {task}{joint} Tom will call."
    expect (notes, read(notes)) == (notes, [Text(task), "call"])
  }
}

test "words before the next owner don't decide whose the so is" {
  lead_up = each("tomorrow", "then", "I think", "by Friday,")
  expect read("Dana will see what she can do so {lead_up} Tom will call.")[0]
    == "see what she can do"
  expect read("Dana will ask Priya to do so if Tom will sign.") == ["ask Priya to do so"]
}

test "the day on which the staff are told is the deadline, and not the forms' day" {
  expect rows("Dana will tell the staff tomorrow that the forms are due by March 3.")
    == ["Dana|Tell the staff that the forms are due by March 3|Thu, Jan 7"]
  expect rows("Dana will confirm that the forms are in by March 3.")
    == ["Dana|Confirm that the forms are in|Wed, Mar 3"]
}

test "nothing that follows a day's that takes the deadline from it" {
  day = each(
    "tomorrow",
    "on Friday",
    "by Monday",
    "next week",
    "in 3 days",
    "two days later",
    "at 3pm",
  )
  opening = "Tom will call today. Dana will tell the staff {day}"
  due = rows("{opening}.")[1].cut_last('|').1 else panic("a row has bars")
  for other in [
    "by March 3", "due March 3", "before the 20th", "on March 3", "no later than 1/29",
  ] {
    said = "that the forms are wanted {other}"
    notes = "{opening} {said} and book the hall by January 15."
    expect (notes, rows(notes)[1..])
      == (notes, ["Dana|Tell the staff {said}|{due}", "Dana|Book the hall|Fri, Jan 15"])
    expect picked(notes, 20, at: 1).ends_with("{said} and book the hall by January 15.")
  }
}

test "within two days once the budget is sent counts from the budget" {
  notes = "Dana will send the budget by March 3. Tom will review it within two days once the budget is sent."
  expect rows(notes)[1] == "Tom|Review it|Fri, Mar 5"
  expect minutes.read(with_tom(notes)).actions[1].follows() == 0
}

test "a length counts from its event, wherever in the promise each of them stands" {
  (length, due) = each(
    ("within two days", "Fri, Mar 5"),
    ("within a week", "Wed, Mar 10"),
    ("within 3 working days", "Mon, Mar 8"),
  )
  event = each("once the budget is sent", "as soon as Dana sends the budget")
  for shape in [
    "@, Tom will pay #", "Tom will pay # @", "Tom will pay #, @", "Tom will pay # at the latest @",
    "Tom will pay # by card @", "Tom will pay @, #", "# @, Tom will pay",
  ] {
    promise = shape.replace("#", length).replace("@", event)
    notes = "Dana will send the budget by March 3. Priya will call today. {promise}."
    expect (notes, rows(notes)[2].cut_last('|').1) == (notes, some(due))
    expect rows(picked(notes.replace("March 3", "January 8"), 20, at: 2))[2].ends_with("Jan 20")
  }
}

test "a length that has no event of its own still counts from the meeting" {
  rest = each(
    ", as soon as possible",
    " once more",
    " when he's back",
    " and say that it ships once the budget is sent",
  )
  expect rows("Dana will send the budget by March 3. Tom will pay within two days{rest}.")[1]
    .ends_with("|Fri, Jan 8")
}

test "By Friday, I need to call has its deadline" {
  (subject, owner) = each(("I", "Alex"), ("we", "Unassigned"))
  notes = "By Friday, {subject} need to call the bank."
  expect rows(notes) == ["{owner}|Call the bank|Fri, Jan 8"]
  expect picked(notes, 20) == notes.replace("Friday", "January 20")
}

test "an opening day is the deadline of every promise that isn't in the past" {
  opener = each("By", "On")
  for promise in [
    "I will", "I'll", "I shall", "I must", "I am to", "I'm going to", "I am due to", "I have to",
    "I need to", "I plan to", "I intend to", "I agree to", "I promise to", "I will need to",
    "Dana to", "Dana needs to", "Dana offers to", "Dana and Tom need to", "Need to",
  ] {
    notes = "{opener} Friday, {promise} call the bank."
    expect (notes, rows(notes).map(row => row.ends_with("|Call the bank|Fri, Jan 8")))
      == (notes, [true])
  }
}
