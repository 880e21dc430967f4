import time
import ./day_names
import ./follow_up
import ./helpers { followed, lines_of, picked, rows, with_tom }
import ./marks
import ./minutes

fn announced(notes: Str) -> Text {
  read = minutes.read(with_tom(notes))
  read.next_meeting.map(day => day_names.short_date(day, read.day)) else "none"
}

// The words that are marked as the next meeting's date, each with its note.
fn marked(notes: Str) -> List<Text> {
  marks.of(minutes.read(with_tom(notes)))
    .filter(mark => mark.role is :next_meeting)
    .map(mark => "{mark.span.text_in(notes)}|{mark.note}")
}

test "each way of announcing it takes each wording of the date, and a time or a place" {
  for opening in ["Next meeting:", "The next meeting is", "The next meeting will be"] {
    for date in [
      "January 20",
      "on January 20",
      "Wednesday, January 20",
      "Jan. 20th",
      "20 January 2027",
      "1/20",
      "Wednesday 1/20",
      "the 20th",
      "in two weeks",
      "a week from next Wednesday",
      "2027-01-20",
      "at 10am on January 20",
      "10am, January 20",
      "Wednesday at 10am, January 20",
    ] {
      for rest in [
        "", ".", " at 10am, room 4.", " - 10:30", ", 2-3pm", " in room 4", " (Zoom)", ", room TBC",
        ", 2nd floor", " from 10am to 11am", " at 10am or 11am", ", not January 27",
      ] {
        notes = "{opening} {date}{rest}"
        expect (notes, announced(notes)) == (notes, "Jan 20")
      }
    }
  }
}

test "it may be anywhere in the notes" {
  notes = each(
    "Dana will call.\n- **Next meeting:** January 20\nTom will pay.",
    "We talked. Our next meeting is on January 20. Any questions?",
    "7. Date of next meeting - January 20",
    "We agreed that the next meeting is on January 20.",
    "Dana will call, and the next meeting will be held on January 20.",
    "Next meeting: January 20\nThe next meeting is in two weeks.\nThe next meeting is at 10am.",
  )
  expect announced(notes) == "Jan 20"
}

test "a question, a negation or a remark about something else gives nothing" {
  notes = each(
    "Is the next meeting on January 20?",
    "Next meeting: January 20?",
    "Tom asked whether the next meeting is on January 20.",
    "Open question: the next meeting is on January 20",
    "The next meeting is on January 20, right",
    "The next meeting is not on January 20.",
    "The next meeting won't be on January 20.",
    "I don't think the next meeting is on January 20.",
    "No next meeting: January 20 is a holiday.",
    "Next meeting: January 20 won't work.",
    "Next meeting: January 20, room 4 (cancelled)",
    "Cancelled: the next meeting is on January 20.",
    "If the next meeting is on January 20, we're late.",
    "The deadline for the next meeting is January 20.",
    "The board's next meeting is on January 20.",
    "Next meeting: Friday's figures",
    "Tom will schedule the next meeting - Friday",
  )
  expect announced(notes) == "none" and marked(notes) == []
  expect announced("{notes}\nNext meeting: January 27") == "Jan 27"
}

test "a date in doubt settles nothing, even beside a firm one" {
  date = each(
    "3/4",
    "February 30",
    "Friday 1/21",
    "January 20 or 27",
    "January 20 or later",
    "January 20 (tbc)",
    "maybe January 20",
    "January 20, isn't it",
    "early next week",
    "before January 20",
    "a week after the launch",
  )
  expect announced("Next meeting: {date}") == "none"
  expect announced("Next meeting: {date}\nNext meeting: January 20") == "none"
}

test "its date is marked, with the day or with what's wrong" {
  expect marked("Next meeting: next Friday at 10am, room 4.") == ["next Friday|Fri, Jan 15"]
  expect marked("Next meeting: 3/4") == ["3/4|Which date?"]
  expect marked("Next meeting: January 20\nNext meeting: January 27")
    == ["January 20|Which date?", "January 27|Which date?"]
  date = each("today", "January 6", "January 5, 2027")
  expect marked("Next meeting: {date}") == ["{date}|Not after this meeting"]
  expect announced("Next meeting: {date}") == "none"
}

test "its date isn't the deadline of a promise before it" {
  notes = each(
    "Dana will call (next meeting: January 20).",
    "Dana will call, next meeting is January 20.",
  )
  expect rows(notes) == ["Dana|Call|No deadline"] and announced(notes) == "Jan 20"
}

expect rows("Tom will fix the venue and date of next meeting - by Friday.")
  == ["Tom|Fix the venue and date of next meeting|Fri, Jan 8"]

const three_promises = "Tom will schedule the next meeting by Friday. Dana will report at the next meeting. Priya will send the agenda two days before the next meeting."

test "deadlines move with the next meeting, and not with a task to schedule it" {
  (date, report, agenda) = each(
    ("Wednesday, January 20 at 10am, room 4.", "Wed, Jan 20", "Mon, Jan 18"),
    ("January 27", "Wed, Jan 27", "Mon, Jan 25"),
  )
  notes = "{three_promises}\nNext meeting: {date}"
  expect rows(notes) == [
    "Tom|Schedule the next meeting|Fri, Jan 8",
    "Dana|Report|{report}",
    "Priya|Send the agenda|{agenda}",
  ]
  expect picked(notes, 12, at: 1) == notes.replace("at the next meeting", "by January 12")
}

test "they ask for a date unless the notes settle one" {
  line = each(
    "",
    "Next meeting: 3/4",
    "Is the next meeting on January 20?",
    "Next meeting: January 20\nNext meeting: January 27",
    "Next meeting: January 6",
  )
  expect rows("{three_promises}\n{line}")[1..]
    == ["Dana|Report|Which date?", "Priya|Send the agenda|Which date?"]
}

test "each count from the next meeting is read, in front or behind" {
  (count, due) = each(
    ("by", "Wed, Jan 20"),
    ("at", "Wed, Jan 20"),
    ("before", "Wed, Jan 20"),
    ("no later than", "Wed, Jan 20"),
    ("right after", "Wed, Jan 20"),
    ("a week after", "Wed, Jan 27"),
    ("the day before", "Tue, Jan 19"),
    ("by three working days before", "Fri, Jan 15"),
    ("within two days of", "Fri, Jan 22"),
  )
  deadline = "{count} {each("the ", "our ", "")}next meeting"
  promise = each("Dana will pay {deadline}.", "{deadline}, Dana will pay.")
  expect rows("Next meeting: January 20\nTom will book the next meeting today. {promise}")[1]
    == "Dana|Pay|{due}"
}

test "other words about the next meeting keep their meaning" {
  (promise, row) = each(
    ("book a room for the next meeting", "Book a room for the next meeting|No deadline"),
    ("look at the next meeting's agenda", "Look at the next meeting's agenda|No deadline"),
    ("pay at the next meeting with Acme", "Pay at the next meeting with Acme|No deadline"),
    ("pay a day after the next meeting is booked", "Pay|Thu, Jan 7"),
    ("pay tomorrow before the next meeting", "Pay before the next meeting|Thu, Jan 7"),
    (
      "plan for the party on March 3 before the next meeting",
      "Plan for the party on March 3|Wed, Jan 20",
    ),
    ("present at 3pm at the next meeting", "Present at 3pm|Wed, Jan 20"),
    ("report at the next meeting on the budget", "Report on the budget|Wed, Jan 20"),
    ("report at the next meeting on January 21", "Report|Thu, Jan 21"),
    ("report at the next meeting (January 21)", "Report|Thu, Jan 21"),
    ("report two days before the next meeting on January 21", "Report|Tue, Jan 19"),
  )
  notes = "Next meeting: January 20\nTom will book the next meeting today. Dana will {promise}."
  expect rows(notes)[1] == "Dana|{row}"
}

test "a length only counts from an opening that comes after the next meeting" {
  (opening, due) = each(("After", "Wed, Jan 27"), ("Before", "Wed, Jan 13"))
  expect rows("Next meeting: January 20\n{opening} the next meeting, Dana will pay within a week.")
    == ["Dana|Pay|{due}"]
}

// Here the same words are a deadline and the next meeting's date.
expect picked("Next meeting: January 20, Dana will chair.", 12) == "refused"

test "next week gives the next meeting no day, though it's still a deadline's Friday" {
  (date, report, offered) = each(
    ("next week", "Which date?", "2027-01-13"),
    ("next month", "Which date?", "2027-01-13"),
    ("end of the month", "Which date?", "2027-01-13"),
    ("Wednesday next week", "Wed, Jan 13", "2027-01-13"),
    ("in two weeks", "Wed, Jan 20", "2027-01-20"),
  )
  notes = "Dana will report at the next meeting. Tom will pay next week.\nNext meeting: {date}"
  expect rows(notes) == ["Dana|Report|{report}", "Tom|Pay|Fri, Jan 15"]
  expect follow_up.offered_date(minutes.read(with_tom(notes))) == time.Date.parse(offered)
}

fn whole_periods() -> List<Text> {
  var all: List<Text> = [
    "in March", "in March 2028", "the end of March", "end of Q1", "EOW", "EOM",
    "the week after next", "in the next week", "within the next month", "a week after next week",
    "next week (end of next week)", "in March (Wednesday)",
  ]
  for unit in ["week", "month", "quarter", "year"] {
    for opener in ["this", "next", "end of", "end of the", "end of this", "the end of next"] {
      all.push("{opener} {unit}")
    }
  }

  all
}

test "no whole period, and no end of one, is a day for the next meeting" {
  line = each(
    "Next meeting: #",
    "The next meeting is # at 10am, room 4.",
    "Our next meeting will be at 10am # (Zoom).",
  )
  for period in whole_periods() {
    notes = line.replace("#", period)
    expect (notes, marked(notes)) == (notes, ["{period}|Which date?"])
    expect announced("{notes}\nNext meeting: January 15") == "none"
    expect (period, minutes.read(with_tom("Dana will pay {period}.")).actions[0].due is none)
      == (period, false)
  }
}

test "a day that's named in a period is still the next meeting's, even if it's the last" {
  (date, day) = each(
    ("Friday next week", "Jan 15"),
    ("next week on Wednesday", "Jan 13"),
    ("next week, Friday", "Jan 15"),
    ("next week (January 15)", "Jan 15"),
    ("January 13 (next week)", "Jan 13"),
    ("end of the month (January 31)", "Jan 31"),
    ("the Monday after the end of the month", "Feb 1"),
    ("in a week", "Jan 13"),
    ("in a month", "Feb 6"),
  )
  expect announced("Next meeting: {date}") == day
}

test "at least a week before the next meeting is all one deadline" {
  notes =
    "Dana will send the figures at least a week before the next meeting.\nNext meeting: January 20"
  expect rows(notes) == ["Dana|Send the figures|Wed, Jan 13"]
  expect lines_of(followed(with_tom(notes))) == ["Dana will send the figures by January 13, 2027."]
  expect picked(notes, 12) == "Dana will send the figures by January 12.\nNext meeting: January 20"
  expect rows("Dana will order at least 20 chairs by Friday.")
    == ["Dana|Order at least 20 chairs|Fri, Jan 8"]
}

test "within two weeks gives the next meeting a day, and next week in brackets is its Friday" {
  notes = """
    Next meeting: within two weeks.
    Dana will report at the next meeting.
    Tom will pay at the next meeting (next week).
    """
  expect rows(notes) == ["Dana|Report|Wed, Jan 20", "Tom|Pay|Fri, Jan 15"]
}
