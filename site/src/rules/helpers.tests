import time
import ./follow_up
import ./meeting { Meeting }
import ./minutes
import ./people { Roster }
import ./rewrite

pub const attendees: List<Text> = [
  "Alex Moreno", "Dana Whitfield", "Sam Okafor", "Sam Lindqvist", "Priya Raman", "Will Chen",
]

pub fn roster() -> Roster { Roster(attendees, "Alex Moreno") }

// A meeting on Wednesday, January 6, 2027, at which Alex takes the minutes.
pub fn meeting_with(notes: Str) -> Meeting {
  Meeting {
    title: "Kickoff",
    date: time.Date { year: 2027, month: 1, day: 6 },
    attendees,
    minute_taker: "Alex Moreno",
    notes,
  }
}

// The same meeting, with attendees whose first names all differ.
pub fn weekly(notes: Str) -> Meeting {
  Meeting {
    ..meeting_with(notes),
    attendees: ["Alex Moreno", "Dana Whitfield", "Priya Raman", "Tom Becker"],
  }
}

// Each of that meeting's actions, as its owner, title and date.
pub fn rows(notes: Str) -> List<Text> { rows_in(weekly(notes)) }

pub fn rows_in(held: Meeting) -> List<Text> {
  found = minutes.read(held)
  List.filled_by(
    found.actions.size,
    at => "{found.owner_names(found.actions[at])}|{found.actions[at].title}|{found.due_text(at)}",
  )
}

// Its notes, once a day in January has been picked for an action.
pub fn picked(notes: Str, day: time.Day, at: Size = 0) -> Text {
  date = time.Date { year: 2027, month: 1, day }
  rewrite.rewrite(weekly(notes), at, :due(date.day_number())) else "refused"
}

// The same again, with two Sams as well.
pub fn standup(notes: Str) -> Meeting {
  Meeting { ..weekly(notes), attendees: weekly(notes).attendees + ["Sam Okafor", "Sam Lindqvist"] }
}

// Its notes, once the attendee with this name has been chosen for an action's first owner.
pub fn reassigned(notes: Str, name: Str, at: Size = 0) -> Text {
  held = standup(notes)
  seat = held.attendees.find_where(it => it.starts_with(name)) else panic("{name} isn't there")
  rewrite.rewrite(held, at, :owner(0, :attendee(seat))) else "refused"
}

const january_20 = time.Date { year: 2027, month: 1, day: 20 }

pub fn followed(held: Meeting, date: time.Date = january_20) -> Meeting {
  follow_up.of(held, date)?.meeting else panic("the date is too early")
}

// A follow-up's lines, after its heading.
pub fn lines_of(next: Meeting) -> List<Text> { next.notes.lines()[1..].map(line => Text(line)) }

// Parts from which generated tests build notes that are mostly promises.
pub data Line { subject: u8, cue: u8, task: u8, deadline: u8, ending: u8 }

const subjects: [Str] = [
  "Dana", "I", "Sam", "Sam O.", "She", "Priya and Will", "Dana or Priya", "Zoë", "We", "Everyone",
  "By Friday, Priya",
]

const cues: [Str] = [" will", " shall", " will also", " agreed to", " to", " needs to", " won't"]

const chores: [Str] = [
  "send the budget",
  "review it",
  "book the café",
  "call Sam",
  "draft the plan and share it",
  "fix the site today and test it",
]

const whens: [Str] = [
  "",
  " by next Friday",
  " two days later",
  " a week after the budget",
  " on March 3 (done)",
  " the day before Dana books the café",
  " by February 30",
  " in 3 working days",
  " once the plan is ready",
  " tomorrow with the board",
  " by 3/4",
]

const endings: [Str] = [". ", ".\n", ", and ", "; ", "\n- ", " and "]

pub fn pick(choices: [Str], number: u8) -> Text { choices[Int(number) % choices.size] }

pub fn Line.clause(self) -> Text {
  "{pick(subjects, @subject)}{pick(cues, @cue)} {pick(chores, @task)}{pick(whens, @deadline)}".replace(
    "I shall",
    "I’ll",
  )
}

pub fn notes_from(lines: [Line]) -> Text {
  lines.map(line => line.clause() + pick(endings, line.ending)).join("")
}
