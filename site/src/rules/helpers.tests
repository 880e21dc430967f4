import time
import ./calendar
import ./follow_up
import ./meeting { Meeting }
import ./minutes
import ./people { Roster, Seat }
import ./rewrite { Change }

// Everyone has the same seat in each meeting that they attend. Will only comes in place of Tom.
pub const alex: Seat = 0
pub const dana: Seat = 1
pub const priya: Seat = 2
pub const tom: Seat = 3
pub const will: Seat = 3
pub const sam_okafor: Seat = 4
pub const sam_lindqvist: Seat = 5

const regulars: List<Text> = ["Alex Moreno", "Dana Whitfield", "Priya Raman"]

const sams: List<Text> = ["Sam Okafor", "Sam Lindqvist"]

// Each meeting is on Wednesday, January 6, 2027. Alex takes the minutes, Dana and Priya always
// come, and the helper's name says who else does.
fn meeting_with(guests: List<Text>, notes: Str) -> Meeting {
  Meeting {
    title: "Kickoff",
    date: january(6),
    attendees: regulars + guests,
    minute_taker: "Alex Moreno",
    notes,
  }
}

pub fn with_tom(notes: Str) -> Meeting { meeting_with(["Tom Becker"], notes) }

pub fn with_tom_and_sams(notes: Str) -> Meeting { meeting_with(["Tom Becker"] + sams, notes) }

// Will's name is also a word, and Tom is a stranger here.
pub fn with_will_and_sams(notes: Str) -> Meeting { meeting_with(["Will Chen"] + sams, notes) }

pub const will_and_sams = Roster(with_will_and_sams("").attendees, "Alex Moreno")

// Each action of a meeting with Tom, as its owner, title and date.
pub fn rows(notes: Str) -> List<Text> { rows_in(with_tom(notes)) }

pub fn rows_in(held: Meeting) -> List<Text> {
  found = minutes.read(held)
  List.filled_by(
    found.actions.size,
    at => "{found.owner_names(found.actions[at])}|{found.actions[at].title}|{found.due_text(at)}",
  )
}

// A day of January 2027. It counts on past either end, so 35 is February 4.
pub fn january(day: Int) -> time.Date {
  calendar.date_of(time.Date { year: 2027, month: 1, day: 1 }.day_number() + day - 1)
}

pub const february_3 = time.Date { year: 2027, month: 2, day: 3 }

// This replaces an action's first owner.
pub fn give_to(seat: Seat) -> Change { :owner(0, :attendee(seat)) }

pub fn move_to(date: time.Date) -> Change { :due(date.day_number()) }

// The notes after a change to the action at `at`, or else "refused".
pub fn rewritten(held: Meeting, at: Size, change: Change) -> Text {
  rewrite.rewrite(held, at, change) else "refused"
}

// The whole meeting, for a test that goes on with it. Here a refusal fails the test.
pub fn changed(held: Meeting, at: Size, change: Change) -> Meeting {
  Meeting { ..held, notes: rewrite.rewrite(held, at, change) else panic("the change was refused") }
}

// The notes of a meeting with Tom, once a day in January has been picked for an action.
pub fn picked(notes: Str, day: time.Day, at: Size = 0) -> Text {
  rewritten(with_tom(notes), at, move_to(january(day)))
}

pub fn followed(held: Meeting, date: time.Date = january(20)) -> Meeting {
  follow_up.of(held, date)?.meeting else panic("the date is too early")
}

// A follow-up's lines, after its heading.
pub fn lines_of(next: Meeting) -> List<Text> { next.notes.lines()[1..].map(line => Text(line)) }

// Parts from which generated tests build notes that are mostly promises.
pub data Line { subject: u8, cue: u8, task: u8, deadline: u8, ending: u8 }

const subjects: [Str] = [
  "Dana", "I", "Sam", "Sam O.", "She", "Priya and Will", "Dana or Priya", "Zoë", "We", "Everyone",
  "By Friday, Priya",
]

const cues: [Str] = [" will", " shall", " will also", " agreed to", " to", " needs to", " won't"]

const chores: [Str] = [
  "send the budget",
  "review it",
  "book the café",
  "call Sam",
  "draft the plan and share it",
  "fix the site today and test it",
]

const whens: [Str] = [
  "",
  " by next Friday",
  " two days later",
  " a week after the budget",
  " on March 3 (done)",
  " the day before Dana books the café",
  " by February 30",
  " in 3 working days",
  " once the plan is ready",
  " tomorrow with the board",
  " by 3/4",
]

const endings: [Str] = [". ", ".\n", ", and ", "; ", "\n- ", " and "]

pub fn pick(choices: [Str], number: u8) -> Text { choices[Int(number) % choices.size] }

pub fn Line.clause(self) -> Text {
  "{pick(subjects, @subject)}{pick(cues, @cue)} {pick(chores, @task)}{pick(whens, @deadline)}".replace(
    "I shall",
    "I’ll",
  )
}

pub fn notes_from(lines: [Line]) -> Text {
  lines.map(line => line.clause() + pick(endings, line.ending)).join("")
}
