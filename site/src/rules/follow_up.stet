// Opens the next meeting with the actions that are still open. retelling.stet proposes a sentence
// for each, and this reads them back, and only keeps those that say what the old ones did.
import time
import ./actions { Action }
import ./calendar { Day }
import ./day_names
import ./extras
import ./meeting { Meeting }
import ./minutes { Minutes }
import ./retelling { Goal }
import ./scenes { Scene }
import ./sentences { is_stop }
import ./spans { Edit }
import ./summaries
import ./words

// Both lists are of positions among the old meeting's actions. Those that are `left_behind` are
// open, but no wording was found for them.
pub data FollowUp { meeting: Meeting, carried: List<Size>, left_behind: List<Size> }

pub fn offered_date(old_minutes: Minutes) -> time.Date? {
  (old_minutes.next_meeting else Day.of(old_minutes.day + 7)).map(calendar.date_of)
}

// Returns none unless the date is after the meeting's.
pub fn of(held: Meeting, date: time.Date) -> FollowUp? {
  if date.day_number() <= held.date.day_number() { return none }
  before = minutes.read(held)
  surroundings = scenes.of(before)
  blank = Meeting { ..held, date, notes: "" }
  open = open_positions(before.actions)
  var carried = copy open, refusals = List.filled(before.actions.size, 0)
  loop {
    var worded = List<Size>(), lines = List<Text>()
    for at in carried {
      line = line_for(before, at, surroundings[at], carried, blank, refusals[at]) else continue
      worded.push(at)
      lines.push(line)
    }

    // Whatever was tied to an action that's left behind now needs a date of its own.
    if worded.size < carried.size {
      carried = worded
      refusals.fill(0)
      continue
    }

    left_behind = open.filter(at => not carried.has(at))
    meeting = Meeting { ..held, date, notes: notes_with(lines, left_behind, before) }
    after = minutes.read(meeting)
    if after.actions.size != carried.size { panic("a carried line was read differently alone") }

    // A link can only be judged among all of the lines.
    var is_faithful = true
    for place, at in carried {
      if not is_kept(before.actions[at], after.actions[place], carried, after.day) {
        refusals[at] += 1
        is_faithful = false
      }
    }

    if is_faithful { return FollowUp { meeting, carried, left_behind } }
  }
}

fn open_positions(all: [Action]) -> List<Size> {
  var open = List<Size>()
  for at, action in all {
    if not action.is_done() { open.push(at) }
  }

  open
}

fn goal_of(was: Action, carried: [Size], day: Day) -> Goal {
  if was.task.deadline is none { return :no_deadline }
  if was.follows() is some(base) and carried.has(base) { return :tied }
  due = if was.counts_from_next_meeting() { calendar.walk(day, was.plan.steps) } else { was.due }
  if due is some(it) { :day(it) } else { :unset }
}

fn is_kept(was: Action, now: Action, carried: [Size], day: Day) -> Bool {
  goal = goal_of(was, carried, day)
  says_the_same(was, now, goal)
    and (goal is not :tied or (now.follows() is some(base) and carried.get(base) == was.follows()))
}

// This is all that can be seen from one line.
fn says_the_same(was: Action, now: Action, goal: Goal) -> Bool {
  now.title == was.title
    and now.assignees() == was.assignees()
    and not now.is_done()
    and match goal {
      :no_deadline => now.task.deadline is none
      :day(day) => now.plan.base is :meeting and now.due == day
      :tied => now.task.deadline?.anchor is some(:previous_action | :named_action(_))
        and now.plan.steps == was.plan.steps
      :unset => now.task.deadline?.anchor is some(:unread)
    }
}

// The best sentence that reads back well alone, passing over those that have been `refused`.
fn line_for(
  before: Minutes,
  at: Size,
  scene: Scene,
  carried: [Size],
  next: Meeting,
  refused: Int,
) -> Text? {
  (was, day) = (before.actions[at], next.date.day_number())
  goal = goal_of(was, carried, day)
  more = extras.of(before, was, scene, goal)
  var passed = 0
  for line in retelling.proposals(before, was, scene, more, goal, day) {
    alone = reread(next, line)
    [now] = alone.actions else continue
    if not says_the_same(was, now, goal) or not alone.announcements.is_empty() { continue }
    if more.say_more() and not summaries.has_more_to_say(now, alone) { continue }
    if passed == refused { return line }
    passed += 1
  }

  none
}

fn reread(held: Meeting, notes: Str) -> Minutes { minutes.read(Meeting { ..held, notes }) }

fn notes_with(lines: [Text], left_behind: [Size], before: Minutes) -> Text {
  if lines.is_empty() and left_behind.is_empty() { return "" }
  var notes = "Carried over from {day_names.with_year(before.day)}:\n"
  for line in lines { notes += "{line}\n" }
  if not left_behind.is_empty() { notes += "Not carried over:\n" }
  for at in left_behind { notes += "- {reminder(before, at)}\n" }
  notes
}

// As in "“Send the budget” (Dana, due January 15, 2027)".
pub fn describe(before: Minutes, at: Size) -> Text {
  action = before.actions[at]
  deadline = if action.due is some(day) {
    ", due {day_names.with_year(day)}"
  } else {
    before.deadline_words(at).map(written => ", “{written}”") else ""
  }

  owners = action.owners.map(owner => before.owner_name(owner)).join(" and ")
  "“{action.title}” ({owners}{deadline})"
}

// A title may hold a promise, as "Check that Sam will come" does. One question never makes an
// action.
fn reminder(before: Minutes, at: Size) -> Text {
  text = describe(before, at)
  names = before.roster.people.map(person => person.name)
  alone =
    minutes.read(Meeting { date: calendar.date_of(before.day), attendees: names, notes: text })
  if alone.actions.is_empty() and alone.announcements.is_empty() { return text }
  stops = words.split(text).filter(is_stop).map(stop => Edit { span: stop.span, text: " " })
  "Still to do: {spans.apply(text, stops)}?"
}
