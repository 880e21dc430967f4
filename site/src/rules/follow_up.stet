// Opens the next meeting with the actions that are still open. retelling.stet proposes a sentence
// for each, and this reads them back, and only keeps those that say what the old ones did.
import time
import ./actions { Action }
import ./calendar { Day }
import ./day_names
import ./deadlines { CrossCheck }
import ./extras
import ./meeting { Meeting }
import ./minutes { Minutes }
import ./omissions
import ./punctuation { is_stop }
import ./retelling { Goal }
import ./scenes { Scene }
import ./spans { Edit }
import ./words

// Both lists are of positions among the old meeting's actions. Those that are `left_behind` are
// open, but no wording was found for them.
pub data FollowUp { meeting: Meeting, carried: List<Size>, left_behind: List<Size> }

pub fn offered_date(old_minutes: Minutes) -> time.Date? {
  (old_minutes.next_meeting else Day.of(old_minutes.day + 7)).map(calendar.date_of)
}

// Returns none unless the date is after the meeting's.
pub fn of(held: Meeting, date: time.Date) -> FollowUp? {
  spec was = minutes.read(held).actions
  claim never uses Clock
  claim (result is none) == (date.day_number() <= held.date.day_number())
  claim if result is some(plan) {
    plan.meeting == Meeting { ..held, date, notes: plan.meeting.notes }
  }

  // Each open action is either carried or left behind, and a finished one is neither.
  claim if result is some(plan) {
    every at, action in was {
      Int(plan.carried.has(at)) + Int(plan.left_behind.has(at))
        == Int(action.task.done_mark is none)
    }
  }

  // The new notes have the carried actions, once each and in order, and no others.
  claim if result is some(plan) {
    are_positions(plan.carried, was.size)
      and minutes.read(plan.meeting).actions.size == plan.carried.size
  }

  claim if result is some(plan) {
    every place, now in minutes.read(plan.meeting).actions {
      is_carried_as(was[plan.carried[place]], now, plan.carried, date.day_number())
    }
  }

  // The harm itself: no due date moves, unless it counts from the next meeting, or from an action
  // whose own date has moved.
  claim if result is some(plan) {
    every place, now in minutes.read(plan.meeting).actions {
      now.due == was[plan.carried[place]].due
        or was[plan.carried[place]].counts_from_next_meeting()
        or (now.follows() is some(base)
          and minutes.read(plan.meeting).actions[base].due != was[plan.carried[base]].due)
    }
  }

  // Putting the follow-up off moves no due date.
  claim if result is some(plan) {
    every now in minutes.read(plan.meeting).actions { stays_put(now) }
  }

  if date.day_number() <= held.date.day_number() { return none }
  before = minutes.read(held)
  surroundings = scenes.of(before)
  blank = Meeting { ..held, date, notes: "" }
  open = open_positions(before.actions)
  var carried = copy open, refusals = List.filled(before.actions.size, 0)
  loop {
    invariant are_positions(carried, was.size) and every at in carried { open.has(at) }

    (worded, lines) = lines_for(before, surroundings, carried, blank, refusals)

    // Whatever was tied to an action that's left behind now needs a date of its own.
    if worded.size < carried.size {
      carried = worded
      refusals.fill(0)
      continue
    }

    left_behind = open.filter(at => not carried.has(at))
    meeting = Meeting { ..held, date, notes: notes_with(lines, left_behind, before) }
    after = minutes.read(meeting)
    if after.actions.size != carried.size { panic("a carried line was read differently alone") }

    // A link can only be judged among all of the lines.
    wrong = wrongly_carried(before.actions, after.actions, carried, after.day)
    if wrong.is_empty() {
      prove every place, now in after.actions { stays_put(now) } by {
        prove is_kept(before.actions[carried[place]], now, carried, after.day)
        calendar.a_full_date_stays_put(now.plan.steps, after.day)
      }

      return FollowUp { meeting, carried, left_behind }
    }

    for at in wrong { refusals[at] += 1 }
  }
}

spec fn are_positions(all: [Size], size: Int) -> Bool {
  every place, at in all {
    at < size and every earlier in 0..place { all[earlier] < at }
  }
}

spec fn is_carried_as(was: Action, now: Action, carried: [Size], day: Day) -> Bool {
  keeps_deadline = match was.plan.base {
    :action(base) if carried.has(base) => now.plan.base is :action(place)
      and carried.get(place) == base
      and now.plan.steps == was.plan.steps
    :next_meeting(_) | :unknown(:no_next_meeting) =>
      now.due == calendar.walk(day, was.plan.steps) and stands_alone(now)
    else => now.due == was.due and stands_alone(now)
  }

  keeps_deadline
    and (now.task.deadline is none) == (was.task.deadline is none)
    and now.title == was.title
    and now.assignees() == was.assignees()
    and now.task.done_mark is none
}

// Its deadline counts from no task, and from no later meeting.
spec fn stands_alone(action: Action) -> Bool {
  action.plan.base is :meeting | :unknown(:no_deadline | :unread_date)
}

// If its deadline has a date, it counts from another action or comes to that date from any day.
spec fn stays_put(action: Action) -> Bool {
  match action.plan.base {
    :meeting => every other: Day { calendar.walk(other, action.plan.steps) == action.due }
    :next_meeting(_) => false
    :action(_) | :unknown(_) => true
  }
}

fn open_positions(all: [Action]) -> List<Size> {
  claim are_positions(result, all.size)
  claim every at, action in all { result.has(at) != action.is_done() }

  var open = List<Size>()
  for at, action in all {
    if not action.is_done() { open.push(at) }
  }

  open
}

fn goal_of(was: Action, carried: [Size], day: Day) -> Goal {
  if was.task.deadline is none { return :no_deadline }
  if was.follows() is some(base) and carried.has(base) { return :tied }
  due = if was.counts_from_next_meeting() { calendar.walk(day, was.plan.steps) } else { was.due }
  if due is some(it) { :day(it) } else { :unset }
}

fn wrongly_carried(before: [Action], after: [Action], carried: [Size], day: Day) -> List<Size> {
  claim if result.is_empty() {
    every place, at in carried { is_kept(before[at], after[place], carried, day) }
  }

  var wrong = List<Size>()
  for place, at in carried {
    if not is_kept(before[at], after[place], carried, day) { wrong.push(at) }
  }

  wrong
}

fn is_kept(was: Action, now: Action, carried: [Size], day: Day) -> Bool {
  goal = goal_of(was, carried, day)
  says_the_same(was, now, goal)
    and (goal is not :tied or (now.follows() is some(base) and carried.get(base) == was.follows()))
}

// This is all that can be seen from one line.
fn says_the_same(was: Action, now: Action, goal: Goal) -> Bool {
  now.title == was.title
    and now.assignees() == was.assignees()
    and not now.is_done()
    and match goal {
      :no_deadline => now.task.deadline is none
      :day(day) => is_pinned(now) and now.due == day
      :tied => now.task.deadline?.anchor is some(:previous_action | :named_action(_))
        and now.plan.steps == was.plan.steps
      :unset =>
        now.task.deadline?.anchor is some(:unread) and now.plan.base is :unknown(:unread_date)
    }
}

// Its deadline is a date with its year, and has nothing beside it such as "(tomorrow)".
fn is_pinned(action: Action) -> Bool {
  action.plan.base is :meeting
    and action.plan.steps is [:exactly(_, _, _)]
    and action.task.deadline?.cross_check == CrossCheck {}
}

// Those of the actions that can be worded, and a line for each.
fn lines_for(
  before: Minutes,
  surroundings: [Scene],
  carried: [Size],
  next: Meeting,
  refusals: [Int],
) -> (List<Size>, List<Text>) {
  proved require are_positions(carried, before.actions.size)
  claim are_positions(result.0, before.actions.size) and every at in result.0 { carried.has(at) }

  var worded = List<Size>(), lines = List<Text>()
  for at in carried {
    line = line_for(before, at, surroundings[at], carried, next, refusals[at]) else continue
    worded.push(at)
    lines.push(line)
  }

  (worded, lines)
}

// The best sentence that reads back well alone, passing over those that have been `refused`.
fn line_for(
  before: Minutes,
  at: Size,
  scene: Scene,
  carried: [Size],
  next: Meeting,
  refused: Int,
) -> Text? {
  was = before.actions[at]
  goal = goal_of(was, carried, next.date.day_number())
  more = extras.of(before, was, scene, goal)
  var passed = 0
  for line in retelling.proposals(before, was, scene, more, goal) {
    alone = reread(next, line)
    [now] = alone.actions else continue
    if not says_the_same(was, now, goal) or not alone.announcements.is_empty() { continue }
    if more.say_more() and not omissions.has_condition_or_remark(now, alone) { continue }
    if passed == refused { return line }
    passed += 1
  }

  none
}

fn reread(held: Meeting, notes: Str) -> Minutes { minutes.read(Meeting { ..held, notes }) }

fn notes_with(lines: [Text], left_behind: [Size], before: Minutes) -> Text {
  if lines.is_empty() and left_behind.is_empty() { return "" }
  var notes = "Carried over from {day_names.with_year(before.day)}:\n"
  for line in lines { notes += "{line}\n" }
  if not left_behind.is_empty() { notes += "Not carried over:\n" }
  for at in left_behind { notes += "- {reminder(before, at)}\n" }
  notes
}

// As in "“Send the budget” (Dana, due January 15, 2027)".
pub fn describe(before: Minutes, at: Size) -> Text {
  action = before.actions[at]
  deadline = if action.due is some(day) {
    ", due {day_names.with_year(day)}"
  } else {
    before.undated_words(action).map(written => ", “{written}”") else ""
  }

  owners = action.owners.map(owner => before.owner_name(owner)).join(" and ")
  "“{action.title}” ({owners}{deadline})"
}

// A title may hold a promise, as "Check that Sam will come" does. One question never makes an
// action.
fn reminder(before: Minutes, at: Size) -> Text {
  text = describe(before, at)
  names = before.roster.people.map(person => person.name)
  alone =
    minutes.read(Meeting { date: calendar.date_of(before.day), attendees: names, notes: text })
  if alone.actions.is_empty() and alone.announcements.is_empty() { return text }
  stops = words.split(text).filter(is_stop).map(stop => Edit { span: stop.span, text: " " })
  "Still to do: {spans.apply(text, stops)}?"
}
