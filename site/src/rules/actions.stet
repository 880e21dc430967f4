// One line of the action list, and the words that it comes from.
import ./calendar { Day }
import ./owners { Owner }
import ./people { Roster, Seat, Who }
import ./promises { Promise }
import ./schedule { Plan }
import ./spans { Span }
import ./tasks { Task }
import ./words { Word, span_of }

pub data Action {
  promise: Promise,
  task: Task,
  title: Text,
  owners: List<Owner>,
  plan: Plan = Plan {},
  due: Day? = none,
}

pub fn Action.is_done(self) -> Bool { @task.done_mark is not none }

// It goes by the meeting's date, and not by the day when the page is opened.
pub fn Action.is_overdue(self, meeting_day: Day) -> Bool {
  not @is_done() and @due is some(day) and day < meeting_day
}

pub fn Action.is_owned_by(self, seat: Seat) -> Bool {
  // An action whose owners are all in doubt is on nobody's list.
  claim if @owners.all(owner => owner.who is :ambiguous(_) | :stranger | :nobody) { not result }
  claim result == any owner in @owners { owner.who == :attendee(seat) or owner.who is :everyone }

  @owners.any(owner => owner.who.includes(seat))
}

// Each owner who's settled, and none for each who isn't or whose place is `except`.
pub fn Action.assignees(self, except: Size? = none) -> List<Who?> {
  List.filled_by(@owners.size, slot => if except != slot and @owners[slot].who.is_assigned() {
    some(@owners[slot].who)
  } else {
    none
  })
}

pub fn Action.needs_owner(self) -> Bool { not @owners.all(owner => owner.who.is_assigned()) }

// It's false for the "book the room" of "Dana will call today and book the room".
pub fn Action.names_its_owner(self) -> Bool { @task.span.covers(@promise.clause.subject.span()) }

// The first word of its title.
pub fn Action.verb(self) -> Word { words.split(@title)[0] }

// The deadline's words, or else where they'd be added.
pub fn Action.deadline_place(self) -> Span { @task.deadline_span else @task.pieces[0].just_after() }

// The position of the action that this one's deadline counts from.
pub fn Action.follows(self) -> Size? {
  if @plan.base is :action(other) { other } else { none }
}

pub fn Action.counts_from_next_meeting(self) -> Bool {
  @plan.base is :next_meeting(_) | :unknown(:no_next_meeting)
}

pub fn Action.has_broken_link(self) -> Bool {
  @plan.base is :unknown(:no_such_action | :several_actions)
}

// It has an owner. Each is written in its sentence, before its verb, and is no part of its task or
// its deadline.
pub spec fn Action.points_to_its_owners(self) -> Bool {
  lead_up = span_of(@promise.sentence[..@promise.clause.cue.start])
  not @owners.is_empty() and every owner in @owners {
    lead_up.covers(owner.span) and @task.is_apart_from(owner.span)
  }
}

// Each owner is whoever their own words name.
pub spec fn Action.guesses_no_owner(self, roster: Roster) -> Bool {
  subject = @promise.clause.subject
  subject.has_no_guess(@promise.sentence, roster)
    and every owner in @owners { owner.is_from(subject) }
}
