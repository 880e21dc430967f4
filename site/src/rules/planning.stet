// Decides what each action's deadline counts from.
import ./actions { Action }
import ./calendar { Day }
import ./cancellations
import ./date_phrases
import ./deadlines { Deadline }
import ./initials
import ./links { Label }
import ./markers
import ./people { Roster }
import ./schedule { Base, Plan }
import ./spans { Span }
import ./subjects
import ./words { Word }

// `left_out` are the clauses that looked like promises and weren't.
pub fn plans_for(
  found: [Action],
  left_out: [Span],
  notes: Str,
  roster: Roster,
  day: Day,
  next_meeting: Day?,
) -> List<Plan> {
  claim result.size == found.size
  claim every at, action in found {
    is_plan_for(action.task.deadline, result[at], day, next_meeting)
  }

  claim every at, action in found {
    if action.task.deadline is some(deadline) and deadline.anchor is :meeting | :unclear | :unread {
      calendar.last_weekday(result[at].steps) == calendar.last_weekday(deadline.steps)
        and (deadline.anchor is :meeting or result[at].base is :unknown(_))
    }
  }

  has_initials = found.any(action => action.promise.sentence.any(word => word.is_initials))
  labels = found.map(action => {
    label = label_of(action, notes, roster)
    if has_initials { with_aliases(label, action, notes, roster) } else { label }
  })

  all_names = roster.people.flat_map(person => person.keys) + labels.flat_map(label => label.names)
  List.filled_by(found.size, at => {
    deadline = found[at].task.deadline?.as_of(day) else return Plan {}
    base: Base = match deadline.anchor {
      _ if deadline.is_vague => :unknown(:unread_date)
      :meeting if deadline.cross_check.holds(day) => :meeting
      :next_meeting if next_meeting is some(next) => :next_meeting(next)
      :next_meeting => :unknown(:no_next_meeting)
      :unclear => :unknown(:unclear_date)
      :meeting | :unread => :unknown(:unread_date)
      :named_action(reference) if not links.is_vague(reference) =>
        only_one(links.best_matches(reference, labels, at, all_names))
      :named_action(_) | :previous_action => action_before(found, at, left_out, notes, roster)
    }

    Plan { base, steps: deadline.steps }
  })
}

// A plan takes its deadline's steps, from what the deadline says. One in doubt counts from nothing.
pub spec fn is_plan_for(
  written: Deadline?,
  plan: Plan,
  meeting_day: Day,
  next_meeting: Day?,
) -> Bool {
  deadline = written?.as_of(meeting_day) else return plan.base is :unknown(:no_deadline)
  plan.steps == deadline.steps and match deadline.anchor {
    _ if deadline.is_vague => plan.base is :unknown(_)
    :meeting if deadline.cross_check.holds(meeting_day) => plan.base is :meeting
    :meeting | :unclear | :unread => plan.base is :unknown(_)
    :next_meeting if next_meeting is some(next) => plan.base == :next_meeting(next)
    :next_meeting => plan.base is :unknown(:no_next_meeting)
    :named_action(_) | :previous_action => plan.base is :action(_) | :unknown(_)
  }
}

fn only_one(matches: [Size]) -> Base {
  match matches {
    [] => :unknown(:no_such_action)
    [other] => :action(other)
    else => :unknown(:several_actions)
  }
}

// "Later" means later than the action before, unless something has come between them that it could
// as well mean: another day, or a promise that wasn't made.
fn action_before(found: [Action], at: Size, left_out: [Span], notes: Str, roster: Roster) -> Base {
  if at == 0 { return :unknown(:no_such_action) }
  between = Span { start: found[at - 1].task.span.end, end: found[at].task.span.start }
  is_interrupted = left_out.any(span => between.covers(span))
    or names_a_day(markers.words_without(between.text_in(notes), roster))
  if is_interrupted { :unknown(:several_actions) } else { :action(at - 1) }
}

fn names_a_day(all: [Word]) -> Bool {
  for at in 0..all.size {
    if date_phrases.day_at(all, at) is not none { return true }
  }

  false
}

fn label_of(action: Action, notes: Str, roster: Roster) -> Label {
  names = action.owners.flat_map(owner => match owner.who {
    :attendee(seat) => roster.people[seat].keys
    else => people.keys_of(owner.span.text_in(notes))
  })

  Label(cancellations.without_brackets(words.split(action.title)), names)
}

fn with_aliases(take label: Label, action: Action, notes: Str, roster: Roster) -> Label {
  for owner in action.owners {
    label.names += match owner.who {
      :attendee(seat) => copy roster.people[seat].capitals
      else => aliases_in(owner.span.text_in(notes), roster)
    }
  }

  Label { ..label, aliases: aliases_in(action.title, roster) }
}

// The initials of each attendee who may be mentioned, and the names of those who go by initials.
fn aliases_in(text: Str, roster: Roster) -> List<Text> {
  said = initials.split(text, roster)

  // "After PR training" has initials, though "run the PR training" has none.
  var aliases =
    said.filter(word => roster.are_initials(word, text)).map(word => word.as_initials().key)
  for mention in subjects.mentions_in(said, roster) {
    :outright(who) = mention.naming else continue
    :ambiguous(seats) = people.any_of([who]) else continue
    for seat in seats {
      aliases += roster.people[seat].capitals
      if said[mention.end - 1].is_initials { aliases += roster.people[seat].keys }
    }
  }

  aliases
}
