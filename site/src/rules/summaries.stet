// What each attendee is sent. It has to make sense to someone who hasn't got the notes.
import ./actions { Action }
import ./day_names
import ./meeting { Meeting }
import ./minutes { Minutes }
import ./omissions
import ./people { Roster, Seat }
import ./spans { Span }
import ./subjects
import ./tasks { Task }
import ./times_of_day { after_time_of_day }
import ./wording
import ./words { Word, key_at, span_of }

pub data Entry { title: Text, is_done: Bool, status: Text, details: List<Text> }

// An attendee's actions, with the soonest first and the finished ones last.
pub fn actions_of(seat: Seat, all: [Action]) -> List<Action> {
  claim is_permutation(result, all.filter(action => action.is_owned_by(seat)))

  all
    .filter(action => action.is_owned_by(seat))
    .sorted_by(action => (action.is_done(), action.due is none, action.due else 0))
}

// The harm itself, from the notes to the summaries. If an owner's words are a name that fits two
// attendees, that owner is unassigned, and the action is only in the summaries of its other owners.
pub proof fn a_shared_name_is_in_no_summary(
  held: Meeting,
  action: Action,
  slot: Size,
  start: Size,
  end: Size,
) {
  spec read = minutes.read(held)

  require read.actions.has(action) and slot < action.owners.size
  require start < end <= action.promise.sentence.size
  require action.owners[slot].span == span_of(action.promise.sentence[start..end])
  require is_shared_name(action.promise.sentence[start..end], read.roster)

  claim not action.owners[slot].who.is_assigned() and action.needs_owner()
  claim every seat: Seat {
    if actions_of(seat, read.actions).has(action) {
      any other, owner in action.owners { other != slot and owner.who.includes(seat) }
    }
  }

  words.a_span_has_one_run_of_words(action.promise.sentence, start, end)
  prove action.guesses_no_owner(read.roster)
  prove every mention in action.promise.clause.subject.mentions {
    if mention.span == action.owners[slot].span {
      mention.naming is :outright(who) and not who.is_assigned()
    }
  } by {
    prove subjects.is_no_guess(mention.naming, action.promise.sentence[start..end], read.roster)
  }

  prove not action.owners[slot].who.is_assigned()
}

// Words that open like "all of us", "the design team" or "[Sam]" aren't read as a plain name.
spec fn is_shared_name(mentioned: [Word], roster: Roster) -> Bool {
  written = subjects.without_at_sign(mentioned)
  name = subjects.name_of(written)
  key_at(written, 0) is not "i" | "everyone" | "everybody" | "all" | "each" | "we" | "the" | "["
    and (key_at(written, 0) is not "he" | "she" or written[0].is_capitalized)
    and any second, person in roster.people {
      name.fits(person) and any first in 0..second { name.fits(roster.people[first]) }
    }
}

pub fn entries_for(seat: Seat, read: Minutes) -> List<Entry> {
  claim result.map(it => it.title) == actions_of(seat, read.actions).map(action => action.title)

  actions_of(seat, read.actions).map(action => entry(action, seat, read))
}

pub fn text_for(seat: Seat, held: Meeting, read: Minutes) -> Text {
  "{heading(held)}\n\n{section_for(seat, read)}"
}

// Every attendee's part, and then the actions that still need an owner.
pub fn text_for_all(held: Meeting, read: Minutes) -> Text {
  var parts = [heading(held)] + List.filled_by(held.attendees.size, seat => section_for(seat, read))
  open = read.actions.filter(action => action.needs_owner())
  if not open.is_empty() {
    parts.push(section("Still to be assigned", open.map(action => entry(action, none, read))))
  }

  parts.join("\n\n")
}

fn heading(held: Meeting) -> Text { "{held.name()}\n{day_names.full(held.date.day_number())}" }

fn section_for(seat: Seat, read: Minutes) -> Text {
  section("Actions for {read.roster.people[seat].name}", entries_for(seat, read))
}

fn section(title: Str, entries: [Entry]) -> Text {
  if entries.is_empty() { return "{title}: none" }
  var text = "{title}:"
  for line in entries {
    text += "\n- {line.title} ({line.status})"
    for detail in line.details { text += "\n  {detail}" }
  }

  text
}

fn entry(action: Action, reader: Seat?, read: Minutes) -> Entry {
  // Nothing that was promised goes unsaid. If a word from the verb on is in no task, deadline or
  // tick, and isn't just a mark or an "and then", the whole sentence is quoted.
  claim every at, word in action.promise.sentence {
    if action.promise.clause.cue.verb <= at < action.promise.clause.end
        and not (word.is_mark or word.key is "and" | "then" | "also" | "but" | "so")
        and every other in read.actions { not is_underlined(word.span, other.task) } {
      result.details.has(quotation(action, read))
    }
  }

  // So it is for a word in front of the owner that's in no action, unless that's a harmless
  // opening.
  claim every at, word in action.promise.sentence {
    if at < action.promise.clause.subject.start
        and not (word.is_mark or omissions.is_harmless(at, action, read.roster))
        and (every other in read.actions { not other.task.span.covers(word.span) })
        and every it in read.left_out {
          it.objection is not :cancelled or not it.span.covers(word.span)
        } {
      result.details.has(quotation(action, read))
    }
  }

  // A due date has no time of day, so a deadline that has one is quoted too.
  claim if action.due is not none and action.task.deadline is some(deadline) {
    every at in deadline.start..deadline.end {
      if after_time_of_day(action.promise.sentence, at) is not none {
        result.details.has(quotation(action, read))
      }
    }
  }

  details = [company(action, reader, read), dependency(action, read), source(action, read)]
  Entry {
    title: action.title,
    is_done: action.is_done(),
    status: status(action, read),
    details: details.filter_map(detail => detail),
  }
}

spec fn is_underlined(span: Span, task: Task) -> Bool {
  (any piece in task.pieces { piece.covers(span) })
    or (task.deadline_span is some(deadline) and deadline.covers(span))
    or (task.done_mark is some(mark) and mark.covers(span))
}

fn status(action: Action, read: Minutes) -> Text {
  claim result.starts_with("overdue")
    == (action.task.done_mark is none and action.due is some(day) and day < read.day)

  if action.is_done() { return "done" }
  if action.due is some(day) {
    date = day_names.short(day, read.day)
    return if action.is_overdue(read.day) { "overdue, was due {date}" } else { "due {date}" }
  }

  written = read.undated_words(action) else return "no deadline"
  "no date yet: “{written}”"
}

fn company(action: Action, reader: Seat?, read: Minutes) -> Text? {
  seat = try reader
  others = action.owners.filter(owner => not owner.who.includes(seat))
  if others.is_empty() { return none }
  "With {others.map(owner => read.owner_name(owner)).join(" and ")}"
}

fn dependency(action: Action, read: Minutes) -> Text? {
  base = read.actions[try action.follows()]
  words.capitalized(
    "{try wording.distance(read, action)} “{base.title}” ({read.owner_names(base)})"
  )
}

fn source(action: Action, read: Minutes) -> Text? {
  if omissions.call_for_quotation(action, read) { quotation(action, read) } else { none }
}

// A cancelled promise isn't sent out, even as a part of another's sentence.
fn quotation(action: Action, read: Minutes) -> Text {
  var rest = span_of(action.promise.sentence), quoted = ""
  for other in read.left_out {
    if other.objection is not :cancelled or not rest.covers(other.span) { continue }
    quoted += "{read.notes[rest.start..other.span.start]}…"
    rest.start = other.span.end
  }

  "From the notes: “{quoted}{rest.text_in(read.notes)}”"
}
