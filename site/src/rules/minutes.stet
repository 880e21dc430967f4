// Reads a meeting's notes into its actions. It's given nothing but the meeting, so the same notes
// give the same dates on whatever day they're opened.
import ./actions { Action }
import ./calendar { Day }
import ./cancellations { is_cancelled }
import ./clauses
import ./day_names
import ./meeting { Meeting }
import ./next_meeting { Announcement }
import ./owners { Context, Owner }
import ./people { Roster }
import ./planning
import ./promises { Objection, Promise }
import ./schedule { Plan }
import ./sentences
import ./spans { Span }
import ./tasks { Task }
import ./unset_dates
import ./words { Word, span_of }

// Words that look like a promise and aren't one.
pub data LeftOut { span: Span, objection: Objection }

pub data Minutes {
  notes: Text,
  day: Day,
  roster: Roster,
  actions: List<Action>,
  left_out: List<LeftOut>,
  announcements: List<Announcement>,
  next_meeting: Day?,
}

pub fn read(held: Meeting) -> Minutes {
  claim never uses Clock
  claim result.notes == held.notes and result.day == held.date.day_number()

  claim result.next_meeting == next_meeting.day_of(result.announcements, result.day)

  // Every action points to its own words, in a sentence of these notes.
  claim point_to_own_words(result.actions, held.notes)
  claim every action in result.actions {
    any sentence in sentences.split(held.notes, result.roster) {
      action.promise.sentence[..] == sentence.words
    }
  }

  claim every action in result.actions { action.points_to_its_owners() }
  claim every action in result.actions {
    action.task.has_deadline_as_written(action.promise.sentence)
  }

  // A name only gives work to the one attendee that it fits. summaries.stet states the harm.
  claim result.roster == Roster(held.attendees, held.minute_taker)
  claim every action in result.actions { action.guesses_no_owner(result.roster) }

  // The list, the timeline and the summaries are all made of these actions.
  claim every action in result.actions { not is_cancelled(action.promise, action.task) }

  // No task is dropped once it's been found, unless it's cancelled.
  claim every sentence in sentences.split(held.notes, result.roster) {
    has_each_promise(result.actions, sentence.words, result.roster)
  }

  // A due date is its deadline's own count, from a meeting or from the action that it follows.
  claim every action in result.actions {
    match action.plan.base {
      :meeting => action.due == calendar.walk(held.date.day_number(), action.plan.steps)
      :next_meeting(day) =>
        result.next_meeting == day and action.due == calendar.walk(day, action.plan.steps)
      :action(other) => action.due == due_after(result.actions.get(other)?.due, action.plan)
      :unknown(_) => action.due is none
    }
  }

  claim every action in result.actions {
    planning.is_plan_for(
      action.task.deadline,
      action.plan,
      held.date.day_number(),
      result.next_meeting,
    )
  }

  // Nothing that's promised "by Friday", with a date or without, is due on another weekday.
  claim every action in result.actions {
    if action.task.deadline is some(deadline)
        and deadline.opening_weekday(action.promise.sentence) is some(weekday)
        and action.due is some(due) {
      calendar.date_of(due).weekday() == weekday
    }
  }

  roster = Roster(held.attendees, held.minute_taker)
  day = held.date.day_number()
  (found, unpromised, announcements) = find_actions(held.notes, roster, day)
  next = next_meeting.day_of(announcements, day)
  plans = planning.plans_for(found, unpromised.map(it => it.span), held.notes, roster, day, next)
  planned = List.filled_by(found.size, at => Action { ..found[at], plan: plans[at] })
  kept = cancellations.standing(planned)
  cancelled =
    cancellations.spans_in(planned, kept).map(span => LeftOut { span, objection: :cancelled })
  days = schedule.due_days(day, kept.map(action => action.plan))
  dated = List.filled_by(kept.size, at => Action { ..kept[at], due: days[at] })
  Minutes {
    notes: held.notes,
    day,
    roster,
    actions: dated,
    left_out: unpromised + cancelled,
    announcements,
    next_meeting: next,
  }
}

spec fn due_after(base: Day?, plan: Plan) -> Day? { calendar.walk(try base, plan.steps) }

// Each action has a stretch of the notes to itself, which holds its task and its deadline.
spec fn point_to_own_words(all: [Action], notes: Str) -> Bool {
  every at, action in all {
    action.task.is_whole()
      and span_of(action.promise.sentence).covers(action.task.span)
      and action.task.span.end <= notes.size
      and every earlier in 0..at { all[earlier].task.span.end <= action.task.span.start }
  }
}

spec fn is_as_written(action: Action, roster: Roster) -> Bool {
  action.points_to_its_owners()
    and action.guesses_no_owner(roster)
    and action.task.has_deadline_as_written(action.promise.sentence)
}

spec fn has_each_promise(all: [Action], sentence: [Word], roster: Roster) -> Bool {
  every verdict in promises.judge(sentence, clauses.find(sentence, roster)) {
    if verdict is :promise(promise) { has_each_task(all, promise) }
  }
}

spec fn has_each_task(all: [Action], promise: Promise) -> Bool {
  every task in tasks.of(promise) {
    is_cancelled(promise, task)
      or any action in all { action.promise == promise and action.task == task }
  }
}

fn find_actions(
  notes: Str,
  roster: Roster,
  day: Day,
) -> (List<Action>, List<LeftOut>, List<Announcement>) {
  claim point_to_own_words(result.0, notes)
  claim every action in result.0 { is_as_written(action, roster) }
  claim every action in result.0 {
    any sentence in sentences.split(notes, roster) { action.promise.sentence[..] == sentence.words }
  }

  claim every sentence in sentences.split(notes, roster) {
    has_each_promise(result.0, sentence.words, roster)
  }

  var found = List<Action>(), left_out = List<LeftOut>(), context = Context()
  var announcements = List<Announcement>()
  all = sentences.split(notes, roster)
  for place, sentence in all {
    invariant every action in found {
      any it in all { action.promise.sentence[..] == it.words }
    }

    invariant every earlier in all[..place] { has_each_promise(found, earlier.words, roster) }
    invariant if place < all.size {
      every action in found { action.task.span.end <= span_of(all[place].words).start }
    }

    context.enter(sentence)
    (promised, unpromised) = read_sentence(sentence.words, context, notes, roster)
    found += promised
    left_out += unpromised
    announcements += next_meeting.announced_in(sentence.words, day)
    context.leave(sentence, roster)
  }

  (found, left_out, announcements)
}

fn read_sentence(
  sentence: [Word],
  context: Context,
  notes: Str,
  roster: Roster,
) -> (List<Action>, List<LeftOut>) {
  proved require words.are_in_order(sentence) and words.end_by(sentence, notes.size)
  claim has_each_promise(result.0, sentence, roster)
  claim point_to_own_words(result.0, notes)
  claim every action in result.0 {
    action.promise.sentence[..] == sentence and is_as_written(action, roster)
  }

  var found = List<Action>(), left_out = List<LeftOut>()
  shaped = clauses.find(sentence, roster)
  verdicts = promises.judge(sentence, shaped)
  for place, verdict in verdicts {
    invariant every earlier in verdicts[..place] {
      if earlier is :promise(promise) { has_each_task(found, promise) }
    }

    invariant point_to_own_words(found, notes)
    invariant every action in found {
      action.promise.sentence[..] == sentence and is_as_written(action, roster)
    }

    invariant if place < shaped.size {
      every action in found {
        action.task.span.end <= sentence[shaped[place].start].span.start
      }
    }

    match verdict {
      :promise(promise) => {
        named = context.owners_of(promise.clause.subject, sentence, roster)
        found += tasks.of(promise)
          .map(task => Action { promise, task, title: title_of(task, notes), owners: named })
      }
      :left_out(clause, objection) =>
        left_out.push(LeftOut { span: span_of(clause.words_in(sentence)), objection })
    }
  }

  (found, left_out)
}

fn title_of(task: Task, notes: Str) -> Text {
  own = task.pieces.map(piece => piece.text_in(notes)).join(" ")
  words.capitalized(
    if task.borrowed_verb is some(verb) { "{verb.text_in(notes)} {own}" } else { own }
  )
}

// As in "Dana and Priya".
pub fn Minutes.owner_names(self, action: Action) -> Text {
  action.owners.map(owner => @roster.label(owner.who)).join(" and ")
}

// An owner's name, or their own words if they're unassigned.
pub fn Minutes.owner_name(self, owner: Owner) -> Text {
  if owner.who.is_assigned() { @roster.label(owner.who) } else { owner.span.text_in(@notes) }
}

// When the action that this one follows is due.
pub fn Minutes.base_day(self, action: Action) -> Day? {
  (try @actions.get(try action.follows())).due
}

// The deadline of the action at this position, just as it's written.
pub fn Minutes.deadline_words(self, at: Size) -> Text? {
  (try (try @actions.get(at)).task.deadline_span).text_in(@notes)
}

// What to quote for a deadline that has no date. For "a date to be set", that's its old words.
pub fn Minutes.undated_words(self, action: Action) -> Text? {
  deadline = try action.task.deadline
  said = action.promise.sentence[deadline.start..deadline.end]
  span_of(unset_dates.former_words(said) else said).text_in(@notes)
}

// The due date of the action at this position, or else why it has none.
pub fn Minutes.due_text(self, at: Size) -> Text {
  if @actions[at].due is some(due) { day_names.short(due, @day) } else { @why_undated(at) }
}

fn Minutes.why_undated(self, at: Size) -> Text {
  match @actions[at].plan.base {
    :unknown(gap) => gap.label
    :action(_) if schedule.waits_for(@actions.map(action => action.plan), at, at) =>
      "Waits in a circle"
    :action(other) if @actions[other].due is none => "Waits for #{other + 1}"
    :meeting if calendar.misnamed_day(@day, @actions[at].plan.steps) is some(day) =>
      "{day_names.short_date(day, @day)} is a {day_names.weekday(day)}"
    else => "No such date"
  }
}
