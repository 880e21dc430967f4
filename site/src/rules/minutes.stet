// Reads a meeting's notes into its actions. It's given nothing but the meeting, so the same notes
// give the same dates on whatever day they're opened.
import ./actions { Action }
import ./calendar { Day }
import ./clauses
import ./day_names
import ./meeting { Meeting }
import ./owners { Context }
import ./people { Roster }
import ./planning
import ./promises { Objection }
import ./schedule { Plan }
import ./sentences
import ./spans { Span }
import ./tasks { Task }
import ./words { span_of }

// Words that look like a promise and aren't one.
pub data LeftOut { span: Span, objection: Objection }

pub data Minutes {
  notes: Text,
  day: Day,
  roster: Roster,
  actions: List<Action>,
  left_out: List<LeftOut>,
}

pub fn read(held: Meeting) -> Minutes {
  claim never uses Clock
  claim point_to_own_words(result.actions, held.notes)
  claim every action in result.actions {
    match action.plan.base {
      :meeting => action.due == calendar.walk(held.date.day_number(), action.plan.steps)
      :action(other) => action.due == due_after(result.actions.get(other)?.due, action.plan)
      :unknown(_) => action.due is none
    }
  }

  claim every action in result.actions {
    planning.is_plan_for(action.task.deadline, action.plan, held.date.day_number())
  }

  // Nothing that's promised "by Friday", with a date or without, is due on another weekday.
  claim every action in result.actions {
    if action.task.deadline is some(deadline)
        and deadline.opening_weekday(action.promise.sentence) is some(weekday)
        and action.due is some(due) {
      calendar.date_of(due).weekday() == weekday
    }
  }

  roster = Roster(held.attendees, held.minute_taker)
  (proposed, left_out) = find_actions(held.notes, roster)
  found = with_own_words(proposed, held.notes)
  day = held.date.day_number()
  plans = planning.plans_for(found, left_out.map(it => it.span), held.notes, roster, day)
  days = schedule.due_days(day, plans)
  dated = List.filled_by(found.size, at => Action { ..found[at], plan: plans[at], due: days[at] })
  Minutes { notes: held.notes, day, roster, actions: dated, left_out }
}

spec fn due_after(base: Day?, plan: Plan) -> Day? { calendar.walk(try base, plan.steps) }

// Each action has a stretch of the notes to itself, which holds its task and its deadline.
spec fn point_to_own_words(all: [Action], notes: Str) -> Bool {
  every at, action in all {
    action.is_whole()
      and action.task.span.end <= notes.size
      and every earlier in 0..at { all[earlier].task.span.end <= action.task.span.start }
  }
}

// The grammar only proposes actions, and this decides.
fn with_own_words(proposed: [Action], notes: Str) -> List<Action> {
  claim point_to_own_words(result, notes)
  claim every action in result { proposed.has(action) }

  var kept = List<Action>(), unclaimed = Span { start: 0, end: notes.size }
  for action in proposed {
    invariant every earlier in kept { earlier.task.span.end <= unclaimed.start }

    if unclaimed.covers(action.task.span) and action.is_whole() {
      unclaimed.start = action.task.span.end
      kept.push(action)
    }
  }

  kept
}

fn find_actions(notes: Str, roster: Roster) -> (List<Action>, List<LeftOut>) {
  claim every action in result.0 { action.task.keeps_weekday(action.promise.sentence) }

  var found = List<Action>(), left_out = List<LeftOut>(), context = Context()
  for sentence in sentences.split(notes) {
    context.enter(sentence, roster)
    for verdict in promises.judge(sentence.words, clauses.find(sentence.words, roster)) {
      match verdict {
        :promise(promise) => {
          named = context.owners_of(promise.clause.subject, sentence.words, roster)
          found += tasks.of(promise)
            .map(task => Action { promise, task, title: title_of(task, notes), owners: named })
        }
        :left_out(clause, objection) =>
          left_out.push(LeftOut { span: span_of(clause.words_in(sentence.words)), objection })
      }
    }

    context.leave(sentence, roster)
  }

  (found, left_out)
}

fn title_of(task: Task, notes: Str) -> Text {
  own = task.pieces.map(piece => piece.text_in(notes)).join(" ")
  words.capitalized(
    if task.borrowed_verb is some(verb) { "{verb.text_in(notes)} {own}" } else { own }
  )
}

// As in "Dana and Priya".
pub fn Minutes.owner_names(self, action: Action) -> Text {
  action.owners.map(owner => @roster.label(owner.who)).join(" and ")
}

// When the action that this one follows is due.
pub fn Minutes.base_day(self, action: Action) -> Day? {
  (try @actions.get(try action.follows())).due
}

// The due date of the action at this position, or else why it has none.
pub fn Minutes.due_text(self, at: Size) -> Text {
  if @actions[at].due is some(due) { day_names.short(due, @day) } else { @why_undated(at) }
}

fn Minutes.why_undated(self, at: Size) -> Text {
  match @actions[at].plan.base {
    :unknown(gap) => gap.label
    :action(_) if schedule.waits_for(@actions.map(action => action.plan), at, at) =>
      "Waits in a circle"
    :action(other) if @actions[other].due is none => "Waits for #{other + 1}"
    :meeting if calendar.misnamed_day(@day, @actions[at].plan.steps) is some(day) =>
      "{day_names.short_date(day, @day)} is a {day_names.weekday(day)}"
    else => "No such date"
  }
}
