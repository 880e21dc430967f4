// Finds what has to go with a carried action beside its owner, its task and its day.
import ./actions { Action }
import ./date_phrases
import ./minutes { Minutes }
import ./next_meeting
import ./retelling { Goal }
import ./summaries
import ./tasks
import ./words { Word, key_at, span_of }

// The asides are those of "Dana (Finance) will, as agreed, pay". The `tail` is whatever follows the
// task and its deadline, as it was joined to them. `remarks` are new words, or words that have
// moved.
pub data Extras {
  owner_aside: Text = "",
  verb_aside: Text = "",
  tail: Text = "",
  remarks: List<Text> = [],
}

// Whether a summary has to quote the sentence.
pub fn Extras.say_more(self) -> Bool {
  not @remarks.is_empty() or words.split(@tail).any(word => not summaries.only_joins(word))
}

pub fn of(before: Minutes, action: Action, goal: Goal) -> Extras {
  (sentence, clause) = (action.promise.sentence, action.promise.clause)
  var extras = Extras { tail: tail_of(action, before.notes) }
  for aside in [
    aside_in(sentence[max(clause.subject.end, clause.start)..clause.cue.start], before.notes),
    aside_in(sentence[clause.cue.start..clause.cue.verb], before.notes),
  ] {
    if aside.starts_with("(") and extras.owner_aside.is_empty() {
      extras.owner_aside = " {aside}"
    } else if not aside.is_empty() {
      extras.verb_aside += if aside.starts_with("(") { " {aside}" } else { aside }
    }
  }

  if goal is :day(_) | :tied and action.task.deadline is some(deadline) {
    // A line that's been carried before already has its remark.
    extras.remarks += times_in(sentence[deadline.start..deadline.end], before.notes)
      .filter(time => not extras.tail.contains(time))
  }

  if goal is not :tied { extras.remarks += cut_tie(before, action) }
  extras
}

fn aside_in(between: [Word], notes: Str) -> Text {
  open = between.find_where(word => word.key is "," | "(") else return ""
  close = between.find_last_where(word => word.key is "," | ")") else return ""
  if open < close { span_of(between[open..=close]).text_in(notes) } else { "" }
}

fn tail_of(action: Action, notes: Str) -> Text {
  (sentence, task) = (action.promise.sentence, action.task)
  shown = max(task.pieces[task.pieces.size - 1].end, task.deadline_span?.end else 0)
  start = sentence.partition_point(word => word.span.start < shown)
  var end = if task.is_last_of(action.promise) {
    Int(action.promise.clause.end)
  } else {
    sentence.partition_point(word => word.span.start < task.span.end)
  }

  // An old date for the next meeting mustn't become the new meeting's.
  for at in reverse start..end {
    if next_meeting.date_start(sentence, at) is not none { end = at }
  }

  // The brackets round "(by Friday)" aren't carried.
  first = words.past(sentence, start, [")", "]", "\""])
  end = tasks.without_loose_end(sentence, first, max(first, end))
  if sentence[first..end].all(summaries.only_joins) { return "" }
  joint = if first > start and not sentence[first].is_mark { "," } else { "" }
  joint + notes[sentence[first - 1].span.end..sentence[end - 1].span.end]
}

// The "at 3pm" of "on Friday at 3pm", or the event in "before Friday's standup".
fn times_in(deadline: [Word], notes: Str) -> List<Text> {
  var times = List<Text>(), at = 0
  while at < deadline.size {
    start = if key_at(deadline, at - 1) is "at" | "by" | "before" { at - 1 } else { at }
    end = date_phrases.after_time_of_day(deadline, at)
    match deadline[at].key {
      _ if end is some(it) =>
        times.push(words.uncapitalized(span_of(deadline[start..it]).text_in(notes)))
      "morning" | "afternoon" | "evening" => times.push("in the {deadline[at].key}")
      "night" | "tonight" => times.push("at night")
      "'s"
        if at + 2 == deadline.size
          and deadline[at + 1].key != "time"
          and date_phrases.weekday_at(deadline, at - 1) is not none => times.push(
            "{if deadline[0].key == "before" { "before" } else { "for" }} the {deadline[at + 1].span.text_in(notes)}"
          )
      else => {}
    }

    at = end else (at + 1)
  }

  times
}

// Names the task that a deadline counted from, so that "Review it" still makes sense. "Once the
// budget is approved" may ask for more than that task, so it stays too.
fn cut_tie(before: Minutes, action: Action) -> List<Text> {
  base = before.actions[action.follows() else return []]
  is_earlier = action.plan.steps.any(
    step => step is :days(count) | :working_days(count) | :months(count) and count < 0
  )
  named = "{if is_earlier { "precedes" } else { "follows" }} “{base.title}”"
  written = words.uncapitalized(action.deadline_place().text_in(before.notes))
  is_condition = action.due is not none and written.cut(' ').0 is "once" | "when" | "as"
  if is_condition { [named, written] } else { [named] }
}
