// Finds what has to go with a carried action beside its owner, its task and its day.
import ./actions { Action }
import ./conditions
import ./date_phrases
import ./deadlines { Deadline }
import ./lead_ups { Phrase }
import ./minutes { Minutes }
import ./next_meeting
import ./restating
import ./retelling { Goal }
import ./scenes { Scene }
import ./tasks
import ./times_of_day { is_half_of_day }
import ./vocabulary { is_small_word, only_joins }
import ./words { Word, key_at, span_of }

// The `topic` is a label, and the `opening` a link that the deadline counts from. The asides are
// those of "Dana (Finance) will, as agreed, pay". The `tail` is whatever follows the task and its
// deadline, as it was joined to them. `remarks` are new words, or words that have moved.
pub data Extras {
  topic: Text = "",
  opening: Text = "",
  conditions: List<Text> = [],
  owner_aside: Text = "",
  verb_aside: Text = "",
  tail: Text = "",
  remarks: List<Text> = [],
}

// Whether a summary has to quote the sentence.
pub fn Extras.say_more(self) -> Bool {
  not (@conditions.is_empty() and @remarks.is_empty() and @tail.is_empty())
}

pub fn of(before: Minutes, action: Action, scene: Scene, goal: Goal) -> Extras {
  (sentence, clause) = (action.promise.sentence, action.promise.clause)
  lead_up = lead_ups.of(scene.promises, scene.place, before.roster)
  var extras = Extras {
    conditions: lead_up.conditions.map(phrase => moved(phrase, scene, before)),
    tail: tail_of(action, scene, before),
  }

  if lead_up.label is some(label) {
    extras.topic = "{restating.with_names(label.start, label.end, scene, before)}: "
  }

  for aside in [
    aside_in(max(clause.subject.end, clause.start), clause.cue.start, scene, before),
    aside_in(clause.cue.start, clause.cue.verb, scene, before),
  ] {
    if aside.starts_with("(") and extras.owner_aside.is_empty() {
      extras.owner_aside = " {aside}"
    } else if not aside.is_empty() {
      extras.verb_aside += if aside.starts_with("(") { " {aside}" } else { aside }
    }
  }

  if goal is :day(_) | :tied and action.task.deadline is some(deadline) {
    // A line that's been carried before already has its remark.
    extras.remarks += times_in(sentence[deadline.start..deadline.end], before.notes)
      .filter(time => not extras.tail.contains(time))
  }

  if goal is not :tied { extras.name_base(action, scene, before) }
  if tasks.deadline_in_front(action.promise) is some(front) {
    extras.keep_front(front, action, scene, goal, before)
  }

  extras.remarks += lead_up.asides.map(phrase => moved(phrase, scene, before))
  extras.remarks += from_other_promises(action, scene, before)
  extras
}

// Words that no longer open their sentence lose their capital, unless they may be a name.
fn moved(phrase: Phrase, scene: Scene, before: Minutes) -> Text {
  opener = scene.sentence()[phrase.start..phrase.start + 1]
  text = restating.with_names_and_dates(phrase.start, phrase.end, scene, before)
  is_common = (is_small_word(opener[0].key) and opener[0].key is not "i" | "my" | "will" | "may")
    or conditions.has_possible(opener)
  if is_common { words.uncapitalized(text) } else { text }
}

// Keeps an opening deadline that isn't the action's own, unless its due date says it all.
fn Extras.keep_front(
  edit self,
  front: Deadline,
  action: Action,
  scene: Scene,
  goal: Goal,
  before: Minutes,
) {
  own = action.task.deadline
  if own?.start == front.start { return }
  written =
    words.uncapitalized(restating.with_names_and_dates(front.start, front.end, scene, before))
  if goal is :tied and own?.anchor == front.anchor and front.steps.is_empty() {
    @opening = "{written}, "
  } else if front.anchor is :named_action(_) {
    @conditions.push(written)
  } else if front.is_time_alone(action.promise.sentence) or goal is :unset {
    @remarks.push(written)
  }
}

// A condition may come at the end of a later task, or be another promise, or turn on one.
fn from_other_promises(action: Action, scene: Scene, before: Minutes) -> List<Text> {
  var remarks = List<Text>()
  (sentence, all) = (action.promise.sentence, scene.promises)
  last = before.actions.last_where(other => other.promise == action.promise) else action
  if last.task != action.task {
    shared = tail_of(last, scene, before).trim_start_chars(ascii_set(" ,;"))
    if conditions.has_possible(words.split(shared)) { remarks.push(shared) }
  }

  lead_up = sentence[lead_ups.start_of(all, scene.place)..action.promise.clause.head()]
  is_otherwise = lead_up.any(word => word.key is "otherwise" | "failing" | "not")
    and conditions.has_possible(lead_up)
  for place, promise in all {
    link: Text = if place + 1 == scene.place and is_otherwise {
      "instead of"
    } else if (place == scene.place + 1 or (place, scene.place) == (0, 1))
        and lead_ups.is_a_condition(promise.clause, sentence) {
      "this depends on"
    } else {
      continue
    }

    if before.actions.first_where(other => other.promise == promise) is some(other) {
      remarks.push("{link} “{other.title}”")
    }
  }

  remarks
}

fn aside_in(start: Int, end: Int, scene: Scene, before: Minutes) -> Text {
  between = scene.sentence()[start..end]
  open = between.find_where(word => word.key is "," | "(") else return ""
  close = between.find_last_where(word => word.key is "," | ")") else return ""
  if open < close {
    restating.with_names(start + open, start + close + 1, scene, before)
  } else {
    ""
  }
}

fn tail_of(action: Action, scene: Scene, before: Minutes) -> Text {
  (sentence, task) = (action.promise.sentence, action.task)
  shown = max(task.pieces[task.pieces.size - 1].end, task.deadline_span?.end else 0)
  start = sentence.partition_point(word => word.span.start < shown)
  var end = if task.is_last_of(action.promise) {
    promise_end(scene)
  } else {
    sentence.partition_point(word => word.span.start < task.span.end)
  }

  // An old date for the next meeting mustn't become the new meeting's.
  for at in reverse start..end {
    if next_meeting.date_start(sentence, at) is not none { end = at }
  }

  // The brackets round "(by Friday)" aren't carried.
  first = words.past(sentence, start, [")", "]", "\""])
  end = tasks.without_loose_end(sentence, first, max(first, end))
  if sentence[first..end].all(only_joins) { return "" }
  joint = if first > start and not sentence[first].is_mark { "," } else { "" }
  space = before.notes[sentence[first - 1].span.end..sentence[first].span.start]
  joint + space + restating.with_names_and_dates(first, end, scene, before)
}

// It takes in a clause that's no promise if that's a condition, as in "…, if Priya can sign".
fn promise_end(scene: Scene) -> Int {
  (sentence, clause) = (scene.promises[scene.place].sentence, scene.promises[scene.place].clause)
  is_last = scene.place + 1 == scene.promises.size
  limit = if is_last { sentence.size } else { lead_ups.start_of(scene.promises, scene.place + 1) }
  goes_on = clause.end < limit
    and conditions.has_possible(sentence[clause.end - 1..min(clause.end + 3, limit)])
  if goes_on { limit } else { min(clause.end, limit) }
}

// The "at 3pm" of "on Friday at 3pm", or the event in "before Friday's standup".
fn times_in(deadline: [Word], notes: Str) -> List<Text> {
  var times = List<Text>(), at = 0
  while at < deadline.size {
    start = if key_at(deadline, at - 1) is "at" | "by" | "before" { at - 1 } else { at }
    end = times_of_day.after_time_in(deadline, at)
    match deadline[at].key {
      _ if end is some(it) =>
        times.push(words.uncapitalized(span_of(deadline[start..it]).text_in(notes)))
      key if is_half_of_day(key) => times.push(deadline[at].span.text_in(notes))
      "morning" | "afternoon" | "evening" => times.push("in the {deadline[at].key}")
      "night" | "tonight" => times.push("at night")
      "'s"
        if at + 2 == deadline.size
          and deadline[at + 1].key != "time"
          and date_phrases.weekday_at(deadline, at - 1) is not none => times.push(
            "{if deadline[0].key == "before" { "before" } else { "for" }} the {deadline[at + 1].span.text_in(notes)}"
          )
      else => {}
    }

    at = end else (at + 1)
  }

  times
}

// Names the task that a deadline counted from, so that "Review it" still makes sense. "Once the
// budget is approved" may ask for more than that task, so it stays too.
fn Extras.name_base(edit self, action: Action, scene: Scene, before: Minutes) {
  base = before.actions[action.follows() else return]
  is_earlier = action.plan.steps.any(
    step => step is :days(count) | :working_days(count) | :months(count) and count < 0
  )
  @remarks.push("this {if is_earlier { "precedes" } else { "follows" }} “{base.title}”")
  deadline = action.task.deadline else return
  said = scene.sentence()[deadline.start..deadline.end]
  event = if said[0].key is "in" | "within" {
    said.find_where(word => word.key is "once" | "as")
  } else {
    said[..1].find_where(word => word.key is "once" | "when" | "as")
  }

  if action.due is not none and event is some(at) {
    @conditions.push(moved(Phrase { start: deadline.start + at, end: deadline.end }, scene, before))
  }
}
