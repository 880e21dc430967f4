// Finds what a promise is to do, and by when. One promise may hold several tasks, as in "Dana will
// send the budget by Friday and book the room by Monday".
import ./cancellations
import ./deadline_choice
import ./deadlines { Deadline }
import ./next_meeting
import ./promises { Promise }
import ./punctuation { is_dash, is_stop }
import ./spans { Span }
import ./vocabulary {
  determiners, fillers, is_helper, is_joint, is_negation, is_noun_at, is_small_word, leads_to_topic,
  pronouns, work_verbs,
}
import ./words { Word, after_any, are_in_order, key_at, span_of }

// `pieces` say what to do, and there are two if the deadline comes in the middle. "The slides by
// Monday" has no verb of its own, and so has a `borrowed_verb`.
pub data Task {
  span: Span,
  pieces: List<Span>,
  borrowed_verb: Span? = none,
  deadline: Deadline? = none,
  deadline_span: Span? = none,
  done_mark: Span? = none,
}

// Whether the list shows these words, as a part of the title, the deadline or the tick.
pub fn Task.shows(self, span: Span) -> Bool {
  @pieces.any(piece => piece.covers(span))
    or @deadline_span?.covers(span) == true
    or @done_mark?.covers(span) == true
}

// There's something to do, and it and its deadline are among the task's own words, and share none.
pub spec fn Task.is_whole(self) -> Bool {
  not @pieces.is_empty()
    and (every piece in @pieces { @span.covers(piece) })
    and (if @done_mark is some(mark) { @span.covers(mark) })
    and (@deadline is none) == (@deadline_span is none)
    and if @deadline_span is some(deadline) {
      @span.covers(deadline) and every piece in @pieces { piece.is_apart_from(deadline) }
    }
}

// None of what it says to do, or of its deadline, is in `span`.
pub spec fn Task.is_apart_from(self, span: Span) -> Bool {
  (every piece in @pieces { piece.is_apart_from(span) })
    and if @deadline_span is some(deadline) { deadline.is_apart_from(span) }
}

pub spec fn are_apart(all: [Task]) -> Bool {
  every at, task in all {
    every earlier in 0..at { all[earlier].span.end <= task.span.start }
  }
}

// The deadline's span is the words that it was read from, and it keeps their weekday.
pub spec fn Task.has_deadline_as_written(self, sentence: [Word]) -> Bool {
  if @deadline is some(deadline) {
    0 <= deadline.start < deadline.end <= sentence.size
      and @deadline_span == span_of(sentence[deadline.start..deadline.end])
      and deadline.ends_on_its_weekday(sentence)
  }
}

proof fn later_words_change_no_deadline(task: Task, sentence: [Word], size: Size) {
  require size <= sentence.size and task.has_deadline_as_written(sentence[..size])
  claim task.has_deadline_as_written(sentence)
}

const done_marks: [Str] = ["( done )", "[ done ]", "✓", "✔", "✅"]

// What stays in a task whose deadline comes in front. After "By Friday,", the date in "the party on
// March 3" is the party's. After "On Friday,", "at 3pm" is a time on that day.
data Kept { events: Bool, times: Bool }

pub fn of(promise: Promise) -> List<Task> {
  spec sentence = promise.sentence
  spec own = promise.clause
  claim not result.is_empty() and are_apart(result)
  claim every task in result {
    task.is_whole() and span_of(sentence[own.start..own.end]).covers(task.span)
  }

  claim every task in result {
    task.is_apart_from(span_of(sentence[own.subject.start..own.subject.end]))
  }

  claim every task in result { task.has_deadline_as_written(promise.sentence) }

  clause = promise.clause
  body = promise.sentence[..body_end(promise.sentence[..own_end(promise)], clause.cue.verb)]
  front = deadline_in_front(promise)
  has_events = front is some(opening)
    and body[opening.start].key == "by"
    and has_date_after_on(body[clause.cue.verb..])
    and (not opening.is_time_alone(body) or body[clause.cue.verb..].any(leads_to_topic))

  // In "On Monday, Dana agreed to…", that's when she agreed.
  is_past = vocabulary.is_regular_past(body[clause.cue.start]) and not has_events
  kept = Kept { events: has_events, times: front is not none and not is_past }
  var tasks = List<Task>(), start = clause.cue.verb, verb = clause.cue.verb
  while start < body.size {
    invariant every task in tasks {
      task.is_whole()
        and span_of(body[clause.cue.verb..]).covers(task.span)
        and if start < body.size { task.span.end <= body[start].span.start }
    }

    invariant every task in tasks { task.has_deadline_as_written(promise.sentence) }

    end = task_end(body, start, kept)
    if not determiners.has(body[start].key) { verb = start }
    var task = task_at(body[..end], start, kept)
    proof later_words_change_no_deadline(task, promise.sentence, end)
    if verb < start { task.borrowed_verb = body[verb].span }
    if front is some(opening) and not is_past and edit task.deadline is some(deadline) {
      deadline.keep_within(opening, body)
    }

    tasks.push(task)
    start = past_joints(body, end)
  }

  tasks[0].span.start = body[clause.head()].span.start
  if front is some(opening) and not is_past { tasks[0].take_in(opening, body) }
  tasks
}

pub fn Task.is_last_of(self, promise: Promise) -> Bool {
  end = body_end(promise.sentence[..own_end(promise)], promise.clause.cue.verb)
  @span.end == promise.sentence[end - 1].span.end
}

fn has_date_after_on(all: [Word]) -> Bool {
  for at, word in all {
    if word.key == "on" and deadlines.deadline_at(all, at) is not none { return true }
  }

  false
}

// The deadline among a task's own words, which run from `start` to the end of these.
fn deadline_within(all: [Word], start: Int, kept: Kept) -> Deadline? {
  found = try deadline_choice.find(all, start + 1)
  is_event =
    kept.events and all[found.start].key != "by" and has_date_after_on(all[found.start..found.end])
  if is_event or (kept.times and found.is_time_alone(all)) { none } else { found }
}

// The clause's end, short of a "so" that only looks like the idiom and leads on to the next clause.
// That's so if the next subject comes straight after it, or if "do" has a "what" for its object.
fn own_end(promise: Promise) -> Int {
  claim promise.clause.cue.verb < result <= promise.clause.end

  (sentence, verb, end) = (promise.sentence, promise.clause.cue.verb, promise.clause.end)
  next = sentence.get(end) else return end
  task = sentence[verb..end]
  last = task.find_last_where(word => not is_joint(word)) else return end
  so_end = after_any(task, last, ["do so", "doing so"]) else return end
  if last == 0 { return end }

  is_before_subject = so_end == task.size
    and (next.is_capitalized or pronouns.has(next.key) or next.key is "that" | "everyone")
  before = task[last - 1]
  has_object = task.any(word => word.key is "what" | "whatever")
    and not (is_joint(before) or before.key is "before" | "after")
    and (before.key != "to" or key_at(task, last - 2) == "what")
  if is_before_subject or has_object { verb + last + 1 } else { end }
}

// Where the promise ends, and a reason or another statement begins.
fn body_end(clause: [Word], verb: Int) -> Int {
  var end = verb + 1
  while end < clause.size and not begins_remark(clause, end) { end += 1 }
  without_loose_end(clause, verb, end)
}

fn begins_remark(clause: [Word], at: Int) -> Bool {
  (before, next) = (key_at(clause, at - 1), key_at(clause, at + 1))
  match clause[at].key {
    ";" | "because" | "although" | "whereas" => true
    "so" => not is_idiom_with_so(clause, at)
    "but" if before is not "all" | "everything" | "everyone" | "everybody" => true
    "but" if clause.get(at + 1) is some(word) and (is_helper(word) or is_negation(word)) => true
    else => is_joint(clause[at])
      and (next is "which" | "since"
        or opens_statement(clause[at + 1..])
        or next_meeting.date_start(clause, at + 1) is not none)
      and not is_before_deadline(clause, at)
  }
}

// As in "do so", "fifty or so" and "so far".
fn is_idiom_with_so(all: [Word], so: Int) -> Bool {
  key_at(all, so - 1) is "do" | "doing" | "or" or key_at(all, so + 1) == "far"
}

// Whether the remark that opens here only interrupts its task, as in "send the plan, which Tom
// wrote, by Friday".
fn is_before_deadline(clause: [Word], open: Int) -> Bool {
  close = open + 1 + (clause[open + 1..].find_where(word => word.is_mark) else return false)
  (opener, closer) = (key_at(clause, open), key_at(clause, close))
  ((opener, closer) is (",", ",") | ("(", ")") or (is_dash(opener) and closer == opener))
    and deadline_choice.find(clause[..close], open) is none
    and deadlines.deadline_at(clause, close + 1) is not none
}

// Whether these words begin with a subject and its verb, as "the party is on Friday" does.
pub fn opens_statement(rest: [Word]) -> Bool {
  [first, ..] = rest else return false
  if not (first.is_capitalized or determiners.has(first.key) or pronouns.has(first.key)) {
    return false
  }

  verb = rest[1..].first_where(word => word.is_mark or is_small_word(word.key)) else return false
  verb.key is "is" | "are" | "was" | "were" | "has" | "will"
}

// Leaves off the commas, stops and "and"s that trail a task, and the close of a quotation round it.
pub fn without_loose_end(all: [Word], start: Int, from: Int) -> Int {
  claim result <= from

  var end = from
  while end > start + 1 and is_loose_end(all[start..end]) { end -= 1 }
  end
}

fn is_loose_end(task: [Word]) -> Bool {
  last = task[task.size - 1]
  match last.key {
    "\"" => task.count(word => word.key == "\"") % 2 == 1
    ")" => task.count(word => word.key == ")") > task.count(word => word.key == "(")
    "so" => not is_idiom_with_so(task, task.size - 1)
    else => is_joint(last) or is_stop(last)
  }
}

// Another task can only begin once this one has had its deadline, or is cancelled. So "draft it
// and send it by Friday" is one task, all of which is due on Friday.
fn task_end(body: [Word], start: Int, kept: Kept) -> Int {
  for end in start + 1..body.size {
    if not is_joint(body[end]) { continue }
    if follows_cancelled_task(body, start, end) { return end }
    if not begins_task(body, past_joints(body, end)) { continue }
    task = body[..done_mark_start(body[..end], start) else end]
    last = last_deadline(task, start + 1) else continue
    if last.end != task.size or (kept.times and last.is_time_alone(task)) { continue }

    // Words whose only date is an event's make no task of their own.
    if not kept.events or deadline_within(body, end, kept) is not none { return end }
  }

  body.size
}

// A task's own deadline, or else the one that ends it in "say today that it's due by March 3".
fn last_deadline(task: [Word], from: Int) -> Deadline? {
  var last = try deadline_choice.find(task, from)
  while key_at(task, last.end) == "that" { last = try deadline_choice.find(task, last.end) }
  last
}

// Work that's added after "(cancelled)" mustn't go with it. Once the cancelled task has had its
// deadline, that goes even for a verb that isn't known.
fn follows_cancelled_task(body: [Word], start: Int, joint: Int) -> Bool {
  task = body[start..done_mark_start(body[..joint], start) else joint]
  if not cancellations.ends_with_brackets(task) { return false }
  next = past_joints(body, joint)
  is_added = body[joint..next].any(word => word.key is "and" | "then" | "&" | "plus")
  has_deadline = deadline_choice.find(task, 1) is not none
  if begins_task(body, next) { return is_added or has_deadline or body[joint].key == "," }
  is_added and has_deadline and (determiners.has(key_at(body, next)) or is_noun_at(body, next))
}

fn begins_task(body: [Word], at: Int) -> Bool {
  key = key_at(body, at)
  work_verbs.has(key)
    or (determiners.has(key)
      and deadlines.deadline_at(body, at) is none
      and deadline_choice.find(body, at + 2) is not none)
}

fn past_joints(body: [Word], from: Int) -> Int {
  claim result >= from

  var at = from
  while at < body.size and (is_joint(body[at]) or fillers.has(body[at].key)) { at += 1 }
  at
}

fn done_mark_start(all: [Word], start: Int) -> Int? {
  for at in max(start + 1, all.size - 3)..all.size {
    if after_any(all, at, done_marks) == all.size { return at }
  }

  none
}

// Reads the task that runs from `start` to the end of these words.
fn task_at(all: [Word], start: Int, kept: Kept) -> Task {
  claim result.has_deadline_as_written(all)
  claim result.span == span_of(all[start..])
  claim if are_in_order(all) { result.is_whole() }

  end = done_mark_start(all, start) else all.size
  var task = Task { span: span_of(all[start..]), pieces: [span_of(all[start..end])] }
  if end < all.size { task.done_mark = span_of(all[end..]) }

  deadline = deadline_within(all[..end], start, kept) else return task
  task.pieces = [span_of(all[start..without_loose_end(all, start, deadline.start)])]
  if deadline.end < end
      and (not all[deadline.end].is_mark or all[deadline.end].key is "$" | "£" | "€" | "@" | "#") {
    task.pieces.push(span_of(all[deadline.end..end]))
  }

  task.set_deadline(deadline, all[..end])
  proof later_words_change_no_deadline(task, all, end)
  task
}

fn Task.set_deadline(edit self, deadline: Deadline, sentence: [Word]) {
  @deadline = deadline
  @deadline_span = span_of(sentence[deadline.start..deadline.end])
}

// As in "By Friday, Dana will…".
pub fn deadline_in_front(promise: Promise) -> Deadline? {
  claim if result is some(front) { front.ends_on_its_weekday(promise.sentence) }
  claim if result is some(front) {
    promise.clause.start <= front.start < front.end <= promise.clause.head()
  }

  clause = promise.clause
  lead_up = promise.sentence[..without_loose_end(promise.sentence, clause.start, clause.head())]
  for at in clause.start..lead_up.size {
    begins_phrase = at == clause.start or lead_up[at - 1].is_mark or is_joint(lead_up[at - 1])
    if begins_phrase
        and deadlines.deadline_at(lead_up, at) is some(found)
        and found.end == lead_up.size {
      return found
    }
  }

  none
}

fn Task.take_in(edit self, front: Deadline, sentence: [Word]) {
  if @deadline is none {
    @set_deadline(front, sentence)
  } else if not front.is_time_alone(sentence) and edit @deadline is some(own) {
    // In "Once it's signed, Sam will pay within a week", the week counts from the signing.
    is_length = own.anchor is :previous_action or own.is_bare_length
    is_limit = front.anchor is :meeting
      or (front.anchor is :next_meeting
        and not sentence[front.start..front.end].any(word => word.key is "after" | "once" | "when"))
    if not is_length or is_limit { return }

    // After "Two days after the budget,", that week could start on either day.
    own.anchor = if front.steps.is_empty() { front.anchor } else { :unclear }
  }

  @span.start = sentence[front.start].span.start
}
