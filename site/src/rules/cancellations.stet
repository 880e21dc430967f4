// Finds the promises that the notes call off. They're read and linked like any others, and only
// then taken out, so that a deadline which meant one of them doesn't settle on another.
import ./actions { Action }
import ./markers
import ./promises { Promise }
import ./punctuation { is_dash, past_emphasis }
import ./schedule { Plan }
import ./spans { Span }
import ./tasks { Task }
import ./vocabulary { cancelling_words, is_joint }
import ./words { Word, after_any, key_at, past }

// The actions that aren't cancelled, in order.
pub fn standing(all: [Action]) -> List<Action> {
  claim every action in result { not is_cancelled(action.promise, action.task) }
  claim every action in result {
    any was in all { is_kept_as(was, action) }
  }

  claim every was in all {
    is_cancelled(was.promise, was.task) or any action in result { is_kept_as(was, action) }
  }

  claim if are_in_order(all) { are_in_order(result) }

  // A deadline that still counts from an action counts from the very one that it did.
  claim every action in result {
    if action.follows() is some(base) {
      any was in all {
        was.task == action.task
          and was.follows() is some(former)
          and all.get(former)?.task == result[base].task
      }
    }
  }

  kept = standing_positions(all)
  kept.map(at => Action { ..all[at], plan: relinked(all[at].plan, kept) })
}

// It's unchanged, except that a link may have a new number, or be cut.
spec fn is_kept_as(was: Action, now: Action) -> Bool {
  now == Action { ..was, plan: Plan { ..was.plan, base: now.plan.base } }
    and if was.plan.base is :action(_) {
      now.plan.base is :action(_) | :unknown(:cancelled)
    } else {
      now.plan.base == was.plan.base
    }
}

spec fn are_in_order(all: [Action]) -> Bool {
  every at, action in all {
    every earlier in 0..at { all[earlier].task.span.end <= action.task.span.start }
  }
}

fn standing_positions(all: [Action]) -> List<Size> {
  claim every at, place in result {
    place < all.size and every earlier in 0..at { result[earlier] < place }
  }

  claim every at, action in all { result.has(at) != is_cancelled(action.promise, action.task) }

  var kept = List<Size>()
  for at, action in all {
    invariant every place in kept { place < at }

    if not is_cancelled(action.promise, action.task) { kept.push(at) }
  }

  kept
}

fn relinked(plan: Plan, kept: [Size]) -> Plan {
  :action(former) = plan.base else return plan
  Plan {
    ..plan,
    base: if kept.find(former) is some(at) { :action(at) } else { :unknown(:cancelled) },
  }
}

// The words of each cancelled action, without an owner or an opening deadline that it shares with
// one that stands.
pub fn spans_in(all: [Action], kept: [Action]) -> List<Span> {
  all.filter_map(action => {
    span = try cancelled_words(action.promise, action.task)
    is_shared = kept.any(other => span.covers(other.promise.clause.subject.span()))
    if is_shared { return action.task.pieces[0].through(span) }
    sentence = action.promise.sentence
    rest = span.just_after().through(words.span_of(sentence))
    is_followed = kept.any(other => rest.covers(other.task.span))
    head = sentence[action.promise.clause.head()].span
    if is_followed and span.covers(head) { head.through(span) } else { span }
  })
}

pub fn is_cancelled(promise: Promise, task: Task) -> Bool {
  cancelled_words(promise, task) is not none
}

fn cancelled_words(promise: Promise, task: Task) -> Span? {
  (sentence, clause) = (promise.sentence, promise.clause)
  if has_label(sentence[..clause.head()]) { return task.span }
  own = sentence[..end_with_reason(promise)]
  for open in clause.cue.verb + 1..own.size {
    close = after_brackets(sentence, open) else continue
    mark = words.span_of(sentence[open..close])
    if task.span.covers(mark) and ends_task(mark, task, sentence) { return task.span }
    if task.span.end < mark.end
        and ends_clause(own, clause.cue.verb, open, close)
        and task.is_last_of(promise) {
      return task.span.through(mark)
    }
  }

  none
}

// "So we can review it" is a clause of its own, but it promises nothing that could be cancelled.
fn end_with_reason(promise: Promise) -> Int {
  (sentence, end) = (promise.sentence, promise.clause.end)
  size = sentence[end..].find_where(word => word.is_mark or is_joint(word)) else return end
  is_reason = sentence[end - 1].key is "so" | "because"
    or sentence[end].key is "if" | "unless" | "once" | "when"
  is_no_promise = sentence[end..end + size].any(word => word.key is "can" | "could" | "can't")
  if is_reason and is_no_promise { end + size + 1 } else { end }
}

// As in "Cancelled:", "Action 3: Dropped:" or an opening "Cancelled -". "Party: cancelled -" and
// "3 cancelled:" are about something else.
pub fn has_label(lead_up: [Word]) -> Bool {
  var start = 0
  for at, word in lead_up {
    if word.key is ":" | ";" { start = at + 1 }
    if not cancelling_words.has(word.key) or key_at(lead_up, at - 1).to_int() is not none {
      continue
    }

    closer = key_at(lead_up, past_emphasis(lead_up, at + 1))
    is_closed = closer == ":" or (start == 0 and (is_dash(closer) or closer is ")" | "]"))
    if is_closed and markers.trim_label(lead_up[start..at]).is_empty() { return true }
  }

  false
}

// Where a "(cancelled)" ends that opens at `open`.
pub fn after_brackets(all: [Word], open: Int) -> Int? {
  if key_at(all, open) is not "(" | "[" { return none }
  word = past_emphasis(all, open + 1)
  if not cancelling_words.has(key_at(all, word)) { return none }
  after_any(all, past(all, past_emphasis(all, word + 1), ["."]), [")", "]"])
}

pub fn ends_with_brackets(all: [Word]) -> Bool {
  key_at(all, all.size - 1) is ")" | "]"
    and all.find_last_where(word => word.key is "(" | "[") is some(open)
    and after_brackets(all, open) == all.size
}

// "(cancelled)" mustn't make a task fit "after the order is cancelled".
pub fn without_brackets(all: [Word]) -> List<Word> {
  for open in 0..all.size {
    if after_brackets(all, open) is some(close) { return all[..open] + all[close..] }
  }

  all
}

// Only a remark may follow, and not the rest of "refund the order (cancelled) and the fee by
// Friday".
fn ends_task(mark: Span, task: Task, sentence: [Word]) -> Bool {
  rest = sentence.filter(word => mark.just_after().through(task.span).covers(word.span))
  next = rest.first() else return true
  if task.deadline_span is some(deadline) and task.pieces[0].end <= deadline.start {
    return deadline.end <= mark.start and (next.is_mark or is_joint(next))
  }

  next.is_mark and not rest.any(word => word.key is "and" | "or" | "&")
}

// Brackets may follow a reason, but not another statement, as in "…; the party is off (cancelled)".
fn ends_clause(own: [Word], verb: Int, open: Int, close: Int) -> Bool {
  for at in verb..open - 1 {
    if own[at].key == ";" or (own[at].key == "and" and tasks.opens_statement(own[at + 1..])) {
      return false
    }
  }

  own[min(close, own.size)..].all(word => word.is_mark or is_joint(word))
}
