// Chooses a task's deadline among all the days that it mentions.
import ./date_phrases { day_at, weekday_at }
import ./deadlines { Anchor, Deadline, deadline_at, firm_openers, is_object }
import ./long_dates
import ./offsets
import ./vocabulary { determiners, is_noun_at }
import ./words { Word, after_any, key_at, past }

// Finds the deadline among the words from `from` on.
pub fn find(words: [Word], from: Int) -> Deadline? {
  claim if result is some(deadline) { deadline.ends_on_its_weekday(words) }

  found = candidates(words, from)
  best = try firmest(found, words, from)
  anchor = event_for(best, found, words) else return best
  Deadline { ..best, anchor, is_bare_length: false }
}

// Each wording that could be the task's deadline, in order.
fn candidates(words: [Word], from: Int) -> List<Deadline> {
  claim every it in result { it.ends_on_its_weekday(words) }

  var found = List<Deadline>(), at = from
  while at < words.size {
    invariant every it in found { it.ends_on_its_weekday(words) }

    if not is_holiday(words, at) and deadline_at(words, at) is some(deadline) {
      at = deadline.end
      if only_describes(words, deadline) { continue }
      found.push(deadline)
      if leads_to_message(deadline, words) { break }
    } else {
      at += 1
    }
  }

  found
}

// The rest of "tell them tomorrow that it's due by March 3" is only what they're told.
fn leads_to_message(deadline: Deadline, words: [Word]) -> Bool {
  key_at(words, deadline.end) == "that" and firmness(deadline, words) > 0
}

// In "book the room on Monday by Friday", that's Friday. A time alone gives way to a day of the
// task's own, and of two that are as firm the first wins.
fn firmest(found: [Deadline], words: [Word], from: Int) -> read Deadline? {
  has_day = found.any(
    it => firmness(it, words) > 0
      and not it.is_time_alone(words)
      and not strays_from_task(words[from..it.start])
  )
  found.min_by(it => (has_day and it.is_time_alone(words), -firmness(it, words), it.start))
}

// The higher it is, the surer that this is the task's deadline. At 0, any other will beat it.
fn firmness(deadline: Deadline, words: [Word]) -> Int {
  (start, has_count) = (deadline.start, not deadline.steps.is_empty())
  if deadline.anchor is :named_action(_) and not has_count { return 0 }

  // "Tomorrow, before the next meeting" is due tomorrow, unlike "the party on March 3 before…".
  if deadline.anchor is :next_meeting and not has_count {
    if words[start].key == "before" {
      return if long_dates.follows_topic(words[..start]) { 2 } else { 1 }
    }

    if words[start].key != "at" and after_any(words, start, firm_openers) is none { return 0 }
  }

  // "The sales in the first week of March" or "before March" may be what the task is about.
  if deadline.anchor is :unread and (deadline.is_vague or words[start].key is "in" | "during") {
    return 0
  }

  if after_any(words, start, firm_openers) is none { 1 } else { 3 }
}

// What a bare length counts from, if other words part it from its event, as in "within a week by
// card once it's signed".
fn event_for(length: Deadline, found: [Deadline], words: [Word]) -> Anchor? {
  if not length.is_bare_length { return none }
  for it in found {
    if offsets.event_at(words, it.start) is some(event)
        and event.steps.is_empty()
        and not (length.end < it.start and strays_from_task(words[length.end..it.start])) {
      return event.anchor
    }
  }

  none
}

// Whether a day after these words may be something else's, as in "call at 3pm about the party on
// Friday", "say by noon if we launch next week" or "answer the note sent on Monday".
fn strays_from_task(before: [Word]) -> Bool {
  last = key_at(before, before.size - 1)
  last.ends_with("ed")
    or last == "sent"
    or before.any(
      word => vocabulary.leads_to_topic(word)
        or vocabulary.is_helper(word)
        or word.key is "that" | "whether" | "if" | "which" | "who" | "what" | "we" | "they"
    )
}

// The days in "Friday's notes", "the March 3 minutes" and "move it to Monday" aren't deadlines.
fn only_describes(words: [Word], deadline: Deadline) -> Bool {
  before = key_at(words, deadline.start - 1)
  if before == "not" { return true }
  day = day_at(words, past(words, deadline.start, ["on"])) else {
    may_be_object = deadline.anchor is :unread or words[deadline.start].key == "the"
    return may_be_object and is_object(words, deadline.start)
  }

  if key_at(words, day.end) == "'s" { return true }
  if words[deadline.start].key == "on" { return false }
  is_object(words, deadline.start) or (determiners.has(before) and is_noun_at(words, deadline.end))
}

// Black Friday isn't the coming Friday.
fn is_holiday(words: [Word], at: Int) -> Bool {
  weekday_at(words, at) is not none
    and key_at(words, at - 1) is "black" | "cyber" | "good" | "easter" | "ash" | "palm" | "giving"
}
