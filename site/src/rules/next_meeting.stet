// Finds the date that the notes give for the next meeting, as in "Next meeting: January 20".
import ./calendar { Day }
import ./cancellations
import ./deadlines
import ./promises
import ./punctuation { ends_label, is_dash, is_question_mark, past_emphasis }
import ./spans { Span }
import ./times_of_day { after_time_of_day }
import ./vocabulary {
  cancelling_words, determiners, hedges, is_figure, is_helper, is_joint, is_negation, prepositions,
}
import ./words { Word, after, after_any, key_at, past, span_of }

// The words that give the date. One that's in doubt has no `day`.
pub data Announcement { span: Span, day: Day? }

pub fn day_of(all: [Announcement], meeting_day: Day) -> Day? {
  // There's a date just if the notes give one, always the same, and it's after this meeting.
  claim every day: Day {
    (result == day)
      == (not all.is_empty() and day > meeting_day and every it in all { it.day == day })
  }

  day = try (try all.first()).day
  if day > meeting_day and all.all(it => it.day == day) { day } else { none }
}

pub fn announced_in(sentence: [Word], meeting_day: Day) -> List<Announcement> {
  claim if any word in sentence { word.key == "?" } { result.is_empty() }

  if sentence.any(is_question_mark) { return [] }
  var found = List<Announcement>()
  for at in 0..sentence.size {
    start = date_start(sentence, at) else continue
    if promises.is_stated(sentence, at)
        and not cancellations.has_label(sentence[..at])
        and read_date(without_times(sentence[start..]), meeting_day) is some(announcement) {
      found.push(announcement)
    }
  }

  found
}

// Where the date would be, if "Next meeting:" or "the next meeting is" opens at `at`.
pub fn date_start(sentence: [Word], at: Int) -> Int? {
  if key_at(sentence, at) is not "next" | "the" | "our" | "date" { return none }
  name = past(sentence, past(sentence, at, ["the date of", "date of"]), ["the", "our"])
  link =
    past_emphasis(sentence, past(sentence, try after(sentence, name, "next meeting"), ["date"]))
  before = key_at(sentence, at - 1)

  // Neither "the agenda for the next meeting" nor "the board's next meeting" is this one.
  if prepositions.has(before)
      or (determiners.has(before) and before != "that")
      or before is "'s" | "'" | "before" | "after" {
    return none
  }

  if after_any(sentence, link, ["is", "will be"]) is some(next) {
    return past(sentence, next, ["now", "held", "scheduled for", "set for"])
  }

  is_label = ends_label(key_at(sentence, link))
    and (at == 0 or sentence[at - 1].is_mark or is_figure(before))
  if is_label { past_emphasis(sentence, link + 1) } else { none }
}

// A time may stand anywhere around the date, and says nothing about the day.
fn without_times(all: [Word]) -> List<Word> {
  var kept = List<Word>(), at = 0
  while at < all.size {
    if after_time_of_day(all, at) is some(end) {
      while leads_to_time(key_at(kept, kept.size - 1)) { _ = kept.pop() }
      at = if kept.is_empty() { past(all, end, [","]) } else { end }
    } else {
      kept.push(all[at])
      at += 1
    }
  }

  kept
}

fn leads_to_time(key: Str) -> Bool {
  key is "at" | "from" | "to" | "or" | "@" | "," or is_dash(key)
}

fn read_date(said: [Word], meeting_day: Day) -> Announcement? {
  is_hedged = hedges.has(key_at(said, 0)) or key_at(said, 0) is "either" | "around"
  written = said[if is_hedged { 1 } else { 0 }..]
  first = try written.first()

  // It's read as a deadline is, and one such as 1/20 needs its "on".
  is_rough = first.key is "by" | "before" | "early" | "late" | "sometime"
  var phrase: List<Word> = copy written
  if not is_rough and first.key is not "on" | "in" { phrase.insert(0, Word { ..first, key: "on" }) }
  date = (try deadlines.deadline_at(phrase, 0)).as_of(meeting_day)
  is_topic = key_at(phrase, date.end - 2) == "'s" and key_at(phrase, date.end - 1) != "time"
  if is_topic or is_called_off(phrase[date.end..]) { return none }

  is_sure = date.anchor is :meeting
    and date.cross_check.holds(meeting_day)
    and not (is_hedged or is_rough or date.is_vague or date.is_period)
    and not casts_doubt(phrase[date.end..])
  Announcement {
    span: span_of(phrase[..date.end]),
    day: if is_sure { calendar.walk(meeting_day, date.steps) } else { none },
  }
}

// As in "…won't work" or "…, room 4 (cancelled)", but not "…, not January 27".
fn is_called_off(rest: [Word]) -> Bool {
  for at in 0..rest.size {
    if cancellations.after_brackets(rest, at) is not none { return true }
  }

  remark = rest[rest.find_where(word => not word.is_mark) else rest.size..]
  near = rest[..rest.find_where(is_joint) else rest.size]
  cancelling_words.has(key_at(remark, 0))
    or (near.any(is_helper)
      and near.any(
        word => is_negation(word) or cancelling_words.has(word.key) or word.key == "off"
      ))
}

// As in "…or later" or "…(tbc)". In "…, room TBC", only the place is open.
fn casts_doubt(rest: [Word]) -> Bool {
  at = rest.find_where(word => not word.is_mark) else return false
  hedges.has(rest[at].key)
    or after_any(rest, at, [
      "or", "if", "unless", "tbc", "tbd", "tentative", "tentatively", "provisional",
      "provisionally", "to be confirmed", "isn't it",
    ]) is not none
}
