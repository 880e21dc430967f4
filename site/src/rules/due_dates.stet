// Reads a deadline that names its day, such as "by next Friday" or "at the next meeting", together
// with whatever else is said of that day.
import ./calendar { Step }
import ./date_phrases { DayPhrase, day_at, month_at, opens_with_weekday, weekday_at }
import ./deadlines {
  Anchor, CrossCheck, Deadline, after_opener, day_place, firm_openers, is_object, when_at,
}
import ./long_dates
import ./punctuation { is_dash }
import ./times_of_day { after_time_of_day, past_time }
import ./vocabulary { determiners, prepositions }
import ./words { Word, after, after_any, key_at, past }

// A date only gets steps if all of its wording was read.
pub fn whole_date_at(words: [Word], at: Int) -> Deadline? {
  claim if result is some(deadline) and opens_with_weekday(words, day_place(words, at)) {
    deadline.keeps_weekday(words, day_place(words, at))
  }

  first = Deadline { ..try (vague_part_at(words, at) else first_part_at(words, at)), start: at }

  // "At 3pm in a week" doesn't name two days.
  if first.is_time_alone(words) and when_at(words, first.end) is not none { return first }
  end = long_dates.past_rest(words, at, first.end, is_object(words, at))
  if end == first.end {
    return Deadline { ..first, end: past_due_time(words, at, end) }
  }

  anchor: Anchor = if key_at(words, first.end) == "or" { :unclear } else { :unread }
  restated(first, words[..end]) else Deadline { anchor, steps: [], end }
}

// Reads the rest of the words if they only name the day again, or its weekday, or its period.
fn restated(first: Deadline, words: [Word]) -> Deadline? {
  claim if result is some(deadline) {
    deadline.anchor is :meeting
      and first.anchor is :meeting
      and not deadline.is_bare_length
      and (deadline.steps == first.steps or calendar.last_weekday(first.steps) is none)
  }

  // A weekday that comes second, as in "Jan 22 (Friday)", is checked too.
  claim if result is some(deadline)
      and key_at(words, first.end) is "(" | ","
      and weekday_at(words, first.end + 1) is some(weekday) {
    calendar.last_weekday(deadline.steps) == weekday
      or (deadline.cross_check.first == deadline.steps
        and calendar.last_weekday(deadline.cross_check.second) == weekday)
  }

  joint = key_at(words, first.end)
  start = if joint is "(" | "[" | "," or is_dash(joint) { first.end + 1 } else { first.end }
  rest = words[start..].filter(word => word.key is not ")" | "]")
  at = past(rest, 0, ["on", "of", "a"])
  prove if joint is "(" | "," and weekday_at(words, first.end + 1) is not none {
    rest.first() == words[first.end + 1] and at == 0
  }

  second = try (day_at(rest, at) else date_phrases.slashed_date_at(rest, at))
  if first.anchor is not :meeting or second.is_unclear or second.end < rest.size { return none }

  var whole = Deadline { ..first, is_bare_length: false, end: words.size }
  whole.is_period = first.is_period and second.is_period
  if weekday_at(rest, at) is some(weekday) and second.steps == [:days(1), :on_or_after(weekday)] {
    // A week has one Wednesday, but a month has several.
    whole.is_period =
      first.is_period and first.steps.last() is not some(:on_or_after(_) | :in_next_week(_))
    checked = whole.moved_by(:must_be(weekday))
    if first.steps is [:next_date(_, _) | :exactly(_, _, _) | :next_day_of_month(_)] {
      return checked
    }

    whole.cross_check = CrossCheck { first: first.steps, second: checked.steps }
  } else if rest[at].key is "this" | "next"
      and weekday_at(rest, at + 1) is none
      and second.steps.last() is some(last) {
    // A day is in a period if the two have the same end.
    to_end: Step = if rest[at + 1].key == "week" { :on_or_after(calendar.friday) } else { last }
    whole.cross_check = CrossCheck { first: first.steps + [to_end], second: second.steps }
  } else {
    whole.cross_check = CrossCheck { first: first.steps, second: second.steps }
  }

  whole
}

// The last day of next week is neither early in it nor before it.
fn vague_part_at(words: [Word], at: Int) -> Deadline? {
  claim if result is some(deadline) and opens_with_weekday(words, day_place(words, at)) {
    deadline.keeps_weekday(words, day_place(words, at))
  }

  end = try long_dates.after_vague_period(words, at)
  named = if key_at(words, at + 1) == "in" {
    when_at(words, at + 2) else month_alone_at(words, at + 1)
  } else {
    none
  }

  if (named else first_part_at(words, at)) is some(period) {
    return Deadline { ..period, is_vague: period.anchor is not :unread }
  }

  // "Move it to early March" has no deadline, and "before May is done" is about a person.
  before = key_at(words, at - 1)
  stands_alone = not (prepositions.has(before) or determiners.has(before))
    and date_phrases.may_end_date(words, end)
    and not (words.get(end) is some(next) and vocabulary.is_helper(next))
    and after(words, at, "before jan") is none
  if stands_alone { Deadline { anchor: :unread, steps: [], is_vague: true, end } } else { none }
}

fn first_part_at(words: [Word], at: Int) -> Deadline? {
  claim if result is some(deadline) and opens_with_weekday(words, day_place(words, at)) {
    deadline.keeps_weekday(words, day_place(words, at))
  }

  opened = after_opener(words, at)
  known = if opened is some(next) {
    when_at(words, next)
      else date_phrases.slashed_date_at(words, next).map(due_on)
      else month_alone_at(words, at)
      else when_at(words, past(words, next, ["the end of", "end of"]))
      else due_at_next_meeting(words, at)
  } else {
    when_at(words, at) else month_alone_at(words, at)
  }

  start = opened else past(words, at, ["in", "during"])
  end = long_dates.after_lead_in(words, start, if start > at { key_at(words, at) } else { "" })
    else return known
  if known is some(read) and long_dates.past_rest(words, at, read.end, true) >= end { return read }
  Deadline { anchor: :unread, steps: [], end: past_time(words, end) }
}

// Left to itself, the "before noon" of "on Friday before noon" would mean the meeting's own day.
fn past_due_time(words: [Word], start: Int, at: Int) -> Int {
  hour = after_any(words, past(words, at, [","]), firm_openers) else return at
  end = after_time_of_day(words, hour) else return at
  is_separate = day_at(words, hour)?.end != end
    or is_object(words, start)
    or long_dates.follows_topic(words[..start])
  if is_separate { at } else { end }
}

// As in "by March" or "in March". But "signed by Jan" is more likely to be a person.
fn month_alone_at(words: [Word], at: Int) -> Deadline? {
  if key_at(words, at) is not "by" | "in" or key_at(words, at + 1) == "jan" { return none }
  due_on(date_phrases.whole_month(words, at + 1, try month_at(words, at + 1)))
}

pub fn fixed_day_at(words: [Word], at: Int) -> Deadline? { day_at(words, at).map(due_on) }

fn due_on(day: DayPhrase) -> Deadline {
  Deadline {
    anchor: if day.is_unclear { :unclear } else { :meeting },
    steps: day.steps,
    is_period: day.is_period,
    end: day.end,
  }
}

// As in "by the next meeting". In "at the next meeting (January 20)", the date decides it.
fn due_at_next_meeting(words: [Word], at: Int) -> Deadline? {
  name = try (after_any(words, at, firm_openers) else after(words, at, "at"))
  due = try next_meeting_at(words, past(words, name, ["the end of", "end of"]))
  date = own_date_at(words, past(words, due.end, ["(", ", on", ","])) else return due
  if due.anchor is not :next_meeting { return due }
  if key_at(words, due.end) != "(" { return date }
  Deadline { ..date, end: after(words, date.end, ")") else return due }
}

// "The next meeting with Acme" is another one, and "the next meeting is booked" is about a task.
pub fn next_meeting_at(words: [Word], at: Int) -> Deadline? {
  name_end = try after(words, past(words, at, ["the", "our"]), "next meeting")
  end = past_time(words, past(words, name_end, ["starts", "begins", "ends", "is over"]))
  if key_at(words, end) == "on" and own_date_at(words, end + 1) is some(date) { return date }
  goes_on =
    words.get(end) is some(next) and (vocabulary.is_helper(next) or next.key is "with" | "of")
  if goes_on or not date_phrases.may_end_date(words, end) { return none }
  Deadline { anchor: :next_meeting, steps: [], end }
}

fn own_date_at(words: [Word], at: Int) -> Deadline? {
  if after_time_of_day(words, at) is not none { return none }
  date = try (when_at(words, at) else date_phrases.slashed_date_at(words, at).map(due_on))
  if date.anchor is :meeting | :unclear and key_at(words, date.end) != "'s" { date } else { none }
}
