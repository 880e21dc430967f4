// Reads a deadline, such as "by next Friday" or "two days after the budget".
import ./calendar { Day, Step, Weekday }
import ./date_phrases { DayPhrase, day_at, month_at, opens_with_weekday, weekday_at }
import ./lengths { length_at, step_of, units_at }
import ./long_dates
import ./punctuation { is_dash }
import ./times_of_day { after_time_of_day, past_time }
import ./unset_dates
import ./vocabulary { conjunctions, determiners, is_noun_at, prepositions }
import ./words { Word, after, after_any, key_at, past }

// What a deadline counts from. One that's `unclear` could be two days, and one that's `unread` has
// a wording that's only known in part.
pub type Anchor =
  | meeting
  | next_meeting
  | previous_action
  | named_action(List<Word>)
  | unclear
  | unread

// The deadline's words run from `start` up to `end`. One that `is_bare_length`, as "within a week"
// is, doesn't say what it counts from. One that `is_vague`, as "early next week" is, gets no date.
// Its steps only say which period it speaks of. One that `is_period`, as "next week" is, sets a
// last day without naming one.
pub data Deadline {
  anchor: Anchor,
  steps: List<Step>,
  cross_check: CrossCheck = CrossCheck {},
  is_bare_length: Bool = false,
  is_vague: Bool = false,
  is_period: Bool = false,
  start: Int = 0,
  end: Int,
}

// Two ways from the meeting that have to reach the same day, as in "tomorrow (Jan 7)".
pub data CrossCheck { first: List<Step> = [], second: List<Step> = [] }

pub fn CrossCheck.holds(self, meeting_day: Day) -> Bool {
  calendar.walk(meeting_day, @first) == calendar.walk(meeting_day, @second)
}

// In January, "30 days after December 20" first goes back to the December that has just been.
pub fn Deadline.as_of(self, meeting_day: Day) -> Deadline {
  claim result.anchor == @anchor
  claim calendar.last_weekday(result.steps) == calendar.last_weekday(@steps)
  claim result.steps == @steps
    or (calendar.recent_start(meeting_day, @steps) is some(start)
      and result.steps == [Step.days(start - meeting_day)] + @steps)

  start = calendar.recent_start(meeting_day, @steps) else return self
  (first, second) = (@cross_check.first, @cross_check.second)

  // Other words may settle the year, as in "two weeks after January 4 next year".
  if not second.is_empty() and not second.starts_with(@steps) and @cross_check.holds(meeting_day) {
    return self
  }

  back: List<Step> = [:days(start - meeting_day)]
  var moved = Deadline { ..self, steps: back + @steps }
  if first.starts_with(@steps) { moved.cross_check.first = back + first }
  if second.starts_with(@steps) { moved.cross_check.second = back + second }
  moved
}

// Where the day is named in a deadline such as "by Friday".
spec fn day_place(words: [Word], at: Int) -> Int {
  if key_at(words, at) is "by" | "on" | "before" | "due" { at + 1 } else { at }
}

// It's in doubt, or else it counts from the meeting to the weekday at `at` and any date beside it.
spec fn Deadline.keeps_weekday(self, words: [Word], at: Int) -> Bool {
  not @is_bare_length
    and (@anchor is :unclear | :unread
      or (@anchor is :meeting and date_phrases.keeps_weekday(words, at, @steps)))
}

// The weekday that its words open with, as in "by Friday 1/22" or "next Friday".
pub spec fn Deadline.opening_weekday(self, words: [Word]) -> Weekday? {
  place = date_phrases.weekday_place(words, day_place(words, @start))
  if place < @end { weekday_at(words, place) } else { none }
}

// The part of `keeps_weekday` that doesn't depend on where the task's words were cut off.
pub spec fn Deadline.ends_on_its_weekday(self, words: [Word]) -> Bool {
  weekday = @opening_weekday(words) else return true
  not @is_bare_length
    and (@anchor is :unclear | :unread
      or (@anchor is :meeting and calendar.last_weekday(@steps) == weekday))
}

// As in "at 3pm". That's only on the meeting's day if the promise names no other.
pub fn Deadline.is_time_alone(self, words: [Word]) -> Bool {
  end = after_time_of_day(words, after_opener(words, @start) else @start) else return false
  past(words, end, ["at the latest"]) == @end
}

pub const firm_openers: [Str] = [
  "no later than", "not later than", "on or before", "due by", "due on", "due :", "due", "by",
  "before",
]

fn after_opener(words: [Word], at: Int) -> Int? {
  claim if opens_with_weekday(words, day_place(words, at)) {
    (result else at) == day_place(words, at)
  }

  after_any(words, at, firm_openers)
    else after_any(words, at, ["on", "at", "early", "late", "sometime"])
}

// Whether the day at `at` belongs to the word before it, as in "to Monday" or "every Friday".
pub fn is_object(words: [Word], at: Int) -> Bool {
  before = key_at(words, at - 1)

  // The "in" of "check in tomorrow" is the verb's.
  if before == "in"
      and words[max(0, at - 3)..at].any(
        word => word.key is "check" | "hand" | "dial" | "it" | "them"
      ) {
    return false
  }

  (before is "after" | "starting" | "last" | "every" | "each" or prepositions.has(before))
    and after_opener(words, at) is none
}

pub fn deadline_at(words: [Word], at: Int) -> Deadline? {
  claim if result is some(deadline) { deadline.start == at and deadline.ends_on_its_weekday(words) }
  claim if result is some(deadline) and opens_with_weekday(words, day_place(words, at)) {
    deadline.keeps_weekday(words, day_place(words, at))
  }

  found = try (unset_at(words, at)
    else at_least_at(words, at)
    else whole_date_at(words, at)
    else loose_link_at(words, at))

  // This step isn't needed, but it spares the prover a long search.
  prove if opens_with_weekday(words, day_place(words, at)) {
    found.keeps_weekday(words, day_place(words, at))
  }

  // "Before Friday's standup" is all one deadline.
  names_event = key_at(words, found.end) == "'s" and is_noun_at(words, found.end + 1)
  Deadline {
    ..found,
    start: at,
    end: if names_event { found.end + 2 } else { past(words, found.end, ["at the latest"]) },
  }
}

fn unset_at(words: [Word], at: Int) -> Deadline? {
  claim if opens_with_weekday(words, day_place(words, at)) { result is none }

  Deadline { anchor: :unread, steps: [], end: try unset_dates.end_at(words, at) }
}

// As in "at least a week before the launch", whose last day is a week before it.
fn at_least_at(words: [Word], at: Int) -> Deadline? {
  claim if opens_with_weekday(words, day_place(words, at)) { result is none }

  count = try after_any(words, past(words, at, firm_openers), ["at least"])
  found = try whole_date_at(words, count)
  link = count + try words[count..found.end].find_where(word => word.key == "before")

  // The count may be one that's only known in part, such as "two or three days".
  is_count = length_at(words, count)?.end == link
    or (long_dates.after_lead_in(words, count, "") is not none
      and step_of(key_at(words, link - 1), 1) is not none)
  if is_count { found } else { none }
}

// A date only gets steps if all of its wording was read.
fn whole_date_at(words: [Word], at: Int) -> Deadline? {
  claim if result is some(deadline) and opens_with_weekday(words, day_place(words, at)) {
    deadline.keeps_weekday(words, day_place(words, at))
  }

  first = Deadline { ..try (vague_part_at(words, at) else first_part_at(words, at)), start: at }

  // "At 3pm in a week" doesn't name two days.
  if first.is_time_alone(words) and when_at(words, first.end) is not none { return first }
  end = long_dates.past_rest(words, at, first.end, is_object(words, at))
  if end == first.end {
    return Deadline { ..first, end: past_due_time(words, at, end) }
  }

  anchor: Anchor = if key_at(words, first.end) == "or" { :unclear } else { :unread }
  restated(first, words[..end]) else Deadline { anchor, steps: [], end }
}

// Reads the rest of the words if they only name the day again, or its weekday, or its period.
fn restated(first: Deadline, words: [Word]) -> Deadline? {
  claim if result is some(deadline) {
    deadline.anchor is :meeting
      and first.anchor is :meeting
      and not deadline.is_bare_length
      and (deadline.steps == first.steps or calendar.last_weekday(first.steps) is none)
  }

  // A weekday that comes second, as in "Jan 22 (Friday)", is checked too.
  claim if result is some(deadline)
      and key_at(words, first.end) is "(" | ","
      and weekday_at(words, first.end + 1) is some(weekday) {
    calendar.last_weekday(deadline.steps) == weekday
      or (deadline.cross_check.first == deadline.steps
        and calendar.last_weekday(deadline.cross_check.second) == weekday)
  }

  joint = key_at(words, first.end)
  start = if joint is "(" | "[" | "," or is_dash(joint) { first.end + 1 } else { first.end }
  rest = words[start..].filter(word => word.key is not ")" | "]")
  at = past(rest, 0, ["on", "of", "a"])
  prove if joint is "(" | "," and weekday_at(words, first.end + 1) is not none {
    rest.first() == words[first.end + 1] and at == 0
  }

  second = try (day_at(rest, at) else date_phrases.slashed_date_at(rest, at))
  if first.anchor is not :meeting or second.is_unclear or second.end < rest.size { return none }

  var whole = Deadline { ..first, is_bare_length: false, end: words.size }
  whole.is_period = first.is_period and second.is_period
  if weekday_at(rest, at) is some(weekday) and second.steps == [:days(1), :on_or_after(weekday)] {
    // A week has one Wednesday, but a month has several.
    whole.is_period =
      first.is_period and first.steps.last() is not some(:on_or_after(_) | :in_next_week(_))
    checked = whole.moved_by(:must_be(weekday))
    if first.steps is [:next_date(_, _) | :exactly(_, _, _) | :next_day_of_month(_)] {
      return checked
    }

    whole.cross_check = CrossCheck { first: first.steps, second: checked.steps }
  } else if rest[at].key is "this" | "next"
      and weekday_at(rest, at + 1) is none
      and second.steps.last() is some(last) {
    // A day is in a period if the two have the same end.
    to_end: Step = if rest[at + 1].key == "week" { :on_or_after(calendar.friday) } else { last }
    whole.cross_check = CrossCheck { first: first.steps + [to_end], second: second.steps }
  } else {
    whole.cross_check = CrossCheck { first: first.steps, second: second.steps }
  }

  whole
}

// Reads a weekday or a day of the month together with the period that opens its promise, as in
// "Next week, Dana will pay on Thursday". It gets no date unless it's in that period.
pub fn Deadline.keep_within(edit self, opening: Deadline, words: [Word]) {
  is_partial =
    @anchor is :meeting and @steps is [:days(1), :on_or_after(_)] | [:next_day_of_month(_), ..]
  if not is_partial or after_any(words, opening.start, firm_openers) is not none { return }

  if opening.anchor is :unread { @anchor = :unread }
  to_end = opening.step_to_period_end(words) else return
  if opening.anchor is not :meeting or @cross_check != CrossCheck {} {
    @anchor = :unread
  } else if opening.steps is [:in_next_week(_)] and @steps is [_, :on_or_after(weekday)] {
    @steps = [:in_next_week(weekday)]
  } else {
    @cross_check = CrossCheck { first: @steps + [to_end], second: opening.steps + [to_end] }
  }
}

// If it names a week or a longer period, the step from a day to the end of such a period.
fn Deadline.step_to_period_end(self, words: [Word]) -> Step? {
  match try @steps.last() {
    :end_of_period(months) => :end_of_period(months)
    :end_of_month(_) | :months(_) => :end_of_period(1)
    _ if words[@start..@end].any(word => word.key is "week" | "weeks") =>
      :on_or_after(calendar.sunday)
    else => none
  }
}

// The last day of next week is neither early in it nor before it.
fn vague_part_at(words: [Word], at: Int) -> Deadline? {
  claim if result is some(deadline) and opens_with_weekday(words, day_place(words, at)) {
    deadline.keeps_weekday(words, day_place(words, at))
  }

  end = try long_dates.after_vague_period(words, at)
  named = if key_at(words, at + 1) == "in" {
    when_at(words, at + 2) else month_alone_at(words, at + 1)
  } else {
    none
  }

  if (named else first_part_at(words, at)) is some(period) {
    return Deadline { ..period, is_vague: period.anchor is not :unread }
  }

  // "Move it to early March" has no deadline, and "before May is done" is about a person.
  before = key_at(words, at - 1)
  stands_alone = not (prepositions.has(before) or determiners.has(before))
    and date_phrases.may_end_date(words, end)
    and not (words.get(end) is some(next) and vocabulary.is_helper(next))
    and after(words, at, "before jan") is none
  if stands_alone { Deadline { anchor: :unread, steps: [], is_vague: true, end } } else { none }
}

fn first_part_at(words: [Word], at: Int) -> Deadline? {
  claim if result is some(deadline) and opens_with_weekday(words, day_place(words, at)) {
    deadline.keeps_weekday(words, day_place(words, at))
  }

  opened = after_opener(words, at)
  known = if opened is some(next) {
    when_at(words, next)
      else date_phrases.slashed_date_at(words, next).map(due_on)
      else month_alone_at(words, at)
      else when_at(words, past(words, next, ["the end of", "end of"]))
      else due_at_next_meeting(words, at)
  } else {
    when_at(words, at) else month_alone_at(words, at)
  }

  start = opened else past(words, at, ["in", "during"])
  end = long_dates.after_lead_in(words, start, if start > at { key_at(words, at) } else { "" })
    else return known
  if known is some(read) and long_dates.past_rest(words, at, read.end, true) >= end { return read }
  Deadline { anchor: :unread, steps: [], end: past_time(words, end) }
}

// As in "by the next meeting". In "at the next meeting (January 20)", the date decides it.
fn due_at_next_meeting(words: [Word], at: Int) -> Deadline? {
  name = try (after_any(words, at, firm_openers) else after(words, at, "at"))
  due = try next_meeting_at(words, past(words, name, ["the end of", "end of"]))
  date = own_date_at(words, past(words, due.end, ["(", ", on", ","])) else return due
  if due.anchor is not :next_meeting { return due }
  if key_at(words, due.end) != "(" { return date }
  Deadline { ..date, end: after(words, date.end, ")") else return due }
}

// "The next meeting with Acme" is another one, and "the next meeting is booked" is about a task.
fn next_meeting_at(words: [Word], at: Int) -> Deadline? {
  name_end = try after(words, past(words, at, ["the", "our"]), "next meeting")
  end = past_time(words, past(words, name_end, ["starts", "begins", "ends", "is over"]))
  if key_at(words, end) == "on" and own_date_at(words, end + 1) is some(date) { return date }
  goes_on =
    words.get(end) is some(next) and (vocabulary.is_helper(next) or next.key is "with" | "of")
  if goes_on or not date_phrases.may_end_date(words, end) { return none }
  Deadline { anchor: :next_meeting, steps: [], end }
}

fn own_date_at(words: [Word], at: Int) -> Deadline? {
  if after_time_of_day(words, at) is not none { return none }
  date = try (when_at(words, at) else date_phrases.slashed_date_at(words, at).map(due_on))
  if date.anchor is :meeting | :unclear and key_at(words, date.end) != "'s" { date } else { none }
}

// Left to itself, the "before noon" of "on Friday before noon" would mean the meeting's own day.
fn past_due_time(words: [Word], start: Int, at: Int) -> Int {
  hour = after_any(words, past(words, at, [","]), firm_openers) else return at
  end = after_time_of_day(words, hour) else return at
  is_separate = day_at(words, hour)?.end != end
    or is_object(words, start)
    or long_dates.follows_topic(words[..start])
  if is_separate { at } else { end }
}

pub fn when_at(words: [Word], at: Int) -> Deadline? {
  claim if opens_with_weekday(words, at) {
    result is some(deadline) and deadline.keeps_weekday(words, at)
  }

  sequel_at(words, at)
    else within_at(words, at)
    else offset_at(words, at)
    else fixed_day_at(words, at)
}

fn fixed_day_at(words: [Word], at: Int) -> Deadline? { day_at(words, at).map(due_on) }

fn due_on(day: DayPhrase) -> Deadline {
  Deadline {
    anchor: if day.is_unclear { :unclear } else { :meeting },
    steps: day.steps,
    is_period: day.is_period,
    end: day.end,
  }
}

// As in "by March" or "in March". But "signed by Jan" is more likely to be a person.
fn month_alone_at(words: [Word], at: Int) -> Deadline? {
  if key_at(words, at) is not "by" | "in" or key_at(words, at + 1) == "jan" { return none }
  due_on(date_phrases.whole_month(words, at + 1, try month_at(words, at + 1)))
}

// As in "the next day", "the following Monday" or "the Monday after the launch".
fn sequel_at(words: [Word], at: Int) -> Deadline? {
  claim if opens_with_weekday(words, at) { result is none }

  if after(words, at, "the week after next") is some(end) and weekday_at(words, end) is none {
    steps: List<Step> = [:days(7), :in_next_week(calendar.friday)]
    return Deadline { anchor: :meeting, steps, is_period: true, end }
  }

  if after_any(words, at, ["the same day", "that same day"]) is some(end) {
    if key_at(words, end) == "as" { return anchor_at(words, end + 1) }
    return Deadline { anchor: :previous_action, steps: [], end }
  }

  if key_at(words, at) == "the" and weekday_at(words, at + 1) is some(weekday) {
    base = Deadline { ..anchor_at(words, try after(words, at + 2, "after")), is_period: false }
    return base.moved_by(:days(1)).moved_by(:on_or_after(weekday))
  }

  unit = try after_any(words, at, ["the next", "the following"])
  steps: List<Step> = match key_at(words, unit) {
    "morning" => [:days(1)]
    _ if weekday_at(words, unit) is some(weekday) => [:days(1), :on_or_after(weekday)]
    else => [try step_of(key_at(words, unit), 1)]
  }

  Deadline { anchor: :previous_action, steps, end: unit + 1 }
}

// As in "in two weeks", "within three days of the launch" or "within a day once it's signed".
fn within_at(words: [Word], at: Int) -> Deadline? {
  claim if opens_with_weekday(words, at) { result is none }

  start = try after_any(words, at, ["in the next", "within the next", "in", "within"])
  counted = length_at(words, start)
  length = try (counted else if start == at + 3 { units_at(words, start, 1) } else { none })
  if key_at(words, length.end) is "of" | "after" | "from" {
    return anchor_at(words, length.end + 1).moved_by(length.forward)
  }

  end = past(words, length.end, ["' time", "'s time", "time"])
  base = event_at(words, past(words, past(words, end, ["at the latest"]), [","])) else Deadline {
    anchor: :meeting,
    steps: [],
    is_bare_length: true,
    is_period: counted is none,
    end,
  }

  base.moved_by(length.forward)
}

// What a bare length counts from, as in "within two days once the budget is sent".
pub fn event_at(words: [Word], at: Int) -> Deadline? {
  if after_any(words, at, ["once", "as soon as"]) is none { return none }
  event = try loose_link_at(words, at)
  if key_at(words, event.end - 1) is "possible" | "can" { none } else { event }
}

// As in "two days later", "a week from Friday" or "the day before the launch".
pub fn offset_at(words: [Word], at: Int) -> Deadline? {
  length = try length_at(words, at)
  next = length.end + 1
  is_in_weeks = length.forward is :days(count) and count % 7 == 0
  previous = Deadline { anchor: :previous_action, steps: [], end: next }
  match key_at(words, length.end) {
    "later" | "afterward" | "afterwards" => previous.moved_by(length.forward)
    "earlier" | "beforehand" => previous.moved_by(length.backward)
    "from"
      if is_in_weeks
        and day_at(words, next) is some(day)
        and has_date_aside(words[next..day.end]) => Deadline {
          anchor: :unclear,
          steps: [],
          end: day.end,
        }
    "after" | "from" => anchor_at(words, next).moved_by(length.forward)
    "before" => Deadline {
      ..anchor_at(words, next).moved_by(length.backward),
      is_vague: day_at(words, next) is not none
        and long_dates.after_vague_period(words, length.end) is not none,
    }
    "ahead" | "prior" => anchor_at(words, past(words, next, ["of", "to"])).moved_by(length.backward)
    else => none
  }
}

// The date in "a week from Friday (Jan 15)" could be that Friday's, or the deadline's.
fn has_date_aside(day: [Word]) -> Bool {
  day.find_where(word => word.is_mark) is some(mark) and weekday_at(day, mark - 1) is not none
}

fn Deadline.moved_by(self, step: Step) -> Deadline { Deadline { ..self, steps: @steps + [step] } }

// As in "once the budget is sent", which makes a task due on the same day as another.
fn loose_link_at(words: [Word], at: Int) -> Deadline? {
  if key_at(words, at) is "afterward" | "afterwards" {
    return Deadline { anchor: :previous_action, steps: [], end: at + 1 }
  }

  // Neither "look after the guests" nor "ask when it opens" is about a deadline.
  if key_at(words, at - 1) == "look"
      or (key_at(words, at) == "when" and words.get(at - 1)?.is_mark == false) {
    return none
  }

  next = try after_any(words, at, ["right after", "as soon as", "after", "once", "when", "before"])

  // "After Friday" says when to start and not when to finish, and "once a week" how often.
  if day_at(words, next) is not none or length_at(words, next) is not none { return none }
  if key_at(words, at) == "once" and key_at(words, next) is "more" | "again" { return none }

  // Nothing is waited for in "as before", "call once" or "the before and after photos".
  is_adverb = words[next - 1].key != "after" and (next == words.size or ends_reference(words, next))
  if is_adverb or after(words, at - 2, "before and after") is not none { return none }
  anchor_at(words, next)
}

// Reads what comes after "after": a day, a meeting, "that", or some words about another task.
pub fn anchor_at(words: [Word], at: Int) -> Deadline {
  if (fixed_day_at(words, at) else next_meeting_at(words, at)) is some(day) { return day }
  if after_any(words, at, ["now", "the meeting", "this meeting"]) is some(end)
      and not is_noun_at(words, end)
      and key_at(words, end) is not "with" | "on" {
    return Deadline { anchor: :meeting, steps: [], end }
  }

  var end = at
  while end < words.size and not ends_reference(words, end) { end += 1 }

  // "The launch on March 3" gives its own date.
  if key_at(words, end) == "on" and fixed_day_at(words, end + 1) is some(day) { return day }
  is_previous = end == at or (end == at + 1 and key_at(words, at) is "that" | "this" | "it")
  Deadline {
    anchor: if is_previous { :previous_action } else { :named_action(words[at..end]) },
    steps: [],
    end,
  }
}

fn ends_reference(words: [Word], at: Int) -> Bool {
  words[at].is_mark
    or conjunctions.has(words[at].key)
    or (after_opener(words, at) is some(next) and day_at(words, next) is not none)
}
