// What a deadline is, and how one is read where it's written. due_dates.stet reads those such as
// "by next Friday", and offsets.stet those such as "two days after the budget".
import ./calendar { Day, Step, Weekday }
import ./date_phrases { opens_with_weekday, weekday_at }
import ./due_dates
import ./offsets
import ./times_of_day { after_time_of_day }
import ./unset_dates
import ./vocabulary { is_noun_at, prepositions }
import ./words { Word, after_any, key_at, past }

// What a deadline counts from. One that's `unclear` could be two days, and one that's `unread` has
// a wording that's only known in part.
pub type Anchor =
  | meeting
  | next_meeting
  | previous_action
  | named_action(List<Word>)
  | unclear
  | unread

// The deadline's words run from `start` up to `end`. One that `is_bare_length`, as "within a week"
// is, doesn't say what it counts from. One that `is_vague`, as "early next week" is, gets no date.
// Its steps only say which period it speaks of. One that `is_period`, as "next week" is, sets a
// last day without naming one.
pub data Deadline {
  anchor: Anchor,
  steps: List<Step>,
  cross_check: CrossCheck = CrossCheck {},
  is_bare_length: Bool = false,
  is_vague: Bool = false,
  is_period: Bool = false,
  start: Int = 0,
  end: Int,
}

// Two ways from the meeting that have to reach the same day, as in "tomorrow (Jan 7)".
pub data CrossCheck { first: List<Step> = [], second: List<Step> = [] }

pub fn CrossCheck.holds(self, meeting_day: Day) -> Bool {
  calendar.walk(meeting_day, @first) == calendar.walk(meeting_day, @second)
}

// In January, "30 days after December 20" first goes back to the December that has just been.
pub fn Deadline.as_of(self, meeting_day: Day) -> Deadline {
  claim result.anchor == @anchor
  claim calendar.last_weekday(result.steps) == calendar.last_weekday(@steps)
  claim result.steps == @steps
    or (calendar.recent_start(meeting_day, @steps) is some(start)
      and result.steps == [Step.days(start - meeting_day)] + @steps)

  start = calendar.recent_start(meeting_day, @steps) else return self
  (first, second) = (@cross_check.first, @cross_check.second)

  // Other words may settle the year, as in "two weeks after January 4 next year".
  if not second.is_empty() and not second.starts_with(@steps) and @cross_check.holds(meeting_day) {
    return self
  }

  back: List<Step> = [:days(start - meeting_day)]
  var moved = Deadline { ..self, steps: back + @steps }
  if first.starts_with(@steps) { moved.cross_check.first = back + first }
  if second.starts_with(@steps) { moved.cross_check.second = back + second }
  moved
}

// Where the day is named in a deadline such as "by Friday".
pub spec fn day_place(words: [Word], at: Int) -> Int {
  if key_at(words, at) is "by" | "on" | "before" | "due" { at + 1 } else { at }
}

// It's in doubt, or else it counts from the meeting to the weekday at `at` and any date beside it.
pub spec fn Deadline.keeps_weekday(self, words: [Word], at: Int) -> Bool {
  not @is_bare_length
    and (@anchor is :unclear | :unread
      or (@anchor is :meeting and date_phrases.keeps_weekday(words, at, @steps)))
}

// The weekday that its words open with, as in "by Friday 1/22" or "next Friday".
pub spec fn Deadline.opening_weekday(self, words: [Word]) -> Weekday? {
  place = date_phrases.weekday_place(words, day_place(words, @start))
  if place < @end { weekday_at(words, place) } else { none }
}

// The part of `keeps_weekday` that doesn't depend on where the task's words were cut off.
pub spec fn Deadline.ends_on_its_weekday(self, words: [Word]) -> Bool {
  weekday = @opening_weekday(words) else return true
  not @is_bare_length
    and (@anchor is :unclear | :unread
      or (@anchor is :meeting and calendar.last_weekday(@steps) == weekday))
}

// As in "at 3pm". That's only on the meeting's day if the promise names no other.
pub fn Deadline.is_time_alone(self, words: [Word]) -> Bool {
  end = after_time_of_day(words, after_opener(words, @start) else @start) else return false
  past(words, end, ["at the latest"]) == @end
}

pub fn Deadline.moved_by(self, step: Step) -> Deadline {
  Deadline { ..self, steps: @steps + [step] }
}

// Reads a weekday or a day of the month together with the period that opens its promise, as in
// "Next week, Dana will pay on Thursday". It gets no date unless it's in that period.
pub fn Deadline.keep_within(edit self, opening: Deadline, words: [Word]) {
  is_partial =
    @anchor is :meeting and @steps is [:days(1), :on_or_after(_)] | [:next_day_of_month(_), ..]
  if not is_partial or after_any(words, opening.start, firm_openers) is not none { return }

  if opening.anchor is :unread { @anchor = :unread }
  to_end = opening.step_to_period_end(words) else return
  if opening.anchor is not :meeting or @cross_check != CrossCheck {} {
    @anchor = :unread
  } else if opening.steps is [:in_next_week(_)] and @steps is [_, :on_or_after(weekday)] {
    @steps = [:in_next_week(weekday)]
  } else {
    @cross_check = CrossCheck { first: @steps + [to_end], second: opening.steps + [to_end] }
  }
}

// If it names a week or a longer period, the step from a day to the end of such a period.
fn Deadline.step_to_period_end(self, words: [Word]) -> Step? {
  match try @steps.last() {
    :end_of_period(months) => :end_of_period(months)
    :end_of_month(_) | :months(_) => :end_of_period(1)
    _ if words[@start..@end].any(word => word.key is "week" | "weeks") =>
      :on_or_after(calendar.sunday)
    else => none
  }
}

pub const firm_openers: [Str] = [
  "no later than", "not later than", "on or before", "due by", "due on", "due :", "due", "by",
  "before",
]

pub fn after_opener(words: [Word], at: Int) -> Int? {
  claim if opens_with_weekday(words, day_place(words, at)) {
    (result else at) == day_place(words, at)
  }

  after_any(words, at, firm_openers)
    else after_any(words, at, ["on", "at", "early", "late", "sometime"])
}

// Whether the day at `at` belongs to the word before it, as in "to Monday" or "every Friday".
pub fn is_object(words: [Word], at: Int) -> Bool {
  before = key_at(words, at - 1)

  // The "in" of "check in tomorrow" is the verb's.
  if before == "in"
      and words[max(0, at - 3)..at].any(
        word => word.key is "check" | "hand" | "dial" | "it" | "them"
      ) {
    return false
  }

  (before is "after" | "starting" | "last" | "every" | "each" or prepositions.has(before))
    and after_opener(words, at) is none
}

pub fn deadline_at(words: [Word], at: Int) -> Deadline? {
  claim if result is some(deadline) { deadline.start == at and deadline.ends_on_its_weekday(words) }
  claim if result is some(deadline) and opens_with_weekday(words, day_place(words, at)) {
    deadline.keeps_weekday(words, day_place(words, at))
  }

  found = try (unset_at(words, at)
    else offsets.at_least_at(words, at)
    else due_dates.whole_date_at(words, at)
    else offsets.loose_link_at(words, at))

  // This step isn't needed, but it spares the prover a long search.
  prove if opens_with_weekday(words, day_place(words, at)) {
    found.keeps_weekday(words, day_place(words, at))
  }

  // "Before Friday's standup" is all one deadline.
  names_event = key_at(words, found.end) == "'s" and is_noun_at(words, found.end + 1)
  Deadline {
    ..found,
    start: at,
    end: if names_event { found.end + 2 } else { past(words, found.end, ["at the latest"]) },
  }
}

fn unset_at(words: [Word], at: Int) -> Deadline? {
  claim if opens_with_weekday(words, day_place(words, at)) { result is none }

  Deadline { anchor: :unread, steps: [], end: try unset_dates.end_at(words, at) }
}

// A day or a count, without the "by" or the "on" in front.
pub fn when_at(words: [Word], at: Int) -> Deadline? {
  claim if opens_with_weekday(words, at) {
    result is some(deadline) and deadline.keeps_weekday(words, at)
  }

  offsets.sequel_at(words, at)
    else offsets.within_at(words, at)
    else offsets.offset_at(words, at)
    else due_dates.fixed_day_at(words, at)
}
