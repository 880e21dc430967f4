// Reads the ways of naming a day, such as "next Friday", "March 3rd" or "the end of the month".
// Each reader is given a place among the words, and returns none if its phrase isn't there.
import time
import ./calendar { Step, Weekday, friday }
import ./punctuation { is_dash, is_range_dash }
import ./times_of_day { after_time_of_day, is_half_of_day, past_time }
import ./vocabulary { is_figure, is_noun_at }
import ./words { Word, after, after_any, key_at, past }

// `steps` lead from the meeting to the day, and `end` is the place after the phrase. One that
// `is_unclear` could be two days, and has no steps. One that `is_period` names a whole week or
// longer, or its end, and its steps lead to the last day.
pub data DayPhrase {
  steps: List<Step>,
  end: Int,
  is_unclear: Bool = false,
  is_period: Bool = false,
}

fn period(steps: List<Step>, end: Int) -> DayPhrase { DayPhrase { steps, end, is_period: true } }

// A time of day is part of the phrase, though deadlines are whole days.
pub fn day_at(words: [Word], at: Int) -> DayPhrase? {
  claim if opens_with_weekday(words, at) {
    result is some(found) and (found.is_unclear or keeps_weekday(words, at, found.steps))
  }

  day = if after_time_of_day(words, at) is some(next) {
    start = past(words, next, ["on"])
    bare_day_at(words, start)
      else slashed_date_at(words, start)
      else DayPhrase { steps: [], end: next }
  } else {
    try bare_day_at(words, at)
  }

  DayPhrase { ..day, end: past_time(words, day.end) }
}

// Where the weekday is in a phrase that opens with one, as "Friday" and "next Friday" do.
pub spec fn weekday_place(words: [Word], at: Int) -> Int {
  if key_at(words, at) is "this" | "next" { at + 1 } else { at }
}

pub spec fn opens_with_weekday(words: [Word], at: Int) -> Bool {
  weekday_at(words, weekday_place(words, at)) is not none
}

// The steps end on that weekday. If there's a date beside it, they go to that date and check it.
pub spec fn keeps_weekday(words: [Word], at: Int, steps: [Step]) -> Bool {
  place = weekday_place(words, at)
  weekday = weekday_at(words, place) else return true
  calendar.last_weekday(steps) == weekday
    and if key_at(words, place + 1) is not "of" | "next"
        and date_beside_weekday(words, past_time(words, place + 1)) is some(date) {
          not date.is_unclear and steps == date.steps + [:must_be(weekday)]
        }
}

fn bare_day_at(words: [Word], at: Int) -> DayPhrase? {
  nearby_day_at(words, at)
    else weekday_phrase_at(words, at)
    else period_at(words, at)
    else date_at(words, at)
}

fn nearby_day_at(words: [Word], at: Int) -> DayPhrase? {
  claim if opens_with_weekday(words, at) { result is none }

  if key_at(words, at) == "tomorrow" { return DayPhrase { steps: [:days(1)], end: at + 1 } }
  end = try after_any(words, at, [
    "today", "tonight", "this morning", "this afternoon", "this evening",
  ])
  DayPhrase { steps: [], end }
}

fn weekday_phrase_at(words: [Word], at: Int) -> DayPhrase? {
  claim if opens_with_weekday(words, at) {
    result is some(found) and (found.is_unclear or keeps_weekday(words, at, found.steps))
  }

  start = past(words, at, ["this coming", "this", "next week on", "next week", "next", "the"])
  prove if opens_with_weekday(words, at) { start == weekday_place(words, at) }

  weekday = try weekday_at(words, start)
  end = start + 1
  after_week = after(words, past(words, end, ["of"]), "next week")
  prove if key_at(words, end) is not "of" | "next" { after_week is none }
  beside = date_beside_weekday(words, past_time(words, after_week else end))

  // "The Friday of next week" is a day, unlike "the Friday" or "the Friday 1/22 minutes".
  if key_at(words, at) == "the" and not may_end_date(words, try (beside?.end else after_week)) {
    return none
  }

  if beside is some(date) {
    if date.is_unclear { return date }
    return DayPhrase { steps: date.steps + [:must_be(weekday)], end: date.end }
  }

  if after_week is some(next) {
    return DayPhrase { steps: [:in_next_week(weekday)], end: next }
  }

  match key_at(words, at) {
    "next" => DayPhrase { steps: [:in_next_week(weekday)], end }
    "this" if start == at + 1 => DayPhrase { steps: [:on_or_after(weekday)], end }
    else => DayPhrase { steps: [:days(1), :on_or_after(weekday)], end }
  }
}

// As in "Friday 1/22", "Friday, the 22nd" or "Friday (Jan 22)".
fn date_beside_weekday(words: [Word], at: Int) -> DayPhrase? {
  in_brackets = key_at(words, at) is "(" | "["
  start = if in_brackets or is_separator(key_at(words, at)) { at + 1 } else { at }

  // In "by Friday, 20 in all", the number is a count.
  number = past(words, start, ["the"])
  may_be_day = number == at or key_at(words, number).to_int() is none
  date = try (date_at(words, start)
    else slashed_date_at(words, start)
    else if may_be_day { day_of_month_at(words, number) } else { none })
  if not in_brackets { return date }
  close = past(words, past_time(words, date.end), ["at the latest"])
  DayPhrase { ..date, end: try after_any(words, close, [")", "]"]) }
}

fn is_separator(key: Str) -> Bool { key is "," | ":" or is_dash(key) }

// The numbers in "20 chairs", "3 of them" and "10 to 12" aren't days.
fn day_of_month_at(words: [Word], at: Int) -> DayPhrase? {
  number = try day_number_at(words, at)
  next = key_at(words, at + 1)
  is_range = (next is "to" | "until" or is_range_dash(next)) and is_figure(key_at(words, at + 2))
  is_count = key_at(words, at).to_int() is not none and (is_range or next is "of" | "%")

  // "The 2nd draft" is common, but few things other than days and floors are ranked past the 4th.
  is_high_ordinal = key_at(words, at).to_int() is none and number > 4 and next != "floor"
  if is_count or not (is_high_ordinal or may_end_date(words, at + 1)) { return none }
  DayPhrase { steps: [:next_day_of_month(number)], end: at + 1 }
}

// These aren't nouns, so a date before one doesn't describe it.
const afterthoughts = words.word_set("""
  please latest sharp anyway either regardless unless provided assuming pending
  ahead prior ready along alongside together using including covering showing over through during
  morning afternoon evening night next regarding concerning following given subject
  """)

// Whether a date can stop before `at`. It can't in "3rd floor" or "next week's agenda".
pub fn may_end_date(words: [Word], at: Int) -> Bool {
  if not is_noun_at(words, at) { return key_at(words, at) != "'s" }
  afterthoughts.has(words[at].key)
    or is_half_of_day(words[at].key)
    or words[at].key.ends_with("ly")
    or after_time_of_day(words, at) is not none
}

pub fn weekday_at(words: [Word], at: Int) -> Weekday? {
  key = key_at(words, at)
  if key is "sat" | "sun" and not words[at].is_capitalized { return none }
  weekday_named(key)
}

table weekday_named(key: Str) -> Weekday? {
  "monday" or "mon"                        => 1
  "tuesday" or "tues" or "tue"             => 2
  "wednesday" or "weds" or "wed"           => 3
  "thursday" or "thurs" or "thur" or "thu" => 4
  "friday" or "fri"                        => 5
  "saturday" or "sat"                      => 6
  "sunday" or "sun"                        => 7
  else                                     => none
}

pub fn month_at(words: [Word], at: Int) -> time.Month? { month_named(key_at(words, at)) }

// Takes three letters or more for the whole name, though Marc is a person.
pub fn month_named(key: Str) -> time.Month? {
  if key.size < 3 or key == "marc" { return none }
  place =
    try time.month_names.find_where(name => name.first_bytes(key.size).equals_no_case_ascii(key))
  time.Month.of(place + 1)
}

// A week, a month, a quarter or a year stands for its last day, which for a week is its Friday.
fn period_at(words: [Word], at: Int) -> DayPhrase? {
  if key_at(words, at) == "eow" { return period([:on_or_after(friday)], at + 1) }
  if key_at(words, at) == "eom" { return period([:end_of_period(1)], at + 1) }

  start = past(words, at, ["the end of", "end of"])
  if start > at
      and (month_at(words, start) else last_month_of(key_at(words, start))) is some(month) {
    return whole_month(words, start, month)
  }

  if start == at and key_at(words, at) is not "this" | "next" { return none }
  unit = past(words, start, ["the", "this", "next"])
  period(try period_end(key_at(words, unit), key_at(words, start) == "next"), unit + 1)
}

// The last day of the month that's named at `at`, which a year may follow.
pub fn whole_month(words: [Word], at: Int, month: time.Month) -> DayPhrase {
  year = year_at(words, at + 1) else return period([:end_of_month(month)], at + 1)
  period([:exactly(year, month, 1), :end_of_period(1)], at + 2)
}

pub table last_month_of(quarter: Str) -> time.Month? {
  "q1" => 3
  "q2" => 6
  "q3" => 9
  "q4" => 12
  else => none
}

table period_end(unit: Str, is_next: Bool) -> List<Step>? {
  "week"    | false => [:on_or_after(friday)]
  "week"    | true  => [:in_next_week(friday)]
  "month"   | false => [:end_of_period(1)]
  "month"   | true  => [:months(1), :end_of_period(1)]
  "quarter" | false => [:end_of_period(3)]
  "quarter" | true  => [:months(3), :end_of_period(3)]
  "year"    | false => [:end_of_period(12)]
  "year"    | true  => [:months(12), :end_of_period(12)]
  _         | _     => none
}

fn date_at(words: [Word], at: Int) -> DayPhrase? {
  if key_at(words, at).size == 10
      and numbers_in(key_at(words, at), '-') is [year, month, day]
      and key_at(words, at).find('-') == 4 {
    return DayPhrase { steps: [:exactly(year, month, day)], end: at + 1 }
  }

  if month_at(words, at) is some(month) {
    number = past(words, at + 1, ["the"])

    // In "call May 3 days later", May is a person.
    if key_at(words, number + 1) is "days" | "weeks" { return none }
    return with_any_year(words, number + 1, month, try day_number_at(words, number))
  }

  start = past(words, at, ["the"])
  number = try day_number_at(words, start)
  name = past(words, start + 1, ["of"])
  if month_at(words, name) is some(month) { return with_any_year(words, name + 1, month, number) }

  // "The 3rd" is a day, but "the 3rd floor" isn't.
  is_ordinal = start > at and key_at(words, start).to_int() is none
  is_rank = is_noun_at(words, start + 1) and not is_half_of_day(words[start + 1].key)
  if not is_ordinal or is_rank { return none }
  DayPhrase { steps: [:next_day_of_month(number)], end: start + 1 }
}

fn with_any_year(words: [Word], end: Int, month: Int, day: Int) -> DayPhrase {
  place = past(words, end, [","])
  year = year_at(words, place) else return DayPhrase { steps: [:next_date(month, day)], end }
  DayPhrase { steps: [:exactly(year, month, day)], end: place + 1 }
}

// The number in "March 3, 1700" is a time, and that in "March 3 2500 cards" a count.
fn year_at(words: [Word], at: Int) -> Int? {
  match try key_at(words, at).to_int() {
    year if 1900 <= year < 2200 => year
    year if 2200 <= year <= 9999 and may_end_date(words, at + 1) => year
    else => none
  }
}

fn day_number_at(words: [Word], at: Int) -> Int? {
  key = key_at(words, at)
  suffix = key.trim_start_chars(ascii_set("0123456789"))
  digits = key.trim_suffix(suffix)
  if digits.size <= 2 and suffix is "" | "st" | "nd" | "rd" | "th" { digits.to_int() } else { none }
}

pub fn slashed_date_at(words: [Word], at: Int) -> DayPhrase? {
  if key_at(words, at) == "24/7" and is_noun_at(words, at + 1) { return none }
  match readings_of_slashed(key_at(words, at)) {
    [] => none
    [step] => DayPhrase { steps: [step], end: past_time(words, at + 1) }
    // "1/2 of the chairs" is a fraction.
    _ if key_at(words, at + 1) == "of" => none
    else => DayPhrase { steps: [], end: past_time(words, at + 1), is_unclear: true }
  }
}

// The days that a date such as 15/1 could mean. There are two for 3/4, which depends on the
// country.
fn readings_of_slashed(key: Str) -> List<Step> {
  numbers = numbers_in(key, '/')
  [first, second, ..] = numbers else return []
  var readings = List<Step>()
  for (month, day) in [(first, second), (second, first)] {
    step: Step = match numbers.get(2) {
      some(year) => :exactly(if year < 100 { 2000 + year } else { year }, month, day)
      none => :next_date(month, day)
    }

    if 1 <= month <= 12 and not readings.has(step) { readings.push(step) }
  }

  readings
}

fn numbers_in(key: Str, separator: Ascii) -> List<Int> {
  key.split(separator).list().filter_map(part => part.to_int())
}
