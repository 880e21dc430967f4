// Finds how far a date's wording reaches, without working out its day. "The first Monday in March"
// holds a Monday and a March that could each be read alone, and neither is what it means.
import ./date_phrases { may_end_date, month_at, weekday_at }
import ./deadlines
import ./lengths
import ./offsets
import ./punctuation { is_dash, is_range_dash }
import ./times_of_day { after_time_of_day, past_hour, past_time }
import ./vocabulary { is_figure }
import ./words { Word, after, after_any, key_at, past, word_set }

// Where a wording ends that only leads up to a day or a period, as "a week on Friday" does.
// `opener` is the word that comes first, such as "by", or else "".
pub fn after_lead_in(words: [Word], at: Int, opener: Str) -> Int? {
  after_long_count(words, at) else after_sum(words, at) else after_choice(words, at, opener)
}

const count_openers = word_set("twenty thirty forty fifty sixty seventy eighty ninety hundred half")

// As in "forty five days later", "a hundred and ten days later" or "half a year from now".
fn after_long_count(words: [Word], at: Int) -> Int? {
  has_hundreds =
    key_at(words, at + 1) == "hundred" and lengths.count_of(key_at(words, at)) is not none
  var next = if has_hundreds { at + 1 } else { at }
  while count_openers.has(key_at(words, next)) {
    next = after(words, next, "hundred and") else (next + 1)
    if offsets.offset_at(words, next) is some(offset) { return offset.end }
  }

  none
}

// As in "two or three days later", "a week and a day later" or "a week on Friday".
fn after_sum(words: [Word], at: Int) -> Int? {
  if key_at(words, at) == "the" or lengths.count_of(key_at(words, at)) is none { return none }
  if key_at(words, at + 1) is "or" | "to" { return offsets.offset_at(words, at + 2)?.end }
  length = try lengths.length_at(words, at)
  if key_at(words, length.end) == "and" { return offsets.offset_at(words, length.end + 1)?.end }

  // "For a week" says how long, and "once a week" how often.
  if key_at(words, at - 1) is "for" | "once" | "twice" | "times" | "day" | "days" | "hours" {
    return none
  }

  if offsets.offset_at(words, length.end) is some(offset) { return offset.end }
  day = past(words, length.end, ["on"])
  counts_from_day = words[length.end - 1].key is not "day" | "days" | "hours"
    and is_day_name(words, past(words, day, ["this", "next"]))
  if counts_from_day { ending_at(words, date_phrases.day_at(words, day)?.end) } else { none }
}

// A part of a period, as in "the 15th of next month" or "the last week in March".
fn after_choice(words: [Word], at: Int, opener: Str) -> Int? {
  first = past(words, at, ["the end of the", "the", "a"])
  rank_end = after_ordinal(words, first) else after_any(words, first, ["last", "final"])
  unit = past(words, rank_end else first, ["working", "business", "full"])
  if unit > at and weekday_at(words, unit) is not none {
    link = key_at(words, unit + 1)
    if first > at and (link == "before" or (link == "after" and unit > first)) {
      return offsets.anchor_at(words, unit + 2).end
    }

    return after_period(words, unit + 1)
      else if at < first < unit { ending_at(words, unit + 1) } else { none }
  }

  // Without an opener, or after "report on", "the first week of March" is what the task is about.
  says_when = opener is not "" | "on" or (opener == "on" and key_at(words, unit) == "day")
  end = rank_end
    else return if says_when { after_stretch(words, first) } else { after_mid(words, first) }
  if key_at(words, unit) is "day" | "week" | "weekend" | "half" {
    return if says_when or key_at(words, unit + 1) != "of" {
      after_period(words, unit + 1)
    } else {
      none
    }
  }

  // "Send the second next week" is about a second thing.
  is_date = says_when or is_figure(key_at(words, first)) or key_at(words, end) == "of"
  if is_date { after_period(words, end) else after_month(words, end) } else { none }
}

// As in "the start of next month", "the week of March 8" or "mid-March".
fn after_stretch(words: [Word], at: Int) -> Int? {
  match key_at(words, at) {
    "start" | "beginning" | "middle" => after_period(words, at + 1)
    "week" =>
      after_day(words, try after_any(words, at + 1, ["of", "commencing", "beginning", "starting"]))
    "early" | "late" =>
      after_period(words, at + 1) else after_month(words, at + 1) else after_vague_period(words, at)
    key if key.strip_prefix("mid-") is some(rest) and date_phrases.month_named(rest) is not none =>
      at + 1
    else => after_mid(words, at)
  }
}

// As in "early next week", "before March" or "before next week's meeting", but not "before March 3"
// or "before this month's end".
pub fn after_vague_period(words: [Word], at: Int) -> Int? {
  if key_at(words, at) is not "early" | "before" or after(words, at - 2, "by or") is not none {
    return none
  }

  name = past(words, at + 1, ["in"])
  month = month_at(words, name) else date_phrases.last_month_of(key_at(words, name))
  end = try (month.map(it => date_phrases.whole_month(words, name, it).end) else after_period(
    if key_at(words, name + 2) == "'s" { words[..name + 2] } else { words },
    at + 1,
  ))
  names_day = (date_phrases.day_at(words, name) is some(day) and day.end > past_time(words, end))
    or after_any(words, end, ["end", "'s end"]) is not none
  if names_day { none } else { end }
}

fn after_mid(words: [Word], at: Int) -> Int? {
  if key_at(words, at) != "mid" { return none }
  after_period(words, at + 1) else after_month(words, at + 1)
}

// Steps over whatever goes on to say more about the date that runs from `start` up to `from`. If
// that only describes something, as in "the plan for next month on Friday", a deadline may follow
// it.
pub fn past_rest(words: [Word], start: Int, from: Int, describes: Bool) -> Int {
  var end = from
  loop {
    next = after_qualifier(words, end)
      else if describes { none } else { after_second_day(words, start, end) }
    further = past_time(words, next else return end)

    // In "by Friday, next week is too late", a new statement has begun.
    if key_at(words, further) is "is" | "was" | "would" | "will" | "won't" | "isn't" { return end }
    end = further
  }
}

// These can only belong to the date before them.
fn after_qualifier(words: [Word], at: Int) -> Int? {
  next = key_at(words, at + 1)
  match key_at(words, at) {
    "(" | "[" => after_brackets(words, at)
    "after" if next == "next" => ending_at(words, at + 2)
    "after" if weekday_at(words, at - 1) is not none => after_day(words, at + 1)
    "or" | "/" | "through" => after_alternative(words, at + 1)
    "," if next == "or" => after_alternative(words, at + 2)
    "of" | "in" if after_lead_in(words, at + 1, "in") is some(end) and next == "the" => end
    "of" if next == "the" => after_day(words, at + 1) else after_period(words, at)

    // "March 3" and "next month" leave nothing open but the year.
    _ if ends_full_date(words, at) or is_period(key_at(words, at - 1)) => if next == "year"
        or is_figure(key_at(words, past(words, at, ["in", "of"]))) {
      after_period(words, at)
    } else {
      none
    }
    else => after_period(words, at)
  }
}

// The "Monday" of "Friday or Monday", or the "4" of "March 3 or 4".
fn after_alternative(words: [Word], at: Int) -> Int? {
  start = past(words, at, ["on", "by"])
  is_count =
    key_at(words, start) is not "a" | "the" and lengths.count_of(key_at(words, start)) is not none
  date_phrases.day_at(words, start)?.end
    else after_day(words, start)
    else if is_count { ending_at(words, start + 1) } else { none }
}

const bracket_fillers =
  word_set("i.e ie that is 's so or on of at a the latest probably ideally , =")

// Brackets are part of a date if they hold a day and say nothing else.
fn after_brackets(words: [Word], open: Int) -> Int? {
  var at = open + 1, has_day = false
  while key_at(words, at) is not ")" | "]" {
    if past_time(words, at) > at {
      at = past_time(words, at)
    } else if (after_day(words, at) else after_period(words, at)) is some(end) {
      (at, has_day) = (end, true)
    } else if bracket_fillers.has(key_at(words, at)) {
      at += 1
    } else {
      return none
    }
  }

  if has_day { at + 1 } else { none }
}

// As in "tomorrow, January 8", "Friday in two weeks" or "next month on the 15th".
fn after_second_day(words: [Word], start: Int, from: Int) -> Int? {
  at = past_separator(words, past_hour(words, past_separator(words, from)))
  (last, is_adjacent) = (key_at(words, from - 1), at == from)
  match key_at(words, at) {
    "and" => if is_adjacent { after_addition(words, at + 1) } else { none }
    _
      if is_adjacent
        and lengths.length_at(words, at - 2) is not none
        and after_addition(words, at) is some(end) => end

    // "The party on March 3 next week" has two separate days.
    _
      if is_adjacent
        and ends_full_date(words, at)
        and weekday_at(words, past(words, at, ["on"])) is none => none
    "a" if not is_adjacent and weekday_at(words, at + 1) is not none => ending_at(words, at + 2)
    "today" | "tonight" | "tomorrow" if is_adjacent => none
    "on" => after_day(words, at + 1)
    "by" => {
      is_month = last == "month" or month_at(words, from - 1) is not none
      narrows = (last == "week" and weekday_at(words, at + 1) is not none)
        or (is_month and after_ordinal(words, past(words, at + 1, ["the"])) is not none)
      if narrows and not follows_topic(words[..start]) { after_day(words, at + 1) } else { none }
    }
    _ if is_figure(last) and at == from + 1 and is_range_dash(words[from].key) =>
      after_alternative(words, at)

    // "Call on Friday first" doesn't mean the 1st.
    "first" if month_at(words, from - 1) is none => after_lead_in(words, at, "")
    else => after_day(words, at) else after_period(words, at)
  }
}

// The end of "Monday and Tuesday", "a week and two days" or "a week and a half".
fn after_addition(words: [Word], at: Int) -> Int? {
  end = try if is_day_name(words, at) {
    after_day(words, at)
  } else {
    ending_at(words, after(words, at, "a half") else lengths.length_at(words, at)?.end)
  }

  begins_task =
    vocabulary.determiners.has(key_at(words, end)) or offsets.offset_at(words, at) is not none
  if begins_task { none } else { end }
}

// In "pack for the trip next week by Friday", next week is when the trip is.
pub fn follows_topic(before: [Word]) -> Bool {
  before.last_where(word => word.is_mark or vocabulary.leads_to_topic(word))?.is_mark == false
}

fn past_separator(words: [Word], at: Int) -> Int {
  key = key_at(words, at)
  past(words, if key == "," or is_dash(key) { at + 1 } else { at }, ["i.e", "ie"])
}

// Any wording of a day, whether or not the page can read it.
fn after_day(words: [Word], at: Int) -> Int? {
  if after_time_of_day(words, at) is not none { return none }
  if deadlines.when_at(words, at) is some(known) {
    // In "by Friday, two days before the launch", the rest only says why.
    is_reason =
      known.anchor is :named_action(_) | :next_meeting or key_at(words, known.end - 1) == "meeting"
    return if is_reason and after(words, at, "the week") is none {
      none
    } else {
      ending_at(words, known.end)
    }
  }

  if date_phrases.slashed_date_at(words, at) is some(date) { return date.end }
  after_lead_in(words, at, "on") else ending_at(
    words,
    if is_joined_date(key_at(words, at)) {
      at + 1
    } else {
      after_ordinal(words, past(words, at, ["the"]))
    },
  )
}

// As in "22-Jan", "22.01.2027" or "3-5", though "10.30" is a time.
fn is_joined_date(key: Str) -> Bool {
  joined = key.replace(".", "-")
  parts = joined.split('-').list()
  parts.size > 1
    and parts.all(part => part.to_int() is not none or date_phrases.month_named(part) is not none)
    and not (key.has('.') and parts is [_, "00" | "15" | "30" | "45"])
}

// As "March 3, 2027", "3/4/27" and "2027-03-03" have, and "in 2000 days" hasn't.
pub fn has_year(date: [Word]) -> Bool {
  for at, word in date {
    joined = word.key.replace("/", "-").replace(".", "-")
    parts = joined.split('-').list()
    is_year = parts.any(part => part.size == 4 and part.to_int() is not none)
    if (is_year and lengths.length_at(date, at) is none)
        or (parts.size == 3 and is_joined_date(joined)) {
      return true
    }
  }

  false
}

// As in "of next month", "in March", "the following week" or "2028".
fn after_period(words: [Word], at: Int) -> Int? {
  start = past(words, at, ["of", "in"])
  if start > at and after_month(words, start) is some(end) { return end }
  if key_at(words, start).to_int() is some(2000..=2099) { return ending_at(words, start + 1) }
  unit = past(words, past(words, start, ["the"]), [
    "this", "that", "next", "following", "coming", "same",
  ])
  if unit > start and is_period(key_at(words, unit)) { return unless_possessive(words, unit + 1) }

  // "Friday week" is a week after Friday.
  is_idiom = key_at(words, at) is "week" | "fortnight" and is_day_name(words, at - 1)
  if is_idiom { ending_at(words, at + 1) } else { none }
}

fn after_month(words: [Word], at: Int) -> Int? {
  month = try month_at(words, at)
  unless_possessive(
    words,
    (date_phrases.day_at(words, at) else date_phrases.whole_month(words, at, month)).end,
  )
}

// Whether a month and its day come just before `at`, in either order.
fn ends_full_date(words: [Word], at: Int) -> Bool {
  number = if key_at(words, at - 2) == "of" { at - 3 } else { at - 2 }
  (month_at(words, at - 2) is not none and is_figure(key_at(words, at - 1)))
    or (month_at(words, at - 1) is not none and is_figure(key_at(words, number)))
}

fn is_period(key: Str) -> Bool { key is "week" | "month" | "quarter" | "year" }

fn is_day_name(words: [Word], at: Int) -> Bool {
  key_at(words, at) is "today" | "tomorrow" or weekday_at(words, at) is not none
}

const ordinals = word_set("""
  first second third fourth fifth sixth seventh eighth ninth tenth eleventh twelfth thirteenth
  fourteenth fifteenth sixteenth seventeenth eighteenth nineteenth twentieth thirtieth
  """)

// As in "22nd", "twenty-second" or "twenty second".
fn after_ordinal(words: [Word], at: Int) -> Int? {
  last = if key_at(words, at) is "twenty" | "thirty" { at + 1 } else { at }
  key = key_at(words, last)
  is_ordinal = if is_figure(key) {
    key.trim_start_chars(ascii_set("0123456789")) is "st" | "nd" | "rd" | "th"
  } else {
    ordinals.has(key.trim_prefix("twenty-").trim_prefix("thirty-"))
  }

  if is_ordinal { last + 1 } else { none }
}

fn ending_at(words: [Word], end: Int?) -> Int? {
  if may_end_date(words, try end) { end } else { none }
}

fn unless_possessive(words: [Word], end: Int) -> Int? {
  if key_at(words, end) == "'s" { none } else { end }
}
