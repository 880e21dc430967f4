// Reads a deadline that counts from something, such as "in two weeks", "a day later" or "once the
// budget is sent". links.stet finds which task that is.
import ./calendar { Step }
import ./date_phrases { day_at, opens_with_weekday, weekday_at }
import ./deadlines { Deadline, after_opener, day_place, firm_openers }
import ./due_dates
import ./lengths { length_at, step_of, units_at }
import ./long_dates
import ./vocabulary { conjunctions, is_noun_at }
import ./words { Word, after, after_any, key_at, past }

// As in "the next day", "the following Monday" or "the Monday after the launch".
pub fn sequel_at(words: [Word], at: Int) -> Deadline? {
  claim if opens_with_weekday(words, at) { result is none }

  if after(words, at, "the week after next") is some(end) and weekday_at(words, end) is none {
    steps: List<Step> = [:days(7), :in_next_week(calendar.friday)]
    return Deadline { anchor: :meeting, steps, is_period: true, end }
  }

  if after_any(words, at, ["the same day", "that same day"]) is some(end) {
    if key_at(words, end) == "as" { return anchor_at(words, end + 1) }
    return Deadline { anchor: :previous_action, steps: [], end }
  }

  if key_at(words, at) == "the" and weekday_at(words, at + 1) is some(weekday) {
    base = Deadline { ..anchor_at(words, try after(words, at + 2, "after")), is_period: false }
    return base.moved_by(:days(1)).moved_by(:on_or_after(weekday))
  }

  unit = try after_any(words, at, ["the next", "the following"])
  steps: List<Step> = match key_at(words, unit) {
    "morning" => [:days(1)]
    _ if weekday_at(words, unit) is some(weekday) => [:days(1), :on_or_after(weekday)]
    else => [try step_of(key_at(words, unit), 1)]
  }

  Deadline { anchor: :previous_action, steps, end: unit + 1 }
}

// As in "in two weeks", "within three days of the launch" or "within a day once it's signed".
pub fn within_at(words: [Word], at: Int) -> Deadline? {
  claim if opens_with_weekday(words, at) { result is none }

  start = try after_any(words, at, ["in the next", "within the next", "in", "within"])
  counted = length_at(words, start)
  length = try (counted else if start == at + 3 { units_at(words, start, 1) } else { none })
  if key_at(words, length.end) is "of" | "after" | "from" {
    return anchor_at(words, length.end + 1).moved_by(length.forward)
  }

  end = past(words, length.end, ["' time", "'s time", "time"])
  base = event_at(words, past(words, past(words, end, ["at the latest"]), [","])) else Deadline {
    anchor: :meeting,
    steps: [],
    is_bare_length: true,
    is_period: counted is none,
    end,
  }

  base.moved_by(length.forward)
}

// What a bare length counts from, as in "within two days once the budget is sent".
pub fn event_at(words: [Word], at: Int) -> Deadline? {
  if after_any(words, at, ["once", "as soon as"]) is none { return none }
  event = try loose_link_at(words, at)
  if key_at(words, event.end - 1) is "possible" | "can" { none } else { event }
}

// As in "two days later", "a week from Friday" or "the day before the launch".
pub fn offset_at(words: [Word], at: Int) -> Deadline? {
  length = try length_at(words, at)
  next = length.end + 1
  is_in_weeks = length.forward is :days(count) and count % 7 == 0
  previous = Deadline { anchor: :previous_action, steps: [], end: next }
  match key_at(words, length.end) {
    "later" | "afterward" | "afterwards" => previous.moved_by(length.forward)
    "earlier" | "beforehand" => previous.moved_by(length.backward)
    "from"
      if is_in_weeks
        and day_at(words, next) is some(day)
        and has_date_aside(words[next..day.end]) => Deadline {
          anchor: :unclear,
          steps: [],
          end: day.end,
        }
    "after" | "from" => anchor_at(words, next).moved_by(length.forward)
    "before" => Deadline {
      ..anchor_at(words, next).moved_by(length.backward),
      is_vague: day_at(words, next) is not none
        and long_dates.after_vague_period(words, length.end) is not none,
    }
    "ahead" | "prior" => anchor_at(words, past(words, next, ["of", "to"])).moved_by(length.backward)
    else => none
  }
}

// The date in "a week from Friday (Jan 15)" could be that Friday's, or the deadline's.
fn has_date_aside(day: [Word]) -> Bool {
  day.find_where(word => word.is_mark) is some(mark) and weekday_at(day, mark - 1) is not none
}

// As in "at least a week before the launch", whose last day is a week before it.
pub fn at_least_at(words: [Word], at: Int) -> Deadline? {
  claim if opens_with_weekday(words, day_place(words, at)) { result is none }

  count = try after_any(words, past(words, at, firm_openers), ["at least"])
  found = try due_dates.whole_date_at(words, count)
  link = count + try words[count..found.end].find_where(word => word.key == "before")

  // The count may be one that's only known in part, such as "two or three days".
  is_count = length_at(words, count)?.end == link
    or (long_dates.after_lead_in(words, count, "") is not none
      and step_of(key_at(words, link - 1), 1) is not none)
  if is_count { found } else { none }
}

// As in "once the budget is sent", which makes a task due on the same day as another.
pub fn loose_link_at(words: [Word], at: Int) -> Deadline? {
  if key_at(words, at) is "afterward" | "afterwards" {
    return Deadline { anchor: :previous_action, steps: [], end: at + 1 }
  }

  // Neither "look after the guests" nor "ask when it opens" is about a deadline.
  if key_at(words, at - 1) == "look"
      or (key_at(words, at) == "when" and words.get(at - 1)?.is_mark == false) {
    return none
  }

  next = try after_any(words, at, ["right after", "as soon as", "after", "once", "when", "before"])

  // "After Friday" says when to start and not when to finish, and "once a week" how often.
  if day_at(words, next) is not none or length_at(words, next) is not none { return none }
  if key_at(words, at) == "once" and key_at(words, next) is "more" | "again" { return none }

  // Nothing is waited for in "as before", "call once" or "the before and after photos".
  is_adverb = words[next - 1].key != "after" and (next == words.size or ends_reference(words, next))
  if is_adverb or after(words, at - 2, "before and after") is not none { return none }
  anchor_at(words, next)
}

// Reads what comes after "after": a day, a meeting, "that", or some words about another task.
pub fn anchor_at(words: [Word], at: Int) -> Deadline {
  if (due_dates.fixed_day_at(words, at) else due_dates.next_meeting_at(words, at)) is some(day) {
    return day
  }

  if after_any(words, at, ["now", "the meeting", "this meeting"]) is some(end)
      and not is_noun_at(words, end)
      and key_at(words, end) is not "with" | "on" {
    return Deadline { anchor: :meeting, steps: [], end }
  }

  var end = at
  while end < words.size and not ends_reference(words, end) { end += 1 }

  // "The launch on March 3" gives its own date.
  if key_at(words, end) == "on" and due_dates.fixed_day_at(words, end + 1) is some(day) {
    return day
  }

  is_previous = end == at or (end == at + 1 and key_at(words, at) is "that" | "this" | "it")
  Deadline {
    anchor: if is_previous { :previous_action } else { :named_action(words[at..end]) },
    steps: [],
    end,
  }
}

fn ends_reference(words: [Word], at: Int) -> Bool {
  words[at].is_mark
    or conjunctions.has(words[at].key)
    or (after_opener(words, at) is some(next) and day_at(words, next) is not none)
}
