// Decides what's a time of day. The first part reads one, and takes any number before AM or PM for
// its hour. But that number may be a day's or an item's, and AM may be someone's initials. The
// second part settles each of those doubts.
import ./cues { cue_at, is_in_task }
import ./date_phrases { day_at, month_at, opens_with_weekday }
import ./lengths
import ./people { Roster }
import ./subjects
import ./vocabulary { is_figure, lettered_things }
import ./words { Word, after_any, key_at, past, word_set }

const time_zones = word_set("""
  et est edt eastern ct cst cdt central mt mst mdt pt pst pdt pacific gmt utc bst cet cest
  """)

// As in "5pm", "5pm EST" or "noon London time".
pub fn after_time_of_day(words: [Word], at: Int) -> Int? {
  end = try after_hour(words, at)
  if time_zones.has(key_at(words, end)) { return end + 1 }
  if key_at(words, end + 1) == "time" and words[end].is_capitalized { end + 2 } else { end }
}

fn after_hour(words: [Word], at: Int) -> Int? {
  claim if opens_with_weekday(words, at) { result is none }

  key = key_at(words, at)
  suffix = key.trim_start_chars(ascii_set("0123456789:."))
  if suffix.size < key.size {
    if suffix is "am" | "pm" { return at + 1 }

    // "9-10 AM" has hours, but "1/22 PM" and "22nd PM" have a day.
    is_day = key.has('/') or key.count("-") > 1 or suffix is "st" | "nd" | "rd" | "th"
    if is_half_of_day(key_at(words, at + 1)) and not is_day { return at + 2 }

    // "1:1" and "16:9" aren't times.
    if key.cut(':').1 is some(minutes) and minutes.size >= 2 and minutes[1].is_digit() {
      return at + 1
    }
  }

  after_any(words, past(words, at, ["the"]), [
    "noon", "midday", "eod", "cob", "end of day", "end of the day", "close of business",
  ])
}

pub fn is_half_of_day(key: Str) -> Bool { key is "am" | "pm" | "a.m" | "p.m" }

// Steps over whatever follows a day to give its time, as in "PM" or "morning at 9:30".
pub fn past_time(words: [Word], at: Int) -> Int {
  is_part_of_day = is_half_of_day(key_at(words, at))
    or key_at(words, at) is "morning" | "afternoon" | "evening" | "night"
  end = if is_part_of_day { at + 1 } else { at }
  after_time_of_day(words, past(words, end, ["at", "by"])) else end
}

// Steps over a time, even one as bare as "at 3".
pub fn past_hour(words: [Word], at: Int) -> Int {
  if key_at(words, at) == "by" { return at }
  end = past_time(words, at)
  if end == at and key_at(words, at) == "at" and is_figure(key_at(words, at + 1)) {
    at + 2
  } else {
    end
  }
}

// The second part begins here. Each doubt is settled in its own way, so they differ on which cue
// makes an owner of an AM or a PM.

// Whether a number such as "9.30" opens its line as a time, and not as an item's number. Only a
// firm cue makes an owner, so "9.30 AM to call" has a time and "9.30 AM will call" hasn't. Nor have
// "4.2 AM to call", "9.12 AM to call" and "4.10 AM to call", which would be odd times to meet.
pub fn is_dotted_time(all: [Word], at: Int) -> Bool {
  end = after_time_of_day(all, at) else return false
  [hours, minutes] = all[at].key.split('.').list() else return false
  is_round = minutes.size == 2 and (minutes.ends_with("0") or minutes.ends_with("5"))
  is_too_early = all[at + 1].key == "am" and hours.to_int() is some(1..=6)
  is_round and not is_too_early and cue_at(all, end)?.tone is not some(:firm)
}

// Whether capitals that are an attendee's initials are a part of a time instead. A firm cue or a
// maybe can make an owner of them, but a "to" or a colon can't.
pub fn are_capitals_of_time(all: [Word], at: Int, roster: Roster) -> Bool {
  has_cue = cue_at(all, at + 1)?.tone is some(:firm | :tentative)
  if not is_half_of_day(all[at].key) { return not has_cue and is_zone(all, at) }

  // As in "10 AM", even before "will".
  if is_hour(all, at - 1) { return not (has_cue and is_numbered(all, at - 2)) }

  // As in "pay on Friday AM", but not "By January 10 AM will pay".
  follows_day = is_figure(key_at(all, at - 1)) or day_at(all, at - 1) is not none
  follows_day and not has_cue and (is_in_task(all, at) or precedes_lone_owner(all, at, roster))
}

// As in "5pm PT", but not "By 5pm PT and Tom will pay".
fn is_zone(all: [Word], at: Int) -> Bool {
  (after_time_of_day(all, at - 1) == at + 1 or after_time_of_day(all, at - 2) == at + 1)
    and (is_in_task(all, at) or key_at(all, at + 1) is not "and" | "or" | "/" | "&" | "+" | ":")
}

// "AM, Tom will" is no list of owners, unlike "AM, Tom to" and "AM, Dana and Tom will".
fn precedes_lone_owner(all: [Word], at: Int, roster: Roster) -> Bool {
  key_at(all, at + 1) == ","
    and subjects.mention_at(all, at + 2, roster) is some(owner)
    and cue_at(all, owner.end)?.tone is some(:firm)
}

// As in "In phase 2 AM will pay".
fn is_numbered(all: [Word], at: Int) -> Bool {
  lettered_things.has(key_at(all, at)) or key_at(all, at) is "item" | "action" | "step" | "week"
}

// Whether capitals that are nobody's initials are a part of a day, and so no stranger's name, as in
// "By Friday PM, Dana and Sam will call". Here any cue makes an owner.
pub fn is_half_of_named_day(all: [Word], at: Int) -> Bool {
  is_half_of_day(all[at].key) and day_at(all, at - 1) is not none and cue_at(all, at + 1) is none
}

// Where a time ends that's among a deadline's own words. The 3 of "March 3 PM" is no hour.
pub fn after_time_in(deadline: [Word], at: Int) -> Int? {
  is_day = is_half_of_day(key_at(deadline, at + 1)) and not is_hour(deadline, at)
  if is_day { none } else { after_time_of_day(deadline, at) }
}

// As in "ten", "10:30" or "9-10". That of "January 10" is a day, but not in "8 January 10 AM".
fn is_hour(all: [Word], at: Int) -> Bool {
  key = key_at(all, at)
  if lengths.number_words.has(key) { return true }
  if not is_figure(key) or key.ends_with("m") { return false }
  if key.has(':') { return true }
  is_day = month_at(all, at - 1) is not none
    and not (is_figure(key_at(all, at - 2)) or key_at(all, at - 2) == "of")
  (first, last) = key.cut('-')
  not is_day and (last else first).cut('.').0.to_int() is some(0..=12)
}
