// Reads numbers and lengths of time, such as "two", "a fortnight" or "3 working days".
import ./calendar { Amount, Step }
import ./date_phrases { opens_with_weekday }
import ./words { Word, after_any, key_at }

// A length of time, as the step that adds it and the step that takes it away.
pub data Length { forward: Step, backward: Step, end: Int }

pub fn length_at(words: [Word], at: Int) -> Length? {
  claim if opens_with_weekday(words, at) { result is none }

  if after_any(words, at, ["a couple of", "a couple"]) is some(unit) {
    return units_at(words, unit, 2)
  }

  units_at(words, at + 1, try count_of(key_at(words, at)))
}

pub fn units_at(words: [Word], at: Int, count: Amount) -> Length? {
  if key_at(words, at) is "working" | "business" and key_at(words, at + 1) is "day" | "days" {
    return Length { forward: :working_days(count), backward: :working_days(-count), end: at + 2 }
  }

  unit = key_at(words, at)
  Length { forward: try step_of(unit, count), backward: try step_of(unit, -count), end: at + 1 }
}

pub fn step_of(unit: Str, count: Amount) -> Step? {
  match unit {
    "hours" if count % 24 == 0 => :days(count / 24)
    "day" | "days" => :days(count)
    "week" | "weeks" => :days(try Amount.of(count * 7))
    "fortnight" => :days(try Amount.of(count * 14))
    "month" | "months" => :months(count)
    "year" | "years" => :months(try Amount.of(count * 12))
    else => none
  }
}

pub const number_words: [Str] = [
  "zero", "one", "two", "three", "four", "five", "six", "seven", "eight", "nine", "ten", "eleven",
  "twelve", "thirteen", "fourteen", "fifteen",
]

pub fn count_of(key: Str) -> Amount? {
  match key {
    "a" | "the" => 1
    "twenty" => 20
    "thirty" => 30
    else => Amount.of(try (number_words.find(key) else key.to_int()))
  }
}
