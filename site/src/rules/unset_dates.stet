// What a follow-up writes for a deadline that has no date. It asks for a day in any meeting, and
// shows the words that it once had.
import ./words { Word, after, after_any }

pub fn wording(former: Str) -> Text { "by a date to be set (was “{former}”)" }

const opening = "by a date to be set ( was \""

// Where such a deadline ends, if one opens at `at`.
pub fn end_at(words: [Word], at: Int) -> Int? {
  quotation = try after_any(words, at, [opening])
  for close in quotation..words.size {
    if after(words, close, "\" )") is some(end) { return end }
  }

  none
}

// The words that such a deadline once had.
pub fn former_words(deadline: [Word]) -> [Word]? {
  close = (try end_at(deadline, 0)) - 2
  start = try after(deadline, 0, opening)
  if start < close { deadline[start..close] } else { none }
}
