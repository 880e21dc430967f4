// The kinds of marks that the reader has to know. All are keys, as in `Word.key`.
import ./words { Word, key_at }

pub fn is_question_mark(word: Word) -> Bool {
  word.key is "?" | "？" | "¿" | "⁇" | "⁈" | "⁉" | "‽" | "❓" | "❔" | "؟"
}

pub fn is_stop(word: Word) -> Bool { word.key is "." | "!" | "?" | "？" }

pub fn ends_sentence(word: Word) -> Bool { is_stop(word) or word.key == "\n" }

// People type a hyphen, and their editor may turn it into either of the others.
pub fn is_dash(key: Str) -> Bool { is_range_dash(key) or key == "—" }

// As in "March 3 - 5". The longest dash only sets words apart.
pub fn is_range_dash(key: Str) -> Bool { key is "-" | "–" }

// As in "Next meeting:" or "Next meeting -".
pub fn ends_label(key: Str) -> Bool { key == ":" or is_dash(key) }

// The marks round bold or italic words, as in "**Dana**".
pub fn is_emphasis(key: Str) -> Bool { key is "*" | "_" }

pub fn past_emphasis(all: [Word], from: Int) -> Int {
  var at = from
  while is_emphasis(key_at(all, at)) { at += 1 }
  at
}
