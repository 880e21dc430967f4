// The words that put a condition on a promise. There are three kinds, from the surest to the least
// sure, and whatever looks for one kind finds the surer ones too. So a new word goes in the first
// kind whose uses are all right for it.
import ./words { Word, after_any }

// One of these has a summary quote its sentence, even from another promise's clause.
pub fn is_plain(word: Word) -> Bool {
  word.key is "if" | "unless" | "when" | "provided" | "providing" | "assuming" | "pending"
    | "subject"
}

// These may also join a title whose deadline is removed, as in "pay, as long as Legal agrees".
const clear: [Str] = ["as long as", "depending on", "on condition", "permitting"]

// These are only trusted where a mistake costs little. A follow-up keeps them, and a new owner
// isn't refused for them.
const possible: [Str] = [
  "so long as", "allowing", "in case", "in the event", "otherwise", "failing", "contingent",
  "should", "once", "as soon as", "until",
]

const phrases: List<Str> = clear + possible

pub fn has_clear(said: [Word]) -> Bool {
  for at, word in said {
    if is_plain(word) or after_any(said, at, clear) is not none { return true }
  }

  false
}

pub fn has_possible(said: [Word]) -> Bool {
  for at in 0..said.size {
    if after_possible(said, at) is not none { return true }
  }

  false
}

// Where the words end that may open a condition at `at`.
pub fn after_possible(said: [Word], at: Int) -> Int? {
  if said.get(at) is some(word) and is_plain(word) { return at + 1 }
  after_any(said, at, phrases)
}
