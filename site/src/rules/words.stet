// Splits the notes into words and punctuation, each of which remembers where it was written.
import text_search
import unicode
import ./spans { Span }

// `key` is the word in lower case, without accents, and with straight quotes. If it `is_initials`,
// its key is in capitals, and so is on no list of words.
pub data Word {
  span: Span,
  key: Text,
  is_mark: Bool,
  is_capitalized: Bool,
  is_initials: Bool = false,
}

pub fn Word.as_initials(self) -> Word {
  Word { ..self, key: unicode.upper(@key), is_initials: true }
}

// These are words of their own, so "I'll" is read as "I" and "'ll".
const contractions = word_set("ll s m re d ve")

pub fn word_set(list: Str) -> Set<Text> { Set.of(list.words().list().map(word => Text(word))) }

// Each word has some bytes of its own, after those of the words before it.
pub spec fn are_in_order(words: [Word]) -> Bool {
  every at, word in words {
    word.span.start < word.span.end
      and every earlier in 0..at { words[earlier].span.end <= word.span.start }
  }
}

pub spec fn end_by(words: [Word], end: Int) -> Bool {
  every word in words { word.span.end <= end }
}

pub fn split(text: Str) -> List<Word> {
  claim are_in_order(result) and end_by(result, text.size)

  var words = List<Word>(), start = 0
  while char_at(text, start) is some(first) {
    invariant start <= text.size and are_in_order(words) and end_by(words, start)

    is_word = is_word_char(first) or begins_contraction(text, start)
    end = if is_word { word_end(text, start) } else { start + first.utf8_size() }
    if first == '\n' or not unicode.trim(text[start..end]).is_empty() {
      words.push(Word {
        span: Span { start, end },
        key: key_of(text[start..end]),
        is_mark: not is_word,
        is_capitalized: unicode.is_upper(first),
      })
    }

    start = end
  }

  words
}

// Past either end there's only "", which lets a parser look around freely.
pub fn key_at(words: [Word], at: Int) -> Str {
  if 0 <= at < words.size { words[at].key } else { "" }
}

// Returns where `phrase` ends, if it's written at `at`. Its words are separated by spaces.
pub fn after(words: [Word], at: Int, phrase: Str) -> Int? {
  spec keys = phrase.words().remaining()
  claim (result is not none) == every offset, key in keys {
    0 <= at + offset < words.size and words[at + offset].key == key
  }

  claim if result is some(next) { next == at + keys.size }

  var next = at
  for key in phrase.words() {
    if key_at(words, next) != key { return none }
    next += 1
  }

  next
}

// The same, for the first of several phrases that's written there.
pub fn after_any(words: [Word], at: Int, phrases: [Str]) -> Int? {
  claim if result is some(next) {
    any phrase in phrases {
      phrase.starts_with(key_at(words, at)) and after(words, at, phrase) == next
    }
  }

  claim if result is none {
    every phrase in phrases {
      not phrase.starts_with(key_at(words, at)) or after(words, at, phrase) is none
    }
  }

  first = key_at(words, at)
  for phrase in phrases {
    // Few phrases get past this test, which is much cheaper than splitting them into words.
    if phrase.starts_with(first) and after(words, at, phrase) is some(next) { return next }
  }

  none
}

// Steps over a phrase that may be left out.
pub fn past(words: [Word], at: Int, phrases: [Str]) -> Int { after_any(words, at, phrases) else at }

pub fn span_of(words: [Word]) -> Span { words[0].span.through(words[words.size - 1].span) }

pub proof fn a_span_has_one_run_of_words(words: [Word], start: Size, end: Size) {
  require are_in_order(words) and start < end <= words.size
  claim every to in 0..=words.size {
    every from in 0..to {
      if span_of(words[from..to]) == span_of(words[start..end]) { from == start and to == end }
    }
  }
}

pub fn capitalized(text: Str) -> Text {
  first = text.first_chars(1)
  unicode.upper(first) + text[first.size..]
}

// A word with other capitals, such as "EOD", keeps them all.
pub fn uncapitalized(text: Str) -> Text {
  first = text.first_chars(1)
  rest = text[first.size..].cut(' ').0
  if unicode.lower(rest) == rest { unicode.lower(first) + text[first.size..] } else { text }
}

fn key_of(written: Str) -> Text {
  if written is "“" | "”" { return "\"" }
  var straight = ""
  for char in written.chars {
    straight.push_char(if is_apostrophe(char) { '\'' } else { char })
  }

  text_search.fold(straight)
}

// On many keyboards, an accent is easier to find than the apostrophe.
fn is_apostrophe(char: Char) -> Bool { char is '\'' | '’' | '‘' | '´' | '`' }

fn char_at(text: Str, at: Int) -> Char? {
  var rest = text[at..]
  rest.next_char()
}

fn char_before(text: Str, at: Int) -> Char? {
  var rest = text[..at]
  rest.next_back()
}

fn is_word_char(char: Char) -> Bool { char != '_' and unicode.is_word_char(char) }

fn letters_end(text: Str, start: Int) -> Int {
  var end = start
  while char_at(text, end) is some(char) and is_word_char(char) { end += char.utf8_size() }
  end
}

fn begins_contraction(text: Str, at: Int) -> Bool {
  mark = char_at(text, at) else return false
  if not is_apostrophe(mark) or not is_word_char(char_before(text, at) else ' ') { return false }
  start = at + mark.utf8_size()
  contractions.has(text[start..letters_end(text, start)].lower_ascii())
}

fn word_end(text: Str, start: Int) -> Int {
  claim if start < text.size { result > start }

  rest = text[start..]
  if rest.starts_with("http://") or rest.starts_with("https://") {
    // A question mark inside an address doesn't make a question.
    (address, _) = rest.cut_in(ascii_set(" \t\r\n"))
    return start + address.trim_end_chars(ascii_set(".,;:!?)\"'")).size
  }

  var end = letters_end(text, start + rest.first_chars(1).size)
  while char_at(text, end) is some(mark) and joins_word(text, end, mark) {
    end = letters_end(text, end + mark.utf8_size())
  }

  end
}

// Whether a mark is inside a word, as in "won't", "follow-up", "v2.1" or "3:30".
fn joins_word(text: Str, at: Int, mark: Char) -> Bool {
  before = char_before(text, at) else return false
  next = char_at(text, at + mark.utf8_size()) else return false
  is_word_char(next) and match mark {
    _ if is_apostrophe(mark) => not begins_contraction(text, at)
    '-' | '@' | '_' => true
    '.' => unicode.is_upper(before) or not unicode.is_upper(next)
    ',' | ':' | '/' => before.is_digit() and next.is_digit()
    else => false
  }
}
