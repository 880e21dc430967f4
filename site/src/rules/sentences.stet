// Groups words into sentences. A line's end is always a sentence's end.
import ./date_phrases { is_figure, month_at, weekday_at }
import ./words { Word, key_at, word_set }

pub const titles = word_set("dr mr mrs ms mx prof")

const never_last = word_set("e.g i.e vs approx incl excl cf")

const sometimes_last = word_set("""
  jan feb mar apr jun jul aug sep sept oct nov dec mon tue tues wed thu thur thurs fri sat sun
  etc a.m p.m inc ltd co corp dept no u.s u.k jr sr
  """)

// After these, a capital letter isn't someone's initial.
const lettered_things =
  word_set("plan option appendix room section series team group phase part version project")

pub data Sentence { words: List<Word>, begins_line: Bool }

pub fn split(notes: Str) -> List<Sentence> {
  all = join_abbreviations(words.split(notes))
  var sentences = List<Sentence>(), start = 0
  while start < all.size {
    end = sentence_end(all, start)
    if end > start {
      sentences.push(Sentence {
        words: all[start..end],
        begins_line: key_at(all, start - 1) is "" | "\n",
      })
    }

    start = max(end, start + 1)
  }

  sentences
}

pub fn is_question_mark(word: Word) -> Bool {
  word.key is "?" | "？" | "¿" | "⁇" | "⁈" | "⁉" | "‽" | "❓"
}

pub fn is_stop(word: Word) -> Bool { word.key is "." | "!" | "?" | "？" }

fn sentence_end(all: [Word], start: Int) -> Int {
  var end = start
  while end < all.size and all[end].key != "\n" {
    end += 1
    if not is_stop(all[end - 1]) { continue }

    // Marks that follow a stop go with it, as in `?!` or `."`.
    stop = end - 1
    while all.get(end) is some(next)
        and next.key != "\n"
        and (is_stop(next) or (next.is_mark and touches(all[end - 1], next))) {
      end += 1
    }

    if not is_pause(all, stop, end) { break }
  }

  end
}

// A sentence goes on after "(?)", and after dots if the next word has no capital.
fn is_pause(all: [Word], stop: Int, end: Int) -> Bool {
  is_dots = words.after(all, stop, ". .") is not none
  key_at(all, stop - 1) == "(" or (is_dots and all.get(end)?.is_capitalized == false)
}

fn touches(first: Word, second: Word) -> Bool { first.span.end == second.span.start }

// Makes the period of "Dr." or "Jan." a part of its word, so that it ends no sentence.
fn join_abbreviations(all: [Word]) -> List<Word> {
  var joined = List<Word>()
  for at, word in all {
    if word.key == "." and at > 0 and touches(all[at - 1], word) and is_abbreviation(all, at - 1) {
      joined[joined.size - 1].span.end = word.span.end
    } else {
      joined.push(word)
    }
  }

  joined
}

fn is_abbreviation(all: [Word], at: Int) -> Bool {
  word = all[at]
  next = all.get(at + 2) else return false
  if next.key is "\n" | "." { return false }
  if titles.has(word.key) or never_last.has(word.key) { return true }
  if sometimes_last.has(word.key) {
    return not next.is_capitalized or next.key.ends_with("day") or leads_to_date(all, at)
  }

  word.is_capitalized
    and word.key.size == 1
    and word.key != "i"
    and not lettered_things.has(key_at(all, at - 1))
}

// As the "Fri." does in "Fri. Jan. 22".
fn leads_to_date(all: [Word], at: Int) -> Bool {
  weekday_at(all, at) is not none
    and month_at(all, at + 2) is not none
    and is_figure(key_at(all, words.past(all, at + 3, ["."])))
}
