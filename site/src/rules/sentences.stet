// Groups words into sentences. A line's end is always a sentence's end, and a list's marker is in
// no sentence.
import ./cancellations
import ./date_phrases { month_at, weekday_at }
import ./markers
import ./people { Roster }
import ./punctuation { ends_label, ends_sentence, is_question_mark, is_stop }
import ./vocabulary {
  conjunctions, is_figure, is_helper, is_small_word, lettered_things, prepositions, titles,
}
import ./words { Word, are_in_order, end_by, key_at, span_of, word_set }

const never_last = word_set("e.g i.e vs approx incl excl cf")

const sometimes_last = word_set("""
  jan feb mar apr jun jul aug sep sept oct nov dec mon tue tues wed weds thu thur thurs fri sat sun
  etc a.m p.m inc ltd co no jr sr acct appt asst attn ave avg bldg ch esp est ext fig govt hrs intl
  mgmt mgr mins misc mktg mtg p pp qtr rd ref vol yr
  """)

// These may be last too, or else inside a name, as in "St. Louis".
const in_names = word_set("st mt ft corp dept univ u.s u.s.a u.k u.n e.u")

pub data Sentence { words: List<Word>, begins_line: Bool }

// Each sentence has words, and they all come after those of the sentences before it.
pub spec fn are_apart(all: [Sentence], end: Int) -> Bool {
  (every sentence in all {
    not sentence.words.is_empty() and are_in_order(sentence.words) and end_by(sentence.words, end)
  })
    and every at, sentence in all {
      every earlier in 0..at {
        span_of(all[earlier].words).end <= span_of(sentence.words).start
      }
    }
}

pub fn split(notes: Str, roster: Roster) -> List<Sentence> {
  claim are_apart(result, notes.size)

  all = join_abbreviations(markers.words_without(notes, roster))
  var sentences = List<Sentence>(), start = 0
  while start < all.size {
    invariant are_apart(sentences, notes.size)
    invariant if start < all.size {
      every it in sentences { span_of(it.words).end <= all[start].span.start }
    }

    end = sentence_end(all, start)
    if end > start {
      sentences.push(Sentence {
        words: all[start..end],
        begins_line: key_at(all, start - 1) is "" | "\n",
      })
    }

    start = max(end, start + 1)
  }

  sentences
}

fn sentence_end(all: [Word], start: Int) -> Int {
  var end = start
  while end < all.size and all[end].key != "\n" {
    end += 1
    if not is_stop(all[end - 1]) { continue }

    // Marks that follow a stop go with it, as in `?!` or `."`.
    stop = end - 1
    while all.get(end) is some(next)
        and next.key != "\n"
        and (is_stop(next) or (next.is_mark and touches(all[end - 1], next))) {
      end += 1
    }

    if not is_pause(all, stop, end) {
      return after_cancellation(all, stop + 1) else after_cancellation(all, end) else end
    }
  }

  end
}

// A "(cancelled)" that's added after the stop still ends that sentence, unless it's set out as the
// label of the next.
fn after_cancellation(all: [Word], open: Int) -> Int? {
  close = try cancellations.after_brackets(all, open)
  is_label = key_at(all, close) == ":"
    or (all[open].key == "[" and all[open + 1].is_capitalized and all.get(close)?.is_mark == false)
  if is_label { none } else { words.past(all, close, ["."]) }
}

// A sentence goes on after "(?)", and after dots if the next word has no capital.
fn is_pause(all: [Word], stop: Int, end: Int) -> Bool {
  is_dots = words.after(all, stop, ". .") is not none
  key_at(all, stop - 1) == "(" or (is_dots and all.get(end)?.is_capitalized == false)
}

fn touches(first: Word, second: Word) -> Bool { first.span.end == second.span.start }

// Makes the period of "Dr." or "Jan." a part of its word, so that it ends no sentence.
fn join_abbreviations(all: [Word]) -> List<Word> {
  claim if are_in_order(all) { are_in_order(result) }
  claim every end: Size {
    if end_by(all, end) { end_by(result, end) }
  }

  var joined = List<Word>()
  for at, word in all {
    invariant if are_in_order(all) {
      are_in_order(joined) and end_by(joined, if at > 0 { all[at - 1].span.end } else { 0 })
    }

    if word.key == "." and at > 0 and touches(all[at - 1], word) and is_abbreviation(all, at - 1) {
      joined[joined.size - 1].span.end = word.span.end
    } else {
      joined.push(word)
    }
  }

  joined
}

fn is_abbreviation(all: [Word], at: Int) -> Bool {
  word = all[at]
  next = all.get(at + 2) else return false
  if next.key is "\n" | "." { return false }
  if titles.has(word.key) or never_last.has(word.key) { return true }

  // Initials may label a speaker, as in "D.W. - I'll call".
  if word.is_capitalized and word.key.has('.') and ends_label(next.key) { return true }
  if in_names.has(word.key) and goes_on_with_name(all[at + 2..]) { return true }
  if sometimes_last.has(word.key) or in_names.has(word.key) {
    return not next.is_capitalized or next.key.ends_with("day") or leads_to_date(all, at)
  }

  word.is_capitalized
    and word.key.size == 1
    and word.key != "i"
    and not lettered_things.has(key_at(all, at - 1))
    and not is_between_promises(all, at)
}

// After "the U.S.", neither "Embassy by Friday" nor "Embassy staff?" is a sentence of its own.
fn goes_on_with_name(rest: [Word]) -> Bool {
  if is_small_word(rest[0].key) { return false }
  ending = rest.first_where(word => ends_sentence(word) or is_helper(word))
  if ending is some(mark) and is_question_mark(mark) { return true }
  next = rest.first_where(word => not word.is_capitalized) else return true
  ends_sentence(next) or (prepositions.has(next.key) and next.key != "to")
}

// As the initial is in "Dana will call Sam O. Tom will pay".
fn is_between_promises(all: [Word], at: Int) -> Bool {
  start = all[..at].find_last_where(word => word.is_mark or conjunctions.has(word.key)) else 0
  ends_task = not is_small_word(key_at(all, at - 1))
    and all[start..max(start, at - 2)].any(word => word.key is "will" | "'ll" | "to")
  verb = all[at + 2..].first_where(word => not word.is_capitalized) else return false
  opens_sentence = is_small_word(all[at + 2].key) or verb.key is "will" | "won't"
  ends_task and all[at + 2].is_capitalized and opens_sentence
}

// As the "Fri." does in "Fri. Jan. 22".
fn leads_to_date(all: [Word], at: Int) -> Bool {
  weekday_at(all, at) is not none
    and month_at(all, at + 2) is not none
    and is_figure(key_at(all, words.past(all, at + 3, ["."])))
}
