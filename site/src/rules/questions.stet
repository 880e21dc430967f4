// Recognizes the questions that are worded as statements, because they're reported or have a label.
import ./clauses { Clause }
import ./deadlines
import ./punctuation { ends_label, is_dash, is_emphasis }
import ./vocabulary { determiners, is_figure, is_joint, is_noun_at, prepositions }
import ./words { Word, key_at, word_set }

const inquiries = word_set("""
  ask asks asked asking wonder wonders wondered wondering query queries queried question questions
  questioned inquired enquired know unclear curious
  """)

const question_words = word_set("who whom whose what which when where why how whether")

// Whether these words leave a question open, as "Tom asked how soon" does.
pub fn is_left_open(before: [Word]) -> Bool {
  (start, phrase) = last_phrase(before)
  inquiry = phrase.find_where(word => inquiries.has(word.key))
    else return opens_by_asking(phrase, before[..start])
  rest = phrase[inquiry + 1..]
  asked =
    rest.find_where(word => question_words.has(word.key) or word.key == "if") else return false

  // In "Since Tom asked how it works Dana will explain", the question is over.
  is_reason =
    phrase[0].key is "since" | "as" | "after" | "when" or key_at(before, start - 1) == "because"
  not (is_reason and has_own_clause(rest[asked..])) and not refers_back(rest, asked)
}

// As in "the figures which Dana will send", or "the vendor who said".
fn refers_back(phrase: [Word], at: Int) -> Bool {
  determiners.has(key_at(phrase, at - 2))
    and (phrase[at].key[..], key_at(phrase, at + 1)) is ("which", "") | ("who", "said" | "says")
}

// As in "How soon Dana will pay is unclear", or "Tom asked about the hall and by what date".
fn opens_by_asking(phrase: [Word], earlier: [Word]) -> Bool {
  // "The budget, which Dana will send" asks nothing.
  joint = key_at(earlier, earlier.size - 1)
  is_aside = joint is "," | "(" or is_dash(joint)
  if is_aside and not inquiries.has(key_at(earlier, earlier.size - 2)) { return false }
  has_asked = earlier.any(word => inquiries.has(word.key))
  at = if has_asked and prepositions.has(key_at(phrase, 0)) { 1 } else { 0 }
  next = key_at(phrase, at + 1)
  not has_own_clause(phrase) and match key_at(phrase, at) {
    "when" | "where" => next is "exactly" | "precisely" | "roughly"
    "which" => next is not "" | "means" | "meant"
    else => question_words.has(key_at(phrase, at))
  }
}

fn has_own_clause(phrase: [Word]) -> Bool {
  phrase.any(
    word => word.key is "it" | "we" | "they" | "is" | "'s" | "are" | "was" | "were" | "happened"
  )
}

// Where the words since the last joint begin, and those words without any remarks.
fn last_phrase(before: [Word]) -> (Int, List<Word>) {
  var start = before.size, kept = List<Word>()
  while start > 0 {
    if remark_start(before[..start]) is some(open) {
      start = open
    } else if is_joint(before[start - 1]) and not joins_nouns(before, start - 1) {
      break
    } else {
      start -= 1
      kept.push(before[start])
    }
  }

  (start, kept.reversed())
}

// Where a remark such as "(if any)" or ", realistically," opens, if these words end with one.
fn remark_start(before: [Word]) -> Size? {
  last = before.size - 1
  if before[last].key == ")" { return before.find_last_where(word => word.key == "(") }
  if before[last].key != "," { return none }
  open = try before[..last].find_last_where(is_joint)
  first = before[open + 1].key
  is_remark = first.ends_with("ly") or first is "if" | "as" | "in" | "given"
  if before[open].key == "," and is_remark { open } else { none }
}

// The "and" of "how soon the vendor and Dana", "asked Al and Sam how soon" or "which food and
// drink".
fn joins_nouns(before: [Word], at: Int) -> Bool {
  // Whoever follows an "or" is another choice in the same question.
  if before[at].key == "or" and at + 1 == before.size { return true }
  if before[at].key is not "and" | "or" or at < 2 or before[at - 1].key.ends_with("ed") {
    return false
  }

  next = before.get(at + 1)
    else return (determiners.has(before[at - 2].key) or before[at - 2].key == "of")
      and key_at(before, at - 3) is "when" | "which" | "whether" | "soon" | "often" | "exactly"

  if next.is_capitalized {
    return question_words.has(key_at(before, words.past(before, at + 2, ["by", "to"])))
  }

  before[at - 2].key is "which" | "what" | "whose" | "many" | "much"
    and is_noun_at(before, at + 1)
    and deadlines.deadline_at(before, at + 1) is none
}

// Whether a label such as "Open question:" covers this clause.
pub fn is_labeled(sentence: [Word], clause: Clause) -> Bool {
  before = sentence[..clause.head()]
  for at in reverse 0..before.size {
    if after_label(before, at) is some(end) { return not has_turned(before[end..], clause) }
  }

  // It may come last, as in "Dana to call (open question)".
  last = sentence[..clause.end].find_last_where(word => not word.is_mark) else return false
  words.after(sentence, last - 1, "open question") is not none and sentence[last - 2].is_mark
}

pub fn has_label(before: [Word]) -> Bool {
  for at in 0..before.size {
    if after_label(before, at) is not none { return true }
  }

  false
}

// Whether the sentence leaves its question between the label and this clause.
fn has_turned(between: [Word], clause: Clause) -> Bool {
  // "Who pays, Dana to check" is a whole question, and then a promise.
  if question_words.has(key_at(between, 0)) { return between.any(is_joint) }

  for at, word in between {
    if word.key is ";" | "so" | "but" | "answer" or is_dash(word.key) { return true }

    // ", and Priya to call" only goes on with a list.
    if words.after(between, at, ", and") is not none and clause.cue.tone is not :terse {
      return true
    }
  }

  false
}

// "Survey questions" and "No questions" are other kinds of heading.
const kinds_of_question = word_set("""
  open outstanding unresolved unanswered remaining pending key main big quick follow-up further
  other another one a an the still next last final
  """)

// Where the label ends that has its "question" at `at`.
fn after_label(before: [Word], at: Int) -> Int? {
  if before[at].key is not "question" | "questions" | "q" | "query" { return none }
  start = before[..at].find_last_where(word => word.is_mark).map(mark => mark + 1) else 0
  kind = if key_at(before, start + 1) == "'s" and start < at { start + 2 } else { start }
  if not before[kind..at].all(word => kinds_of_question.has(word.key)) { return none }
  close = at + try before[at..].find_where(
    word => word.is_mark and word.key != "#" and not is_emphasis(word.key)
  )
  next = before[at + 1]
  is_label = (ends_label(before[close].key) or before[close].key is ")" | "]")
    and (next.is_mark or is_figure(next.key) or prepositions.has(next.key))
  if is_label { close + 1 } else { none }
}
