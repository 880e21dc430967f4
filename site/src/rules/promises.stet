// Decides which clauses are promises. Every action is made from a Promise, and only this file can
// make one.
import ./clauses { Clause }
import ./deadlines
import ./punctuation { is_question_mark }
import ./questions
import ./vocabulary { doubts, hedges, is_adverb, is_joint, is_negation, pronouns, work_verbs }
import ./words { Word, are_in_order, key_at, word_set }

pub type Promise { pub readonly sentence: Frozen<List<Word>>, pub readonly clause: Clause }
  claim are_in_order(@sentence) and @clause.is_in(@sentence)
  // A question is never a promise.
  claim every word in @sentence { not is_question_mark(word) }
  // Nor is anything with a negation between its owner and its verb.
  claim every at, word in @sentence {
    if @clause.head() <= at <= @clause.cue.verb { not is_negation(word) }
  }

// The harm itself, without the word lists that the claims above share with the code: nobody is
// given work that they were only asked about, or that the notes say they won't do.
pub proof fn nobody_is_held_to_a_refusal(promise: Promise, at: Size) {
  require at < promise.sentence.size
  claim promise.sentence[at].key != "?"
  claim if promise.clause.head() <= at <= promise.clause.cue.verb {
    promise.sentence[at].key is not "not" | "never" | "no" | "won't" | "isn't" | "cannot"
  }
}

// Why a clause isn't a promise.
pub table Objection | label: Str {
  question          | "a question"
  negated           | "negated"
  tentative         | "only a maybe"
  cancelled         | "cancelled"
}

pub type Verdict = promise(Promise) | left_out(Clause, Objection)

pub spec fn Verdict.is_on(self, judged: Clause, sentence: [Word]) -> Bool {
  match self {
    :promise(promise) => promise.clause == judged and promise.sentence[..] == sentence
    :left_out(clause, _) => clause == judged
  }
}

pub fn judge(sentence: [Word], found: [Clause]) -> List<Verdict> {
  proved require are_in_order(sentence) and every clause in found { clause.is_in(sentence) }
  claim result.size == found.size
  claim every at, verdict in result { verdict.is_on(found[at], sentence) }

  shared = Frozen.of<List<Word>>(sentence)
  var verdicts = List<Verdict>()
  var shadow: Objection? = none
  var is_still_asking = false
  for clause in found {
    is_asked = questions.is_left_open(sentence[..clause.head()])
      or is_inverted(sentence, clause.head())
      or (is_still_asking and adds_to_question(sentence, clause))

    // "…how soon we could start and Dana will send it" has moved on from what could be.
    is_still_asking = is_asked and clause.cue.tone is not :tentative

    // "I don't think" covers both halves of "I don't think Dana will call and Sam will write".
    shadow = objection_in_lead_up(sentence[clause.start..clause.head()])
      else if is_joined_closely(sentence, clause) { shadow } else { none }
    is_question = is_asked
      or questions.is_labeled(sentence, clause)
      or opens_as_question(sentence, found[0].head())
      or ends_as_question(sentence)
    objection = if is_question {
      Objection.question
    } else {
      shadow else objection_within(sentence, clause)
    }

    verdicts.push(verdict_on(shared, clause, objection))
  }

  verdicts
}

fn verdict_on(
  sentence: Frozen<List<Word>>,
  clause: Clause,
  other_objection: Objection?,
) -> Verdict {
  proved require are_in_order(sentence) and clause.is_in(sentence)
  claim result.is_on(clause, sentence)

  if sentence.any(is_question_mark) { return :left_out(clause, :question) }
  if sentence[clause.head()..clause.cue.verb + 1].any(is_negation) {
    return :left_out(clause, :negated)
  }

  if other_objection is some(objection) { return :left_out(clause, objection) }
  :promise(Promise { sentence, clause })
}

// Whether the statement that opens at `head` is made outright, as far as the words around it show.
pub fn is_stated(sentence: [Word], head: Int) -> Bool {
  lead_up = sentence[..head]
  objection_in_lead_up(lead_up) is none
    and not (questions.is_left_open(lead_up) or questions.has_label(lead_up))
    and not (is_inverted(sentence, head) or opens_as_question(sentence, head))
    and not ends_as_question(sentence)
}

// These come before their subject in a question, as in "Can Dana…".
const inverting_verbs = word_set("""
  will won't can can't could would should shall do does did don't doesn't didn't is isn't are aren't
  """)

const asking_words = word_set("who what when where why how")

// A question can be told by how it opens, as in "Can Dana…", before its question mark is typed.
fn opens_as_question(sentence: [Word], subject: Int) -> Bool {
  for at, word in sentence[..subject] {
    if at > 0 and not sentence[at - 1].is_mark { continue }
    next = sentence[at + 1]
    if word.key is "q" | "question" and next.key == ":" { return true }
    if asking_words.has(word.key) and inverting_verbs.has(next.key) { return true }
    if inverting_verbs.has(word.key)
        and (at + 1 == subject or next.is_capitalized or pronouns.has(next.key)) {
      return true
    }
  }

  false
}

// As in "Has Dana…" or "So is the plan that Dana…". Notes drop their subjects, so these words only
// ask something if they run straight on, as those of "Was Friday, Dana will…" don't.
fn is_inverted(sentence: [Word], subject: Int) -> Bool {
  phrase = after_last(sentence[..subject], word => word.is_mark)
  at = words.past(phrase, 0, ["so", "and", "but"])
  verb = key_at(phrase, at).trim_suffix("n't")
  if verb is not "am" | "is" | "are" | "was" | "were" | "has" | "have" | "does" | "did"
      or phrase[at..].any(is_joint) {
    return false
  }

  next = phrase.get(at + 1) else return true
  next.is_capitalized
    or pronouns.has(next.key)
    or next.key is "the" | "our" | "anyone" | "anybody" | "everyone"
}

// As in "…, won't she" or "…, right".
fn ends_as_question(sentence: [Word]) -> Bool {
  match after_last(sentence, word => word.key == ",").filter(word => not word.is_mark) {
    [tag] => tag.key == "right"
    [verb, pronoun] =>
      inverting_verbs.has(verb.key) and pronouns.has(pronoun.key) and pronoun.key != "it"
    else => false
  }
}

fn is_joined_closely(sentence: [Word], clause: Clause) -> Bool {
  match key_at(sentence, clause.start - 1) {
    "or" | "nor" => true
    _ if key_at(sentence, clause.start) == "that" => true
    "and" => key_at(sentence, clause.start - 2) != ","
    else => false
  }
}

// As in "…how soon Dana will send it and Priya will read it", but not "…and Priya agreed to check".
fn adds_to_question(sentence: [Word], clause: Clause) -> Bool {
  is_joined_closely(sentence, clause)
    and clause.head() == clause.start
    and not is_past_cue(sentence[clause.cue.start])
}

fn is_past_cue(word: Word) -> Bool {
  word.key is "agreed" | "promised" | "offered" | "volunteered"
}

fn objection_in_lead_up(lead_up: [Word]) -> Objection? {
  near = after_last(lead_up, is_joint)
  last = key_at(near, near.size - 1)
  is_asked = near.any(word => word.key is "asked" | "asks" | "wonder" | "wonders" | "wondered")
  if near.any(word => word.key == "whether")
      or asking_words.has(last)
      or (is_asked and last == "if") {
    return :question
  }

  if near.any(word => is_negation(word) or doubts.has(word.key)) or denies_what_follows(lead_up) {
    return :negated
  }

  if near.any(word => hedges.has(word.key)) or last is "if" | "unless" | "assuming" {
    :tentative
  } else {
    none
  }
}

const beliefs = word_set(
  "think believe expect say said sure certain true agreed confirmed promise promised guarantee"
)

// "It isn't ready and Dana will fix it" is a promise. But "I don't think" reaches past an "and",
// and "it isn't true that" reaches past a remark in commas too.
fn denies_what_follows(lead_up: [Word]) -> Bool {
  var is_denied = false, is_in_remark = false
  for at, word in lead_up {
    if doubts.has(word.key)
        or (beliefs.has(word.key) and lead_up[max(0, at - 3)..at].any(is_negation)) {
      is_denied = true
    } else if word.key == "," and (is_in_remark or key_at(lead_up, at - 1) is "that" | "think") {
      is_in_remark = not is_in_remark
    } else if is_joint(word) and word.key is not "and" | "or" | "nor" | ":" | "(" {
      is_denied = false
    }
  }

  is_denied or key_at(lead_up, lead_up.size - 1) == "nor"
}

fn after_last(all: [Word], is_divider: fn(Word) -> Bool) -> [Word] {
  if all.find_last_where(is_divider) is some(at) { all[at + 1..] } else { all }
}

fn objection_within(sentence: [Word], clause: Clause) -> Objection? {
  subject = sentence[clause.subject.start..clause.subject.end]
  if subject.any(is_negation)
      or negates_itself(sentence[clause.cue.verb..clause.end])
      or is_withdrawn(sentence[clause.cue.start..clause.end]) {
    return :negated
  }

  is_hedged = sentence[clause.head()..clause.cue.verb].any(word => hedges.has(word.key))
  if is_hedged or clause.cue.tone is :tentative { :tentative } else { none }
}

const idioms: [Str] = [
  "no later than", "not later than", "no earlier than", "not before", "no matter", "no rush",
  "not to",
]

// As in "send no report", "do nothing" and "refuse to sign", but not "reply no later than Friday".
fn negates_itself(task: [Word]) -> Bool {
  [verb, next, ..] = task else return false
  if verb.key is "refuse" | "decline" | "fail" | "forget" and next.key == "to" { return true }
  if verb.key is "ensure" | "check" | "verify" | "confirm" { return false }

  // A word that isn't a known verb may begin an aside, as in "will sure enough not send it".
  var reach = if work_verbs.has(verb.key) and not next.is_capitalized { 2 } else { 3 }
  if deadlines.deadline_at(task, 0) is some(day) { reach = day.end + 1 }
  for at, word in task {
    // "Report weekly not daily" only says how.
    is_contrast = word.key == "not" and at > 1 and work_verbs.has(verb.key)
    if at >= reach or is_joint(word) or is_contrast { return false }
    if is_adverb(word) or word.key is "out" | "up" | "off" | "over" | "back" { reach += 1 }
    if word.key is "no" | "not" | "never" | "none" | "nothing" | "nobody" | "neither" {
      return words.after_any(task, at, idioms) is none
    }
  }

  false
}

// As in "agreed to send it, but now she won't".
fn is_withdrawn(promised: [Word]) -> Bool {
  turn = promised.find_last_where(word => word.key == "but") else return false
  rest = promised[turn + 1..].filter(word => not word.is_mark)
  promised[..min(3, turn)].any(is_past_cue)
    and rest.any(is_negation)
    and rest.all(word => withdrawal_words.has(word.key))
}

// "Didn't" isn't one, since that work is still to be done.
const withdrawal_words = word_set("""
  i he she we they now won't wont can't cant cannot will can not no longer any more anymore after all
  """)
