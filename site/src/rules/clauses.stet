// Finds the parts of a sentence that are shaped like a promise. Whether they are promises is for
// promises.stet to decide.
import ./cues { Cue, cue_at }
import ./date_phrases
import ./deadline_choice
import ./deadlines
import ./lengths
import ./people { Roster }
import ./subjects { Subject }
import ./vocabulary {
  determiners, is_figure, is_gerund, is_joint, is_noun_at, leads_to_clause, prepositions,
  work_verbs,
}
import ./words { Word, key_at }

// A clause runs from `start` up to `end`. The second one in "Dana will call and will write" borrows
// its subject, which then lies before its start.
pub data Clause { start: Size, subject: Subject, cue: Cue, end: Size }

pub fn Clause.has_own_subject(self) -> Bool { @subject.start >= @start }

// Where the promise itself begins, after any words that lead up to it.
pub fn Clause.head(self) -> Int {
  if @has_own_subject() { @subject.start } else { @start }
}

// Its words, without the "and" or the comma that leads on to the next clause.
pub fn Clause.words_in(self, sentence: [Word]) -> [Word] {
  last = sentence[..@end].find_last_where(word => not is_joint(word)) else @cue.verb
  sentence[@start..last + 1]
}

// Its subject comes before its cue, and its cue and its verb are among its own words.
pub spec fn Clause.is_in(self, sentence: [Word]) -> Bool {
  @subject.is_in(sentence)
    and @subject.end <= @cue.start
    and @start <= @cue.start < @cue.verb < @end <= sentence.size
}

pub spec fn are_apart(all: [Clause]) -> Bool {
  every at, clause in all {
    every earlier in 0..at { all[earlier].end <= clause.start }
  }
}

pub fn find(sentence: [Word], roster: Roster) -> List<Clause> {
  claim are_apart(result) and every clause in result { clause.is_in(sentence) }
  claim every clause in result { clause.subject.has_no_guess(sentence, roster) }

  var found = List<Clause>(), at = 0
  var topic: Subject? = none
  while at < sentence.size {
    invariant are_apart(found) and every clause in found { clause.is_in(sentence) }
    invariant if found.last() is some(last) { last.cue.verb < at }
    invariant every clause in found { clause.subject.has_no_guess(sentence, roster) }
    invariant if topic is some(someone) { someone.has_no_guess(sentence, roster) }

    floor = if found.last() is some(last) { last.cue.verb + 1 } else { 0 }
    subject = subject_at(sentence, at, floor, roster)
    if (full_clause(sentence, subject, floor, roster) else borrowing_clause(sentence, at, topic))
        is some(clause) {
      if not found.is_empty() { found[found.size - 1].end = clause.start }
      at = clause.cue.verb + 1
      topic = clause.subject
      found.push(clause)
    } else if subject is some(someone) {
      if takes_over(sentence, at, topic is none) { topic = someone }
      at = someone.mentions[0].end
    } else {
      at += 1
    }
  }

  found
}

// Whether whoever is named at `at` is now the one that the sentence is about.
fn takes_over(sentence: [Word], at: Int, is_first: Bool) -> Bool {
  if at == 0 or sentence[at - 1].is_mark { return is_first or key_at(sentence, at - 1) != "," }
  key_at(sentence, at - 1) is "but" | "so" | "said" | "says" | "that"
    or words.after(sentence, at - 2, ", and") is not none
}

// `floor` is where the task of the clause before begins, or 0 if there's none.
fn subject_at(sentence: [Word], at: Int, floor: Int, roster: Roster) -> Subject? {
  if is_only_asked(sentence, at, roster) { return none }

  // In "Dana will call Sam and Priya will write", Sam is the one who's called.
  is_object =
    prepositions.has(key_at(sentence, at - 1)) or (floor > 0 and not begins_afresh(sentence, at))
  if is_object { return subjects.lone_subject_at(sentence, at, roster) }
  if subjects.unsettled_subject_at(sentence, at, roster) is some(subject)
      and opens_phrase(sentence, at) {
    return subject
  }

  subjects.subject_at(sentence, at, roster)
}

const requesting_verbs = words.word_set("""
  ask asks asked asking tell tells told telling remind reminds reminded reminding
  """)

// Whether `at` is among the people of "ask Priya and Tom to call", who have promised nothing.
fn is_only_asked(sentence: [Word], at: Int, roster: Roster) -> Bool {
  if key_at(sentence, at - 1) is not "and" | "or" | "," | "&" | "+" | "/" | "@" { return false }
  verb = sentence[..at].find_last_where(word => requesting_verbs.has(word.key)) else return false

  // "Dana to tell the staff and Tom to call" is more likely to be two promises.
  takes_nouns = key_at(sentence, verb - 1) != "to"
  first = words.past(sentence, verb + 1, ["both", "either"])
  var end = after_asked(sentence, first, takes_nouns, roster) else return false
  var count = 1
  while words.after_any(sentence, end, [", and", ", or", ",", "and", "or", "&", "+", "/"])
        is some(next)
      and after_asked(sentence, next, takes_nouns, roster) is some(further) {
    (end, count) = (further, count + 1)
  }

  // So is "Dana to ask Priya, and Tom to call".
  is_list = count > 2 or not sentence[first..end].any(word => word.key == ",")
  at < end and is_list and key_at(sentence, cues.past_asides(sentence, end)) == "to"
}

// Steps over one of those who are asked, such as "Priya", "me" or "the new vendor".
fn after_asked(sentence: [Word], at: Int, takes_nouns: Bool, roster: Roster) -> Int? {
  if subjects.mention_at(sentence, at, roster) is some(mention) {
    return if mention.naming is :outright(:everyone) { none } else { mention.end }
  }

  start = if determiners.has(key_at(sentence, at)) { at + 1 } else { at }
  var end = start
  while takes_nouns and is_noun_at(sentence, end) and deadlines.deadline_at(sentence, end) is none {
    end += 1
  }

  if end > start {
    end
  } else {
    words.after_any(sentence, at, ["me", "him", "her", "us", "them"])
  }
}

fn opens_phrase(sentence: [Word], at: Int) -> Bool {
  before = sentence.get(at - 1) else return true
  before.is_mark or is_joint(before) or leads_to_clause(before) or is_deadline(sentence[..at])
}

fn begins_afresh(sentence: [Word], at: Int) -> Bool {
  before = sentence[at - 1]
  if before.key is "," | "and" {
    return not sentence[at - 2].is_capitalized
      or deadlines.deadline_at(sentence, at - 2) is not none
  }

  is_joint(before) or leads_to_clause(before)
}

fn full_clause(sentence: [Word], found: Subject?, floor: Int, roster: Roster) -> Clause? {
  claim if result is some(clause) and found is some(subject) and subject.is_in(sentence) {
    clause.is_in(sentence) and clause.start >= floor and clause.subject == subject
  }

  subject = try found
  is_left_out = words.after_any(sentence, subject.start - 2, [
    "everyone but", "everybody but", "all but",
  ]) is not none
  if is_left_out or prepositions.has(key_at(sentence, subject.start - 1)) { return none }
  cue = try cue_at(sentence, subject.end)
  if cue.tone is :terse and not is_shorthand(sentence, subject, cue) { return none }

  // "Someone (was “she”)" may promise whatever "she" could.
  is_person = is_known(subject) or subjects.has_stand_in(sentence[subject.start..subject.end])
  has_verb = is_work(sentence, cue)
    or (is_person and match cue.tone {
      :firm => true
      :terse => sentence[cue.start].key == "to"
        and may_be_verb(sentence, cue, roster)
        and not may_end_objects(sentence, subject, floor, roster)
      :tentative => false
    })

  if not has_verb { return none }
  start = if floor == 0 { 0 } else { try later_start(sentence, floor, subject.start) }
  Clause { start, subject, cue, end: sentence.size }
}

pub fn is_work(sentence: [Word], cue: Cue) -> Bool { work_verbs.has(sentence[cue.verb].key) }

// These may follow the "to" of a journey or a handover, and are no small words.
const not_verbs = words.word_set("""
  any another other either several many few next last half twenty thirty hundred everything
  anyone anybody yesterday here over under between
  """)

// Whatever follows "Dana to" is a verb, unless it's clearly a name, a number, a day or a thing.
fn may_be_verb(sentence: [Word], cue: Cue, roster: Roster) -> Bool {
  (verb, next) = (sentence[cue.verb], cue.verb + 1)

  // The Italy of "Dana to Italy next week" has been stepped over, as if it were an adverb.
  looks_like_name = verb.is_capitalized
    or sentence[cue.start + 1].is_capitalized
    or subjects.mention_at(sentence, cue.verb, roster) is not none

  // An object tells "Dana to mark the papers" from a handover to Mark.
  has_object = (key_at(sentence, next) is "the" | "a" | "an" | "our" | "it" | "them" | "up"
      or (not verb.is_capitalized and sentence.get(next)?.is_capitalized == true))
    and deadlines.deadline_at(sentence, next) is none
  is_plural = verb.key.ends_with("s") and not ["ss", "us"].any(ending => verb.key.ends_with(ending))
  (has_object or not (looks_like_name or is_plural))
    and not (is_gerund(verb) or verb.is_initials or not_verbs.has(verb.key))
    and not (is_figure(verb.key) or lengths.number_words.has(verb.key))
    and date_phrases.day_at(sentence, cue.verb) is none
    and key_at(sentence, next) != "'s"
}

// As Tom does in "Dana will meet Priya and Tom to agree a date". After another "Dana to", he's more
// likely to be the next owner.
fn may_end_objects(sentence: [Word], subject: Subject, floor: Int, roster: Roster) -> Bool {
  if key_at(sentence, subject.start - 1) is not "and" | "or" | "&" { return false }
  other = subjects.lone_subject_at(sentence, subject.start - 2, roster) else return false
  is_known(other)
    and (key_at(sentence, floor - 2) != "to"
      or key_at(sentence, other.start - 1) is "with" | "meet")
}

pub fn is_known(subject: Subject) -> Bool {
  subject.mentions.any(
    it => it.naming is :i | :he_or_she | :outright(:attendee(_) | :ambiguous(_) | :everyone)
  )
}

// These open a sentence with a capital and a "to", as a name would.
const false_names = words.word_set("""
  happy glad good great nice time ok okay hard easy best better important ready keen safe decided
  plan plans aim goal want try option idea
  """)

// "Dana to call" is a promise, unlike "we asked Dana to call" or "Dana: review went well".
fn is_shorthand(sentence: [Word], subject: Subject, cue: Cue) -> Bool {
  if sentence.get(subject.start - 1) is some(before) and not (before.is_mark or is_joint(before)) {
    return false
  }

  is_stranger = subject.mentions.all(it => it.naming is :outright(:stranger))
  if sentence[cue.start].key == "to" {
    return not (is_stranger and false_names.has(sentence[subject.start].key))
  }

  reads_as_task = determiners.has(key_at(sentence, cue.verb + 1))
    or deadline_choice.find(sentence, cue.verb + 1) is not none
  reads_as_task and not is_stranger
}

fn borrowing_clause(sentence: [Word], at: Int, topic: Subject?) -> Clause? {
  if key_at(sentence, at - 1) is not "and" | "but" | "then" | "so" | "," { return none }
  subject = try topic

  // The Will of "Dana and Will review it" is a name, so it can't be the cue too.
  if subject.end > at { return none }
  cue = try cue_at(sentence, at)
  if cue.tone is :terse or not is_work(sentence, cue) { return none }
  Clause { start: at, subject, cue, end: sentence.size }
}

// Where a clause starts that follows another. It's none if it's only a part of that one's task, as
// in "Dana will confirm that Sam will come".
fn later_start(sentence: [Word], floor: Int, subject: Int) -> Int? {
  claim if result is some(start) { floor < start <= subject }

  start = 1 + try last_joint(sentence[..subject], floor)
  if preamble_start(sentence[..subject], floor) is some(preamble) { return preamble }
  if start == subject { return start }
  first = sentence[start].key
  if first == "that"
      and start + 1 == subject
      and not sentence[floor..start].any(word => word.key == "that") {
    return start
  }

  continues_task =
    work_verbs.has(first) or determiners.has(first) or first is "which" | "who" | "what"
  if continues_task and not is_deadline(sentence[start..subject]) { none } else { start }
}

fn last_joint(before: [Word], floor: Int) -> Int? {
  for at in reverse floor..before.size {
    if is_joint(before[at]) and not is_inside_day(before, at) { return at }
  }

  none
}

// No clause begins at the comma of "Friday, 1/22".
fn is_inside_day(sentence: [Word], at: Int) -> Bool {
  for start in reverse 0..at {
    if is_joint(sentence[start]) { break }
    if date_phrases.day_at(sentence, start) is some(day) and day.end > at { return true }
  }

  false
}

// Finds the "two days later," of "…, and two days later, I'll review it".
fn preamble_start(before: [Word], floor: Int) -> Int? {
  end = if before[before.size - 1].key == "," { before.size - 1 } else { before.size }
  for joint in reverse floor..end {
    if is_joint(before[joint])
        and before[joint].key != ","
        and is_deadline(before[joint + 1..end])
        and not is_inside_day(before, joint) {
      return joint + 1
    }
  }

  none
}

fn is_deadline(words: [Word]) -> Bool { deadlines.deadline_at(words, 0)?.end == words.size }
