// Finds the words that stand for an attendee as initials. Their keys keep their capitals, so every
// later reader takes "SO" for a name, and none takes it for "so".
import ./cues { cue_at }
import ./date_phrases { after_time_of_day }
import ./deadlines
import ./people { Roster }
import ./punctuation { ends_sentence }
import ./spans { Span }
import ./subjects
import ./vocabulary {
  is_figure, is_helper, is_joint, is_noun_at, is_past, lettered_things, pronouns, titles,
  work_verbs,
}
import ./words { Word, are_in_order, end_by, key_at }

// The words of `text`, with initials told from the rest.
pub fn split(text: Str, roster: Roster) -> List<Word> { among(words.split(text), text, roster) }

// The same, for `all` the words of `text` that are to be read.
pub fn among(all: [Word], text: Str, roster: Roster) -> List<Word> {
  claim if are_in_order(all) { are_in_order(result) }
  claim if end_by(all, text.size) { end_by(result, text.size) }

  // A word is only read in a new way if it's written as an attendee's initials.
  claim result.size == all.size and every at, word in all {
    result[at] == word or (roster.are_initials(word, text) and result[at] == word.as_initials())
  }

  List.filled_by(all.size, at => {
    is_person = roster.are_initials(all[at], text) and not has_other_sense(all, at, roster)
    if is_person { all[at].as_initials() } else { all[at] }
  })
}

// No later sentence has a say, since a follow-up has to read a line alone as it does among others.
fn has_other_sense(all: [Word], at: Int, roster: Roster) -> Bool {
  said = all[..at + (all[at..].find_where(ends_sentence) else (all.size - at))]
  is_thing(said, at) or is_time(said, at, roster) or is_stressed(said, at, roster)
}

// Whether the words in `span` are just someone's initials, as "DW" and "@DW" are.
pub fn are_at(span: Span, all: [Word]) -> Bool {
  all.filter(word => span.covers(word.span) and word.key != "@") is [only] and only.is_initials
}

// No name stands where the "PR" of "the PR agency" or of "Dana's PR" does.
fn is_thing(all: [Word], at: Int) -> Bool {
  // Read as a word, the "SO" of "send the SO report" would end its task.
  if all[at].key == "so" and is_noun_at(all, at + 1) { return false }
  match key_at(all, at - 1) {
    "the" | "an" | "my" | "our" | "your" | "his" | "their" | "its" => true
    "a" => not lettered_things.has(key_at(all, at - 2))
    "'s" => is_noun_at(all, at - 2)
    else => false
  }
}

// As in "10 AM", "pay on Friday AM" or "5pm PT", but not "By January 10 AM will pay".
fn is_time(all: [Word], at: Int, roster: Roster) -> Bool {
  is_half_of_day = all[at].key is "am" | "pm"
  has_cue = cue_at(all, at + 1)?.tone is some(:firm | :tentative)
  if is_half_of_day and is_hour(all, at - 1) { return not (has_cue and is_numbered(all, at - 2)) }
  follows_time = if is_half_of_day {
    is_figure(key_at(all, at - 1)) or date_phrases.day_at(all, at - 1) is not none
  } else {
    after_time_of_day(all, at - 1) == at + 1 or after_time_of_day(all, at - 2) == at + 1
  }

  if not follows_time or has_cue { return false }
  is_in_task(all, at)
    or (is_half_of_day and precedes_lone_owner(all, at, roster))
    or not (is_half_of_day or key_at(all, at + 1) is "and" | "or" | "/" | "&" | "+" | ":")
}

// "AM, Tom will" is no list of owners, unlike "AM, Tom to" and "AM, Dana and Tom will".
fn precedes_lone_owner(all: [Word], at: Int, roster: Roster) -> Bool {
  key_at(all, at + 1) == ","
    and subjects.mention_at(all, at + 2, roster) is some(owner)
    and cue_at(all, owner.end)?.tone is some(:firm)
}

// As in "ten", "10:30" or "9-10". That of "January 10" is a day, but not in "8 January 10 AM".
pub fn is_hour(all: [Word], at: Int) -> Bool {
  key = key_at(all, at)
  if deadlines.number_words.has(key) { return true }
  if not is_figure(key) or key.ends_with("m") { return false }
  if key.has(':') { return true }
  is_day = date_phrases.month_at(all, at - 1) is not none
    and not (is_figure(key_at(all, at - 2)) or key_at(all, at - 2) == "of")
  (first, last) = key.cut('-')
  not is_day and (last else first).cut('.').0.to_int() is some(0..=12)
}

// As in "In phase 2 AM will pay".
fn is_numbered(all: [Word], at: Int) -> Bool {
  lettered_things.has(key_at(all, at)) or key_at(all, at) is "item" | "action" | "step" | "week"
}

// Whether a cue such as "will" comes earlier in this word's phrase.
fn is_in_task(all: [Word], at: Int) -> Bool {
  for earlier in reverse 0..at {
    if is_joint(all[earlier]) or ends_sentence(all[earlier]) { break }
    if cue_at(all, earlier) is not none { return true }
  }

  false
}

// Whether it's an ordinary word in capitals, as in "I AM going to pay BY Friday".
fn is_stressed(all: [Word], at: Int, roster: Roster) -> Bool {
  match all[at].key {
    "no" => is_negating(all, at)
    "am" => key_at(all, at - 1) == "i" or (opens_phrase(all, at) and leads_to_subject(all, at))
    "is" if cue_at(all, at) is not none and subjects.mention_at(all, at - 1, roster) is not none =>
      true
    "so" | "is" | "do" => opens_phrase(all, at) and leads_to_subject(all, at)
    "or" | "if" => leads_to_subject(all, at)
    "to" => work_verbs.has(key_at(all, at + 1))
    "by" | "on" | "in" | "at" => deadlines.deadline_at(all, at) is not none
    key => titles.has(key) and leads_to_subject(all, at)
  }
}

fn opens_phrase(all: [Word], at: Int) -> Bool { all.get(at - 1)?.is_mark != false }

// A name or a pronoun comes next, and not the "WILL" or the "AND" that may follow an owner.
fn leads_to_subject(all: [Word], at: Int) -> Bool {
  next = all.get(at + 1) else return false
  (next.is_capitalized or pronouns.has(next.key))
    and next.key is not "and" | "or"
    and cue_at(all, at + 1) is none
}

// A negated promise is never an action, so "NO need to call" and "send NO report" keep their "no".
fn is_negating(all: [Word], at: Int) -> Bool {
  if not is_noun_at(all, at + 1) or is_helper(all[at + 1]) { return false }
  is_verb = is_past(all[at + 1])
    or all[at + 1].key is "agrees" | "intends" | "needs" | "going" | "says" | "spoke"
  is_subject = is_verb and (key_at(all, at - 1) == "that" or not is_in_task(all, at))
  not is_subject
    and deadlines.deadline_at(all, at + 1) is none
    and key_at(all, at - 1) is not "after" | "before" | "once" | "when" | "as"
}
