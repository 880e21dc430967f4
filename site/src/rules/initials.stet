// Finds the words that stand for an attendee as initials. Their keys keep their capitals, so every
// later reader takes "SO" for a name, and none takes it for "so".
import ./cues { cue_at, is_in_task }
import ./deadlines
import ./people { Roster }
import ./punctuation { ends_sentence }
import ./spans { Span }
import ./subjects
import ./times_of_day
import ./vocabulary {
  is_helper, is_noun_at, is_past, lettered_things, pronouns, titles, work_verbs,
}
import ./words { Word, are_in_order, end_by, key_at }

// The words of `text`, with initials told from the rest.
pub fn split(text: Str, roster: Roster) -> List<Word> { among(words.split(text), text, roster) }

// The same, for `all` the words of `text` that are to be read.
pub fn among(all: [Word], text: Str, roster: Roster) -> List<Word> {
  claim if are_in_order(all) { are_in_order(result) }
  claim if end_by(all, text.size) { end_by(result, text.size) }

  // A word is only read in a new way if it's written as an attendee's initials.
  claim result.size == all.size and every at, word in all {
    result[at] == word or (roster.are_initials(word, text) and result[at] == word.as_initials())
  }

  List.filled_by(all.size, at => {
    is_person = roster.are_initials(all[at], text) and not has_other_sense(all, at, roster)
    if is_person { all[at].as_initials() } else { all[at] }
  })
}

// No later sentence has a say, since a follow-up has to read a line alone as it does among others.
fn has_other_sense(all: [Word], at: Int, roster: Roster) -> Bool {
  said = all[..at + (all[at..].find_where(ends_sentence) else (all.size - at))]
  is_thing(said, at)
    or times_of_day.are_capitals_of_time(said, at, roster)
    or is_stressed(said, at, roster)
}

// Whether the words in `span` are just someone's initials, as "DW" and "@DW" are.
pub fn are_at(span: Span, all: [Word]) -> Bool {
  all.filter(word => span.covers(word.span) and word.key != "@") is [only] and only.is_initials
}

// No name stands where the "PR" of "the PR agency" or of "Dana's PR" does.
fn is_thing(all: [Word], at: Int) -> Bool {
  // Read as a word, the "SO" of "send the SO report" would end its task.
  if all[at].key == "so" and is_noun_at(all, at + 1) { return false }
  match key_at(all, at - 1) {
    "the" | "an" | "my" | "our" | "your" | "his" | "their" | "its" => true
    "a" => not lettered_things.has(key_at(all, at - 2))
    "'s" => is_noun_at(all, at - 2)
    else => false
  }
}

// Whether it's an ordinary word in capitals, as in "I AM going to pay BY Friday".
fn is_stressed(all: [Word], at: Int, roster: Roster) -> Bool {
  match all[at].key {
    "no" => is_negating(all, at)
    "am" => key_at(all, at - 1) == "i" or (opens_phrase(all, at) and leads_to_subject(all, at))
    "is" if cue_at(all, at) is not none and subjects.mention_at(all, at - 1, roster) is not none =>
      true
    "so" | "is" | "do" => opens_phrase(all, at) and leads_to_subject(all, at)
    "or" | "if" => leads_to_subject(all, at)
    "to" => work_verbs.has(key_at(all, at + 1))
    "by" | "on" | "in" | "at" => deadlines.deadline_at(all, at) is not none
    key => titles.has(key) and leads_to_subject(all, at)
  }
}

fn opens_phrase(all: [Word], at: Int) -> Bool { all.get(at - 1)?.is_mark != false }

// A name or a pronoun comes next, and not the "WILL" or the "AND" that may follow an owner.
fn leads_to_subject(all: [Word], at: Int) -> Bool {
  next = all.get(at + 1) else return false
  (next.is_capitalized or pronouns.has(next.key))
    and next.key is not "and" | "or"
    and cue_at(all, at + 1) is none
}

// A negated promise is never an action, so "NO need to call" and "send NO report" keep their "no".
fn is_negating(all: [Word], at: Int) -> Bool {
  if not is_noun_at(all, at + 1) or is_helper(all[at + 1]) { return false }
  is_verb = is_past(all[at + 1])
    or all[at + 1].key is "agrees" | "intends" | "needs" | "going" | "says" | "spoke"
  is_subject = is_verb and (key_at(all, at - 1) == "that" or not is_in_task(all, at))
  not is_subject
    and deadlines.deadline_at(all, at + 1) is none
    and key_at(all, at - 1) is not "after" | "before" | "once" | "when" | "as"
}
