// Finds whatever else the notes say of whoever owns an action. A new name in that place would take
// it over, though not one of its words changed.
import ./actions { Action }
import ./clauses
import ./conditions
import ./cues
import ./deadlines
import ./doers
import ./initials
import ./minutes { Minutes }
import ./owners { Owner }
import ./people
import ./punctuation { is_stop }
import ./spans { Span }
import ./subjects { Mention }
import ./vocabulary {
  is_adverb, is_gerund, is_helper, is_joint, is_noun_at, is_past, is_small_word, lead_ins,
  leads_to_clause, only_joins, prepositions,
}
import ./words { Word, key_at, word_set }

// Whether more than its task has passed to the new owner of the action at `at`.
pub fn passes_on(before: Minutes, after: Minutes, at: Size, slot: Size) -> Bool {
  (was, action) = (before.actions[at], after.actions[at])
  (former, owner) = (was.owners[slot], action.owners[slot])

  // To say which Sam was meant changes nothing that's said of him.
  is_same_person = former.who == owner.who
    or (not was.promise.clause.subject.is_choice and former.who.may_be(owner.who))
  if is_same_person { return false }

  // An older follow-up's "Someone (Priya)" describes nobody.
  written = people.keys_of(former.span.text_in(before.notes))
  is_placeholder = written == ["someone"]
  was_speaker = written == ["i"] or written == ["we"]
  naming = subjects.Naming.outright(owner.who)
  names = after.actions
    .filter(link => link.follows() == at)
    .flat_map(link => doers.in_link(link, action, after.roster))
    .filter(doer => doer.naming == naming)
  has_description_in_front(action)
    or (has_description_behind(action) and not is_placeholder)
    or has_other_predicate(action, after)
    or speaks_on(action, after)
    or is_meant_by_pronoun(owner.span, action, was_speaker, after)
    or names.any(name => is_meant_by_pronoun(name.span, action, was_speaker, after))
}

// As in "Our treasurer, Dana will", "As treasurer, Dana will" or "Treasurer Dana will".
fn has_description_in_front(action: Action) -> Bool {
  clause = action.promise.clause
  lead_up = action.promise.sentence[clause.start..clause.head()]
  has_comma = key_at(lead_up, lead_up.size - 1) == ","
  near = lead_up[..lead_up.size - Int(has_comma)]
  start = near.find_last_where(word => word.is_mark or is_joint(word) or reports(word))
  phrase = near[start.map(it => it + 1) else 0..]
  first = phrase.first() else return false
  if first.key is "as" | "since" and key_at(phrase, 1) is "he" | "she" { return true }
  if is_circumstance(phrase) { return false }
  if has_comma {
    return first.key is "the" | "a" | "an" | "our" | "my" | "their" | "as" | "being" | "having"
      and (is_gerund(first) or not phrase.any(word => is_helper(word) or is_past(word)))
  }

  last = phrase[phrase.size - 1]
  last.key is "the" | "a" | "an" | "our"
    or (is_noun_at(phrase, phrase.size - 1)
      and not (prepositions.has(first.key) or last.key is "confirmed" | "promised" | "either"))
}

// As "said" and "that" do.
fn reports(word: Word) -> Bool { leads_to_clause(word) and word.key != "if" }

// As in "Dana, our treasurer, will", "Dana (Finance) will" or "Dana will, as treasurer,".
fn has_description_behind(action: Action) -> Bool {
  clause = action.promise.clause
  between = action.promise.sentence[clause.subject.end..clause.cue.verb]
  var at = 0
  while between[at..].find_where(word => word.key is "," | "(") is some(open) {
    rest = between[at + open + 1..]
    aside = rest[..rest.find_where(word => word.is_mark) else return false]
    if not is_circumstance(aside) { return true }
    at += open + aside.size + 2
  }

  false
}

const circumstances: [Str] = [
  "with", "together with", "along with", "of course", "in fact", "as usual", "as before",
  "as always", "as well", "again", "please",
]

// Whether these words say when or how the work is done, and nothing of who does it.
fn is_circumstance(phrase: [Word]) -> Bool {
  (conditions.has_possible(phrase) and phrase[0].key is not "who" | "our" | "a" | "an")
    or phrase.all(word => is_adverb(word) or lead_ins.has(word.key))
    or deadlines.deadline_at(phrase, 0) is not none
    or words.after_any(phrase, 0, circumstances) is not none
    or (phrase[0].key == "as" and is_past(phrase[phrase.size - 1]))
}

// As in "Dana will pay and won't sign", "…and is away" or "…and thinks it's too much".
fn has_other_predicate(action: Action, read: Minutes) -> Bool {
  (sentence, clause) = (action.promise.sentence, action.promise.clause)
  is_shared = clauses.find(sentence, read.roster)
    .any(other => other.subject == clause.subject and other.start > clause.start)
  if is_shared { return true }

  // The second verb of "confirm that the hall is free and has a stage" is the hall's.
  var has_other_subject = false
  said = sentence[..clause.end]
  for at in clause.cue.verb + 1..said.size {
    if said[at].key is "," | "but" { has_other_subject = false }
    verb = cues.past_asides(said, at + 1)

    // What's in brackets is about the task, as in "by a date to be set (was “soon”)".
    may_go_on = is_joint(said[at]) and said[at].key != "("
    if may_go_on and not has_other_subject and is_predicate(said, at, verb, action) { return true }

    if said[at].key is "that" | "which" | "who" | "if" | "whether" | "is" | "are" {
      has_other_subject = true
    }
  }

  false
}

const attitudes = word_set("thinks believes feels says knows agrees wants needs hopes expects")

// Whether the word at `verb` has no subject but the owner. It follows the joint at `joint`.
fn is_predicate(said: [Word], joint: Int, verb: Int, action: Action) -> Bool {
  if said[joint + 1..verb].any(is_helper) { return true }
  word = said.get(verb) else return false
  if word.is_capitalized or word.key is "do" | "have" | "be" { return false }

  // "And will grab coffee" is more of the same task.
  if word.key == "will" and cues.cue_at(said, verb) is not none {
    return not action.task.shows(word.span)
  }

  if is_helper(word) or attitudes.has(word.key) { return true }

  is_inflected = is_past(word) or (word.key.ends_with("s") and not word.key.ends_with("ss"))
  if not is_inflected or is_small_word(word.key) { return false }
  if said[joint].key == "but" { return not action.task.shows(word.span) }

  // Without an object, "updated" and "slides" are more things to send.
  next = key_at(said, verb + 1)
  has_object = next is "the" | "a" | "an" | "it" | "them" | "we" | "they" | "our"
    or (is_past(word)
      and next is "that" | "him" | "her" | "us" | "everyone" | "for" | "to" | "about")
  said[joint].key == "and"
    and has_object
    and not is_past(said[joint - 1])
    and deadlines.deadline_at(said, verb + 1) is none
}

// Whether the owner is a label, as in "Dana: send it", that goes on to cover more than promises.
fn speaks_on(action: Action, read: Minutes) -> Bool {
  colon = action.promise.sentence[action.promise.clause.cue.start]
  if colon.key != ":" { return false }
  rest = rest_of_line(colon.span, read)
  for at, word in rest {
    opens_phrase = at > 0 and rest[at - 1].is_mark
    if opens_phrase and name_at(rest, at, read) is some(name) and key_at(rest, name.end) == ":" {
      break
    }

    is_promised = read.actions.any(other => other.task.span.covers(word.span))
    is_speaker = word.key is "i" | "me" | "my" | "mine" | "myself" and owner_at(word, read) is none
    if is_speaker or not (is_promised or only_joins(word)) { return true }
  }

  false
}

// Whether a "he" or "she" after this name may mean it. The page doesn't guess at genders, so one
// may until the end of the next sentence that names someone. If the old owner was an "I", which no
// "she" could mean, only one that comes before the next name would go astray.
fn is_meant_by_pronoun(name: Span, action: Action, was_speaker: Bool, read: Minutes) -> Bool {
  clause = words.span_of(action.promise.clause.words_in(action.promise.sentence))
  rest = rest_of_line(name, read)
  var has_other_name = false
  for at, word in rest {
    if has_other_name and (was_speaker or is_stop(word)) { break }
    if not clause.covers(word.span) and name_at(rest, at, read) is not none {
      has_other_name = true
    }

    is_meant = match word.key {
      // rewrite.stet keeps a pronoun that owns an action to its person.
      "he" | "she" if owner_at(word, read) is some(owner) => {
        has_other_name = has_other_name or owner.who.is_assigned()
        false
      }

      // Neither "if she can" nor "Tom said he" says anything of the old owner.
      "he" | "she" => key_at(rest, at + 1) is not "can" | "could"
        and not (clause.covers(word.span) and key_at(rest, at - 1) is "if" | "unless")
        and not (has_other_name and at > 0 and reports(rest[at - 1]))
        and not is_doer(word, read)
      "him" | "his" | "her" | "hers" => not (has_other_name or action.task.span.covers(word.span))
      else => false
    }

    if is_meant { return true }
  }

  false
}

// The "she" of "two days after she sends the budget" is whoever has that task.
fn is_doer(pronoun: Word, read: Minutes) -> Bool {
  read.actions.any(
    link => link.task.span.covers(pronoun.span)
      and link.follows() is some(base)
      and doers.in_link(link, read.actions[base], read.roster).any(it => it.span == pronoun.span)
  )
}

fn owner_at(word: Word, read: Minutes) -> Owner? {
  action = try read.actions.first_where(it => it.promise.clause.subject.span().covers(word.span))
  action.owners.first_where(owner => owner.span.covers(word.span))
}

fn name_at(all: [Word], at: Int, read: Minutes) -> Mention? {
  mention = try subjects.mention_at(all, at, read.roster)
  if mention.naming is :outright(:attendee(_) | :ambiguous(_)) { mention } else { none }
}

// A label or a pronoun reaches no further.
fn rest_of_line(start: Span, read: Minutes) -> List<Word> {
  line_end = start.end + read.notes[start.end..].cut('\n').0.size
  initials.split(read.notes[..line_end], read.roster).filter(word => word.span.start >= start.end)
}
