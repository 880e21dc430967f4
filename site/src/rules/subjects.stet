// Reads who a sentence is about: "Dana", "I", "Sam O. and Priya" or "the design team".
import ./cues
import ./date_phrases
import ./lengths
import ./people { Name, Roster, Who }
import ./spans { Span }
import ./times_of_day
import ./vocabulary {
  cancelling_words, hedges, is_figure, is_negation, is_noun_at, is_small_word, lead_ins,
  leads_to_clause,
}
import ./words { Word, after, after_any, key_at, past, span_of }

// A pronoun means nobody until it's read beside the sentences around it.
pub type Naming = outright(Who) | i | he_or_she

pub data Mention { naming: Naming, span: Span, start: Int, end: Int }

// "Dana and Sam" has two mentions. So has "Dana or Sam", which `is_choice`.
pub data Subject { mentions: List<Mention>, is_choice: Bool = false, start: Int, end: Int }

pub fn Subject.span(self) -> Span {
  @mentions[0].span.through(@mentions[@mentions.size - 1].span)
}

// It has a mention, and each is among the subject's own words.
pub spec fn Subject.is_in(self, words: [Word]) -> Bool {
  not @mentions.is_empty()
    and every mention in @mentions {
      0 <= @start <= mention.start < mention.end <= @end <= words.size
        and mention.span == span_of(words[mention.start..mention.end])
    }
    and @span() == span_of(words[@start..@end])
}

pub spec fn Subject.has_no_guess(self, words: [Word], roster: Roster) -> Bool {
  @is_in(words) and every mention in @mentions {
    is_no_guess(mention.naming, words[mention.start..mention.end], roster)
  }
}

// Words only stand for an attendee if they're a pronoun, or a name that fits no other.
pub spec fn is_no_guess(naming: Naming, mentioned: [Word], roster: Roster) -> Bool {
  written = without_at_sign(mentioned)
  first = key_at(written, 0)
  match naming {
    :i => first == "i"
    :he_or_she => first is "he" | "she"
      and written.size == 1
      and not (written[0].is_capitalized and roster.identify(name_of(written)) is :ambiguous(_))
    :outright(:everyone) => first is "everyone" | "everybody" | "all" | "each" | "we"
    :outright(:attendee(seat)) => name_of(written).fits_only(seat, roster)
      or (first == "the" and name_of(written[1..]).fits_only(seat, roster))
      or (first == "["
        and written.size > 2
        and Name { ..name_of(written[1..written.size - 1]), is_exact: true }.fits_only(
          seat, roster,
        ))
    :outright(_) => true
  }
}

pub spec fn without_at_sign(mentioned: [Word]) -> [Word] {
  if key_at(mentioned, 0) == "@" { mentioned[1..] } else { mentioned }
}

pub fn lone_subject_at(words: [Word], at: Int, roster: Roster) -> Subject? {
  mention = try mention_at(words, at, roster)
  Subject { mentions: [mention], start: at, end: mention.end }
}

// Most lists of people have to end with "and" or "or", so "Thanks Sam, Dana will" isn't one.
pub fn subject_at(words: [Word], at: Int, roster: Roster) -> Subject? {
  claim if result is some(subject) { subject.start == at and subject.has_no_guess(words, roster) }

  var subject = try lone_subject_at(words, at, roster)
  var mentions = subject.mentions, end = subject.end
  loop {
    invariant Subject { mentions, start: at, end }.has_no_guess(words, roster)

    joint = if mentions.size > 1 and after_any(words, end, [", and", ", or"]) is not none {
      end + 1
    } else {
      past(words, end, ["and /"])
    }

    word = key_at(words, joint)
    if word is not "," | "and" | "&" | "+" | "/" | "or" | "nor" { break }
    mention = mention_at(words, joint + 1, roster) else break
    end = mention.end
    mentions.push(mention)
    if word != "," {
      subject = Subject { mentions, is_choice: subject.is_choice or word == "or", start: at, end }
    }
  }

  if is_bare_list(mentions, words) { Subject { mentions, start: at, end } } else { subject }
}

// As in "Dana, Priya, Tom will…" or "Dana, Priya to…". But "Dana, Priya will…" may be said to Dana.
fn is_bare_list(mentions: [Mention], words: [Word]) -> Bool {
  (first, last) = (mentions[0], mentions[mentions.size - 1])
  words.get(first.start - 1)?.is_mark != false
    and mentions.all(it => it.naming is :outright(:attendee(_) | :ambiguous(_)))
    and mentions[1..].all(it => key_at(words, it.start - 1) == ",")
    and (mentions.size > 2 or key_at(words, last.end) is "to" | ":")
}

// "Everyone but Dana" and "Dana (or Priya)" name people without saying who's to do the work. Each
// is one mention, of nobody.
pub fn unsettled_subject_at(words: [Word], at: Int, roster: Roster) -> Subject? {
  claim if result is some(subject) { subject.start == at and subject.has_no_guess(words, roster) }

  (start, closer) = try proviso_at(words, at, roster)
  var end = try party_end(words, start, roster)
  while after_any(words, end, [", and", ", or", ",", "and", "or", "&"]) is some(next)
      and party_end(words, next, roster) is some(further) {
    end = further
  }

  end = try after(words, end, closer)
  if cues.cue_at(words, end) is none { return none }
  mention = Mention { naming: :outright(:nobody), span: span_of(words[at..end]), start: at, end }
  Subject { mentions: [mention], start: at, end }
}

const exceptions: [Str] = [
  "except for", "except", "but not", "but", "apart from", "other than", "besides", "excluding",
]

// Where the people begin who are left out or are another choice, and the mark that follows them.
fn proviso_at(words: [Word], at: Int, roster: Roster) -> (Int, Str)? {
  if after_any(words, at, ["none of", "neither of", "one of"]) is some(start) { return (start, "") }
  end = try party_end(words, at, roster)
  closer: Str = match key_at(words, end) {
    "(" => ")"
    "," => ","
    else => ""
  }

  next = past(words, end, ["(", ","])
  naming = mention_at(words, at, roster)?.naming
  is_group = naming is some(:outright(:everyone)) or words[at].key is "we" | "someone" | "somebody"
  if is_group and after_any(words, next, exceptions) is some(start) { return (start, closer) }

  // A plain "Dana or Priya" is a choice between two mentions, and "the plan or the list" has none.
  other = try after(words, next, "or")
  is_unsettled = if naming is none {
    mention_at(words, other, roster) is not none
  } else {
    next > end
  }

  if is_unsettled { (other, closer) } else { none }
}

// Steps over a mention, or words such as "me" or "the vendor".
fn party_end(words: [Word], at: Int, roster: Roster) -> Int? {
  claim if result is some(end) { 0 <= at < end <= words.size }

  if mention_at(words, at, roster) is some(mention) { return mention.end }
  if key_at(words, at) is "the" | "a" | "an" | "our" | "my" and is_noun_at(words, at + 1) {
    return at + 2
  }

  after(words, at, "me")
}

pub fn mention_at(words: [Word], at: Int, roster: Roster) -> Mention? {
  claim if result is some(mention) {
    mention.start == at
      and 0 <= at < mention.end <= words.size
      and mention.span == span_of(words[at..mention.end])
  }

  claim if result is some(mention) { is_no_guess(mention.naming, words[at..mention.end], roster) }

  start = past(words, at, ["@"])
  (naming, end) = try (shared_he_or_she_at(words, start, roster)
    else pronoun_at(words, start)
    else exact_name_at(words, start, roster)
    else team_at(words, start, roster)
    else name_at(words, start, roster))
  Mention { naming, span: span_of(words[at..end]), start: at, end }
}

pub fn mentions_in(words: [Word], roster: Roster) -> List<Mention> {
  var found = List<Mention>(), at = 0
  while at < words.size {
    mention = mention_at(words, at, roster)
    at = mention?.end else (at + 1)
    if mention is some(it) { found.push(it) }
  }

  found
}

// With Li He and Wen He attending, "He" is a name.
fn shared_he_or_she_at(words: [Word], at: Int, roster: Roster) -> (Naming, Int)? {
  if key_at(words, at) is not "he" | "she" or not words[at].is_capitalized { return none }
  who = roster.identify(name_of(words[at..at + 1]))
  if who is not :ambiguous(_) { return none }
  name_at(words, at, roster) else (Naming.outright(who), at + 1)
}

fn pronoun_at(words: [Word], at: Int) -> (Naming, Int)? {
  claim if result is some((naming, end)) {
    0 <= at < end <= words.size and match naming {
      :i => words[at].key == "i"
      :he_or_she => words[at].key is "he" | "she" and end == at + 1
      :outright(:everyone) => words[at].key is "everyone" | "everybody" | "all" | "each" | "we"
      :outright(who) => who is :nobody
    }
  }

  if is_all_of_others(words, at) { return none }
  if after_any(words, at, ["everyone", "everybody", "all of us", "each of us", "we all", "all"])
      is some(end) {
    return (Naming.outright(:everyone), end)
  }

  if after_any(words, at, [
    "we", "you", "they", "someone", "somebody", "one of us", "nobody", "no one",
  ]) is some(end) {
    return (Naming.outright(:nobody), after_stand_in(words, at) else end)
  }

  match key_at(words, at) {
    // These stand where an owner's name would, as in "TODO: call the bank" and "Need to call".
    "todo" | "action" | "need" | "remember" | "agreed" if words[at].is_capitalized =>
      (Naming.outright(:nobody), at + 1)
    "i" => (Naming.i, at + 1)
    "he" | "she" => (Naming.he_or_she, at + 1)
    else => none
  }
}

// What a follow-up writes for an unassigned pronoun. It's all one mention, of nobody, so a new
// owner replaces all of it.
pub fn stand_in(pronoun: Str) -> Text { "Someone (was “{pronoun}”)" }

pub fn after_stand_in(words: [Word], at: Int) -> Int? {
  start = try after(words, at, "someone ( was \"")
  after(words, start + try words[start..].find_where(word => word.key == "\""), "\" )")
}

pub fn has_stand_in(words: [Word]) -> Bool {
  for at in 0..words.size {
    if after_stand_in(words, at) is not none { return true }
  }

  false
}

// "The vendors all agreed" isn't about the attendees, though "in two weeks all will" is.
fn is_all_of_others(words: [Word], at: Int) -> Bool {
  key_at(words, at) == "all"
    and is_noun_at(words, at - 1)
    and (words[at - 1].key.ends_with("s") or words[at - 1].key is "board" | "staff")
    and not leads_to_clause(words[at - 1])
    and lengths.length_at(words, at - 2) is none
}

fn exact_name_at(words: [Word], at: Int, roster: Roster) -> (Naming, Int)? {
  start = try after(words, at, "[")
  end = start + try words[start..].find_where(word => word.is_mark)
  who = roster.identify(Name { ..name_of(words[start..end]), is_exact: true })
  is_like_name = words[start].is_capitalized and not cancelling_words.has(words[start].key)
  if end == start or (who is :stranger and not is_like_name) { return none }
  (Naming.outright(who), try after(words, end, "]"))
}

// As in "the team", "the design team" or "Dana's team".
fn team_at(words: [Word], at: Int, roster: Roster) -> (Naming, Int)? {
  if key_at(words, at) != "the" and key_at(words, at + 1) != "'s" { return none }
  end = try (after(words, at + 1, "team") else after(words, at + 2, "team"))
  start = past(words, at, ["the"])
  (Naming.outright(roster.identify(name_of(words[start..end]))), end)
}

// A name is the longest run of words that fits an attendee. If more capitals follow it, as in "Dana
// Smith" for Dana Jones, then it's somebody else's.
fn name_at(words: [Word], at: Int, roster: Roster) -> (Naming, Int)? {
  claim if result is some((naming, end)) {
    naming is :outright(:stranger)
      or (0 <= at < end <= words.size
        and naming == :outright(roster.identify(name_of(words[at..end]))))
  }

  if not may_be_name(words, at) { return none }
  var who = Who.stranger, end = at
  for last in at..words.size {
    found = roster.identify(name_of(words[at..last + 1]))
    if found is :stranger and last > at { break }
    if found is not :stranger and may_be_name(words, last) { (who, end) = (found, last + 1) }
  }

  while is_unknown_name(words, end, roster) { (who, end) = (Who.stranger, end + 1) }
  if end > at { (Naming.outright(who), end) } else { none }
}

pub fn name_of(words: [Word]) -> Name { Name { keys: words.map(word => word.key) } }

// Someone may be called Will or May, but not in "it will rain" or "Will need to check".
fn may_be_name(words: [Word], at: Int) -> Bool {
  word = words.get(at) else return false
  if not is_small_word(word.key) { return not word.is_mark }
  word.is_capitalized and (at > 0 or key_at(words, at + 1) is not "need" | "have")
}

fn is_unknown_name(words: [Word], at: Int, roster: Roster) -> Bool {
  word = words.get(at) else return false
  word.is_capitalized
    and not (is_small_word(word.key) or is_negation(word) or hedges.has(word.key))
    and not (lead_ins.has(word.key) or cancelling_words.has(word.key))
    and not (word.is_initials or roster.people.any(person => person.keys.first() == word.key))
    and date_phrases.day_at(words, at) is none
    and not (is_month_of_date(words, at) or times_of_day.is_half_of_named_day(words, at))
}

// March isn't one of the owners in "By 5 March, Dana and Sam will call".
fn is_month_of_date(words: [Word], at: Int) -> Bool {
  is_figure(key_at(words, at - 1)) and date_phrases.month_at(words, at) is not none
}
