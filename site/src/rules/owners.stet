// Turns a promise's subject into its owners, which for "I" and "she" depends on what came before.
import ./cues
import ./deadlines
import ./lengths
import ./people { Roster, Who, any_of }
import ./sentences { Sentence }
import ./spans { Span }
import ./speakers
import ./subjects { Naming, Subject }
import ./vocabulary { determiners, is_figure, is_noun_at }
import ./words { Word, key_at }

pub data Owner { who: Who, span: Span, is_pronoun: Bool = false }

// It's one of the subject's mentions, and is whoever that names. Or it's all of "Dana or Sam", and
// is unassigned.
pub spec fn Owner.is_from(self, subject: Subject) -> Bool {
  if subject.is_choice { return @span == subject.span() and not @who.is_assigned() }
  any mention in subject.mentions {
    @span == mention.span and if mention.naming is :outright(who) { @who == who }
  }
}

// What the line has said so far. Nothing carries over from one line to the next. It
// `has_unnamed` if someone with no name may have come up beside those last named, or since.
pub type Context {
  speaker: Who? = none,
  last_named: List<Who> = [],
  has_unnamed: Bool = false,
  quotation: Quotation? = none,
}

// One that's still open, with the mark that will close it and whoever says "I" in it.
data Quotation { mark: Text, speaker: Who }

pub fn Context.new() -> Context { Context {} }

pub fn Context.enter(edit self, sentence: Sentence) {
  if sentence.begins_line { self = Context {} }
}

pub fn Context.leave(edit self, sentence: Sentence, roster: Roster) {
  @quotation = @quotation_after(sentence.words, roster)
  @speaker = speakers.after(sentence.words, @speaker, roster)
  named = named_in(sentence.words, roster)
  if not named.is_empty() { (@last_named, @has_unnamed) = (named, false) }
  @has_unnamed = @has_unnamed or mentions_unnamed(sentence.words)
}

pub fn Context.owners_of(self, subject: Subject, sentence: [Word], roster: Roster) -> List<Owner> {
  claim result.size == if subject.is_choice { 1 } else { subject.mentions.size }
  claim every owner in result { owner.is_from(subject) }

  owners = subject.mentions.map(mention => Owner {
    who: @resolve(mention.naming, sentence[..subject.start], roster),
    span: mention.span,
    is_pronoun: mention.naming is not :outright(_),
  })

  if not subject.is_choice { return owners }
  [Owner { who: any_of(owners.map(owner => owner.who)), span: subject.span() }]
}

fn Context.resolve(self, naming: Naming, before: [Word], roster: Roster) -> Who {
  // Nothing that was said earlier settles a name that fits two attendees.
  claim if naming is :outright(who) { result == who }

  match naming {
    :outright(who) => who
    :i => @first_person(before, roster)
    :he_or_she => @third_person(before, roster)
  }
}

pub fn Context.first_person(self, before: [Word], roster: Roster) -> Who {
  // After a speaker's label, "I" is only the minute taker if the label is theirs.
  claim if speakers.after(before, @speaker, roster) is some(labeled)
      and roster.minute_taker is some(seat)
      and result == :attendee(seat) {
    labeled == result
  }

  taker: Who = if roster.minute_taker is some(seat) { :attendee(seat) } else { :nobody }
  speaker = speakers.after(before, @speaker, roster) else taker
  quoted = @quotation_after(before, roster)?.speaker else return speaker
  if quoted == taker and speaker != taker { any_of([quoted]) } else { quoted }
}

// Whether a quotation is open after these first words of a sentence.
pub fn Context.is_quoting(self, before: [Word], roster: Roster) -> Bool {
  @quotation_after(before, roster) is not none
}

fn Context.third_person(self, before: [Word], roster: Roster) -> Who {
  who = @antecedent(before, roster)
  if @may_mean_unnamed(before, roster) { any_of([who]) } else { who }
}

fn Context.quotation_after(self, all: [Word], roster: Roster) -> Quotation? {
  var mark: Text? = @quotation?.mark
  var opened_at: Size? = none
  for at, word in all {
    if mark == word.key {
      mark = none
    } else if mark is none and opens_quotation(all, at) {
      (mark, opened_at) = (word.key, at)
    }
  }

  closer = try mark
  lead_up = all[..opened_at else return @quotation]

  // If nothing leads up to it, its speaker may be named after it. After a label, it may be the
  // label's, unless someone is said to have spoken.
  who = @third_person(lead_up, roster)
  is_in_doubt = lead_up.all(it => it.is_mark)
    or ((speakers.after(lead_up, @speaker, roster) else who) != who
      and not is_cited(lead_up, roster))
  Quotation { mark: closer, speaker: if is_in_doubt { any_of([who]) } else { who } }
}

const citing_verbs = words.word_set("said says added replied wrote told agreed confirmed promised")

// As in "Budget: Dana said" or "She wrote:".
fn is_cited(lead_up: [Word], roster: Roster) -> Bool {
  subjects.mentions_in(lead_up, roster)
    .filter(it => it.naming is :outright(:attendee(_)) | :he_or_she)
    .any(it => citing_verbs.has(key_at(lead_up, cues.past_asides(lead_up, it.end))))
}

// The marks in "two weeks' time" and in "'26" open none.
fn opens_quotation(all: [Word], at: Int) -> Bool {
  all[at].key == "\""
    or (all[at].key == "'"
      and all.get(at - 1)?.span.end != all[at].span.start
      and not is_figure(key_at(all, at + 1)))
}

fn Context.may_mean_unnamed(self, before: [Word], roster: Roster) -> Bool {
  mentions_unnamed(before) or (@has_unnamed and named_in(before, roster).is_empty())
}

// The page can't tell "the landlord" from "the lease", so whatever has a word such as "the" may be
// a person, unless it's a time.
fn mentions_unnamed(all: [Word]) -> Bool {
  var at = 0
  while at < all.size {
    if after_time(all, at) is some(end) {
      at = end
    } else if introduces_someone(all, at) {
      return true
    } else {
      at += 1
    }
  }

  false
}

fn introduces_someone(all: [Word], at: Int) -> Bool {
  match all[at].key {
    "someone" | "somebody" | "another" | "the" | "a" | "an" => true
    "that" => is_noun_at(all, at + 1) and not all[at + 1].is_capitalized
    key => (determiners.has(key) or key == "'s") and is_noun_at(all, at + 1)
  }
}

// Steps over "a week" or "by the 15th", but stops short of the landlord in "a day after the
// landlord signs".
fn after_time(all: [Word], at: Int) -> Int? {
  deadline = deadlines.deadline_at(all, at) else return lengths.length_at(all, at)?.end
  link = all[at..deadline.end].find_where(
    word => word.key is "after" | "before" | "once" | "when" | "as" | "of" | "from" | "to"
  )
  if link is some(place) { at + place + 1 } else { deadline.end }
}

// The page doesn't guess at genders, so a pronoun is only settled if one person could be meant.
fn Context.antecedent(self, before: [Word], roster: Roster) -> Who {
  nearby = named_in(before, roster)
  named = if nearby.is_empty() { @last_named } else { nearby }
  if named is [only] and only is :attendee(_) { only } else { any_of(named) }
}

fn named_in(sentence: [Word], roster: Roster) -> List<Who> {
  var named = List<Who>()
  for mention in subjects.mentions_in(sentence, roster) {
    if mention.naming is :outright(who) and who is not :everyone | :nobody {
      is_thing = who is :stranger and is_no_name(sentence, mention.start)
      if not is_thing and not named.has(who) { named.push(who) }
    }
  }

  named
}

// The capitals in "the Acme deal" and in "Fine, then" aren't people's.
fn is_no_name(sentence: [Word], at: Int) -> Bool {
  stands_alone = (at == 0 or sentence[at - 1].is_mark) and sentence.get(at + 1)?.is_mark == true
  stands_alone or determiners.has(key_at(sentence, at - 1))
}
