// Turns a promise's subject into its owners, which for "I" and "she" depends on what came before.
import ./cues
import ./date_phrases { is_figure, is_noun_at }
import ./deadlines
import ./people { Roster, Seat, Who }
import ./sentences { Sentence }
import ./spans { Span }
import ./subjects { Naming, Subject }
import ./vocabulary { determiners }
import ./words { Word, key_at }

pub data Owner { who: Who, span: Span, is_pronoun: Bool = false }

// It's one of the subject's mentions, and is whoever that names. Or it's all of "Dana or Sam", and
// is unassigned.
pub spec fn Owner.is_from(self, subject: Subject) -> Bool {
  if subject.is_choice { return @span == subject.span() and not @who.is_assigned() }
  any mention in subject.mentions {
    @span == mention.span and if mention.naming is :outright(who) { @who == who }
  }
}

// What the line has said so far. Nothing carries over from one line to the next. It
// `has_unnamed` if someone with no name may have come up beside those last named, or since.
pub type Context {
  speaker: Who? = none,
  last_named: List<Who> = [],
  has_unnamed: Bool = false,
  quotation: Quotation? = none,
}

// One that's still open, with the mark that will close it and whoever says "I" in it.
data Quotation { mark: Text, speaker: Who }

pub fn Context.new() -> Context { Context {} }

pub fn Context.enter(edit self, sentence: Sentence, roster: Roster) {
  if sentence.begins_line { self = Context {} }
  @speaker = @speaker_in_label(sentence.words, roster) else @speaker
}

// After "Dana:" or "10:05 **Dana** (Finance):", it's Dana who says "I".
fn Context.speaker_in_label(self, sentence: [Word], roster: Roster) -> Who? {
  start = try sentence.find_where(word => not (word.is_mark or is_figure(word.key)))
  label = try subjects.subject_at(sentence, start, roster)
  end = words.past(sentence, cues.past_asides(sentence, label.end), [
    "said", "says", "added", "replied",
  ])
  if key_at(sentence, end) is not ":" | "-" | "–" | "—" { return none }
  named = label.mentions.filter_map(
    it => if it.naming is :outright(who) and who is :attendee(_) | :ambiguous(_) {
      some(who)
    } else {
      none
    }
  )

  // "Noor:" may be a new speaker or a topic, and so may "Dana -".
  if named.is_empty() { return any_of([try @speaker]) }
  if label.mentions.size == 1 and sentence[end].key == ":" { named[0] } else { any_of(named) }
}

pub fn Context.leave(edit self, sentence: Sentence, roster: Roster) {
  @quotation = @quotation_after(sentence.words, roster)
  named = named_in(sentence.words, roster)
  if not named.is_empty() { (@last_named, @has_unnamed) = (named, false) }
  @has_unnamed = @has_unnamed or mentions_unnamed(sentence.words)
}

pub fn Context.owners_of(self, subject: Subject, sentence: [Word], roster: Roster) -> List<Owner> {
  claim result.size == if subject.is_choice { 1 } else { subject.mentions.size }
  claim every owner in result { owner.is_from(subject) }

  owners = subject.mentions.map(mention => Owner {
    who: @resolve(mention.naming, sentence[..subject.start], roster),
    span: mention.span,
    is_pronoun: mention.naming is not :outright(_),
  })

  if not subject.is_choice { return owners }
  [Owner { who: any_of(owners.map(owner => owner.who)), span: subject.span() }]
}

fn Context.resolve(self, naming: Naming, before: [Word], roster: Roster) -> Who {
  // Nothing that was said earlier settles a name that fits two attendees.
  claim if naming is :outright(who) { result == who }

  match naming {
    :outright(who) => who
    :i => @quotation_after(before, roster)?.speaker
      else @speaker
      else if roster.minute_taker is some(seat) { :attendee(seat) } else { :nobody }
    :he_or_she => @third_person(before, roster)
  }
}

fn Context.third_person(self, before: [Word], roster: Roster) -> Who {
  who = @antecedent(before, roster)
  if @may_mean_unnamed(before, roster) { any_of([who]) } else { who }
}

fn Context.quotation_after(self, all: [Word], roster: Roster) -> Quotation? {
  var mark: Text? = @quotation?.mark
  var opened_at: Size? = none
  for at, word in all {
    if mark == word.key {
      mark = none
    } else if mark is none and opens_quotation(all, at) {
      (mark, opened_at) = (word.key, at)
    }
  }

  closer = try mark
  lead_up = all[..opened_at else return @quotation]

  // If nothing leads up to it, its speaker may be named after it.
  who = @third_person(lead_up, roster)
  Quotation {
    mark: closer,
    speaker: if lead_up.all(it => it.is_mark) { any_of([who]) } else { who },
  }
}

// The marks in "two weeks' time" and in "'26" open none.
fn opens_quotation(all: [Word], at: Int) -> Bool {
  all[at].key == "\""
    or (all[at].key == "'"
      and all.get(at - 1)?.span.end != all[at].span.start
      and not is_figure(key_at(all, at + 1)))
}

fn Context.may_mean_unnamed(self, before: [Word], roster: Roster) -> Bool {
  mentions_unnamed(before) or (@has_unnamed and named_in(before, roster).is_empty())
}

// The page can't tell "the landlord" from "the lease", so whatever has a word such as "the" may be
// a person, unless it's a time.
fn mentions_unnamed(all: [Word]) -> Bool {
  var at = 0
  while at < all.size {
    if after_time(all, at) is some(end) {
      at = end
    } else if introduces_someone(all, at) {
      return true
    } else {
      at += 1
    }
  }

  false
}

fn introduces_someone(all: [Word], at: Int) -> Bool {
  match all[at].key {
    "someone" | "somebody" | "another" | "the" | "a" | "an" => true
    "that" => is_noun_at(all, at + 1) and not all[at + 1].is_capitalized
    key => (determiners.has(key) or key == "'s") and is_noun_at(all, at + 1)
  }
}

// Steps over "a week" or "by the 15th", but stops short of the landlord in "a day after the
// landlord signs".
fn after_time(all: [Word], at: Int) -> Int? {
  deadline = deadlines.deadline_at(all, at) else return deadlines.length_at(all, at)?.end
  link = all[at..deadline.end].find_where(
    word => word.key is "after" | "before" | "once" | "when" | "as" | "of" | "from" | "to"
  )
  if link is some(place) { at + place + 1 } else { deadline.end }
}

// The page doesn't guess at genders, so a pronoun is only settled if one person could be meant.
fn Context.antecedent(self, before: [Word], roster: Roster) -> Who {
  nearby = named_in(before, roster)
  named = if nearby.is_empty() { @last_named } else { nearby }
  if named is [only] and only is :attendee(_) { only } else { any_of(named) }
}

fn any_of(candidates: [Who]) -> Who {
  claim not result.is_assigned()

  var seats = List<Seat>()
  for candidate in candidates {
    match candidate {
      :attendee(seat) => seats.push(seat)
      :ambiguous(several) => seats.extend(several)
      else => {}
    }
  }

  if seats.is_empty() { :nobody } else { :ambiguous(Set.of(seats).keys()) }
}

fn named_in(sentence: [Word], roster: Roster) -> List<Who> {
  var named = List<Who>()
  for mention in subjects.mentions_in(sentence, roster) {
    if mention.naming is :outright(who) and who is not :everyone | :nobody {
      is_thing = who is :stranger and is_no_name(sentence, mention.start)
      if not is_thing and not named.has(who) { named.push(who) }
    }
  }

  named
}

// The capitals in "the Acme deal" and in "Fine, then" aren't people's.
fn is_no_name(sentence: [Word], at: Int) -> Bool {
  stands_alone = (at == 0 or sentence[at - 1].is_mark) and sentence.get(at + 1)?.is_mark == true
  stands_alone or determiners.has(key_at(sentence, at - 1))
}
