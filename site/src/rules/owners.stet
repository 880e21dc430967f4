// Turns a promise's subject into its owners, which for "I" and "she" depends on what came before.
import ./people { Roster, Seat, Who }
import ./sentences { Sentence }
import ./spans { Span }
import ./subjects { Naming, Subject, mention_at }
import ./vocabulary { determiners }
import ./words { Word, key_at }

pub data Owner { who: Who, span: Span, is_pronoun: Bool = false }

// What the line has said so far. Nothing carries over from one line to the next.
pub type Context { speaker: Who? = none, last_named: List<Who> = [], quote_marks: Int = 0 }

pub fn Context.new() -> Context { Context {} }

pub fn Context.enter(edit self, sentence: Sentence, roster: Roster) {
  if sentence.begins_line { self = Context {} }

  // After "Dana:", it's Dana who says "I".
  start = sentence.words.find_where(word => not word.is_mark) else return
  label = mention_at(sentence.words, start, roster) else return
  if key_at(sentence.words, words.past(sentence.words, label.end, ["said"])) == ":"
      and label.naming is :outright(who)
      and who is :attendee(_) | :ambiguous(_) {
    @speaker = who
  }
}

pub fn Context.leave(edit self, sentence: Sentence, roster: Roster) {
  named = named_in(sentence.words, roster)
  if not named.is_empty() { @last_named = named }
  @quote_marks += count_quote_marks(sentence.words)
}

pub fn Context.owners_of(self, subject: Subject, sentence: [Word], roster: Roster) -> List<Owner> {
  owners = subject.mentions.map(mention => Owner {
    who: @resolve(mention.naming, sentence[..subject.start], roster),
    span: mention.span,
    is_pronoun: mention.naming is not :outright(_),
  })

  if not subject.is_choice { return owners }
  [Owner { who: any_of(owners.map(owner => owner.who)), span: subject.span() }]
}

fn Context.resolve(self, naming: Naming, before: [Word], roster: Roster) -> Who {
  // Nothing that was said earlier settles a name that fits two attendees.
  claim if naming is :outright(who) { result == who }

  match naming {
    :outright(who) => who
    :i if (@quote_marks + count_quote_marks(before)) % 2 == 0 => @speaker
      else if roster.minute_taker is some(seat) { :attendee(seat) } else { :nobody }
    :i | :he_or_she => @antecedent(before, roster)
  }
}

// The page doesn't guess at genders, so a pronoun is only settled if one person could be meant.
fn Context.antecedent(self, before: [Word], roster: Roster) -> Who {
  nearby = named_in(before, roster)
  named = if nearby.is_empty() { @last_named } else { nearby }
  if named is [only] and only is :attendee(_) { only } else { any_of(named) }
}

fn any_of(candidates: [Who]) -> Who {
  claim not result.is_assigned()

  var seats = List<Seat>()
  for candidate in candidates {
    match candidate {
      :attendee(seat) => seats.push(seat)
      :ambiguous(several) => seats.extend(several)
      else => {}
    }
  }

  if seats.is_empty() { :nobody } else { :ambiguous(Set.of(seats).keys()) }
}

fn named_in(sentence: [Word], roster: Roster) -> List<Who> {
  var named = List<Who>(), at = 0
  while at < sentence.size {
    mention = mention_at(sentence, at, roster)
    if mention?.naming is some(:outright(who)) and who is not :everyone | :nobody {
      is_thing = who is :stranger and is_no_name(sentence, at)
      if not is_thing and not named.has(who) { named.push(who) }
    }

    at = mention?.end else (at + 1)
  }

  named
}

// The capitals in "the Acme deal" and in "Fine, then" aren't people's.
fn is_no_name(sentence: [Word], at: Int) -> Bool {
  stands_alone = (at == 0 or sentence[at - 1].is_mark) and sentence.get(at + 1)?.is_mark == true
  stands_alone or determiners.has(key_at(sentence, at - 1))
}

fn count_quote_marks(all: [Word]) -> Int { all.count(word => word.key == "\"") }
