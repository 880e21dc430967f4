// Decides which attendee a name means, and what to call an attendee so that there's no doubt.
import unicode
import ./vocabulary { long_titles, titles }
import ./words { Word }

// An attendee's place in the meeting's list.
pub type Seat = Size

// Who some words stand for. `nobody` is for words such as "someone", which name no one.
pub type Who = attendee(Seat) | everyone | ambiguous(List<Seat>) | stranger | nobody

pub fn Who.is_assigned(self) -> Bool { self is :attendee(_) | :everyone }

pub fn Who.includes(self, seat: Seat) -> Bool { self == :attendee(seat) or self is :everyone }

// Whether `other` is no more than a narrowing of this choice.
pub fn Who.may_be(self, other: Who) -> Bool {
  :ambiguous(seats) = self else return false
  any_of([other]) is :ambiguous(others) and others.all(seat => seats.has(seat))
}

// One of these, with the choice left open.
pub fn any_of(candidates: [Who]) -> Who {
  claim not result.is_assigned()

  var seats = List<Seat>()
  for candidate in candidates {
    match candidate {
      :attendee(seat) => seats.push(seat)
      :ambiguous(several) => seats.extend(several)
      else => {}
    }
  }

  if seats.is_empty() { :nobody } else { :ambiguous(Set.of(seats).keys()) }
}

// A name as it's written in the notes. One in square brackets `is_exact`, which is the only way to
// tell an attendee who's listed as just "Sam" from a "Sam Lee".
pub data Name { keys: List<Text>, is_exact: Bool = false }

// `capitals` are the keys of the initials that fit them. Those are their own, and any that spell a
// part of their name, as Ann Lee's do for Al. `keys_in_capitals` is their name with such parts
// written that way. `last_name` has the keys of their last name.
pub data Person {
  name: Text,
  keys: List<Text>,
  last_name: List<Text>,
  capitals: List<Text>,
  keys_in_capitals: List<Text>,
} where capitals.is_empty() or not keys.is_empty()

// `initials` has the key of each attendee's, in lower case.
pub data Roster { people: List<Person>, minute_taker: Seat?, initials: List<Text> }

pub fn Roster.new(names: [Text], minute_taker: Str) -> Roster {
  own = names.map(name => keys_of(initials_of(name) else ""))
  initials = own.flat_map(keys => keys)
  Roster {
    people: List.filled_by(names.size, seat => Person(names[seat], own[seat], initials)),
    minute_taker: names.find_where(name => name == minute_taker),
    initials,
  }
}

fn Person.new(name: Text, initials: List<Text>, all_initials: [Text]) -> Person {
  keys = keys_of(name)
  spelled_alike = keys.filter(key => all_initials.has(key) and not titles.has(key))
  Person {
    name,
    keys,
    last_name: last_name_of(name),
    capitals: (initials + spelled_alike).map(key => unicode.upper(key)),
    keys_in_capitals: keys.map(key => if spelled_alike.has(key) {
      unicode.upper(key)
    } else {
      key
    }),
  }
}

pub fn Person.goes_by(self, key: Text) -> Bool { @keys.has(key) or @capitals.has(key) }

// Whether a word of `text` is written as an attendee's initials are.
pub fn Roster.are_initials(self, word: Word, text: Str) -> Bool {
  word.is_capitalized
    and @initials.has(word.key)
    and word.span.text_in(text) == unicode.upper(word.span.text_in(text))
}

pub fn keys_of(name: Str) -> List<Text> { parts_of(name).map(part => part.key) }

fn parts_of(name: Str) -> List<Word> { words.split(name).filter(word => not word.is_mark) }

// A name's own parts, without a title, a "Jr" or a remark such as "(Acme)".
fn own_parts(name: Str) -> List<Text> {
  var parts = List<Text>(), is_in_brackets = false
  for word in words.split(name) {
    if word.key is "(" | ")" { is_in_brackets = word.key == "(" }
    is_title = parts.is_empty() and (titles.has(word.key) or long_titles.has(word.key))
    if word.is_mark or is_in_brackets or is_title or word.key is "jr" | "sr" { continue }
    parts.push(word.span.text_in(name))
  }

  parts
}

// That of Ana van Berg begins at its "van".
fn last_name_of(name: Str) -> List<Text> {
  parts = own_parts(name).flat_map(part => words.split(part))
  start = parts.find_where(part => not part.is_capitalized) else max(0, parts.size - 1)
  parts[start..].map(part => part.key)
}

// There are none for one name alone, or for a name in a script that has no capitals.
pub fn initials_of(name: Str) -> Text? {
  [first, .., last] = own_parts(name) else return none
  initials = unicode.upper(first.first_chars(1) + last.first_chars(1))
  for char in initials.chars {
    if not unicode.is_upper(char) { return none }
  }

  initials
}

// A badge shows the first letters of this name's first and last words.
pub fn badge_name(name: Str) -> Text {
  parts = own_parts(name)
  if parts.is_empty() { name } else { parts.join(" ") }
}

// "Sam", "Lee", "Sam Lee", "Sam L", "S Lee", "SL" and "Dr Lee" all fit Sam Lee.
pub fn Name.fits(self, person: Person) -> Bool {
  claim if not @is_exact and @keys is [key] and not titles.has(key) {
    result == (person.keys.has(key) or person.capitals.has(key))
  }

  if @is_exact {
    return @keys == person.keys or @keys == person.keys_in_capitals
  }

  if @keys.count(key => not titles.has(key)) > person.keys.size { return false }
  @keys.any(key => person.goes_by(key))
    and not @opens_with_stray_letter(person)
    and @keys.all(key => person.goes_by(key) or @may_add(key, person))
}

// A letter that comes first is only their initial before their last name, so "L. Sam" isn't Sam
// Lee.
fn Name.opens_with_stray_letter(self, person: Person) -> Bool {
  [letter, next, ..] = @keys else return false
  if letter.char_count() > 1 or person.goes_by(letter) { return false }
  place = person.keys.find(next) else return true
  not (person.last_name.has(next)
    and person.keys[..place].any(part => part.starts_with(letter) and not titles.has(part)))
}

// A name may have an initial for a part that it leaves out, or a title that the list doesn't give.
fn Name.may_add(self, key: Str, person: Person) -> Bool {
  if titles.has(key) { return not person.keys.any(part => titles.has(part)) }
  key.char_count() == 1
    and person.keys.any(part => part.starts_with(key) and not @keys.has(part))
    and not @keys.any(other => person.capitals.has(other))
}

pub spec fn Name.fits_only(self, seat: Seat, roster: Roster) -> Bool {
  seat < roster.people.size
    and every other, person in roster.people { @fits(person) == (other == seat) }
}

pub fn Roster.identify(self, name: Name) -> Who {
  // Work is never given to one attendee if the name could mean another.
  claim if result is :attendee(seat) {
    seat < @people.size
      and every other in 0..@people.size { name.fits(@people[other]) == (other == seat) }
  }

  claim (result is :attendee(_)) == (@people.count(person => name.fits(person)) == 1)
  claim (result is :ambiguous(_)) == (@people.count(person => name.fits(person)) > 1)
  claim result is not :everyone

  var seats = List<Seat>()
  for seat, person in @people {
    invariant every earlier in 0..seat { seats.has(earlier) == name.fits(@people[earlier]) }

    if name.fits(person) { seats.push(seat) }
  }

  match seats {
    [] => :stranger
    [seat] => :attendee(seat)
    else => :ambiguous(seats)
  }
}

// The harm itself: if two attendees are both called Sam, then "Sam" gives work to neither.
pub proof fn a_shared_name_picks_nobody(roster: Roster, key: Text, first: Seat, second: Seat) {
  require first < second < roster.people.size and not titles.has(key)
  require roster.people[first].keys.has(key) and roster.people[second].keys.has(key)
  claim not roster.identify(Name { keys: [key] }).is_assigned()
}

// Nor does "DW", if it's both Dana Whitfield's and David Wong's.
pub proof fn shared_initials_pick_nobody(roster: Roster, key: Text, first: Seat, second: Seat) {
  require first < second < roster.people.size and not titles.has(key)
  require roster.people[first].capitals.has(key) and roster.people[second].capitals.has(key)
  claim not roster.identify(Name { keys: [key] }).is_assigned()
}

// The shortest wording that means this attendee and no other.
pub fn Roster.wording(self, seat: Seat) -> Text {
  person = @people[seat]
  parts = parts_of(person.name)

  // The "TJ" of TJ Miller is read as initials if Tom Jones is there.
  keys = parts.map(part => if @are_initials(part, person.name) {
    part.as_initials().key
  } else {
    part.key
  })

  for count in 1..=parts.size {
    if titles.has(parts[count - 1].key) { continue }
    if @identify(Name { keys: copy keys[..count] }) == :attendee(seat) {
      return spelled(parts[..count], person.name)
    }
  }

  @exact_wording(seat)
}

pub fn Roster.exact_wording(self, seat: Seat) -> Text {
  name = @people[seat].name
  "[{spelled(parts_of(name), name)}]"
}

// An attendee's initials, unless they have none or those would fit someone else too.
pub fn Roster.own_initials(self, who: Who) -> Text? {
  :attendee(seat) = who else return none
  initials = try initials_of(@people[seat].name)
  keys = words.split(initials).map(word => word.as_initials().key)
  if @identify(Name { keys }) == who { initials } else { none }
}

// What to call an attendee where there's little room.
pub fn Roster.short_name(self, seat: Seat) -> Text { @wording(seat).trim_chars(ascii_set("[]")) }

pub fn Roster.label(self, who: Who) -> Text {
  match who {
    :attendee(seat) => @short_name(seat)
    :everyone => "Everyone"
    else => "Unassigned"
  }
}

fn spelled(parts: [Word], name: Str) -> Text {
  parts.map(part => part.span.text_in(name)).join(" ")
}
