// Copies words from beside a carried action, so that "I" and "by Friday" mean what they meant.
import ./calendar
import ./conditions
import ./cues
import ./day_names
import ./deadlines
import ./minutes { Minutes }
import ./naming
import ./scenes { Scene }
import ./spans { Edit }
import ./subjects
import ./vocabulary { is_adverb, is_past, lettered_things }
import ./words { Word, key_at, span_of }

// The sentence's words from `start` up to `end`, with a name for "I", "me" and "my".
pub fn with_names(start: Int, end: Int, scene: Scene, before: Minutes) -> Text {
  edited(start, end, name_edits(start, end, scene, before), scene, before)
}

// The same, with its date in brackets after any day such as "Friday".
pub fn with_names_and_dates(start: Int, end: Int, scene: Scene, before: Minutes) -> Text {
  edits = name_edits(start, end, scene, before) + date_edits(scene.sentence()[..end], start, before)
  edited(start, end, edits, scene, before)
}

fn edited(start: Int, end: Int, edits: [Edit], scene: Scene, before: Minutes) -> Text {
  span = span_of(scene.sentence()[start..end])
  spans.apply(before.notes[..span.end], edits)[span.start..]
}

fn name_edits(start: Int, end: Int, scene: Scene, before: Minutes) -> List<Edit> {
  said = scene.sentence()[..end]
  var edits = List<Edit>()
  for at in start..end {
    key = said[at].key

    // The numeral in "phase I" is nobody.
    if key is not "i" | "me" | "my" or (key == "i" and is_numeral(said, at)) { continue }

    // Nor is the one in "Someone (was “I”)" whoever is speaking now.
    if subjects.after_stand_in(said, at - 4) is not none { continue }
    :attendee(seat) = scene.context.first_person(said[..at], before.roster) else continue
    name = naming.attendee(seat, before.roster)
    edits.push(Edit { span: said[at].span, text: if key == "my" { "{name}'s" } else { name } })
    if key == "i"
        and said[at + 1..].first_where(word => not is_adverb(word)) is some(verb)
        and not verb.is_mark {
      is_plural = key_at(said, at - 1) == "and" and at > 1 and said[at - 2].is_capitalized
      agreed = agreeing(verb, is_plural) else continue
      edits.push(Edit {
        span: verb.span,
        text: if verb.key.starts_with("'") { " {agreed}" } else { agreed },
      })
    }
  }

  edits
}

fn is_numeral(said: [Word], at: Int) -> Bool { lettered_things.has(key_at(said, at - 1)) }

// The verb that followed "I", if it changes after a name.
pub fn agreeing(verb: Word, is_plural: Bool) -> Text? {
  key = verb.key
  if is_plural and key != "'ll" { return none }
  if cues.after_a_name(key) is some(agreed) { return agreed }
  match key {
    "don't" => "doesn't"
    "haven't" => "hasn't"
    "do" | "go" => "{key}es"
    _ if vocabulary.is_small_word(key) or key.ends_with("n't") or key == "cannot" => none
    _ if is_past(verb) => none
    _ if ["s", "x", "ch", "sh"].any(ending => key.ends_with(ending)) => "{key}es"
    _ if key.ends_with("y") and not ["ay", "ey", "oy", "uy"].any(ending => key.ends_with(ending)) =>
      "{key.trim_suffix("y")}ies"
    else => "{key}s"
  }
}

// "On Monday" may be the Monday that has been, so that gets no date unless it follows an "is" or
// is in a condition.
fn date_edits(said: [Word], start: Int, before: Minutes) -> List<Edit> {
  var edits = List<Edit>(), at = start
  while at < said.size {
    found = deadlines.deadline_at(said, at) else {
      at += 1
      continue
    }

    phrase = said[at..found.end]
    is_ahead = key_at(said, at - 1) is "is" | "are" | "be"
      or (phrase[0].key == "on"
        and conditions.has_possible(said[start..at])
        and not said[start..at].any(is_past))
      or phrase.any(word => word.key is "by" | "before" | "today" | "tomorrow" | "next" | "within")
    is_relative = found.anchor is :meeting
      and not (found.is_vague or found.is_time_alone(said) or phrase.any(word => word.key == "("))
      and not found.steps.any(step => step is :next_date(_, _) | :exactly(_, _, _))
    if is_ahead
        and is_relative
        and key_at(said, found.end) != "("
        and calendar.walk(before.day, found.steps) is some(day) {
      edits.push(Edit { span: span_of(phrase).just_after(), text: " ({day_names.with_year(day)})" })
    }

    at = found.end
  }

  edits
}
