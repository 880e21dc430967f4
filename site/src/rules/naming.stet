// Words a carried action's owners so that they mean the same on a line of their own, whoever takes
// the notes.
import ./actions { Action }
import ./minutes { Minutes }
import ./owners { Owner }
import ./people { Roster, Seat }
import ./restating
import ./scenes { Scene }
import ./subjects
import ./vocabulary { hedges, is_negation }
import ./words { Word }

// A sentence opens with the `label` if it has one, and may need a `remark` to keep a name.
pub data Wording { label: Text = "", subject: Text, remark: Text = "" }

// Ways to write the subject, with the best first.
pub fn wordings(before: Minutes, action: Action, scene: Scene) -> List<Wording> {
  plain = subject_with("someone", action, scene, before)
  pronoun = action.owners.first_where(owner => owner.is_pronoun and not owner.who.is_assigned())
    else return [Wording { subject: plain }]
  written = pronoun.span.text_in(before.notes).lower_ascii()
  is_speaker = written == "i"

  // A verb that the page doesn't know is only work after an attendee's name or a pronoun.
  kept = subject_with(if is_speaker { "I" } else { written }, action, scene, before)
  clue = clue_to(is_speaker, scene, before) else return [
    Wording { subject: plain },
    Wording { label: if is_speaker { "Unassigned: " } else { "" }, subject: kept },
  ]

  var all: List<Wording> = [
    Wording { subject: "{plain} ({clue})" },
    Wording { subject: plain, remark: "may be {clue}" },
    Wording { label: "{clue}: ", subject: kept },
  ]
  if is_speaker and is_a_person(scene.label, before.roster) {
    all.insert(0, Wording { subject: subject_with(clue, action, scene, before) })
  }

  all
}

// Whoever an unassigned pronoun may have meant.
fn clue_to(is_speaker: Bool, scene: Scene, before: Minutes) -> Text? {
  if not scene.label.is_empty() and (is_speaker or scene.names.is_empty()) {
    return label_text(scene.label, before.notes)
  }

  // With no label, "I" is in a quotation, or else is only waiting for a minute taker.
  is_quoted = scene.sentence().any(word => word.key == "\"")
  is_takers = is_speaker and before.roster.minute_taker is none and not is_quoted
  if is_takers or scene.names.is_empty() { none } else { scene.names.join(" or ") }
}

// "Sam:" and "Noor (vendor):" are, but "Budget:" may not be.
fn is_a_person(label: [Word], roster: Roster) -> Bool {
  mention = subjects.mention_at(label, 0, roster) else return false
  next = label.get(mention.end) else return mention.naming is :outright(:ambiguous(_))
  next.key == "("
}

// `unknown` stands for a pronoun that's unassigned.
fn subject_with(unknown: Str, action: Action, scene: Scene, before: Minutes) -> Text {
  subject = action.promise.clause.subject
  listed(action.owners.map(owner => match owner.who {
    :attendee(seat) => attendee(seat, before.roster)
    :everyone => "everyone"
    _ if owner.is_pronoun => unknown
    _ if subject.is_choice =>
      as_written(restating.with_names(subject.start, subject.end, scene, before), owner)
    else => as_written(owner.span.text_in(before.notes), owner)
  }))
}

fn as_written(written: Str, owner: Owner) -> Text {
  first = words.split(written)[0]
  match first.key {
    "todo" | "action" | "need" | "remember" | "agreed" if owner.who is :nobody => "someone"
    "we" | "you" | "they" | "the" | "someone" | "somebody" | "everyone" | "everybody" | "all"
      | "one" => words.uncapitalized(written)
    else => written
  }
}

// The marks that dress a label, as in "**Noor**" or "[Noor]", aren't a part of the name.
fn label_text(label: [Word], notes: Str) -> Text {
  if label.is_empty() { return "" }
  text = words.span_of(label).text_in(notes).replace("*", "").replace("]", "").replace(":", "")
  if label.count(word => word.key == "(") > label.count(word => word.key == ")") {
    "{text})"
  } else {
    text
  }
}

// "No Kim will call" would be negated, "Hope will call" a maybe, and "He will call" anyone's. So
// they go by another part of their name.
pub fn attendee(seat: Seat, roster: Roster) -> Text {
  name = roster.people[seat].name
  parts = words.split(name).map(part => part.span.text_in(name))
  choices = [roster.wording(seat)] + parts + [roster.exact_wording(seat)]
  choices.first_where(choice => can_promise(choice, seat, roster)) else choices[0]
}

fn can_promise(name: Str, seat: Seat, roster: Roster) -> Bool {
  said = words.split(name)
  subjects.mention_at(said, 0, roster)?.naming == :outright(:attendee(seat))
    and not said.any(word => is_negation(word) or hedges.has(word.key))
}

// As in "Dana, Priya and Tom".
fn listed(names: [Text]) -> Text {
  last = names.size - 1
  if last == 0 { names[0] } else { "{names[..last].join(", ")} and {names[last]}" }
}
