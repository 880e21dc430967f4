// Words a carried action's owners so that they mean the same on a line of their own, whoever takes
// the notes.
import ./actions { Action }
import ./deadlines
import ./initials
import ./minutes { Minutes }
import ./owners { Owner }
import ./people { Roster, Seat }
import ./restating
import ./scenes { Scene }
import ./spans { Edit }
import ./speakers
import ./subjects { stand_in }
import ./vocabulary { hedges, is_negation, work_verbs }
import ./words { Word }

// A sentence opens with the `label` if it has one.
pub data Wording { label: Text = "", subject: Text }

// Ways to write the subject, with the best first. `topic` is a label such as "Budget: ", or empty.
pub fn wordings(before: Minutes, action: Action, scene: Scene, topic: Str) -> List<Wording> {
  subject = subject_with(stand_in("I"), action, scene, before)
  if not subjects.has_stand_in(words.split(subject)) { return [Wording { label: topic, subject }] }

  // Nothing says who "he" was, or who said a quoted "I". Whoever is speaking is no more likely.
  is_person = is_a_person(scene.label, before.roster)
  if not subject.contains(stand_in("I")) or is_hearsay(action, scene, before) {
    return [Wording { label: if is_person { "" } else { topic }, subject }, Wording { subject }]
  }

  // With no label, "I" is only waiting for a minute taker.
  kept = subject_with("I", action, scene, before)
  if scene.label.is_empty() {
    return [
      Wording { subject: subject_with("someone", action, scene, before) },
      Wording { label: "Unassigned: ", subject: kept },
    ]
  }

  // In a later meeting, "Friday:" would be another day.
  if deadlines.deadline_at(scene.label, 0)?.end == scene.label.size { return [Wording { subject }] }

  speaker = label_text(scene.label, before.notes)
  label = as_label(speaker, before.roster)
  var all: List<Wording> = [Wording { label, subject }, Wording { subject }]
  if kept == subject { return all }

  // Before a verb that the page doesn't know, "I" stays as it was written.
  if not work_verbs.has(action.verb().key) { all.insert(0, Wording { label, subject: kept }) }
  if is_person {
    all.insert(0, Wording { subject: subject_with(speaker, action, scene, before) })
  }

  all
}

// Whether the promise is in a quotation that may not be the label's, as it is in `Sam: The landlord
// said "I'll call"`.
fn is_hearsay(action: Action, scene: Scene, before: Minutes) -> Bool {
  subject = action.promise.clause.subject
  if not scene.context.is_quoting(scene.sentence()[..subject.start], before.roster) { return false }
  label = scene.label.last() else return true
  between = words.split(before.notes[label.span.end..subject.span().start])
  first = between.find_where(word => not word.is_mark) else return false
  between[first..].any(word => word.key is "\"" | "'")
}

// "Sam:" and "Noor (vendor):" are, but "Budget:" may not be, and "Sam: Noor:" is two.
fn is_a_person(label: [Word], roster: Roster) -> Bool {
  mention = subjects.mention_at(label, 0, roster) else return false
  next = label.get(mention.end) else return mention.naming is :outright(:ambiguous(_))
  next.key == "(" and not label.any(word => word.key == ":")
}

// "Dana - I'll call" leaves the speaker in doubt, which a colon would settle.
fn as_label(speaker: Str, roster: Roster) -> Text {
  is_settled =
    speakers.after(initials.split("{speaker}:", roster), none, roster) is some(:attendee(_))
  if is_settled { "{speaker} - " } else { "{speaker}: " }
}

// `speaker` is written for an "I" that's unassigned.
fn subject_with(speaker: Str, action: Action, scene: Scene, before: Minutes) -> Text {
  subject = action.promise.clause.subject
  listed(action.owners.map(owner => match owner.who {
    :attendee(seat) => attendee(seat, before.roster)
    :everyone => "everyone"
    _ if owner.is_pronoun =>
      without_pronouns(owner.span.text_in(before.notes), speaker, before.roster)
    _ if subject.is_choice => {
      choice = restating.with_names(subject.start, subject.end, scene, before)
      without_pronouns(as_written(choice, owner, before.roster), speaker, before.roster)
    }
    else => as_written(owner.span.text_in(before.notes), owner, before.roster)
  }))
}

fn without_pronouns(text: Str, speaker: Str, roster: Roster) -> Text {
  said = initials.split(text, roster)
  edits = subjects.mentions_in(said, roster).filter_map(mention => match mention.naming {
    :i => Edit { span: mention.span, text: speaker }
    :he_or_she => Edit { span: mention.span, text: stand_in(said[mention.end - 1].key) }
    :outright(_) => none
  })

  spans.apply(text, edits)
}

// Only initials give way to names, as in "DW or TB" and "everyone but DW".
fn as_written(text: Str, owner: Owner, roster: Roster) -> Text {
  said = initials.split(text, roster)
  written = spans.apply(text, subjects.mentions_in(said, roster).filter_map(mention => {
    :outright(:attendee(seat)) = mention.naming else return none
    if initials.are_at(mention.span, said) {
      Edit { span: mention.span, text: attendee(seat, roster) }
    } else {
      none
    }
  }))

  match said[0].key {
    _ if subjects.after_stand_in(said, 0) is not none => written
    "todo" | "action" | "need" | "remember" | "agreed" if owner.who is :nobody => "someone"
    "we" | "you" | "they" | "the" | "someone" | "somebody" | "everyone" | "everybody" | "all"
      | "one" => words.uncapitalized(written)
    else => written
  }
}

// The marks that dress a label, as in "**Noor**" or "[Noor]", aren't a part of the name.
fn label_text(label: [Word], notes: Str) -> Text {
  if label.is_empty() { return "" }
  text = words.span_of(label).text_in(notes).replace("*", "").replace("]", "")
  if label.count(word => word.key == "(") > label.count(word => word.key == ")") {
    "{text})"
  } else {
    text
  }
}

// "No Kim will call" would be negated, "Hope will call" a maybe, and "He will call" anyone's. So
// they go by another part of their name.
pub fn attendee(seat: Seat, roster: Roster) -> Text {
  name = roster.people[seat].name
  parts = words.split(name).map(part => part.span.text_in(name))
  choices = [roster.wording(seat)] + parts + [roster.exact_wording(seat)]
  choices.first_where(choice => can_promise(choice, seat, roster)) else choices[0]
}

fn can_promise(name: Str, seat: Seat, roster: Roster) -> Bool {
  said = initials.split(name, roster)
  subjects.mention_at(said, 0, roster)?.naming == :outright(:attendee(seat))
    and not said.any(word => is_negation(word) or hedges.has(word.key))
}

// As in "Dana, Priya and Tom".
fn listed(names: [Text]) -> Text {
  last = names.size - 1
  if last == 0 { names[0] } else { "{names[..last].join(", ")} and {names[last]}" }
}
