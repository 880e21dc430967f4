// Words a carried action's owners so that they mean the same on a line of their own, whoever takes
// the notes.
import ./actions { Action }
import ./minutes { Minutes }
import ./owners { Owner }
import ./people { Name, Roster, Seat }
import ./vocabulary { is_negation }
import ./words

// Ways to write the subject, with the best first.
pub fn subjects_for(before: Minutes, action: Action) -> List<Text> {
  [listed(action.owners.map(owner => name_for(owner, before)))]
}

fn name_for(owner: Owner, before: Minutes) -> Text {
  match owner.who {
    :attendee(seat) => attendee(seat, before.roster)
    :everyone => "everyone"
    _ if owner.is_pronoun => "someone"
    else => owner.span.text_in(before.notes)
  }
}

// "No Kim will call" would be negated, so she goes by the rest of her name.
fn attendee(seat: Seat, roster: Roster) -> Text {
  usual = roster.wording(seat)
  if not words.split(usual).any(is_negation) { return usual }
  name = roster.people[seat].name
  part = words.split(name).first_where(
    word => not is_negation(word) and roster.identify(Name { keys: [word.key] }) == :attendee(seat)
  )
  part?.span.text_in(name) else usual
}

// As in "Dana, Priya and Tom".
fn listed(names: [Text]) -> Text {
  last = names.size - 1
  if last == 0 { names[0] } else { "{names[..last].join(", ")} and {names[last]}" }
}
