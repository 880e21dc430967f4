import avatar { Avatar }
import icons { Icon }
import widgets/menus
import ../changes
import ../notebook
import ../rules/actions { Action }
import ../rules/owners { Owner }
import ../rules/people { Who, badge_name }
import ./details

pub view OwnerPickers(at: Size, item: Action) {
  <div class="pickers">
    for slot, owner in item.owners key slot {
      <OwnerPicker at={at} slot={slot} owner={owner} partners={item.assignees(except: slot)}/>
    }
  </div>
}

// `partners` has a place for each of the action's owners, and names the others who are settled.
view OwnerPicker(at: Size, slot: Size, owner: Owner, partners: [Who?]) {
  live written = notebook.read.notes.slice(owner.span.start, owner.span.end) else ""
  live shown = if owner.who.is_assigned() {
    notebook.read.roster.label(owner.who)
  } else {
    question_about(owner, @written)
  }

  live everybody = List.filled_by(notebook.read.roster.people.size, seat => Who.attendee(seat))
  live likely = if owner.who is :ambiguous(seats) {
    seats.map(seat => Who.attendee(seat))
  } else {
    []
  }

  <menus.Select
    class="plain pick"
    class.in-doubt={not owner.who.is_assigned()}
    aria-label="Owner of action {at + 1}"
  >
    view label() {
      <Face who={owner.who}/><span class="owner">{@shown}</span>
    }
    for place, who in @likely if not partners.has(who) key place {
      <Choice who={who} is_selected={false} on.pick={changes.make(at, :owner(slot, who))}/>
    }
    if owner.who is :stranger {
      <menus.Option
        selected={false}
        on.click={details.set_attendees(
          notebook.current.attendees + [@written.trim_chars(ascii_set("@[]"))]
        )}
      >
        <Icon name={icons.user_plus}/>"Add {@written} to the attendees"
      </menus.Option>
    }
    if owner.who is :stranger | :ambiguous(_) { <hr/> }
    for place, who in @everybody if not @likely.has(who) and not partners.has(who) key place {
      <Choice
        who={who}
        is_selected={who == owner.who}
        on.pick={changes.make(at, :owner(slot, who))}
      />
    }
    if partners.size == 1 {
      <Choice
        who={:everyone}
        is_selected={owner.who is :everyone}
        on.pick={changes.make(at, :owner(slot, :everyone))}
      />
    }
  </menus.Select>
}

fn question_about(owner: Owner, written: Str) -> Text {
  match owner.who {
    :ambiguous(_) if written.contains(" or ") => "{written}?"
    :ambiguous(_) if not owner.is_pronoun => "Which {written}?"
    :stranger => "Who's {written}?"
    :nobody if not owner.is_pronoun => "Who will?"
    else => "Who's “{written}”?"
  }
}

view Choice(who: Who, is_selected: Bool, on.pick) {
  <menus.Option selected={is_selected} on.click={on.pick()}>
    <Face who={who}/><span class="choice">{full_name(who)}</span>
  </menus.Option>
}

fn full_name(who: Who) -> Text {
  if who is :attendee(seat) { notebook.current.attendees.get(seat) else "" } else { "Everyone" }
}

pub view Face(who: Who) {
  match who {
    :attendee(_) => <Avatar class="face" aria-hidden="true" name={badge_name(full_name(who))}/>
    :everyone => <span class="face blank"><Icon name={icons.users}/></span>
    else => <span class="face blank unknown" aria-hidden="true">"?"</span>
  }
}
