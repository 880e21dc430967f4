// Makes a change to an action by rewording the notes. Nothing else holds an owner or a date, so the
// list and the notes can't disagree.
import ./actions { Action }
import ./attribution
import ./calendar { Day }
import ./conditions
import ./doers
import ./initials
import ./meeting { Meeting }
import ./minutes { Minutes }
import ./owners { Owner }
import ./people { Roster, Who, keys_of }
import ./reach
import ./sentences { Sentence }
import ./spans { Edit, Span, apply }
import ./subjects { Mention }
import ./vocabulary { work_verbs }
import ./wording
import ./words { span_of }

// `slot` says which of an action's owners is meant. `due` keeps a deadline tied to the action that
// it follows, and `fixed_due` cuts it loose.
pub type Change = owner(slot: Size, who: Who) | due(Day) | fixed_due(Day) | no_due | done(Bool)

// Returns the new notes, or none if no wording was found that makes just this change.
pub fn rewrite(held: Meeting, at: Size, change: Change) -> Text? {
  claim if result is some(notes) {
    is_just_that_change(minutes.read(held).actions, reread(held, notes).actions, at, change)
  }

  // No change to an action moves the next meeting.
  claim if result is some(notes) {
    reread(held, notes).next_meeting == minutes.read(held).next_meeting
  }

  // A new owner takes over nothing else that's found to be said of the old one.
  claim if result is some(notes) and change is :owner(slot, _) {
    not attribution.passes_on(minutes.read(held), reread(held, notes), at, slot)
  }

  // Picking a day changes no words outside the deadline, and a tick none outside its mark.
  claim if result is some(notes)
      and minutes.read(held).actions.get(at) is some(picked)
      and reach.only_place(picked, change, held.notes) is some(place) {
    notes.bytes.starts_with(held.notes.bytes[..place.start])
      and notes.bytes[place.start..].ends_with(held.notes.bytes[place.end..])
  }

  // Whatever the change, all that's out of its reach is as it was, byte for byte and in order.
  claim if result is some(notes) {
    spans.keeps_all_but(reach.of(minutes.read(held), at, change), held.notes, notes)
  }

  // However its reach is worked out, it leaves the sentences of unrelated actions whole.
  claim if result is some(notes) {
    every kept: Span {
      if is_bystander(kept, minutes.read(held), at, change) { kept.survives(held.notes, notes) }
    }
  }

  before = minutes.read(held)
  action = try before.actions.get(at)
  if change is :owner(slot, _) and slot >= action.owners.size { return none }
  places = reach.of(before, at, change)
  for notes in proposals(held, before, at, change) {
    if not spans.differ_only_in(places, held.notes, notes) { continue }
    prove every kept: Span {
      if is_bystander(kept, before, at, change) { kept.survives(held.notes, notes) }
    } by {
      spans.the_rest_is_still_there(places, held.notes, notes, kept)
    }

    after = reread(held, notes)
    if after.next_meeting != before.next_meeting { continue }
    if not is_just_that_change(before.actions, after.actions, at, change) { continue }
    if change is :owner(slot, _) and attribution.passes_on(before, after, at, slot) { continue }
    return notes
  }

  none
}

// A stretch of the notes that's outside the sentence of the changed action, and of any that it
// draws in.
spec fn is_bystander(span: Span, read: Minutes, at: Size, change: Change) -> Bool {
  span.start <= span.end <= read.notes.size and every other, action in read.actions {
    if other == at or reach.is_drawn_in(action, at, change) {
      span.is_apart_from(span_of(action.promise.sentence))
    }
  }
}

// The harm itself: no change loses a remark, a question or any other sentence that has no action.
pub proof fn no_remark_is_lost(held: Meeting, at: Size, change: Change, remark: Sentence) {
  require sentences.split(held.notes, minutes.read(held).roster).has(remark)
  require every action in minutes.read(held).actions { action.promise.sentence[..] != remark.words }
  claim if rewrite(held, at, change) is some(notes) {
    span_of(remark.words).survives(held.notes, notes)
  }
}

// Picking a day rewrites nothing but the words that the picker quotes.
pub proof fn only_the_quoted_words_are_replaced(held: Meeting, at: Size, day: Day, span: Span) {
  spec read = minutes.read(held)

  require at < read.actions.size and read.actions[at].task.deadline_span == span

  claim read.deadline_words(at) is some(quoted)
    and quoted.bytes == held.notes.bytes[span.start..span.end]
  claim if rewrite(held, at, :due(day)) is some(notes) {
    notes.bytes.starts_with(held.notes.bytes[..span.start])
      and notes.bytes[span.start..].ends_with(held.notes.bytes[span.end..])
  }
}

fn reread(held: Meeting, notes: Str) -> Minutes { minutes.read(Meeting { ..held, notes }) }

fn is_just_that_change(before: [Action], after: [Action], at: Size, change: Change) -> Bool {
  // No action is gained, lost or renamed, and no other gets a new owner or a new deadline.
  // But a new owner may settle which task "after Dana sends it" means, and a condition may join
  // the title that loses its deadline.
  claim if result {
    after.size == before.size and every other, was in before {
      (after[other].title == was.title
          or (other == at and change is :no_due and adds_condition(was.title, after[other].title)))
        and (other == at
          or ((after[other].plan == was.plan or was.has_broken_link())
            and after[other].assignees() == was.assignees()))
    }
  }

  claim if result and at < after.size {
    match change {
      :owner(slot, who) => after[at].owners.get(slot)?.who == who
      :due(day) | :fixed_due(day) => after[at].due == day
      :no_due => after[at].task.deadline is none
      :done(is_done) => after[at].is_done() == is_done
    }
  }

  // The changed action keeps all that wasn't asked for, and no other is ticked or unticked.
  claim if result {
    after.size == before.size and every other, was in before {
      after[other].is_done() == was.is_done() or (other == at and change is :done(_))
    }
  }

  claim if result and before.get(at) is some(was) and after.get(at) is some(now) {
    keeps_deadline = now.plan == was.plan or was.has_broken_link()
    keeps_owners = now.assignees() == was.assignees()
    match change {
      :owner(slot, _) =>
        keeps_deadline and now.assignees(except: slot) == was.assignees(except: slot)
      :due(_) => keeps_owners and if was.due is not none { now.follows() == was.follows() }
      :no_due => keeps_owners
      :fixed_due(_) => keeps_owners and now.plan.base is not :action(_)
      :done(_) => keeps_owners and keeps_deadline
    }
  }

  if after.size != before.size { return false }
  for other, was in before {
    wanted: Change = if other == at { change } else { :done(was.is_done()) }
    if not wanted.is_made(was, after[other]) { return false }
  }

  true
}

// Whether `now` is `was` with this change and no other.
fn Change.is_made(self, was: Action, now: Action) -> Bool {
  is_as_asked = match self {
    :owner(slot, who) => now.owners.get(slot)?.who == who
      and now.assignees(except: slot) == was.assignees(except: slot)
    :due(day) => now.due == day and (was.due is none or now.follows() == was.follows())
    :fixed_due(day) => now.due == day and now.follows() is none
    :no_due => now.task.deadline is none
    :done(is_done) => now.is_done() == is_done
  }

  is_as_asked
    and (now.title == was.title or (self is :no_due and adds_condition(was.title, now.title)))
    and (self is :owner(_, _) or now.assignees() == was.assignees())
    and (self is :due(_) | :fixed_due(_) | :no_due or now.plan == was.plan or was.has_broken_link())
    and (self is :done(_) or now.is_done() == was.is_done())
}

// Without its "by Friday", "pay by Friday, if Tom agrees" is all one task.
fn adds_condition(title: Str, longer: Str) -> Bool {
  claim if result { longer.starts_with(title) }

  conditions.has_clear(words.split(longer.strip_prefix(title) else return false))
}

// The notes as they might be reworded, with the smallest change first.
fn proposals(held: Meeting, before: Minutes, at: Size, change: Change) -> List<Text> {
  if change.is_made(before.actions[at], before.actions[at]) { return [before.notes] }

  sharers = before.actions[at..min(at + 2, before.actions.size)].filter(
    action => not action.names_its_owner() and wording.can_spell_out_owner(action)
  )
  apart = apply(before.notes, sharers.map(action => wording.spell_out_owner(action, before.notes)))
  var drafts = rewordings(before, at, change)
  if not sharers.is_empty() { drafts += rewordings(reread(held, apart), at, change) }
  drafts.map(
    notes => with_owners_kept(held, notes, before, if change is :owner(_, _) { at } else { none })
  )
}

fn rewordings(read: Minutes, at: Size, change: Change) -> List<Text> {
  action = read.actions.get(at) else return []
  notes = read.notes
  match change {
    :owner(slot, who) => {
      if not action.names_its_owner() or slot >= action.owners.size { return [] }
      names = names_for(who, read.roster)
      var drafts = names.map(name => with_owner(read, at, slot, name, name))

      // The notes keep their style, unless it doesn't read back, as "At 10 AM will…" wouldn't.
      if read.roster.own_initials(who) is some(short) {
        in_style = with_owner(read, at, slot, names[0], short)
        if in_style != drafts[0] { drafts.insert(0, in_style) }
      }

      drafts + names.filter_map(name => after_label(read, at, name))
    }
    :due(day) | :fixed_due(day) => {
      phrases = if change is :due(_) and read.base_day(action) is some(base) {
        wording.linked_phrases(action, day, base, notes)
      } else {
        wording.fixed_phrases(action, day, read.day)
      }

      phrases.map(phrase => wording.set_deadline(action, phrase, notes).applied_to(notes))
    }
    :no_due => [wording.remove_deadline(action, notes)?.applied_to(notes) else notes]
    :done(_) => [wording.toggle_done(action, notes).applied_to(notes)]
  }
}

// The notes with `short` in place of the old owner's initials, and `name` in place of other words.
fn with_owner(read: Minutes, at: Size, slot: Size, name: Str, short: Str) -> Text {
  action = read.actions[at]
  written = if initials.are_at(action.owners[slot].span, action.promise.sentence) {
    short
  } else {
    name
  }

  apply(
    read.notes,
    wording.name_owner(action, slot, written, read.notes)
      + renamed_in_links(read, at, slot, name, short),
  )
}

// "Dana: send it" may become "Dana: Priya to send it", so that the rest of the line is still
// Dana's.
fn after_label(read: Minutes, at: Size, name: Str) -> Text? {
  action = read.actions[at]
  colon = action.promise.sentence[action.promise.clause.cue.start]
  if colon.key != ":" { return none }
  promise = Edit { span: colon.span, text: ": {name} to" }
  apply(read.notes, [promise] + renamed_in_links(read, at, 0, name, name))
}

fn names_for(who: Who, roster: Roster) -> List<Text> {
  match who {
    :attendee(seat) => [roster.wording(seat), roster.exact_wording(seat)]
    :everyone => ["everyone"]
    else => ["someone"]
  }
}

// When the budget goes to Priya, "after Dana sends the budget" has to say so too.
fn renamed_in_links(read: Minutes, at: Size, slot: Size, name: Str, short: Str) -> List<Edit> {
  base = read.actions[at]
  former = base.owners[slot]
  read.actions.filter(action => action.follows() == at).flat_map(action => {
    doers.in_link(action, base, read.roster)
      .filter(mention => is_same_name(mention, former, read.notes))
      .map(mention => Edit {
        span: mention.span,
        text: if initials.are_at(mention.span, action.promise.sentence) { short } else { name },
      })
  })
}

// Two strangers are only the same if they're written the same.
fn is_same_name(mention: Mention, owner: Owner, notes: Str) -> Bool {
  mention.naming == :outright(owner.who)
    and (owner.who is not :stranger | :nobody
      or keys_of(mention.span.text_in(notes)) == keys_of(owner.span.text_in(notes)))
}

// A "she" means whoever was named before it, so a new name can change another action's owner. Each
// such pronoun is replaced by the person that it used to mean.
fn with_owners_kept(held: Meeting, draft: Str, before: Minutes, changed: Size?) -> Text {
  var read = reread(held, draft)
  for at, was in before.actions {
    if changed == at { continue }
    for slot, owner in was.owners {
      now = read.actions.get(at) else return draft
      if now.owners.size != was.owners.size or not now.names_its_owner() { break }

      // An unassigned "she" mustn't come to suggest someone that she didn't.
      meant = now.owners[slot].who
      is_suggestive = keys_of(owner.span.text_in(before.notes)) is ["he" | "she"]
        and meant is :ambiguous(_)
        and not owner.who.may_be(meant)
      if now.assignees()[slot] == was.assignees()[slot] and not is_suggestive { continue }
      edits = wording.name_owner(now, slot, kept_name(owner, was, before), read.notes)
      read = reread(held, apply(read.notes, edits))
    }
  }

  read.notes
}

// A plain "someone" is only read before a verb that the page knows.
fn kept_name(owner: Owner, action: Action, read: Minutes) -> Text {
  is_plain = owner.who.is_assigned() or not owner.is_pronoun or work_verbs.has(action.verb().key)
  if is_plain { return names_for(owner.who, read.roster)[0] }
  subjects.stand_in(owner.span.text_in(read.notes))
}
