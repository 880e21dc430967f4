// Says which words a change to an action may touch. rewrite.stet refuses a wording that touches any
// others, so this shares no code with wording.stet, whose edits it judges.
import ./actions { Action }
import ./doers
import ./minutes { Minutes }
import ./rewrite { Change }
import ./spans { Span }
import ./words { span_of }

// The places that may be reworded, in order. An empty one is where words may be added.
pub fn of(read: Minutes, at: Size, change: Change) -> List<Span> {
  claim every place in result {
    any other, action in read.actions {
      (other == at or is_drawn_in(action, at, change))
        and span_of(action.promise.sentence).holds(place)
    }
  }

  claim if read.actions.get(at) is some(picked)
      and only_place(picked, change, read.notes) is some(place) {
    result.is_empty() or result == [place]
  }

  var all = in_sentence(asked_for(read.actions[at], change, read.notes), read.actions[at])
  if change is not :owner(_, _) | :no_due { return all }

  // A pronoun only depends on the words before it, which may be those of a link to this action.
  first = min(at, read.actions.find_where(action => action.follows() == at) else at)
  for action in read.actions[first..] {
    invariant every place in all {
      any earlier, it in read.actions {
        (earlier == at or is_drawn_in(it, at, change)) and span_of(it.promise.sentence).holds(place)
      }
    }

    var places = to_keep_owners(action)
    if change is :owner(_, _) and action.follows() == at {
      places += doers.in_link(action, read.actions[at], read.roster).map(doer => doer.span)
    }

    all += in_sentence(places, action)
  }

  all.sorted_by(place => (place.start, place.end))
}

fn in_sentence(places: [Span], action: Action) -> List<Span> {
  places.filter(place => span_of(action.promise.sentence).holds(place))
}

// A picked day or a tick needs new words in just one place.
pub spec fn only_place(action: Action, change: Change, notes: Str) -> Span? {
  match change {
    :due(_) | :fixed_due(_) => action.deadline_place()
    :done(_) => tick_place(action, notes)
    :owner(_, _) | :no_due => none
  }
}

// Whether a change to the action at `at` may need new words in this one too.
pub spec fn is_drawn_in(action: Action, at: Size, change: Change) -> Bool {
  borrows_owner = not action.names_its_owner() or any owner in action.owners { owner.is_pronoun }
  match change {
    :owner(_, _) => borrows_owner or action.follows() == at
    :no_due => borrows_owner
    :due(_) | :fixed_due(_) | :done(_) => false
  }
}

fn asked_for(action: Action, change: Change, notes: Str) -> List<Span> {
  match change {
    :owner(slot, _) if action.names_its_owner() => [action.owners[slot].span, cue_word(action)]
    :owner(_, _) => [cue_word(action)]
    :due(_) | :fixed_due(_) => [action.deadline_place()]
    :no_due => [deadline_with_joints(action)]
    :done(_) => [tick_place(action, notes)]
  }
}

// A task that shares an owner may have it spelled out, and a pronoun may give way to a name.
fn to_keep_owners(action: Action) -> List<Span> {
  if not action.names_its_owner() { return [action.task.span.just_before(), cue_word(action)] }
  pronouns = action.owners.filter(owner => owner.is_pronoun).map(owner => owner.span)
  if pronouns.is_empty() { [] } else { pronouns + [cue_word(action)] }
}

// The "'ll" or the "need" that has to agree with the owner.
fn cue_word(action: Action) -> Span {
  action.promise.sentence[action.promise.clause.cue.start].span
}

// A deadline takes with it whatever joins it to the promise, and a closing bracket or quote. If it
// comes first, the next word may need a capital.
fn deadline_with_joints(action: Action) -> Span {
  (deadline, task) = (action.deadline_place(), action.task.pieces[0])
  if deadline.start < task.start {
    return deadline.through(action.promise.sentence[action.promise.clause.head()].span)
  }

  next = action.promise.sentence.first_where(word => word.span.start >= deadline.end)
  task.just_after()
    .through(if next is some(word) and word.key is ")" | "\"" { word.span } else { deadline })
}

// The mark and the spaces before it, or else where one would be added.
fn tick_place(action: Action, notes: Str) -> Span {
  claim if action.task.done_mark is some(mark) {
    result.end == mark.end
      and result.start <= mark.start
      and every byte in notes.bytes[result.start..mark.start] { byte.is_space() }
  } else {
    result.start == action.task.span.end and result.end == result.start
  }

  mark = action.task.done_mark else return action.task.span.just_after()
  Span { start: notes.bytes[..mark.start].trim_end().size, end: mark.end }
}
