// Words an action afresh, for a later meeting's notes. follow_up.stet checks how each wording
// reads.
import ./actions { Action }
import ./calendar { Day }
import ./conditions
import ./day_names
import ./extras { Extras }
import ./minutes { Minutes }
import ./naming
import ./restating
import ./scenes { Scene }
import ./unset_dates
import ./vocabulary { is_gerund, is_joint }
import ./wording
import ./words { capitalized, uncapitalized }

// What a carried deadline has to come to. One that's `tied` counts from another carried action, and
// one that's `unset` asks for a day.
pub type Goal = no_deadline | day(Day) | tied | unset

// What goes before the promise, straight after its deadline, and at its end.
data Frame { opening: Text, bracket: Text = "", ending: Text }

// Sentences for the action, with the best first.
pub fn proposals(
  before: Minutes,
  action: Action,
  scene: Scene,
  extras: Extras,
  goal: Goal,
) -> List<Text> {
  var all = Set<Text>()
  for owners in naming.wordings(before, action, scene, extras.topic) {
    leads = leads_to_verb(action, owners.subject, extras)
    for frame in frames(extras) {
      for deadline in deadline_phrases(before, action, scene, goal) {
        for promise in leads.flat_map(lead => arrangements(action, before.notes, lead, deadline)) {
          all.add(
            capitalized("{owners.label}{frame.opening}{promise}{frame.bracket}{frame.ending}.")
          )
        }
      }
    }
  }

  all.keys()
}

// As in "Dana will". A day in front of "Dana committed to" is when she did, so that may need "has".
fn leads_to_verb(action: Action, subject: Str, extras: Extras) -> List<Text> {
  (owner, aside) = ("{subject}{extras.owner_aside}", extras.verb_aside)
  if not is_gerund(action.verb()) { return ["{owner} will{aside}"] }
  has = if action.owners.size > 1 or subject == "I" { "have" } else { "has" }
  ["{owner} committed{aside} to", "{owner} {has} committed{aside} to"]
}

// Conditions read best in front and remarks in brackets. But only a plain condition such as "if" is
// kept there, and only a semicolon is sure to keep words out of the title.
fn frames(extras: Extras) -> List<Frame> {
  conditions = extras.conditions.join(", ")
  bare_tail = extras.tail.trim_start_chars(ascii_set(" ,;"))
  in_front = (extras.opening + framed("", conditions, ", "), extras.remarks.join(", "))
  behind = (extras.opening, (extras.conditions + extras.remarks).join(", "))
  [in_front, behind].flat_map(((opening, remarks)) => [
    Frame { opening, bracket: framed(" (", remarks, ")"), ending: extras.tail },
    Frame { opening, ending: extras.tail + framed("; ", remarks, "") },
    Frame { opening, ending: framed("; ", bare_tail, "") + framed("; ", remarks, "") },
  ])
}

fn framed(opener: Str, text: Str, closer: Str) -> Text {
  if text.is_empty() { "" } else { "{opener}{text}{closer}" }
}

fn deadline_phrases(before: Minutes, action: Action, scene: Scene, goal: Goal) -> List<Text> {
  deadline = action.task.deadline else return [""]
  written = action.deadline_place().text_in(before.notes)
  match goal {
    :no_deadline => [""]
    :day(due) => {
      dates = day_names.pinned(due)
      said = action.promise.sentence[deadline.start..deadline.end]
      said_on = said[0].key == "on"
        or (deadline.anchor is :meeting
          and said[0].key != "by"
          and not said.any(word => word.key == "least")
          and said.any(word => word.key == "at")
          and said[said.size - 1].key != "latest")
      var phrases = dates.map(date => "by {date}")
      if said_on { phrases = dates.map(date => "on {date}") + phrases }
      if action.task.pieces.size > 1 { phrases.push(wording.closed_phrase(due)) }
      phrases
    }
    :tied => {
      as_written: List<Text> = [
        uncapitalized(restating.with_names(deadline.start, deadline.end, scene, before)),
        uncapitalized(written),
      ]
      named = named_link(before, action)
      has_pronoun = words.split(written).any(word => word.key is "he" | "she")
      if has_pronoun { named + as_written } else { as_written + named }
    }
    :unset if unset_dates.end_at(action.promise.sentence, deadline.start) is not none => [
      uncapitalized(written),
    ]
    :unset => [unset_dates.wording(written)]
  }
}

// "A day later" can't reach past a remark that names a day, but "a day after Tom pays" can.
fn named_link(before: Minutes, action: Action) -> List<Text> {
  distance = wording.distance(before, action) else return []
  base = before.actions[action.follows() else return []]
  task = words.split(base.title)
  end = task.find_where(word => word.is_mark or is_joint(word)) else task.size
  object = if end > 1 { " {words.span_of(task[1..end]).text_in(base.title)}" } else { "" }
  (plural, singular) = if is_gerund(task[0]) {
    ("finish {task[0].key}", "finishes {task[0].key}")
  } else {
    (task[0].key, restating.agreeing(task[0], false) else task[0].key)
  }

  :attendee(seat) = base.owners[0].who else return ["{distance} they {plural}{object}"]
  ["{distance} {naming.attendee(seat, before.roster)} {singular}{object}"]
}

// The deadline may go where it was, after the task, or in front.
fn arrangements(action: Action, notes: Str, lead: Str, deadline: Str) -> List<Text> {
  task = action.task
  verb = task.borrowed_verb.map(span => "{span.text_in(notes)} ") else ""
  pieces = task.pieces.map(piece => piece.text_in(notes))
  promise = "{lead} {uncapitalized(verb + pieces.join(" "))}"
  if deadline.is_empty() { return [promise] }

  // The day in "sign if Legal agrees by Friday" would seem to be Legal's.
  is_in_place = pieces.size == 1 and action.deadline_place().start == task.pieces[0].end + 1
  pause: Str = if not is_in_place and conditions.has_possible(words.split(action.title)) {
    ","
  } else {
    ""
  }

  var all: List<Text> = ["{promise}{pause} {deadline}", "{deadline}, {promise}"]
  if pieces is [first, second] {
    joint = notes[task.pieces[0].end..action.deadline_place().start]
    all.insert(0, "{lead} {uncapitalized(verb + first)}{joint}{deadline} {second}")
  }

  all
}
