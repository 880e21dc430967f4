// Words an action afresh, for a later meeting's notes. follow_up.stet checks how each wording
// reads.
import ./actions { Action }
import ./calendar { Day }
import ./day_names
import ./deadlines
import ./minutes { Minutes }
import ./naming
import ./words { capitalized, uncapitalized }

// What a carried deadline has to come to. One that's `tied` counts from another carried action, and
// one that's `unset` asks for a day.
pub type Goal = no_deadline | day(Day) | tied | unset

// Sentences for the meeting on `day`, with the best first.
pub fn proposals(before: Minutes, action: Action, goal: Goal, day: Day) -> List<Text> {
  var all = List<Text>()
  for subject in naming.subjects_for(before, action) {
    for deadline in deadline_phrases(before, action, goal, day) {
      all += arrangements(action, before.notes, subject, deadline).map(it => "{capitalized(it)}.")
    }
  }

  all
}

fn deadline_phrases(before: Minutes, action: Action, goal: Goal, day: Day) -> List<Text> {
  deadline = action.task.deadline else return [""]
  written = action.deadline_place().text_in(before.notes)
  match goal {
    :no_deadline => [""]
    :day(due) => {
      dates: List<Text> = [day_names.plain(due, day), day_names.with_year(due)]
      said_on = action.promise.sentence[deadline.start].key == "on"
      (if said_on { dates.map(date => "on {date}") } else { [] }) + dates.map(date => "by {date}")
    }
    :tied => [uncapitalized(written)]
    :unset if deadlines.unset_at(action.promise.sentence, deadline.start) is not none => [
      uncapitalized(written),
    ]
    :unset => [deadlines.unset(written)]
  }
}

// The deadline may go where it was, after the task, or in front.
fn arrangements(action: Action, notes: Str, subject: Str, deadline: Str) -> List<Text> {
  task = action.task
  verb = task.borrowed_verb.map(span => "{span.text_in(notes)} ") else ""
  pieces = task.pieces.map(piece => piece.text_in(notes))
  promise = "{subject} will {uncapitalized(verb + pieces.join(" "))}"
  if deadline.is_empty() { return [promise] }

  var all: List<Text> = ["{promise} {deadline}", "{deadline}, {promise}"]
  if pieces is [first, second] {
    all.insert(0, "{subject} will {uncapitalized(verb + first)} {deadline} {second}")
  }

  all
}
