// Finds what a summary's entry would leave unsaid. No list of conditions or times is complete, so
// every word counts unless it's known to add nothing.
import ./actions { Action }
import ./cancellations { past_emphasis }
import ./clauses { is_joint }
import ./cues
import ./minutes { Minutes }
import ./people { Roster }
import ./speakers
import ./subjects
import ./vocabulary { fillers, work_verbs }
import ./words { Word, after_any, key_at }

// Whether words in front of its task, or after its clause, may put something on the promise.
pub fn are_around(action: Action, read: Minutes) -> Bool {
  (sentence, clause) = (action.promise.sentence, action.promise.clause)
  for at, word in sentence {
    if word.is_mark or clause.head() <= at < clause.end { continue }
    if not (is_accounted_for(at, action, read) or is_harmless(at, action, read.roster)) {
      return true
    }
  }

  sentence[clause.head()..clause.cue.verb].any(word => says_how(word, action))
    or may_open_in_other_task(action, read)
}

// A deadline in front of the first promise may cover the others too, so it only counts for its own.
fn is_accounted_for(at: Size, action: Action, read: Minutes) -> Bool {
  span = action.promise.sentence[at].span
  read.left_out.any(it => it.objection is :cancelled and it.span.covers(span))
    or read.actions.any(other => {
      clause = other.promise.clause
      if at >= action.promise.clause.end {
        words.span_of(other.promise.sentence).covers(span)
          and (other.task.shows(span) or clause.head() <= at < clause.end)
      } else {
        other.task.span.covers(span)
          and (other.task == action.task or clause.head() <= at)
          and (other.task.shows(span) or clause.head() <= at < clause.cue.verb)
      }
    })
}

// README.md lists these.
const harmless_openings: [Str] = [
  "and that", "so that", "and", "but", "so", "then", "also", "both", "next", "ok", "okay",
  "finally", "lastly", "additionally", "in addition", "as agreed", "we agreed that", "we agreed",
  "it was agreed that", "agreed that", "we decided that",
]

// Whether the word at `at` is in a harmless opening, a label such as "Action 3:", or the owner's
// own.
pub fn is_harmless(at: Size, action: Action, roster: Roster) -> Bool {
  sentence = action.promise.sentence
  for start in max(0, at - 3)..=at {
    if (after_any(sentence, start, harmless_openings) else start) > at { return true }
  }

  start = sentence[..at].find_last_where(is_joint).map(joint => joint + 1) else 0
  end = at + (sentence[at..].find_where(is_joint) else return false)
  label = speakers.without_numbering(sentence[start..end])
  speakers.introduces_actions(label)
    or (sentence[end].key == ":"
      and subjects.mention_at(label, 0, roster) is some(speaker)
      and past_emphasis(label, speaker.end) == label.size
      and action.owners.any(owner => speaker.naming == :outright(owner.who)))
}

// As in "Dana will only sign" or "Dana will immediately call".
fn says_how(word: Word, action: Action) -> Bool {
  cues.is_adverb(word)
    and (word.key is "soon" | "quickly" or not (fillers.has(word.key) or word.key == "kindly"))
    and not action.promise.clause.subject.span().covers(word.span)
}

// In "Dana will call, and come rain, Tom will cancel", Tom's opening has been read as Dana's task.
fn may_open_in_other_task(action: Action, read: Minutes) -> Bool {
  before = action.promise.sentence[..action.promise.clause.start]
  last = before.find_last_where(word => not is_joint(word)) else return false
  if before[last..].any(word => word.key is "and" | "but" | "so" | ";") { return false }
  joint =
    before[..last].find_last_where(word => is_joint(word) and word.key != "(") else return false
  span = before[joint].span
  not work_verbs.has(key_at(before, joint + 1))
    and read.actions.any(
      other => other.task.span.covers(span)
        and other.promise.clause.cue.verb < joint
        and other.task.deadline_span?.covers(span) != true
    )
}
