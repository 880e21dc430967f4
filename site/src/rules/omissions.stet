// Decides when a summary's entry quotes its sentence, by finding what it would leave unsaid. No
// list of conditions or times is complete, so every word counts unless it's known to add nothing.
import ./action_labels { introduces_actions }
import ./actions { Action }
import ./conditions
import ./date_phrases
import ./deadlines { Deadline }
import ./lengths
import ./links { stem }
import ./markers
import ./minutes { Minutes }
import ./people { Roster }
import ./punctuation { past_emphasis }
import ./subjects
import ./times_of_day { after_time_of_day }
import ./vocabulary { determiners, fillers, is_adverb, is_figure, is_joint, only_joins, work_verbs }
import ./words { Word, after_any, key_at, word_set }

// These are all the reasons. They may overlap, since any one is enough.
pub fn call_for_quotation(action: Action, read: Minutes) -> Bool {
  action.needs_owner()
    or leans_on_sentence(action)
    or has_condition_or_remark(action, read)
    or has_stray_word(action, read)
    or says_how(action)
    or may_open_in_other_task(action, read)
    or are_in_deadline(action, read)
}

// As "Review it" does, unless its entry names the task that it follows.
fn leans_on_sentence(action: Action) -> Bool {
  action.follows() is none
    and words.split(action.title).any(word => word.key is "it" | "them" | "him" | "her")
}

// A follow-up asks for just this, to see that what it added to a line will be quoted. The other
// reasons wouldn't show that, since a label or an unassigned owner is enough for them.
pub fn has_condition_or_remark(action: Action, read: Minutes) -> Bool {
  has_plain_condition(action, read) or has_aside(action) or has_remark(action, read)
}

// In front of the owner, an "if" counts even in an earlier task. After that it has to be in none.
fn has_plain_condition(action: Action, read: Minutes) -> Bool {
  sentence = action.promise.sentence
  sentence[..action.promise.clause.head()].any(conditions.is_plain)
    or sentence.any(word => conditions.is_plain(word) and not is_listed(word, read))
}

// As in "Dana will, by Friday, pay".
fn has_aside(action: Action) -> Bool { before_verb(action).any(word => word.key is "," | "(") }

// As in "Dana will send it by Friday, and the slides".
fn has_remark(action: Action, read: Minutes) -> Bool {
  clause = action.promise.clause
  action.promise.sentence[clause.cue.verb..clause.end].any(
    word => not (only_joins(word) or is_listed(word, read))
  )
}

fn is_listed(word: Word, read: Minutes) -> Bool {
  read.actions.any(action => action.task.shows(word.span))
}

// The words between its owner and its verb.
fn before_verb(action: Action) -> [Word] {
  clause = action.promise.clause
  action.promise.sentence[max(clause.subject.end, clause.start)..clause.cue.verb]
}

// Whether a word in front of its owner, or after its clause, may put something on the promise.
fn has_stray_word(action: Action, read: Minutes) -> Bool {
  (sentence, clause) = (action.promise.sentence, action.promise.clause)
  for at, word in sentence {
    if word.is_mark or clause.head() <= at < clause.end { continue }
    if not (is_accounted_for(at, action, read) or is_harmless(at, action, read.roster)) {
      return true
    }
  }

  false
}

// A deadline in front of the first promise may cover the others too, so it only counts for its own.
fn is_accounted_for(at: Size, action: Action, read: Minutes) -> Bool {
  span = action.promise.sentence[at].span
  if read.left_out.any(it => it.objection is :cancelled and it.span.covers(span)) { return true }

  // Actions are in order, so the word can only be in the last one that begins by then.
  place = read.actions.partition_point(it => it.task.span.start <= span.start)
  other = read.actions.get(place - 1) else return false
  clause = other.promise.clause
  if at >= action.promise.clause.end {
    return other.task.shows(span) or clause.head() <= at < clause.end
  }

  other.task.span.covers(span)
    and (other.task == action.task or clause.head() <= at)
    and (other.task.shows(span) or clause.head() <= at < clause.cue.verb)
}

// README.md lists these.
const harmless_openings: [Str] = [
  "and that", "so that", "and", "but", "so", "then", "also", "both", "next", "ok", "okay",
  "finally", "lastly", "additionally", "in addition", "as agreed", "we agreed that", "we agreed",
  "it was agreed that", "agreed that", "we decided that",
]

// Whether the word at `at` is in a harmless opening, a label such as "Action 3:", or the owner's
// own.
pub fn is_harmless(at: Size, action: Action, roster: Roster) -> Bool {
  sentence = action.promise.sentence
  for start in max(0, at - 3)..=at {
    if (after_any(sentence, start, harmless_openings) else start) > at { return true }
  }

  start = sentence[..at].find_last_where(is_joint).map(joint => joint + 1) else 0
  end = at + (sentence[at..].find_where(is_joint) else return false)
  label = markers.trim_label(sentence[start..end])
  introduces_actions(label)
    or (sentence[end].key == ":"
      and subjects.mention_at(label, 0, roster) is some(speaker)
      and past_emphasis(label, speaker.end) == label.size
      and action.owners.any(owner => speaker.naming == :outright(owner.who)))
}

// As in "Dana will only sign" or "Dana will immediately call".
fn says_how(action: Action) -> Bool {
  before_verb(action).any(
    word => is_adverb(word)
      and (word.key is "soon" | "quickly" or not (fillers.has(word.key) or word.key == "kindly"))
  )
}

// In "Dana will call, and come rain, Tom will cancel", Tom's opening has been read as Dana's task.
fn may_open_in_other_task(action: Action, read: Minutes) -> Bool {
  before = action.promise.sentence[..action.promise.clause.start]
  last = before.find_last_where(word => not is_joint(word)) else return false
  if before[last..].any(word => word.key is "and" | "but" | "so" | ";") { return false }
  joint =
    before[..last].find_last_where(word => is_joint(word) and word.key != "(") else return false
  span = before[joint].span
  not work_verbs.has(key_at(before, joint + 1))
    and read.actions.any(
      other => other.task.span.covers(span)
        and other.promise.clause.cue.verb < joint
        and other.task.deadline_span?.covers(span) != true
    )
}

// Whether its deadline says more than its day or its count. One with no date is quoted anyway, in
// place of that date.
fn are_in_deadline(action: Action, read: Minutes) -> Bool {
  claim if action.due is not none and action.task.deadline is some(deadline) {
    every at in deadline.start..deadline.end {
      if after_time_of_day(action.promise.sentence, at) is not none { result }
    }
  }

  deadline = action.task.deadline else return false
  if action.due is none { return false }
  sentence = action.promise.sentence
  for at in deadline.start..deadline.end {
    if after_time_of_day(sentence, at) is not none { return true }
  }

  // "The same day as" doesn't say which of the two comes first, as "once" and "before" do.
  said = sentence[deadline.start..deadline.end]
  has_no_count = deadline.steps.is_empty()
    and (deadline.anchor is not :meeting or said.any(word => word.key == "meeting"))
  if has_no_count and said[0].key != "by" and not said.any(word => word.key == "same") {
    return true
  }

  for at, word in said {
    is_plain = if deadline.anchor is :named_action(reference) and reference.has(word) {
      action.follows() is some(base) and only_names(word, read.actions[base], read)
    } else {
      only_counts(said, at, deadline)
    }

    if not is_plain { return true }
  }

  false
}

const counting_words = word_set("""
  by on due before after no not later than or this that next coming following same of end in within
  from today tomorrow now day days week weeks fortnight month months quarter year years hours
  working business couple time latest least earlier ahead prior to beforehand afterward afterwards
  eow eom once as soon
  """)

fn only_counts(said: [Word], at: Size, deadline: Deadline) -> Bool {
  match said[at].key {
    "'s" => key_at(said, at + 1) == "time"
    "at" => not is_figure(key_at(said, at + 1))
    "meeting" => deadline.anchor is :next_meeting or key_at(said, at - 1) != "next"
    key => said[at].is_mark
      or counting_words.has(key)
      or is_figure(key)
      or lengths.count_of(key) is not none
      or date_phrases.weekday_at(said, at) is not none
      or (date_phrases.month_named(key) else date_phrases.last_month_of(key)) is not none
  }
}

const naming_words = word_set("""
  i he she we they it them is are has have been 's from by done finish finishes finished complete
  completes completed
  """)

// Whether a word of a link only says which task is meant, as the "sent" of "the budget is sent"
// does. "Ask Tom to sign it" is over before Tom signs.
fn only_names(word: Word, base: Action, read: Minutes) -> Bool {
  title = words.split(base.title)
  end = title.find_where(it => it.key is "to" | "that" | "if" | "whether") else title.size
  naming_words.has(word.key)
    or determiners.has(word.key)
    or title[..end].any(it => stem(it.key) == stem(word.key))
    or base.owners.any(
      owner => owner.who is :attendee(seat) and read.roster.people[seat].goes_by(word.key)
    )
}
