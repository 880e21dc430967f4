// The edits that put a change into words. rewrite.stet checks that they read back as they should.
import ./actions { Action }
import ./calendar { Amount, Day }
import ./cues
import ./day_names
import ./lengths { number_words }
import ./long_dates
import ./minutes { Minutes }
import ./punctuation { is_dash }
import ./sentences
import ./spans { Edit, Span }
import ./unset_dates
import ./vocabulary { is_gerund }
import ./words { Word, capitalized, span_of }

// There's no room for a second subject in "Our treasurer, Dana, will send it".
pub fn can_spell_out_owner(action: Action) -> Bool {
  (sentence, clause) = (action.promise.sentence, action.promise.clause)
  if clause.has_own_subject() or sentence[clause.start - 1].key != "," { return true }

  // Nor is there if Tom has been taken for the owner, in "Tom's assistant, Dana, will send it".
  last = sentence[..clause.start - 1].last_where(word => word.is_mark or not word.is_capitalized)
  next = sentence[clause.subject.end].key
  last?.key != "," and not (next is "," | "(" | ")" or is_dash(next))
}

// Gives an action that shares another's owner a subject of its own, so that either can change
// alone.
pub fn spell_out_owner(action: Action, notes: Str) -> Edit {
  clause = action.promise.clause
  var text = "{clause.subject.span().text_in(notes)} "
  if not action.task.span.covers(action.promise.sentence[clause.cue.start].span) {
    text += if is_gerund(action.verb()) { "committed to " } else { "will " }
  }

  if action.task.borrowed_verb is some(verb) { text += "{verb.text_in(notes)} " }
  first = action.promise.sentence[clause.subject.start].key
  if clause.subject.mentions[0].naming is :he_or_she
      or first is "we" | "you" | "they" | "the" | "everyone" | "someone" {
    text = first + text[text.find(' ') else 0..]
  }

  Edit { span: action.task.span.just_before(), text }
}

// Replaces one of the owners, and makes the verb agree, so that "I'll" becomes "Dana will".
pub fn name_owner(action: Action, slot: Size, name: Str, notes: Str) -> List<Edit> {
  var edits: List<Edit> = [replacing(action.owners[slot].span, name, action, notes)]
  cue = action.promise.sentence[action.promise.clause.cue.start]
  is_plural = action.owners.size > 1
  if cues.after_a_name(cue.key) is some(agreed) and (not is_plural or cue.key == "'ll") {
    edits.push(Edit {
      span: cue.span,
      text: if cue.key.starts_with("'") { " {agreed}" } else { agreed },
    })
  }

  edits
}

pub fn set_deadline(action: Action, phrase: Str, notes: Str) -> Edit {
  if action.task.deadline_span is some(span) { return replacing(span, phrase, action, notes) }
  Edit { span: action.deadline_place(), text: " {phrase}" }
}

// Returns none if that would take away half of a pair of brackets or quotes.
pub fn remove_deadline(action: Action, notes: Str) -> Edit? {
  span = try action.task.deadline_span
  (task, sentence) = (action.task.pieces[0], action.promise.sentence)
  if span.start < task.start {
    first = sentence[action.promise.clause.head()].span
    if splits_a_pair(span.through(first), sentence) { return none }
    return replacing(span.through(first), first.text_in(notes), action, notes)
  }

  var cut = task.just_after().through(span)
  if splits_a_pair(cut, sentence) {
    cut = cut.through((try sentence.get((try action.task.deadline).end)).span)
  }

  if splits_a_pair(cut, sentence) { none } else { Edit { span: cut, text: "" } }
}

fn splits_a_pair(cut: Span, sentence: [Word]) -> Bool {
  keys = sentence.filter(word => cut.covers(word.span)).map(word => word.key)
  keys.count(key => key == "(") != keys.count(key => key == ")")
    or keys.count(key => key == "\"") % 2 == 1
}

pub fn toggle_done(action: Action, notes: Str) -> Edit {
  mark = action.task.done_mark
    else return Edit { span: action.task.span.just_after(), text: " (done)" }
  Edit { span: Span { ..mark, start: notes[..mark.start].trim_end().size }, text: "" }
}

// Ways to name a day outright, with the best first. Without its year, a date is the next one to
// come.
pub fn fixed_phrases(action: Action, day: Day, meeting_day: Day) -> List<Text> {
  said_on =
    action.task.deadline is some(deadline) and action.promise.sentence[deadline.start].key == "on"
  opener = if said_on { "on" } else { "by" }
  pinned = day_names.pinned(day).map(date => "{opener} {date}")
  if not keeps_year(action) {
    return ["{opener} {day_names.plain(day, meeting_day)}"] + pinned
  }

  if action.task.pieces.size > 1 { pinned + [closed_phrase(day)] } else { pinned }
}

// For the middle of a task, where a date with its year would run into words such as "next month".
pub fn closed_phrase(day: Day) -> Text { "by {day_names.with_year(day)} at the latest" }

// Whether its deadline has a year or is still to be set, as one that's been carried over is.
fn keeps_year(action: Action) -> Bool {
  deadline = action.task.deadline else return false
  said = action.promise.sentence[deadline.start..deadline.end]

  // The number in "after the 2027 audit" is a task's.
  deadline.anchor is not :named_action(_)
    and (long_dates.has_year(said) or unset_dates.end_at(said, 0) is not none)
}

// Ways to reach a day from the action that this one follows, which is due on `base`.
pub fn linked_phrases(action: Action, day: Day, base: Day, notes: Str) -> List<Text> {
  length = length_between(base, day, action.plan.steps is [:working_days(_)])
  phrase = if reference_in_deadline(action) is some(span) {
    link = if day > base {
      "{length} after"
    } else if day < base {
      "{length} before"
    } else {
      "right after"
    }

    "{link} {span.text_in(notes)}"
  } else {
    if day > base {
      "{length} later"
    } else if day < base {
      "{length} earlier"
    } else {
      "the same day"
    }
  }

  var phrases: List<Text> = [phrase, "by {phrase}"]

  // A sentence may need its opening "By", which "right after" can't follow.
  if day == base and reference_in_deadline(action) is some(span) {
    phrases.push("by the same day as {span.text_in(notes)}")
  }

  // If its event is named elsewhere in the task, "later" would count from the action before.
  if day > base { phrases.push("within {length}") }
  phrases
}

fn reference_in_deadline(action: Action) -> Span? {
  :named_action(reference) = (try action.task.deadline).anchor else return none
  if (try action.task.deadline_span).covers(span_of(reference)) { span_of(reference) } else { none }
}

// How a deadline stands to the one that it follows, as in "two days after".
pub fn distance(read: Minutes, action: Action) -> Text? {
  (base, day) = (try read.base_day(action), try action.due)
  if day == base { return "the same day as" }
  length = length_between(base, day, action.plan.steps is [:working_days(_)])
  if day > base { "{length} after" } else { "{length} before" }
}

fn length_between(base: Day, day: Day, in_working_days: Bool) -> Text {
  days = (day - base).abs()
  if in_working_days and not calendar.is_weekend(day) {
    direction = if day < base { -1 } else { 1 }
    for count in 1..=days {
      if calendar.walk(base, [:working_days(Amount(count * direction))]) == day {
        return counted(count, "working day")
      }
    }
  }

  if days % 7 == 0 { counted(days / 7, "week") } else { counted(days, "day") }
}

fn counted(count: Int, unit: Str) -> Text {
  if count == 1 { return "a {unit}" }
  if number_words.get(count) is some(word) { "{word} {unit}s" } else { "{count} {unit}s" }
}

// What to show of a change to the action at `at`. That's just its own words, unless others changed
// too. Then it's every sentence that did.
pub fn changed_passage(before: Minutes, after: Minutes, at: Size) -> Text {
  changed = spans.difference(before.notes, after.notes)
  own = after.actions[at].task.span
  if own.holds(changed) { return own.text_in(after.notes) }

  was = sentences.split(before.notes, before.roster)
  now = sentences.split(after.notes, after.roster)
  var passage = "", last: Size? = none
  for place, sentence in now {
    span = span_of(sentence.words)
    text = span.text_in(after.notes)
    is_kept = span.end < changed.start
      or changed.end < span.start
      or (was.size == now.size and span_of(was[place].words).text_in(before.notes) == text)
    if is_kept { continue }
    if last is some(previous) {
      passage += if previous + 1 == place and not sentence.begins_line { " " } else { " … " }
    }

    passage += text
    last = place
  }

  passage
}

// New words take a capital where they begin a sentence, a line or a list's item.
fn replacing(span: Span, text: Str, action: Action, notes: Str) -> Edit {
  first = action.promise.sentence.first_where(word => not word.is_mark) else panic("it has a verb")
  before = notes[..span.start].trim_end_chars(ascii_set(" \t-*\""))
  begins_sentence = span.start <= first.span.start or before.bytes.last() is some('.' | '!' | '?')
  Edit { span, text: if begins_sentence { capitalized(text) } else { text } }
}
