// Reads the labels on a line, such as "Dana:" or "Noor (vendor):", to tell who says "I" after them.
import ./action_labels { introduces_actions }
import ./clauses
import ./cues
import ./deadlines
import ./markers
import ./people { Roster, Who, any_of }
import ./punctuation { is_dash, is_question_mark }
import ./subjects
import ./vocabulary { determiners, fillers, is_figure, is_joint, lead_ins }
import ./words { Word, key_at, word_set }

// Who is speaking after these first words of a sentence, if `earlier` was before it. It's none
// while the line has had no label.
pub fn after(opening: [Word], take earlier: Who?, roster: Roster) -> Who? {
  with_label(opening, earlier, roster).0
}

// The same, with the words of the last speaker's label among these, or of the last few in a row.
pub fn with_label(opening: [Word], take earlier: Who?, roster: Roster) -> (Who?, [Word]) {
  var speaker = earlier, start = 0, has_label = false, label_start = 0, label_end = 0
  for at, word in opening {
    if word.key == ";" { (start, has_label) = (at + 1, false) }
    is_colon = word.key == ":"
    if not is_colon and (has_label or not may_close_label(opening, at)) { continue }

    label = markers.trim_label(opening[start..=at])
    if label.is_empty() or introduces_actions(label) or (is_colon and is_prose(label, roster)) {
      start = at + 1
    } else if is_colon or could_be_name(label, roster) {
      // In "Noor: Alex: I'll call", Alex may be the one who's spoken to.
      known = if is_colon and not has_label { lone_attendee(label, roster) } else { none }
      speaker = known else in_doubt(label, speaker, roster)
      if not has_label { label_start = at + 1 - label.size }
      (start, has_label, label_end) = (at + 1, true, at)
    }
  }

  (speaker, opening[label_start..label_end])
}

// As in "Noor - I'll" or "[Noor] I'll".
fn may_close_label(all: [Word], at: Int) -> Bool {
  is_dash(all[at].key)
    or (all[at].key is "]" | ")" | ">" and all.get(at + 1)?.is_capitalized != false)
}

// The colons of "Dana will buy these:", "the plan is simple:" and "due: Friday" end no label. Nor
// does that of "it is late - Action:" end a speaker's.
fn is_prose(lead_up: [Word], roster: Roster) -> Bool {
  last = lead_up.size - 1
  if key_at(lead_up, last - 1) == "due" { return true }
  joint = lead_up[..last].find_last_where(is_joint) else 0
  if introduces_actions(lead_up[joint + 1..]) {
    return has_word_of_prose(lead_up[..joint]) or has_promise(lead_up[..joint], roster)
  }

  // A label may open a remark, as in "Dana will pay (vendor: I'll…)".
  start = if lead_up[joint].key == "(" or is_dash(lead_up[joint].key) {
    joint
  } else {
    lead_up.find_last_where(word => word.key == ",") else 0
  }

  phrase = lead_up[start..last]
  names = subjects.mentions_in(phrase, roster)
    .filter(it => it.naming is :outright(:attendee(_) | :ambiguous(_) | :stranger))
  if has_promise(phrase, roster) { return names.last()?.end != phrase.size }
  has_word_of_prose(phrase) and names.is_empty()
}

// "Things to do" only looks like one, and "Dana to finance" may say who's speaking to whom.
fn has_promise(phrase: [Word], roster: Roster) -> Bool {
  said = without_remarks(phrase)
  clauses.find(said, roster).any(
    clause => clause.cue.tone is not :terse
      or (clauses.is_known(clause.subject) and clauses.is_work(said, clause.cue))
  )
}

// No name has one of these, wherever it stands.
fn has_word_of_prose(phrase: [Word]) -> Bool {
  without_remarks(phrase)
    .any(word => word.key is "i" | "we" | "is" | "are" | "was" | "were" | "has" | "have")
}

// A name may be followed by "(she will invoice us)" or "who is our vendor".
fn without_remarks(phrase: [Word]) -> List<Word> {
  var kept = List<Word>(), is_in_brackets = false
  for word in phrase {
    if word.key == "who" { break }
    if word.key is "(" | ")" {
      is_in_brackets = word.key == "("
    } else if not is_in_brackets {
      kept.push(word)
    }
  }

  kept
}

const name_joints = word_set("and or van von der den de da di del la le al el bin")

// Any label may have a colon, but a dash also follows remarks such as "Good point" or "By Friday".
fn could_be_name(label: [Word], roster: Roster) -> Bool {
  if lone_attendee(label, roster) is not none { return true }
  end = label.find_where(word => word.is_mark or word.key is "'s" | "from" | "of" | "at" | "who")
  name = label[..end else label.size]
  first = name.first() else return false
  is_short = name.size <= 2 and (not first.is_capitalized or determiners.has(first.key))
  (is_short or name.all(it => it.is_capitalized or is_figure(it.key) or name_joints.has(it.key)))
    and not (lead_ins.has(first.key) or fillers.has(first.key))
    and deadlines.deadline_at(label, 0) is none
    and not (has_word_of_prose(label) or has_promise(label, roster))
}

// As in "Dana:", "**Dana** (Finance):" or "Dana says:".
fn lone_attendee(label: [Word], roster: Roster) -> Who? {
  mention = try subjects.mention_at(label, 0, roster)
  :outright(who) = mention.naming else return none

  // The "kelly" of "alex kelly" is no adverb.
  if key_at(label, mention.end).ends_with("ly") { return none }
  rest = label[cues.past_asides(label, mention.end)..]
  is_alone = rest.all(word => word.is_mark or word.key is "said" | "says" | "added" | "replied")
  if is_alone and not rest.any(is_question_mark) and who is :attendee(_) | :ambiguous(_) {
    who
  } else {
    none
  }
}

// The likeliest speakers are those that the label names, or else whoever was speaking.
fn in_doubt(label: [Word], take earlier: Who?, roster: Roster) -> Who {
  named = subjects.mentions_in(label, roster)
    .filter_map(it => if it.naming is :outright(who) { some(who) } else { none })
  if any_of(named) is :nobody and earlier is some(who) { any_of([who]) } else { any_of(named) }
}
