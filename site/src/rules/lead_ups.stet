// Sorts the words that lead up to a promise into those that a follow-up has to keep, and the rest.
import ./action_labels { introduces_actions }
import ./clauses { Clause }
import ./conditions
import ./date_phrases
import ./markers
import ./next_meeting
import ./people { Roster }
import ./promises { Promise }
import ./punctuation { ends_label, is_emphasis }
import ./questions
import ./subjects
import ./tasks
import ./vocabulary {
  conjunctions, is_figure, is_joint, is_small_word, lead_ins, leads_to_clause, prepositions,
}
import ./words { Word, key_at }

// A run of a sentence's words, from `start` up to `end`.
pub data Phrase { start: Int, end: Int }

// A `label` is like "Budget:". The `asides` are like "With Legal's approval", which may be a
// condition too. None of these holds an opening deadline.
pub data LeadUp { label: Phrase? = none, conditions: List<Phrase> = [], asides: List<Phrase> = [] }

// `all` are the sentence's promises. "If Legal agrees, Tom will sign and Dana will pay" has one
// condition for both.
pub fn of(all: [Promise], place: Size, roster: Roster) -> LeadUp {
  var lead_up = own(all, place, roster)
  for earlier in reverse 0..place {
    if not lead_up.conditions.is_empty() or turns_away(all[earlier], all[earlier + 1]) { break }
    lead_up.conditions = own(all, earlier, roster).conditions
    if tasks.deadline_in_front(all[earlier]) is some(front)
        and front.anchor is :named_action(_)
        and front.steps.is_empty() {
      lead_up.conditions.push(Phrase { start: front.start, end: front.end })
    }
  }

  lead_up
}

fn turns_away(first: Promise, second: Promise) -> Bool {
  first.sentence[first.clause.cue.verb..second.clause.head()].any(word => word.key is ";" | "but")
}

// Where the lead-up begins. In "Tom will sign today, and if Legal agrees, Dana will pay", that's
// before Dana's clause does.
pub fn start_of(all: [Promise], place: Size) -> Int {
  if place == 0 { return 0 }
  (sentence, start) = (all[place].sentence, all[place].clause.start)
  has_label = key_at(sentence, start - 1) == ":"
  if not has_label and key_at(sentence, start - 1) is not "," | "then" { return start }
  for joint in reverse all[place - 1].clause.cue.verb + 1..start - 1 {
    next = words.past(sentence, joint + 1, [","])
    if (sentence[joint].key == ";" or conjunctions.has(sentence[joint].key))
        and (conditions.after_possible(sentence, next) is not none
          or key_at(sentence, next) == "with") {
      return next
    }

    if has_label
        and (sentence[joint].key == ";" or words.after(sentence, joint - 1, ", and") is not none) {
      return next
    }

    if sentence[joint].key == ";" { break }
  }

  start
}

// As Priya's is in "Dana will pay, provided that Priya will sign".
pub fn is_a_condition(clause: Clause, sentence: [Word]) -> Bool {
  lead_up = sentence[clause.start..clause.head()]
  end = lead_up.size - Int(key_at(lead_up, lead_up.size - 1) == "that")
  for at in max(0, end - 3)..end {
    if conditions.after_possible(lead_up, at) == end and lead_up[at].key != "otherwise" {
      return true
    }
  }

  false
}

fn own(all: [Promise], place: Size, roster: Roster) -> LeadUp {
  (sentence, clause) = (all[place].sentence, all[place].clause)
  if is_a_condition(clause, sentence) { return LeadUp {} }
  before = sentence[..tasks.deadline_in_front(all[place])?.start else clause.head()]
  var lead_up = LeadUp {}, at = start_of(all, place)
  while at < before.size {
    if before[at].is_mark and before[at].key is not "$" | "£" | "€" | "@" {
      at += 1
      continue
    }

    whole = Phrase { start: at, end: phrase_end(before, at) }
    closer = key_at(before, whole.end)
    phrase = without_joints(before, whole)
    said = before[phrase.start..phrase.end]
    at = whole.end

    // What comes before "…, so" or a semicolon is a statement of its own.
    if conjunctions.has(before[whole.start].key) or key_at(before, whole.start - 1) == ";" {
      lead_up.asides = []
    }

    if conditions.has_possible(said)
        or (not lead_up.conditions.is_empty() and closer == "," and says_something(said, roster)) {
      lead_up.conditions.push(
        if lead_up.conditions.is_empty() { phrase } else { Phrase { ..whole, end: phrase.end } }
      )
    } else if says_something(said, roster) and closer != ";" {
      if closer == "," or prepositions.has(said[0].key) {
        lead_up.asides.push(phrase)
      } else if closer != "" and is_topic(before[phrase.start..=whole.end], roster) {
        lead_up.label = phrase
      }
    }
  }

  lead_up
}

// The marks inside brackets or a date end no phrase.
fn phrase_end(all: [Word], start: Int) -> Int {
  var at = start, depth = 0
  while at < all.size {
    match all[at].key {
      "(" | "[" => depth += 1
      ")" | "]" if depth > 0 => depth -= 1
      key if depth == 0 and (key is "," | ";" | ")" | "]" or ends_label(key)) => break
      else => {}
    }

    at = date_phrases.day_at(all, at)?.end else (at + 1)
  }

  at
}

fn without_joints(all: [Word], take phrase: Phrase) -> Phrase {
  while phrase.start < phrase.end
      and conjunctions.has(all[phrase.start].key)
      and conditions.after_possible(all, phrase.start) is none {
    phrase.start += 1
  }

  while phrase.start < phrase.end
      and (is_joint(all[phrase.end - 1]) or is_emphasis(all[phrase.end - 1].key))
      and key_at(all, phrase.end - 2) != "if" {
    phrase.end -= 1
  }

  phrase
}

// A number, "Thanks Sam", "Priya said", a lone name and "Action 3" don't.
fn says_something(phrase: [Word], roster: Roster) -> Bool {
  said = markers.trim_label(phrase)
  first = said.first() else return false
  is_name = subjects.mention_at(said, 0, roster) is some(mention)
    and mention.end == said.size
    and mention.naming is not :outright(:stranger)
  not (is_name
    or (lead_ins.has(first.key) and said.size <= 2)
    or said.all(word => is_small_word(word.key) or is_figure(word.key) or word.key.size == 1)
    or leads_to_clause(said[said.size - 1])
    or introduces_actions(said)
    or next_meeting.date_start(said, 0) is not none)
}

// The label ends with its colon or dash. "Open question:" would cover the promise.
fn is_topic(label: [Word], roster: Roster) -> Bool {
  subjects.mentions_in(label, roster).all(mention => mention.naming is :outright(:stranger))
    and not questions.has_label(label)
}
