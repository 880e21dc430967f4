// Finds a list's markers, such as "1.", "B.", "4.2.1", "ACTION" or Word's "o". Those that open a
// line are left out before anything is read, so that none can be taken for a name or a time. What
// may still stand in front of a label after that is for `trim_label`.
import ./action_labels
import ./cues { cue_at }
import ./date_phrases
import ./initials
import ./people { Roster }
import ./punctuation { ends_label, is_emphasis, is_question_mark }
import ./subjects
import ./times_of_day { after_time_of_day }
import ./vocabulary { is_figure, is_noun_at }
import ./words { Word, after_any, are_in_order, end_by, key_at, past }

// The words of `text` that are in no marker, with initials told from the rest.
pub fn words_without(text: Str, roster: Roster) -> List<Word> {
  claim are_in_order(result) and end_by(result, text.size)

  all = words.split(text)
  var kept = List<Word>(), start = 0
  for at, word in all {
    invariant are_in_order(kept) and end_by(kept, if at > 0 { all[at - 1].span.end } else { 0 })

    if key_at(all, at - 1) is "" | "\n" { start = after_markers(all, at, text, roster) }
    if at >= start { kept.push(word) }
  }

  initials.among(kept, text, roster)
}

// A line may have several, as in "- 2.1 ACTION". A bullet that's only punctuation misleads no
// reader, so it stays unless a tab or another marker follows it.
fn after_markers(all: [Word], line: Int, text: Str, roster: Roster) -> Int {
  var end = line, at = line
  while all.get(at) is some(word) {
    if (after_numbering(all, at, text, roster) else after_label(all, at, text, roster))
        is some(next) {
      (at, end) = (next, next)
    } else if is_bullet(word) {
      at += 1
      if at < all.size and has_tab_before(all, at, text) { end = at }
    } else {
      break
    }
  }

  end
}

fn is_bullet(word: Word) -> Bool {
  word.is_mark
    and word.key is not "\n" | "\"" | "'" | "@" | "$" | "£" | "€"
    and not is_question_mark(word)
}

fn after_numbering(all: [Word], at: Int, text: Str, roster: Roster) -> Int? {
  (word, next) = (all[at], try all.get(at + 1))
  is_letter =
    not word.is_mark and word.span.text_in(text).char_count() == 1 and not is_figure(word.key)
  if not (is_letter or is_number(word.key)) { return none }
  if is_closed(all, at) {
    is_initial = is_letter and next.key == "." and is_initial_before(all, at, at + 2, text, roster)
    return if is_initial { none } else { after_closer(all, at + 1) }
  }

  // A letter is a subject in "I will call", and a number is a time in "10 AM" and a day in "3 May".
  if next.span.start == word.span.end
      or (not next.is_capitalized and cue_at(all, at + 1) is not none) {
    return none
  }

  is_marker = if has_tab_before(all, at + 1, text) or word.span.text_in(text) == "o" {
    true
  } else if word.key.has('.') {
    not (times_of_day.is_dotted_time(all, at) or is_quantity(all, at))
      or (not next.is_capitalized and names_someone(all, at + 1, text, roster))
  } else {
    names_someone(all, at + 1, text, roster)
      and date_phrases.day_at(all, at) is none
      and word.key != "i"
      and not (word.key == "a" and roster.are_initials(next, text))
      and not is_initial_before(all, at, at + 1, text, roster)
  }

  if is_marker { at + 1 } else { none }
}

// As in "12", "3a", "4.2.1", "A.1" or "iv".
fn is_number(key: Str) -> Bool {
  if key.trim_chars(ascii_set("ivx")).is_empty() { return true }
  key.find_in(ascii_set("0123456789")) is not none and key.split('.').list().all(part => {
    digits = part.trim_chars(ascii_set_where(char => char is 'a'..='z'))
    part.size - digits.size <= 1
      and digits.size <= 3
      and digits.trim_chars(ascii_set("0123456789")).is_empty()
  })
}

// "[K]" and "K:" may be someone, unlike "[1]", "1:" and a ticked box.
fn is_closed(all: [Word], at: Int) -> Bool {
  is_digits = all[at].key.trim_chars(ascii_set("0123456789.")).is_empty()
  match all[at + 1].key {
    "." | ")" => true
    "]" => is_digits or all[at].key == "x"
    ":" => is_digits
    else => false
  }
}

// As in "1.)" or "**1.**".
fn after_closer(all: [Word], closer: Int) -> Int {
  var end = closer + 1
  while (key_at(all, end) is "." | ")" or is_emphasis(key_at(all, end)))
      and all[end - 1].span.end == all[end].span.start {
    end += 1
  }

  end
}

// Whether the letter at `at` begins a name, as in "S. Okafor", or is a speaker's, as in "T. -
// I'll".
fn is_initial_before(all: [Word], at: Int, next: Int, text: Str, roster: Roster) -> Bool {
  word = all.get(next) else return false
  if word.is_mark { return ends_label(word.key) }
  not has_tab_before(all, next, text)
    and (all[at].is_capitalized or next == at + 1)
    and roster.identify(subjects.name_of([all[at], word])) is not :stranger
}

fn has_tab_before(all: [Word], at: Int, text: Str) -> Bool {
  text[all[at - 1].span.end..all[at].span.start].has('\t')
}

// As in "1.5 days".
fn is_quantity(all: [Word], at: Int) -> Bool {
  next = all[at + 1]
  not next.is_capitalized
    and all[at].key.count(".") == 1
    and is_noun_at(all, at + 1)
    and (next.key.ends_with("s") or next.key is "million" | "billion" | "percent")
}

// As in "ACTION Dana to call" or "Action 3 Dana to call". With a colon it's read as a label, and in
// "ACTION to call" it stands for the owner.
fn after_label(all: [Word], at: Int, text: Str, roster: Roster) -> Int? {
  number = past(all, try after_any(all, at, action_labels.bare), ["#"])
  end = if is_figure(key_at(all, number)) and is_number(all[number].key) {
    number + 1
  } else {
    number
  }

  next = try all.get(end)
  is_marker = (next.is_capitalized and next.key != "to") or names_someone(all, end, text, roster)
  if is_marker { end } else { none }
}

// Any word with a capital could be a stranger's name, so those don't count.
fn names_someone(all: [Word], at: Int, text: Str, roster: Roster) -> Bool {
  roster.are_initials(all[at], text)
    or subjects.mention_at(all, at, roster)?.naming is not (none | some(:outright(:stranger)))
}

// Leaves off what `words_without` has to keep: a bullet that's only punctuation, a time that may be
// a deadline, as in "- 10:05", and the numbering of an item in the middle of a line, as in "b)".
// Nothing is lost from the sentence here, so any number counts. But a letter needs its bracket,
// since "S." may be an initial, and "ACTION" stays, since it may be the label itself.
pub fn trim_label(label: [Word]) -> [Word] {
  var at = 0
  while label.get(at) is some(word) {
    is_digits = word.key.trim_chars(ascii_set("0123456789./-")).is_empty()
    is_letter =
      (word.key.size == 1 or word.key is "ii" | "iii" | "iv") and key_at(label, at + 1) is ")" | "]"
    at = after_time_of_day(label, at)
      else if word.is_mark or is_digits or is_letter { at + 1 } else { break }
  }

  label[at..]
}
