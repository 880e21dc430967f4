// Finds the action that a deadline names, as "two days after Dana sends the budget" does.
import ./vocabulary { determiners, is_joint, is_small_word, leads_to_topic, pronouns, work_verbs }
import ./words { Word, word_set }

// What an action can be recognized by: the stems of its task's words, and its owners' names. The
// stems of what the task is "for" or "about" are kept apart, as its `topic`. Its `aliases` let "DW"
// find a task that mentions Dana, and "Dana" one that mentions DW.
pub data Label {
  stems: List<Text> = [],
  topic: List<Text> = [],
  names: List<Text>,
  aliases: List<Text> = [],
}

pub fn Label.new(task: [Word], names: List<Text>) -> Label {
  var label = Label { names }, is_in_topic = false
  for at, word in task {
    is_in_topic = leads_to_topic(word) or (is_in_topic and not adds_work(task[at..]))
    if is_in_topic { label.topic.push(stem(word.key)) } else { label.stems.push(stem(word.key)) }
  }

  label
}

// As in "…and book the hall".
fn adds_work(rest: [Word]) -> Bool {
  [joint, verb, next, ..] = rest else return false
  is_joint(joint)
    and work_verbs.has(verb.key)
    and (next.is_capitalized or determiners.has(next.key) or pronouns.has(next.key))
}

// These say that a task is over, and nothing about which task.
const endings = word_set("""
  done ready finished finishes complete completed completes due out back over arrives arrive lands
  land comes come goes go live get got received receiving getting final
  """)

const work_stems = Set.of(work_verbs.keys().map(verb => stem(verb)))

// Whether the words are like "it's done", which can only mean the action before.
pub fn is_vague(reference: [Word]) -> Bool {
  not reference.any(is_telling)
    and reference.any(word => word.key is "it" | "that" | "this" | "done")
}

pub fn is_telling(word: Word) -> Bool { not is_small_word(word.key) and not endings.has(word.key) }

// The actions that fit best, leaving out the one at `own`. There's no link unless that's just one.
pub fn best_matches(
  reference: [Word],
  labels: [Label],
  own: Size,
  all_names: [Text],
) -> List<Size> {
  clues = clues_in(reference, all_names)
  var best = List<Size>(), best_score = 1
  for at, label in labels {
    score = if at == own { 0 } else { clues.score(label) }
    if score > best_score { (best, best_score) = ([], score) }
    if score == best_score { best.push(at) }
  }

  best
}

data Clues {
  things: List<Text> = [],
  verbs: List<Text> = [],
  names: List<Text> = [],
  gives_topic: Bool,
}

fn clues_in(reference: [Word], all_names: [Text]) -> Clues {
  var clues = Clues { gives_topic: reference.any(leads_to_topic) }
  for at, word in reference {
    if not is_telling(word) { continue }
    if word.is_initials or all_names.has(word.key) {
      clues.names.push(word.key)
    } else if work_stems.has(stem(word.key)) and not is_noun(reference, at) {
      clues.verbs.push(stem(word.key))
    } else {
      clues.things.push(stem(word.key))
    }
  }

  clues
}

// "Review" is a thing in "the review" and "the budget review", and a verb in "the board reviews".
fn is_noun(reference: [Word], at: Int) -> Bool {
  before = reference.get(at - 1) else return false
  determiners.has(before.key)
    or before.key == "'s"
    or (is_telling(before) and not reference[at].key.ends_with("s"))
}

// A task has to mention every thing that's named. Verbs and names then only break ties, since
// people vary them, but where no thing is named they all have to fit. Nor is a thing enough if
// someone else is named: neither "Tom's report" nor "Tom approves the report" is Dana's writing
// one.
fn Clues.score(self, label: Label) -> Int {
  if not @things.all(thing => label.mentions(thing)) or @fit_only_topic(label) { return 0 }
  others = @verbs.count(verb => label.mentions(verb)) + @names.count(name => label.names.has(name))
  if others == 0 and not @names.all(name => label.mentions(stem(name)) or label.aliases.has(name)) {
    return 0
  }

  if @things.is_empty() and others < @verbs.size + @names.size { 0 } else { @things.size + others }
}

fn Label.mentions(self, clue: Text) -> Bool { @stems.has(clue) or @topic.has(clue) }

// "Send the agenda for the board meeting" isn't the board meeting.
fn Clues.fit_only_topic(self, label: Label) -> Bool {
  // A verb is enough for "after Dana asks about the hall", or if the task is just "pay for the
  // hall".
  verbs_count = @things.is_empty() or @gives_topic or label.stems.size == 1
  if verbs_count and @verbs.any(verb => label.stems.has(verb) and not label.topic.has(verb)) {
    return false
  }

  named = if @things.is_empty() { @verbs[..] } else { @things[..] }
  named.all(clue => label.topic.has(clue)) and not named.all(clue => label.stems.has(clue))
}

// Makes "sends", "sending" and "sent" the same. A stem needn't be a real word.
pub fn stem(key: Str) -> Text {
  base = plain_form(key) else key
  singular = if base.ends_with("ss") { base } else { base.trim_suffix("s") }
  bare =
    singular.strip_suffix("ing") else singular.strip_suffix("ed") else singular.trim_suffix("e")
  if bare.size < 3 { return singular }
  last = bare.last_bytes(1)
  single = if bare.ends_with("{last}{last}") { bare.trim_suffix(last) } else { bare }
  if single.strip_suffix("y") is some(rest) { "{rest}i" } else { single }
}

table plain_form(key: Str) -> Str? {
  "sent"               => "send"
  "wrote" or "written" => "write"
  "built"              => "build"
  "paid"               => "pay"
  "made"               => "make"
  "bought"             => "buy"
  "chosen"             => "choose"
  "found"              => "find"
  else                 => none
}
