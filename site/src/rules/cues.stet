// Reads the words that turn a sentence toward the future: "will", "is going to", "agreed to".
import ./punctuation { ends_sentence, is_emphasis }
import ./vocabulary {
  hedges, is_adverb, is_joint, is_negation, is_small_word, state_verbs, work_verbs,
}
import ./words { Word, after, after_any, key_at, past }

// A `terse` cue is shorthand, as in "Dana to call". A `tentative` one promises nothing.
pub type Tone = firm | terse | tentative

// The cue runs from `start` up to the task's `verb`.
pub data Cue { start: Size, verb: Size, tone: Tone }

pub fn cue_at(words: [Word], at: Int) -> Cue? {
  claim if result is some(cue) { at <= cue.start < cue.verb < words.size }

  var start = at
  while bare_cue_at(words, start) is none { start = try after_aside(words, start) }
  (tone, end) = try bare_cue_at(words, start)
  verb = past_asides(words, past(words, past_asides(words, end), [
    "have to", "need to", "be sure to", "be able to",
  ]))
  if is_doing(words, verb) { Cue { start, verb, tone } } else { none }
}

// A cue's first word, as it's written after one person's name.
pub table after_a_name(key: Str) -> Text? {
  "'ll"                          => "will"
  "'d"                           => "would"
  "am" or "are" or "'m" or "'re" => "is"
  "have" or "'ve"                => "has"
  "agree" or "promise" or "plan" or "intend" or "need" => "{key}s"
  else                           => none
}

// These come before "to". Refusals are among them, so that the page can say why it left one out.
const undertakings = words.word_set("""
  agree agrees agreed promise promises promised offers offered volunteers volunteered commits
  committed undertook plan plans planning intend intends need needs going due refused refuses
  declined declines unable unwilling unlikely
  """)

const auxiliaries = words.word_set(
  "am is are 'm 's 're has have 've isn't aren't hasn't haven't didn't doesn't don't"
)

fn bare_cue_at(words: [Word], at: Int) -> (Tone, Int)? {
  claim if result is some((_, end)) { end > at }

  key = key_at(words, at)
  match key {
    "will" | "'ll" | "shall" | "must" | "won't" | "wont" | "shan't" | "mustn't" =>
      return (Tone.firm, at + 1)
    "to" | ":" => return (Tone.terse, at + 1)
    "would" | "'d" if is_reported(words[..at]) => return (Tone.firm, at + 1)
    "may" | "might" | "can" | "could" | "should" | "can't" | "cannot" | "shouldn't" | "wouldn't" =>
      return (Tone.tentative, at + 1)
    else => {}
  }

  next = if auxiliaries.has(key) { past_asides(words, at + 1) } else { at }
  if undertakings.has(key_at(words, next)) {
    return (Tone.firm, try after(words, past_asides(words, next + 1), "to"))
  }

  (Tone.firm, try after_any(words, next, ["to", "gonna"]))
}

// As in "Dana said she would".
fn is_reported(before: [Word]) -> Bool {
  before[max(0, before.size - 3)..].any(
    word => word.key is "said" | "promised" | "agreed" | "confirmed"
  )
}

// Steps over adverbs, negations, emphasis and short remarks such as "(Finance)" or ", as agreed,".
pub fn past_asides(words: [Word], from: Int) -> Int {
  claim result >= from

  var at = from
  while after_aside(words, at) is some(next) { at = next }
  at
}

const longest_remark = 6

fn after_aside(words: [Word], at: Int) -> Int? {
  claim if result is some(next) { next > at }

  word = try words.get(at)
  if is_emphasis(word.key) { return at + 1 }
  if word.key is "," | "(" {
    length = try words[at + 1..].find_where(next => next.is_mark)
    closer = if word.key == "(" { ")" } else { "," }
    return if length <= longest_remark { after(words, at + 1 + length, closer) } else { none }
  }

  phrases: [Str] = [
    "no longer",
    "of course",
    "in fact",
    "this time",
    "by no means",
    "in no way",
    "at no point",
    "under no circumstances",
  ]
  after_any(words, at, phrases)
    else if is_adverb(word) or hedges.has(word.key) or is_negation(word) { at + 1 } else { none }
}

// "Will be away" is no task, but "will be sending it" and "will have it ready" are.
fn is_doing(words: [Word], verb: Int) -> Bool {
  word = words.get(verb) else return false
  next = key_at(words, verb + 1)
  match word.key {
    "be" => next == "responsible" or (next.strip_suffix("ing") is some(stem) and is_work_stem(stem))
    "have" => after(words, verb + 1, "a look") is not none
      or words[verb..].any(it => it.key is "ready" | "done" | "by")
    "do" => true
    else => not (word.is_mark or is_small_word(word.key) or state_verbs.has(word.key))
  }
}

// What's left of "sending", "writing" or "running" without its ending.
fn is_work_stem(stem: Str) -> Bool {
  work_verbs.has(stem)
    or work_verbs.has("{stem}e")
    or work_verbs.has(stem.first_bytes(max(0, stem.size - 1)))
}

// Whether a cue such as "will" comes earlier in this word's phrase.
pub fn is_in_task(all: [Word], at: Int) -> Bool {
  for earlier in reverse 0..at {
    if is_joint(all[earlier]) or ends_sentence(all[earlier]) { break }
    if cue_at(all, earlier) is not none { return true }
  }

  false
}
