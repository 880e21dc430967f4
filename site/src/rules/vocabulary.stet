// The kinds of English words that the reader has to know. All are keys, as in `Word.key`.
import ./punctuation { is_dash }
import ./words { Word, word_set }

pub fn is_negation(word: Word) -> Bool {
  match word.key {
    "not" | "never" | "no" | "nobody" | "none" | "nothing" | "neither" | "nor" | "cannot" => true
    "wont" | "cant" | "dont" | "doesnt" | "didnt" | "isnt" | "arent" | "wasnt" | "hasnt" => true
    "werent" | "havent" | "hadnt" | "wouldnt" | "couldnt" | "shouldnt" | "mustnt" | "shant" => true
    "refused" | "refuses" | "declined" | "declines" | "unable" | "unwilling" | "unlikely"
      | "hardly" => true
    else => word.key.ends_with("n't")
  }
}

// These only negate a promise that comes after them, since someone may well "fix false alarms".
pub const doubts = word_set("doubt doubts doubted doubtful unsure deny denies denied untrue false")

// One of these calls a promise off, as its label or in brackets at its end.
pub const cancelling_words = word_set("cancelled canceled dropped withdrawn")

pub const hedges =
  word_set("maybe perhaps probably possibly hopefully ideally likely hope hopes hoping suppose")

// These can come between a person, "will" and the verb without changing the promise.
pub const fillers = word_set("""
  also then first now just still both each all definitely certainly personally quickly finally
  instead therefore however ever already almost most very rather soon
  """)

pub fn is_adverb(word: Word) -> Bool {
  fillers.has(word.key) or (word.key.ends_with("ly") and not verbs_in_ly.has(word.key))
}

const verbs_in_ly = word_set("apply reapply reply supply comply fly tally rally")

// These open a sentence with a capital, and may look like the first of several names.
pub const lead_ins = word_set("""
  meanwhile next ok okay yes great thanks additionally separately lastly firstly secondly similarly
  likewise otherwise afterwards later anyway overall
  """)

pub const conjunctions =
  word_set("and but or nor so then while whereas because although though plus yet")

// Whether one phrase may end here, and another begin.
pub fn is_joint(word: Word) -> Bool {
  conjunctions.has(word.key) or word.key is "," | ";" | ":" | "(" | "&" or is_dash(word.key)
}

// Whether a word says nothing of its own, and so may be left out of a summary or a carried line.
pub fn only_joins(word: Word) -> Bool {
  word.is_mark or word.key is "and" | "then" | "also" | "but" | "so"
}

pub const determiners =
  word_set("the a an my our his her their its your this that these those some every each")

pub const prepositions = word_set(
  "of to for from with about by on in at into via since without per until than except besides"
)

// What follows one of these in a task is what the task serves, as in "the agenda for the meeting".
pub fn leads_to_topic(word: Word) -> Bool { word.key is "for" | "about" }

// A subject may come straight after one of these.
pub fn leads_to_clause(word: Word) -> Bool {
  doubts.has(word.key)
    or word.key is "that" | "think" | "thinks" | "believe" | "said" | "says" | "agreed" | "decided"
      | "sure" | "if" | "whether" | "neither" | "both"
}

pub const pronouns = word_set("i we you he she they it me us him them there who which what")

const helpers = word_set("""
  will may can shall should would could might must is are am was were be been has have had do
  does did gets 'll 'm 're 'd 've
  """)

// A verb such as "will" or "isn't".
pub fn is_helper(word: Word) -> Bool { helpers.has(word.key) or word.key.ends_with("n't") }

// As "agreed" is, and "need" isn't.
pub fn is_regular_past(word: Word) -> Bool {
  word.key.ends_with("ed") and not verbs_in_ed.has(word.key)
}

const verbs_in_ed = word_set("embed exceed feed heed need proceed seed shred speed succeed")

pub fn is_past(word: Word) -> Bool {
  is_regular_past(word) or past_verbs.has(word.key) or word.key is "was" | "were" | "did" | "didn't"
}

const past_verbs = word_set("""
  got said sent made took told gave found thought left met went saw wrote forgot heard knew lost
  """)

// As "sending" is, which may follow "committed to" but not "will".
pub fn is_gerund(verb: Word) -> Bool {
  verb.key.ends_with("ing") and not verbs_in_ing.has(verb.key)
}

const verbs_in_ing = word_set(
  "bring cling ding fling ping re-ping ring sing sling spring sting string swing wing wring"
)

// Whether a word is only grammar, and so says nothing about who or what.
pub fn is_small_word(key: Str) -> Bool {
  conjunctions.has(key)
    or determiners.has(key)
    or prepositions.has(key)
    or pronouns.has(key)
    or helpers.has(key)
    or fillers.has(key)
    or key is "if" | "when" | "once" | "after" | "before" | "as" | "'s"
}

// Any word that isn't a mark or a small word may be a noun.
pub fn is_noun_at(words: [Word], at: Int) -> Bool {
  words.get(at) is some(word) and not word.is_mark and not is_small_word(word.key)
}

// As "20", "22nd" and "1/22" are.
pub fn is_figure(key: Str) -> Bool { not key.is_empty() and key[0].is_digit() }

pub const titles = word_set("dr mr mrs ms mx prof")

// These aren't read as titles in the notes, but they're nobody's first name.
pub const long_titles = word_set("doctor professor miss sir dame rev")

// After these, a capital letter isn't someone's initial.
pub const lettered_things =
  word_set("plan option appendix room section series team group phase part version project")

// An attendee can promise anything, but it takes one of these verbs to tell "Legal will review it"
// from "Prices will rise", or "Noor to call" from "Road to nowhere".
pub const work_verbs = word_set("""
  add analyse analyze announce answer approve arrange ask assess audit book brief bring build buy
  call cancel chair chase check choose circulate clean close collect compare compile complete
  confirm contact coordinate create decide define deliver demo deploy design discuss distribute do
  document draft edit email estimate evaluate explore file fill finalise finalize find finish fix
  follow forward gather get give handle hire host implement inform install interview investigate
  invite launch lead look make meet merge message migrate move negotiate notify order organise
  organize outline own pay phone pick ping plan post prepare present print proofread propose
  provide publish pull put raise reach read record release remind remove renew reply report
  request reschedule research reserve review revise rewrite run schedule send set share ship sign
  sort speak submit summarise summarize take talk tell test track train translate update
  upload verify visit work write
  """)

// After "will", these describe how things will be, as in "Dana will be away".
pub const state_verbs =
  word_set("be have miss love like hate want need know seem feel enjoy remain benefit receive")
