import ./helpers { rows, will_and_sams, with_tom }
import ./minutes
import ./sentences

// For each clause, the verb that's promised or else the objection to it.
fn verdicts(text: Str) -> List<Text> {
  sentence = sentences.split(text, will_and_sams)[0].words
  judge(sentence, clauses.find(sentence, will_and_sams)).map(verdict => match verdict {
    :promise(promise) => sentence[promise.clause.cue.verb].key
    :left_out(_, objection) => Text(objection.name)
  })
}

test "a question is no promise, with its question mark or without" {
  text = each(
    "Dana will send the budget?",
    "Dana will send the budget, right?",
    "Dana will send the budget (?) soon",
    "Is Dana going to send the budget",
    "Do we think Dana will send it",
    "So, when is Dana going to send it",
    "Sam asked whether Dana will send it.",
    "Sam asked if Dana will send it.",
    "Sam wondered when Dana will send it.",
    "Q: Dana to send it",
    "Dana to send it (open question)",
    "Tom asked which of Dana and Priya will send it",
    "How soon Dana will send it is unclear",
    "Priya: does Dana need to send it",
  )
  expect verdicts(text) == ["question"]
}

test "a negated promise is no promise" {
  text = each(
    "Dana won't send it",
    "Dana won’t send it",
    "dana wont send it",
    "Dana will not send it",
    "Dana will *not* send it",
    "I'll never send it",
    "Dana will no longer send it",
    "Dana isn't going to send it",
    "I'm not going to send it",
    "Dana agreed not to send it",
    "Dana never promised to send it",
    "Dana didn't agree to send it",
    "Dana declined to send it",
    "Dana not to send it",
    "Dana will, however, not send it",
    "Dana will most likely not send it",
    "Dana will under no circumstances send it",
    "Dana will sure enough not send it",
    "Dana will send no report",
    "Dana will tell Sam nothing",
    "Dana will refuse to send it",
    "Dana won't be able to send it",
    "Nobody will send it",
    "No one will send it",
    "Neither Dana nor Sam will send it",
    "Neither the vendor nor Dana will send it",
    "I don't think Dana will send it",
    "Priya doubts Dana and Sam will send it",
    "I don't think the vendor and Dana will send it",
    "It isn't true that, as planned, Dana will send it",
    "Dana never said she would send it",
    "Not agreed: Dana to send it",
    "There's no way Dana will send it",
  )
  expect verdicts(text) == ["negated"]
}

test "a maybe is no promise" {
  text = each(
    "Dana might send it",
    "Maybe Dana will send it",
    "Dana will probably send it",
    "If Dana will send it, fine",
  )
  expect verdicts(text) == ["tentative"]
}

test "a negation that's about something else leaves the promise standing" {
  text = each(
    "No, Dana will send it",
    "It isn't ready, so Dana will send it later",
    "It isn't ready and Dana will send it later",
    "I'm not sure, but Dana will send it",
    "Dana will send it no later than Friday",
    "Dana will send the budget, not the slides",
    "Dana didn't finish and will send it later",
    "If Sam doesn't object, Dana will send it",
    "Will Chen will send it",
    "Will to send it",
    "Dana never wrote it, but will send it later",
    "When it's ready, Dana will send it",
  )
  expect verdicts(text) == ["send"]
  expect verdicts("Dana will tell Sam not to worry") == ["tell"]
  expect verdicts("Dana will report {each("weekly not daily", "back no rush")}") == ["report"]
  expect verdicts("Dana will reply no later than Friday") == ["reply"]
}

test "each clause of a sentence gets its own verdict" {
  expect verdicts("Dana won't send it, but Sam will draft it") == ["negated", "draft"]
  expect verdicts("Dana will send it but won't print it") == ["send", "negated"]
  expect verdicts("I don't think Dana will call and Sam will write") == ["negated", "negated"]
  expect verdicts("I don't think Dana will call or Sam will write") == ["negated", "negated"]
}

test "a reported or labeled question is marked as one" {
  found = minutes.read(with_tom("""
    Tom asked how soon Dana will send the budget. Tom asked how many chairs Priya will order.
    Open question: Dana to send the budget.
    """))
  expect found.actions.is_empty()
  expect found.left_out.map(it => it.objection) == [:question, :question, :question]
  expect rows("Tom asked how soon we could start, and Dana will send the plan by Friday.")
    == ["Dana|Send the plan|Fri, Jan 8"]
}

const askers: [Str] = [
  "Tom asked",
  "Tom asked Priya",
  "Tom asked Priya and Alex",
  "Tom is asking",
  "Tom wondered",
  "Tom wants to know",
  "Tom queried",
  "The question is",
  "It's unclear",
  "Tom asked about the venue and",
]

const things_asked: [Str] = [
  "how soon",
  "when exactly",
  "what date",
  "which vendor",
  "how many chairs",
  "whose figures",
  "to whom",
  "by what date",
  "which of the vendors",
  "when and how often",
  "which food and drink",
  "how soon, realistically,",
  "which vendor (if any)",
  "how soon the vendor and",
  "what Priya thinks",
]

const question_labels: [Str] = [
  "Open question:",
  "Open questions -",
  "- **Open question**:",
  "Question 2:",
  "Question for Priya:",
  "Tom's question:",
  "(Unresolved question)",
  "Budget: one outstanding question —",
]

test "however a question is put, it promises nothing, and a promise after it still counts" {
  var openings = question_labels.map(label => Text(label))
  for asker in askers { openings += things_asked.map(asked => "{asker} {asked}") }
  cue = each("will", "is going to", "needs to")
  for opening in openings {
    question = "{opening} Dana {cue} order"
    expect (question, verdicts(question)) == (question, ["question"])
    for joint in [", and", ";", ", so", " but"] {
      text = "{question}{joint} Priya will check"
      expect (text, verdicts(text)) == (text, ["question", "check"])
    }
  }
}

test "a promise that's only near a question still counts" {
  text = each(
    "Tom asked how it went and Dana will send it",
    "Tom asked how soon we could start and Dana will send it",
    "Tom asked how soon Priya will call and Dana agreed to send it",
    "Tom asked what happened and tomorrow Dana will send it",
    "Tom asked who broke the printer and Dana will send it",
    "Tom asked how soon, Dana will send it",
    "Tom asked for the budget, which Dana will send",
    "Tom asked for the budget and when it's ready Dana will send it",
    "Since Tom asked how it works Dana will send it",
    "As Tom asked, Dana will send it",
    "What we agreed is that Dana will send it",
    "In which case Dana will send it",
    "Survey questions: Dana to send them",
    "In answer to Tom's question: Dana will send it",
    "Open question: who pays, Dana to send it",
    "Tom asked for the figures which Dana will send",
    "Tom asked which vendor and Priya said Dana will send it",
    "Tom asked what broke and afterwards Dana agreed to send it",
    "Priya will answer the open question: Dana will send it",
  )
  expect verdicts(text).last() == "send"
}

test "a question covers both of its halves" {
  text = each(
    "Tom asked how soon Dana will call and Priya will write",
    "Tom asked when Dana will call, and how soon Priya will write",
    "Open question: Dana to call, and Priya to write",
  )
  expect verdicts(text) == ["question", "question"]
}

test "a question that opens with has, or that offers a choice, is no action" {
  expect rows(each("Has Dana agreed to send it", "Tom asked if the vendor or Dana will send it."))
    == []
}

test "a statement is a promise, and the question that it turns into isn't" {
  (subject, verb, rest) = each(
    ("Dana", "has", "agreed to"),
    ("Dana and Tom", "have", "agreed to"),
    ("Dana", "is", "going to"),
    ("I", "am", "going to"),
    ("it", "was", "agreed that Dana will"),
    ("we", "were", "told that Dana will"),
    ("we", "have", "agreed Dana will"),
    ("the plan", "is", "that Dana will"),
    ("everyone", "does", "agree that Dana will"),
    ("Priya", "did", "say Dana will"),
  )
  opening = each("", "So ", "But ", "- ", "Budget: ", "Fine, so ")
  expect verdicts("{opening}{subject} {verb} {rest} send it") == ["send"]
  expect verdicts("{opening}{verb} {subject} {rest} send it") == ["question"]
  for mark in ["?", "？", "❓", "❔", "؟"] {
    expect verdicts("{opening}{subject} {verb} {rest} send it{mark}") == ["question"]
  }
}

test "a reported question covers each of its choices" {
  choice = each("the vendor", "our new agency", "Priya", "Priya will call")
  for asker in askers {
    text = "{asker} {each("whether", "how soon")} {choice} or Dana will send it"
    expect (text, verdicts(text).last()) == (text, some("question"))
  }
}

test "a negation counts though it's typed oddly, or stands a little way off" {
  notes = each(
    "I don´t think Dana will send it.",
    "We havent agreed that Dana will send it.",
    "Dana will send out no invitations.",
    "Dana agreed to send it but now won't.",
  )
  expect rows(notes) == []
}

test "a denial is one however its apostrophe is typed" {
  denial = each(
    "I don't think",
    "Tom doesn't think",
    "Tom didn't say",
    "I wouldn't say",
    "We couldn't promise",
    "We shouldn't expect",
    "We can't say",
    "We haven't agreed",
    "We hadn't agreed",
    "We weren't sure",
    "It isn't true",
  )
  typed = denial.replace("'", each("'", "’", "‘", "´", "`", ""))
  expect verdicts("{typed} that Dana will send it") == ["negated"]
}

test "a promise is negated whatever small words come before its negation" {
  (promised, negated) = each(
    ("will # send the cards", "will # not send the cards"),
    ("will send out # the cards", "will send out # no cards"),
    ("will follow up # no matter what", "will follow up # no leads"),
    ("will do # everything", "will do # nothing"),
    ("will next Friday morning # send it", "will next Friday morning # not send it"),
    ("agreed to # send it but Tom won't", "agreed to # send it but now won't"),
    (
      "has promised to # send it, but she can't print it",
      "has promised to # send it, but she can't.",
    ),
  )
  filler = each("", "absolutely", "almost certainly")
  expect rows("Dana {promised.replace("#", filler)}").size == 1
  expect rows("Dana {negated.replace("#", filler)}") == []
}
