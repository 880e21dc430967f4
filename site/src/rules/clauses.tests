import ./helpers {
  alex, followed, give_to, lines_of, pick, rewritten, rows, rows_in, will_and_sams, with_tom,
  with_tom_and_sams,
}
import ./meeting { Meeting }
import ./minutes
import ./sentences

// Each clause's subject and verb.
fn found_in(text: Str) -> List<Text> {
  sentence = sentences.split(text, will_and_sams)[0].words
  find(sentence, will_and_sams)
    .map(it => "{it.subject.span().text_in(text)}: {sentence[it.cue.verb].key}")
}

test "a sentence can have several clauses" {
  expect found_in("Dana will send it, and I'll review it.") == ["Dana: send", "I: review"]
  expect found_in("Dana to call; Sam to write") == ["Dana: call", "Sam: write"]
  expect found_in("Dana will send it by Friday and Sam and I will read it")
    == ["Dana: send", "Sam and I: read"]
}

test "the person who's called doesn't share the next promise" {
  text = each(
    "Dana will call Sam and Priya will write",
    "Dana will call Will and Sam and Priya will write",
  )
  expect found_in(text) == ["Dana: call", "Priya: write"]
  expect found_in("We spoke with Sam and Priya will write") == ["Priya: write"]
}

test "a clause can borrow its subject" {
  expect found_in("Dana met Sam and will send it") == ["Dana: send"]
  expect found_in("Dana said Priya is back and will send it") == ["Priya: send"]
  expect found_in("Dana will fix the server, which is old and will crash") == ["Dana: fix"]
}

test "a clause inside a task is part of that task" {
  expect found_in("Dana will confirm that Sam will present") == ["Dana: confirm"]
  expect found_in("Dana will send the plan and the list we need to review") == ["Dana: send"]
}

test "things that merely happen aren't promises" {
  text = each(
    "Prices will rise",
    "The report from Dana will arrive",
    "We asked Dana to call",
    "Dana to London",
    "It will take a week",
    "We'll see",
    "Dana's laptop will update",
  )
  expect found_in(text) == []
  expect found_in("Legal will review it") == ["Legal: review"]
}

test "Dana to reconcile is an action, which others can follow" {
  notes = """
    Dana to reconcile the accounts by Friday.
    Tom to amend them two days later.
    Priya to countersign them a day later.
    """
  expect rows(notes) == [
    "Dana|Reconcile the accounts|Fri, Jan 8",
    "Tom|Amend them|Sun, Jan 10",
    "Priya|Countersign them|Mon, Jan 11",
  ]
  expect minutes.read(with_tom(notes)).actions.map(it => it.follows()) == [none, some(0), some(1)]
  expect lines_of(followed(with_tom(notes))) == [
    "Dana will reconcile the accounts by January 8, 2027.",
    "Tom will amend them two days later.",
    "Priya will countersign them a day later.",
  ]
  expect rows("Dana to send the budget and Tom to amend the policy by Monday.")
    == ["Dana|Send the budget|No deadline", "Tom|Amend the policy|Mon, Jan 11"]
}

test "a name and to are no action without a verb, or in a question or a negation" {
  notes = each(
    "Dana to the airport on Friday.",
    "Dana to Berlin on Friday.",
    "Handover from Dana to Tom by Friday.",
    "Dana not to amend the policy.",
    "Dana to amend the policy?",
  )
  expect rows(notes) == []
}

const syllables: [Str] = ["ka", "tor", "li", "ven", "dress", "pro", "cus", "em", "re-", "zé"]

test "after an attendee's name, to promises whatever will does" (picks: [u8; 5]) {
  // No list can hold a verb that's made up.
  verb = pick(syllables, picks[0]) + pick(["ise", "ify", "ate", "end", "ocus", "ess"], picks[1])
  owner = pick(["Dana", "DW", "Sam", "Dana and Tom", "Priya or Tom", "Everyone"], picks[2])
  shape = pick(
    [
      "#.",
      "Budget: # by Friday.",
      "If Legal agrees, #.",
      "Alex to call today and # a day later.",
      "Alex to call Priya, and # by Friday.",
      "Alex to call; # (done).",
    ],
    picks[3],
  )
  task = verb + pick(["", " it", " the accounts", " with Acme", " 20 forms"], picks[4])
  terse = shape.replace("#", "{owner} to {task}")
  firm = shape.replace("#", "{owner} will {task}")
  expect (terse, rows_in(with_tom_and_sams(terse))) == (terse, rows_in(with_tom_and_sams(firm)))
  last = rows_in(with_tom_and_sams(terse)).size - 1
  expect rewritten(with_tom_and_sams(terse), last, give_to(alex))
    == rewritten(with_tom_and_sams(firm), last, give_to(alex)).replace(" will ", " to ")
}

test "a name, a number, a day or a thing is no verb" {
  rest = each(
    "tom by Friday",
    "TB by Friday",
    "Tom the next day",
    "everyone by Friday",
    "Italy next week",
    "Acme's office",
    "3 sites",
    "two sites",
    "another team",
    "sales on Monday",
    "marketing on Monday",
    "tomorrow",
  )
  expect rows("Dana to {rest}.") == []
  expect rows(each("Noor to amend it.", "Prices to rise.", "Dana: amend the policy.")) == []
}

test "a verb that looks like a name is told by its object" {
  expect rows("Dana to Amend the policy.") == ["Dana|Amend the policy|No deadline"]
  client = each("the client", "Acme")
  expect rows_in(Meeting { ..with_tom("Dana to bill {client}."), attendees: ["Dana", "Bill"] })
    == ["Dana|Bill {client}|No deadline"]
}

test "someone who's met, or spoken to, doesn't own what follows their to" {
  (cue, task) = each(("will", "Call"), ("to", "Meet"), ("to", "Liaise with"))
  expect rows("Dana {cue} {task.lower_ascii()} Priya and Tom to agree a date.")
    == ["Dana|{task} Priya and Tom to agree a date|No deadline"]
  expect rows("Handover from Dana and Priya to finance by Friday.") == []
  expect rows("Dana to finance: I'll call.").last() == "Unassigned|Call|No deadline"
}

test "asking Priya and Tom is Dana's one action" {
  expect rows("Dana will ask Priya and Tom to send the budget.")
    == ["Dana|Ask Priya and Tom to send the budget|No deadline"]
}

test "nobody who's only asked, told or reminded is given the work" {
  verb = each("ask", "tell", "remind")
  for asked in [
    "Priya", "Priya and Tom", "Priya or Tom", "Priya & Tom", "PR/TB", "both Priya and Tom",
    "Priya Raman and Tom Becker", "Alex, Priya and Tom", "Alex, Priya, and Tom", "Alex, Priya, Tom",
    "Noor and @Tom", "me and Tom", "her and Tom",
  ] {
    for work in ["to send the budget", "to amend it", "not to pay"] {
      task = "{verb} {asked} {work}"
      for cue in ["will", "to"] {
        expect rows("Dana {cue} {task} by Friday.") == ["Dana|{words.capitalized(task)}|Fri, Jan 8"]
      }

      past = "Dana {verb.replace("tell", "told").replace("ask", "asked").replace("nd", "nded")}"
      expect rows("{past} {asked} {work}.") == []
    }
  }
}

test "a promise may still follow an ask, a tell or a remind" {
  notes = each(
    "Dana will ask Priya and Tom will send the budget.",
    "Dana to ask Priya, Tom to send the budget.",
    "Dana to ask Priya, and Tom to send the budget.",
    "Dana to ask about it and Tom to send the budget.",
    "Dana to tell the staff and Tom to send the budget.",
    "Dana to remind everyone and Tom to send the budget.",
    "Dana will tell the staff tomorrow and Tom to send the budget.",
  )
  expect rows(notes)[1..] == ["Tom|Send the budget|No deadline"]
  expect rows("Dana will ask the new vendor and Tom to send it.").size == 1
}
