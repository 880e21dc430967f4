import ./helpers { dana, pick, priya, rows_in, tom, with_tom_and_sams, with_will_and_sams }
import ./people { Seat }
import ./shared_notes { brief }
import ./summaries

// What an attendee is sent, after the heading with their name.
fn sent_to(seat: Seat, notes: Str) -> Text {
  held = with_tom_and_sams(notes)
  sent = summaries.text_for(seat, held, minutes.read(held))
  sent.lines()[4..].join("\n")
}

test "a summary has the words that follow a deadline, or that interrupt a promise" {
  (notes, said) = each(
    ("Dana will pay by Friday, if Priya agrees.", "if Priya agrees"),
    ("Dana will pay by Friday, if Priya will sign.", "if Priya will sign"),
    ("Dana will, if Priya agrees, pay.", "if Priya agrees"),
    ("Provided Priya agrees, Dana will pay.", "Provided Priya agrees"),
    ("Dana will send the budget by Friday, and the slides.", "the slides"),
    ("Dana will pay by Friday $500 to Acme.", "$500 to Acme"),
    ("Dana will order lunch but only for ten.", "only for ten"),
    ("Dana will, by Friday, pay.", "by Friday"),
  )
  held = with_will_and_sams(notes)
  expect summaries.text_for(dana, held, minutes.read(held)).contains(said)
}

test "a condition that comes first is quoted, and a harmless opening isn't" {
  rain = "In the event of rain, Dana will cancel the party."
  expect sent_to(dana, rain) == "- Cancel the party (no deadline)\n  From the notes: “{rain}”"

  (lease, entry) = ("Dana will sign the lease by Friday.", "- Sign the lease (due Fri, Jan 8)")
  for condition in [
    "As long as Legal agrees,", "Once Legal agrees,", "Should the board agree,",
    "With Legal's approval,", "Weather permitting,",
  ] {
    expect sent_to(dana, "{condition} {lease}")
      == "{entry}\n  From the notes: “{condition} {lease}”"
  }

  for opening in ["Also,", "We agreed that", "1.1"] {
    expect sent_to(dana, "{opening} {lease}") == entry
  }
}

const condition_words: [Str] = [
  "barring", "given", "come", "failing", "with", "in", "upon", "where", "rain", "funds", "approval",
  "Legal", "Priya", "the", "we", "that", "agreed", "next", "allows", "2", "€50", "zoë",
]

test "whatever words are put on a promise, they reach its owner" (picks: [u8; 3], size: u8) {
  // No list can hold the last word, which is made up.
  opening = picks[..size % 4].map(it => "{pick(condition_words, it)} ").join("")
  condition = "{opening}blorvex"
  for shape in [
    "#, Tom will pay.",
    "# Tom will pay by Friday.",
    "B. Also, #, Tom to pay.",
    "We agreed that, #, Tom will pay.",
    "#: Tom: I'll pay.",
    "#, by Friday, Tom will pay.",
    "#, Dana will call and Tom will pay.",
    "#, Dana will call (cancelled) and Tom will pay.",
    "Once #, Dana will call and Tom will pay.",
    "Once #, Dana will call (cancelled) and Tom will pay.",
    "Dana will call by Friday. Once #, Tom will pay within a week.",
    "Dana will call, and #, Tom will pay.",
    "Dana will call by Friday; #, Tom will pay.",
    "Tom spoke, and #, will pay.",
    "Tom will pay, as long as #, Dana will call.",
    "Tom will pay by Friday, once # Dana can call.",
  ] {
    notes = shape.replace("#", condition)
    sent = sent_to(tom, notes)

    // A number that opens a line before someone's name is a list's marker.
    has_marker = notes.starts_with("2 Priya ") or notes.starts_with("2 we ")
    said = if has_marker { condition.trim_prefix("2 ") } else { condition[..] }
    expect (notes, sent.is_empty() or sent.contains(said)) == (notes, true)
  }
}

test "markers, harmless openings and other actions are no reason to quote" {
  notes = each(
    "- Tom will pay.",
    "o\tOK, so Tom will pay.",
    "**Action item #3:** Tom to pay.",
    "**Tom Becker**: I'll pay.",
    "It was agreed that Dana will call and that Tom will pay.",
    "Dana will call by January 8, 2027, Tom to pay, Priya to sign.",
    "Dana to draft and send it (done), Tom to pay.",
    "Dana will call (cancelled), and then Tom will pay.",
    "Tom will pay, and by Friday, Dana will call, weather permitting.",
    "Tom has kindly agreed to pay.",
    "It may rain. Tom will pay.",
  )
  expect sent_to(tom, notes) == "- Pay (no deadline)"
}

test "a time that's in nobody's task, or only in another's, is quoted" {
  notes = each(
    "By Friday, Dana will call and Tom will pay.",
    "On Monday, Tom agreed to pay.",
    "Next week, Tom will pay on Thursday.",
    "Tom will immediately pay.",
    "Tom will pay, but we can't before March.",
  )
  expect sent_to(tom, notes).ends_with("From the notes: “{notes}”")
}

test "a deadline's time, approval or event reaches the summary" {
  notes = "Dana will send the bid by 9am on Friday. Tom will pay the band once the bid is approved. Priya will call the bank before Monday's standup."
  read = minutes.read(with_tom_and_sams(notes))
  expect List.filled_by(3, at => read.due_text(at)) == ["Fri, Jan 8", "Fri, Jan 8", "Mon, Jan 11"]
  expect read.actions[1].follows() == 0
  for (seat, said) in [(dana, "9am"), (tom, "approved"), (priya, "standup")] {
    expect sent_to(seat, notes).contains(said)
  }

  held = with_tom_and_sams(brief)
  expect not summaries.text_for_all(held, minutes.read(held)).contains("From the notes")
}

const budget = "Next meeting: January 20\nDana will send the budget by March 3.\n"

const plain_days: [Str] = [
  "Friday", "next Friday", "tomorrow", "March 3", "the 20th", "Friday 1/22", "Jan 22, 2027",
]

test "all that a deadline says beside its day or its count reaches the summary" {
  day = each(plain_days)
  for (shape, said) in [
    ("by # on @", "9am"),
    ("by # @", "end of day"),
    ("on @ at #", "17:30"),
    ("by @ #", "PM"),
    ("by @ #", "morning"),
    ("by @ by #", "close of business"),
    ("on @ before #", "noon"),
    ("before @'s #", "blorvex"),
    ("before @'s #", "meeting"),
    ("two days before the # on @", "blorvex"),
    ("once the # on @", "vote"),
    ("by #", "EOD"),
    ("#", "tonight"),
    ("the next #", "morning"),
    ("# next week", "late"),
    ("# the next meeting", "before"),
    ("at the next # on @", "meeting"),
    ("once the budget is #", "approved"),
    ("once the budget is #", "final"),
    ("two days after the budget is #", "signed"),
    ("a week after Dana # the budget", "approves"),
    ("a day after the budget is #", "in"),
    ("a day after # sends the budget", "Priya"),
    ("within a week once the budget is #", "approved"),
    ("a day after it #", "arrives"),
    ("# Dana sends the budget", "before"),
    ("# the budget is sent", "once"),
  ] {
    deadline = shape.replace("#", said).replace("@", day)
    for promise in ["Tom will pay {deadline}.", "{deadline}, Tom will pay."] {
      expect (promise, sent_to(tom, budget + promise).contains(said)) == (promise, true)
    }
  }
}

test "a deadline that's only a day or a count isn't quoted" {
  for deadline in plain_days.flat_map(day => ["by {day}", "on {day}", "no later than {day}"]) + [
    "today",
    "before Friday",
    "(due Friday)",
    "by Friday (Jan 8) at the latest",
    "next week",
    "by the end of the month",
    "by the end of Q2",
    "by 2027-03-03",
    "in two weeks' time",
    "in a week's time",
    "in a couple of days",
    "within 3 working days",
    "within a week of the meeting",
    "two days later",
    "the following Monday",
    "the same day",
    "the same day as the budget",
    "two days after the budget",
    "the day before Dana's budget",
    "a week after DW sends the budget",
    "a day after it's done",
    "a day after the budget is sent",
    "within two days once the budget has been sent",
    "by the next meeting",
    "at least a week before the next meeting",
  ] {
    sent = sent_to(tom, "{budget}Tom will pay {deadline}.")
    expect (deadline, sent.starts_with("- Pay (due "), sent.contains("From the notes"))
      == (deadline, true, false)
  }
}

test "only the listed openings are harmless" {
  opening = each("In addition,", "As agreed,", "We decided that")
  expect sent_to(dana, "{opening} Dana will call.") == "- Call (no deadline)"
  expect sent_to(dana, "Meanwhile, Dana will call.")
    == "- Call (no deadline)\n  From the notes: “Meanwhile, Dana will call.”"
}

test "an if at the end of someone else's promise is quoted, unless it's in their task" {
  notes = "Dana will call and Tom will pay by Monday, if Legal agrees."
  expect sent_to(dana, notes) == "- Call (no deadline)\n  From the notes: “{notes}”"

  undated = notes.replace(" by Monday", "")
  expect sent_to(dana, undated) == "- Call (no deadline)"
  expect rows_in(with_tom_and_sams(undated))[1] == "Tom|Pay, if Legal agrees|No deadline"
}
