import ./helpers { dana, pick, with_tom_and_sams, with_will_and_sams }
import ./shared_notes { brief }

test "a summary has an attendee's own actions, with what's needed to follow them" {
  held = with_will_and_sams("""
    Dana will call today (done). If Legal agrees, Dana will sign. Priya will rest tomorrow.
    Dana and I will pack a week after Priya rests. Everyone will vote on it? Dana will pay by 3/4.
    Everyone will read the plan by Friday. Dana or Priya will drive.
    """)
  expect text_for(dana, held, minutes.read(held)) == """
    Kickoff
    Wednesday, January 6, 2027

    Actions for Dana Whitfield:
    - Read the plan (due Fri, Jan 8)
    - Pack (due Thu, Jan 14)
      With Alex
      A week after “Rest” (Priya)
    - Sign (no deadline)
      From the notes: “If Legal agrees, Dana will sign.”
    - Pay (no date yet: “by 3/4”)
    - Call (done)
    """
}

// With so few names, most meetings have two attendees who share one.
data Guest { given: u8, family: u8 }

const given_names: [Str] = ["Sam", "Lee", "Zoë"]

const family_names: [Str] = ["Okafor", "O'Neil", "Park"]

fn Guest.name(self) -> Text { "{pick(given_names, @given)} {pick(family_names, @family)}" }

test "a name gives work to the one attendee that it fits, or else to nobody" (
  guests: [Guest; 4],
  style: u8,
) {
  sentence = pick(
    [
      "# will pay.",
      "- @# to pay",
      "#: I'll pay.",
      "# spoke. She'll pay.",
      "# wrote it and will pay.",
      "Sam Okafor spoke. # will pay.",
    ],
    style,
  )
  var held = with_will_and_sams("")
  held.set_attendees(guests.map(guest => guest.name()))
  for name in [
    pick(given_names, guests[0].given),
    pick(family_names, guests[0].family),
    guests[0].name(),
  ] {
    held.notes = sentence.replace("#", name)
    read = minutes.read(held)
    is_shared = held.attendees.count(it => it.contains(name)) > 1
    for seat, attendee in held.attendees {
      expect text_for(seat, held, read).contains("- Pay")
        == (attendee.contains(name) and not is_shared)
    }

    expect text_for_all(held, read).contains("Still to be assigned:\n- Pay") == is_shared
  }
}

test "an action that's shared with one of two Sams is only in the other owner's summary" {
  read = minutes.read(with_will_and_sams("Sam and Dana will pay."))
  expect List.filled_by(6, seat => entries_for(seat, read).size) == [0, 1, 0, 0, 0, 0]
  expect entries_for(dana, read)[0].details[0] == "With Sam"
}

test "a summary has the words that follow a deadline, or that interrupt a promise" {
  (notes, said) = each(
    ("Dana will pay by Friday, if Priya agrees.", "if Priya agrees"),
    ("Dana will pay by Friday, if Priya will sign.", "if Priya will sign"),
    ("Dana will, if Priya agrees, pay.", "if Priya agrees"),
    ("Provided Priya agrees, Dana will pay.", "Provided Priya agrees"),
    ("Dana will send the budget by Friday, and the slides.", "the slides"),
    ("Dana will pay by Friday $500 to Acme.", "$500 to Acme"),
    ("Dana will order lunch but only for ten.", "only for ten"),
    ("Dana will, by Friday, pay.", "by Friday"),
  )
  held = with_will_and_sams(notes)
  expect text_for(dana, held, minutes.read(held)).contains(said)
}

test "only an open action that's due before the meeting's day is overdue" {
  (ending, said) = each(
    ("by January 5, 2027", "overdue, was due Tue, Jan 5"),
    ("by December 31, 2026", "overdue, was due Thu, Dec 31, 2026"),
    ("by January 5, 2027 (done)", "done"),
    ("today", "due Wed, Jan 6"),
    ("tomorrow", "due Thu, Jan 7"),
    ("by Friday 1/5/2027", "no date yet: “by Friday 1/5/2027”"),
  )
  held = with_will_and_sams("Dana will pay {ending}.")
  expect text_for(dana, held, minutes.read(held)).ends_with("- Pay ({said})")
}

// What an attendee is sent, after the heading with their name.
fn sent_to(name: Str, notes: Str) -> Text {
  held = with_tom_and_sams(notes)
  seat = held.attendees.find_where(it => it.starts_with(name)) else panic("{name} isn't there")
  section_for(seat, minutes.read(held)).cut('\n').1 else ""
}

test "a condition that comes first is quoted, and a harmless opening isn't" {
  rain = "In the event of rain, Dana will cancel the party."
  expect sent_to("Dana", rain) == "- Cancel the party (no deadline)\n  From the notes: “{rain}”"

  (lease, entry) = ("Dana will sign the lease by Friday.", "- Sign the lease (due Fri, Jan 8)")
  for condition in [
    "As long as Legal agrees,", "Once Legal agrees,", "Should the board agree,",
    "With Legal's approval,", "Weather permitting,",
  ] {
    expect sent_to("Dana", "{condition} {lease}")
      == "{entry}\n  From the notes: “{condition} {lease}”"
  }

  for opening in ["Also,", "We agreed that", "1.1"] {
    expect sent_to("Dana", "{opening} {lease}") == entry
  }
}

const condition_words: [Str] = [
  "barring", "given", "come", "failing", "with", "in", "upon", "where", "rain", "funds", "approval",
  "Legal", "Priya", "the", "we", "that", "agreed", "next", "allows", "2", "€50", "zoë",
]

test "whatever words are put on a promise, they reach its owner" (picks: [u8; 3], size: u8) {
  // No list can hold the last word, which is made up.
  opening = picks[..size % 4].map(it => "{pick(condition_words, it)} ").join("")
  condition = "{opening}blorvex"
  for shape in [
    "#, Tom will pay.",
    "# Tom will pay by Friday.",
    "B. Also, #, Tom to pay.",
    "We agreed that, #, Tom will pay.",
    "#: Tom: I'll pay.",
    "#, by Friday, Tom will pay.",
    "#, Dana will call and Tom will pay.",
    "#, Dana will call (cancelled) and Tom will pay.",
    "Once #, Dana will call and Tom will pay.",
    "Once #, Dana will call (cancelled) and Tom will pay.",
    "Dana will call by Friday. Once #, Tom will pay within a week.",
    "Dana will call, and #, Tom will pay.",
    "Dana will call by Friday; #, Tom will pay.",
    "Tom spoke, and #, will pay.",
    "Tom will pay, as long as #, Dana will call.",
    "Tom will pay by Friday, once # Dana can call.",
  ] {
    notes = shape.replace("#", condition)
    sent = sent_to("Tom", notes)

    // A number that opens a line before someone's name is a list's marker.
    has_marker = notes.starts_with("2 Priya ") or notes.starts_with("2 we ")
    said = if has_marker { condition.trim_prefix("2 ") } else { condition[..] }
    expect (notes, sent.is_empty() or sent.contains(said)) == (notes, true)
  }
}

test "markers, harmless openings and other actions are no reason to quote" {
  notes = each(
    "- Tom will pay.",
    "o\tOK, so Tom will pay.",
    "**Action item #3:** Tom to pay.",
    "**Tom Becker**: I'll pay.",
    "It was agreed that Dana will call and that Tom will pay.",
    "Dana will call by January 8, 2027, Tom to pay, Priya to sign.",
    "Dana to draft and send it (done), Tom to pay.",
    "Dana will call (cancelled), and then Tom will pay.",
    "Tom will pay, and by Friday, Dana will call, weather permitting.",
    "Tom has kindly agreed to pay.",
    "It may rain. Tom will pay.",
  )
  expect sent_to("Tom", notes) == "- Pay (no deadline)"
}

test "a time that's in nobody's task, or only in another's, is quoted" {
  notes = each(
    "By Friday, Dana will call and Tom will pay.",
    "On Monday, Tom agreed to pay.",
    "Next week, Tom will pay on Thursday.",
    "Tom will immediately pay.",
    "Tom will pay, but we can't before March.",
  )
  expect sent_to("Tom", notes).ends_with("From the notes: “{notes}”")
}

test "a deadline's time, approval or event reaches the summary" {
  notes = "Dana will send the bid by 9am on Friday. Tom will pay the band once the bid is approved. Priya will call the bank before Monday's standup."
  read = minutes.read(with_tom_and_sams(notes))
  expect List.filled_by(3, at => read.due_text(at)) == ["Fri, Jan 8", "Fri, Jan 8", "Mon, Jan 11"]
  expect read.actions[1].follows() == 0
  for (name, said) in [("Dana", "9am"), ("Tom", "approved"), ("Priya", "standup")] {
    expect sent_to(name, notes).contains(said)
  }

  held = with_tom_and_sams(brief)
  expect not text_for_all(held, minutes.read(held)).contains("From the notes")
}

const budget = "Next meeting: January 20\nDana will send the budget by March 3.\n"

const plain_days: [Str] = [
  "Friday", "next Friday", "tomorrow", "March 3", "the 20th", "Friday 1/22", "Jan 22, 2027",
]

test "all that a deadline says beside its day or its count reaches the summary" {
  day = each(plain_days)
  for (shape, said) in [
    ("by # on @", "9am"),
    ("by # @", "end of day"),
    ("on @ at #", "17:30"),
    ("by @ #", "PM"),
    ("by @ #", "morning"),
    ("by @ by #", "close of business"),
    ("on @ before #", "noon"),
    ("before @'s #", "blorvex"),
    ("before @'s #", "meeting"),
    ("two days before the # on @", "blorvex"),
    ("once the # on @", "vote"),
    ("by #", "EOD"),
    ("#", "tonight"),
    ("the next #", "morning"),
    ("# next week", "late"),
    ("# the next meeting", "before"),
    ("at the next # on @", "meeting"),
    ("once the budget is #", "approved"),
    ("once the budget is #", "final"),
    ("two days after the budget is #", "signed"),
    ("a week after Dana # the budget", "approves"),
    ("a day after the budget is #", "in"),
    ("a day after # sends the budget", "Priya"),
    ("within a week once the budget is #", "approved"),
    ("a day after it #", "arrives"),
    ("# Dana sends the budget", "before"),
    ("# the budget is sent", "once"),
  ] {
    deadline = shape.replace("#", said).replace("@", day)
    for promise in ["Tom will pay {deadline}.", "{deadline}, Tom will pay."] {
      expect (promise, sent_to("Tom", budget + promise).contains(said)) == (promise, true)
    }
  }
}

test "a deadline that's only a day or a count isn't quoted" {
  for deadline in plain_days.flat_map(day => ["by {day}", "on {day}", "no later than {day}"]) + [
    "today",
    "before Friday",
    "(due Friday)",
    "by Friday (Jan 8) at the latest",
    "next week",
    "by the end of the month",
    "by the end of Q2",
    "by 2027-03-03",
    "in two weeks' time",
    "in a week's time",
    "in a couple of days",
    "within 3 working days",
    "within a week of the meeting",
    "two days later",
    "the following Monday",
    "the same day",
    "the same day as the budget",
    "two days after the budget",
    "the day before Dana's budget",
    "a week after DW sends the budget",
    "a day after it's done",
    "a day after the budget is sent",
    "within two days once the budget has been sent",
    "by the next meeting",
    "at least a week before the next meeting",
  ] {
    sent = sent_to("Tom", "{budget}Tom will pay {deadline}.")
    expect (deadline, sent.starts_with("- Pay (due "), sent.contains("From the notes"))
      == (deadline, true, false)
  }
}
