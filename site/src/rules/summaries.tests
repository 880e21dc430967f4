import ./helpers { dana, pick, with_will_and_sams }

test "a summary has an attendee's own actions, with what's needed to follow them" {
  held = with_will_and_sams("""
    Dana will call today (done). If Legal agrees, Dana will sign. Priya will rest tomorrow.
    Dana and I will pack a week after Priya rests. Everyone will vote on it? Dana will pay by 3/4.
    Everyone will read the plan by Friday. Dana or Priya will drive.
    """)
  expect text_for(dana, held, minutes.read(held)) == """
    Kickoff
    Wednesday, January 6, 2027

    Actions for Dana Whitfield:
    - Read the plan (due Fri, Jan 8)
    - Pack (due Thu, Jan 14)
      With Alex
      A week after “Rest” (Priya)
    - Sign (no deadline)
      From the notes: “If Legal agrees, Dana will sign.”
    - Pay (no date yet: “by 3/4”)
    - Call (done)
    """
}

// With so few names, most meetings have two attendees who share one.
data Guest { given: u8, family: u8 }

const given_names: [Str] = ["Sam", "Lee", "Zoë"]

const family_names: [Str] = ["Okafor", "O'Neil", "Park"]

fn Guest.name(self) -> Text { "{pick(given_names, @given)} {pick(family_names, @family)}" }

test "a name gives work to the one attendee that it fits, or else to nobody" (
  guests: [Guest; 4],
  style: u8,
) {
  sentence = pick(
    [
      "# will pay.",
      "- @# to pay",
      "#: I'll pay.",
      "# spoke. She'll pay.",
      "# wrote it and will pay.",
      "Sam Okafor spoke. # will pay.",
    ],
    style,
  )
  var held = with_will_and_sams("")
  held.set_attendees(guests.map(guest => guest.name()))
  for name in [
    pick(given_names, guests[0].given),
    pick(family_names, guests[0].family),
    guests[0].name(),
  ] {
    held.notes = sentence.replace("#", name)
    read = minutes.read(held)
    is_shared = held.attendees.count(it => it.contains(name)) > 1
    for seat, attendee in held.attendees {
      expect text_for(seat, held, read).contains("- Pay")
        == (attendee.contains(name) and not is_shared)
    }

    expect text_for_all(held, read).contains("Still to be assigned:\n- Pay") == is_shared
  }
}

test "an action that's shared with one of two Sams is only in the other owner's summary" {
  read = minutes.read(with_will_and_sams("Sam and Dana will pay."))
  expect List.filled_by(6, seat => entries_for(seat, read).size) == [0, 1, 0, 0, 0, 0]
  expect entries_for(dana, read)[0].details[0] == "With Sam"
}

test "only an open action that's due before the meeting's day is overdue" {
  (ending, said) = each(
    ("by January 5, 2027", "overdue, was due Tue, Jan 5"),
    ("by December 31, 2026", "overdue, was due Thu, Dec 31, 2026"),
    ("by January 5, 2027 (done)", "done"),
    ("today", "due Wed, Jan 6"),
    ("tomorrow", "due Thu, Jan 7"),
    ("by Friday 1/5/2027", "no date yet: “by Friday 1/5/2027”"),
  )
  held = with_will_and_sams("Dana will pay {ending}.")
  expect text_for(dana, held, minutes.read(held)).ends_with("- Pay ({said})")
}
