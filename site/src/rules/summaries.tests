import ./helpers { meeting_with }

test "a summary has an attendee's own actions, with what's needed to follow them" {
  held = meeting_with("""
    Dana will call today (done). If Legal agrees, Dana will sign. Priya will rest tomorrow.
    Dana and I will pack a week after Priya rests. Everyone will vote on it? Dana will pay by 3/4.
    Everyone will read the plan by Friday. Dana or Priya will drive.
    """)
  expect text_for(1, held, minutes.read(held)) == """
    Kickoff
    Wednesday, January 6, 2027

    Actions for Dana Whitfield:
    - Read the plan (due Fri, Jan 8)
    - Pack (due Thu, Jan 14)
      With Alex
      A week after “Rest” (Priya)
    - Sign (no deadline)
      From the notes: “If Legal agrees, Dana will sign.”
    - Pay (no date yet: “by 3/4”)
    - Call (done)
    """
}
