import ./helpers { Line, changed, give_to, notes_from, priya, with_will_and_sams }
import ./meeting { Meeting }
import ./rewrite { Change }
import ./summaries

fn shown(held: Meeting, at: Size, change: Change) -> Text? {
  notes = try rewrite.rewrite(held, at, change)
  changed_passage(minutes.read(held), minutes.read(Meeting { ..held, notes }), at)
}

test "the message leaves out the sentences that are as they were" {
  notes = "Dana will call. It is late. She'll write.\nA. Will to pay after Dana calls. That's all."
  expect shown(with_will_and_sams(notes), 0, give_to(priya))
    == "Priya will call. … Dana will write. … Will to pay after Priya calls."
}

test "the message has every action whose words changed" (lines: [Line; 4], at: u8) {
  held = with_will_and_sams(notes_from(lines))
  change = each(give_to(priya), Change.no_due)
  message = shown(held, at % 4, change) else return
  (before, after) = (minutes.read(held), minutes.read(changed(held, at % 4, change)))
  for place, action in after.actions {
    said = action.task.span.text_in(after.notes)
    expect message.contains(said) or said == before.actions[place].task.span.text_in(held.notes)
  }
}

const scraps = """
  Dana Dana Tom I she He her my our will will 'll to won't send sends sent finishes approves it the
  budget by from Friday two days after once and or but as that if so , , . ; : ( ) - 's is has who
  ask tell within PM A. 1.1 ACTION o DW said thinks é
  """

test "no jumble of words breaks a change of owner, its message or a summary" (
  picks: [u8; 24],
  size: u8,
) {
  choices = scraps.words().list()
  jumble = picks[..size % 25].map(pick => choices[Int(pick) % choices.size]).join(" ")
  held = with_will_and_sams(
    "{jumble} Dana will send the budget {jumble}\nDana: call. {jumble}\nI'll pay after {jumble}"
  )
  read = minutes.read(held)
  expect summaries.text_for_all(held, read).starts_with("Kickoff")
  for at in 0..read.actions.size { expect shown(held, at, give_to(priya)) != "" }
}
