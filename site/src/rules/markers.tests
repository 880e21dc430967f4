import ./helpers {
  dana, followed, give_to, pick, picked, priya, rewritten, rows_in, sam_lindqvist, sam_okafor,
  will_and_sams, with_tom_and_sams,
}
import ./minutes
import ./rewrite { Change }
import ./sentences
import ./summaries

test "a list's markers hide no action, choose no owner, and survive a change" {
  notes = """
    A. Dana to send the budget.
    B. Tom will book the hall.
    4.2.1 DW to call the bank.
    ACTION Priya to pay the band.
    o\tSam will print the badges.
    L. Sam will order the cake.
    S. Okafor will draft the plan.
    """
  expect rows_in(with_tom_and_sams(notes)) == [
    "Dana|Send the budget|No deadline",
    "Tom|Book the hall|No deadline",
    "Dana|Call the bank|No deadline",
    "Priya|Pay the band|No deadline",
    "Unassigned|Print the badges|No deadline",
    "Unassigned|Order the cake|No deadline",
    "Sam Okafor|Draft the plan|No deadline",
  ]
  read = minutes.read(with_tom_and_sams(notes))
  expect read.actions[4..6].all(
    action => action.owners[0].who == :ambiguous([sam_okafor, sam_lindqvist])
  )
  expect List.filled_by(6, seat => summaries.entries_for(seat, read).size) == [0, 2, 1, 1, 1, 0]
  expect rewritten(with_tom_and_sams(notes), 1, give_to(dana)) == notes.replace("B. Tom", "B. Dana")
}

const list_markers: [Str] = [
  "A. ", "B. ", "D. ", "I. ", "L. ", "O. ", "S. ", "W.\t", "l. ", "O) ", "(l) ", "iv. ", "XII) ",
  "12) ", "(3) ", "3\t", "1.1 ", "1.1. ", "4.2.1 ", "2.10\t", "3a. ", "A.1 ", "o\t", "  o   ",
  "O\t", "§\t", "v\t", "Ø\t", "ACTION ", "Action 3 ", "ACTION ITEM\t", "- L. ", "1. O. ",
  "2.1 ACTION ",
]

const listed_lines: [Str] = [
  "Dana to send the budget by Friday.",
  "Tom will book the hall.",
  "Sam will print the badges.",
  "Sam to order the cake.",
  "Sam: I'll call the bank.",
  "Priya: pay the band.",
  "Raman and Becker to draft the plan.",
  "S. Lindqvist to sign it a day later.",
  "AM to circulate the minutes.",
  "AM: I'll book the room a day later.",
  "I'll call. She'll write.",
  "Noor will send the quote.",
  "By Monday, we need to call.",
  "Cancelled: Dana to call.",
  "Can Dana call",
  "Next meeting: January 20",
]

// All that's made of two lines that have this marker, with "#" in its place in any new notes.
fn outcome(marker: Str, first: Str, second: Str) -> List<Text> {
  held = with_tom_and_sams("{marker}{first}\n{marker}{second}")
  read = minutes.read(held)
  changes: List<Change> = [give_to(priya), :owner(0, :everyone), :due(read.day + 14), :no_due]
  after_changes = changes.map(change => {
    notes = rewritten(held, 0, change)
    "\n{notes}".replace("\n{marker}", "\n#")
  })

  after_changes
    + [summaries.text_for_all(held, read), followed(held).notes, "{read.next_meeting else 0}"]
}

test "whatever its marker, a line is read and changed as it is after 1." (picks: [u8; 3]) {
  marker = pick(list_markers, picks[0])
  (first, second) = (pick(listed_lines, picks[1]), pick(listed_lines, picks[2]))
  expect (marker, outcome(marker, first, second)) == (marker, outcome("1. ", first, second))
}

test "no letter in front of a shared first name chooses between its attendees" {
  shape = each("#. ", "#.\t", "#) ", "(#) ", "#\t", "# ", "- #. ", "We met. #. ", "Actions: # ")
  for letter in "ABLOSZlos".chars {
    notes = "{shape.replace("#", "{letter}")}Sam will print the badges."
    owners = minutes.read(with_tom_and_sams(notes)).actions.map(action => action.owners[0].who)
    expect (notes, owners) == (notes, [:ambiguous([sam_okafor, sam_lindqvist])])
  }
}

test "a number or a letter that says something is no marker" {
  notes = each(
    "S. Okafor will call.",
    "S Okafor will call.",
    "I will call.",
    "I\twill call.",
    "I WILL CALL.",
    "I AM going to call.",
    "A vendor will call.",
    "A PR will fix it.",
    "T. - I'll call.",
    "Q: Dana to call.",
    "ACTION: call the bank.",
    "ACTION to call the bank.",
    "Agreed Legal terms permitting, Tom will pay.",
    "10 AM Dana will call.",
    "9.30 AM to review the budget.",
    "1.5 days later, Dana will call.",
    "3.5% of it is late.",
    "- Dana to call.",
  )
  found = sentences.split(notes, will_and_sams)
  expect found.map(sentence => words.span_of(sentence.words).text_in(notes)) == [notes]
}

test "new words take a capital after a bullet" {
  bullet = each("• ", "•\t", "§\t", "> ")
  expect picked("{bullet}By Friday, Dana will call.", 20)
    == "{bullet}By January 20, Dana will call."
}

test "in the middle of a line, numbering hides no label, but ACTION is no marker" {
  notes = each("3 Dana to call.", "Priya spoke. b) Dana: I'll call.")
  expect rows_in(with_tom_and_sams(notes)) == ["Dana|Call|No deadline"]
  expect rows_in(with_tom_and_sams("We met. ACTION Dana to call.")) == []
}

test "a letter that opens a line is an item's, unless it's that attendee's initial" {
  expect rows_in(with_tom_and_sams("J. Okafor will call.")) == ["Sam Okafor|Call|No deadline"]
  expect rows_in(with_tom_and_sams("J. Smith will call.")) == ["Unassigned|Call|No deadline"]
  expect rewritten(with_tom_and_sams("S. Okafor will draft the plan."), 0, give_to(dana))
    == "Dana will draft the plan."
}
