import time
import ./calendar
import ./helpers {
  Line, changed, dana, give_to, january, move_to, notes_from, priya, rewritten, sam_lindqvist,
  with_tom_and_sams, with_will_and_sams,
}
import ./shared_notes { brief }
import ./summaries

test "a new owner takes the old one's place, and the verb agrees" {
  expect rewritten(with_will_and_sams(brief), 1, give_to(priya))
    == "Dana will send the budget by next Friday, and Priya will review it two days later."
  expect rewritten(with_will_and_sams("I’m going to call."), 0, give_to(priya))
    == "Priya is going to call."
  expect rewritten(with_will_and_sams("We need to call."), 0, give_to(priya))
    == "Priya needs to call."
  expect rewritten(with_will_and_sams("I've agreed to call."), 0, give_to(priya))
    == "Priya has agreed to call."
  expect rewritten(with_will_and_sams("Dana said she'd call."), 0, give_to(priya))
    == "Dana said Priya would call."
  expect rewritten(with_will_and_sams("- Dana to call"), 0, :owner(0, :everyone))
    == "- Everyone to call"
}

test "choosing between two Sams writes the full name" {
  shared = with_will_and_sams("Dana and Sam will call.")
  expect rewritten(shared, 0, :owner(1, :attendee(sam_lindqvist)))
    == "Dana and Sam Lindqvist will call."
  expect rewritten(with_will_and_sams("Dana or Priya will call."), 0, give_to(priya))
    == "Priya will call."
  held = Meeting { ..with_will_and_sams("Sam will call."), attendees: ["Sam", "Sam Lee"] }
  expect rewrite(held, 0, :owner(0, :attendee(0))) == "[Sam] will call."
}

test "tasks that share an owner are given to someone else one at a time" {
  notes = "Dana will send the plan today and the slides by Monday."
  expect rewritten(with_will_and_sams(notes), 0, give_to(priya))
    == "Priya will send the plan today and Dana will send the slides by Monday."
  expect rewritten(with_will_and_sams(notes), 1, give_to(priya))
    == "Dana will send the plan today and Priya will send the slides by Monday."
  expect rewritten(with_will_and_sams("Dana wrote it and will send it."), 0, give_to(priya))
    == "Dana wrote it and Priya will send it."
}

test "a new owner leaves an event's date in the task" {
  notes = "By Friday, Dana will fix the site today and test it on March 3."
  expect rewritten(with_will_and_sams(notes), 0, give_to(priya)) == notes.replace("Dana", "Priya")
}

test "a pronoun keeps its person, and a link follows its task" {
  expect rewritten(with_will_and_sams("Dana will call. She'll write too."), 0, give_to(priya))
    == "Priya will call. Dana will write too."
  linked = with_will_and_sams("Dana will book it. I'll pay a day after Dana is done.")
  expect rewritten(linked, 0, give_to(priya))
    == "Priya will book it. I'll pay a day after Priya is done."
  for reference in ["the budget from Dana", "receiving Dana's budget"] {
    notes = "Dana will send the budget. I'll pay a day after {reference}."
    expect rewritten(with_will_and_sams(notes), 0, give_to(priya)) == notes.replace("Dana", "Priya")
  }

  link_first = with_will_and_sams("After Dana calls, she'll pay.\nDana will call.")
  expect rewritten(link_first, 1, give_to(priya))
    == "After Priya calls, Dana will pay.\nPriya will call."
}

test "a new date is written out, and one that follows it needs no new words" {
  expect rewritten(with_will_and_sams(brief), 0, move_to(january(20)))
    == "Dana will send the budget by January 20, and I'll review it two days later."
  expect rewritten(with_will_and_sams("On Friday, Dana will call."), 0, move_to(january(20)))
    == "On January 20, Dana will call."
  expect rewritten(with_will_and_sams("Dana will call (done)."), 0, move_to(january(2)))
    == "Dana will call by January 2, 2027 (done)."
}

test "a deadline that follows another stays tied to it" {
  (day, phrase) =
    each((22, "a week later"), (15, "the same day"), (14, "a day earlier"), (35, "20 days later"))
  expect rewritten(with_will_and_sams(brief), 1, move_to(january(day)))
    == brief.replace("two days later", phrase)
  expect rewritten(with_will_and_sams(brief), 1, :fixed_due(january(17).day_number()))
    == brief.replace("two days later", "by January 17")
  named = "Dana will send the budget by Friday. I'll pay a working day after the budget."
  expect rewritten(with_will_and_sams(named), 1, move_to(january(13)))
    == named.replace("a working day", "three working days")
  expect rewritten(with_will_and_sams(named), 1, move_to(january(1)))
    == named.replace("a working day after", "five working days before")
}

test "a deadline is removed with its punctuation" {
  held = with_will_and_sams(
    each("We'll call by Friday.", "By Friday, we'll call.", "We'll call (due Friday).")
  )
  expect rewritten(held, 0, :no_due) == "We'll call."
  expect rewritten(with_will_and_sams("We'll call today and write on Friday."), 0, :no_due)
    == "We'll call and we will write on Friday."
}

test "removing a deadline never leaves half of a pair of brackets or quotes" {
  paired = with_will_and_sams(each("We'll call ( by Friday ).", "We'll call “by Friday”."))
  expect rewritten(paired, 0, :no_due) == "We'll call."
  notes = each(
    "By Friday, \"Dana will call\".",
    "By Friday (Dana will call).",
    "(Dana will call) by Friday.",
    "Dana said \"I'll call\" by Friday.",
    "Dana will call (by Friday.)",
  )
  expect rewritten(with_will_and_sams(notes), 0, :no_due) == "refused"
  expect rewritten(with_will_and_sams("(Dana will call by Friday)"), 0, :no_due)
    == "(Dana will call)"
  expect rewritten(with_will_and_sams("Dana said “I'll call by Friday”."), 0, :no_due)
    == "Dana said “I'll call”."
}

test "ticking an action and unticking it gives back the same notes" {
  ticked = rewritten(with_will_and_sams(brief), 0, :done(true))
  expect ticked == brief.replace("Friday,", "Friday (done),")
  expect rewritten(with_will_and_sams(ticked), 0, :done(true)) == ticked
  expect rewritten(with_will_and_sams(ticked), 0, :done(false)) == brief
}

test "a change is refused if its words would mean something more" {
  expect rewritten(with_will_and_sams("Dana will book the room on Monday by Friday."), 0, :no_due)
    == "refused"
  expect rewritten(with_will_and_sams(brief), 2, give_to(priya)) == "refused"
  expect rewritten(with_will_and_sams(brief), 0, :owner(1, :everyone)) == "refused"
}

test "a new owner may mend a link, but may not break one" {
  twins = "Dana will book it. Dana will book it. I'll pay after Dana books it."
  mended = rewritten(with_will_and_sams(twins), 0, give_to(priya))
  expect mended == twins.replace_first("Dana", "Priya")
  expect rewritten(with_will_and_sams(mended), 0, give_to(dana)) == "refused"
}

// The claim on `rewrite` would hold even if it refused everything.
test "any action can be given any owner or date" (lines: [Line; 3], pick: u8, seat: u8, day: i8) {
  held = with_will_and_sams(notes_from(lines))
  count = minutes.read(held).actions.size
  if count == 0 { return }
  changes: List<Change> = [
    give_to(seat % 6),
    move_to(january(day)),
    :fixed_due(january(day).day_number()),
    :done(true),
  ]
  at = Int(pick) % count
  var refused = changes.filter(change => rewrite(held, at, change) is none)

  // Where only its owner tells a link which of two tasks is meant, a refusal may be right.
  if held.notes.count("book the café") > 1 and held.notes.contains("Dana books") {
    refused.retain(change => change is not :owner(_, _))
  }

  // So it is if a new owner would become the "She" of a later refusal.
  without_refusal = with_will_and_sams(held.notes.replace("She won't", "We won't"))
  refused.retain(
    change => change is not :owner(_, _) or rewrite(without_refusal, at, change) is none
  )

  // So it is for a day, if the deadline mentions someone and only a "She" stands in the way.
  if minutes.read(held).actions[at].task.deadline?.anchor is some(:named_action(_)) {
    without_she = with_will_and_sams(held.notes.replace("She ", "Everyone "))
    refused.retain(
      change => change is not :due(_) | :fixed_due(_) or rewrite(without_she, at, change) is none
    )
  }

  expect refused.map(change => (held.notes, at, change)) == []
}

test "picking a day doesn't reword a later pronoun" {
  notes = each(
    "Dana will call after the audit. She'll write.",
    "Dana will review it a week after the budget. She'll write.",
    "I'll pay after Dana signs. She'll write.",
  )
  expect rewritten(with_will_and_sams(notes), 0, move_to(january(20))) == "refused"
  unlinked = with_will_and_sams("Dana will call by the 15th. She'll write.")
  expect rewritten(unlinked, 0, move_to(january(20)))
    == "Dana will call by January 20. She'll write."
}

// Each has words that a careless edit might take for an action's.
const remarks: [Str] = [
  "Dana liked the café (done).",
  "Will Sam send the budget by next Friday?",
  "Priya won't call Sam.",
  "  - ✓ é",
  "",
]

test "no change touches the lines between the actions" (lines: [Line; 3], picks: [u8; 4], at: u8) {
  between = picks.map(pick => helpers.pick(remarks, pick))
  notes = List.filled_by(3, row => "{between[row]}\n{lines[row].clause()}.\n").join("") + between[3]
  change =
    each(give_to(priya), move_to(january(20)), Change.no_due, Change.done(true), Change.done(false))
  after = rewrite(with_will_and_sams(notes), at % 3, change) else return
  rows = after.split('\n').list()
  expect rows.size == 7 and List.filled_by(4, row => Text(rows[row * 2])) == between
}

test "any lone promise can lose its deadline, and be ticked and unticked" (line: Line) {
  plain = "{Line { ..line, deadline: 0 }.clause()}."
  notes = "{line.clause().replace(" (done)", "")}."
  found = minutes.read(with_will_and_sams(notes)).actions
  for at in 0..found.size {
    ticked = changed(with_will_and_sams(notes), at, :done(true))
    expect rewritten(ticked, at, :done(false)) == notes
  }

  // An opening "By Friday" would take over as the deadline, so that change may be refused.
  if found.size == 1 and not plain.contains("Friday") {
    expect rewritten(with_will_and_sams(notes), 0, :no_due).replace(" with the board", "") == plain
  }
}

test "a deadline can be removed from before its condition" {
  notes = "Dana will send the budget by Friday, if Tom agrees."
  held = changed(with_will_and_sams(notes), 0, :no_due)
  expect held.notes == "Dana will send the budget, if Tom agrees."
  expect summaries.text_for(dana, held, minutes.read(held)).contains("if Tom agrees")
}

test "any deadline can be removed from before any condition, which the summary keeps" {
  deadline = each(" by Friday", " (due March 3)", ", by 3/4", " two days later", " early next week")
  aside = each(", #", " (#)", " - #", ", # (done)", ", #, and Priya will sign today")
  for condition in [
    "if Legal agrees", "only if it's ready", "unless Priya objects", "provided that we can",
    "assuming all is well", "subject to approval", "pending review", "as long as Legal agrees",
    "depending on the price", "on condition that Legal agrees", "time permitting",
  ] {
    rest = aside.replace("#", condition)
    held =
      changed(with_will_and_sams("I'll call today. Dana will pay{deadline}{rest}."), 1, :no_due)
    expect held.notes == "I'll call today. Dana will pay{rest}."
    expect summaries.text_for(dana, held, minutes.read(held)).contains(condition)
  }
}

test "a removal is still refused if more than a condition would change" {
  notes = each(
    "Dana will send the budget by Friday, and the slides.",
    "Dana will pay by Friday, if Legal agrees on Monday.",
    "Dana will pay by Friday, if the plan is fine. I'll draft the plan. Priya will call after the plan.",
  )
  expect rewritten(with_will_and_sams(notes), 0, :no_due) == "refused"
}

fn with_two_called(surname: Str, notes: Str) -> Meeting {
  var held = with_will_and_sams(notes)
  held.attendees += ["Li {surname}", "Wen {surname}"]
  held
}

test "a He who could be Li or Wen isn't Dana" {
  held = with_two_called("He", "Dana agreed, and He will send the budget.")
  expect minutes.read(held).actions[0].owners[0].who == :ambiguous([6, 7])
  expect rewrite(held, 0, :owner(0, :attendee(6))) == "Dana agreed, and Li will send the budget."
}

test "He or She is only a name with its capital, which a rewrite keeps" {
  name = each("He", "She")
  (notes, who) = each(
    ("Dana agreed. #'ll pay.", Who.ambiguous([6, 7])),
    ("#: I'll pay.", Who.ambiguous([6, 7])),
    ("Dana agreed. # Wen will pay.", Who.attendee(7)),
    ("Dana agreed, and @ will pay.", Who.attendee(dana)),
  )
  held = with_two_called(name, notes.replace("#", name).replace("@", name.lower_ascii()))
  expect minutes.read(held).actions[0].owners[0].who == who
  expect rewrite(with_two_called(name, "{name} will pay and will call."), 0, give_to(priya))
    == "Priya will pay and {name} will call."
}

// The one action's due date once `date` has been picked, if the meeting is then moved to
// `moved_to`.
fn due_after_moving(notes: Str, date: time.Date, moved_to: time.Date) -> calendar.Day? {
  held = changed(with_will_and_sams(notes), 0, move_to(date))
  minutes.read(Meeting { ..held, date: moved_to }).actions.first()?.due
}

test "a day that replaces a year, or a date to be set, doesn't move with the meeting" (
  day: u8,
  moved_to: i16,
) {
  for deadline in [
    "by January 2, 2027", "on 2 Jan 2027", "by 13/1/27", "by 3/4/2027", "by 2027-01-02",
    "by Saturday 1/2/2027", "by Friday (Jan 2, 2027)", "by February 30, 2027", "in December 2027",
    "by the end of Q4 2027", "a week after January 2, 2026", "by the first Monday in March 2027",
    "by January 22 of 2027", "by Friday 22-Jan-27", "by a date to be set (was “soon”)",
  ] {
    notes = "Dana will pay {deadline}."
    date = january(Int(day) + 14)
    expect (notes, due_after_moving(notes, date, january(moved_to)))
      == (notes, some(date.day_number()))
  }
}

test "any other picked day only has its year where that's needed" {
  deadline = each("", " by January 22", " by 3/4", " next year", " in 2000 days", " by 20:27")
  fees = with_will_and_sams("Dana will pay the 2027 fees{deadline}.")
  expect rewritten(fees, 0, move_to(january(25))) == "Dana will pay the 2027 fees by January 25."
  audit = with_will_and_sams("Dana will pay after the 2027 audit.")
  expect rewritten(audit, 0, move_to(january(25))) == "Dana will pay by January 25."
}

test "a new owner replaces all of a stand-in for a pronoun" {
  owner = each("Someone (was “he”)", "someone (was \"I\")", "Someone (was “the landlord”)")
  line = each("# will grab it.", "Budget: # (if free) will pay.", "If so, # and Dana will pay.")
  notes = "Dana called.\n{line.replace("#", owner)}"
  expect minutes.read(with_will_and_sams(notes)).actions.map(it => it.owners[0].who) == [:nobody]
  expect rewritten(with_will_and_sams(notes), 0, give_to(priya)) == notes.replace(owner, "Priya")
}

test "an unassigned she doesn't come to suggest the new owner" {
  held = with_tom_and_sams("Dana will send the budget. She'll book the hall.")
  expect rewritten(held, 0, give_to(priya))
    == "Priya will send the budget. Someone will book the hall."
}
