import time
import ./calendar
import ./helpers {
  Line, changed, dana, give_to, january, move_to, notes_from, priya, rewritten, rows, sam_lindqvist,
  sam_okafor, tom, with_tom_and_sams, with_will_and_sams,
}
import ./shared_notes { brief }
import ./summaries

test "a new owner takes the old one's place, and the verb agrees" {
  expect rewritten(with_will_and_sams(brief), 1, give_to(priya))
    == "Dana will send the budget by next Friday, and Priya will review it two days later."
  expect rewritten(with_will_and_sams("I’m going to call."), 0, give_to(priya))
    == "Priya is going to call."
  expect rewritten(with_will_and_sams("We need to call."), 0, give_to(priya))
    == "Priya needs to call."
  expect rewritten(with_will_and_sams("I've agreed to call."), 0, give_to(priya))
    == "Priya has agreed to call."
  expect rewritten(with_will_and_sams("Dana said she'd call."), 0, give_to(priya))
    == "Dana said Priya would call."
  expect rewritten(with_will_and_sams("- Dana to call"), 0, :owner(0, :everyone))
    == "- Everyone to call"
}

test "choosing between two Sams writes the full name" {
  shared = with_will_and_sams("Dana and Sam will call.")
  expect rewritten(shared, 0, :owner(1, :attendee(sam_lindqvist)))
    == "Dana and Sam Lindqvist will call."
  expect rewritten(with_will_and_sams("Dana or Priya will call."), 0, give_to(priya))
    == "Priya will call."
  held = Meeting { ..with_will_and_sams("Sam will call."), attendees: ["Sam", "Sam Lee"] }
  expect rewrite(held, 0, :owner(0, :attendee(0))) == "[Sam] will call."
}

test "tasks that share an owner are given to someone else one at a time" {
  notes = "Dana will send the plan today and the slides by Monday."
  expect rewritten(with_will_and_sams(notes), 0, give_to(priya))
    == "Priya will send the plan today and Dana will send the slides by Monday."
  expect rewritten(with_will_and_sams(notes), 1, give_to(priya))
    == "Dana will send the plan today and Priya will send the slides by Monday."
  expect rewritten(with_will_and_sams("Dana wrote it and will send it."), 0, give_to(priya))
    == "Dana wrote it and Priya will send it."
}

test "a new owner leaves an event's date in the task" {
  notes = "By Friday, Dana will fix the site today and test it on March 3."
  expect rewritten(with_will_and_sams(notes), 0, give_to(priya)) == notes.replace("Dana", "Priya")
}

test "a pronoun keeps its person, and a link follows its task" {
  expect rewritten(with_will_and_sams("Dana will call. She'll write too."), 0, give_to(priya))
    == "Priya will call. Dana will write too."
  linked = with_will_and_sams("Dana will book it. I'll pay a day after Dana is done.")
  expect rewritten(linked, 0, give_to(priya))
    == "Priya will book it. I'll pay a day after Priya is done."
  for reference in ["the budget from Dana", "receiving Dana's budget"] {
    notes = "Dana will send the budget. I'll pay a day after {reference}."
    expect rewritten(with_will_and_sams(notes), 0, give_to(priya)) == notes.replace("Dana", "Priya")
  }

  link_first = with_will_and_sams("After Dana calls, she'll pay.\nDana will call.")
  expect rewritten(link_first, 1, give_to(priya))
    == "After Priya calls, Dana will pay.\nPriya will call."
}

test "a new date is written out, and one that follows it needs no new words" {
  expect rewritten(with_will_and_sams(brief), 0, move_to(january(20)))
    == "Dana will send the budget by January 20, and I'll review it two days later."
  expect rewritten(with_will_and_sams("On Friday, Dana will call."), 0, move_to(january(20)))
    == "On January 20, Dana will call."
  expect rewritten(with_will_and_sams("Dana will call (done)."), 0, move_to(january(2)))
    == "Dana will call by January 2, 2027 (done)."
}

test "a deadline that follows another stays tied to it" {
  (day, phrase) =
    each((22, "a week later"), (15, "the same day"), (14, "a day earlier"), (35, "20 days later"))
  expect rewritten(with_will_and_sams(brief), 1, move_to(january(day)))
    == brief.replace("two days later", phrase)
  expect rewritten(with_will_and_sams(brief), 1, :fixed_due(january(17).day_number()))
    == brief.replace("two days later", "by January 17")
  named = "Dana will send the budget by Friday. I'll pay a working day after the budget."
  expect rewritten(with_will_and_sams(named), 1, move_to(january(13)))
    == named.replace("a working day", "three working days")
  expect rewritten(with_will_and_sams(named), 1, move_to(january(1)))
    == named.replace("a working day after", "five working days before")
}

test "a deadline is removed with its punctuation" {
  held = with_will_and_sams(
    each("We'll call by Friday.", "By Friday, we'll call.", "We'll call (due Friday).")
  )
  expect rewritten(held, 0, :no_due) == "We'll call."
  expect rewritten(with_will_and_sams("We'll call today and write on Friday."), 0, :no_due)
    == "We'll call and we will write on Friday."
}

test "removing a deadline never leaves half of a pair of brackets or quotes" {
  paired = with_will_and_sams(each("We'll call ( by Friday ).", "We'll call “by Friday”."))
  expect rewritten(paired, 0, :no_due) == "We'll call."
  notes = each(
    "By Friday, \"Dana will call\".",
    "By Friday (Dana will call).",
    "(Dana will call) by Friday.",
    "Dana said \"I'll call\" by Friday.",
    "Dana will call (by Friday.)",
  )
  expect rewritten(with_will_and_sams(notes), 0, :no_due) == "refused"
  expect rewritten(with_will_and_sams("(Dana will call by Friday)"), 0, :no_due)
    == "(Dana will call)"
  expect rewritten(with_will_and_sams("Dana said “I'll call by Friday”."), 0, :no_due)
    == "Dana said “I'll call”."
}

test "ticking an action and unticking it gives back the same notes" {
  ticked = rewritten(with_will_and_sams(brief), 0, :done(true))
  expect ticked == brief.replace("Friday,", "Friday (done),")
  expect rewritten(with_will_and_sams(ticked), 0, :done(true)) == ticked
  expect rewritten(with_will_and_sams(ticked), 0, :done(false)) == brief
}

test "a change is refused if its words would mean something more" {
  expect rewritten(with_will_and_sams("Dana will book the room on Monday by Friday."), 0, :no_due)
    == "refused"
  expect rewritten(with_will_and_sams(brief), 2, give_to(priya)) == "refused"
  expect rewritten(with_will_and_sams(brief), 0, :owner(1, :everyone)) == "refused"
}

test "a new owner may mend a link, but may not break one" {
  twins = "Dana will book it. Dana will book it. I'll pay after Dana books it."
  mended = rewritten(with_will_and_sams(twins), 0, give_to(priya))
  expect mended == twins.replace_first("Dana", "Priya")
  expect rewritten(with_will_and_sams(mended), 0, give_to(dana)) == "refused"
}

// The claim on `rewrite` would hold even if it refused everything.
test "any action can be given any owner or date" (lines: [Line; 3], pick: u8, seat: u8, day: i8) {
  held = with_will_and_sams(notes_from(lines))
  count = minutes.read(held).actions.size
  if count == 0 { return }
  changes: List<Change> = [
    give_to(seat % 6),
    move_to(january(day)),
    :fixed_due(january(day).day_number()),
    :done(true),
  ]
  at = Int(pick) % count
  var refused = changes.filter(change => rewrite(held, at, change) is none)

  // Where only its owner tells a link which of two tasks is meant, a refusal may be right.
  if held.notes.count("book the café") > 1 and held.notes.contains("Dana books") {
    refused.retain(change => change is not :owner(_, _))
  }

  // So it is if a new owner would become the "She" of a later refusal.
  without_refusal = with_will_and_sams(held.notes.replace("She won't", "We won't"))
  refused.retain(
    change => change is not :owner(_, _) or rewrite(without_refusal, at, change) is none
  )

  // So it is for a day, if the deadline mentions someone and only a "She" stands in the way.
  if minutes.read(held).actions[at].task.deadline?.anchor is some(:named_action(_)) {
    without_she = with_will_and_sams(held.notes.replace("She ", "Everyone "))
    refused.retain(
      change => change is not :due(_) | :fixed_due(_) or rewrite(without_she, at, change) is none
    )
  }

  expect refused.map(change => (held.notes, at, change)) == []
}

test "picking a day doesn't reword a later pronoun" {
  notes = each(
    "Dana will call after the audit. She'll write.",
    "Dana will review it a week after the budget. She'll write.",
    "I'll pay after Dana signs. She'll write.",
  )
  expect rewritten(with_will_and_sams(notes), 0, move_to(january(20))) == "refused"
  unlinked = with_will_and_sams("Dana will call by the 15th. She'll write.")
  expect rewritten(unlinked, 0, move_to(january(20)))
    == "Dana will call by January 20. She'll write."
}

// Each has words that a careless edit might take for an action's.
const remarks: [Str] = [
  "Dana liked the café (done).",
  "Will Sam send the budget by next Friday?",
  "Priya won't call Sam.",
  "  - ✓ é",
  "",
]

test "no change touches the lines between the actions" (lines: [Line; 3], picks: [u8; 4], at: u8) {
  between = picks.map(pick => helpers.pick(remarks, pick))
  notes = List.filled_by(3, row => "{between[row]}\n{lines[row].clause()}.\n").join("") + between[3]
  change =
    each(give_to(priya), move_to(january(20)), Change.no_due, Change.done(true), Change.done(false))
  after = rewrite(with_will_and_sams(notes), at % 3, change) else return
  rows = after.split('\n').list()
  expect rows.size == 7 and List.filled_by(4, row => Text(rows[row * 2])) == between
}

test "any lone promise can lose its deadline, and be ticked and unticked" (line: Line) {
  plain = "{Line { ..line, deadline: 0 }.clause()}."
  notes = "{line.clause().replace(" (done)", "")}."
  found = minutes.read(with_will_and_sams(notes)).actions
  for at in 0..found.size {
    ticked = changed(with_will_and_sams(notes), at, :done(true))
    expect rewritten(ticked, at, :done(false)) == notes
  }

  // An opening "By Friday" would take over as the deadline, so that change may be refused.
  if found.size == 1 and not plain.contains("Friday") {
    expect rewritten(with_will_and_sams(notes), 0, :no_due).replace(" with the board", "") == plain
  }
}

test "a deadline can be removed from before its condition" {
  notes = "Dana will send the budget by Friday, if Tom agrees."
  held = changed(with_will_and_sams(notes), 0, :no_due)
  expect held.notes == "Dana will send the budget, if Tom agrees."
  expect summaries.text_for(dana, held, minutes.read(held)).contains("if Tom agrees")
}

test "any deadline can be removed from before any condition, which the summary keeps" {
  deadline = each(" by Friday", " (due March 3)", ", by 3/4", " two days later", " early next week")
  aside = each(", #", " (#)", " - #", ", # (done)", ", #, and Priya will sign today")
  for condition in [
    "if Legal agrees", "only if it's ready", "unless Priya objects", "provided that we can",
    "assuming all is well", "subject to approval", "pending review", "as long as Legal agrees",
    "depending on the price", "on condition that Legal agrees", "time permitting",
  ] {
    rest = aside.replace("#", condition)
    held =
      changed(with_will_and_sams("I'll call today. Dana will pay{deadline}{rest}."), 1, :no_due)
    expect held.notes == "I'll call today. Dana will pay{rest}."
    expect summaries.text_for(dana, held, minutes.read(held)).contains(condition)
  }
}

test "a removal is still refused if more than a condition would change" {
  notes = each(
    "Dana will send the budget by Friday, and the slides.",
    "Dana will pay by Friday, if Legal agrees on Monday.",
    "Dana will pay by Friday, if the plan is fine. I'll draft the plan. Priya will call after the plan.",
  )
  expect rewritten(with_will_and_sams(notes), 0, :no_due) == "refused"
}

fn with_two_called(surname: Str, notes: Str) -> Meeting {
  var held = with_will_and_sams(notes)
  held.attendees += ["Li {surname}", "Wen {surname}"]
  held
}

test "a He who could be Li or Wen isn't Dana" {
  held = with_two_called("He", "Dana agreed, and He will send the budget.")
  expect minutes.read(held).actions[0].owners[0].who == :ambiguous([6, 7])
  expect rewrite(held, 0, :owner(0, :attendee(6))) == "Dana agreed, and Li will send the budget."
}

test "He or She is only a name with its capital, which a rewrite keeps" {
  name = each("He", "She")
  (notes, who) = each(
    ("Dana agreed. #'ll pay.", Who.ambiguous([6, 7])),
    ("#: I'll pay.", Who.ambiguous([6, 7])),
    ("Dana agreed. # Wen will pay.", Who.attendee(7)),
    ("Dana agreed, and @ will pay.", Who.attendee(dana)),
  )
  held = with_two_called(name, notes.replace("#", name).replace("@", name.lower_ascii()))
  expect minutes.read(held).actions[0].owners[0].who == who
  expect rewrite(with_two_called(name, "{name} will pay and will call."), 0, give_to(priya))
    == "Priya will pay and {name} will call."
}

// The one action's due date once `date` has been picked, if the meeting is then moved to
// `moved_to`.
fn due_after_moving(notes: Str, date: time.Date, moved_to: time.Date) -> calendar.Day? {
  held = changed(with_will_and_sams(notes), 0, move_to(date))
  minutes.read(Meeting { ..held, date: moved_to }).actions.first()?.due
}

test "a day that replaces a year, or a date to be set, doesn't move with the meeting" (
  day: u8,
  moved_to: i16,
) {
  for deadline in [
    "by January 2, 2027", "on 2 Jan 2027", "by 13/1/27", "by 3/4/2027", "by 2027-01-02",
    "by Saturday 1/2/2027", "by Friday (Jan 2, 2027)", "by February 30, 2027", "in December 2027",
    "by the end of Q4 2027", "a week after January 2, 2026", "by the first Monday in March 2027",
    "by January 22 of 2027", "by Friday 22-Jan-27", "by a date to be set (was “soon”)",
  ] {
    notes = "Dana will pay {deadline}."
    date = january(Int(day) + 14)
    expect (notes, due_after_moving(notes, date, january(moved_to)))
      == (notes, some(date.day_number()))
  }
}

test "any other picked day only has its year where that's needed" {
  deadline = each("", " by January 22", " by 3/4", " next year", " in 2000 days", " by 20:27")
  fees = with_will_and_sams("Dana will pay the 2027 fees{deadline}.")
  expect rewritten(fees, 0, move_to(january(25))) == "Dana will pay the 2027 fees by January 25."
  audit = with_will_and_sams("Dana will pay after the 2027 audit.")
  expect rewritten(audit, 0, move_to(january(25))) == "Dana will pay by January 25."
}

test "a new owner replaces all of a stand-in for a pronoun" {
  owner = each("Someone (was “he”)", "someone (was \"I\")", "Someone (was “the landlord”)")
  line = each("# will grab it.", "Budget: # (if free) will pay.", "If so, # and Dana will pay.")
  notes = "Dana called.\n{line.replace("#", owner)}"
  expect minutes.read(with_will_and_sams(notes)).actions.map(it => it.owners[0].who) == [:nobody]
  expect rewritten(with_will_and_sams(notes), 0, give_to(priya)) == notes.replace(owner, "Priya")
}

test "a new owner doesn't take over an approval, an opinion or an office" {
  notes = each(
    "Dana will send the budget by Friday. Tom will pay once Dana approves the budget.",
    "Dana, our treasurer, will send the budget.",
    "Our treasurer, Dana, will send the budget.",
  )
  expect rewritten(with_tom_and_sams(notes), 0, give_to(priya)) == "refused"
  labeled = with_tom_and_sams("Dana: send the budget by Friday. I think the plan is too costly.")
  expect rewritten(labeled, 0, give_to(priya))
    == "Dana: Priya to send the budget by Friday. I think the plan is too costly."
  expect rewritten(with_tom_and_sams("Dana: send the budget by Friday."), 0, give_to(tom))
    == "Tom: send the budget by Friday."
}

// Each says something else of Dana, in the words between its angle brackets. "#" is her promise,
// without its subject.
const about_dana: [Str] = [
  "Dana #. Tom will pay <once Dana approves the budget>.",
  "Dana #. Tom will pay a day <after Dana has the budget>.",
  "Dana #. Tom will pay <once the budget is sent to Dana>.",
  "Dana #. Tom will pay <once the budget is approved by Dana>.",
  "Dana #. Tom will pay <once Dana is back>.",
  "Dana #. Tom will pay <once Dana finishes reviewing> the budget.",
  "Dana #. Tom will pay <once Dana sends the budget and approves it>.",
  "<Dana # but objects> to the plan.",
  "<Dana # and apologised> for the delay.",
  "<Tom's assistant, Dana, #>.",
  "Dana #. Tom will pay <once Dana is sent the budget>.",
  "Dana #. Tom will pay <after Dana and Alex approve> it.",
  "<Dana #. Tom will pay once she approves> the budget.",
  "<Dana #. She thinks> it's too costly.",
  "<Dana #. It's late. Her view> is that it's too costly.",
  "<Dana #. She won't sign> the lease.",
  "<Dana #. She'll book> the hall.",
  "<Dana # because she is> the treasurer.",
  "<Dana #, as she wrote> it.",
  "<Since she wrote it, Dana> #.",
  "<Dana # and won't sign> the lease.",
  "<Dana #, but is away> next week.",
  "<Dana # and thinks> it's too costly.",
  "<Dana # and also said> that it's too costly.",
  "<Dana # and will sign> it (cancelled).",
  "<Dana, our treasurer,> #.",
  "<Dana (Finance)> #.",
  "<Dana, who wrote it,> #.",
  "<Dana, who should know,> #.",
  "<Dana, our subject expert,> #.",
  "<Dana, who has been our treasurer for many years, #>.",
  "<Our treasurer, Dana, #>.",
  "<Our treasurer, Dana> #.",
  "<Treasurer Dana> #.",
  "<Our Dana> #.",
  "We agreed that <our treasurer Dana> #.",
  "<As treasurer, Dana> #.",
  "<Having written it, Dana> #.",
]

test "whatever else the notes say of the old owner isn't then said of the new one" {
  promise =
    each("will send the budget by Friday", "needs to send the budget", "will send the budget")
  (old_name, new_name, seat) =
    each(("Dana", "Priya", priya), ("DW", "Priya", priya), ("Dana", "Sam Okafor", sam_okafor))
  for shape in about_dana {
    marked = shape.replace("#", promise).replace("Dana", old_name)
    notes = marked.replace("<", "").replace(">", "")
    said = (marked.cut('<').1 else "").cut('>').0
    after = rewritten(with_tom_and_sams(notes), 0, give_to(seat))
    for name in [new_name, "PR"] {
      is_moved = after.contains(said.replace(old_name, name))
      is_garbled = after.contains("{old_name}, {name}") or after.contains("years, {name}")
      expect (after, is_moved or is_garbled) == (after, false)
    }
  }
}

test "whatever follows a speaker's label stays after it" {
  label = each("Dana:", "DW:", "Action:", "Tom: Fine. Dana:")
  rest = each(
    ". I think it's too costly.",
    ". The plan is too costly.",
    ". Tom will pay. That's my view.",
    "; it is too costly.",
    " and my notes.",
  )
  notes = "{label} send the budget by Friday{rest}"
  after = rewritten(with_tom_and_sams(notes), 0, give_to(priya))
  expect after == "refused" or (after.starts_with(label) and after.ends_with(rest))
}

test "a name in a link is replaced wherever it's doing the task" {
  link = each(
    "Dana sends the budget",
    "Dana has finally sent it",
    "Dana shares the budget",
    "Dana finishes the budget",
    "Dana's done",
    "Dana's final budget",
    "Dana's budget is approved",
    "the budget is sent by Dana",
    "Dana",
  )
  notes = "Dana will send the budget and share it by Friday. Tom will pay a day after {link}."
  expect rewritten(with_tom_and_sams(notes), 0, give_to(priya)) == notes.replace("Dana", "Priya")
  shared = "Dana and Alex will send the budget. Tom will pay after Dana and Alex send it."
  expect rewritten(with_tom_and_sams(shared), 0, give_to(priya)) == shared.replace("Dana", "Priya")
}

test "a name in a link is left if it's somebody else's, or a thing's" {
  (owner, rest) = each(
    ("Noor", "will send the budget. Tom will pay after Kim sends the budget."),
    ("Dana", "will print Dana's report. Tom will pay after Dana's report."),
    ("Dana", "will send the budget. Tom will pay once the budget is sent to Dana."),
  )
  expect rewritten(with_tom_and_sams("{owner} {rest}"), 0, give_to(priya)) == "Priya {rest}"
  hall = "will book the hall by Friday. Dana will pay two days after the hall is booked."
  held = Meeting { ..with_will_and_sams("Jo {hall}"), attendees: ["Jo Hall", "Dana"] }

  // The link only fits by taking the hall for Jo, so it would break.
  expect rewrite(held, 0, give_to(dana)) is none
}

test "words that say nothing else of the old owner are no reason to refuse" {
  for notes in [
    "Dana, as agreed, will send the budget.",
    "Dana (if free) will, of course, send the budget.",
    "Dana, with Tom, will send the budget.",
    "As Tom asked, Dana will send the budget.",
    "The hall is booked, Dana will send the budget.",
    "The next day Dana will send the budget.",
    "If Legal agrees Dana will send the budget.",
    "For the launch Dana will send the budget.",
    "Meanwhile Dana will send the budget.",
    "Budget: Dana will send her figures if she can.",
    "Dana will send the budget and updated slides, signed by Tom.",
    "Dana will send the budget and notes the same day.",
    "Dana will confirm that the hall is free and has a stage.",
    "Dana will send the budget and will tidy up.",
    "Dana will pay by a date to be set (was “early next week”).",
    "Dana will pay by Monday and send the budget (cancelled).",
    "Dana will pay, and Noor: I'll call.",
    "Either Dana will pay or Tom will pay.",
    "Dana will send the budget. Tom will pay after she sends the budget.",
    "Dana will send the budget. Tom will send his notes. He is away.",
    "Dana will send the budget. Tom said he is away.",
    "Dana will send the budget.\nShe is away.",
    "Dana: send the budget. Tom: I think it's too costly.",
    "Dana: send the budget. Also, Tom will pay.\nI think it's too costly.",
    "I think it's too costly. Dana: send the budget.",
  ] {
    expect rewritten(with_tom_and_sams(notes), 0, give_to(priya)) == notes.replace("Dana", "Priya")
  }

  spoken = with_tom_and_sams("I'll call. Dana will pay once she is back.")
  expect rewritten(spoken, 0, give_to(priya)) == "Priya will call. Dana will pay once she is back."
}

test "saying which Sam was meant is never refused for what's said of him" {
  notes = each(
    "Sam, our treasurer, will send the budget.",
    "Sam: send the budget. I think it's too costly.",
    "Sam will send the budget. He is away. He'll book the hall.",
  )
  expect rewritten(with_tom_and_sams(notes), 0, give_to(sam_okafor))
    == notes.replace("Sam", "Sam Okafor")
}

test "an unassigned she doesn't come to suggest the new owner" {
  held = with_tom_and_sams("Dana will send the budget. She'll book the hall.")
  expect rewritten(held, 0, give_to(priya))
    == "Priya will send the budget. Someone will book the hall."
}

fn shown(held: Meeting, at: Size, change: Change) -> Text? {
  after = reread(held, try rewrite(held, at, change))
  wording.changed_passage(minutes.read(held), after, at)
}

test "the message leaves out the sentences that are as they were" {
  notes = "Dana will call. It is late. She'll write.\nA. Will to pay after Dana calls. That's all."
  expect shown(with_will_and_sams(notes), 0, give_to(priya))
    == "Priya will call. … Dana will write. … Will to pay after Priya calls."
}

test "the message has every action whose words changed" (lines: [Line; 4], at: u8) {
  held = with_will_and_sams(notes_from(lines))
  change = each(give_to(priya), Change.no_due)
  message = shown(held, at % 4, change) else return
  (before, after) = (minutes.read(held), minutes.read(changed(held, at % 4, change)))
  for place, action in after.actions {
    said = action.task.span.text_in(after.notes)
    expect message.contains(said) or said == before.actions[place].task.span.text_in(held.notes)
  }
}

const scraps = """
  Dana Dana Tom I she He her my our will will 'll to won't send sends sent finishes approves it the
  budget by from Friday two days after once and or but as that if so , , . ; : ( ) - 's is has who
  ask tell within PM A. 1.1 ACTION o DW said thinks é
  """

test "no jumble of words breaks a change of owner, its message or a summary" (
  picks: [u8; 24],
  size: u8,
) {
  choices = scraps.words().list()
  jumble = picks[..size % 25].map(pick => choices[Int(pick) % choices.size]).join(" ")
  held = with_will_and_sams(
    "{jumble} Dana will send the budget {jumble}\nDana: call. {jumble}\nI'll pay after {jumble}"
  )
  read = minutes.read(held)
  expect summaries.text_for_all(held, read).starts_with("Kickoff")
  for at in 0..read.actions.size { expect shown(held, at, give_to(priya)) != "" }
}
