import ./helpers {
  Line, alex, dana, followed, give_to, lines_of, notes_from, picked, priya, rewritten, rows_in,
  sam_lindqvist, sam_okafor, tom, with_tom_and_sams,
}
import ./meeting { Meeting }
import ./minutes
import ./people { Who }
import ./rewrite { Change }
import ./summaries

// The usual attendees are AM, who takes the notes, DW, PR, TB, SO and SL.
fn joined_by(names: [Text], notes: Str) -> Meeting {
  Meeting { ..with_tom_and_sams(notes), attendees: with_tom_and_sams(notes).attendees + names }
}

fn rows_without_initials(notes: Str) -> List<Text> {
  rows_in(Meeting {
    ..with_tom_and_sams(notes),
    attendees: ["Alex", "Dana", "Tom"],
    minute_taker: "Alex",
  })
}

test "initials own their actions, which reach their summaries" {
  held = with_tom_and_sams(
    "DW will send the budget by next Friday, and TB will review it two days later."
  )
  expect rows_in(held) == ["Dana|Send the budget|Fri, Jan 15", "Tom|Review it|Sun, Jan 17"]
  read = minutes.read(held)
  expect List.filled_by(6, seat => summaries.entries_for(seat, read).map(it => it.title).join(""))
    == ["", "Send the budget", "", "Review it", "", ""]
  expect not summaries.text_for_all(held, read).contains("Still to be assigned")
}

test "initials may spell a word, and may share a task" {
  expect rows_in(with_tom_and_sams("""
    PR to update the risk register by Friday.
    SO to print the badges.
    AM to circulate the minutes by 10 AM on Friday.
    DW/TB to draft the plan.
    """))
    == [
      "Priya|Update the risk register|Fri, Jan 8",
      "Sam Okafor|Print the badges|No deadline",
      "Alex|Circulate the minutes|Fri, Jan 8",
      "Dana and Tom|Draft the plan|No deadline",
    ]
}

test "initials may speak, and may be who she is" {
  speaking =
    with_tom_and_sams(each("DW: I'll call.", "10:05 DW: I'll call.", "DW spoke. She'll call."))
  expect rows_in(speaking) == ["Dana|Call|No deadline"]
  expect rows_in(with_tom_and_sams("SO: I'll call.")) == ["Sam Okafor|Call|No deadline"]
  expect rows_in(with_tom_and_sams(each("Dana met SO. She'll call.", "SO - I'll call.")))
    == ["Unassigned|Call|No deadline"]
}

test "other capitals, and a task's own words, are read as they were" {
  expect rows_in(with_tom_and_sams("HR will send the forms."))
    == ["Unassigned|Send the forms|No deadline"]
  expect rows_in(with_tom_and_sams("Tom will brief the PR agency."))
    == ["Tom|Brief the PR agency|No deadline"]
  expect rows_in(with_tom_and_sams("So Dana will send it.")) == ["Dana|Send it|No deadline"]
  no_owner = with_tom_and_sams(
    each("Meeting at 10 AM to review the budget.", "The PR agency will send the draft.")
  )
  expect rows_in(no_owner) == []
  things = with_tom_and_sams(each("Dw", "D.W", "The PR", "A PR", "Dana's PR") + " will fix it.")
  expect rows_in(things) == ["Unassigned|Fix it|No deadline"]
  expect rows_in(with_tom_and_sams(each("dw", "so", "am") + " to fix it.")) == []
}

test "SO doesn't end a task" {
  task = each("Call SO", "Send SO the plan", "Send the SO report", "Sign SO's form")
  expect rows_in(with_tom_and_sams("Tom will {words.uncapitalized(task)} by Friday."))
    == ["Tom|{task}|Fri, Jan 8"]
}

test "a time is nobody, whoever is attending" {
  notes = each(
    "Dana will call by 10 #",
    "Dana will call by 10:30 # on Friday. She'll write.",
    "Dana will call on Friday #. She'll write.",
    "Dana will call by the 15th # and Tom will write.",
    "Dana will call on 8 January 10 #.",
    "By 10 #, Dana and Tom will call.",
    "At ten #, Dana and Tom will call.",
    "10:05 #: Dana will call. I'll write.",
    "9-10 # to review the budget.",
    "The standup at 9.30 # will review the budget.",
    "Next meeting: 10 # on January 20. Dana will report at the next meeting.",
  ).replace("#", each("AM", "PM"))
  expect (notes, rows_in(joined_by(["Paul Miller"], notes)))
    == (notes, rows_without_initials(notes))
}

test "so is a time zone" {
  notes = each(
    "Dana will call by # on Friday.",
    "Dana will call by # and Tom will write.",
    "By #, Dana and Tom will call.",
    "Next meeting: # on January 20. Dana will report at the next meeting.",
  ).replace("#", each("5pm PT", "10 AM PT", "noon PT"))
  expect (notes, rows_in(joined_by(["Pat Tan"], notes))) == (notes, rows_without_initials(notes))
}

test "initials after a date or a time are still an owner" {
  (opening, due) = each(
    ("By January 10", "Sun, Jan 10"),
    ("By January 10, 2027", "Sun, Jan 10"),
    ("By the 15th", "Fri, Jan 15"),
    ("By 1/15", "Fri, Jan 15"),
    ("On Friday", "Fri, Jan 8"),
    ("By 10:30am", "Wed, Jan 6"),
    ("By 10 AM", "Wed, Jan 6"),
  )
  (owner, name) =
    each(("AM", "Alex"), ("PT", "Pat"), ("AM and DW", "Alex and Dana"), ("PT/TB", "Pat and Tom"))
  expect rows_in(joined_by(["Pat Tan"], "{opening} {owner} will call.")) == ["{name}|Call|{due}"]
}

test "a number that isn't an hour leaves AM an owner" {
  expect rows_in(with_tom_and_sams("{each("In phase 2", "For item 10", "In 2027")} AM will call."))
    == ["Alex|Call|No deadline"]
}

test "a hyphen, a title or an accent is no obstacle" {
  (initials, name) = each(("MN", "Mary-Jane"), ("AB", "Dr Ana"), ("ÉZ", "Émile"), ("EZ", "Émile"))
  held = joined_by(
    ["Mary-Jane Ng", "Dr Ana van Berg", "Kofi", "Émile Zola"],
    "{initials} to pay the band.",
  )
  expect rows_in(held) == ["{name}|Pay the band|No deadline"]
}

test "initials that fit two attendees are neither's" {
  (notes, who) = each(
    ("DW will call.", Who.ambiguous([dana, 6])),
    ("DW: I'll call.", Who.ambiguous([dana, 6])),
    ("TJ will call.", Who.ambiguous([7, 8])),
    ("AL will call.", Who.ambiguous([9, 10])),
    ("TJ Miller will call.", Who.attendee(7)),
    ("[TJ Miller] will call.", Who.attendee(7)),
    ("Al will call.", Who.attendee(9)),
  )
  read = minutes.read(joined_by(["David Wong", "TJ Miller", "Tom Jones", "Al", "Ann Lee"], notes))
  expect read.actions.map(action => action.owners[0].who) == [who]
  expect read.roster.wording(7) == "TJ Miller"
}

// Between them, their initials spell most of the short words that the page knows.
const word_owners: List<Text> = [
  "Nina Olsen", "Ivy Shah", "Ian Fox", "Olga Ruiz", "Tariq Osei", "Bo Yu", "Omar Noor", "Dev Oak",
  "Dara Rai", "Wendy Evans", "Hana Endo", "Ida Tan", "Mei Yang", "Olive Kerr", "Li Young",
  "Ava Toth",
]

test "initials that spell any word can own a task, or speak" {
  name = each(word_owners + ["Sam Okafor", "Alex Moreno"])
  initials = people.initials_of(name) else panic("each has two names")
  for line in [
    "# will call.", "# to call.", "# agreed to call.", "# is going to call.", "#'ll call.",
    "#: I'll call.", "# said \"I'll call\".", "Dana spoke, so # will call.", "# WILL call.",
    "# wrote it and will call.", "Dana agreed. # spoke. She'll call.",
  ] {
    read = minutes.read(joined_by(word_owners, line.replace("#", initials)))
    seat = read.roster.people.find_where(person => person.name == name) else panic("they attend")
    expect (read.notes, read.actions.map(it => (it.title, it.owners.map(owner => owner.who))))
      == (read.notes, [("Call", [Who.attendee(seat)])])
  }
}

test "a word that's stressed with capitals is still that word" {
  notes = each(
    "I AM going to call.",
    "Dana IS going to call.",
    "SO Dana to call.",
    "Dana OR Tom will call.",
    "DANA TO SEND IT BY FRIDAY.",
    "Dana agreed TO call ON Friday.",
    "DR Dana will call.",
  )
  expect (notes, rows_in(joined_by(word_owners, notes))) == (notes, rows_without_initials(notes))
}

test "capitals make no action of a negated promise or a question" {
  notes = each(
    "NO one will call.",
    "NO need to call.",
    "NO plans to hire a band.",
    "NO way Dana will call.",
    "Dana will NO longer call.",
    "Dana will send NO printed copies.",
    "NO won't call.",
    "IS Dana going to call",
    "AM I going to call",
    "DO we think Dana will call",
    "Tom asked IF Dana will call.",
  )
  expect (notes, rows_in(joined_by(word_owners, notes))) == (notes, [])
}

test "initials in a deadline find their attendee's task" {
  held = with_tom_and_sams(
    "DW: I'll send the budget by Friday.\nTB will pay two days after DW's budget."
  )
  expect rows_in(held) == ["Dana|Send the budget|Fri, Jan 8", "Tom|Pay|Sun, Jan 10"]
  expect minutes.read(held).actions[1].follows() == 0
}

test "a name and its initials find the same task, whichever of them the task has" {
  forms = each(["Dana", "DW"], ["Sam Okafor", "SO"], ["Alex", "AM"])
  task =
    each("# will send the budget", "Priya will send #'s budget", "# or Priya will send the budget")
  notes = """
    {task.replace("#", forms[each(0, 1)])} by Friday.
    Lindqvist will send the plan by Monday.
    Tom will pay two days after {forms[each(0, 1)]}'s budget.
    """
  expect (notes, rows_in(with_tom_and_sams(notes)).last()) == (notes, some("Tom|Pay|Sun, Jan 10"))
}

test "initials don't find somebody else's task" {
  link = each("SO's budget", "SO sends the budget to Tom", "TO's budget", "DW is done")
  notes = "SL will write the budget to plan by Friday.\nTB will pay two days after {link}."
  expect rows_in(joined_by(["Tariq Osei"], notes)).last() == "Tom|Pay|Counts from what?"
}

test "a deadline still finds a task by its own capitals" {
  task = each("run PR training", "run the PR training")
  link = each("PR training", "the PR training")
  held = with_tom_and_sams("Tom will {task} by Friday.\nDana will pay two days after {link}.")
  expect rows_in(held).last() == "Dana|Pay|Sun, Jan 10"
}

// The tasks' own words have no such name, so only owners and deadlines change.
fn with_initials(notes: Str) -> Text {
  notes
    .replace("Dana", "DW")
    .replace("Priya", "PR")
    .replace("Sam Okafor", "SO")
    .replace("Okafor", "SO")
    .replace("Alex", "AM")
}

test "writing initials in place of names changes no owner, task or due date" (lines: [Line; 4]) {
  named = notes_from(lines).replace("Sam O.", "Okafor").replace("Zoë", "Alex")
  (was, now) =
    (minutes.read(with_tom_and_sams(named)), minutes.read(with_tom_and_sams(with_initials(named))))
  expect now.actions.map(it => (it.title, it.plan, it.due, it.owners.map(owner => owner.who)))
    == was.actions.map(
      it => (with_initials(it.title), it.plan, it.due, it.owners.map(owner => owner.who))
    )
}

// Kofi has no initials, and Tara shares hers with Tom.
fn with_kofi_and_others(notes: Str) -> Meeting {
  joined_by(["Mary-Jane Ng", "Kofi", "Tara Brook", "Émile Zola"], notes)
}

const kofi = 7
const tara = 8
const emile = 9

test "a new owner gets initials in place of initials, and a name in place of anything else" {
  notes = "DW will send the budget by next Friday, and TB will review it two days later."
  expect picked(notes, 20) == notes.replace("next Friday", "January 20")
  expect rewrite.rewrite(with_tom_and_sams(notes), 1, give_to(priya)) == notes.replace("TB", "PR")
  expect rewritten(with_kofi_and_others("SO to print the badges."), 0, give_to(sam_lindqvist))
    == "SL to print the badges."
  expect rewritten(with_kofi_and_others("DW/PR to draft the plan."), 0, give_to(emile))
    == "ÉZ/PR to draft the plan."
  by_initials = with_kofi_and_others(each("DW'll call.", "@DW will call.", "TB will call."))
  expect rewritten(by_initials, 0, give_to(priya)) == "PR will call."
  expect rewritten(with_kofi_and_others("DW: I'll call."), 0, give_to(priya))
    == "DW: Priya will call."
  by_words = with_kofi_and_others(each("Priya", "HR", "DW or PR") + " will book the hall.")
  expect rewritten(by_words, 0, give_to(tom)) == "Tom will book the hall."
}

test "a new owner gets a name if initials wouldn't mean them" {
  expect rewritten(with_kofi_and_others("MN to call the bank."), 0, give_to(kofi))
    == "Kofi to call the bank."
  expect rewritten(with_kofi_and_others(each("DW will call.", "TB will call.")), 0, give_to(tara))
    == "Tara will call."
  expect rewritten(with_kofi_and_others("At 10 DW will call."), 0, give_to(alex))
    == "At 10 Alex will call."
}

test "each place that names the old owner keeps its own style" {
  (before, after) = (["Dana", "DW"], ["Sam Okafor", "SO"])
  (owner, link) = (each(0, 1), each(0, 1))
  notes = "# will send the budget by Friday.\nPR will pay two days after @'s budget."
  held = with_kofi_and_others(notes.replace("#", before[owner]).replace("@", before[link]))
  expect rewritten(held, 0, give_to(sam_okafor))
    == notes.replace("#", after[owner]).replace("@", after[link])
}

test "a new owner changes no other task's initials, and none of the task's own" {
  expect rewritten(with_kofi_and_others("DW will call today and pay on Friday."), 1, give_to(priya))
    == "DW will call today and PR will pay on Friday."
  expect rewritten(with_kofi_and_others("DW will call. She'll pay."), 0, give_to(priya))
    == "PR will call. Dana will pay."
  link = each("PR training", "the PR training")
  notes = "will run PR training by Friday. DW will pay a day after {link}."
  expect rewritten(with_kofi_and_others("PR {notes}"), 0, give_to(sam_okafor)) == "SO {notes}"
}

test "a change does to initials what it does to names" (lines: [Line; 3], at: u8, day: u8) {
  named = notes_from(lines).replace("Sam O.", "Okafor").replace("Zoë", "Alex")
  date = with_tom_and_sams("").date.day_number() + day
  change = each(give_to(alex), Change.due(date), Change.no_due, Change.done(true))
  expect rewrite.rewrite(with_tom_and_sams(with_initials(named)), at % 3, change)
      .map(it => with_initials(it))
    == rewrite.rewrite(with_tom_and_sams(named), at % 3, change).map(it => with_initials(it))
}

test "a follow-up names the owners that had initials" {
  notes = "DW will send the budget by next Friday, and TB will review it two days later."
  expect lines_of(followed(with_tom_and_sams(notes)))
    == ["Dana will send the budget by January 15, 2027.", "Tom will review it two days later."]
}

test "a carried line has names for its owners, and keeps its other initials" {
  (notes, line) = each(
    ("SO to print the badges.", "Sam Okafor will print the badges."),
    ("DW/PR to brief SO.", "Dana and Priya will brief SO."),
    ("AM: I'll brief the PR agency.", "Alex will brief the PR agency."),
    ("AM to call by 10 AM on Friday.", "Alex will call by January 8, 2027 (by 10 AM)."),
    ("HE or SO will call.", "Hana or Sam Okafor will call."),
    ("Everyone but DW will call.", "Everyone but Dana will call."),
    ("SO - I'll call.", "SO - Someone (was “I”) will call."),
    ("TB will call.", "TB will call."),
    ("TB: I'll call.", "TB will call."),
    ("DW to draft it. PR to pay a day after DW is done.", "Priya will pay a day after DW is done."),
  )
  next = followed(joined_by(["Hana Endo", "Tara Brook"], notes))
  expect lines_of(next).last() == line
  expect rows_in(next) == rows_in(Meeting { ..next, date: with_tom_and_sams("").date, notes })
}

test "the same actions are carried with initials as with names" (lines: [Line; 3]) {
  named = notes_from(lines).replace("Sam O.", "Okafor").replace("Zoë", "Alex")
  expect with_initials(followed(with_tom_and_sams(with_initials(named))).notes)
    == with_initials(followed(with_tom_and_sams(named)).notes)
}

test "initials neither take nor lose the promise that comes after them" {
  expect rows_in(joined_by(word_owners, "I told IS I'll call.")) == ["Alex|Call|No deadline"]
  expect rows_in(joined_by(word_owners, "Dana will confirm that NO agrees and will call.")).last()
    == "Nina|Call|No deadline"
}
