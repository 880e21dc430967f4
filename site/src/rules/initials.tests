import ./helpers { rows_in, standup }
import ./meeting { Meeting }
import ./minutes
import ./people { Who }
import ./summaries

// The attendees are AM, who takes the notes, DW, PR, TB, SO and SL.
fn rows(notes: Str) -> List<Text> { rows_in(standup(notes)) }

fn joined_by(names: [Text], notes: Str) -> Meeting {
  Meeting { ..standup(notes), attendees: standup(notes).attendees + names }
}

fn rows_without_initials(notes: Str) -> List<Text> {
  rows_in(Meeting { ..standup(notes), attendees: ["Alex", "Dana", "Tom"], minute_taker: "Alex" })
}

test "initials own their actions, which reach their summaries" {
  held = standup("DW will send the budget by next Friday, and TB will review it two days later.")
  expect rows_in(held) == ["Dana|Send the budget|Fri, Jan 15", "Tom|Review it|Sun, Jan 17"]
  read = minutes.read(held)
  expect List.filled_by(6, seat => summaries.entries_for(seat, read).map(it => it.title).join(""))
    == ["", "Send the budget", "", "Review it", "", ""]
  expect not summaries.text_for_all(held, read).contains("Still to be assigned")
}

test "initials may spell a word, and may share a task" {
  expect rows("""
    PR to update the risk register by Friday.
    SO to print the badges.
    AM to circulate the minutes by 10 AM on Friday.
    DW/TB to draft the plan.
    """)
    == [
      "Priya|Update the risk register|Fri, Jan 8",
      "Sam Okafor|Print the badges|No deadline",
      "Alex|Circulate the minutes|Fri, Jan 8",
      "Dana and Tom|Draft the plan|No deadline",
    ]
}

test "initials may speak, and may be who she is" {
  expect rows(each("DW: I'll call.", "10:05 DW: I'll call.", "DW spoke. She'll call."))
    == ["Dana|Call|No deadline"]
  expect rows("SO: I'll call.") == ["Sam Okafor|Call|No deadline"]
  expect rows(each("Dana met SO. She'll call.", "SO - I'll call."))
    == ["Unassigned|Call|No deadline"]
}

test "other capitals, and a task's own words, are read as they were" {
  expect rows("HR will send the forms.") == ["Unassigned|Send the forms|No deadline"]
  expect rows("Tom will brief the PR agency.") == ["Tom|Brief the PR agency|No deadline"]
  expect rows("So Dana will send it.") == ["Dana|Send it|No deadline"]
  expect rows(each("Meeting at 10 AM to review the budget.", "The PR agency will send the draft."))
    == []
  expect rows(each("Dw", "D.W", "The PR", "A PR", "Dana's PR") + " will fix it.")
    == ["Unassigned|Fix it|No deadline"]
  expect rows(each("dw", "so", "am") + " to fix it.") == []
}

test "SO doesn't end a task" {
  task = each("Call SO", "Send SO the plan", "Send the SO report", "Sign SO's form")
  expect rows("Tom will {words.uncapitalized(task)} by Friday.") == ["Tom|{task}|Fri, Jan 8"]
}

test "a time is nobody, whoever is attending" {
  notes = each(
    "Dana will call by 10 #",
    "Dana will call by 10:30 # on Friday. She'll write.",
    "Dana will call on Friday #. She'll write.",
    "Dana will call by the 15th # and Tom will write.",
    "Dana will call on 8 January 10 #.",
    "By 10 #, Dana and Tom will call.",
    "10:05 #: Dana will call. I'll write.",
    "9-10 # to review the budget.",
    "The standup at 9.30 # will review the budget.",
    "Next meeting: 10 # on January 20. Dana will report at the next meeting.",
  ).replace("#", each("AM", "PM"))
  expect (notes, rows_in(joined_by(["Paul Miller"], notes)))
    == (notes, rows_without_initials(notes))
}

test "so is a time zone" {
  notes = each(
    "Dana will call by # on Friday.",
    "Dana will call by # and Tom will write.",
    "By #, Dana and Tom will call.",
    "Next meeting: # on January 20. Dana will report at the next meeting.",
  ).replace("#", each("5pm PT", "10 AM PT", "noon PT"))
  expect (notes, rows_in(joined_by(["Pat Tan"], notes))) == (notes, rows_without_initials(notes))
}

test "initials after a date or a time are still an owner" {
  (opening, due) = each(
    ("By January 10", "Sun, Jan 10"),
    ("By January 10, 2027", "Sun, Jan 10"),
    ("By the 15th", "Fri, Jan 15"),
    ("By 1/15", "Fri, Jan 15"),
    ("On Friday", "Fri, Jan 8"),
    ("By 10:30am", "Wed, Jan 6"),
    ("By 10 AM", "Wed, Jan 6"),
  )
  (owner, name) =
    each(("AM", "Alex"), ("PT", "Pat"), ("AM and DW", "Alex and Dana"), ("PT/TB", "Pat and Tom"))
  expect rows_in(joined_by(["Pat Tan"], "{opening} {owner} will call.")) == ["{name}|Call|{due}"]
}

test "a hyphen, a title or an accent is no obstacle" {
  (initials, name) = each(("MN", "Mary-Jane"), ("AB", "Dr Ana"), ("ÉZ", "Émile"), ("EZ", "Émile"))
  held = joined_by(
    ["Mary-Jane Ng", "Dr Ana van Berg", "Kofi", "Émile Zola"],
    "{initials} to pay the band.",
  )
  expect rows_in(held) == ["{name}|Pay the band|No deadline"]
}

test "initials that fit two attendees are neither's" {
  (notes, who) = each(
    ("DW will call.", Who.ambiguous([1, 6])),
    ("DW: I'll call.", Who.ambiguous([1, 6])),
    ("TJ will call.", Who.ambiguous([7, 8])),
    ("AL will call.", Who.ambiguous([9, 10])),
    ("TJ Miller will call.", Who.attendee(7)),
    ("[TJ Miller] will call.", Who.attendee(7)),
    ("Al will call.", Who.attendee(9)),
  )
  read = minutes.read(joined_by(["David Wong", "TJ Miller", "Tom Jones", "Al", "Ann Lee"], notes))
  expect read.actions.map(action => action.owners[0].who) == [who]
  expect read.roster.wording(7) == "TJ Miller"
}
