import ./helpers { Line, dana, pick, picked, rows, with_tom, with_will_and_sams }
import ./marks
import ./minutes
import ./summaries

test "cancelled work is in no summary, and what counted from it asks for a day" {
  notes = "Priya will call the bank tomorrow, and Dana will send the budget by Friday (cancelled). Tom will review it two days later."
  expect rows(notes) == ["Priya|Call the bank|Thu, Jan 7", "Tom|Review it|Counts from what?"]
  expect summaries.entries_for(dana, minutes.read(with_tom(notes))) == []
  expect picked(notes, 20, at: 1) == notes.replace("two days later", "by January 20")
  expect rows(notes.replace(" (cancelled)", ""))[1..]
    == ["Dana|Send the budget|Fri, Jan 8", "Tom|Review it|Sun, Jan 10"]
  expect rows("Cancelled: Dana to send the budget.") == []
}

test "the notes mark a promise as cancelled" {
  (notes, marked) = each(
    ("Cancelled: Dana to pay.", "Dana to pay"),
    ("Tom will call, and Dana will pay today [dropped].", "Dana will pay today [dropped]"),
    ("Dana will pay (withdrawn) and call today.", "pay (withdrawn)"),
  )
  drawn = marks.of(minutes.read(with_tom(notes))).filter(mark => mark.note == "cancelled")
  expect drawn.map(mark => mark.span.text_in(notes)) == [Text(marked)]
}

test "a promise that only mentions a cancellation stands" {
  notes = each(
    "Dana will refund the cancelled orders.",
    "Not decided: Dana to get quotes.",
    "Not cancelled: Dana to pay.",
    "Cancelled orders: Dana to pay.",
    "3 cancelled: Dana to pay.",
    "Party (cancelled): Dana to pay.",
    "Party: cancelled - Dana to pay.",
    "Cancelled:\nDana to pay.",
    "Dana will pay (not cancelled).",
    "Dana will pay the fees (cancelled orders).",
    "Dana will refund the order (cancelled) by Friday.",
    "Dana will refund the order (cancelled), the fee and the deposit.",
    "Dana will pay; the party is off (cancelled).",
    "Dana will pay.\n(cancelled)",
  )
  expect rows(notes).map(row => row.starts_with("Dana|")) == [true]
}

const spellings: [Str] = ["cancelled", "Canceled", "DROPPED", "Withdrawn"]

test "a label cancels all of its sentence, and no more" {
  label = each("#:", "- **#:**", "10:05 #:", "# -", "[#]", "Action 3: #:", "Alex: #:")
  for word in spellings {
    off = "{label.replace("#", word)} Dana to pay today and call on Friday, and Tom will sign."
    notes = "Priya will rest.\n{off} I'll write."
    expect (notes, rows(notes)) == (notes, ["Priya|Rest|No deadline", "Alex|Write|No deadline"])
  }
}

test "brackets cancel their own promise, however it ends, and keep it out of every summary" {
  ending = each(
    " (#)",
    " [#]",
    " (*#*)",
    " by Friday (#)",
    " by Friday, (#)",
    " (done) (#)",
    " (#) (done)",
    " by Friday, if Tom agrees (#)",
    " (#), if Tom agrees",
    " because it is late (#)",
    " (#) - no money",
    " a day after the audit (#)",
    " so we can pay (#)",
  )
  sentence = each(
    "Priya will call them today, and @. Tom will pay them.",
    "Priya will call them today; @, and Tom will pay them.",
    "@ but Priya will call them today and Tom will pay them.",
  )
  for word in spellings {
    held = with_tom(sentence.replace("@", "Dana will send the budget{ending.replace("#", word)}"))
    expect (held.notes, rows(held.notes))
      == (held.notes, ["Priya|Call them|Wed, Jan 6", "Tom|Pay them|No deadline"])
    sent = summaries.text_for_all(held, minutes.read(held))
    expect sent.contains("Priya will call them today") and not sent.contains("budget")
  }
}

test "brackets cancel just one of an owner's tasks" {
  notes = each(
    "Dana will send the budget by Friday (cancelled) and book the hall by Monday.",
    "Dana will send the budget (cancelled), then book the hall by Monday.",
    "Dana will send the budget (Cancelled) and will book the hall by Monday.",
    "Dana will send the budget by Friday (cancelled) ✓ - book the hall by Monday.",
    "Dana will book the hall by Monday. [Cancelled] Dana to send the budget.",
    "Dana will book the band by Friday (cancelled) and the hall by Monday.",
    "Dana will book the hall by Monday and send the budget by Friday (cancelled).",
    "Dana will book the hall by Monday and send the budget. (Cancelled.)",
  )
  expect rows(notes) == ["Dana|Book the hall|Mon, Jan 11"]
  expect rows("Dana will pay today (cancelled) and tidy up.") == ["Dana|Tidy up|No deadline"]
}

test "a deadline doesn't pass from a cancelled task to one like it" {
  (deadline, due) = each(
    ("two days later", "Counts from what?"),
    ("after Dana sends the budget", "Counts from what?"),
    ("after the budget", "Counts from which?"),
  )
  notes =
    "Priya will print the budget today. Dana will send the budget today (dropped). Tom will pay"
  expect rows("{notes} {deadline}.")[1] == "Tom|Pay|{due}"
}

test "the word that cancels a task names neither a task nor a person" {
  notes = "Priya will cancel the order today. Dana will send the order (cancelled). Tom will pay"
  expect rows("{notes} once the order is cancelled.")[1] == "Tom|Pay|Wed, Jan 6"
  expect rows("Dana will call [Cancelled]. She'll write.") == ["Dana|Write|No deadline"]
}

test "cancelling a promise takes it away, and moves no other's owner or link" (
  lines: [Line; 4],
  picks: [u8; 3],
) {
  var said = lines.map(line => "{line.clause()}. ")
  before = minutes.read(with_will_and_sams(said.join(""))).actions
  place = Int(picks[0]) % 4
  (start, end) = (said[..place].join("").size, said[..=place].join("").size)
  form = pick(["#: @. ", "@ (#). ", "@ [#]. ", "@. (#) "], picks[1])
  said[place] = form.replace("#", pick(spellings, picks[2])).replace("@", lines[place].clause())
  after = minutes.read(with_will_and_sams(said.join(""))).actions

  // Of two tasks in a line, brackets only cancel the last.
  all = List.filled_by(before.size, at => at)
  in_line = all.filter(at => start <= before[at].task.span.start < end)
  kept =
    all.filter(at => if form.starts_with("#") { not in_line.has(at) } else { in_line.last() != at })
  expect after.map(it => (it.title, it.assignees()))
    == kept.map(at => (before[at].title, before[at].assignees()))
  for at, action in after {
    was = before[kept[at]]
    if was.follows() is some(base) and not kept.has(base) {
      expect action.follows() is none and action.due is none
    } else {
      expect action.follows().map(base => kept[base]) == was.follows()
      expect action.follows() is not none or action.due == was.due
    }
  }
}
