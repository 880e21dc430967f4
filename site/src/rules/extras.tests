import time
import ./helpers { followed, give_to, january, lines_of, priya, rows_in, tom, with_tom_and_sams }
import ./meeting { Meeting }
import ./minutes
import ./rewrite
import ./summaries

// The last line of the follow-up, which Tom's summary has to quote, and a second follow-up to keep.
fn toms_line(notes: Str) -> Text {
  next = followed(with_tom_and_sams(notes))
  line = lines_of(next).last() else panic("nothing was carried")
  expect summaries.text_for(tom, next, minutes.read(next)).contains("From the notes: “{line}”")
  expect lines_of(followed(next, january(21))) == lines_of(next)
  line
}

test "a time of day stays, and reaches the summary" {
  (deadline, carried) = each(
    ("by 3pm on Friday", "by January 8, 2027 (by 3pm)"),
    ("on Friday at 10:30 EST", "on January 8, 2027 (at 10:30 EST)"),
    ("on Friday before noon", "on January 8, 2027 (before noon)"),
    ("at 9am tomorrow", "on January 7, 2027 (at 9am)"),
    ("tomorrow morning", "by January 7, 2027 (in the morning)"),
    ("by EOD", "by January 6, 2027 (by EOD)"),
    ("tonight", "by January 6, 2027 (at night)"),
    ("before Friday's standup", "by January 8, 2027 (before the standup)"),
    ("the next morning", "the next morning (in the morning)"),
  )
  expect toms_line("Dana will call today. Tom will sign {deadline}.") == "Tom will sign {carried}."
}

test "what follows a deadline or interrupts a promise stays, and reaches the summary" {
  (promise, carried) = each(
    ("will sign by 1/29, if Legal agrees", "will sign by January 29, 2027, if Legal agrees"),
    ("will sign by 1/29 at 3pm, if asked", "will sign by January 29, 2027 (at 3pm), if asked"),
    ("will sign by 3pm on 1/29 if asked", "will sign if asked, by January 29, 2027 (by 3pm)"),
    ("will send it by 1/29, and the slides", "will send it by January 29, 2027, and the slides"),
    ("will sign (by 1/29) if asked", "will sign by January 29, 2027, if asked"),
    ("will order lunch but only for ten", "will order lunch but only for ten"),
    ("has agreed, if Legal agrees, to sign", "will, if Legal agrees, sign"),
    ("(Finance) to sign", "(Finance) will sign"),
  )
  expect toms_line("Tom {promise}.") == "Tom {carried}."
}

test "a finished task is named, whichever way the deadline stood to it" {
  (budget, deadline, carried) = each(
    (
      " by Friday",
      "the day before the budget",
      "by January 7, 2027 (this precedes “Send the budget”)",
    ),
    ("", "a day later", "by a date to be set (was “a day later”) (this follows “Send the budget”)"),
  )
  expect toms_line("Dana will send the budget{budget} (done). Tom will pay {deadline}.")
    == "Tom will pay {carried}."
}

test "what a finished task had to come to stays as a condition" {
  (sent, length) = each(("1/29", ""), ("1/27", " within two days"))
  expect toms_line(
    "Dana will send the budget by {sent} (done). Tom will pay{length} once the budget is approved."
  )
    == "Once the budget is approved, Tom will pay by January 29, 2027 (this follows “Send the budget”)."
}

test "a promise inside the finished task's title doesn't become an action" {
  expect toms_line("Dana will check that Priya will come by 1/28 (done). Tom will pay a day later.")
    == "Tom will pay by January 29, 2027 (this follows “Check that Priya will come”)."
}

test "an old date for the next meeting isn't carried" {
  next =
    followed(with_tom_and_sams("Tom will sign by 1/29, and the next meeting is on January 27."))
  expect lines_of(next) == ["Tom will sign by January 29, 2027."]
}

test "a condition in front stays, and reaches the summary" {
  (notes, line) = each(
    (
      "If Legal agrees, Tom will sign the lease by 3pm on Friday.",
      "If Legal agrees, Tom will sign the lease by January 8, 2027 (by 3pm).",
    ),
    ("2) Dana: if Legal agrees then Tom to sign", "If Legal agrees, Tom will sign."),
    (
      "If Legal agrees, by 1/29, Tom will sign.",
      "If Legal agrees, Tom will sign by January 29, 2027.",
    ),
    (
      "If Priya can pay, and soon enough, Tom will sign.",
      "If Priya can pay, and soon enough, Tom will sign.",
    ),
    ("Legal may agree. If so, Tom will sign.", "If so, Tom will sign."),
    ("As long as it's dry, Tom will paint.", "Tom will paint; as long as it's dry."),
    (
      "Weather permitting, Tom will paint by 1/29.",
      "Tom will paint by January 29, 2027 (Weather permitting).",
    ),
    (
      "With Legal's approval, Tom will sign by 1/29.",
      "Tom will sign by January 29, 2027 (with Legal's approval).",
    ),
    (
      "Once Legal agrees, Tom will sign by 1/29.",
      "Tom will sign by January 29, 2027 (once Legal agrees).",
    ),
    ("At 3pm, Tom will sign on 1/29.", "Tom will sign on January 29, 2027 (at 3pm)."),
  )
  expect toms_line(notes) == line
}

test "in a sentence of several promises, a condition goes with those that it covers" {
  (notes, lines) = each(
    (
      "If Legal agrees, Dana will call (done) and Tom will sign; Priya will pay.",
      "If Legal agrees, Tom will sign. Priya will pay.",
    ),
    (
      "Dana will call by 1/29, and if Legal agrees, Tom will sign.",
      "Dana will call by January 29, 2027. If Legal agrees, Tom will sign.",
    ),
    (
      "Dana will call by 1/29, if Priya can come, and Tom will sign.",
      "Dana will call by January 29, 2027, if Priya can come. Tom will sign.",
    ),
    (
      "Tom will call by 1/28 and sign by 1/29, if Legal agrees.",
      "Tom will call by January 28, 2027 (if Legal agrees). Tom will sign by January 29, 2027, if Legal agrees.",
    ),
    (
      "Dana will pay by 1/29, provided Tom will sign.",
      "Dana will pay by January 29, 2027 (this depends on “Sign”). Tom will sign.",
    ),
    (
      "If it's dry, Dana will paint by 1/28, and if not, Tom will call by 1/29.",
      "If it's dry, Dana will paint by January 28, 2027. If not, Tom will call by January 29, 2027 (instead of “Paint”).",
    ),
    (
      "Dana will pay by 1/29. Once Dana pays, Tom will sign within a week.",
      "Dana will pay by January 29, 2027. Once Dana pays, Tom will sign within a week.",
    ),
  )
  expect lines_of(followed(with_tom_and_sams(notes))).join(" ") == lines
}

test "words that only lead in are left, and a topic's label stays" {
  lead_up = each(
    "Thanks Sam, ",
    "Action 3: ",
    "Open question: who signs; ",
    "Priya: ",
    "We agreed that ",
    "The hall is small, so ",
    "Next week, ",
    "Next meeting: January 27, ",
  )
  expect lines_of(followed(with_tom_and_sams("{lead_up}Tom will sign on 1/15.")))
    == ["Tom will sign on January 15, 2027."]
  expect lines_of(followed(with_tom_and_sams("- **Lease:** Tom to sign it")))
    == ["Lease: Tom will sign it."]
}

test "a carried line can be ticked, moved, reassigned or cancelled, and keeps its remarks" {
  next = followed(
    with_tom_and_sams(
      "Dana will send the budget by 1/28 (done). If Legal agrees, Tom will review it the next morning."
    )
  )
  remarks = "(in the morning, this follows “Send the budget”)"
  expect lines_of(next) == ["If Legal agrees, Tom will review it by January 29, 2027 {remarks}."]
  day = time.Date { year: 2027, month: 2, day: 1 }.day_number()
  expect rewrite.rewrite(next, 0, :due(day)) == next.notes.replace("January 29", "February 1")
  expect rewrite.rewrite(next, 0, give_to(priya)) == next.notes.replace("Tom", "Priya")
  expect rewrite.rewrite(next, 0, :done(true)) == next.notes.replace(").", ") (done).")
  expect rows_in(Meeting { ..next, notes: next.notes.replace(").", ") (cancelled).") }) == []
}

test "a verb that only ends as a past one does is carried as any other" {
  verb = each("need", "proceed", "feed", "want")
  expect toms_line("If I {verb} on Friday, Tom will sign.")
    == "If Alex {verb}s on Friday (January 8, 2027), Tom will sign."
}
