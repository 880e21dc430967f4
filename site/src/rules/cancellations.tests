import ./helpers { picked, rows, weekly }
import ./marks
import ./minutes
import ./summaries

test "cancelled work is in no summary, and what counted from it asks for a day" {
  notes = "Priya will call the bank tomorrow, and Dana will send the budget by Friday (cancelled). Tom will review it two days later."
  expect rows(notes) == ["Priya|Call the bank|Thu, Jan 7", "Tom|Review it|Counts from what?"]
  expect summaries.entries_for(1, minutes.read(weekly(notes))) == []
  expect picked(notes, 20, at: 1) == notes.replace("two days later", "by January 20")
  expect rows(notes.replace(" (cancelled)", ""))[1..]
    == ["Dana|Send the budget|Fri, Jan 8", "Tom|Review it|Sun, Jan 10"]
  expect rows("Cancelled: Dana to send the budget.") == []
}

test "the notes mark a promise as cancelled" {
  (notes, marked) = each(
    ("Cancelled: Dana to pay.", "Dana to pay"),
    ("Tom will call, and Dana will pay today [dropped].", "Dana will pay today [dropped]"),
    ("Dana will pay (withdrawn) and call today.", "pay (withdrawn)"),
  )
  drawn = marks.of(minutes.read(weekly(notes))).filter(mark => mark.note == "cancelled")
  expect drawn.map(mark => mark.span.text_in(notes)) == [Text(marked)]
}

test "a promise that only mentions a cancellation stands" {
  notes = each(
    "Dana will refund the cancelled orders.",
    "Not decided: Dana to get quotes.",
    "Not cancelled: Dana to pay.",
    "Cancelled orders: Dana to pay.",
    "3 cancelled: Dana to pay.",
    "Party (cancelled): Dana to pay.",
    "Party: cancelled - Dana to pay.",
    "Cancelled:\nDana to pay.",
    "Dana will pay (not cancelled).",
    "Dana will pay the fees (cancelled orders).",
    "Dana will refund the order (cancelled) by Friday.",
    "Dana will refund the order (cancelled), the fee and the deposit.",
    "Dana will pay; the party is off (cancelled).",
    "Dana will pay.\n(cancelled)",
  )
  expect rows(notes).map(row => row.starts_with("Dana|")) == [true]
}
