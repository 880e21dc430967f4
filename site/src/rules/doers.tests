import ./helpers { dana, give_to, priya, rewritten, with_tom_and_sams, with_will_and_sams }
import ./meeting { Meeting }
import ./rewrite

test "a name in a link is replaced wherever it's doing the task" {
  link = each(
    "Dana sends the budget",
    "Dana has finally sent it",
    "Dana shares the budget",
    "Dana finishes the budget",
    "Dana's done",
    "Dana's final budget",
    "Dana's budget is approved",
    "the budget is sent by Dana",
    "Dana",
  )
  notes = "Dana will send the budget and share it by Friday. Tom will pay a day after {link}."
  expect rewritten(with_tom_and_sams(notes), 0, give_to(priya)) == notes.replace("Dana", "Priya")
  shared = "Dana and Alex will send the budget. Tom will pay after Dana and Alex send it."
  expect rewritten(with_tom_and_sams(shared), 0, give_to(priya)) == shared.replace("Dana", "Priya")
}

test "a name in a link is left if it's somebody else's, or a thing's" {
  (owner, rest) = each(
    ("Noor", "will send the budget. Tom will pay after Kim sends the budget."),
    ("Dana", "will print Dana's report. Tom will pay after Dana's report."),
    ("Dana", "will send the budget. Tom will pay once the budget is sent to Dana."),
  )
  expect rewritten(with_tom_and_sams("{owner} {rest}"), 0, give_to(priya)) == "Priya {rest}"
  hall = "will book the hall by Friday. Dana will pay two days after the hall is booked."
  held = Meeting { ..with_will_and_sams("Jo {hall}"), attendees: ["Jo Hall", "Dana"] }

  // The link only fits by taking the hall for Jo, so it would break.
  expect rewrite.rewrite(held, 0, give_to(dana)) is none
}
