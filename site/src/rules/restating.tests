import ./helpers { followed, january, lines_of, with_tom_and_sams }

test "beside a carried action, I is named, and a day that counted from the meeting gets its date" {
  (notes, lines) = each(
    ("If I get the figures, I'll pay.", "If Alex gets the figures, Alex will pay."),
    ("Dana: If I'm back, I'll pay.", "If Dana is back, Dana will pay."),
    ("If I really don't reply, Tom will pay.", "If Alex really doesn't reply, Tom will pay."),
    ("If Dana and I agree, Tom will pay.", "If Dana and Alex agree, Tom will pay."),
    ("If phase I is over, Tom will pay.", "If phase I is over, Tom will pay."),
    ("Tom will pay; my team told me.", "Tom will pay; Alex's team told Alex."),
    ("Tom will pay; if asked on Monday.", "Tom will pay; if asked on Monday."),
    ("If we win on Monday, Tom will pay.", "If we win on Monday (January 11, 2027), Tom will pay."),
    (
      "Dana will send the budget by 1/29. Tom will pay a day after she sends it.",
      "Dana will send the budget by January 29, 2027. Tom will pay a day after Dana sends the budget.",
    ),
    ("Dana or I will pay.", "Dana or Alex will pay."),
    (
      "I'll send the budget by 1/29. Tom will pay a day after I send it.",
      "Alex will send the budget by January 29, 2027. Tom will pay a day after Alex sends it.",
    ),
    (
      "If Legal agrees by Friday, Tom will pay.",
      "If Legal agrees by Friday (January 8, 2027), Tom will pay.",
    ),
    (
      "Tom will pay because the audit is tomorrow, as we said on Monday.",
      "Tom will pay because the audit is tomorrow (January 7, 2027), as we said on Monday.",
    ),
  )
  next = followed(with_tom_and_sams(notes))
  expect lines_of(next).join(" ") == lines
  expect lines_of(followed(next, january(21))) == lines_of(next)
}
