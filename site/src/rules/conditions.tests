import ./helpers { followed, lines_of, rewritten, with_tom_and_sams }

test "some conditions may join a title, and a follow-up keeps the others too" {
  (condition, after) = each(
    ("so long as Legal agrees", "Dana will pay, so long as Legal agrees."),
    ("in case Legal asks", "refused"),
    ("contingent on funding", "refused"),
  )
  expect rewritten(with_tom_and_sams("Dana will pay by Friday, {condition}."), 0, :no_due) == after
  expect lines_of(followed(with_tom_and_sams("In case Legal asks, Dana will pay by Friday.")))
    == ["Dana will pay by January 8, 2027 (in case Legal asks)."]
}
