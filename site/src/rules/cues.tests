fn read(text: Str) -> (Tone, Text)? {
  all = words.split(text)
  cue = try cue_at(all, 1)
  (cue.tone, all[cue.verb].key)
}

test "there are many ways to promise" {
  text = each(
    "I'll send it",
    "I'm going to send it",
    "Dana has kindly agreed to send it",
    "Dana is to send it",
    "Dana will, of course, send it",
    "Dana (Finance) will also send it",
    "Dana will need to send it",
    "Dana must send it",
  )
  expect read(text) is some((:firm, "send"))
}

test "shorthand and suggestions are told apart from promises" {
  expect read(each("Dana to reply", "Dana: reply")) is some((:terse, "reply"))
  expect read(each("Dana might reply", "Dana should reply")) is some((:tentative, "reply"))
}

test "how things will be isn't something to do" {
  expect read(
    each(
      "Dana will be away",
      "Dana will miss it",
      "Dana is going to the fair",
      "Dana will",
      "Dana sent it",
      "Dana would send it",
    )
  ) is none
  expect read(each("Dana will be writing it", "Dana will have it ready")) is some((:firm, _))
}
