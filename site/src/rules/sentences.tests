import ./helpers { rows, will_and_sams }

fn texts(notes: Str) -> List<Text> {
  split(notes, will_and_sams).map(sentence => words.span_of(sentence.words).text_in(notes))
}

test "a sentence ends at a stop or at the end of its line" {
  expect texts("One. two?! \"Three.\" Four\n\nFive")
    == ["One.", "two?!", "\"Three.\"", "Four", "Five"]
  expect split("One. Two\nThree", will_and_sams).map(it => it.begins_line) == [true, false, true]
  expect texts("One.\n- Two") == ["One.", "- Two"]
  expect texts(" \n ") == []
}

test "a period inside a question doesn't cut it off from its question mark" {
  question = each(
    "Dana will ask Dr. Lee?",
    "Dana will ask J. Smith?",
    "Dana will send it by Jan. 5?",
    "Dana will send it by 5 p.m. Friday?",
    "Dana will send it... or will she?",
    "Dana will send it. ?",
  )
  expect texts(question) == [question]
}

test "an abbreviation or a letter can also end a sentence" {
  expect texts("Send it by Fri. Sam agrees.") == ["Send it by Fri.", "Sam agrees."]
  expect texts("Draft plan B. Sam agrees.") == ["Draft plan B.", "Sam agrees."]
}

test "an abbreviation neither hides a question mark nor swallows the next promise" {
  expect rows("Dana will send it to the U.S. Embassy?") == []
  expect rows("Dana will call Sam O. Tom will pay by Friday.")
    == ["Dana|Call Sam O|No deadline", "Tom|Pay|Fri, Jan 8"]
}

test "whatever abbreviation is inside a sentence, it keeps its question mark and its deadline" {
  thing = each(
    "the U.S. Embassy",
    "the U.K. Home Office",
    "St. Louis",
    "Acme Corp. HQ",
    "the mgmt. team",
    "the Weds. group",
    "ext. 42",
    "Dr. Lee",
    "J. Smith",
    "Jo A. Smith",
  )
  promise = "Dana {each("will", "to", "is going to")} write to {thing}"
  expect rows("{promise}{each("", " again", " by Friday", " to ask for it")}?") == []
  expect rows("{promise} by Friday.") == ["Dana|Write to {thing}|Fri, Jan 8"]
}

test "whatever abbreviation ends a sentence, the next is read as if it had a line of its own" {
  first =
    "Dana will write to {each("the U.S.", "Acme Inc.", "Main St.", "mgmt.", "Sam O.", "site B.")}"
  second = each(
    "Tom will pay by Friday.",
    "I'll pay.",
    "Tom Becker won't pay by Friday.",
    "Who will pay?",
    "Priya will pay?",
    "It is closed on Monday.",
  )
  expect rows("{first} {second}") == rows("{first}\n{second}")
}
