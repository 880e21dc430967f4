import ./helpers { rows }

fn texts(notes: Str) -> List<Text> {
  split(notes).map(sentence => words.span_of(sentence.words).text_in(notes))
}

test "a sentence ends at a stop or at the end of its line" {
  expect texts("One. two?! \"Three.\" Four\n\nFive")
    == ["One.", "two?!", "\"Three.\"", "Four", "Five"]
  expect split("One. Two\nThree").map(it => it.begins_line) == [true, false, true]
  expect texts("One.\n- Two") == ["One.", "- Two"]
  expect texts(" \n ") == []
}

test "a period inside a question doesn't cut it off from its question mark" {
  question = each(
    "Dana will ask Dr. Lee?",
    "Dana will ask J. Smith?",
    "Dana will send it by Jan. 5?",
    "Dana will send it by 5 p.m. Friday?",
    "Dana will send it... or will she?",
    "Dana will send it. ?",
  )
  expect texts(question) == [question]
}

test "an abbreviation or a letter can also end a sentence" {
  expect texts("Send it by Fri. Sam agrees.") == ["Send it by Fri.", "Sam agrees."]
  expect texts("Draft plan B. Sam agrees.") == ["Draft plan B.", "Sam agrees."]
}

test "an abbreviation neither hides a question mark nor swallows the next promise" {
  expect rows("Dana will send it to the U.S. Embassy?") == []
  expect rows("Dana will call Sam O. Tom will pay by Friday.")
    == ["Dana|Call Sam O|No deadline", "Tom|Pay|Fri, Jan 8"]
}
