import ./helpers { roster }
import ./sentences

// Each clause's subject and verb.
fn found_in(text: Str) -> List<Text> {
  sentence = sentences.split(text, roster())[0].words
  find(sentence, roster())
    .map(it => "{it.subject.span().text_in(text)}: {sentence[it.cue.verb].key}")
}

test "a sentence can have several clauses" {
  expect found_in("Dana will send it, and I'll review it.") == ["Dana: send", "I: review"]
  expect found_in("Dana to call; Sam to write") == ["Dana: call", "Sam: write"]
  expect found_in("Dana will send it by Friday and Sam and I will read it")
    == ["Dana: send", "Sam and I: read"]
}

test "the person who's called doesn't share the next promise" {
  text = each(
    "Dana will call Sam and Priya will write",
    "Dana will call Will and Sam and Priya will write",
  )
  expect found_in(text) == ["Dana: call", "Priya: write"]
  expect found_in("We spoke with Sam and Priya will write") == ["Priya: write"]
}

test "a clause can borrow its subject" {
  expect found_in("Dana met Sam and will send it") == ["Dana: send"]
  expect found_in("Dana said Priya is back and will send it") == ["Priya: send"]
  expect found_in("Dana will fix the server, which is old and will crash") == ["Dana: fix"]
}

test "a clause inside a task is part of that task" {
  expect found_in("Dana will confirm that Sam will present") == ["Dana: confirm"]
  expect found_in("Dana will send the plan and the list we need to review") == ["Dana: send"]
}

test "things that merely happen aren't promises" {
  text = each(
    "Prices will rise",
    "The report from Dana will arrive",
    "We asked Dana to call",
    "Dana to London",
    "It will take a week",
    "We'll see",
    "Dana's laptop will update",
  )
  expect found_in(text) == []
  expect found_in("Legal will review it") == ["Legal: review"]
}
