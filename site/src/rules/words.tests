fn keys(text: Str) -> Text { split(text).map(word => word.key).join("|") }

test "a contraction is a word, unless it negates" {
  expect keys("I’ll go, but Zoë won't.") == "i|'ll|go|,|but|zoe|won't|."
  expect keys("O'Dell's 's'") == "o'dell|'s|'|s|'"
}

test "numbers and addresses stay whole" {
  expect keys("v2.1 at 3:30 on 2027-01-08") == "v2.1|at|3:30|on|2027-01-08"
  expect keys("See https://example.com/?a=1?") == "see|https://example.com/?a=1|?"
  expect keys("Dana/Sam left.Lee stayed") == "dana|/|sam|left|.|lee|stayed"
}

test "words are in order, and each is a piece of the text" (text: Text) {
  var end = 0
  for word in split(text) {
    expect end <= word.span.start < word.span.end
    expect text.slice(word.span.start, word.span.end) is not none
    end = word.span.end
  }
}
