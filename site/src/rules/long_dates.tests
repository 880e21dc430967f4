import ./helpers { picked, rows }
import ./lengths { number_words }

test "a wording that's only partly known gets no date, and is replaced whole" {
  phrase = each("by the 15th of next month", "by the first Monday in March", "a week on Friday")
  notes = "Dana will send the budget {phrase}."
  expect rows(notes) == ["Dana|Send the budget|Which date?"]
  expect picked(notes, 27) == "Dana will send the budget by January 27."
}

// Wordings that are built of several parts, each with the day that it means if it means just one.
fn long_wordings() -> List<(Text, Text?)> {
  var all = List<(Text, Text?)>()
  for month in ["of next month", "next month", "in February", "of February", "in Feb 2027"] {
    for (part, due) in [
      ("the 15th", "Mon, Feb 15"),
      ("15th", "Mon, Feb 15"),
      ("Monday the 15th", "Mon, Feb 15"),
      ("the first Monday", "Mon, Feb 1"),
      ("the 2nd Tuesday", "Tue, Feb 9"),
      ("the last Friday", "Fri, Feb 26"),
      ("the first week", "Fri, Feb 5"),
      ("the end of the second week", "Fri, Feb 12"),
      ("the last working day", "Fri, Feb 26"),
    ] {
      all.push(("{part} {month}", due))
    }
  }

  for (phrase, due) in [
    ("a week on Friday", "Fri, Jan 15"),
    ("two weeks tomorrow", "Thu, Jan 21"),
    ("Friday week", "Fri, Jan 15"),
    ("Friday after next", "Fri, Jan 22"),
    ("Tuesday the week after next", "Tue, Jan 19"),
    ("Friday in the first week of March", "Fri, Mar 5"),
    ("Monday of the week of Feb 8", "Mon, Feb 8"),
    ("Friday in two weeks", "Fri, Jan 22"),
    ("next month on the 15th", "Mon, Feb 15"),
    ("next week by Tuesday", "Tue, Jan 12"),
    ("March 3 next year", "Fri, Mar 3, 2028"),
    ("March third", "Wed, Mar 3"),
    ("the twenty-second of March", "Mon, Mar 22"),
    ("Friday the twenty-second", "Fri, Jan 22"),
    ("Friday 22-Jan", "Fri, Jan 22"),
    ("Friday 22.01.2027", "Fri, Jan 22"),
    ("Friday (i.e. the 22nd)", "Fri, Jan 22"),
    ("Friday at 3, Jan 22", "Fri, Jan 22"),
    ("the Friday before March 3", "Fri, Feb 26"),
    ("the first Monday after March 3", "Mon, Mar 8"),
    ("the start of next month", "Mon, Feb 1"),
    ("the end of the month after next", "Wed, Mar 31"),
    ("a week and two days from now", "Fri, Jan 15"),
    ("a week from Friday (Jan 15)", "Fri, Jan 15"),
    ("5pm EST on Friday", "Fri, Jan 8"),
    ("noon London time on Friday", "Fri, Jan 8"),
    ("twenty one days from now", "Wed, Jan 27"),
    ("Monday after March 3", "Mon, Mar 8"),
    ("next month by the 15th", "Mon, Feb 15"),
    ("March 3 in 2028", "Fri, Mar 3, 2028"),
    ("the twenty second of March", "Mon, Mar 22"),
  ] {
    all.push((phrase, due))
  }

  for phrase in [
    "tomorrow, January 8", "Friday 22nd (Jan 29)", "March 3 or 4", "March 3-5",
    "Monday/Tuesday", "Monday, Tuesday or Wednesday", "mid next week", "two or three days from now",
    "mid-March", "mid March", "early March", "Monday and Tuesday",
  ] {
    all.push((phrase, none))
  }

  all
}

test "a long wording is due on its own day or asks for one, wherever it's written" {
  sentence = each(
    "Dana will send it to Tom by #.",
    "Dana will send it by # to Tom.",
    "Dana will send it to Tom (by #).",
    "By #, Dana will send it to Tom.",
  )
  ending = each("", " at noon", " at the latest")
  for (phrase, meant) in long_wordings() {
    notes = sentence.replace("#", phrase + ending)
    is_read = meant is some(due) and rows(notes) == ["Dana|Send it to Tom|{due}"]
    if not is_read {
      expect (notes, rows(notes)) == (notes, ["Dana|Send it to Tom|Which date?"])
    }

    year = if phrase.contains("2027") or phrase.contains("2028") { ", 2027" } else { "" }
    expect picked(notes, 27) == sentence.replace("#", "January 27{year}")
  }
}

test "a due date comes neither from half of a count nor from a number beside it" {
  expect rows("Dana will pay {each("forty five days", "half a year")} from now.")
    == ["Dana|Pay|Which date?"]
  expect rows("Dana will pay by March 3, 1700.") == ["Dana|Pay|Wed, Mar 3"]
}

test "a count of several words asks for a day, and is replaced whole" {
  var counts: List<Text> = [
    "half a month",
    "2 weeks 3 days",
    "a hundred and ten days",
    "two hundred and twenty one days",
  ]
  for tens in "twenty thirty forty fifty sixty seventy eighty ninety".words() {
    counts += number_words[1..10].map(units => "{tens} {units} days")
  }

  link = each("from now", "later", "after the call", "before March 3")
  for count in counts {
    notes = "I'll call on Monday. Dana will pay {count} {link}."
    expect (notes, rows(notes)[1]) == (notes, "Dana|Pay|Which date?")
    expect picked(notes, 27, at: 1) == "I'll call on Monday. Dana will pay by January 27."
  }

  expect rows("Dana will pay in 2 weeks 3 days.") == ["Dana|Pay|Which date?"]
}
