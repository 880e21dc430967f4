import time
import ./calendar { Amount }
import ./day_names
import ./deadline_choice { found_in }
import ./helpers { picked, rows, with_tom }
import ./lengths { number_words }
import ./meeting { Meeting }
import ./minutes

fn means(phrase: Str, anchor: Str, steps: List<Step>) -> Bool {
  found_in("send it {phrase}") == some((Text(phrase), Text(anchor), steps))
}

test "lengths of time count from the meeting" {
  expect means(
    each("in two weeks", "within 14 days", "in a fortnight's time", "two weeks from now"),
    "meeting",
    [:days(14)],
  )
  expect means("within the next week", "meeting", [:days(7)])
  expect means("three working days after the meeting", "meeting", [:working_days(3)])
  expect means("by the day after tomorrow", "meeting", [:days(1), :days(1)])
  expect means("two days before the launch on March 3", "meeting", [:next_date(3, 3), :days(-2)])
  expect means("no later than tomorrow at the latest", "meeting", [:days(1)])
  expect means("in March", "meeting", [:end_of_month(3)])
  expect rows("Dana will pay by the week after next.") == ["Dana|Pay|Fri, Jan 22"]
}

test "every count of every unit goes the right way" {
  (unit, days, months) = each(("days", 1, 0), ("weeks", 7, 0), ("months", 0, 1), ("years", 0, 12))
  (link, sign) = each(("after", 1), ("from", 1), ("before", -1), ("ahead of", -1), ("prior to", -1))
  spelled = "one two three four five six seven eight nine ten eleven twelve thirteen fourteen fifteen twenty thirty 45"
  counts = List.filled_by(15, at => at + 1) + [20, 30, 45]
  for at, word in spelled.words().list() {
    count = sign * counts[at]
    step: Step = if days > 0 {
      :days(Amount(count * days))
    } else {
      :months(Amount(count * months))
    }

    expect means("{word} {unit} {link} the launch", "the launch", [step])
    expect means("{word} business days {link} the launch", "the launch", [
      :working_days(Amount(count)),
    ])
  }
}

test "later and earlier count from the action before" {
  expect means(each("two days later", "a couple of days after that"), "previous", [:days(2)])
  expect means(each("the next day", "the day after", "the next morning"), "previous", [:days(1)])
  expect means("a week earlier", "previous", [:days(-7)])
  expect means("by the following Monday", "previous", [:days(1), :on_or_after(1)])
  expect means(each("the same day", "after that"), "previous", [])
}

test "a deadline can name the task that it waits for" {
  expect means("a week after Dana sends the budget", "Dana sends the budget", [:days(7)])
  expect means("the day before the launch", "the launch", [:days(-1)])
  expect means("within a month of the audit", "the audit", [:months(1)])
  expect means("once the budget is sent", "the budget is sent", [])
}

test "3/4 could be in March or in April" {
  expect means("by 3/4", "unclear", [])
  expect means("by 13/4", "meeting", [:next_date(4, 13)])
}

test "a wording that's only partly known gets no date, and is replaced whole" {
  phrase = each("by the 15th of next month", "by the first Monday in March", "a week on Friday")
  notes = "Dana will send the budget {phrase}."
  expect rows(notes) == ["Dana|Send the budget|Which date?"]
  expect picked(notes, 27) == "Dana will send the budget by January 27."
}

// Wordings that are built of several parts, each with the day that it means if it means just one.
fn long_wordings() -> List<(Text, Text?)> {
  var all = List<(Text, Text?)>()
  for month in ["of next month", "next month", "in February", "of February", "in Feb 2027"] {
    for (part, due) in [
      ("the 15th", "Mon, Feb 15"),
      ("15th", "Mon, Feb 15"),
      ("Monday the 15th", "Mon, Feb 15"),
      ("the first Monday", "Mon, Feb 1"),
      ("the 2nd Tuesday", "Tue, Feb 9"),
      ("the last Friday", "Fri, Feb 26"),
      ("the first week", "Fri, Feb 5"),
      ("the end of the second week", "Fri, Feb 12"),
      ("the last working day", "Fri, Feb 26"),
    ] {
      all.push(("{part} {month}", due))
    }
  }

  for (phrase, due) in [
    ("a week on Friday", "Fri, Jan 15"),
    ("two weeks tomorrow", "Thu, Jan 21"),
    ("Friday week", "Fri, Jan 15"),
    ("Friday after next", "Fri, Jan 22"),
    ("Tuesday the week after next", "Tue, Jan 19"),
    ("Friday in the first week of March", "Fri, Mar 5"),
    ("Monday of the week of Feb 8", "Mon, Feb 8"),
    ("Friday in two weeks", "Fri, Jan 22"),
    ("next month on the 15th", "Mon, Feb 15"),
    ("next week by Tuesday", "Tue, Jan 12"),
    ("March 3 next year", "Fri, Mar 3, 2028"),
    ("March third", "Wed, Mar 3"),
    ("the twenty-second of March", "Mon, Mar 22"),
    ("Friday the twenty-second", "Fri, Jan 22"),
    ("Friday 22-Jan", "Fri, Jan 22"),
    ("Friday 22.01.2027", "Fri, Jan 22"),
    ("Friday (i.e. the 22nd)", "Fri, Jan 22"),
    ("Friday at 3, Jan 22", "Fri, Jan 22"),
    ("the Friday before March 3", "Fri, Feb 26"),
    ("the first Monday after March 3", "Mon, Mar 8"),
    ("the start of next month", "Mon, Feb 1"),
    ("the end of the month after next", "Wed, Mar 31"),
    ("a week and two days from now", "Fri, Jan 15"),
    ("a week from Friday (Jan 15)", "Fri, Jan 15"),
    ("5pm EST on Friday", "Fri, Jan 8"),
    ("noon London time on Friday", "Fri, Jan 8"),
    ("twenty one days from now", "Wed, Jan 27"),
    ("Monday after March 3", "Mon, Mar 8"),
    ("next month by the 15th", "Mon, Feb 15"),
    ("March 3 in 2028", "Fri, Mar 3, 2028"),
    ("the twenty second of March", "Mon, Mar 22"),
  ] {
    all.push((phrase, due))
  }

  for phrase in [
    "tomorrow, January 8", "Friday 22nd (Jan 29)", "March 3 or 4", "March 3-5",
    "Monday/Tuesday", "Monday, Tuesday or Wednesday", "mid next week", "two or three days from now",
    "mid-March", "mid March", "early March", "Monday and Tuesday",
  ] {
    all.push((phrase, none))
  }

  all
}

test "a long wording is due on its own day or asks for one, wherever it's written" {
  sentence = each(
    "Dana will send it to Tom by #.",
    "Dana will send it by # to Tom.",
    "Dana will send it to Tom (by #).",
    "By #, Dana will send it to Tom.",
  )
  ending = each("", " at noon", " at the latest")
  for (phrase, meant) in long_wordings() {
    notes = sentence.replace("#", phrase + ending)
    is_read = meant is some(due) and rows(notes) == ["Dana|Send it to Tom|{due}"]
    if not is_read {
      expect (notes, rows(notes)) == (notes, ["Dana|Send it to Tom|Which date?"])
    }

    year = if phrase.contains("2027") or phrase.contains("2028") { ", 2027" } else { "" }
    expect picked(notes, 27) == sentence.replace("#", "January 27{year}")
  }
}

test "a time after a day belongs to that day" {
  expect rows("Dana will call on Friday{each(" before noon", ", by 5pm")}.")
    == ["Dana|Call|Fri, Jan 8"]
}

test "a day that's named twice is due if the two agree" {
  (phrase, due) = each(
    ("tomorrow (Jan 7)", "Thu, Jan 7"),
    ("tomorrow (Jan 8)", "Which date?"),
    ("tomorrow, Thursday", "Thu, Jan 7"),
    ("in two weeks, on 1/20", "Wed, Jan 20"),
    ("in two weeks on Friday", "Which date?"),
    ("by 1/22 (Fri)", "Fri, Jan 22"),
    ("by Jan 21 (Friday)", "Jan 21 is a Thursday"),
    ("by the end of the week (Friday)", "Fri, Jan 8"),
    ("by Thursday this week", "Thu, Jan 7"),
    ("by the Friday of next week", "Fri, Jan 15"),
    ("by Monday this week", "Which date?"),
    ("by the 15th of this month", "Fri, Jan 15"),
    ("by the 5th of next month", "Fri, Feb 5"),
    ("by Jan 12 (next week)", "Tue, Jan 12"),
    ("by the 5th of this month", "Which date?"),
  )
  expect rows("Dana will pay {phrase}.") == ["Dana|Pay|{due}"]
  expect picked("Dana will pay {phrase}.", 27) == "Dana will pay by January 27."
}

test "a due date comes neither from half of a count nor from a number beside it" {
  expect rows("Dana will pay {each("forty five days", "half a year")} from now.")
    == ["Dana|Pay|Which date?"]
  expect rows("Dana will pay by March 3, 1700.") == ["Dana|Pay|Wed, Mar 3"]
}

test "a count of several words asks for a day, and is replaced whole" {
  var counts: List<Text> = [
    "half a month",
    "2 weeks 3 days",
    "a hundred and ten days",
    "two hundred and twenty one days",
  ]
  for tens in "twenty thirty forty fifty sixty seventy eighty ninety".words() {
    counts += number_words[1..10].map(units => "{tens} {units} days")
  }

  link = each("from now", "later", "after the call", "before March 3")
  for count in counts {
    notes = "I'll call on Monday. Dana will pay {count} {link}."
    expect (notes, rows(notes)[1]) == (notes, "Dana|Pay|Which date?")
    expect picked(notes, 27, at: 1) == "I'll call on Monday. Dana will pay by January 27."
  }

  expect rows("Dana will pay in 2 weeks 3 days.") == ["Dana|Pay|Which date?"]
}

test "an office hour or an amount after a date isn't its year" {
  (date, due) = each(("March 3", "Mar 3"), ("3 March,", "Mar 3"), ("the end of March", "Mar 31"))
  for number in List.filled_by(12, hour => "{(hour + 7).zero_pad(2)}30")
      + ["1500 cards", "5000 cards"] {
    expect rows("Dana will print by {date} {number}.")[0].ends_with(due)
  }
}

test "the end of a day is that day" {
  (day, due) =
    each(("Friday", "Fri, Jan 8"), ("tomorrow", "Thu, Jan 7"), ("the next day", "Tue, Jan 12"))
  notes = "I'll call on Monday. Dana will pay by {each("end of", "the end of")} {day}."
  expect rows(notes)[1] == "Dana|Pay|{due}"
}

test "a count from a date that has just passed isn't a year late" {
  (phrase, due) = each(
    ("within 30 days of December 20", "Tue, Jan 19"),
    ("two weeks after January 4", "Mon, Jan 18"),
    ("two weeks after Monday, January 4", "Mon, Jan 18"),
    ("two days after December 20", "Wed, Dec 22"),
    ("a year after March 3", "Fri, Mar 3, 2028"),
    ("by January 4", "Tue, Jan 4, 2028"),
  )
  expect rows("Tom will pay {phrase}.") == ["Tom|Pay|{due}"]
}

// Looks for the date on each side of the meeting, a day at a time.
fn counted_slowly(meeting_day: Day, count: Int, is_named: fn(time.Date) -> Bool) -> Int {
  var last = meeting_day - 1, next = Int(meeting_day)
  while not is_named(calendar.date_of(last)) { last -= 1 }
  while not is_named(calendar.date_of(next)) { next += 1 }
  is_nearer = meeting_day - last < next - meeting_day
  if is_nearer and last + count >= meeting_day { last + count } else { next + count }
}

test "a count from a date with no year starts at the nearer, unless it would be overdue" (
  held_on: u16,
  distance: i16,
  count: u8,
) {
  named = Day(Int(held_on) + distance % 400)
  (date, month) = (calendar.date_of(named), day_names.month(named))
  (phrase, due) = each(
    (
      "{month} {date.day}",
      counted_slowly(held_on, count, it => it.month == date.month and it.day == date.day),
    ),
    ("the {date.day}th", counted_slowly(held_on, count, it => it.day == date.day)),
    (
      "the end of {month}",
      counted_slowly(held_on, count, it => it.month == date.month and it == it.with_day(31)),
    ),
  )
  notes =
    "Tom will pay {each("within # days of", "# days after").replace("#", "{count}")} {phrase}."
  held = Meeting { ..with_tom(notes), date: calendar.date_of(held_on) }
  expect minutes.read(held).actions[0].due == due
}

test "a recent date is checked against whatever else is said of the day" {
  (phrase, due) = each(
    ("two days after January 4", "Wed, Jan 6"),
    ("a day after January 4", "Wed, Jan 5, 2028"),
    ("the Monday after January 4", "Mon, Jan 11"),
    ("a month after the audit on December 20", "Wed, Jan 20"),
    ("two weeks after Tuesday, January 4", "Jan 4 is a Monday"),
    ("two weeks after January 4 (Jan 18)", "Mon, Jan 18"),
    ("two weeks after January 4 (Monday)", "Mon, Jan 18"),
    ("two weeks after January 4 (Jan 19)", "Which date?"),
    ("two weeks after January 4, 2028", "Tue, Jan 18, 2028"),
    ("two weeks after January 4 next year", "Tue, Jan 18, 2028"),
    ("two weeks after the 4th (Feb 18)", "Thu, Feb 18"),
    ("by January 4 (this week)", "Which date?"),
  )
  expect rows("Tom will pay {phrase}.") == ["Tom|Pay|{due}"]
}

test "of two dates that are as near, the next is used" {
  held = Meeting {
    ..with_tom("Tom will pay a year after January 1."),
    date: time.Date { year: 2028, month: 7, day: each(1, 2) },
  }

  due = minutes.read(held).actions[0].due else panic("it has a date")
  expect calendar.date_of(due).year == if held.date.day == 1 { 2029 } else { 2030 }
}

test "early next week isn't its Friday" {
  phrase = each(
    "early next week",
    "early this week",
    "early next month",
    "before next week",
    "before next month",
    "before next week's meeting",
    "two days before next month",
    "early in the week",
  )
  notes = "Dana will send the budget {phrase}."
  expect rows(notes) == ["Dana|Send the budget|Which date?"]
  expect picked(notes, 12) == "Dana will send the budget by January 12."
}

test "early or before still has a date if a day is named" {
  (notes, due) = each(
    ("Early next week, Dana will pay on Tuesday.", "Tue, Jan 12"),
    ("Early next month, Dana will pay on the 2nd.", "Tue, Feb 2"),
    ("Dana will pay early next week on Tuesday.", "Tue, Jan 12"),
    ("Dana will pay before the end of next week.", "Fri, Jan 15"),
    ("Dana will pay before this month's end.", "Sun, Jan 31"),
    ("Dana will pay on or before next week.", "Fri, Jan 15"),
    ("Dana will pay late next week.", "Fri, Jan 15"),
    ("Dana will pay before Friday.", "Fri, Jan 8"),
    ("Dana will pay before next Friday.", "Fri, Jan 15"),
    ("Dana will pay before March 3.", "Wed, Mar 3"),
    ("Dana will pay early tomorrow.", "Thu, Jan 7"),
  )
  expect rows(notes) == ["Dana|Pay|{due}"]
  expect rows("Dana will pay by or before next week.")[0].ends_with("|Fri, Jan 15")
}

test "early or before with any whole period asks for a day, and is replaced whole" {
  sentence = each(
    "Dana will send it to Tom #.",
    "Dana will send it # to Tom.",
    "Dana will send it to Tom (# at the latest).",
    "Budget: #, Dana will send it to Tom.",
  )
  var periods: List<Text> = [
    "the week after next",
    "the following month",
    "March",
    "May 2028",
    "Q2",
  ]
  for unit in ["week", "month", "quarter", "year"] { periods += ["this {unit}", "next {unit}"] }
  opener = each("early", "early in", "by early", "before")
  for period in periods {
    notes = "I'll call today.\n{sentence.replace("#", "{opener} {period}")}"
    expect (notes, rows(notes)[1]) == (notes, "Dana|Send it to Tom|Which date?")
    year = if period == "May 2028" { ", 2027" } else { "" }
    expect picked(notes, 12, at: 1)
      == "I'll call today.\n{sentence.replace("#", "by January 12{year}").replace(" at the latest", "")}"
  }
}

test "an early month that only describes something stays in the task" {
  task =
    each("Check the early March figures", "Move it to early March", "File what came before March")
  expect rows("Dana will {task} by Friday.") == ["Dana|{task}|Fri, Jan 8"]
  expect rows("Dana will move it to early March.") == ["Dana|Move it to early March|No deadline"]
}

// The promise's row, the notes once a day is picked for it, and the follow-up's lines.
fn effects_of(promise: Str) -> (Text, Text, List<Text>) {
  notes = "Next meeting: January 20\nTom will launch the site on January 28.\n{promise}"
  carried = helpers.followed(with_tom(notes))
  lines = helpers.lines_of(carried).map(line => line.lower_ascii().replace("at least ", ""))
  (rows(notes)[1], picked(notes, 12, at: 1), lines)
}

test "at least changes nothing in front of any count that ends in before" {
  sentence = each(
    "Dana will send it to Tom #.",
    "Dana will send it # to Tom.",
    "Dana will send it to Tom (#).",
    "Dana will send it to Tom by #.",
    "Dana will send it to Tom, due #.",
    "Budget: #, Dana will send it to Tom.",
  )
  count = each(
    "a week",
    "2 days",
    "the day",
    "three working days",
    "a couple of days",
    "48 hours",
    "a month",
    "two or three working days",
    "forty five days",
  )
  for base in ["the next meeting", "March 3", "Friday", "the launch", "the audit", "next month"] {
    notes = sentence.replace("#", "at least {count} before {base}")
    expect (notes, effects_of(notes)) == (notes, effects_of(notes.replace("at least ", "")))
  }
}

test "at least stays in the task anywhere else" {
  (task, deadline) = each(
    ("Order at least 20 chairs", "a week before March 3"),
    ("Order at least 20", "before Friday"),
    ("Book at least two days", "by Friday"),
    ("Call at least", "two days after March 3"),
    ("Call at least", "by Friday"),
  )
  expect rows("Dana will {task} {deadline}.")[0].starts_with("Dana|{task}|")
}
