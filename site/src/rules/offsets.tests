import ./calendar { Amount }
import ./deadline_choice { found_in }
import ./helpers { picked, rows, with_tom }

pub fn means(phrase: Str, anchor: Str, steps: List<Step>) -> Bool {
  found_in("send it {phrase}") == some((Text(phrase), Text(anchor), steps))
}

test "lengths of time count from the meeting" {
  expect means(
    each("in two weeks", "within 14 days", "in a fortnight's time", "two weeks from now"),
    "meeting",
    [:days(14)],
  )
  expect means("within the next week", "meeting", [:days(7)])
  expect means("three working days after the meeting", "meeting", [:working_days(3)])
  expect means("by the day after tomorrow", "meeting", [:days(1), :days(1)])
  expect means("two days before the launch on March 3", "meeting", [:next_date(3, 3), :days(-2)])
  expect means("no later than tomorrow at the latest", "meeting", [:days(1)])
  expect means("in March", "meeting", [:end_of_month(3)])
  expect rows("Dana will pay by the week after next.") == ["Dana|Pay|Fri, Jan 22"]
}

test "every count of every unit goes the right way" {
  (unit, days, months) = each(("days", 1, 0), ("weeks", 7, 0), ("months", 0, 1), ("years", 0, 12))
  (link, sign) = each(("after", 1), ("from", 1), ("before", -1), ("ahead of", -1), ("prior to", -1))
  spelled = "one two three four five six seven eight nine ten eleven twelve thirteen fourteen fifteen twenty thirty 45"
  counts = List.filled_by(15, at => at + 1) + [20, 30, 45]
  for at, word in spelled.words().list() {
    count = sign * counts[at]
    step: Step = if days > 0 {
      :days(Amount(count * days))
    } else {
      :months(Amount(count * months))
    }

    expect means("{word} {unit} {link} the launch", "the launch", [step])
    expect means("{word} business days {link} the launch", "the launch", [
      :working_days(Amount(count)),
    ])
  }
}

test "later and earlier count from the action before" {
  expect means(each("two days later", "a couple of days after that"), "previous", [:days(2)])
  expect means(each("the next day", "the day after", "the next morning"), "previous", [:days(1)])
  expect means("a week earlier", "previous", [:days(-7)])
  expect means("by the following Monday", "previous", [:days(1), :on_or_after(1)])
  expect means(each("the same day", "after that"), "previous", [])
}

test "a deadline can name the task that it waits for" {
  expect means("a week after Dana sends the budget", "Dana sends the budget", [:days(7)])
  expect means("the day before the launch", "the launch", [:days(-1)])
  expect means("within a month of the audit", "the audit", [:months(1)])
  expect means("once the budget is sent", "the budget is sent", [])
}

// The promise's row, the notes once a day is picked for it, and the follow-up's lines.
fn effects_of(promise: Str) -> (Text, Text, List<Text>) {
  notes = "Next meeting: January 20\nTom will launch the site on January 28.\n{promise}"
  carried = helpers.followed(with_tom(notes))
  lines = helpers.lines_of(carried).map(line => line.lower_ascii().replace("at least ", ""))
  (rows(notes)[1], picked(notes, 12, at: 1), lines)
}

test "at least changes nothing in front of any count that ends in before" {
  sentence = each(
    "Dana will send it to Tom #.",
    "Dana will send it # to Tom.",
    "Dana will send it to Tom (#).",
    "Dana will send it to Tom by #.",
    "Dana will send it to Tom, due #.",
    "Budget: #, Dana will send it to Tom.",
  )
  count = each(
    "a week",
    "2 days",
    "the day",
    "three working days",
    "a couple of days",
    "48 hours",
    "a month",
    "two or three working days",
    "forty five days",
  )
  for base in ["the next meeting", "March 3", "Friday", "the launch", "the audit", "next month"] {
    notes = sentence.replace("#", "at least {count} before {base}")
    expect (notes, effects_of(notes)) == (notes, effects_of(notes.replace("at least ", "")))
  }
}

test "at least stays in the task anywhere else" {
  (task, deadline) = each(
    ("Order at least 20 chairs", "a week before March 3"),
    ("Order at least 20", "before Friday"),
    ("Book at least two days", "by Friday"),
    ("Call at least", "two days after March 3"),
    ("Call at least", "by Friday"),
  )
  expect rows("Dana will {task} {deadline}.")[0].starts_with("Dana|{task}|")
}
