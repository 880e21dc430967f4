import ./day_names
import ./helpers { picked, rows, with_tom }
import ./meeting { Meeting }
import ./minutes
import ./rewrite

// The day that the whole phrase names. January 6, 2027 is a Wednesday.
fn day(phrase: Str, held_on: Str = "2027-01-06") -> Text {
  all = words.split(phrase)
  found = day_at(all, 0) else return "not a day"
  if found.end != all.size { return "only part was read" }
  meeting = time.Date.parse(held_on) else panic("not a date")
  due = calendar.walk(meeting.day_number(), found.steps) else return "no such day"
  "{calendar.date_of(due)}"
}

test "today and tomorrow are the meeting's" {
  expect day(each("today", "this afternoon", "EOD", "5pm", "the end of the day")) == "2027-01-06"
  expect day(each("tomorrow", "tomorrow morning", "noon tomorrow")) == "2027-01-07"
}

test "Friday is the coming one, and next Friday is in next week" {
  expect day(each("Friday", "fri", "this Friday", "5 pm on Friday", "Friday at 9:30"))
    == "2027-01-08"
  expect day(each("next Friday", "Friday next week", "Friday of next week")) == "2027-01-15"
  expect day(each("Monday", "next Monday")) == "2027-01-11"
}

test "on a Friday, only this Friday is the same day" {
  expect day("this Friday", held_on: "2027-01-08") == "2027-01-08"
  expect day(each("Friday", "next Friday", "this coming Friday"), held_on: "2027-01-08")
    == "2027-01-15"
}

test "a period stands for its last day" {
  expect day(each("this week", "the end of the week", "EOW")) == "2027-01-08"
  expect day(each("next week", "end of next week")) == "2027-01-15"
  expect day(each("end of month", "this month", "EOM")) == "2027-01-31"
  expect day(each("next month", "the end of February")) == "2027-02-28"
  expect day("the end of February 2028") == "2028-02-29"
  expect day(each("next quarter", "end of Q2")) == "2027-06-30"
  expect day("the end of the year") == "2027-12-31"
  expect day(each("this quarter", "end of Q1")) == "2027-03-31"
  expect day("end of Q3") == "2027-09-30" and day("end of Q4") == "2027-12-31"
  expect day("next year") == "2028-12-31"
}

test "dates are read in either order" {
  expect day(
    each("March 3", "Mar 3rd", "3 March", "the 3rd of March", "2027-03-03", "Wed, March 3")
  ) == "2027-03-03"
  expect day(each("March 3, 2029", "3 March 2029")) == "2029-03-03"
  expect day("the 5th") == "2027-02-05"
  expect day("January 5") == "2028-01-05"
}

test "a date that contradicts itself isn't guessed at" {
  expect day(each("February 30", "Friday, March 3", "2027-13-01", "the 32nd")) == "no such day"
}

test "other numbers aren't days" {
  expect day(each("the 3rd floor", "the 3", "15", "may", "sun", "the week", "March 300"))
    == "not a day"
}

expect readings_of_slashed("15/1") == [:next_date(1, 15)]
expect readings_of_slashed("2/2/28") == [:exactly(2028, 2, 2)]
expect readings_of_slashed("3/4").size == 2

test "a weekday with its date is one deadline" {
  phrase = each("Friday 1/22", "Friday, 1/22", "Friday (Jan 22)", "Friday 22nd")
  notes = "Dana will send the budget by {phrase}. I'll review it two working days later."
  expect rows(notes) == ["Dana|Send the budget|Fri, Jan 22", "Alex|Review it|Tue, Jan 26"]
  expect picked(notes, 27) == notes.replace(phrase, "January 27")
  expect rows(picked(notes, 27))[1] == "Alex|Review it|Fri, Jan 29"
}

test "the date decides, unless it's on another weekday or could be two days" {
  (phrase, due) = each(
    ("next Friday (Jan 8)", "Fri, Jan 8"),
    ("Friday 1/21", "Jan 21 is a Thursday"),
    ("Friday 2/5", "Which date?"),
  )
  expect rows("Dana will send the budget by {phrase}.") == ["Dana|Send the budget|{due}"]
}

// A day this near is the next of its number, so "the 22nd" is enough to name it.
type DaysAhead = Int where 0 <= it < 28

// Each way to write a date, and whether it could be two days.
fn spellings(due: calendar.Day) -> List<(Text, Bool)> {
  (date, month) = (calendar.date_of(due), day_names.month(due))
  is_twofold = date.day <= 12 and date.day != date.month
  ordinal = match date.day {
    1 | 21 | 31 => "{date.day}st"
    2 | 22 => "{date.day}nd"
    3 | 23 => "{date.day}rd"
    else => "{date.day}th"
  }

  plain: List<Text> = [
    "{month[..3]} {date.day}", "{date.day} {month}", "the {ordinal} of {month}", "{date}", ordinal,
    "the {ordinal}", "{month} {ordinal}, {date.year}",
  ]
  slashed: List<Text> = ["{date.month}/{date.day}", "{date.day}/{date.month}/{date.year}"]
  plain.map(text => (text, false)) + slashed.map(text => (text, is_twofold))
}

test "any weekday beside any date is due on that date or not at all" (
  held: u16,
  ahead: DaysAhead,
  is_right: Bool,
  style: [u8; 3],
) {
  due = Int(held) + ahead
  weekday = helpers.pick(
    ["#", "next #", "this #", "# morning", "# next week", "5pm on #"],
    style[0],
  ).replace("#", day_names.weekday(if is_right { due } else { due + 1 }))
  joint =
    helpers.pick([" #", ", #", " (#)", " - #", " [#]", " # at noon", " (# at noon)"], style[1])
  sentence = helpers.pick(
    [
      "Dana will send it to Tom by #.",
      "Dana will send it by # to Tom.",
      "By #, Dana will send it to Tom.",
    ],
    style[2],
  )
  for (date, is_twofold) in spellings(due) {
    notes = sentence.replace("#", weekday + joint.replace("#", date))
    meeting = Meeting { ..with_tom(notes), date: calendar.date_of(held) }
    expected: calendar.Day? = if is_right and not is_twofold { due } else { none }
    expect (notes, minutes.read(meeting).actions.map(it => (it.title, it.due)))
      == (notes, [("Send it to Tom", expected)])
    has_year = date.contains("{calendar.date_of(due).year}")
    written = if has_year { day_names.with_year(due + 2) } else { day_names.plain(due + 2, held) }
    expect rewrite.rewrite(meeting, 0, :due(due + 2)) == sentence.replace("#", written)
  }
}

test "a weekday keeps its date, whatever is around them" {
  notes = each(
    "Dana will pay by Fri. Jan. 22.",
    "Dana will pay by Friday 22.",
    "Dana will pay by the Friday 1/22.",
    "Dana will pay by Friday the 22nd using the card.",
    "Dana will pay by 5pm on 1/22.",
    "Dana will pay on 1/22 by 5pm.",
    "By Friday 22 January, Dana and Tom will pay.",
    "I'll call, and by Friday (Jan 22) Dana will pay.",
    "I'll call, and by Friday, 1/22 Dana will pay.",
    "Dana will pay by Friday - Jan 22, I'll call.",
    "Dana will pay by Friday (Jan 22) as Tom will be checking.",
  )
  expect rows(notes)
      .filter(row => row != "Alex|Call|No deadline")
      .map(row => row.starts_with("Dana") and row.ends_with("|Fri, Jan 22"))
    == [true]
}

test "a number after a weekday needn't be its date" {
  rest = each("22 chairs", "3 of the chairs", "1/2 of the chairs", "the 2nd floor", "10 to 12")
  expect rows("Dana will book by Friday {rest}.") == ["Dana|Book {rest}|Fri, Jan 8"]
  expect rows("Dana will book by Friday (Jan 22 is too late).") == ["Dana|Book|Fri, Jan 8"]
  expect rows("Dana will move it to Friday (Jan 22).")
    == ["Dana|Move it to Friday (Jan 22)|No deadline"]
}

test "a weekday is known by its whole name and its usual short forms" {
  for number, name in day_names.weekdays {
    expect weekday_at(words.split(name), 0) == number + 1
    expect weekday_at(words.split(name[..3]), 0) == number + 1
  }

  expect day(each("Tues 1/19", "Tue 1/19")) == "2027-01-19"
  expect day(each("Thur 1/21", "Thurs 1/21")) == "2027-01-21"
  expect rows("Dana will pay by Weds Jan 21.") == ["Dana|Pay|Jan 21 is a Thursday"]
}

test "Frida isn't Friday, and Marc isn't March" {
  name = each("Frida", "Marc")
  expect rows("Dana will get it signed by {name}.") == ["Dana|Get it signed by {name}|No deadline"]
  expect rows("{name} will pay by Sept 3.") == ["Unassigned|Pay|Fri, Sep 3"]
}
