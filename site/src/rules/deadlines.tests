import time
import ./calendar
import ./day_names
import ./helpers { rows, with_tom }
import ./meeting { Meeting }
import ./minutes

test "a count from a date that has just passed isn't a year late" {
  (phrase, due) = each(
    ("within 30 days of December 20", "Tue, Jan 19"),
    ("two weeks after January 4", "Mon, Jan 18"),
    ("two weeks after Monday, January 4", "Mon, Jan 18"),
    ("two days after December 20", "Wed, Dec 22"),
    ("a year after March 3", "Fri, Mar 3, 2028"),
    ("by January 4", "Tue, Jan 4, 2028"),
  )
  expect rows("Tom will pay {phrase}.") == ["Tom|Pay|{due}"]
}

// Looks for the date on each side of the meeting, a day at a time.
fn counted_slowly(meeting_day: Day, count: Int, is_named: fn(time.Date) -> Bool) -> Int {
  var last = meeting_day - 1, next = Int(meeting_day)
  while not is_named(calendar.date_of(last)) { last -= 1 }
  while not is_named(calendar.date_of(next)) { next += 1 }
  is_nearer = meeting_day - last < next - meeting_day
  if is_nearer and last + count >= meeting_day { last + count } else { next + count }
}

test "a count from a date with no year starts at the nearer, unless it would be overdue" (
  held_on: u16,
  distance: i16,
  count: u8,
) {
  named = Day(Int(held_on) + distance % 400)
  (date, month) = (calendar.date_of(named), day_names.month(named))
  (phrase, due) = each(
    (
      "{month} {date.day}",
      counted_slowly(held_on, count, it => it.month == date.month and it.day == date.day),
    ),
    ("the {date.day}th", counted_slowly(held_on, count, it => it.day == date.day)),
    (
      "the end of {month}",
      counted_slowly(held_on, count, it => it.month == date.month and it == it.with_day(31)),
    ),
  )
  notes =
    "Tom will pay {each("within # days of", "# days after").replace("#", "{count}")} {phrase}."
  held = Meeting { ..with_tom(notes), date: calendar.date_of(held_on) }
  expect minutes.read(held).actions[0].due == due
}

test "a recent date is checked against whatever else is said of the day" {
  (phrase, due) = each(
    ("two days after January 4", "Wed, Jan 6"),
    ("a day after January 4", "Wed, Jan 5, 2028"),
    ("the Monday after January 4", "Mon, Jan 11"),
    ("a month after the audit on December 20", "Wed, Jan 20"),
    ("two weeks after Tuesday, January 4", "Jan 4 is a Monday"),
    ("two weeks after January 4 (Jan 18)", "Mon, Jan 18"),
    ("two weeks after January 4 (Monday)", "Mon, Jan 18"),
    ("two weeks after January 4 (Jan 19)", "Which date?"),
    ("two weeks after January 4, 2028", "Tue, Jan 18, 2028"),
    ("two weeks after January 4 next year", "Tue, Jan 18, 2028"),
    ("two weeks after the 4th (Feb 18)", "Thu, Feb 18"),
    ("by January 4 (this week)", "Which date?"),
  )
  expect rows("Tom will pay {phrase}.") == ["Tom|Pay|{due}"]
}

test "of two dates that are as near, the next is used" {
  held = Meeting {
    ..with_tom("Tom will pay a year after January 1."),
    date: time.Date { year: 2028, month: 7, day: each(1, 2) },
  }

  due = minutes.read(held).actions[0].due else panic("it has a date")
  expect calendar.date_of(due).year == if held.date.day == 1 { 2029 } else { 2030 }
}
