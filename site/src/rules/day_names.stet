// Days as people write them. The notes are in English, so these are too.
import time
import ./calendar { Day, date_of, weekday_of }

pub const weekdays: [Str; 7] = [
  "Monday", "Tuesday", "Wednesday", "Thursday", "Friday", "Saturday", "Sunday",
]

// As in "Fri, Jan 15". The year is added if it isn't that of `seen_from`.
pub fn short(day: Day, seen_from: Day) -> Text {
  "{weekday(day)[..3]}, {short_date(day, seen_from)}"
}

// The same without its weekday.
pub fn short_date(day: Day, seen_from: Day) -> Text {
  "{month(day)[..3]} {date_of(day).day}{year_if_other(day, seen_from)}"
}

// As in "January 15". The year is added if it isn't that of `seen_from`.
pub fn plain(day: Day, seen_from: Day) -> Text {
  "{month(day)} {date_of(day).day}{year_if_other(day, seen_from)}"
}

// As in "January 15, 2027".
pub fn with_year(day: Day) -> Text { "{month(day)} {date_of(day).day}, {date_of(day).year}" }

// Ways to write a day that mean it in any meeting. A year before 1900 is only read in the second.
pub fn pinned(day: Day) -> List<Text> { [with_year(day), "{date_of(day)}"] }

// As in "Friday, January 15, 2027".
pub fn full(day: Day) -> Text { "{weekday(day)}, {with_year(day)}" }

pub fn weekday(day: Day) -> Text { weekdays[weekday_of(day) - 1] }

pub fn month(day: Day) -> Text { time.month_names[date_of(day).month - 1] }

fn year_if_other(day: Day, seen_from: Day) -> Text {
  year = date_of(day).year
  if year == date_of(seen_from).year { "" } else { ", {year}" }
}

expect short(0, 5) == "Thu, Jan 1"
expect plain(365, 5) == "January 1, 1971"
expect full(33) == "Tuesday, February 3, 1970"
