// The calendar arithmetic behind deadlines. Nothing here knows what day it is now.
import time

// A day is a count from January 1, 1970, so that "two days later" is plain addition.
pub type Day = time.DayNumber

// Monday is 1, and Sunday is 7.
pub type Weekday = Int where 1 <= it <= 7

// No phrase can move a date by more days than the calendar has.
pub type Amount = Int where -4_000_000 <= it <= 4_000_000

pub const friday = 5

pub const sunday = 7

// One move along the calendar. A deadline is a few of these, so "two days before March 3" is
// `next_date(3, 3)` and then `days(-2)`.
pub type Step =
  | days(Amount)
  | working_days(Amount)
  | months(Amount)
  | on_or_after(Weekday)
  | in_next_week(Weekday)
  | must_be(Weekday)
  | end_of_period(months: time.Month)
  | end_of_month(time.Month)
  | next_day_of_month(Int)
  | next_date(month: Int, day: Int)
  | exactly(year: Int, month: Int, day: Int)

pub fn date_of(day: Day) -> time.Date { time.Date.from_day_number(day) }

// Day 0 was a Thursday.
pub fn weekday_of(day: Day) -> Weekday {
  claim result == date_of(day).weekday()

  (day + 3).floor_mod(7) + 1
}

pub fn monday_of(day: Day) -> Int { day - weekday_of(day) + 1 }

pub fn is_weekend(day: Day) -> Bool { weekday_of(day) > friday }

// Returns none if the steps lead to a day that doesn't exist, such as February 30.
pub fn walk(from: Day, steps: [Step]) -> Day? {
  claim every to: Day { (result == to) == leads(steps, from, to) }
  claim if result is some(to) and last_weekday(steps) is some(weekday) { weekday_of(to) == weekday }

  var day = from
  for at, step in steps {
    invariant every to: Day { (day == to) == leads(steps[..at], from, to) }

    proof no_way_round(steps, at + 1, from)
    day = try step.taken_from(day)
  }

  day
}

// Whether the steps, taken in order, lead from the one day to the other.
pub spec fn leads(steps: [Step], from: Day, to: Day) -> Bool {
  last = steps.last() else return to == from
  any between: Day {
    leads(steps[..steps.size - 1], from, between) and last.leads(between, to)
  }
}

// The weekday that the last step names.
pub spec fn last_weekday(steps: [Step]) -> Weekday? {
  match try steps.last() {
    :on_or_after(weekday) | :in_next_week(weekday) | :must_be(weekday) => weekday
    else => none
  }
}

// "Friday 1/22" is January 22 if that's a Friday, and otherwise no day at all.
pub proof fn a_weekday_only_checks_its_date(date: [Step], weekday: Weekday, from: Day, to: Day) {
  claim leads(date + [:must_be(weekday)], from, to)
    == (leads(date, from, to) and date_of(to).weekday() == weekday)
}

// A date with its year is the same day, wherever it's counted from.
pub proof fn a_full_date_stays_put(steps: [Step], from: Day) {
  claim if steps is [:exactly(_, _, _)] {
    every other: Day { walk(other, steps) == walk(from, steps) }
  }
}

// If the first few steps lead nowhere, then so do all of them.
proof fn no_way_round(steps: [Step], count: Int, from: Day) {
  require 0 <= count <= steps.size
  claim if every to: Day { not leads(steps[..count], from, to) } {
    every to: Day { not leads(steps, from, to) }
  }

  if count < steps.size { no_way_round(steps[..steps.size - 1], count, from) }
}

// The date that some steps reach, if it's on another weekday than they say, as in "Friday 1/21".
pub fn misnamed_day(from: Day, steps: [Step]) -> Day? {
  check = try steps.find_where(step => step is :must_be(_))
  day = try walk(from, steps[..check])
  if steps[check].taken_from(day) is none { day } else { none }
}

// If the steps count from a date with no year, such as "December 20", the last such day before
// `from`. It's none unless that's nearer than the next one, and the count from it reaches `from`.
pub fn recent_start(from: Day, steps: [Step]) -> Day? {
  claim if result is some(start) {
    start < from and steps[0].leads(start, start) and every next: Day {
      if steps[0].leads(from, next) { from - start < next - from }
    }
  }

  date = try steps.first()
  if date is not :next_date(_, _) | :next_day_of_month(_) | :end_of_month(_) { return none }
  wait = (try date.taken_from(from)) - from
  var last: Day? = none, earliest = from - wait + 1
  while Day.of(earliest) is some(day) and date.taken_from(day) is some(found) and found < from {
    invariant earliest > from - wait and if last is some(it) { it > from - wait }

    (last, earliest) = (found, found + 1)
  }

  // A weekday only checks its date, so a wrong one doesn't choose another year.
  start = try last
  if (try walk(start, steps.filter(step => step is not :must_be(_)))) >= from {
    start
  } else {
    none
  }
}

fn Step.taken_from(self, from: Day) -> Day? {
  claim if result is some(day) { @leads(from, day) }
  claim every day: Day {
    if @leads(from, day) { result == day }
  }

  date = date_of(from)
  match self {
    :days(count) => Day.of(from + count)
    :working_days(count) => Day.of(plus_working_days(from, count))
    :months(count) => date.plus_months(count)?.day_number()
    :on_or_after(weekday) => Day.of(on_or_after(from, weekday))
    :in_next_week(weekday) => Day.of(in_next_week(from, weekday))
    :must_be(weekday) => if weekday_of(from) == weekday { from } else { none }
    :end_of_period(months) => last_day(date.year, date.month.ceil_div(months) * months)
    :end_of_month(month) =>
      last_day(if month < date.month { date.year + 1 } else { date.year }, month)
    :next_day_of_month(day) => next_day_of_month(from, day)
    :next_date(month, day) => next_date(from, month, day)
    :exactly(year, month, day) => time.Date.of(year, month, day)?.day_number()
  }
}

// What each step means, without saying how to work it out.
spec fn Step.leads(self, from: Day, to: Day) -> Bool {
  (start, date) = (date_of(from), date_of(to))
  months_on = (date.year - start.year) * 12 + date.month - start.month
  last = time.month_length(date.year, date.month)
  match self {
    :days(count) => to == from + count
    :working_days(0) => to == from
    :working_days(count) if count > 0 =>
      date.weekday() <= 5 and working_days_in(from + 1, to + 1) == count
    :working_days(count) => date.weekday() <= 5 and working_days_in(to, from) == -count
    :months(count) => months_on == count and date.day == min(start.day, last)
    :on_or_after(weekday) => date.weekday() == weekday and 0 <= to - from < 7
    :in_next_week(weekday) =>
      date.weekday() == weekday and 0 < to - (from + 7 - start.weekday()) <= 7
    :must_be(weekday) => date.weekday() == weekday and to == from
    :end_of_period(months) =>
      date.day == last and date.month % months == 0 and 0 <= months_on < months
    :end_of_month(month) => date.day == last and date.month == month and 0 <= months_on < 12
    :next_day_of_month(day) => to >= from and date.day == day and every sooner: time.Date {
      if from <= sooner.day_number() < to { sooner.day != day }
    }
    :next_date(month, day) => to >= from
      and date.month == month
      and date.day == day
      and every sooner: time.Date {
        if from <= sooner.day_number() < to { sooner.month != month or sooner.day != day }
      }
    :exactly(year, month, day) => date.year == year and date.month == month and date.day == day
  }
}

fn on_or_after(from: Day, weekday: Weekday) -> Int {
  claim from <= result < from + 7
  claim if Day.of(result) is some(day) { weekday_of(day) == weekday }

  from + (weekday - weekday_of(from)).floor_mod(7)
}

fn in_next_week(from: Day, weekday: Weekday) -> Int {
  claim from < result < from + 14
  claim if Day.of(result) is some(day) {
    weekday_of(day) == weekday and monday_of(day) == monday_of(from) + 7
  }

  monday_of(from) + 6 + weekday
}

fn plus_working_days(from: Day, count: Amount) -> Int {
  claim if count != 0 and Day.of(result) is some(day) { not is_weekend(day) }
  claim (result > from) == (count > 0) and (result < from) == (count < 0)

  // The day that's reached is counted, and the day that it's counted from isn't.
  claim if count > 0 { working_days_in(from + 1, result + 1) == count }
  claim if count < 0 { working_days_in(result, from) == -count }

  if count == 0 { return from }

  // From a weekend, count forward as if from Friday, and backward as if from Monday.
  place = min(weekday_of(from) - 1, if count > 0 { 4 } else { 5 }) + count
  monday_of(from) + place.floor_div(5) * 7 + place.floor_mod(5)
}

// Counts the Mondays to Fridays from `start` up to `end`, one by one.
spec fn working_days_in(start: Int, end: Int) -> Int {
  decreases max(end - start, 0)
  claim if start <= end {
    result == working_days_before(end) - working_days_before(start)
  }

  if end <= start { return 0 }
  working_days_in(start, end - 1) + Int((end - 1 - first_monday).floor_mod(7) < 5)
}

// January 5, 1970.
const first_monday = 4

// The same count from `first_monday`, by whole weeks. It only serves the proof.
spec fn working_days_before(day: Int) -> Int {
  (day - first_monday).floor_div(7) * 5 + min((day - first_monday).floor_mod(7), 5)
}

fn last_day(year: Int, month: Int) -> Day? {
  (try time.Date.of(year, month, 1)).with_day(31).day_number()
}

fn next_day_of_month(from: Day, day: Int) -> Day? {
  claim if result is some(found) { found >= from and date_of(found).day == day }

  // No such day is passed over, so there's none only if the calendar has no more of them.
  claim every date: time.Date {
    if date.day == day and date.day_number() >= from {
      result is some(found) and found <= date.day_number()
    }
  }

  for months in 0..=2 {
    month = try date_of(from).plus_months(months)
    found = time.Date.of(month.year, month.month, day) else continue
    if found.day_number() >= from { return found.day_number() }
  }

  none
}

fn next_date(from: Day, month: Int, day: Int) -> Day? {
  claim if result is some(found) {
    found >= from and date_of(found).month == month and date_of(found).day == day
  }

  // No such day is passed over, so there's none only if the calendar has no more of them.
  claim every date: time.Date {
    if date.month == month and date.day == day and date.day_number() >= from {
      result is some(found) and found <= date.day_number()
    }
  }

  // February 29 can be eight years away.
  for years in 0..=8 {
    found = time.Date.of(date_of(from).year + years, month, day) else continue
    if found.day_number() >= from { return found.day_number() }
  }

  none
}
