fn walked(from: Str, steps: [Step]) -> Text {
  start = time.Date.parse(from) else panic("not a date")
  if walk(start.day_number(), steps) is some(day) { "{date_of(day)}" } else { "none" }
}

test "weekdays agree with the standard calendar" (day: Day) {
  expect weekday_of(day) == date_of(day).weekday()
}

test "working days match counting them one by one" (start: u16, count: i8) {
  direction = if count < 0 { -1 } else { 1 }
  var day = Int(start)
  for _ in 0..Int(count).abs() {
    day += direction
    while date_of(day).weekday() > 5 { day += direction }
  }

  expect plus_working_days(start, count) == day
}

test "a week runs from Monday to Sunday" {
  expect walked("2027-01-04", [:in_next_week(friday)]) == "2027-01-15"
  expect walked("2027-01-10", [:in_next_week(friday)]) == "2027-01-15"
  expect walked("2027-01-11", [:in_next_week(friday)]) == "2027-01-22"
}

test "months have their own lengths" {
  expect walked("2027-01-31", [:months(1)]) == "2027-02-28"
  expect walked("2028-02-02", [:end_of_period(1)]) == "2028-02-29"
  expect walked("2027-04-01", [:end_of_period(3)]) == "2027-06-30"
  expect walked("2027-02-01", [:next_day_of_month(31)]) == "2027-03-31"
}

test "a date with no year is the next one to come" {
  expect walked("2027-12-20", [:next_date(1, 5)]) == "2028-01-05"
  expect walked("2027-12-20", [:next_date(12, 20)]) == "2027-12-20"
  expect walked("2027-12-20", [:end_of_month(2)]) == "2028-02-29"
  expect walked("2096-03-01", [:next_date(2, 29)]) == "2104-02-29"
  expect walked("2027-01-31", [:next_day_of_month(30)]) == "2027-03-30"
  expect walked("9999-12-20", [:next_date(1, 5)]) == "none"
}

test "a day that doesn't exist is never rounded to one that does" {
  expect walked("2027-01-06", [:next_date(2, 30)]) == "none"
  expect walked("2027-01-06", [:must_be(friday)]) == "none"
  expect walked("9999-12-31", [:days(1)]) == "none"
}
