// The stretch of days that the timeline shows.
import ./calendar { Day }

const least_days = 14

const most_ticks = 5

pub type Scale { pub readonly first: Int, pub readonly last: Int }

// It leaves room after the last deadline, so that there's somewhere to drag that one to.
pub fn Scale.new(meeting_day: Day, due_days: [Day]) -> Scale {
  claim result.first <= meeting_day < result.last
  claim every day in due_days { result.first <= day < result.last }

  first = min(meeting_day, due_days.min() else meeting_day)
  last = max(meeting_day, due_days.max() else meeting_day)
  Scale { first, last: max(first + least_days, last + max(4, (last - first) / 5)) }
}

// A day that's off the scale, as one can be during a drag, is drawn at its edge.
pub fn Scale.percent(self, day: Int) -> F64 {
  F64(day.clamp(@first, @last) - @first) * 100.0 / F64(@last - @first)
}

// A few evenly spaced Mondays.
pub fn Scale.ticks(self) -> List<Day> {
  stride = (@last - @first + 1).ceil_div(7 * most_ticks) * 7
  monday = calendar.walk(Day(@first), [:on_or_after(1)]) else return []
  List
    .filled_by(most_ticks, count => monday + count * stride)
    .filter(day => day <= @last)
    .filter_map(day => Day.of(day))
}

// Day 4 was a Monday.
expect Scale(0, []).ticks() == [4, 11]
expect Scale(4, [104]).ticks() == [4, 32, 60, 88, 116]
expect Scale(0, [16]).percent(5) == 25.0
