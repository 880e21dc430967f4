// Works out every due date, given what each one counts from.
import ./calendar { Day, Step, walk }

// Why a deadline has nothing to count from.
pub table Gap     | label: Str           | advice: Str {
  no_deadline     | "No deadline"        | "Pick a day, and it's added to the sentence."
  unclear_date    | "Which date?"        | "These words could mean two days. Pick one."
  unread_date     | "Which date?"        | "The page can't tell which day these words mean. Pick one."
  no_such_action  | "Counts from what?"  | "No action fits these words. Reword them, or pick a day."
  several_actions | "Counts from which?" | "Name the task that this counts from, or pick a day."
  cancelled       | "Counts from what?"  | "This counts from a promise that's cancelled. Pick a day."
  no_next_meeting | "Which date?"        | "The notes settle no day for the next meeting. Write one, as in “Next meeting: March 3”, or pick a day."
}

pub type Base = meeting | next_meeting(Day) | action(Size) | unknown(Gap)

pub data Plan { base: Base = :unknown(:no_deadline), steps: List<Step> = [] }

// The day that a plan comes to, if the actions are due on `days`.
pub fn Plan.day(self, meeting_day: Day, days: [Day?]) -> Day? {
  match @base {
    :meeting => walk(meeting_day, @steps)
    :next_meeting(day) => walk(day, @steps)
    :action(other) => walk(try try days.get(other), @steps)
    :unknown(_) => none
  }
}

// A plan may wait for a later one. Those that wait for each other in a circle get no day.
pub fn due_days(meeting_day: Day, plans: [Plan]) -> List<Day?> {
  claim result.size == plans.size

  // No deadline is ever left behind by the one that it counts from.
  claim every at, plan in plans { result[at] == plan.day(meeting_day, result) }

  var days = List<Day?>.filled(plans.size, none)
  loop {
    var is_settled = true
    for at, plan in plans {
      if days[at] is none and plan.day(meeting_day, days) is some(day) {
        days[at] = day
        is_settled = false
      }
    }

    if is_settled { return days }
  }
}

// Whether the plan at `start` counts from `target`, directly or through others.
pub fn waits_for(plans: [Plan], start: Size, target: Size) -> Bool {
  var at = start
  for _ in plans {
    :action(other) = plans[at].base else return false
    if other == target { return true }
    at = other
  }

  false
}
