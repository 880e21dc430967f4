fn after(base: Base, days: calendar.Amount) -> Plan { Plan { base, steps: [:days(days)] } }

test "a chain moves with the meeting, whatever order it's written in" (meeting_day: u16) {
  plans = [after(:action(2), 2), after(:meeting, 9), after(:action(1), -1)]
  day = Int(meeting_day)
  expect due_days(day, plans).map(due => (due else 0) - day) == [10, 9, 8]
}

test "a circle gets no days, and nor does what hangs from it" {
  plans = [after(:action(1), 0), after(:action(0), 0), after(:action(0), 1), after(:meeting, 1)]
  expect due_days(100, plans) == [none, none, none, some(101)]
  expect waits_for(plans, 0, 0) and waits_for(plans, 2, 1) and not waits_for(plans, 2, 2)
}

expect due_days(100, [Plan {}, after(:action(0), 1)]) == [none, none]
expect due_days(100, []) == []
