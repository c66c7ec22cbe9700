import ./dates { march, weekdays_only }

// The days from the 1st to the 31st on which the step changes, and what it changes to.
fn changes(
  schedule: Schedule,
  due: Int,
  calendar: Calendar = weekdays_only(),
) -> List<(Int, Step)> {
  var found = List<(Int, Step)>()
  for day in 1..=31 {
    step = schedule.step_on(calendar, march(due), march(day)) else continue
    if found.last()?.1 != step { found.push((day, step)) }
  }

  found
}

test "reminders and overdue warnings fall on working days that are counted from the deadline" {
  expect changes(Schedule { before: [1, 0, 3, 1], interval: 5 }, due: 15) == [
    (10, :reminder(3)),
    (12, :reminder(1)),
    (15, :reminder(0)),
    (16, :overdue(0)),
    (22, :overdue(5)),
    (29, :overdue(10)),
  ]
}

test "holidays aren't counted, before the deadline or after it" {
  calendar = Calendar { ..weekdays_only(), holidays: Set.of([march(12), march(22)]) }
  expect changes(Schedule { before: [1], interval: 7 }, 15, calendar)
    == [(11, :reminder(1)), (16, :overdue(0)), (25, :overdue(7))]
}

test "an empty schedule has just the first overdue warning" {
  expect changes(Schedule {}, due: 15) == [(16, :overdue(0))]
}

test "a reminder whose day is long past has come" {
  expect changes(Schedule { before: [365, 30] }, due: 15) == [(1, :reminder(30)), (16, :overdue(0))]
}

test "the first overdue warning falls on a weekend if the deadline was a Friday" {
  daily = Schedule { interval: 1 }
  expect changes(daily, due: 26)[..2] == [(27, :overdue(0)), (29, :overdue(1))]
  expect changes(daily, due: 29) == [(30, :overdue(1)), (31, :overdue(2))]
}
