import ./dates { march, weekdays_only }

fn pause(first: Int, last: Int?) -> Pause {
  Pause { first: march(first), last: last.map(day => march(day)) }
}

// Five days from Monday the 1st.
fn due_with(pauses: [Pause]) -> Day? { due_day(weekdays_only(), pauses, march(1), 5) }

test "the day of the referral, weekends and holidays don't count" {
  expect due_with([]) == march(8)
  expect due_day(weekdays_only(), [], march(6), 1) == march(8)
  expect due_day(Calendar {}, [], march(1), 5) == march(6)

  with_holidays = Calendar { ..weekdays_only(), holidays: Set.of([march(6), march(8)]) }
  expect due_day(with_holidays, [], march(1), 5) == march(9)
}

test "a pause takes out the days from the question to the answer" {
  expect due_with([pause(3, 4)]) == march(10)
  expect due_with([pause(3, 3)]) == march(9)
  expect due_with([pause(6, 7)]) == march(8)
}

test "pauses that overlap take a day out once, in any order" {
  expect due_with([pause(3, 5), pause(2, 4)]) == march(12)
}

test "a question on the last day stops the clock, and one after it doesn't" {
  expect due_with([pause(8, none)]) is none
  expect due_with([pause(8, 15)]) == march(16)
  expect due_with([pause(9, none)]) == march(8)
}

test "there's no deadline past the end of the calendar" {
  expect due_day(Calendar {}, [], last_day - 1, 1) == last_day
  expect due_day(Calendar {}, [], last_day - 1, 2) is none
}

test "weekdays agree with the standard library's" (day: Day) {
  expect Int(weekday(day)) + 1 == time.Date.from_day_number(day).weekday()
}
