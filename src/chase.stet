// Works out when an agency is reminded of its deadline, and when it's told that it's overdue.
import json { Json }
import ./deadline { Calendar, Day }

pub type DaysBefore = Int where 0 <= it <= 365
pub type Interval = Int where 1 <= it <= 365

// An agency's `chase` in the config. Its numbers are working days.
pub data Schedule { before: List<DaysBefore> = [], interval: Interval? = none }

pub Schedule is Json {
  interval as "every"
  null_is_none = false
}

// One of the reminders or overdue notices for a deadline. The first notice is `overdue(0)`.
pub type Step = reminder(days_before: DaysBefore) | overdue(days_after: Size)

// The latest step whose day has come.
pub fn Schedule.step_on(self, calendar: Calendar, due: Day, today: Day) -> Step? {
  if today <= due {
    days_left = calendar.working_days(today, due)
    return :reminder(try @before.filter(days => days >= days_left).min())
  }

  interval = @interval else return :overdue(0)
  days_over = calendar.working_days(due, today)
  :overdue(days_over - days_over % interval)
}
