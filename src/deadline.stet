// Works out deadlines in working days. Nothing here ticks: a deadline follows from the dates on
// which things happened, so it's the same whenever it's worked out.
import json { Json }
import time

// A date in the office's time zone, as a count of days from 1970-01-01.
pub type Day = time.DayNumber

const last_day = 2_932_896  // 9999-12-31

pub type AllowedDays = Int where it >= 1

pub type Weekday = monday | tuesday | wednesday | thursday | friday | saturday | sunday
pub Weekday is Json

pub data Calendar { weekend: List<Weekday> = [], holidays: Set<Day> = Set() }

// Both ends are part of the pause. It has no last day while the applicant has yet to answer.
pub data Pause { first: Day, last: Day? }

fn weekday(day: Day) -> Weekday {
  Weekday.all[(day + 3).floor_mod(7)]  // Day 0 was a Thursday.
}

pub fn Calendar.is_working_day(self, day: Day) -> Bool {
  not @weekend.has(weekday(day)) and not @holidays.has(day)
}

fn Pause.covers(self, day: Day) -> Bool {
  @first <= day and (@last is not some(last) or day <= last)
}

// Whether this day is charged to the agency.
spec fn is_charged(calendar: Calendar, pauses: [Pause], day: Day) -> Bool {
  calendar.is_working_day(day) and every pause in pauses {
    day < pause.first or (pause.last is some(last) and last < day)
  }
}

// How many days are charged after `start`, up to and including `end`.
pub spec fn charged_days(calendar: Calendar, pauses: [Pause], start: Day, end: Day) -> Int {
  claim result >= 0
  decreases max(end - start, 0)

  if end <= start { return 0 }
  charged_days(calendar, pauses, start, end - 1)
    + if is_charged(calendar, pauses, end) { 1 } else { 0 }
}

// Returns the last day for an agency to respond to a referral that it received on `start`. There's
// none while a pause that began in time is still open, or if the calendar ends first.
pub fn due_day(calendar: Calendar, pauses: [Pause], start: Day, allowed: AllowedDays) -> Day? {
  claim if result is some(due) {
    is_charged(calendar, pauses, due) and charged_days(calendar, pauses, start, due) == allowed
  }

  claim if result is none { charged_days(calendar, pauses, start, last_day) < allowed }

  // Whatever the calendar and the pauses, no agency has less time than a plain count of days.
  claim if result is some(due) { due - start >= allowed }

  // No day counts once an unanswered question has been asked.
  var end: Day = last_day
  for pause in pauses {
    invariant end == last_day or pauses.has(Pause { first: end, last: none })

    if pause.last is none { end = min(end, pause.first) }
  }

  var day = start, charged = 0
  while day < end {
    // The running count is the one that the claims speak of.
    invariant charged == charged_days(calendar, pauses, start, day)

    day += 1
    if calendar.is_working_day(day) and not pauses.any(pause => pause.covers(day)) {
      charged += 1
      if charged == allowed { return day }
    }
  }

  none
}
