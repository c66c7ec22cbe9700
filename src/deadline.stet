// Works out deadlines in working days. Nothing here ticks: a deadline follows from the dates on
// which things happened, so it's the same whenever it's worked out.
import json { Json }
import time

// A date in the office's time zone, as a count of days from 1970-01-01.
pub type Day = time.DayNumber

pub const last_day = 2_932_896  // 9999-12-31

pub type AllowedDays = Int where it >= 1

pub type Weekday = monday | tuesday | wednesday | thursday | friday | saturday | sunday
pub Weekday is Json

pub data Calendar {
  weekend: List<Weekday> = [],
  holidays: Set<Day> = Set(),
  past_weekends: List<PastWeekend> = [],  // oldest first
}

pub data PastWeekend { days: List<Weekday>, replaced_on: Day }

// Both ends are part of the pause. It has no last day while the applicant has yet to answer.
pub data Pause { first: Day, last: Day? }

fn weekday(day: Day) -> Weekday {
  claim Int(result) + 1 == time.Date.from_day_number(day).weekday()

  Weekday.all[(day + 3).floor_mod(7)]  // Day 0 was a Thursday.
}

fn Calendar.is_weekend(self, day: Day) -> Bool {
  past = @past_weekends.first_where(past => day < past.replaced_on)
    else return @weekend.has(weekday(day))
  past.days.has(weekday(day))
}

pub fn Calendar.is_working_day(self, day: Day) -> Bool {
  not @is_weekend(day) and not @holidays.has(day)
}

// Makes these days the weekend from `first` on.
pub fn Calendar.change_weekend(edit self, weekend: [Weekday], first: Day) {
  claim every day: Day {
    @is_weekend(day)
      == if day < first { (old self).is_weekend(day) } else { weekend.has(weekday(day)) }
  }

  claim @weekend == weekend and identical(@holidays, old @holidays)

  // A service's date can go back, as when it had a wrong one.
  for edit past in @past_weekends { past.replaced_on = min(past.replaced_on, first) }

  if @weekend == weekend { return }
  @past_weekends.push(PastWeekend { days: @weekend, replaced_on: first })
  @weekend = weekend
}

fn Pause.covers(self, day: Day) -> Bool {
  @first <= day and (@last is not some(last) or day <= last)
}

// Whether this day is charged to the agency.
spec fn is_charged(calendar: Calendar, pauses: [Pause], day: Day) -> Bool {
  calendar.is_working_day(day) and every pause in pauses {
    day < pause.first or (pause.last is some(last) and last < day)
  }
}

// How many days are charged after `start`, up to and including `end`.
pub spec fn charged_days(calendar: Calendar, pauses: [Pause], start: Day, end: Day) -> Int {
  claim result >= 0
  decreases max(end - start, 0)

  if end <= start { return 0 }
  charged_days(calendar, pauses, start, end - 1)
    + if is_charged(calendar, pauses, end) { 1 } else { 0 }
}

// Whether `due` is the day on which the last of the allowed days is charged.
pub spec fn is_deadline(
  calendar: Calendar,
  pauses: [Pause],
  start: Day,
  allowed: Int,
  due: Day,
) -> Bool {
  is_charged(calendar, pauses, due) and charged_days(calendar, pauses, start, due) == allowed
}

// Whether all the allowed days had been charged before `day` began.
pub spec fn has_run_out(
  calendar: Calendar,
  pauses: [Pause],
  start: Day,
  allowed: Int,
  day: Day,
) -> Bool {
  day > start and charged_days(calendar, pauses, start, day - 1) >= allowed
}

proof fn charged_days_grow(calendar: Calendar, pauses: [Pause], start: Day, early: Day, late: Day) {
  require early <= late
  claim charged_days(calendar, pauses, start, early) <= charged_days(calendar, pauses, start, late)
}

// Returns the last day for an agency to respond to a referral that it received on `start`. There's
// none while a pause that began in time is still open, or if the calendar ends first.
pub fn due_day(calendar: Calendar, pauses: [Pause], start: Day, allowed: AllowedDays) -> Day? {
  claim if result is some(due) { is_deadline(calendar, pauses, start, allowed, due) }

  claim if result is none { charged_days(calendar, pauses, start, last_day) < allowed }

  // The time has run out on every day after the deadline, and on no other.
  claim every today: Day {
    has_run_out(calendar, pauses, start, allowed, today) == (result is some(due) and due < today)
  } by {
    if result is some(due) and due < today {
      charged_days_grow(calendar, pauses, start, due, today - 1)
    }
  }

  // Whatever the calendar and the pauses, no agency has less time than a plain count of days.
  claim if result is some(due) { due - start >= allowed }

  // No day counts once an unanswered question has been asked.
  var end: Day = last_day
  for pause in pauses {
    invariant end == last_day or pauses.has(Pause { first: end, last: none })

    if pause.last is none { end = min(end, pause.first) }
  }

  var day = start, charged = 0
  while day < end {
    // The running count is the one that the claims speak of.
    invariant charged == charged_days(calendar, pauses, start, day)

    day += 1
    if calendar.is_working_day(day) and not pauses.any(pause => pause.covers(day)) {
      charged += 1
      if charged == allowed { return day }
    }
  }

  none
}

// How many working days there are after `start`, up to and including `end`.
pub fn Calendar.working_days(self, start: Day, end: Day) -> Size {
  claim result == charged_days(self, [], start, end)

  var day = start, count: Size = 0
  while day < end {
    day += 1
    if @is_working_day(day) { count += 1 }
  }

  count
}
