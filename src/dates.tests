// Dates for the tests, which are set in March 2027. Its first day is a Monday.
import time
import ./deadline { Calendar, Day }

// Days past 31 run on into April.
pub fn march(day: Int) -> Day {
  time.Date { year: 2027, month: 3, day: 1 }.day_number() + day - 1
}

pub fn noon(day: Int) -> Moment { time.Date.from_day_number(march(day)).start_of_day() + 12h }

pub fn weekdays_only() -> Calendar { Calendar { weekend: [:saturday, :sunday] } }
