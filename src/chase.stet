// Works out what an agency is to be told about its deadline, from what it has been told so far.
import bytes { Bytes }
import json { Json }
import ./deadline { Calendar, Day }

pub type DaysBefore = Int where 0 <= it <= 365
pub type Interval = Int where 1 <= it <= 365

// An agency's `chase` in the config. Its numbers are working days.
pub data Schedule { before: List<DaysBefore> = [], interval: Interval? = none }

pub Schedule is Json {
  interval as "every"
  null_is_none = false
}

// One of the reminders or overdue notices for a deadline. The first notice is `overdue(0)`.
pub type Step = reminder(days_before: DaysBefore) | overdue(days_after: Size)

// Steps that fall later have higher ranks.
fn Step.rank(self) -> Int {
  match self {
    :reminder(days) => -1 - days
    :overdue(days) => days
  }
}

// The latest step whose day has come.
pub fn Schedule.step_on(self, calendar: Calendar, due: Day, today: Day) -> Step? {
  if today <= due {
    days_left = calendar.working_days(today, due)
    return :reminder(try @before.filter(days => days >= days_left).min())
  }

  interval = @interval else return :overdue(0)
  days_over = calendar.working_days(due, today)
  :overdue(days_over - days_over % interval)
}

// A message about a deadline. The agency goes by the `due` with the latest `as_of`.
pub data Chase { due_on: Day, kind: Kind }
pub type Kind = due(as_of: Moment) | step(Step)

data Due { due_on: Day, as_of: Moment, has_receipt: Bool }

// What an agency has been told since its latest referral.
pub type Told {
  // It's noted before it's sent, since it may arrive although there's never a receipt.
  last_due: Due? = none,
  // The latest step that has a receipt, for each deadline, since an earlier date may come back.
  last_steps: Map<Day, Step> = Map(),
  pub readonly chased_on: Day? = none,  // the day of the latest receipt for a step
}

pub Told is Bytes

pub fn Told.new() -> Told { Told {} }

// What the agency has yet to be told of this deadline, in order. `step` is the latest that has
// come, and `now` dates a new `due`.
pub fn Told.owed(self, due_on: Day, step: Step?, now: Moment) -> List<Chase> {
  var owed = List<Chase>()
  if @last_due is some(due) and due.due_on == due_on {
    if not due.has_receipt { owed.push(Chase { due_on, kind: :due(due.as_of) }) }
  } else {
    owed.push(Chase { due_on, kind: :due(now) })
  }

  // An edit of the schedule can make an earlier step the latest, and that one isn't made up.
  if step is some(next)
      and (@last_steps.get(due_on) is not some(last) or last.rank() < next.rank()) {
    owed.push(Chase { due_on, kind: :step(next) })
  }

  owed
}

// `received_on` is the day of its receipt, or none if it's about to be sent.
pub fn Told.record(edit self, sent: Chase, received_on: Day?) {
  match sent.kind {
    :due(as_of) => @last_due = Due {
      due_on: sent.due_on,
      as_of,
      has_receipt: received_on is not none,
    }
    :step(step) => if received_on is some(day) {
      @last_steps[sent.due_on] = step

      // A message that's repeated gets its first receipt, which may be older than another's.
      @chased_on = max(day, @chased_on else day)
    }
  }
}
