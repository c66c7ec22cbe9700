// Works out what an agency is to be told about its deadline, from what it has been told so far.
import bytes { Bytes }
import json { Json }
import ./deadline { Calendar, Day }

pub type DaysBefore = Int where 0 <= it <= 365
pub type DaysBetween = Int where 1 <= it <= 365

// An agency's `chase` in the config. Its numbers are working days.
pub data Schedule { before: List<DaysBefore> = [], interval: DaysBetween? = none }

pub Schedule is Json {
  interval as "every"
  null_is_none = false
}

// One of the reminders or overdue warnings for a deadline. The first warning is `overdue(0)`.
pub type Step = reminder(days_before: DaysBefore) | overdue(days_after: Size)

// Steps that fall later have higher ranks.
fn Step.rank(self) -> Int {
  match self {
    :reminder(days) => -1 - days
    :overdue(days) => days
  }
}

// The latest step whose day has come.
pub fn Schedule.step_on(self, calendar: Calendar, due: Day, today: Day) -> Step? {
  claim is_step_on(self, calendar, due, today, result)

  if today <= due {
    days_left = calendar.working_days(today, due)
    return :reminder(try @before.filter(days => days >= days_left).min())
  }

  interval = @interval else return :overdue(0)
  days_over = calendar.working_days(due, today)
  :overdue(days_over - days_over % interval)
}

// The day that's n working days before the deadline has come once no more than n are left.
pub spec fn is_step_on(
  schedule: Schedule,
  calendar: Calendar,
  due: Day,
  today: Day,
  step: Step?,
) -> Bool {
  left = deadline.charged_days(calendar, [], today, due)
  over = deadline.charged_days(calendar, [], due, today)
  match step {
    none => today <= due and every listed in schedule.before { listed < left }
    some(:reminder(days)) => today <= due
      and schedule.before.has(days)
      and left <= days
      and every listed in schedule.before { listed < left or days <= listed }
    some(:overdue(days)) => due < today and match schedule.interval {
      some(interval) => days % interval == 0 and days <= over < days + interval
      none => days == 0
    }
  }
}

// A message about a deadline. The agency goes by the `due` with the latest `as_of`.
pub data Chase { due_on: Day, kind: Kind }
pub type Kind = due(as_of: Moment) | step(Step)

data Due { due_on: Day, as_of: Moment, has_receipt: Bool }

// What an agency has been told since its latest referral.
pub type Told {
  // It's noted before it's sent, since it may arrive although there's never a receipt.
  last_due: Due? = none,
  // The latest step that has a receipt, for each deadline, since an earlier date may come back.
  last_steps: Map<Day, Step> = Map(),
  pub readonly chased_on: Day? = none,  // the day of the latest receipt for a step
}

pub Told is Bytes

pub fn Told.new() -> Told { Told {} }

// What the agency has yet to be told of this deadline, in order. `step` is the latest that has
// come, and `now` dates a new `due`.
pub fn Told.owed(self, due_on: Day, step: Step?, now: Moment) -> List<Chase> {
  claim is_all_owed(self, due_on, step, now, result)

  var owed = List<Chase>()
  if @last_due is some(due) and due.due_on == due_on {
    if not due.has_receipt { owed.push(Chase { due_on, kind: :due(due.as_of) }) }
  } else {
    owed.push(Chase { due_on, kind: :due(now) })
  }

  // An edit of the schedule can make an earlier step the latest, and that one isn't made up.
  if step is some(next)
      and (@last_steps.get(due_on) is not some(last) or last.rank() < next.rank()) {
    owed.push(Chase { due_on, kind: :step(next) })
  }

  owed
}

// Whether the last `due` that may have reached the agency has this date, and did reach it.
pub spec fn knows(told: Told, due_on: Day) -> Bool {
  told.last_due is some(due) and due.due_on == due_on and due.has_receipt
}

// A `due` comes first unless the agency knows the date, and one that's tried again is unchanged.
// The step follows, unless that or a later one has a receipt.
pub spec fn is_all_owed(told: Told, due_on: Day, step: Step?, now: Moment, owed: [Chase]) -> Bool {
  as_of = if told.last_due is some(due) and due.due_on == due_on { due.as_of } else { now }
  dues: List<Chase> = if knows(told, due_on) { [] } else { [Chase { due_on, kind: :due(as_of) }] }
  next = step else return owed == dues
  if told.last_steps.get(due_on) is some(last) and not is_later(next, last) { return owed == dues }
  owed == dues + [Chase { due_on, kind: :step(next) }]
}

spec fn is_later(step: Step, other: Step) -> Bool {
  match (step, other) {
    (:reminder(days), :reminder(other_days)) => days < other_days
    (:overdue(days), :overdue(other_days)) => days > other_days
    (:overdue(_), :reminder(_)) => true
    (:reminder(_), :overdue(_)) => false
  }
}

// `received_on` is the day of its receipt, or none if it's about to be sent.
pub fn Told.record(edit self, sent: Chase, received_on: Day?) {
  claim recorded(old self, self, sent, received_on)

  match sent.kind {
    :due(as_of) => @last_due = Due {
      due_on: sent.due_on,
      as_of,
      has_receipt: received_on is not none,
    }
    :step(step) => if received_on is some(day) {
      @last_steps[sent.due_on] = step

      // A message that's repeated gets its first receipt, which may be older than another's.
      @chased_on = max(day, @chased_on else day)
    }
  }
}

// A `due` takes the place of the last as soon as it may be sent. A step counts only with a receipt.
pub spec fn recorded(before: Told, after: Told, sent: Chase, received_on: Day?) -> Bool {
  match (sent.kind, received_on) {
    (:due(as_of), _) => identical(after, Told {
      ..before,
      last_due: Due { due_on: sent.due_on, as_of, has_receipt: received_on is not none },
    })
    (:step(_), none) => identical(after, before)
    (:step(step), some(day)) => after.last_due == before.last_due
      and after.chased_on
        == (if before.chased_on is some(last) and last > day { last } else { day })
      and every due_on: Day {
        after.last_steps.get(due_on)
          == if due_on == sent.due_on { some(step) } else { before.last_steps.get(due_on) }
      }
  }
}
