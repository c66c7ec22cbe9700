// One agency's review of one application. It keeps the dates on which things happened, and its
// status is worked out from those.
part review_v1

import bytes { Bytes }
import time
import ./deadline { AllowedDays, Calendar, Day, Pause }
import ./outcome { Outcome }

// How far apart the register's clock and the exchange's may be, by PROTOCOL.md.
const max_skew = 5m

// The register numbers each application's plans, and an amendment has a higher number.
pub type Revision = Int where it >= 1

// The number that the exchange gave to a request for more information.
pub type QuestionId = Int

pub type Verdict = approved | objected

// An agency may change its verdict. `responded_on` stays the day of its first one.
pub data Decision { revision: Revision, verdict: Verdict, comment: Text, responded_on: Day }

// A question is dropped if the agency decides on those plans without waiting for the answer.
pub data Question {
  id: QuestionId,
  revision: Revision,
  text: Text,
  asked_at: Moment,
  asked_on: Day,
  dropped_on: Day? = none,
}

pub data Answer { question: QuestionId, at: Moment, day: Day }

pub type Status = referring | in_review | paused | overdue | approved | objected

pub type Review {
  pub readonly revision: Revision,  // the plans that the agency was last asked to review
  pub readonly allowed_days: AllowedDays,
  pub readonly received_on: Day? = none,
  pub readonly decision: Decision? = none,
  pub readonly questions: List<Question> = [],
  // Answers come from one service and questions from the other, so either may be read first.
  pub readonly answers: List<Answer> = [],
  // Each of the plans that have been referred to the agency, and when the register got them.
  pub readonly lodged_at: Map<Revision, Moment> = Map(),
  // The first version of the worker kept no such list, so plans up to this one count as referred.
  pub readonly unlisted_through: Int = 0,
}
  // A review is only ever closed by a decision on the plans that it's now about.
  claim if @decision is some(decision) { decision.revision == @revision }

  // Each thing that starts, stops or pauses a clock has one way in.
  claim every method except [record_question, record_decision] { @questions == old @questions }
  claim every method except [record_answer] { @answers == old @answers }
  claim every method except [reopen, record_receipt] { @received_on == old @received_on }
  claim every method except [reopen, record_decision] { @decision == old @decision }
  claim every method except [reopen] {
    @revision == old @revision
      and @allowed_days == old @allowed_days
      and identical(@lodged_at, old @lodged_at)
  }

  claim every method { @unlisted_through == old @unlisted_through }

pub Review is Bytes {
  version = 2
  fn upgrade(take saved: ReviewV1) -> Review { upgraded(saved) }
}

pub fn Review.new(revision: Revision, allowed_days: AllowedDays, lodged_at: Moment) -> Review {
  var review = Review { revision, allowed_days }
  review.lodged_at[revision] = lodged_at
  review
}

// Starts the review again for amended plans. A question that's unanswered still needs its answer.
pub fn Review.reopen(edit self, revision: Revision, allowed_days: AllowedDays, lodged_at: Moment) {
  @decision = none
  @received_on = none
  @revision = revision
  @allowed_days = allowed_days
  @lodged_at[revision] = lodged_at
}

// Whether something that one service dates `at` can have followed what the other dates `cause`.
// This goes by their times, since the order in which the feeds are read changes with each outage.
fn can_follow(at: Moment, cause: Moment) -> Bool { at >= cause - max_skew }

// By more than five minutes. It doesn't use max_skew, so that a slip there fails a proof.
spec fn is_well_before(one: Moment, other: Moment) -> Bool {
  other.micros() - one.micros() > 300_000_000
}

fn Review.had_begun(self, at: Moment) -> Bool {
  @unlisted_through > 0 or @lodged_at.any((_, lodged) => can_follow(at, lodged))
}

fn Review.was_referred(self, revision: Revision, at: Moment) -> Bool {
  revision <= @unlisted_through
    or (@lodged_at.get(revision) is some(lodged) and can_follow(at, lodged))
}

// Starts the clock, on the day that the exchange accepted the referral of these plans.
pub fn Review.record_receipt(edit self, revision: Revision, day: Day) {
  claim took_receipt(old self, self, revision, day)

  if revision == @revision and @received_on is none { @received_on = day }
}

// A second receipt doesn't restart the clock, and one for other plans doesn't start it.
pub spec fn took_receipt(before: Review, after: Review, revision: Revision, day: Day) -> Bool {
  if before.received_on is not none or revision != before.revision {
    return identical(after, before)
  }

  identical(after, Review { ..before, received_on: day })
}

// A question that names the wrong revision is still taken, since the agency is waiting on it.
pub fn Review.record_question(edit self, take question: Question) -> Outcome {
  claim (result is :unreferred) == not is_expected(old self, (old question).asked_at)
  claim took_question(old self, self, old question)

  if not @had_begun(question.asked_at) { return :unreferred }
  has_early_answer = @answers.any(answer => answer.is_too_early_for(question))
  @questions.push(question)
  if has_early_answer { :early_answer } else { :taken }
}

pub spec fn took_question(before: Review, after: Review, question: Question) -> Bool {
  if not is_expected(before, question.asked_at) { return identical(after, before) }
  after.questions == before.questions + [question]
    and identical(after, Review { ..before, questions: after.questions })
}

// Every answer is kept, since which one counts can't be told until its question has been read.
pub fn Review.record_answer(edit self, answer: Answer) -> Outcome {
  claim took_answer(old self, self, answer)

  @answers.push(answer)
  if @questions.any(question => answer.is_too_early_for(question)) { :early_answer } else { :taken }
}

pub spec fn took_answer(before: Review, after: Review, answer: Answer) -> Bool {
  after.answers == before.answers + [answer]
    and identical(after, Review { ..before, answers: after.answers })
}

fn Answer.is_too_early_for(self, question: Question) -> Bool {
  @question == question.id and not can_follow(@at, question.asked_at)
}

// If a question is answered twice, the first answer is the one that ends the pause.
fn Review.answered_on(self, question: Question) -> Day? {
  claim (result is none) == every answer in @answers { not is_answer_to(answer, question) }
  claim if result is some(day) {
    any index in 0..@answers.size {
      is_answer_to(@answers[index], question)
        and day == max(@answers[index].day, question.asked_on)
        and every earlier in 0..index { not is_answer_to(@answers[earlier], question) }
    }
  }

  first = try @answers.first_where(
    answer => answer.question == question.id and can_follow(answer.at, question.asked_at)
  )

  // Around midnight, the services may disagree about the date.
  max(first.day, question.asked_on)
}

pub fn Review.record_decision(edit self, take decision: Decision, at: Moment) -> Outcome {
  claim result == if was_sent(old self, old decision.revision, at) { :taken } else { :unreferred }
  claim took_decision(old self, self, old decision, at)

  if not @was_referred(decision.revision, at) { return :unreferred }

  for edit question in @questions {
    if question.revision <= decision.revision and question.dropped_on is none {
      question.dropped_on = decision.responded_on
    }
  }

  if decision.revision == @revision {
    responded_on = @decision?.responded_on else decision.responded_on
    @decision = Decision { ..decision, responded_on }
  }

  :taken
}

pub spec fn took_decision(before: Review, after: Review, decision: Decision, at: Moment) -> Bool {
  if not was_sent(before, decision.revision, at) { return identical(after, before) }

  // It closes the review if it's on the latest plans, and lateness goes by the first decision.
  responded_on = before.decision?.responded_on else decision.responded_on
  kept = if decision.revision == before.revision {
    some(Decision { ..decision, responded_on })
  } else {
    before.decision
  }

  // It drops the questions about those plans or older ones, as of its own day, and no others.
  identical(after, Review { ..before, decision: kept, questions: after.questions })
    and after.questions.size == before.questions.size
    and every index, question in before.questions {
      after.questions[index]
        == if question.revision <= decision.revision {
          Question { ..question, dropped_on: question.dropped_on else decision.responded_on }
        } else {
          question
        }
    }
}

spec fn is_answer_to(answer: Answer, question: Question) -> Bool {
  answer.question == question.id and not is_well_before(answer.at, question.asked_at)
}

spec fn was_sent(review: Review, revision: Revision, at: Moment) -> Bool {
  revision <= review.unlisted_through
    or (review.lodged_at.get(revision) is some(lodged) and not is_well_before(at, lodged))
}

spec fn is_expected(review: Review, at: Moment) -> Bool {
  review.unlisted_through > 0
    or any _, lodged in review.lodged_at { not is_well_before(at, lodged) }
}

fn Review.pause_for(self, question: Question) -> Pause {
  last = match (@answered_on(question), question.dropped_on) {
    (some(answered), some(dropped)) => some(min(answered, dropped))
    (answered, dropped) => answered else dropped
  }

  Pause { first: question.asked_on, last }
}

pub fn Review.pauses(self) -> List<Pause> {
  // Each question makes one pause, from the day it was asked until it's answered or dropped.
  claim result.size == @questions.size
  claim every index, question in @questions {
    result[index].first == question.asked_on
      and is_earliest(result[index].last, @answered_on(question), question.dropped_on)
  }

  @questions.map(question => @pause_for(question))
}

spec fn is_earliest(end: Day?, one: Day?, other: Day?) -> Bool {
  (end == one or end == other)
    and (one is not some(first) or (end is some(day) and day <= first))
    and (other is not some(second) or (end is some(day) and day <= second))
}

pub fn Review.open_questions(self) -> List<Question> {
  claim result == @questions.filter(question => is_open(self, question))

  @questions.filter(question => @pause_for(question).last is none)
}

// The last day to respond. There's none until the clock has started, or while it's paused.
pub fn Review.due_on(self, calendar: Calendar) -> Day? {
  claim is_due_on(self, calendar, result)

  deadline.due_day(calendar, @pauses(), try @received_on, @allowed_days)
}

// Whether the agency's first decision on these plans came after its deadline.
pub fn Review.was_late(self, calendar: Calendar) -> Bool {
  claim result
    == (@decision is some(decision) and is_out_of_time(self, calendar, decision.responded_on))

  @decision is some(decision) and @due_on(calendar) is some(due) and due < decision.responded_on
}

pub fn Review.status(self, calendar: Calendar, today: Day) -> Status {
  // A review is shown as approved exactly when the agency approved the plans that it's now about.
  claim (result is :approved)
    == (@decision is some(decision)
      and decision.verdict is :approved
      and decision.revision == @revision)

  claim is_status(self, calendar, today, result)

  // No agency is shown to have decided on plans that aren't known to have reached it.
  claim if result is :approved | :objected { @received_on is not none }

  if @decision is some(decision) {
    return match decision.verdict {
      :approved => :approved
      :objected => :objected
    }
  }

  if @received_on is none { return :referring }
  if @due_on(calendar) is some(due) and due < today { return :overdue }
  if @open_questions().is_empty() { :in_review } else { :paused }
}

// What each status means.
pub spec fn is_status(review: Review, calendar: Calendar, today: Day, status: Status) -> Bool {
  is_running = review.decision is none and review.received_on is not none
  has_time = is_running and not is_out_of_time(review, calendar, today)
  is_waiting = any question in review.questions { is_open(review, question) }
  match status {
    :approved => review.decision?.verdict == :approved
    :objected => review.decision?.verdict == :objected
    :referring => review.decision is none and review.received_on is none
    :overdue => is_running and is_out_of_time(review, calendar, today)
    :paused => has_time and is_waiting
    :in_review => has_time and not is_waiting
  }
}

// Whether the agency had been charged all of its days before this one.
pub spec fn is_out_of_time(review: Review, calendar: Calendar, day: Day) -> Bool {
  review.received_on is some(start)
    and deadline.has_run_out(calendar, review.pauses(), start, review.allowed_days, day)
}

pub spec fn is_open(review: Review, question: Question) -> Bool {
  question.dropped_on is none
    and every answer in review.answers { not is_answer_to(answer, question) }
}

// A review has no due date only if its clock hasn't started, or would never run out as things
// stand.
pub spec fn is_due_on(review: Review, calendar: Calendar, due: Day?) -> Bool {
  start = review.received_on else return due is none
  day = due
    else return deadline.charged_days(calendar, review.pauses(), start, deadline.last_day)
      < review.allowed_days
  deadline.is_deadline(calendar, review.pauses(), start, review.allowed_days, day)
}
