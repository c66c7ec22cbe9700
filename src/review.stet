// One agency's review of one application. It keeps the dates on which things happened, and its
// status is worked out from those.
part review_v1, review_v2

import bytes { Bytes }
import time
import ./chase { Chase, Schedule, Told }
import ./deadline { AllowedDays, Calendar, Day, Pause }
import ./outcome { Outcome }

// How far apart the register's clock and the exchange's may be, by PROTOCOL.md.
const max_skew = 5m

// The exchange may give one time in whole seconds, and another more finely.
const max_rounding = 1s

// The `seq` of a decision that one of the first two versions saved. Its time is only a guess.
const unnumbered = 0

// The register numbers each application's plans, and an amendment has a higher number.
pub type Revision = Int where it >= 1

// How many referrals of the same revision an agency had before this one. A `refer` sends it again
// if the agency has gained a part.
pub type Round = Size

// The number that the exchange gave to a request for more information.
pub type QuestionId = Int

pub type Verdict = approved | objected

// When the exchange accepted a message, and the office's date at that time.
pub data Receipt { at: Moment, day: Day }

// `seq` is its place in the exchange's feed, which also gives a question its number.
pub data Decision {
  seq: Int,
  revision: Int,  // as the agency named it, so there may be no such plans
  verdict: Verdict,
  comment: Text,
  at: Moment,
  responded_on: Day,
}

pub data Question { id: QuestionId, revision: Int, text: Text, asked_at: Moment, asked_on: Day }

pub data Answer { question: QuestionId, at: Moment, day: Day }

pub type Status = referring | in_review | paused | overdue | approved | objected

// Whether a response is a decision on plans that its agency had been sent, and so needs no notice.
pub type Standing = sound | in_doubt | not_counted

pub type Review {
  pub readonly revision: Revision,  // the plans that the agency was last asked to review
  pub readonly round: Round = 0,
  pub readonly allowed_days: AllowedDays,
  pub readonly opened_at: Moment?,  // the time of the event that opened it, if that was saved
  pub readonly received_on: Day? = none,
  // When the exchange accepted the first referral of these plans, and of each of the earlier ones.
  pub readonly received_at: Map<Revision, Moment> = Map(),
  // When it accepted the latest referral, if that wasn't the first of these plans.
  pub readonly received_again_at: Moment? = none,
  // A decision may be read before the receipt that shows whether it counts.
  pub readonly decisions: List<Decision> = [],
  pub readonly questions: List<Question> = [],
  // Answers come from one service and questions from the other, so either may be read first.
  pub readonly answers: List<Answer> = [],
  // The first version of the worker listed no referrals, so plans up to this one count as sent.
  pub readonly unlisted_through: Int = 0,
  pub readonly told: Told = Told(),
}
  // Each thing that starts, stops or pauses a clock has one way in.
  claim every method except [record_question] { @questions == old @questions }
  claim every method except [record_answer] { @answers == old @answers }
  claim every method except [record_decision] { @decisions == old @decisions }
  claim every method except [record_receipt] { identical(@received_at, old @received_at) }
  claim every method except [reopen, record_receipt] {
    @received_on == old @received_on and @received_again_at == old @received_again_at
  }
  claim every method except [reopen, record_chase] { identical(@told, old @told) }
  claim every method except [reopen] {
    @revision == old @revision and @round == old @round and @allowed_days == old @allowed_days
  }

  claim every method {
    @opened_at == old @opened_at and @unlisted_through == old @unlisted_through
  }

// Versions after the third have only added fields, so this number has stayed as it was.
pub Review is Bytes {
  version = 3
  fn upgrade(take saved: ReviewV2) -> Review { upgraded_from_v2(saved) }
}

pub fn Review.new(revision: Revision, allowed_days: AllowedDays, opened_at: Moment) -> Review {
  Review { revision, allowed_days, opened_at }
}

// Starts the review again for a new referral. A question that's unanswered still needs its answer.
pub fn Review.reopen(edit self, revision: Revision, allowed_days: AllowedDays, round: Round = 0) {
  @received_on = none
  @received_again_at = none
  @revision = revision
  @round = round
  @allowed_days = allowed_days
  @told = Told()
}

// Whether something that one service dates `at` can have followed what the other dates `cause`.
// This goes by their times, since the order in which the feeds are read changes with each outage.
fn can_follow(at: Moment, cause: Moment) -> Bool { at >= cause - max_skew }

// By more than five minutes. It doesn't use max_skew, so that a slip there fails a proof.
spec fn is_well_before(one: Moment, other: Moment) -> Bool {
  other.micros() - one.micros() > 300_000_000
}

pub fn Review.had_begun(self, at: Moment) -> Bool {
  @opened_at is not some(opened) or can_follow(at, opened)
}

// Notes when the exchange accepted a referral. If it's the latest, that starts the clock.
pub fn Review.record_receipt(edit self, revision: Revision, round: Round, receipt: Receipt) {
  claim took_receipt(old self, self, revision, round, receipt)

  if round == 0 { @received_at[revision] = receipt.at }
  if revision == @revision and round == @round and @received_on is none {
    @received_on = receipt.day
    if round > 0 { @received_again_at = receipt.at }
  }
}

// A second receipt doesn't restart the clock, and one for another referral doesn't start it.
pub spec fn took_receipt(
  before: Review,
  after: Review,
  revision: Revision,
  round: Round,
  receipt: Receipt,
) -> Bool {
  starts_clock =
    before.received_on is none and revision == before.revision and round == before.round
  differs_only_in_receipts(before, after)
    and after.received_on == (if starts_clock { some(receipt.day) } else { before.received_on })
    and after.received_again_at
      == (if starts_clock and round > 0 { some(receipt.at) } else { before.received_again_at })
    and every plans: Revision {
      after.received_at.get(plans)
        == if plans == revision and round == 0 {
          some(receipt.at)
        } else {
          before.received_at.get(plans)
        }
    }
}

pub spec fn differs_only_in_receipts(before: Review, after: Review) -> Bool {
  identical(after, Review {
    ..before,
    received_on: after.received_on,
    received_at: after.received_at,
    received_again_at: after.received_again_at,
  })
}

// A question that names the wrong revision is still taken, since the agency is waiting on it.
pub fn Review.record_question(edit self, take question: Question) -> Outcome {
  claim (result is :unsolicited) == not is_expected(old self, (old question).asked_at)
  claim took_question(old self, self, old question)

  if not @had_begun(question.asked_at) { return :unsolicited }
  has_early_answer = @answers.any(answer => answer.is_too_early_for(question))
  @questions.push(question)
  if has_early_answer { :early_answer } else { :taken }
}

pub spec fn took_question(before: Review, after: Review, question: Question) -> Bool {
  if not is_expected(before, question.asked_at) { return identical(after, before) }
  after.questions == before.questions + [question]
    and identical(after, Review { ..before, questions: after.questions })
}

// Every answer is kept, since which one counts can't be told until its question has been read.
pub fn Review.record_answer(edit self, answer: Answer) -> Outcome {
  claim took_answer(old self, self, answer)

  @answers.push(answer)
  if @questions.any(question => answer.is_too_early_for(question)) { :early_answer } else { :taken }
}

pub spec fn took_answer(before: Review, after: Review, answer: Answer) -> Bool {
  after.answers == before.answers + [answer]
    and identical(after, Review { ..before, answers: after.answers })
}

pub fn Review.has_question(self, id: QuestionId) -> Bool {
  @questions.any(question => question.id == id)
}

fn Answer.is_too_early_for(self, question: Question) -> Bool {
  @question == question.id and not can_follow(@at, question.asked_at)
}

// If a question is answered twice, the first answer is the one that ends the pause.
fn Review.answered_on(self, question: Question) -> Day? {
  claim (result is none) == every answer in @answers { not is_answer_to(answer, question) }
  claim if result is some(day) {
    any index in 0..@answers.size {
      is_answer_to(@answers[index], question)
        and day == max(@answers[index].day, question.asked_on)
        and every earlier in 0..index { not is_answer_to(@answers[earlier], question) }
    }
  }

  first = try @answers.first_where(
    answer => answer.question == question.id and can_follow(answer.at, question.asked_at)
  )

  // Around midnight, the services may disagree about the date.
  max(first.day, question.asked_on)
}

// A decision is kept, since a referral may have arrived although its receipt was lost. One on newer
// plans isn't, or a referral within the second would make it count after its notice had gone.
pub fn Review.record_decision(edit self, take decision: Decision) -> Outcome {
  claim (result is :taken) == was_sent(self, old decision)
  claim took_decision(old self, self, old decision)

  outcome: Outcome = if @had_received(decision) {
    :taken
  } else if @awaits_receipt(decision) {
    :unconfirmed
  } else {
    :unsolicited
  }

  if decision.revision <= @revision { @decisions.push(decision) }
  outcome
}

pub spec fn took_decision(before: Review, after: Review, decision: Decision) -> Bool {
  if decision.revision > before.revision { return identical(after, before) }
  after.decisions == before.decisions + [decision]
    and identical(after, Review { ..before, decisions: after.decisions })
}

// Referrals are sent in order, so once the latest has its receipt, they all have.
fn Review.awaits_receipt(self, decision: Decision) -> Bool {
  @received_on is none and 1 <= decision.revision <= @revision
}

// `seq` is the number of a response that has been taken, and isn't a question.
pub fn Review.standing_of(self, seq: Int) -> Standing {
  claim is_standing(self, seq, result)

  // No agency is told of a decision that closes its review, or that a missing receipt could make
  // close it.
  claim if result is :not_counted {
    every made in @decisions {
      made.seq != seq
        or not (closes(self, made) or (made.revision == @revision and @received_on is none))
    }
  }

  kept = @decisions.filter(made => made.seq == seq)
  if kept.any(made => @awaits_receipt(made)) { return :in_doubt }
  if kept.any(made => @had_received(made)) { :sound } else { :not_counted }
}

pub spec fn is_standing(review: Review, seq: Int, standing: Standing) -> Bool {
  is_in_doubt = review.received_on is none
    and any made in review.decisions { made.seq == seq and 1 <= made.revision <= review.revision }

  is_sound = any made in review.decisions { made.seq == seq and was_sent(review, made) }
  match standing {
    :in_doubt => is_in_doubt
    :sound => is_sound and not is_in_doubt
    :not_counted => not is_sound and not is_in_doubt
  }
}

// Whether the agency had the plans that this decision names, when it made it. Both times are the
// exchange's own.
fn Review.had_received(self, decision: Decision) -> Bool {
  revision = Revision.of(decision.revision) else return false
  received = @received_at.get(revision) else return revision <= @unlisted_through
  decision.at >= received - max_rounding
}

// Only its time shows which referral of one revision a decision is about. Rounding isn't allowed
// for, since one that's made as the later referral arrives is about the earlier.
fn Review.is_about_latest(self, decision: Decision) -> Bool {
  // The first two versions, which didn't time decisions, never referred a revision twice.
  if decision.seq == unnumbered and @round > 0 { return false }

  decision.revision == @revision and (@received_again_at is not some(again) or again <= decision.at)
}

// The decision that closes the review. An agency may change its verdict, and `responded_on` is then
// still the day of its first one.
pub fn Review.decision(self) -> Decision? {
  claim (result is none) == every made in @decisions { not closes(self, made) }
  claim if result is some(standing) {
    closing = @decisions.filter(made => closes(self, made))
    closing.first() is some(first)
      and closing.last() is some(latest)
      and standing == Decision { ..latest, responded_on: first.responded_on }
  }

  if @received_on is none { return none }
  closing = @decisions.filter(made => @is_about_latest(made) and @had_received(made))
  latest = try closing.last()
  Decision { ..latest, responded_on: closing[0].responded_on }
}

// A question is dropped if the agency then decides on those plans, or newer ones.
fn Review.dropped_on(self, question: Question) -> Day? {
  claim (result is none) == every made in @decisions { not drops(self, made, question) }
  claim if result is some(day) {
    any index in 0..@decisions.size {
      drops(self, @decisions[index], question)
        and day == @decisions[index].responded_on
        and every earlier in 0..index { not drops(self, @decisions[earlier], question) }
    }
  }

  first = try @decisions.first_where(
    made => made.seq > question.id and made.revision >= question.revision and @had_received(made)
  )
  first.responded_on
}

spec fn is_answer_to(answer: Answer, question: Question) -> Bool {
  answer.question == question.id and not is_well_before(answer.at, question.asked_at)
}

// To within a second. It doesn't use max_rounding, so that a slip there fails a proof.
spec fn was_sent(review: Review, decision: Decision) -> Bool {
  decision.revision >= 1 and match review.received_at.get(decision.revision) {
    some(received) => received.micros() - decision.at.micros() <= 1_000_000
    none => decision.revision <= review.unlisted_through
  }
}

// A review is only ever closed by a decision on the plans that it's now about, once its latest
// referral has arrived.
pub spec fn closes(review: Review, decision: Decision) -> Bool {
  decision.revision == review.revision
    and review.received_on is not none
    and was_sent(review, decision)
    and not (review.received_again_at is some(again) and decision.at < again)
    and (review.round == 0 or decision.seq != unnumbered)
}

spec fn drops(review: Review, decision: Decision, question: Question) -> Bool {
  question.id < decision.seq
    and question.revision <= decision.revision
    and was_sent(review, decision)
}

pub spec fn is_expected(review: Review, at: Moment) -> Bool {
  review.opened_at is not some(opened) or not is_well_before(at, opened)
}

fn Review.pause_for(self, question: Question) -> Pause {
  last = match (@answered_on(question), @dropped_on(question)) {
    (some(answered), some(dropped)) => some(min(answered, dropped))
    (answered, dropped) => answered else dropped
  }

  Pause { first: question.asked_on, last }
}

pub fn Review.pauses(self) -> List<Pause> {
  // Each question makes one pause, from the day it was asked until it's answered or dropped.
  claim result.size == @questions.size
  claim every index, question in @questions {
    result[index].first == question.asked_on
      and is_earliest(result[index].last, @answered_on(question), @dropped_on(question))
  }

  @questions.map(question => @pause_for(question))
}

spec fn is_earliest(end: Day?, one: Day?, other: Day?) -> Bool {
  (end == one or end == other)
    and (one is not some(first) or (end is some(day) and day <= first))
    and (other is not some(second) or (end is some(day) and day <= second))
}

pub fn Review.open_questions(self) -> List<Question> {
  claim result == @questions.filter(question => is_open(self, question))

  @questions.filter(question => @pause_for(question).last is none)
}

// The last day to respond. There's none until the clock has started, or while it's paused.
pub fn Review.due_on(self, calendar: Calendar) -> Day? {
  claim is_due_on(self, calendar, result)

  deadline.due_day(calendar, @pauses(), try @received_on, @allowed_days)
}

// Whether the agency's first decision on these plans came after its deadline.
pub fn Review.was_late(self, calendar: Calendar) -> Bool {
  claim result
    == (@decision() is some(decision) and is_out_of_time(self, calendar, decision.responded_on))

  @decision() is some(decision) and @due_on(calendar) is some(due) and due < decision.responded_on
}

pub fn Review.status(self, calendar: Calendar, today: Day) -> Status {
  // A review is shown as approved exactly when the agency approved the plans that it's now about.
  claim (result is :approved)
    == (@decision() is some(decision) and decision.verdict is :approved and closes(self, decision))

  claim is_status(self, calendar, today, result)

  // No agency is shown to have decided on plans that aren't known to have reached it.
  claim if result is :approved | :objected { @received_on is not none }

  if @decision() is some(decision) {
    return match decision.verdict {
      :approved => :approved
      :objected => :objected
    }
  }

  if @received_on is none { return :referring }
  if @due_on(calendar) is some(due) and due < today { return :overdue }
  if @open_questions().is_empty() { :in_review } else { :paused }
}

// What the agency has yet to be told about its deadline. `now` dates a new `due`.
pub fn Review.chases_owed(
  self,
  schedule: Schedule,
  calendar: Calendar,
  today: Day,
  now: Moment,
) -> List<Chase> {
  claim every each in result { may_be_told(self, calendar, today, each) }

  // A running clock is owed all that its agency hasn't been told, by its own schedule.
  claim if is_chaseable(self) and @due_on(calendar) is some(due) {
    chase.is_all_owed(@told, due, schedule.step_on(calendar, due, today), now, result)
  }

  if @decision() is not none or not @open_questions().is_empty() { return [] }
  due = @due_on(calendar) else return []
  @told.owed(due, schedule.step_on(calendar, due, today), now)
}

pub spec fn is_chaseable(review: Review) -> Bool {
  review.received_on is not none
    and (every made in review.decisions { not closes(review, made) })
    and every question in review.questions { not is_open(review, question) }
}

// No agency is told a wrong date, or chased once it has decided or while it waits for an answer.
// It's told that it's overdue only if its days have run out, and reminded only if they haven't.
pub spec fn may_be_told(review: Review, calendar: Calendar, today: Day, sent: Chase) -> Bool {
  is_chaseable(review) and is_due_on(review, calendar, sent.due_on) and match sent.kind {
    :due(_) => true
    :step(:reminder(_)) => not is_out_of_time(review, calendar, today)
    :step(:overdue(_)) => is_out_of_time(review, calendar, today)
  }
}

pub fn Review.record_chase(edit self, sent: Chase, received_on: Day?) {
  claim took_chase(old self, self, sent, received_on)

  @told.record(sent, received_on)
}

// Chasing changes nothing that a deadline or a status is worked out from.
pub spec fn took_chase(before: Review, after: Review, sent: Chase, received_on: Day?) -> Bool {
  identical(after, Review { ..before, told: after.told })
    and chase.recorded(before.told, after.told, sent, received_on)
}

// What each status means.
pub spec fn is_status(review: Review, calendar: Calendar, today: Day, status: Status) -> Bool {
  is_running = review.decision() is none and review.received_on is not none
  has_time = is_running and not is_out_of_time(review, calendar, today)
  is_waiting = any question in review.questions { is_open(review, question) }
  match status {
    :approved => review.decision()?.verdict == :approved
    :objected => review.decision()?.verdict == :objected
    :referring => review.decision() is none and review.received_on is none
    :overdue => is_running and is_out_of_time(review, calendar, today)
    :paused => has_time and is_waiting
    :in_review => has_time and not is_waiting
  }
}

// Whether the agency had been charged all of its days before this one.
pub spec fn is_out_of_time(review: Review, calendar: Calendar, day: Day) -> Bool {
  review.received_on is some(start)
    and deadline.has_run_out(calendar, review.pauses(), start, review.allowed_days, day)
}

pub spec fn is_open(review: Review, question: Question) -> Bool {
  (every made in review.decisions { not drops(review, made, question) })
    and every answer in review.answers { not is_answer_to(answer, question) }
}

// A review has no due date only if its clock hasn't started, or would never run out as things
// stand.
pub spec fn is_due_on(review: Review, calendar: Calendar, due: Day?) -> Bool {
  start = review.received_on else return due is none
  day = due
    else return deadline.charged_days(calendar, review.pauses(), start, deadline.last_day)
      < review.allowed_days
  deadline.is_deadline(calendar, review.pauses(), start, review.allowed_days, day)
}
