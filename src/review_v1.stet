// Reads the reviews that the first version of the worker saved.
part of review

type ReviewV1 {
  revision: Revision,
  allowed_days: AllowedDays,
  received_on: Day? = none,
  decision: DecisionV1? = none,
  questions: List<QuestionV1> = [],
  answered_on: Map<QuestionId, Day> = Map(),
}
  claim if @decision is some(decision) { decision.revision == @revision }

pub ReviewV1 is Bytes

data DecisionV1 { revision: Revision, verdict: Verdict, comment: Text, responded_on: Day }

data QuestionV1 {
  id: QuestionId,
  revision: Revision,
  text: Text,
  asked_on: Day,
  dropped_on: Day? = none,
}

// It kept dates without times, and their time zone isn't known here. So each question is dated as
// early as it may have been and each answer as late, and no true answer stops counting.
fn earliest_on(day: Day) -> Moment { time.Date.from_day_number(day).start_of_day() - 14h }
fn latest_on(day: Day) -> Moment { time.Date.from_day_number(day).start_of_day() + 36h }

fn upgraded_from_v1(take saved: ReviewV1) -> ReviewV2 {
  ReviewV2 {
    revision: saved.revision,
    allowed_days: saved.allowed_days,
    received_on: saved.received_on,
    decision: saved.decision,
    questions: saved.questions.map(question => QuestionV2 {
      id: question.id,
      revision: question.revision,
      text: question.text,
      asked_at: earliest_on(question.asked_on),
      asked_on: question.asked_on,
      dropped_on: question.dropped_on,
    }),
    answers: saved.answered_on.map((question, day) => Answer { question, at: latest_on(day), day }),
    unlisted_through: saved.revision,
  }
}
