// Reads the reviews that the first version of the worker saved.
part of review

type ReviewV1 {
  revision: Revision,
  allowed_days: AllowedDays,
  received_on: Day? = none,
  decision: Decision? = none,
  questions: List<Question> = [],
  answered_on: Map<QuestionId, Day> = Map(),
}
  claim if @decision is some(decision) { decision.revision == @revision }

pub ReviewV1 is Bytes

fn upgraded(take saved: ReviewV1) -> Review {
  Review {
    revision: saved.revision,
    allowed_days: saved.allowed_days,
    received_on: saved.received_on,
    decision: saved.decision,
    questions: saved.questions,
    answered_on: saved.answered_on,
    unlisted_through: saved.revision,
  }
}
