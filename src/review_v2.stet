// Reads the reviews that the second version of the worker saved.
part of review

type ReviewV2 {
  revision: Revision,
  allowed_days: AllowedDays,
  received_on: Day? = none,
  decision: DecisionV1? = none,
  questions: List<QuestionV2> = [],
  answers: List<Answer> = [],
  lodged_at: Map<Revision, Moment> = Map(),
  unlisted_through: Int = 0,
}
  claim if @decision is some(decision) { decision.revision == @revision }

pub ReviewV2 is Bytes {
  version = 2
  fn upgrade(take saved: ReviewV1) -> ReviewV2 { upgraded_from_v1(saved) }
}

data QuestionV2 {
  id: QuestionId,
  revision: Revision,
  text: Text,
  asked_at: Moment,
  asked_on: Day,
  dropped_on: Day? = none,
}

// It didn't keep the decision that dropped a question. An answer on that day has the same effect,
// so one takes the place of any later ones.
fn ReviewV2.answers_and_drops(self) -> List<Answer> {
  drops = @questions.filter_map(question => question.dropped_on.map(day => Answer {
    question: question.id,
    at: question.asked_at,
    day,
  }))

  in_time = @answers.filter(
    answer => not drops.any(drop => drop.question == answer.question and drop.day < answer.day)
  )
  in_time + drops
}

// It kept no times of receipts or decisions. So each receipt is dated as early as it may have been
// and the decision as late, and no true decision stops counting.
fn upgraded_from_v2(take saved: ReviewV2) -> Review {
  var decisions = List<Decision>()
  if saved.decision is some(made) {
    decisions.push(Decision {
      seq: unnumbered,  // It has already dropped its questions.
      revision: made.revision,
      verdict: made.verdict,
      comment: made.comment,
      at: latest_on(made.responded_on),
      responded_on: made.responded_on,
    })
  }

  Review {
    revision: saved.revision,
    allowed_days: saved.allowed_days,
    opened_at: if saved.unlisted_through == 0 { saved.lodged_at.values().min() } else { none },
    received_on: saved.received_on,
    received_at: Map.of_pairs(saved.lodged_at.map((plans, lodged) => (plans, lodged - max_skew))),
    decisions,
    questions: saved.questions.map(question => Question {
      id: question.id,
      revision: question.revision,
      text: question.text,
      asked_at: question.asked_at,
      asked_on: question.asked_on,
    }),
    answers: saved.answers_and_drops(),
    unlisted_through: saved.unlisted_through,
  }
}

// Whatever becomes of a review, and whenever, a decision that it held before the upgrade closes it
// for no later referral. The first version's reviews come through here too.
pub proof fn old_decision_closes_no_later_referral(saved: ReviewV2, later: Review) {
  require later.revision != saved.revision or later.round > 0
  claim every made in upgraded_from_v2(saved).decisions { not closes(later, made) }
}
