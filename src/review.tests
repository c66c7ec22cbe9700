import ./dates { march, noon, weekdays_only }

// It's received on Monday the 1st, and due on Monday the 8th.
fn running_review() -> Review {
  var review = Review(1, 5, noon(1))
  review.receive(1, 1)
  review
}

fn Review.receive(edit self, revision: Revision, day: Int) {
  @record_receipt(revision, 0, Receipt { at: noon(day), day: march(day) })
}

fn Review.ask(edit self, id: QuestionId, revision: Revision, day: Int) {
  question = Question { id, revision, text: "How wide?", asked_at: noon(day), asked_on: march(day) }
  expect @record_question(question) == :taken
}

fn Review.answer(edit self, question: QuestionId, day: Int) {
  expect @record_answer(Answer { question, at: noon(day), day: march(day) }) == :taken
}

// It comes after every question so far.
fn Review.next_decision(self, verdict: Verdict, revision: Revision, day: Int) -> Decision {
  seq = (@questions.last()?.id else 0) + 1
  Decision { seq, revision, verdict, comment: "", at: noon(day), responded_on: march(day) }
}

fn Review.decide(edit self, verdict: Verdict, revision: Revision, day: Int) {
  expect @record_decision(@next_decision(verdict, revision, day)) == :taken
}

fn Review.on(self, day: Int) -> Status { @status(weekdays_only(), march(day)) }
fn Review.due(self) -> Day? { @due_on(weekdays_only()) }

test "a review is overdue from the day after its deadline" {
  expect Review(1, 5, noon(1)).on(30) == :referring
  expect running_review().on(8) == :in_review
  expect running_review().on(9) == :overdue
}

test "a late decision closes the review, and is marked as late" {
  var review = running_review()
  review.decide(:objected, 1, 9)
  expect review.on(30) == :objected and review.was_late(weekdays_only())
}

test "a verdict that's changed after the deadline isn't late" {
  var review = running_review()
  review.decide(:objected, 1, 8)
  review.decide(:approved, 1, 20)
  expect review.on(30) == :approved and not review.was_late(weekdays_only())
}

test "the clock is paused until every question is answered" {
  var review = running_review()
  review.ask(1, 1, 3)
  review.ask(2, 1, 4)
  review.answer(1, 5)
  expect review.on(30) == :paused and review.due() is none

  review.answer(2, 10)
  review.answer(2, 12)
  expect review.on(12) == :in_review and review.due() == march(16)
}

test "an answer may be read before its question" {
  var review = running_review()
  review.answer(1, 4)
  review.ask(1, 1, 3)
  expect review.due() == march(10)
}

test "an answer from before its question doesn't count, in either order, and a later one does" {
  var review = running_review()
  question = Question { id: 1, revision: 1, text: "", asked_at: noon(3), asked_on: march(3) }
  early = each(
    Answer { question: 1, at: noon(1), day: march(1) },
    Answer { question: 1, at: noon(3) - 5m - 1ms, day: march(3) },
  )
  if each(true, false) {
    expect review.record_answer(early) == :taken
      and review.record_question(question) == :early_answer
  } else {
    expect review.record_question(question) == :taken
      and review.record_answer(early) == :early_answer
  }

  expect review.on(30) == :paused
  review.answer(1, 4)
  expect review.due() == march(10)
}

test "an answer counts if the services' clocks put it just before midnight and its question after" {
  var review = running_review()
  midnight = noon(3) - 12h
  question = Question { id: 1, revision: 1, text: "", asked_at: midnight, asked_on: march(3) }
  expect review.record_question(question) == :taken
  expect review.record_answer(Answer { question: 1, at: midnight - 5m, day: march(2) }) == :taken
  expect review.due() == march(9)
}

test "a question after the deadline doesn't undo being overdue" {
  var review = running_review()
  review.ask(1, 1, 9)
  expect review.on(10) == :overdue and review.open_questions().size == 1
}

test "a reopened review has a new clock, which the older plans can't start or stop" {
  var review = running_review()
  review.decide(:approved, 1, 2)
  review.reopen(2, 5)
  review.receive(1, 1)
  expect review.on(10) == :referring

  review.receive(2, 10)
  review.decide(:approved, 1, 11)
  expect review.on(11) == :in_review and review.due() == march(17)

  review.decide(:approved, 2, 12)
  expect review.on(12) == :approved
}

test "an amendment isn't an answer" {
  var review = running_review()
  review.ask(1, 1, 3)
  review.reopen(2, 5)
  review.receive(2, 4)
  expect review.on(30) == :paused

  review.answer(1, 8)
  expect review.due() == march(15)
}

test "a decision drops the questions about those plans, and not about newer ones" {
  var review = running_review()
  review.ask(1, 1, 3)
  review.reopen(2, 5)
  review.receive(2, 4)
  review.ask(2, 2, 5)
  review.decide(:approved, 1, 8)
  expect review.open_questions().map(question => question.id) == [2]

  review.answer(2, 5)
  review.answer(1, 20)
  expect review.due() == march(15)
}

test "a decision may seem to come before its referral, by as much as rounding to a second" {
  var review = running_review()
  approval = review.next_decision(:approved, 1, 1)
  expect review.record_decision(Decision { ..approval, at: noon(1) - 1s - 1ms }) == :unsolicited
  expect review.on(1) == :in_review
  expect review.record_decision(Decision { ..approval, at: noon(1) - 1s }) == :taken
  expect review.on(1) == :approved
}

test "a decision that's read before its receipt drops only the questions that came before it" {
  var review = Review(1, 5, noon(1))
  review.ask(1, 1, 2)
  expect review.record_decision(review.next_decision(:objected, 1, 3)) == :unconfirmed
  review.ask(3, 1, 3)
  expect review.on(3) == :referring and review.open_questions().size == 2

  review.receive(1, 1)
  expect review.on(3) == :objected and review.open_questions().map(open => open.id) == [3]
}

test "a question that names the wrong revision still pauses the clock" {
  var review = running_review()
  review.ask(1, 7, 3)
  expect review.on(30) == :paused
}

test "an answer that the first version saved still counts on its question's own day" {
  question = QuestionV1 { id: 1, revision: 1, text: "", asked_on: march(3) }
  var review = upgraded_from_v2(upgraded_from_v1(ReviewV1 {
    revision: 1,
    allowed_days: 5,
    received_on: march(1),
    questions: [question],
    answered_on: Map.of_pairs([(2, march(4))]),
  }))

  // These are the first moment of the 3rd and the last of the 4th, anywhere on earth.
  expect review.record_answer(Answer { question: 1, at: noon(3) - 26h, day: march(3) }) == :taken
  unread = Question { id: 2, revision: 1, text: "", asked_at: noon(5), asked_on: march(4) }
  expect review.record_question(unread) == :taken and review.due() == march(10)
}
