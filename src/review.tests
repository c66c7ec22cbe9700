import ./dates { march, noon, weekdays_only }

// It's received on Monday the 1st, and due on Monday the 8th.
fn running_review() -> Review {
  var review = Review(1, 5, noon(1))
  review.record_receipt(1, march(1))
  review
}

fn Review.ask(edit self, id: QuestionId, revision: Revision, day: Int) {
  question = Question { id, revision, text: "How wide?", asked_on: march(day) }
  expect @record_question(question, noon(day)) == :taken
}

fn Review.decide(edit self, verdict: Verdict, revision: Revision, day: Int) {
  decision = Decision { revision, verdict, comment: "", responded_on: march(day) }
  expect @record_decision(decision, noon(day)) == :taken
}

fn Review.on(self, day: Int) -> Status { @status(weekdays_only(), march(day)) }
fn Review.due(self) -> Day? { @due_on(weekdays_only()) }

test "a review is overdue from the day after its deadline" {
  expect Review(1, 5, noon(1)).on(30) == :referring
  expect running_review().on(8) == :in_review
  expect running_review().on(9) == :overdue
}

test "a late decision closes the review, and is marked as late" {
  var review = running_review()
  review.decide(:objected, 1, 9)
  expect review.on(30) == :objected and review.was_late(weekdays_only())
}

test "a verdict that's changed after the deadline isn't late" {
  var review = running_review()
  review.decide(:objected, 1, 8)
  review.decide(:approved, 1, 20)
  expect review.on(30) == :approved and not review.was_late(weekdays_only())
}

test "the clock is paused until every question is answered" {
  var review = running_review()
  review.ask(1, 1, 3)
  review.ask(2, 1, 4)
  review.record_answer(1, march(5))
  expect review.on(30) == :paused and review.due() is none

  review.record_answer(2, march(10))
  review.record_answer(2, march(12))
  expect review.on(12) == :in_review and review.due() == march(16)
}

test "an answer may be read before its question" {
  var review = running_review()
  review.record_answer(1, march(4))
  review.ask(1, 1, 3)
  expect review.due() == march(10)
}

test "a question after the deadline doesn't undo being overdue" {
  var review = running_review()
  review.ask(1, 1, 9)
  expect review.on(10) == :overdue and review.open_questions().size == 1
}

test "a reopened review has a new clock, which the older plans can't start or stop" {
  var review = running_review()
  review.decide(:approved, 1, 2)
  review.reopen(2, 5, noon(3))
  review.record_receipt(1, march(1))
  expect review.on(10) == :referring

  review.record_receipt(2, march(10))
  review.decide(:approved, 1, 11)
  expect review.on(11) == :in_review and review.due() == march(17)

  review.decide(:approved, 2, 12)
  expect review.on(12) == :approved
}

test "an amendment isn't an answer" {
  var review = running_review()
  review.ask(1, 1, 3)
  review.reopen(2, 5, noon(3))
  review.record_receipt(2, march(4))
  expect review.on(30) == :paused

  review.record_answer(1, march(8))
  expect review.due() == march(15)
}

test "a decision drops the questions about those plans, and not about newer ones" {
  var review = running_review()
  review.ask(1, 1, 3)
  review.reopen(2, 5, noon(3))
  review.record_receipt(2, march(4))
  review.ask(2, 2, 5)
  review.decide(:approved, 1, 8)
  expect review.open_questions().map(question => question.id) == [2]

  review.record_answer(2, march(5))
  review.record_answer(1, march(20))
  expect review.due() == march(15)
}

test "a decision may seem to come before its plans, by as much as the services' clocks differ" {
  var review = running_review()
  approval = Decision { revision: 1, verdict: :approved, comment: "", responded_on: march(1) }
  expect review.record_decision(approval, noon(1) - 5m - 1ms) == :unreferred
  expect review == running_review()
  expect review.record_decision(approval, noon(1) - 5m) == :taken
}

test "a question that names the wrong revision still pauses the clock" {
  var review = running_review()
  review.ask(1, 7, 3)
  expect review.on(30) == :paused
}
