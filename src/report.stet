// Where an application's reviews stand, as the register is told.
import json { Json }
import time
import ./application { Application }
import ./deadline { Calendar, Day }
import ./review { QuestionId, Review, Revision, Status }

// `revision` is that of the latest plans. A review has an older one if nothing of its own changed.
pub data Report is Json {
  application: Text,
  revision: Int,
  reviews: Map<Text, ReviewReport>,
  unreferred_parts: List<Text>,
}

pub data ReviewReport {
  status: Status,
  revision: Revision,
  received_on: time.Date?,
  due_on: time.Date?,
  chased_on: time.Date?,
  decision: DecisionReport?,
  questions: List<OpenQuestion>,
}

pub data DecisionReport { responded_on: time.Date, late: Bool, comment: Text }
pub data OpenQuestion { question: QuestionId, asked_on: time.Date, text: Text }

pub fn of_application(id: Str, state: Application, calendar: Calendar, today: Day) -> Report {
  // The register is only told of an approval that's for the plans that the agency was last sent.
  claim every agency, shown in result.reviews {
    shown.status is not :approved or (state.reviews.get(agency) is some(kept) and is_approved(kept))
  }

  // It's about these plans, and shows every review and unreferred part, and nothing else.
  claim result.application == id and result.revision == state.revision
  claim shows_all(result, state, calendar, today)

  var reviews = Map<Text, ReviewReport>()
  for agency, kept in state.reviews { reviews[agency] = of_review(kept, calendar, today) }
  Report {
    application: id,
    revision: state.revision,
    reviews,
    unreferred_parts: state.unreferred_parts(),
  }
}

spec fn is_approved(kept: Review) -> Bool {
  kept.decision() is some(made) and made.verdict is :approved and review.closes(kept, made)
}

pub spec fn shows_all(report: Report, state: Application, calendar: Calendar, today: Day) -> Bool {
  report.unreferred_parts == state.unreferred_parts() and every agency: Text {
    if state.reviews.get(agency) is some(kept) {
      report.reviews.get(agency) is some(shown) and shows(shown, kept, calendar, today)
    } else {
      not report.reviews.has(agency)
    }
  }
}

spec fn shows(shown: ReviewReport, kept: Review, calendar: Calendar, today: Day) -> Bool {
  open = kept.questions.filter(question => review.is_open(kept, question))
  review.is_status(kept, calendar, today, shown.status)
    and shown.revision == kept.revision
    and shown.received_on?.day_number() == kept.received_on
    and shown.chased_on?.day_number() == kept.told.chased_on
    and shows_ending(shown, kept, calendar)
    and shown.questions.size == open.size
    and every index, question in open {
      shown.questions[index].question == question.id
        and shown.questions[index].asked_on.day_number() == question.asked_on
        and shown.questions[index].text == question.text
    }
}

// A review shows its decision if it has one, and otherwise its deadline.
spec fn shows_ending(shown: ReviewReport, kept: Review, calendar: Calendar) -> Bool {
  made = kept.decision() else return shown.decision is none
    and review.is_due_on(kept, calendar, shown.due_on?.day_number())
  shown.due_on is none
    and shown.decision is some(told)
    and told.responded_on.day_number() == made.responded_on
    and told.late == review.is_out_of_time(kept, calendar, made.responded_on)
    and told.comment == made.comment
}

fn of_review(kept: Review, calendar: Calendar, today: Day) -> ReviewReport {
  claim shows(result, kept, calendar, today)

  decision = kept.decision()
  ReviewReport {
    status: kept.status(calendar, today),
    revision: kept.revision,
    received_on: kept.received_on.map(date),
    due_on: if decision is none { kept.due_on(calendar).map(date) } else { none },
    chased_on: kept.told.chased_on.map(date),
    decision: decision.map(made => DecisionReport {
      responded_on: date(made.responded_on),
      late: kept.was_late(calendar),
      comment: made.comment,
    }),
    questions: kept.open_questions().map(open => OpenQuestion {
      question: open.id,
      asked_on: date(open.asked_on),
      text: open.text,
    }),
  }
}

fn date(day: Day) -> time.Date { time.Date.from_day_number(day) }

// For example, "fire approved, roads in_review (due 2027-03-16); not referred: trees".
pub fn Report.summary(self) -> Text {
  reviews = if @reviews.is_empty() {
    "no agency reviews these plans"
  } else {
    @reviews.map((agency, shown) => "{agency} {shown.summary()}").join(", ")
  }

  if @unreferred_parts.is_empty() { return reviews }
  "{reviews}; not referred: {@unreferred_parts.join(", ")}"
}

fn ReviewReport.summary(self) -> Text {
  if @due_on is some(due) {
    chased = if @chased_on is some(day) { ", chased {day}" } else { "" }
    return "{@status.name} (due {due}{chased})"
  }

  if @decision is some(made) and made.late { "{@status.name} (late)" } else { @status.name }
}
