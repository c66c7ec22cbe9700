// All that the worker remembers: the open applications, how far it has read each service's feed,
// and the messages that it has yet to get through to the exchange.
part docket_events, docket_responses, docket_receipts, docket_chases

import bytes { Bytes }
import ./application { Agencies, Application, Update }
import ./deadline { Calendar, Day }
import ./exchange { ChaseMessage, Message, Notice, QuestionKey }
import ./outcome { Outcome }
import ./register
import ./report { Report }
import ./review { Answer, Decision, Question, Receipt, Review, Revision, Standing }

// A response that has been taken, and whose agency may have to be told that it didn't count.
pub data Unsettled { response: Int, application: Text, agency: Text }

pub type Docket {
  pub readonly last_event: Int = 0,
  pub readonly last_response: Int = 0,
  pub readonly applications: Map<Text, Application> = Map(),
  pub readonly outbox: List<Message> = [],
  pub readonly calendar: Calendar,
  // Everything that happened before this day has been read from both feeds. Deadlines are judged by
  // it, and not by this machine's clock, so a response that's waiting to be read is never missed.
  pub readonly today: Day = 0,
  pub readonly unsettled: List<Unsettled> = [],
  // The events that answer each question which hasn't been read, until the log has named them.
  pub readonly stray_answers: Map<QuestionKey, List<Int>> = Map(),
  // The first three versions didn't keep each application's unreferred parts.
  pub readonly knows_unreferred: Bool = false,
}
  // Only an item that's newer than all before it in its feed can cause a message, so an id with
  // that item's number is never used again, even once its message has left the outbox.
  claim every method {
    @last_event >= old @last_event and @last_response >= old @last_response
  }
  claim every pub method except [take_event, take_receipts, settle] { @outbox == old @outbox }
  claim every method except [take_response, settle] { @unsettled == old @unsettled }

  // Nothing else moves the place in a feed, a review, or the day and calendar that it's judged by.
  claim every method except [take_event] { @last_event == old @last_event }
  claim every method except [take_response] { @last_response == old @last_response }
  claim every method except [infer_unreferred] { @knows_unreferred == old @knows_unreferred }
  claim every method except [advance] { @today == old @today }
  claim every method except [change_calendar] { identical(@calendar, old @calendar) }
  claim every pub method except [
    take_event,
    take_response,
    take_receipts,
    take_chase,
    infer_unreferred,
  ] { identical(@applications, old @applications) }

  // No agency is ever left waiting for a referral that won't be sent. As a claim on the type, this
  // would be tested at each start, which would be slow with a large backlog.
  claim every method {
    if forgets_nobody(old self) { forgets_nobody(self) }
  }

  // No two applications' plans go by one event, so neither do the ids of their referrals.
  claim every pub method {
    if numbers_plans(old self) { numbers_plans(self) }
  }

pub Docket is Bytes { is_saved = true }

pub fn Docket.new(take calendar: Calendar) -> Docket {
  claim forgets_nobody(result) and numbers_plans(result)

  Docket { calendar, knows_unreferred: true }
}

// Brings a docket of the first three versions up to date, by the agencies that the user now gives.
pub fn Docket.infer_unreferred(edit self, agencies: Agencies) {
  proved require not @knows_unreferred
  claim @knows_unreferred
  claim every id: Text {
    match ((old @applications).get(id), @applications.get(id)) {
      (some(was), some(now)) => application.inferred_unreferred(was, now, agencies)
      (was, now) => was is none and now is none
    }
  }

  for _, edit state in @applications { state.infer_unreferred(agencies) }
  @knows_unreferred = true
}

pub fn Docket.advance(edit self, today: Day) {
  claim @today == today

  @today = today
}

// Goes by the calendar that the user now gives, from `first` on.
pub fn Docket.change_calendar(edit self, calendar: Calendar, first: Day) {
  // Replacing last year's holidays with this year's takes no time from a clock that ran over both.
  claim every day: Day {
    @calendar.holidays.has(day)
      == (calendar.holidays.has(day) or (day < first and (old @calendar).holidays.has(day)))
  }

  // Whatever the user changes, a day that has passed is charged as it was, or becomes a holiday.
  // Every other day is charged as they now say.
  claim every day: Day {
    @calendar.is_working_day(day)
      == if day < first {
        (old @calendar).is_working_day(day) and not calendar.holidays.has(day)
      } else {
        Calendar { weekend: calendar.weekend, holidays: calendar.holidays }.is_working_day(day)
      }
  }

  claim @calendar.weekend == calendar.weekend

  @calendar.holidays.retain(day => day < first)
  @calendar.holidays.add_all(calendar.holidays)
  @calendar.change_weekend(calendar.weekend, first)
}

// Returns an agency that has a review but isn't listed. An amendment couldn't reopen that review.
pub fn Docket.unlisted_agency(self, agencies: Agencies) -> Text? {
  claim (result is none) == every _, state in @applications {
    every agency, _ in state.reviews { agencies.has(agency) }
  }

  for _, state in @applications {
    for agency, _ in state.reviews {
      if not agencies.has(agency) { return agency }
    }
  }

  none
}

pub fn Docket.reports(self) -> List<Report> {
  // Each open application has one report, which is judged by the docket's own calendar and day.
  claim result.size == @applications.size
  claim every index, entry in @applications.entry_list() {
    result[index].application == entry.key
      and result[index].revision == entry.value.revision
      and report.shows_all(result[index], entry.value, @calendar, @today)
  }

  @applications.map((id, state) => report.of_application(id, state, @calendar, @today))
}

fn Docket.find_review(self, id: Str, agency: Str) -> read Review? {
  (try @applications.get(id)).reviews.get(agency)
}

fn Docket.update_review(edit self, id: Str, agency: Str, take update: Update) -> Outcome {
  claim took_update(old self, self, id, agency, old update) and keeps_others(old self, self, id)

  edit updated = @applications.get(id) else return :unmatched
  updated.update_review(agency, update)
}

// ## The claims' terms

spec fn application_of(docket: Docket, id: Text) -> Application {
  docket.applications.get(id) else Application()
}

spec fn review_of(docket: Docket, id: Text, agency: Text) -> Review? {
  application_of(docket, id).reviews.get(agency)
}

spec fn took_update(before: Docket, after: Docket, id: Str, agency: Str, update: Update) -> Bool {
  was = before.applications.get(id) else return not after.applications.has(id)
  after.applications.get(id) is some(now) and application.took_update(was, now, agency, update)
}

spec fn keeps_others(before: Docket, after: Docket, id: Str) -> Bool {
  every other: Text {
    other == id or identical(after.applications.get(other), before.applications.get(other))
  }
}
