// All that the worker remembers: the open applications, how far it has read each service's feed,
// and the messages that it has yet to get through to the exchange.
import bytes { Bytes }
import ./application { Agencies, Application, Update }
import ./deadline { Calendar, Day }
import ./exchange { ChaseMessage, Message, Notice, QuestionKey }
import ./outcome { Outcome }
import ./register
import ./report { Report }
import ./review { Answer, Decision, Question, Receipt, Review, Revision, Standing }

// A response that has been taken, and whose agency may have to be told that it didn't count.
pub data Unsettled { response: Int, application: Text, agency: Text }

pub type Docket {
  pub readonly last_event: Int = 0,
  pub readonly last_response: Int = 0,
  pub readonly applications: Map<Text, Application> = Map(),
  pub readonly outbox: List<Message> = [],
  pub readonly calendar: Calendar,
  // Everything that happened before this day has been read from both feeds. Deadlines are judged by
  // it, and not by this machine's clock, so a response that's waiting to be read is never missed.
  pub readonly today: Day = 0,
  pub readonly unsettled: List<Unsettled> = [],
  // The events that answer each question which hasn't been read, until the log has named them.
  pub readonly stray_answers: Map<QuestionKey, List<Int>> = Map(),
  // Earlier versions didn't keep each application's unreferred parts.
  pub readonly knows_unreferred: Bool = false,
}
  // Only an item that's newer than all before it in its feed can cause a message, so an id with
  // that item's number is never used again, even once its message has left the outbox.
  claim every method {
    @last_event >= old @last_event and @last_response >= old @last_response
  }
  claim every method except [take_event, take_receipts, settle] { @outbox == old @outbox }
  claim every method except [take_response, settle] { @unsettled == old @unsettled }

  // Nothing else moves the place in a feed, a review, or the day and calendar that it's judged by.
  claim every method except [take_event] { @last_event == old @last_event }
  claim every method except [take_response] { @last_response == old @last_response }
  claim every method except [infer_unreferred] { @knows_unreferred == old @knows_unreferred }
  claim every method except [advance] { @today == old @today }
  claim every method except [change_calendar] { identical(@calendar, old @calendar) }
  claim every method except [
    take_event,
    take_response,
    take_receipts,
    take_chase,
    update_review,
    infer_unreferred,
  ] { identical(@applications, old @applications) }

  // No agency is ever left waiting for a referral that won't be sent. As a claim on the type, this
  // would be tested at each start, which would be slow with a large backlog.
  claim every method {
    if forgets_nobody(old self) { forgets_nobody(self) }
  }

  claim every method {
    if numbers_plans(old self) { numbers_plans(self) }
  }

pub Docket is Bytes { is_saved = true }

pub fn Docket.new(take calendar: Calendar) -> Docket {
  claim forgets_nobody(result) and numbers_plans(result)

  Docket { calendar, knows_unreferred: true }
}

// Brings a docket from an earlier version up to date, by the agencies that the user now gives.
pub fn Docket.infer_unreferred(edit self, agencies: Agencies) {
  proved require not @knows_unreferred
  claim @knows_unreferred
  claim every id: Text {
    match ((old @applications).get(id), @applications.get(id)) {
      (some(was), some(now)) => application.inferred_unreferred(was, now, agencies)
      (was, now) => was is none and now is none
    }
  }

  for _, edit state in @applications { state.infer_unreferred(agencies) }
  @knows_unreferred = true
}

pub fn Docket.advance(edit self, today: Day) {
  claim @today == today

  @today = today
}

// Goes by the calendar that the user now gives, from `first` on.
pub fn Docket.change_calendar(edit self, calendar: Calendar, first: Day) {
  // Replacing last year's holidays with this year's takes no time from a clock that ran over both.
  claim every day: Day {
    @calendar.holidays.has(day)
      == (calendar.holidays.has(day) or (day < first and (old @calendar).holidays.has(day)))
  }

  // Whatever the user changes, a day that has passed is charged as it was, or becomes a holiday.
  // Every other day is charged as they now say.
  claim every day: Day {
    @calendar.is_working_day(day)
      == if day < first {
        (old @calendar).is_working_day(day) and not calendar.holidays.has(day)
      } else {
        Calendar { weekend: calendar.weekend, holidays: calendar.holidays }.is_working_day(day)
      }
  }

  claim @calendar.weekend == calendar.weekend

  @calendar.holidays.retain(day => day < first)
  @calendar.holidays.add_all(calendar.holidays)
  @calendar.change_weekend(calendar.weekend, first)
}

// Returns an agency that has a review but isn't listed. An amendment couldn't reopen that review.
pub fn Docket.unlisted_agency(self, agencies: Agencies) -> Text? {
  claim (result is none) == every _, state in @applications {
    every agency, _ in state.reviews { agencies.has(agency) }
  }

  for _, state in @applications {
    for agency, _ in state.reviews {
      if not agencies.has(agency) { return agency }
    }
  }

  none
}

// `day` is the date of the event.
pub fn Docket.take_event(
  edit self,
  event: register.Event,
  day: Day,
  agencies: Agencies,
) -> Outcome {
  // An event is taken once, so reading it again can't cause a second referral or reset a clock.
  claim @last_event == max(old @last_event, event.seq)
  claim if event.seq <= old @last_event { identical(self, old self) }

  // No message that's waiting is lost or changed.
  claim @outbox.size >= (old @outbox).size and @outbox[..(old @outbox).size] == old @outbox

  // Each agency that's owed a message gets exactly one, and no other message is queued.
  claim every agency: Text {
    queued(old self, self).count(message => message.agency == agency)
      == if is_owed_message(old self, event, agencies, agency) { 1 } else { 0 }
  }

  claim every message in queued(old self, self) {
    is_message_for(message, old self, event, agencies)
  }

  // Each message uses up an id that was spare, and no id becomes spare again.
  claim if numbers_plans(old self) {
    every message in queued(old self, self) {
      is_spare(old self, message.cause, message.agency)
        and not is_spare(self, message.cause, message.agency)
    }
  }

  claim every cause: Int, agency: Text {
    if is_spare(self, cause, agency) { is_spare(old self, cause, agency) }
  }

  // It has its effect on its own application, and on no other.
  claim if event.seq > old @last_event { took_event(old self, self, event, day, agencies) }
  claim keeps_others(old self, self, event.application)

  // One that can't be read changes nothing but the place in the feed.
  claim if event.change is none {
    identical(self, Docket { ..old self, last_event: @last_event })
  }

  if event.seq <= @last_event { return :repeated }
  @last_event = event.seq

  change = event.change else return :unreadable
  match change {
    :plans(plans) => {
      edit amended = @applications.get_or_insert(event.application, Application())
      if plans.revision <= amended.revision { return :outdated }
      referrals = amended.take_plans(plans.revision, plans.parts, event.seq, event.at, agencies)
      for agency, referral in referrals {
        @outbox.push(message_for(event, agency, :referral(referral)))
      }
    }
    :answer(answer) => {
      update = Update.answered(Answer { question: answer.question, at: event.at, day })
      outcome = @update_review(event.application, answer.agency, update)
      if outcome is :unmatched { return outcome }
      @note_if_stray(event.seq, QuestionKey {
        application: event.application,
        agency: answer.agency,
        question: answer.question,
      })

      forwarded = exchange.Answer { question: answer.question, text: answer.text }
      @outbox.push(message_for(event, answer.agency, :answer(forwarded)))
      return outcome
    }
    :refer(refer) => {
      edit referred = @applications.get(event.application) else return :unmatched
      agency = agencies.get(refer.agency) else return :no_agency
      referral = referred.take_refer(refer.agency, agency, event.at) catch reason { return reason }
      var message = message_for(event, refer.agency, :referral(referral))

      // A docket that's rebuilt by today's config refers these plans as it reads them. With the
      // same id, the exchange takes that for a repeat, and the clock keeps its start.
      if referral.round == 0 and referred.plans_event is some(lodged) { message.cause = lodged }
      @outbox.push(message)
    }
    :closed => {
      closed = @applications.swap_remove(event.application) else return :unmatched
      for agency, _ in closed.reviews { @outbox.push(message_for(event, agency, :closed)) }
    }
  }

  :taken
}

fn Docket.note_if_stray(edit self, event: Int, key: QuestionKey) {
  if @find_review(key.application, key.agency)?.has_question(key.question) == true { return }
  @stray_answers.get_or_insert(key, []).push(event)
}

pub fn Docket.forget_stray_answers(edit self) { @stray_answers.clear() }

spec fn queued(before: Docket, after: Docket) -> [Message] {
  after.outbox[min(before.outbox.size, after.outbox.size)..]
}

spec fn application_of(docket: Docket, id: Text) -> Application {
  docket.applications.get(id) else Application()
}

// Each application's plans came in an event of their own, which has been taken.
spec fn numbers_plans(docket: Docket) -> Bool {
  every id: Text, other: Text {
    if application_of(docket, id).plans_event is some(event) {
      event <= docket.last_event
        and (other == id or application_of(docket, other).plans_event != event)
    }
  }
}

// Whether an event's number may yet be used for a message to that agency. It's either still to be
// taken, or brought an application's latest plans, which that agency hasn't been referred.
spec fn is_spare(docket: Docket, event: Int, agency: Text) -> Bool {
  event > docket.last_event or any id: Text {
    application_of(docket, id).plans_event == event
      and application.next_round(application_of(docket, id), agency) == 0
  }
}

spec fn is_owed_message(
  before: Docket,
  event: register.Event,
  agencies: Agencies,
  agency: Text,
) -> Bool {
  state = application_of(before, event.application)
  change = event.change else return false
  event.seq > before.last_event and match change {
    :plans(plans) =>
      application.needs_referral(state, plans.revision, plans.parts, agencies, agency)
    :answer(answer) => agency == answer.agency and state.reviews.has(agency)
    :refer(refer) => agency == refer.agency
      and agencies.get(agency) is some(listed)
      and application.can_refer(state, agency, listed)
    :closed => state.reviews.has(agency)
  }
}

spec fn is_message_for(
  message: Message,
  before: Docket,
  event: register.Event,
  agencies: Agencies,
) -> Bool {
  state = application_of(before, event.application)
  change = event.change else return false
  is_first_refer = change is :refer(_) and application.next_round(state, message.agency) == 0
  message.cause == (if is_first_refer { state.plans_event else event.seq } else { event.seq })
    and message.application == event.application
    and match (change, message.content) {
      (:plans(plans), :referral(referral)) => agencies.get(message.agency) is some(agency)
        and application.is_referral_of(referral, state, plans.revision, plans.parts, agency)
      (:answer(answer), :answer(sent)) =>
        sent.question == answer.question and sent.text == answer.text
      (:refer(_), :referral(referral)) => agencies.get(message.agency) is some(agency)
        and application.is_full_referral(referral, state, message.agency, agency)
      (:closed, :closed) => true
      else => false
    }
}

spec fn took_event(
  before: Docket,
  after: Docket,
  event: register.Event,
  day: Day,
  agencies: Agencies,
) -> Bool {
  change = event.change else return identical(after.applications, before.applications)
  match change {
    :plans(plans) => after.applications.get(event.application) is some(now)
      and application.took_plans(
        application_of(before, event.application),
        now,
        plans.revision,
        plans.parts,
        event.seq,
        event.at,
        agencies,
      )
    :answer(answer) => took_update(
      before,
      after,
      event.application,
      answer.agency,
      :answered(Answer { question: answer.question, at: event.at, day }),
    )
    :refer(refer) => took_refer(before, after, event, refer.agency, agencies)
    :closed => not after.applications.has(event.application)
  }
}

spec fn took_refer(
  before: Docket,
  after: Docket,
  event: register.Event,
  name: Text,
  agencies: Agencies,
) -> Bool {
  (some(was), some(agency)) = (before.applications.get(event.application), agencies.get(name))
    else return identical(after.applications, before.applications)
  after.applications.get(event.application) is some(now)
    and application.took_refer(was, now, name, agency, event.at)
}

spec fn took_update(before: Docket, after: Docket, id: Str, agency: Str, update: Update) -> Bool {
  was = before.applications.get(id) else return not after.applications.has(id)
  after.applications.get(id) is some(now) and application.took_update(was, now, agency, update)
}

spec fn keeps_others(before: Docket, after: Docket, id: Str) -> Bool {
  every other: Text {
    other == id or identical(after.applications.get(other), before.applications.get(other))
  }
}

fn message_for(event: register.Event, agency: Str, take content: exchange.Content) -> Message {
  Message { cause: event.seq, application: event.application, agency, content }
}

// `day` is the date of the response.
pub fn Docket.take_response(edit self, response: exchange.Response, day: Day) -> Outcome {
  claim @last_response == max(old @last_response, response.seq)
  claim if response.seq <= old @last_response { identical(self, old self) }

  // A response is recorded in its own agency's review, and changes no other review, whether of this
  // application or another. One that can't be read changes no review at all.
  claim if response.seq > old @last_response {
    match update_from(response, day) {
      some(update) => took_update(old self, self, response.application, response.agency, update)
      none => identical(@applications, old @applications)
    }
  }

  claim keeps_others(old self, self, response.application)

  // Whatever an agency with a review says, other than a question, is left for `settle`, once.
  claim @unsettled
    == if response.seq > old @last_response and may_need_notice(old self, response) {
      old @unsettled + [
        Unsettled {
          response: response.seq,
          application: response.application,
          agency: response.agency,
        },
      ]
    } else {
      old @unsettled
    }

  if response.seq <= @last_response { return :repeated }
  @last_response = response.seq
  if response.question_key() is some(key) { _ = @stray_answers.swap_remove(key) }

  // A review that opened after the response is left out, as it would be if it hadn't been read yet.
  if response.statement is not some(:question(_))
      and @find_review(response.application, response.agency) is some(open)
      and open.had_begun(response.at) {
    @unsettled.push(Unsettled {
      response: response.seq,
      application: response.application,
      agency: response.agency,
    })
  }

  statement = response.statement else return :unreadable
  update: Update = match statement {
    :question(asked) => :asked(Question {
      id: response.seq,
      revision: asked.revision,
      text: asked.text,
      asked_at: response.at,
      asked_on: day,
    })
    :decision(made) => :decided(Decision {
      seq: response.seq,
      revision: made.revision,
      verdict: made.verdict,
      comment: made.comment else "",
      at: response.at,
      responded_on: day,
    })
  }

  @update_review(response.application, response.agency, update)
}

spec fn may_need_notice(docket: Docket, response: exchange.Response) -> Bool {
  response.statement is not some(:question(_))
    and review_of(docket, response.application, response.agency) is some(open)
    and review.is_expected(open, response.at)
}

spec fn update_from(response: exchange.Response, day: Day) -> Update? {
  match try response.statement {
    :question(asked) => :asked(Question {
      id: response.seq,
      revision: asked.revision,
      text: asked.text,
      asked_at: response.at,
      asked_on: day,
    })
    :decision(made) => :decided(Decision {
      seq: response.seq,
      revision: made.revision,
      verdict: made.verdict,
      comment: made.comment else "",
      at: response.at,
      responded_on: day,
    })
  }
}

// Queues a notice for each response that's now known not to count.
pub fn Docket.settle(edit self) {
  // A response is kept for as long as it's in doubt, so none is settled twice.
  claim @unsettled == (old @unsettled).filter(each => (old self).standing_of(each) == :in_doubt)

  // The notices follow every message that's waiting.
  claim @outbox == old @outbox + (old @unsettled).filter_map(each => (old self).notice_for(each))

  @outbox.append(@unsettled.filter_map(each => @notice_for(each)))
  @unsettled = @unsettled.filter(each => @standing_of(each) == :in_doubt)
}

// It's none once the application has closed.
fn Docket.standing_of(self, taken: Unsettled) -> Standing? {
  claim match review_of(self, taken.application, taken.agency) {
    some(open) => result is some(standing) and review.is_standing(open, taken.response, standing)
    none => result is none
  }

  @find_review(taken.application, taken.agency)?.standing_of(taken.response)
}

fn Docket.notice_for(self, taken: Unsettled) -> Message? {
  claim (result is not none) == (@standing_of(taken) == :not_counted)
  claim if result is some(message) {
    message.cause == taken.response
      and message.application == taken.application
      and message.agency == taken.agency
      and message.content is :not_counted(notice)
      and notice.response == taken.response
      and notice.revision == review_of(self, taken.application, taken.agency)?.revision
  }

  open = try @find_review(taken.application, taken.agency)
  if open.standing_of(taken.response) is not :not_counted { return none }
  Message {
    cause: taken.response,
    application: taken.application,
    agency: taken.agency,
    content: :not_counted(Notice { response: taken.response, revision: open.revision }),
  }
}

// Takes the messages that the exchange has accepted out of the outbox, given a receipt for each id.
// A referral's clock starts on the day of its receipt.
pub fn Docket.take_receipts(edit self, receipts: Map<Text, Receipt>) {
  // A message is kept until there's a receipt for it, and no longer.
  claim every message in @outbox { not receipts.has(message.id()) }
  claim every message in old @outbox { receipts.has(message.id()) or @outbox.has(message) }

  claim @outbox == (old @outbox).filter(message => not receipts.has(message.id()))

  // The receipts are recorded against their own referrals, and change nothing else.
  claim took_receipts(old self, self, old @outbox, receipts)

  for index, message in copy @outbox {
    invariant took_receipts(old self, self, (old @outbox)[..index], receipts)

    if message.content is :referral(referral) and receipts.get(message.id()) is some(receipt) {
      // There's no review to update if the application has closed since.
      update = Update.received(referral.revision, referral.round, receipt)
      _ = @update_review(message.application, message.agency, update)
    }
  }

  @outbox.retain(message => not receipts.has(message.id()))
}

spec fn took_receipts(
  before: Docket,
  after: Docket,
  sent: [Message],
  receipts: Map<Text, Receipt>,
) -> Bool {
  has_same_plans = every id: Text {
    after.applications.get(id)?.revision == before.applications.get(id)?.revision
      and application_of(after, id).plans_event == application_of(before, id).plans_event
      and identical(application_of(after, id).parts, application_of(before, id).parts)
      and identical(application_of(after, id).unreferred, application_of(before, id).unreferred)
      and identical(application_of(after, id).referred_to, application_of(before, id).referred_to)
  }

  has_same_plans and every id: Text, agency: Text {
    match (review_of(before, id, agency), review_of(after, id, agency)) {
      (some(was), some(now)) => review.differs_only_in_receipts(was, now)
        and starts_clock(was, now, id, agency, sent, receipts)
        and dates_referrals(was, now, id, agency, sent, receipts)
      (was, now) => was is none and now is none
    }
  }
}

// A clock starts exactly if it hadn't, and one of these messages is its referral and has a receipt.
// It then starts on that receipt's day.
spec fn starts_clock(
  was: Review,
  now: Review,
  id: Text,
  agency: Text,
  sent: [Message],
  receipts: Map<Text, Receipt>,
) -> Bool {
  if now.received_on == was.received_on {
    if now.received_again_at != was.received_again_at { return false }
    was.received_on is not none or every message in sent {
      not refers(message, id, agency, was.revision, was.round) or not receipts.has(message.id())
    }
  } else {
    was.received_on is none and any message in sent {
      refers(message, id, agency, was.revision, was.round)
        and receipts.get(message.id()) is some(receipt)
        and now.received_on == receipt.day
        and now.received_again_at
          == if was.round > 0 { some(receipt.at) } else { was.received_again_at }
    }
  }
}

// Plans come to count as sent exactly if their first referral has a receipt, and from that
// receipt's time.
spec fn dates_referrals(
  was: Review,
  now: Review,
  id: Text,
  agency: Text,
  sent: [Message],
  receipts: Map<Text, Receipt>,
) -> Bool {
  every plans: Revision {
    (any message in sent {
      refers(message, id, agency, plans, 0)
        and receipts.get(message.id()) is some(receipt)
        and now.received_at.get(plans) == receipt.at
    })
      or (now.received_at.get(plans) == was.received_at.get(plans) and every message in sent {
        not refers(message, id, agency, plans, 0) or not receipts.has(message.id())
      })
  }
}

spec fn review_of(docket: Docket, id: Text, agency: Text) -> Review? {
  application_of(docket, id).reviews.get(agency)
}

spec fn refers(message: Message, id: Text, agency: Text, revision: Int, round: Int) -> Bool {
  message.application == id
    and message.agency == agency
    and message.content is :referral(referral)
    and referral.revision == revision
    and referral.round == round
}

// Whether each review whose clock hasn't started has its referral waiting in the outbox.
spec fn forgets_nobody(docket: Docket) -> Bool {
  every id: Text, agency: Text {
    if review_of(docket, id, agency) is some(waiting) and waiting.received_on is none {
      any message in docket.outbox { refers(message, id, agency, waiting.revision, waiting.round) }
    }
  }
}

// What the agencies have yet to be told about their deadlines, in order for each review. These
// never wait in the outbox, where they could go stale or hold up another message.
pub fn Docket.chases_owed(self, agencies: Agencies, now: Moment) -> List<ChaseMessage> {
  // Each is true, is for an agency that has a schedule, and jumps no message that's waiting.
  claim every message in result {
    agencies.get(message.agency)?.chase is not none
      and not is_held_up(self, message.application, message.agency)
      and review_of(self, message.application, message.agency) is some(open)
      and message.revision == open.revision
      and review.may_be_told(open, @calendar, @today, message.chase)
  }

  // None is left out for any other reason.
  claim every id: Text, agency: Text { has_all_owed(result, self, id, agency, agencies, now) }

  held_up = Set.of(@outbox.map(message => message.address()))
  var owed = List<ChaseMessage>()
  for id, state in @applications {
    // The applications that are done have all that they're owed.
    invariant every done: Text, name: Text {
      _rest.has(done) or has_all_owed(owed, self, done, name, agencies, now)
    }

    spec earlier = owed
    for agency, open in state.reviews {
      invariant every message in earlier { owed.has(message) }
      invariant every name: Text {
        _rest.has(name) or has_all_owed(owed, self, id, name, agencies, now)
      }

      schedule = agencies.get(agency)?.chase else continue
      if held_up.has((id, agency)) { continue }
      owed.append(open.chases_owed(schedule, @calendar, @today, now)
        .map(chase => ChaseMessage { application: id, agency, revision: open.revision, chase }))
    }
  }

  owed
}

spec fn has_all_owed(
  owed: [ChaseMessage],
  docket: Docket,
  id: Text,
  agency: Text,
  agencies: Agencies,
  now: Moment,
) -> Bool {
  open = review_of(docket, id, agency) else return true
  schedule = agencies.get(agency)?.chase else return true
  is_held_up(docket, id, agency)
    or every chase in open.chases_owed(schedule, docket.calendar, docket.today, now) {
      owed.has(ChaseMessage { application: id, agency, revision: open.revision, chase })
    }
}

spec fn is_held_up(docket: Docket, id: Text, agency: Text) -> Bool {
  any message in docket.outbox { message.application == id and message.agency == agency }
}

// `received_on` is the day of its receipt, or none if it's about to be sent.
pub fn Docket.take_chase(edit self, message: ChaseMessage, received_on: Day?) {
  claim took_update(
    old self,
    self,
    message.application,
    message.agency,
    :chased(message.chase, received_on),
  )
  claim keeps_others(old self, self, message.application)

  _ = @update_review(message.application, message.agency, :chased(message.chase, received_on))
}

pub fn Docket.reports(self) -> List<Report> {
  // Each open application has one report, which is judged by the docket's own calendar and day.
  claim result.size == @applications.size
  claim every index, entry in @applications.entry_list() {
    result[index].application == entry.key
      and result[index].revision == entry.value.revision
      and report.shows_all(result[index], entry.value, @calendar, @today)
  }

  @applications.map((id, state) => report.of_application(id, state, @calendar, @today))
}

fn Docket.find_review(self, id: Str, agency: Str) -> read Review? {
  (try @applications.get(id)).reviews.get(agency)
}

fn Docket.update_review(edit self, id: Str, agency: Str, take update: Update) -> Outcome {
  claim took_update(old self, self, id, agency, old update) and keeps_others(old self, self, id)

  edit updated = @applications.get(id) else return :unmatched
  updated.update_review(agency, update)
}
