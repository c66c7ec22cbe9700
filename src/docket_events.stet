// Takes the register's events, and queues the messages that they cause.
part of docket

// `day` is the date of the event.
pub fn Docket.take_event(
  edit self,
  event: register.Event,
  day: Day,
  agencies: Agencies,
) -> Outcome {
  // An event is taken once, so reading it again can't cause a second referral or reset a clock.
  claim @last_event == max(old @last_event, event.seq)
  claim if event.seq <= old @last_event { identical(self, old self) }

  // No message that's waiting is lost or changed.
  claim keeps_waiting(old self, self)

  // Each agency that's owed a message gets exactly one, and no other message is queued.
  claim every agency: Text {
    queued(old self, self).count(message => message.agency == agency)
      == if is_owed_message(old self, event, agencies, agency) { 1 } else { 0 }
  }

  claim every message in queued(old self, self) {
    is_message_for(message, old self, event, agencies)
  }

  // Each message uses up an id that was spare, and no id becomes spare again.
  claim if numbers_plans(old self) {
    every message in queued(old self, self) {
      is_spare(old self, message.cause, message.agency)
        and not is_spare(self, message.cause, message.agency)
    }
  }

  claim every cause: Int, agency: Text {
    if is_spare(self, cause, agency) { is_spare(old self, cause, agency) }
  }

  // It has its effect on its own application, and on no other.
  claim if event.seq > old @last_event { took_event(old self, self, event, day, agencies) }
  claim keeps_others(old self, self, event.application)

  // One that can't be read changes nothing but the place in the feed.
  claim if event.change is :answer(none) | :refer(none) {
    identical(self, Docket { ..old self, last_event: @last_event })
  }

  if event.seq <= @last_event { return :repeated }
  @last_event = event.seq

  match event.change {
    :plans(plans) => @take_plans(event, plans, agencies)
    :answer(some(answer)) => @take_answer(event, answer, day)
    :refer(some(refer)) => @take_refer(event, refer.agency, agencies)
    :answer(none) | :refer(none) => :unreadable
    :closed => @take_closing(event)
  }
}

fn Docket.take_plans(
  edit self,
  event: register.Event,
  plans: register.Plans,
  agencies: Agencies,
) -> Outcome {
  claim keeps_waiting(old self, self) and keeps_others(old self, self, event.application)
  claim took_plans(old self, self, event, plans, agencies)

  // Each agency that's owed a referral of these plans gets one, and nothing else is queued.
  claim every agency: Text {
    queued(old self, self).count(message => message.agency == agency)
      == if needs_referral(old self, event, plans, agencies, agency) { 1 } else { 0 }
  }

  claim every message in queued(old self, self) {
    needs_referral(old self, event, plans, agencies, message.agency)
      and message.cause == event.seq
      and message.application == event.application
      and message.content is :referral(referral)
      and application.is_referral_of(
        referral,
        application_of(old self, event.application),
        plans.revision,
        plans.parts,
        agencies[message.agency],
      )
  }

  edit amended = @applications.get_or_insert(event.application, Application())
  if plans.revision <= amended.revision { return :outdated }
  referrals = amended.take_plans(plans.revision, plans.parts, event.seq, event.at, agencies)
  for agency, referral in referrals {
    @outbox.push(message_for(event, agency, :referral(referral)))
  }

  :taken
}

fn Docket.take_answer(
  edit self,
  event: register.Event,
  answer: register.Answer,
  day: Day,
) -> Outcome {
  update = Update.answered(Answer { question: answer.question, at: event.at, day })
  outcome = @update_review(event.application, answer.agency, update)
  if outcome is :unmatched { return outcome }
  @note_if_stray(event.seq, QuestionKey {
    application: event.application,
    agency: answer.agency,
    question: answer.question,
  })

  forwarded = exchange.Answer { question: answer.question, text: answer.text }
  @outbox.push(message_for(event, answer.agency, :answer(forwarded)))
  outcome
}

fn Docket.take_refer(edit self, event: register.Event, name: Text, agencies: Agencies) -> Outcome {
  edit referred = @applications.get(event.application) else return :unmatched
  agency = agencies.get(name) else return :no_agency
  referral = referred.take_refer(name, agency, event.at) catch reason { return reason }

  // A docket that's rebuilt by today's config refers these plans as it reads them. With the same
  // id, the exchange takes that for a repeat, and the clock keeps its start.
  cause = if referral.round == 0 { referred.plans_event else event.seq } else { event.seq }
  content = exchange.Content.referral(referral)
  @outbox.push(Message { cause, application: event.application, agency: name, content })
  :taken
}

fn Docket.take_closing(edit self, event: register.Event) -> Outcome {
  closed = @applications.swap_remove(event.application) else return :unmatched
  for agency, _ in closed.reviews { @outbox.push(message_for(event, agency, :closed)) }
  :taken
}

fn Docket.note_if_stray(edit self, event: Int, key: QuestionKey) {
  if @find_review(key.application, key.agency)?.has_question(key.question) == true { return }
  @stray_answers.get_or_insert(key, []).push(event)
}

pub fn Docket.forget_stray_answers(edit self) { @stray_answers.clear() }

fn message_for(event: register.Event, agency: Str, take content: exchange.Content) -> Message {
  Message { cause: event.seq, application: event.application, agency, content }
}

// ## The claims' terms

spec fn keeps_waiting(before: Docket, after: Docket) -> Bool {
  after.outbox.size >= before.outbox.size and after.outbox[..before.outbox.size] == before.outbox
}

spec fn queued(before: Docket, after: Docket) -> [Message] {
  after.outbox[min(before.outbox.size, after.outbox.size)..]
}

// Each application's plans came in an event of their own, which has been taken.
spec fn numbers_plans(docket: Docket) -> Bool {
  every id: Text, other: Text {
    if application_of(docket, id).plans_event is some(event) {
      event <= docket.last_event
        and (other == id or application_of(docket, other).plans_event != event)
    }
  }
}

// Whether an event's number may yet be used for a message to that agency. It's either still to be
// taken, or brought an application's latest plans, which that agency hasn't been referred.
spec fn is_spare(docket: Docket, event: Int, agency: Text) -> Bool {
  event > docket.last_event or any id: Text {
    application_of(docket, id).plans_event == event
      and application.next_round(application_of(docket, id), agency) == 0
  }
}

spec fn needs_referral(
  before: Docket,
  event: register.Event,
  plans: register.Plans,
  agencies: Agencies,
  agency: Text,
) -> Bool {
  state = application_of(before, event.application)
  application.needs_referral(state, plans.revision, plans.parts, agencies, agency)
}

spec fn is_owed_message(
  before: Docket,
  event: register.Event,
  agencies: Agencies,
  agency: Text,
) -> Bool {
  state = application_of(before, event.application)
  event.seq > before.last_event and match event.change {
    :plans(plans) => needs_referral(before, event, plans, agencies, agency)
    :answer(some(answer)) => agency == answer.agency and state.reviews.has(agency)
    :refer(some(refer)) => agency == refer.agency
      and agencies.get(agency) is some(listed)
      and application.can_refer(state, agency, listed)
    :answer(none) | :refer(none) => false
    :closed => state.reviews.has(agency)
  }
}

spec fn is_message_for(
  message: Message,
  before: Docket,
  event: register.Event,
  agencies: Agencies,
) -> Bool {
  state = application_of(before, event.application)
  is_first_refer = event.change is :refer(_) and application.next_round(state, message.agency) == 0
  message.cause == (if is_first_refer { state.plans_event else event.seq } else { event.seq })
    and message.application == event.application
    and match (event.change, message.content) {
      (:plans(plans), :referral(referral)) => agencies.get(message.agency) is some(agency)
        and application.is_referral_of(referral, state, plans.revision, plans.parts, agency)
      (:answer(some(answer)), :answer(sent)) =>
        sent.question == answer.question and sent.text == answer.text
      (:refer(some(_)), :referral(referral)) => agencies.get(message.agency) is some(agency)
        and application.is_full_referral(referral, state, message.agency, agency)
      (:closed, :closed) => true
      else => false
    }
}

spec fn took_event(
  before: Docket,
  after: Docket,
  event: register.Event,
  day: Day,
  agencies: Agencies,
) -> Bool {
  match event.change {
    :plans(plans) => took_plans(before, after, event, plans, agencies)
    :answer(some(answer)) => took_update(
      before,
      after,
      event.application,
      answer.agency,
      :answered(Answer { question: answer.question, at: event.at, day }),
    )
    :refer(some(refer)) => took_refer(before, after, event, refer.agency, agencies)
    :answer(none) | :refer(none) => identical(after.applications, before.applications)
    :closed => not after.applications.has(event.application)
  }
}

spec fn took_plans(
  before: Docket,
  after: Docket,
  event: register.Event,
  plans: register.Plans,
  agencies: Agencies,
) -> Bool {
  was = application_of(before, event.application)
  after.applications.get(event.application) is some(now)
    and application.took_plans(was, now, plans.revision, plans.parts, event.seq, event.at, agencies)
}

spec fn took_refer(
  before: Docket,
  after: Docket,
  event: register.Event,
  name: Text,
  agencies: Agencies,
) -> Bool {
  (some(was), some(agency)) = (before.applications.get(event.application), agencies.get(name))
    else return identical(after.applications, before.applications)
  after.applications.get(event.application) is some(now)
    and application.took_refer(was, now, name, agency, event.at)
}
