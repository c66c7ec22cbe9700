// Takes the exchange's receipts, which empty the outbox and start the clocks.
part of docket

// Takes the messages that the exchange has accepted out of the outbox, given a receipt for each id.
// A referral's clock starts on the day of its receipt.
pub fn Docket.take_receipts(edit self, receipts: Map<Text, Receipt>) {
  // A message is kept until there's a receipt for it, and no longer.
  claim @outbox == (old @outbox).filter(message => not receipts.has(message.id()))

  // The receipts are recorded against their own referrals, and change nothing else.
  claim took_receipts(old self, self, old @outbox, receipts)

  for index, message in copy @outbox {
    invariant took_receipts(old self, self, (old @outbox)[..index], receipts)

    if message.content is :referral(referral) and receipts.get(message.id()) is some(receipt) {
      // There's no review to update if the application has closed since.
      update = Update.received(referral.revision, referral.round, receipt)
      _ = @update_review(message.application, message.agency, update)
    }
  }

  @outbox.retain(message => not receipts.has(message.id()))
}

// ## The claims' terms

spec fn took_receipts(
  before: Docket,
  after: Docket,
  sent: [Message],
  receipts: Map<Text, Receipt>,
) -> Bool {
  has_same_plans = every id: Text {
    after.applications.get(id)?.revision == before.applications.get(id)?.revision
      and application_of(after, id).plans_event == application_of(before, id).plans_event
      and identical(application_of(after, id).parts, application_of(before, id).parts)
      and identical(application_of(after, id).unreferred, application_of(before, id).unreferred)
      and identical(application_of(after, id).referred_to, application_of(before, id).referred_to)
  }

  has_same_plans and every id: Text, agency: Text {
    match (review_of(before, id, agency), review_of(after, id, agency)) {
      (some(was), some(now)) => review.differs_only_in_receipts(was, now)
        and starts_clock(was, now, id, agency, sent, receipts)
        and dates_referrals(was, now, id, agency, sent, receipts)
      (was, now) => was is none and now is none
    }
  }
}

// A clock starts exactly if it hadn't, and one of these messages is its referral and has a receipt.
// It then starts on that receipt's day.
spec fn starts_clock(
  was: Review,
  now: Review,
  id: Text,
  agency: Text,
  sent: [Message],
  receipts: Map<Text, Receipt>,
) -> Bool {
  if now.received_on == was.received_on {
    if now.received_again_at != was.received_again_at { return false }
    was.received_on is not none or every message in sent {
      not refers(message, id, agency, was.revision, was.round) or not receipts.has(message.id())
    }
  } else {
    was.received_on is none and any message in sent {
      refers(message, id, agency, was.revision, was.round)
        and receipts.get(message.id()) is some(receipt)
        and now.received_on == receipt.day
        and now.received_again_at
          == if was.round > 0 { some(receipt.at) } else { was.received_again_at }
    }
  }
}

// Plans come to count as sent exactly if their first referral has a receipt, and from that
// receipt's time.
spec fn dates_referrals(
  was: Review,
  now: Review,
  id: Text,
  agency: Text,
  sent: [Message],
  receipts: Map<Text, Receipt>,
) -> Bool {
  every plans: Revision {
    (any message in sent {
      refers(message, id, agency, plans, 0)
        and receipts.get(message.id()) is some(receipt)
        and now.received_at.get(plans) == receipt.at
    })
      or (now.received_at.get(plans) == was.received_at.get(plans) and every message in sent {
        not refers(message, id, agency, plans, 0) or not receipts.has(message.id())
      })
  }
}

spec fn refers(message: Message, id: Text, agency: Text, revision: Int, round: Int) -> Bool {
  message.application == id
    and message.agency == agency
    and message.content is :referral(referral)
    and referral.revision == revision
    and referral.round == round
}

// Whether each review whose clock hasn't started has its referral waiting in the outbox.
spec fn forgets_nobody(docket: Docket) -> Bool {
  every id: Text, agency: Text {
    if review_of(docket, id, agency) is some(waiting) and waiting.received_on is none {
      any message in docket.outbox { refers(message, id, agency, waiting.revision, waiting.round) }
    }
  }
}
