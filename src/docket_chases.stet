// Lists what the agencies have yet to be told about their deadlines, and records what is sent.
part of docket

// What the agencies have yet to be told about their deadlines, in order for each review. These
// never wait in the outbox, where they could go stale or hold up another message.
pub fn Docket.chases_owed(self, agencies: Agencies, now: Moment) -> List<ChaseMessage> {
  // Each is true, is for an agency that has a schedule, and jumps no message that's waiting.
  claim every message in result {
    agencies.get(message.agency)?.chase is not none
      and not is_held_up(self, message.application, message.agency)
      and review_of(self, message.application, message.agency) is some(open)
      and message.revision == open.revision
      and review.may_be_told(open, @calendar, @today, message.chase)
  }

  // None is left out for any other reason.
  claim every id: Text, agency: Text { has_all_owed(result, self, id, agency, agencies, now) }

  held_up = Set.of(@outbox.map(message => message.address()))
  var owed = List<ChaseMessage>()
  for id, state in @applications {
    // The applications that are done have all that they're owed.
    invariant every done: Text, name: Text {
      _rest.has(done) or has_all_owed(owed, self, done, name, agencies, now)
    }

    spec earlier = owed
    for agency, open in state.reviews {
      invariant every message in earlier { owed.has(message) }
      invariant every name: Text {
        _rest.has(name) or has_all_owed(owed, self, id, name, agencies, now)
      }

      schedule = agencies.get(agency)?.chase else continue
      if held_up.has((id, agency)) { continue }
      owed.append(open.chases_owed(schedule, @calendar, @today, now)
        .map(chase => ChaseMessage { application: id, agency, revision: open.revision, chase }))
    }
  }

  owed
}

// `received_on` is the day of its receipt, or none if it's about to be sent.
pub fn Docket.take_chase(edit self, message: ChaseMessage, received_on: Day?) {
  claim took_update(
    old self,
    self,
    message.application,
    message.agency,
    :chased(message.chase, received_on),
  )
  claim keeps_others(old self, self, message.application)

  _ = @update_review(message.application, message.agency, :chased(message.chase, received_on))
}

// ## The claims' terms

spec fn has_all_owed(
  owed: [ChaseMessage],
  docket: Docket,
  id: Text,
  agency: Text,
  agencies: Agencies,
  now: Moment,
) -> Bool {
  open = review_of(docket, id, agency) else return true
  schedule = agencies.get(agency)?.chase else return true
  is_held_up(docket, id, agency)
    or every chase in open.chases_owed(schedule, docket.calendar, docket.today, now) {
      owed.has(ChaseMessage { application: id, agency, revision: open.revision, chase })
    }
}

spec fn is_held_up(docket: Docket, id: Text, agency: Text) -> Bool {
  any message in docket.outbox { message.application == id and message.agency == agency }
}
