// Takes the agencies' responses, and queues a notice for each that doesn't count.
part of docket

// `day` is the date of the response.
pub fn Docket.take_response(edit self, response: exchange.Response, day: Day) -> Outcome {
  claim @last_response == max(old @last_response, response.seq)
  claim if response.seq <= old @last_response { identical(self, old self) }

  // A response is recorded in its own agency's review, and changes no other review, whether of this
  // application or another. One that can't be read changes no review at all.
  claim if response.seq > old @last_response {
    match update_from(response, day) {
      some(update) => took_update(old self, self, response.application, response.agency, update)
      none => identical(@applications, old @applications)
    }
  }

  claim keeps_others(old self, self, response.application)

  // Whatever an agency with a review says, other than a question, is left for `settle`, once.
  claim @unsettled
    == if response.seq > old @last_response and may_need_notice(old self, response) {
      old @unsettled + [
        Unsettled {
          response: response.seq,
          application: response.application,
          agency: response.agency,
        },
      ]
    } else {
      old @unsettled
    }

  if response.seq <= @last_response { return :repeated }
  @last_response = response.seq
  if response.question_key() is some(key) { _ = @stray_answers.swap_remove(key) }

  // A review that opened after the response is left out, as it would be if it hadn't been read yet.
  if response.statement is not some(:question(_))
      and @find_review(response.application, response.agency) is some(open)
      and open.had_begun(response.at) {
    @unsettled.push(Unsettled {
      response: response.seq,
      application: response.application,
      agency: response.agency,
    })
  }

  statement = response.statement else return :unreadable
  update: Update = match statement {
    :question(asked) => :asked(Question {
      id: response.seq,
      revision: asked.revision,
      text: asked.text,
      asked_at: response.at,
      asked_on: day,
    })
    :decision(made) => :decided(Decision {
      seq: response.seq,
      revision: made.revision,
      verdict: made.verdict,
      comment: made.comment else "",
      at: response.at,
      responded_on: day,
    })
  }

  @update_review(response.application, response.agency, update)
}

// Queues a notice for each response that's now known not to count.
pub fn Docket.settle(edit self) {
  // A response is kept for as long as it's in doubt, so none is settled twice.
  claim @unsettled == (old @unsettled).filter(each => (old self).standing_of(each) == :in_doubt)

  // The notices follow every message that's waiting.
  claim @outbox == old @outbox + (old @unsettled).filter_map(each => (old self).notice_for(each))

  @outbox.append(@unsettled.filter_map(each => @notice_for(each)))
  @unsettled = @unsettled.filter(each => @standing_of(each) == :in_doubt)
}

// It's none once the application has closed.
fn Docket.standing_of(self, taken: Unsettled) -> Standing? {
  claim match review_of(self, taken.application, taken.agency) {
    some(open) => result is some(standing) and review.is_standing(open, taken.response, standing)
    none => result is none
  }

  @find_review(taken.application, taken.agency)?.standing_of(taken.response)
}

fn Docket.notice_for(self, taken: Unsettled) -> Message? {
  claim (result is not none) == (@standing_of(taken) == :not_counted)
  claim if result is some(message) {
    message.cause == taken.response
      and message.application == taken.application
      and message.agency == taken.agency
      and message.content is :not_counted(notice)
      and notice.response == taken.response
      and notice.revision == review_of(self, taken.application, taken.agency)?.revision
  }

  open = try @find_review(taken.application, taken.agency)
  if open.standing_of(taken.response) is not :not_counted { return none }
  Message {
    cause: taken.response,
    application: taken.application,
    agency: taken.agency,
    content: :not_counted(Notice { response: taken.response, revision: open.revision }),
  }
}

// ## The claims' terms

spec fn may_need_notice(docket: Docket, response: exchange.Response) -> Bool {
  response.statement is not some(:question(_))
    and review_of(docket, response.application, response.agency) is some(open)
    and review.is_expected(open, response.at)
}

spec fn update_from(response: exchange.Response, day: Day) -> Update? {
  match try response.statement {
    :question(asked) => :asked(Question {
      id: response.seq,
      revision: asked.revision,
      text: asked.text,
      asked_at: response.at,
      asked_on: day,
    })
    :decision(made) => :decided(Decision {
      seq: response.seq,
      revision: made.revision,
      verdict: made.verdict,
      comment: made.comment else "",
      at: response.at,
      responded_on: day,
    })
  }
}
