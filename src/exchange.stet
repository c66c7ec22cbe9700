// The exchange, which carries messages to and from the agencies. PROTOCOL.md describes its API.
import bytes { Bytes }
import format
import json { Json }
import web
import ./application { Referral }
import ./review { QuestionId, Revision, Verdict }
import ./service { Batch, FeedItem }

// `statement` is none if what the agency said can't be read.
pub data Response { seq: Int, at: Moment, application: Text, agency: Text, statement: Statement? }

data Heading is Json { seq: Int, at: Moment, application: Text, agency: Text }

pub Response is FeedItem {
  // A failure here stops the feed for every agency, so only the heading may cause one.
  fn from_json(text: Str) -> Response {
    Heading { seq, at, application, agency } = json.decode<Heading>(text)
    statement = some(json.decode<Statement>(text)) catch _ { none }
    Response { seq, at, application, agency, statement }
  }

  fn position(self) -> Int { @seq }
}

// All that an answer has to name rightly.
pub data QuestionKey { application: Text, agency: Text, question: QuestionId }

// It's none unless this is a question.
pub fn Response.question_key(self) -> QuestionKey? {
  if @statement is not some(:question(_)) { return none }
  QuestionKey { application: @application, agency: @agency, question: @seq }
}

pub type Statement = question(Question) | decision(Decision)
pub Statement is Json { tag = :member("type") }

// `revision` should be that of a referral, but the agency may name any number.
pub data Question { revision: Int, text: Text }
pub data Decision { revision: Int, verdict: Verdict, comment: Text? }

// `cause` is the number of the register's event that caused it, or for a notice, of the response.
pub data Message { cause: Int, application: Text, agency: Text, content: Content }
pub Message is Bytes { cause as "event" }

pub type Content = referral(Referral) | answer(Answer) | closed | not_counted(Notice)
pub Content is Json { tag = :member("type") }

pub data Answer { question: QuestionId, text: Text }

// Tells an agency that its response didn't count. `revision` is that of its latest referral.
pub data Notice { response: Int, revision: Revision }

// The exchange delivers each id once. An event or a response causes at most one message for each
// agency, so this is unique, and it comes out the same after any retry, restart or rebuild.
pub fn Message.id(self) -> Text {
  if @content is :not_counted(_) { "response-{@cause}-{@agency}" } else { "{@cause}-{@agency}" }
}

// Messages with the same address are sent in order.
pub fn Message.address(self) -> (Text, Text) { (@application, @agency) }

// The exchange never takes one message for a repeat of another.
pub proof fn ids_differ(one: Message, other: Message) {
  claim (one.id() == other.id())
    == (one.cause == other.cause
      and one.agency == other.agency
      and (one.content is :not_counted(_)) == (other.content is :not_counted(_)))
}

pub type Exchange { api: web.Client }

pub fn from_env() -> Exchange {
  Exchange {
    api: service.with_retries(web.from_env(url: "EXCHANGE_URL", bearer: "EXCHANGE_TOKEN")),
  }
}

pub fn Exchange.responses_after(self, seq: Int) -> Batch<Response> {
  service.read_feed<Response>(@api, "exchange", seq)
}

data Envelope is Json { id: Text, application: Text, agency: Text, content: format.Flat<Content> }
data Receipt is Json { received_at: Moment }

// Returns when the exchange first accepted this message, which may have been in an earlier call.
pub fn Exchange.send(self, message: Message) -> Moment {
  envelope = Envelope {
    id: message.id(),
    application: message.application,
    agency: message.agency,
    content: format.Flat(message.content),
  }

  @api.post_json<Receipt>("/messages", json.encode(envelope), effect: :repeatable).received_at
}
