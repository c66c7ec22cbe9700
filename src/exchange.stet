// The exchange, which carries messages to and from the agencies. PROTOCOL.md describes its API.
import bytes { Bytes }
import format
import json { Json }
import time
import web
import ./application { Referral }
import ./chase { Chase }
import ./review { QuestionId, Revision, Verdict }
import ./service { Batch, FeedItem, Service }

// `statement` is none if what the agency said can't be read.
pub data Response { seq: Int, at: Moment, application: Text, agency: Text, statement: Statement? }

data Heading is Json { seq: Int, at: Moment, application: Text, agency: Text }

pub Response is FeedItem {
  // A failure here stops the feed for every agency, so only the heading may cause one.
  fn from_json(text: Str) -> Response {
    Heading { seq, at, application, agency } = json.decode<Heading>(text)
    statement = some(json.decode<Statement>(text)) catch _ { none }
    Response { seq, at, application, agency, statement }
  }

  fn noun() -> LogLine { "response" }
  fn position(self) -> Int { @seq }
}

// All that an answer has to name rightly.
pub data QuestionKey { application: Text, agency: Text, question: QuestionId }

// It's none unless this is a question.
pub fn Response.question_key(self) -> QuestionKey? {
  if @statement is not some(:question(_)) { return none }
  QuestionKey { application: @application, agency: @agency, question: @seq }
}

pub type Statement = question(Question) | decision(Decision)
pub Statement is Json { tag = :member("type") }

// `revision` should be that of a referral, but the agency may name any number.
pub data Question { revision: Int, text: Text }
pub data Decision { revision: Int, verdict: Verdict, comment: Text? }

// `cause` is the number of the register's event that caused it, or for a notice, of the response.
// An agency's first referral of some plans goes by their event, even if a `refer` sent it.
pub data Message { cause: Int, application: Text, agency: Text, content: Content }
pub Message is Bytes { cause as "event" }

pub type Content = referral(Referral) | answer(Answer) | closed | not_counted(Notice)
pub Content is Json { tag = :member("type") }

pub data Answer { question: QuestionId, text: Text }

// A `not_counted`, which tells an agency that its response didn't count. No other message is called
// a notice. `revision` is that of its latest referral.
pub data Notice { response: Int, revision: Revision }

pub trait Sendable {
  // The exchange delivers each id once.
  id(self) -> Text

  // The application and the agency. Messages with the same address are sent in order.
  address(self) -> (Text, Text)
  body(self) -> Text
}

data Envelope<T> { id: Text, application: Text, agency: Text, content: format.Flat<T> }

Envelope<T: Json> is Json

pub Message is Sendable {
  // An event or a response is the cause of at most one message for each agency, so this is unique,
  // and it comes out the same after any retry, restart or rebuild.
  fn id(self) -> Text {
    if @content is :not_counted(_) { "response-{@cause}-{@agency}" } else { "{@cause}-{@agency}" }
  }

  fn address(self) -> (Text, Text) { (@application, @agency) }

  fn body(self) -> Text {
    content = format.Flat(@content)
    json.encode(Envelope { id: @id(), application: @application, agency: @agency, content })
  }
}

// The exchange never takes one message for a repeat of another.
pub proof fn ids_differ(one: Message, other: Message) {
  claim (one.id() == other.id())
    == (one.cause == other.cause
      and one.agency == other.agency
      and (one.content is :not_counted(_)) == (other.content is :not_counted(_)))
}

// `revision` is that of the agency's latest referral.
pub data ChaseMessage { application: Text, agency: Text, revision: Revision, chase: Chase }

data ChaseContent { kind: Text, revision: Revision, due_on: time.Date, as_of: Moment? }
ChaseContent is Json { kind as "type" }

// The size shows where the application's id ends, since it and the agency's name may have dashes.
fn ChaseMessage.subject(self) -> Text {
  "{@chase.due_on}-{@revision}-{@application.size}-{@application}-{@agency}"
}

pub ChaseMessage is Sendable {
  // A `due` goes by its time, and not by a count, which a backup would use again. The others come
  // out the same after a rebuild.
  fn id(self) -> Text {
    about = @subject()
    match @chase.kind {
      :due(as_of) => "due-{as_of.micros()}-{about}"
      :step(:reminder(days)) => "reminder-{days}-{about}"
      :step(:overdue(days)) => "overdue-{days}-{about}"
    }
  }

  fn address(self) -> (Text, Text) { (@application, @agency) }

  fn body(self) -> Text {
    (kind, as_of) = match @chase.kind {
      :due(as_of) => ("due", some(as_of))
      :step(:reminder(_)) => ("reminder", none)
      :step(:overdue(_)) => ("overdue", none)
    }

    due_on = time.Date.from_day_number(@chase.due_on)
    content = format.Flat(ChaseContent { kind, revision: @revision, due_on, as_of })
    json.encode(Envelope { id: @id(), application: @application, agency: @agency, content })
  }
}

// Two of these have the same id only if they're the same message, and none has any other's id.
pub proof fn chase_ids_differ(one: ChaseMessage, other: ChaseMessage, plain: Message) {
  claim (one.id() == other.id()) == (one == other)
  claim one.id() != plain.id()

  if one.id() == other.id() {
    match (one.chase.kind, other.chase.kind) {
      (:due(a), :due(b)) => prove a == b and one.subject() == other.subject()
      (:step(:reminder(a)), :step(:reminder(b))) => prove a == b and one.subject() == other.subject()
      (:step(:overdue(a)), :step(:overdue(b))) => prove a == b and one.subject() == other.subject()
      else => prove false
    }

    subjects_differ(one, other)
  }
}

proof fn subjects_differ(one: ChaseMessage, other: ChaseMessage) {
  require one.subject() == other.subject()
  claim one.chase.due_on == other.chase.due_on and one.revision == other.revision
  claim one.application == other.application and one.agency == other.agency
}

pub type Exchange { api: Service }

pub fn from_env() -> Exchange {
  Exchange { api: Service(web.from_env(url: "EXCHANGE_URL", bearer: "EXCHANGE_TOKEN")) }
}

pub fn Exchange.responses_after(self, seq: Int) -> Batch<Response> {
  service.read_feed<Response>(@api, "exchange", seq)
}

data MessageReply is Json { received_at: Moment }

// Returns when the exchange first accepted this message, which may have been in an earlier call.
pub fn Exchange.send<M: Sendable>(self, message: M) -> Moment {
  @api.post_json<MessageReply>("/messages", message.body()).received_at
}
