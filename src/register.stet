// The office's application register. PROTOCOL.md describes its API.
import format
import json { Json }
import web
import ./application { Parts }
import ./report { Report }
import ./review { QuestionId, Revision }
import ./service { Batch, FeedItem, Service }

pub data Event { seq: Int, at: Moment, application: Text, change: Change }

// An answer or a `refer` holds none if only the event's heading can be read.
pub type Change = plans(Plans) | answer(Answer?) | refer(Refer?) | closed

pub data Plans is Json { revision: Revision, parts: Parts }
pub data Answer is Json { agency: Text, question: QuestionId, text: Text }
pub data Refer is Json { agency: Text }

type Kind = plans | answer | refer | closed

data Heading { seq: Int, at: Moment, application: Text, kind: Kind }
Heading is Json { kind as "type" }

pub Event is FeedItem {
  // A failure here stops the feed for every application. That's still better than skipping plans,
  // which could leave a false approval.
  fn from_json(text: Str) -> Event {
    Heading { seq, at, application, kind } = json.decode<Heading>(text)
    change: Change = match kind {
      :plans => :plans(json.decode<Plans>(text))
      :answer => :answer(json.try_decode<Answer>(text))
      :refer => :refer(json.try_decode<Refer>(text))
      :closed => :closed
    }

    Event { seq, at, application, change }
  }

  fn noun() -> LogLine { "event" }
  fn position(self) -> Int { @seq }
}

pub type Register { api: Service }

pub fn from_env() -> Register {
  Register { api: Service(web.from_env(url: "REGISTER_URL", bearer: "REGISTER_TOKEN")) }
}

pub fn Register.events_after(self, seq: Int) -> Batch<Event> {
  service.read_feed<Event>(@api, "register", seq)
}

data DatedReport is Json { as_of: Moment, report: format.Flat<Report> }

// `as_of` is the register's own time when its feed was read. It keeps the report with the latest,
// so a call that timed out and arrives later can't undo a newer one.
pub fn Register.publish(self, report: Report, as_of: Moment) {
  body = json.encode(DatedReport { as_of, report: format.Flat(report) })
  @api.post("/reports", body)
}
