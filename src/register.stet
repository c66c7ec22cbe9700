// The office's application register. PROTOCOL.md describes its API.
import format
import json { Json }
import web
import ./application { Parts }
import ./report { Report }
import ./review { QuestionId, Revision }
import ./service { Batch, FeedItem, Service }

// `change` is none for a `refer` or an answer of which only the heading can be read.
pub data Event { seq: Int, at: Moment, application: Text, kind: Kind, change: Change? }

pub type Kind = plans | answer | refer | closed

data Heading { seq: Int, at: Moment, application: Text, kind: Kind }
Heading is Json { kind as "type" }

pub Event is FeedItem {
  // A failure here stops the feed for every application. That's still better than skipping plans,
  // which could leave a false approval.
  fn from_json(text: Str) -> Event {
    Heading { seq, at, application, kind } = json.decode<Heading>(text)
    change = some(json.decode<Change>(text)) catch e {
      if kind is :refer | :answer { none } else { fail e }
    }

    Event { seq, at, application, kind, change }
  }

  fn noun() -> LogLine { "event" }
  fn position(self) -> Int { @seq }
}

pub type Change = plans(Plans) | answer(Answer) | refer(Refer) | closed
pub Change is Json { tag = :member("type") }

pub data Plans { revision: Revision, parts: Parts }
pub data Answer { agency: Text, question: QuestionId, text: Text }
pub data Refer { agency: Text }

pub type Register { api: Service }

pub fn from_env() -> Register {
  Register { api: Service(web.from_env(url: "REGISTER_URL", bearer: "REGISTER_TOKEN")) }
}

pub fn Register.events_after(self, seq: Int) -> Batch<Event> {
  service.read_feed<Event>(@api, "register", seq)
}

data DatedReport is Json { as_of: Moment, report: format.Flat<Report> }

// `as_of` is the register's own time when its feed was read. It keeps the report with the latest,
// so a call that timed out and arrives later can't undo a newer one.
pub fn Register.publish(self, report: Report, as_of: Moment) {
  body = json.encode(DatedReport { as_of, report: format.Flat(report) })
  @api.post("/reports", body)
}
